// Who is calling. The office's staff and the agents each sign in with a token of their own.
import net
import server/auth_throttle
import server/config
import ./refusal { Refusal }

pub type Caller = office(Text) | agent(Text)

pub fn Caller.check_is_office(self) {
  if self is not :office(_) { fail Refusal.office_only }
}

pub type Tokens { office: config.Tokens, agents: config.Tokens }

pub fn tokens_from_env() -> Tokens {
  office = config.tokens_from_env("OFFICE_TOKENS")
  agents = config.tokens_from_env("AGENT_TOKENS")
  if office.overlaps(agents) {
    fail config.invalid("AGENT_TOKENS", "has a token that's also in OFFICE_TOKENS")
  }

  Tokens { office, agents }
}

pub fn Tokens.verify(self, socket: net.Conn, token: Str) -> auth_throttle.Outcome<Caller> {
  if auth_throttle.verify_token_text(socket, token, @agents) is :valid(name) {
    return :valid(:agent(name))
  }

  match auth_throttle.verify_token_text(socket, token, @office) {
    :valid(name) => :valid(:office(name))
    :invalid => :invalid
    :try_later => :try_later
  }
}
