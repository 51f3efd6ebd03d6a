// anchorage --listen HOST:PORT
//
// A berth queue with a line protocol. README.md lists the commands. OFFICE_TOKENS and AGENT_TOKENS
// say who may sign in.
import cli
import net
import system
import tasks
import server/listener
import server/mailbox
import server/rate
import ./access
import ./desk { Inbox }
import ./talk

data Options is cli.Cli {
  listen: net.Address,  // where agents and the office connect
}

fn serve(address: net.Address, tokens: access.Tokens) {
  has_listened = listener.serve(
    address.host,
    address.port,
    talk.options,
    port => Console.line("listening on {address.line_with_port(port)}"),
    connection => talk.handle_connection(edit connection, tokens),
    talk.send_goodbye,
  )
  if not has_listened { tasks.quit(1) }
}

fn main() {
  system.private_file_modes()  // so that this machine's other users can't read what it saves
  options = cli.read<Options>("anchorage")
  tokens = access.tokens_from_env()
  with Inbox = mailbox.new(), rate.Rates = rate.Meter.new() {
    tasks.cancel_when(() => serve(options.listen, tokens), desk.run)
  }
}
