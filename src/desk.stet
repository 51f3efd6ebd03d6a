// The one task that owns the harbour. Connections send it requests, and it answers them in turn.
import server/mailbox
import ./harbour { Harbour }
import ./protocol { Request }
import ./ships { Time }

pub shared port Inbox = mailbox.Mailbox<Request, Text>

pub fn run() {
  var state = Harbour()
  mailbox.serve(Inbox, request => {
    now = Time.of(Clock.now().seconds()) else panic("the clock is between 1970 and 9999")
    answer(edit state, request, now) catch refusal { "ERR {refusal.name}" }
  })
}

fn answer(edit state: Harbour, request: Request, now: Time) -> Text {
  match request {
    :arrive(name) => {
      state.arrive(name, now)
      "OK arrived"
    }
  }
}
