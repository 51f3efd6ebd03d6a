// The one task that owns the harbour. Connections send it requests, and it answers them in turn.
import server/mailbox
import ./access { Caller }
import ./harbour { Entry, Harbour }
import ./protocol { Request }
import ./replies
import ./ships { Time }

// What a connection hands in at the desk.
pub data Slip { caller: Caller, request: Request }

pub shared port Inbox = mailbox.Mailbox<Slip, Text>

pub fn run() {
  var state = Harbour()
  mailbox.serve(Inbox, slip => {
    now = Time.of(Clock.now().seconds()) else panic("the clock is between 1970 and 9999")
    answer(edit state, slip, now) catch refusal { "ERR {refusal.name}" }
  })
}

fn answer(edit state: Harbour, slip: Slip, now: Time) -> Text {
  match slip.request {
    :change(change) => {
      state.apply(Entry { at: now, caller: slip.caller, change })
      match change {
        :report(name, _) => replies.status(state, state.ship(slip.caller, name))
      }
    }
    :status(name) => replies.status(state, state.ship(slip.caller, name))
  }
}
