// The one task that owns the harbour. Connections send it requests, and it answers them in turn.
import server/mailbox
import ./access { Caller }
import ./harbour { Change, Entry, Harbour }
import ./protocol { Request }
import ./refusal { Refusal }
import ./replies
import ./ships { Name, Time }

// What a connection hands in at the desk.
pub data Slip { caller: Caller, request: Request }

pub shared port Inbox = mailbox.Mailbox<Slip, Text>

pub type Desk { berths: List<Name>, state: Harbour = Harbour(), latest_time: Time = 0 }

pub fn Desk.new(berths: [Name]) -> Desk { Desk { berths } }

pub fn Desk.run(edit self) {
  mailbox.serve(Inbox, slip => @answer(slip) catch refusal { "ERR {refusal.name}" })
}

fn Desk.answer(edit self, slip: Slip) -> Text {
  Slip { caller, request } = slip
  now = @read_clock()
  match request {
    :change(change) => {
      @admit(caller, change)
      @state.apply(Entry { at: now, caller, change })
      match change {
        :report(name, _) => replies.status(@state, @state.ship(caller, name))
        :release(berth) | :close(berth) => "OK {replies.berth_use(@state, berth)}"
      }
    }
    :status(name) => replies.status(@state, @state.ship(caller, name))
    :statement(name) => replies.statement(@state.ship(caller, name), now)
  }
}

// If the machine's clock is set back, the desk's stands still until it has caught up. Otherwise a
// new notice could go ahead of an older one, and a statement could shrink.
fn Desk.read_clock(edit self) -> Time {
  seconds = max(Clock.now().seconds(), @latest_time)
  @latest_time = Time.of(seconds) else panic("the clock is before the year 10000")
  @latest_time
}

// A mistyped berth would take a ship out of the queue, and send it nowhere.
fn Desk.admit(self, caller: Caller, change: Change) {
  if caller is :office(_) and change is :release(berth) and not @berths.has(berth) {
    fail Refusal.unknown_berth
  }
}
