// Compares the queue with the time that really passed.
import server/scenarios { move_clock, wait }
import ../main { Outage, Setback, ask, laytime_of, listed_queue, restart, with_server }

type Pause = Int where 0 <= it <= 25  // in tenths of a second

type Happening =
  | notice(after: Pause)
  | statement
  | set_clock_back(Setback)
  | restart(Outage, Setback)

type Happenings = List<Happening> where it.size <= 10

// The times are by the steady clock, which nobody can set.
data Tender { ship: Text, sent: MonotonicTime, confirmed: MonotonicTime }

fn tender(ship: Str) -> Tender {
  sent = Clock.monotonic()
  expect ask("ann", "NOTICE {ship} wibon 0s") == "OK expected"
  Tender { ship, sent, confirmed: Clock.monotonic() }
}

test "however the clock is set back, notices that are a second apart keep their order" (
  happenings: Happenings,
) with scenarios {
  with_server(() => {
    var tenders: List<Tender> = [tender("first")]
    for number, happening in happenings {
      match happening {
        :notice(pause) => {
          wait(100ms * pause)
          tenders.push(tender("ship-{number}"))
        }
        :statement => _ = laytime_of("first")
        :set_clock_back(seconds) => move_clock(-1s * seconds)
        :restart(how, seconds) => restart(how, () => {
          wait(1s)
          move_clock(-1s * seconds)
        })
      }
    }

    // Keeping them apart mustn't charge time that hasn't passed, beyond the rounding to seconds.
    laytime = laytime_of("first")
    expect 1s * laytime < Clock.monotonic() - tenders[0].sent + 1s

    // They arrive in reverse, so a later notice wins any tie.
    for late in reverse tenders { _ = ask("ann", "ARRIVE {late.ship}") }
    queue = listed_queue()
    for earlier in tenders {
      ahead = queue[..(queue.find(earlier.ship) else panic("a ship isn't in the queue"))]
      for later in tenders {
        if later.sent - earlier.confirmed >= 1s { expect not ahead.has(later.ship) }
      }
    }
  })
}
