// When the machine's clock is in doubt. The server can't know the true time, but the steady clock,
// which nobody can set, says how much has passed since the last time that it relied on.
import ./ships { Time }

// These are in seconds.
const tolerance = 5 * 60
const max_downtime = 7 * 24 * 3600

// The time was `time` when the steady clock showed `at`.
pub data Baseline { time: Moment, at: MonotonicTime }

// A start can't tell a wrong clock from downtime. `saved` is 0 if nothing has been saved.
pub fn at_start(saved: Time, machine: Moment, steady: MonotonicTime) -> Baseline {
  if saved == 0 or machine.seconds() - saved <= max_downtime {
    trusting(saved, machine, steady)
  } else {
    Baseline { time: Moment.from_seconds(saved), at: steady }
  }
}

// Goes on from the machine's time, unless that's behind the saved one. It keeps the fraction of a
// second that isn't saved, which would otherwise count against the clock.
pub fn trusting(saved: Time, machine: Moment, steady: MonotonicTime) -> Baseline {
  Baseline { time: max(machine, Moment.from_seconds(saved)), at: steady }
}

pub fn Baseline.doubts(self, machine: Moment, steady: MonotonicTime) -> Bool {
  expected = @time + (steady - @at)
  machine.seconds() - expected.seconds() > tolerance
}

// Whether the time that the office gave bears out the machine's.
pub fn confirms(true_time: Moment, machine: Moment) -> Bool {
  (true_time.seconds() - machine.seconds()).abs() <= tolerance
}

// **A right clock.** If a baseline isn't behind the machine's clock when it's taken, the clock is
// never doubted while it keeps pace with the steady one, however long that is.
pub proof fn steady_clock_is_trusted(
  baseline: Baseline,
  machine_then: Moment,
  machine: Moment,
  steady: MonotonicTime,
) {
  require baseline.time >= machine_then, machine - machine_then == steady - baseline.at

  claim not baseline.doubts(machine, steady)
}
