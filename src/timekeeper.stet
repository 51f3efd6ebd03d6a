// The server's time. It only moves once the new time is on disk, so no restart can take it back. If
// the machine's clock is set back, it stands still until that has caught up. Otherwise a new notice
// could go ahead of an older one, and a statement could shrink.
import ./doubt { Baseline }
import ./ships { Time }

// The machine's clock and the steady one, read together.
pub data Clocks { machine: Moment, steady: MonotonicTime }

pub fn read_clocks() -> Clocks {
  steady = Clock.monotonic()
  Clocks { machine: Clock.now(), steady }
}

pub type Timekeeper {
  // The time on disk. Statements run up to this.
  pub readonly saved: Time,

  pub readonly baseline: Baseline,

  // When `saved` last moved, by the steady clock. After a restart, that isn't known.
  moved_at: MonotonicTime = MonotonicTime.distant_past(),
}
  claim every method { @saved >= old @saved }

pub fn start(saved: Time) -> Timekeeper {
  // Time goes on from the machine's clock if nothing is saved, or it's up to seven days past the
  // time on disk. Otherwise it goes on from the time on disk.
  claim result.saved == saved
  claim last Clock.now returned machine
    and last Clock.monotonic returned steady
    and result.baseline.at == steady
    and if saved <= machine.seconds() and (saved == 0 or machine.seconds() <= saved + 604_800) {
      result.baseline.time == machine
    } else {
      result.baseline.time.seconds() == saved
    }

  now = read_clocks()
  Timekeeper { saved, baseline: doubt.at_start(saved, now.machine, now.steady) }
}

pub fn Timekeeper.doubts(self, now: Clocks) -> Bool { @baseline.doubts(now.machine, now.steady) }

// The time to date something by. Only the time on disk holds it back, since nobody has been shown a
// later one. Once that has stood still for a second, a notice moves it on, or it would tie with
// notices from long before.
pub fn Timekeeper.date(self, now: Clocks, is_notice: Bool) -> Time {
  claim result == max(now.machine.seconds(), @earliest(now.steady, is_notice))

  has_stood_still = now.steady - @moved_at >= 1s
  earliest: Int = if is_notice and has_stood_still { @saved + 1 } else { @saved }
  Time.of(max(now.machine.seconds(), earliest)) else panic("the clock is before the year 10000")
}

pub spec fn Timekeeper.earliest(self, steady: MonotonicTime, is_notice: Bool) -> Int {
  if is_notice and steady - @moved_at >= 1s { @saved + 1 } else { @saved }
}

// Call it once `time` is on disk. If that's a new time, it ends any doubt.
pub fn Timekeeper.move_to(edit self, time: Time, now: Clocks) {
  proved require time >= now.machine.seconds()

  claim if time > old @saved { @saved == time and @is_level_with(now) } else { self == old self }

  if time <= @saved { return }

  @saved = time
  @moved_at = now.steady
  @baseline = doubt.trusting(time, now.machine, now.steady)
}

// Whether the baseline is at the time on disk, was taken at this reading and isn't behind it.
pub spec fn Timekeeper.is_level_with(self, now: Clocks) -> Bool {
  @baseline.time.seconds() == @saved
    and @baseline.at == now.steady
    and @baseline.time >= now.machine
}
