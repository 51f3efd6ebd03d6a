// The desk's clock. If the machine's clock is set back, this one stands still until that has caught
// up, even over a restart. Otherwise a new notice could go ahead of an older one, and a statement
// could shrink.
import ./ships { Time }

pub fn read(machine: Moment, earliest: Int) -> Time {
  claim result == max(machine.seconds(), earliest)

  Time.of(max(machine.seconds(), earliest)) else panic("the clock is before the year 10000")
}
