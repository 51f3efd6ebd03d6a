// Facts about the stopwatch, each proved a second at a time.
part of laytime

pub proof fn grows_within_gross(ship: Ship, from: Int, to: Int) {
  require 0 <= from <= to

  claim 0
    <= stopwatch(ship, to) - stopwatch(ship, from)
    <= gross_watch(ship, to) - gross_watch(ship, from)
    <= to - from

  if from < to { grows_within_gross(ship, from, to - 1) }
}

// No stoppage is going on after the first `count` have ended, and before the next begins.
proof fn runs_between_stoppages(ship: Ship, count: Int, from: Int, to: Int) {
  spec stoppages = ship.papers().stoppages

  require 0 <= from <= to, 0 <= count <= stoppages.size

  claim if (count == 0 or has_happened(stoppages[count - 1].resumed_at, from))
      and (count == stoppages.size or to <= stoppages[count].at) {
    stopwatch(ship, to) - stopwatch(ship, from) == gross_watch(ship, to) - gross_watch(ship, from)
  }

  if from < to { runs_between_stoppages(ship, count, from, to - 1) }
}

proof fn runs_through_stoppage(ship: Ship, number: Int, from: Int, to: Int) {
  require 0 <= from <= to, 0 <= number < ship.papers().stoppages.size
  require from == to
    or (ship.papers().stoppages[number].at <= from
      and not has_happened(ship.papers().stoppages[number].resumed_at, to - 1))

  claim stopwatch(ship, to) - stopwatch(ship, from)
    == if is_used_up(ship, stopwatch(ship, from)) {
      gross_watch(ship, to) - gross_watch(ship, from)
    } else {
      0
    }

  if from < to { runs_through_stoppage(ship, number, from, to - 1) }
}

pub proof fn stands_while_nothing_counts(ship: Ship, from: Int, to: Int) {
  require 0 <= from <= to

  claim if every second in from..to { not would_count(ship, second) } {
    stopwatch(ship, to) == stopwatch(ship, from)
      and gross_watch(ship, to) == gross_watch(ship, from)
  }

  if from < to { stands_while_nothing_counts(ship, from, to - 1) }
}

proof fn gross_in_closed_form(ship: Ship, time: Time) {
  claim gross_by(ship, time) == gross_watch(ship, time)

  if time > 0 { gross_in_closed_form(ship, time - 1) }
}

proof fn runs_alike_until_change(before: Ship, after: Ship, changed_at: Int, time: Int) {
  require after.follows(before, changed_at), time <= changed_at

  claim stopwatch(after, time) == stopwatch(before, time)

  if time > 0 { runs_alike_until_change(before, after, changed_at, time - 1) }
}

// Other figures can only lessen laytime if the ship is on demurrage, and they allow it longer.
pub proof fn runs_no_slower(ship: Ship, other: Ship, time: Int) {
  require shares_past(ship, other, time)

  claim if not is_used_up(ship, stopwatch(ship, time) - 1)
      or (ship.papers().charter is some(charter) and is_used_up(other, charter.allowed)) {
    stopwatch(other, time) >= stopwatch(ship, time)
  }

  if time > 0 { runs_no_slower(ship, other, time - 1) }
}
