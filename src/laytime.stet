// How much of a ship's time counts against the charterer. It's worked out from the times of the
// ship's events, so there's no running total to go wrong over a restart.
part proofs/laytime

import ./papers { Stoppage }
import ./ships { Notice, Ship, Terms, Time }

// Where a ship lies. `outside` is outside port limits, and `anchorage` is inside them.
pub type Stage = outside | anchorage | shifting | alongside

// Whether a stage counts, once the notice period is over.
table counts(terms: Terms, stage: Stage) -> Bool {
  :wibon          | :outside   => true
  :wibon or :port | :anchorage => true
  _               | :alongside => true
  _               | _          => false
}

// The time that a ship spent at one stage, and how many seconds of it are laytime.
pub data StageLine { stage: Stage, from: Time, to: Time, counted: Size }

// The lines run from the tender of notice until the ship sails, or until now. There's one for
// each stage, which may be empty, or there are none if no notice has been tendered.
pub data Statement { stages: List<StageLine>, laytime: Size }

// A stoppage, and the seconds of it that would otherwise have been laytime.
pub data StoppageLine { from: Time, to: Time, excepted: Size, reason: Str }

pub fn statement(ship: Ship, now: Time) -> Statement {
  claim never panics
  claim result.laytime == stopwatch(ship, now)
  claim every each in result.stages {
    each.counted == stopwatch(ship, each.to) - stopwatch(ship, each.from)
  }

  // **Bound.** Laytime never exceeds the time since notice was tendered.
  claim result.laytime <= if ship.notice is some(notice) { max(0, now - notice.at) } else { 0 }

  // **Lines.** There's one for each stage, in order. They run from the tender until the ship sails,
  // or until now, with no gap or overlap, and the ship was at a line's stage for all of it.
  claim if ship.notice is some(notice) {
    result.stages is [outside, anchorage, shifting, alongside]
      and (outside.stage, anchorage.stage) == (:outside, :anchorage)
      and (shifting.stage, alongside.stage) == (:shifting, :alongside)
      and outside.from == notice.at
      and (anchorage.from, shifting.from, alongside.from) == (outside.to, anchorage.to, shifting.to)
      and (now < notice.at or alongside.to == min(ship.sailed_at else now, now))
  } else {
    result.stages.is_empty()
  }

  claim every each in result.stages {
    each.from <= each.to
      and every second in each.from..each.to { stage_at(ship, second) == each.stage }
  }

  // The lines add up to the total, and none counts more time than it covers.
  claim result.laytime == result.stages.sum(each => each.counted)
  claim every each in result.stages { each.counted <= each.to - each.from }

  // Shifting never counts, and under berth terms nor does waiting.
  claim every each in result.stages {
    if each.stage is :shifting or (ship.notice?.terms == :berth and each.stage is not :alongside) {
      each.counted == 0
    }
  }

  notice = ship.notice else return Statement { stages: [], laytime: 0 }
  [outside, anchorage, shifting, alongside] = spans(ship, notice, now)
  proof stands_while_nothing_counts(ship, 0, notice.at)
  proof stands_while_nothing_counts(ship, min(alongside.to, now), max(alongside.to, now))
  proof stands_while_nothing_counts(ship, outside.from, anchorage.to)
  proof stands_while_nothing_counts(ship, shifting.from, shifting.to)
  stages = [
    stage_line(ship, outside),
    stage_line(ship, anchorage),
    stage_line(ship, shifting),
    stage_line(ship, alongside),
  ]
  Statement { stages, laytime: stages.sum(each => each.counted) }
}

fn stage_line(ship: Ship, span: Span) -> StageLine {
  proved require span.from <= span.to

  claim never panics
  claim (result.stage, result.from, result.to) == (span.stage, span.from, span.to)
  claim result.counted == stopwatch(ship, span.to) - stopwatch(ship, span.from)
  claim result.counted <= span.to - span.from

  Span { stage, from, to } = span
  proof grows_within_gross(ship, from, to)
  StageLine { stage, from, to, counted: counted_by(ship, to) - counted_by(ship, from) }
}

// The laytime up to `time`.
pub fn counted_by(ship: Ship, time: Time) -> Int {
  claim never panics
  claim result == stopwatch(ship, time)

  proof gross_in_closed_form(ship, time)
  gross_by(ship, time) - stoppage_lines(ship, time).sum(each => each.excepted)
}

// There's one for each of the ship's stoppages, which may be empty.
pub fn stoppage_lines(ship: Ship, now: Time) -> List<StoppageLine> {
  claim never panics

  // Each runs from its report until work is resumed, cargo is done or the ship sails, or until now.
  claim result.size == ship.papers().stoppages.size
  claim every number, line in result {
    is_line_for(ship, ship.papers().stoppages[number], now, line)
  }

  // **Stoppages.** One takes off just the time that would have counted, and nothing once the
  // allowance is used up. Nothing else is taken off.
  claim every line in result {
    line.excepted
      == if is_used_up(ship, stopwatch(ship, line.from)) {
        0
      } else {
        gross_watch(ship, line.to) - gross_watch(ship, line.from)
      }
  }

  claim result.sum(line => line.excepted) == gross_watch(ship, now) - stopwatch(ship, now)

  proof runs_between_stoppages(ship, 0, 0, now)
  charter = ship.papers().charter else return []
  end = min(ship.papers().done_at else ship.sailed_at else now, now)
  var lines = List<StoppageLine>(), taken_off = 0
  spec var reached: Int = 0  // when the previous stoppage ended
  for number, stoppage in ship.papers().stoppages {
    invariant reached
      == if number == 0 {
        0
      } else {
        min(ship.papers().stoppages[number - 1].resumed_at else end, end)
      }

    invariant taken_off == gross_watch(ship, reached) - stopwatch(ship, reached)
    invariant taken_off == lines.sum(line => line.excepted) and lines.size == number

    from = min(stoppage.at, end)
    to = time_within(stoppage.resumed_at, from, end)
    proof runs_between_stoppages(ship, number, reached, from)
    proof runs_through_stoppage(ship, number, from, to)
    proof grows_within_gross(ship, from, to)
    proof gross_in_closed_form(ship, from)
    proof gross_in_closed_form(ship, to)
    spec reached = to

    // Laytime can't reach the allowance during a stoppage, so all of one is excepted, or none.
    is_on_demurrage = gross_by(ship, from) - taken_off >= charter.allowed
    excepted = if is_on_demurrage { 0 } else { gross_by(ship, to) - gross_by(ship, from) }
    taken_off += excepted
    lines.push(StoppageLine { from, to, excepted, reason: stoppage.reason })
  }

  proof runs_between_stoppages(ship, lines.size, reached, end)
  proof stands_while_nothing_counts(ship, end, now)
  lines
}

// What the laytime up to `time` would be with no stoppages.
fn gross_by(ship: Ship, time: Time) -> Int {
  notice = ship.notice else return 0
  done = ship.papers().done_at else time
  spans(ship, notice, time).sum(span => {
    if not counts(notice.terms, span.stage) { return 0 }
    max(0, min(span.to, done) - max(span.from, notice.at + notice.period))
  })
}

data Span { stage: Stage, from: Time, to: Time }

fn spans(ship: Ship, notice: Notice, now: Time) -> [Span; 4] {
  end = max(notice.at, min(ship.sailed_at else now, now))
  arrived = time_within(ship.arrival?.at, notice.at, end)
  called = time_within(ship.turn?.at, notice.at, end)
  moored = time_within(ship.moored_at, notice.at, end)
  [
    Span { stage: :outside, from: notice.at, to: arrived },
    Span { stage: :anchorage, from: arrived, to: called },
    Span { stage: :shifting, from: called, to: moored },
    Span { stage: :alongside, from: moored, to: end },
  ]
}

// An event from before the start is put at the start, and one that's still to come is put at the
// end.
fn time_within(event: Time?, start: Time, end: Time) -> Time {
  max(start, min(event else end, end))
}

// ## What's proved

// Whether the terms count the second that begins at `second`, in the words of the spec.
pub spec fn would_count(ship: Ship, second: Int) -> Bool {
  notice = ship.notice else return false
  if second < notice.at + notice.period or has_happened(ship.sailed_at, second) { return false }
  if has_happened(ship.papers().done_at, second) { return false }

  is_in_berth = has_happened(ship.moored_at, second)
  is_shifting = has_happened(ship.turn?.at, second) and not is_in_berth
  match notice.terms {
    :berth => is_in_berth
    :port => has_happened(ship.arrival?.at, second) and not is_shifting
    :wibon => not is_shifting
  }
}

spec fn is_stopped(ship: Ship, second: Int) -> Bool {
  any stoppage in ship.papers().stoppages {
    stoppage.at <= second and not has_happened(stoppage.resumed_at, second)
  }
}

spec fn is_used_up(ship: Ship, laytime: Int) -> Bool {
  ship.papers().charter is some(charter) and laytime >= charter.allowed
}

// Whether the second is laytime, if there has been `so_far` before it. Once on demurrage, always on
// demurrage.
spec fn is_laytime(ship: Ship, second: Int, so_far: Int) -> Bool {
  would_count(ship, second) and (not is_stopped(ship, second) or is_used_up(ship, so_far))
}

// The laytime up to `time`, counted a second at a time.
pub spec fn stopwatch(ship: Ship, time: Int) -> Int {
  claim 0 <= result <= max(time, 0)

  if time <= 0 { return 0 }
  so_far = stopwatch(ship, time - 1)
  if is_laytime(ship, time - 1, so_far) { so_far + 1 } else { so_far }
}

// The same, as if there were no stoppages.
pub spec fn gross_watch(ship: Ship, time: Int) -> Int {
  claim 0 <= result <= max(time, 0)

  if time <= 0 { return 0 }
  gross_watch(ship, time - 1) + (if would_count(ship, time - 1) { 1 } else { 0 })
}

// Whether the same seconds would count for both up to `time`, and the same ones were in a stoppage.
// Their figures may differ.
pub spec fn shares_past(one: Ship, other: Ship, time: Int) -> Bool {
  every second in 0..time {
    would_count(one, second) == would_count(other, second)
      and is_stopped(one, second) == is_stopped(other, second)
  }
}

spec fn is_line_for(ship: Ship, stoppage: Stoppage, now: Int, line: StoppageLine) -> Bool {
  line.reason == stoppage.reason
    and line.from == min(stoppage.at, now)
    and line.to
      == min(stoppage.resumed_at else ship.papers().done_at else ship.sailed_at else now, now)
}

// Where the ship lay during the second that begins at `second`.
spec fn stage_at(ship: Ship, second: Int) -> Stage {
  if has_happened(ship.moored_at, second) { return :alongside }
  if has_happened(ship.turn?.at, second) { return :shifting }
  if has_happened(ship.arrival?.at, second) { :anchorage } else { :outside }
}

spec fn has_happened(event: Time?, second: Int) -> Bool { event is some(at) and at <= second }

// **Terms.** Laytime starts at nothing, and grows by exactly the seconds that the terms count and
// no stoppage takes off.
pub proof fn counts_each_second(ship: Ship, now: Time, next: Time) {
  require next == now + 1

  claim statement(ship, 0).laytime == 0

  spec so_far = statement(ship, now).laytime
  claim statement(ship, next).laytime
    == so_far + (if is_laytime(ship, now, so_far) { 1 } else { 0 })
}

// Each of those seconds is counted on the line for the stage that the ship was at, and on no other.
pub proof fn counts_on_the_right_line(ship: Ship, now: Time, next: Time) {
  require next == now + 1

  claim every line, each in statement(ship, next).stages {
    is_counted =
      is_laytime(ship, now, statement(ship, now).laytime) and stage_at(ship, now) == each.stage
    each.counted == statement(ship, now).stages[line].counted + (if is_counted { 1 } else { 0 })
  }
}

// **Never taken back.** No later event changes what a statement has already shown. An amendment
// isn't an event, and charges.stet covers it.
pub proof fn keeps_the_past(
  before: Ship,
  after: Ship,
  shown_at: Time,
  changed_at: Time,
  now: Time,
) {
  require after.follows(before, changed_at), shown_at <= changed_at, shown_at <= now

  claim statement(after, shown_at).laytime == statement(before, shown_at).laytime
  claim statement(after, now).laytime >= statement(before, shown_at).laytime
  claim if before.notice is not none { statement(after, shown_at) == statement(before, shown_at) }

  runs_alike_until_change(before, after, changed_at, shown_at)
  prove every time in 0..=shown_at { stopwatch(after, time) == stopwatch(before, time) } by {
    runs_alike_until_change(before, after, changed_at, time)
  }

  grows_within_gross(after, shown_at, now)
}
