// Compares the harbour and its statements with the model.
import ./laytime
import ./model {
  FewSeconds, Incident, Model, Quay, ShortAllowance, Step, Stretch, Vessel, call_with,
  without_joins,
}
import ./papers { Money }
import ./settlement

fn change_for(step: Step) -> Change? {
  match step {
    :tender(vessel, terms, period) => :report(vessel.name, :notice(terms, period))
    :arrive(vessel) => :report(vessel.name, :arrival)
    :moor(vessel) => :report(vessel.name, :mooring)
    :charter(vessel, allowed) =>
      :report(vessel.name, :charter(Charter { allowed, demurrage: 23_760, despatch: 9000.25 }))
    :amend(vessel, allowed, rates) => :report(vessel.name, :amendment(Charter {
      allowed,
      demurrage: Money.units(rates.demurrage),
      despatch: Money.units(rates.despatch),
    }))
    :stop(vessel, reason) => :report(vessel.name, :stoppage(reason.name))
    :resume(vessel) => :report(vessel.name, :resumption)
    :finish(vessel) => :report(vessel.name, :completion)
    :sail(vessel) => :report(vessel.name, :sailing)
    :release(quay) => :release(quay.name)
    :close(quay) => :close(quay.name)
    :tick | :join(_, _, _) => none
  }
}

fn Harbour.queue(self) -> List<Name> {
  var names = List<Name>()
  @each_in_queue((name, _, _) => names.push(name))
  names
}

fn expect_same(state: Harbour, model: Model) {
  queue = model.queue()
  expect state.queue().join(" ") == queue.map(vessel => vessel.name).join(" ")
  expect state.free_berths.join(" ") == model.free.map(quay => quay.name).join(" ")
  for vessel, expected in model.ships {
    ship = state.ship(:agent("ann"), vessel.name)
    sheet = laytime.statement(ship, model.now)
    expect sheet.laytime == expected.laytime
    lines = sheet.stages.filter(line => line.from != line.to)
    expect lines.map(line => Stretch {
      stage: line.stage,
      from: line.from,
      to: line.to,
      counted: line.counted,
    }) == expected.stretches

    expect laytime.stoppage_lines(ship, model.now)
        .map(line => "{line.from} {line.to} {line.excepted} {line.reason}")
      == expected.stoppages.map(
        stoppage => "{stoppage.from} {stoppage.to} {stoppage.excepted} {stoppage.reason.name}"
      )
    expect settlement.settle(ship, model.now)?.expired_at
      == if expected.allowed is some(allowed) {
        expected.reached_at.get(allowed - 1).map(at => Time(at))
      } else {
        none
      }

    expect ship.turn.map(turn => Quay.from_name(turn.berth) else panic("no such berth"))
      == expected.berth
    expect ship.rank().map(rank => state.position(rank)) == queue.find(vessel).map(at => at + 1)
  }
}

fn expect_agreement(steps: [Step]) {
  var state = Harbour(), model = Model { now: 1000 }, log = List<List<u8>>()
  for step in without_joins(steps) {
    is_allowed = model.try_step(step)
    if change_for(step) is some(change) {
      caller: Caller = if change is :report(_, _) { :agent("ann") } else { :office("olga") }
      entry = Entry { at: model.now, caller, change }
      var was_applied = true
      state.apply(entry) catch _ { was_applied = false }
      expect was_applied == is_allowed
      if was_applied { log.push(bytes.encode(entry)) }
    }

    expect_same(state, model)
  }

  var replayed = Harbour()
  for record in log {
    replayed.apply(bytes.try_decode<Entry>(record) else panic("it can't be read"))
  }

  expect (replayed.in_port, replayed.free_berths, replayed.changed_at, replayed.arrivals)
    == (state.in_port, state.free_berths, state.changed_at, state.arrivals)
  for vessel in Vessel.all { expect replayed.find(vessel.name) == state.find(vessel.name) }
}

test "the harbour agrees with a model, and its log rebuilds it" (steps: List<Step>) {
  expect_agreement(steps)
}

test "a call with many stoppages and amendments agrees with the model" (
  terms: Terms,
  period: FewSeconds,
  allowed: ShortAllowance,
  incidents: List<(Incident, FewSeconds)>,
) {
  expect_agreement(call_with(terms, period, allowed, incidents))
}

test "an entry from before the last change can't jump the queue" {
  var state = Harbour()
  for (at, name) in [(Time(500), Name("aurora")), (Time(100), Name("boreas"))] {
    for report in [Report.notice(:port, 0), Report.arrival] {
      state.apply(Entry { at, caller: :agent("ann"), change: :report(name, report) })
    }
  }

  expect state.queue() == ["aurora", "boreas"]
}

test "whatever has happened since, only the changes that README.md warns of can be made twice" (
  steps: List<Step>,
) {
  var state = Harbour(), made = List<Entry>()
  for step in without_joins(steps) {
    change = change_for(step) else continue
    caller: Caller = if change is :report(_, _) { :agent("ann") } else { :office("olga") }
    entry = Entry { at: 1000, caller, change }
    state.apply(entry) catch _ { continue }
    if change is :report(_, report) and report is not (:stoppage(_) | :resumption | :amendment(_)) {
      made.push(entry)
    }

    for earlier in made { expect state.check(earlier) fails _ }
  }
}
