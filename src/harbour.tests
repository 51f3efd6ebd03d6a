// Compares the harbour and its statements with a slow model that's written from the spec. The model
// keeps a stopwatch for each ship, and moves it on a second at a time.
import ./laytime { Stage }

type Vessel = aurora | boreas | castor | dorado
type Quay = north | south
type ShortPeriod = Int where 0 <= it <= 3

// `join` is a notice and an arrival together, so that random steps often make a queue.
type Step =
  | tender(Vessel, Terms, ShortPeriod)
  | arrive(Vessel)
  | join(Vessel, Terms, ShortPeriod)
  | moor(Vessel)
  | sail(Vessel)
  | release(Quay)
  | close(Quay)
  | tick

// A line of a statement.
data Stretch { stage: Stage, from: Int, to: Int, counted: Int = 0 }

data ModelShip {
  terms: Terms? = none,
  notice_age: Int = 0,
  notice_period: Int = 0,
  berth: Quay? = none,
  is_moored: Bool = false,
  has_sailed: Bool = false,
  laytime: Int = 0,
  stretches: List<Stretch> = [],
}

type Model {
  now: Time = 1000,
  ships: Map<Vessel, ModelShip> = Map(),
  arrived: List<Vessel> = [],
  free: List<Quay> = [],
}

// The sort is stable, so notices of the same age stay in order of arrival.
fn Model.queue(self) -> List<Vessel> {
  waiting = @arrived.filter(vessel => {
    @ships[vessel].terms is not none
      and @ships[vessel].berth is none
      and not @ships[vessel].has_sailed
  })

  waiting.sorted_by(vessel => -@ships[vessel].notice_age)
}

fn Model.tick(edit self) {
  for vessel in @ships.keys() {
    edit ship = @ships[vessel]
    terms = ship.terms else continue
    is_shifting = ship.berth is not none and not ship.is_moored
    is_in_place = match terms {
      :berth => ship.is_moored
      :port => @arrived.has(vessel)
      :wibon => true
    }

    is_running = ship.notice_age >= ship.notice_period and not ship.has_sailed
    counted = if is_running and is_in_place and not is_shifting { 1 } else { 0 }
    ship.laytime += counted
    ship.notice_age += 1
    if not ship.has_sailed {
      ship.add_second(ship.stage(@arrived.has(vessel)), @now, counted)
    }
  }

  @now += 1
}

fn ModelShip.stage(self, has_arrived: Bool) -> Stage {
  if @is_moored { return :alongside }
  if @berth is not none { return :shifting }
  if has_arrived { :anchorage } else { :outside }
}

fn ModelShip.add_second(edit self, stage: Stage, second: Int, counted: Int) {
  if @stretches.last()?.stage != stage {
    @stretches.push(Stretch { stage, from: second, to: second })
  }

  edit stretch = @stretches[@stretches.size - 1]
  stretch.to += 1
  stretch.counted += counted
}

// Returns whether the step is allowed.
fn Model.try_step(edit self, step: Step) -> Bool {
  match step {
    :tender(vessel, terms, period) => {
      edit ship = @ships.get_or_insert(vessel, ModelShip {})
      if ship.has_sailed or ship.terms is not none { return false }
      ship.terms = terms
      ship.notice_period = period
    }
    :arrive(vessel) => {
      if @ships.get_or_insert(vessel, ModelShip {}).has_sailed or @arrived.has(vessel) {
        return false
      }

      @arrived.push(vessel)
    }
    :moor(vessel) => {
      edit ship = @ships.get(vessel) else return false
      if ship.has_sailed or ship.berth is none or ship.is_moored { return false }
      ship.is_moored = true
    }
    :sail(vessel) => {
      edit ship = @ships.get(vessel) else return false
      if ship.has_sailed { return false }
      ship.has_sailed = true
    }
    :release(quay) => {
      if @free.has(quay) or @ships.any((_, ship) => ship.berth == quay and not ship.has_sailed) {
        return false
      }

      @free.push(quay)
    }
    :close(quay) => _ = @free.remove(@free.find(quay) else return false)
    :tick => @tick()
    :join(_, _, _) => panic("a join is taken as two steps")
  }

  while not @free.is_empty() and @queue().first() is some(vessel) {
    @ships[vessel].berth = @free.remove(0)
  }

  true
}

fn change_for(step: Step) -> Change? {
  match step {
    :tender(vessel, terms, period) => :report(vessel.name, :notice(terms, period))
    :arrive(vessel) => :report(vessel.name, :arrival)
    :moor(vessel) => :report(vessel.name, :mooring)
    :sail(vessel) => :report(vessel.name, :sailing)
    :release(quay) => :release(quay.name)
    :close(quay) => :close(quay.name)
    :tick | :join(_, _, _) => none
  }
}

fn expect_same(state: Harbour, model: Model) {
  queue = model.queue()
  expect state.queue().join(" ") == queue.map(vessel => vessel.name).join(" ")
  expect state.free_berths.join(" ") == model.free.map(quay => quay.name).join(" ")
  for vessel, expected in model.ships {
    ship = state.ship(:agent("ann"), vessel.name)
    sheet = laytime.statement(ship, model.now)
    expect sheet.laytime == expected.laytime
    lines = sheet.periods.filter(period => period.from != period.to)
    expect lines.map(line => Stretch {
      stage: line.stage,
      from: line.from,
      to: line.to,
      counted: line.counted,
    }) == expected.stretches

    expect ship.turn.map(turn => Quay.from_name(turn.berth) else panic("no such berth"))
      == expected.berth
    expect ship.rank().map(rank => state.position(rank)) == queue.find(vessel).map(at => at + 1)
  }
}

test "the harbour agrees with a model, and its log rebuilds it" (steps: List<Step>) {
  var state = Harbour(), model = Model {}, log = List<List<u8>>()
  plain_steps = steps.flat_map(step => {
    :join(vessel, terms, period) = step else return List.filled(1, step)
    [Step.tender(vessel, terms, period), Step.arrive(vessel)]
  })

  for step in plain_steps {
    is_allowed = model.try_step(step)
    if change_for(step) is some(change) {
      caller: Caller = if change is :report(_, _) { :agent("ann") } else { :office("olga") }
      entry = Entry { at: model.now, caller, change }
      var was_applied = true
      state.apply(entry) catch _ { was_applied = false }
      expect was_applied == is_allowed
      if was_applied { log.push(bytes.encode(entry)) }
    }

    expect_same(state, model)
  }

  var replayed = Harbour()
  for record in log {
    replayed.apply(bytes.try_decode<Entry>(record) else panic("it can't be read"))
  }

  expect replayed == state
}

test "an entry from before the last change can't jump the queue" {
  var state = Harbour()
  for (at, name) in [(Time(500), Name("aurora")), (Time(100), Name("boreas"))] {
    for report in [Report.notice(:port, 0), Report.arrival] {
      state.apply(Entry { at, caller: :agent("ann"), change: :report(name, report) })
    }
  }

  expect state.queue() == ["aurora", "boreas"]
}
