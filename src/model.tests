// A slow model of the port that's written from the spec. It keeps a stopwatch for each ship, and
// moves it on a second at a time.
import ./laytime { Stage }
import ./ships { Terms, Time }

pub type Vessel = aurora | boreas | castor | dorado
pub type Quay = north | south
pub type Reason = rain | strike
pub type FewSeconds = Int where 0 <= it <= 3
pub type ShortAllowance = Int where 1 <= it <= 8

// In hundredths a day. Every charter begins with the usual ones, which make some amounts end in a
// half.
pub table Rates | demurrage: Int | despatch: Int {
  usual         | 2_376_000      | 900_025
  low           | 1_188_000      | 1_800_000
  high          | 4_752_000      | 0
}

// `join` is a notice and an arrival together, so that random steps often make a queue.
pub type Step =
  | tender(Vessel, Terms, FewSeconds)
  | arrive(Vessel)
  | join(Vessel, Terms, FewSeconds)
  | moor(Vessel)
  | charter(Vessel, ShortAllowance)
  | amend(Vessel, ShortAllowance, Rates)
  | stop(Vessel, Reason)
  | resume(Vessel)
  | finish(Vessel)
  | sail(Vessel)
  | release(Quay)
  | close(Quay)
  | tick

// What may happen to one chartered ship. Random steps seldom give a ship several stoppages.
pub type Incident = rain_begins | rain_ends | next_stage | amendment(ShortAllowance, Rates)

// The steps of aurora's call, with each incident followed by that many seconds.
pub fn call_with(
  terms: Terms,
  period: FewSeconds,
  allowed: ShortAllowance,
  incidents: [(Incident, FewSeconds)],
) -> List<Step> {
  var steps: List<Step> = [:tender(:aurora, terms, period), :charter(:aurora, allowed)]
  var stages: List<Step> = [:arrive(:aurora), :release(:north), :moor(:aurora), :finish(:aurora)]
  for (incident, seconds) in incidents {
    steps.push(match incident {
      :rain_begins => :stop(:aurora, :rain)
      :rain_ends => :resume(:aurora)
      :amendment(amended, rates) => :amend(:aurora, amended, rates)
      :next_stage => if stages.is_empty() { :sail(:aurora) } else { stages.remove(0) }
    })

    steps.grow_by(seconds, :tick)
  }

  steps
}

pub fn without_joins(steps: [Step]) -> List<Step> {
  steps.flat_map(step => {
    :join(vessel, terms, period) = step else return List.filled(1, step)
    [Step.tender(vessel, terms, period), Step.arrive(vessel)]
  })
}

// A line of a statement.
pub data Stretch { stage: Stage, from: Int, to: Int, counted: Int = 0 }

pub data ModelStoppage { reason: Reason, from: Int, to: Int, excepted: Int = 0 }

pub data ModelShip {
  terms: Terms? = none,
  notice_age: Int = 0,
  notice_period: Int = 0,
  berth: Quay? = none,
  is_moored: Bool = false,
  allowed: Int? = none,
  rates: Rates = :usual,
  stoppages: List<ModelStoppage> = [],
  is_stopped: Bool = false,
  done_at: Int? = none,
  has_sailed: Bool = false,
  laytime: Int = 0,
  reached_at: List<Int> = [],  // when laytime reached one second, two seconds and so on
  stretches: List<Stretch> = [],
}

// What a statement charges. The amount is in hundredths.
pub data Bill { laytime: Int, demurrage: Int, amount: Int }

pub data Model {
  now: Time,
  ships: Map<Vessel, ModelShip> = Map(),
  arrived: List<Vessel> = [],
  free: List<Quay> = [],
  history: List<Step> = [],  // every second, and every step that was allowed but for amendments
  shown: List<(Vessel, Int, Bill)> = [],  // every statement, with its time
}

// The sort is stable, so notices of the same age stay in order of arrival.
pub fn Model.queue(self) -> List<Vessel> {
  waiting = @arrived.filter(vessel => {
    @ships[vessel].terms is not none
      and @ships[vessel].berth is none
      and not @ships[vessel].has_sailed
  })

  waiting.sorted_by(vessel => -@ships[vessel].notice_age)
}

pub fn Model.tick(edit self) {
  for vessel in @ships.keys() {
    edit ship = @ships[vessel]
    terms = ship.terms else continue
    is_shifting = ship.berth is not none and not ship.is_moored
    is_in_place = match terms {
      :berth => ship.is_moored
      :port => @arrived.has(vessel)
      :wibon => true
    }

    is_running =
      ship.notice_age >= ship.notice_period and ship.done_at is none and not ship.has_sailed
    var counted = if is_running and is_in_place and not is_shifting { 1 } else { 0 }
    if ship.is_stopped {
      is_on_demurrage = ship.allowed is some(allowed) and ship.laytime >= allowed
      edit stoppage = ship.stoppages[ship.stoppages.size - 1]
      stoppage.to += 1
      if not is_on_demurrage { stoppage.excepted += replace(edit counted, 0) }
    }

    ship.laytime += counted
    if counted == 1 { ship.reached_at.push(@now + 1) }
    ship.notice_age += 1
    if not ship.has_sailed {
      ship.add_second(ship.stage(@arrived.has(vessel)), @now, counted)
    }
  }

  @now += 1
  @history.push(:tick)
}

fn ModelShip.stage(self, has_arrived: Bool) -> Stage {
  if @is_moored { return :alongside }
  if @berth is not none { return :shifting }
  if has_arrived { :anchorage } else { :outside }
}

fn ModelShip.add_second(edit self, stage: Stage, second: Int, counted: Int) {
  if @stretches.last()?.stage != stage {
    @stretches.push(Stretch { stage, from: second, to: second })
  }

  edit stretch = @stretches[@stretches.size - 1]
  stretch.to += 1
  stretch.counted += counted
}

// The last line of a statement, for a ship with this allowance.
pub fn ModelShip.balance(self, allowed: Int) -> Text {
  over = @laytime - allowed
  if over > 0 { return "demurrage {over} {price(over, @rates.demurrage)}" }
  if @done_at is none {
    "remaining {-over}"
  } else {
    "despatch {-over} {price(-over, @rates.despatch)}"
  }
}

fn price(seconds: Int, rate: Int) -> Text { money_text(cost(seconds, rate)) }

fn cost(seconds: Int, rate: Int) -> Int { (seconds * rate + 43_200) / 86_400 }

pub fn money_text(hundredths: Int) -> Text { "{hundredths / 100}.{(hundredths % 100).zero_pad(2)}" }

fn ModelShip.bill(self, as_of: Int) -> Bill {
  laytime = @reached_at.count(at => at <= as_of)
  demurrage = max(0, laytime - (@allowed else laytime))
  Bill { laytime, demurrage, amount: cost(demurrage, @rates.demurrage) }
}

pub fn Model.show_statements(edit self, as_of: Int) {
  for vessel, ship in @ships { @shown.push((vessel, as_of, ship.bill(as_of))) }
}

// Whether any statement that was shown would now come to less.
fn Model.takes_back(self) -> Bool {
  @shown.any(((vessel, as_of, was)) => {
    bill = @ships[vessel].bill(as_of)
    bill.laytime < was.laytime or bill.demurrage < was.demurrage or bill.amount < was.amount
  })
}

// Goes through everything again, with the ship's charter having these figures from the start.
fn Model.as_if(self, vessel: Vessel, allowed: ShortAllowance, rates: Rates) -> Model {
  var port = Model { now: @now - @history.count(step => step is :tick), shown: @shown }
  for step in @history {
    is_its_charter = step is :charter(chartered, _) and chartered == vessel
    _ = port.try_step(if is_its_charter { :charter(vessel, allowed) } else { step })
  }

  for other, ship in @ships {
    port.ships[other].rates = if other == vessel { rates } else { ship.rates }
  }

  port
}

// Returns whether the step is allowed.
pub fn Model.try_step(edit self, step: Step) -> Bool {
  match step {
    :tender(vessel, terms, period) => {
      edit ship = @ships.get_or_insert(vessel, ModelShip {})
      if ship.has_sailed or ship.terms is not none { return false }
      ship.terms = terms
      ship.notice_period = period
    }
    :arrive(vessel) => {
      if @ships.get_or_insert(vessel, ModelShip {}).has_sailed or @arrived.has(vessel) {
        return false
      }

      @arrived.push(vessel)
    }
    :moor(vessel) => {
      edit ship = @ships.get(vessel) else return false
      if ship.has_sailed or ship.berth is none or ship.is_moored { return false }
      ship.is_moored = true
    }
    :charter(vessel, allowed) => {
      edit ship = @ships.get(vessel) else return false
      if ship.has_sailed or ship.terms is none or ship.allowed is not none { return false }
      ship.allowed = allowed
    }
    :amend(vessel, allowed, rates) => {
      ship = @ships.get(vessel) else return false
      if ship.has_sailed or ship.allowed is none { return false }
      if ship.allowed == allowed and ship.rates == rates { return false }
      amended = @as_if(vessel, allowed, rates)
      if amended.takes_back() { return false }
      self = amended
    }
    :stop(vessel, reason) => {
      edit ship = @ships.get(vessel) else return false
      if ship.has_sailed or ship.done_at is not none { return false }
      if ship.allowed is none or ship.is_stopped { return false }
      ship.is_stopped = true
      ship.stoppages.push(ModelStoppage { reason, from: @now, to: @now })
    }
    :resume(vessel) => {
      edit ship = @ships.get(vessel) else return false
      if not ship.is_stopped { return false }
      ship.is_stopped = false
    }
    :finish(vessel) => {
      edit ship = @ships.get(vessel) else return false
      if ship.has_sailed or not ship.is_moored or ship.done_at is not none { return false }
      ship.done_at = @now
      ship.is_stopped = false
    }
    :sail(vessel) => {
      edit ship = @ships.get(vessel) else return false
      if ship.has_sailed { return false }
      ship.has_sailed = true
      ship.is_stopped = false
    }
    :release(quay) => {
      if @free.has(quay) or @ships.any((_, ship) => ship.berth == quay and not ship.has_sailed) {
        return false
      }

      @free.push(quay)
    }
    :close(quay) => _ = @free.remove(@free.find(quay) else return false)
    :tick => @tick()
    :join(_, _, _) => panic("a join is taken as two steps")
  }

  if step is not (:tick | :amend(_, _, _)) { @history.push(step) }
  while not @free.is_empty() and @queue().first() is some(vessel) {
    @ships[vessel].berth = @free.remove(0)
  }

  true
}
