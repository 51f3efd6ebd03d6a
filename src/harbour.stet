// The port's ships and berths, and the rules for changing them. Nothing here waits or reads the
// clock.
import bytes { Bytes }
import ./access { Caller }
import ./archive { Archive }
import ./papers { Charter, Papers, Stoppage }
import ./refusal { Refusal }
import ./ships { Arrival, Name, Notice, NoticePeriod, Rank, Ship, Terms, Time, Turn }

pub type Report =
  | notice(Terms, NoticePeriod)
  | arrival
  | mooring
  | sailing
  | completion
  | charter(Charter)
  | stoppage(reason: Name)
  | resumption
  | amendment(Charter)

pub type Change = report(ship: Name, Report) | release(berth: Name) | close(berth: Name)

pub fn Change.is_notice(self) -> Bool { self is :report(_, :notice(_, _)) }

// A change, with who asked for it and when. The log is a list of these, and the harbour is rebuilt
// by applying them again. So a later version's rules have to do the same with the entries of this
// one.
pub data Entry { at: Time, caller: Caller, change: Change }

pub Entry is Bytes

// A berth that's neither free nor held by a ship in port is closed, until the office releases it.
pub type Harbour {
  pub readonly in_port: Map<Name, Ship> = Map(),  // from a ship's first report until it sails
  pub readonly sailed: Archive = Archive(),
  pub readonly free_berths: List<Name> = [],  // in the order of their release
  pub readonly changed_at: Time = 0,
  arrivals: Int = 0,
}
  claim every _, ship in @in_port {
    ship.sailed_at is none and ship.has_nothing_after(@changed_at)
  }
  claim every _, ship in @sailed.ships { ship.has_nothing_after(@changed_at) }
  claim every name, ship in @sailed.ships { ship.sailed_at is not none and not @in_port.has(name) }
  claim every _, ship in @in_port {
    if ship.arrival is some(arrival) { arrival.number < @arrivals }
  }

  // **Arrivals.** No two ships in port share an arrival number, and the numbers agree with the
  // times.
  claim every name, ship in @in_port {
    every other_name, other in @in_port {
      if name != other_name and ship.arrival is some(first) and other.arrival is some(second) {
        first.number != second.number and (first.number > second.number or first.at <= second.at)
      }
    }
  }

  // **One ship to a berth.** No berth is held by two ships, or is both held and free.
  claim every name, ship in @in_port {
    every other_name, other in @in_port {
      if ship.turn is some(turn) and holds(other, turn.berth) { name == other_name }
    }
  }
  claim every _, ship in @in_port {
    if ship.turn is some(turn) { not @free_berths.has(turn.berth) }
  }
  claim every berth in @free_berths { @free_berths.count(other => other == berth) == 1 }

  // **No idle berth.** While a berth is free, no ship is waiting.
  claim @free_berths.is_empty() or every _, ship in @in_port { not is_waiting(ship) }

pub fn Harbour.new() -> Harbour { Harbour {} }

// ## Looking

pub fn Harbour.find(self, name: Name) -> Ship? {
  claim result == if @in_port.has(name) { @in_port.get(name) } else { @sailed.ships.get(name) }

  @in_port.get(name) else @sailed.get(name)
}

// The office may see any ship, and an agent only its own.
pub fn Harbour.ship(self, caller: Caller, name: Name) -> Ship fails Refusal {
  claim succeeds
    == (@find(name) is some(found) and (caller is :office(_) or caller == :agent(found.agent)))
  claim if succeeds { @find(name) == result }

  ship = @find(name) else fail Refusal.unknown_ship
  if caller is :agent(agent) and agent != ship.agent { fail Refusal.not_yours }
  ship
}

// Counts from 1 for the ship that gets the next berth.
pub fn Harbour.position(self, rank: Rank) -> Int {
  1 + @in_port.count((_, ship) => ship.rank() is some(other) and other < rank)
}

// The position that STATUS shows is one more than the number of waiting ships that are ahead.
pub proof fn position_counts_those_ahead(state: Harbour, ship: Ship) {
  claim (ship.rank() is not none) == is_waiting(ship)
  claim if ship.rank() is some(rank) {
    state.position(rank)
      == 1 + state.in_port.count((_, other) => is_waiting(other) and is_ahead(other, ship))
  }
}

// Visits the waiting ships in the order that they'll get berths. It copies none of them.
pub fn Harbour.each_in_queue(self, visit: fn(Name, Ship, Rank)) {
  var ranked = List<(Rank, Int)>()
  ranked.reserve(@in_port.size)
  for at in 0..@in_port.size {
    invariant every entry in ranked { 0 <= entry.1 < at }

    if @in_port.value_at(at).rank() is some(rank) { ranked.push((rank, at)) }
  }

  ranked.sort()
  for (rank, at) in ranked { visit(@in_port.key_at(at), @in_port.value_at(at), rank) }
}

// Returns the ship that's at the berth or shifting to it.
pub fn Harbour.holder(self, berth: Name) -> Name? {
  claim (result is none) == every _, ship in @in_port { not holds(ship, berth) }
  claim if result is some(name) { @in_port.get(name) is some(ship) and holds(ship, berth) }

  for name, ship in @in_port {
    if ship.turn is some(turn) and turn.berth == berth { return name }
  }

  none
}

// Once a change has been made, returns the ship that it gave a berth to, or that has sailed.
pub fn Harbour.ship_with_news(self, change: Change) -> Name? {
  name = match change {
    :report(ship, _) => ship
    :release(berth) => try @holder(berth)
    :close(_) => return none
  }

  if @in_port.get(name) is some(ship) and ship.needs_berth() { return none }
  name
}

fn Harbour.first_in_queue(self) -> Name? {
  claim (result is none) == every _, ship in @in_port { not is_waiting(ship) }
  claim if result is some(name) {
    @in_port.get(name) is some(ship)
      and is_waiting(ship)
      and every _, other in @in_port { not (is_waiting(other) and is_ahead(other, ship)) }
  }

  var first: (Name, Rank)? = none
  for name, ship in @in_port {
    invariant if first is some((chosen, best)) {
      @in_port.get(chosen) is some(leader) and leader.rank() == best
    }

    invariant every seen, other in @in_port {
      if not _rest.has(seen) and other.rank() is some(place) {
        first is some((_, best)) and best <= place
      }
    }

    rank = ship.rank() else continue
    if first is some((_, best)) and best <= rank { continue }
    first = (name, rank)
  }

  first?.0
}

// ## Changing

// Fails as `apply` would, so that only an entry that will be applied is logged.
pub fn Harbour.check(self, entry: Entry) fails Refusal {
  // Those are the desk's.
  claim not (fails Refusal.clock_in_doubt or fails Refusal.already_charged)

  match entry.change {
    :report(name, report) => _ = @ship_after(entry.caller, name, report, max(entry.at, @changed_at))
    :release(berth) => @check_release(entry.caller, berth)
    :close(berth) => @check_close(entry.caller, berth)
  }
}

// An entry that's dated before the last change is made at the time of that change.
pub fn Harbour.apply(edit self, entry: Entry) fails Refusal {
  claim if fails { identical(self, old self) }

  // **Order.** When a ship is given a berth, it was ahead of every one that's left waiting.
  claim every name, ship in @in_port {
    if ship.turn is not none and (old @in_port).get(name)?.turn is none {
      every _, other in @in_port {
        if is_waiting(other) { is_ahead(ship, other) and not is_ahead(other, ship) }
      }
    }
  }

  // An arrival is numbered after every earlier one, even of the same second.
  claim if succeeds and entry.change is :report(name, :arrival) {
    @in_port.get(name)?.arrival is some(arrival) and every _, other in old @in_port {
      if other.arrival is some(earlier) { earlier.number < arrival.number }
    }
  }

  // **Reports.** A report is accepted exactly when it's valid, and is recorded as it was made. That
  // includes a ship's first, and it's the only way for a ship to appear.
  claim if entry.change is :report(name, report) {
    succeeds == is_valid_report(entry.caller, (old self).find(name), report)
  }

  claim if succeeds and entry.change is :report(name, report) {
    @find(name) is some(ship)
      and is_recorded(entry.caller, report, @changed_at, (old self).find(name), ship)
  }

  // To any ship that it doesn't name, a change can do nothing but give a released berth.
  claim every name: Name {
    match entry.change {
      :report(named, _) => name == named or @find(name) == (old self).find(name)
      :release(_) | :close(_) => is_same_but_for_turn((old self).find(name), @find(name))
    }
  }

  // **History.** No ship is lost, no event is rewritten, and none is dated before an earlier one.
  // A charter's figures only change by an amendment.
  claim if succeeds { @changed_at == max(entry.at, old @changed_at) }
  claim every name, was in old @in_port {
    is_amended = succeeds and entry.change is :report(named, :amendment(_)) and named == name
    @find(name) is some(ship)
      and if is_amended { ship.amends(was) } else { ship.follows(was, @changed_at) }
  }

  claim every name, was in old @sailed.ships { @sailed.ships.get(name) == was }

  // **Berths.** A berth only opens when it's released, and only closes when it's closed or its ship
  // sails. A ship is only given the berth that's being released, or the one that's been free
  // longest.
  claim if succeeds {
    every berth: Name {
      @is_open(berth) == (old self).is_open_after(entry.change, berth)
    }
  }

  claim every name, ship in @in_port {
    if ship.turn is some(turn) and (old @in_port).get(name)?.turn is none {
      entry.change == :release(turn.berth) or (old @free_berths).first() == turn.berth
    }
  }

  // The free berths stay in the order of their release.
  claim if succeeds {
    match entry.change {
      :release(berth) => {
        @free_berths == old @free_berths or @free_berths == old @free_berths + [berth]
      }
      :close(berth) => @free_berths == (old @free_berths).filter(other => other != berth)
      :report(_, _) => {
        @free_berths == old @free_berths
          or (not (old @free_berths).is_empty() and @free_berths == (old @free_berths)[1..])
      }
    }
  }

  // An amendment moves no ship in the queue, and leaves every berth as it was.
  claim if entry.change is :report(_, :amendment(_)) {
    @free_berths == old @free_berths and every name, was in old @in_port {
      @in_port.get(name) is some(ship) and ship.rank() == was.rank() and ship.turn == was.turn
    }
  }

  // **Access.** An agent can't release or close a berth, or change another agent's ship.
  claim if entry.caller is :agent(agent) {
    (fails or entry.change is :report(_, _))
      and every name, was in old @in_port { was.agent == agent or @in_port.get(name) == was }
  }

  // Nor can it do so by a report: it frees no berth, and a free one can only go to its own ship.
  claim if entry.caller is :agent(agent) {
    (every berth in @free_berths { (old @free_berths).has(berth) })
      and every berth in old @free_berths {
        @free_berths.has(berth)
          or any _, ship in @in_port { ship.agent == agent and holds(ship, berth) }
      }
  }

  // The office can release any berth that's neither free nor held, and then it's one or the other.
  claim if entry.change is :release(berth) {
    succeeds == (entry.caller is :office(_) and not (old self).is_open(berth))
      and (fails or @is_open(berth))
  }

  // It can close any berth that's free, which changes no ship.
  claim if entry.change is :close(berth) {
    succeeds == (entry.caller is :office(_) and (old @free_berths).has(berth))
      and identical(@in_port, old @in_port)
  }

  now = max(entry.at, @changed_at)
  match entry.change {
    :report(name, report) => @record(entry.caller, name, report, now)
    :release(berth) => @release(entry.caller, berth, now)
    :close(berth) => @close(entry.caller, berth, now)
  }
}

// Gives back the room that the table of ships in port has grown into and isn't using.
pub fn Harbour.shrink_to_fit(edit self) { @in_port.shrink_to_fit() }

// Returns the ship as the report would leave it. An agent's first notice or arrival makes a ship
// its own.
fn Harbour.ship_after(self, caller: Caller, name: Name, report: Report, now: Time) -> Ship {
  proved require now >= @changed_at

  var ship = match (caller, report) {
    (:office(_), :notice(_, _) | :arrival | :charter(_) | :amendment(_)) => fail Refusal.agents_only
    (:agent(agent), :notice(_, _) | :arrival) if @find(name) is none => Ship(agent)
    else => @ship(caller, name)
  }

  match report {
    :notice(terms, period) => ship.tender(Notice { at: now, terms, period })
    :arrival => ship.arrive(Arrival { at: now, number: @arrivals })
    :mooring => ship.moor(now)
    :sailing => ship.sail(now)
    :completion => ship.finish_cargo(now)
    :charter(charter) => ship.agree_charter(charter)
    :amendment(charter) => ship.amend_charter(charter)
    :stoppage(reason) => ship.stop_work(reason, now)
    :resumption => ship.resume_work(now)
  }

  ship
}

fn Harbour.record(edit self, caller: Caller, name: Name, report: Report, now: Time) {
  proved require now >= @changed_at

  var ship = @ship_after(caller, name, report, now)
  @changed_at = now
  if report is :arrival { @arrivals += 1 }

  // While a berth is free nobody else is waiting, so this ship is first in the queue.
  if ship.rank() is not none and not @free_berths.is_empty() {
    ship.give_berth(Turn { at: now, berth: @free_berths.remove(0) })
  }

  if report is :sailing {
    @in_port.swap_remove(name)
    @sailed.add(name, ship)
  } else {
    @in_port[name] = ship
  }
}

// A held berth is refused, so a release that's sent twice can't put a second ship on it.
fn Harbour.check_release(self, caller: Caller, berth: Name) {
  caller.check_is_office()
  if @free_berths.has(berth) { fail Refusal.already_free }
  if @holder(berth) is not none { fail Refusal.occupied }
}

fn Harbour.release(edit self, caller: Caller, berth: Name, now: Time) {
  proved require now >= @changed_at

  @check_release(caller, berth)
  @changed_at = now
  name = @first_in_queue() else return @free_berths.push(berth)
  edit ship = @in_port.get(name) else panic("a waiting ship is in port")
  ship.give_berth(Turn { at: now, berth })
}

fn Harbour.check_close(self, caller: Caller, berth: Name) {
  caller.check_is_office()
  if not @free_berths.has(berth) { fail Refusal.not_free }
}

fn Harbour.close(edit self, caller: Caller, berth: Name, now: Time) {
  proved require now >= @changed_at

  @check_close(caller, berth)
  @changed_at = now
  @free_berths.retain(other => other != berth)
}

// **Replay.** An entry passes `check` exactly when it can be applied.
pub fn check_agrees_with_apply(take state: Harbour, entry: Entry) -> Bool {
  claim result

  var has_passed = true, was_applied = true
  state.check(entry) catch _ { has_passed = false }
  state.apply(entry) catch _ { was_applied = false }
  has_passed == was_applied
}

// **Turns.** A ship that was without a berth is in the news exactly when a change gives it one, or
// it sails. So no wait is left hanging, and none ends early.
pub fn news_names_each_turn(take state: Harbour, entry: Entry, name: Name) -> Bool {
  claim result

  if not (state.in_port.get(name) is some(was) and was.turn is none) { return true }
  state.apply(entry) catch _ { return true }
  ship = state.find(name) else return false
  (state.ship_with_news(entry.change) == name)
    == (ship.turn is not none or ship.sailed_at is not none)
}

// ## The terms that the claims use

spec fn is_waiting(ship: Ship) -> Bool {
  ship.notice is not none
    and ship.arrival is not none
    and ship.turn is none
    and ship.sailed_at is none
}

// In order of accepted notice, with ties broken by arrival.
spec fn is_ahead(ship: Ship, other: Ship) -> Bool {
  (some(notice), some(arrival)) = (ship.notice, ship.arrival) else return false
  (some(other_notice), some(other_arrival)) = (other.notice, other.arrival) else return false
  if notice.at != other_notice.at { return notice.at < other_notice.at }
  if arrival.at != other_arrival.at { return arrival.at < other_arrival.at }
  arrival.number < other_arrival.number
}

spec fn holds(ship: Ship, berth: Name) -> Bool { ship.turn is some(turn) and turn.berth == berth }

spec fn Harbour.is_open(self, berth: Name) -> Bool {
  @free_berths.has(berth) or any _, ship in @in_port { holds(ship, berth) }
}

// Whether the berth should be free or held once the change has been made.
spec fn Harbour.is_open_after(self, change: Change, berth: Name) -> Bool {
  match change {
    :release(released) => @is_open(berth) or berth == released
    :close(closed) => @is_open(berth) and berth != closed
    :report(name, report) => {
      is_left = report is :sailing and @in_port.get(name) is some(ship) and holds(ship, berth)
      @is_open(berth) and not is_left
    }
  }
}

// Whether the caller may make the report of a ship, which is none if it has never been reported.
spec fn is_valid_report(caller: Caller, known: Ship?, report: Report) -> Bool {
  ship = known else return caller is :agent(_) and report is :notice(_, _) | :arrival
  is_its_agent = caller is :agent(agent) and agent == ship.agent
  is_office = caller is :office(_)
  ship.sailed_at is none and match report {
    :notice(_, _) => is_its_agent and ship.notice is none
    :arrival => is_its_agent and ship.arrival is none
    :mooring => (is_its_agent or is_office) and ship.turn is not none and ship.moored_at is none
    :sailing => is_its_agent or is_office
    :charter(_) => is_its_agent and ship.notice is not none and ship.papers().charter is none
    :amendment(charter) =>
      is_its_agent and ship.papers().charter is some(agreed) and agreed != charter
    :stoppage(_) => {
      (is_its_agent or is_office)
        and ship.papers().charter is not none
        and ship.papers().done_at is none
        and not is_stopped(ship)
    }
    :resumption =>
      (is_its_agent or is_office) and ship.papers().done_at is none and is_stopped(ship)
    :completion =>
      (is_its_agent or is_office) and ship.moored_at is not none and ship.papers().done_at is none
  }
}

spec fn is_stopped(ship: Ship) -> Bool {
  ship.papers().stoppages.last() is some(latest) and latest.resumed_at is none
}

// Whether `ship` is `was` with the reported event added at `now`. It has no other new event, except
// that a notice or an arrival may have earned it a berth.
spec fn is_recorded(caller: Caller, report: Report, now: Time, was: Ship?, ship: Ship) -> Bool {
  has_agent = if was is some(known) {
    ship.agent == known.agent
  } else {
    caller == :agent(ship.agent)
  }

  has_notice = if report is :notice(terms, period) {
    ship.notice == Notice { at: now, terms, period }
  } else {
    ship.notice == was?.notice
  }

  has_agent
    and has_notice
    and (if report is :arrival { ship.arrival?.at == now } else { ship.arrival == was?.arrival })
    and (if report is :mooring { ship.moored_at == now } else { ship.moored_at == was?.moored_at })
    and (if report is :sailing { ship.sailed_at == now } else { ship.sailed_at == was?.sailed_at })
    and (ship.turn == was?.turn or (report is :notice(_, _) | :arrival and ship.turn?.at == now))
    and is_recorded_in_papers(
      report,
      now,
      if was is some(known) { known.papers() } else { papers.blank },
      ship.papers(),
    )
}

spec fn is_recorded_in_papers(report: Report, now: Time, was: Papers, filed: Papers) -> Bool {
  has_stoppages = match report {
    :stoppage(reason) => filed.stoppages == was.stoppages + [Stoppage { at: now, reason }]
    :resumption => {
      was.stoppages.last() is some(latest)
        and filed.stoppages
          == was.stoppages[..was.stoppages.size - 1] + [Stoppage { ..latest, resumed_at: now }]
    }
    else => filed.stoppages == was.stoppages
  }

  has_stoppages
    and (if report is :charter(charter) | :amendment(charter) {
      filed.charter == charter
    } else {
      filed.charter == was.charter
    })
    and (if report is :completion { filed.done_at == now } else { filed.done_at == was.done_at })
}

spec fn is_same_but_for_turn(was: Ship?, ship: Ship?) -> Bool {
  ship?.agent == was?.agent
    and ship?.notice == was?.notice
    and ship?.arrival == was?.arrival
    and ship?.moored_at == was?.moored_at
    and ship?.sailed_at == was?.sailed_at
    and if ship is some(after) and was is some(before) { after.papers() == before.papers() }
}
