// The one task that owns the harbour. Connections send it requests, and it answers them in order.
import bytes
import tasks
import server/config
import server/mailbox
import server/wal
import ./access { Caller }
import ./board { Board }
import ./charges { Charge }
import ./doubt
import ./harbour { Change, Entry, Harbour }
import ./logs { Logs, Opened, Unconfirmed }
import ./memory
import ./papers { Charter }
import ./protocol { Request }
import ./refusal { Refusal }
import ./replies { Reply }
import ./ships { Name, Ship }
import ./timekeeper { Clocks, Timekeeper }

// These count the ships that haven't sailed.
const max_ships_in_port = 10_000
const max_ships_per_agent = 1000

const max_stoppages_per_ship = 500

// What a connection hands in at the desk.
pub data Slip { caller: Caller, request: Request }

// A reply is frozen so that a long one isn't copied on its way.
pub shared port Inbox = mailbox.Mailbox<Slip, Frozen<Reply>>

pub unique type Desk { berths: List<Name>, state: Harbour, logs: Logs, clock: Timekeeper }
  // The server's time is the last one in either log.
  claim @clock.saved == max(@state.changed_at, @logs.clock_time)

// Rebuilds the harbour from the logs in `folder`.
pub fn open(folder: Path, berths: [Name]) -> Desk {
  Opened { logs, state, saved_at } = logs.open(folder)

  // Otherwise the next ship would be sent to a berth that the port no longer has.
  if state.free_berths.first_where(berth => not berths.has(berth)) is some(berth) {
    fail config.invalid("--berths", "leaves out {berth}, which is free, so CLOSE it first")
  }

  Desk { berths, state, logs, clock: timekeeper.start(saved_at) }
}

pub fn Desk.promised_memory(self) -> Size { memory.promised(@state, @logs.charged.size) }

// Answers requests until it's canceled.
pub fn Desk.run(edit self) {
  claim never uses Harbour.apply except [Desk.commit]
  claim never uses Desk.commit except [Desk.make_change]

  while not tasks.is_canceled() {
    received = tasks.limit_waits(1s, () => mailbox.receive(Inbox))

    // After a disk failure, the logs have to be repaired even if nobody is calling.
    is_log_ok = @logs.repair()
    (ticket, slip) = received else continue
    reply = Reply.ok(@answer(slip, is_log_ok)) catch e {
      match e {
        Refusal(refusal) => :refused(refusal)
        Unconfirmed(_) => :down
      }
    }

    Inbox.reply(ticket, Frozen.of(reply))
  }

  Inbox.close()
}

// These claims hold for every request. Those about one kind are on the function that it goes to.
fn Desk.answer(edit self, slip: Slip, is_log_ok: Bool) -> Text {
  claim if is_log_ok { was_handed_on(slip, succeeds) } else { fails }
  claim keeps_time(slip, old @clock, @clock)
  claim @remembers_charges(slip, succeeds, old @logs.charged)

  // The only change that's made is the one that was asked for, and only if the reply is OK.
  claim before Desk.commit(_, entry, _) {
    slip.request == :change(entry.change) and slip.caller == entry.caller
  }

  claim if fails { identical(@state, old @state) }

  // No request gets either of these for any other reason.
  claim if fails Refusal.clock_in_doubt { was_doubted(old @clock) }
  claim if fails Refusal.already_charged { Desk.admit failed Refusal.already_charged }

  // The reply is the one that privacy.stet is about, and shows no time that a restart could undo.
  claim if succeeds {
    last replies.answer(_, _, asker, asked, as_of) returned text
      and (asker, asked, text, as_of) == (slip.caller, slip.request, result, @clock.saved)
  }

  // While a log is in doubt, a restart might bring back a different queue, so nothing is shown.
  if not is_log_ok { fail Refusal.try_later }

  Slip { caller, request } = slip
  match request {
    :change(change) => @make_change(caller, change)
    :statement(name) => @prepare_statement(caller, name)
    :clock(true_time) => @trust_clock(caller, true_time)
    :wait(name, _) => if @state.ship(caller, name).needs_berth() { Board.watch(name) }
    :status(_) | :queue | :berths => {}
  }

  replies.answer(@state, @berths, caller, request, @clock.saved)
}

// ## Changes

fn Desk.make_change(edit self, caller: Caller, change: Change) {
  // A change is made once it has been admitted, and is dated by a clock that isn't in doubt.
  claim before Desk.commit(_, entry, _) {
    (entry.caller, entry.change) == (caller, change)
      and Desk.admit(_, caller, change) returned _
      and not was_doubted(old @clock)
      and last Clock.now returned machine
      and last Clock.monotonic returned steady
      and entry.at == max(machine.seconds(), (old @clock).earliest(steady, change.is_notice()))
  }

  // The caller may see what it changed, so the reply can't be refused once it has been made.
  claim if succeeds {
    if change is :report(name, _) {
      @state.ship(caller, name) succeeds
    } else {
      caller is :office(_)
    }
  } else {
    identical(@state, old @state)
  }

  // Nothing else keeps it from being tried.
  claim if succeeds { Desk.commit returned _ }
  claim was_doubted(old @clock)
    or Desk.admit failed _
    or Desk.commit returned _
    or Desk.commit failed _

  // An amendment is only taken if the demurrage that has been shown stands.
  claim if succeeds and change is :report(name, :amendment(_)) {
    if @logs.charged.get(name) is some(charge) {
      @state.in_port.get(name) is some(ship) and charge.stands(ship)
    }
  }

  now = timekeeper.read_clocks()
  @admit(caller, change)
  if @clock.doubts(now) {
    @state.check(Entry { at: @clock.saved, caller, change })  // Any other reason comes first.
    fail Refusal.clock_in_doubt
  }

  @commit(Entry { at: @clock.date(now, change.is_notice()), caller, change }, now)
}

// A change is on disk before it's made, so nobody can hear of one that a crash would undo.
fn Desk.commit(edit self, entry: Entry, now: Clocks) {
  proved require entry.at >= now.machine.seconds()

  claim before Harbour.apply(_, applied) {
    applied == entry
      and last wal.BlockingLog.append(_, record) returned _
      and record == bytes.encode(entry)
  }

  claim before wal.BlockingLog.append(_, _) { Harbour.check(_, entry) returned _ }
  claim if succeeds { Harbour.apply(_, entry) returned _ }
  claim if fails { identical(@state, old @state) }
  claim if fails {
    Harbour.check(_, entry) failed _ or wal.BlockingLog.append failed _
  }

  claim not (fails Refusal.clock_in_doubt or fails Refusal.already_charged)

  // The ship whose turn has come is announced, and no other.
  claim if succeeds and @state.ship_with_news(entry.change) is some(name) {
    Board.announce(name) called
  }

  claim before Board.announce(name) { last Harbour.ship_with_news returned news and news == name }

  @state.check(entry)
  @logs.save_change(entry)
  @state.apply(entry) catch _ { panic("an entry that passed its check can be applied") }
  @clock.move_to(entry.at, now)
  if @state.ship_with_news(entry.change) is some(name) { Board.announce(name) }
}

// The checks that depend on this run's settings and limits, or on what it has shown. They aren't
// among the harbour's rules, so that they can't stop an old log from being replayed.
fn Desk.admit(self, caller: Caller, change: Change) {
  // **Memory.** A ship is only added while there's memory for it.
  claim if succeeds and change is :report(name, :notice(_, _) | :arrival) and caller is :agent(_) {
    @state.find(name) is not none or last memory.has_room returned true
  }

  // Nor is a stoppage added without it, or once the ship has had 500.
  claim if succeeds and change is :report(name, :stoppage(_)) {
    last memory.has_room returned true
      and @state.find(name) is some(ship)
      and ship.papers().stoppages.size < 500
  }

  // An amendment is admitted only if the ship's charge would stand, and is only refused for that if
  // it wouldn't.
  claim if succeeds
      and change is :report(name, :amendment(charter))
      and @logs.charged.get(name) is some(charge) {
    every amended: Ship {
      if is_amended(@state, name, charter, amended) { charge.stands(amended) }
    }
  }

  claim if fails Refusal.already_charged {
    change is :report(name, :amendment(charter))
      and @logs.charged.get(name) is some(charge)
      and last Charge.stands(checked, amended) returned false
      and checked == charge
      and is_amended(@state, name, charter, amended)
  }

  match (caller, change) {
    // A mistyped berth would take a ship out of the queue, and send it nowhere.
    (:office(_), :release(berth)) if not @berths.has(berth) => fail Refusal.unknown_berth
    (:agent(agent), :report(name, :notice(_, _) | :arrival)) if @state.find(name) is none => {
      if not @has_room_for_ship(agent) { fail Refusal.too_many_ships }
    }
    (_, :report(name, :stoppage(_))) => {
      // Any other reason comes first, so the count isn't shown to another agent.
      @state.check(Entry { at: @clock.saved, caller, change })
      if not @has_room_for_stoppage(@state.ship(caller, name)) { fail Refusal.too_many_stoppages }
    }
    (_, :report(name, :amendment(charter))) if @logs.charged.get(name) is some(charge) => {
      // Any other reason comes first here too, so the charge isn't shown to another agent.
      @state.check(Entry { at: @clock.saved, caller, change })
      var amended = @state.ship(caller, name)
      amended.amend_charter(charter)
      if not charge.stands(amended) { fail Refusal.already_charged }
    }
    else => {}
  }
}

fn Desk.has_room_for_ship(self, agent: Str) -> Bool {
  @state.in_port.size < max_ships_in_port
    and @state.in_port.count((_, ship) => ship.agent == agent) < max_ships_per_agent
    and memory.has_room(@promised_memory())
}

fn Desk.has_room_for_stoppage(self, ship: Ship) -> Bool {
  ship.papers().stoppages.size < max_stoppages_per_ship and memory.has_room(@promised_memory())
}

// ## Statements and the clock

// Puts what a statement will show on disk, so that a restart takes none of it back and knows whose
// figures are locked.
fn Desk.prepare_statement(edit self, caller: Caller, name: Name) {
  // A statement is up to date, unless the clock is in doubt or the disk wouldn't take the time.
  claim if succeeds and not was_doubted(old @clock) {
    wal.BlockingLog.append failed _ or is_up_to_date(@clock)
  }

  // A new charge is on disk before the reply.
  claim if @logs.charged.get(name) is some(charge) {
    (old @logs.charged).get(name) == charge or Logs.save_charge(_, name, charge) returned _
  }

  now = timekeeper.read_clocks()
  _ = @state.ship(caller, name)  // A request that's refused writes nothing.
  if not @clock.doubts(now) { @save_time(now) }

  ship = @state.in_port.get(name) else return
  charge = charges.shown(ship, @clock.saved) else return
  if @logs.charged.get(name) != charge { @logs.save_charge(name, charge) }
}

fn Desk.trust_clock(edit self, caller: Caller, true_time: Moment) {
  // The office's word is taken exactly when it's close enough and the disk allows. The machine's
  // time is then on disk.
  claim if succeeds {
    was_confirmed(caller, true_time) and is_up_to_date(@clock)
  } else {
    not was_confirmed(caller, true_time) or wal.BlockingLog.append failed _
  }

  now = timekeeper.read_clocks()
  caller.check_is_office()
  if not doubt.confirms(true_time, now.machine) { fail Refusal.wrong_time }
  @save_time(now)
  if @clock.saved < now.machine.seconds() { fail Refusal.try_later }
}

// If the disk refuses, the server's time stays as it was.
fn Desk.save_time(edit self, now: Clocks) {
  claim @clock == old @clock
    or (@clock.saved == now.machine.seconds()
      and @clock.saved > old @clock.saved
      and @clock.is_level_with(now))

  time = @clock.date(now, is_notice: false)
  if time == @clock.saved { return }

  @logs.save_time(time) catch _ { return }
  @clock.move_to(time, now)
}

// ## The terms that the claims use

// Whether the request went to the function that has its rules, and ended as that did.
spec fn was_handed_on(slip: Slip, is_ok: Bool) -> Bool {
  caller = slip.caller
  match slip.request {
    :change(change) => if is_ok {
      Desk.make_change(_, caller, change) returned _
    } else {
      Desk.make_change(_, caller, change) failed _
    }
    :statement(name) => if is_ok {
      Desk.prepare_statement(_, caller, name) returned _
    } else {
      Desk.prepare_statement(_, caller, name) failed _
    }
    :clock(true_time) => if is_ok {
      Desk.trust_clock(_, caller, true_time) returned _
    } else {
      Desk.trust_clock(_, caller, true_time) failed _
    }
    :wait(_, _) | :status(_) | :queue | :berths => true
  }
}

// **Time.** The server's time only moves forward, and only to what the machine's clock showed
// during this request, or by a second for a notice. So a wrong time that dated nothing is
// forgotten. A clock in doubt doesn't move it, unless the office bears that out. The baseline moves
// just when it does.
spec fn keeps_time(slip: Slip, was: Timekeeper, clock: Timekeeper) -> Bool {
  if clock.saved == was.saved {
    clock.baseline == was.baseline
  } else {
    is_for_notice = slip.request is :change(change) and change.is_notice()
    clock.saved > was.saved
      and last Clock.now returned machine
      and last Clock.monotonic returned steady
      and (clock.saved == machine.seconds() or (is_for_notice and clock.saved == was.saved + 1))
      and (not was_doubted(was)
        or (slip.request is :clock(true_time) and was_confirmed(slip.caller, true_time)))
      and clock.is_level_with(Clocks { machine, steady })
  }
}

// **Charges.** The demurrage in a statement is remembered until its ship sails, or the next
// statement. No other request changes what's remembered, and nor does one that's refused.
spec fn Desk.remembers_charges(self, slip: Slip, is_ok: Bool, was: Map<Name, Charge>) -> Bool {
  every name, ship in @state.in_port {
    if is_ok
        and slip.request == :statement(name)
        and charges.shown(ship, @clock.saved) is some(charge) {
      @logs.charged.get(name) == charge
    } else {
      @logs.charged.get(name) == was.get(name)
    }
  }
}

// Whether `amended` is the ship in port of that name, with nothing changed but to have this
// charter.
spec fn is_amended(state: Harbour, name: Name, charter: Charter, amended: Ship) -> Bool {
  state.in_port.get(name) is some(ship)
    and amended.amends(ship)
    and amended.papers().charter == charter
}

// Whether the machine's clock, as it was last read, was over five minutes ahead of the baseline's
// time plus the time that had passed since.
spec fn was_doubted(clock: Timekeeper) -> Bool {
  last Clock.now returned machine
    and last Clock.monotonic returned steady
    and machine.seconds() > (clock.baseline.time + (steady - clock.baseline.at)).seconds() + 300
}

// Whether this is the office giving a time within five minutes of the machine's.
spec fn was_confirmed(caller: Caller, true_time: Moment) -> Bool {
  caller is :office(_)
    and last Clock.now returned machine
    and -300 <= true_time.seconds() - machine.seconds() <= 300
}

spec fn is_up_to_date(clock: Timekeeper) -> Bool {
  last Clock.now returned machine and clock.saved >= machine.seconds()
}
