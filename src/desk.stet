// The one task that owns the harbour. Connections send it requests, and it answers them in turn.
import bytes
import tasks
import server/config
import server/mailbox
import server/wal
import ./access { Caller }
import ./board { Board }
import ./charges { Charge }
import ./doubt { Baseline }
import ./harbour { Change, Entry, Harbour }
import ./logs { Logs, Opened, Unconfirmed }
import ./memory
import ./protocol { Request }
import ./refusal { Refusal }
import ./replies { Reply }
import ./ships { Name, Ship }
import ./timekeeper { Clocks, Timekeeper }

// These count the ships that haven't sailed.
const max_ships_in_port = 10_000
const max_ships_per_agent = 1000

const max_stoppages_per_ship = 500

// What a connection hands in at the desk.
pub data Slip { caller: Caller, request: Request }

// A reply is frozen so that a long one isn't copied on its way.
pub shared port Inbox = mailbox.Mailbox<Slip, Frozen<Reply>>

pub unique type Desk { berths: List<Name>, state: Harbour, logs: Logs, clock: Timekeeper }
  // The server's time is the last one in either log.
  claim @clock.saved == max(@state.changed_at, @logs.clock_time)

// Rebuilds the harbour from the logs in `folder`.
pub fn open(folder: Path, berths: [Name]) -> Desk {
  Opened { logs, state, saved_at } = logs.open(folder)

  // Otherwise the next ship would be sent to a berth that the port no longer has.
  if state.free_berths.first_where(berth => not berths.has(berth)) is some(berth) {
    fail config.invalid("--berths", "leaves out {berth}, which is free, so CLOSE it first")
  }

  Desk { berths, state, logs, clock: timekeeper.start(saved_at) }
}

// Answers requests until it's canceled.
pub fn Desk.run(edit self) {
  claim never uses Harbour.apply except [Desk.commit]

  while not tasks.is_canceled() {
    received = tasks.limit_waits(1s, () => mailbox.receive(Inbox))

    // After a disk failure, the logs have to be repaired even if nobody is calling.
    is_log_ok = @logs.repair()
    (ticket, slip) = received else continue
    reply = Reply.ok(@answer(slip, is_log_ok)) catch e {
      match e {
        Refusal(refusal) => :refused(refusal)
        Unconfirmed(_) => :down
      }
    }

    Inbox.reply(ticket, Frozen.of(reply))
  }

  Inbox.close()
}

fn Desk.answer(edit self, slip: Slip, is_log_ok: Bool) -> Text {
  // The only change that's made is the one that was asked for, in the caller's name, and dated by
  // the desk's clock. It's made exactly when the reply is OK.
  claim before Desk.commit(_, entry, _) {
    slip.request == :change(entry.change)
      and entry.caller == slip.caller
      and last Clock.now returned machine
      and last Clock.monotonic returned steady
      and entry.at == (old @clock).date(Clocks { machine, steady }, slip.request.is_notice())
  }

  // **Memory.** A ship is only added while there's memory for it.
  claim before Desk.commit(_, entry, _) {
    if entry.change is :report(name, :notice(_, _) | :arrival)
        and entry.caller is :agent(_)
        and (old @state).find(name) is none {
      last memory.has_room returned true
    }
  }

  // Nor is a stoppage added without it, or once the ship has had 500.
  claim before Desk.commit(_, entry, _) {
    if entry.change is :report(name, :stoppage(_)) {
      last memory.has_room returned true
        and (old @state).find(name) is some(ship)
        and ship.cargo().stoppages.size < 500
    }
  }

  // **Charges.** The demurrage in a statement is remembered until its ship sails, or the next
  // statement. An amendment is only taken if that stands, and only refused for it if it wouldn't.
  claim every name, ship in @state.in_port {
    if succeeds
        and slip.request == :statement(name)
        and charges.shown(ship, @clock.saved) is some(charge) {
      @logs.charged.get(name) == charge
    } else {
      @logs.charged.get(name) == (old @logs.charged).get(name)
    }
  }

  // A new charge is on disk before the reply.
  claim if slip.request is :statement(name) and @logs.charged.get(name) is some(charge) {
    (old @logs.charged).get(name) == charge or Logs.save_charge(_, name, charge) returned _
  }

  claim if succeeds and slip.request is :change(:report(name, :amendment(_))) {
    if @logs.charged.get(name) is some(charge) {
      @state.in_port.get(name) is some(ship) and charge.stands(ship)
    }
  }

  claim if fails Refusal.already_charged {
    slip.request is :change(:report(name, :amendment(charter)))
      and @logs.charged.get(name) is some(charge)
      and last Charge.stands(checked, amended) returned false
      and checked == charge
      and @state.in_port.get(name) is some(ship)
      and amended.amends(ship)
      and amended.cargo().charter == charter
  }

  claim if succeeds and slip.request is :change(_) { Desk.commit returned _ }
  claim if fails { identical(@state, old @state) }

  // Only a log or a clock in doubt, or `admit`, keeps a change from being tried.
  claim if is_log_ok and slip.request is :change(_) and not was_doubted(old @clock.baseline) {
    Desk.admit failed _ or Desk.commit returned _ or Desk.commit failed _
  }

  // The reply is the one that privacy.stet is about, and shows no time that a restart could undo.
  claim if succeeds {
    last replies.answer(_, _, asker, asked, as_of) returned text
      and (asker, asked, text) == (slip.caller, slip.request, result)
      and as_of == @clock.saved
  }

  // **Time.** The time on disk only moves forward, and only to what the machine's clock shows
  // during this request, or by a second for a notice. So a wrong time that dated nothing is
  // forgotten.
  claim @clock.saved >= old @clock.saved
  claim @clock.saved == old @clock.saved
    or (last Clock.now returned machine and @clock.saved == machine.seconds())
    or (slip.request.is_notice() and @clock.saved == old @clock.saved + 1)

  // A statement is up to date, unless the clock is in doubt or the disk wouldn't take the time.
  claim if succeeds and slip.request is :statement(_) and not was_doubted(old @clock.baseline) {
    wal.BlockingLog.append failed _
      or (last Clock.now returned machine and @clock.saved >= machine.seconds())
  }

  // **Doubt.** Nothing is dated or charged by a clock that's in doubt, and the doubt stays, unless
  // the office bears the clock out. No other clock is refused.
  claim if was_doubted(old @clock.baseline) and not was_confirmed(slip) {
    identical(@state, old @state) and @clock.saved == old @clock.saved
  }

  claim if fails Refusal.clock_in_doubt { was_doubted(old @clock.baseline) }

  // The baseline moves when the time on disk does, to that time and never behind the machine's.
  claim if @clock.saved == old @clock.saved {
    @clock.baseline == old @clock.baseline
  } else {
    @clock.baseline.time.seconds() == @clock.saved and is_level_with_clock(@clock.baseline)
  }

  // The office's word is taken exactly when it's close enough and the disk allows. The machine's
  // time is then on disk.
  claim if slip.request is :clock(_) {
    if succeeds {
      was_confirmed(slip) and last Clock.now returned machine and @clock.saved >= machine.seconds()
    } else {
      not was_confirmed(slip) or wal.BlockingLog.append failed _
    }
  }

  // While the log is in doubt, a restart might bring back a different queue, so nothing is shown.
  if not is_log_ok { fail Refusal.try_later }

  Slip { caller, request } = slip
  now = timekeeper.read_clocks()
  is_clock_in_doubt = @clock.doubts(now)
  match request {
    :change(change) => {
      @admit(caller, change)
      if is_clock_in_doubt {
        @state.check(Entry { at: @clock.saved, caller, change })  // Any other reason comes first.
        fail Refusal.clock_in_doubt
      }

      @commit(Entry { at: @clock.date(now, request.is_notice()), caller, change }, now)
    }
    :statement(name) => {
      _ = @state.ship(caller, name)  // A request that's refused writes nothing.
      if not is_clock_in_doubt { @save_time(now) }
    }
    :clock(true_time) => {
      caller.check_is_office()
      if not doubt.confirms(true_time, now.machine) { fail Refusal.wrong_time }
      @save_time(now)  // That ends any doubt, since the baseline follows the time on disk.
      if @clock.saved < now.machine.seconds() { fail Refusal.try_later }
    }
    :wait(name, _) => if @state.ship(caller, name).needs_berth() { Board.watch(name) }
    :status(_) | :queue | :berths => {}
  }

  if request is :statement(name) { @remember_charge(name) }
  replies.answer(@state, @berths, caller, request, @clock.saved)
}

// Whether the machine's clock, as it was last read, was over five minutes ahead of the baseline's
// time plus the time that had passed since.
spec fn was_doubted(baseline: Baseline) -> Bool {
  last Clock.now returned machine
    and last Clock.monotonic returned steady
    and machine.seconds() > (baseline.time + (steady - baseline.at)).seconds() + 300
}

// Whether this is the office giving a time within five minutes of the machine's.
spec fn was_confirmed(slip: Slip) -> Bool {
  slip.caller is :office(_)
    and slip.request is :clock(true_time)
    and last Clock.now returned machine
    and -300 <= true_time.seconds() - machine.seconds() <= 300
}

// Whether the baseline was taken at the last reading of the clocks, and isn't behind the machine's.
spec fn is_level_with_clock(baseline: Baseline) -> Bool {
  last Clock.now returned machine
    and last Clock.monotonic returned steady
    and baseline.at == steady
    and baseline.time >= machine
}

// A change is on disk before it's made, so nobody can hear of one that a crash would undo.
fn Desk.commit(edit self, entry: Entry, now: Clocks) {
  claim before Harbour.apply(_, applied) {
    applied == entry
      and last wal.BlockingLog.append(_, record) returned _
      and record == bytes.encode(entry)
  }

  claim before wal.BlockingLog.append(_, _) { Harbour.check(_, entry) returned _ }
  claim if succeeds { Harbour.apply(_, entry) returned _ }
  claim if fails { identical(@state, old @state) }
  claim if fails {
    Harbour.check(_, entry) failed _ or wal.BlockingLog.append failed _
  }

  // The ship whose turn has come is announced, and no other.
  claim if succeeds and @state.ship_with_news(entry.change) is some(name) {
    Board.announce(name) called
  }

  claim before Board.announce(name) { last Harbour.ship_with_news returned news and news == name }

  @state.check(entry)
  @logs.save_change(entry)
  @state.apply(entry) catch _ { panic("an entry that passed its check can be applied") }
  @clock.move_to(entry.at, now)
  if @state.ship_with_news(entry.change) is some(name) { Board.announce(name) }
}

// If the disk refuses, the server's time stays as it was.
fn Desk.save_time(edit self, now: Clocks) {
  time = @clock.date(now, is_notice: false)
  if time == @clock.saved { return }

  @logs.save_time(time) catch _ { return }
  @clock.move_to(time, now)
}

// Demurrage is on disk before it's shown, so that a restart knows whose figures are locked.
fn Desk.remember_charge(edit self, name: Name) {
  ship = @state.in_port.get(name) else return
  charge = charges.shown(ship, @clock.saved) else return
  if @logs.charged.get(name) != charge { @logs.save_charge(name, charge) }
}

// The checks that depend on this run's settings and limits, or on what it has shown. They aren't
// among the harbour's rules, so that they can't stop an old log from being replayed.
fn Desk.admit(self, caller: Caller, change: Change) {
  match (caller, change) {
    // A mistyped berth would take a ship out of the queue, and send it nowhere.
    (:office(_), :release(berth)) if not @berths.has(berth) => fail Refusal.unknown_berth
    (:agent(agent), :report(name, :notice(_, _) | :arrival)) if @state.find(name) is none => {
      if not @has_room_for_ship(agent) { fail Refusal.too_many_ships }
    }
    (_, :report(name, :stoppage(_))) => {
      // Any other reason comes first, so the count isn't shown to another agent.
      @state.check(Entry { at: @clock.saved, caller, change })
      if not @has_room_for_stoppage(@state.ship(caller, name)) { fail Refusal.too_many_stoppages }
    }
    (_, :report(name, :amendment(charter))) if @logs.charged.get(name) is some(charge) => {
      // Any other reason comes first here too, so the charge isn't shown to another agent.
      @state.check(Entry { at: @clock.saved, caller, change })
      var amended = @state.ship(caller, name)
      amended.amend_charter(charter)
      if not charge.stands(amended) { fail Refusal.already_charged }
    }
    else => {}
  }
}

fn Desk.has_room_for_ship(self, agent: Str) -> Bool {
  @state.in_port.size < max_ships_in_port
    and @state.in_port.count((_, ship) => ship.agent == agent) < max_ships_per_agent
    and memory.has_room(@promised_memory())
}

fn Desk.has_room_for_stoppage(self, ship: Ship) -> Bool {
  ship.cargo().stoppages.size < max_stoppages_per_ship and memory.has_room(@promised_memory())
}

pub fn Desk.promised_memory(self) -> Size { memory.promised(@state, @logs.charged.size) }
