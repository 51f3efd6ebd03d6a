// The two logs in the data folder. The harbour's has every change, and no checkpoints, since the
// state keeps every ship's events and would be about as large. The clock's has what statements have
// shown. Only the last of that matters, so it's kept short however often they're asked for.
import bytes
import server/wal
import ./charges { Charge }
import ./clock_log
import ./harbour { Entry, Harbour }
import ./refusal { Refusal }
import ./ships { Name, Time }

const clock_checkpoint_size = 64 << 10

// The disk failed, and the record may or may not be in its log.
pub type Unconfirmed {}

pub unique type Logs {
  changes: wal.BlockingLog,
  clock: wal.BlockingLog,

  // Whether `charged` was assumed at the start, and is still to be logged.
  needs_upgrade: Bool,

  // The last time in the clock's log.
  pub readonly clock_time: Time,

  // For each ship in port, the last demurrage that a statement has shown.
  pub readonly charged: Map<Name, Charge>,
}
  claim every method { @clock_time >= old @clock_time }

// What a start finds. `saved_at` is the last time in either log, or 0 if there's none.
pub unique data Opened { logs: Logs, state: Harbour, saved_at: Time }

pub fn open(folder: Path) -> Opened {
  claim if succeeds {
    result.saved_at == max(result.state.changed_at, result.logs.clock_time)
  }

  // On an older build's data, each ship counts as shown its statement as of that time.
  claim if succeeds and result.logs.needs_upgrade {
    every name, ship in result.state.in_port {
      result.logs.charged.get(name) == charges.shown(ship, result.saved_at)
    }
  }

  var state = Harbour()
  changes = wal.open_blocking(folder, "harbour", record => {
    entry = bytes.try_decode<Entry>(record) else return false
    state.apply(entry) catch _ { return false }
    true
  })

  state.shrink_to_fit()  // An older build's data can need all the room that there is.

  var found = clock_log.Contents {}
  var clock = wal.open_blocking(folder, "clock", record => found.replay(record, state))
  clock.set_checkpoint_size(clock_checkpoint_size)

  saved_at = max(state.changed_at, found.time)
  needs_upgrade = not found.has_snapshot
  if needs_upgrade { found.charged = clock_log.assumed_charges(state, saved_at) }
  found.charged.shrink_to_fit()
  logs = Logs { changes, clock, needs_upgrade, clock_time: found.time, charged: take found.charged }
  Opened { logs, state, saved_at }
}

// Returns false while it isn't known what a restart would begin with.
pub fn Logs.repair(edit self) -> Bool { @changes.repair() and @clock.repair() }

pub fn Logs.save_change(edit self, entry: Entry) fails Refusal | Unconfirmed {
  claim every name: Name {
    (succeeds and entry.change == :report(name, :sailing))
      or @charged.get(name) == (old @charged).get(name)
  }

  @append(:change, bytes.encode(entry))

  // A ship that has sailed can't be amended, so its charge is no longer needed.
  if entry.change is :report(name, :sailing) { @charged.swap_remove(name) }
}

pub fn Logs.save_time(edit self, time: Time) fails Refusal | Unconfirmed {
  proved require time > @clock_time

  claim if succeeds {
    @clock_time == time and wal.BlockingLog.append(_, clock_log.time_record(time)) returned _
  } else {
    @clock_time == old @clock_time and wal.BlockingLog.append failed _
  }

  claim identical(@charged, old @charged)

  @append(:time, clock_log.time_record(time))
  @clock_time = time
  @checkpoint_if_due()
}

// A charge is only remembered once it's on disk.
pub fn Logs.save_charge(edit self, name: Name, charge: Charge) fails Refusal | Unconfirmed {
  claim @clock_time == old @clock_time
  claim if succeeds {
    @charged.get(name) == charge
      and wal.BlockingLog.append(_, clock_log.charge_record(@clock_time, name, charge)) returned _
  }

  claim every other: Name {
    (succeeds and other == name) or @charged.get(other) == (old @charged).get(other)
  }

  @append(:charge, clock_log.charge_record(@clock_time, name, charge))
  @charged[name] = charge
  @checkpoint_if_due()
}

table Write | action: Literal {
  change    | "log a change"
  time      | "save the time"
  charge    | "log a statement's demurrage"
}

// Every save comes through here, so none can skip the upgrade.
fn Logs.append(edit self, write: Write, record: [u8]) fails Refusal | Unconfirmed {
  claim @clock_time == old @clock_time and identical(@charged, old @charged)
  claim if succeeds {
    last wal.BlockingLog.append(_, appended) returned _ and appended == record
  } else {
    wal.BlockingLog.append failed _ and (fails Refusal.try_later or fails Unconfirmed)
  }

  @upgrade()
  edit log = if write is :change { @changes } else { @clock }
  log.append(record) catch e {
    Log.line("couldn't {write.action}: {e}")
    if e.had_no_effect() { fail Refusal.try_later }
    fail Unconfirmed {}
  }
}

// Logs the charges that the start had to assume. That has to come before anything else is saved in
// either log, or the next start would assume more.
fn Logs.upgrade(edit self) fails Refusal {
  if not @needs_upgrade { return }

  // However this fails, the request's own record hasn't been written.
  clock_log.write_snapshot(@clock_time, @charged, record => @clock.append(record)) catch e {
    Log.line("couldn't log the demurrage that has been shown: {e}")
    fail Refusal.try_later
  }

  @needs_upgrade = false
}

fn Logs.checkpoint_if_due(edit self) {
  @clock.checkpoint_if_due(put => clock_log.write_snapshot(@clock_time, @charged, put))
}
