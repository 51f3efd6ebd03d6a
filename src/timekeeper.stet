// The desk's clock, and the demurrage that statements have shown by it. If the machine's clock is
// set back, this one stands still until that has caught up, even over a restart. Otherwise a new
// notice could go ahead of an older one, and a statement could shrink.
import bytes { Bytes }
import server/wal
import ./charges { Charge }
import ./harbour { Harbour }
import ./ships { Name, Time }

// A log names every ship that has been shown demurrage once it has a reading that `is_complete`.
data Reading { at: Time, charged: List<(Name, Charge)> = [], is_complete: Bool = false }

Reading is Bytes

// Only the last time matters, and each ship's last charge. They have a log of their own so that it
// can be kept this short, however often statements are asked for.
const checkpoint_size = 64 << 10

const charges_per_reading = 500

pub unique type Timekeeper {
  log: wal.BlockingLog,
  is_log_complete: Bool,

  // A restart begins no earlier than this.
  pub readonly saved: Time,

  // For each ship in port, the last demurrage that a statement has shown.
  pub readonly charged: Map<Name, Charge>,
}
  claim every method { @saved >= old @saved }

pub fn open(folder: Path, state: Harbour) -> Timekeeper {
  // Older builds didn't log whose statements were shown, so any that could have been counts.
  claim if succeeds and not result.is_log_complete {
    every name, ship in state.in_port {
      result.charged.get(name) == charges.shown(ship, max(state.changed_at, result.saved))
    }
  }

  var saved: Time = 0, charged = Map<Name, Charge>(), is_log_complete = false
  var log = wal.open_blocking(folder, "clock", record => {
    reading = bytes.try_decode<Reading>(record) else return false
    saved = reading.at
    for (name, charge) in reading.charged {
      if state.in_port.has(name) { charged[name] = charge }
    }

    if reading.is_complete { is_log_complete = true }
    true
  })

  log.set_checkpoint_size(checkpoint_size)
  if not is_log_complete { charged = charges_as_of(state, max(state.changed_at, saved)) }
  charged.shrink_to_fit()
  Timekeeper { log, is_log_complete, saved, charged }
}

fn charges_as_of(state: Harbour, as_of: Time) -> Map<Name, Charge> {
  claim every name, ship in state.in_port { result.get(name) == charges.shown(ship, as_of) }

  var charged = Map<Name, Charge>()
  for name, ship in state.in_port {
    if charges.shown(ship, as_of) is some(charge) { charged[name] = charge }
  }

  charged
}

pub fn read(machine: Moment, earliest: Int) -> Time {
  claim result == max(machine.seconds(), earliest)

  Time.of(max(machine.seconds(), earliest)) else panic("the clock is before the year 10000")
}

// Logs the charges that the start had to assume. That has to come before anything else is saved in
// either log, or the next start would assume more.
pub fn Timekeeper.complete_log(edit self) {
  claim @saved == old @saved and identical(@charged, old @charged)
  claim if fails { wal.BlockingLog.append failed _ }

  if @is_log_complete { return }

  write_readings(@saved, @charged, record => @log.append(record))
  @is_log_complete = true
}

// Puts a reading on disk, so it writes once a second at most. If the disk won't take it, `saved`
// stays as it was.
pub fn Timekeeper.save(edit self, now: Time) {
  claim @saved == old @saved
    or (@saved == now and wal.BlockingLog.append(_, bytes.encode(Reading { at: now })) returned _)
  claim @saved >= now or wal.BlockingLog.append failed _
  claim identical(@charged, old @charged)

  if now <= @saved { return }

  @append(Reading { at: now }) catch e {
    Log.line("couldn't save the time: {e}")
    return
  }

  @saved = now
  @checkpoint_if_due()
}

// A charge is only remembered once it's on disk.
pub fn Timekeeper.save_charge(edit self, name: Name, charge: Charge) {
  claim @saved == old @saved
  claim if succeeds {
    @charged.get(name) == charge
      and wal.BlockingLog.append(_, bytes.encode(Reading {
        at: @saved,
        charged: [(name, charge)],
      })) returned _
  }

  claim every other: Name {
    (succeeds and other == name) or @charged.get(other) == (old @charged).get(other)
  }

  @append(Reading { at: @saved, charged: [(name, charge)] })
  @charged[name] = charge
  @checkpoint_if_due()
}

// A ship that has sailed can't be amended.
pub fn Timekeeper.forget_charge(edit self, name: Name) { @charged.swap_remove(name) }

// Returns false while it isn't known what a restart would begin with.
pub fn Timekeeper.repair(edit self) -> Bool { @log.repair() }

fn Timekeeper.append(edit self, reading: Reading) {
  @complete_log()
  @log.append(bytes.encode(reading))
}

fn Timekeeper.checkpoint_if_due(edit self) {
  @log.checkpoint_if_due(put => write_readings(@saved, @charged, put))
}

// Writes a complete log, in records that take little memory.
fn write_readings<E>(at: Time, charged: Map<Name, Charge>, write: fn([u8]) fails E) fails E {
  var batch = List<(Name, Charge)>()
  for name, charge in charged {
    batch.push((name, charge))
    if batch.size == charges_per_reading {
      write(bytes.encode(Reading { at, charged: replace(edit batch, []) }))
    }
  }

  write(bytes.encode(Reading { at, charged: batch, is_complete: true }))
}
