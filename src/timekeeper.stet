// The desk's clock. If the machine's is set back, this one stands still until that has caught up,
// even over a restart. Otherwise a new notice could go ahead of an older one, and a statement could
// shrink.
import bytes { Bytes }
import server/wal
import ./ships { Time }

data Reading { at: Time }

Reading is Bytes

// Only the last reading matters. They have a log of their own so that it can be kept this short,
// however often statements are asked for.
const checkpoint_size = 64 << 10

// A restart begins no earlier than `saved`.
pub unique type Timekeeper { log: wal.BlockingLog, pub readonly saved: Time }
  claim every method { @saved >= old @saved }

pub fn open(folder: Path) -> Timekeeper {
  var saved: Time = 0
  var log = wal.open_blocking(folder, "clock", record => {
    reading = bytes.try_decode<Reading>(record) else return false
    saved = reading.at
    true
  })

  log.set_checkpoint_size(checkpoint_size)
  Timekeeper { log, saved }
}

pub fn read(machine: Moment, earliest: Int) -> Time {
  claim result == max(machine.seconds(), earliest)

  Time.of(max(machine.seconds(), earliest)) else panic("the clock is before the year 10000")
}

// Puts a reading on disk, so it writes once a second at most. If the disk won't take it, `saved`
// stays as it was.
pub fn Timekeeper.save(edit self, now: Time) {
  claim @saved == old @saved
    or (@saved == now and wal.BlockingLog.append(_, bytes.encode(Reading { at: now })) returned _)
  claim @saved >= now or wal.BlockingLog.append failed _

  if now <= @saved { return }

  record = bytes.encode(Reading { at: now })
  @log.append(record) catch e {
    Log.line("couldn't save the time: {e}")
    return
  }

  @saved = now
  @log.checkpoint_if_due(put => put(record))
}

// Returns false while it isn't known what time a restart would begin at.
pub fn Timekeeper.repair(edit self) -> Bool { @log.repair() }
