import system { FakeDisk }
import server/wal { ended }
import ./harbour { Report }
import ./papers { Charter }

with Fs, Disk, FileInfo, FileControl = FakeDisk.new()

fn open_logs() -> Logs {
  Opened { logs, .. } = open("data")
  logs
}

fn after_power_failure(take logs: Logs) -> Logs {
  ended(logs.changes)
  ended(logs.clock)
  Disk.restart(0)
  open_logs()
}

fn save_each_second(edit logs: Logs, seconds: Int) {
  for second in 1..=seconds {
    now = Time(Clock.now().seconds() + second)
    logs.save_time(now)
    expect logs.clock_time == now
  }
}

test "the last time survives a power failure, even straight after a checkpoint" {
  var logs = open_logs()
  logs.clock.set_checkpoint_size(1)
  save_each_second(edit logs, each(1..=6))
  last = logs.clock_time
  expect after_power_failure(logs).clock_time == last
}

test "the clock's log stays short" {
  var logs = open_logs()
  save_each_second(edit logs, 20_000)
  expect Fs.files.values().sum(contents => contents.size) < 200_000
}

// The changes that put each ship on demurrage from the time 1.
fn entries_for(ship_count: Int) -> List<Entry> {
  var entries = List<Entry>()
  for number in 0..ship_count {
    for report in [
      Report.notice(:wibon, 0),
      Report.charter(Charter { allowed: 1, demurrage: 86_400, despatch: 0 }),
    ] {
      entries.push(Entry { at: 0, caller: :agent("ann"), change: :report("ship-{number}", report) })
    }
  }

  entries
}

test "the last charge of each ship in port survives a checkpoint, and no other is made up" {
  var logs = open_logs()
  for entry in entries_for(600) { logs.save_change(entry) }
  logs.clock.set_checkpoint_size(each(1, clock_checkpoint_size))
  logs.save_time(100)
  for number in 0..each(0, 1, 500, 501) {
    for seconds in [Size(1), Size(2)] {
      logs.save_charge("ship-{number}", Charge { as_of: 100, seconds, owed: 1 })
    }
  }

  shown = logs.charged
  logs.save_charge("sailed", Charge { as_of: 100, seconds: 1, owed: 1 })
  expect after_power_failure(logs).charged == shown
}

fn write_older_log(name: Str, records: [List<u8>]) {
  var log = wal.open_blocking("data", name, _ => true)
  for record in records { log.append(record) }
  ended(log)
}

test "the charges that were assumed for an older log are all kept, and never assumed again" {
  ship_count = each(1, 500, 501)
  write_older_log("harbour", entries_for(ship_count).map(entry => bytes.encode(entry)))
  write_older_log("clock", [clock_log.time_record(100)])

  var logs = open_logs()
  assumed = logs.charged
  expect assumed.count((_, charge) => charge.seconds == 99) == ship_count
  logs.save_time(200)
  expect after_power_failure(logs).charged == assumed
}
