import system { FakeDisk }
import tasks
import server/wal { ended }
import ./cargo
import ./harbour { Entry }

with Fs, Disk, FileInfo, FileControl = FakeDisk.new()

fn save_each_second(edit clock: Timekeeper, seconds: Int) {
  for _ in 0..seconds {
    _ = tasks.sleep(1s)
    now = read(Clock.now(), clock.saved)
    clock.save(now)
    expect clock.saved == now
  }
}

test "the last reading survives a power failure, even straight after a checkpoint" {
  var clock = open("data", Harbour())
  clock.log.set_checkpoint_size(1)
  save_each_second(edit clock, each(1..=6))
  last = clock.saved
  ended(clock.log)
  Disk.restart(0)
  expect open("data", Harbour()).saved == last
}

test "the log stays short" {
  var clock = open("data", Harbour())
  save_each_second(edit clock, 20_000)
  expect Fs.files.values().sum(contents => contents.size) < 200_000
}

// Each ship is on demurrage from the time 1.
fn harbour_with(ship_count: Int) -> Harbour {
  var state = Harbour()
  for number in 0..ship_count {
    for report in [
      harbour.Report.notice(:wibon, 0),
      harbour.Report.charter(cargo.Charter { allowed: 1, demurrage: 86_400, despatch: 0 }),
    ] {
      state.apply(Entry { at: 0, caller: :agent("ann"), change: :report("ship-{number}", report) })
    }
  }

  state
}

test "the last charge of each ship in port survives a checkpoint, and no other is made up" {
  state = harbour_with(600)
  var clock = open("data", state)
  clock.log.set_checkpoint_size(each(1, checkpoint_size))
  clock.save(100)
  for number in 0..each(0, 1, 500, 501) {
    for seconds in [Size(1), Size(2)] {
      clock.save_charge("ship-{number}", Charge { as_of: 100, seconds, owed: 1 })
    }
  }

  shown = clock.charged
  clock.save_charge("sailed", Charge { as_of: 100, seconds: 1, owed: 1 })
  ended(clock.log)
  Disk.restart(0)
  expect open("data", state).charged == shown
}

test "the charges that were assumed for an older log are all kept, and never assumed again" {
  var older = wal.open_blocking("data", "clock", _ => true)
  older.append(bytes.encode(Reading { at: 100 }))
  ended(older)

  ship_count = each(1, 500, 501)
  state = harbour_with(ship_count)
  var clock = open("data", state)
  assumed = clock.charged
  expect assumed.count((_, charge) => charge.seconds == 99) == ship_count
  clock.save(200)
  ended(clock.log)
  Disk.restart(0)
  expect open("data", state).charged == assumed
}
