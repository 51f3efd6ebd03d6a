import system { FakeDisk }
import tasks
import server/wal { ended }

with Fs, Disk, FileInfo, FileControl = FakeDisk.new()

fn save_each_second(edit clock: Timekeeper, seconds: Int) {
  for _ in 0..seconds {
    _ = tasks.sleep(1s)
    now = read(Clock.now(), clock.saved)
    clock.save(now)
    expect clock.saved == now
  }
}

test "the last reading survives a power failure, even straight after a checkpoint" {
  var clock = open("data")
  clock.log.set_checkpoint_size(1)
  save_each_second(edit clock, each(1..=6))
  last = clock.saved
  ended(clock.log)
  Disk.restart(0)
  expect open("data").saved == last
}

test "the log stays short" {
  var clock = open("data")
  save_each_second(edit clock, 20_000)
  expect Fs.files.values().sum(contents => contents.size) < 200_000
}
