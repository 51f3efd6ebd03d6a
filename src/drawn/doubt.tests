// Compares the server's time with a model of the doubt.
import server/scenarios { move_clock, wait }
import ../main { Outage, ask, clock_line, restart, timestamp, with_server }

table Leap          | seconds: Int {
  one_second        | 1
  four_minutes      | 240
  five_minutes      | 300
  over_five_minutes | 301
  one_hour          | 3600
  six_days          | 6 * 86_400
  eight_days        | 8 * 86_400
  one_year          | 365 * 86_400
}

type Seconds = Int where 0 <= it <= 20
type Use = statement | arrival | notice | office_gives_true_time | office_gives_machines_time
type Mishap = ahead(Leap) | back(Leap) | put_right | pause(Seconds) | restart(Outage)
type Trials = List<(List<Mishap>, Use)> where it.size <= 6 and it.all(trial => trial.0.size <= 3)

// It counts whole seconds, and `error` is how far the machine's clock is from the true time.
data ClockModel { machine: Int, saved: Int, expected: Int, error: Int = 0 }

fn ClockModel.is_in_doubt(self) -> Bool { @machine > @expected + 5 * 60 }

fn ClockModel.save(edit self, time: Int) {
  if time > @saved {
    @saved = time
    @expected = time
  }
}

fn ClockModel.jump(edit self, seconds: Int) {
  move_clock(1s * seconds)
  @machine += seconds
  @error += seconds
}

// Waits for the start of a second, so that whatever follows is over within it.
fn ClockModel.next_second(edit self) {
  wait(1ms * (1000 - Clock.now().ms() % 1000))
  @expected += Clock.now().seconds() - @machine
  @machine = Clock.now().seconds()
}

fn ClockModel.suffer(edit self, mishap: Mishap) {
  match mishap {
    :ahead(leap) => @jump(leap.seconds)
    :back(leap) => @jump(-leap.seconds)
    :put_right => @jump(-@error)
    :pause(seconds) => wait(1s * seconds)
    :restart(how) => restart(how, () => {
      @next_second()
      @expected = if @saved <= @machine <= @saved + 7 * 86_400 { @machine } else { @saved }
    })
  }

  @next_second()
}

fn ClockModel.try_use(edit self, use: Use, ship: Str) {
  is_in_doubt = @is_in_doubt()
  match use {
    :statement => {
      if not is_in_doubt { @save(@machine) }
      expect ask("ann", "STATEMENT aurora").lines()[1] == "as_of {timestamp(@saved)}"
    }
    :arrival => {
      if not is_in_doubt { @save(@machine) }
      expect ask("ann", "ARRIVE {ship}")
        == if is_in_doubt { "ERR clock_in_doubt" } else { "OK arrived" }
    }
    :notice => {
      if not is_in_doubt { @save(max(@machine, @saved + 1)) }
      expect ask("ann", "NOTICE {ship} port 0s")
        == if is_in_doubt { "ERR clock_in_doubt" } else { "OK expected" }
    }
    :office_gives_true_time => {
      is_close = @error.abs() <= 5 * 60
      if is_close { @save(@machine) }
      expect ask("office", clock_line(-@error))
        == if is_close { "OK trusted" } else { "ERR wrong_time" }
    }
    :office_gives_machines_time => {
      @save(@machine)
      expect ask("office", clock_line(0)) == "OK trusted"
    }
  }

  // Two seconds, so that a clock which stands still has plainly done so for one.
  wait(1s)
  @next_second()
}

test "whatever the machine's clock does, it's used exactly when it isn't in doubt" (trials: Trials)
    with scenarios {
  with_server(() => {
    began = Clock.now().seconds()
    var clock = ClockModel { machine: began, saved: 0, expected: began }
    clock.next_second()
    clock.try_use(:arrival, "aurora")
    for number, (mishaps, use) in trials {
      for mishap in mishaps { clock.suffer(mishap) }
      clock.try_use(use, "ship-{number}")
    }

    clock.try_use(:statement, "aurora")
  })
}
