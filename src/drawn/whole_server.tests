// Compares the whole server's replies with the model in model.tests.
import server/scenarios { day, move_clock, wait }
import ../main {
  Outage, Setback, ask, listed_queue, restart, restart_after, timestamp, with_server,
}
import ../model {
  FewSeconds, Model, Quay, Rates, ShortAllowance, Step, Vessel, money_text, without_joins,
}

type Event = step(Step) | step_in_doubt(Step) | set_clock_back(Setback) | restart(Outage, Setback)
type Events = List<Event> where it.size <= 12

// The model's time stands still while the machine's is behind it.
fn catch_up(edit port: Model) {
  // A request that's sent at the very end of a second could be handled in the next.
  if Clock.now().ms() % 1000 >= 950 { wait(50ms) }
  while port.now < Clock.now().seconds() { port.tick() }
}

// The last time that the server should have saved, and when it did by the steady clock.
data Saved { time: Int = 0, at: MonotonicTime = MonotonicTime.distant_past() }

fn Saved.note(edit self, time: Int) {
  if time > @time { self = Saved { time, at: Clock.monotonic() } }
}

// Returns who sends the step, and its line, or none if it's only time passing.
fn request_for(step: Step) -> (Text, Text)? {
  match step {
    :tender(vessel, terms, period) => ("ann", "NOTICE {vessel.name} {terms.name} {period}s")
    :arrive(vessel) => ("ann", "ARRIVE {vessel.name}")
    :moor(vessel) => ("ann", "MOOR {vessel.name}")
    :charter(vessel, allowed) => ("ann", "CHARTER {vessel.name} {allowed}s 23760 9000.25")
    :amend(vessel, allowed, rates) => {
      figures = "{allowed}s {money_text(rates.demurrage)} {money_text(rates.despatch)}"
      ("ann", "AMEND {vessel.name} {figures}")
    }
    :stop(vessel, reason) => ("ann", "STOP {vessel.name} {reason.name}")
    :resume(vessel) => ("office", "RESUME {vessel.name}")
    :finish(vessel) => ("ann", "DONE {vessel.name}")
    :sail(vessel) => ("ann", "SAIL {vessel.name}")
    :release(quay) => ("office", "RELEASE {quay.name}")
    :close(quay) => ("office", "CLOSE {quay.name}")
    :tick => none
    :join(_, _, _) => panic("a join is taken as two steps")
  }
}

fn take_step(edit port: Model, edit saved: Saved, step: Step) {
  (who, line) = request_for(step) else return wait(1s)

  // The server reads the steady clock a little later, so stay clear of the end of that second too.
  if 900ms < Clock.monotonic() - saved.at < 1050ms { wait(150ms) }
  catch_up(edit port)

  var trial = copy port
  is_allowed = trial.try_step(step)
  has_stood_still = port.now == saved.time and Clock.monotonic() - saved.at >= 1s
  if is_allowed and step is :tender(_, _, _) and has_stood_still { port.tick() }
  if port.try_step(step) { saved.note(port.now) }
  expect ask(who, line).starts_with(if is_allowed { "OK " } else { "ERR " })
}

// The step is sent while the clock is a year ahead, so it mustn't be taken.
fn take_step_in_doubt(take port: Model, step: Step) {
  (who, line) = request_for(step) else return
  move_clock(day * 365)
  reply = ask(who, line)
  move_clock(day * -365)
  expect reply.starts_with("ERR ")
  expect (reply == "ERR clock_in_doubt") == port.try_step(step)
}

fn expected_status(port: Model, vessel: Vessel) -> Text {
  ship = port.ships[vessel]
  if ship.has_sailed { return "sailed" }
  if ship.is_stopped and ship.stoppages.last() is some(stoppage) {
    return "{expected_place(port, vessel)} stopped {stoppage.reason.name}"
  }

  "{expected_place(port, vessel)}{if ship.done_at is none { "" } else { " done" }}"
}

fn expected_place(port: Model, vessel: Vessel) -> Text {
  ship = port.ships[vessel]
  if ship.berth is some(quay) {
    return "{if ship.is_moored { "moored" } else { "shifting" }} {quay.name}"
  }

  if port.queue().find(vessel) is some(ahead) { return "waiting {ahead + 1}" }
  if port.arrived.has(vessel) { "arrived" } else { "expected" }
}

fn expected_statement(port: Model, vessel: Vessel) -> List<Text> {
  ship = port.ships[vessel]
  var lines: List<Text> = ["as_of {timestamp(port.now)}"]
  if ship.terms is some(terms) {
    tendered = port.now - ship.notice_age
    lines.push(
      "notice {terms.name} {timestamp(tendered)} {timestamp(tendered + ship.notice_period)}"
    )
  }

  for line in ship.stretches {
    span = "{timestamp(line.from)} {timestamp(line.to)} {line.to - line.from}"
    lines.push("{line.stage.name} {span} {line.counted}")
  }

  for stoppage in ship.stoppages.filter(stoppage => stoppage.to > stoppage.from) {
    span = "{timestamp(stoppage.from)} {timestamp(stoppage.to)} {stoppage.to - stoppage.from}"
    lines.push("stoppage {span} {stoppage.excepted} {stoppage.reason.name}")
  }

  if ship.done_at is some(done) { lines.push("done {timestamp(done)}") }
  lines.push("laytime {ship.laytime}")
  if ship.allowed is some(allowed) {
    lines.push("allowed {allowed}")
    if ship.reached_at.get(allowed - 1) is some(at) { lines.push("expired {timestamp(at)}") }
    lines.push(ship.balance(allowed))
  }

  lines
}

fn expected_use(port: Model, quay: Quay) -> Text {
  for vessel, ship in port.ships {
    if ship.berth == quay and not ship.has_sailed { return "held {vessel.name}" }
  }

  if port.free.has(quay) { "free" } else { "closed" }
}

fn expect_same_replies(edit port: Model, edit saved: Saved) {
  expect listed_queue() == port.queue().map(vessel => Text(vessel.name))

  // The statements come last, so that a restart begins at the model's time.
  catch_up(edit port)
  saved.note(port.now)
  port.show_statements(port.now)
  var requests: List<Text> = ["BERTHS"], expected: List<Text> = ["OK 2"]
  for quay in Quay.all { expected.push("{quay.name} {expected_use(port, quay)}") }
  for vessel in port.ships.keys() {
    requests.push("STATUS {vessel.name}\nSTATEMENT {vessel.name}")
    lines = expected_statement(port, vessel)
    expected.push("OK {expected_status(port, vessel)}\nOK {lines.size}\n{lines.join("\n")}")
  }

  expect ask("office", requests.join("\n")) == expected.join("\n")
}

fn expect_agreement(events: [Event]) {
  with_server(() => {
    var port = Model { now: Clock.now().seconds() }, saved = Saved {}

    // It starts with a ship shifting and one waiting, so that a few events can reach every stage.
    for step in without_joins([
      :join(:aurora, :berth, 1),
      :join(:boreas, :port, 1),
      :release(:north),
      :charter(:boreas, 2),
    ]) {
      take_step(edit port, edit saved, step)
    }

    expect_same_replies(edit port, edit saved)
    for event in events {
      match event {
        :step(chosen) => for step in without_joins([chosen]) {
          take_step(edit port, edit saved, step)
        }
        :step_in_doubt(chosen) => for step in without_joins([chosen]) {
          take_step_in_doubt(port, step)
        }
        :set_clock_back(seconds) => move_clock(-1s * seconds)
        :restart(how, seconds) => {
          restart(how, () => move_clock(-1s * seconds))
          saved.at = MonotonicTime.distant_past()
        }
      }

      expect_same_replies(edit port, edit saved)
    }
  })
}

test "the server agrees with the model, through restarts and a clock that's wrong" (events: Events)
    with scenarios {
  expect_agreement(events)
}

test "a notice moves a clock that has stood still by one second, as in the model" with scenarios {
  pause = each(Event.step(:tick), Event.restart(:crash, 0), Event.set_clock_back(0))
  expect_agreement([
    :set_clock_back(5),
    pause,
    :step(:join(:castor, :wibon, 0)),
    :step(:join(:dorado, :wibon, 0)),
  ])
}

type Twist = statement | rain_begins | rain_ends | change_elsewhere | nothing
type Rounds = List<(FewSeconds, Twist, Outage?, ShortAllowance, Rates)> where it.size <= 6

// Unlike the test above, this lets demurrage run up with no statement to show it.
test "through any restarts, an amendment is refused just when it would take back what was shown" (
  rounds: Rounds,
) with scenarios {
  with_server(() => {
    var port = Model { now: Clock.now().seconds() }, saved = Saved {}
    take_step(edit port, edit saved, :tender(:aurora, :wibon, 0))
    take_step(edit port, edit saved, :charter(:aurora, 2))
    for (seconds, twist, outage, allowed, rates) in rounds {
      wait(1s * seconds)
      match twist {
        :statement => expect_same_replies(edit port, edit saved)
        :rain_begins => take_step(edit port, edit saved, :stop(:aurora, :rain))
        :rain_ends => take_step(edit port, edit saved, :resume(:aurora))
        :change_elsewhere => for step in [Step.release(:north), Step.close(:north)] {
          take_step(edit port, edit saved, step)
        }
        :nothing => {}
      }

      if outage is some(how) { restart_after(how, 0s) }
      take_step(edit port, edit saved, :amend(:aurora, allowed, rates))
    }

    expect_same_replies(edit port, edit saved)
  })
}
