// The helpers for tests that run the real main on a simulated network, clock and disk. Those tests
// are in three places:
// - scenes/ has short ones that are written by hand, in a file for each subject.
// - drawn/ compares the server with models, on generated steps.
// - story.tests has the tickets' cases, in order.
import time
import server/scenarios {
  close, kill, move_clock, power_loss, send_sigterm, start, wait, write_bytes,
}

const settings: List<Text> = [
  "--listen",
  "127.0.0.1:8090",
  "--berths",
  "north,south",
  "OFFICE_TOKENS=olga:token-for-tests-office",
  "AGENT_TOKENS=ann:token-for-tests-ann,bob:token-for-tests-bob",
]

// ## Talking to the server

// Starts the server, with a connection each for the office and the agents ann and bob.
pub fn with_server(scenario: fn()) {
  scenarios.run(main, settings: settings.map(setting => setting[..]), () => {
    sign_all_in()
    scenario()
  })
}

pub fn sign_in(connection: Str, who: Str) {
  role = if who == "office" { "office" } else { "agent" }
  expect ask(connection, "LOGIN token-for-tests-{who}") == "OK {role}"
}

fn sign_all_in() {
  for who in ["office", "ann", "bob"] { sign_in(who, who) }
}

pub fn reconnect() {
  for who in ["office", "ann", "bob"] { close(who) }
  sign_all_in()
}

// Sends a line on the named connection, and returns what arrives within a second.
pub fn ask(connection: Str, line: Str) -> Text {
  write_bytes(connection, "{line}\n", 1s).bytes().utf8_lossy().trim_suffix("\n")
}

// Sends the lines together, so that they're handled in the same second.
pub fn ask_all(connection: Str, lines: [Str]) -> List<Text> {
  ask(connection, lines.join("\n")).lines().map(line => Text(line))
}

pub fn heard(connection: Str) -> Text {
  write_bytes(connection, "", 200ms).bytes().utf8_lossy().trim_suffix("\n")
}

pub fn is_closed(connection: Str) -> Bool { write_bytes(connection, "", 200ms).is_closed() }

// ## Time

// Each exchange takes 100 ms. This takes that off the machine's clock, so that a long scene can
// expect exact times.
pub fn at_once<T: Owned>(steps: fn() -> T) -> T {
  began = Clock.now()
  outcome = steps()
  move_clock(began - Clock.now())
  outcome
}

pub fn ask_now(connection: Str, line: Str) -> Text { at_once(() => ask(connection, line)) }

// Lets time pass until a day and a time in March, such as "15T10:00", and then signs in again,
// since idle connections are closed.
pub fn come_back_at(when: Str) {
  at = time.parse("2027-03-{when}:00Z") else panic("that's a time")

  // A scene moves its clock by whole milliseconds, and could fall just short of the second itself.
  wait(at + 200ms - Clock.now(), jumps: 2)
  at_once(() => reconnect())
}

pub fn timestamp(second: Int) -> Text { "{time.Timestamp.of(Moment.from_seconds(second))}" }

pub fn clock_line(seconds_off: Int) -> Text {
  "CLOCK {timestamp(Clock.now().seconds() + seconds_off)}"
}

// ## Restarts

// How many seconds a drawn test sets the clock back by.
pub type Setback = Int where 0 <= it <= 5

pub type Outage = shutdown | crash | power_failure

// Ends the server, starts it again and signs everyone in. Any `args` apply to later starts too.
pub fn restart(how: Outage, while_down: fn() = do_nothing, args: [Text] = []) {
  match how {
    :shutdown => send_sigterm()
    :crash => kill()
    :power_failure => power_loss()
  }

  while_down()
  start(args)
  reconnect()
}

pub fn do_nothing() {}

// A restart that takes exactly that long by the machine's clock.
pub fn restart_after(how: Outage, downtime: Duration, args: [Text] = []) {
  restarts_at = Clock.now() + downtime
  restart(how, () => move_clock(restarts_at - Clock.now()), args)
  move_clock(restarts_at - Clock.now())
}

// A change that had no reply, or `ERR down`, may have gone either way.
pub fn expect_outcome(reply: Str, was_made: Bool) {
  if reply != "" and reply != "ERR down" { expect reply.starts_with("OK") == was_made }
}

// ## Ships and statements

pub fn join_queue(agent: Str, ship: Str) {
  expect ask(agent, "NOTICE {ship} port 6h") == "OK expected"
  expect ask(agent, "ARRIVE {ship}").starts_with("OK waiting")
}

pub fn tender_with_charter(ship: Str, allowed: Str) {
  expect ask_now("ann", "NOTICE {ship} wibon 0s\nCHARTER {ship} {allowed} 86400 43200")
    == "OK expected\nOK expected"
}

// Stops and resumes work on one of Ann's ships, all within one second.
pub fn stop_and_resume(ship: Str, times: Int) {
  replies = ask_now("ann", List.filled(times, "STOP {ship} fog\nRESUME {ship}").join("\n")).lines()
  expect replies.count(reply => reply.starts_with("OK")) == 2 * times
}

pub fn listed_queue() -> List<Text> {
  ask("office", "QUEUE").lines()[1..].map(line => Text(line.cut(' ').0))
}

pub fn laytime_of(ship: Str) -> Int { laytime_in(ask("office", "STATEMENT {ship}")) }

pub fn laytime_in(statement: Str) -> Int {
  statement.cut_text("\nlaytime ").1?.cut('\n').0.to_int() else panic("there's no laytime")
}

pub fn expect_ending(ship: Str, ending: [Str]) {
  lines = ask_now("office", "STATEMENT {ship}").lines()
  expect lines.last_items(ending.size).join("\n") == ending.join("\n")
}
