// These tests run the real main on a simulated network, clock and disk.
import codec
import net
import tasks
import time
import server/scenarios {
  checkpoint, close, day, kill, move_clock, power_loss, send_sigterm, set_disk_fault, start, wait,
  write_bytes,
}

const settings: List<Text> = [
  "--listen",
  "127.0.0.1:8090",
  "--berths",
  "north,south",
  "OFFICE_TOKENS=olga:token-for-tests-office",
  "AGENT_TOKENS=ann:token-for-tests-ann,bob:token-for-tests-bob",
]

// ## Talking to the server

// Starts the server, with a connection each for the office and the agents ann and bob.
pub fn with_server(scenario: fn()) {
  scenarios.run(main, settings: settings.map(setting => setting[..]), () => {
    sign_all_in()
    scenario()
  })
}

pub fn sign_in(connection: Str, who: Str) {
  role = if who == "office" { "office" } else { "agent" }
  expect ask(connection, "LOGIN token-for-tests-{who}") == "OK {role}"
}

fn sign_all_in() {
  for who in ["office", "ann", "bob"] { sign_in(who, who) }
}

pub fn reconnect() {
  for who in ["office", "ann", "bob"] { close(who) }
  sign_all_in()
}

// Sends a line on the named connection, and returns what arrives within a second.
pub fn ask(connection: Str, line: Str) -> Text {
  write_bytes(connection, "{line}\n", 1s).bytes().utf8_lossy().trim_suffix("\n")
}

// Sends the lines together, so that they're handled in the same second.
pub fn ask_all(connection: Str, lines: [Str]) -> List<Text> {
  ask(connection, lines.join("\n")).lines().map(line => Text(line))
}

pub fn heard(connection: Str) -> Text {
  write_bytes(connection, "", 200ms).bytes().utf8_lossy().trim_suffix("\n")
}

pub fn is_closed(connection: Str) -> Bool { write_bytes(connection, "", 200ms).is_closed() }

// ## Time

// Each exchange takes 100 ms. This takes that off the machine's clock, so that a long scene can
// expect exact times.
pub fn at_once<T: Owned>(steps: fn() -> T) -> T {
  began = Clock.now()
  outcome = steps()
  move_clock(began - Clock.now())
  outcome
}

pub fn ask_now(connection: Str, line: Str) -> Text { at_once(() => ask(connection, line)) }

// Lets time pass until a day and a time in March, such as "15T10:00", and then signs in again,
// since idle connections are closed.
pub fn come_back_at(when: Str) {
  at = time.parse("2027-03-{when}:00Z") else panic("that's a time")

  // A scene moves its clock by whole milliseconds, and could fall just short of the second itself.
  wait(at + 200ms - Clock.now(), jumps: 2)
  at_once(() => reconnect())
}

pub fn timestamp(second: Int) -> Text { "{time.Timestamp.of(Moment.from_seconds(second))}" }

pub fn clock_line(seconds_off: Int) -> Text {
  "CLOCK {timestamp(Clock.now().seconds() + seconds_off)}"
}

// ## Restarts

// How many seconds a drawn test sets the clock back by.
pub type Setback = Int where 0 <= it <= 5

pub type Stop = shutdown | crash | power_failure

// Ends the server, starts it again and signs everyone in. Any `args` apply to later starts too.
pub fn restart(how: Stop, while_down: fn() = do_nothing, args: [Text] = []) {
  match how {
    :shutdown => send_sigterm()
    :crash => kill()
    :power_failure => power_loss()
  }

  while_down()
  start(args)
  reconnect()
}

pub fn do_nothing() {}

// A restart that takes exactly that long by the machine's clock.
pub fn restart_after(how: Stop, downtime: Duration, args: [Text] = []) {
  restarts_at = Clock.now() + downtime
  restart(how, () => move_clock(restarts_at - Clock.now()), args)
  move_clock(restarts_at - Clock.now())
}

// A change that had no reply, or `ERR down`, may have gone either way.
pub fn expect_outcome(reply: Str, was_made: Bool) {
  if reply != "" and reply != "ERR down" { expect reply.starts_with("OK") == was_made }
}

// ## Ships and statements

pub fn join_queue(agent: Str, ship: Str) {
  expect ask(agent, "NOTICE {ship} port 6h") == "OK expected"
  expect ask(agent, "ARRIVE {ship}").starts_with("OK waiting")
}

pub fn tender_with_charter(ship: Str, allowed: Str) {
  expect ask_now("ann", "NOTICE {ship} wibon 0s\nCHARTER {ship} {allowed} 86400 43200")
    == "OK expected\nOK expected"
}

// Stops and resumes work on one of Ann's ships, all within one second.
pub fn stop_and_resume(ship: Str, times: Int) {
  replies = ask_now("ann", List.filled(times, "STOP {ship} fog\nRESUME {ship}").join("\n")).lines()
  expect replies.count(reply => reply.starts_with("OK")) == 2 * times
}

pub fn listed_queue() -> List<Text> {
  ask("office", "QUEUE").lines()[1..].map(line => Text(line.cut(' ').0))
}

pub fn laytime_of(ship: Str) -> Int { laytime_in(ask("office", "STATEMENT {ship}")) }

pub fn laytime_in(statement: Str) -> Int {
  statement.cut_text("\nlaytime ").1?.cut('\n').0.to_int() else panic("there's no laytime")
}

pub fn expect_ending(ship: Str, ending: [Str]) {
  lines = ask_now("office", "STATEMENT {ship}").lines()
  expect lines.last_items(ending.size).join("\n") == ending.join("\n")
}

// ## Connections

test "nothing is done before a valid token" with scenarios {
  with_server(() => {
    (line, refusal) = each(
      ("ARRIVE aurora", "ERR login_first\n"),
      ("LOGIN token-for-tests-eve", "ERR bad_token\n"),
      ("LOGIN ", "ERR bad_token\n"),
    )
    reply = write_bytes("eve", "{line}\nARRIVE aurora\n", 1s)
    expect reply.bytes() == refusal.bytes
    expect reply.is_closed()
    expect ask("office", "STATUS aurora") == "ERR unknown_ship"
  })
}

test "a token can't be both an agent's and the office's" with scenarios {
  with_server(() => {
    send_sigterm()
    since = checkpoint()
    start(["AGENT_TOKENS=ann:token-for-tests-office"])
    expect since.exit_codes() == [2]
  })
}

test "a line that isn't a command closes the connection" with scenarios {
  with_server(() => {
    reply = write_bytes("ann", "{each("DOCK aurora", "x".repeat(300))}\nARRIVE aurora\n", 1s)
    expect reply.bytes() == "ERR bad_request\n"
    expect reply.is_closed()
  })
}

test "a shutdown doesn't wait for an idle client" with scenarios {
  with_server(() => {
    expect ask("ann", "ARRIVE aurora") == "OK arrived"
    since = checkpoint()
    send_sigterm()
    expect since.exit_codes() == [0]
    expect checkpoint().at - since.at < 1000
  })
}

test "a silent connection is closed after a minute, or an hour once it has signed in"
    with scenarios {
  with_server(() => {
    expect not is_closed("eve")
    wait(58s)
    expect not is_closed("eve")
    wait(3s)
    expect is_closed("eve")
    wait(58m, jumps: 10)
    expect not is_closed("ann")
    wait(2m)
    expect is_closed("ann")
  })
}

// ## Ships

test "a ship arrives once, even if several connections report it together" with scenarios {
  with_server(() => {
    for i in 0..3 { sign_in("line-{i}", "ann") }
    replies = simulate(only: [], () => tasks.map_index(3, i => ask("line-{i}", "ARRIVE aurora")))
    expect replies.sorted() == ["ERR already_arrived", "ERR already_arrived", "OK arrived"]
  })
}

test "a ship is its agent's, and the office can see it" with scenarios {
  with_server(() => {
    expect ask("office", "ARRIVE aurora") == "ERR agents_only"
    expect ask("office", "NOTICE aurora port 6h") == "ERR agents_only"
    expect ask("ann", "ARRIVE aurora") == "OK arrived"
    expect ask("office", "STATUS AURORA") == "OK arrived"
    expect ask("bob", "NOTICE aurora port 6h") == "ERR not_yours"
    for command in ["ARRIVE", "MOOR", "RESUME", "DONE", "SAIL", "STATUS", "STATEMENT", "WAIT"] {
      expect ask("bob", "{command} aurora") == "ERR not_yours"
    }
  })
}

test "no reply to an agent depends on another's charter, or on how its ship stands" with scenarios {
  with_server(() => {
    secret = each("berth 0s", "port 1m", "wibon 6h")
    expect ask("ann", "NOTICE aurora {secret}") == "OK expected"
    wait(100s)
    expect ask("office", "RELEASE north") == "OK free"
    reports = ["ARRIVE aurora", "MOOR aurora", "SAIL aurora"]
    for line in reports[..each(0..=3)] { expect ask("ann", line).starts_with("OK") }

    about_aurora =
      reports[..] + ["NOTICE aurora port 0s", "STATUS aurora", "STATEMENT aurora", "WAIT aurora"]
    expect ask_all("bob", about_aurora) == List.filled(7, Text("ERR not_yours"))
    about_berths = ["QUEUE", "BERTHS", "RELEASE north", "RELEASE east", "CLOSE north"]
    expect ask_all("bob", about_berths) == List.filled(5, Text("ERR office_only"))
  })
}

// ## The queue

test "a ship waits once it has tendered and arrived, and its notice sets its place" with scenarios {
  with_server(() => {
    expect ask("bob", "ARRIVE boreas") == "OK arrived"
    expect ask("ann", "NOTICE aurora port 6h") == "OK expected"
    wait(1s)
    expect ask("bob", "NOTICE boreas berth 0h") == "OK waiting 1"
    expect ask("ann", "NOTICE aurora wibon 0h") == "ERR already_tendered"
    expect ask("ann", "ARRIVE aurora") == "OK waiting 1"
    expect ask("bob", "STATUS boreas") == "OK waiting 2"
  })
}

test "notices of the same second go in order of arrival" with scenarios {
  with_server(() => {
    lines = ["NOTICE aurora port 6h", "NOTICE boreas port 6h", "ARRIVE boreas", "ARRIVE aurora"]
    expect ask_all("ann", lines) == ["OK expected", "OK expected", "OK waiting 1", "OK waiting 2"]
  })
}

// ## Berths

test "a berth passes from ship to ship, each time that the office releases it" with scenarios {
  with_server(() => {
    join_queue("ann", "aurora")
    join_queue("bob", "boreas")
    expect ask("ann", "MOOR aurora") == "ERR no_berth"
    expect ask("ann", "RELEASE north") == "ERR office_only"
    expect ask("office", "RELEASE nroth") == "ERR unknown_berth"
    expect ask("office", "RELEASE north") == "OK held aurora"
    expect ask("ann", "STATUS aurora") == "OK shifting north"
    expect ask("ann", "MOOR aurora") == "OK moored north"
    expect ask("ann", "MOOR aurora") == "ERR already_moored"
    expect ask("office", "RELEASE north") == "ERR occupied"

    expect ask("office", "SAIL aurora") == "OK sailed"
    expect ask("ann", "NOTICE aurora port 6h") == "ERR already_sailed"
    expect ask("bob", "STATUS boreas") == "OK waiting 1"
    expect ask("office", "RELEASE north") == "OK held boreas"
  })
}

test "a free berth goes to the next ship that waits, unless it's closed first" with scenarios {
  with_server(() => {
    expect ask("ann", "NOTICE aurora wibon 6h") == "OK expected"
    expect ask_all("office", ["RELEASE south", "RELEASE north", "RELEASE north"])
      == ["OK free", "OK free", "ERR already_free"]
    expect ask("ann", "ARRIVE aurora") == "OK shifting south"
    expect ask("ann", "CLOSE north") == "ERR office_only"
    expect ask_all("office", ["CLOSE south", "CLOSE north"]) == ["ERR not_free", "OK closed"]
    join_queue("bob", "boreas")
  })
}

test "releases at the same time give each berth to one ship, in order" with scenarios {
  with_server(() => {
    for ship in ["aurora", "boreas", "castor"] { join_queue("ann", ship) }
    for i in 0..4 { sign_in("clerk-{i}", "office") }
    berths = ["north", "south", "north", "south"]
    replies = simulate(only: [], () => {
      tasks.map_index(4, i => ask("clerk-{i}", "RELEASE {berths[i]}"))
    })

    expect replies.sorted() == ["ERR occupied", "ERR occupied", "OK held aurora", "OK held boreas"]
    expect ask("ann", "STATUS castor") == "OK waiting 1"
  })
}

test "the office alone can list the queue and the berths" with scenarios {
  with_server(() => {
    expect ask("office", "QUEUE") == "OK 0"
    join_queue("ann", "aurora")
    expect ask("bob", "NOTICE castor port 6h") == "OK expected"
    wait(10s)
    join_queue("ann", "boreas")
    expect ask("bob", "ARRIVE castor") == "OK waiting 2"
    expect ask("office", "RELEASE south") == "OK held aurora"
    expect ask("office", "BERTHS") == "OK 2\nnorth closed\nsouth held aurora"
    expect ask("office", "QUEUE") == """
      OK 2
      castor 2027-03-01T09:00:00Z 2027-03-01T09:00:11Z bob
      boreas 2027-03-01T09:00:10Z 2027-03-01T09:00:10Z ann
      """
    expect ask_all("ann", ["QUEUE", "BERTHS"]) == ["ERR office_only", "ERR office_only"]
  })
}

// ## Statements

test "a statement lists each stage, and what counted in it" with scenarios {
  with_server(() => {
    expect ask("ann", "NOTICE aurora wibon 1m") == "OK expected"
    wait(100s)
    expect ask("ann", "ARRIVE aurora") == "OK waiting 1"
    wait(200s)
    expect ask("office", "RELEASE north") == "OK held aurora"
    wait(30s)
    expect ask("ann", "MOOR aurora") == "OK moored north"
    wait(400s)
    expect ask("ann", "SAIL aurora") == "OK sailed"
    wait(50s)
    expect ask("ann", "STATEMENT aurora") == """
      OK 7
      as_of 2027-03-01T09:13:00Z
      notice wibon 2027-03-01T09:00:00Z 2027-03-01T09:01:00Z
      outside 2027-03-01T09:00:00Z 2027-03-01T09:01:40Z 100 40
      anchorage 2027-03-01T09:01:40Z 2027-03-01T09:05:00Z 200 200
      shifting 2027-03-01T09:05:00Z 2027-03-01T09:05:30Z 30 0
      alongside 2027-03-01T09:05:30Z 2027-03-01T09:12:10Z 400 400
      laytime 640
      """
  })
}

test "a ship has a statement before it tenders" with scenarios {
  with_server(() => {
    expect ask("ann", "ARRIVE aurora") == "OK arrived"
    expect ask("ann", "STATEMENT aurora") == "OK 2\nas_of 2027-03-01T09:00:00Z\nlaytime 0"
  })
}

test "setting the clock back doesn't reorder the queue or take laytime back" with scenarios {
  with_server(() => {
    expect ask_all("ann", ["NOTICE aurora port 0s", "ARRIVE aurora"])[1] == "OK waiting 1"
    wait(100s)
    expect laytime_of("aurora") == 100
    move_clock(-1h)
    expect ask_all("bob", ["NOTICE boreas port 0s", "ARRIVE boreas"])[1] == "OK waiting 2"
    expect ask("office", "RELEASE north") == "OK held aurora"
    expect laytime_of("aurora") == 100
  })
}

test "while the clock is behind, an earlier notice still goes first" with scenarios {
  with_server(() => {
    expect ask("ann", "ARRIVE castor") == "OK arrived"
    move_clock(-1h)
    expect ask("ann", "NOTICE aurora port 6h") == "OK expected"
    wait(30m, jumps: 2)
    join_queue("bob", "boreas")
    expect ask("ann", "ARRIVE aurora") == "OK waiting 1"
    expect ask("office", "RELEASE north") == "OK held aurora"
  })
}

test "a clock that's ahead for a while leaves no trace unless it dates something" with scenarios {
  with_server(() => {
    expect ask("ann", "NOTICE aurora wibon 0s") == "OK expected"
    wait(100s)
    lead = each(4m, 24h)
    move_clock(lead)
    (who, line, reply) = each(
      ("ann", "STATUS aurora", "OK expected"),
      ("ann", "WAIT aurora 0s", "OK expected"),
      ("ann", "MOOR aurora", "ERR no_berth"),
      ("bob", "STATEMENT aurora", "ERR not_yours"),
      ("office", "QUEUE", "OK 0"),
    )
    expect ask(who, line) == reply
    move_clock(-lead)
    wait(10s)
    expect laytime_of("aurora") == 110
  })
}

test "a time that the disk refused doesn't date anything later" with scenarios {
  with_server(() => {
    expect ask("ann", "NOTICE aurora wibon 0s") == "OK expected"
    wait(100s)
    (lead, refusal) = each((4m, "ERR try_later"), (24h, "ERR clock_in_doubt"))
    move_clock(lead)
    set_disk_fault(:full, optional: lead == 24h)  // A clock in doubt never reaches the disk.
    (line, ending) = each(("ARRIVE aurora", refusal), ("STATEMENT aurora", "\nlaytime 0"))
    expect ask("ann", line).ends_with(ending)
    set_disk_fault(:ok)
    move_clock(-lead)
    wait(10s)
    expect laytime_of("aurora") == 110
  })
}

// ## Cargo

test "nothing counts once cargo is done, and the ship keeps its berth" with scenarios {
  with_server(() => {
    expect ask_now("ann", "DONE aurora") == "ERR unknown_ship"
    expect ask_now("office", "RELEASE north") == "OK free"
    expect ask_all("ann", ["NOTICE aurora berth 0s", "ARRIVE aurora", "DONE aurora", "MOOR aurora"])
      == ["OK expected", "OK shifting north", "ERR not_moored", "OK moored north"]
    wait(100s)
    expect ask_now(each("ann", "office"), "DONE aurora") == "OK moored north done"
    expect ask_now("ann", "DONE aurora") == "ERR already_done"
    expect ask_now("office", "RELEASE north") == "ERR occupied"
    wait(20s)
    expect ask_all("ann", ["SAIL aurora", "DONE aurora"]) == ["OK sailed", "ERR already_sailed"]
    expect ask("ann", "STATEMENT aurora") == """
      OK 5
      as_of 2027-03-01T09:02:00Z
      notice berth 2027-03-01T09:00:00Z 2027-03-01T09:00:00Z
      alongside 2027-03-01T09:00:00Z 2027-03-01T09:02:00Z 120 100
      done 2027-03-01T09:01:40Z
      laytime 100
      """
  })
}

// ## Charters

test "a ship has one charter, from its agent, between its notice and its sailing" with scenarios {
  with_server(() => {
    charter = "CHARTER aurora 1h 100 50"
    expect ask("office", charter) == "ERR agents_only"
    expect ask_all("ann", [charter, "ARRIVE aurora", charter])
      == ["ERR unknown_ship", "OK arrived", "ERR no_notice"]
    expect ask("bob", charter) == "ERR not_yours"
    expect ask_all("ann", ["NOTICE aurora berth 0s", charter, "CHARTER aurora 2h 1 1"])
      == ["OK waiting 1", "OK waiting 1", "ERR already_chartered"]
    expect ask_all("ann", ["SAIL aurora", charter]) == ["OK sailed", "ERR already_sailed"]
    expect_ending("aurora", ["laytime 0", "allowed 3600", "remaining 3600"])
  })
}

test "the balance turns at the allowance, and only finished cargo earns despatch" with scenarios {
  expired = "expired 2027-03-01T09:01:40Z"
  (seconds, report, ending) = each(
    (99, "DONE", "despatch 1 0.50"),
    (99, "SAIL", "remaining 1"),
    (100, "DONE", "{expired}\ndespatch 0 0.00"),
    (100, "SAIL", "{expired}\nremaining 0"),
    (101, each("DONE", "SAIL"), "{expired}\ndemurrage 1 1.00"),
  )
  with_server(() => {
    expect ask_now("office", "RELEASE north") == "OK free"
    _ = ask_now("ann", "NOTICE aurora berth 0s\nARRIVE aurora\nMOOR aurora")
    wait(1s * seconds)
    expect ask_now("ann", "CHARTER aurora 100s 86400 43200") == "OK moored north"
    expect ask_now("ann", "{report} aurora").starts_with("OK")
    wait(10s)
    expect_ending("aurora", "laytime {seconds}\nallowed 100\n{ending}".lines())
  })
}

test "an allowance that's reached as shifting begins expires then, and not at the mooring"
    with scenarios {
  with_server(() => {
    _ = ask_now("ann", "NOTICE aurora port 0s\nARRIVE aurora\nCHARTER aurora 1m 86400 0")
    wait(1m)
    expect ask_now("office", "RELEASE north") == "OK held aurora"
    wait(1m)
    expect ask_now("ann", "MOOR aurora") == "OK moored north"
    wait(5s)
    expect_ending("aurora", ["expired 2027-03-01T09:01:00Z", "demurrage 5 5.00"])
  })
}

// ## Stoppages

test "a stoppage that's still going runs to the statement's time, and holds laytime short"
    with scenarios {
  with_server(() => {
    tender_with_charter("aurora", "1m")
    wait(59s)
    expect ask_now("ann", "STOP aurora rain") == "OK expected stopped rain"
    wait(61s)
    expect_ending("aurora", [
      "stoppage 2027-03-01T09:00:59Z 2027-03-01T09:02:00Z 61 61 rain",
      "laytime 59",
      "allowed 60",
      "remaining 1",
    ])

    expect ask_now("office", "RESUME aurora") == "OK expected"
    wait(10s)
    expect_ending("aurora", ["expired 2027-03-01T09:02:01Z", "demurrage 9 9.00"])
  })
}

test "a ship is stopped once, even if several connections report it together" with scenarios {
  with_server(() => {
    tender_with_charter("aurora", "1h")
    callers = ["ann", "office", "bob"]
    replies = simulate(only: [], () => tasks.map(callers, who => ask(who, "STOP aurora rain")))
    expect replies.sorted() == ["ERR already_stopped", "ERR not_yours", "OK expected stopped rain"]
  })
}

test "a ship may have 500 stoppages, and that refusal comes last but for the clock's"
    with scenarios {
  with_server(() => {
    expect ask_now("office", "RELEASE north") == "OK free"
    tender_with_charter("aurora", "1h")
    _ = ask_now("ann", "ARRIVE aurora\nMOOR aurora")
    stop_and_resume("aurora", 499)
    stop_line = "STOP aurora fog"
    expect ask_all("office", [stop_line, stop_line, "RESUME aurora", stop_line]) == [
      "OK moored north stopped fog",
      "ERR already_stopped",
      "OK moored north",
      "ERR too_many_stoppages",
    ]
    expect ask("bob", stop_line) == "ERR not_yours"

    move_clock(day)
    expect ask("ann", stop_line) == "ERR too_many_stoppages"
    move_clock(-day)
    expect ask_all("ann", ["DONE aurora", stop_line, "SAIL aurora", stop_line])
      == ["OK moored north done", "ERR already_done", "OK sailed", "ERR already_sailed"]
  })
}

test "a statement lists 500 stoppages with the longest reasons" with scenarios {
  with_server(() => {
    tender_with_charter("aurora", "1h")
    reason = "r".repeat(64)
    for _ in 0..500 {
      expect ask_now("ann", "RESUME aurora\nSTOP aurora {reason}").ends_with(reason)
      move_clock(2s)
    }

    lines = ask("ann", "STATEMENT aurora").lines()
    expect lines.count(line => line.starts_with("stoppage") and line.ends_with(reason)) == 500
    expect lines.last_items(3) == ["laytime 0", "allowed 3600", "remaining 3600"]
  })
}

test "no reply to an agent shows another's rates, stoppages or cargo" with scenarios {
  with_server(() => {
    expect ask("office", "RELEASE north") == "OK free"
    _ = ask("ann", "NOTICE aurora port 0s\nARRIVE aurora\nMOOR aurora")
    reports = [
      "CHARTER aurora 1h 100 50",
      "STOP aurora rain",
      "AMEND aurora 2h 200 100",
      "RESUME aurora",
      "DONE aurora",
      "SAIL aurora",
    ]
    for line in reports[..each(0..=6)] { expect ask("ann", line).starts_with("OK") }
    expect ask_all("bob", reports[..] + ["STATUS aurora", "STATEMENT aurora"])
      == List.filled(8, Text("ERR not_yours"))
  })
}

test "whatever fails, a confirmed report is kept, and the demurrage shown isn't taken back"
    with scenarios {
  with_server(() => {
    tender_with_charter("aurora", "1m")
    wait(100s)
    expect_ending("aurora", ["demurrage 40 40.00"])
    reply = simulate(() => ask("ann", "STOP aurora rain"))

    restart(:power_failure, () => move_clock(-1h))
    expect_outcome(reply, was_made: ask("ann", "STATUS aurora") == "OK expected stopped rain")
    statement = ask("ann", "STATEMENT aurora")
    seconds =
      statement.cut_text("\ndemurrage ").1?.cut(' ').0.to_int() else panic("there's no demurrage")
    expect seconds >= 40 and statement.ends_with(" {seconds}.00")
  })
}

test "the call in README.md is settled as it shows" with scenarios {
  with_server(() => {
    expect ask_now("ann", "NOTICE boreas/7 port 6h") == "OK expected"
    expect ask_now("ann", "CHARTER boreas/7 24h 24000 12000") == "OK expected"
    expect ask_now("ann", "ARRIVE boreas/7") == "OK waiting 1"
    come_back_at("01T18:00")
    expect ask_now("office", "RELEASE south") == "OK held boreas/7"
    come_back_at("01T19:00")
    expect ask_now("ann", "MOOR boreas/7") == "OK moored south"
    come_back_at("02T00:00")
    expect ask_now("ann", "STOP boreas/7 rain") == "OK moored south stopped rain"
    come_back_at("02T10:00")
    expect ask_now("ann", "RESUME boreas/7") == "OK moored south"
    come_back_at("03T08:00")
    expect ask_now("ann", "DONE boreas/7") == "OK moored south done"
    come_back_at("03T13:00")
    expect ask_now("ann", "SAIL boreas/7") == "OK sailed"
    expect ask_now("ann", "STATEMENT boreas/7") == """
      OK 11
      as_of 2027-03-03T13:00:00Z
      notice port 2027-03-01T09:00:00Z 2027-03-01T15:00:00Z
      anchorage 2027-03-01T09:00:00Z 2027-03-01T18:00:00Z 32400 10800
      shifting 2027-03-01T18:00:00Z 2027-03-01T19:00:00Z 3600 0
      alongside 2027-03-01T19:00:00Z 2027-03-03T13:00:00Z 151200 97200
      stoppage 2027-03-02T00:00:00Z 2027-03-02T10:00:00Z 36000 36000 rain
      done 2027-03-03T08:00:00Z
      laytime 108000
      allowed 86400
      expired 2027-03-03T02:00:00Z
      demurrage 21600 6000.00
      """
  })
}

// ## Amendments

test "a charter is amended by its ship's agent, to new figures, until the sailing" with scenarios {
  with_server(() => {
    amend = "AMEND aurora 2h 100 50"
    expect ask("office", amend) == "ERR agents_only"
    expect ask_all("ann", [amend, "ARRIVE aurora", amend])
      == ["ERR unknown_ship", "OK arrived", "ERR no_charter"]
    expect ask("bob", amend) == "ERR not_yours"
    expect ask_all("ann", ["NOTICE aurora berth 0s", "CHARTER aurora 1h 100 50", amend, amend])
      == ["OK waiting 1", "OK waiting 1", "OK waiting 1", "ERR unchanged"]

    // Any one of the figures makes it a change.
    expect ask_all("ann", ["AMEND aurora 2h 100.01 50", "AMEND aurora 2h 100.01 49.99"])
      == ["OK waiting 1", "OK waiting 1"]
    expect ask_all("ann", ["SAIL aurora", amend, "AMEND aurora 2h 100.01 49.99"])
      == ["OK sailed", "ERR already_sailed", "ERR already_sailed"]
    expect_ending("aurora", ["laytime 0", "allowed 7200", "remaining 7200"])
  })
}

test "an amendment after cargo is done can turn despatch into demurrage" with scenarios {
  with_server(() => {
    expect ask_now("office", "RELEASE north") == "OK free"
    tender_with_charter("aurora", "90s")
    _ = ask_now("ann", "ARRIVE aurora\nMOOR aurora")
    wait(86s)
    expect ask_now("ann", "STOP aurora rain") == "OK moored north stopped rain"
    wait(3s)
    expect ask_now("ann", "DONE aurora") == "OK moored north done"
    expect_ending("aurora", ["laytime 86", "allowed 90", "despatch 4 2.00"])

    expect ask_now("ann", "AMEND aurora 84s 86400 43200") == "OK moored north done"
    expect_ending("aurora", [
      "laytime 89",
      "allowed 84",
      "expired 2027-03-01T09:01:24Z",
      "demurrage 5 5.00",
    ])
  })
}

test "the clock's and the disk's refusals of an amendment come last" with scenarios {
  with_server(() => {
    tender_with_charter("aurora", "1h")
    expect ask("ann", "ARRIVE boreas") == "OK arrived"
    is_disk_full = each(false, true)
    if is_disk_full { set_disk_fault(:full) } else { move_clock(day) }
    expect ask_all("ann", ["AMEND boreas 2h 1 1", "AMEND aurora 1h 86400 43200"])
      == ["ERR no_charter", "ERR unchanged"]
    expect ask("ann", "AMEND aurora 2h 1 1")
      == if is_disk_full { "ERR try_later" } else { "ERR clock_in_doubt" }
    expect_ending("aurora", ["allowed 3600", "remaining 3600"])
  })
}

test "an amendment is made once, even if several connections send it together" with scenarios {
  with_server(() => {
    tender_with_charter("aurora", "1h")
    sign_in("ann-2", "ann")
    callers = ["ann", "ann-2", "bob"]
    replies = simulate(only: [], () => tasks.map(callers, who => ask(who, "AMEND aurora 2h 1 1")))
    expect replies.sorted() == ["ERR not_yours", "ERR unchanged", "OK expected"]
  })
}

test "whatever fails, a ship keeps the last figures that were confirmed" with scenarios {
  with_server(() => {
    tender_with_charter("aurora", "1h")
    expect ask("ann", "AMEND aurora 2h 1 1") == "OK expected"
    reply = simulate(() => ask("ann", "AMEND aurora 3h 1 1"))

    restart(:power_failure)
    statement = ask("ann", "STATEMENT aurora")
    was_made = statement.contains("\nallowed 10800\n")
    expect was_made or statement.contains("\nallowed 7200\n")
    expect_outcome(reply, was_made)
  })
}

// Aurora is allowed a minute, and it rains for the last 30 of the 100 seconds that then pass.
fn run_up_demurrage() {
  tender_with_charter("aurora", "1m")
  wait(70s)
  expect ask_now("ann", "STOP aurora rain") == "OK expected stopped rain"
  wait(30s)
}

test "no amendment takes back laytime or demurrage that a statement has shown" with scenarios {
  with_server(() => {
    run_up_demurrage()
    shown = ask_now(each("ann", "office"), "STATEMENT aurora")
    expect shown.ends_with("\ndemurrage 40 40.00")
    if each(false, true) { restart_after(:power_failure, 0s) }

    // The last of these would cost more, but for fewer seconds.
    lesser = ["1h 86400 43200", "61s 86400 43200", "1m 86000 43200", "59s 0 0", "61s 9999999 0"]
    for figures in lesser {
      expect ask_now("ann", "AMEND aurora {figures}") == "ERR already_charged"
    }

    expect ask_now("ann", "STATEMENT aurora") == shown
    wait(30m)
    expect ask_now("ann", "AMEND aurora 61s 86400 43200") == "ERR already_charged"
  })
}

test "a ship on demurrage can be amended to any figures that charge as much" with scenarios {
  (figures, demurrage) = each(
    ("1m 86400 0", "40 40.00"),
    ("1m 86399.99 43200", "40 40.00"),
    ("1m 172800 43200", "40 80.00"),
    ("20s 43200 43200", "80 40.00"),
  )
  with_server(() => {
    run_up_demurrage()
    expect_ending("aurora", ["demurrage 40 40.00"])
    expect ask_now("ann", "AMEND aurora {figures}") == "OK expected stopped rain"
    expect_ending("aurora", ["demurrage {demurrage}"])
  })
}

test "demurrage that no statement has shown can be amended away" with scenarios {
  with_server(() => {
    run_up_demurrage()
    expect ask_now("bob", "STATEMENT aurora") == "ERR not_yours"
    expect ask_now("bob", "NOTICE boreas port 0s\nSTATEMENT boreas").ends_with("laytime 0")
    expect ask_now("ann", "AMEND aurora 1h 86400 43200") == "OK expected stopped rain"
    expect_ending("aurora", ["laytime 70", "allowed 3600", "remaining 3530"])

    // So can a slip, if it's caught before the next statement.
    expect ask_now("ann", "AMEND aurora 2s 86400 43200\nAMEND aurora 2h 86400 43200")
      == "OK expected stopped rain\nOK expected stopped rain"
    restart_after(:crash, 0s)
    expect_ending("aurora", ["laytime 70", "allowed 7200", "remaining 7130"])
  })
}

test "a restart doesn't lock an estimate whose statement nobody has seen" with scenarios {
  with_server(() => {
    run_up_demurrage()
    expect ask_now("bob", "ARRIVE boreas") == "OK arrived"
    restart_after(each(Stop.all), 0s)
    expect ask_now("ann", "AMEND aurora 1h 86400 43200") == "OK expected stopped rain"
    expect_ending("aurora", ["laytime 70", "allowed 3600", "remaining 3530"])
  })
}

test "a statement counts as shown even if its time can't be saved" with scenarios {
  with_server(() => {
    run_up_demurrage()
    expect ask_now("bob", "ARRIVE boreas") == "OK arrived"
    is_disk_full = each(false, true)

    // A full disk only lets a statement show demurrage that it holds already.
    if is_disk_full { expect_ending("aurora", ["demurrage 40 40.00"]) }
    wait(10s)
    if is_disk_full { set_disk_fault(:full) } else { move_clock(day) }
    expect_ending("aurora", ["demurrage 40 40.00"])

    // That refusal comes ahead of the disk's and the clock's, and after the rest.
    amend = "AMEND aurora 1h 86400 43200"
    expect ["office", "bob", "ann"].map(who => ask_now(who, amend))
      == ["ERR agents_only", "ERR not_yours", "ERR already_charged"]
    expect ask_now("ann", "AMEND aurora 1m 86400 43200") == "ERR unchanged"

    if is_disk_full { set_disk_fault(:ok) } else { move_clock(-day) }
    restart_after(:crash, 0s)
    expect ask_all("ann", [amend, "SAIL aurora", amend])
      == ["ERR already_charged", "OK sailed", "ERR already_sailed"]
  })
}

test "demurrage that the disk won't take isn't shown, and locks nothing" with scenarios {
  with_server(() => {
    run_up_demurrage()
    expect ask_now("bob", "ARRIVE boreas") == "OK arrived"
    set_disk_fault(:full)
    expect ask_now("ann", "STATEMENT aurora") == "ERR try_later"
    expect_ending("boreas", ["laytime 0"])
    set_disk_fault(:ok)
    if each(false, true) { restart_after(:crash, 0s) }
    expect ask_now("ann", "AMEND aurora 1h 86400 43200") == "OK expected stopped rain"
  })
}

test "whatever fails, a restart finds an estimate locked just if its demurrage was shown"
    with scenarios {
  with_server(() => {
    run_up_demurrage()
    expect ask_now("bob", "ARRIVE boreas") == "OK arrived"
    wait(10s)
    reply = simulate(() => ask("ann", "STATEMENT aurora"))

    restart_after(each(Stop.crash, Stop.power_failure), 0s)
    amended = ask("ann", "AMEND aurora 1h 86400 43200")
    expect amended is "ERR already_charged" | "OK expected stopped rain"
    expect_outcome(reply, was_made: amended == "ERR already_charged")
  })
}

// The logs of a build that didn't record whose statements were shown. They end at 09:01:50, when
// aurora was shown 50 seconds of demurrage. Ann's boreas has been allowed a minute from 09:01:40.
const older_logs: List<(Text, Text)> = [
  (
    "data/harbour.0",
    "CjIxODQyMTM0OTYgMSAKCjEzNzI2ODQ1MjAgMTUgg61CIHOSlBuQM4VrwlAtRmF1cm9yYcLRPcCp4gDBQb5DYW5u"
      + "CgozNDAzMTgyMDMyIDY3IIOtQiBzkpQbkDOFa8JQLUZhdXJvcmHBfVmDuk3UqofDGgDrQRoA1oMYPMFBvkNhbm4K"
      + "CjI4Mzk3MDMyNTggMTMyIIOtQiBzkpQb1jOFa8JQLUZhdXJvcmHBGZBEcmFpbsFBvkNhbm4KCjczMjcwNzY5NiAx"
      + "ODYgg61CIHOSlBv0M4VrwlAtRmJvcmVhc8LRPcCp4gDBQb5DYW5uCgo4NjU2MDA5MTIgMjM4IIOtQiBzkpQb9DOF"
      + "a8JQLUZib3JlYXPBfVmDuk3UqofDGgDrQRoA1oMYPMFBvkNhbm4KCjEwNDMzOTY4NTUgPTMwMwoA",
  ),
  ("data/clock.0", "CjIxODQyMTM0OTYgMSAKCjIwNjU1NTExMTMgMTUgga1CG/4zhWsKCjM0Njc5MDQyOTAgPTM5CgAA"),
]

test "an older build's demurrage stays locked, and whatever fails, no more is assumed later"
    with scenarios {
  with_server(() => {
    restart(:shutdown, () => {
      for (file, contents) in older_logs {
        scenarios.write_file(file, codec.from_base64(contents) else panic("it's in base64"))
      }

      restart_at = time.parse("2027-03-01T09:10:00Z") else panic("that's a time")
      move_clock(restart_at - Clock.now())
    })

    expect ask("ann", "AMEND aurora 61s 86400 43200") == "ERR already_charged"

    // Each of these saves a time by which boreas is on demurrage too.
    line = each("ARRIVE castor", "STATEMENT aurora")
    _ = simulate(() => ask("ann", line))
    restart_after(:power_failure, 0s)
    expect ask_all("ann", ["AMEND aurora 61s 86400 43200", "AMEND boreas 1h 86400 43200"])
      == ["ERR already_charged", "OK expected"]
  })
}

test "if an amendment races with a statement, any demurrage that's shown stands" with scenarios {
  with_server(() => {
    run_up_demurrage()
    calls = [("ann", "AMEND aurora 1h 86400 43200"), ("office", "STATEMENT aurora")]
    replies = simulate(only: [], () => tasks.map(calls, ((who, line)) => ask(who, line)))
    was_shown = replies[1].contains("\ndemurrage ")
    expect replies[0] == if was_shown { "ERR already_charged" } else { "OK expected stopped rain" }
    expect ask("ann", "STATEMENT aurora").contains("\ndemurrage ") == was_shown
  })
}

// ## Sending a request again

test "the requests that README.md warns of are taken again once they've been undone"
    with scenarios {
  with_server(() => {
    tender_with_charter("aurora", "1h")
    (who, lines) = each(
      ("ann", "STOP aurora rain\nRESUME aurora\nSTOP aurora rain"),
      ("ann", "STOP aurora rain\nRESUME aurora\nSTOP aurora fog\nRESUME aurora"),
      ("ann", "AMEND aurora 2h 1 1\nAMEND aurora 3h 1 1\nAMEND aurora 2h 1 1"),
      ("office", "RELEASE north\nCLOSE north\nRELEASE north\nCLOSE north"),
    )
    expect ask(who, lines).lines().map(reply => reply.starts_with("OK"))
      == lines.lines().map(_ => true)
  })
}

// ## Waiting

test "every connection that waits for a ship hears of its turn, and no other does" with scenarios {
  with_server(() => {
    join_queue("ann", "aurora")
    join_queue("bob", "boreas")
    sign_in("ann-2", "ann")
    sign_in("clerk", "office")
    expect ask("bob", "WAIT boreas") == ""
    for line in ["ann", "ann-2", "clerk"] { expect ask(line, "WAIT aurora") == "" }

    wait(3h, jumps: 10)
    expect ask("ann-2", "STATUS boreas") == ""  // It's answered after the wait.
    sign_in("clerk-2", "office")
    expect ask("clerk-2", "RELEASE north") == "OK held aurora"
    for line in ["ann", "clerk"] { expect heard(line) == "OK shifting north" }
    expect heard("ann-2") == "OK shifting north\nERR not_yours"
    expect heard("bob") == ""
    expect ask("clerk-2", "RELEASE south") == "OK held boreas"
    expect heard("bob") == "OK shifting south"
  })
}

test "a wait that ends early doesn't end the others for its ship" with scenarios {
  with_server(() => {
    join_queue("ann", "aurora")
    sign_in("ann-2", "ann")
    expect ask("ann", "WAIT aurora") == ""
    expect ask_all("office", ["WAIT aurora 0s", "WAIT aurora 0s"])
      == ["OK waiting 1", "OK waiting 1"]
    expect ask("ann-2", "WAIT aurora") == ""
    close("ann-2")
    wait(5s)
    expect heard("ann") == ""
    expect ask("office", "RELEASE north") == "OK held aurora"
    expect heard("ann") == "OK shifting north"
  })
}

test "a wait that races with the release still hears" with scenarios {
  with_server(() => {
    join_queue("ann", "aurora")
    sign_in("ann-2", "ann")
    calls = [("ann", "WAIT aurora"), ("office", "RELEASE north"), ("ann-2", "WAIT aurora")]
    replies = simulate(only: [], () => tasks.map(calls, ((who, line)) => ask(who, line)))
    expect replies == ["OK shifting north", "OK held aurora", "OK shifting north"]
  })
}

test "a wait ends when another connection's report settles it" with scenarios {
  with_server(() => {
    expect ask("office", "RELEASE north") == "OK free"
    expect ask("ann", "ARRIVE aurora\nWAIT aurora") == "OK arrived"
    sign_in("ann-2", "ann")
    (line, news) =
      each(("NOTICE aurora port 6h", "OK shifting north"), ("SAIL aurora", "OK sailed"))
    expect ask("ann-2", line) == news
    expect heard("ann") == news
    expect ask("ann", "WAIT aurora") == news
  })
}

test "a ship keeps its place when a wait times out or its connection drops" with scenarios {
  with_server(() => {
    join_queue("ann", "aurora")
    join_queue("bob", "boreas")
    expect ask("ann", "WAIT aurora 30s") == ""
    wait(28s)
    expect heard("ann") == ""
    wait(1s)
    expect heard("ann") == "OK waiting 1"

    expect ask("ann", "WAIT aurora") == ""
    close("ann")
    expect ask("office", "RELEASE north") == "OK held aurora"
    sign_in("ann", "ann")
    expect ask("ann", "WAIT aurora") == "OK shifting north"
  })
}

test "a shutdown answers a wait, which can be taken up after the restart" with scenarios {
  with_server(() => {
    join_queue("ann", "aurora")
    expect ask("ann", "WAIT aurora") == ""
    since = checkpoint()
    restart(:shutdown, () => {
      expect since.exit_codes() == [0]
      expect heard("ann") == "OK waiting 1"
    })

    expect ask("ann", "WAIT aurora") == ""
    expect ask("office", "RELEASE north") == "OK held aurora"
    expect heard("ann") == "OK shifting north"
  })
}

// A scene's named connections can't close just their sending side, so this is a plain socket.
fn open_script(who: Str, lines: Str) -> net.Conn {
  socket = net.connect("127.0.0.1", scenarios.port)
  socket.add("LOGIN token-for-tests-{who}\n{lines}".bytes)
  socket
}

// Returns all that the server sends after its reply to LOGIN, until it closes the connection.
fn read_to_end(socket: net.Conn) -> Text {
  var received = List<u8>()
  while tasks.limit_waits(10s, () => socket.next()) is some(more) { received.extend(more) }
  expect received.starts_with("OK agent\n")
  received.utf8_lossy().trim_prefix("OK agent\n")
}

// Sends the lines and closes the sending side, as `nc -N` does.
fn run_script(who: Str, lines: Str) -> Text {
  socket = open_script(who, lines)
  Net.shutdown(socket)
  read_to_end(socket)
}

test "a wait is told to keep its sending side open, unless its turn has come" with scenarios {
  with_server(() => {
    join_queue("ann", "aurora")
    expect ask("bob", "ARRIVE boreas") == "OK arrived"
    expect run_script("ann", "WAIT aurora 3s\n") == "ERR keep_open\n"
    expect ask("office", "RELEASE north") == "OK held aurora"

    expect run_script("bob", "WAIT boreas\nSAIL boreas\n") == "ERR keep_open\n"
    expect run_script("bob", "STATUS boreas\n") == "OK arrived\n"
    expect run_script("ann", "WAIT aurora\n") == "OK shifting north\n"
  })
}

table Ending     | reply: Str {
  berth          | "OK shifting north"
  sailing        | "OK sailed"
  timeout        | "OK waiting 1"
  shutdown       | "OK waiting 1"
  sending_closed | "ERR keep_open"
}

test "however a wait ends, and whatever is held behind it, its client hears why" with scenarios {
  ending = each(Ending.all)
  held = each(
    "",
    "STATUS aurora\n",
    "WAIT aurora\n",
    "STATUS aur",
    "DOCK aurora\n",
    "x".repeat(300),
    "STATUS aurora\n".repeat(4500),  // more than the server reads ahead, but it fits in a socket
  )
  pause = each(1s, 2h)  // The longer one is past both limits on a silent connection.
  with_server(() => {
    join_queue("ann", "aurora")
    socket = open_script("ann", "WAIT aurora 3h\n{held}")
    wait(pause, jumps: 2)
    reconnect()
    match ending {
      :berth => expect ask("office", "RELEASE north") == "OK held aurora"
      :sailing => expect ask("office", "SAIL aurora") == "OK sailed"
      :timeout => wait(3h - pause + 1s, jumps: 2)
      :shutdown => send_sigterm()
      :sending_closed => {}
    }

    Net.shutdown(socket)
    replies = read_to_end(socket).lines()
    expect replies.first() == ending.reply
    if ending is :sending_closed { expect replies.size == 1 }
    if held == "WAIT aurora\n" and ending is not :sending_closed { expect replies.size == 2 }
  })
}

// ## Restarts

test "the queue, the berths and the statements survive a restart" with scenarios {
  with_server(() => {
    expect ask_all("ann", ["NOTICE aurora port 0s", "ARRIVE aurora"])[1] == "OK waiting 1"
    lines = ["NOTICE castor port 0s", "NOTICE boreas berth 0s", "ARRIVE boreas", "ARRIVE castor"]
    expect ask_all("bob", lines)[3] == "OK waiting 3"
    wait(100s)
    expect ask("office", "RELEASE north") == "OK held aurora"

    restart(each(Stop.all), () => wait(50s))
    expect ask("ann", "STATUS aurora") == "OK shifting north"
    expect ask("ann", "STATUS boreas") == "ERR not_yours"

    // Laytime ran on while the server was down. Each exchange takes 100 ms, which adds a second.
    expect ["aurora", "boreas", "castor"].map(ship => laytime_of(ship)) == [100, 0, 151]
    expect ask_all("office", ["RELEASE north", "RELEASE south"])
      == ["ERR occupied", "OK held boreas"]
  })
}

test "a restart with the clock set back doesn't take laytime back" with scenarios {
  with_server(() => {
    expect ask_all("ann", ["NOTICE aurora port 0s", "ARRIVE aurora"])[1] == "OK waiting 1"
    wait(100s)
    expect laytime_of("aurora") == 100

    restart(each(Stop.all), () => move_clock(-1h))

    // The release comes first, so that it would end the wait too early if it were backdated.
    expect ask("office", "RELEASE north") == "OK held aurora"
    expect laytime_of("aurora") == 100
    expect ask("ann", "MOOR aurora") == "OK moored north"

    // Once the machine's clock has caught up, laytime runs again.
    move_clock(1h + 50s)
    expect laytime_of("aurora") == 151
  })
}

test "a full disk holds a statement at the last time that was saved" with scenarios {
  with_server(() => {
    expect ask("ann", "NOTICE aurora wibon 0s") == "OK expected"
    wait(100s)
    expect laytime_of("aurora") == 100
    wait(20s)
    is_changed = each(false, true)
    if is_changed { expect ask("ann", "ARRIVE aurora") == "OK waiting 1" }

    wait(30s)
    set_disk_fault(:full)
    as_of = ask("ann", "STATEMENT aurora").lines()[1]
    expect as_of == "as_of 2027-03-01T09:{if is_changed { "02:00" } else { "01:40" }}Z"
    expect laytime_of("aurora") == if is_changed { 120 } else { 100 }
    set_disk_fault(:ok)
    expect laytime_of("aurora") == 150
  })
}

test "whatever fails, a later statement shows no less laytime" with scenarios {
  with_server(() => {
    expect ask("ann", "NOTICE aurora wibon 0s") == "OK expected"
    wait(100s)
    expect laytime_of("aurora") == 100
    wait(10s)
    reply = simulate(() => ask("ann", "STATEMENT aurora"))
    shown = if reply.starts_with("OK") { laytime_in(reply) } else { 100 }
    expect shown >= 100

    restart(:power_failure, () => move_clock(-1h))
    expect laytime_of("aurora") >= shown
  })
}

test "the server won't start without a berth that's still free" with scenarios {
  with_server(() => {
    expect ask("office", "RELEASE south") == "OK free"
    send_sigterm()
    result = scenarios.run_command("--listen 127.0.0.1:8090 --berths north")
    expect result.exit_code == 2
    expect result.stderr.contains("CLOSE it first")
  })
}

test "a full disk refuses changes, and reads go on" with scenarios {
  with_server(() => {
    join_queue("ann", "aurora")
    set_disk_fault(:full)
    expect ask("office", "RELEASE north") == "ERR try_later"
    expect ask("ann", "STATUS aurora") == "OK waiting 1"
    set_disk_fault(:ok)
    expect ask("office", "RELEASE north") == "OK held aurora"
  })
}

test "while a log is in doubt nothing is shown, and a wait goes on" with scenarios {
  with_server(() => {
    join_queue("ann", "aurora")
    expect ask("ann", "WAIT aurora") == ""
    wait(10s)
    set_disk_fault(:error)
    (line, reply) =
      each(("RELEASE north", "ERR down"), ("STATEMENT aurora", "OK 3\nas_of 2027-03-01T09:00:00Z"))
    expect ask("office", line).starts_with(reply)
    expect ask_all("office", ["STATUS aurora", "STATEMENT aurora", "QUEUE", "RELEASE south"])
      == List.filled(4, Text("ERR try_later"))
    expect heard("ann") == ""

    set_disk_fault(:ok)
    wait(40s)
    expect ask("office", "RELEASE north") == "OK held aurora"
    expect heard("ann") == "OK shifting north"
  })
}

test "whatever fails, what was confirmed is kept and what was refused isn't" with scenarios {
  with_server(() => {
    join_queue("ann", "aurora")
    expect ask("bob", "NOTICE boreas port 6h") == "OK expected"
    replies = simulate(() => {
      tasks.map(
        [("office", "RELEASE north"), ("bob", "ARRIVE boreas")],
        ((who, line)) => ask(who, line),
      )
    })

    // One more write, since a failed sync could have left the log unfit to add to.
    wait(40s)
    reconnect()
    expect ask("ann", "ARRIVE castor") == "OK arrived"
    statuses = ["STATUS aurora", "STATUS boreas", "STATUS castor"]
    shown = ask_all("office", statuses)
    expect_outcome(replies[0], was_made: shown[0] == "OK shifting north")
    expect_outcome(replies[1], was_made: shown[1] != "OK expected")

    restart(:power_failure)
    expect ask_all("office", statuses) == shown
  })
}

// ## A clock that leaps ahead

test "a clock may be five minutes ahead, and not a second more" with scenarios {
  with_server(() => {
    wait(each(0ms, 500ms))
    if each(false, true) { expect ask("ann", "ARRIVE aurora") == "OK arrived" }
    wait(each(0ms, 700ms, 20m), jumps: 2)
    move_clock(5m + 1s)
    expect ask("office", "RELEASE north") == "ERR clock_in_doubt"
    move_clock(-1s)
    expect ask("office", "RELEASE north") == "OK free"
  })
}

test "a right clock isn't doubted, however long the server has been idle" with scenarios {
  with_server(() => {
    expect ask("ann", "ARRIVE aurora") == "OK arrived"
    wait(day * 400, jumps: 4)
    reconnect()
    expect ask("ann", "SAIL aurora") == "OK sailed"
  })
}

test "a start trusts a clock for seven days after the last change or statement" with scenarios {
  with_server(() => {
    expect ask_now("ann", "ARRIVE aurora") == "OK arrived"
    wait(100s)
    expect ask_now("ann", each("NOTICE aurora port 0s", "STATEMENT aurora")).starts_with("OK")
    (downtime, reply) = each((day * 7, "OK sailed"), (day * 7 + 1s, "ERR clock_in_doubt"))
    restart_after(each(Stop.all), downtime)
    expect ask_now("ann", "SAIL aurora") == reply
  })
}

test "a start trusts any clock if nothing is saved" with scenarios {
  with_server(() => {
    restart_after(:shutdown, day * 3650)
    expect ask("ann", "ARRIVE aurora") == "OK arrived"
  })
}

test "in doubt, reads and waits go on" with scenarios {
  with_server(() => {
    join_queue("ann", "aurora")
    queue = ask("office", "QUEUE")
    move_clock(day)
    expect ask("ann", "WAIT aurora") == ""
    expect ask_all("office", ["RELEASE north", "RELEASE east", "WAIT aurora 0s"])
      == ["ERR clock_in_doubt", "ERR unknown_berth", "OK waiting 1"]
    expect ask("office", "QUEUE") == queue
    expect ask("office", "BERTHS") == "OK 2\nnorth closed\nsouth closed"
    expect laytime_of("aurora") == 0

    move_clock(-day)
    expect ask("office", "RELEASE north") == "OK held aurora"
    expect heard("ann") == "OK shifting north"
  })
}

test "the office's time has to be within five minutes of the machine's, either way" with scenarios {
  with_server(() => {
    move_clock(day)
    side = each(-1, 1)
    expect ask_now("office", clock_line(301 * side)) == "ERR wrong_time"
    expect ask_now("ann", clock_line(each(0, 301))) == "ERR office_only"
    expect ask_now("ann", "ARRIVE aurora") == "ERR clock_in_doubt"
    expect ask_now("office", clock_line(300 * side)) == "OK trusted"
    expect ask_now("ann", "ARRIVE aurora") == "OK arrived"
  })
}

test "a clock stays in doubt if the disk won't take its time" with scenarios {
  with_server(() => {
    expect ask("ann", "NOTICE aurora wibon 0s") == "OK expected"
    move_clock(day)
    set_disk_fault(each(scenarios.DiskFault.full, scenarios.DiskFault.error))
    expect ask("office", clock_line(0)) == "ERR try_later"
    set_disk_fault(:ok)
    wait(40s)
    expect ask("ann", "ARRIVE aurora") == "ERR clock_in_doubt"
    expect laytime_of("aurora") == 0
    expect ask("office", clock_line(0)) == "OK trusted"
    expect ask("ann", "ARRIVE aurora") == "OK waiting 1"
  })
}

test "a change that races with the office's word is either made or refused for the doubt"
    with scenarios {
  with_server(() => {
    expect ask("ann", "NOTICE aurora wibon 0s") == "OK expected"
    move_clock(day)
    calls = [("office", clock_line(0)), ("bob", Text("ARRIVE boreas"))]
    replies = simulate(only: [], () => tasks.map(calls, ((who, line)) => ask(who, line)))
    expect replies[0] == "OK trusted"
    status = ask("bob", "STATUS boreas")
    expect (replies[1], status) is ("OK arrived", "OK arrived")
      | ("ERR clock_in_doubt", "ERR unknown_ship")
  })
}
