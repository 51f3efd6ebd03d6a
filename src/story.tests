// The tickets' cases, which make one story on one server. Each function goes on from where the one
// before it left off, so add a new ticket's at the end.
import server/scenarios { day, move_clock, set_disk_fault, wait }
import ./main {
  Outage, ask_now, at_once, come_back_at, expect_ending, heard, laytime_in, reconnect, restart,
  restart_after, sign_in, stop_and_resume, with_server,
}

test "the tickets' cases hold, one after another" with scenarios {
  with_server(() => {
    go_through_leaps(each(Outage.crash, Outage.power_failure))

    charter_boreas()
    stop_boreas_in_its_notice_period()
    stop_boreas_through_its_shifting()
    settle_boreas_on_demurrage()
    charter_castor_once_its_cargo_is_done()
    withdraw_dido_during_a_stoppage()
    charter_aurora_long_after_it_expired()
    stop_aurora_too_often()

    amend_castor_once_its_cargo_is_done()
    amend_electra_during_a_stoppage()
    allow_electra_longer()
    settle_electra_on_a_shorter_allowance()

    show_only_gjoa_its_demurrage()
    amend_fram_after_a_shutdown_and_a_kill()
    amend_fram_after_a_full_disk()
    give_gjoa_a_berth()

    amend_gjoa_to_a_rate_that_rounds_the_same()
    give_fram_the_berth_that_aurora_left()
    show_only_old_demurrage_on_a_full_disk()
    moor_fram_at_a_berth_that_is_left_out()
    lose_a_stoppage_while_the_time_stands_still()
    give_anns_name_to_another_token()
  })
}

// ## 1 to 15 March: a clock that leaps ahead dates and charges nothing while it's in doubt

fn expect_aurora_laytime(as_of: Str, laytime: Int) {
  statement = ask_now("ann", "STATEMENT aurora")
  expect statement.lines()[1] == "as_of {as_of}"
  expect laytime_in(statement) == laytime
}

fn go_through_leaps(last_outage: Outage) {
  expect ask_now("ann", "NOTICE aurora wibon 0s") == "OK expected"
  expect ask_now("ann", "ARRIVE aurora") == "OK waiting 1"
  wait(100s)
  expect_aurora_laytime("2027-03-01T09:01:40Z", 100)
  move_clock(day * 365)
  expect ask_now("bob", "ARRIVE boreas") == "ERR clock_in_doubt"
  expect ask_now("ann", "STATUS aurora") == "OK waiting 1"
  expect ask_now("ann", "MOOR aurora") == "ERR no_berth"
  expect_aurora_laytime("2027-03-01T09:01:40Z", 100)

  // The doubt ends once the clock is put right.
  move_clock(day * -365)
  wait(10s)
  expect_aurora_laytime("2027-03-01T09:01:50Z", 110)
  expect ask_now("bob", "ARRIVE boreas") == "OK arrived"

  // A small leap gets through, and a larger one takes the office's word.
  wait(10s)
  move_clock(4m)
  expect_aurora_laytime("2027-03-01T09:06:00Z", 360)
  move_clock(6m)
  expect ask_now("office", "RELEASE north") == "ERR clock_in_doubt"
  expect ask_now("ann", "CLOCK 2027-03-01T09:12:00Z") == "ERR office_only"
  expect ask_now("office", "CLOCK 2027-03-01T09:06:00Z") == "ERR wrong_time"
  expect_aurora_laytime("2027-03-01T09:06:00Z", 360)
  expect ask_now("office", "CLOCK 2027-03-01T09:10:00Z") == "OK trusted"
  expect_aurora_laytime("2027-03-01T09:12:00Z", 720)

  // A clock that was set back can be put right with no word from the office.
  move_clock(-1h)
  wait(30m, jumps: 2)
  move_clock(1h)
  expect_aurora_laytime("2027-03-01T09:42:00Z", 2520)

  // A start trusts six days of downtime, and not eight, however often it's tried.
  restart_after(:shutdown, day * 6)
  expect_aurora_laytime("2027-03-07T09:42:00Z", 520_920)
  for downtime in [day * 8, 0s] {
    restart_after(:shutdown, downtime)
    expect ask_now("office", "RELEASE north") == "ERR clock_in_doubt"
    expect_aurora_laytime("2027-03-07T09:42:00Z", 520_920)
  }

  expect ask_now("office", "CLOCK 2027-03-15T09:42:00Z") == "OK trusted"
  restart_after(last_outage, 0s)
  expect ask_now("office", "RELEASE north") == "OK held aurora"
  expect_aurora_laytime("2027-03-15T09:42:00Z", 1_212_120)
}

// ## 15 to 17 March: four ships are settled, through stoppages, late charters and restarts

fn charter_boreas() {
  come_back_at("15T10:00")
  charter = "CHARTER boreas 24h 24000 12000"
  expect ask_now("bob", charter) == "ERR no_notice"
  expect ask_now("bob", "NOTICE boreas port 6h") == "OK waiting 1"
  expect ask_now("bob", "STOP boreas rain") == "ERR no_charter"
  expect ["ann", "office", "bob", "bob"].map(who => ask_now(who, charter))
    == ["ERR not_yours", "ERR agents_only", "OK waiting 1", "ERR already_chartered"]
  expect ask_now("bob", "DONE boreas") == "ERR not_moored"
  expect ask_now("bob", "RESUME boreas") == "ERR not_stopped"
  expect_ending("boreas", ["laytime 0", "allowed 86400", "remaining 86400"])
}

fn stop_boreas_in_its_notice_period() {
  come_back_at("15T15:00")
  expect ask_now("bob", "STOP boreas rain") == "OK waiting 1 stopped rain"
  expect ask_now("bob", "STOP boreas rain") == "ERR already_stopped"
  come_back_at("15T17:00")
  expect ask_now("ann", "RESUME boreas") == "ERR not_yours"
  expect ask_now("bob", "RESUME boreas") == "OK waiting 1"
  come_back_at("15T18:00")
  expect_ending("boreas", [
    "stoppage 2027-03-15T15:00:00Z 2027-03-15T17:00:00Z 7200 3600 rain",
    "laytime 3600",
    "allowed 86400",
    "remaining 82800",
  ])
}

fn stop_boreas_through_its_shifting() {
  at_once(() => sign_in("bob-waiting", "bob"))
  expect ask_now("bob-waiting", "WAIT boreas") == ""
  come_back_at("15T20:00")
  expect ask_now("office", "STOP boreas Swell") == "OK waiting 1 stopped swell"
  expect heard("bob-waiting") == ""
  come_back_at("15T21:00")
  expect ask_now("office", "RELEASE south") == "OK held boreas"
  expect heard("bob-waiting") == "OK shifting south stopped swell"
  restart_after(:crash, 0s)
  come_back_at("15T22:00")
  expect ask_now("bob", "MOOR boreas") == "OK moored south stopped swell"
  come_back_at("15T23:00")
  expect ask_now("bob", "RESUME boreas") == "OK moored south"
  expect_ending("boreas", ["laytime 10800", "allowed 86400", "remaining 75600"])
}

fn settle_boreas_on_demurrage() {
  come_back_at("16T20:00")
  expect_ending("boreas", [
    "laytime 86400",
    "allowed 86400",
    "expired 2027-03-16T20:00:00Z",
    "remaining 0",
  ])
  expect ask_now("bob", "STOP boreas rain") == "OK moored south stopped rain"
  come_back_at("17T02:00")
  expect ask_now("bob", "DONE boreas") == "OK moored south done"
  expect ask_now("bob", "DONE boreas") == "ERR already_done"
  expect ask_now("bob", "STOP boreas rain") == "ERR already_done"
  expect ask_now("office", "RELEASE south") == "ERR occupied"
  come_back_at("17T05:00")
  expect ask_now("bob", "SAIL boreas") == "OK sailed"
  expect ask_now("bob", "STATEMENT boreas") == """
    OK 13
    as_of 2027-03-17T05:00:00Z
    notice port 2027-03-15T10:00:00Z 2027-03-15T16:00:00Z
    anchorage 2027-03-15T10:00:00Z 2027-03-15T21:00:00Z 39600 10800
    shifting 2027-03-15T21:00:00Z 2027-03-15T22:00:00Z 3600 0
    alongside 2027-03-15T22:00:00Z 2027-03-17T05:00:00Z 111600 97200
    stoppage 2027-03-15T15:00:00Z 2027-03-15T17:00:00Z 7200 3600 rain
    stoppage 2027-03-15T20:00:00Z 2027-03-15T23:00:00Z 10800 7200 swell
    stoppage 2027-03-16T20:00:00Z 2027-03-17T02:00:00Z 21600 0 rain
    done 2027-03-17T02:00:00Z
    laytime 108000
    allowed 86400
    expired 2027-03-16T20:00:00Z
    demurrage 21600 6000.00
    """
}

fn charter_castor_once_its_cargo_is_done() {
  expect ask_now("ann", "NOTICE castor berth 0s") == "OK expected"
  expect ask_now("ann", "ARRIVE castor") == "OK waiting 1"
  expect ask_now("office", "RELEASE south") == "OK held castor"
  expect ask_now("ann", "MOOR castor") == "OK moored south"
  come_back_at("17T17:00")
  expect ask_now("office", "DONE castor") == "OK moored south done"
  come_back_at("17T18:00")
  expect_ending("castor", ["done 2027-03-17T17:00:00Z", "laytime 43200"])
  expect ask_now("ann", "CHARTER castor 24h 18000.50 9000.25") == "OK moored south done"
  expect_ending("castor", ["laytime 43200", "allowed 86400", "despatch 43200 4500.13"])
}

fn withdraw_dido_during_a_stoppage() {
  expect ask_now("bob", "NOTICE dido wibon 0s") == "OK expected"
  expect ask_now("bob", "CHARTER dido 1h 100 50") == "OK expected"
  come_back_at("17T18:10")
  expect ask_now("bob", "STOP dido strike") == "OK expected stopped strike"
  come_back_at("17T18:20")
  expect ask_now("bob", "SAIL dido") == "OK sailed"
  expect ask_now("bob", "RESUME dido") == "ERR already_sailed"
  come_back_at("17T19:00")
  expect_ending("dido", [
    "stoppage 2027-03-17T18:10:00Z 2027-03-17T18:20:00Z 600 600 strike",
    "laytime 600",
    "allowed 3600",
    "remaining 3000",
  ])
}

const aurora_settlement: [Str; 4] = [
  "laytime 1212120",
  "allowed 259200",
  "expired 2027-03-04T09:00:00Z",
  "demurrage 952920 110291.67",
]

fn charter_aurora_long_after_it_expired() {
  expect ask_now("ann", "STATUS aurora") == "OK shifting north"
  expect_ending("aurora", ["laytime 1212120"])
  for line in [
    "CHARTER aurora 0s 1 1",
    "CHARTER aurora 72h 1.5 1",
    "CHARTER aurora 72h 10000000 1",
    "STOP aurora",
  ] {
    expect ask_now("ann", line) == "ERR bad_request"
    at_once(() => reconnect())
  }

  expect ask_now("ann", "CHARTER aurora 72h 10000 0") == "OK shifting north"
  expect_ending("aurora", aurora_settlement)

  // Electra tenders at 20:00. After a restart in that very second, it would be dated 20:00:01.
  come_back_at("17T19:59")
  expect_ending("aurora", aurora_settlement)
}

fn stop_aurora_too_often() {
  move_clock(day)
  expect ask_now("ann", "STOP aurora fog") == "ERR clock_in_doubt"
  move_clock(-day)
  stop_and_resume("aurora", 500)
  expect ask_now("ann", "STOP aurora fog") == "ERR too_many_stoppages"
  restart_after(:crash, 0s)
  expect ask_now("ann", "STOP aurora fog") == "ERR too_many_stoppages"
  statement = ask_now("ann", "STATEMENT aurora")
  expect statement.ends_with("\ndemurrage 952920 110291.67") and not statement.contains("stoppage")
}

// ## 17 to 21 March: two ships are settled on amended figures

fn amend_castor_once_its_cargo_is_done() {
  expect ask_now("ann", "AMEND castor 22h 18000.50 9000.25") == "OK moored south done"
  ending = ["laytime 43200", "allowed 79200", "despatch 36000 3750.10"]
  expect_ending("castor", ending)
  expect ask_now("ann", "AMEND castor 1320m 18000.50 9000.25") == "ERR unchanged"
  expect ask_now("ann", "CHARTER castor 23h 1 1") == "ERR already_chartered"

  expect ask_now("bob", "AMEND castor 23h 1 1") == "ERR not_yours"
  expect ask_now("office", "AMEND castor 23h 1 1") == "ERR agents_only"
  expect ask_now("bob", "AMEND dido 2h 100 50") == "ERR already_sailed"
  for line in ["AMEND castor 23h", "AMEND castor 0s 1 1", "AMEND castor 23h 1.5 1"] {
    expect ask_now("ann", line) == "ERR bad_request"
    at_once(() => reconnect())
  }

  expect_ending("castor", ending)
}

fn amend_electra_during_a_stoppage() {
  come_back_at("17T20:00")
  amend = "AMEND electra 88h 2400 1200"
  expect ask_now("bob", amend) == "ERR unknown_ship"
  expect ask_now("bob", "NOTICE electra port 0s") == "OK expected"
  expect ask_now("bob", "ARRIVE electra") == "OK waiting 1"
  expect ask_now("bob", amend) == "ERR no_charter"
  expect ask_now("bob", "CHARTER electra 88h 2400 1200") == "OK waiting 1"
  expect_ending("aurora", aurora_settlement)
  come_back_at("17T22:00")
  expect ask_now("bob", "STOP electra rain") == "OK waiting 1 stopped rain"
  at_once(() => sign_in("bob-listening", "bob"))
  expect ask_now("bob-listening", "WAIT electra") == ""
  come_back_at("18T00:00")
  expect ask_now("bob", "AMEND electra 88h 24000 12000") == "OK waiting 1 stopped rain"
  expect heard("bob-listening") == ""
  come_back_at("18T02:00")
  expect ask_now("bob", "RESUME electra") == "OK waiting 1"
  expect_ending("electra", ["laytime 7200", "allowed 316800", "remaining 309600"])
}

fn allow_electra_longer() {
  come_back_at("18T06:00")
  expect ask_now("ann", "SAIL castor") == "OK sailed"
  expect ask_now("office", "RELEASE south") == "OK held electra"
  expect heard("bob-listening") == "OK shifting south"
  come_back_at("18T07:00")
  expect ask_now("bob", "MOOR electra") == "OK moored south"
  move_clock(day)
  expect ask_now("bob", "AMEND electra 90h 24000 12000") == "ERR clock_in_doubt"
  move_clock(-day)
  expect ask_now("bob", "AMEND electra 90h 24000 12000") == "OK moored south"
  restart_after(:crash, 0s)
  expect_ending("electra", ["laytime 21600", "allowed 324000", "remaining 302400"])
}

fn settle_electra_on_a_shorter_allowance() {
  come_back_at("21T15:00")
  expect ask_now("bob", "STOP electra rain") == "OK moored south stopped rain"
  come_back_at("21T18:00")
  expect ask_now("bob", "RESUME electra") == "OK moored south"
  come_back_at("21T19:00")
  expect_ending("electra", ["laytime 313200", "allowed 324000", "remaining 10800"])
  expect ask_now("bob", "AMEND electra 84h 24000 12000") == "OK moored south"
  expect_ending("electra", [
    "laytime 324000",
    "allowed 302400",
    "expired 2027-03-21T13:00:00Z",
    "demurrage 21600 6000.00",
  ])

  come_back_at("21T20:00")
  expect ask_now("bob", "DONE electra") == "OK moored south done"
  come_back_at("21T22:00")
  expect ask_now("bob", "SAIL electra") == "OK sailed"
  restart_after(:crash, 0s)
  expect ask_now("bob", "STATEMENT electra") == """
    OK 12
    as_of 2027-03-21T22:00:00Z
    notice port 2027-03-17T20:00:00Z 2027-03-17T20:00:00Z
    anchorage 2027-03-17T20:00:00Z 2027-03-18T06:00:00Z 36000 21600
    shifting 2027-03-18T06:00:00Z 2027-03-18T07:00:00Z 3600 0
    alongside 2027-03-18T07:00:00Z 2027-03-21T22:00:00Z 313200 306000
    stoppage 2027-03-17T22:00:00Z 2027-03-18T02:00:00Z 14400 14400 rain
    stoppage 2027-03-21T15:00:00Z 2027-03-21T18:00:00Z 10800 0 rain
    done 2027-03-21T20:00:00Z
    laytime 327600
    allowed 302400
    expired 2027-03-21T13:00:00Z
    demurrage 25200 7000.00
    """
}

// ## 21 to 26 March: of two estimates that have run out, only the one that was shown is locked

fn show_only_gjoa_its_demurrage() {
  come_back_at("21T23:00")
  for (who, ship) in [("bob", "fram"), ("ann", "gjoa")] {
    expect ask_now(who, "NOTICE {ship} wibon 0s\nCHARTER {ship} 84h 24000 12000")
      == "OK expected\nOK expected"
  }

  come_back_at("25T13:00")
  expect_ending("gjoa", [
    "laytime 309600",
    "allowed 302400",
    "expired 2027-03-25T11:00:00Z",
    "demurrage 7200 2000.00",
  ])
}

fn amend_fram_after_a_shutdown_and_a_kill() {
  restart_after(:shutdown, 0s)
  expect ask_now("bob", "AMEND fram 90h 24000 12000") == "OK expected"
  expect_ending("fram", ["laytime 309600", "allowed 324000", "remaining 14400"])
  expect ask_now("ann", "AMEND gjoa 90h 24000 12000") == "ERR already_charged"

  come_back_at("25T19:00")
  expect ask_now("ann", "ARRIVE gjoa") == "OK waiting 1"
  restart_after(:crash, 0s)
  expect ask_now("bob", "AMEND fram 96h 24000 12000") == "OK expected"
  expect_ending("fram", ["laytime 331200", "allowed 345600", "remaining 14400"])
  expect ask_now("ann", "AMEND gjoa 96h 24000 12000") == "ERR already_charged"
}

fn amend_fram_after_a_full_disk() {
  come_back_at("26T01:00")
  expect ask_now("bob", "ARRIVE fram") == "OK waiting 2"
  set_disk_fault(:full)
  expect ask_now("bob", "STATEMENT fram") == "ERR try_later"
  restart(:crash, () => set_disk_fault(:ok))
  expect ask_now("bob", "AMEND fram 100h 24000 12000") == "OK waiting 2"
}

// test/connections.stet does this past a crowd of waits.
fn give_gjoa_a_berth() { expect ask_now("office", "RELEASE south") == "OK held gjoa" }

// ## 26 March: the edges of the rules

fn amend_gjoa_to_a_rate_that_rounds_the_same() {
  come_back_at("26T02:00")
  expect ask_now("ann", "AMEND gjoa 82h 11999.96 0") == "ERR already_charged"
  expect ask_now("ann", "AMEND gjoa 82h 11999.97 0") == "OK shifting south"
  expect_ending("gjoa", [
    "laytime 352800",
    "allowed 295200",
    "expired 2027-03-25T09:00:00Z",
    "demurrage 57600 7999.98",
  ])
}

fn give_fram_the_berth_that_aurora_left() {
  at_once(() => sign_in("bob-watching", "bob"))
  expect ask_now("bob-watching", "WAIT fram") == ""
  expect ask_now("ann", "SAIL aurora") == "OK sailed"
  expect ask_now("office", "BERTHS") == "OK 2\nnorth closed\nsouth held gjoa"
  come_back_at("26T04:00")
  expect heard("bob-watching") == ""
  expect ask_now("office", "RELEASE north") == "OK held fram"
  expect heard("bob-watching") == "OK shifting north"
}

fn show_only_old_demurrage_on_a_full_disk() {
  come_back_at("26T05:00")
  set_disk_fault(:full)
  statement = ask_now("ann", "STATEMENT aurora").lines()
  expect statement[1] == "as_of 2027-03-26T04:00:00Z"
  expect statement.last() == "demurrage 952920 110291.67"
  expect ask_now("bob", "STATEMENT fram") == "ERR try_later"
  set_disk_fault(:ok)
  expect ask_now("bob", "AMEND fram 120h 24000 12000") == "OK shifting north"
  expect_ending("fram", ["laytime 363600", "allowed 432000", "remaining 68400"])
}

fn restart_with_berths(berths: Text) {
  restart_after(:shutdown, 0s, ["--listen", "127.0.0.1:8090", "--berths", berths])
}

fn moor_fram_at_a_berth_that_is_left_out() {
  come_back_at("26T06:00")
  restart_with_berths("south")
  expect ask_now("office", "BERTHS") == "OK 1\nsouth held gjoa"
  expect ask_now("office", "RELEASE north") == "ERR unknown_berth"
  expect ask_now("bob", "MOOR fram") == "OK moored north"
  restart_with_berths("north,south")
  expect ask_now("office", "BERTHS") == "OK 2\nnorth held fram\nsouth held gjoa"
}

fn lose_a_stoppage_while_the_time_stands_still() {
  come_back_at("26T07:00")
  move_clock(4m)
  expect ask_now("bob", "STATEMENT fram").lines()[1] == "as_of 2027-03-26T07:04:00Z"
  move_clock(-4m)
  expect ask_now("bob", "STOP fram rain") == "OK moored north stopped rain"
  come_back_at("26T07:02")
  expect ask_now("office", "CLOCK 2027-03-26T07:02:00Z") == "OK trusted"
  expect ask_now("bob", "RESUME fram") == "OK moored north"
  come_back_at("26T08:00")
  expect not ask_now("bob", "STATEMENT fram").contains("stoppage")
  expect_ending("fram", [
    "alongside 2027-03-26T06:00:00Z 2027-03-26T08:00:00Z 7200 7200",
    "laytime 370800",
    "allowed 432000",
    "remaining 61200",
  ])
}

fn give_anns_name_to_another_token() {
  tokens = "Ann:token-for-tests-ann,ann:token-for-tests-new,bob:token-for-tests-bob"
  restart_after(:shutdown, 0s, ["AGENT_TOKENS={tokens}"])
  at_once(() => sign_in("new", "new"))
  expect ask_now("ann", "STATUS gjoa") == "ERR not_yours"
  expect ask_now("new", "STATUS gjoa") == "OK shifting south"
}
