// Amending a charter, and the demurrage that locks its figures.
import codec
import tasks
import time
import server/scenarios { day, move_clock, set_disk_fault, wait }
import ../main {
  Outage, ask, ask_all, ask_now, expect_ending, expect_outcome, restart, restart_after, sign_in,
  tender_with_charter, with_server,
}

test "a charter is amended by its ship's agent, to new figures, until the sailing" with scenarios {
  with_server(() => {
    amend = "AMEND aurora 2h 100 50"
    expect ask("office", amend) == "ERR agents_only"
    expect ask_all("ann", [amend, "ARRIVE aurora", amend])
      == ["ERR unknown_ship", "OK arrived", "ERR no_charter"]
    expect ask("bob", amend) == "ERR not_yours"
    expect ask_all("ann", ["NOTICE aurora berth 0s", "CHARTER aurora 1h 100 50", amend, amend])
      == ["OK waiting 1", "OK waiting 1", "OK waiting 1", "ERR unchanged"]

    // Any one of the figures makes it a change.
    expect ask_all("ann", ["AMEND aurora 2h 100.01 50", "AMEND aurora 2h 100.01 49.99"])
      == ["OK waiting 1", "OK waiting 1"]
    expect ask_all("ann", ["SAIL aurora", amend, "AMEND aurora 2h 100.01 49.99"])
      == ["OK sailed", "ERR already_sailed", "ERR already_sailed"]
    expect_ending("aurora", ["laytime 0", "allowed 7200", "remaining 7200"])
  })
}

test "an amendment after cargo is done can turn despatch into demurrage" with scenarios {
  with_server(() => {
    expect ask_now("office", "RELEASE north") == "OK free"
    tender_with_charter("aurora", "90s")
    _ = ask_now("ann", "ARRIVE aurora\nMOOR aurora")
    wait(86s)
    expect ask_now("ann", "STOP aurora rain") == "OK moored north stopped rain"
    wait(3s)
    expect ask_now("ann", "DONE aurora") == "OK moored north done"
    expect_ending("aurora", ["laytime 86", "allowed 90", "despatch 4 2.00"])

    expect ask_now("ann", "AMEND aurora 84s 86400 43200") == "OK moored north done"
    expect_ending("aurora", [
      "laytime 89",
      "allowed 84",
      "expired 2027-03-01T09:01:24Z",
      "demurrage 5 5.00",
    ])
  })
}

test "the clock's and the disk's refusals of an amendment come last" with scenarios {
  with_server(() => {
    tender_with_charter("aurora", "1h")
    expect ask("ann", "ARRIVE boreas") == "OK arrived"
    is_disk_full = each(false, true)
    if is_disk_full { set_disk_fault(:full) } else { move_clock(day) }
    expect ask_all("ann", ["AMEND boreas 2h 1 1", "AMEND aurora 1h 86400 43200"])
      == ["ERR no_charter", "ERR unchanged"]
    expect ask("ann", "AMEND aurora 2h 1 1")
      == if is_disk_full { "ERR try_later" } else { "ERR clock_in_doubt" }
    expect_ending("aurora", ["allowed 3600", "remaining 3600"])
  })
}

test "an amendment is made once, even if several connections send it together" with scenarios {
  with_server(() => {
    tender_with_charter("aurora", "1h")
    sign_in("ann-2", "ann")
    callers = ["ann", "ann-2", "bob"]
    replies = simulate(only: [], () => tasks.map(callers, who => ask(who, "AMEND aurora 2h 1 1")))
    expect replies.sorted() == ["ERR not_yours", "ERR unchanged", "OK expected"]
  })
}

test "whatever fails, a ship keeps the last figures that were confirmed" with scenarios {
  with_server(() => {
    tender_with_charter("aurora", "1h")
    expect ask("ann", "AMEND aurora 2h 1 1") == "OK expected"
    reply = simulate(() => ask("ann", "AMEND aurora 3h 1 1"))

    restart(:power_failure)
    statement = ask("ann", "STATEMENT aurora")
    was_made = statement.contains("\nallowed 10800\n")
    expect was_made or statement.contains("\nallowed 7200\n")
    expect_outcome(reply, was_made)
  })
}

// Aurora is allowed a minute, and it rains for the last 30 of the 100 seconds that then pass.
fn run_up_demurrage() {
  tender_with_charter("aurora", "1m")
  wait(70s)
  expect ask_now("ann", "STOP aurora rain") == "OK expected stopped rain"
  wait(30s)
}

test "no amendment takes back laytime or demurrage that a statement has shown" with scenarios {
  with_server(() => {
    run_up_demurrage()
    shown = ask_now(each("ann", "office"), "STATEMENT aurora")
    expect shown.ends_with("\ndemurrage 40 40.00")
    if each(false, true) { restart_after(:power_failure, 0s) }

    // The last of these would cost more, but for fewer seconds.
    lesser = ["1h 86400 43200", "61s 86400 43200", "1m 86000 43200", "59s 0 0", "61s 9999999 0"]
    for figures in lesser {
      expect ask_now("ann", "AMEND aurora {figures}") == "ERR already_charged"
    }

    expect ask_now("ann", "STATEMENT aurora") == shown
    wait(30m)
    expect ask_now("ann", "AMEND aurora 61s 86400 43200") == "ERR already_charged"
  })
}

test "a ship on demurrage can be amended to any figures that charge as much" with scenarios {
  (figures, demurrage) = each(
    ("1m 86400 0", "40 40.00"),
    ("1m 86399.99 43200", "40 40.00"),
    ("1m 172800 43200", "40 80.00"),
    ("20s 43200 43200", "80 40.00"),
  )
  with_server(() => {
    run_up_demurrage()
    expect_ending("aurora", ["demurrage 40 40.00"])
    expect ask_now("ann", "AMEND aurora {figures}") == "OK expected stopped rain"
    expect_ending("aurora", ["demurrage {demurrage}"])
  })
}

test "demurrage that no statement has shown can be amended away" with scenarios {
  with_server(() => {
    run_up_demurrage()
    expect ask_now("bob", "STATEMENT aurora") == "ERR not_yours"
    expect ask_now("bob", "NOTICE boreas port 0s\nSTATEMENT boreas").ends_with("laytime 0")
    expect ask_now("ann", "AMEND aurora 1h 86400 43200") == "OK expected stopped rain"
    expect_ending("aurora", ["laytime 70", "allowed 3600", "remaining 3530"])

    // So can a slip, if it's caught before the next statement.
    expect ask_now("ann", "AMEND aurora 2s 86400 43200\nAMEND aurora 2h 86400 43200")
      == "OK expected stopped rain\nOK expected stopped rain"
    restart_after(:crash, 0s)
    expect_ending("aurora", ["laytime 70", "allowed 7200", "remaining 7130"])
  })
}

test "a restart doesn't lock an estimate whose statement nobody has seen" with scenarios {
  with_server(() => {
    run_up_demurrage()
    expect ask_now("bob", "ARRIVE boreas") == "OK arrived"
    restart_after(each(Outage.all), 0s)
    expect ask_now("ann", "AMEND aurora 1h 86400 43200") == "OK expected stopped rain"
    expect_ending("aurora", ["laytime 70", "allowed 3600", "remaining 3530"])
  })
}

test "a statement counts as shown even if its time can't be saved" with scenarios {
  with_server(() => {
    run_up_demurrage()
    expect ask_now("bob", "ARRIVE boreas") == "OK arrived"
    is_disk_full = each(false, true)

    // A full disk only lets a statement show demurrage that it holds already.
    if is_disk_full { expect_ending("aurora", ["demurrage 40 40.00"]) }
    wait(10s)
    if is_disk_full { set_disk_fault(:full) } else { move_clock(day) }
    expect_ending("aurora", ["demurrage 40 40.00"])

    // That refusal comes ahead of the disk's and the clock's, and after the rest.
    amend = "AMEND aurora 1h 86400 43200"
    expect ["office", "bob", "ann"].map(who => ask_now(who, amend))
      == ["ERR agents_only", "ERR not_yours", "ERR already_charged"]
    expect ask_now("ann", "AMEND aurora 1m 86400 43200") == "ERR unchanged"

    if is_disk_full { set_disk_fault(:ok) } else { move_clock(-day) }
    restart_after(:crash, 0s)
    expect ask_all("ann", [amend, "SAIL aurora", amend])
      == ["ERR already_charged", "OK sailed", "ERR already_sailed"]
  })
}

test "demurrage that the disk won't take isn't shown, and locks nothing" with scenarios {
  with_server(() => {
    run_up_demurrage()
    expect ask_now("bob", "ARRIVE boreas") == "OK arrived"
    set_disk_fault(:full)
    expect ask_now("ann", "STATEMENT aurora") == "ERR try_later"
    expect_ending("boreas", ["laytime 0"])
    set_disk_fault(:ok)
    if each(false, true) { restart_after(:crash, 0s) }
    expect ask_now("ann", "AMEND aurora 1h 86400 43200") == "OK expected stopped rain"
  })
}

test "whatever fails, a restart finds an estimate locked just if its demurrage was shown"
    with scenarios {
  with_server(() => {
    run_up_demurrage()
    expect ask_now("bob", "ARRIVE boreas") == "OK arrived"
    wait(10s)
    reply = simulate(() => ask("ann", "STATEMENT aurora"))

    restart_after(each(Outage.crash, Outage.power_failure), 0s)
    amended = ask("ann", "AMEND aurora 1h 86400 43200")
    expect amended is "ERR already_charged" | "OK expected stopped rain"
    expect_outcome(reply, was_made: amended == "ERR already_charged")
  })
}

// The logs of a build that didn't record whose statements were shown. They end at 09:01:50, when
// aurora was shown 50 seconds of demurrage. Ann's boreas has been allowed a minute from 09:01:40.
const older_logs: List<(Text, Text)> = [
  (
    "data/harbour.0",
    "CjIxODQyMTM0OTYgMSAKCjEzNzI2ODQ1MjAgMTUgg61CIHOSlBuQM4VrwlAtRmF1cm9yYcLRPcCp4gDBQb5DYW5u"
      + "CgozNDAzMTgyMDMyIDY3IIOtQiBzkpQbkDOFa8JQLUZhdXJvcmHBfVmDuk3UqofDGgDrQRoA1oMYPMFBvkNhbm4K"
      + "CjI4Mzk3MDMyNTggMTMyIIOtQiBzkpQb1jOFa8JQLUZhdXJvcmHBGZBEcmFpbsFBvkNhbm4KCjczMjcwNzY5NiAx"
      + "ODYgg61CIHOSlBv0M4VrwlAtRmJvcmVhc8LRPcCp4gDBQb5DYW5uCgo4NjU2MDA5MTIgMjM4IIOtQiBzkpQb9DOF"
      + "a8JQLUZib3JlYXPBfVmDuk3UqofDGgDrQRoA1oMYPMFBvkNhbm4KCjEwNDMzOTY4NTUgPTMwMwoA",
  ),
  ("data/clock.0", "CjIxODQyMTM0OTYgMSAKCjIwNjU1NTExMTMgMTUgga1CG/4zhWsKCjM0Njc5MDQyOTAgPTM5CgAA"),
]

test "an older build's demurrage stays locked, and whatever fails, no more is assumed later"
    with scenarios {
  with_server(() => {
    restart(:shutdown, () => {
      for (file, contents) in older_logs {
        scenarios.write_file(file, codec.from_base64(contents) else panic("it's in base64"))
      }

      restart_at = time.parse("2027-03-01T09:10:00Z") else panic("that's a time")
      move_clock(restart_at - Clock.now())
    })

    expect ask("ann", "AMEND aurora 61s 86400 43200") == "ERR already_charged"

    // Each of these saves a time by which boreas is on demurrage too.
    line = each("ARRIVE castor", "STATEMENT aurora")
    _ = simulate(() => ask("ann", line))
    restart_after(:power_failure, 0s)
    expect ask_all("ann", ["AMEND aurora 61s 86400 43200", "AMEND boreas 1h 86400 43200"])
      == ["ERR already_charged", "OK expected"]
  })
}

test "if an amendment races with a statement, any demurrage that's shown stands" with scenarios {
  with_server(() => {
    run_up_demurrage()
    calls = [("ann", "AMEND aurora 1h 86400 43200"), ("office", "STATEMENT aurora")]
    replies = simulate(only: [], () => tasks.map(calls, ((who, line)) => ask(who, line)))
    was_shown = replies[1].contains("\ndemurrage ")
    expect replies[0] == if was_shown { "ERR already_charged" } else { "OK expected stopped rain" }
    expect ask("ann", "STATEMENT aurora").contains("\ndemurrage ") == was_shown
  })
}
