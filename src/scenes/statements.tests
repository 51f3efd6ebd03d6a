// What a statement shows of a ship's stages, cargo, charter and stoppages.
import tasks
import server/scenarios { day, move_clock, set_disk_fault, wait }
import ../main {
  ask, ask_all, ask_now, expect_ending, expect_outcome, join_queue, laytime_of, restart,
  stop_and_resume, tender_with_charter, with_server,
}

// ## Statements

test "a statement lists each stage, and what counted in it" with scenarios {
  with_server(() => {
    expect ask("ann", "NOTICE aurora wibon 1m") == "OK expected"
    wait(100s)
    expect ask("ann", "ARRIVE aurora") == "OK waiting 1"
    wait(200s)
    expect ask("office", "RELEASE north") == "OK held aurora"
    wait(30s)
    expect ask("ann", "MOOR aurora") == "OK moored north"
    wait(400s)
    expect ask("ann", "SAIL aurora") == "OK sailed"
    wait(50s)
    expect ask("ann", "STATEMENT aurora") == """
      OK 7
      as_of 2027-03-01T09:13:00Z
      notice wibon 2027-03-01T09:00:00Z 2027-03-01T09:01:00Z
      outside 2027-03-01T09:00:00Z 2027-03-01T09:01:40Z 100 40
      anchorage 2027-03-01T09:01:40Z 2027-03-01T09:05:00Z 200 200
      shifting 2027-03-01T09:05:00Z 2027-03-01T09:05:30Z 30 0
      alongside 2027-03-01T09:05:30Z 2027-03-01T09:12:10Z 400 400
      laytime 640
      """
  })
}

test "a ship has a statement before it tenders" with scenarios {
  with_server(() => {
    expect ask("ann", "ARRIVE aurora") == "OK arrived"
    expect ask("ann", "STATEMENT aurora") == "OK 2\nas_of 2027-03-01T09:00:00Z\nlaytime 0"
  })
}

// ## Cargo

test "nothing counts once cargo is done, and the ship keeps its berth" with scenarios {
  with_server(() => {
    expect ask_now("ann", "DONE aurora") == "ERR unknown_ship"
    expect ask_now("office", "RELEASE north") == "OK free"
    expect ask_all("ann", ["NOTICE aurora berth 0s", "ARRIVE aurora", "DONE aurora", "MOOR aurora"])
      == ["OK expected", "OK shifting north", "ERR not_moored", "OK moored north"]
    wait(100s)
    expect ask_now(each("ann", "office"), "DONE aurora") == "OK moored north done"
    expect ask_now("ann", "DONE aurora") == "ERR already_done"
    expect ask_now("office", "RELEASE north") == "ERR occupied"
    wait(20s)
    expect ask_all("ann", ["SAIL aurora", "DONE aurora"]) == ["OK sailed", "ERR already_sailed"]
    expect ask("ann", "STATEMENT aurora") == """
      OK 5
      as_of 2027-03-01T09:02:00Z
      notice berth 2027-03-01T09:00:00Z 2027-03-01T09:00:00Z
      alongside 2027-03-01T09:00:00Z 2027-03-01T09:02:00Z 120 100
      done 2027-03-01T09:01:40Z
      laytime 100
      """
  })
}

// ## Charters

test "a ship has one charter, from its agent, between its notice and its sailing" with scenarios {
  with_server(() => {
    charter = "CHARTER aurora 1h 100 50"
    expect ask("office", charter) == "ERR agents_only"
    expect ask_all("ann", [charter, "ARRIVE aurora", charter])
      == ["ERR unknown_ship", "OK arrived", "ERR no_notice"]
    expect ask("bob", charter) == "ERR not_yours"
    expect ask_all("ann", ["NOTICE aurora berth 0s", charter, "CHARTER aurora 2h 1 1"])
      == ["OK waiting 1", "OK waiting 1", "ERR already_chartered"]
    expect ask_all("ann", ["SAIL aurora", charter]) == ["OK sailed", "ERR already_sailed"]
    expect_ending("aurora", ["laytime 0", "allowed 3600", "remaining 3600"])
  })
}

test "the balance turns at the allowance, and only finished cargo earns despatch" with scenarios {
  expired = "expired 2027-03-01T09:01:40Z"
  (seconds, report, ending) = each(
    (99, "DONE", "despatch 1 0.50"),
    (99, "SAIL", "remaining 1"),
    (100, "DONE", "{expired}\ndespatch 0 0.00"),
    (100, "SAIL", "{expired}\nremaining 0"),
    (101, each("DONE", "SAIL"), "{expired}\ndemurrage 1 1.00"),
  )
  with_server(() => {
    expect ask_now("office", "RELEASE north") == "OK free"
    _ = ask_now("ann", "NOTICE aurora berth 0s\nARRIVE aurora\nMOOR aurora")
    wait(1s * seconds)
    expect ask_now("ann", "CHARTER aurora 100s 86400 43200") == "OK moored north"
    expect ask_now("ann", "{report} aurora").starts_with("OK")
    wait(10s)
    expect_ending("aurora", "laytime {seconds}\nallowed 100\n{ending}".lines())
  })
}

test "an allowance that's reached as shifting begins expires then, and not at the mooring"
    with scenarios {
  with_server(() => {
    _ = ask_now("ann", "NOTICE aurora port 0s\nARRIVE aurora\nCHARTER aurora 1m 86400 0")
    wait(1m)
    expect ask_now("office", "RELEASE north") == "OK held aurora"
    wait(1m)
    expect ask_now("ann", "MOOR aurora") == "OK moored north"
    wait(5s)
    expect_ending("aurora", ["expired 2027-03-01T09:01:00Z", "demurrage 5 5.00"])
  })
}

// ## Stoppages

test "a stoppage that's still going runs to the statement's time, and holds laytime short"
    with scenarios {
  with_server(() => {
    tender_with_charter("aurora", "1m")
    wait(59s)
    expect ask_now("ann", "STOP aurora rain") == "OK expected stopped rain"
    wait(61s)
    expect_ending("aurora", [
      "stoppage 2027-03-01T09:00:59Z 2027-03-01T09:02:00Z 61 61 rain",
      "laytime 59",
      "allowed 60",
      "remaining 1",
    ])

    expect ask_now("office", "RESUME aurora") == "OK expected"
    wait(10s)
    expect_ending("aurora", ["expired 2027-03-01T09:02:01Z", "demurrage 9 9.00"])
  })
}

test "a ship is stopped once, even if several connections report it together" with scenarios {
  with_server(() => {
    tender_with_charter("aurora", "1h")
    callers = ["ann", "office", "bob"]
    replies = simulate(only: [], () => tasks.map(callers, who => ask(who, "STOP aurora rain")))
    expect replies.sorted() == ["ERR already_stopped", "ERR not_yours", "OK expected stopped rain"]
  })
}

test "a ship may have 500 stoppages, and that refusal comes last but for the clock's"
    with scenarios {
  with_server(() => {
    expect ask_now("office", "RELEASE north") == "OK free"
    tender_with_charter("aurora", "1h")
    _ = ask_now("ann", "ARRIVE aurora\nMOOR aurora")
    stop_and_resume("aurora", 499)
    stop_line = "STOP aurora fog"
    expect ask_all("office", [stop_line, stop_line, "RESUME aurora", stop_line]) == [
      "OK moored north stopped fog",
      "ERR already_stopped",
      "OK moored north",
      "ERR too_many_stoppages",
    ]
    expect ask("bob", stop_line) == "ERR not_yours"

    move_clock(day)
    expect ask("ann", stop_line) == "ERR too_many_stoppages"
    move_clock(-day)
    expect ask_all("ann", ["DONE aurora", stop_line, "SAIL aurora", stop_line])
      == ["OK moored north done", "ERR already_done", "OK sailed", "ERR already_sailed"]
  })
}

test "a statement lists 500 stoppages with the longest reasons" with scenarios {
  with_server(() => {
    tender_with_charter("aurora", "1h")
    reason = "r".repeat(64)
    for _ in 0..500 {
      expect ask_now("ann", "RESUME aurora\nSTOP aurora {reason}").ends_with(reason)
      move_clock(2s)
    }

    lines = ask("ann", "STATEMENT aurora").lines()
    expect lines.count(line => line.starts_with("stoppage") and line.ends_with(reason)) == 500
    expect lines.last_items(3) == ["laytime 0", "allowed 3600", "remaining 3600"]
  })
}

test "no reply to an agent shows another's rates, stoppages or cargo" with scenarios {
  with_server(() => {
    expect ask("office", "RELEASE north") == "OK free"
    _ = ask("ann", "NOTICE aurora port 0s\nARRIVE aurora\nMOOR aurora")
    reports = [
      "CHARTER aurora 1h 100 50",
      "STOP aurora rain",
      "AMEND aurora 2h 200 100",
      "RESUME aurora",
      "DONE aurora",
      "SAIL aurora",
    ]
    for line in reports[..each(0..=6)] { expect ask("ann", line).starts_with("OK") }
    expect ask_all("bob", reports[..] + ["STATUS aurora", "STATEMENT aurora"])
      == List.filled(8, Text("ERR not_yours"))
  })
}

test "whatever fails, a confirmed report is kept, and the demurrage shown isn't taken back"
    with scenarios {
  with_server(() => {
    tender_with_charter("aurora", "1m")
    wait(100s)
    expect_ending("aurora", ["demurrage 40 40.00"])
    reply = simulate(() => ask("ann", "STOP aurora rain"))

    restart(:power_failure, () => move_clock(-1h))
    expect_outcome(reply, was_made: ask("ann", "STATUS aurora") == "OK expected stopped rain")
    statement = ask("ann", "STATEMENT aurora")
    seconds =
      statement.cut_text("\ndemurrage ").1?.cut(' ').0.to_int() else panic("there's no demurrage")
    expect seconds >= 40 and statement.ends_with(" {seconds}.00")
  })
}
