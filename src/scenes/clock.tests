// What the server does when the machine's clock is wrong.
import tasks
import server/scenarios { day, move_clock, set_disk_fault, wait }
import ../main {
  Outage, ask, ask_all, ask_now, clock_line, heard, join_queue, laytime_of, reconnect,
  restart_after, with_server,
}

// ## A clock that's set back

test "setting the clock back doesn't reorder the queue or take laytime back" with scenarios {
  with_server(() => {
    expect ask_all("ann", ["NOTICE aurora port 0s", "ARRIVE aurora"])[1] == "OK waiting 1"
    wait(100s)
    expect laytime_of("aurora") == 100
    move_clock(-1h)
    expect ask_all("bob", ["NOTICE boreas port 0s", "ARRIVE boreas"])[1] == "OK waiting 2"
    expect ask("office", "RELEASE north") == "OK held aurora"
    expect laytime_of("aurora") == 100
  })
}

test "while the clock is behind, an earlier notice still goes first" with scenarios {
  with_server(() => {
    expect ask("ann", "ARRIVE castor") == "OK arrived"
    move_clock(-1h)
    expect ask("ann", "NOTICE aurora port 6h") == "OK expected"
    wait(30m, jumps: 2)
    join_queue("bob", "boreas")
    expect ask("ann", "ARRIVE aurora") == "OK waiting 1"
    expect ask("office", "RELEASE north") == "OK held aurora"
  })
}

// ## A clock that leaps ahead

test "a clock that's ahead for a while leaves no trace unless it dates something" with scenarios {
  with_server(() => {
    expect ask("ann", "NOTICE aurora wibon 0s") == "OK expected"
    wait(100s)
    lead = each(4m, 24h)
    move_clock(lead)
    (who, line, reply) = each(
      ("ann", "STATUS aurora", "OK expected"),
      ("ann", "WAIT aurora 0s", "OK expected"),
      ("ann", "MOOR aurora", "ERR no_berth"),
      ("bob", "STATEMENT aurora", "ERR not_yours"),
      ("office", "QUEUE", "OK 0"),
    )
    expect ask(who, line) == reply
    move_clock(-lead)
    wait(10s)
    expect laytime_of("aurora") == 110
  })
}

test "a time that the disk refused doesn't date anything later" with scenarios {
  with_server(() => {
    expect ask("ann", "NOTICE aurora wibon 0s") == "OK expected"
    wait(100s)
    (lead, refusal) = each((4m, "ERR try_later"), (24h, "ERR clock_in_doubt"))
    move_clock(lead)
    set_disk_fault(:full, optional: lead == 24h)  // A clock in doubt never reaches the disk.
    (line, ending) = each(("ARRIVE aurora", refusal), ("STATEMENT aurora", "\nlaytime 0"))
    expect ask("ann", line).ends_with(ending)
    set_disk_fault(:ok)
    move_clock(-lead)
    wait(10s)
    expect laytime_of("aurora") == 110
  })
}

test "a clock may be five minutes ahead, and not a second more" with scenarios {
  with_server(() => {
    wait(each(0ms, 500ms))
    if each(false, true) { expect ask("ann", "ARRIVE aurora") == "OK arrived" }
    wait(each(0ms, 700ms, 20m), jumps: 2)
    move_clock(5m + 1s)
    expect ask("office", "RELEASE north") == "ERR clock_in_doubt"
    move_clock(-1s)
    expect ask("office", "RELEASE north") == "OK free"
  })
}

test "a right clock isn't doubted, however long the server has been idle" with scenarios {
  with_server(() => {
    expect ask("ann", "ARRIVE aurora") == "OK arrived"
    wait(day * 400, jumps: 4)
    reconnect()
    expect ask("ann", "SAIL aurora") == "OK sailed"
  })
}

test "a start trusts a clock for seven days after the last change or statement" with scenarios {
  with_server(() => {
    expect ask_now("ann", "ARRIVE aurora") == "OK arrived"
    wait(100s)
    expect ask_now("ann", each("NOTICE aurora port 0s", "STATEMENT aurora")).starts_with("OK")
    (downtime, reply) = each((day * 7, "OK sailed"), (day * 7 + 1s, "ERR clock_in_doubt"))
    restart_after(each(Outage.all), downtime)
    expect ask_now("ann", "SAIL aurora") == reply
  })
}

test "a start trusts any clock if nothing is saved" with scenarios {
  with_server(() => {
    restart_after(:shutdown, day * 3650)
    expect ask("ann", "ARRIVE aurora") == "OK arrived"
  })
}

test "in doubt, reads and waits go on" with scenarios {
  with_server(() => {
    join_queue("ann", "aurora")
    queue = ask("office", "QUEUE")
    move_clock(day)
    expect ask("ann", "WAIT aurora") == ""
    expect ask_all("office", ["RELEASE north", "RELEASE east", "WAIT aurora 0s"])
      == ["ERR clock_in_doubt", "ERR unknown_berth", "OK waiting 1"]
    expect ask("office", "QUEUE") == queue
    expect ask("office", "BERTHS") == "OK 2\nnorth closed\nsouth closed"
    expect laytime_of("aurora") == 0

    move_clock(-day)
    expect ask("office", "RELEASE north") == "OK held aurora"
    expect heard("ann") == "OK shifting north"
  })
}

test "the office's time has to be within five minutes of the machine's, either way" with scenarios {
  with_server(() => {
    move_clock(day)
    side = each(-1, 1)
    expect ask_now("office", clock_line(301 * side)) == "ERR wrong_time"
    expect ask_now("ann", clock_line(each(0, 301))) == "ERR office_only"
    expect ask_now("ann", "ARRIVE aurora") == "ERR clock_in_doubt"
    expect ask_now("office", clock_line(300 * side)) == "OK trusted"
    expect ask_now("ann", "ARRIVE aurora") == "OK arrived"
  })
}

test "a clock stays in doubt if the disk won't take its time" with scenarios {
  with_server(() => {
    expect ask("ann", "NOTICE aurora wibon 0s") == "OK expected"
    move_clock(day)
    set_disk_fault(each(scenarios.DiskFault.full, scenarios.DiskFault.error))
    expect ask("office", clock_line(0)) == "ERR try_later"
    set_disk_fault(:ok)
    wait(40s)
    expect ask("ann", "ARRIVE aurora") == "ERR clock_in_doubt"
    expect laytime_of("aurora") == 0
    expect ask("office", clock_line(0)) == "OK trusted"
    expect ask("ann", "ARRIVE aurora") == "OK waiting 1"
  })
}

test "a change that races with the office's word is either made or refused for the doubt"
    with scenarios {
  with_server(() => {
    expect ask("ann", "NOTICE aurora wibon 0s") == "OK expected"
    move_clock(day)
    calls = [("office", clock_line(0)), ("bob", Text("ARRIVE boreas"))]
    replies = simulate(only: [], () => tasks.map(calls, ((who, line)) => ask(who, line)))
    expect replies[0] == "OK trusted"
    status = ask("bob", "STATUS boreas")
    expect (replies[1], status) is ("OK arrived", "OK arrived")
      | ("ERR clock_in_doubt", "ERR unknown_ship")
  })
}
