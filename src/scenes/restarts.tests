// What's kept through a restart, and what happens when the disk fails.
import tasks
import server/scenarios { move_clock, send_sigterm, set_disk_fault, wait }
import ../main {
  Outage, ask, ask_all, expect_outcome, heard, join_queue, laytime_in, laytime_of, reconnect,
  restart, with_server,
}

test "the queue, the berths and the statements survive a restart" with scenarios {
  with_server(() => {
    expect ask_all("ann", ["NOTICE aurora port 0s", "ARRIVE aurora"])[1] == "OK waiting 1"
    lines = ["NOTICE castor port 0s", "NOTICE boreas berth 0s", "ARRIVE boreas", "ARRIVE castor"]
    expect ask_all("bob", lines)[3] == "OK waiting 3"
    wait(100s)
    expect ask("office", "RELEASE north") == "OK held aurora"

    restart(each(Outage.all), () => wait(50s))
    expect ask("ann", "STATUS aurora") == "OK shifting north"
    expect ask("ann", "STATUS boreas") == "ERR not_yours"

    // Laytime ran on while the server was down. Each exchange takes 100 ms, which adds a second.
    expect ["aurora", "boreas", "castor"].map(ship => laytime_of(ship)) == [100, 0, 151]
    expect ask_all("office", ["RELEASE north", "RELEASE south"])
      == ["ERR occupied", "OK held boreas"]
  })
}

test "a restart with the clock set back doesn't take laytime back" with scenarios {
  with_server(() => {
    expect ask_all("ann", ["NOTICE aurora port 0s", "ARRIVE aurora"])[1] == "OK waiting 1"
    wait(100s)
    expect laytime_of("aurora") == 100

    restart(each(Outage.all), () => move_clock(-1h))

    // The release comes first, so that it would end the wait too early if it were backdated.
    expect ask("office", "RELEASE north") == "OK held aurora"
    expect laytime_of("aurora") == 100
    expect ask("ann", "MOOR aurora") == "OK moored north"

    // Once the machine's clock has caught up, laytime runs again.
    move_clock(1h + 50s)
    expect laytime_of("aurora") == 151
  })
}

test "a full disk holds a statement at the last time that was saved" with scenarios {
  with_server(() => {
    expect ask("ann", "NOTICE aurora wibon 0s") == "OK expected"
    wait(100s)
    expect laytime_of("aurora") == 100
    wait(20s)
    is_changed = each(false, true)
    if is_changed { expect ask("ann", "ARRIVE aurora") == "OK waiting 1" }

    wait(30s)
    set_disk_fault(:full)
    as_of = ask("ann", "STATEMENT aurora").lines()[1]
    expect as_of == "as_of 2027-03-01T09:{if is_changed { "02:00" } else { "01:40" }}Z"
    expect laytime_of("aurora") == if is_changed { 120 } else { 100 }
    set_disk_fault(:ok)
    expect laytime_of("aurora") == 150
  })
}

test "whatever fails, a later statement shows no less laytime" with scenarios {
  with_server(() => {
    expect ask("ann", "NOTICE aurora wibon 0s") == "OK expected"
    wait(100s)
    expect laytime_of("aurora") == 100
    wait(10s)
    reply = simulate(() => ask("ann", "STATEMENT aurora"))
    shown = if reply.starts_with("OK") { laytime_in(reply) } else { 100 }
    expect shown >= 100

    restart(:power_failure, () => move_clock(-1h))
    expect laytime_of("aurora") >= shown
  })
}

test "the server won't start without a berth that's still free" with scenarios {
  with_server(() => {
    expect ask("office", "RELEASE south") == "OK free"
    send_sigterm()
    result = scenarios.run_command("--listen 127.0.0.1:8090 --berths north")
    expect result.exit_code == 2
    expect result.stderr.contains("CLOSE it first")
  })
}

test "a full disk refuses changes, and reads go on" with scenarios {
  with_server(() => {
    join_queue("ann", "aurora")
    set_disk_fault(:full)
    expect ask("office", "RELEASE north") == "ERR try_later"
    expect ask("ann", "STATUS aurora") == "OK waiting 1"
    set_disk_fault(:ok)
    expect ask("office", "RELEASE north") == "OK held aurora"
  })
}

test "while a log is in doubt nothing is shown, and a wait goes on" with scenarios {
  with_server(() => {
    join_queue("ann", "aurora")
    expect ask("ann", "WAIT aurora") == ""
    wait(10s)
    set_disk_fault(:error)
    (line, reply) =
      each(("RELEASE north", "ERR down"), ("STATEMENT aurora", "OK 3\nas_of 2027-03-01T09:00:00Z"))
    expect ask("office", line).starts_with(reply)
    expect ask_all("office", ["STATUS aurora", "STATEMENT aurora", "QUEUE", "RELEASE south"])
      == List.filled(4, Text("ERR try_later"))
    expect heard("ann") == ""

    set_disk_fault(:ok)
    wait(40s)
    expect ask("office", "RELEASE north") == "OK held aurora"
    expect heard("ann") == "OK shifting north"
  })
}

test "whatever fails, what was confirmed is kept and what was refused isn't" with scenarios {
  with_server(() => {
    join_queue("ann", "aurora")
    expect ask("bob", "NOTICE boreas port 6h") == "OK expected"
    replies = simulate(() => {
      tasks.map(
        [("office", "RELEASE north"), ("bob", "ARRIVE boreas")],
        ((who, line)) => ask(who, line),
      )
    })

    // One more write, since a failed sync could have left the log unfit to add to.
    wait(40s)
    reconnect()
    expect ask("ann", "ARRIVE castor") == "OK arrived"
    statuses = ["STATUS aurora", "STATUS boreas", "STATUS castor"]
    shown = ask_all("office", statuses)
    expect_outcome(replies[0], was_made: shown[0] == "OK shifting north")
    expect_outcome(replies[1], was_made: shown[1] != "OK expected")

    restart(:power_failure)
    expect ask_all("office", statuses) == shown
  })
}
