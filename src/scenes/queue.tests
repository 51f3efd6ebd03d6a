// Whose a ship is, where it stands in the queue, and which berth it gets.
import tasks
import server/scenarios { wait }
import ../main { ask, ask_all, join_queue, sign_in, with_server }

// ## Ships

test "a ship arrives once, even if several connections report it together" with scenarios {
  with_server(() => {
    for i in 0..3 { sign_in("line-{i}", "ann") }
    replies = simulate(only: [], () => tasks.map_index(3, i => ask("line-{i}", "ARRIVE aurora")))
    expect replies.sorted() == ["ERR already_arrived", "ERR already_arrived", "OK arrived"]
  })
}

test "a ship is its agent's, and the office can see it" with scenarios {
  with_server(() => {
    expect ask("office", "ARRIVE aurora") == "ERR agents_only"
    expect ask("office", "NOTICE aurora port 6h") == "ERR agents_only"
    expect ask("ann", "ARRIVE aurora") == "OK arrived"
    expect ask("office", "STATUS AURORA") == "OK arrived"
    expect ask("bob", "NOTICE aurora port 6h") == "ERR not_yours"
    for command in ["ARRIVE", "MOOR", "RESUME", "DONE", "SAIL", "STATUS", "STATEMENT", "WAIT"] {
      expect ask("bob", "{command} aurora") == "ERR not_yours"
    }
  })
}

test "no reply to an agent depends on another's charter, or on how its ship stands" with scenarios {
  with_server(() => {
    secret = each("berth 0s", "port 1m", "wibon 6h")
    expect ask("ann", "NOTICE aurora {secret}") == "OK expected"
    wait(100s)
    expect ask("office", "RELEASE north") == "OK free"
    reports = ["ARRIVE aurora", "MOOR aurora", "SAIL aurora"]
    for line in reports[..each(0..=3)] { expect ask("ann", line).starts_with("OK") }

    about_aurora =
      reports[..] + ["NOTICE aurora port 0s", "STATUS aurora", "STATEMENT aurora", "WAIT aurora"]
    expect ask_all("bob", about_aurora) == List.filled(7, Text("ERR not_yours"))
    about_berths = ["QUEUE", "BERTHS", "RELEASE north", "RELEASE east", "CLOSE north"]
    expect ask_all("bob", about_berths) == List.filled(5, Text("ERR office_only"))
  })
}

// ## The queue

test "a ship waits once it has tendered and arrived, and its notice sets its place" with scenarios {
  with_server(() => {
    expect ask("bob", "ARRIVE boreas") == "OK arrived"
    expect ask("ann", "NOTICE aurora port 6h") == "OK expected"
    wait(1s)
    expect ask("bob", "NOTICE boreas berth 0h") == "OK waiting 1"
    expect ask("ann", "NOTICE aurora wibon 0h") == "ERR already_tendered"
    expect ask("ann", "ARRIVE aurora") == "OK waiting 1"
    expect ask("bob", "STATUS boreas") == "OK waiting 2"
  })
}

test "notices of the same second go in order of arrival" with scenarios {
  with_server(() => {
    lines = ["NOTICE aurora port 6h", "NOTICE boreas port 6h", "ARRIVE boreas", "ARRIVE aurora"]
    expect ask_all("ann", lines) == ["OK expected", "OK expected", "OK waiting 1", "OK waiting 2"]
  })
}

// ## Berths

test "a berth passes from ship to ship, each time that the office releases it" with scenarios {
  with_server(() => {
    join_queue("ann", "aurora")
    join_queue("bob", "boreas")
    expect ask("ann", "MOOR aurora") == "ERR no_berth"
    expect ask("ann", "RELEASE north") == "ERR office_only"
    expect ask("office", "RELEASE nroth") == "ERR unknown_berth"
    expect ask("office", "RELEASE north") == "OK held aurora"
    expect ask("ann", "STATUS aurora") == "OK shifting north"
    expect ask("ann", "MOOR aurora") == "OK moored north"
    expect ask("ann", "MOOR aurora") == "ERR already_moored"
    expect ask("office", "RELEASE north") == "ERR occupied"

    expect ask("office", "SAIL aurora") == "OK sailed"
    expect ask("ann", "NOTICE aurora port 6h") == "ERR already_sailed"
    expect ask("bob", "STATUS boreas") == "OK waiting 1"
    expect ask("office", "RELEASE north") == "OK held boreas"
  })
}

test "a free berth goes to the next ship that waits, unless it's closed first" with scenarios {
  with_server(() => {
    expect ask("ann", "NOTICE aurora wibon 6h") == "OK expected"
    expect ask_all("office", ["RELEASE south", "RELEASE north", "RELEASE north"])
      == ["OK free", "OK free", "ERR already_free"]
    expect ask("ann", "ARRIVE aurora") == "OK shifting south"
    expect ask("ann", "CLOSE north") == "ERR office_only"
    expect ask_all("office", ["CLOSE south", "CLOSE north"]) == ["ERR not_free", "OK closed"]
    join_queue("bob", "boreas")
  })
}

test "releases at the same time give each berth to one ship, in order" with scenarios {
  with_server(() => {
    for ship in ["aurora", "boreas", "castor"] { join_queue("ann", ship) }
    for i in 0..4 { sign_in("clerk-{i}", "office") }
    berths = ["north", "south", "north", "south"]
    replies = simulate(only: [], () => {
      tasks.map_index(4, i => ask("clerk-{i}", "RELEASE {berths[i]}"))
    })

    expect replies.sorted() == ["ERR occupied", "ERR occupied", "OK held aurora", "OK held boreas"]
    expect ask("ann", "STATUS castor") == "OK waiting 1"
  })
}

test "the office alone can list the queue and the berths" with scenarios {
  with_server(() => {
    expect ask("office", "QUEUE") == "OK 0"
    join_queue("ann", "aurora")
    expect ask("bob", "NOTICE castor port 6h") == "OK expected"
    wait(10s)
    join_queue("ann", "boreas")
    expect ask("bob", "ARRIVE castor") == "OK waiting 2"
    expect ask("office", "RELEASE south") == "OK held aurora"
    expect ask("office", "BERTHS") == "OK 2\nnorth closed\nsouth held aurora"
    expect ask("office", "QUEUE") == """
      OK 2
      castor 2027-03-01T09:00:00Z 2027-03-01T09:00:11Z bob
      boreas 2027-03-01T09:00:10Z 2027-03-01T09:00:10Z ann
      """
    expect ask_all("ann", ["QUEUE", "BERTHS"]) == ["ERR office_only", "ERR office_only"]
  })
}
