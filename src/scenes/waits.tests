// Waiting for a ship's turn, and each way that a wait can end.
import net
import tasks
import server/scenarios { checkpoint, close, send_sigterm, wait }
import ../main { ask, ask_all, heard, join_queue, reconnect, restart, sign_in, with_server }

test "every connection that waits for a ship hears of its turn, and no other does" with scenarios {
  with_server(() => {
    join_queue("ann", "aurora")
    join_queue("bob", "boreas")
    sign_in("ann-2", "ann")
    sign_in("clerk", "office")
    expect ask("bob", "WAIT boreas") == ""
    for line in ["ann", "ann-2", "clerk"] { expect ask(line, "WAIT aurora") == "" }

    wait(3h, jumps: 10)
    expect ask("ann-2", "STATUS boreas") == ""  // It's answered after the wait.
    sign_in("clerk-2", "office")
    expect ask("clerk-2", "RELEASE north") == "OK held aurora"
    for line in ["ann", "clerk"] { expect heard(line) == "OK shifting north" }
    expect heard("ann-2") == "OK shifting north\nERR not_yours"
    expect heard("bob") == ""
    expect ask("clerk-2", "RELEASE south") == "OK held boreas"
    expect heard("bob") == "OK shifting south"
  })
}

test "a wait that ends early doesn't end the others for its ship" with scenarios {
  with_server(() => {
    join_queue("ann", "aurora")
    sign_in("ann-2", "ann")
    expect ask("ann", "WAIT aurora") == ""
    expect ask_all("office", ["WAIT aurora 0s", "WAIT aurora 0s"])
      == ["OK waiting 1", "OK waiting 1"]
    expect ask("ann-2", "WAIT aurora") == ""
    close("ann-2")
    wait(5s)
    expect heard("ann") == ""
    expect ask("office", "RELEASE north") == "OK held aurora"
    expect heard("ann") == "OK shifting north"
  })
}

test "a wait that races with the release still hears" with scenarios {
  with_server(() => {
    join_queue("ann", "aurora")
    sign_in("ann-2", "ann")
    calls = [("ann", "WAIT aurora"), ("office", "RELEASE north"), ("ann-2", "WAIT aurora")]
    replies = simulate(only: [], () => tasks.map(calls, ((who, line)) => ask(who, line)))
    expect replies == ["OK shifting north", "OK held aurora", "OK shifting north"]
  })
}

test "a wait ends when another connection's report settles it" with scenarios {
  with_server(() => {
    expect ask("office", "RELEASE north") == "OK free"
    expect ask("ann", "ARRIVE aurora\nWAIT aurora") == "OK arrived"
    sign_in("ann-2", "ann")
    (line, news) =
      each(("NOTICE aurora port 6h", "OK shifting north"), ("SAIL aurora", "OK sailed"))
    expect ask("ann-2", line) == news
    expect heard("ann") == news
    expect ask("ann", "WAIT aurora") == news
  })
}

test "a ship keeps its place when a wait times out or its connection drops" with scenarios {
  with_server(() => {
    join_queue("ann", "aurora")
    join_queue("bob", "boreas")
    expect ask("ann", "WAIT aurora 30s") == ""
    wait(28s)
    expect heard("ann") == ""
    wait(1s)
    expect heard("ann") == "OK waiting 1"

    expect ask("ann", "WAIT aurora") == ""
    close("ann")
    expect ask("office", "RELEASE north") == "OK held aurora"
    sign_in("ann", "ann")
    expect ask("ann", "WAIT aurora") == "OK shifting north"
  })
}

test "a shutdown answers a wait, which can be taken up after the restart" with scenarios {
  with_server(() => {
    join_queue("ann", "aurora")
    expect ask("ann", "WAIT aurora") == ""
    since = checkpoint()
    restart(:shutdown, () => {
      expect since.exit_codes() == [0]
      expect heard("ann") == "OK waiting 1"
    })

    expect ask("ann", "WAIT aurora") == ""
    expect ask("office", "RELEASE north") == "OK held aurora"
    expect heard("ann") == "OK shifting north"
  })
}

// A scene's named connections can't close just their sending side, so this is a plain socket.
fn open_script(who: Str, lines: Str) -> net.Conn {
  socket = net.connect("127.0.0.1", scenarios.port)
  socket.add("LOGIN token-for-tests-{who}\n{lines}".bytes)
  socket
}

// Returns all that the server sends after its reply to LOGIN, until it closes the connection.
fn read_to_end(socket: net.Conn) -> Text {
  var received = List<u8>()
  while tasks.limit_waits(10s, () => socket.next()) is some(more) { received.extend(more) }
  expect received.starts_with("OK agent\n")
  received.utf8_lossy().trim_prefix("OK agent\n")
}

// Sends the lines and closes the sending side, as `nc -N` does.
fn run_script(who: Str, lines: Str) -> Text {
  socket = open_script(who, lines)
  Net.shutdown(socket)
  read_to_end(socket)
}

test "a wait is told to keep its sending side open, unless its turn has come" with scenarios {
  with_server(() => {
    join_queue("ann", "aurora")
    expect ask("bob", "ARRIVE boreas") == "OK arrived"
    expect run_script("ann", "WAIT aurora 3s\n") == "ERR keep_open\n"
    expect ask("office", "RELEASE north") == "OK held aurora"

    expect run_script("bob", "WAIT boreas\nSAIL boreas\n") == "ERR keep_open\n"
    expect run_script("bob", "STATUS boreas\n") == "OK arrived\n"
    expect run_script("ann", "WAIT aurora\n") == "OK shifting north\n"
  })
}

table Ending     | reply: Str {
  berth          | "OK shifting north"
  sailing        | "OK sailed"
  timeout        | "OK waiting 1"
  shutdown       | "OK waiting 1"
  sending_closed | "ERR keep_open"
}

test "however a wait ends, and whatever is held behind it, its client hears why" with scenarios {
  ending = each(Ending.all)
  held = each(
    "",
    "STATUS aurora\n",
    "WAIT aurora\n",
    "STATUS aur",
    "DOCK aurora\n",
    "x".repeat(300),
    "STATUS aurora\n".repeat(4500),  // more than the server reads ahead, but it fits in a socket
  )
  pause = each(1s, 2h)  // The longer one is past both limits on a silent connection.
  with_server(() => {
    join_queue("ann", "aurora")
    socket = open_script("ann", "WAIT aurora 3h\n{held}")
    wait(pause, jumps: 2)
    reconnect()
    match ending {
      :berth => expect ask("office", "RELEASE north") == "OK held aurora"
      :sailing => expect ask("office", "SAIL aurora") == "OK sailed"
      :timeout => wait(3h - pause + 1s, jumps: 2)
      :shutdown => send_sigterm()
      :sending_closed => {}
    }

    Net.shutdown(socket)
    replies = read_to_end(socket).lines()
    expect replies.first() == ending.reply
    if ending is :sending_closed { expect replies.size == 1 }
    if held == "WAIT aurora\n" and ending is not :sending_closed { expect replies.size == 2 }
  })
}
