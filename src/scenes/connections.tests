// Signing in, and how a connection ends.
import server/scenarios { checkpoint, send_sigterm, start, wait, write_bytes }
import ../main { ask, is_closed, with_server }

test "nothing is done before a valid token" with scenarios {
  with_server(() => {
    (line, refusal) = each(
      ("ARRIVE aurora", "ERR login_first\n"),
      ("LOGIN token-for-tests-eve", "ERR bad_token\n"),
      ("LOGIN ", "ERR bad_token\n"),
    )
    reply = write_bytes("eve", "{line}\nARRIVE aurora\n", 1s)
    expect reply.bytes() == refusal.bytes
    expect reply.is_closed()
    expect ask("office", "STATUS aurora") == "ERR unknown_ship"
  })
}

test "a token can't be both an agent's and the office's" with scenarios {
  with_server(() => {
    send_sigterm()
    since = checkpoint()
    start(["AGENT_TOKENS=ann:token-for-tests-office"])
    expect since.exit_codes() == [2]
  })
}

test "a line that isn't a command closes the connection" with scenarios {
  with_server(() => {
    reply = write_bytes("ann", "{each("DOCK aurora", "x".repeat(300))}\nARRIVE aurora\n", 1s)
    expect reply.bytes() == "ERR bad_request\n"
    expect reply.is_closed()
  })
}

test "a shutdown doesn't wait for an idle client" with scenarios {
  with_server(() => {
    expect ask("ann", "ARRIVE aurora") == "OK arrived"
    since = checkpoint()
    send_sigterm()
    expect since.exit_codes() == [0]
    expect checkpoint().at - since.at < 1000
  })
}

test "a silent connection is closed after a minute, or an hour once it has signed in"
    with scenarios {
  with_server(() => {
    expect not is_closed("eve")
    wait(58s)
    expect not is_closed("eve")
    wait(3s)
    expect is_closed("eve")
    wait(58m, jumps: 10)
    expect not is_closed("ann")
    wait(2m)
    expect is_closed("ann")
  })
}
