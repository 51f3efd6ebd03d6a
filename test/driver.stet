// What the scripts share: starting the built server, and talking to it.
import exec
import net

pub fn start_server(port: net.Port, env: [exec.Variable]) -> exec.Child {
  program = Env.get("PROGRAM") else panic("PROGRAM isn't set")
  command = exec.any_program(program, ["--listen", "127.0.0.1:{port}", "--berths", "north"])
  start = exec.Start { output: :pipe, error: :inherit, env }
  :started(server) = exec.start(command, start) else panic("the server didn't start")
  if Exec.stream(server, :output)?.next() is none { panic("the server didn't start") }
  server
}

pub fn read_lines(client: net.Conn, count: Int) -> List<Text> {
  var received = List<u8>(), line_count = 0
  while line_count < count {
    more = client.next() else panic("the server closed the connection")
    line_count += more.count(byte => byte == '\n')
    received.extend(more)
  }

  received.utf8_lossy().lines().map(line => Text(line))
}

pub fn expect_reply(client: net.Conn, request: Str, expected: Str) {
  client.add("{request}\n".bytes)
  reply = read_lines(client, 1).join("\n")
  if reply != expected { panic("{request} got {reply}, and not {expected}") }
}

pub fn sign_in(port: net.Port, who: Str) -> net.Conn {
  client = net.connect("127.0.0.1", port)
  expect_reply(
    client,
    "LOGIN token-for-tests-{who}",
    if who == "office" { "OK office" } else { "OK agent" },
  )
  client
}

pub fn ship_name(number: Int) -> Text { "{number}".pad_start(64, 's') }
