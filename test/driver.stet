// What the scripts share: starting the built server, and talking to it.
import exec
import net
import settings

// How the server is started. Agents are numbered from 0, and sign in by their numbers.
pub data Setup {
  agent_count: Int,
  agent_name_size: Int = 1,  // An agent's name is its number, padded to this.
  memory: Int? = none,       // in megabytes
  files: Int? = none,
  folder: Text = "data",
}

fn port() -> net.Port { settings.port("PORT") else panic("PORT isn't set") }

pub fn Setup.launch(self) -> exec.Child {
  program = Env.get("PROGRAM") else panic("PROGRAM isn't set")
  command = exec.any_program(program, [
    "--listen",
    "127.0.0.1:{port()}",
    "--berths",
    "north,south",
    "--data",
    @folder,
  ])
  tokens = List.filled_by(@agent_count, i => {
    "{"{i}".pad_start(@agent_name_size, 'a')}:token-for-tests-{i}"
  })

  var start = exec.Start {
    output: :pipe,
    error: :inherit,
    env: [
      exec.Variable { name: "OFFICE_TOKENS", value: "olga:token-for-tests-office" },
      exec.Variable { name: "AGENT_TOKENS", value: tokens.join(",") },
    ],
  }

  if @memory is some(megabytes) {
    start.env.push(exec.Variable { name: "STET_MEMORY", value: "{megabytes}M" })
  }

  if @files is some(count) {
    start.limits.push(exec.ResourceLimit { resource: :files, soft: count, hard: count })
  }

  :started(server) = exec.start(command, start) else panic("the server didn't start")
  server
}

// Returns once it's listening.
pub fn Setup.start(self) -> exec.Child {
  server = @launch()
  if Exec.stream(server, :output)?.next() is none { panic("the server didn't start") }
  server
}

pub fn kill(take server: exec.Child) { _ = exec.stop(server, :kill, 10s) }

// Reads until `received` has that many lines.
fn receive(client: net.Conn, count: Int, edit received: List<u8>) {
  var line_count = received.count(byte => byte == '\n')
  while line_count < count {
    more = client.next() else panic("the server closed the connection")
    line_count += more.count(byte => byte == '\n')
    received.extend(more)
  }
}

fn lines_of(received: [u8]) -> List<Text> { received.utf8_lossy().lines().map(line => Text(line)) }

pub fn read_lines(client: net.Conn, count: Int) -> List<Text> {
  var received = List<u8>()
  receive(client, count, edit received)
  lines_of(received)
}

pub fn ask(client: net.Conn, request: Str) -> Text {
  client.add("{request}\n".bytes)
  read_lines(client, 1).join("\n")
}

pub fn expect_reply(client: net.Conn, request: Str, expected: Str) {
  reply = ask(client, request)
  if reply != expected { panic("{request} got {reply}, and not {expected}") }
}

// Returns the lines that follow `OK n`.
pub fn ask_for_listing(client: net.Conn, request: Str) -> List<Text> {
  client.add("{request}\n".bytes)
  var received = List<u8>()
  receive(client, 1, edit received)
  heading = received.cut('\n').0.utf8_lossy()
  count = heading.strip_prefix("OK ")?.to_int() else panic("{request} got {heading}")
  receive(client, 1 + count, edit received)
  lines_of(received)[1..]
}

// Returns none if the server is busy.
pub fn try_sign_in(who: Str) -> net.Conn? {
  client = net.connect("127.0.0.1", port())
  reply = ask(client, "LOGIN token-for-tests-{who}")
  if reply == "ERR busy" { return none }
  if reply != (if who == "office" { "OK office" } else { "OK agent" }) {
    panic("the LOGIN of {who} got {reply}")
  }

  client
}

pub fn sign_in(who: Str) -> net.Conn {
  try_sign_in(who) else panic("the LOGIN of {who} got ERR busy")
}

// Opens connections that each send the lines, until one is refused.
pub fn crowd(who: Str, lines: Str) -> List<net.Conn> {
  var clients = List<net.Conn>()
  while try_sign_in(who) is some(client) {
    client.add(lines.bytes)
    clients.push(client)
  }

  clients
}
