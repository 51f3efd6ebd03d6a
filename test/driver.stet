// What the scripts share: starting the built server, and talking to it.
import exec
import net

// What the server is allowed. `memory` is in megabytes.
pub data Machine { memory: Int? = none, files: Int? = none, folder: Text = "data" }

// Each agent's name is its number, padded to this size. It signs in by that number.
pub data Agents { count: Int, name_size: Int = 1 }

pub fn launch_server(port: net.Port, machine: Machine, agents: Agents) -> exec.Child {
  program = Env.get("PROGRAM") else panic("PROGRAM isn't set")
  command = exec.any_program(program, [
    "--listen",
    "127.0.0.1:{port}",
    "--berths",
    "north,south",
    "--data",
    machine.folder,
  ])
  tokens = List.filled_by(agents.count, i => {
    "{"{i}".pad_start(agents.name_size, 'a')}:token-for-tests-{i}"
  })

  var start = exec.Start {
    output: :pipe,
    error: :inherit,
    env: [
      exec.Variable { name: "OFFICE_TOKENS", value: "olga:token-for-tests-office" },
      exec.Variable { name: "AGENT_TOKENS", value: tokens.join(",") },
    ],
  }

  if machine.memory is some(megabytes) {
    start.env.push(exec.Variable { name: "STET_MEMORY", value: "{megabytes}M" })
  }

  if machine.files is some(count) {
    start.limits.push(exec.ResourceLimit { resource: :files, soft: count, hard: count })
  }

  :started(server) = exec.start(command, start) else panic("the server didn't start")
  server
}

// Returns once it's listening.
pub fn start_server(port: net.Port, machine: Machine, agents: Agents) -> exec.Child {
  server = launch_server(port, machine, agents)
  if Exec.stream(server, :output)?.next() is none { panic("the server didn't start") }
  server
}

pub fn read_lines(client: net.Conn, count: Int) -> List<Text> {
  var received = List<u8>(), line_count = 0
  while line_count < count {
    more = client.next() else panic("the server closed the connection")
    line_count += more.count(byte => byte == '\n')
    received.extend(more)
  }

  received.utf8_lossy().lines().map(line => Text(line))
}

pub fn ask(client: net.Conn, request: Str) -> Text {
  client.add("{request}\n".bytes)
  read_lines(client, 1).join("\n")
}

pub fn expect_reply(client: net.Conn, request: Str, expected: Str) {
  reply = ask(client, request)
  if reply != expected { panic("{request} got {reply}, and not {expected}") }
}

// Returns the lines that follow `OK n`.
pub fn ask_for_listing(client: net.Conn, request: Str) -> List<Text> {
  client.add("{request}\n".bytes)
  var received = List<u8>(), line_count = 0
  loop {
    more = client.next() else panic("the server closed the connection")
    line_count += more.count(byte => byte == '\n')
    received.extend(more)
    if line_count == 0 { continue }
    heading = received.cut('\n').0.utf8_lossy()
    count = heading.strip_prefix("OK ")?.to_int() else panic("{request} got {heading}")
    if line_count > count {
      return received.utf8_lossy().lines()[1..].map(line => Text(line))
    }
  }
}

// Returns none if the server is busy.
pub fn try_sign_in(port: net.Port, who: Str) -> net.Conn? {
  client = net.connect("127.0.0.1", port)
  reply = ask(client, "LOGIN token-for-tests-{who}")
  if reply == "ERR busy" { return none }
  if reply != (if who == "office" { "OK office" } else { "OK agent" }) {
    panic("the LOGIN of {who} got {reply}")
  }

  client
}

pub fn sign_in(port: net.Port, who: Str) -> net.Conn {
  try_sign_in(port, who) else panic("the LOGIN of {who} got ERR busy")
}

// Opens connections that each send the lines, until one is refused.
pub fn crowd(port: net.Port, who: Str, lines: Str) -> List<net.Conn> {
  var clients = List<net.Conn>()
  while try_sign_in(port, who) is some(client) {
    client.add(lines.bytes)
    clients.push(client)
  }

  clients
}

pub fn ship_name(number: Int) -> Text { "{number}".pad_start(64, 's') }
