// Handles one connection: it reads each line, has the desk answer it, and sends the reply.
import net
import tasks
import server/listener { EndReason }
import server/mailbox
import server/slots
import ./access { Caller, Tokens }
import ./board
import ./desk { Inbox, Slip }
import ./memory { Shares }
import ./protocol { Request }
import ./replies { Reply }
import ./seats { Seat, Seats }

const max_line_size = 256
const max_buffered_output = 4096
const signed_in_idle_timeout = 1h

pub const options: listener.Options = listener.Options {
  read_timeout: 60s,
  shutdown_timeout: 4s,
  files_per_connection: 0,
  limits: tasks.Limits { cpu: :per_slice(10s), memory: 16 << 20 },
}

// As many as both the memory and the limit on open files allow.
pub fn max_connections(shares: Shares) -> Size {
  Size.of(min(shares.connections, options.effective_max_connections()))
    else panic("the listener has room for some")
}

pub fn handle_connection(edit connection: listener.Connection, tokens: Tokens, shares: Shares) {
  caller = identify(edit connection, tokens) else return
  _seat: Seat? = if caller is :agent(name) {
    some(Seats.admit(name) else return connection.send("ERR busy\n"))
  } else {
    none
  }

  connection.send(if caller is :office(_) { "OK office\n" } else { "OK agent\n" })
  connection.idle_timeout = signed_in_idle_timeout
  var buffered: Size = 0
  loop {
    connection.mark_idle()  // A shutdown doesn't wait for a connection that is between requests.
    line = connection.read_line(max_line_size).utf8_lossy()

    // A bad line closes the connection, since the client may be speaking some other protocol.
    request = protocol.parse(line) else return connection.send("ERR bad_request\n")
    if request is :wait(ship, timeout) {
      var reply = ask_desk(caller, request)
      if reply is :ok(_) {
        // A client that has only closed its sending side looks like one that has gone.
        board.wait_for_turn(edit connection, ship, timeout) catch :closed {
          return connection.send("ERR keep_open\n")
        }

        reply = ask_desk(caller, :status(ship))
      }

      send_reply(edit connection, reply, edit buffered)
    } else {
      in_turn(shares, caller, request, () => {
        send_reply(edit connection, ask_desk(caller, request), edit buffered)
      })
    }
  }
}

// A long reply holds its memory until the client has read it, so only a few are made at once. No
// agent can keep the office waiting, and no one agent can keep the others.
fn in_turn(shares: Shares, caller: Caller, request: Request, answer: fn() fails EndReason) {
  per_caller = shares.statements / 2
  match (caller, request) {
    (:office(_), :queue) => with_slot("queue", shares.queues, answer)
    (:office(_), :statement(_)) => with_slot("office", per_caller, answer)
    (:agent(name), :statement(_)) => with_slot("agent {name}", per_caller, () => {
      with_slot("agents", shares.statements, answer)
    })
    else => answer()
  }
}

fn with_slot(key: Str, count: Int, answer: fn() fails EndReason) {
  // Only a shutdown cancels the wait.
  if slots.run_when_free(key, () => count, forever, answer) is none { fail EndReason.draining }
}

// A long reply goes in pieces, so that it isn't copied whole.
fn send_reply(edit connection: listener.Connection, reply: Reply, edit buffered: Size) {
  if reply is :ok(text) and text.size > max_buffered_output {
    send(edit connection, "OK ", edit buffered)
    for piece in text.bytes.chunks(max_buffered_output) {
      send(edit connection, piece, edit buffered)
    }

    send(edit connection, "\n", edit buffered)
  } else {
    send(edit connection, reply.to_lines(), edit buffered)
  }
}

// The listener would buffer 64 KB for a client that has sent more requests. `buffered` counts the
// bytes since the last flush.
fn send(edit connection: listener.Connection, bytes: [u8], edit buffered: Size) {
  connection.send(bytes)
  if buffered + bytes.size < max_buffered_output {
    buffered += bytes.size
  } else {
    connection.flush()
    buffered = 0
  }
}

fn ask_desk(caller: Caller, request: Request) -> Frozen<Reply> {
  mailbox.call(Inbox, Slip { caller, request }) catch _ { Frozen.of(Reply.down) }
}

fn identify(edit connection: listener.Connection, tokens: Tokens) -> Caller? {
  connection.mark_idle()
  line = connection.read_line(max_line_size).utf8_lossy()
  token = protocol.parse_login(line) else {
    connection.send("ERR login_first\n")
    return none
  }

  match tokens.verify(connection.socket, token) {
    :valid(caller) => return caller
    :invalid => connection.send("ERR bad_token\n")
    :try_later => connection.send("ERR busy\n")
  }

  none
}

pub fn send_goodbye(socket: net.Conn, reason: EndReason) {
  match reason {
    :full => _ = Net.write(socket, "ERR busy\n")
    :too_long => _ = Net.write(socket, "ERR bad_request\n")
    :draining | :idle | :stopped(_) | :closed | :aborted => {}
  }
}
