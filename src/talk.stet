// Handles one connection: it reads each line, has the desk answer it, and sends the reply.
import net
import tasks
import server/listener
import server/mailbox
import ./access { Caller, Tokens }
import ./board
import ./desk { Inbox, Slip }
import ./memory { Shares }
import ./protocol { Request }
import ./replies { Reply }
import ./seats { Seats }

const max_line_size = 256
const max_buffered_output = 4096
const signed_in_idle_timeout = 1h

pub fn options(shares: Shares) -> listener.Options {
  usual = listener.Options {
    read_timeout: 60s,
    shutdown_timeout: 4s,
    files_per_connection: 0,
    limits: tasks.Limits { cpu: :per_slice(10s), memory: 16 << 20 },
  }

  listener.Options {
    ..usual,
    max_connections: min(shares.connections, usual.effective_max_connections()),
  }
}

pub fn handle_connection(edit connection: listener.Connection, tokens: Tokens) {
  caller = identify(edit connection, tokens) else return
  match caller {
    :office(_) => serve_requests(edit connection, caller, "OK office\n")
    :agent(name) => {
      _seat = Seats.admit(name) else return connection.send("ERR busy\n")
      serve_requests(edit connection, caller, "OK agent\n")
    }
  }
}

fn serve_requests(edit connection: listener.Connection, caller: Caller, welcome: Str) {
  connection.send(welcome)
  connection.idle_timeout = signed_in_idle_timeout
  var buffered = 0
  loop {
    connection.mark_idle()  // A shutdown doesn't wait for a connection that is between requests.
    line = connection.read_line(max_line_size).utf8_lossy()

    // A bad line closes the connection, since the client may be speaking some other protocol.
    request = protocol.parse(line) else return connection.send("ERR bad_request\n")
    var reply = ask_desk(caller, request)
    if request is :wait(ship, timeout) and reply is :ok(_) {
      // A client that has only closed its sending side looks like one that has gone.
      board.wait_for_turn(edit connection, ship, timeout) catch :closed {
        return connection.send("ERR keep_open\n")
      }

      reply = ask_desk(caller, :status(ship))
    }

    send_reply(edit connection, reply, edit buffered)
  }
}

// A long reply goes in pieces, so that it isn't copied whole.
fn send_reply(edit connection: listener.Connection, reply: Reply, edit buffered: Int) {
  if reply is :ok(text) and text.size > max_buffered_output {
    send(edit connection, "OK ", edit buffered)
    for piece in text.bytes.chunks(max_buffered_output) {
      send(edit connection, piece, edit buffered)
    }

    send(edit connection, "\n", edit buffered)
  } else {
    send(edit connection, reply.to_lines(), edit buffered)
  }
}

// The listener would buffer 64 KB for a client that has sent more requests. `buffered` counts the
// bytes since the last flush.
fn send(edit connection: listener.Connection, bytes: [u8], edit buffered: Int) {
  connection.send(bytes)
  buffered += bytes.size
  if buffered >= max_buffered_output {
    connection.flush()
    buffered = 0
  }
}

fn ask_desk(caller: Caller, request: Request) -> Frozen<Reply> {
  mailbox.call(Inbox, Slip { caller, request }) catch _ { Frozen.of(Reply.down) }
}

fn identify(edit connection: listener.Connection, tokens: Tokens) -> Caller? {
  connection.mark_idle()
  line = connection.read_line(max_line_size).utf8_lossy()
  token = protocol.parse_login(line) else {
    connection.send("ERR login_first\n")
    return none
  }

  match tokens.verify(connection.socket, token) {
    :valid(caller) => return caller
    :invalid => connection.send("ERR bad_token\n")
    :try_later => connection.send("ERR busy\n")
  }

  none
}

pub fn send_goodbye(socket: net.Conn, reason: listener.EndReason) {
  match reason {
    :full => _ = Net.write(socket, "ERR busy\n")
    :too_long => _ = Net.write(socket, "ERR bad_request\n")
    :draining | :idle | :stopped(_) | :closed | :aborted => {}
  }
}
