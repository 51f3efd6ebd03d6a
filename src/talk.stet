// Handles one connection: it reads each line, has the desk answer it, and sends the reply.
import net
import tasks
import server/listener { EndReason }
import server/mailbox
import ./access { Caller, Tokens }
import ./board
import ./desk { Inbox, Slip }
import ./long_replies
import ./memory { Shares }
import ./protocol { Request }
import ./replies { Reply }
import ./seats { Seats }
import ./ships { Name }

const max_line_size = 256
const max_buffered_output = 4096
const signed_in_idle_timeout = 1h

pub const options: listener.Options = listener.Options {
  read_timeout: 60s,
  shutdown_timeout: 4s,
  files_per_connection: 0,
  limits: tasks.Limits { cpu: :per_slice(10s), memory: 16 << 20 },
}

// As many as both the memory and the limit on open files allow.
pub fn max_connections(shares: Shares) -> Size {
  Size.of(min(shares.connections, options.effective_max_connections()))
    else panic("the listener has room for some")
}

pub fn handle_connection(edit connection: listener.Connection, tokens: Tokens, shares: Shares) {
  caller = identify(edit connection, tokens) else return
  match caller {
    :office(_) => {
      connection.send("OK office\n")
      serve(edit connection, caller, shares)
    }
    :agent(name) => {
      _seat = Seats.admit(name) else return connection.send("ERR busy\n")
      connection.send("OK agent\n")
      serve(edit connection, caller, shares)
    }
  }
}

// Answers a caller's requests in order, until the connection ends.
fn serve(edit connection: listener.Connection, caller: Caller, shares: Shares) {
  connection.idle_timeout = signed_in_idle_timeout
  var output = Output {}
  loop {
    connection.mark_idle()  // A shutdown doesn't wait for a connection that is between requests.
    line = connection.read_line(max_line_size).utf8_lossy()

    // A bad line closes the connection, since the client may be speaking some other protocol.
    request = protocol.parse(line) else return connection.send("ERR bad_request\n")
    if request is :wait(ship, timeout) {
      reply = wait_for_ship(edit connection, caller, ship, timeout)
        else return connection.send("ERR keep_open\n")
      output.send(edit connection, reply)
    } else {
      long_replies.with_room(shares, caller, request, () => {
        output.send(edit connection, ask_desk(caller, request))
      })
    }
  }
}

// Returns the reply to a WAIT once it ends, or none if the client has closed its sending side,
// which looks just as if it had gone.
fn wait_for_ship(
  edit connection: listener.Connection,
  caller: Caller,
  ship: Name,
  timeout: Duration,
) -> Frozen<Reply>? {
  reply = ask_desk(caller, :wait(ship, timeout))
  if reply is not :ok(_) { return reply }

  board.wait_for_turn(edit connection, ship, timeout) catch :closed { return none }
  ask_desk(caller, :status(ship))
}

// The listener would buffer 64 KB for a client that has sent more requests, which is more than
// memory.stet allows a connection. So this flushes sooner.
type Output { unflushed: Size = 0 }

fn Output.send(edit self, edit connection: listener.Connection, reply: Reply) {
  reply.write(max_buffered_output, piece => {
    connection.send(piece)
    if @unflushed + piece.size < max_buffered_output {
      @unflushed += piece.size
    } else {
      connection.flush()
      @unflushed = 0
    }
  })
}

fn ask_desk(caller: Caller, request: Request) -> Frozen<Reply> {
  mailbox.call(Inbox, Slip { caller, request }) catch _ { Frozen.of(Reply.down) }
}

fn identify(edit connection: listener.Connection, tokens: Tokens) -> Caller? {
  connection.mark_idle()
  line = connection.read_line(max_line_size).utf8_lossy()
  token = protocol.parse_login(line) else {
    connection.send("ERR login_first\n")
    return none
  }

  match tokens.verify(connection.socket, token) {
    :valid(caller) => return caller
    :invalid => connection.send("ERR bad_token\n")
    :try_later => connection.send("ERR busy\n")
  }

  none
}

pub fn send_goodbye(socket: net.Conn, reason: EndReason) {
  match reason {
    :full => _ = Net.write(socket, "ERR busy\n")
    :too_long => _ = Net.write(socket, "ERR bad_request\n")
    :draining | :idle | :stopped(_) | :closed | :aborted => {}
  }
}
