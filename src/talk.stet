// Handles one connection: it reads each line, has the desk answer it, and sends the reply.
import net
import tasks
import server/listener
import server/mailbox
import ./access { Caller, Tokens }
import ./board
import ./desk { Inbox, Slip }
import ./protocol { Request }
import ./replies { Reply }
import ./seats { Seats }

const max_line_size = 256
const signed_in_idle_timeout = 1h

pub const options: listener.Options = listener.Options {
  read_timeout: 60s,
  shutdown_timeout: 4s,
  files_per_connection: 0,
  limits: tasks.Limits { cpu: :per_slice(10s), memory: 16 << 20 },  // room to list a full queue
}

pub fn handle_connection(edit connection: listener.Connection, tokens: Tokens) {
  caller = identify(edit connection, tokens) else return
  match caller {
    :office(_) => serve_requests(edit connection, caller, "OK office\n")
    :agent(name) => {
      _seat = Seats.admit(name) else return connection.send("ERR busy\n")
      serve_requests(edit connection, caller, "OK agent\n")
    }
  }
}

fn serve_requests(edit connection: listener.Connection, caller: Caller, welcome: Str) {
  connection.send(welcome)
  connection.idle_timeout = signed_in_idle_timeout
  loop {
    connection.mark_idle()  // A shutdown doesn't wait for a connection that is between requests.
    line = connection.read_line(max_line_size).utf8_lossy()

    // A bad line closes the connection, since the client may be speaking some other protocol.
    request = protocol.parse(line) else return connection.send("ERR bad_request\n")
    var reply = ask_desk(caller, request)
    if request is :wait(ship, timeout) and reply is :ok(_) {
      // A client that has only closed its sending side looks like one that has gone.
      board.wait_for_turn(edit connection, ship, timeout) catch :closed {
        return connection.send("ERR keep_open\n")
      }

      reply = ask_desk(caller, :status(ship))
    }

    connection.send(reply.to_lines())
  }
}

fn ask_desk(caller: Caller, request: Request) -> Reply {
  mailbox.call(Inbox, Slip { caller, request }) catch _ { :down }
}

fn identify(edit connection: listener.Connection, tokens: Tokens) -> Caller? {
  connection.mark_idle()
  line = connection.read_line(max_line_size).utf8_lossy()
  token = protocol.parse_login(line) else {
    connection.send("ERR login_first\n")
    return none
  }

  match tokens.verify(connection.socket, token) {
    :valid(caller) => return caller
    :invalid => connection.send("ERR bad_token\n")
    :try_later => connection.send("ERR busy\n")
  }

  none
}

pub fn send_goodbye(socket: net.Conn, reason: listener.EndReason) {
  match reason {
    :full => _ = Net.write(socket, "ERR busy\n")
    :too_long => _ = Net.write(socket, "ERR bad_request\n")
    :draining | :idle | :stopped(_) | :closed | :aborted => {}
  }
}
