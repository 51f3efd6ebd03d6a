// Handles one connection: it reads each line, has the desk answer it, and sends the reply.
import net
import tasks
import server/listener
import server/mailbox
import ./desk { Inbox }
import ./protocol

const max_line_size = 256

pub const options: listener.Options = listener.Options {
  shutdown_timeout: 4s,
  files_per_connection: 0,
  limits: tasks.Limits { cpu: :per_slice(10s), memory: 1 << 20 },
}

pub fn handle_connection(edit connection: listener.Connection) {
  loop {
    connection.mark_idle()  // A shutdown doesn't wait for a connection that is between requests.
    line = connection.read_line(max_line_size).utf8_lossy()

    // A bad line closes the connection, since the client may be speaking some other protocol.
    request = protocol.parse(line) else return connection.send("ERR bad_request\n")
    reply = mailbox.call(Inbox, request) catch _ { "ERR down" }
    connection.send("{reply}\n")
  }
}

pub fn send_goodbye(socket: net.Conn, reason: listener.EndReason) {
  match reason {
    :full => _ = Net.write(socket, "ERR busy\n")
    :too_long => _ = Net.write(socket, "ERR bad_request\n")
    :draining | :idle | :stopped(_) | :closed | :aborted => {}
  }
}
