// anchorage --listen HOST:PORT --berths NAME,NAME [--data DIR]
//
// A berth queue with a line protocol. README.md lists the commands. OFFICE_TOKENS and AGENT_TOKENS
// say who may sign in.
must only panic explicitly

import cli
import net
import system
import tasks
import server/listener
import server/mailbox
import server/rate
import ./access
import ./board { Board }
import ./desk { Inbox }
import ./memory { Shares }
import ./privacy
import ./protocol
import ./seats { Seats }
import ./ships { Name }
import ./talk

data Options is cli.Cli {
  listen: net.Address,  // where agents and the office connect
  berths: Text,         // the port's berths, separated by commas
  data: cli.File?,      // the folder that holds the log (data by default)
}

fn parse_berths(list: Str) -> List<Name> {
  var berths = List<Name>()
  for word in list.split(',') {
    berths.push_unique(
      protocol.parse_name(word)
        else fail cli.invalid("anchorage", "--berths takes names, as in north,south")
    )
  }

  berths
}

fn serve(address: net.Address, tokens: access.Tokens, shares: Shares) {
  has_listened = listener.serve(
    address.host,
    address.port,
    listener.Options { ..talk.options, max_connections: talk.max_connections(shares) },
    port => Console.line("listening on {address.line_with_port(port)}"),
    connection => talk.handle_connection(edit connection, tokens, shares),
    talk.send_goodbye,
    background: memory.quit_if_exhausted,
  )

  // Only a signal ends the server cleanly.
  if not (has_listened and listener.is_stopping()) { tasks.quit(1) }
}

fn main() {
  system.private_file_modes()  // so that this machine's other users can't read what it saves
  options = cli.read<Options>("anchorage")
  berths = parse_berths(options.berths)
  tokens = access.tokens_from_env()
  folder: Path = options.data?.path() else "data"
  var office_desk = desk.open(folder, berths)
  shares = memory.share_out(office_desk.promised_memory())
  seating = seats.new(talk.max_connections(shares))
  with Inbox = mailbox.new(), Board = board.new(), Seats = seating, rate.Rates = rate.Meter.new() {
    tasks.cancel_when_with(
      edit office_desk,
      () => serve(options.listen, tokens, shares),
      lent => lent.run(),
    )
  }
}
