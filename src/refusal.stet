// Why a request was refused. The client is sent `ERR` and the case's name, and nothing has changed.
pub type Refusal =
  | office_only  // an agent can't manage the berths or the clock, or list the queue
  | agents_only  // the office can't tender notice, report an arrival or give or amend a charter
  | not_yours    // the ship is another agent's
  | unknown_ship
  | unknown_berth
  | already_tendered
  | already_arrived
  | already_moored
  | already_chartered
  | already_stopped
  | already_done
  | already_sailed
  | already_free
  | already_charged     // the amendment would take back demurrage that a statement has shown
  | no_notice           // a charter needs a notice first
  | no_charter          // a stoppage or an amendment needs a charter first
  | unchanged           // the charter already has those figures
  | not_stopped         // there's no stoppage to resume from
  | no_berth            // the ship hasn't been given a berth to moor at
  | not_moored          // cargo can only be done at a berth
  | occupied            // a ship is at the berth, or is shifting to it
  | not_free            // only a free berth can be closed
  | too_many_ships      // a quota is used up, or the server has no memory for another ship
  | too_many_stoppages  // the ship has had 500, or the server has no memory for another
  | clock_in_doubt      // the machine's clock is too far ahead to date the change by
  | wrong_time          // the office's time is over five minutes from the machine's
  | try_later           // the disk won't take the log just now
