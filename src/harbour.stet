// The port's ships, and the rules for changing them. Nothing here waits or reads the clock.
import ./access { Caller }
import ./refusal { Refusal }
import ./ships { Arrival, Name, Ship, Time }

pub type Report = arrival
pub type Change = report(Name, Report)

// A change, with who asked for it and when.
pub data Entry { at: Time, caller: Caller, change: Change }

pub type Harbour { pub readonly in_port: Map<Name, Ship> = Map(), arrivals: Int = 0 }

pub fn Harbour.new() -> Harbour { Harbour {} }

// The office may see any ship, and an agent only its own.
pub fn Harbour.ship(self, caller: Caller, name: Name) -> Ship fails Refusal {
  ship = @in_port.get(name) else fail Refusal.unknown_ship
  if caller is :agent(agent) and agent != ship.agent { fail Refusal.not_yours }
  ship
}

pub fn Harbour.apply(edit self, entry: Entry) fails Refusal {
  match entry.change {
    :report(name, report) => {
      @in_port[name] = @ship_after(entry.caller, name, report, entry.at)
      @arrivals += 1
    }
  }
}

// Returns the ship as the report would leave it. An agent's first report makes a ship its own.
fn Harbour.ship_after(self, caller: Caller, name: Name, report: Report, now: Time) -> Ship {
  :agent(agent) = caller else fail Refusal.agents_only
  var ship = if @in_port.has(name) { @ship(caller, name) } else { Ship(agent) }
  match report {
    :arrival => ship.arrive(Arrival { at: now, number: @arrivals })
  }

  ship
}
