// The port's ships, and the rules for changing them. Nothing here waits or reads the clock.
import ./access { Caller }
import ./refusal { Refusal }
import ./ships { Arrival, Name, Notice, NoticePeriod, Rank, Ship, Terms, Time }

pub type Report = notice(Terms, NoticePeriod) | arrival
pub type Change = report(Name, Report)

// A change, with who asked for it and when.
pub data Entry { at: Time, caller: Caller, change: Change }

pub type Harbour { pub readonly in_port: Map<Name, Ship> = Map(), arrivals: Int = 0 }

pub fn Harbour.new() -> Harbour { Harbour {} }

// The office may see any ship, and an agent only its own.
pub fn Harbour.ship(self, caller: Caller, name: Name) -> Ship fails Refusal {
  ship = @in_port.get(name) else fail Refusal.unknown_ship
  if caller is :agent(agent) and agent != ship.agent { fail Refusal.not_yours }
  ship
}

// Counts from 1 for the ship that gets the next berth.
pub fn Harbour.position(self, rank: Rank) -> Int {
  1 + @in_port.count((_, ship) => ship.rank() is some(other) and other < rank)
}

pub fn Harbour.apply(edit self, entry: Entry) fails Refusal {
  match entry.change {
    :report(name, report) => {
      @in_port[name] = @ship_after(entry.caller, name, report, entry.at)
      if report is :arrival { @arrivals += 1 }
    }
  }
}

// Returns the ship as the report would leave it. An agent's first report makes a ship its own.
fn Harbour.ship_after(self, caller: Caller, name: Name, report: Report, now: Time) -> Ship {
  :agent(agent) = caller else fail Refusal.agents_only
  var ship = if @in_port.has(name) { @ship(caller, name) } else { Ship(agent) }
  match report {
    :notice(terms, period) => ship.tender(Notice { at: now, terms, period })
    :arrival => ship.arrive(Arrival { at: now, number: @arrivals })
  }

  ship
}
