// The port's ships, and the rules for changing them. Nothing here waits or reads the clock.
import ./ships { Arrival, Name, Ship, Time }

pub type Harbour { pub readonly in_port: Map<Name, Ship> = Map(), arrivals: Int = 0 }

pub fn Harbour.new() -> Harbour { Harbour {} }

pub fn Harbour.arrive(edit self, name: Name, now: Time) {
  var ship = @in_port.get(name) else Ship()
  ship.arrive(Arrival { at: now, number: @arrivals })
  @in_port[name] = ship
  @arrivals += 1
}
