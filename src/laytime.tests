import ./ships { Arrival, NoticePeriod, Turn }

// Tenders at 100, arrives at `arrival`, is given a berth at 400, moors at 450 and sails at 1000.
fn sailed_ship(terms: Terms, notice_period: NoticePeriod, arrival: Time) -> Ship {
  require arrival <= 400

  var ship = Ship("ann")
  arrive = Arrival { at: arrival, number: 0 }
  if arrival < 100 { ship.arrive(arrive) }
  ship.tender(Notice { at: 100, terms, period: notice_period })
  if arrival >= 100 { ship.arrive(arrive) }
  ship.give_berth(Turn { at: 400, berth: "north" })
  ship.moor(450)
  ship.sail(1000)
  ship
}

// The seconds counted outside port limits, at anchor, shifting and alongside.
fn counted(ship: Ship) -> List<Int> { statement(ship, 5000).stages.map(each => Int(each.counted)) }

test "a notice period that ends outside port limits" {
  expect counted(sailed_ship(:berth, 60, 200)) == [0, 0, 0, 550]
  expect counted(sailed_ship(:port, 60, 200)) == [0, 200, 0, 550]
  expect counted(sailed_ship(:wibon, 60, 200)) == [40, 200, 0, 550]
}

test "time in port before the notice never counts" {
  expect counted(sailed_ship(:berth, 60, 10)) == [0, 0, 0, 550]
  expect counted(sailed_ship(each(:port, :wibon), 60, 10)) == [0, 240, 0, 550]
}

test "a notice period that outlasts the wait" {
  terms = each(Terms.all)
  expect counted(sailed_ship(terms, 320, 200)) == [0, 0, 0, 550]
  expect counted(sailed_ship(terms, 600, 200)) == [0, 0, 0, 300]
  expect counted(sailed_ship(terms, 2000, 200)) == [0, 0, 0, 0]
}

test "laytime runs while a ship waits, and stops when it withdraws" {
  var ship = Ship("ann")
  expect statement(ship, 100).laytime == 0
  ship.tender(Notice { at: 100, terms: :wibon, period: 60 })
  expect statement(ship, 160).laytime == 0
  expect statement(ship, 161).laytime == 1
  ship.sail(200)
  expect statement(ship, 5000).laytime == 40
}
