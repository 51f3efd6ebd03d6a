import ./papers { Charter }
import ./ships { Notice }

test "a ship comes back as it was added, whether or not it's packed" {
  var ship = Ship("ann"), sailed = Archive()
  ship.tender(Notice { at: 0, terms: :wibon, period: 0 })
  ship.agree_charter(Charter { allowed: 1, demurrage: 9_999_999.99, despatch: 0 })
  count = each(0, max_packed_stoppages, max_packed_stoppages + 1)
  for _ in 0..count {
    ship.stop_work("rain", 5)
    ship.resume_work(5)
  }

  ship.sail(10)
  sailed.add("aurora", ship)
  expect (sailed.kept["aurora"] is :packed(_)) == (count <= max_packed_stoppages)
  expect sailed.get("aurora") == ship
  expect sailed.get("boreas") is none
}
