test "a ship is watched until its last wait ends, and then takes no memory" {
  var watched = new()
  waits = each(1..=3)
  for _ in 0..waits { watched.watch("aurora") }
  for _ in 0..waits {
    expect watched.ships.has("aurora".bytes)
    watched.unwatch("aurora")
  }

  expect watched.ships.is_empty()
}
