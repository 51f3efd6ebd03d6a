test "memory counts as exhausted once it has been so for five seconds running" {
  began = Clock.monotonic()
  lull = each(1..=5)
  expect stays_true(() => (Clock.monotonic() - began).seconds() != lull)
  expect (Clock.monotonic() - began).seconds() == lull + 5
}

test "the watch on memory ends when it's canceled" {
  expect not tasks.limit_waits(1m, () => stays_true(() => false))
}
