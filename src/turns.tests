with Room = new_room(), Turn = new_turn()

// Work takes no time here, so the test keeps the turn itself. test/extremes.py has a real flood.
test "while a search runs, 32 plans wait for up to 5 seconds, and the rest are turned away at once" {
  busy_for = each(4s, 6s)
  began = Clock.monotonic()
  (_, outcomes) = tasks.all(
    () => semaphore.with_permit(Turn, () => { _ = tasks.sleep(busy_for) }),
    () => tasks.map_index(40, at => (take_turn(() => at), Clock.monotonic() - began)),
  )

  for at, outcome in outcomes {
    if at >= 32 {
      expect outcome == (none, 0s)
    } else {
      expect outcome == if busy_for < 5s { (some(at), busy_for) } else { (none, 5s) }
    }
  }

  expect take_turn(() => 7) == 7
}
