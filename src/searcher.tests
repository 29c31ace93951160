test "turns leave a core free for commands, unless there's only one" with Turns = new_turns() {
  allowed = if cores.count() == 1 { 1 } else { cores.count() - 1 }
  (count, rounds) = each((allowed, 1), (allowed + 1, 2))
  start = Clock.monotonic()
  _ = tasks.map_index(count, _ => semaphore.with_permit(Turns, () => tasks.sleep(1s)))
  expect (Clock.monotonic() - start).seconds() == rounds
}
