fn ask_for_plans(name: Str, count: Int) {
  shared_state.change(Shared, (state, tx) => { _ = state.join(edit tx, name, Clock.monotonic()) })
  for _ in 0..count { handle_line(name, "plan mill") }
}

test "a line waits for the only plan in town, but only briefly for one among others"
    with Shared = lobby.new(1) {
  start = Clock.monotonic()
  expect time_to_hold("ann", start + plan_patience) is none
  ask_for_plans("ann", 1)
  expect time_to_hold("ann", start) is not none
  ask_for_plans("bob", 1)
  expect time_to_hold("ann", start) is none
  expect time_to_hold("ann", start + 250ms) is some(time) and time <= 250ms
}

test "a player can have 100 plans unanswered, and no more are read" with Shared = lobby.new(1) {
  ask_for_plans("ann", 99)
  expect time_to_hold("ann", Clock.monotonic()) is none
  ask_for_plans("ann", 1)
  expect time_to_hold("ann", Clock.monotonic()) is not none
}
