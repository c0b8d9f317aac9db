test "a round of up to three searches explores in full, and a larger one shares" {
  (searches, parts) = each((1, 1), (3, 1), (4, 2), (41, 14))
  var shared = SharedBudget()
  expect shared.lend(searches).to_explore == full_effort / parts
}

test "each search may use half of what the earlier ones left for trying everything" {
  var shared = SharedBudget()
  first = shared.lend(2)
  expect first.to_exhaust == full_effort / 2
  shared.take_back(Budget { ..first, to_exhaust: first.to_exhaust - 1000 })
  expect shared.lend(2).to_exhaust == (full_effort - 1000) / 2
}
