test "each generation is collected `ratio` times before the next" {
  var history = History.new(), initials = ""
  for _ in 0..10 {
    generation = history.next(Schedule { ratio: 2 }, 0)
    history.record(generation, 1, 0)
    initials.add(generation.name.first_bytes(1))
  }

  expect initials == "yymyymyyoy"
}

test "a full collection waits for growth, or for enough work by the others" {
  var history = History { young_runs: 10, middle_runs: 10, size_after_full: 1000 }
  history.checked_since_full = 7999
  expect history.next(Schedule {}, 1000) == :middle
  expect history.next(Schedule {}, 1499) == :middle
  expect history.next(Schedule {}, 1500) == :oldest
  history.record(:young, 1, 1000)
  expect history.next(Schedule {}, 1000) == :oldest
}
