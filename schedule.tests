test "each generation is collected `ratio` times before the next" {
  var history = History.new(), initials = ""
  for _ in 0..10 {
    generation = history.next(Schedule { ratio: 2 }, Sizes {})
    history.record(generation, 1, Sizes {})
    initials.add(generation.name.first_bytes(1))
  }

  expect initials == "yymyymyyoy"
}

test "a full collection waits for growth, or for enough work by the others" {
  var history = History { young_runs: 10, middle_runs: 10, after_full: Sizes { oldest: 1000 } }
  history.checked_since_full = 7999
  expect history.next(Schedule {}, Sizes { oldest: 1000 }) == :middle
  expect history.next(Schedule {}, Sizes { oldest: 1499 }) == :middle
  expect history.next(Schedule {}, Sizes { oldest: 1500 }) == :oldest
  history.record(:young, 1, Sizes { oldest: 1000 })
  expect history.next(Schedule {}, Sizes { oldest: 1000 }) == :oldest
}

test "a full collection waits for the references to grow, or for one check to every eight of them" {
  var history = History { young_runs: 10, middle_runs: 10, after_full: Sizes { references: 8000 } }
  history.checked_since_full = 999
  expect history.next(Schedule {}, Sizes { references: 7992 }) == :oldest
  expect history.next(Schedule {}, Sizes { references: 7993 }) == :middle
  expect history.next(Schedule {}, Sizes { references: 11_999 }) == :middle
  expect history.next(Schedule {}, Sizes { references: 12_000 }) == :oldest
}

test "a full collection in steps doesn't fall due during a round" {
  history = History { young_runs: 10, middle_runs: 10 }
  in_steps = Schedule { full_in_steps: true }
  expect history.next(in_steps, Sizes { oldest: 9 }) == :oldest
  expect history.next(in_steps, Sizes { oldest: 9, in_round: 1 }) == :middle
  expect history.next(Schedule {}, Sizes { oldest: 9, in_round: 1 }) == :oldest
}

test "a group is too large for an insert at 23,000 objects, and only with full_in_steps" {
  in_steps = Schedule { full_in_steps: true }
  expect not is_too_large(in_steps, 22_999) and is_too_large(in_steps, 23_000)
  expect not is_too_large(Schedule {}, 1_000_000)
}

test "the next round is faster by the share of the heap that cleanup calls added, up to 21 times" {
  (inserts, references_gained, budget) = each((500, 0, 64), (500, 600, 128), (5000, 6000, 21 * 64))
  var history = History.new()
  history.record_cleanup(inserts, references_gained)
  history.record_round_end(Sizes { oldest: 999, references: 999 })
  history.record_round_start()
  expect history.take_budget() == budget

  history.record_round_end(Sizes { oldest: 999, references: 999 })
  expect history.take_budget() == 64
}
