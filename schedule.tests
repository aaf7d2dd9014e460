test "each generation is collected `ratio` times before the next" {
  var scheduler = Scheduler.new(), initials = ""
  for _ in 0..10 {
    generation = scheduler.history.next(Schedule { ratio: 2 }, Sizes {}, has_round: false)
    scheduler.record_collection(generation, 1, Sizes {})
    initials.add(generation.name.first_bytes(1))
  }

  expect initials == "yymyymyyoy"
}

test "a full collection waits for growth, or for enough work by the others" {
  var history = History { young_runs: 10, middle_runs: 10, after_full: Sizes { objects: 1000 } }
  history.checked_since_full = 7999
  expect history.next(Schedule {}, Sizes { objects: 1000 }, has_round: false) == :middle
  expect history.next(Schedule {}, Sizes { objects: 1499 }, has_round: false) == :middle
  expect history.next(Schedule {}, Sizes { objects: 1500 }, has_round: false) == :oldest

  var scheduler = Scheduler { history }
  scheduler.record_collection(:young, 1, Sizes { objects: 1000 })
  expect scheduler.history.next(Schedule {}, Sizes { objects: 1000 }, has_round: false) == :oldest
}

test "a full collection waits for the references to grow, or for one check to every eight of them" {
  var history = History { young_runs: 10, middle_runs: 10, after_full: Sizes { references: 8000 } }
  history.checked_since_full = 999
  expect history.next(Schedule {}, Sizes { references: 7992 }, has_round: false) == :oldest
  expect history.next(Schedule {}, Sizes { references: 7993 }, has_round: false) == :middle
  expect history.next(Schedule {}, Sizes { references: 11_999 }, has_round: false) == :middle
  expect history.next(Schedule {}, Sizes { references: 12_000 }, has_round: false) == :oldest
}

test "a full collection in steps doesn't fall due during a round" {
  history = History { young_runs: 10, middle_runs: 10 }
  in_steps = Schedule { full_in_steps: true }
  expect history.next(in_steps, Sizes { objects: 9 }, has_round: false) == :oldest
  expect history.next(in_steps, Sizes { objects: 9 }, has_round: true) == :middle
  expect history.next(Schedule {}, Sizes { objects: 9 }, has_round: true) == :oldest
}

test "a group is too large for an insert at 23,000 objects, and only with full_in_steps" {
  in_steps = Schedule { full_in_steps: true }
  expect not is_too_large(in_steps, 22_999) and is_too_large(in_steps, 23_000)
  expect not is_too_large(Schedule {}, 1_000_000)
}

test "the next round is faster by the share of the heap that cleanup calls added, up to 21 times" {
  (inserts, references_gained, budget) = each((500, 0, 64), (500, 600, 128), (5000, 6000, 21 * 64))
  var scheduler = Scheduler.new()
  scheduler.record_cleanup(Sizes {}, Sizes { objects: inserts, references: references_gained })
  scheduler.record_round_end(Sizes { objects: 999, references: 999 })
  scheduler.record_round_start()
  expect scheduler.pace.take_budget() == budget

  scheduler.record_round_end(Sizes { objects: 999, references: 999 })
  expect scheduler.pace.take_budget() == 64
}
