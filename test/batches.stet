// Makes large batches of garbage with the schedule off or in cleanup calls, and leaves them to the
// default schedule, with full collections in steps.
import cycles { Heap, Ref, Schedule }
import ./support/beads { Bead, Findings, add, add_ring, kept_to_limits, release_ring }

const in_steps = Schedule { full_in_steps: true }
const most_objects = 1_500_000
const level_size = 30_000
const turns = 200

fn keeps_up_with_levels(pairs: Size, plain: Size) -> Bool {
  var heap = Heap<Bead>.new(Findings {}), held: Ref? = none
  for level in 1..=turns {
    heap.schedule = none
    loaded = add_ring(edit heap, level_size, level)
    if replace(edit held, loaded) is some(last) { release_ring(edit heap, last) }
    heap.schedule = in_steps
    for _ in 0..pairs {
      pair = add_ring(edit heap, 2)
      heap.release(pair)
    }

    for _ in 0..plain {
      passing = add(edit heap, Bead {})
      heap.release(passing)
    }
  }

  _ = heap.collect()
  kept_to_limits(heap, most_objects, level_size)
    and heap.size() == level_size
    and heap.host.calls == heap.host.inserts - level_size
}

fn release_batch(edit heap: Heap<Bead>, batch: Size, size_to_lose: Size) {
  beads = List.filled_by(batch, _ => add(edit heap, Bead { size_to_lose }))
  for bead in take beads { heap.release(bead) }
}

fn keeps_up_with_cleanup(batch: Size, size_to_lose: Size) -> Bool {
  var heap = Heap<Bead>.new(Findings {}, in_steps)
  pair = add_ring(edit heap, 2, 1)
  pair_id = pair.id
  _ = add_ring(edit heap, 1000, 2)
  _ = heap.collect()
  release_ring(edit heap, pair)
  for _ in 0..turns { release_batch(edit heap, batch, size_to_lose) }
  kept_to_limits(heap, most_objects, size_to_lose)
    and heap.host.calls_on_released == 2
    and not heap.has(pair_id)
}

// The host loses old rings of 2,000, and each of their objects' cleanup calls loses a ring of 20.
// So each round makes the garbage for the next.
fn keeps_up_with_its_own_cleanup() -> Bool {
  var heap = Heap<Bead>.new(Findings {}, in_steps), held = Deque<Ref>()
  for _ in 0..1000 {
    held.push_back(add_ring(edit heap, 2000, size_to_lose: 20))
    if held.size > 10 and held.pop_front() is some(oldest) { heap.release(oldest) }
  }

  Console.print("{heap.host}")
  heap.host.most_objects <= 2 * most_objects
}

fn whole_collections_leave_one_batch() -> Bool {
  var heap = Heap<Bead>.new(Findings {})
  for _ in 0..turns {
    release_batch(edit heap, 10_000, 3)
    if heap.size() != 30_000 { return false }
  }

  true
}

fn report(title: Str, is_right: Bool) -> Bool {
  Console.print("{if is_right { "passed" } else { "FAILED" }}: {title}")
  is_right
}

fn main() -> u8 {
  results = [
    report("levels, with many inserts between", keeps_up_with_levels(pairs: 2000, plain: 100_000)),
    report("levels, with one insert to 20 objects", keeps_up_with_levels(pairs: 0, plain: 1500)),
    report("cleanup calls that lose rings of 3", keeps_up_with_cleanup(10_000, size_to_lose: 3)),
    report("cleanup calls that lose rings of 10", keeps_up_with_cleanup(5000, size_to_lose: 10)),
    report("cleanup calls that lose rings of 20", keeps_up_with_cleanup(2500, size_to_lose: 20)),
    report("cleanup calls that the rounds themselves make", keeps_up_with_its_own_cleanup()),
    report("whole collections leave just the last batch", whole_collections_leave_one_batch()),
  ]

  if results.has(false) { 1 } else { 0 }
}
