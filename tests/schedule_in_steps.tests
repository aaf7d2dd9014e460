// What an insert does with full_in_steps: when it starts a round, and how large a step it takes.
import cycles { Heap, Schedule }
import ../test/support/meter { Meter }
import ./nodes {
  Action, Node, add, add_ring, finish_round, insert_and_release, lose_ring, new_heap,
}

const in_steps = Schedule { full_in_steps: true }

// Inserts an object and releases it, and returns how many looks the insert took.
fn looks_to_insert(edit heap: Heap<Node>) -> Int {
  before = Meter.looks()
  passing = add(edit heap)
  looks = Meter.looks() - before
  heap.release(passing)
  looks
}

// Inserts and releases objects until an insert takes any looks. Returns how many inserts came
// before that one, and its looks.
fn rest_then_looks(edit heap: Heap<Node>) -> (Int, Int) {
  for rested in 0..2_000_000 {
    looks = looks_to_insert(edit heap)
    if looks > 0 { return (rested, looks) }
  }

  panic("no insert took a step")
}

fn run_in_cleanup(edit heap: Heap<Node>, action: Action) {
  passing = heap.insert(Node { actions: [action] })
  heap.release(passing)
}

test "inserts carry on the host's round only with full_in_steps, even if none of them stays" {
  full_in_steps = each(false, true)
  var heap = new_heap(Schedule { full_in_steps })
  _ = add_ring(edit heap, 300)
  _ = lose_ring(edit heap, 2)
  _ = heap.collect_step(1)
  insert_and_release(edit heap, 100)
  expect heap.size() == if full_in_steps { 300 } else { 302 }
}

test "young collections go on during a round that the schedule started" {
  var heap = new_heap()
  _ = add_ring(edit heap, 10_000)
  _ = heap.collect(:middle)
  heap.schedule = Schedule { young_limit: 5, ratio: 1, full_in_steps: true }
  for _ in 0..400 {
    _ = lose_ring(edit heap, 1)

    // The round's start takes in one young generation, which has to wait for its end.
    expect heap.size() <= 10_000 + 2 * 5
  }
}

test "an insert leaves a group that's too large for it to a round" {
  var heap = new_heap()
  lost = lose_ring(edit heap, 60_000)
  _ = add_ring(edit heap, 60_000)
  heap.schedule = in_steps
  before = Meter.looks()
  _ = add(edit heap)
  expect Meter.looks() - before <= 100_000

  for _ in 0..200 { _ = add_ring(edit heap, 1000) }
  expect not heap.has(lost)
}

test "an insert makes up for 20 steps that this round has missed, and no others" {
  var heap = new_heap()
  _ = add_ring(edit heap, 10_000)
  _ = heap.collect_step(1)
  _ = add_ring(edit heap, 500)
  _ = heap.collect()
  _ = add_ring(edit heap, 500)
  _ = heap.collect_step(1)
  _ = add_ring(edit heap, 45)
  heap.schedule = in_steps
  expect List.filled_by(5, _ => looks_to_insert(edit heap)) == [21 * 64, 21 * 64, 6 * 64, 64, 64]
}

test "inserts make up for the steps that were missed in a cleanup call" {
  var heap = new_heap()
  _ = add_ring(edit heap, 10_000)
  _ = heap.collect_step(1)
  heap.schedule = in_steps
  run_in_cleanup(edit heap, :lose_ring(45))
  expect List.filled_by(5, _ => looks_to_insert(edit heap)) == [1344, 1344, 384, 64, 64]
}

test "what a cleanup call added before a round began doesn't speed up the round after it" {
  var heap = new_heap()
  _ = add_ring(edit heap, 10_000)
  run_in_cleanup(edit heap, :keep_ring(10_000))
  _ = finish_round(edit heap, 1000)
  _ = heap.collect_step(1)
  heap.schedule = in_steps
  expect looks_to_insert(edit heap) == 64
}

test "an insert that makes up for steps has room for the largest young collection" {
  var heap = new_heap()
  _ = add_ring(edit heap, 10_000)
  _ = heap.collect_step(1)
  for _ in 0..22_999 { _ = lose_ring(edit heap, 1) }
  heap.schedule = in_steps
  expect looks_to_insert(edit heap) <= 100_000 and heap.size() == 10_000
}

test "a group that's too large doesn't start a round that costs much more than it does" {
  var heap = new_heap()
  _ = add_ring(edit heap, 1000)
  _ = heap.collect()
  for batch in 1..=5 {
    heap.schedule = none
    _ = lose_ring(edit heap, 100)
    heap.schedule = Schedule { young_limit: 10, ratio: 1, full_in_steps: true }

    // With the fifth, the oldest generation has grown by half.
    expect looks_to_insert(edit heap) == if batch < 5 { 0 } else { 64 }
  }
}

test "a large group that comes during a round gets the next at once, and then inserts rest" {
  var heap = new_heap()
  _ = add_ring(edit heap, 1000)
  _ = heap.collect_step(1)
  _ = lose_ring(edit heap, 500)
  heap.schedule = Schedule { young_limit: 10, ratio: 1, full_in_steps: true }
  for _ in 0..20 * (1000 + 1500) / 64 { _ = looks_to_insert(edit heap) }
  expect heap.size() == 1000
  for _ in 0..10_000 { expect looks_to_insert(edit heap) == 0 }
}

test "a large group that's all the heap has gets its round at once" {
  var heap = new_heap(Schedule { young_limit: 100_000 })
  _ = lose_ring(edit heap, 30_000)
  heap.schedule = in_steps
  expect looks_to_insert(edit heap) == 64
  insert_and_release(edit heap, 9999)
  expect heap.size() == 0 and heap.host.cleaned.size == 40_000
}

// The oldest generation has 130,000 objects, so a round needs eight times as many checks. The group
// counts for 30,000 of them, and each insert for one.
test "a large group beside a larger heap waits for enough inserts to pay for its round" {
  var heap = new_heap()
  _ = add_ring(edit heap, 100_000)
  _ = heap.collect()
  _ = lose_ring(edit heap, 30_000)
  heap.schedule = in_steps
  expect rest_then_looks(edit heap) == (1_010_000, 64)
  _ = finish_round(edit heap, 1000)
  expect heap.size() == 100_000
}

// The group adds 30% to the round's survivors, and so to the next round's steps.
test "a large group that comes during a round waits as long from its end, and speeds up the next" {
  var heap = new_heap()
  _ = add_ring(edit heap, 100_000)
  _ = heap.collect_step(1)
  _ = lose_ring(edit heap, 30_000)
  heap.schedule = in_steps
  insert_and_release(edit heap)
  _ = finish_round(edit heap, 1000)
  expect rest_then_looks(edit heap) == (1_010_000, 83)
  _ = finish_round(edit heap, 1000)
  expect heap.size() == 100_000
}
