// Counts how often the heap asks for an object's links, which stands in for a step's time.
import cycles { Heap, Ref, Schedule, StepReport }
import ../test/support/meter { Meter }
import ./nodes { Node, add, add_chain, add_ring, link, lose_ring, new_heap }

// Takes one round, and expects it to keep to all its limits. Returns the number of unreachable.
fn take_round(
  edit heap: Heap<Node>,
  budget: Int,
  largest_structure: Int,
  between_steps: fn(edit Heap<Node>),
) -> Int {
  var unreachable = 0, is_finished = false
  for _ in 0..1 + 20 * heap.size() / budget {
    before = Meter.looks()
    step = heap.collect_step(budget)
    expect Meter.looks() - before <= step.work <= budget + 20 * largest_structure
    unreachable += step.unreachable
    is_finished = step.is_finished
    if is_finished { break }
    between_steps(edit heap)
  }

  expect is_finished
  unreachable
}

fn do_nothing(edit _heap: Heap<Node>) {}

test "many lost rings beside a large held one are spread over many steps" {
  var heap = new_heap()
  _ = add_ring(edit heap, 100_000)
  lost = List.filled_by(1000, _ => lose_ring(edit heap, 10))
  expect take_round(edit heap, 1000, 10, do_nothing) == 10_000
  expect heap.host.cleaned.size == 10_000
    and heap.size() == 100_000
    and not lost.any(id => heap.has(id))
}

test "lost rings are separate even if they all link to one held object" {
  var heap = new_heap()
  held = add_ring(edit heap, 1000)
  for _ in 0..500 {
    ring = lose_ring(edit heap, 3)
    link(edit heap, ring, held.id)
  }

  expect take_round(edit heap, each(1, 7, 100), 3, do_nothing) == 1500
}

test "freeing the chains that hang from lost rings counts as work" {
  var heap = new_heap()
  for _ in 0..100 {
    (chain, _) = add_chain(edit heap, 100)
    ring = lose_ring(edit heap, 2)
    heap.get(ring).links.push(chain)
  }

  _ = take_round(edit heap, each(1, 500), 102, do_nothing)
  expect heap.size() == 0 and heap.host.cleaned.size == 100 * 102
}

test "many lost rings that share a large one don't each pay for it" {
  var heap = new_heap()
  common = lose_ring(edit heap, 1000)
  for _ in 0..1000 {
    ring = lose_ring(edit heap, 1)
    link(edit heap, ring, common)
  }

  expect take_round(edit heap, 10, 2000, do_nothing) == 2000
}

test "a round ends in time however fast the host inserts" {
  var heap = new_heap()
  held = add_ring(edit heap, 500)
  for _ in 0..50 { _ = lose_ring(edit heap, 10) }
  unreachable = take_round(edit heap, 100, 10, (edit busy) => {
    ring = add_ring(edit busy, 500)
    busy.get(held.id).links.push(ring)
    _ = busy.collect(:middle)
  })

  expect unreachable == 500 and heap.host.cleaned.size == 500
}

test "the slots of objects that are freed during a round are given back a few at a time" {
  var heap = new_heap()
  (chain, _) = add_chain(edit heap, 1000)
  _ = heap.collect_step(each(1, 1500, 2500))
  heap.release(chain)
  var step = StepReport {}
  while not step.is_finished {
    step = heap.collect_step(10)
    expect step.work <= 10
  }
}

test "one moved reference doesn't make a step judge a held ring" {
  var heap = new_heap()
  owner = add(edit heap)
  ring = add_ring(edit heap, 100)
  heap.get(owner.id).links.push(ring)
  move_after = each(1..=60)
  var variable: Ref? = none, steps = 0
  _ = take_round(edit heap, 5, 0, (edit busy) => {
    steps += 1
    if steps == move_after { variable = busy.get(owner.id).links.pop() }
  })

  expect heap.host.cleaned.size == 0
}

test "nor does freeing objects that link to the root, in every frame" {
  var heap = new_heap()
  world = add(edit heap)
  for _ in 0..1000 {
    back = heap.retain(world.id)
    entity = heap.insert(Node { links: [back] })
    heap.get(world.id).links.push(entity)
  }

  _ = take_round(edit heap, 50, 0, (edit busy) => {
    entity = busy.get(world.id).links.remove(0)
    busy.release(entity)
  })
}

test "an insert leaves a group that's too large for it to a round" {
  var heap = new_heap()
  lost = lose_ring(edit heap, 60_000)
  _ = add_ring(edit heap, 60_000)
  heap.schedule = Schedule { full_in_steps: true }
  before = Meter.looks()
  _ = add(edit heap)
  expect Meter.looks() - before <= 100_000

  for _ in 0..200 { _ = add_ring(edit heap, 1000) }
  expect not heap.has(lost)
}

// Inserts an object and releases it, and returns how many looks the insert took.
fn looks_to_insert(edit heap: Heap<Node>) -> Int {
  before = Meter.looks()
  passing = add(edit heap)
  looks = Meter.looks() - before
  heap.release(passing)
  looks
}

test "an insert makes up for 20 steps that this round has missed, and no others" {
  var heap = new_heap()
  _ = add_ring(edit heap, 10_000)
  _ = heap.collect_step(1)
  _ = add_ring(edit heap, 500)
  _ = heap.collect()
  _ = add_ring(edit heap, 500)
  _ = heap.collect_step(1)
  _ = add_ring(edit heap, 45)
  heap.schedule = Schedule { full_in_steps: true }
  expect List.filled_by(5, _ => looks_to_insert(edit heap)) == [21 * 64, 21 * 64, 6 * 64, 64, 64]
}

test "an insert that makes up for steps has room for the largest young collection" {
  var heap = new_heap()
  _ = add_ring(edit heap, 10_000)
  _ = heap.collect_step(1)
  for _ in 0..22_999 { _ = lose_ring(edit heap, 1) }
  heap.schedule = Schedule { full_in_steps: true }
  expect looks_to_insert(edit heap) <= 100_000 and heap.size() == 10_000
}

test "a group that's too large doesn't start a round that costs much more than it does" {
  var heap = new_heap()
  _ = add_ring(edit heap, 1000)
  _ = heap.collect()
  for batch in 1..=5 {
    heap.schedule = none
    _ = lose_ring(edit heap, 100)
    heap.schedule = Schedule { young_limit: 10, ratio: 1, full_in_steps: true }

    // With the fifth, the oldest generation has grown by half.
    expect looks_to_insert(edit heap) == if batch < 5 { 0 } else { 64 }
  }
}

test "a large group that comes during a round gets the next at once, and then inserts rest" {
  var heap = new_heap()
  _ = add_ring(edit heap, 1000)
  _ = heap.collect_step(1)
  _ = lose_ring(edit heap, 500)
  heap.schedule = Schedule { young_limit: 10, ratio: 1, full_in_steps: true }
  for _ in 0..20 * (1000 + 1500) / 64 { _ = looks_to_insert(edit heap) }
  expect heap.size() == 1000
  for _ in 0..10_000 { expect looks_to_insert(edit heap) == 0 }
}

test "listing what's held takes two looks at each object" {
  var heap = new_heap()
  _ = add_ring(edit heap, 1000)
  _ = lose_ring(edit heap, 500)
  _ = heap.list_held()
  expect Meter.looks() == 2 * 1500
}
