// A step keeps to its budget, a round to its limit on steps, and a frame's budget keeps up.
import cycles { Heap, Ref, StepReport }
import random
import ../test/support/meter { Meter }
import ./nodes { Node, add, add_chain, add_ring, link, lose_ring, new_heap }

// Takes one round, and expects it to keep to all its limits. Returns the number of unreachable.
fn take_round(
  edit heap: Heap<Node>,
  budget: Int,
  largest_structure: Int,
  between_steps: fn(edit Heap<Node>),
) -> Int {
  var unreachable = 0, is_finished = false
  for _ in 0..1 + 20 * heap.size() / budget {
    before = Meter.looks()
    step = heap.collect_step(budget)
    expect Meter.looks() - before <= step.work <= budget + 20 * largest_structure
    unreachable += step.unreachable
    is_finished = step.is_finished
    if is_finished { break }
    between_steps(edit heap)
  }

  expect is_finished
  unreachable
}

fn do_nothing(edit _heap: Heap<Node>) {}

test "many lost rings beside a large held one are spread over many steps" {
  var heap = new_heap()
  _ = add_ring(edit heap, 100_000)
  lost = List.filled_by(1000, _ => lose_ring(edit heap, 10))
  expect take_round(edit heap, 1000, 10, do_nothing) == 10_000
  expect heap.host.cleaned.size == 10_000
    and heap.size() == 100_000
    and not lost.any(id => heap.has(id))
}

test "lost rings are separate even if they all link to one held object" {
  var heap = new_heap()
  held = add_ring(edit heap, 1000)
  for _ in 0..500 {
    ring = lose_ring(edit heap, 3)
    link(edit heap, ring, held.id)
  }

  expect take_round(edit heap, each(1, 7, 100), 3, do_nothing) == 1500
}

test "freeing the chains that hang from lost rings counts as work" {
  var heap = new_heap()
  for _ in 0..100 {
    (chain, _) = add_chain(edit heap, 100)
    ring = lose_ring(edit heap, 2)
    heap.get(ring).links.push(chain)
  }

  _ = take_round(edit heap, each(1, 500), 102, do_nothing)
  expect heap.size() == 0 and heap.host.cleaned.size == 100 * 102
}

test "many lost rings that share a large one don't each pay for it" {
  var heap = new_heap()
  common = lose_ring(edit heap, 1000)
  for _ in 0..1000 {
    ring = lose_ring(edit heap, 1)
    link(edit heap, ring, common)
  }

  expect take_round(edit heap, 10, 2000, do_nothing) == 2000
}

test "a round ends in time however fast the host inserts" {
  var heap = new_heap()
  held = add_ring(edit heap, 500)
  for _ in 0..50 { _ = lose_ring(edit heap, 10) }
  unreachable = take_round(edit heap, 100, 10, (edit busy) => {
    ring = add_ring(edit busy, 500)
    busy.get(held.id).links.push(ring)
    _ = busy.collect(:middle)
  })

  expect unreachable == 500 and heap.host.cleaned.size == 500
}

test "the slots of objects that are freed during a round are given back a few at a time" {
  var heap = new_heap()
  (chain, _) = add_chain(edit heap, 1000)
  _ = heap.collect_step(each(1, 1500, 2500))
  heap.release(chain)
  var step = StepReport {}
  while not step.is_finished {
    step = heap.collect_step(10)
    expect step.work <= 10
  }
}

test "one moved reference doesn't make a step judge a held ring" {
  var heap = new_heap()
  owner = add(edit heap)
  ring = add_ring(edit heap, 100)
  heap.get(owner.id).links.push(ring)
  move_after = each(1..=60)
  var variable: Ref? = none, steps = 0
  _ = take_round(edit heap, 5, 0, (edit busy) => {
    steps += 1
    if steps == move_after { variable = busy.get(owner.id).links.pop() }
  })

  expect heap.host.cleaned.size == 0
}

test "freeing an object that links to the root in every frame doesn't make a step run long" {
  var heap = new_heap()
  world = add(edit heap)
  for _ in 0..1000 {
    back = heap.retain(world.id)
    entity = heap.insert(Node { links: [back] })
    heap.get(world.id).links.push(entity)
  }

  _ = take_round(edit heap, 50, 0, (edit busy) => {
    entity = busy.get(world.id).links.remove(0)
    busy.release(entity)
  })
}

test "README.md's budget for a frame keeps up, if it counts the cleanup calls' inserts" (
  seed: u32,
) {
  var rng = random.new(seed)
  var heap = new_heap(), held = Deque<Ref>()
  lasting = 1 + rng.below(300)
  rings = 1 + rng.below(5)
  ring_size = 1 + rng.below(5)
  size_to_lose = 1 + rng.below(30)
  frames_held = rng.below(5)
  inserts_per_frame = rings * (ring_size + size_to_lose)
  _ = add_ring(edit heap, lasting)
  for _ in 0..100 {
    for _ in 0..rings {
      ring = add_ring(edit heap, ring_size)
      heap.get(ring.id).actions.push(:lose_ring(size_to_lose))
      held.push_back(ring)
      if held.size > frames_held * rings and held.pop_front() is some(lost) { heap.release(lost) }
    }

    _ = heap.collect(:young)
    _ = heap.collect_step(40 * inserts_per_frame)
    expect heap.size() <= 3 * (lasting + (frames_held + 1) * inserts_per_frame)
  }
}
