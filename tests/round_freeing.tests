// What a round of steps frees and spares, whatever the host does between them.
import cycles { Ref, Report, StepReport }
import ./nodes { add, add_chain, add_ring, finish_round, link, lose_ring, new_heap, release_kept }

test "one step finishes a round of an empty heap" {
  var heap = new_heap()
  expect heap.collect_step(1) == StepReport { is_finished: true }
}

test "a step inside a cleanup call does nothing" {
  var heap = new_heap()
  lost = lose_ring(edit heap, 2)
  heap.get(lost).actions = [:collect_step]
  _ = if each(true, false) { heap.collect().unreachable } else { finish_round(edit heap, 1).work }
  expect heap.host.step_reports == [StepReport {}] and heap.size() == 0
}

test "one round frees a chain of lost rings, whichever way it runs" {
  var heap = new_heap()
  held = add(edit heap)
  rings = List.filled_by(1000, _ => lose_ring(edit heap, 10))
  direction = each(1, -1)
  for index, ring in rings {
    link(edit heap, ring, held.id)
    if rings.get(index + direction) is some(neighbor) { link(edit heap, ring, neighbor) }
  }

  expect finish_round(edit heap, 50).unreachable == 10_000
  expect heap.size() == 1 and heap.count(held.id) == 1 and heap.host.cleaned.size == 10_000
}

test "moving a reference out of an object and back, after any steps, harms nothing" {
  var heap = new_heap()
  a = add(edit heap)
  ring = add_ring(edit heap, 2)
  b = ring.id
  c = heap.get(b).links[0].id
  heap.get(a.id).links.push(ring)

  // No two rounds take 60 steps, so the last choices leave the reference where it is.
  out_after = each(1..=60)
  back_after = each(out_after + 1..=61)
  var variable: Ref? = none, steps = 0, rounds = 0
  while rounds < 2 {
    rounds += Int(heap.collect_step(1).is_finished)
    steps += 1
    if steps == out_after { variable = heap.get(a.id).links.pop() }
    if steps == back_after and variable.take() is some(moved) { heap.get(a.id).links.push(moved) }
  }

  expect steps < 60 and heap.host.cleaned.is_empty()
  expect [a.id, b, c].map(id => heap.count(id)) == [1, 2, 1]
}

test "a lost object that's retained after any step is spared by that round" {
  var heap = new_heap()
  _ = add_ring(edit heap, 10)
  first = lose_ring(edit heap, 2)
  id = each(first, heap.get(first).links[0].id)
  var is_finished = false
  for _ in 0..each(1..=20 * 12) {
    is_finished = heap.collect_step(1).is_finished
    if not heap.host.cleaned.is_empty() { return }
  }

  found = heap.retain(id)
  if not is_finished { _ = finish_round(edit heap, 1) }
  expect heap.host.cleaned.is_empty() and heap.size() == 12
  expect heap.collect(:middle) == Report {}

  heap.release(found)
  _ = finish_round(edit heap, 1)
  expect heap.host.cleaned.size == 2 and heap.size() == 10
}

test "a lost object that's only looked at between steps is still freed" {
  var heap = new_heap()
  id = lose_ring(edit heap, 3)
  while not heap.collect_step(1).is_finished {
    look = heap.retain(id)
    heap.release(look)
  }

  expect heap.size() == 0
}

test "a ring that a step's cleanup call revives is spared, and later freed with no call" {
  var heap = new_heap()
  id = lose_ring(edit heap, 3)
  heap.get(id).actions = [:keep(id)]
  expect finish_round(edit heap, 1) is StepReport { unreachable: 3, revived: 3, .. }
  expect heap.host.cleaned.size == 3 and heap.size() == 3

  release_kept(edit heap)
  expect heap.collect(:middle) == Report {}
  _ = finish_round(edit heap, 1)
  expect heap.host.cleaned.size == 3 and heap.size() == 0
}

test "a young collection leaves out a round's objects, and a full one ends the round" {
  var heap = new_heap()
  large = add_ring(edit heap, 1000)
  _ = lose_ring(edit heap, 10)
  _ = heap.collect_step(10)
  _ = lose_ring(edit heap, 2)
  expect heap.collect(:young) == Report { checked: 2, unreachable: 2 }
  expect heap.collect() == Report { checked: 1010, unreachable: 10 } and heap.size() == 1000

  heap.release(large)
  _ = finish_round(edit heap, 10)
  expect heap.size() == 0
}

test "objects that are released during a round are gone at once" {
  var heap = new_heap()
  _ = add_ring(edit heap, 3)
  (chain, tail) = add_chain(edit heap, 5)
  expect not heap.collect_step(each(1..16)).is_finished
  heap.release(chain)
  expect heap.size() == 3 and not heap.has(tail) and heap.host.cleaned.size == 5

  if each(true, false) { _ = finish_round(edit heap, 1) }
  expect heap.collect() == Report { checked: 3 }
}

test "a round leaves newer objects in their generations" {
  var heap = new_heap()
  revived = lose_ring(edit heap, 4)
  heap.get(revived).actions = [:keep(revived)]
  _ = lose_ring(edit heap, 4)
  _ = heap.collect_step(1)
  size = each(1, 3, 9)
  middle = add_ring(edit heap, size)
  _ = heap.collect(:young)
  heap.release(middle)
  _ = lose_ring(edit heap, 2)

  expect finish_round(edit heap, 1).unreachable == 8
  expect heap.collect(:young) == Report { checked: 2, unreachable: 2 }
  expect heap.collect(:middle) == Report { checked: size, unreachable: size }
}
