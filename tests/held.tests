// The list of the objects that are held from outside.
import cycles { Held, Id, Ref, Report, Schedule }
import ../test/support/meter { Meter }
import ./nodes { Node, add, add_ring, expect_held, link, lose_ring, new_heap }

test "the list of what's held follows an object's retains and releases" {
  var heap = new_heap()
  expect_held(edit heap, [])
  first = add(edit heap)
  expect_held(edit heap, [first.id])
  second = heap.retain(first.id)
  third = heap.retain(first.id)
  expect_held(edit heap, [first.id, first.id, first.id])

  heap.release(first)
  heap.release(second)
  heap.release(third)
  expect_held(edit heap, [])
}

test "listing what's held leaves out a lost ring, and doesn't free it" {
  var heap = new_heap()
  ring = add_ring(edit heap, 2)
  expect_held(edit heap, [ring.id])
  heap.release(ring)
  expect_held(edit heap, [])
  expect heap.size() == 2 and heap.host.cleaned.is_empty()
  expect heap.collect().unreachable == 2
}

test "a link counts as a holder only once it's moved into a variable" {
  var heap = new_heap()
  a = add(edit heap)
  b = add(edit heap)
  for from in [a.id, a.id, b.id] { link(edit heap, from, b.id) }
  expect_held(edit heap, [a.id, b.id])

  moved = heap.get(a.id).links.pop() else panic("A has two links")
  expect_held(edit heap, [a.id, moved.id, moved.id])
  expect heap.count(b.id) == 4
}

test "an overwritten reference is listed as held, and what it reaches isn't" {
  var heap = new_heap()
  ring = add_ring(edit heap, 1000)
  leaked = ring.id
  a = heap.insert(Node { links: [ring] })
  heap.get(a.id).links = []
  expect heap.collect() == Report { checked: 1001 } and heap.size() == 1001
  expect_held(edit heap, [a.id, leaked])
}

test "listing what's held leaves out a link from an older object, and promotes nothing" {
  var heap = new_heap()
  a = add(edit heap)
  _ = heap.collect()
  b = add(edit heap)
  heap.get(a.id).links.push(b)
  expect_held(edit heap, [a.id])
  expect heap.collect(:young) == Report { checked: 1 }
}

test "a cleanup call can list what's held while other objects are waiting to be freed" {
  var heap = new_heap()
  held = add(edit heap)
  children = List.filled_by(3, _ => heap.insert(Node { actions: [:list_held] }))
  for child in children { link(edit heap, child.id, held.id) }
  parent = heap.insert(Node { links: children })
  heap.release(parent)
  only = Held { id: held.id, holders: 1 }
  expect heap.host.held_lists == [[only], [only], [only]]
  expect heap.size() == 1 and heap.count(held.id) == 1
}

test "a cleanup call sees the reference by which it revives its ring" {
  var heap = new_heap()
  id = lose_ring(edit heap, 3)
  heap.get(id).actions = [:list_held, :keep(id), :list_held]
  expect heap.collect() == Report { checked: 3, unreachable: 3, revived: 3 }
  expect heap.host.held_lists == [[], [Held { id, holders: 1 }]]
}

test "the references in a value are outside until its insert has stored it" {
  var heap = new_heap(Schedule { young_limit: 2 })
  child = add(edit heap)
  id = child.id
  lost = lose_ring(edit heap, 1)
  heap.get(lost).actions = [:list_held]
  parent = heap.insert(Node { links: [child] })
  expect heap.host.held_lists == [[Held { id, holders: 1 }]]
  expect_held(edit heap, [parent.id])
}

test "listing what's held between steps makes no difference to the round" {
  var heaps = [new_heap(), new_heap()]
  release_after = each(1..=30)
  var ids = List<Id>(), passing = List<Ref>()
  for edit heap in heaps {
    ids.push(add_ring(edit heap, 3).id)
    passing.push(add(edit heap))
    _ = lose_ring(edit heap, 4)
  }

  var steps = 0, is_finished = false
  while not is_finished {
    expect_held(edit heaps[0], [ids[0]] + passing.first_items(1).map(reference => reference.id))
    step = heaps[0].collect_step(1)
    expect step == heaps[1].collect_step(1)
    is_finished = step.is_finished
    steps += 1
    if steps == release_after {
      for edit heap in heaps { heap.release(passing.remove(0)) }
    }
  }

  expect steps >= 30 and heaps[0].size() == 3
}

test "listing what's held takes two looks at each object" {
  var heap = new_heap()
  _ = add_ring(edit heap, 1000)
  _ = lose_ring(edit heap, 500)
  _ = heap.list_held()
  expect Meter.looks() == 2 * 1500
}
