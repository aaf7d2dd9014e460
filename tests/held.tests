// The list of the objects that are held from outside.
import cycles { Heap, Held, Id, Report }
import ./nodes { Node, add, add_ring, link, new_heap }

fn expect_held(edit heap: Heap<Node>, expected: [(Id, Int)]) {
  listed = heap.list_held()
  expect listed.size == expected.size
  for (id, holders) in expected { expect listed.has(Held { id, holders }) }
}

test "the list follows an object's retains and releases" {
  var heap = new_heap()
  expect_held(edit heap, [])
  first = add(edit heap)
  expect_held(edit heap, [(first.id, 1)])
  second = heap.retain(first.id)
  third = heap.retain(first.id)
  expect_held(edit heap, [(first.id, 3)])

  heap.release(first)
  heap.release(second)
  heap.release(third)
  expect_held(edit heap, [])
}

test "a lost ring isn't listed, and asking doesn't free it" {
  var heap = new_heap()
  ring = add_ring(edit heap, 2)
  expect_held(edit heap, [(ring.id, 1)])
  heap.release(ring)
  expect_held(edit heap, [])
  expect heap.size() == 2 and heap.host.cleaned.is_empty()
  expect heap.collect().unreachable == 2
}

test "each link is subtracted, until it's moved into a variable" {
  var heap = new_heap()
  a = add(edit heap)
  b = add(edit heap)
  for from in [a.id, a.id, b.id] { link(edit heap, from, b.id) }
  expect_held(edit heap, [(a.id, 1), (b.id, 1)])

  moved = heap.get(a.id).links.pop() else panic("A has two links")
  expect_held(edit heap, [(a.id, 1), (moved.id, 2)])
  expect heap.count(b.id) == 4
}

test "an overwritten reference is listed, and what it reaches isn't" {
  var heap = new_heap()
  ring = add_ring(edit heap, 1000)
  leaked = ring.id
  a = heap.insert(Node { links: [ring] })
  heap.get(a.id).links = []
  expect heap.collect() == Report { checked: 1001 } and heap.size() == 1001
  expect_held(edit heap, [(a.id, 1), (leaked, 1)])
}

test "a link from an older object isn't a holder, and asking promotes nothing" {
  var heap = new_heap()
  a = add(edit heap)
  _ = heap.collect()
  b = add(edit heap)
  heap.get(a.id).links.push(b)
  expect_held(edit heap, [(a.id, 1)])
  expect heap.collect(:young) == Report { checked: 1 }
}
