// These tests look inside the heap. Those in tests/ see only what a user does.
import ./tests/nodes { add, add_ring, insert_and_release, link, lose_ring, new_heap }

test "a freed object isn't mistaken for the one that takes its slot" {
  var heap = new_heap()
  first = add(edit heap)
  stale = first.id
  heap.release(first)
  second = add(edit heap)
  expect second.id.slot == stale.slot
  expect heap.has(second.id) and not heap.has(stale)
}

test "a slot is retired before its version can wrap around" {
  var heap = new_heap()
  insert_and_release(edit heap)
  heap.cells[0].version = last_version - 1

  last = add(edit heap)
  stale = last.id
  expect stale.slot == 0
  heap.release(last)
  next = add(edit heap)
  expect next.id.slot == 1 and heap.size() == 1 and not heap.has(stale)
  expect heap.ledger.references == 1
}

test "a collection drops the values that it frees" {
  var heap = new_heap()
  _ = lose_ring(edit heap, 3)
  _ = heap.collect()
  expect heap.cells.size == 3 and heap.cells.all(cell => cell.value is none)
}

test "the total of the counts follows each way of making and losing a reference" {
  var heap = new_heap()
  held = add(edit heap)
  ring = add_ring(edit heap, 3)
  link(edit heap, ring.id, held.id)
  link(edit heap, ring.id, ring.id)
  expect heap.ledger.references == 7

  heap.release(ring)
  expect heap.ledger.references == 6
  _ = heap.collect()
  expect heap.ledger.references == 1
  heap.release(held)
  expect heap.ledger.references == 0
}

test "the schedule doesn't count a round's holes as objects" {
  var heap = new_heap()
  _ = add_ring(edit heap, 3)
  passing = add(edit heap)
  _ = heap.collect_step(1)
  heap.release(passing)
  expect heap.ledger.holes == 1 and sizes_of(heap.ledger).objects == 3
}
