import ./nodes { add, add_chain, link, new_heap }

test "an object lasts until its last reference is released" {
  var heap = new_heap()
  first = add(edit heap, "a")
  id = first.id
  second = heap.retain(id)
  expect heap.count(id) == 2
  heap.release(first)
  expect heap.count(id) == 1 and heap.get(id).name == "a"
  heap.release(second)
  expect not heap.has(id) and heap.size() == 0
}

test "freeing an object releases each of its links" {
  var heap = new_heap()
  parent = add(edit heap)
  child = add(edit heap)
  link(edit heap, parent.id, child.id)
  link(edit heap, parent.id, child.id)
  expect heap.count(child.id) == 3
  heap.release(parent)
  expect heap.count(child.id) == 1 and heap.size() == 1
}

test "releasing the head of a chain frees all of it" {
  var heap = new_heap()
  (head, _) = add_chain(edit heap, 10_000)
  heap.release(head)
  expect heap.size() == 0
}
