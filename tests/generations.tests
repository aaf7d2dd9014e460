import cycles { Generation, Report }
import ./nodes { add, add_chain, add_ring, link, lose_ring, new_heap }

test "a survivor is left out of younger collections from then on" {
  var heap = new_heap()
  ring = add_ring(edit heap, 3)
  expect heap.collect(:young).checked == 3
  expect heap.collect(:young).checked == 0
  expect heap.collect(:middle).checked == 3

  heap.release(ring)
  expect heap.collect(:middle) == Report {}
  expect heap.collect(:oldest) == Report { checked: 3, unreachable: 3 }
}

test "a link from an older object is an outside holder" {
  var heap = new_heap()
  parent = add(edit heap)
  _ = heap.collect(each(Generation.all))
  ring = add_ring(edit heap, 2)
  id = ring.id
  heap.get(parent.id).links.push(ring)
  expect heap.collect(:young) == Report { checked: 2 }
  expect heap.count(id) == 2
}

test "a cycle across generations is freed by a collection that covers all of it" {
  var heap = new_heap()
  older = add(edit heap)
  _ = heap.collect(:young)
  younger = add(edit heap)
  link(edit heap, older.id, younger.id)
  link(edit heap, younger.id, older.id)
  heap.release(older)
  heap.release(younger)
  expect heap.collect(:young) == Report { checked: 1 }
  expect heap.collect(:middle) == Report { checked: 2, unreachable: 2 }
}

test "older objects that only young garbage holds are freed with it" {
  var heap = new_heap()
  (chain, _) = add_chain(edit heap, 3)
  _ = heap.collect()
  ring = lose_ring(edit heap, 2)
  heap.get(ring).links.push(chain)
  expect heap.collect(:young) == Report { checked: 2, unreachable: 2 }
  expect heap.size() == 0
}

test "freeing an old object leaves the others in their generations" {
  var heap = new_heap()
  oldest = add(edit heap)
  _ = heap.collect()
  middle = add_ring(edit heap, 3)
  _ = heap.collect(:young)
  young = add_ring(edit heap, 2)
  heap.release(oldest)
  heap.release(middle)
  heap.release(young)
  expect heap.collect(:young) == Report { checked: 2, unreachable: 2 }
  expect heap.collect(:middle) == Report { checked: 3, unreachable: 3 }
}
