// When an insert collects by itself, and which generation it takes.
import cycles { Generation, Heap, Id, Schedule }
import ./nodes { Journal, Node, add, add_chain, add_ring, lose_ring, new_heap }

// Loses one-object rings until the object is freed, and returns how many were inserted.
fn inserts_until_freed(edit heap: Heap<Node>, id: Id) -> Int {
  var inserts = 0
  while heap.has(id) {
    _ = lose_ring(edit heap, 1)
    inserts += 1
  }

  inserts
}

test "by default, the young are collected at 1,000 objects, and the ratio is ten" {
  var heap = Heap<Node>.new(Journal {})
  expect heap.schedule == Schedule { young_limit: 1000, ratio: 10 }
  ring = add_ring(edit heap, 1)
  id = ring.id
  _ = heap.collect(:young)
  heap.release(ring)

  // Nine more young collections make ten, and the next is of the middle generation.
  expect inserts_until_freed(edit heap, id) == 10 * 1000 + 1
}

test "young objects don't count as growth of the oldest generation" {
  var heap = new_heap()
  ring = add_ring(edit heap, 100)
  id = ring.id
  _ = heap.collect()
  heap.release(ring)

  // The heap doubles before each collection, but a full one waits until 800 have been checked.
  heap.schedule = Schedule { young_limit: 100, ratio: 1 }
  expect inserts_until_freed(edit heap, id) == 10 * 100 + 1
}

type Few = Int where 1 <= it <= 6

// Loses a ring that has survived one collection, and then returns how many inserts it takes to free
// it. The host goes through the turns again and again, and asks for each one's collections.
fn inserts_to_free(schedule: Schedule, survived: Generation, turns: [List<Generation>]) -> Int {
  var heap = new_heap(schedule), inserts = 0
  first = add_ring(edit heap, 1)
  id = first.id
  _ = heap.collect(survived)
  heap.release(first)
  while heap.has(id) and inserts < 1000 {
    _ = lose_ring(edit heap, 1)
    for generation in turns[inserts % turns.size] { _ = heap.collect(generation) }
    inserts += 1
  }

  inserts
}

test "asking for collections never keeps a lost cycle longer" (
  young_limit: Few,
  ratio: Few,
  survived: Generation,
  requests: List<List<Bool>>,
) {
  schedule = Schedule { young_limit, ratio }
  var turns =
    requests.map(turn => turn.map(is_young => if is_young { Generation.young } else { :middle }))

  turns.push([])
  unasked = inserts_to_free(schedule, survived, [[]])
  expect unasked < 1000 and inserts_to_free(schedule, survived, turns) <= unasked
}

test "old garbage is found in the end, even if nothing else grows old" {
  var heap = new_heap(Schedule { young_limit: 10 })
  old_ring = add_ring(edit heap, 200)
  id = old_ring.id
  _ = heap.collect()
  heap.release(old_ring)
  for made in 0..2000 {
    if made < 1600 { expect heap.has(id) }
    _ = lose_ring(edit heap, 1)
  }

  expect not heap.has(id)
}

test "the links of a value that's being inserted are outside holders" {
  var heap = new_heap(Schedule { young_limit: 1, ratio: 1 })
  (_, tail) = add_chain(edit heap, 100)
  expect heap.has(tail) and heap.size() == 100 and heap.host.cleaned.is_empty()
}

test "an insert inside a cleanup call doesn't start a collection" {
  var heap = new_heap()
  _ = lose_ring(edit heap, 2)
  parent = heap.insert(Node { name: "parent", actions: [:adopt_new] })
  heap.schedule = Schedule { young_limit: 1 }
  heap.release(parent)
  expect heap.host.cleaned == ["parent", "new"] and heap.size() == 2

  _ = add(edit heap)
  expect heap.size() == 1
}

test "a finished round counts as a full collection" {
  var stepped = new_heap(), whole = new_heap()
  _ = add_ring(edit stepped, 100)
  _ = add_ring(edit whole, 100)
  for _ in 0..5 {
    _ = stepped.collect(:middle)
    _ = whole.collect(:middle)
  }

  first = add_ring(edit stepped, 1)
  second = add_ring(edit whole, 1)
  ids = (first.id, second.id)
  while not stepped.collect_step(7).is_finished { _ = stepped.collect(:young) }
  _ = whole.collect()
  stepped.release(first)
  whole.release(second)
  stepped.schedule = Schedule { young_limit: 10, ratio: 2 }
  whole.schedule = stepped.schedule
  expect inserts_until_freed(edit stepped, ids.0) == inserts_until_freed(edit whole, ids.1)
}
