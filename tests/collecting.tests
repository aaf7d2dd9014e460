import cycles { Ref, Report }
import ./nodes { add, add_ring, link, lose_ring, new_heap }

test "an empty heap has nothing to collect" {
  var heap = new_heap()
  expect heap.collect() == Report {}
}

test "a ring survives while it's held, and is freed once it isn't" {
  size = each(1, 2, 3, 10_000)
  var heap = new_heap()
  ring = add_ring(edit heap, size)
  expect heap.collect() == Report { checked: size }
  expect heap.count(ring.id) == 2

  heap.release(ring)
  expect heap.size() == size
  expect heap.collect() == Report { checked: size, unreachable: size }
  expect heap.size() == 0
}

test "a survivor loses just the counts that the garbage held" {
  var heap = new_heap()
  ring = lose_ring(edit heap, 2)
  survivor = add(edit heap)
  link(edit heap, ring, survivor.id)
  link(edit heap, ring, survivor.id)
  link(edit heap, survivor.id, survivor.id)
  expect heap.collect() == Report { checked: 3, unreachable: 2 }
  expect heap.count(survivor.id) == 2
}

test "the host can move a reference in and out of an object without telling the heap" {
  var heap = new_heap()
  only = add(edit heap)
  id = only.id
  heap.get(id).links.push(only)
  moved_out = replace(edit heap.get(id).links, [])
  expect heap.collect().unreachable == 0 and heap.count(id) == 1

  heap.get(id).links = moved_out
  expect heap.collect().unreachable == 1 and not heap.has(id)
}

fn has_bit(bits: Int, index: Int) -> Bool { ((bits >> index) & 1) == 1 }

test "a collection is exact for every graph of three objects, with every choice of holders" {
  for links in 0..512 {
    for holders in 0..8 {
      var heap = new_heap()
      references = List.filled_by(3, _ => add(edit heap))
      ids = references.map(reference => reference.id)
      for pair in 0..9 {
        if has_bit(links, pair) { link(edit heap, ids[pair / 3], ids[pair % 3]) }
      }

      var held = List<Ref>()
      for index, reference in take references {
        if has_bit(holders, index) { held.push(reference) } else { heap.release(reference) }
      }

      // No path needs more than two links.
      var alive = holders
      for _ in 0..2 {
        for pair in 0..9 {
          if has_bit(links, pair) and has_bit(alive, pair / 3) { alive |= 1 << (pair % 3) }
        }
      }

      _ = heap.collect()
      for to, id in ids {
        expect heap.has(id) == has_bit(alive, to)
        inside = [0, 1, 2].count(from => has_bit(alive, from) and has_bit(links, from * 3 + to))
        if heap.has(id) { expect heap.count(id) == inside + Int(has_bit(holders, to)) }
      }
    }
  }
}
