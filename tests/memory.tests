import cycles { Heap }
import sim
import ../bench/shapes { Node, Shape }

test "a collection allocates nothing, whatever shape the links have" {
  var heap = Heap<Node>.new(0, none)
  root = shapes.build(edit heap, each(Shape.all), 10_000)
  expect sim.bytes_allocated(() => _ = heap.collect()) == 0
  expect heap.size() == 10_000

  heap.release(root)
  expect sim.bytes_allocated(() => _ = heap.collect()) == 0
  expect heap.size() == 0
}

fn lose_rings(edit heap: Heap<Node>) {
  for _ in 0..10_000 {
    ring = shapes.build(edit heap, :ring, 2)
    heap.release(ring)
  }
}

test "a steady turnover of cycles needs no more memory" {
  var heap = Heap<Node>.new(0)
  expect sim.bytes_allocated(() => lose_rings(edit heap)) > 0
  expect sim.bytes_allocated(() => lose_rings(edit heap)) == 0
}
