import cycles { Heap, Id, Object, Ref }
import sim
import ../bench/shapes { Node, Shape }

test "a collection allocates nothing, whatever shape the links have" {
  var heap = Heap<Node>.new(0, none)
  root = shapes.build(edit heap, each(Shape.all), 10_000)
  expect sim.bytes_allocated(() => _ = heap.collect()) == 0
  expect heap.size() == 10_000

  heap.release(root)
  expect sim.bytes_allocated(() => _ = heap.collect()) == 0
  expect heap.size() == 0
}

test "a round of steps allocates nothing, whatever shape the links have" {
  var heap = Heap<Node>.new(0, none)
  root = shapes.build(edit heap, each(Shape.all), 10_000)
  _ = shapes.build(edit heap, :ring, 100)
  heap.release(root)
  expect sim.bytes_allocated(() => while not heap.collect_step(100).is_finished {}) == 0
  expect heap.size() == 100
}

test "listing what's held allocates only the list, at 16 bytes an entry" {
  var heap = Heap<Node>.new(0, none)
  root = shapes.build(edit heap, each(Shape.all), 10_000)
  heap.release(root)
  expect sim.bytes_allocated(() => _ = heap.list_held()) == 0

  for _ in 0..100 { _ = heap.insert(Node {}) }
  expect sim.bytes_allocated(() => _ = heap.list_held()) == 100 * 16
}

fn lose_rings(edit heap: Heap<Node>) {
  for _ in 0..10_000 {
    ring = shapes.build(edit heap, :ring, 2)
    heap.release(ring)
  }
}

test "a steady turnover of cycles needs no more memory" {
  var heap = Heap<Node>.new(0)
  expect sim.bytes_allocated(() => lose_rings(edit heap)) > 0
  expect sim.bytes_allocated(() => lose_rings(edit heap)) == 0
}

// With no links it can be copied, and a copy of a heap asks for just the memory that it's using.
data Blob { bytes: List<u8> = [] }

Blob is Object {
  Host = Int

  fn each_link(self, _visit: fn(Ref)) {}
  fn clean_up(edit _heap: Heap<Blob>, _id: Id) {}
}

fn bytes_in_use<T: Copy>(value: T) -> Int {
  var copies = List<T>()
  copies.reserve(1)
  sim.bytes_allocated(() => copies.push(value))
}

test "each object has 24 bytes of bookkeeping, and 4 of padding beside a list" {
  var heap = Heap<Blob>.new(0)
  for _ in 0..1024 { _ = heap.insert(Blob {}) }
  values = List.filled(1024, some(Blob {}))
  expect bytes_in_use(heap) - bytes_in_use(values) == (24 + 4) * 1024
}

test "a freed object's own memory is given back at once" {
  var heap = Heap<Blob>.new(0)
  blob = heap.insert(Blob { bytes: List.filled(4096, 0) })
  before = bytes_in_use(heap)
  heap.release(blob)
  expect bytes_in_use(heap) == before - 4096
}
