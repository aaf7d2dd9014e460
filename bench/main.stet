// Prints the time per object of each thing that a heap does.
import cycles { Heap }
import ./shapes { Node, Shape }

const size = 10_000_000

fn time(label: Str, work: fn()) {
  start = Clock.monotonic()
  work()
  nanoseconds = (Clock.monotonic() - start).float_seconds() * 1e9 / F64(size)
  Console.print("{label.pad_end(32)}{nanoseconds.to_fixed(1).pad_start(6)} ns")
}

fn time_short_lives() {
  var heap = Heap<Node>.new(0)
  time(
    "insert and release",
    () => for _ in 0..size {
      node = heap.insert(Node {})
      heap.release(node)
    },
  )

  time(
    "make, lose and collect pairs",
    () => for _ in 0..size / 2 {
      pair = shapes.build(edit heap, :ring, 2)
      heap.release(pair)
    },
  )
}

fn time_shape(shape: Shape) {
  var heap = Heap<Node>.new(0), holder = Node {}
  time("{shape}: build", () => holder.left = shapes.build(edit heap, shape, size))
  time("{shape}: collect, all alive", () => _ = heap.collect())
  time("{shape}: collect again", () => _ = heap.collect())
  time("{shape}: list what's held", () => _ = heap.list_held())
  if holder.left.take() is some(root) { heap.release(root) }
  time("{shape}: collect, all garbage", () => _ = heap.collect())
}

fn main() {
  time_short_lives()
  for shape in Shape.all { time_shape(shape) }
}
