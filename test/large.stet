// Collects heaps that are too deep for any recursion, and too large for any quadratic step.
import cycles { Heap, Report }
import ../bench/shapes { Node, Shape }

const size = 2_000_000

fn is_collected_exactly(shape: Shape) -> Bool {
  var heap = Heap<Node>.new(0)
  root = shapes.build(edit heap, shape, size)
  count = heap.count(root.id)
  if heap.collect() != Report { checked: size } { return false }
  if heap.count(root.id) != count or heap.host != 0 { return false }

  heap.release(root)
  if heap.collect() != Report { checked: size, unreachable: size } { return false }
  heap.size() == 0 and heap.host == size
}

fn main() -> u8 {
  for shape in Shape.all {
    if not is_collected_exactly(shape) {
      Console.print("the {shape} was collected wrongly")
      return 1
    }
  }

  0
}
