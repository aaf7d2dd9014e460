// Collects and lists heaps that are too deep for any recursion, and too large for anything
// quadratic.
import cycles { Heap, Held, Report }
import ../bench/shapes { Node, Shape }

const size = 2_000_000
const budget = 10_000

fn is_collected_exactly(shape: Shape) -> Bool {
  var heap = Heap<Node>.new(0)
  root = shapes.build(edit heap, shape, size)
  count = heap.count(root.id)
  if heap.collect() != Report { checked: size } { return false }
  if heap.count(root.id) != count or heap.host != 0 { return false }

  heap.release(root)
  if heap.collect() != Report { checked: size, unreachable: size } { return false }
  heap.size() == 0 and heap.host == size
}

// Returns whether a round ended within its limit of steps, none of which had more work than `most`.
fn takes_round(edit heap: Heap<Node>, most: Int) -> Bool {
  for _ in 0..1 + 20 * heap.size() / budget {
    step = heap.collect_step(budget)
    if step.work > most { return false }
    if step.is_finished { return true }
  }

  false
}

fn is_collected_in_steps(shape: Shape) -> Bool {
  var heap = Heap<Node>.new(0)
  root = shapes.build(edit heap, shape, size)
  if not takes_round(edit heap, budget) or heap.size() != size or heap.host != 0 { return false }

  heap.release(root)
  takes_round(edit heap, budget + 20 * size) and heap.size() == 0 and heap.host == size
}

fn lists_only_holders() -> Bool {
  var heap = Heap<Node>.new(0, none)
  var ids = List.filled(1, shapes.build(edit heap, :ring, size).id)
  for index in 0..2 {
    next = heap.get(ids[index]).left?.id else return false
    ids.push(heap.retain(next).id)
  }

  for _ in 0..1000 {
    lost = shapes.build(edit heap, :ring, 10)
    link = heap.retain(ids[0])
    heap.get(lost.id).right = link
    heap.release(lost)
  }

  for _ in 0..2 {
    listed = heap.list_held()
    if listed.size != 3 or not ids.all(id => listed.has(Held { id, holders: 1 })) { return false }
  }

  heap.host == 0 and heap.collect().unreachable == 10_000
}

fn main() -> u8 {
  for shape in Shape.all {
    if not (is_collected_exactly(shape) and is_collected_in_steps(shape)) {
      Console.print("the {shape} was collected wrongly")
      return 1
    }
  }

  if not lists_only_holders() {
    Console.print("the list of what's held was wrong")
    return 1
  }

  0
}
