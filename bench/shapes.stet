// Large heaps of several shapes, for the benchmark and for test/large.stet.
import cycles { Heap, Id, Object, Ref }
import random

pub data Node { left: Ref? = none, right: Ref? = none }

pub Node is Object {
  Host = Int  // The number of cleanup calls so far.

  fn each_link(self, visit: fn(Ref)) {
    if @left is some(link) { visit(link) }
    if @right is some(link) { visit(link) }
  }

  spec fn refs(self) -> [Ref] {
    (if @left is some(link) { [link] } else { [] }) + if @right is some(link) { [link] } else { [] }
  }

  fn clean_up(edit heap: Heap<Node>, _id: Id) { heap.host += 1 }
}

pub type Shape = ring | tree | tangle

// Builds objects that can all reach each other, and returns the only outside reference to them.
pub fn build(edit heap: Heap<Node>, shape: Shape, size: Size) -> Ref {
  require size >= 2

  root = heap.insert(Node {})
  rest = match shape {
    :ring => add_chain(edit heap, size - 1, root.id)
    :tree => add_tree(edit heap, size - 1, root.id)
    :tangle => add_tangle(edit heap, size - 1, root.id)
  }

  heap.get(root.id).left = rest
  root
}

fn add_chain(edit heap: Heap<Node>, size: Size, root: Id) -> Ref {
  var head = heap.retain(root)
  for _ in 0..size { head = heap.insert(Node { left: head }) }
  head
}

// The leaves link back to the root.
fn add_tree(edit heap: Heap<Node>, size: Size, root: Id) -> Ref {
  decreases size

  if size == 0 { return heap.retain(root) }
  left = add_tree(edit heap, size / 2, root)
  right = add_tree(edit heap, (size - 1) / 2, root)
  heap.insert(Node { left, right })
}

// The left links make a chain in a random order, and the right ones go anywhere, so nearly every
// link misses the cache.
fn add_tangle(edit heap: Heap<Node>, size: Size, root: Id) -> Ref {
  var rng = random.new(1)
  var nodes = List.filled_by(size, _ => heap.insert(Node {}))
  ids = nodes.map(node => node.id)
  rng.shuffle(edit nodes)

  var head = heap.retain(root)
  for node in take nodes {
    right = heap.retain(ids[rng.below(size)])
    heap.get(node.id) = Node { left: head, right }
    head = node
  }

  head
}
