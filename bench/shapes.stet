// Large heaps of several shapes, for any benchmark, test or proof that needs one.
import cycles { Heap, Id, Object, Ref }
import random

// This owns no memory, so any time or allocation that's measured is the heap's own.
pub data Node { left: Ref? = none, right: Ref? = none }

pub Node is Object {
  Host = Int  // The number of cleanup calls so far.

  fn each_link(self, visit: fn(Ref)) {
    if @left is some(link) { visit(link) }
    if @right is some(link) { visit(link) }
  }

  spec fn refs(self) -> [Ref] {
    (if @left is some(link) { [link] } else { [] }) + if @right is some(link) { [link] } else { [] }
  }

  fn clean_up(edit heap: Heap<Node>, _id: Id) { heap.host += 1 }
}

pub type Shape = ring | tree | tangle

// Builds objects that can all reach each other, and returns the only outside reference to them.
pub fn build(edit heap: Heap<Node>, shape: Shape, size: Size) -> Ref {
  require size >= 2

  root = heap.insert(Node {})
  rest = match shape {
    :ring => add_chain(edit heap, size - 1, root.id)
    :tree => add_tree(edit heap, size - 1, root.id)
    :tangle => add_tangle(edit heap, size - 1, root.id)
  }

  heap.get(root.id).left = rest
  root
}

fn add_chain(edit heap: Heap<Node>, size: Size, root: Id) -> Ref {
  var head = heap.retain(root)
  for _ in 0..size { head = heap.insert(Node { left: head }) }
  head
}

// The leaves link back to the root.
fn add_tree(edit heap: Heap<Node>, size: Size, root: Id) -> Ref {
  decreases size

  if size == 0 { return heap.retain(root) }
  left = add_tree(edit heap, size / 2, root)
  right = add_tree(edit heap, (size - 1) / 2, root)
  heap.insert(Node { left, right })
}

// The left links make a chain in a random order, and the right ones go anywhere, so nearly every
// link misses the cache.
fn add_tangle(edit heap: Heap<Node>, size: Size, root: Id) -> Ref {
  var rng = random.new(1)
  var nodes = List.filled_by(size, _ => heap.insert(Node {}))
  ids = nodes.map(node => node.id)
  rng.shuffle(edit nodes)

  var head = heap.retain(root)
  for node in take nodes {
    right = heap.retain(ids[rng.below(size)])
    heap.get(node.id) = Node { left: head, right }
    head = node
  }

  head
}

// Grids and tables need more links than a Node has. A list in Node would slow every other
// benchmark.
pub data Array { links: List<Ref> = [] }

pub Array is Object {
  Host = Int

  fn each_link(self, visit: fn(Ref)) {
    for link in @links { visit(link) }
  }

  spec fn refs(self) -> [Ref] { @links }

  fn clean_up(edit _heap: Heap<Array>, _id: Id) {}
}

// The objects are made row by row, and each links to its four neighbors. Returns a corner.
pub fn add_grid(edit heap: Heap<Array>, side: Size) -> Ref {
  squares = List.filled_by(side * side, _ => heap.insert(Array {}))
  for index, square in squares {
    if index % side > 0 { link_both_ways(edit heap, square.id, squares[index - 1].id) }
    if index >= side {
      link_both_ways(edit heap, square.id, squares[index - side].id)
    }
  }

  corner = heap.retain(squares[0].id)
  for square in take squares { heap.release(square) }
  corner
}

fn link_both_ways(edit heap: Heap<Array>, first: Id, second: Id) {
  for (from, to) in [(first, second), (second, first)] {
    link = heap.retain(to)
    heap.get(from).links.push(link)
  }
}

// Returns an object that links to itself, and then to all the others.
pub fn add_table(edit heap: Heap<Array>, size: Size, is_shuffled: Bool) -> Ref {
  var rng = random.new(1)
  var entries = List.filled_by(size, _ => heap.insert(Array {}))
  if is_shuffled { rng.shuffle(edit entries[1..]) }
  root = heap.retain(entries[0].id)
  heap.get(root.id).links = entries
  root
}
