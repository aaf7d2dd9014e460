// The objects that the tests use.
import cycles { Heap, Id, Object, Ref }

pub data Node { name: Text = "", links: List<Ref> = [] }

pub Node is Object {
  fn each_link(self, visit: fn(Ref)) {
    for link in @links { visit(link) }
  }
}

pub fn new_heap() -> Heap<Node> { Heap.new() }
pub fn add(edit heap: Heap<Node>, name: Str = "") -> Ref { heap.insert(Node { name }) }

pub fn link(edit heap: Heap<Node>, from: Id, to: Id) {
  reference = heap.retain(to)
  heap.get(from).links.push(reference)
}

// Returns the head of a new chain, and the id of its tail.
pub fn add_chain(edit heap: Heap<Node>, size: Int) -> (Ref, Id) {
  var head = add(edit heap)
  tail = head.id
  for _ in 1..size { head = heap.insert(Node { links: [head] }) }
  (head, tail)
}

// Returns the only outside reference to a new ring.
pub fn add_ring(edit heap: Heap<Node>, size: Int) -> Ref {
  (head, tail) = add_chain(edit heap, size)
  link(edit heap, tail, head.id)
  head
}
