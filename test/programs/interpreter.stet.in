// A user's claim about a heap whose cleanup calls run a recursive interpreter.
import local/cycles { Heap, Id, Object, Ref }

data Node { links: List<Ref> = [], depth: Size = 0 }

Node is Object {
  Host = Int

  fn each_link(self, visit: fn(Ref)) {
    for link in @links { visit(link) }
  }

  spec fn refs(self) -> [Ref] { @links }

  fn clean_up(edit heap: Heap<Node>, id: Id) {
    claim heap.suits_cleanup(old heap)

    depth = heap.get(id).depth
    interpret(edit heap, depth)
  }
}

fn interpret(edit heap: Heap<Node>, depth: Size) {
  claim heap.suits_cleanup(old heap)

  if depth == 0 { return }
  frame = heap.insert(Node {})
  interpret(edit heap, depth - 1)
  heap.release(frame)
}

fn add(edit heap: Heap<Node>) -> Ref {
  claim heap.count(result.id) == 1

  heap.insert(Node { depth: 2 })
}

fn main() {
  var heap = Heap<Node>.new(0)
  node = add(edit heap)
  heap.release(node)
  Console.print("{heap.size()}")
}
