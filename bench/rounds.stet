// Prints what a round of steps costs beside a full collection, and what it does to later ones.
import cycles { Heap, Id, Object, Ref }
import random

const side = 2000
const size = side * side

data Node { links: List<Ref> = [] }

Node is Object {
  Host = Int

  fn each_link(self, visit: fn(Ref)) {
    for link in @links { visit(link) }
  }

  spec fn refs(self) -> [Ref] { @links }

  fn clean_up(edit _heap: Heap<Node>, _id: Id) {}
}

type Shape = ring | table_in_order | tree | grid | shuffled_table | random_links

fn link(edit heap: Heap<Node>, from: Id, to: Id) {
  reference = heap.retain(to)
  heap.get(from).links.push(reference)
}

fn link_neighbors(edit heap: Heap<Node>, first: Id, second: Id) {
  link(edit heap, first, second)
  link(edit heap, second, first)
}

// The objects are in memory in the order of their numbers, and the first reaches all the others.
fn build(edit heap: Heap<Node>, shape: Shape) -> Ref {
  var rng = random.new(1)
  nodes = List.filled_by(size, _ => heap.insert(Node {}))
  var ids = nodes.map(node => node.id)
  if shape is :shuffled_table | :random_links { rng.shuffle(edit ids[1..]) }
  for index, id in ids {
    match shape {
      :ring => link(edit heap, id, ids[(index + 1) % size])
      :table_in_order | :shuffled_table => link(edit heap, ids[0], id)
      :tree => link(edit heap, ids[index / 2], id)
      :grid => {
        if index % side > 0 { link_neighbors(edit heap, id, ids[index - 1]) }
        if index >= side { link_neighbors(edit heap, id, ids[index - side]) }
      }
      :random_links => {
        link(edit heap, id, ids[(index + 1) % size])
        link(edit heap, id, ids[rng.below(size)])
      }
    }
  }

  root = heap.retain(ids[0])
  for node in take nodes { heap.release(node) }
  root
}

fn time(work: fn()) -> Text {
  start = Clock.monotonic()
  work()
  "{(Clock.monotonic() - start).ms()} ms".pad_start(12)
}

fn take_round(edit heap: Heap<Node>) {
  while not heap.collect_step(10_000).is_finished {}
}

fn main() {
  titles = ["collect", "list_held", "first round", "collect", "collect", "next round"]
  Console.print("".pad_end(16) + titles.map(title => title.pad_start(12)).join(""))
  for shape in Shape.all {
    var heap = Heap<Node>.new(0, none)
    _ = build(edit heap, shape)
    _ = heap.collect()
    times = [
      time(() => _ = heap.collect()),
      time(() => _ = heap.list_held()),
      time(() => take_round(edit heap)),
      time(() => _ = heap.collect()),
      time(() => _ = heap.collect()),
      time(() => take_round(edit heap)),
    ]

    Console.print(shape.name.pad_end(16) + times.join(""))
  }
}
