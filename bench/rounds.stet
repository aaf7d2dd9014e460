// Prints what a round of steps costs beside a full collection, and what it does to later ones.
import cycles { Heap, Object, Ref }
import ./shapes { Array, Node, Shape }

const side = 2000
const size = side * side

const titles: List<Text> = [
  "collect", "list_held", "first round", "collect", "collect", "next round", "garbage", "by round",
]

fn time(work: fn()) -> Text {
  start = Clock.monotonic()
  work()
  "{(Clock.monotonic() - start).ms()} ms"
}

fn take_round<T: Object>(edit heap: Heap<T>) {
  while not heap.collect_step(10_000).is_finished {}
}

fn print_row(label: Str, cells: [Text]) {
  Console.print(label.pad_end(16) + cells.map(cell => cell.pad_start(12)).join(""))
}

// The last two times are for freeing the shape, whole and by a round. Each needs a heap of its own.
fn measure<T: Object>(label: Str, new_heap: fn() -> Heap<T>, build: fn(edit Heap<T>) -> Ref) {
  var heap = new_heap()
  _ = build(edit heap)
  _ = heap.collect()
  var times: List<Text> = [
    time(() => _ = heap.collect()),
    time(() => _ = heap.list_held()),
    time(() => take_round(edit heap)),
    time(() => _ = heap.collect()),
    time(() => _ = heap.collect()),
    time(() => take_round(edit heap)),
  ]

  for is_round in [false, true] {
    heap = new_heap()
    root = build(edit heap)
    heap.release(root)
    times.push(time(() => if is_round { take_round(edit heap) } else { _ = heap.collect() }))
  }

  print_row(label, times)
}

fn node_heap() -> Heap<Node> { Heap.new(0, none) }
fn array_heap() -> Heap<Array> { Heap.new(0, none) }

fn main() {
  print_row("", titles)
  for shape in Shape.all {
    measure(shape.name, node_heap, (edit heap) => shapes.build(edit heap, shape, size))
  }

  measure("table in order", array_heap, (edit heap) => shapes.add_table(edit heap, size, false))
  measure("shuffled table", array_heap, (edit heap) => shapes.add_table(edit heap, size, true))
  measure("grid", array_heap, (edit heap) => shapes.add_grid(edit heap, side))
}
