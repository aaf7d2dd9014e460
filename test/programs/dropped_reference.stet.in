// README.md's `print_dropped` has to find one dropped reference among a million.

fn main() {
  var heap = Heap<Node>.new([])
  held = List.filled_by(1_000_000, number => heap.insert(Node { name: "{number}" }))
  _ = heap.retain(held[654_321].id)
  print_dropped(edit heap, held.map(reference => reference.id))
}
