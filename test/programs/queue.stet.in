// With README.md's `drop_head`, a queue of a million has to keep its steps short.

// Adds an object after the tail, and returns its id.
fn append(edit heap: Heap<Node>, tail: Id, name: Str) -> Id {
  added = heap.insert(Node { name })
  id = added.id
  heap.get(tail).links.push(added)
  id
}

fn drop_head_by_retaining(edit heap: Heap<Node>, holder: Id) {
  head = heap.get(holder).links.remove(0)
  second = heap.retain(heap.get(head.id).links[0].id)
  heap.get(holder).links.push(second)
  heap.release(head)
}

fn expect_short_steps(advance: fn(edit Heap<Node>, Id)) {
  var heap = Heap<Node>.new([], none)
  holder = heap.insert(Node { name: "holder" })
  var tail = holder.id
  for number in 0..1_000_000 { tail = append(edit heap, tail, "{number}") }
  for _ in 0..10_000 {
    tail = append(edit heap, tail, "new")
    advance(edit heap, holder.id)
    if heap.collect_step(10_000).work > 10_000 { panic("a step passed its budget") }
  }

  if heap.host != List.filled_by(10_000, number => "{number}") { panic("the calls were wrong") }
  if heap.size() != 1_000_001 { panic("the size is wrong") }
}

fn main() {
  expect_short_steps(drop_head)
  expect_short_steps(drop_head_by_retaining)
}
