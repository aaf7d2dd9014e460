// The objects of a tiny scripting library, and a host program that uses them. The host never says
// where it keeps its references.
import cycles { Heap, Id, Object, Ref }

data Table { name: Text, fields: Map<Text, Ref> = Map(), is_pooled: Bool = false }
data Runtime { pool: List<Ref> = [] }

Table is Object {
  Host = Runtime

  fn each_link(self, visit: fn(Ref)) {
    for _, field in @fields { visit(field) }
  }

  spec fn refs(self) -> [Ref] { @fields.entry_list().map(field => field.value) }

  fn clean_up(edit heap: Heap<Table>, id: Id) {
    Console.print("  cleaning up {heap.get(id).name}")
    if heap.get(id).is_pooled { heap.host.pool.push(heap.retain(id)) }
  }
}

fn set_field(edit heap: Heap<Table>, owner: Id, key: Str, value: Id) {
  reference = heap.retain(value)
  replaced = heap.get(owner).fields.put(key, reference)

  // A Ref that's overwritten has to be released, or its object would never be freed.
  if take replaced is some(previous) { heap.release(previous) }
}

fn collect(edit heap: Heap<Table>, situation: Str) {
  Console.print(situation)
  report = heap.collect()
  Console.print("  {report.unreachable} unreachable, {report.revived} revived, {heap.size()} left")
  for held in heap.list_held() { Console.print("  the {heap.get(held.id).name} is held") }
}

fn main() {
  var heap = Heap<Table>.new(Runtime {})
  window = heap.insert(Table { name: "window" })
  button = heap.insert(Table { name: "button" })
  font = heap.insert(Table { name: "font", is_pooled: true })
  set_field(edit heap, window.id, "child", button.id)
  set_field(edit heap, button.id, "parent", window.id)
  set_field(edit heap, button.id, "font", font.id)

  heap.release(window)
  heap.release(font)
  collect(edit heap, "The host holds only the button:")

  heap.release(button)
  collect(edit heap, "The host has let go of the button:")

  while heap.host.pool.pop() is some(pooled) { heap.release(pooled) }
  collect(edit heap, "The pool has let go of the font:")
}
