// A generic function is proved for the types that it's given. So this file gives the heap a type
// with any number of links, whose cleanup calls follow any script. Users can't import it.
import ./bench/shapes
import ./cycles { Generation, Heap, Id, Object, Ref, Schedule }

pub data Node { links: List<Ref> }

// Each way to change a heap, whether or not it's in a cleanup call.
pub type Operation =
  | insert(Node)
  | retain(Id)
  | release(Ref)
  | replace(Id, Node)
  | collect(Generation)
  | collect_step(Int)
  | list_held
  | reschedule(Schedule?)
  | stop

pub Node is Object {
  Host = List<Operation>

  fn each_link(self, visit: fn(Ref)) {
    for link in @links { visit(link) }
  }

  spec fn refs(self) -> [Ref] { @links }

  // allow(may-not-terminate): the heap never makes one cleanup call inside another.
  fn clean_up(edit heap: Heap<Node>, _id: Id) {
    claim heap.suits_cleanup(old heap)

    follow_script(edit heap)
  }
}

pub fn follow_script(edit heap: Heap<Node>) {
  claim heap.suits_cleanup(old heap)

  while heap.host.pop() is some(operation) {
    match take operation {
      :insert(node) => _ = heap.insert(node)
      :retain(id) => _ = heap.retain(id)
      :release(reference) => heap.release(reference)
      :replace(id, node) => heap.get(id) = node
      :collect(generation) => _ = heap.collect(generation)
      :collect_step(budget) => _ = heap.collect_step(budget)
      :list_held => _ = heap.list_held()
      :reschedule(schedule) => heap.schedule = schedule
      :stop => return
    }
  }
}

// The heap needs no memory to collect or to free, if the user's own code needs none.
pub fn release_and_collect(edit heap: Heap<shapes.Node>, take root: Ref, generation: Generation) {
  claim never allocates

  heap.release(root)
  _ = heap.collect(generation)
}

pub fn take_step(edit heap: Heap<shapes.Node>, budget: Int) {
  claim never allocates

  _ = heap.collect_step(budget)
}
