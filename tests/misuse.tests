import cycles { Heap, Id, Object, Ref }
import sim
import tasks
import ./nodes { Node, add, insert_and_release, link, lose_ring, new_heap }

type Use = get | count | retain

test "using a freed object's id panics, even once its slot is reused" {
  sim.allow_panics(1)
  how = each(Use.all)
  expect tasks.isolated(() => {
    var heap = new_heap()
    first = add(edit heap)
    stale = first.id
    heap.release(first)
    _ = add(edit heap)
    match how {
      :get => heap.get(stale).name = "changed"
      :count => _ = heap.count(stale)
      :retain => _ = heap.retain(stale)
    }
  }) fails tasks.StopReport { reason: :panic, .. }
}

test "releasing another heap's Ref panics, if its id names nothing here" {
  sim.allow_panics(1)
  expect tasks.isolated(() => {
    var heap = new_heap(), other = new_heap()
    insert_and_release(edit heap)
    _ = add(edit heap)  // This has the same slot as the stranger, at a later version.
    stranger = add(edit other)
    heap.release(stranger)
  }) fails tasks.StopReport { reason: :panic, .. }
}

test "another heap's id doesn't find a vacant slot" {
  var heap = new_heap(), other = new_heap()
  insert_and_release(edit heap)
  insert_and_release(edit other)
  stranger = add(edit other)
  expect not heap.has(stranger.id)
}

test "freeing an object panics if one of its links leads to a vacant slot" {
  sim.allow_panics(1)
  expect tasks.isolated(() => {
    var heap = new_heap(), other = new_heap()
    ring = lose_ring(edit heap, 2)
    link(edit heap, ring, ring)  // What's left of this count is enough to be lowered.
    _ = heap.collect()

    _ = add(edit other)
    stranger = add(edit other)
    parent = heap.insert(Node { links: [stranger] })
    heap.release(parent)
  }) fails tasks.StopReport { reason: :panic, .. }
}

test "a budget below 1 is refused" {
  sim.allow_panics(1)
  budget = each(0, -1)
  expect tasks.isolated(() => {
    var heap = new_heap()
    _ = heap.collect_step(budget)
  }) fails tasks.StopReport { reason: :panic, .. }
}

data VisitsTwice { link: Ref? = none }

VisitsTwice is Object {
  Host = Int

  fn each_link(self, visit: fn(Ref)) {
    only = @link else return
    visit(only)
    visit(only)
  }

  fn clean_up(edit _heap: Heap<VisitsTwice>, _id: Id) {}
}

test "a collection panics if it's shown more links than there are references" {
  sim.allow_panics(1)
  expect tasks.isolated(() => {
    var heap = Heap<VisitsTwice>.new(0)
    child = heap.insert(VisitsTwice {})
    _ = heap.insert(VisitsTwice { link: child })
    _ = heap.collect()
  }) fails tasks.StopReport { reason: :panic, .. }
}

test "listing what's held panics if it's shown more links than there are references" {
  sim.allow_panics(1)
  expect tasks.isolated(() => {
    var heap = Heap<VisitsTwice>.new(0, none)
    b = heap.insert(VisitsTwice {})
    _ = heap.insert(VisitsTwice { link: b })
    _ = heap.list_held()
  }) fails tasks.StopReport { reason: :panic, .. }
}

// A collection misses this, since it has reached the child before it looks at the child's count.
test "listing what's held panics at too many links, even if a holder's links lead there first" {
  sim.allow_panics(1)
  expect tasks.isolated(() => {
    var heap = Heap<VisitsTwice>.new(0, none)
    a = heap.insert(VisitsTwice {})
    b = heap.insert(VisitsTwice {})
    heap.get(a.id).link = b
    _ = heap.list_held()
  }) fails tasks.StopReport { reason: :panic, .. }
}

test "listing what's held panics if a link leads to a vacant slot" {
  sim.allow_panics(1)
  expect tasks.isolated(() => {
    var heap = new_heap(), other = new_heap()
    parent = add(edit heap)
    _ = lose_ring(edit heap, 1)  // Its slot is left with a count that's enough to be lowered.
    _ = heap.collect()

    _ = add(edit other)
    stranger = add(edit other)
    heap.get(parent.id).links.push(stranger)
    _ = heap.list_held()
  }) fails tasks.StopReport { reason: :panic, .. }
}
