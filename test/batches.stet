// Makes large batches of garbage with the schedule off or in cleanup calls, and leaves them to the
// default schedule, with full collections in steps.
import cycles { Heap, Id, Object, Ref, Schedule }

const in_steps = Schedule { full_in_steps: true }
const most_objects = 1_500_000
const level_size = 30_000
const turns = 200

port Meter {
  count_look()
  take_looks() -> Int
}

type Tally { looks: Int = 0 }

Tally is Meter {
  fn count_look(edit self) { @looks += 1 }
  fn take_looks(edit self) -> Int { replace(edit @looks, 0) }
}

// The rings that the host holds are numbered from 1, in the order of their release.
data Bead { ring: Int = 0, next: Ref? = none, size_to_lose: Size = 0 }

data Findings {
  released_rings: Int = 0,
  inserts: Int = 0,
  calls: Int = 0,
  calls_on_released: Int = 0,
  calls_on_held: Int = 0,
  most_looks: Int = 0,
  most_objects: Int = 0,
}

Bead is Object {
  Host = Findings

  fn each_link(self, visit: fn(Ref)) {
    Meter.count_look()
    if @next is some(link) { visit(link) }
  }

  spec fn refs(self) -> [Ref] {
    if @next is some(link) { [link] } else { [] }
  }

  // allow(may-not-terminate): the heap never makes one cleanup call inside another.
  fn clean_up(edit heap: Heap<Bead>, id: Id) {
    claim heap.suits_cleanup(old heap)

    ring = heap.get(id).ring
    size = heap.get(id).size_to_lose
    heap.host.calls += 1
    if ring > heap.host.released_rings { heap.host.calls_on_held += 1 }
    if 1 <= ring <= heap.host.released_rings { heap.host.calls_on_released += 1 }
    if size == 0 { return }

    var head = heap.insert(Bead {})
    tail = head.id
    for _ in 1..size { head = heap.insert(Bead { next: head }) }
    heap.get(tail).next = head
  }
}

fn add(edit heap: Heap<Bead>, take bead: Bead) -> Ref {
  heap.host.most_objects = max(heap.host.most_objects, heap.size() + 1)
  _ = Meter.take_looks()
  added = heap.insert(bead)
  heap.host.most_looks = max(heap.host.most_looks, Meter.take_looks())
  heap.host.inserts += 1
  added
}

fn add_ring(edit heap: Heap<Bead>, size: Size, ring: Int = 0, size_to_lose: Size = 0) -> Ref {
  var head = add(edit heap, Bead { ring, size_to_lose })
  tail = head.id
  for _ in 1..size {
    head = add(edit heap, Bead { ring, next: head, size_to_lose })
  }

  back = heap.retain(head.id)
  heap.get(tail).next = back
  head
}

fn release_ring(edit heap: Heap<Bead>, take ring: Ref) {
  heap.host.released_rings += 1
  heap.release(ring)
}

fn kept_to_limits(heap: Heap<Bead>, largest_structure: Size) -> Bool {
  Console.print("{heap.host}")
  max(heap.host.most_objects, heap.size()) <= most_objects
    and heap.host.most_looks <= 100_000 + 20 * largest_structure
    and heap.host.calls_on_held == 0
}

fn keeps_up_with_levels(pairs: Size, plain: Size) -> Bool {
  var heap = Heap<Bead>.new(Findings {}), held: Ref? = none
  for level in 1..=turns {
    heap.schedule = none
    loaded = add_ring(edit heap, level_size, level)
    if replace(edit held, loaded) is some(last) { release_ring(edit heap, last) }
    heap.schedule = in_steps
    for _ in 0..pairs {
      pair = add_ring(edit heap, 2)
      heap.release(pair)
    }

    for _ in 0..plain {
      passing = add(edit heap, Bead {})
      heap.release(passing)
    }
  }

  _ = heap.collect()
  kept_to_limits(heap, level_size)
    and heap.size() == level_size
    and heap.host.calls == heap.host.inserts - level_size
}

fn release_batch(edit heap: Heap<Bead>, batch: Size, size_to_lose: Size) {
  beads = List.filled_by(batch, _ => add(edit heap, Bead { size_to_lose }))
  for bead in take beads { heap.release(bead) }
}

fn keeps_up_with_cleanup(batch: Size, size_to_lose: Size) -> Bool {
  var heap = Heap<Bead>.new(Findings {}, in_steps)
  pair = add_ring(edit heap, 2, 1)
  pair_id = pair.id
  _ = add_ring(edit heap, 1000, 2)
  _ = heap.collect()
  release_ring(edit heap, pair)
  for _ in 0..turns { release_batch(edit heap, batch, size_to_lose) }
  kept_to_limits(heap, size_to_lose) and heap.host.calls_on_released == 2 and not heap.has(pair_id)
}

// The host loses old rings of 2,000, and each of their objects' cleanup calls loses a ring of 20.
// So each round makes the garbage for the next.
fn keeps_up_with_its_own_cleanup() -> Bool {
  var heap = Heap<Bead>.new(Findings {}, in_steps), held = Deque<Ref>()
  for _ in 0..1000 {
    held.push_back(add_ring(edit heap, 2000, size_to_lose: 20))
    if held.size > 10 and held.pop_front() is some(oldest) { heap.release(oldest) }
  }

  Console.print("{heap.host}")
  heap.host.most_objects <= 2 * most_objects
}

fn whole_collections_leave_one_batch() -> Bool {
  var heap = Heap<Bead>.new(Findings {})
  for _ in 0..turns {
    release_batch(edit heap, 10_000, 3)
    if heap.size() != 30_000 { return false }
  }

  true
}

fn main() -> u8 {
  with Meter = Tally {} {
    results = [
      keeps_up_with_levels(pairs: 2000, plain: 100_000),
      keeps_up_with_levels(pairs: 0, plain: 1500),
      keeps_up_with_cleanup(batch: 10_000, size_to_lose: 3),
      keeps_up_with_cleanup(batch: 5000, size_to_lose: 10),
      keeps_up_with_cleanup(batch: 2500, size_to_lose: 20),
      keeps_up_with_its_own_cleanup(),
      whole_collections_leave_one_batch(),
    ]

    Console.print("{results}")
    if results.has(false) { 1 } else { 0 }
  }
}
