// Lets cleanup calls do anything that the host can, at random, while collections start by
// themselves. No short model predicts that, so this checks for harm instead.
import cycles { Generation, Heap, Id, Object, Ref, Schedule }
import random
import ./nodes { expect_held }

data Unruly { links: List<Ref> = [] }

data World {
  rng: random.Rng,
  actions_left: Size,
  uses_rounds: Bool,
  roots: List<Ref> = [],
  ids: List<Id> = [],
  cleaned: Set<Id> = Set(),
  ever_lost: Set<Id> = Set(),
  is_in_cleanup: Bool = false,
}

Unruly is Object {
  Host = World

  fn each_link(self, visit: fn(Ref)) {
    for link in @links { visit(link) }
  }

  fn clean_up(edit heap: Heap<Unruly>, id: Id) {
    expect heap.host.ever_lost.has(id)
    expect not heap.host.cleaned.has(id)
    expect not heap.host.is_in_cleanup
    _ = reached_from(heap, [id])
    heap.host.cleaned.add(id)

    heap.host.is_in_cleanup = true
    for _ in 0..heap.host.rng.below(5) { act(edit heap) }
    heap.host.is_in_cleanup = false
  }
}

// Also expects that nothing on the way has been freed.
fn reached_from(heap: Heap<Unruly>, take waiting: List<Id>) -> Set<Id> {
  var reached = Set<Id>()
  while waiting.pop() is some(id) {
    if reached.has(id) { continue }
    expect heap.has(id)
    reached.add(id)
    for link in heap.get(id).links { waiting.push(link.id) }
  }

  reached
}

fn alive(heap: Heap<Unruly>) -> List<Id> { heap.host.ids.filter(id => heap.has(id)) }

fn lost(heap: Heap<Unruly>) -> List<Id> {
  reached = reached_from(heap, heap.host.roots.map(root => root.id))
  alive(heap).filter(id => not reached.has(id))
}

fn note_lost(edit heap: Heap<Unruly>) {
  for id in lost(heap) { heap.host.ever_lost.add(id) }
}

fn release(edit heap: Heap<Unruly>, take reference: Ref) {
  note_lost(edit heap)
  heap.release(reference)
}

fn World.take_root(edit self) -> Ref? {
  if @roots.is_empty() { return none }
  @roots.swap_remove(@rng.below(@roots.size))
}

fn act(edit heap: Heap<Unruly>) {
  if heap.host.actions_left == 0 { return }
  heap.host.actions_left -= 1
  if heap.size() == 0 or heap.host.rng.chance(0.2) {
    root = heap.insert(Unruly {})
    heap.host.ids.push(root.id)
    heap.host.roots.push(root)
    return
  }

  // These may be garbage, as what a weak reference finds can be.
  ids = alive(heap)
  id = ids[heap.host.rng.below(ids.size)]
  other = ids[heap.host.rng.below(ids.size)]
  match heap.host.rng.below(16) {
    0..=5 => {
      link = heap.retain(other)
      heap.get(id).links.push(link)
    }
    6..=9 => if heap.host.take_root() is some(root) { release(edit heap, root) }
    10 | 11 => if heap.host.take_root() is some(root) {
      heap.get(id).links.push(root)
      note_lost(edit heap)
    }
    12 => if heap.get(id).links.pop() is some(link) { heap.host.roots.push(link) }
    13 => if heap.get(id).links.pop() is some(link) { release(edit heap, link) }
    14 => {
      root = heap.retain(id)
      heap.host.roots.push(root)
    }
    15 if heap.host.uses_rounds and heap.host.rng.chance(0.8) => {
      budget = 1 + heap.host.rng.below(40)
      _ = heap.collect_step(budget)
    }
    else => {
      generation = Generation.all[heap.host.rng.below(3)]
      _ = heap.collect(generation)
    }
  }

  expect_held(edit heap, heap.host.roots.map(root => root.id))
  expect_no_harm(heap)
}

fn expect_no_harm(heap: Heap<Unruly>) {
  ids = alive(heap)
  var counts = Map<Id, Int>()
  for root in heap.host.roots { counts.increment(root.id) }
  for id in ids {
    for link in heap.get(id).links { counts.increment(link.id) }
  }

  expect heap.size() == ids.size
  expect counts.all((id, _) => heap.has(id))
  expect ids.all(id => heap.count(id) == (counts.get(id) else 0))
  expect heap.host.is_in_cleanup or counts.size == ids.size
  expect heap.host.ids.all(id => heap.has(id) or heap.host.cleaned.has(id))
}

fn expect_harmless_run(seed: u32, uses_rounds: Bool) {
  var rng = random.new(seed)
  var schedule = Schedule { young_limit: 1 + rng.below(8), ratio: 1 + rng.below(3) }
  schedule.full_in_steps = uses_rounds and rng.chance(0.5)
  var heap = Heap<Unruly>.new(World { rng, actions_left: 500, uses_rounds }, schedule)
  while heap.host.actions_left > 0 { act(edit heap) }

  _ = heap.collect()
  expect lost(heap).is_empty()
  expect_no_harm(heap)

  while heap.host.take_root() is some(root) { release(edit heap, root) }
  _ = heap.collect()
  expect heap.size() == 0 and heap.host.cleaned.size == heap.host.ids.size
}

test "no cleanup call can harm a holder, spoil a count or leak an object" (seed: u32) {
  expect_harmless_run(seed, uses_rounds: false)
}

test "no cleanup call can harm a holder, spoil a count or leak an object during rounds" (
  seed: u32,
) {
  expect_harmless_run(seed, uses_rounds: true)
}
