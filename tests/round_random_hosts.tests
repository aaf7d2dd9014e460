// Takes rounds of steps over random heaps, with a host that does anything between them. What a
// round may spare isn't fixed, so this traces from the host's roots, and checks each promise by
// itself.
import cycles { Generation, Heap, Id, Ref }
import random
import ./nodes { Node, add, expect_held, link, new_heap }

data Host {
  rng: random.Rng,
  heap: Heap<Node> = new_heap(),
  roots: List<Ref> = [],
  ids: List<Id> = [],  // Each object's name is its place in this list.

  // The objects that have been unreachable ever since the round started.
  always_lost: Set<Id> = Set(),
}

fn Host.alive(self) -> List<Id> { @ids.filter(id => @heap.has(id)) }

fn Host.reachable(self) -> Set<Id> {
  var waiting = @roots.map(root => root.id), reached = Set<Id>()
  while waiting.pop() is some(id) {
    if reached.has(id) { continue }
    reached.add(id)
    for target in @heap.get(id).links { waiting.push(target.id) }
  }

  reached
}

fn Host.lost(self) -> Set<Id> { Set.of(@alive()).difference(@reachable()) }

// Every Ref that the host handles passes through its roots.
fn Host.hold(edit self, take reference: Ref) {
  @roots.push(reference)
  @always_lost = @always_lost.difference(@reachable())
}

fn Host.take_root(edit self) -> Ref? {
  if @roots.is_empty() { return none }
  @roots.swap_remove(@rng.below(@roots.size))
}

fn Host.insert(edit self) {
  root = add(edit @heap, "{@ids.size}")
  @ids.push(root.id)
  @roots.push(root)
}

// Makes small tangles, some of which link to others, and lets go of most of them.
fn Host.build(edit self) {
  for _ in 0..1 + @rng.below(8) {
    start = @ids.size
    size = 1 + @rng.below(5)
    for _ in 0..size { @insert() }
    for _ in 0..@rng.below(3 * size) {
      link(edit @heap, @ids[start + @rng.below(size)], @ids[start + @rng.below(size)])
    }
  }

  ids = @alive()
  for _ in 0..@rng.below(8) {
    link(edit @heap, ids[@rng.below(ids.size)], ids[@rng.below(ids.size)])
  }

  roots_to_keep = @rng.below(4)
  while @roots.size > roots_to_keep and @take_root() is some(root) { @heap.release(root) }
}

fn Host.act(edit self) {
  // An id can find a lost object too, but if that's common, nothing stays lost.
  ids = if @rng.chance(0.2) { @alive() } else { @reachable().keys() }
  if ids.is_empty() { return @insert() }
  id = ids[@rng.below(ids.size)]
  match @rng.below(12) {
    0 => @insert()
    1 | 2 => @hold(@heap.retain(id))
    3..=5 => if @heap.get(id).links.pop() is some(target) { @hold(target) }
    6..=8 => if @take_root() is some(root) { @heap.get(id).links.push(root) }
    9 | 10 => if @take_root() is some(root) { @heap.release(root) }
    else => _ = @heap.collect(if @rng.chance(0.5) { Generation.young } else { :middle })
  }
}

// Returns the size of the largest set of lost objects that links join, in either direction.
fn Host.largest_structure(self) -> Int {
  var structures = @lost().keys().map(id => Set.of([id]))
  for id in @lost() {
    for target in @heap.get(id).links {
      from = structures.find_where(members => members.has(id)) else panic("it's lost")
      to = structures.find_where(members => members.has(target.id)) else continue
      if from == to { continue }
      structures[from] = structures[from].union(structures[to])
      _ = structures.swap_remove(to)
    }
  }

  structures.map(members => members.size).max() else 0
}

fn Host.expect_exact_counts(self) {
  var counts = Map<Id, Int>()
  for root in @roots { counts.increment(root.id) }
  for id in @alive() {
    for target in @heap.get(id).links { counts.increment(target.id) }
  }

  expect counts.size == @heap.size() and counts.all((id, count) => @heap.count(id) == count)
}

fn Host.take_round(edit self, budget: Int, actions_per_step: F64) {
  @always_lost = @lost()
  largest = @largest_structure()
  var steps_left = 1 + 20 * @heap.size() / budget
  loop {
    reachable = @reachable()
    step = @heap.collect_step(budget)
    steps_left -= 1
    expect @reachable() == reachable
    expect actions_per_step > 0.0 or step.work <= budget + 20 * largest
    @expect_exact_counts()
    expect_held(edit @heap, @roots.map(root => root.id))
    if step.is_finished { break }
    expect steps_left > 0
    while @rng.chance(actions_per_step / (1.0 + actions_per_step)) { @act() }
  }

  expect not @always_lost.any(id => @heap.has(id))
}

// These cleanup calls revive nothing, so just the freed objects have had one.
fn Host.expect_calls(self) {
  for number, id in @ids {
    name = "{number}"
    expect @heap.host.cleaned.count(cleaned => cleaned == name) == Int(not @heap.has(id))
  }
}

test "a round spares what's reachable, frees what stays lost, and keeps to its limits" (seed: u32) {
  var host = Host { rng: random.new(seed) }
  for _ in 0..3 {
    host.build()
    budget = 1 << host.rng.below(6)
    host.take_round(budget, [0.0, 0.1, 0.5, 2.0][host.rng.below(4)])
    host.expect_calls()
  }

  host.take_round(3, 0.0)
  expect host.lost().is_empty()
  host.expect_calls()
}
