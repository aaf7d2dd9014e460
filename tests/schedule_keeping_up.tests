// The schedule keeps up with the garbage, so that the heap's size levels off. Most of these use
// small schedules, and test/batches.stet and test/turnover.stet have the default one.
import cycles { Generation, Heap, Ref, Schedule }
import random
import ./nodes {
  Action, Journal, Knot, Node, add_ring, insert_and_release, link, lose_ring, new_heap,
}

test "lost cycles don't pile up" {
  var heap = new_heap(Schedule { young_limit: 10 })
  for _ in 0..1000 {
    _ = lose_ring(edit heap, 1)
    expect heap.size() <= 10
  }
}

test "lost cycles don't pile up if the host asks for a partial collection in each frame" {
  generation = each(Generation.young, Generation.middle)
  var heap = Heap<Node>.new(Journal {})
  for _ in 0..500 {
    scene = add_ring(edit heap, 100)
    _ = heap.collect(generation)
    heap.release(scene)

    // A full collection is due after about 11 times 11 frames.
    expect heap.size() <= 150 * 100
  }
}

test "lost cycles don't pile up if the host asks for partial collections with the schedule off" {
  generation = each(Generation.young, Generation.middle)
  schedule = Schedule { full_in_steps: each(false, true) }
  var heap = new_heap()
  for _ in 0..500 {
    heap.schedule = none
    level = add_ring(edit heap, 100)
    _ = heap.collect(generation)
    heap.release(level)
    heap.schedule = schedule
    insert_and_release(edit heap, 5)
    expect heap.size() <= 200 * 100
  }
}

test "rounds keep up with the garbage, whatever the host asks for in each frame" {
  schedule = Schedule { young_limit: each(1, 50), ratio: each(1, 3), full_in_steps: true }
  request = each(none, some(Generation.young), some(Generation.middle))
  var heap = new_heap(schedule), held = Deque<Ref>()
  for _ in 0..1000 {
    held.push_back(add_ring(edit heap, 10))
    if held.size > 100 and held.pop_front() is some(oldest) { heap.release(oldest) }
    if request is some(generation) { _ = heap.collect(generation) }
    expect heap.size() <= 3 * 100 * 10
  }
}

// The places where a host can make a batch of objects, with no insert able to collect.
type Source = schedule_off | cleanup_calls

// What a host does in each of its turns.
data Habit {
  schedule: Schedule,
  source: Source,
  rings: Int,
  ring_size: Int,
  turns_held: Int,  // For the rings that are made with the schedule off.
  plain: Int,       // Objects that are released at once.
  loops: Int,       // Rings of one that are released at once.
  request: Request,
  asks_while_off: Bool,
}

type Request = nothing | young | middle | step

fn Habit.batch(self) -> Int { @rings * @ring_size }

// The host makes at least one insert with the schedule on for every 20 objects of its batch.
fn draw_habit(edit rng: random.Rng) -> Habit {
  rings = 1 + rng.below(1 << rng.below(6))
  ring_size = 1 + rng.below(20)
  source = Source.all[rng.below(2)]
  loops = if rng.chance(0.5) { 0 } else { rng.below(10) }
  needed = if source is :cleanup_calls { 0 } else { (rings * ring_size).ceil_div(20) }
  Habit {
    schedule: Schedule {
      young_limit: 1 + rng.below(8),
      ratio: 1 + rng.below(4),
      full_in_steps: true,
    },
    source,
    rings,
    ring_size,
    turns_held: rng.below(3),
    plain: max(needed - loops, 0) + if rng.chance(0.7) { 0 } else { rng.below(100) },
    loops,
    request: if rng.chance(0.5) { :nothing } else { Request.all[rng.below(4)] },
    asks_while_off: rng.chance(0.5),
  }
}

fn Habit.take_turn(self, edit heap: Heap<Node>, edit held: Deque<Ref>) {
  match @source {
    :schedule_off => {
      heap.schedule = none
      for _ in 0..@rings { held.push_back(add_ring(edit heap, @ring_size)) }
      while held.size > @turns_held * @rings and held.pop_front() is some(ring) {
        heap.release(ring)
      }
    }
    :cleanup_calls => {
      makers = List.filled_by(@rings, _ => heap.insert(Node { actions: [:lose_ring(@ring_size)] }))
      for maker in take makers { heap.release(maker) }
    }
  }

  heap.schedule = if @asks_while_off { none } else { @schedule }
  match @request {
    :nothing => {}
    :young => _ = heap.collect(:young)
    :middle => _ = heap.collect(:middle)
    :step => _ = heap.collect_step(1)
  }

  heap.schedule = @schedule
  insert_and_release(edit heap, @plain)
  for _ in 0..@loops { _ = lose_ring(edit heap, 1) }
}

test "the heap levels off with batches of up to 20 objects for each scheduled insert" (seed: u32) {
  var rng = random.new(seed)
  habit = draw_habit(edit rng)
  var heap = new_heap(habit.schedule), held = Deque<Ref>()
  lasting = 1 + rng.below(300)
  _ = add_ring(edit heap, lasting)

  // Any schedule lets some garbage wait for as many young collections as come before a full one.
  // Those that are asked for with no schedule go by the default ratio.
  is_unscheduled = habit.asks_while_off and habit.request is :young | :middle
  ratio = if is_unscheduled { 10 } else { habit.schedule.ratio }
  waiting = (ratio + 1) * (habit.schedule.ratio + 1) * habit.schedule.young_limit
  turns = max(6, ratio + 2) * (habit.batch() + habit.loops)
  alive = lasting + habit.turns_held * habit.batch()
  for _ in 0..100 {
    habit.take_turn(edit heap, edit held)
    expect heap.size() <= 3 * alive + turns + 3 * waiting
  }
}

// Returns the head of a chain whose objects all have these actions. One of them closes a cycle.
fn add_makers(edit heap: Heap<Node>, size: Int, actions: [Action], is_ring: Bool) -> Ref {
  var head = heap.insert(Node { actions })
  tail = head.id
  for _ in 1..size { head = heap.insert(Node { actions, links: [head] }) }
  link(edit heap, if is_ring { tail } else { head.id }, head.id)
  head
}

test "the heap levels off if old garbage's cleanup calls make batches during rounds" (seed: u32) {
  var rng = random.new(seed)
  schedule = Schedule { young_limit: 1 + rng.below(2), ratio: 1, full_in_steps: true }
  var heap = new_heap(schedule), held = Deque<Ref>()
  size = 10 + rng.below(10)
  made = 1 + rng.below(20)
  knot = Knot {
    links: 1 << rng.below(6),
    most_kept: if rng.chance(0.5) { 0 } else { rng.below(50) },
  }

  actions = List.filled(made, Action.add_knot(knot))
  is_ring = rng.chance(0.5)
  turns_held = 1 + rng.below(2)

  // A full collection may wait for one check to every eight references.
  makers = (turns_held + 1) * size + knot.most_kept * (knot.links + 1) / 8
  for _ in 0..40 {
    held.push_back(add_makers(edit heap, size, actions, is_ring))
    if held.size > turns_held and held.pop_front() is some(lost) { heap.release(lost) }
    expect heap.size() <= 3 * (makers * (1 + made) + knot.most_kept)
  }
}

test "a lost batch of any size gets its calls, even if no later object stays" (seed: u32) {
  var rng = random.new(seed)
  habit = Habit { ..draw_habit(edit rng), turns_held: 0, request: :nothing }
  var heap = new_heap(habit.schedule), held = Deque<Ref>()
  lasting = 1 + rng.below(300)
  _ = add_ring(edit heap, lasting)
  _ = heap.collect()
  for _ in 0..1 + rng.below(5) { habit.take_turn(edit heap, edit held) }

  // Only a young generation that isn't full yet may be left.
  insert_and_release(edit heap, 10 * heap.size())
  expect heap.size() < lasting + habit.schedule.young_limit
}
