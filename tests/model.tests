// Compares the heap with a plain collector that's told its roots, and traces from them. The model
// stores no counts, and shares no code with the package.
import cycles { Generation, Heap, Id, Ref, Report, Schedule }
import random
import ./nodes { Node, add, expect_held, link, new_heap }

data ModelObject {
  revives_itself: Bool,
  links: List<Int> = [],
  age: Int = 0,
  is_alive: Bool = true,
  is_cleaned: Bool = false,
}

// Objects are numbered in the order that they're made. `kept` has those that revived themselves.
data Model {
  objects: List<ModelObject> = [],
  roots: List<Int> = [],
  kept: List<Int> = [],
  runs_since_full: List<Run> = [],
  oldest_after_full: Int = 0,
  references_after_full: Int = 0,
  has_missed_a_turn: Bool = false,
}

data Run { age: Int, checked: Int }

fn Model.alive(self) -> List<Int> {
  List.filled_by(@objects.size, number => number).filter(number => @objects[number].is_alive)
}

fn Model.references_from_outside(self, group: [Int]) -> List<Int> {
  others = @alive().filter(number => not group.has(number))
  @roots + @kept + others.flat_map(number => @objects[number].links)
}

fn Model.unreachable(self, group: [Int]) -> List<Int> {
  var waiting = @references_from_outside(group), reached = Set<Int>()
  while waiting.pop() is some(number) {
    if reached.has(number) { continue }
    reached.add(number)
    waiting.extend(@objects[number].links)
  }

  group.filter(number => not reached.has(number))
}

fn Model.clean_up(edit self, number: Int) {
  edit object = @objects[number]
  if object.revives_itself and not object.is_cleaned { @kept.push(number) }
  object.is_cleaned = true
}

fn Model.free_unreferenced(edit self) {
  loop {
    references = @references_from_outside([])
    number = @alive().first_where(number => not references.has(number)) else return
    if @objects[number].is_cleaned { @objects[number].is_alive = false } else { @clean_up(number) }
  }
}

fn Model.collect(edit self, age: Int) -> Report {
  group = @alive().filter(number => @objects[number].age <= age)
  for number in group { @objects[number].age = min(age + 1, 2) }
  garbage = @unreachable(group)
  for number in garbage { @clean_up(number) }
  dead = @unreachable(garbage)
  for number in dead { @objects[number].is_alive = false }
  @free_unreferenced()
  if age == 2 {
    @runs_since_full = []
    @oldest_after_full = @number_of_age(2)
    @references_after_full = @references_from_outside([]).size
  } else {
    @runs_since_full.push(Run { age, checked: group.size })
  }

  Report { checked: group.size, unreachable: garbage.size, revived: garbage.size - dead.size }
}

fn Model.number_of_age(self, age: Int) -> Int {
  @objects.count(object => object.is_alive and object.age == age)
}

// These three follow "When it collects" in README.md. This one returns the age that a collection
// should take, if it has to take at least some age.
fn Model.age_to_collect(self, schedule: Schedule, at_least: Int) -> Int {
  runs = @runs_since_full
  young_runs = runs.size - 1 - (runs.find_last_where(run => run.age == 1) else -1)
  if at_least == 0 and young_runs < schedule.ratio and not @has_missed_a_turn { return 0 }
  oldest = @number_of_age(2)
  references = @references_from_outside([]).size
  checked = runs.sum(run => run.checked)
  is_full_due = runs.count(run => run.age == 1) >= schedule.ratio
    and (oldest >= @oldest_after_full * 3 / 2 or checked >= 8 * oldest)
    and (references >= @references_after_full * 3 / 2 or 8 * checked >= references)
  if is_full_due { 2 } else { 1 }
}

fn Model.collect_if_due(edit self, schedule: Schedule) {
  if @number_of_age(0) < schedule.young_limit and not @has_missed_a_turn { return }
  _ = @collect(@age_to_collect(schedule, 0))
  @has_missed_a_turn = false
}

fn Model.collect_on_request(edit self, schedule: Schedule?, age: Int) -> Report {
  @has_missed_a_turn = schedule is some(rules) and age < @age_to_collect(rules, age)
  @collect(age)
}

// An operation's numbers pick from the roots, or from the objects that are alive.
type Operation =
  | insert(Bool)
  | retain(u8)
  | release(u8)
  | link(u8, u8)
  | unlink(u8)
  | release_kept
  | collect(Generation)

data Pair {
  heap: Heap<Node>,
  step_budget: Int?,  // With a budget, each full collection that's asked for is a round of steps.
  roots: List<Ref> = [],
  ids: List<Id> = [],
  model: Model = Model {},
}

fn Pair.apply(edit self, operation: Operation) {
  alive = @model.alive()
  match operation {
    :insert(revives_itself) => {
      if @heap.schedule is some(schedule) { @model.collect_if_due(schedule) }
      root = add(edit @heap, "{@ids.size}")
      if revives_itself { @heap.get(root.id).actions = [:keep(root.id)] }
      @model.roots.push(@ids.size)
      @model.objects.push(ModelObject { revives_itself })
      @ids.push(root.id)
      @roots.push(root)
    }
    :retain(pick) => if not alive.is_empty() {
      number = alive[Int(pick) % alive.size]
      @roots.push(@heap.retain(@ids[number]))
      @model.roots.push(number)
    }
    :release(pick) => if not @roots.is_empty() {
      index = Int(pick) % @roots.size
      @heap.release(@roots.swap_remove(index))
      _ = @model.roots.swap_remove(index)
    }
    :link(from_pick, to_pick) => if not alive.is_empty() {
      from = alive[Int(from_pick) % alive.size]
      to = alive[Int(to_pick) % alive.size]
      link(edit @heap, @ids[from], @ids[to])
      @model.objects[from].links.push(to)
    }
    :unlink(pick) => if not alive.is_empty() {
      from = alive[Int(pick) % alive.size]
      if @heap.get(@ids[from]).links.pop() is some(target) { @heap.release(target) }
      _ = @model.objects[from].links.pop()
    }
    :release_kept => {
      // The objects that this revives are kept for the next time.
      for reference in take replace(edit @heap.host.kept, []) { @heap.release(reference) }
      @model.kept = []
    }
    :collect(generation) => {
      expected = @model.collect_on_request(@heap.schedule, Int(generation))
      if generation is :oldest and @step_budget is some(budget) {
        while not @heap.collect_step(budget).is_finished {}
      } else {
        expect @heap.collect(generation) == expected
      }
    }
  }

  @model.free_unreferenced()
}

fn expect_agreement(operations: [Operation], schedule: Schedule? = none, step_budget: Int? = none) {
  var pair = Pair { heap: new_heap(schedule), step_budget }
  for operation in operations {
    pair.apply(operation)
    expect pair.heap.size() == pair.model.alive().size
    expect_held(edit pair.heap, (pair.model.roots + pair.model.kept).map(root => pair.ids[root]))
    references = pair.model.references_from_outside([])
    for number, object in pair.model.objects {
      id = pair.ids[number]
      name = "{number}"
      expect pair.heap.has(id) == object.is_alive
      expect pair.heap.host.cleaned.count(cleaned => cleaned == name) == Int(object.is_cleaned)
      if object.is_alive {
        expect pair.heap.count(id) == references.count(target => target == number)
        expect pair.heap.get(id).name == name
      }
    }
  }
}

test "the heap agrees with a collector that knows its roots" (operations: List<Operation>) {
  expect_agreement(operations)
}

// Generated lists are short, and seldom lose a cycle. These operations release as often as they
// insert.
fn long_run(edit rng: random.Rng) -> List<Operation> {
  List.filled_by(300, _ => {
    pick = u8(rng.below(256))
    match rng.below(20) {
      0..=3 => Operation.insert(rng.chance(0.3))
      4..=8 => :release(pick)
      9..=14 => :link(pick, u8(rng.below(256)))
      15 => :unlink(pick)
      16 => :retain(pick)
      17 => :release_kept
      else => :collect(Generation.all[rng.below(3)])
    }
  })
}

test "the heap and the model agree over long runs that lose many cycles" (seed: u32) {
  var rng = random.new(seed)
  expect_agreement(long_run(edit rng))
}

test "the heap and the model agree on when to collect, and on which generation" (seed: u32) {
  var rng = random.new(seed)
  schedule = Schedule { young_limit: 1 + rng.below(3), ratio: 1 + rng.below(2) }
  var operations = long_run(edit rng)

  // Frequent full collections would leave the schedule nothing to do.
  rate = if rng.chance(0.5) { 0.1 } else { 1.0 }
  operations.retain(operation => match operation {
    :collect(generation) => rng.chance(if generation is :oldest { 0.1 } else { rate })
    else => true
  })

  expect_agreement(operations, schedule)
}

// Nothing revives itself here, since a round may spare what a revived object reaches with no call.
test "the heap and the model agree if each full collection is a round of steps" (seed: u32) {
  var rng = random.new(seed)
  schedule = Schedule { young_limit: 1 + rng.below(3), ratio: 1 + rng.below(2) }
  operations = long_run(edit rng)
    .map(operation => if operation is :insert(_) { Operation.insert(false) } else { operation })
  expect_agreement(operations, schedule, 1 + rng.below(30))
}
