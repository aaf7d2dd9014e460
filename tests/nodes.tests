// The objects that the tests use.
import cycles { Heap, Held, Id, Object, Ref, Report, Schedule, StepReport }
import ../test/support/meter { Meter }

// What a node's cleanup call does.
pub type Action =
  | keep(Id)
  | release_kept
  | retain_and_release(Id)
  | keep_links
  | release_links
  | read_links
  | move_last_link(Id)
  | adopt_new
  | adopt_new_with_link_back
  | keep_ring(Int)
  | lose_ring(Int)
  | add_knot(Knot)
  | collect
  | collect_step
  | list_held

// An object that links to itself. The journal keeps it until it has `most_kept` newer ones.
pub data Knot { links: Int, most_kept: Int }

pub data Node { name: Text = "", links: List<Ref> = [], actions: List<Action> = [] }

pub data Journal {
  cleaned: List<Text> = [],
  kept: List<Ref> = [],
  names_read: List<Text> = [],
  reports: List<Report> = [],
  step_reports: List<StepReport> = [],
  held_lists: List<List<Held>> = [],
}

pub Node is Object {
  Host = Journal

  fn each_link(self, visit: fn(Ref)) {
    Meter.count_look(@links.size)
    for link in @links { visit(link) }
  }

  fn clean_up(edit heap: Heap<Node>, id: Id) {
    Meter.count_cleanup()
    for action in copy heap.get(id).actions { perform(edit heap, id, action) }
    name = copy heap.get(id).name
    heap.host.cleaned.push(name)
  }
}

fn perform(edit heap: Heap<Node>, id: Id, action: Action) {
  match action {
    :keep(target) => {
      reference = heap.retain(target)
      heap.host.kept.push(reference)
    }
    :release_kept => release_kept(edit heap)
    :retain_and_release(target) => {
      reference = heap.retain(target)
      heap.release(reference)
    }
    :keep_links => while heap.get(id).links.pop() is some(target) { heap.host.kept.push(target) }
    :release_links => while heap.get(id).links.pop() is some(target) { heap.release(target) }
    :read_links => {
      names: List<Text> = heap.get(id).links.map(target => heap.get(target.id).name)
      heap.host.names_read.append(names)
    }
    :move_last_link(owner) => if heap.get(id).links.pop() is some(target) {
      heap.get(owner).links.push(target)
    }
    :adopt_new | :adopt_new_with_link_back => {
      child = add(edit heap, "new")
      if action is :adopt_new_with_link_back { link(edit heap, child.id, id) }
      heap.get(id).links.push(child)
    }
    :keep_ring(size) => {
      ring = add_ring(edit heap, size)
      heap.host.kept.push(ring)
    }
    :lose_ring(size) => _ = lose_ring(edit heap, size)
    :add_knot(knot) => {
      added = add(edit heap)
      for _ in 0..knot.links { link(edit heap, added.id, added.id) }
      heap.host.kept.push(added)
      if heap.host.kept.size > knot.most_kept {
        oldest = heap.host.kept.remove(0)
        heap.release(oldest)
      }
    }
    :collect => {
      report = heap.collect()
      heap.host.reports.push(report)
    }
    :collect_step => {
      report = heap.collect_step(100)
      heap.host.step_reports.push(report)
    }
    :list_held => {
      listed = heap.list_held()
      heap.host.held_lists.push(listed)
    }
  }
}

pub fn release_kept(edit heap: Heap<Node>) {
  while heap.host.kept.pop() is some(reference) { heap.release(reference) }
}

pub fn new_heap(schedule: Schedule? = none) -> Heap<Node> { Heap.new(Journal {}, schedule) }
pub fn add(edit heap: Heap<Node>, name: Str = "") -> Ref { heap.insert(Node { name }) }

pub fn link(edit heap: Heap<Node>, from: Id, to: Id) {
  reference = heap.retain(to)
  heap.get(from).links.push(reference)
}

// Returns the head of a new chain, and the id of its tail.
pub fn add_chain(edit heap: Heap<Node>, size: Int) -> (Ref, Id) {
  var head = add(edit heap)
  tail = head.id
  for _ in 1..size { head = heap.insert(Node { links: [head] }) }
  (head, tail)
}

// Returns the only outside reference to a new ring.
pub fn add_ring(edit heap: Heap<Node>, size: Int) -> Ref {
  (head, tail) = add_chain(edit heap, size)
  link(edit heap, tail, head.id)
  head
}

// Makes a ring with no outside holder, and returns the id of its head.
pub fn lose_ring(edit heap: Heap<Node>, size: Int) -> Id {
  ring = add_ring(edit heap, size)
  id = ring.id
  heap.release(ring)
  id
}

pub fn insert_and_release(edit heap: Heap<Node>, times: Int = 1) {
  for _ in 0..times {
    passing = add(edit heap)
    heap.release(passing)
  }
}

// Takes steps until one finishes a round, and adds up their reports.
pub fn finish_round(edit heap: Heap<Node>, budget: Int) -> StepReport {
  var total = StepReport {}
  while not total.is_finished {
    step = heap.collect_step(budget)
    total.work += step.work
    total.unreachable += step.unreachable
    total.revived += step.revived
    total.is_finished = step.is_finished
  }

  total
}

// Expects the list of what's held to match the host's references, given as one id for each.
pub fn expect_held<T: Object>(edit heap: Heap<T>, references: [Id]) {
  listed = heap.list_held()
  ids = Set.of(references)
  expect listed.size == ids.size
  for id in ids {
    expect listed.has(Held { id, holders: references.count(other => other == id) })
  }
}
