import cycles { Heap, Id, Report }
import ../test/support/meter { Meter }
import ./nodes { Node, add, finish_round, link, lose_ring, new_heap, release_kept }

// Makes two objects that hold each other, with no outside holder.
fn add_lost_pair(edit heap: Heap<Node>, first_name: Str, second_name: Str) -> (Id, Id) {
  first = add(edit heap, first_name)
  second = add(edit heap, second_name)
  ids = (first.id, second.id)
  heap.get(ids.0).links.push(second)
  heap.get(ids.1).links.push(first)
  ids
}

test "every cleanup call in a cycle finds its neighbors whole" {
  var heap = new_heap()
  (a, b) = add_lost_pair(edit heap, "a", "b")
  for id in [a, b] { heap.get(id).actions = [:read_links] }
  expect heap.collect() == Report { checked: 2, unreachable: 2 }
  expect heap.host.cleaned.sorted() == ["a", "b"] and heap.host.names_read.sorted() == ["a", "b"]
  expect heap.size() == 0
}

test "a revived object and what it reaches are spared, and other garbage isn't" {
  var heap = new_heap()
  (a, b) = add_lost_pair(edit heap, "a", "b")
  (c, d) = add_lost_pair(edit heap, "c", "d")
  link(edit heap, c, a)
  heap.get([a, b, c, d][each(0..4)]).actions = [:keep(a)]
  expect heap.collect() == Report { checked: 4, unreachable: 4, revived: 2 }
  expect heap.count(a) == 2 and heap.count(b) == 1 and heap.size() == 2

  // The second time that they're lost, they get no call.
  release_kept(edit heap)
  expect heap.collect() == Report { checked: 2, unreachable: 2 }
  expect heap.size() == 0 and heap.host.cleaned.sorted() == ["a", "b", "c", "d"]
}

test "moving a link out revives its target, though no count changes" {
  var heap = new_heap()
  (a, b) = add_lost_pair(edit heap, "a", "b")
  heap.get(a).actions = [:keep_links]
  expect heap.collect().revived == 2
  expect heap.count(a) == 1 and heap.count(b) == 1
}

test "an object can revive itself at its last release, but only once" {
  var heap = new_heap()
  child = add(edit heap, "child")
  parent = heap.insert(Node { name: "parent", links: [child] })
  id = parent.id
  heap.get(id).actions = [:keep(id)]
  heap.release(parent)
  expect heap.count(id) == 1 and heap.size() == 2 and heap.host.cleaned == ["parent"]

  release_kept(edit heap)
  expect heap.size() == 0 and heap.host.cleaned == ["parent", "child"]
}

test "holding a dying object for a moment doesn't free it twice" {
  var heap = new_heap()
  only = add(edit heap, "a")
  heap.get(only.id).actions = [:retain_and_release(only.id), :retain_and_release(only.id)]
  heap.release(only)
  expect heap.size() == 0 and heap.host.cleaned == ["a"]
}

test "an object that's released and retained in one cleanup call is left alone" {
  var heap = new_heap()
  child = add(edit heap, "child")
  id = child.id
  parent = heap.insert(Node { name: "parent", links: [child] })
  heap.get(parent.id).actions = [:release_links, :keep(id)]
  heap.release(parent)
  expect heap.count(id) == 1 and heap.host.cleaned == ["parent"]
}

test "a cleanup call can break its own cycle" {
  var heap = new_heap()
  (a, b) = add_lost_pair(edit heap, "a", "b")
  for id in [a, b] { heap.get(id).actions = [:release_links] }
  expect heap.collect() == Report { checked: 2, unreachable: 2 }
  expect heap.size() == 0 and heap.host.cleaned.sorted() == ["a", "b"]
}

test "freeing a survivor in a cleanup call doesn't make the collection miss one" {
  var heap = new_heap()
  survivor = add(edit heap, "e")
  heap.host.kept.push(survivor)
  (a, b) = add_lost_pair(edit heap, "a", "b")
  (c, d) = add_lost_pair(edit heap, "c", "d")
  heap.get([a, b, c, d][each(0..4)]).actions = [:release_kept]
  expect heap.collect() == Report { checked: 5, unreachable: 4 }
  expect heap.size() == 0 and heap.host.cleaned.sorted() == ["a", "b", "c", "d", "e"]
}

test "an object that a cleanup call gives to the garbage is freed with it" {
  var heap = new_heap()
  (a, _) = add_lost_pair(edit heap, "a", "b")
  heap.get(a).actions = [:adopt_new]
  _ = heap.collect()
  expect heap.size() == 0 and heap.host.cleaned.sorted() == ["a", "b", "new"]
}

test "garbage that a cleanup call's new object links to is revived until the next collection" {
  var heap = new_heap()
  a = lose_ring(edit heap, 1)
  heap.get(a).name = "a"
  heap.get(a).actions = [:adopt_new_with_link_back]
  expect heap.collect() == Report { checked: 1, unreachable: 1, revived: 1 } and heap.size() == 2
  expect heap.collect() == Report { checked: 2, unreachable: 2 } and heap.size() == 0
  expect heap.host.cleaned == ["a", "new"] and Meter.cleanups() == 2
}

test "a link that a cleanup call moves within the garbage costs at most one more round" {
  var heap = new_heap()
  ids = List.filled_by(3, _ => lose_ring(edit heap, 1))
  order = each([0, 1, 2], [0, 2, 1], [1, 0, 2], [1, 2, 0], [2, 0, 1], [2, 1, 0])
  (a, b, c) = (ids[order[0]], ids[order[1]], ids[order[2]])
  for (id, name) in [(a, "a"), (b, "b"), (c, "c")] { heap.get(id).name = name }
  link(edit heap, a, b)
  link(edit heap, a, c)
  heap.get(a).actions = [:move_last_link(b)]
  if each(none, some(1), some(1000)) is some(budget) {
    for _ in 0..2 { _ = finish_round(edit heap, budget) }
  } else {
    _ = heap.collect()
  }

  expect heap.size() == 0 and heap.host.cleaned.sorted() == ["a", "b", "c"]
}

test "a collection inside a cleanup call checks nothing" {
  var heap = new_heap()
  (a, _) = add_lost_pair(edit heap, "a", "b")
  heap.get(a).actions = [:collect]
  expect heap.collect().unreachable == 2
  expect heap.host.reports == [Report {}]
}

fn drop(take _heap: Heap<Node>) {}

test "dropping a heap makes no cleanup call, even during a round" {
  var heap = new_heap()
  _ = add(edit heap)
  _ = lose_ring(edit heap, 2)
  _ = heap.collect_step(1)
  drop(heap)
  expect Meter.cleanups() == 0
}
