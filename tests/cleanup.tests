import cycles { Heap, Id, Report }
import ./nodes { Node, add, link, new_heap, release_kept }

// Makes two objects that hold each other, with no outside holder.
fn add_lost_pair(edit heap: Heap<Node>, first_name: Str, second_name: Str) -> (Id, Id) {
  first = add(edit heap, first_name)
  second = add(edit heap, second_name)
  ids = (first.id, second.id)
  heap.get(ids.0).links.push(second)
  heap.get(ids.1).links.push(first)
  ids
}

test "every cleanup call in a cycle finds its neighbors whole" {
  var heap = new_heap()
  (a, b) = add_lost_pair(edit heap, "a", "b")
  for id in [a, b] { heap.get(id).actions = [:read_links] }
  expect heap.collect() == Report { checked: 2, unreachable: 2 }
  expect heap.host.cleaned.sorted() == ["a", "b"] and heap.host.names_read.sorted() == ["a", "b"]
  expect heap.size() == 0
}

test "a revived object and what it reaches are spared, and other garbage isn't" {
  var heap = new_heap()
  (a, b) = add_lost_pair(edit heap, "a", "b")
  (c, d) = add_lost_pair(edit heap, "c", "d")
  link(edit heap, c, a)
  heap.get([a, b, c, d][each(0..4)]).actions = [:keep(a)]
  expect heap.collect() == Report { checked: 4, unreachable: 4, revived: 2 }
  expect heap.count(a) == 2 and heap.count(b) == 1 and heap.size() == 2

  // The second time that they're lost, they get no call.
  release_kept(edit heap)
  expect heap.collect() == Report { checked: 2, unreachable: 2 }
  expect heap.size() == 0 and heap.host.cleaned.sorted() == ["a", "b", "c", "d"]
}

test "moving a link out revives its target, though no count changes" {
  var heap = new_heap()
  (a, b) = add_lost_pair(edit heap, "a", "b")
  heap.get(a).actions = [:keep_links]
  expect heap.collect().revived == 2
  expect heap.count(a) == 1 and heap.count(b) == 1
}

test "an object can revive itself at its last release, but only once" {
  var heap = new_heap()
  child = add(edit heap, "child")
  parent = heap.insert(Node { name: "parent", links: [child] })
  id = parent.id
  heap.get(id).actions = [:keep(id)]
  heap.release(parent)
  expect heap.count(id) == 1 and heap.size() == 2 and heap.host.cleaned == ["parent"]

  release_kept(edit heap)
  expect heap.size() == 0 and heap.host.cleaned == ["parent", "child"]
}

test "holding a dying object for a moment doesn't free it twice" {
  var heap = new_heap()
  only = add(edit heap, "a")
  heap.get(only.id).actions = [:retain_and_release(only.id), :retain_and_release(only.id)]
  heap.release(only)
  expect heap.size() == 0 and heap.host.cleaned == ["a"]
}

test "an object that's released and retained in one cleanup call is left alone" {
  var heap = new_heap()
  child = add(edit heap, "child")
  id = child.id
  parent = heap.insert(Node { name: "parent", links: [child] })
  heap.get(parent.id).actions = [:release_links, :keep(id)]
  heap.release(parent)
  expect heap.count(id) == 1 and heap.host.cleaned == ["parent"]
}

test "a cleanup call can break its own cycle" {
  var heap = new_heap()
  (a, b) = add_lost_pair(edit heap, "a", "b")
  for id in [a, b] { heap.get(id).actions = [:release_links] }
  expect heap.collect() == Report { checked: 2, unreachable: 2 }
  expect heap.size() == 0 and heap.host.cleaned.sorted() == ["a", "b"]
}

test "freeing a survivor in a cleanup call doesn't make the collection miss one" {
  var heap = new_heap()
  survivor = add(edit heap, "e")
  heap.host.kept.push(survivor)
  (a, b) = add_lost_pair(edit heap, "a", "b")
  (c, d) = add_lost_pair(edit heap, "c", "d")
  heap.get([a, b, c, d][each(0..4)]).actions = [:release_kept]
  expect heap.collect() == Report { checked: 5, unreachable: 4 }
  expect heap.size() == 0 and heap.host.cleaned.sorted() == ["a", "b", "c", "d", "e"]
}

test "an object that a cleanup call gives to the garbage is freed with it" {
  var heap = new_heap()
  (a, _) = add_lost_pair(edit heap, "a", "b")
  heap.get(a).actions = [:adopt_new]
  _ = heap.collect()
  expect heap.size() == 0 and heap.host.cleaned.sorted() == ["a", "b", "new"]
}

test "a collection inside a cleanup call checks nothing" {
  var heap = new_heap()
  (a, _) = add_lost_pair(edit heap, "a", "b")
  heap.get(a).actions = [:collect]
  expect heap.collect().unreachable == 2
  expect heap.host.reports == [Report {}]
}
