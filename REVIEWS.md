# Reviews

## January 2027, at 8f73f6d
I used the package from a project of its own, and tried:
- 10,000 random runs of 600 actions, mixing steps, collections and changes of schedule, with cleanup
  calls that do the same. After each action, and in each cleanup call, I compared the counts and
  `list_held` with the host's own roots.
- 40 schedules, with limits and ratios from 1 to 2^56, alone and with collections or steps asked for.
- README.md's frame loop for 36,000 frames, linked stacks and queues that change in every frame, a
  list of ten million held objects, and a user's claim about that list.

With a correct `each_link`, no held object was freed, no count or list was wrong, and no cleanup call
was missed or repeated.

### Bugs
1. **README.md's frame loop lets the heap grow without limit, on README.md's own workload.**
   - Input: with no schedule, hold a ring of a million. In each frame, make 100 rings of ten and
     release those of the frame before, as bench/frames.stet does. Then call `collect(:young)` and
     `collect_step(10_000)`.
   - Right: the heap's size levels off, since just 1,001,000 objects are alive after any frame.
     README.md measures this loop on this workload, and says "if you insert that fast, take the steps
     yourself". It never says that a budget can be too small to keep up, or how to choose one.
   - Seen: `size()` is 3,789,970 after 6,000 frames, 8,567,000 after 18,000 and 13,096,650 after 36,000,
     which is ten minutes at 60 frames a second. With a held ring of only 1,000, it reaches 12,550,000.
     So the table's middle column times a loop that falls behind. With a budget of 20,000, or with
     `full_in_steps`, the heap stays under 1.7 million.
2. **Minor: `list_held` can pause for longer than README.md says.**
   - Input: hold ten million objects that have no links, collect, and ask for the list.
   - Right: "about as long as a full collection of live objects, or shorter".
   - Seen: 90 to 197 ms in four runs, against 35 to 48 ms for the collection. The time is still linear,
     as the ticket asks.

### Gaps, for the owner to decide
- **An ordinary linked queue loses the short pauses.** Keep the head of a queue of a million in a
  variable. In each frame, add one object at the tail, retain the second and release the head. With
  steps of 10,000, 91 steps in 33 rounds took over twice their budget, and the worst took 3,008,203
  units, though nothing was lost. With five million, the worst frame took 41 ms, and `collect()` 40.
  With the head kept in an object, no step passed its budget. The rules allow this, as live objects
  that seemed lost, but README.md makes it sound rare. Should it be mended, or named there?
- **README.md's way to find a dropped reference is quadratic in the host's Refs.** Its comparison took
  1 s for 100,000 and 113 s for a million, where `list_held` itself took 7 ms. Should the example suit
  a large heap, since that's when you'll ask?

You've settled these as limits, and they still act as documented:
- Hold X, and let two objects share another Ref to it in a `Frozen`. Releasing those two frees X with
  no warning. `list_held` doesn't refuse beforehand, but leaves X out.
- With `full_in_steps`, lose 1,000 young objects that each link to themselves and to an old chain of
  1,000. One insert frees all 1,001,000, in 11 ms.
- Lose A, B and C, which each link to themselves, where A links to both others. Have A's cleanup call
  move its Ref to C into B. `collect()` frees all three, but a round leaves C, with no call, for the
  next. So a cleanup call can cause that wait, even if the host does nothing between steps.

## January 2027, a second review, at b91023a
The code is the same as above, so that review's findings still stand. From a project of its own, I tried:
- Whether the heap's size levels off, with and without `full_in_steps`, when cleanup calls make cycles
  and when the host turns the schedule off for a while.
- Every graph of four objects with every choice of holders, eight times each, in steps of 1. In seven
  of the eight, the host moved, retained and released references between steps. No reachable object
  was harmed, and each round freed what was lost at its start, within 20 units an object.
- Variant and generic objects, a heap inside an object and as another's host, and cleanup calls that
  wait, write a file, use a port or collect a second heap. All worked.
- Six ways to forge or copy a Ref, which the compiler refused, and a user's claim on code that collects
  and takes a step, which was proved.
- The times of rounds and of later collections, on shapes that the benchmark doesn't have, and the
  worst insert while a heap grows to 20 million with `full_in_steps`, which took 2 ms.

### Bugs
1. **With `full_in_steps`, old garbage can go uncollected for good, so the heap grows without limit.**
   Both inputs use `Schedule { full_in_steps: true }`, and ask for no collection or step.
   - Input A, loading levels: 500 times, set `heap.schedule` to `none`, make and hold a ring of 30,000,
     release the ring before it, and put the schedule back. Then make and lose 2,000 rings of two, and
     insert and release 100,000 objects that have no links.
   - Input B, which never touches the schedule: 800 times, insert 10,000 objects that have no links,
     and then release them all. Each one's cleanup call makes a ring of three and releases it. The
     ring's own cleanup calls do nothing.
   - Right: the size levels off, and the lost rings get their calls. Rule 2 in NOTES.md says that
     whatever no holder can reach is freed, and the ticket for steps asked that inserts "keep up with
     the garbage". NOTES.md lets an oversized group's garbage wait for a round, but not for ever.
     Without `full_in_steps`, A stays within 390,000 objects, and B has 30,000 after each turn.
   - Seen in A: `size()` is 3,000,002 after 100 levels and 15,000,002 after 500, with 30,000 alive.
     No level is ever freed, in 52 million inserts with the schedule on. `collect()` then finds
     14,970,002 unreachable. With levels of 22,000, or 6,000 rings of two, it stays under 600,000.
   - Seen in B: `size()` rises by 30,000 a turn to 24,000,000, with nothing alive, and none of those
     gets its call. Nor does an unrelated old ring of two that was lost beforehand. `list_held()` is
     empty, so it gives no hint. Batches of 8,000 do the same, but 7,000 and 11,000 level off.
   - With larger batches some garbage is freed, but too slowly. After 160 batches of 50,000, with rings
     of ten, the heap has 46,500,000 objects, against 500,000 without `full_in_steps`.
2. **Minor: one round can make later full collections over ten times as slow.**
   - Input: with no schedule, make a grid of 2,000 by 2,000 row by row, where each object links to its
     four neighbors, and hold a corner. Time `collect()`, a round in steps of 10,000, and `collect()`.
   - Right: README.md says that a round takes "one to four times as long for live objects", and the
     only later cost that it gives is a tree's collections being "twice as slow".
   - Seen, in five runs: 37 to 51 ms, then 236 to 330 ms for the round, and then 540 to 617 ms. Further
     collections are no faster. One object that links to four million others in a shuffled order, as a
     hash table would, goes from about 70 ms to 800. A ring and a table in order don't slow down.
