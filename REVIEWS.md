# Reviews

## January 2027, at 8f73f6d
I used the package from a project of its own, and tried:
- 10,000 random runs of 600 actions, mixing steps, collections and changes of schedule, with cleanup
  calls that do the same. After each action, and in each cleanup call, I compared the counts and
  `list_held` with the host's own roots.
- 40 schedules, with limits and ratios from 1 to 2^56, alone and with collections or steps asked for.
- README.md's frame loop for 36,000 frames, linked stacks and queues that change in every frame, a
  list of ten million held objects, and a user's claim about that list.

With a correct `each_link`, no held object was freed, no count or list was wrong, and no cleanup call
was missed or repeated.

### Bugs
1. **README.md's frame loop lets the heap grow without limit, on README.md's own workload.**
   - Input: with no schedule, hold a ring of a million. In each frame, make 100 rings of ten and
     release those of the frame before, as bench/frames.stet does. Then call `collect(:young)` and
     `collect_step(10_000)`.
   - Right: the heap's size levels off, since just 1,001,000 objects are alive after any frame.
     README.md measures this loop on this workload, and says "if you insert that fast, take the steps
     yourself". It never says that a budget can be too small to keep up, or how to choose one.
   - Seen: `size()` is 3,789,970 after 6,000 frames, 8,567,000 after 18,000 and 13,096,650 after 36,000,
     which is ten minutes at 60 frames a second. With a held ring of only 1,000, it reaches 12,550,000.
     So the table's middle column times a loop that falls behind. With a budget of 20,000, or with
     `full_in_steps`, the heap stays under 1.7 million.
2. **Minor: `list_held` can pause for longer than README.md says.**
   - Input: hold ten million objects that have no links, collect, and ask for the list.
   - Right: "about as long as a full collection of live objects, or shorter".
   - Seen: 90 to 197 ms in four runs, against 35 to 48 ms for the collection. The time is still linear,
     as the ticket asks.

### Gaps, for the owner to decide
- **An ordinary linked queue loses the short pauses.** Keep the head of a queue of a million in a
  variable. In each frame, add one object at the tail, retain the second and release the head. With
  steps of 10,000, 91 steps in 33 rounds took over twice their budget, and the worst took 3,008,203
  units, though nothing was lost. With five million, the worst frame took 41 ms, and `collect()` 40.
  With the head kept in an object, no step passed its budget. The rules allow this, as live objects
  that seemed lost, but README.md makes it sound rare. Should it be mended, or named there?
- **README.md's way to find a dropped reference is quadratic in the host's Refs.** Its comparison took
  1 s for 100,000 and 113 s for a million, where `list_held` itself took 7 ms. Should the example suit
  a large heap, since that's when you'll ask?

You've settled these as limits, and they still act as documented:
- Hold X, and let two objects share another Ref to it in a `Frozen`. Releasing those two frees X with
  no warning. `list_held` doesn't refuse beforehand, but leaves X out.
- With `full_in_steps`, lose 1,000 young objects that each link to themselves and to an old chain of
  1,000. One insert frees all 1,001,000, in 11 ms.
- Lose A, B and C, which each link to themselves, where A links to both others. Have A's cleanup call
  move its Ref to C into B. `collect()` frees all three, but a round leaves C, with no call, for the
  next. So a cleanup call can cause that wait, even if the host does nothing between steps.
