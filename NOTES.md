# Notes

## Open questions
- **Which limit gives way when a round's garbage holds newer objects?** An object is freed as soon
  as its count is zero, so a step may have to free any number that were made during the round. Then
  the budget and the limit of 1 + 20 × N ÷ budget steps can't both hold. We keep the budget, and
  those objects add to N.
- **Is freeing what a cleanup call released part of a step's work?** We took "what cleanup calls do
  themselves" to be their own code. The step frees what they let go of, so it counts that, along
  with the structure that it was judging.
- **Is a lost object "unreachable from a round's start onward" if the host changes the links to it,
  by ids?** We took it not to be, since the host had a Ref to it in hand. It may wait for the next
  round. No step could tell a Ref that moves between two lost objects from one that's held.
- **May an insert pass 100,000 units if young garbage held the last references to many old objects?**
  It does, since young and middle collections work as before, and free those at once.

## Rules that must always hold
1. An object that I hold from outside survives, along with everything it reaches. Only an object
   that has been unreachable gets a cleanup call.
2. Whatever no holder can reach gets its cleanup call and is freed.
3. Every surviving count is exactly the number of references to its object.
4. No object's cleanup call runs twice.
5. If a cleanup call makes an object reachable again, it and everything it reaches are spared.
6. Young objects are checked most often. Asking for collections never stops the older ones.
7. A collection needs one word of scratch space per object, whatever shape the links have. So does a
   round of steps, and neither allocates or recurses.
8. Whatever I do between steps, an object that's reachable when a step begins survives it with no
   cleanup call, unless a cleanup call lets go of it.
9. Whatever is unreachable from a round's start onward has had its one cleanup call and is freed by
   the round's end.
10. A step keeps to its budget however large the heap is, apart from one structure that has to be
    judged whole, for which it may take 20 more units an object.

## Other rules
- Cleanup calls come in no promised order, and can't fail. In each, the object and all that it
  reaches are still there, though some may have had their own calls.
- "Spared" means not freed. All that a collection finds unreachable gets its call, even if an earlier
  call has revived it. A step does the same for each structure that it judges.
- Cleanup calls never nest. What one releases is freed after it returns, and a collection or a step
  that it asks for does nothing.
- An Id finds its object until that's freed, even if it's unreachable or has been cleaned up.
  Retaining it then revives it.
- A revived object is freed without another call when it's lost again.
- An object that a cleanup call makes is young, and counts as an outside holder for that collection.
  So garbage that it links to is reported as revived, and waits for a later one.
- A young collection's survivors move to the middle generation, and any other's to the oldest.
  Revived objects move with them.
- A report counts only the group. It leaves out older objects that were freed because the garbage
  held their last references.
- A round covers the objects that are there at its start, which are oldest from then on. Over N
  objects, it takes at most 1 + 20 × N ÷ budget steps. A budget below 1 is refused.
- Young and middle collections leave a round as it is. A whole full collection ends it.
- A finished round counts as a full collection for the schedule. One that's under way doesn't, so
  without `full_in_steps`, a whole one can fall due and end it.
- With `full_in_steps`, a full collection that falls due starts a round, and inserts carry on any
  round. With the default numbers, no insert does more than 100,000 units, apart from one structure.
  So a young or middle group that's over twice its usual size (23,000 objects, by default) joins the
  oldest generation unchecked, and its garbage waits for a round.
- Only an insert starts a collection by itself, and young objects that have been freed don't count
  toward it.
- Dropping a heap makes no cleanup calls. To have them, release your references, and collect until
  nothing is unreachable.
