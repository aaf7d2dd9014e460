# Notes

## Open questions
None.

## Rules that must always hold
1. An object that I hold from outside survives, along with everything it reaches, whatever I do between
   steps. Only an object that has been unreachable gets a cleanup call. So one that's reachable when a
   collection or a step begins gets none, unless a cleanup call lets go of it.
2. Whatever no holder can reach gets its cleanup call and is freed. If it's unreachable from a round's
   start onward, that's done by the round's end, though it may wait for the next round if I or a
   cleanup call change the links to it.
3. Every surviving count is exactly the number of references to its object.
4. No object's cleanup call runs twice.
5. If a cleanup call makes an object reachable again, it and everything it reaches are spared.
6. Young objects are checked most often. Asking for collections never stops the older ones.
7. A collection needs one word of scratch space per object, whatever shape the links have. So does a
   round of steps, and neither allocates or recurses.
8. A step keeps to its budget however large the heap is, apart from one structure that has to be
   judged whole, for which it may take 20 more units an object.
9. The list of what's held has each object that's held from outside once, with exactly the number of
   references to it that are outside the heap, and has no other object.
10. Steps keep up with the garbage, so a heap whose live objects stay bounded stays bounded:
    - with `full_in_steps` and the default numbers, if the objects that are made in cleanup calls or
      with the schedule off average at most 20 for each insert that I make myself with it on
    - in a frame loop, if each step has 40 units for each object that a frame inserts, counting those
      that cleanup calls insert

## Other rules
- Cleanup calls come in no promised order, and can't fail. In each, the object and all that it
  reaches are still there, though some may have had their own calls.
- Cleanup calls never nest. What one releases is freed after it returns.
- "Spared" means not freed. All that a collection finds unreachable gets its call, even if an earlier
  call has revived it. A step does the same for each structure that it judges.
- An Id finds its object until that's freed, even if it's unreachable or has been cleaned up.
  Retaining it then revives it. A revived object is freed without another call when it's lost again.
- An object that a cleanup call makes is young, and counts as an outside holder for that collection.
  So garbage that it links to is reported as revived, and waits for a later one.
- A young collection's survivors move to the middle generation, and any other's to the oldest.
  Revived objects move with them.
- A report counts only the group. It leaves out older objects that were freed because the garbage
  held their last references.
- Only an insert starts a collection by itself, and young objects that have been freed don't count
  toward it.
- If I ask for a collection with no schedule, the default numbers say whether it has taken an older
  one's turn.
- A round counts as a full collection for the schedule once it has finished.
- With `full_in_steps`, a young or middle group is too large for an insert if it's over twice its usual
  size, and joins the oldest generation unchecked. Its round waits only for a full collection's two
  conditions on growth. Toward those, the group counts as checked, and each insert as one more check.
- What joins unchecked during a round, or is added by cleanup calls during one, counts as growth toward
  the next full collection, and makes the next round's steps larger in proportion.
- For the list of what's held, a link from an object that's waiting to be freed is inside the heap. The
  Refs in a value that's being inserted are outside until it's stored.
- Dropping a heap makes no cleanup calls. To have them, release your references, and collect until
  nothing is unreachable.
