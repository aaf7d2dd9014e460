# Notes

## Open questions
None.

## Rules that must always hold
1. An object that I hold from outside survives, along with everything it reaches. Only an object
   that has been unreachable gets a cleanup call.
2. Whatever no holder can reach gets its cleanup call and is freed.
3. Every surviving count is exactly the number of references to its object.
4. No object's cleanup call runs twice.
5. If a cleanup call makes an object reachable again, it and everything it reaches are spared.
6. Young objects are checked most often. Asking for collections never stops the older ones.
7. A collection needs one word of scratch space per object, whatever shape the links have. So does a
   round of steps, and neither allocates or recurses.
8. Whatever I do between steps, an object that's reachable when a step begins survives it with no
   cleanup call, unless a cleanup call lets go of it.
9. Whatever is unreachable from a round's start onward has had its one cleanup call and is freed by
   the round's end.
10. A step keeps to its budget however large the heap is, apart from one structure that has to be
    judged whole, for which it may take 20 more units an object.
11. The list of what's held has each object that's held from outside once, with exactly the number of
    references to it that are outside the heap, and has no other object.
12. With `full_in_steps` and the default numbers, a heap whose live objects stay bounded stays bounded.
    That includes objects made in cleanup calls or with the schedule off, up to an average of 20 for
    each insert that I make myself with it on.
13. A frame loop keeps up with its garbage if each step has 40 units for each object that a frame
    inserts, counting those that cleanup calls insert.

## Other rules
- Cleanup calls come in no promised order, and can't fail. In each, the object and all that it
  reaches are still there, though some may have had their own calls.
- "Spared" means not freed. All that a collection finds unreachable gets its call, even if an earlier
  call has revived it. A step does the same for each structure that it judges.
- Cleanup calls never nest. What one releases is freed after it returns, and a collection or a step
  that it asks for does nothing.
- An Id finds its object until that's freed, even if it's unreachable or has been cleaned up.
  Retaining it then revives it.
- A revived object is freed without another call when it's lost again.
- An object that a cleanup call makes is young, and counts as an outside holder for that collection.
  So garbage that it links to is reported as revived, and waits for a later one.
- A young collection's survivors move to the middle generation, and any other's to the oldest.
  Revived objects move with them.
- A report counts only the group. It leaves out older objects that were freed because the garbage
  held their last references.
- A round covers the objects that are there at its start, which are oldest from then on. Over N
  objects, it takes at most 1 + 20 × N ÷ budget steps. A budget below 1 is refused.
- Newer objects that a step frees add to its round's N, so that the step keeps to its budget. Freeing
  what a cleanup call released is part of a step's work.
- A lost object may wait for the next round if I change the links to it, by ids.
- Young and middle collections leave a round as it is. A whole full collection ends it.
- A finished round counts as a full collection for the schedule. One that's under way doesn't, so
  without `full_in_steps`, a whole one can fall due and end it.
- With `full_in_steps`, a full collection that falls due starts a round, and inserts carry on any
  round. With the default numbers, no insert does more than 100,000 units, apart from one structure.
  So a young or middle group that's over twice its usual size (23,000 objects, by default) joins the
  oldest generation unchecked, and its garbage waits for a round. An insert may still pass the limit
  if young garbage held the last references to many old objects.
- The round for such a group doesn't wait for ten middle collections, but only for a full collection's
  two other conditions. Toward those, the group counts as checked, and each insert as one more check.
- What joins unchecked during a round, or is added by cleanup calls, counts as growth toward the next
  full collection, and makes the next round's steps larger in proportion.
- I can list what's held at any time, even between steps or in a cleanup call. That changes nothing,
  so it frees nothing, makes no cleanup call, and is neither a collection nor a step. It allocates
  only the list, and takes time in proportion to the objects and links. It needs a heap that it may edit.
- A link from any object that hasn't been freed is inside the heap, even if that object is lost or
  is waiting to be freed. The Refs in a value that's being inserted are outside until it's stored.
- Listing what's held is refused if any object has more links to it than references, or if a link
  leads to a vacant slot.
- If I ask for a collection with no schedule, the default numbers say whether it has taken an older
  one's turn. If it has, the first insert with a schedule runs an older one.
- Only an insert starts a collection by itself, and young objects that have been freed don't count
  toward it.
- Dropping a heap makes no cleanup calls. To have them, release your references, and collect until
  nothing is unreachable.
