# Notes

## Open questions
- **Does "spared" also cancel a cleanup call that hasn't run yet?** We took it to mean "not freed".
  Everything that a collection finds unreachable gets its call, even if an earlier call in that
  collection has revived it. Otherwise the result would depend on the order of the calls, and each
  call would need a search of its own.
- **Who stores the counts?** The spec has the library's author counting references. Stet has no
  pointers, so the package stores the objects and their counts, and the author says when to add a
  reference and when to give one up.
- **Should a heap refuse another heap's Refs and Ids?** Today it can't tell them from its own. Given
  two new heaps, releasing one's first Ref in the other frees that one's first object, though it's
  held. To refuse them, each heap would need a tag from its user or from the Random port, and each
  Ref and Id would grow from 8 bytes to 12 or more.
- **Should there be a slower mode that checks `each_link`?** A Ref that's visited twice can get a
  held object freed with no warning. That can happen with an `each_link` that looks right, if two
  objects share their Refs in a `Frozen`. Telling for sure would need an identity for each Ref.
- **Should the schedule know what `each_link` costs?** It weighs objects and references, so a long
  array of plain numbers is passed over by each full collection as if that were free. `Object` could
  have an optional member that gives an object's weight.
- **Should a collection go on until the garbage that its cleanup calls made is gone?** Today that's
  left to a later one, and what it links to is reported as `revived`, though no holder reaches it.
  Going on would never end if each cleanup call made more.

## Rules that must always hold
1. An object that I hold from outside survives, along with everything it reaches. Only an object
   that has been unreachable gets a cleanup call.
2. Whatever no holder can reach gets its cleanup call and is freed.
3. Every surviving count is exactly the number of references to its object.
4. No object's cleanup call runs twice.
5. If a cleanup call makes an object reachable again, it and everything it reaches are spared.
6. Young objects are checked most often. Asking for collections never stops the older ones.
7. A collection needs one word of scratch space per object, whatever shape the links have.

## Other rules
- Cleanup calls come in no promised order, and can't fail. In each, the object and all that it
  reaches are still there, though some may have had their own calls.
- Cleanup calls never nest. What one releases is freed after it returns, and a collection that it
  asks for checks nothing.
- An Id finds its object until that's freed, even if it's unreachable or has been cleaned up.
  Retaining it then revives it.
- A revived object is freed without another call when it's lost again.
- An object that a cleanup call makes is young, and counts as an outside holder for that collection.
  So garbage that it links to is spared until a later one.
- A young collection's survivors move to the middle generation, and any other's to the oldest.
  Revived objects move with them.
- A report counts only the group. It leaves out older objects that were freed because the garbage
  held their last references.
- Only an insert starts a collection by itself, and young objects that have been freed don't count
  toward it.
- Dropping a heap makes no cleanup calls. To have them, release your references, and collect until
  nothing is unreachable.
