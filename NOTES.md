# Notes

## Open questions
- **Does "spared" also cancel a cleanup call that hasn't run yet?** We took it to mean "not freed".
  Everything that a collection finds unreachable gets its call, even if an earlier call in that
  collection has revived it. Otherwise the result would depend on the order of the calls, and each
  call would need a search of its own.
- **Who stores the counts?** The spec has the library's author counting references. Stet has no
  pointers, so the package stores the objects and their counts, and the author says when to add a
  reference and when to give one up.

## Rules that must always hold
1. An object that I hold from outside is never freed or cleaned up, and nor is anything it reaches.
2. Whatever no holder can reach gets its cleanup call and is freed.
3. Every surviving count is exactly the number of references to its object.
4. No object's cleanup call runs twice.
5. If a cleanup call makes an object reachable again, it and everything it reaches are spared.
6. Young objects are checked most often.
7. A collection needs one word of scratch space per object, whatever shape the links have.
