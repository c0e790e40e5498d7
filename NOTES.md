# Notes

## Open questions about the spec
- **How little is "too little"?** The spec gives no number. The question is only asked when a new object finds no room, or is over the heap's budget (see README.md). Clearing the table then has to leave a quarter of the budget free, in pieces that the object fits. A heap that can't grow any more only needs room for that one object.
- **Whose stack is scanned?** A package can't see Stet's own variables, so the heap has a stack of locals for the interpreter to use. A "local variable" is a slot on that stack.
- **Should a reference be tied to its heap?** It isn't. Two heaps that start the same way give out the same references, so one that's given to the wrong heap reads that heap's object, with no panic. A check would need the caller to give each heap an id, which would take some of the stamp's bits.
- **Is a 16-bit stamp enough to catch a freed object?** A steady loop reuses addresses in a fixed order, so it's fooled more often than one time in 65,536. In one such loop a stale reference passed about one check in 550, starting 65,536 objects later. A longer stamp would take bits from the address or the tag.
- **Should a heap at `max_words` give up sooner?** It never refuses an object that fits. So when it's nearly all live, a program that makes dead cycles gets a full trace each time that it fills the few free words. The alternative is an early `OutOfMemory`.
- **May objects move?** They don't, so a heap at `max_words` can refuse a large object while much of it is free in short gaps. Compacting would cure that, but would invalidate each `Value` that's held off the heap's stack.

## Rules that must always hold
1. An object that I can reach from a local variable is never freed, and keeps what I stored in it.
2. Every count that isn't stuck equals the number of heap fields that point at its object.
3. A full trace runs only when I ask for one, or when clearing the table recovers too little.
4. Pushing, popping and setting a local never touches a count, and never frees anything.
5. Clearing the table frees every object that no local holds and whose count is zero, and whatever that brings to zero.
6. After a full trace, only reachable objects are left, and a count is stuck only if that many fields really point at its object.
7. The heap's objects never take more room than I allowed, and running out of it loses nothing.

## Other rules
- The seventh field that points at an object makes its count stick, so a count that can be read is from 0 to 6.
- Storing in a field what's already there never makes a count stick.
- A batch runs by itself only as an object is made: once `batch_size` more objects are parked (1,024 by default), or as many as there were locals at the last batch or trace, if that's more.
- A batch that runs for that reason never leads to a full trace, however little it frees. So dead cycles stay until the heap fills up or its budget is spent.
- A full heap's budget grows to at least one word for each local, even if a batch would have made room.
- The heap's capacity never shrinks.
- Small objects that reuse freed blocks can take the heap over its budget, until the next batch is due.
- An object that's larger than `max_words` is refused without a full trace.
- A `pack` that's refused leaves its locals on the stack.
- Pushing a freed object isn't checked, since that would read the heap. The next batch or trace panics if it's still there.
