# Notes

## Open questions
- **Should dead watched objects give up their places even when each batch frees a quarter of them?** Rules 3 and 14 clash there. With a limit of 100 and 75 dead watched cycles, watches of short-lived objects go on finding the limit full, but each batch frees 25 places. That isn't "too little", so no trace may run, and only a trace finds cycles. I kept rule 3, which is SPEC.md's. Those 75 notices wait for a trace that has another cause. They never cause a refusal, or more than one batch for each quarter of the limit.

## Rules that must always hold
1. An object that I can reach from a local variable is never freed, and keeps what I stored in it.
2. Every count that isn't stuck equals the number of heap fields that point at its object.
3. A full trace runs only when I ask for one, or when clearing the table recovers too little. For a watch, that's when it leaves under a quarter of the places free.
4. Pushing, popping and setting a local never touches a count, and never frees anything.
5. Clearing the table frees every object that no local holds and whose count is zero, and whatever that brings to zero.
6. After a full trace, only reachable objects are left, and a count is stuck only if that many fields really point at its object.
7. The heap's objects never take more room than I allowed, and running out of it loses nothing.
8. A weak reference gives its own target until that's freed, and then nil. It never gives another object, however often addresses are reused.
9. A watch that isn't cancelled or replaced gives exactly one notice, when its object is freed and never before.
10. Weak references and watches keep nothing alive, and change no count of their targets.
11. No more objects are ever watched than `max_watched` allows.
12. A watch is refused only if as many watched objects as that limit can be reached, from the stack or from the object that's being watched.
13. The object that's being watched, and all that it reaches, lasts through that call, and the stack is left as it was.
14. Dead watched objects don't keep their places for good while watches go on finding the limit full, wherever rule 3 allows a trace.

## Other rules
- A "local variable" is a slot on the heap's own stack.
- The seventh field that points at an object makes its count stick, so a count that can be read is from 0 to 6.
- Storing in a field what's already there never makes a count stick.
- Apart from a watch at the limit, a batch runs by itself only as an object is made: once `batch_size` more objects are parked (1,024 by default), or as many as there were locals at the last batch or trace, if that's more.
- A batch that runs for that reason never leads to a full trace, however little it frees. So dead cycles stay until the heap fills up, its budget is spent or a watch at the limit runs a trace.
- A full heap's budget grows to at least one word for each local, even if a batch would have made room.
- The heap's capacity never shrinks.
- Small objects that reuse freed blocks can take the heap over its budget, until the next batch is due.
- An object that's larger than `max_words` is refused without a full trace.
- A heap at `max_words` never refuses an object that fits a gap, however many full traces that takes.
- A `pack` or a `make_weak` that's refused leaves its locals on the stack.
- Pushing a freed object isn't checked, since that would read the heap. The next batch or trace panics if it's still there.
- Two heaps that start the same way give out the same references, so one that's given to the wrong heap can read that heap's object, with no panic.
- A steady loop reuses addresses in a fixed order, so the check for a freed object can be fooled more often than one time in 65,536. One such loop fooled about one check in 550, starting 65,536 objects later.
- Two weak references to one target are different objects, and aren't equal.
- Cancelling a watch only applies to a live object, so a notice that's in the queue can't be withdrawn.
- A watch that fits under the limit, or that replaces the object's old watch, frees nothing and is never refused.
- A watch's batch and trace, and the points that bring on that trace, count the object that's being watched as one more local.
- With a limit of 0, a watch is refused without a batch or a trace.
- Notices that wait don't count toward the limit on watches, and nor do weak references.
- A batch takes no longer for the weak references and watches whose objects it doesn't free.
- Memory kept for a weak reference, a watch or a notice is reused once that has gone.
- A heap that uses neither weak references nor watches takes no more time or memory for them.
