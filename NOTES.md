# Notes

## Rules that must always hold
1. An object that I can reach from a local variable is never freed, and keeps what I stored in it. During a `watch`, the object that's being watched counts as one more local, and afterward the stack is as it was.
2. Every count that isn't stuck equals the number of heap fields that point at its object.
3. A full trace runs only when I ask for one, or when clearing the table recovers too little. For a watch, that's when it leaves under a quarter of the places free. If that keeps happening, a trace does come, so dead watched objects give up their places. They may wait for as long as each batch frees a quarter.
4. Pushing, popping and setting a local never touches a count, and never frees anything.
5. Clearing the table frees every object that no local holds and whose count is zero, and whatever that brings to zero.
6. After a full trace, only reachable objects are left, and a count is stuck only if seven or more fields really point at its object.
7. The heap's objects never take more room than I allowed, and running out of it loses nothing.
8. A weak reference gives its own target until that's freed, and then nil. It never gives another object, however often addresses are reused.
9. A watch that isn't cancelled or replaced gives exactly one notice, when its object is freed and never before.
10. Weak references and watches keep nothing alive, and change no count of their targets.
11. No more objects are ever watched than `max_watched` allows, and a watch is refused only if that many watched objects can be reached.

## Other rules
- Storing in a field what's already there never makes a count stick.
- The batch that's due once `batch_size` more objects are parked runs as the next object is made. If there were more locals than that at the last batch or trace, it waits for that many objects instead. It never leads to a full trace, however little it frees.
- A full heap's budget grows to at least one word for each local, even if a batch would have made room.
- Small objects that reuse freed blocks can take the heap over its budget, until the next batch is due.
- The heap's capacity never shrinks.
- An object that's larger than `max_words` is refused without a full trace, and without a batch unless one is due.
- Pushing a freed object isn't checked, since that would read the heap. The next batch or trace panics if it's still there.
- Addresses and stamps are given out in a fixed order. So two heaps that start the same way give out the same references, and a steady loop can fool the check for a freed object more often than one time in 65,536 (about one in 550, in one such loop).
- Two weak references to one target are different objects, and aren't equal.
- Cancelling a watch only applies to a live object, so a notice that's in the queue can't be withdrawn.
- Memory kept for a weak reference, a watch or a notice is reused once that has gone.
