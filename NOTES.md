# Notes

## Open questions about the spec
- **How little is "too little"?** The spec gives no number. The question is only asked when a new object finds no room. Clearing the table then has to leave a quarter of the heap free, in pieces that the object fits. A heap that can't grow any more only needs room for that one object.
- **Whose stack is scanned?** A package can't see Stet's own variables, so the heap has a stack of locals for the interpreter to use. A "local variable" is a slot on that stack.

## Rules that must always hold
1. An object that I can reach from a local variable is never freed, and keeps what I stored in it.
2. Every count that isn't stuck equals the number of heap fields that point at its object.
3. A full trace runs only when I ask for one, or when clearing the table recovers too little.
4. Pushing, popping and setting a local never touches a count, and never frees anything.
5. Clearing the table frees every object that no local holds and whose count is zero, and whatever that brings to zero.
6. After a full trace, only reachable objects are left, and a count is stuck only if that many fields really point at its object.
7. The heap's objects never take more room than I allowed, and running out of it loses nothing.
