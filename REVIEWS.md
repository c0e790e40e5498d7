# Reviews

## 2027-01-07, at ed57f77
Two bugs, both under `max_watched`, and both cost a minute or more where a fraction of a second would do. I found no lost data, and no panic in a correct call.

### What I tried
All of it ran in a built program that added the package with `stet add`.
- 1,500 random runs of 20,000 calls, against a model of my own. They had `max_watched` from 0 to 300, `max_words` from 40 up, `batch_size` from 1 to 2^56, objects of up to 3,000 fields, and watches on objects that had just been dropped. Fields, counts, weak references, notices and their order, and refused watches all agreed.
- Heaps of 0, 1 and 100 words, objects of 2^32 and 2^56 fields, and the least and greatest integers.
- README.md's first example, its symbol table, and its loop that opens files. That opened a million under a limit of 1,000. It had at most 1,001 open, and closed each once.
- Timing a loop of watches while changing one thing: the limit, the stack's depth, the share of cycles, the live objects, and what the heap used to hold.

I didn't fill a heap to 2^32 - 1 words.

### Bug 1: a watch at the limit leaves dead cycles, and then every watch runs a batch
**Input.** With `max_watched: 1000`:
1. Call `push_new(0, 1)` 10,000 times, and leave those on the stack.
2. 999 times, make an object whose one field points at itself, watch it and drop it.
3. A million times, call `push_new(0, 1)`, watch the object, drop it and take any notices.

**Right answer.** The second watch of step 3 would go over the limit. The ticket says that it "first frees the watched objects that are dead, including those in cycles", so the 999 notices should come then. Step 3 takes 0.15 s if `collect` has freed those cycles, or if step 2 is left out.

**What it did.** Step 3 took **76 s**, with 999,999 batches and no trace. None of the 999 notices came, so those files would still be open. With 100,000 locals, a tenth as many watches took 78 s, against 0.09 s. With no locals it took only 0.16 s, though the notices still didn't come.

NOTES.md's open question says that such cycles wait, because of SPEC.md's rule on traces, but not that they can cost this much. SPEC.md allows a trace when a batch "recovers too little", and here each recovers one place in 1,000. README.md's advice to leave slack doesn't help, since no watched object is live but the newest.

### Bug 2: a heap that was once large stays slow to trace, however little is left in it
**Input.** With `max_watched: 1000`:
1. Push nil, and above it build a list of 10 million pairs with `pack`.
2. Make one more pair, and store it in local 0. Drop the list and call `collect`, which leaves just that pair.
3. A million times, make an object whose one field points at itself, watch it, drop it and take any notices. This is the loop from the ticket's case 7.

**Right answer.** Step 3 should take about 0.1 s, since it never has more than 1,002 objects. It takes 0.10 s if the list has no links, and 0.08 s if the last pair isn't made. A program that reads a large input and keeps a small result does just this.

**What it did.** Step 3 took **61 s** for the same 999 traces, and ended with 2,003 words in use. That's 61 µs for each watch, where README.md gives 70 ns for an empty heap, and 12 µs beside a million live objects. With one object in ten in a cycle, it took 6 s. README.md says that a trace "visits the whole heap", but not that memory which has been freed still counts.

### For the owner to decide
README.md or NOTES.md names the first four of these gaps. I saw each one.
- **A freed object can be read as another, with no panic.** With `batch_size: 1`, in a loop that made and dropped one object at a time, a stale reference read the field of the 65,536th.
- **So can a reference from another heap.** Given the first object of one new heap, a second returned its own first object's field.
- **A half-empty heap can refuse a tiny object.** With `max_words: 30_000`, I filled it with pairs and dropped every other one. It refused an object of 4 words, with 15,000 free.
- **A program that leaks is slow to be refused.** At 2,000,000 words, leaking one pair for every 99 dropped in cycles took 109 s and 1,595 traces.
- **A deep stack is slow when live objects nearly fill `max_watched`, even with no cycles.** With 999 of 1,000 places live and 100,000 more locals, each watch took 0.75 ms, so a million would take 12 minutes. README.md says to leave slack, but only because of traces, and none ran here.
