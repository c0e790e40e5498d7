# Reviews

## 2027-01-07, at ed57f77
Two bugs, both under `max_watched`, and both cost a minute or more where a fraction of a second would do. I found no lost data, and no panic in a correct call.

### What I tried
All of it ran in a built program that added the package with `stet add`.
- 1,500 random runs of 20,000 calls, against a model of my own. They had `max_watched` from 0 to 300, `max_words` from 40 up, `batch_size` from 1 to 2^56, objects of up to 3,000 fields, and watches on objects that had just been dropped. Fields, counts, weak references, notices and their order, and refused watches all agreed.
- Heaps of 0, 1 and 100 words, objects of 2^32 and 2^56 fields, and the least and greatest integers.
- README.md's first example, its symbol table, and its loop that opens files. That opened a million under a limit of 1,000. It had at most 1,001 open, and closed each once.
- Timing a loop of watches while changing one thing: the limit, the stack's depth, the share of cycles, the live objects, and what the heap used to hold.

I didn't fill a heap to 2^32 - 1 words.

### Bug 1: a watch at the limit leaves dead cycles, and then every watch runs a batch
**Input.** With `max_watched: 1000`:
1. Call `push_new(0, 1)` 10,000 times, and leave those on the stack.
2. 999 times, make an object whose one field points at itself, watch it and drop it.
3. A million times, call `push_new(0, 1)`, watch the object, drop it and take any notices.

**Right answer.** The second watch of step 3 would go over the limit. The ticket says that it "first frees the watched objects that are dead, including those in cycles", so the 999 notices should come then. Step 3 takes 0.15 s if `collect` has freed those cycles, or if step 2 is left out.

**What it did.** Step 3 took **76 s**, with 999,999 batches and no trace. None of the 999 notices came, so those files would still be open. With 100,000 locals, a tenth as many watches took 78 s, against 0.09 s. With no locals it took only 0.16 s, though the notices still didn't come.

NOTES.md's open question says that such cycles wait, because of SPEC.md's rule on traces, but not that they can cost this much. SPEC.md allows a trace when a batch "recovers too little", and here each recovers one place in 1,000. README.md's advice to leave slack doesn't help, since no watched object is live but the newest.

### Bug 2: a heap that was once large stays slow to trace, however little is left in it
**Input.** With `max_watched: 1000`:
1. Push nil, and above it build a list of 10 million pairs with `pack`.
2. Make one more pair, and store it in local 0. Drop the list and call `collect`, which leaves just that pair.
3. A million times, make an object whose one field points at itself, watch it, drop it and take any notices. This is the loop from the ticket's case 7.

**Right answer.** Step 3 should take about 0.1 s, since it never has more than 1,002 objects. It takes 0.10 s if the list has no links, and 0.08 s if the last pair isn't made. A program that reads a large input and keeps a small result does just this.

**What it did.** Step 3 took **61 s** for the same 999 traces, and ended with 2,003 words in use. That's 61 µs for each watch, where README.md gives 70 ns for an empty heap, and 12 µs beside a million live objects. With one object in ten in a cycle, it took 6 s. README.md says that a trace "visits the whole heap", but not that memory which has been freed still counts.

### For the owner to decide
README.md or NOTES.md names the first four of these gaps. I saw each one.
- **A freed object can be read as another, with no panic.** With `batch_size: 1`, in a loop that made and dropped one object at a time, a stale reference read the field of the 65,536th.
- **So can a reference from another heap.** Given the first object of one new heap, a second returned its own first object's field.
- **A half-empty heap can refuse a tiny object.** With `max_words: 30_000`, I filled it with pairs and dropped every other one. It refused an object of 4 words, with 15,000 free.
- **A program that leaks is slow to be refused.** At 2,000,000 words, leaking one pair for every 99 dropped in cycles took 109 s and 1,595 traces.
- **A deep stack is slow when live objects nearly fill `max_watched`, even with no cycles.** With 999 of 1,000 places live and 100,000 more locals, each watch took 0.75 ms, so a million would take 12 minutes. README.md says to leave slack, but only because of traces, and none ran here.

## 2027-01-07, a second review, at c6b74e7
One new bug: a slowdown under `max_words`, with no watches or cycles. I found no lost data, no wrong answer and no panic in a correct call. The code hasn't changed since the review above, so its two bugs are still open.

### What I tried
That review timed `max_watched`, so I looked mostly at `max_words` and the reuse of free space, from a program that added the package with `stet add`.
- Replacing 300,000 records of up to 200 fields, oldest first and at random, with no limit and in heaps 70% to 97% full. Then 500,000 records that are replaced by larger or smaller ones. Nothing was slow.
- Heaps that were filled and then half emptied, followed by temporaries, by cycles or by larger records.
- Weak references and watches beside up to 900,000 others, and after 5 million had gone, and watches on addresses a power of two apart. Nothing was slow.
- A heap of 2.15 billion words, with watches, weak references, batches and a trace at addresses above 2^31. The fields, counts and number of notices were right. I didn't reach 2^32 - 1, which needs more memory than I had.
- Peak memory in heaps filled to a `max_words` of 8 to 762 MiB. It was within 5 MiB of the limit.
- Slots, depths and indexes that are negative or just out of range, and integers of 2^62. Each panicked.
- One run of 200,000 watches and weak references, with integers near both limits. It gave the same answer natively, as JavaScript and as Wasm.

### Bug 3: in a heap at `max_words`, replacing a record can walk the whole heap each time
**Input.** With `max_words: 1_600_001`:
1. Make a table with `push_new(0, 400_000)`, and store a new `push_new(0, 2)` in each field, from the first up. That just fills the heap.
2. Set each odd field to nil, so that only 63% of the heap is reachable.
3. For fields 0, 4, 8 and so on, set the field to nil, and then store a new `push_new(0, 5)` in it. That's 100,000 records, and the heap ends 81% full.

**Right answer.** Step 3 should take about 0.1 s. That's what it takes in the same heap if it goes from the last of those fields to the first, and it ends with the same words in use. With no limit it takes 0.01 s. Any program that thins out its data when memory is full, and then updates what's left, could meet this.

**What it did.** Step 3 took **182 s**, with 96,876 merges and no trace. Nothing was refused. In a random order it was about as slow, and did 3,456 records in 5 s.

The heap needn't be exactly full, and the field needn't be cleared first. Without that, a table of 10 million with 10,000 words to spare took 85 s, against 2.4 s backward. With 1% to spare, the first input took 0.06 s. I didn't see it when step 2 dropped a random half, with 0.1% to spare.

README.md's advice on slack warns of refusals, and of traces in a heap that's nearly all live, and neither happens here. Its rule for giving up waits for a trace, so it never fires.

### For the owner to decide
README.md or NOTES.md allows both of these, but they're worse than README.md's examples suggest.
- **Dead cycles can be very slow in a heap that's far from full, and `should_give_up` doesn't notice.** With `max_words: 4_000_001`, I filled a table with a million pairs and dropped a random half. Making and dropping a million objects of 31 fields that point at themselves then took 241 s and 3,921 traces, against 0.35 s with no limit. The heap was 63% full, so README.md's rule never fired, and nor would a line at three quarters.
- **Setting `initial_words` to `max_words` can get an object refused in a heap that's 97% empty.** With both at 10 million, I made 10 million pairs, kept every hundredth in a list, and dropped the rest in cycles. An object of 500 fields was then refused, with 300,000 words in use. With the default `initial_words` it was made. README.md doesn't say that starting large has this cost.
