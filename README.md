# deferred
This package is a reference-counted heap for an interpreter. It holds the objects of the program that you're running, and frees them once they're no longer used.

It counts only the references in objects' fields, so pushing and popping a local variable is just a store. An object whose count is zero is *parked* in a table. Now and then a *batch* scans the stack, and frees the parked objects that aren't on it. Counts have three bits and stick at seven. An occasional *full trace* repairs them and frees dead cycles.

## Getting started
In your own project, run `stet add DIR you/deferred`, where DIR is this folder. Put this in src/main.stet, and `stet run` prints `42` and then `false`. To try it without a project, run `stet run demo/pair.stet` here.

```stet
import you/deferred { Heap, Value }

fn main() {
  var heap = Heap.new()

  // Replace two locals with an object that has tag 1, and has them as its fields.
  heap.push(Value.of_int(42))
  heap.push(Value.nil())
  pair = heap.pack(1, 2)

  // Run a batch. The pair's count is zero, but a local holds it.
  heap.clear_table()
  Console.print("{heap.field(pair, 0)}")  // 42

  // Once that local has gone, a batch frees it. Batches also run by themselves.
  heap.pop()
  heap.clear_table()
  Console.print("{heap.has(pair)}")  // false
}
```

For a larger example to start from, demo/main.stet is a small stack machine.

## Keep your objects on the heap's stack
A *local* is a slot on the heap's own stack, since the heap can't see Stet's variables. **A reference is good for as long as that stack can reach its object.** After that it lasts until the next `push_new`, `pack`, `make_weak`, `watch`, `clear_table` or `collect`, which are the only calls that free anything. A `watch` only does so in a heap that's at its `max_watched`. Keep globals in an object at the bottom of the stack.

Using a freed object panics. That's a check for bugs, and it can miss one. Each object gets a 16-bit *stamp* when it's made, so the check is fooled if the address has gone to an object with the same tag that was made a multiple of 65,536 objects later. Nothing ties a reference to its heap, so don't give it to another.

## Calls
A `Value` is nil, a 63-bit integer or a reference. Make one with `Value.nil()` or `Value.of_int(n)`, and read it with `is_nil()`, `int()`, `is_object()` and `tag()`. A tag is a byte that you choose, to tell your kinds of object apart.

| Call on a `Heap` | What it does |
|-|-|
| `push(value)`, `pop()`, `pop_to(size)`, `stack_size()` | Grow and shrink the stack |
| `local(slot)`, `set_local(slot, value)`, `peek(depth)` | Reach a local, from the bottom or the top |
| `push_new(tag, n)` | Pushes a new object with n nil fields |
| `pack(tag, n)` | Replaces the top n locals with a new object that has them as its fields |
| `field(object, i)`, `set_field(object, i, value)`, `field_count(object)` | Read and write an object |
| `make_weak(tag)` | Replaces the top local, a live object, with a new weak reference to it |
| `is_weak(value)`, `read_weak(weak)` | Test for a live weak reference, and read its target, or nil once that's freed |
| `watch(object, number)`, `unwatch(object)` | Watch an object under a 63-bit number, or cancel its watch and say whether it had one. At `max_watched`, a new watch can free objects or be refused |
| `take_notice()` | Takes the first number in the queue of notices, or gives none |
| `clear_table()` | Runs a batch now |
| `collect()` | Runs a full trace now |
| `has(value)`, `count(object)`, `stats()` | Show what the heap is doing. A stuck count is none |

`Heap.new` takes options, as in `Heap.new(Options { max_words: 1_000_000 })`. A word is 8 bytes, and an object takes one more than it has fields.

| Option | Default | What it sets |
|-|-|-|
| `initial_words` | 65,536 | The heap's first size, unless `max_words` is less |
| `max_words` | 2^32 - 1 (32 GiB) | How far the heap may grow |
| `batch_size` | 1,024 | How many objects are parked between one batch and the next |
| `max_watched` | No limit | How many objects may be watched at once |

The heap frees objects and grows by itself. If it can't find room within `max_words`, then `push_new`, `pack` and `make_weak` fail with `OutOfMemory`, and leave the stack as it was. Before you set either limit, read [Running near a limit](#running-near-a-limit).

## Weak references and notices
Neither a weak reference nor a watch keeps its object alive, or adds to its count.

A *weak reference* is an object of one word, with no fields, which is held, counted and freed like any other. It gives its target until that's freed, and nil ever after, whatever takes the target's address. A target that's unreachable but not yet freed can still be read. Push it, and it and all that it reaches are safe again.

When a batch or a trace frees an object that you *watch*, the watch's number joins a queue as a *notice*, even if the call that ran it is then refused. The numbers from one batch or one trace join newest watch first, so a buffer is closed before the file that it was opened on. Objects may share a number, and watching one again replaces its watch. The heap never runs your code, so take the notices when it suits you. In `stats()`, `watched` is how many objects have a watch, and `notices` is how many numbers wait.

This is demo/symbols.stet:

```stet
// A symbol table that forgets the names that are no longer used.

import you/deferred { Heap, Value }

const table_tag: u8 = 0
const symbol_tag: u8 = 1
const weak_tag: u8 = 2

// Each symbol has an id, which it's watched under. Local 0 is an object whose field with that index
// holds a weak reference to the symbol.
type Symbols { ids: Map<Text, Int> = Map(), names: List<Text> = [], free_ids: List<Int> = [] }

// Pushes the one symbol that has this name, and returns it.
fn Symbols.intern(edit self, edit heap: Heap, name: Str) -> ignorable Value {
  if @ids.get(name) is some(id) {
    known = heap.read_weak(heap.field(heap.local(0), id))
    if not known.is_nil() {
      heap.push(known)
      return known
    }
  }

  id = @free_ids.pop() else @new_id(edit heap)
  heap.push(Value.of_int(id))
  symbol = heap.pack(symbol_tag, 1)
  heap.watch(symbol, id)
  heap.push(symbol)
  heap.make_weak(weak_tag)
  heap.set_field(heap.local(0), id, heap.pop())
  @ids[name] = id
  @names[id] = name
  symbol
}

fn Symbols.new_id(edit self, edit heap: Heap) -> Int {
  id = @names.size
  if id == heap.field_count(heap.local(0)) {
    larger = heap.push_new(table_tag, 2 * id + 1)
    for index in 0..id {
      heap.set_field(larger, index, heap.field(heap.local(0), index))
    }

    heap.set_local(0, heap.pop())
  }

  @names.push("")
  id
}

fn Symbols.forget_unused(edit self, edit heap: Heap) {
  while heap.take_notice() is some(id) {
    // The name may have got a new symbol while this notice waited.
    name = replace(edit @names[id], "")
    if @ids.get(name) == id { @ids.swap_remove(name) }
    heap.set_field(heap.local(0), id, Value.nil())
    @free_ids.push(id)
  }
}

fn main() {
  var heap = Heap.new(), symbols = Symbols {}
  heap.push_new(table_tag, 0)
  apple = symbols.intern(edit heap, "apple")
  symbols.intern(edit heap, "pear")
  heap.pop()

  heap.clear_table()
  symbols.forget_unused(edit heap)
  Console.print(symbols.ids.keys().join(" "))                     // apple
  Console.print("{symbols.intern(edit heap, "apple") == apple}")  // true
}
```

**To get every remaining notice at shutdown,** empty the stack and run a full trace. A batch would miss the objects that are in cycles or have stuck counts, and dropping the heap gives no notices.

```stet
heap.pop_to(0)
heap.collect()
while heap.take_notice() is some(number) { close(number) }
```

## A limit on watches
Files run out long before memory does. So set `max_watched` to the most objects that may be watched at once, from 0 up. Notices that wait don't count toward it, and nor do weak references.

**With a limit, watching can free objects.** A new watch that would go over it runs a batch. If that leaves under a quarter of the places free, a full trace may follow, which finds the watched objects in cycles or with stuck counts. Either may free other dead objects too, and their notices are waiting when the call returns. If there's still no room, `watch` fails with `TooManyWatches`, which gives the limit, and the object is left unwatched. A limit of 0 refuses at once.

Either way the stack is as it was. The object that's being watched, and all that it reaches, lasts through the call even if you've just dropped it, but any other that you've dropped may go. A watch that fits under the limit, or that replaces the object's old watch, frees nothing and is never refused.

A file stays open until you take its notice, so take them after each watch. And leave room for one more file than the limit, since it's opened before it's watched:

```stet
var heap = Heap.new(Options { max_watched: 1000 })

descriptor = open(path)
file = heap.push_new(file_tag, 0)
heap.watch(file, descriptor) catch e {
  close(descriptor)  // It isn't watched, so no notice will come.
  fail e
}

while heap.take_notice() is some(number) { close(number) }
```

## Running near a limit
With the default options, you can skip this section.

### Memory
`max_words` only limits the objects. The stack, the table, the watches, the notices and the indexes of free blocks and weak references are outside it. If a heap keeps having to *merge* its free words, which takes a walk over the whole heap, it indexes its short gaps instead, until the next trace or merge. That takes 10 to 20 bytes for each gap.

The heap has a *capacity*, which is its size in words, and a *budget*, which is how many words its objects may take before it looks for dead ones. When a new object is over that, or finds no room, the heap runs a batch. If less than a quarter of the budget is then free, in gaps that the object fits, it runs a full trace. If the trace leaves less than half of the budget free, the budget doubles. If the gaps that the object fits come to less than that half, the capacity grows by one budget, or by the object's size if that's more. So the two are equal unless short gaps have made the heap grow. Neither grows past `max_words`. One that has got there only needs room for the one object, which is refused if a trace doesn't find that.

**Leave some slack under `max_words`.** Objects never move, so a large one can be refused while many words are free in short gaps. A heap where every other small object had died refused 354 words while it was half empty. And a heap that's nearly all live runs a full trace each time that dead cycles fill the rest.

**Don't start the heap at its limit.** Set `max_words`, and leave `initial_words` at its default, or at about what you expect to keep. A heap doesn't trace for room until its first size is spent, so by then the objects that last may be scattered all through it, among dead cycles. With both sizes at 10 million words, a program made 10 million pairs, kept every hundredth and dropped the rest in cycles. It was then refused an object of 500 fields, with 300,000 words in use. With the default first size, early traces kept the pairs close together, and the object was made. If you have to start large, call `collect` well before the heap fills, and keep doing so. Once for each million pairs was enough there.

**To give up sooner, read the statistics.** A heap never refuses an object that fits, so it can spend minutes in traces first. These two rules, from demo/giving_up.stet, let you stop before that:

```stet
// Two rules for giving up on a heap before it refuses an object. Try both after making each one.

import you/deferred { Stats }

// Whether a new trace has left the heap nearly full. `traces_seen` starts at 0.
pub fn should_give_up(stats: Stats, edit traces_seen: Int, max_words: Int) -> Bool {
  has_traced = stats.traces > traces_seen
  traces_seen = stats.traces
  has_traced and stats.used_words > max_words * 9 / 10
}

// Whether little was made during the last ten traces. `earlier` starts as the new heap's stats.
pub fn traces_too_often(stats: Stats, edit earlier: Stats) -> Bool {
  if stats.traces < earlier.traces + 10 { return false }
  made_since = objects_made(stats) - objects_made(earlier)
  earlier = stats
  made_since < stats.objects / 10
}

fn objects_made(stats: Stats) -> Int {
  stats.objects + stats.freed_by_batches + stats.freed_by_traces
}
```

`should_give_up` is for a program that leaks and also makes cycles. `used_words` includes dead objects, but just after a trace it's what was reachable. At 2,000,000 words, a program that leaked one pair for every 99 that it dropped in cycles was refused after 98 s and 1,595 traces. This rule stopped it after 16 s and 432 traces, and a line at three quarters after 9 s.

`traces_too_often` is for a heap whose free words are in gaps too short for your objects, which the first rule misses. There `merges` and `traces` go up together, each trace adds little to `freed_by_traces`, and `used_words` stays far below `capacity_words`. At 4,000,001 words, a table of a million pairs lost a random half, which left the heap 63% full. Making and dropping 100,000 objects of 31 fields that point at themselves then took 22 s and over 400 traces, against 0.06 s with no limit. This rule stopped it after 1 s. It counts the traces that you ask for too, and those for watches. The cure is more slack: with `max_words` a tenth higher, the loop took 0.4 s.

### Watches
A watch at the limit runs a trace at once if its batch left no place free. Otherwise each batch that leaves under a quarter free scores a point for each local, and 16 for each free place. The trace runs when the points since the last trace reach four times the sum of the locals and `used_words`. So the larger the heap, the longer dead objects wait, and the less often a trace finds that live ones hold the places. With 900 of 1,000 places live, beside a list of a million objects, a million more watches ran 3 traces.

**Call `collect` if you need notices sooner.** For as long as each batch frees a quarter of the places, no watch runs a trace. So dead objects in cycles or with stuck counts can keep the other three quarters until something else runs one.

**Leave some slack under `max_watched`.** The fewer places live objects leave, the more often a watch has to make room, and that costs time in two ways.
- Each of its batches scans the whole stack, even if no trace follows. With 999 of 1,000 places live and 100,000 locals, a watch took 0.7 ms.
- A full trace visits the whole heap, and one runs for each refusal, and each time that dead cycles fill the places that live objects leave. With a limit of 1,000, making, watching and dropping an object that's in a cycle took 70 ns in an empty heap, and 12 µs beside a million live objects. Once live objects had 999 of the places too, it took 11 ms.

## Speed
The times are from test/load.stet, on one core of a small virtual machine, whose timings vary by up to a factor of two. These are its slower runs. Each includes the time in batches and traces.

| Work | Time |
|-|-|
| Copy a local to the top, and pop it into another | 1 ns |
| Make a pair and drop it | 10 ns |
| Make and drop an object that's in a cycle | 16 ns |
| Make, visit and free a node of a tree with 131,071 of them | 25 ns |
| Make, trace and free a link of a list with 10 million | 50 ns |
| Replace one of 100,000 objects of mixed sizes, at random | 140 ns |
| Make and drop a pair that has a watch and a weak reference, and take its notice | 90 ns |
| Make, watch and drop an object, and take its notice, with `max_watched: 1000` and one in ten in a cycle | 45 ns |

A full trace takes time for the stack, for the objects in the heap, live or dead, and for the memory that has been freed since the last one. It steps over the long stretches that were free already, so a heap that was once large is quick again after one trace.

A batch only looks up the watches and weak references of the objects that it frees. To tell which those are, a heap that has used either keeps a bit for each word, and tests one for each object that it frees. Pairs take about 15% longer beside 100,000 watches and weak references than beside plain objects.

test/interpreter.stet is a whole run: 40 million calls that each make three objects, beside 37 MB of objects that stay. It takes 3.6 to 5 s, including the interpreter's own work, and peaks at 137 MB. Most of that memory is dead cycles, which wait until the budget is spent. With `max_words: 1 << 23` it peaks at 70 MB, and is about a quarter slower.

## What's proved, and what's only tested
### Proved
SPEC.md's three rules are proved of the real code, for any sequence of calls on a heap of any size.
1. **An object that only a local holds is never freed.** Nor is any that a local can reach through fields. Its fields hold what you gave it, until `set_field` changes just the one that you name.
2. **Every count that isn't stuck equals the number of fields that point at its object.** Those include the fields of dead objects that haven't been freed yet, and `count` returns that number.
3. **A full trace runs only when you call `collect`, or after a batch has recovered too little.** For a watch, that means that under a quarter of the places under `max_watched` are free. For a new object, it means that the object is still over the budget, or fits no gap. Until the budget reaches `max_words`, it can also mean that under a quarter of it is free, in gaps that the object fits.

These are proved as well:
- **Locals and values.** Pushing, popping and setting a local make just that change to the stack, so they touch no count and free nothing. Every 63-bit integer is read back as it was stored, and none can be taken for a reference. `has` is true just when the object at the reference's address has the same tag and stamp.
- **Freeing.** No field ever points at a freed object. After `clear_table`, each object that's left is held by a local or a field, or has a stuck count. After `collect`, only reachable objects are left, and a count is stuck only if seven or more fields point at its object.
- **Memory.** Objects never overlap, and `used_words` is their total size. It's never more than `capacity_words`, which is never more than `max_words`. The budget starts at the heap's first size, and never goes down. An `OutOfMemory` leaves the stack as it was, and all that it reaches.
- **Weak references.** One gives the target that it was made with until that's freed, and nil from then on, even if a new object gets the target's address, tag and stamp. `is_weak` is true of just the live objects that `make_weak` made. Neither they nor watches keep anything alive, or add to a count.
- **Notices.** Freeing a watched object ends its watch, and adds its number to the back of the queue, once. Nothing else adds a notice, and only `take_notice` removes one, from the front. A live object's watch changes only when you give that object to `watch` or `unwatch`.
- **The limit on watches.** No more objects are ever watched than `max_watched` allows. A watch is refused only if that many watched objects can be reached, from the stack or from its object, which is then left unwatched. Either way, `watch` leaves the stack as it was, and keeps its object and all that it reaches. A watch that fits, or that replaces the object's old one, frees nothing and isn't refused.

The proofs cover the calls that return or fail with `OutOfMemory` or `TooManyWatches`. They don't show that a call ends, how long it takes or that it doesn't panic. They don't cover a freed object that you push, or a reference from another heap: the heap stays consistent, but may take either for the object that now has its address, tag and stamp.

### Only tested
The tests are examples, large runs, and a comparison after every step with a plain version of the spec (tests/model.tests). That has objects of up to 1,021 fields, and heaps that fill up at up to 8,000 words.
- **Calls.** Correct calls end, and don't panic. A stamp doesn't repeat within 65,536 objects. `stats` gives the right numbers of objects, batches, traces, merges, watched objects and notices.
- **Counts and batches.** Between traces, a count sticks only when a seventh field points at its object. A batch leaves dead cycles and objects with stuck counts alone. One runs by itself when enough objects are parked, and not before unless the heap has filled up or a new watch is at the limit.
- **A full heap.** It does trace when the batch recovered too little, and its budget and capacity grow just as described above. No free word is lost, and `OutOfMemory` only comes if the object fits in no gap between the reachable ones. The capacity stays within 16 times the most that was reachable, in the programs that tests/room_cost.tests draws, though one that sets out to leave short gaps can do worse.
- **Watches.** A new watch at the limit runs one batch, and a trace just when the points above call for one. It runs neither if the limit is 0. The notices from one batch or one trace come newest watch first, and a call that runs both gives the batch's first.
- **Costs.** Short-lived objects in a heap near its limit seldom cause a merge, and nor does enlarging the records of a heap that was once full. A trace in a heap that was once large takes about as long as in one that stayed small. When over three quarters of the places for watches are held, dead objects give theirs up before the batches have cost eight traces, and live ones bring on few traces. Watches and weak references whose objects stay don't double the time that short-lived pairs take.

### Checked at run time
A call panics if it's given a slot or a field that doesn't exist, an integer that needs more than 63 bits, or a freed object (as above). `make_weak`, `watch` and `unwatch` panic on anything but an object, and `read_weak` on anything but a weak reference.

## Working on this package
`stet test` runs the tests, and `stet prove` proves the claims. A change has to pass `stet prove --thorough` and `stet test --thorough --scripts`. NOTES.md lists the rules that it has to keep.

| Files | What's there |
|-|-|
| deferred.stet | The public calls, and the claims that users rely on |
| making.stet | Making an object, and when a batch is due |
| full_heap.stet, merger.stet | When a full heap traces or grows, and when it joins or merges its gaps |
| watch_limit.stet | When a watch at the limit traces |
| objects.stet, batch.stet | The counts, the table, and the work of a batch and a trace |
| space.stet, layout.stet | The free memory, and the bits of each kind of word |
| stack.stet, watches.stet, weak.stet | What's kept outside the heap |
| graph.stet, counts.stet, routes.stet, tracking.stet | The picture of the heap that the claims are about. space.stet proves that the real words agree with it |
| proofs/ | The reasoning, which you needn't read to trust the claims |

Tests have three homes:
- A .tests file beside a module tests that module's private parts.
- **tests/** tests a heap through its calls, with a file for each topic, so most new tests go there. They share tests/helpers.stet. tests/readme.tests checks this page's whole programs against demo/, and tries its advice on memory.
- **test/** has programs that are too large for a test or need a real clock, and only `--scripts` runs them. They share test/common.stet. Those in test/timed/ have to be optimized, so test/timed.sh builds and runs them.
