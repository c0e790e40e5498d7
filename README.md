# deferred
A reference-counted heap for an interpreter, which doesn't count local variables.

Only references in objects' fields are counted, so pushing and popping a local is just a store. An object whose count is zero is *parked* in a table. Now and then a *batch* scans the stack, and frees the parked objects that aren't on it. Counts have three bits and stick at seven. A *full trace* repairs them and frees dead cycles.

Add it with `stet add DIR you/deferred`, where DIR is this folder.

```stet
import you/deferred { Heap, Value }

fn main() {
  var heap = Heap.new()
  heap.push(Value.of_int(42))
  heap.push(Value.nil())
  pair = heap.pack(1, 2)  // Replaces those two locals with an object that has tag 1.

  heap.clear_table()  // Its count is zero, but a local holds it.
  Console.print("{heap.field(pair, 0)}")  // 42

  heap.pop()
  heap.clear_table()  // Batches also run by themselves, as you make objects.
  Console.print("{heap.has(pair)}")  // false
}
```

demo/main.stet is a small stack machine to start from.

## Keep your objects on the heap's stack
The heap can't see Stet's own variables. **A reference is good for as long as the heap's stack can reach its object.** After that it lasts until the next `push_new`, `pack`, `clear_table` or `collect`, which are the only calls that free anything. Keep globals in an object at the bottom of the stack.

Using a freed object panics. That's a check for bugs, and it can miss one if the address has gone to an object with the same tag that was made a multiple of 65,536 objects later. Nothing ties a reference to its heap, so don't give it to another.

## Calls
A `Value` is nil, a 63-bit integer or a reference. Make one with `Value.nil()` or `Value.of_int(n)`, and read it with `is_nil()`, `int()`, `is_object()` and `tag()`. A tag is a byte that you choose, to tell your kinds of object apart.

| Call on a `Heap` | What it does |
|-|-|
| `push(value)`, `pop()`, `pop_to(size)`, `stack_size()` | Grow and shrink the stack |
| `local(slot)`, `set_local(slot, value)`, `peek(depth)` | Reach a local, from the bottom or the top |
| `push_new(tag, n)` | Pushes a new object with n nil fields |
| `pack(tag, n)` | Replaces the top n locals with a new object that has them as its fields |
| `field(object, i)`, `set_field(object, i, value)`, `field_count(object)` | Read and write an object |
| `clear_table()` | Runs a batch now |
| `collect()` | Runs a full trace now |
| `has(value)`, `count(object)`, `stats()` | Show what the heap is doing. A stuck count is none |

`Heap.new` takes `Options { initial_words, max_words, batch_size }`. A word is 8 bytes, and an object takes one more than it has fields. The heap starts at 65,536 words, and can grow to 2^32 - 1 (32 GiB) unless you set `max_words` lower. The stack and the table are outside that limit.

When a new object finds no room, the heap runs a batch. If that leaves less than a quarter of the heap usable it runs a full trace, and if that leaves less than half it doubles. At `max_words` it only traces when the object doesn't fit, and then `push_new` and `pack` may fail with `OutOfMemory`. Objects never move, so with mixed sizes that can happen before every word is used: about 86% were, in a trial with objects of 1 to 500 words. It's worse when lasting objects are scattered among dead cycles. With `max_words: 1 << 23`, test/interpreter.stet is usually refused an object of over 400 words while only 55% are in use.

## Speed
The times are from test/load.stet, on one core of a small virtual machine, whose timings vary by up to a factor of two. These are its slower runs. Each includes the time in batches and traces.

| Work | Time |
|-|-|
| Copy a local to the top, and pop it into another | 1 ns |
| Make a pair and drop it | 10 ns |
| Make and drop an object that's in a cycle | 16 ns |
| Make, visit and free a node of a tree with 131,071 of them | 25 ns |
| Make, trace and free a link of a list with 10 million | 50 ns |
| Replace one of 100,000 objects of mixed sizes, at random | 85 ns |

test/interpreter.stet is a whole run: 40 million calls that each make three objects, beside 37 MB of objects that stay. It takes 3.6 to 5 s, including the interpreter's own work, and peaks at 176 MB. Most of that memory is dead cycles, which wait until the heap fills up. With `max_words: 1 << 24` it peaks at 137 MB, and is about 5% slower.

## What's proved, tested and checked
**Proved:**
- Pushing, popping and setting a local make just that change to the stack. They touch no count and free nothing.
- Only `collect`, `push_new` and `pack` can run a full trace. The last two do so only after they've cleared the table and judged that it recovered too little. That judgment is only tested.
- Adding one to a count or taking one from it is exact below seven, leaves a count of seven stuck, and changes nothing else in the object's header. That this is done at the right times is only tested.
- Every 63-bit integer is read back as it was stored, and none can be taken for a reference or a header.

**Only tested,** by comparing the heap after every step with a plain version of the spec (tests/model.tests), and by large runs:
- An object that a local can reach is never freed, and keeps its fields.
- Every count that isn't stuck equals the number of fields that point at its object.
- A batch frees all that counts can show to be dead. A trace frees all that's unreachable, and repairs the counts.
- A batch runs by itself when enough objects are parked, and not before unless the heap has filled up.
- The heap keeps within `max_words`, and refuses an object only if it fits in no gap between the reachable ones.

**Checked at run time,** with a panic: a slot or a field that doesn't exist, an integer that needs more than 63 bits, and a freed object, as above.
