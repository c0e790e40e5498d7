// What a full heap does to find room: when it traces, how far it grows and what it refuses.

import ../deferred { Heap, Options, OutOfMemory, Value, Words }
import ./helpers { make_dead_cycle, push_ring_of_two }

test "a full heap runs a batch early, and keeps the locals that are being packed" {
  var heap = Heap.new(Options { max_words: 4 })
  heap.push_new(0, 1)
  heap.pop()
  inner = heap.push_new(0, 1)
  outer = heap.pack(0, 1)
  expect heap.stats().batches == 1 and heap.has(inner) and heap.field(outer, 0) == inner
}

test "garbage that counts can find needs no trace, and no more memory" {
  var heap = Heap.new(Options { initial_words: 200 })
  for n in 0..2000 {
    heap.push_new(0, n % 40)
    heap.pack(0, 1)
    heap.pop()
  }

  expect heap.stats().traces == 0 and heap.stats().capacity_words == 200
}

test "dead cycles bring on a trace, and need no more memory" {
  var heap = Heap.new(Options { initial_words: 100 })
  for n in 0..100 {
    push_ring_of_two(edit heap)
    heap.pop_to(0)
    expect heap.stats().traces == n / 25
  }

  expect heap.stats().capacity_words == 100
}

// Returns a heap with 100 words, that's full of one live object and then small dead ones.
fn full_heap(live_words: Int, max_words: Words) -> Heap {
  var heap = Heap.new(Options { initial_words: 100, max_words })
  heap.push_new(0, live_words - 1)
  for _ in live_words..100 {
    heap.push_new(0, 0)
    heap.pop()
  }

  heap
}

test "a batch is enough if it leaves a quarter of the heap free" {
  (live_words, traces, capacity) = each((75, 0, 100), (76, 1, 200))
  var heap = full_heap(live_words, 1000)
  heap.push_new(0, 0)
  expect heap.stats().traces == traces and heap.stats().capacity_words == capacity
}

test "a trace is enough if it leaves half of the heap free" {
  (live_words, capacity) = each((50, 100), (51, 200))
  var heap = Heap.new(Options { initial_words: 100 })
  heap.push_new(0, live_words - 1)
  make_dead_cycle(edit heap, 99 - live_words)
  heap.push_new(0, 0)
  expect heap.stats().traces == 1 and heap.stats().capacity_words == capacity
}

test "a heap that can't grow only traces if the object doesn't fit" {
  var heap = full_heap(97, 100)
  heap.push_new(0, 2)  // This needs the three free words to be merged.
  expect heap.stats().traces == 0
  expect heap.push_new(0, 0) fails OutOfMemory { .. }
  expect heap.stats().traces == 1

  heap.pop()
  expect heap.push_new(0, 0) succeeds
}

test "the heap doubles until it's at its limit" {
  var heap = Heap.new(Options { initial_words: 10, max_words: 100 }), seen = List<Int>()
  heap.push(Value.nil())
  for _ in 0..50 {
    heap.pack(0, 1)
    seen.push_unique(heap.stats().capacity_words)
  }

  expect seen == [10, 20, 40, 80, 100]
  expect heap.pack(0, 1) fails OutOfMemory { needed_words: 2, used_words: 100, max_words: 100 }
}

test "the capacity stays when the objects go" {
  var heap = Heap.new(Options { initial_words: 10 })
  heap.push(Value.nil())
  for _ in 0..50 { heap.pack(0, 1) }
  expect heap.stats().capacity_words == 160

  heap.pop()
  heap.collect()
  expect heap.stats().used_words == 0 and heap.stats().capacity_words == 160
}

test "an object can be larger than the heap was" {
  var heap = Heap.new(Options { initial_words: each(0, 10) })
  expect heap.field_count(heap.push_new(0, 5000)) == 5000
}

test "an object that could never fit is refused without a trace" {
  var heap = Heap.new()
  expect heap.push_new(0, each(0xffff_ffff, 1 << 56)) fails OutOfMemory { .. }
  expect heap.stats().traces == 0
}

test "an object that's over the limit is refused without a batch, and one that's at it is made" {
  var heap = Heap.new(Options { initial_words: 1000, max_words: 100 })
  expect heap.stats().capacity_words == 100
  heap.push_new(0, 99)
  heap.pop()

  refusal = OutOfMemory { needed_words: 101, used_words: 100, max_words: 100 }
  expect heap.push_new(0, 100) fails refusal
  expect "{refusal}" == "no room for an object of 101 words: 100 are in use, and max_words is 100"
  expect heap.stats().batches == 0

  heap.push_new(0, 99)
  expect heap.stats().batches == 1 and heap.stats().traces == 0
}

test "a small heap under a deep stack grows, so that the stack is seldom scanned" {
  var heap = Heap.new(Options { initial_words: 4 })
  for n in 0..1000 { heap.push(Value.of_int(n)) }
  for _ in 0..1000 {
    heap.push_new(0, 1)
    heap.pop()
  }

  expect heap.stats().batches == 2 and heap.stats().traces == 0
}
