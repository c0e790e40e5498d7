// What a batch frees, and when one runs by itself.

import ../deferred { Heap, Options, Value }

test "an object that only a local holds outlasts every batch, and goes once it's popped" {
  var heap = Heap.new()
  object = heap.push_new(0, 1)
  for _ in 0..3 { heap.clear_table() }
  expect heap.has(object) and heap.count(object) == 0

  heap.pop()
  expect heap.has(object)
  heap.clear_table()
  expect not heap.has(object) and heap.stats().used_words == 0
}

test "a batch frees a chain as far as the link that a local holds" {
  var heap = Heap.new()
  last = heap.push_new(0, 0)
  middle = heap.pack(0, 1)
  for _ in 0..5 { heap.pack(0, 1) }
  heap.clear_table()

  heap.set_local(0, middle)
  heap.clear_table()
  expect heap.stats().freed_by_batches == 5 and heap.has(last) and heap.count(middle) == 0
}

// The wide object is freed either from the table, or because its only holder was.
test "a batch releases every field of a wide object" {
  width = each(3, 65, 256, 257, 65_537)
  holders = each(0, 1)
  var heap = Heap.new()
  for _ in 0..width { heap.push_new(0, 0) }
  last = heap.peek()
  heap.pack(0, width)
  for _ in 0..holders { heap.pack(0, 1) }
  heap.clear_table()
  expect heap.count(last) == 1

  heap.set_local(0, last)
  heap.clear_table()
  expect heap.count(last) == 0 and heap.stats().objects == 1 and heap.stats().used_words == 1
}

test "an object that loses its last field brings the next batch closer" {
  var heap = Heap.new(Options { batch_size: 2 })
  target = heap.push_new(0, 0)
  holder = heap.pack(0, 1)
  for _ in 0..2 { heap.push_new(0, 0) }
  heap.pop_to(1)
  heap.clear_table()
  batches = heap.stats().batches

  heap.push_new(0, 0)
  heap.set_field(holder, 0, Value.nil())
  expect heap.stats().batches == batches
  heap.push_new(0, 0)
  expect heap.stats().batches == batches + 1 and not heap.has(target)
}

test "a batch runs once enough objects are parked" {
  var heap = Heap.new(Options { batch_size: 10 })
  for n in 0..35 {
    heap.push_new(0, 2)
    heap.pop()
    expect heap.stats().batches == n / 10 and heap.stats().objects == n % 10 + 1
  }
}

test "a deep stack makes the batches larger" {
  var heap = Heap.new(Options { batch_size: 1 })
  for _ in 0..1000 { heap.push_new(0, 0) }
  expect heap.stats().batches == 10
}
