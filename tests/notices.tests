// Watches, and the order of their notices. The limit on them is in watch_limit.tests.

import ../deferred { Heap, Options, OutOfMemory }
import ./helpers { locals_of, make_dead_cycle, push_holder, push_ring_of_two, take_notices }

test "the notices from one batch come newest watch first, whatever held what" {
  var heap = Heap.new()
  a = heap.push_new(0, 0)
  b = heap.pack(0, 1)
  c = heap.pack(0, 1)
  for (object, number) in [(b, 2), (c, 3), (a, 1)] { heap.watch(object, number) }
  heap.pop()
  expect heap.stats().notices == 0 and heap.take_notice() is none

  heap.clear_table()
  expect heap.stats().notices == 3 and heap.stats().watched == 0
  expect take_notices(edit heap) == [1, 3, 2] and heap.stats().notices == 0
}

test "a watch that's replaced or cancelled gives no notice" {
  var heap = Heap.new()
  (x, y, z) = (heap.push_new(0, 0), heap.push_new(0, 0), heap.push_new(0, 0))
  for (object, number) in [(x, 5), (y, -6), (z, 7), (x, 8)] { heap.watch(object, number) }
  expect heap.unwatch(z)
  expect not heap.unwatch(z) and heap.stats().watched == 2

  heap.pop_to(0)
  heap.clear_table()
  expect take_notices(edit heap) == [8, -6]
}

test "a trace's notices wait behind an earlier batch's" {
  var heap = Heap.new()
  stuck = heap.push_new(0, 0)
  holder = push_holder(edit heap, stuck, 7)
  heap.watch(holder, 1)
  heap.watch(stuck, 2)
  heap.pop_to(0)
  heap.clear_table()
  expect heap.stats().notices == 1

  heap.collect()
  expect take_notices(edit heap) == [1, 2]
}

test "a call that runs a batch and then a trace gives the batch's notices first" {
  var heap = Heap.new(Options { max_words: 5 })
  heap.watch(heap.push_new(0, 0), 1)
  heap.watch(push_ring_of_two(edit heap), 2)
  heap.pop_to(0)
  heap.push_new(0, 4)
  expect take_notices(edit heap) == [1, 2]
}

test "a call that's refused still gives its notices, and a weak reference can be refused" {
  var heap = Heap.new(Options { max_words: 100 })
  kept = heap.push_new(0, 89)
  heap.watch(make_dead_cycle(edit heap), 9)
  expect heap.push_new(0, 20) fails OutOfMemory { .. }
  expect take_notices(edit heap) == [9]

  last = heap.push_new(0, 9)
  expect heap.make_weak(0) fails OutOfMemory { needed_words: 1, used_words: 100, max_words: 100 }
  expect locals_of(heap) == [kept, last]
}

test "objects can share any number, and a full heap still takes watches" {
  number = each(-(1 << 62), 0, (1 << 62) - 1)
  var heap = Heap.new(Options { max_words: 2 })
  for _ in 0..2 { heap.watch(heap.push_new(0, 0), number) }
  heap.pop_to(0)
  heap.collect()
  expect take_notices(edit heap) == [number, number]
}

test "a watch doesn't pass to the next object at its address" {
  var heap = Heap.new()
  first = heap.push_new(0, 1)
  heap.watch(heap.pop(), 1)
  heap.clear_table()
  expect heap.push_new(0, 1).address() == first.address()
  expect not heap.unwatch(heap.pop())

  heap.clear_table()
  expect take_notices(edit heap) == [1]
}
