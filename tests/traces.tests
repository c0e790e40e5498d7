// What a full trace frees, and how it repairs the counts.

import ../deferred { Heap, Value }
import ./helpers { push_holder, push_ring_of_two }

test "a dead cycle outlasts a batch, but not a trace" {
  var heap = Heap.new()
  live = push_ring_of_two(edit heap)
  dead = push_ring_of_two(edit heap)
  heap.pop_to(1)
  heap.clear_table()
  expect heap.has(dead) and heap.stats().traces == 0

  heap.collect()
  expect not heap.has(dead) and heap.count(live) == 1
  expect heap.stats().freed_by_traces == 2 and heap.stats().objects == 2
}

test "a trace follows every field of a wide object" {
  width = each(3, 65, 257, 65_537)
  var heap = Heap.new()
  for _ in 0..width { heap.push_new(0, 0) }
  wide = heap.pack(0, width)
  heap.collect()
  expect every index in 0..width { heap.count(heap.field(wide, index)) == 1 }
}

test "a trace unsticks a count, unless seven fields still point at the object" {
  var heap = Heap.new()
  target = heap.push_new(0, 0)
  holder = push_holder(edit heap, target, 9)
  left = each(0..=9)
  for index in left..9 { heap.set_field(holder, index, Value.nil()) }
  expect heap.count(target) is none

  heap.collect()
  expect heap.count(target) == if left < 7 { some(left) } else { none }
}

test "a field that was stored while a count was stuck is counted once a trace unsticks it" {
  var heap = Heap.new()
  target = heap.push_new(0, 0)
  push_holder(edit heap, target, 7)
  heap.pop()
  push_holder(edit heap, target, 1)
  heap.collect()
  expect heap.count(target) == 1

  heap.pop()
  heap.clear_table()
  expect heap.count(target) == 0
}

test "an object that only a dead cycle pointed at is parked by the trace" {
  var heap = Heap.new()
  target = heap.push_new(0, 0)
  cycle = push_holder(edit heap, target, 2)
  heap.set_field(cycle, 0, cycle)
  heap.pop()
  heap.collect()
  expect heap.count(target) == 0

  heap.pop()
  heap.clear_table()
  expect heap.stats().objects == 0
}
