// The limit on how many objects are watched.

import ../deferred { Heap, Options, TooManyWatches }
import ./helpers { locals_of, push_cycle, push_ring_of_two, take_notices }

fn limited_to(max_watched: Size) -> Heap { Heap.new(Options { max_watched }) }

test "a watch is refused when as many as the limit can be reached" {
  var heap = limited_to(2)
  (a, b) = (heap.push_new(0, 0), heap.push_new(0, 0))
  heap.watch(a, 1)
  heap.watch(b, 2)
  c = heap.push_new(0, 0)
  refusal = TooManyWatches { max_watched: 2 }
  expect heap.watch(c, 3) fails refusal
  expect locals_of(heap) == [a, b, c] and heap.stats().watched == 2 and heap.stats().notices == 0
  expect not heap.unwatch(c)
  expect "{refusal}" == "no room for another watch: max_watched is 2"
}

test "a watch that fits, or that replaces another, frees nothing" {
  var heap = limited_to(2)
  (a, b, c) = (heap.push_new(0, 0), heap.push_new(0, 0), heap.push_new(0, 0))
  for (object, number) in [(a, 1), (b, 2), (a, 4)] { heap.watch(object, number) }
  heap.unwatch(b)
  heap.watch(c, 3)
  expect heap.stats().batches == 0 and heap.stats().traces == 0

  heap.pop_to(0)
  heap.clear_table()
  expect take_notices(edit heap) == [3, 4]
}

test "a watch at the limit frees dead watched objects, and their notices don't count" {
  var heap = limited_to(2)
  for number in [1, 2] { heap.watch(heap.push_new(0, 0), number) }
  heap.pop_to(0)
  heap.watch(heap.push_new(0, 0), 3)
  expect heap.stats().watched == 1 and heap.stats().notices == 2

  heap.watch(heap.push_new(0, 0), 4)
  expect heap.stats().watched == 2 and take_notices(edit heap) == [2, 1]
}

test "a watch at the limit frees a dead cycle" {
  var heap = limited_to(2)
  push_ring_of_two(edit heap)
  heap.watch(heap.local(0), 1)
  heap.watch(heap.local(1), 2)
  heap.pop()
  weak = heap.make_weak(0)
  expect locals_of(heap) == [weak]

  heap.watch(heap.push_new(0, 0), 3)
  expect take_notices(edit heap) == [2, 1] and heap.read_weak(weak).is_nil()
}

test "a watch at the limit frees a dead object whose count is stuck" {
  var heap = limited_to(1)
  stuck = heap.push_new(0, 0)
  for _ in 1..7 { heap.push(stuck) }
  heap.pack(0, 7)
  heap.watch(stuck, 1)
  heap.pop()
  expect heap.count(stuck) is none

  heap.watch(heap.push_new(0, 0), 2)
  expect take_notices(edit heap) == [1]
}

test "a dead cycle waits for a watch that a batch can't make room for" {
  var heap = limited_to(2)
  heap.watch(push_cycle(edit heap), 1)
  heap.watch(heap.push_new(0, 0), 2)
  heap.pop_to(0)
  heap.watch(heap.push_new(0, 0), 3)
  expect heap.stats().traces == 0 and take_notices(edit heap) == [2]

  heap.watch(heap.push_new(0, 0), 4)
  expect heap.stats().traces == 1 and take_notices(edit heap) == [1]
}

test "a batch that leaves a quarter of the places free is enough" {
  var heap = limited_to(100)
  for number in 1..=100 {
    heap.watch(if number <= 75 { push_cycle(edit heap) } else { heap.push_new(0, 0) }, number)
    heap.pop()
  }

  heap.watch(heap.push_new(0, 0), 101)
  expect heap.stats().traces == 0 and heap.stats().watched == 76
  expect take_notices(edit heap) == List.filled_by(25, n => 100 - n)
}

// Watches and drops a new object under each number from `first` to `last`.
fn churn(edit heap: Heap, first: Int, last: Int) {
  for number in first..=last {
    heap.watch(heap.push_new(0, 0), number)
    heap.pop()
  }
}

test "batches that free under a quarter of the places bring on a trace" {
  var heap = limited_to(8)
  for number in 1..=7 {
    heap.watch(push_cycle(edit heap), number)
    heap.pop()
  }

  churn(edit heap, 8, 11)
  expect heap.stats().batches == 3 and heap.stats().traces == 0

  churn(edit heap, 12, 12)
  expect heap.stats().batches == 4 and heap.stats().traces == 1 and heap.stats().watched == 1
  expect take_notices(edit heap) == [8, 9, 10, 11, 7, 6, 5, 4, 3, 2, 1]
}

test "a trace that's asked for clears those batches' points" {
  var heap = limited_to(8)
  for number in 1..=7 { heap.watch(push_cycle(edit heap), number) }
  churn(edit heap, 8, 11)
  heap.collect()
  churn(edit heap, 12, 15)
  expect heap.stats().traces == 1

  churn(edit heap, 16, 16)
  expect heap.stats().traces == 2 and heap.stats().batches == 7 and heap.stats().watched == 8
  expect take_notices(edit heap) == [8, 9, 10, 11, 12, 13, 14, 15]
}

test "an object that has just been dropped lasts through its watch, with all that it reaches" {
  var heap = limited_to(1)
  needs_trace = each(false, true)
  heap.watch(if needs_trace { push_cycle(edit heap) } else { heap.push_new(0, 0) }, 1)
  heap.pop()
  d = heap.push_new(0, 0)
  c = heap.pack(0, 1)
  heap.watch(heap.pop(), 2)
  expect heap.has(c) and heap.has(d) and heap.stack_size() == 0 and heap.stats().notices == 1

  heap.clear_table()
  expect heap.stats().objects == 0 and take_notices(edit heap) == [1, 2]
}

test "a watched object that only the new one reaches keeps its place" {
  var heap = limited_to(1)
  inner = heap.push_new(0, 0)
  heap.watch(inner, 1)
  outer = heap.pack(0, 1)
  expect heap.watch(heap.pop(), 2) fails TooManyWatches { max_watched: 1 }
  expect heap.field(outer, 0) == inner and heap.has(inner) and heap.stack_size() == 0

  heap.clear_table()
  expect heap.stats().objects == 0 and take_notices(edit heap) == [1]
}

test "a limit of 0 refuses every watch at once, but no weak reference" {
  var heap = limited_to(0)
  a = heap.push_new(0, 0)
  expect heap.watch(a, 1) fails TooManyWatches { max_watched: 0 }
  expect heap.stats().batches == 0 and heap.stats().traces == 0

  weak = heap.make_weak(0)
  expect heap.read_weak(weak) == a
}

test "a million watched cycles stay within the limit, and each gives one notice" {
  set_time_limit(120s)
  var heap = limited_to(1000), times_noticed = List.filled(1_000_000, 0)
  for number in 0..times_noticed.size {
    heap.watch(push_cycle(edit heap), number)
    expect heap.stats().watched <= 1000
    heap.pop()
    while heap.take_notice() is some(notice) { times_noticed[notice] += 1 }
  }

  heap.collect()
  for notice in take_notices(edit heap) { times_noticed[notice] += 1 }
  expect times_noticed.all(times => times == 1)
}
