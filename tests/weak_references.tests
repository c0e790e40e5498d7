// What a weak reference gives, before and after its target is freed.

import ../deferred { Heap, Options, Value }
import ./helpers { locals_of, push_ring_of_two, push_weak, take_notices }

test "a weak reference takes its target's place on the stack, and has a tag and no fields" {
  var heap = Heap.new()
  target = heap.push_new(1, 0)
  weak = heap.make_weak(2)
  expect locals_of(heap) == [weak] and weak.tag() == 2 and heap.field_count(weak) == 0
  expect heap.is_weak(weak) and heap.stats().used_words == 2
  expect not [target, Value.nil(), Value.of_int(Int(weak.bits >> 1))].any(
    value => heap.is_weak(value)
  )
}

test "a weak reference gives its target until that's freed, and never what has its address" {
  set_time_limit(120s)
  var heap = Heap.new()
  target = heap.push_new(3, 2)
  weak = push_weak(edit heap, target)
  heap.clear_table()
  expect heap.read_weak(weak) == target and heap.count(target) == 0

  heap.set_local(0, Value.nil())
  expect heap.read_weak(weak) == target
  heap.clear_table()
  expect heap.read_weak(weak).is_nil() and heap.stats().objects == 1

  var lookalikes = 0
  for _ in 0..200_000 {
    lookalikes += Int(heap.push_new(3, 2) == target)
    expect heap.read_weak(weak).is_nil()
    heap.pop()
    heap.clear_table()
  }

  // The stamp came round, so these had the very same reference.
  expect lookalikes == 3
}

test "a dead cycle that's read from a weak reference and pushed is safe again" {
  var heap = Heap.new()
  a = push_ring_of_two(edit heap)
  b = heap.field(a, 0)
  heap.pop_to(0)
  weak = push_weak(edit heap, a)
  heap.clear_table()
  expect heap.read_weak(weak) == a

  heap.push(heap.read_weak(weak))
  heap.collect()
  expect heap.count(a) == 1 and heap.count(b) == 1

  heap.pop()
  heap.collect()
  expect heap.read_weak(weak).is_nil() and heap.stats().objects == 1
}

test "two weak references to one target are different objects, and both lose it" {
  var heap = Heap.new()
  target = heap.push_new(0, 0)
  (first, second) = (push_weak(edit heap, target), push_weak(edit heap, target))
  expect first != second and heap.count(target) == 0
  expect heap.read_weak(first) == target and heap.read_weak(second) == target

  heap.set_local(0, Value.nil())
  heap.clear_table()
  expect heap.read_weak(first).is_nil() and heap.read_weak(second).is_nil()
  expect heap.stats().used_words == 2
}

test "a weak reference can be the target of another" {
  var heap = Heap.new()
  target = heap.push_new(0, 0)
  inner = push_weak(edit heap, target)
  outer = heap.make_weak(0)
  expect heap.read_weak(outer) == inner and heap.read_weak(inner) == target

  heap.clear_table()
  expect heap.read_weak(outer).is_nil() and not heap.is_weak(inner) and heap.has(target)
  expect heap.push_new(0, 0).address() == inner.address() and not heap.is_weak(heap.peek())
}

test "a batch that makes room for a weak reference keeps its target" {
  var heap = Heap.new(Options { max_words: 2 })
  heap.push_new(0, 0)
  heap.pop()
  target = heap.push_new(0, 0)
  weak = heap.make_weak(0)
  expect heap.stats().batches == 1 and heap.read_weak(weak) == target and heap.has(target)
}

test "a million short-lived weak references leave their target and the heap as they were" {
  set_time_limit(120s)
  var heap = Heap.new()
  target = heap.push_new(0, 1)
  heap.set_field(target, 0, push_weak(edit heap, target))
  heap.watch(heap.pop(), 4)
  for _ in 0..1_000_000 {
    push_weak(edit heap, target)
    heap.pop()
  }

  expect heap.count(target) == 0 and heap.read_weak(heap.field(target, 0)) == target
  expect heap.stats().traces == 0 and heap.stats().capacity_words == 65_536

  heap.pop()
  heap.clear_table()
  expect heap.stats().objects == 0 and take_notices(edit heap) == [4]
}
