import ./tests/helpers {
  locals_of, make_dead_cycle, push_holder, push_ring_of_two, push_weak, take_notices,
}

fn int(number: Int) -> Value { Value.of_int(number) }

test "an object that drops to zero again and again is parked once" {
  var heap = Heap.new()
  target = heap.push_new(0, 0)
  holder = heap.push_new(0, 1)
  for _ in 0..10 {
    heap.set_field(holder, 0, target)
    heap.set_field(holder, 0, Value.nil())
  }

  expect heap.objects.parked_count() == 2
}

test "a trace doesn't take an integer for a reference or a header" {
  var heap = Heap.new()
  dead = heap.push_new(0, 0)
  heap.pop()
  heap.push(int(Int(dead.bits >> 1)))
  heap.push(int(Int(heap.objects.checked_header(dead).bits >> 1)))
  heap.pack(0, 2)
  heap.collect()
  expect not heap.has(dead) and heap.stats().objects == 1
}

test "the notices from one batch come newest watch first, whatever held what" {
  var heap = Heap.new()
  a = heap.push_new(0, 0)
  b = heap.pack(0, 1)
  c = heap.pack(0, 1)
  for (object, number) in [(b, 2), (c, 3), (a, 1)] { heap.watch(object, number) }
  heap.pop()
  expect heap.stats().notices == 0 and heap.take_notice() is none

  heap.clear_table()
  expect heap.stats().notices == 3 and heap.stats().watched == 0
  expect take_notices(edit heap) == [1, 3, 2] and heap.stats().notices == 0
}

test "a watch that's replaced or cancelled gives no notice" {
  var heap = Heap.new()
  (x, y, z) = (heap.push_new(0, 0), heap.push_new(0, 0), heap.push_new(0, 0))
  for (object, number) in [(x, 5), (y, -6), (z, 7), (x, 8)] { heap.watch(object, number) }
  expect heap.unwatch(z)
  expect not heap.unwatch(z) and heap.stats().watched == 2

  heap.pop_to(0)
  heap.clear_table()
  expect take_notices(edit heap) == [8, -6]
}

test "a trace's notices wait behind an earlier batch's" {
  var heap = Heap.new()
  stuck = heap.push_new(0, 0)
  holder = push_holder(edit heap, stuck, 7)
  heap.watch(holder, 1)
  heap.watch(stuck, 2)
  heap.pop_to(0)
  heap.clear_table()
  expect heap.stats().notices == 1

  heap.collect()
  expect take_notices(edit heap) == [1, 2]
}

test "a call that runs a batch and then a trace gives the batch's notices first" {
  var heap = Heap.new(Options { max_words: 5 })
  heap.watch(heap.push_new(0, 0), 1)
  heap.watch(push_ring_of_two(edit heap), 2)
  heap.pop_to(0)
  heap.push_new(0, 4)
  expect take_notices(edit heap) == [1, 2]
}

test "a call that's refused still gives its notices, and a weak reference can be refused" {
  var heap = Heap.new(Options { max_words: 100 })
  kept = heap.push_new(0, 89)
  heap.watch(make_dead_cycle(edit heap), 9)
  expect heap.push_new(0, 20) fails OutOfMemory { .. }
  expect take_notices(edit heap) == [9]

  last = heap.push_new(0, 9)
  expect heap.make_weak(0) fails OutOfMemory { needed_words: 1, used_words: 100, max_words: 100 }
  expect locals_of(heap) == [kept, last]
}

test "objects can share any number, and a full heap still takes watches" {
  number = each(-(1 << 62), 0, (1 << 62) - 1)
  var heap = Heap.new(Options { max_words: 2 })
  for _ in 0..2 { heap.watch(heap.push_new(0, 0), number) }
  heap.pop_to(0)
  heap.collect()
  expect take_notices(edit heap) == [number, number]
}

test "a watch doesn't pass to the next object at its address" {
  var heap = Heap.new()
  first = heap.push_new(0, 1)
  heap.watch(heap.pop(), 1)
  heap.clear_table()
  expect heap.push_new(0, 1).address() == first.address()
  expect not heap.unwatch(heap.pop())

  heap.clear_table()
  expect take_notices(edit heap) == [1]
}

test "a weak reference takes its target's place on the stack, and has a tag and no fields" {
  var heap = Heap.new()
  target = heap.push_new(1, 0)
  weak = heap.make_weak(2)
  expect locals_of(heap) == [weak] and weak.tag() == 2 and heap.field_count(weak) == 0
  expect heap.is_weak(weak) and heap.stats().used_words == 2
  expect not [target, Value.nil(), int(Int(weak.bits >> 1))].any(value => heap.is_weak(value))
}

test "a weak reference gives its target until that's freed, and never what has its address" {
  set_time_limit(120s)
  var heap = Heap.new()
  target = heap.push_new(3, 2)
  weak = push_weak(edit heap, target)
  heap.clear_table()
  expect heap.read_weak(weak) == target and heap.count(target) == 0

  heap.set_local(0, Value.nil())
  expect heap.read_weak(weak) == target
  heap.clear_table()
  expect heap.read_weak(weak).is_nil() and heap.stats().objects == 1

  var lookalikes = 0
  for _ in 0..200_000 {
    lookalikes += Int(heap.push_new(3, 2) == target)
    expect heap.read_weak(weak).is_nil()
    heap.pop()
    heap.clear_table()
  }

  // The stamp came round, so these had the very same reference.
  expect lookalikes == 3
}

test "a dead cycle that's read from a weak reference and pushed is safe again" {
  var heap = Heap.new()
  a = push_ring_of_two(edit heap)
  b = heap.field(a, 0)
  heap.pop_to(0)
  weak = push_weak(edit heap, a)
  heap.clear_table()
  expect heap.read_weak(weak) == a

  heap.push(heap.read_weak(weak))
  heap.collect()
  expect heap.count(a) == 1 and heap.count(b) == 1

  heap.pop()
  heap.collect()
  expect heap.read_weak(weak).is_nil() and heap.stats().objects == 1
}

test "a weak reference can be the target of another" {
  var heap = Heap.new()
  target = heap.push_new(0, 0)
  inner = push_weak(edit heap, target)
  outer = heap.make_weak(0)
  expect heap.read_weak(outer) == inner and heap.read_weak(inner) == target

  heap.clear_table()
  expect heap.read_weak(outer).is_nil() and not heap.is_weak(inner) and heap.has(target)
  expect heap.push_new(0, 0).address() == inner.address() and not heap.is_weak(heap.peek())
}

test "a batch that makes room for a weak reference keeps its target" {
  var heap = Heap.new(Options { max_words: 2 })
  heap.push_new(0, 0)
  heap.pop()
  target = heap.push_new(0, 0)
  weak = heap.make_weak(0)
  expect heap.stats().batches == 1 and heap.read_weak(weak) == target and heap.has(target)
}

test "a million short-lived weak references leave their target and the heap as they were" {
  set_time_limit(120s)
  var heap = Heap.new()
  target = heap.push_new(0, 1)
  heap.set_field(target, 0, push_weak(edit heap, target))
  heap.watch(heap.pop(), 4)
  for _ in 0..1_000_000 {
    push_weak(edit heap, target)
    heap.pop()
  }

  expect heap.count(target) == 0 and heap.read_weak(heap.field(target, 0)) == target
  expect heap.stats().traces == 0 and heap.stats().capacity_words == 65_536

  heap.pop()
  heap.clear_table()
  expect heap.stats().objects == 0 and take_notices(edit heap) == [4]
}
