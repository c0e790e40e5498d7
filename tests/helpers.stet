// What several tests need. This is a .stet file so that the programs in test/ can import it too.

import random
import ../deferred { Heap, Value }

// A number below 2^bits, which is as likely to have few bits as many.
pub fn draw(edit rng: random.Rng, bits: Int) -> Int { rng.below(1 << rng.between(0, bits)) }

// The locals, from the bottom up.
pub fn locals_of(heap: Heap) -> List<Value> {
  List.filled_by(heap.stack_size(), slot => heap.local(slot))
}

pub fn take_notices(edit heap: Heap) -> List<Int> {
  var numbers = List<Int>()
  while heap.take_notice() is some(number) { numbers.push(number) }
  numbers
}

// Pushes an object with `count` fields, which all point at the target.
pub fn push_holder(edit heap: Heap, target: Value, count: Size) -> ignorable Value {
  for _ in 0..count { heap.push(target) }
  heap.pack(0, count)
}

// Pushes an object whose first field points at itself.
pub fn push_cycle(edit heap: Heap, field_count: Size = 1) -> ignorable Value {
  cycle = heap.push_new(0, field_count)
  heap.set_field(cycle, 0, cycle)
  cycle
}

// Makes a cycle that nothing reaches, which only a trace can free.
pub fn make_dead_cycle(edit heap: Heap, field_count: Size = 1) -> ignorable Value {
  push_cycle(edit heap, field_count)
  heap.pop()
}

// Pushes two objects that point at each other, and returns the one on top.
pub fn push_ring_of_two(edit heap: Heap) -> ignorable Value {
  first = heap.push_new(0, 1)
  second = push_holder(edit heap, first, 1)
  heap.set_field(first, 0, second)
  second
}

pub fn push_weak(edit heap: Heap, target: Value) -> ignorable Value {
  heap.push(target)
  heap.make_weak(0)
}
