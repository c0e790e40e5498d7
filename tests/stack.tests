// The stack of locals, and the calls that put new objects on it.

import ../deferred { Heap, Options, OutOfMemory, Value }
import ./helpers { locals_of }

test "locals are reached by slot, or from the top" {
  var heap = Heap.new()
  for n in 0..4 { heap.push(Value.of_int(n)) }
  heap.set_local(1, Value.of_int(9))
  expect heap.pop() == Value.of_int(3)
    and heap.peek() == Value.of_int(2)
    and heap.peek(1) == Value.of_int(9)
  heap.pop_to(1)
  expect heap.stack_size() == 1 and heap.local(0) == Value.of_int(0)
}

test "a new object is on the stack, with nil in its fields" {
  var heap = Heap.new()
  object = heap.push_new(7, 2)
  expect heap.peek() == object and object.tag() == 7 and heap.field_count(object) == 2
  expect heap.field(object, 0).is_nil() and heap.field(object, 1).is_nil()
}

test "pack turns the top locals into fields" {
  var heap = Heap.new()
  for n in 0..3 { heap.push(Value.of_int(n)) }
  pair = heap.pack(0, 2)
  expect locals_of(heap) == [Value.of_int(0), pair]
  expect heap.field(pair, 0) == Value.of_int(1) and heap.field(pair, 1) == Value.of_int(2)
}

test "an object that doesn't fit leaves its fields on the stack" {
  var heap = Heap.new(Options { max_words: 4 })
  first = heap.push_new(0, 1)
  heap.push(Value.of_int(5))
  full = OutOfMemory { needed_words: 3, used_words: 2, max_words: 4 }
  expect heap.pack(0, 2) fails full
  expect locals_of(heap) == [first, Value.of_int(5)] and heap.count(first) == 0
  expect "{full}" == "no room for an object of 3 words: 2 are in use, and max_words is 4"
}
