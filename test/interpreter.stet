// Runs what an interpreter would on one heap, checks what it leaves behind, and times it.
//
// A large tree and an array of records stay alive throughout. Every call moves locals about and
// makes three objects that soon die, and some calls also leave a cycle, replace a record or go
// through a tree of their own.

import deferred { Heap, Value }
import random
import ./common { check, count_pairs, pair_tag, push_tree }

const call_count = 40_000_000
const max_call_depth = 100
const record_count = 200_000
const kept_tree_depth = 18       // 524,287 pairs
const temporary_tree_depth = 15  // 65,535 pairs

const environment_tag: u8 = 2
const closure_tag: u8 = 3
const record_tag: u8 = 4
const array_tag: u8 = 5

// The globals are in the bottom slot, and these are their fields.
const globals_slot = 0
const tree_field = 0
const records_field = 1
const step_field = 2

type Interpreter { heap: Heap = Heap.new(), rng: random.Rng = random.new(1), calls: Int = 0 }

fn number(value: Value) -> Int { value.int() else panic("expected an integer") }

// Puts a new record in the array. Its first field is its index there.
fn Interpreter.store_record(edit self, index: Size) {
  field_count = 1 + @rng.below(if @rng.below(50) == 0 { 500 } else { 16 })
  record = @heap.push_new(record_tag, field_count)
  @heap.set_field(record, 0, Value.of_int(index))
  @heap.set_field(@heap.field(@heap.local(globals_slot), records_field), index, record)
  @heap.pop()
}

fn Interpreter.make_globals(edit self) {
  globals = @heap.push_new(environment_tag, 3)
  push_tree(edit @heap, kept_tree_depth)
  @heap.set_field(globals, tree_field, @heap.pop())
  @heap.push_new(array_tag, record_count)
  @heap.set_field(globals, records_field, @heap.pop())
  @heap.set_field(globals, step_field, Value.of_int(1))
  for index in 0..record_count { @store_record(index) }
}

// Replaces the argument on top of the stack with a result that's `depth` more.
fn Interpreter.call(edit self, depth: Size) {
  argument = @heap.stack_size() - 1
  @calls += 1

  // The environment points at the globals, and has from one to five variables.
  variables = 1 + @rng.below(5)
  @heap.push(@heap.local(globals_slot))
  for _ in 0..variables { @heap.push(@heap.local(argument)) }
  @heap.pack(environment_tag, 1 + variables)
  environment = argument + 1

  // Two more locals.
  (list, sum) = (argument + 2, argument + 3)
  @heap.push(Value.nil())
  @heap.push(Value.nil())

  // list = (globals.step, (variable, nil))
  @heap.push(@heap.field(@heap.field(@heap.local(environment), 0), step_field))
  @heap.push(@heap.field(@heap.local(environment), 1))
  @heap.push(Value.nil())
  @heap.pack(pair_tag, 2)
  @heap.pack(pair_tag, 2)
  @heap.set_local(list, @heap.pop())

  // sum = list.head + list.tail.head
  @heap.push(@heap.local(list))
  @heap.push(@heap.field(@heap.pop(), 0))
  @heap.push(@heap.local(list))
  @heap.push(@heap.field(@heap.field(@heap.pop(), 1), 0))
  @heap.push(Value.of_int(number(@heap.pop()) + number(@heap.pop())))
  @heap.set_local(sum, @heap.pop())

  roll = @rng.below(20)
  if roll < 2 {
    // A closure that's stored in the environment that it captures.
    @heap.push(Value.of_int(depth))
    @heap.push(@heap.local(environment))
    @heap.pack(closure_tag, 2)
    @heap.set_field(@heap.local(environment), 1, @heap.pop())
  } else if roll == 2 {
    @store_record(@rng.below(record_count))
  }

  if @calls % 100_000 == 0 {
    push_tree(edit @heap, temporary_tree_depth)
    check(count_pairs(@heap, @heap.peek()) == (2 << temporary_tree_depth) - 1, "a whole tree")
    @heap.pop()
  }

  @heap.push(@heap.local(sum))

  // allow(may-not-terminate): the depth goes down by one, from at most 100.
  if depth > 1 { @call(depth - 1) }
  @heap.set_local(argument, @heap.pop())
  @heap.pop_to(argument + 1)
}

fn Interpreter.run(edit self) {
  @heap.push(Value.of_int(0))
  while @calls < call_count {
    @call(min(1 + @rng.below(max_call_depth), call_count - @calls))
  }

  check(number(@heap.pop()) == call_count, "each call to add one")
}

fn check_globals(edit heap: Heap) {
  globals = heap.local(globals_slot)
  pairs = count_pairs(heap, heap.field(globals, tree_field))
  check(pairs == (2 << kept_tree_depth) - 1, "the kept tree to be whole")
  for index in 0..record_count {
    record = heap.field(heap.field(globals, records_field), index)
    check(number(heap.field(record, 0)) == index and heap.count(record) == 1, "each record")
  }

  heap.collect()
  check(heap.stats().objects == pairs + record_count + 2, "only the globals to be left")
}

fn main() {
  start = Clock.monotonic()
  var interpreter = Interpreter {}
  interpreter.make_globals()
  interpreter.run()
  Log.line("{call_count} calls in {Clock.monotonic() - start}")
  Console.print("{interpreter.heap.stats()}")
  check_globals(edit interpreter.heap)
}
