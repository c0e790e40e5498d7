// What a count includes, and when it sticks.

import ../deferred { Heap, Value }
import ./helpers { push_holder }

test "fields are counted, and locals aren't" {
  var heap = Heap.new()
  target = heap.push_new(0, 0)
  heap.push(target)
  expect heap.count(target) == 0

  holder = push_holder(edit heap, target, 2)
  expect heap.count(target) == 2
  heap.set_field(holder, 0, holder)
  expect heap.count(target) == 1 and heap.count(holder) == 1
}

test "the seventh field makes a count stick" {
  var heap = Heap.new()
  target = heap.push_new(0, 0)
  holder = push_holder(edit heap, target, 6)
  heap.set_field(holder, 0, target)
  expect heap.count(target) == 6

  push_holder(edit heap, target, 1)
  for index in 0..6 { heap.set_field(holder, index, Value.nil()) }
  expect heap.count(target) is none
}

test "an overwritten field has stopped counting before its object gains another" {
  var heap = Heap.new()
  target = heap.push_new(0, 0)
  holder = push_holder(edit heap, target, 6)
  heap.set_field(holder, 0, Value.nil())
  expect heap.count(target) == 5

  if each(true, false) {
    push_holder(edit heap, target, 1)
  } else {
    heap.set_field(holder, 0, target)
  }

  expect heap.count(target) == 6
}
