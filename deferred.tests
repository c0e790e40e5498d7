// The tests that need a Heap's private fields. The rest are in tests/, with a file for each topic.

test "an object that drops to zero again and again is parked once" {
  var heap = Heap.new()
  target = heap.push_new(0, 0)
  holder = heap.push_new(0, 1)
  for _ in 0..10 {
    heap.set_field(holder, 0, target)
    heap.set_field(holder, 0, Value.nil())
  }

  expect heap.objects.parked_count() == 2
}

test "a trace doesn't take an integer for a reference or a header" {
  var heap = Heap.new()
  dead = heap.push_new(0, 0)
  heap.pop()
  heap.push(Value.of_int(Int(dead.bits >> 1)))
  heap.push(Value.of_int(Int(heap.objects.checked_header(dead).bits >> 1)))
  heap.pack(0, 2)
  heap.collect()
  expect not heap.has(dead) and heap.stats().objects == 1
}
