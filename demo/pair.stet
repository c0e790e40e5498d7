import deferred { Heap, Value }

fn main() {
  var heap = Heap.new()

  // Replace two locals with an object that has tag 1, and has them as its fields.
  heap.push(Value.of_int(42))
  heap.push(Value.nil())
  pair = heap.pack(1, 2)

  // Run a batch. The pair's count is zero, but a local holds it.
  heap.clear_table()
  Console.print("{heap.field(pair, 0)}")  // 42

  // Once that local has gone, a batch frees it. Batches also run by themselves.
  heap.pop()
  heap.clear_table()
  Console.print("{heap.has(pair)}")  // false
}
