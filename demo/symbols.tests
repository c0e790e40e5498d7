import system { FakeLog, FakeStdout }

test "it prints what its comments say" {
  var stdout = FakeStdout.new()
  code = with Console = edit stdout, Log = FakeLog.new() { main() }
  expect code == 0 and stdout.out.utf8_lossy() == "apple\ntrue\n"
}

test "a name that's used again before its notice is taken keeps its new symbol" {
  var heap = Heap.new(), symbols = Symbols {}
  heap.push_new(table_tag, 0)
  symbols.intern(edit heap, "pear")
  heap.pop()
  heap.clear_table()

  pear = symbols.intern(edit heap, "pear")
  symbols.forget_unused(edit heap)
  expect symbols.intern(edit heap, "pear") == pear
}

test "many short-lived names leave the table small, and the others in it" {
  var heap = Heap.new(), symbols = Symbols {}
  heap.push_new(table_tag, 0)
  kept = symbols.intern(edit heap, "kept")
  for n in 0..20_000 {
    symbols.intern(edit heap, "name {n}")
    heap.pop()
    symbols.forget_unused(edit heap)
  }

  heap.clear_table()
  symbols.forget_unused(edit heap)
  expect symbols.ids.size == 1 and symbols.intern(edit heap, "kept") == kept
  expect symbols.names.size <= deferred.Options {}.batch_size
}
