// A symbol table that forgets the names that are no longer used.

import deferred { Heap, Value }

const table_tag: u8 = 0
const symbol_tag: u8 = 1
const weak_tag: u8 = 2

// Each symbol has an id, which it's watched under. Local 0 is an object whose field with that index
// holds a weak reference to the symbol.
type Symbols { ids: Map<Text, Int> = Map(), names: List<Text> = [], free_ids: List<Int> = [] }

// Pushes the one symbol that has this name, and returns it.
fn Symbols.intern(edit self, edit heap: Heap, name: Str) -> ignorable Value {
  if @ids.get(name) is some(id) {
    known = heap.read_weak(heap.field(heap.local(0), id))
    if not known.is_nil() {
      heap.push(known)
      return known
    }
  }

  id = @free_ids.pop() else @new_id(edit heap)
  heap.push(Value.of_int(id))
  symbol = heap.pack(symbol_tag, 1)
  heap.watch(symbol, id)
  heap.push(symbol)
  heap.make_weak(weak_tag)
  heap.set_field(heap.local(0), id, heap.pop())
  @ids[name] = id
  @names[id] = name
  symbol
}

fn Symbols.new_id(edit self, edit heap: Heap) -> Int {
  id = @names.size
  if id == heap.field_count(heap.local(0)) {
    larger = heap.push_new(table_tag, 2 * id + 1)
    for index in 0..id {
      heap.set_field(larger, index, heap.field(heap.local(0), index))
    }

    heap.set_local(0, heap.pop())
  }

  @names.push("")
  id
}

fn Symbols.forget_unused(edit self, edit heap: Heap) {
  while heap.take_notice() is some(id) {
    // The name may have got a new symbol while this notice waited.
    name = replace(edit @names[id], "")
    if @ids.get(name) == id { @ids.swap_remove(name) }
    heap.set_field(heap.local(0), id, Value.nil())
    @free_ids.push(id)
  }
}

fn main() {
  var heap = Heap.new(), symbols = Symbols {}
  heap.push_new(table_tag, 0)
  apple = symbols.intern(edit heap, "apple")
  symbols.intern(edit heap, "pear")
  heap.pop()

  heap.clear_table()
  symbols.forget_unused(edit heap)
  Console.print(symbols.ids.keys().join(" "))                     // apple
  Console.print("{symbols.intern(edit heap, "apple") == apple}")  // true
}
