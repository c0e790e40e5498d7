// A caller's mistakes, which have to panic, and how a freed object is told from a live one.

import sim
import tasks
import ../deferred { Heap, Options, OutOfMemory, TooManyWatches, Value }
import ./helpers { push_weak }

fn panics(work: fn() fails OutOfMemory | TooManyWatches) -> Bool {
  tasks.isolated(() => work()) catch tasks.StopReport(_) { return true }
  false
}

// In these two, the numbers come from `each`, so that they're only known at run time.
test "a local that isn't there can't be popped or read" {
  sim.allow_panics(1)
  (size, pops) = each((0, true), (1, false))
  expect panics(() => {
    var heap = Heap.new()
    for _ in 0..size { heap.push(Value.nil()) }
    _ = if pops { heap.pop() } else { heap.local(size) }
  })
}

test "an integer has to fit in 63 bits" {
  sim.allow_panics(1)
  number = each(1 << 62, -(1 << 62) - 1)
  expect panics(() => { _ = Value.of_int(number) })
}

test "a field that isn't there can't be read or written" {
  sim.allow_panics(2)
  expect panics(() => {
    var heap = Heap.new()
    object = heap.push_new(0, 1)
    heap.push_new(0, 1)
    heap.set_field(object, 1, Value.of_int(0))
  })

  expect panics(() => {
    var heap = Heap.new()
    heap.push_new(0, 1)
    _ = heap.field(Value.nil(), 0)
  })
}

// Returns a reference to a freed object, whose address has gone to the object in slot 0.
fn stale_reference(edit heap: Heap) -> Value {
  stale = heap.push_new(0, 1)
  heap.pop()
  heap.clear_table()
  heap.push_new(0, 1)
  stale
}

test "a freed object isn't mistaken for the one that took its place" {
  var heap = Heap.new()
  stale = stale_reference(edit heap)
  expect stale.address() == heap.peek().address() and stale != heap.peek() and not heap.has(stale)
}

test "a freed object is told apart from the next 65,535 at its address" {
  var heap = Heap.new()
  stale = stale_reference(edit heap)
  for _ in 1..65_536 {
    expect heap.peek().address() == stale.address() and not heap.has(stale)
    heap.pop()
    heap.clear_table()
    heap.push_new(0, 1)
  }
}

type Misuse = read | store | scan | follow

test "using a freed object panics" {
  sim.allow_panics(1)
  misuse = each(Misuse.all)
  expect panics(() => {
    var heap = Heap.new()
    stale = stale_reference(edit heap)
    match misuse {
      :read => _ = heap.field(stale, 0)
      :store => heap.set_field(heap.peek(), 0, stale)
      :scan => {
        heap.push(stale)
        heap.clear_table()
      }
      :follow => {
        heap.push(stale)
        heap.collect()
      }
    }
  })
}

test "only a live object can be watched, or have its watch cancelled" {
  sim.allow_panics(1)
  (pick, cancels) = (each(0..3), each(true, false))
  expect panics(() => {
    var heap = Heap.new()
    value = [stale_reference(edit heap), Value.nil(), Value.of_int(0)][pick]
    if cancels { heap.unwatch(value) } else { heap.watch(value, 1) }
  })
}

test "only a live object can be watched, even if there's no room for a watch" {
  sim.allow_panics(1)
  (pick, limit) = (each(0..3), each(0, 1))
  expect panics(() => {
    var heap = Heap.new(Options { max_watched: limit })
    if limit == 1 { heap.watch(heap.push_new(0, 0), 1) }
    stale = heap.push_new(0, 0)
    heap.pop()
    heap.clear_table()
    heap.watch([stale, Value.nil(), Value.of_int(0)][pick], 2)
  })
}

test "only a live object can be a target, even if there's no room for a weak reference" {
  sim.allow_panics(1)
  (pick, max_words) = (each(0..3), each(2, 100))
  expect panics(() => {
    var heap = Heap.new(Options { max_words })
    push_weak(edit heap, [stale_reference(edit heap), Value.nil(), Value.of_int(0)][pick])
  })
}

test "only a live weak reference can be read as one" {
  sim.allow_panics(1)
  pick = each(0..4)
  expect panics(() => {
    var heap = Heap.new()
    target = heap.push_new(0, 0)
    stale = push_weak(edit heap, target)
    heap.pop()
    heap.clear_table()
    push_weak(edit heap, target)
    _ = heap.read_weak([stale, target, Value.nil(), Value.of_int(0)][pick])
  })
}
