// Checks that README.md shows the programs in demo/ as they are, and tries its advice on limits.

import random
import ../deferred { Heap, Options, Value }
import ../demo/giving_up { should_give_up, traces_too_often }
import ./helpers { make_dead_cycle }

const readme: [u8] = embed "../README.md"
const pair_demo: [u8] = embed "../demo/pair.stet"
const symbols_demo: [u8] = embed "../demo/symbols.stet"
const giving_up_demo: [u8] = embed "../demo/giving_up.stet"

test "README.md shows the code that's tested" {
  source = each(pair_demo, symbols_demo, giving_up_demo)
  expect readme.contains(source.replace("import deferred", "import you/deferred"))
}

// Makes dead cycles, and returns whether it gave up. It fails if an object is refused.
fn gives_up(leaks: Bool) -> Bool {
  max_words = 2000
  var heap = Heap.new(Options { max_words }), traces_seen = 0
  heap.push(Value.nil())
  for n in 0..20_000 {
    if leaks and n % 10 == 0 { heap.pack(0, 1) } else { make_dead_cycle(edit heap) }

    if should_give_up(heap.stats(), edit traces_seen, max_words) { return true }
  }

  false
}

test "the statistics show a leak before it's refused, and don't take dead cycles for one" {
  expect gives_up(leaks: true)
  expect not gives_up(leaks: false)
}

// Makes wide dead cycles beside a table of pairs that has lost a random half. Returns whether each
// of the two rules fired.
fn rules_in_short_gaps(spare_words: Int) -> (Bool, Bool) {
  pairs = 10_000
  max_words = 4 * pairs + 1 + spare_words
  var heap = Heap.new(Options { max_words }), rng = random.new(1)
  var traces_seen = 0, earlier = heap.stats(), is_too_full = false, is_too_often = false
  array = heap.push_new(0, pairs)
  for index in 0..pairs {
    heap.push_new(0, 2)
    heap.set_field(array, index, heap.pop())
  }

  for index in 0..pairs {
    if rng.below(2) == 0 { heap.set_field(array, index, Value.nil()) }
  }

  while heap.stats().traces < 20 {
    make_dead_cycle(edit heap, 23)
    if should_give_up(heap.stats(), edit traces_seen, max_words) { is_too_full = true }
    if traces_too_often(heap.stats(), edit earlier) { is_too_often = true }
  }

  (is_too_full, is_too_often)
}

test "only the second rule sees a heap of short gaps, and neither fires if there's slack" {
  expect rules_in_short_gaps(spare_words: 0) == (false, true)
  expect rules_in_short_gaps(spare_words: 4000) == (false, false)
}

// Keeps every hundredth pair in a list and drops the rest in cycles, and then makes a wide object.
// Returns whether there was room for that.
fn has_room_after_cycles(initial_words: Int, collects: Bool) -> Bool {
  max_words = 30_000
  var heap = Heap.new(Options { initial_words, max_words })
  heap.push(Value.nil())
  for n in 0..max_words {
    if n % 100 == 0 {
      pair = heap.push_new(0, 2)
      heap.set_field(pair, 0, heap.local(0))
      heap.set_local(0, heap.pop())
    } else {
      make_dead_cycle(edit heap, 2)
    }

    if collects and n % (max_words / 10) == 0 { heap.collect() }
  }

  heap.push_new(0, 500) catch _ { return false }
  true
}

test "starting small, or tracing early, leaves room that a heap that starts at its limit lacks" {
  expect not has_room_after_cycles(initial_words: 30_000, collects: false)
  expect has_room_after_cycles(initial_words: 200, collects: false)
  expect has_room_after_cycles(initial_words: 30_000, collects: true)
}
