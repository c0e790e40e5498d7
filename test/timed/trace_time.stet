// Draws heaps that were large and now hold little, and checks that tracing one takes about as long
// as if it had only ever held what's left.

import deferred { Heap, Options, Value }
import random
import ../common { check }

const large_words = 4_000_000
const traces = 20

// How the objects that aren't kept come to be freed.
type Ending = by_a_batch | by_a_trace | as_cycles

data History {
  initial_words: Int,
  widest: Int,
  kept: Int,
  ending: Ending,
  later_objects: Int,  // These are made and dropped before each trace.
}

fn History.draw(edit rng: random.Rng, ending: Ending) -> History {
  History {
    initial_words: if rng.below(2) == 0 { Options {}.initial_words } else { 2 * large_words },
    widest: 1 << rng.between(0, 12),
    kept: 1 << rng.between(0, 7),
    ending,
    later_objects: rng.below(3),
  }
}

// Adds an object to the front of the list in this slot.
fn add_link(edit heap: Heap, slot: Int, field_count: Int) -> ignorable Value {
  link = heap.push_new(0, field_count)
  heap.set_field(link, 0, heap.local(slot))
  heap.set_local(slot, heap.pop())
  link
}

// Each kept object is made after this many words of others, which are all freed at the end.
fn History.heap(self, words_between: Int) -> Heap {
  var heap = Heap.new(Options { initial_words: @initial_words }), rng = random.new(1)
  heap.push(Value.nil())
  heap.push(Value.nil())
  for _ in 0..@kept {
    end = heap.stats().used_words + words_between
    while heap.stats().used_words < end {
      link = add_link(edit heap, 1, 2 + rng.below(@widest))
      if @ending == :as_cycles { heap.set_field(link, 1, link) }
    }

    add_link(edit heap, 0, 2)
  }

  heap.pop()
  if @ending == :by_a_batch { heap.clear_table() }
  heap.collect()
  heap
}

// The fastest trace counts, so that a busy machine doesn't decide it.
fn History.trace_time(self, words_between: Int) -> Duration {
  var heap = @heap(words_between), times = List<Duration>()
  for _ in 0..traces {
    for _ in 0..@later_objects { heap.push_new(0, @widest) }
    heap.pop_to(1)
    start = Clock.monotonic()
    heap.collect()
    times.push(Clock.monotonic() - start)
  }

  check(heap.stats().objects == @kept, "just the kept objects to be left")
  times.sorted()[0]
}

fn main() -> u8 {
  var rng = random.new(1)
  for _ in 0..20 {
    for ending in Ending.all {
      history = History.draw(edit rng, ending)
      (small, large) = (history.trace_time(0), history.trace_time(large_words / history.kept))

      // Each kept object may have a gap beside it, which has to be listed.
      if large > small * 2 + 10us + 1us * history.kept {
        Log.line("a trace took {large}, against {small} in a heap that stayed small: {history}")
        return 1
      }
    }
  }

  0
}
