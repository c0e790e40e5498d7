// Tries README.md's advice on giving up on a heap that's nearly full, or whose gaps are too short.

import random
import ../deferred { Heap, Options, Stats, Value }
import ./helpers { make_dead_cycle }

fn should_give_up(stats: Stats, edit traces_seen: Int, max_words: Int) -> Bool {
  has_traced = stats.traces > traces_seen
  traces_seen = stats.traces
  has_traced and stats.used_words > max_words * 9 / 10
}

// Makes dead cycles, and returns whether it gave up. It fails if an object is refused.
fn gives_up(leaks: Bool) -> Bool {
  max_words = 2000
  var heap = Heap.new(Options { max_words }), traces_seen = 0
  heap.push(Value.nil())
  for n in 0..20_000 {
    if leaks and n % 10 == 0 { heap.pack(0, 1) } else { make_dead_cycle(edit heap) }

    if should_give_up(heap.stats(), edit traces_seen, max_words) { return true }
  }

  false
}

test "the statistics show a leak before it's refused, and don't take dead cycles for one" {
  expect gives_up(leaks: true)
  expect not gives_up(leaks: false)
}

fn objects_made(stats: Stats) -> Int {
  stats.objects + stats.freed_by_batches + stats.freed_by_traces
}

// `earlier` starts as the new heap's statistics.
fn traces_too_often(stats: Stats, edit earlier: Stats) -> Bool {
  if stats.traces < earlier.traces + 10 { return false }
  made_since = objects_made(stats) - objects_made(earlier)
  earlier = stats
  made_since < stats.objects / 10
}

// Makes wide dead cycles beside a table of pairs that has lost a random half. Returns whether each
// of the two rules fired.
fn rules_in_short_gaps(spare_words: Int) -> (Bool, Bool) {
  pairs = 10_000
  max_words = 4 * pairs + 1 + spare_words
  var heap = Heap.new(Options { max_words }), rng = random.new(1)
  var traces_seen = 0, earlier = heap.stats(), is_too_full = false, is_too_often = false
  array = heap.push_new(0, pairs)
  for index in 0..pairs {
    heap.push_new(0, 2)
    heap.set_field(array, index, heap.pop())
  }

  for index in 0..pairs {
    if rng.below(2) == 0 { heap.set_field(array, index, Value.nil()) }
  }

  while heap.stats().traces < 20 {
    make_dead_cycle(edit heap, 23)
    if should_give_up(heap.stats(), edit traces_seen, max_words) { is_too_full = true }
    if traces_too_often(heap.stats(), edit earlier) { is_too_often = true }
  }

  (is_too_full, is_too_often)
}

test "only the second rule sees a heap of short gaps, and neither fires if there's slack" {
  expect rules_in_short_gaps(spare_words: 0) == (false, true)
  expect rules_in_short_gaps(spare_words: 4000) == (false, false)
}
