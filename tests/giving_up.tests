// Tries README.md's advice on giving up before a heap that's nearly full refuses an object.

import ../deferred { Heap, Options, Stats, Value }

fn should_give_up(stats: Stats, edit traces_seen: Int, max_words: Int) -> Bool {
  has_traced = stats.traces > traces_seen
  traces_seen = stats.traces
  has_traced and stats.used_words > max_words * 9 / 10
}

// Makes dead cycles, and returns whether it gave up. It fails if an object is refused.
fn gives_up(leaks: Bool) -> Bool {
  max_words = 2000
  var heap = Heap.new(Options { max_words }), traces_seen = 0
  heap.push(Value.nil())
  for n in 0..20_000 {
    if leaks and n % 10 == 0 {
      heap.pack(0, 1)
    } else {
      cycle = heap.push_new(0, 1)
      heap.set_field(cycle, 0, heap.pop())
    }

    if should_give_up(heap.stats(), edit traces_seen, max_words) { return true }
  }

  false
}

test "the statistics show a leak before it's refused, and don't take dead cycles for one" {
  expect gives_up(leaks: true)
  expect not gives_up(leaks: false)
}
