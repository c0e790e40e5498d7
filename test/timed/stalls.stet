// Times programs that have to stay quick, though each could make the heap scan or walk everything
// over and over for little gain.

import deferred { Heap, Options, OutOfMemory, TooManyWatches, Value }
import random
import /tests/helpers { push_cycle }
import ../common { check }

const million = 1_000_000

// Each run returns how long its timed part took. A slow one gets two more tries, so that a busy
// machine doesn't decide it.
fn check_time(
  name: Str,
  limit: Duration,
  run: fn() -> Duration fails OutOfMemory | TooManyWatches,
) {
  for _ in 0..3 {
    time = run()
    Console.print("{name}: {time}")
    if time < limit { return }
  }

  check(false, "{name} to take under {limit}")
}

// Watches and drops the top local, and counts each notice that's waiting.
fn churn(edit heap: Heap, number: Int, edit times_noticed: [Int]) {
  heap.watch(heap.peek(), number)
  heap.pop()
  while heap.take_notice() is some(notice) { times_noticed[notice] += 1 }
}

fn churn_beside_dead_cycles(outlive_a_trace: Bool) -> Duration {
  (depth, cycles) = (10_000, 999)
  var heap = Heap.new(Options { max_watched: 1000 })
  var times_noticed = List.filled(cycles + million, 0)
  for _ in 0..depth { heap.push_new(0, 1) }
  for number in 0..cycles {
    heap.watch(push_cycle(edit heap), number)
    if not outlive_a_trace { heap.pop() }
  }

  if outlive_a_trace { heap.collect() }
  heap.pop_to(depth)

  start = Clock.monotonic()
  for n in 0..million {
    if n == 10_000 {
      check(times_noticed[..cycles].all(times => times == 1), "each cycle's notice")
    }

    heap.push_new(0, 1)
    churn(edit heap, cycles + n, edit times_noticed)
  }

  time = Clock.monotonic() - start
  check(times_noticed.all(times => times <= 1), "no notice to come twice")
  time
}

fn churn_beside_live_objects() -> Duration {
  kept = 900
  var heap = Heap.new(Options { max_watched: 1000 }), times_noticed = List.filled(kept + million, 0)
  heap.push(Value.nil())
  for _ in 0..million { heap.pack(0, 1) }
  for number in 0..kept { heap.watch(heap.push_new(0, 1), number) }

  start = Clock.monotonic()
  for n in 0..million {
    heap.push_new(0, 1)
    churn(edit heap, kept + n, edit times_noticed)
  }

  time = Clock.monotonic() - start
  check(times_noticed[..kept].all(times => times == 0), "no notice for a live object")
  time
}

// Returns a heap that has just one pair left, which was made after a long list.
fn heap_that_was_large() -> Heap {
  var heap = Heap.new(Options { max_watched: 1000 })
  heap.push(Value.nil())
  heap.push(Value.nil())
  for n in 0..10 * million {
    heap.push(Value.of_int(n))
    heap.pack(0, 2)
  }

  heap.push_new(0, 2)
  heap.set_local(0, heap.pop())
  heap.pop()
  heap.collect()
  check(heap.stats().used_words == 3, "just the pair to be left")
  heap
}

fn churn_and_trace_after_a_list() -> Duration {
  var heap = heap_that_was_large(), times_noticed = List.filled(million, 0)
  start = Clock.monotonic()
  for number in 0..million {
    push_cycle(edit heap)
    churn(edit heap, number, edit times_noticed)
  }

  for _ in 0..100 { heap.collect() }
  time = Clock.monotonic() - start

  while heap.take_notice() is some(notice) { times_noticed[notice] += 1 }
  check(times_noticed.all(times => times == 1), "one notice for each watch")
  check(heap.stats().used_words == 3, "just the pair to be left")
  time
}

type Order = last_to_first | first_to_last | shuffled

fn replace_records_in_a_full_heap(order: Order) -> Duration {
  field_count = 400_000
  var heap = Heap.new(Options { max_words: 1_600_001 }), rng = random.new(1)
  records = heap.push_new(0, field_count)
  for index in 0..field_count {
    heap.push_new(0, 2)
    heap.set_field(records, index, heap.pop())
  }

  for index in 1..field_count by 2 { heap.set_field(records, index, Value.nil()) }
  var indexes = List.filled_by(field_count / 4, n => 4 * n)
  match order {
    :last_to_first => indexes.reverse()
    :first_to_last => {}
    :shuffled => rng.shuffle(edit indexes)
  }

  start = Clock.monotonic()
  for index in indexes {
    heap.set_field(records, index, Value.nil())
    heap.push_new(0, 5)
    heap.set_field(records, index, heap.pop())
  }

  time = Clock.monotonic() - start
  heap.clear_table()
  check(heap.stats().used_words == 1_300_001 and heap.stats().objects == 200_001, "every record")
  time
}

fn main() {
  check_time("watches beside live objects", 500ms, churn_beside_live_objects)
  check_time("watches beside dead cycles", 1s, () => churn_beside_dead_cycles(false))
  check_time("watches beside cycles that died late", 1s, () => churn_beside_dead_cycles(true))
  check_time("traces after a long list has gone", 1s, churn_and_trace_after_a_list)
  for order in Order.all {
    check_time("larger records, {order}", 1s, () => replace_records_in_a_full_heap(order))
  }
}
