// What finding room for objects costs, in a few programs and then in drawn ones. No claim says
// where an object goes, and the plain version in model.tests is just told.

import random
import ../deferred { Heap, Options, Value }
import ./helpers { draw, make_dead_cycle }

test "a heap that's nearly at its limit isn't walked over and over to find room" {
  var heap = Heap.new(Options { max_words: 50_000 })
  heap.push(Value.nil())
  for _ in 0..22_500 { heap.pack(0, 1) }
  for n in 0..2000 {
    heap.push_new(0, n * 137 % 500)
    heap.pop()
  }

  expect heap.stats().merges == 0
}

test "a string that grows beside a list needs little more than the two take" {
  var heap = Heap.new(Options { initial_words: 1000 })
  heap.push(Value.nil())
  heap.push(Value.nil())
  for length in 0..2000 {
    heap.push_new(0, length)
    heap.set_local(0, heap.pop())
    heap.pack(0, 1)
  }

  // The list takes 4,000 words, and the last two strings as many again.
  expect heap.stats().capacity_words <= 4 * 8000
}

test "a list that grows among dead cycles leaves room for a large object now and then" {
  var heap = Heap.new(Options { initial_words: 1000 })
  heap.push(Value.nil())
  for turn in 0..50_000 {
    make_dead_cycle(edit heap, 19)
    if turn % 50 == 0 { heap.pack(0, 1) }
    if turn % 500 == 0 {
      heap.push_new(0, 1999)
      heap.pop()
    }
  }

  // The list takes 2,000 words, and so does the large object.
  expect heap.stats().capacity_words <= 16 * 4000
}

// How a program chooses the number of fields for each short-lived object.
type Widths = at_random | growing | shrinking | in_phases

fn Widths.choose(self, edit rng: random.Rng, widest: Int, turn: Int, turns: Int) -> Int {
  match self {
    :at_random => rng.between(0, widest)
    :growing => widest * turn / turns
    :shrinking => widest - widest * turn / turns
    :in_phases => turn / 50 * 7 % (widest + 1)
  }
}

fn churn_at_the_limit(widths: Widths, seed: u64) {
  var rng = random.new(seed)
  (kept_words, widest, turns) = (200_000, 1 + draw(edit rng, 9), 1500)
  var heap = Heap.new(Options { max_words: kept_words + rng.between(3, 12) * (widest + 1) })
  heap.push_new(0, kept_words - 1)
  heap.push(Value.nil())
  traces = heap.stats().traces

  for turn in 0..turns {
    heap.push_new(0, widths.choose(edit rng, widest, turn, turns))
    heap.set_local(1, heap.pop())
  }

  // A merge walks the whole heap, so each object's share of them has to be a few words.
  expect heap.stats().merges * kept_words <= 256 * turns and heap.stats().traces == traces
}

test "a short-lived object costs little, however much else is in a heap at its limit" (
  widths: Widths,
  seed: u64,
) {
  churn_at_the_limit(widths, seed)
}

test "it still costs little if the budget is spent partway through a run" {
  churn_at_the_limit(:at_random, 4964708191479056194)
}

test "a heap stays in proportion to what's reachable, whatever comes and goes around it" (
  widths: Widths,
  seed: u64,
) {
  set_time_limit(120s)
  var rng = random.new(seed)
  (link_fields, turns_per_link) = (1 + draw(edit rng, 6), 1 + draw(edit rng, 7))
  (widest, turns_per_temporary) = (rng.below(3000), 4 + draw(edit rng, 8))
  (cycle_fields, turns) = (draw(edit rng, 7), 10_000)
  var heap = Heap.new(Options { initial_words: 256 }), list_words = 0
  heap.push(Value.nil())  // A list that lasts.
  heap.push(Value.nil())  // The latest short-lived object.

  for turn in 0..turns {
    if cycle_fields > 0 { make_dead_cycle(edit heap, cycle_fields) }

    if turn % turns_per_temporary == 0 {
      heap.push_new(0, widths.choose(edit rng, widest, turn, turns))
      heap.set_local(1, heap.pop())
    }

    if turn % turns_per_link == 0 {
      link = heap.push_new(0, link_fields)
      heap.set_field(link, 0, heap.local(0))
      heap.set_local(0, heap.pop())
      list_words += link_fields + 1
    }
  }

  // Doubling can leave a heap four times too large, and the gaps get as much again.
  most_reachable = list_words + 2 * (widest + 1) + cycle_fields + 1
  expect heap.stats().capacity_words <= 4 * 4 * max(256, most_reachable)
}

// The order in which a program visits its records.
type Order = forward | backward | from_both_ends | shuffled

fn Order.list(self, edit rng: random.Rng, count: Int) -> List<Int> {
  var numbers = List.filled_by(count, n => match self {
    :forward | :shuffled => n
    :backward => count - 1 - n
    :from_both_ends => if n % 2 == 0 { n / 2 } else { count - 1 - n / 2 }
  })

  if self == :shuffled { rng.shuffle(edit numbers) }
  numbers
}

fn store_new(edit heap: Heap, array: Value, index: Int, size: Int) {
  heap.set_field(array, index, Value.nil())
  heap.push_new(0, size - 1)
  heap.set_field(array, index, heap.pop())
}

test "a record costs little to enlarge in a heap that was full, in any order" (
  order: Order,
  seed: u64,
) {
  set_time_limit(120s)
  var rng = random.new(seed)

  // Each group has a record that grows, some that are dropped, and one that stays. The first then
  // needs its own words as well as the dropped ones'.
  (groups, dropped, size) = (500, rng.between(1, 3), 1 + draw(edit rng, 5))
  (stride, larger) = (dropped + 2, dropped * size + rng.between(1, size))
  max_words = 1 + groups * stride * (1 + size) + draw(edit rng, 6)
  var heap = Heap.new(Options { max_words })
  array = heap.push_new(0, groups * stride)
  for index in 0..groups * stride { store_new(edit heap, array, index, size) }
  for group in order.list(edit rng, groups) {
    for n in 1..=dropped { heap.set_field(array, group * stride + n, Value.nil()) }
  }

  if rng.below(2) == 0 { heap.collect() }
  (before, temporaries) = (heap.stats(), draw(edit rng, 2))
  for group in Order.all[rng.below(Order.all.size)].list(edit rng, groups) {
    store_new(edit heap, array, group * stride, larger)
    for _ in 0..temporaries {
      heap.push_new(0, 0) catch _ { break }  // The last records may leave no word free.
      heap.pop()
    }
  }

  // Apart from a few at the start, each freed object's share of the merges has to be a few words.
  after = heap.stats()
  freed = after.freed_by_batches - before.freed_by_batches
  expect (after.merges - before.merges - 16) * max_words <= 256 * freed
}
