// Runs large workloads through the built package, checks what each leaves behind, and times them.

import deferred { Heap, Options, OutOfMemory, TooManyWatches, Value }
import random
import /tests/helpers { push_cycle, push_ring_of_two }
import ./common { check, count_pairs, push_tree }

// Each workload returns how many of its operations it did.
fn move_locals(edit heap: Heap) -> Int {
  for _ in 0..8 { heap.push_new(0, 2) }
  rounds = 50_000_000
  for n in 0..rounds {
    heap.push(heap.local(n & 7))
    heap.set_local((n + 3) & 7, heap.pop())
  }

  check(heap.count(heap.peek()) == 0 and heap.stats().batches == 0, "no counting")
  rounds
}

fn make_temporaries(edit heap: Heap) -> Int {
  pairs = 50_000_000
  for n in 0..pairs {
    heap.push(Value.of_int(n))
    heap.push(Value.nil())
    heap.pack(0, 2)
    heap.pop()
  }

  check(heap.stats().traces == 0, "no trace")
  pairs
}

// Builds, walks and drops many trees beside one that stays.
fn grow_trees(edit heap: Heap) -> Int {
  push_tree(edit heap, 20)
  var nodes = 0
  for _ in 0..200 {
    push_tree(edit heap, 16)
    tree = heap.pop()
    nodes += count_pairs(heap, tree)
  }

  check(nodes == 200 * ((1 << 17) - 1), "whole trees")
  check(count_pairs(heap, heap.peek()) == (1 << 21) - 1, "the first tree to be whole")
  nodes + (1 << 21) - 1
}

// Neither a trace nor a batch may recurse along this.
fn drop_long_list(edit heap: Heap) -> Int {
  links = 10_000_000
  heap.push(Value.nil())
  for n in 0..links {
    heap.push(Value.of_int(n))
    heap.pack(0, 2)
  }

  heap.collect()
  check(heap.stats().objects == links, "every link to be kept")
  heap.pop()
  heap.clear_table()
  check(heap.stats().freed_by_batches == links, "every link to be freed")
  links
}

fn drop_cycles(edit heap: Heap) -> Int {
  cycles = 10_000_000
  for _ in 0..cycles {
    push_ring_of_two(edit heap)
    heap.pop_to(0)
  }

  check(heap.stats().capacity_words == Options {}.initial_words, "no growth")
  2 * cycles
}

fn fill_deep_stack(edit heap: Heap) -> Int {
  depth = 2_000_000
  for _ in 0..depth { heap.push_new(0, 1) }
  for _ in 0..5 * depth {
    heap.push_new(0, 1)
    heap.pop()
  }

  check(heap.stats().batches < 50 and heap.has(heap.local(0)), "few scans of the stack")
  6 * depth
}

// Keeps replacing objects of many sizes in random order, which is what breaks up free space.
fn replace_at_random(edit heap: Heap) -> Int {
  var rng = random.new(1)
  slots = 100_000
  replacements = 5_000_000
  array = heap.push_new(0, slots)
  for _ in 0..replacements {
    object = heap.push_new(0, rng.below(if rng.below(20) == 0 { 500 } else { 16 }))
    heap.set_field(array, rng.below(slots), object)
    heap.pop()
  }

  heap.clear_table()
  stats = heap.stats()
  check(stats.objects == slots + 1, "one object for each slot")
  check(stats.capacity_words <= 4 * stats.used_words, "a heap in proportion to what's live")
  replacements
}

const kept_count = 100_000

// Makes and drops pairs beside an array of objects. Each of those has either a watch and a weak
// reference, or a second plain object.
fn make_temporaries_beside(edit heap: Heap, is_tracked: Bool) {
  array = heap.push_new(0, 2 * kept_count)
  for n in 0..kept_count {
    object = heap.push_new(0, 2)
    heap.set_field(array, 2 * n, object)
    if is_tracked { heap.watch(object, n) }
    other = if is_tracked { heap.make_weak(0) } else { heap.push_new(0, 0) }
    heap.set_field(array, 2 * n + 1, other)
    heap.pop_to(1)
  }

  for n in 0..10_000_000 {
    heap.push(Value.of_int(n))
    heap.push(Value.nil())
    heap.pack(0, 2)
    heap.pop()
  }

  check(heap.take_notice() is none, "no notice")
}

fn drop_watched_array(edit heap: Heap) {
  heap.pop()
  heap.clear_table()
  for n in reverse 0..kept_count { check(heap.take_notice() == n, "the newest watch first") }
  check(heap.take_notice() is none and heap.stats().objects == 0, "nothing to be left")
}

// The fastest of a few runs is compared, so that a busy machine doesn't decide it.
fn compare_with_plain_objects() {
  var plain_times = List<Duration>(), tracked_times = List<Duration>()
  for _ in 0..5 {
    for is_tracked in [false, true] {
      var heap = Heap.new()
      start = Clock.monotonic()
      make_temporaries_beside(edit heap, is_tracked)
      edit times = if is_tracked { tracked_times } else { plain_times }
      times.push(Clock.monotonic() - start)
      if is_tracked { drop_watched_array(edit heap) }
    }
  }

  (plain, tracked) = (plain_times.sorted()[0], tracked_times.sorted()[0])
  Console.print(
    "pairs beside plain objects: {plain}; beside watches and weak references: {tracked}"
  )
  check(tracked < plain * 2, "watches and weak references to add little to a batch")
}

// Each object is watched, has a weak reference, and soon dies.
fn track_temporaries(edit heap: Heap) -> Int {
  var notices = 0
  objects = 10_000_000
  for n in 0..objects {
    heap.watch(heap.push_new(0, 2), n)
    heap.make_weak(0)
    heap.pop()
    while heap.take_notice() is not none { notices += 1 }
  }

  stats = heap.stats()
  check(notices + stats.watched == objects, "one notice for each watch")
  check(stats.traces == 0 and stats.capacity_words == Options {}.initial_words, "no growth")
  objects
}

const max_files = 1000

// Opens files and drops them, and closes each when its notice comes. One in ten is in a cycle.
fn drop_files(edit heap: Heap) -> Int {
  var open = 0
  files = 10_000_000
  for n in 0..files {
    if n % 10 == 0 { push_cycle(edit heap) } else { heap.push_new(0, 1) }
    open += 1
    heap.watch(heap.pop(), n)
    while heap.take_notice() is not none { open -= 1 }
    check(open <= max_files, "no more open files than the limit")
  }

  most_traces = files / 10 / (max_files * 3 / 4)
  check(heap.stats().traces <= most_traces, "a trace only when cycles hold most of the places")
  files
}

fn measure(
  name: Str,
  workload: fn(edit Heap) -> Int fails OutOfMemory | TooManyWatches,
  options: Options = Options {},
) {
  var heap = Heap.new(options)
  start = Clock.monotonic()
  operations = workload(edit heap)
  each_ns = (Clock.monotonic() - start).float_seconds() * 1e9 / F64(operations)
  stats = heap.stats()
  Console.print(
    "{name.pad_end(14)}{each_ns.to_fixed(1).pad_start(6)} ns each, {stats.batches} batches, "
      + "{stats.traces} traces, {stats.capacity_words} words"
  )
}

fn main() {
  measure("locals", move_locals)
  measure("temporaries", make_temporaries)
  measure("trees", grow_trees)
  measure("long list", drop_long_list)
  measure("cycles", drop_cycles)
  measure("deep stack", fill_deep_stack)
  measure("mixed sizes", replace_at_random)
  measure("tracked", track_temporaries)
  measure("files", drop_files, Options { max_watched: max_files })
  compare_with_plain_objects()
}
