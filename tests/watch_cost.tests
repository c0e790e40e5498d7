// Draws programs that go on watching short-lived objects while others hold over three quarters of
// the places, and weighs their batches against their traces. It doesn't say which watch traces.

import random
import ../deferred { Heap, Options, Value }
import ./helpers { draw, push_cycle, push_holder, take_notices }

// The objects that hold places are watched under 0 and up, and are in the array on top of the
// stack.
type Crowd { heap: Heap, limit: Int, held: Int, noticed: List<Int> = [] }

fn Crowd.new(edit rng: random.Rng) -> Crowd {
  limit = 5 + draw(edit rng, 8)
  held = rng.between(limit * 3 / 4 + 1, limit - 1)
  var heap = Heap.new(Options { max_watched: limit })
  for _ in 0..draw(edit rng, 9) { heap.push_new(0, 1) }
  heap.push(Value.nil())
  for _ in 0..draw(edit rng, 11) { heap.pack(0, 1) }

  // No batch can free these. Each is in a cycle, or has seven fields to keep its count stuck.
  for number in 0..held {
    if rng.below(2) == 0 {
      heap.watch(push_cycle(edit heap), number)
    } else {
      heap.push_new(0, 1)
      stuck = heap.pop()
      push_holder(edit heap, stuck, 7)
      heap.watch(stuck, number)
    }
  }

  heap.pack(0, held)
  Crowd { heap, limit, held }
}

fn Crowd.churn(edit self) {
  @heap.watch(@heap.push_new(0, 1), -1)
  @heap.pop()
  @noticed += take_notices(edit @heap).filter(number => number >= 0)
}

// A trace visits every local, and every word that's in use.
fn Crowd.trace_cost(self) -> Int { @heap.stack_size() + @heap.stats().used_words }

test "dead objects give up their places before the batches have cost many traces" (seed: u64) {
  var rng = random.new(seed), crowd = Crowd.new(edit rng)
  for _ in 0..draw(edit rng, 10) { crowd.churn() }
  if rng.below(2) == 0 { crowd.heap.collect() }

  dead = rng.between(1, crowd.held)
  for number in 0..dead { crowd.heap.set_field(crowd.heap.peek(), number, Value.nil()) }
  (batches, allowed) = (crowd.heap.stats().batches, 8 * crowd.trace_cost())
  var watches = 0
  while crowd.noticed.size < dead {
    expect watches + (crowd.heap.stats().batches - batches) * crowd.heap.stack_size() <= allowed
    crowd.churn()
    watches += 1
  }

  expect crowd.noticed.sorted() == List.filled_by(dead, number => number)
}

test "traces add little to the cost of watches when live objects hold the places" (seed: u64) {
  var rng = random.new(seed), crowd = Crowd.new(edit rng)
  crowd.heap.collect()
  (before, trace_cost, watches) = (crowd.heap.stats(), crowd.trace_cost(), 2000)
  for _ in 0..watches { crowd.churn() }

  // Making, watching and freeing an object takes about as long as tracing 16 words.
  after = crowd.heap.stats()
  other_cost = 16 * watches + (after.batches - before.batches) * crowd.heap.stack_size()
  expect (after.traces - before.traces) * trace_cost <= other_cost / 3
  expect crowd.noticed.is_empty()
}
