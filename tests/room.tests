// Draws small programs, and checks what finding room for their objects costs. No claim says where
// an object goes, and the plain version in model.tests is just told.

import random
import ../deferred { Heap, Options, Value }

// A number below 2^bits, which is as likely to have few bits as many.
fn draw(edit rng: random.Rng, bits: Int) -> Int { rng.below(1 << rng.between(0, bits)) }

// How a program chooses the number of fields for each short-lived object.
type Widths = at_random | growing | shrinking | in_phases

fn Widths.choose(self, edit rng: random.Rng, widest: Int, turn: Int, turns: Int) -> Int {
  match self {
    :at_random => rng.between(0, widest)
    :growing => widest * turn / turns
    :shrinking => widest - widest * turn / turns
    :in_phases => turn / 50 * 7 % (widest + 1)
  }
}

test "a short-lived object costs little, however much else is in a heap at its limit" (
  widths: Widths,
  seed: u64,
) {
  var rng = random.new(seed)
  (kept_words, widest, turns) = (200_000, 1 + draw(edit rng, 9), 1500)
  var heap = Heap.new(Options { max_words: kept_words + rng.between(3, 12) * (widest + 1) })
  heap.push_new(0, kept_words - 1)
  heap.push(Value.nil())
  traces = heap.stats().traces

  for turn in 0..turns {
    heap.push_new(0, widths.choose(edit rng, widest, turn, turns))
    heap.set_local(1, heap.pop())
  }

  // A merge walks the whole heap, so each object's share of them has to be a few words.
  expect heap.stats().merges * kept_words <= 256 * turns and heap.stats().traces == traces
}
