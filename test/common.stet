// What the programs in this folder share. It has no `main`, so it isn't run as a script.

import deferred { Heap, Value }

pub const pair_tag: u8 = 1

pub fn check(holds: Bool, what: Str) {
  if holds { return }
  Log.line("expected {what}")
  panic("a check failed")
}

// Pushes a full tree of pairs, with `depth` levels below its root.
pub fn push_tree(edit heap: Heap, depth: Size) {
  if depth == 0 {
    heap.push_new(pair_tag, 2)
    return
  }

  // allow(may-not-terminate): the depth goes down by one, from at most 20.
  push_tree(edit heap, depth - 1)
  push_tree(edit heap, depth - 1)
  heap.pack(pair_tag, 2)
}

pub fn count_pairs(heap: Heap, tree: Value) -> Int {
  if tree.is_nil() { return 0 }

  // allow(may-not-terminate): these trees have no cycles, and are at most 20 deep.
  1 + count_pairs(heap, heap.field(tree, 0)) + count_pairs(heap, heap.field(tree, 1))
}
