// Decides how hard to work at putting free words together, when they're in pieces that are too
// small for a new object.
//
// A merge walks the whole heap, which is too much to pay each time if only a little of it is free.
// It also puts the short gaps back on their lists, where the next block to be freed can't find
// them. So merges run up a debt, and if they keep coming, all of the gaps are joined instead. They
// then stay that way.

import ./graph { address_count }
import ./layout { Address }
import ./space { Space }

// Each object that a batch frees pays for a merge to walk this many words.
const merged_words_per_object = 64

// Joining every free block can take about as long as this many merges.
const max_unpaid_merges = 8

pub type Merger {
  pub readonly merges: Int = 0,

  // The words that merges have walked since the last trace, and that no freed object has paid for.
  debt: Int = 0,
}

pub fn Merger.new() -> Merger { Merger {} }

// Puts free words together, in the cheapest way first, until the blocks that could each hold `size`
// words add up to `wanted`. Returns false if even a merge doesn't give that many.
pub fn Merger.gather(edit self, edit space: Space, size: Address, wanted: Size) -> Bool {
  proved require space.graph.has_no_notes()
  proved require every a in 0..address_count { not space.graph.headers[a].is_marked }
  claim space.graph == old space.graph and space.unreported == old space.unreported
  claim result or space.graph.room_for(size, space.capacity) < wanted

  if space.has_room(size, wanted) { return true }

  space.join_small_blocks(joins_all: @debt > max_unpaid_merges * space.words.size)
  if space.has_room(size, wanted) { return true }

  @merges += 1
  @debt += space.words.size
  space.merge()
  space.has_room(size, wanted)
}

pub fn Merger.record_batch(edit self, freed_objects: Int) {
  @debt = max(@debt - merged_words_per_object * freed_objects, 0)
}

// A full trace clears the debt, whatever it ran for.
pub fn Merger.record_trace(edit self) { @debt = 0 }
