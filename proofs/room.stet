// Why `has_room` agrees with the gaps between the objects, once they've been merged.

part of space

// The words in fresh memory and in listed blocks that could each hold an object of this size.
pub spec fn Space.listed_room(self, size: Size) -> Int {
  usable(@capacity - @words.size, size) + @room_in_blocks(size)
}

spec fn Space.room_in_blocks(self, size: Size) -> Int {
  sorted_room(@sorted_blocks.entries(), size) + small_room(@lists, size)
}

pub spec fn Space.lists_every_gap(self) -> Bool {
  every size: Size { @listed_room(size) == @graph.room_for(size, @capacity) }
}

// Partway through a merge, nothing has been freed, and each gap in front of an object that starts
// before `address` is listed. The last of those objects ends at `gap_start`.
spec fn Space.is_merged_to(self, before: Space, address: Address, gap_start: Int) -> Bool {
  @graph.sizes == before.graph.sizes
    and @unreported == before.unreported
    and gap_start == end_before(@graph.sizes, address)
    and every size: Size {
      @room_in_blocks(size) == room_before(@graph.sizes, size, address)
    }
}

spec fn sorted_room(entries: [Entry<u64, ()>], size: Size) -> Int {
  entries.sum(entry => usable(size_in(entry.key), size))
}

spec fn small_room(lists: [List<Address>], size: Size) -> Int {
  claim result >= 0
  decreases lists.size - size

  if size >= lists.size or size > max_small_size {
    0
  } else {
    size * lists[size].size + small_room(lists, size + 1)
  }
}

proof fn small_room_grows(lists: [List<Address>], block_size: Size, address: Address, size: Size) {
  require block_size < lists.size, block_size <= max_small_size
  decreases max_small_size + 1 - size

  claim small_room(lists.with_item_at(block_size, lists[block_size] + [address]), size)
    == small_room(lists, size) + usable(block_size, size)

  if size <= max_small_size { small_room_grows(lists, block_size, address, size + 1) }
}

// Going past words at which no object starts adds no gap.
proof fn skip_free_words(sizes: [Int], from: Int, to: Int) {
  require 0 <= from <= to <= sizes.size, every a in from..to { sizes[a] == 0 }
  decreases to - from

  claim end_before(sizes, to) == end_before(sizes, from)
  claim every size: Size {
    room_before(sizes, size, to) == room_before(sizes, size, from)
  }

  if from < to { skip_free_words(sizes, from, to - 1) }
}

proof fn skip_object(sizes: [Int], blocks: [Int], end: Int, address: Int) {
  require objects_are_blocks(sizes, blocks), are_apart(blocks, end), end <= sizes.size
  require 0 <= address < sizes.size, sizes[address] > 0

  spec next = address + sizes[address]

  claim next <= end and end_before(sizes, next) == next
  claim every size: Size {
    room_before(sizes, size, next)
      == room_before(sizes, size, address) + usable(address - end_before(sizes, address), size)
  }
}

// The keys are in order of size, so the blocks that are large enough come last.
proof fn sorted_room_is_from(blocks: SortedMap<u64, ()>, size: Address) {
  require blocks.is_valid()

  spec all = blocks.entries()
  spec key = block_key(size, 0)
  spec cut = sorted.count_below(all, key)

  claim sorted.entries_from(all, key).sum(entry => size_in(entry.key)) == sorted_room(all, size)

  prove every entry in all[..cut] { entry.key < key }
  prove every entry in all[cut..] { entry.key >= key }
}

// The objects that start before an address, and the gaps between them, fit before the last one's
// end.
proof fn objects_and_gaps_fit(sizes: [Int], blocks: [Int], end: Int, size: Int, address: Int) {
  require objects_are_blocks(sizes, blocks),
    are_apart(blocks, end),
    0 <= address <= sizes.size,
    end >= 0

  spec last_end = end_before(sizes, address)

  claim 0 <= sizes[..address].sum() and 0 <= room_before(sizes, size, address)
  claim sizes[..address].sum() + room_before(sizes, size, address) <= last_end <= end
  claim every a in address..sizes.size { sizes[a] == 0 or last_end <= a }

  if address > 0 { objects_and_gaps_fit(sizes, blocks, end, size, address - 1) }
}

pub proof fn room_is_unused(space: Space, size: Int) {
  claim 0 <= space.used <= space.capacity
  claim space.graph.room_for(size, space.capacity) <= space.capacity - space.used

  sizes = space.graph.sizes
  objects_and_gaps_fit(sizes, space.blocks, space.words.size, size, space.capacity)
}
