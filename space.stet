// The heap's memory, and which parts of it are free. It knows nothing of counts or locals, and
// only this module writes to that memory.
//
// Freeing a small block only puts it on a list, since a program that frees an object will usually
// soon want another of that size. Other free blocks are sorted by size, and are joined to their
// sorted neighbors at once. A sweep merges all that's free, but has to visit every object.

part proofs/space, proofs/room

import bitset { BitSet }
import sorted { Entry, SortedMap }
import ./graph {
  Graph, address_count, end_before, for_each_address, nils, no_header, room_before, usable,
}
import ./layout {
  Address, Header, Value, free_link, free_size, linked_address, no_address, recorded_size,
}

// A freed object of up to this many words goes on a list of blocks of just its size.
const max_small_size = 32

// Unless it's told to join them all, `join_small_blocks` takes one block from the front of each
// list for this many words of the heap. The rest of a long list waits for a merge.
const words_per_joined_block = 256

// Fresh memory is taken this many words at a time, so capacity that's never needed costs nothing.
const fresh_run_size = 1024

// Each step of a sweep waits for the last one's header, so memory is fetched this many words ahead.
const sweep_lookahead = 512

// A free block that's shorter than this is quicker for a sweep to read through than to look up.
const min_skipped_size = 128

const end_of_list: u64 = free_link(no_address)

pub type BlockSize = Int where it >= 1

pub type Space {
  pub readonly words: List<u64> = [],

  // How long `words` may get, and how many of them are in objects. As a Size, `used` would have its
  // range tested for every object that's made or freed.
  pub readonly capacity: Address,
  pub readonly used: Int = 0,

  // How many words may be in use before the heap counts as full. This is less than the capacity
  // once that has grown because the gaps were too short. Dead cycles would otherwise fill the new
  // words too, and the lasting objects among them would leave no long gap there either.
  pub readonly budget: Address,

  // The free run that blocks are cut from when no small block has the right size.
  run_start: Address = 0,
  run_end: Address = 0,

  // A link to the first free block of each small size.
  small_blocks: [u64; max_small_size + 1] = [end_of_list; max_small_size + 1],

  // The other free blocks, by `block_key`. A SortedSet would do, but it has no claims. Each has its
  // size in its first and last words, so that a neighbor can find it.
  sorted_blocks: SortedMap<u64, ()> = SortedMap.new(),

  // The addresses of the objects whose freeing has to be reported, and those of them that have been
  // freed since the last report. A header has no bit to spare for this.
  pub readonly tracked: BitSet = BitSet.new(),
  pub readonly unreported: List<u32> = [],
  pub readonly has_ever_tracked: Bool = false,

  // For proofs: the objects, the size of the object or the listed free block that starts at each
  // address, and the blocks on each small list, oldest first.
  pub readonly graph: ProofOnly<Graph> = proof_only(Graph.empty()),
  blocks: ProofOnly<List<Int>> = proof_only(for_each_address(0)),
  lists: ProofOnly<List<List<Address>>> = proof_only(no_lists()),
}
  claim @budget <= @capacity

  // No word is in two of an object, a free block and the run.
  claim @run_start <= @run_end <= @words.size <= @capacity
  claim objects_are_blocks(@graph.sizes, @blocks) and are_apart(@blocks, @words.size)
  claim is_clear(@blocks, @run_start, @run_end)

  // The words hold what the graph says.
  claim @graph.is_consistent()
  claim has_headers(@words, @graph)
  claim has_fields(@words, @graph.fields)
  claim @used == @graph.sizes.sum()

  // Only free blocks are listed.
  claim lists_are_free(@lists, @graph.sizes, @blocks)
  claim lists_are_linked(@lists, @words)
  claim lists_start_at(@lists, @small_blocks)
  claim @sorted_blocks.is_valid()
  claim sorted_blocks_are_free(@sorted_blocks, @graph.sizes, @blocks)
  claim none_is_listed_twice(@sorted_blocks, @lists)

  // A tracked address has its object, or else is waiting to be reported.
  claim are_reported(@unreported, @tracked, @graph.sizes)
  claim @has_ever_tracked or every a in 0..address_count { not @tracked.has(a) }

// Whether these words are the caller's to use, as they're in no object, free block or run.
pub spec fn Space.is_unclaimed(self, address: Int, size: Int) -> Bool {
  size >= 1
    and 0 <= address
    and address + size <= @words.size
    and is_clear(@blocks, address, address + size)
    and (address + size <= @run_start or @run_end <= address or @run_start == @run_end)
}

pub spec fn Space.has_small_block(self, size: Int) -> Bool {
  1 <= size <= max_small_size and @lists[size].size > 0
}

pub fn Space.new(capacity: Address) -> Space {
  claim result.graph == Graph.empty() and result.capacity == capacity and result.budget == capacity
  claim result.unreported.size == 0

  Space { capacity, budget: capacity }
}

pub fn Space.grow_to(edit self, capacity: Address) {
  require capacity >= @capacity

  @capacity = capacity
}

pub fn Space.raise_budget(edit self, budget: Address) {
  require budget >= @budget

  @capacity = max(@capacity, budget)
  @budget = budget
}

// Whether this many more words could be used within the budget.
pub inline fn Space.can_afford(self, words: Int) -> Bool { @used + words <= @budget }

// Reads any word as a header. It's only a valid one if an object starts there.
pub inline fn Space.header(self, address: Address) -> Header {
  claim if @graph.headers[address].is_valid { result.parts() == @graph.headers[address] }
  claim if @graph.sizes[address] == 0 { not result.parts().is_valid }

  Header { bits: @words[address] }
}

pub inline fn Space.set_header(edit self, address: Address, header: Header) {
  proved require header.parts().is_valid and @graph.sizes[address] == header.parts().field_count + 1
  claim @graph == (old @graph).with_header(address, header.parts())

  @words[address] = header.bits
  @graph = proof_only(@graph.with_header(address, header.parts()))
}

pub inline fn Space.field(self, address: Address, index: Size) -> Value {
  proved require index < @graph.fields[address].size
  claim result == @graph.fields[address][index]

  Value.from_bits(@words[address + 1 + index])
}

pub inline fn Space.set_field(edit self, address: Address, index: Size, value: Value) {
  proved require index < @graph.fields[address].size
  spec fields = (old @graph).fields[address].with_item_at(index, value)
  claim @graph == (old @graph).with_fields(address, fields)

  proof layout.no_value_is_a_header(value)
  @words[address + 1 + index] = value.bits
  @graph = proof_only(@graph.with_fields(address, fields))
}

// Gives a new object its next field.
pub inline fn Space.add_field(edit self, address: Address, index: Size, value: Value) {
  proved require index == @graph.fields[address].size and index + 1 < @graph.sizes[address]
  spec fields = (old @graph).fields[address] + [value]
  claim @graph == (old @graph).with_fields(address, fields)

  proof layout.no_value_is_a_header(value)
  @words[address + 1 + index] = value.bits
  @graph = proof_only(@graph.with_fields(address, fields))
}

// Gives a new object all of its fields at once.
pub inline fn Space.fill_with_nil(edit self, address: Address, field_count: Size) {
  proved require @graph.sizes[address] == field_count + 1
  claim @graph == (old @graph).with_fields(address, nils(field_count))

  proof layout.no_value_is_a_header(Value.nil())
  @words[address + 1..address + 1 + field_count].fill(Value.nil().bits)
  @graph = proof_only(@graph.with_fields(address, nils(field_count)))
}

// An object that's about to be freed needs no header, so a batch can keep a note in its place.
pub inline fn Space.set_note(edit self, address: Address, note: u64) {
  proved require @graph.sizes[address] > 0
  claim @graph == (old @graph).with_note(address, note)

  @words[address] = note
  @graph = proof_only(@graph.with_note(address, note))
}

pub inline fn Space.note(self, address: Address) -> u64 {
  proved require @graph.sizes[address] > 0 and not @graph.headers[address].is_valid
  claim result == @graph.notes[address]

  @words[address]
}

// Starts an object in a block from `allocate`. The caller has to write all of its fields.
pub inline fn Space.add_object(edit self, address: Address, size: Size, header: Header) {
  proved require @is_unclaimed(address, size) and @unreported.size == 0
  proved require header.parts().is_valid and size == header.parts().field_count + 1
  claim (old @graph).sizes[address] == 0
  claim @graph == (old @graph).with_object(address, header.parts())

  @words[address] = header.bits
  @used += size
  @graph = proof_only(@graph.with_object(address, header.parts()))
  @blocks = proof_only(@blocks.with_item_at(address, size))
}

// Finds room for an object.
pub inline fn Space.allocate(edit self, size: BlockSize) -> Address? {
  claim @graph == old @graph
  claim if result is some(address) { @is_unclaimed(address, size) }

  if size > max_small_size { return @allocate_large(size) }
  if @can_reuse(size) { return @reuse(size) }

  if size > @run_end - @run_start and not @start_run(size) { return none }
  address = @run_start
  @run_start += size
  address
}

// A large object shares no run with small ones. Otherwise the two would alternate all along a long
// gap, and the small ones that lasted would cut it into pieces that no larger object fits.
fn Space.allocate_large(edit self, size: BlockSize) -> Address? {
  claim @graph == old @graph
  claim if result is some(address) { @is_unclaimed(address, size) }

  if not @start_run(size) { return none }
  address = @run_start
  @run_start += size
  @end_run()
  address
}

// Whether there's a small block of just this size. The end of a list is past the end of the heap,
// so one test also shows that the block can be written.
pub inline fn Space.can_reuse(self, size: BlockSize) -> Bool {
  claim result == @has_small_block(size)

  size <= max_small_size and linked_address(@small_blocks[size]) + size <= @words.size
}

// The quick part of `allocate`, for when there's a small block of this size.
pub inline fn Space.reuse(edit self, size: BlockSize) -> Address {
  proved require @has_small_block(size)
  claim @graph == old @graph and @is_unclaimed(result, size)

  address = linked_address(@small_blocks[size])
  @small_blocks[size] = @words[address]
  @blocks = proof_only(@blocks.with_item_at(address, 0))
  @lists = proof_only(@lists.with_item_at(size, @lists[size][..@lists[size].size - 1]))
  address
}

// Takes back an object's words. A caller that knows it isn't tracked can save the test for that.
pub inline fn Space.free(edit self, address: Address, size: Size, may_be_tracked: Bool = true) {
  proved require may_be_tracked or not @has_ever_tracked
  proved require size > 0 and @graph.sizes[address] == size
  claim @graph == (old @graph).without(address)

  @erase_object(address, size, may_be_tracked)
  if size <= max_small_size { @add_block(address, size) } else { @join_block(address, size) }
}

inline fn Space.erase_object(edit self, address: Address, size: Size, may_be_tracked: Bool) {
  proved require may_be_tracked or not @has_ever_tracked
  proved require size > 0 and @graph.sizes[address] == size
  claim @graph == (old @graph).without(address) and @is_unclaimed(address, size)
  claim @blocks == (old @blocks).with_item_at(address, 0) and @words.size == old @words.size

  @words[address] = 0
  @used -= size
  @graph = proof_only(@graph.without(address))
  @blocks = proof_only(@blocks.with_item_at(address, 0))
  if may_be_tracked and @tracked.has(address) { @unreported.push(u32(address)) }
}

// Has `report_freed` give this object's address once it has been freed.
pub fn Space.track(edit self, address: Address) {
  proved require @graph.sizes[address] > 0
  claim every a in 0..address_count { @tracked.has(a) == (a == address or (old @tracked).has(a)) }

  @tracked.add(address)
  @has_ever_tracked = true
}

// The addresses of the tracked objects that have been freed since the last call. This has to be
// called before a new object can take one of them.
pub fn Space.report_freed(edit self) -> List<u32> {
  claim @unreported.size == 0
  claim every a in 0..address_count {
    result.has(u32(a)) == ((old @tracked).has(a) and @graph.sizes[a] == 0)
      and @tracked.has(a) == ((old @tracked).has(a) and @graph.sizes[a] > 0)
  }

  for at, address in @unreported {
    invariant every a in 0..address_count {
      @tracked.has(a) == ((old @tracked).has(a) and not @unreported[..at].has(u32(a)))
    }

    @tracked.remove(address)
  }

  replace(edit @unreported, [])
}

// Whether the free blocks that could each hold `size` words add up to `total` words or more. It
// leaves out the current run, which is empty after a sweep or `join_small_blocks`.
pub fn Space.has_room(self, size: Address, total: Size) -> Bool {
  claim result == (@listed_room(size) >= total)

  fresh = @capacity - @words.size
  var found = if fresh >= size { fresh } else { 0 }
  proof sorted_room_is_from(@sorted_blocks, size)
  for entry in @sorted_blocks.iter().at_least(block_key(size, 0)) {
    invariant _rest.is_valid() and not _rest.is_reversed()
    invariant found + _rest.entries().sum(each => size_in(each.key)) + small_room(@lists, size)
      == @listed_room(size)

    if found >= total { return true }
    found += size_in(entry.key)
  }

  for block_size in size..max_small_size + 1 {
    invariant found <= @listed_room(size) - small_room(@lists, block_size)
    invariant found >= total or found == @listed_room(size) - small_room(@lists, block_size)

    var link = @small_blocks[block_size]
    spec var left = @lists[block_size].size
    spec later = small_room(@lists, block_size + 1)
    while found < total and link != end_of_list {
      invariant 0 <= left <= @lists[block_size].size and link == link_to(@lists[block_size], left)
      invariant found <= @listed_room(size) - later - block_size * left
      invariant found >= total or found == @listed_room(size) - later - block_size * left

      spec left -= 1
      found += block_size
      link = @words[linked_address(link)]
    }
  }

  found >= total
}

// Unmarks every object. If `frees_unmarked`, it frees those that had no mark, and returns how many
// went. All the free words between two objects become one block.
pub fn Space.sweep(edit self, frees_unmarked: Bool) -> Int {
  proved require @graph.has_no_notes()
  claim every a in 0..address_count { @graph.is_swept_at(old @graph, a, frees_unmarked) }
  claim @graph.notes == (old @graph).notes
  claim if not frees_unmarked { @lists_every_gap() and @unreported == old @unreported }

  known_free = @unlist_free_blocks()
  var address = 0, gap_start = 0, freed = 0
  while address < @words.size {
    invariant 0 <= gap_start <= address <= @words.size and @run_start == 0 and @run_end == 0
    invariant @is_swept_to(old @graph, address, gap_start, frees_unmarked)
    invariant if not frees_unmarked { @is_merged_to(old self, address, gap_start) }

    header = @header(address)
    if not header.is_valid() {
      spec start = address
      skip_free(edit address, header.bits, known_free)
      proof if address > start + 1 {
        skip_gap(known_free, (old @graph).sizes, @words.size, start, address - start)
      }

      proof skip_free_words(@graph.sizes, start, address)
      continue
    }

    @words.prefetch(address + sweep_lookahead)
    size = header.size()
    proof skip_object(@graph.sizes, @blocks, @words.size, address)
    if header.is_marked() or not frees_unmarked {
      @set_header(address, header.unmarked())
      if gap_start < address { @add_block(gap_start, address - gap_start) }
      gap_start = address + size
    } else {
      @erase_object(address, size, may_be_tracked: true)
      freed += 1
    }

    address += size
  }

  proof nothing_past_the_end(@graph, @blocks, @words.size)
  proof skip_free_words(@graph.sizes, address, @capacity)
  @words.truncate(gap_start)
  freed
}

// Forgets the run and all of the free blocks, for a sweep to find again, and returns the sorted
// ones.
inline fn Space.unlist_free_blocks(edit self) -> SortedMap<u64, ()> {
  claim are_gaps(result, @graph.sizes, @words.size)

  @end_run()
  @small_blocks.fill(end_of_list)
  @blocks = proof_only(@graph.sizes)
  @lists = proof_only(no_lists())
  replace(edit @sorted_blocks, SortedMap.new())
}

// Steps past a free word. If it starts a long block that's known to be free, this passes the whole
// block, so that only the first sweep pays for the length of a stretch that has been freed. It
// edits the address because returning the step made the sweep's loop slower.
inline fn skip_free(edit address: Int, word: u64, known_free: SortedMap<u64, ()>) {
  size = recorded_size(word)
  if size >= min_skipped_size and known_free.has(block_key(size, address)) {
    address += size
    return
  }

  address += 1
}

// Joins the run and the blocks at the front of each small list to their neighbors. That does most
// of what `merge` would if the lists are short, and visits no object. With `joins_all` it leaves no
// two free blocks side by side, but each of them then takes a place among the sorted ones.
pub fn Space.join_small_blocks(edit self, joins_all: Bool = false) {
  claim @graph == old @graph

  @end_run()
  limit = if joins_all { @words.size } else { @words.size / words_per_joined_block }
  for size in 1..=max_small_size {
    for _ in 0..limit {
      if not @can_reuse(size) { break }
      address = @reuse(size)
      @join_block(address, size)
    }
  }
}

// Merges neighboring free blocks. It visits every object, but follows no references.
pub fn Space.merge(edit self) {
  proved require @graph.has_no_notes()
  proved require every a in 0..address_count { not @graph.headers[a].is_marked }
  claim @graph == old @graph and @lists_every_gap() and @unreported == old @unreported

  _ = @sweep(frees_unmarked: false)
}

// Replaces the run with one of at least `size` words, and returns false if there's none. Splitting
// a small block comes last, since it leaves scraps that few objects fit.
fn Space.start_run(edit self, size: BlockSize) -> Bool {
  claim @graph == old @graph
  claim if result { @run_end - @run_start >= size }

  @end_run()
  if size > @capacity { return false }

  if @sorted_blocks.iter().at_least(block_key(size, 0)).first() is some(entry) {
    key = entry.key
    _ = @sorted_blocks.remove(key)
    (@run_start, @run_end) = (address_in(key), address_in(key) + size_in(key))
    @blocks = proof_only(@blocks.with_item_at(address_in(key), 0))
    return true
  }

  if size <= @capacity - @words.size {
    @start_fresh_run(size)
    return true
  }

  for block_size in size..=max_small_size {
    if @small_blocks[block_size] != end_of_list {
      address = @reuse(block_size)
      (@run_start, @run_end) = (address, address + block_size)
      return true
    }
  }

  false
}

inline fn Space.start_fresh_run(edit self, size: BlockSize) {
  proved require size <= @capacity - @words.size
  claim @graph == old @graph and @run_end - @run_start >= size

  @run_start = @words.size
  @run_end = min(@run_start + max(size, fresh_run_size), @capacity)
  @words.grow_to(@run_end, 0)
}

// Gives back what's left of the run.
fn Space.end_run(edit self) {
  claim @graph == old @graph and @run_start == 0 and @run_end == 0

  (start, end) = (@run_start, @run_end)
  (@run_start, @run_end) = (0, 0)
  if start < end { @join_block(start, end - start) }
}

// Frees these words as one block with the sorted block on either side. If that borders on fresh
// memory it rejoins it, so that objects which are made one after another have no gaps between them.
fn Space.join_block(edit self, address: Address, size: Size) {
  proved require @is_unclaimed(address, size)
  claim @graph == old @graph and @run_start <= old @run_start and @run_end <= old @run_end

  // An empty run has no place, and mustn't be left past the end.
  if @run_start == @run_end { (@run_start, @run_end) = (0, 0) }

  var start = address, end = address + size
  before = @size_recorded_at(start - 1)
  if before <= start and @take_sorted_block(start - before, before) { start -= before }
  after = @size_recorded_at(end)
  if @take_sorted_block(end, after) { end += after }

  if end == @words.size { @words.truncate(start) } else { @add_sorted_block(start, end - start) }
}

// The size of the sorted block that starts or ends with this word, or zero. A free word may be left
// from an earlier block, so only its key can tell whether there's such a block now.
fn Space.size_recorded_at(self, address: Int) -> Address {
  if @words.get(address) is some(word) { recorded_size(word) } else { 0 }
}

// Returns whether there was a sorted block with this address and size. If so, it's the caller's.
fn Space.take_sorted_block(edit self, address: Address, size: Address) -> Bool {
  claim @graph == old @graph
  claim if result {
    (old @blocks)[address] == size
      and @blocks == (old @blocks).with_item_at(address, 0)
      and @is_unclaimed(address, size)
  } else {
    @blocks == old @blocks
  }

  if size == 0 or @sorted_blocks.remove(block_key(size, address)) is none { return false }
  @blocks = proof_only(@blocks.with_item_at(address, 0))
  true
}

inline fn Space.add_block(edit self, address: Address, size: Size) {
  proved require @is_unclaimed(address, size)
  claim @graph == old @graph and @words.size == old @words.size
  claim @blocks == (old @blocks).with_item_at(address, size)
  claim every wanted: Size {
    @room_in_blocks(wanted) == (old self).room_in_blocks(wanted) + usable(size, wanted)
  }

  if size <= max_small_size {
    prove every wanted: Size {
      small_room(@lists.with_item_at(size, @lists[size] + [address]), wanted)
        == small_room(@lists, wanted) + usable(size, wanted)
    } by {
      small_room_grows(@lists, size, address, wanted)
    }

    @words[address] = @small_blocks[size]
    @small_blocks[size] = free_link(address)
    @blocks = proof_only(@blocks.with_item_at(address, size))
    @lists = proof_only(@lists.with_item_at(size, @lists[size] + [address]))
  } else {
    @add_sorted_block(address, size)
  }
}

fn Space.add_sorted_block(edit self, address: Address, size: Size) {
  proved require @is_unclaimed(address, size)
  claim @words.size == old @words.size
  claim @blocks == (old @blocks).with_item_at(address, size)
  claim every wanted: Size {
    sorted_room(@sorted_blocks.entries(), wanted)
      == sorted_room((old @sorted_blocks).entries(), wanted) + usable(size, wanted)
  }

  @words[address] = free_size(size)
  @words[address + size - 1] = free_size(size)
  _ = @sorted_blocks.put(block_key(size, address), ())
  @blocks = proof_only(@blocks.with_item_at(address, size))
}

// Sorts blocks by size, and then by address. One word is quicker to compare than a pair.
fn block_key(size: Address, address: Address) -> u64 {
  claim size_in(result) == size and address_in(result) == address

  (u64(size) << 32) | u64(address)
}

fn size_in(key: u64) -> Size { Int(key >> 32) }

fn address_in(key: u64) -> Address { Int(key & 0xffff_ffff) }
