// The heap's memory, and which parts of it are free. It knows nothing of counts or locals, and
// only this module writes to that memory.
//
// Freeing a block only puts it on a list, since a program that frees an object will usually soon
// want another of that size. Neighbors are merged by a sweep.

import sorted { SortedMap }
import ./layout { Address, Header, Value, max_words }

// A free block of up to this many words is on a list of blocks of just its size.
const max_small_size = 32

// Fresh memory is taken this many words at a time, so capacity that's never needed costs nothing.
const fresh_run_size = 1024

// Each step of a sweep waits for the last one's header, so memory is fetched this many words ahead.
const sweep_lookahead = 512

// A link is the word that a free block starts with, and has the next one's address in its top half.
const end_of_list: u64 = u64(max_words) << 32

pub type BlockSize = Int where it >= 1

pub type Space {
  pub readonly words: List<u64> = [],

  // How long `words` may get, and how many of them are in objects. As a Size, `used` would have its
  // range tested for every object that's made or freed.
  pub readonly capacity: Address,
  pub readonly used: Int = 0,

  // The free run that blocks are cut from when no small block has the right size.
  run_start: Address = 0,
  run_end: Address = 0,

  // A link to the first free block of each small size.
  small_blocks: [u64; max_small_size + 1] = [end_of_list; max_small_size + 1],

  // The other free blocks, by `block_key`. A SortedSet would do, but it has no claims.
  large_blocks: SortedMap<u64, ()> = SortedMap.new(),
}

pub fn Space.new(capacity: Address) -> Space { Space { capacity } }

pub fn Space.grow_to(edit self, capacity: Address) {
  require capacity >= @capacity

  @capacity = capacity
}

// Reads any word as a header. It's only a valid one if an object starts there.
pub inline fn Space.header(self, address: Address) -> Header { Header { bits: @words[address] } }

pub inline fn Space.set_header(edit self, address: Address, header: Header) {
  @words[address] = header.bits
}

pub inline fn Space.field(self, address: Address, index: Size) -> Value {
  Value { bits: @words[address + 1 + index] }
}

pub inline fn Space.set_field(edit self, address: Address, index: Size, value: Value) {
  @words[address + 1 + index] = value.bits
}

// Gives a new object all of its fields at once.
pub inline fn Space.fill_with_nil(edit self, address: Address, field_count: Size) {
  @words[address + 1..address + 1 + field_count].fill(Value.nil().bits)
}

// An object that's about to be freed needs no header, so a batch can keep a note in its place.
pub inline fn Space.set_note(edit self, address: Address, note: u64) { @words[address] = note }

pub inline fn Space.note(self, address: Address) -> u64 { @words[address] }

// Starts an object in a block from `allocate`. The caller has to write all of its fields.
pub inline fn Space.add_object(edit self, address: Address, size: Size, header: Header) {
  @words[address] = header.bits
  @used += size
}

// Finds room for an object.
pub inline fn Space.allocate(edit self, size: BlockSize) -> Address? {
  if @can_reuse(size) { return @reuse(size) }

  if size > @run_end - @run_start and not @start_run(size) { return none }
  address = @run_start
  @run_start += size
  address
}

// Whether there's a small block of just this size. The end of a list is past the end of the heap,
// so one test also shows that the block can be written.
pub inline fn Space.can_reuse(self, size: BlockSize) -> Bool {
  size <= max_small_size and linked_address(@small_blocks[size]) + size <= @words.size
}

// The quick part of `allocate`, for when there's a small block of this size.
pub inline fn Space.reuse(edit self, size: BlockSize) -> Address {
  address = linked_address(@small_blocks[size])
  @small_blocks[size] = @words[address]
  address
}

// Takes back an object's words.
pub inline fn Space.free(edit self, address: Address, size: Size) {
  @erase_object(address, size)
  @add_block(address, size)
}

inline fn Space.erase_object(edit self, address: Address, size: Size) {
  @words[address] = 0
  @used -= size
}

// Whether the free blocks that could each hold `size` words add up to `total` words or more. It
// leaves out the current run, which is empty after a sweep or an `allocate` that found no room.
pub fn Space.has_room(self, size: Address, total: Size) -> Bool {
  fresh = @capacity - @words.size
  var found = if fresh >= size { fresh } else { 0 }
  for entry in @large_blocks.iter().at_least(block_key(size, 0)) {
    if found >= total { return true }
    found += size_in(entry.key)
  }

  for block_size in size..=max_small_size {
    var link = @small_blocks[block_size]
    while found < total and link != end_of_list {
      found += block_size
      link = @words[linked_address(link)]
    }
  }

  found >= total
}

// Unmarks every object. If `frees_unmarked`, it frees those that had no mark, and returns how many
// went. All the free words between two objects become one block.
pub fn Space.sweep(edit self, frees_unmarked: Bool) -> Int {
  (@run_start, @run_end) = (0, 0)
  @small_blocks.fill(end_of_list)
  @large_blocks.clear()

  var address = 0, gap_start = 0, freed = 0
  while address < @words.size {
    header = @header(address)
    if not header.is_valid() {
      address += 1
      continue
    }

    @words.prefetch(address + sweep_lookahead)
    size = header.size()
    if header.is_marked() or not frees_unmarked {
      @set_header(address, header.unmarked())
      if gap_start < address { @add_block(gap_start, address - gap_start) }
      gap_start = address + size
    } else {
      @erase_object(address, size)
      freed += 1
    }

    address += size
  }

  @words.truncate(gap_start)
  freed
}

// Merges neighboring free blocks. It visits every object, but follows no references.
pub fn Space.merge(edit self) { _ = @sweep(frees_unmarked: false) }

// Replaces the run with one of at least `size` words, and returns false if there's none. Splitting
// a small block comes last, since it leaves scraps that few objects fit.
fn Space.start_run(edit self, size: BlockSize) -> Bool {
  @end_run()
  if size > @capacity { return false }

  if @large_blocks.iter().at_least(block_key(size, 0)).first() is some(entry) {
    key = entry.key
    _ = @large_blocks.remove(key)
    (@run_start, @run_end) = (address_in(key), address_in(key) + size_in(key))
    return true
  }

  if size <= @capacity - @words.size {
    @run_start = @words.size
    @run_end = min(@run_start + max(size, fresh_run_size), @capacity)
    @words.grow_to(@run_end, 0)
    return true
  }

  for block_size in size..=max_small_size {
    if @small_blocks[block_size] != end_of_list {
      address = @reuse(block_size)
      (@run_start, @run_end) = (address, address + block_size)
      return true
    }
  }

  false
}

// Gives back what's left of the run. If that borders on fresh memory it rejoins it, so that objects
// which are made one after another have no gaps between them.
fn Space.end_run(edit self) {
  if @run_end == @words.size {
    @words.truncate(@run_start)
  } else if @run_start < @run_end {
    @add_block(@run_start, @run_end - @run_start)
  }

  (@run_start, @run_end) = (0, 0)
}

inline fn Space.add_block(edit self, address: Address, size: Size) {
  if size <= max_small_size {
    @words[address] = @small_blocks[size]
    @small_blocks[size] = u64(address) << 32
  } else {
    @add_large_block(address, size)
  }
}

fn Space.add_large_block(edit self, address: Address, size: Size) {
  _ = @large_blocks.put(block_key(size, address), ())
}

// Sorts blocks by size, and then by address. One word is quicker to compare than a pair.
fn block_key(size: Address, address: Address) -> u64 { (u64(size) << 32) | u64(address) }

fn size_in(key: u64) -> Size { Int(key >> 32) }

fn address_in(key: u64) -> Address { Int(key & 0xffff_ffff) }

fn linked_address(link: u64) -> Address { Int(link >> 32) }
