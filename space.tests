// Allocates a block, and writes a header there as the heap would.
fn Space.place(edit self, size: Size) -> Address? {
  address = try @allocate(size)
  @add_object(address, size, Header.new(0, size - 1, 0))
  address
}

test "a freed block goes to the next object of its size" {
  var space = Space.new(1000)
  expect space.place(3) == 0 and space.place(4) == 3
  space.free(0, 3)
  expect space.place(2) == 7 and space.place(3) == 0
}

test "objects of one size fill the space to its last word" {
  size = each(1, 3, 32, 33, 600, 1025)
  var space = Space.new(size * 50)
  for n in 0..50 { expect space.place(size) == n * size }
  expect space.place(1) is none and space.used == space.capacity

  space.grow_to(size * 51)
  expect space.place(size) == 50 * size
}

test "a large object takes the smallest block that it fits" {
  var space = Space.new(193)
  for size in [90, 1, 40, 1, 60, 1] { _ = space.place(size) }
  for (address, size) in [(0, 90), (91, 40), (132, 60)] { space.free(address, size) }
  expect space.place(50) == 132 and space.place(90) == 0 and space.place(41) is none
}

test "a sweep frees what isn't marked, and merges it with its neighbors" {
  var space = Space.new(12)
  for size in [3, 2, 3, 4] { _ = space.place(size) }
  space.free(0, 3)
  space.free(5, 3)
  expect space.has_room(3, 6) and not space.has_room(3, 7) and space.place(8) is none

  space.set_header(8, space.header(8).marked())
  expect space.sweep(frees_unmarked: true) == 1 and not space.header(8).is_marked()
  expect space.used == 4 and space.place(8) == 0
}

test "a sweep doesn't take what's left of a long free block for the whole of it" {
  var space = Space.new(1000)
  for size in [300, 40, 5] { _ = space.place(size) }
  space.free(0, 300)
  space.free(300, 40)

  // Word 299 still has the first block's size.
  expect space.place(290) == 0 and space.size_recorded_at(299) == 300
  expect space.sweep(frees_unmarked: true) == 2 and space.used == 0
}

test "large blocks join their neighbors and fresh memory as they're freed, in any order" {
  var space = Space.new(130)
  for _ in 0..3 { _ = space.place(40) }
  for address in each([0, 40, 80], [0, 80, 40], [80, 40, 0], [40, 0, 80]) {
    space.free(address, 40)
  }

  expect space.place(130) == 0
}

test "small blocks can be joined without a sweep" {
  var space = Space.new(1050)
  for size in [3, 40, 2, 5, 1000] { _ = space.place(size) }
  for (address, size) in [(0, 3), (3, 40), (43, 2), (45, 5)] { space.free(address, size) }
  expect not space.has_room(41, 1)

  space.join_small_blocks()
  expect space.place(50) == 0
}

test "what's left of the run is joined too" {
  var space = Space.new(1006)
  for size in [1000, 4] { _ = space.place(size) }
  space.free(1000, 4)
  space.join_small_blocks()
  expect space.has_room(6, 6)
}

test "a tracked object is reported once it's freed, and the next one at its address isn't" {
  size = each(3, 40)
  var space = Space.new(1000)
  for _ in 0..3 { _ = space.place(size) }
  for address in [size, size, 2 * size] { space.track(address) }
  expect space.report_freed().is_empty()

  for address in [0, 2 * size] { space.set_header(address, space.header(address).marked()) }
  if each(true, false) { space.free(size, size) } else { _ = space.sweep(frees_unmarked: true) }
  space.merge()
  expect space.report_freed() == [u32(size)] and space.report_freed().is_empty()

  expect space.place(size) == size
  space.free(size, size)
  expect space.report_freed().is_empty()
}

type Capacity = Int where 0 <= it <= 600
type StepSize = Int where 1 <= it <= 70
type Step = allocate(StepSize) | free(u8) | join | join_all | merge

// The lengths of the stretches of free words.
fn gaps(is_taken: [Bool]) -> List<Int> { is_taken.split_where(taken => taken).map(gap => gap.size) }

test "blocks never overlap, and no free word is lost" (capacity: Capacity, steps: List<Step>) {
  var space = Space.new(capacity), is_taken = List.filled(capacity, false)
  var blocks = List<(Int, Int)>()
  for step in steps {
    match step {
      :allocate(size) => if space.place(size) is some(address) {
        expect not is_taken[address..address + size].has(true)
        is_taken[address..address + size].fill(true)
        blocks.push((address, size))
      } else {
        expect not space.has_room(size, size)
      }
      :free(pick) => if not blocks.is_empty() {
        (address, size) = blocks.remove(Int(pick) % blocks.size)
        space.free(address, size)
        is_taken[address..address + size].fill(false)
      }
      :join => space.join_small_blocks()
      :join_all | :merge => {
        if step == :merge { space.merge() } else { space.join_small_blocks(joins_all: true) }
        for size in [1, 2, 32, 33, 70] {
          room = gaps(is_taken).filter(gap => gap >= size).sum()
          expect space.has_room(size, room) and not space.has_room(size, room + 1)
        }
      }
    }

    expect space.used == is_taken.count(taken => taken)
  }

  // Even without a merge, every free word can still be handed out.
  for _ in 0..capacity - space.used { expect space.place(1) is not none }
  expect space.place(1) is none
}
