// The 64-bit words that the heap is made of. An object is a header, and then a value for each
// field.
//
//              63      32 31     16 15   8   7        6      5   3   2    1       0
//   nil        0                                                     0    0       0
//   integer    the number, in 63 bits                                             1
//   reference  address    stamp     tag     0        0       0       0    1       0
//   header     fields     stamp     tag     marked   parked  room    1    holder  0
//   free link  address    0         0       0        0       0       0    0       0
//   free size  words      0         0       0        0       1       0    0       0
//
// Only a header ends in 1x0, and freeing an object overwrites its header. So any word can be asked
// whether an object starts there, which is how a sweep finds objects and a stale reference is
// caught. The exception is partway through a batch, when a dead object may have a note in place of
// its header (batch.stet).
//
// A count is stored as the room that's left below seven, so that testing for zero tells if it's
// stuck.

// The most words that any heap can have. An address has 32 bits, and the last one isn't used.
pub const max_capacity = 0xffff_ffff

// This ends a list of free blocks or of dead objects. It's past the last word of any heap.
pub const no_address: Address = max_capacity

// A count has three bits. Once it gets here it has lost track, and stays until a full trace.
pub const stuck_count = 7

pub type Address = Int where 0 <= it <= max_capacity
pub type FieldCount = Int where 0 <= it <= max_capacity
pub type Count = Int where 0 <= it <= stuck_count
pub type Int63 = Int where -(1 << 62) <= it < 1 << 62

const header_kind_bits: u64 = 0b101
const reference_kind: u64 = 0b010
const header_kind: u64 = 0b100
const free_size_kind: u32 = 0b1000
const count_unit: u64 = 1 << 3
const count_bits: u64 = 0b111 << 3
const marked_bit: u64 = 1 << 7
const stamp_and_tag_bits: u64 = 0xffff_ff00

// Set if any field may be part of another object's count. Most objects hold only integers, nils and
// references to objects whose counts are stuck, and can be freed without reading their fields.
const holder_bit: u64 = 1 << 1

// Set while the object is in the table, which keeps it from being added twice.
const parked_bit: u64 = 1 << 6

// What a local or a field holds: nil, an integer or a reference to an object. Two references to
// live objects are equal if they're to the same one.
pub type Value { internal readonly bits: u64 }
  claim is_value(@bits)

// The three kinds of word that a value can be.
internal spec fn is_value(bits: u64) -> Bool {
  opaque

  bits == 0 or (bits & 1) == 1 or (bits & 0xff) == reference_kind
}

pub Value is Equal

Value is Shown {
  fn text(self) -> Text {
    if @int() is some(number) { return "{number}" }
    if @is_object() { "object@{@address()}" } else { "nil" }
  }
}

pub fn Value.nil() -> Value {
  claim result.is_nil() and result.int() is none and not result.is_object()

  Value { bits: 0 }
}

pub fn Value.of_int(number: Int63) -> Value {
  claim result.int() == number and not result.is_nil() and not result.is_object()
  claim not Header { bits: result.bits }.is_valid()

  Value { bits: (u64.wrap(number) <<% 1) | 1 }
}

// A reference to the object at this address, whose header has the same tag and stamp.
internal fn Value.reference(address: Address, tag: u8, stamp: u16) -> Value {
  claim result.is_object() and result.address() == address and result.int() is none
  claim result.name() == name_of(tag, stamp)
  claim result.tag() == tag and not Header { bits: result.bits }.is_valid()

  Value { bits: (u64(address) << 32) | (u64(stamp) << 16) | ((u64(tag) << 8) | reference_kind) }
}

// For a word that was stored in a field.
internal inline fn Value.from_bits(bits: u64) -> Value {
  proved require is_value(bits)
  claim result.bits == bits

  Value { bits }
}

pub fn Value.is_nil(self) -> Bool { @bits == 0 }

pub fn Value.is_object(self) -> Bool { (@header_bits() & 0b11) == 0 }

// Turns a reference's kind into a header's, so that the two can be compared in one step.
fn Value.header_bits(self) -> u64 { @bits +% (header_kind - reference_kind) }

// The integer that this value holds, if it's one.
pub fn Value.int(self) -> Int63? {
  if (@bits & 1) == 1 { Int.wrap(@bits) >> 1 } else { none }
}

// The tag that the object was made with, if this is a reference. It doesn't read the heap.
pub fn Value.tag(self) -> u8? {
  if @is_object() { u8.wrap(@bits >> 8) } else { none }
}

internal fn Value.address(self) -> Address { Int(@bits >> 32) }

// A stamp and a tag as one number, which an object's header shares with each reference to it.
internal spec fn name_of(tag: u8, stamp: u16) -> Int { Int(stamp) * 256 + Int(tag) }

internal spec fn Value.name(self) -> Int {
  opaque

  name_of(u8.wrap(@bits >> 8), u16.wrap(@bits >> 16))
}

// Neither a sweep nor a stale reference can take a field for the start of an object.
pub proof fn no_value_is_a_header(value: Value) {
  claim not Header { bits: value.bits }.parts().is_valid
}

// An object has just one reference, so comparing two tells whether they're to the same object.
pub proof fn one_reference_for_each_object(a: Value, b: Value) {
  require a.is_object() and b.is_object()

  claim (a == b) == (a.address() == b.address() and a.name() == b.name())
}

pub data Header { bits: u64 }

// All that a header says. Each function below claims what it reads of these or does to them, so no
// other proof has to deal with bits.
pub spec data Parts {
  is_valid: Bool,
  field_count: Int,
  name: Int,
  count: Int,
  is_holder: Bool,
  is_parked: Bool,
  is_marked: Bool,
}

pub spec fn Header.parts(self) -> Parts {
  opaque

  claim 0 <= result.count <= 7 and 0 <= result.field_count <= max_capacity

  Parts {
    is_valid: (@bits & 0b101) == 0b100,
    field_count: Int(@bits >> 32),
    name: name_of(u8.wrap(@bits >> 8), u16.wrap(@bits >> 16)),
    count: 7 - Int((@bits >> 3) & 0b111),
    is_holder: (@bits & 0b10) != 0,
    is_parked: (@bits & 0b100_0000) != 0,
    is_marked: (@bits & 0b1000_0000) != 0,
  }
}

pub spec fn Parts.new(name: Int, field_count: Int) -> Parts {
  Parts {
    is_valid: true,
    field_count,
    name,
    count: 0,
    is_holder: false,
    is_parked: true,
    is_marked: false,
  }
}

// Nothing points at a new object, so it starts out parked. The stamp tells it from the objects that
// had its address before.
pub fn Header.new(tag: u8, field_count: FieldCount, stamp: u16) -> Header {
  claim result.parts() == Parts.new(name_of(tag, stamp), field_count)

  fixed = (u64(field_count) << 32) | (u64(tag) << 8) | parked_bit | count_bits | header_kind
  Header { bits: fixed | (u64(stamp) << 16) }
}

// Whether this word really is a header, and not a field or free space.
pub fn Header.is_valid(self) -> Bool {
  claim result == @parts().is_valid

  (@bits & header_kind_bits) == header_kind
}

pub fn Header.field_count(self) -> FieldCount {
  claim result == @parts().field_count

  Int(@bits >> 32)
}

// The words that the object takes, including this one.
pub fn Header.size(self) -> Size {
  claim result == @parts().field_count + 1

  @field_count() + 1
}

pub fn Header.count(self) -> Count {
  claim result == @parts().count

  stuck_count - Int((@bits & count_bits) >> 3)
}

pub fn Header.is_stuck(self) -> Bool {
  claim result == (@parts().count == stuck_count)

  (@bits & count_bits) == 0
}

pub fn Header.is_zero(self) -> Bool {
  claim result == (@parts().count == 0)

  (@bits & count_bits) == count_bits
}

// Whether the object belongs in the table, and isn't there.
pub fn Header.needs_parking(self) -> Bool {
  claim result == (@parts().count == 0 and not @parts().is_parked)

  (@bits & (count_bits | parked_bit)) == count_bits
}

// Whether no field holds the object, and no local that the batch has seen.
pub fn Header.is_dead(self) -> Bool {
  claim result == (@parts().count == 0 and not @parts().is_marked)

  (@bits & (count_bits | marked_bit)) == count_bits
}

// Whether it's dead, and isn't in the table, where the batch would come to it.
pub fn Header.is_orphan(self) -> Bool {
  claim result == (@parts().count == 0 and not @parts().is_marked and not @parts().is_parked)

  (@bits & (count_bits | marked_bit | parked_bit)) == count_bits
}

// Whether it's dead, and can be freed without reading its fields.
pub fn Header.is_dead_leaf(self) -> Bool {
  claim result == (@parts().count == 0 and not @parts().is_marked and not @parts().is_holder)

  (@bits & (count_bits | marked_bit | holder_bit)) == count_bits
}

// Whether the batch or the trace that's under way has reached the object.
pub fn Header.is_marked(self) -> Bool {
  claim result == @parts().is_marked

  (@bits & marked_bit) != 0
}

// Whether this word is a header with the reference's stamp and tag.
pub fn Header.matches(self, reference: Value) -> Bool {
  claim if reference.is_object() {
    result == (@parts().is_valid and @parts().name == reference.name())
  }

  (u32.wrap(@bits ^ reference.header_bits()) & u32(stamp_and_tag_bits | header_kind_bits)) == 0
}

pub fn Header.incremented(self) -> Header {
  claim result.parts() == Parts { ..@parts(), count: min(@parts().count + 1, stuck_count) }

  if @is_stuck() { self } else { Header { bits: @bits - count_unit } }
}

pub fn Header.decremented(self) -> Header {
  require not @is_zero()
  claim result.parts()
    == Parts { ..@parts(), count: @parts().count - Int(@parts().count < stuck_count) }

  if @is_stuck() { self } else { Header { bits: @bits + count_unit } }
}

pub fn Header.as_holder(self) -> Header {
  claim result.parts() == Parts { ..@parts(), is_holder: true }

  Header { bits: @bits | holder_bit }
}

pub fn Header.parked(self) -> Header {
  claim result.parts() == Parts { ..@parts(), is_parked: true }

  Header { bits: @bits | parked_bit }
}

pub fn Header.unparked(self) -> Header {
  claim result.parts() == Parts { ..@parts(), is_parked: false }

  Header { bits: @bits & ~parked_bit }
}

pub fn Header.marked(self) -> Header {
  claim result.parts() == Parts { ..@parts(), is_marked: true }

  Header { bits: @bits | marked_bit }
}

pub fn Header.unmarked(self) -> Header {
  claim result.parts() == Parts { ..@parts(), is_marked: false }

  Header { bits: @bits & ~marked_bit }
}

// For an object that a trace has just reached, and whose references it will count afresh.
pub fn Header.reached(self) -> Header {
  claim result.parts() == Parts { ..@parts(), count: 0, is_marked: true, is_parked: false }

  Header { bits: (@bits & ~parked_bit) | count_bits | marked_bit }
}

// The word that a small free block starts with, which leads to the next block on its list.
pub fn free_link(next: Address) -> u64 { u64(next) << 32 }

pub fn linked_address(link: u64) -> Address { Int(link >> 32) }

// The word that any other free block starts and ends with.
pub fn free_size(size: Address) -> u64 {
  claim not Header { bits: result }.parts().is_valid

  (u64(size) << 32) | free_size_kind
}

// The size that `free_size` put in this word, or zero if it's any other kind.
pub fn recorded_size(word: u64) -> Address {
  if u32.wrap(word) == free_size_kind { Int(word >> 32) } else { 0 }
}
