// The 64-bit words that the heap is made of. An object is a header, and then a value for each
// field.
//
//              63      32 31     16 15   8   7        6      5   3   2    1       0
//   nil        0                                                     0    0       0
//   integer    the number, in 63 bits                                             1
//   reference  address    stamp     tag     0        0       0       0    1       0
//   header     fields     stamp     tag     marked   parked  room    1    holder  0
//   free link  address    0         0       0        0       0       0    0       0
//
// Only a header ends in 1x0, and freeing an object overwrites its header. So any word can be asked
// whether an object starts there, which is how a sweep finds objects and a stale reference is
// caught.
//
// A count is stored as the room that's left below seven, so that testing for zero tells if it's
// stuck.

// An address has 32 bits, and the last one is kept to mean "no address".
pub const max_words = 0xffff_ffff

// A count has three bits. Once it gets here it has lost track, and stays until a full trace.
pub const stuck_count = 7

pub type Address = Int where 0 <= it <= max_words
pub type FieldCount = Int where 0 <= it <= max_words
pub type Count = Int where 0 <= it <= stuck_count
pub type Int63 = Int where -(1 << 62) <= it < 1 << 62

const header_kind_bits: u64 = 0b101
const reference_kind: u64 = 0b010
const header_kind: u64 = 0b100
const holder_bit: u64 = 1 << 1
const count_unit: u64 = 1 << 3
const count_bits: u64 = 0b111 << 3
const parked_bit: u64 = 1 << 6
const marked_bit: u64 = 1 << 7
const stamp_and_tag_bits: u64 = 0xffff_ff00

// What a local or a field holds: nil, an integer or a reference to an object. Two references to
// live objects are equal if they're to the same one.
pub type Value { internal bits: u64 }

pub Value is Equal

Value is Shown {
  fn text(self) -> Text {
    if @int() is some(number) { return "{number}" }
    if @is_object() { "object@{@address()}" } else { "nil" }
  }
}

pub fn Value.nil() -> Value {
  claim result.is_nil() and result.int() is none and not result.is_object()

  Value { bits: 0 }
}

pub fn Value.of_int(number: Int63) -> Value {
  claim result.int() == number and not result.is_nil() and not result.is_object()
  claim not Header { bits: result.bits }.is_valid()

  Value { bits: (u64.wrap(number) <<% 1) | 1 }
}

// A reference to the object at this address, whose header has the same tag and stamp.
internal fn Value.reference(address: Address, tag: u8, stamp: u16) -> Value {
  claim result.is_object() and result.address() == address and result.int() is none
  claim every fields: FieldCount { Header.new(tag, fields, stamp).matches(result) }
  claim result.tag() == tag and not Header { bits: result.bits }.is_valid()

  Value { bits: (u64(address) << 32) | (u64(stamp) << 16) | ((u64(tag) << 8) | reference_kind) }
}

pub fn Value.is_nil(self) -> Bool { @bits == 0 }

pub fn Value.is_object(self) -> Bool { (@header_bits() & 0b11) == 0 }

// Turns a reference's kind into a header's, so that the two can be compared in one step.
fn Value.header_bits(self) -> u64 { @bits +% (header_kind - reference_kind) }

// The integer that this value holds, if it's one.
pub fn Value.int(self) -> Int63? {
  if (@bits & 1) == 1 { Int.wrap(@bits) >> 1 } else { none }
}

// The tag that the object was made with, if this is a reference. It doesn't read the heap.
pub fn Value.tag(self) -> u8? {
  if @is_object() { u8.wrap(@bits >> 8) } else { none }
}

internal fn Value.address(self) -> Address { Int(@bits >> 32) }

pub data Header { bits: u64 }

// Nothing points at a new object, so it starts out parked. The stamp tells it from the objects that
// had its address before.
pub fn Header.new(tag: u8, field_count: FieldCount, stamp: u16) -> Header {
  claim result.is_valid() and result.field_count() == field_count
  claim result.count() == 0 and result.is_parked() and not result.is_marked()
  claim not result.is_holder()

  fixed = (u64(field_count) << 32) | (u64(tag) << 8) | parked_bit | count_bits | header_kind
  Header { bits: fixed | (u64(stamp) << 16) }
}

// Whether this word really is a header, and not a field or free space.
pub fn Header.is_valid(self) -> Bool { (@bits & header_kind_bits) == header_kind }

pub fn Header.field_count(self) -> FieldCount { Int(@bits >> 32) }

// The words that the object takes, including this one.
pub fn Header.size(self) -> Size { @field_count() + 1 }

pub fn Header.count(self) -> Count { stuck_count - Int((@bits & count_bits) >> 3) }

pub fn Header.is_stuck(self) -> Bool {
  claim result == (@count() == stuck_count)

  (@bits & count_bits) == 0
}

pub fn Header.is_zero(self) -> Bool {
  claim result == (@count() == 0)

  (@bits & count_bits) == count_bits
}

// Whether the object belongs in the table, and isn't there.
pub fn Header.needs_parking(self) -> Bool {
  claim result == (@count() == 0 and not @is_parked())

  (@bits & (count_bits | parked_bit)) == count_bits
}

// Whether no field holds the object, and no local that the batch has seen.
pub fn Header.is_dead(self) -> Bool {
  claim result == (@count() == 0 and not @is_marked())

  (@bits & (count_bits | marked_bit)) == count_bits
}

// Whether it's dead, and isn't in the table, where the batch would come to it.
pub fn Header.is_orphan(self) -> Bool {
  claim result == (@is_dead() and not @is_parked())

  (@bits & (count_bits | marked_bit | parked_bit)) == count_bits
}

// Whether it's dead, and can be freed without reading its fields.
pub fn Header.is_dead_leaf(self) -> Bool {
  claim result == (@is_dead() and not @is_holder())

  (@bits & (count_bits | marked_bit | holder_bit)) == count_bits
}

// Whether the object is in the table, which keeps it from being added twice.
pub fn Header.is_parked(self) -> Bool { (@bits & parked_bit) != 0 }

// Whether the batch or the trace that's under way has reached the object.
pub fn Header.is_marked(self) -> Bool { (@bits & marked_bit) != 0 }

// Whether any field may be part of another object's count. Most objects hold only integers, nils
// and references to objects whose counts are stuck, and can be freed without reading their fields.
pub fn Header.is_holder(self) -> Bool { (@bits & holder_bit) != 0 }

// Whether this word is a header with the reference's stamp and tag.
pub fn Header.matches(self, reference: Value) -> Bool {
  (u32.wrap(@bits ^ reference.header_bits()) & u32(stamp_and_tag_bits | header_kind_bits)) == 0
}

pub fn Header.incremented(self) -> Header {
  claim result.count() == min(@count() + 1, stuck_count)
  claim differ_only_in(count_bits, self, result)

  if @is_stuck() { self } else { Header { bits: @bits - count_unit } }
}

pub fn Header.decremented(self) -> Header {
  require not @is_zero()
  claim result.count() == if @count() == stuck_count { stuck_count } else { @count() - 1 }
  claim differ_only_in(count_bits, self, result)

  if @is_stuck() { self } else { Header { bits: @bits + count_unit } }
}

pub fn Header.as_holder(self) -> Header {
  claim result.is_holder() and differ_only_in(holder_bit, self, result)

  Header { bits: @bits | holder_bit }
}

pub fn Header.parked(self) -> Header {
  claim result.is_parked() and differ_only_in(parked_bit, self, result)

  Header { bits: @bits | parked_bit }
}

pub fn Header.unparked(self) -> Header {
  claim not result.is_parked() and differ_only_in(parked_bit, self, result)

  Header { bits: @bits & ~parked_bit }
}

pub fn Header.marked(self) -> Header {
  claim result.is_marked() and differ_only_in(marked_bit, self, result)

  Header { bits: @bits | marked_bit }
}

pub fn Header.unmarked(self) -> Header {
  claim not result.is_marked() and differ_only_in(marked_bit, self, result)

  Header { bits: @bits & ~marked_bit }
}

// For an object that a trace has just reached, and whose references it will count afresh.
pub fn Header.reached(self) -> Header {
  claim result.count() == 0 and result.is_marked() and not result.is_parked()
  claim differ_only_in(count_bits | marked_bit | parked_bit, self, result)

  Header { bits: (@bits & ~parked_bit) | count_bits | marked_bit }
}

spec fn differ_only_in(mask: u64, a: Header, b: Header) -> Bool {
  (a.bits & ~mask) == (b.bits & ~mask)
}

// The claims above say which bits are left alone. This says that those bits hold everything else,
// so that a wrong mask can't satisfy them.
pub proof fn count_bits_hold_only_the_count(a: Header, b: Header, reference: Value) {
  require differ_only_in(count_bits, a, b)

  claim a.is_valid() == b.is_valid() and a.field_count() == b.field_count()
  claim a.is_parked() == b.is_parked() and a.is_marked() == b.is_marked()
  claim a.is_holder() == b.is_holder() and a.matches(reference) == b.matches(reference)
}
