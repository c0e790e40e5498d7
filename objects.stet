// Objects and their counts. The stack isn't here, so nothing in this module can change a local.

import ./layout { Address, Header, Value }
import ./space { Space }

pub type Objects {
  pub space: Space,

  // Objects made so far. The low bits stamp each new one.
  pub readonly made: Int = 0,
}

pub fn Objects.new(capacity: Address) -> Objects { Objects { space: Space.new(capacity) } }

// Makes an object in a block from `space`, with every field nil.
pub inline fn Objects.make_empty(edit self, address: Address, tag: u8, field_count: Size) -> Value {
  @space.words[address + 1..address + 1 + field_count].fill(Value.nil().bits)
  @add_header(address, tag, field_count)
}

// Makes an object in a block from `space`, with these fields.
pub inline fn Objects.make(edit self, address: Address, tag: u8, fields: [Value]) -> Value {
  for index, value in fields {
    @retain(value)
    @space.words[address + 1 + index] = value.bits
  }

  @add_header(address, tag, fields.size)
}

inline fn Objects.add_header(edit self, address: Address, tag: u8, field_count: Size) -> Value {
  header = Header.new(tag, field_count, u16.wrap(@made))
  @set_header(address, header)
  @made += 1
  header.reference(address)
}

pub fn Objects.has(self, value: Value) -> Bool {
  value.is_object()
    and @space.words.get(value.address()) is some(bits)
    and Header { bits }.matches(value)
}

// For a reference that comes from the package's user. One that's read from a field was checked when
// it was stored, and has been counted since.
pub inline fn Objects.checked_header(self, object: Value) -> Header {
  if not @has(object) {
    panic("not an object, or one that was freed while no local reached it")
  }

  @header(object.address())
}

pub inline fn Objects.field(self, object: Value, index: Size) -> Value {
  @value_at(@field_address(object, index))
}

pub inline fn Objects.set_field(edit self, object: Value, index: Size, value: Value) {
  address = @field_address(object, index)

  // The count goes down first, so that storing what's already there can't make it stick.
  @release(@value_at(address))
  @retain(value)
  @space.words[address] = value.bits
}

inline fn Objects.field_address(self, object: Value, index: Size) -> Size {
  field_count = @checked_header(object).field_count()
  if index >= field_count { panic("the object has no field with that index") }
  object.address() + 1 + index
}

// Counts a field that now holds the value.
inline fn Objects.retain(edit self, value: Value) {
  if not value.is_object() { return }
  @set_header(value.address(), @checked_header(value).incremented())
}

// Stops counting a field that held the value.
inline fn Objects.release(edit self, value: Value) {
  if not value.is_object() { return }
  @set_header(value.address(), @header(value.address()).decremented())
}

fn Objects.value_at(self, address: Size) -> Value { Value { bits: @space.words[address] } }

fn Objects.header(self, address: Address) -> Header { Header { bits: @space.words[address] } }

fn Objects.set_header(edit self, address: Address, header: Header) {
  @space.words[address] = header.bits
}
