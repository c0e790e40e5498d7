// A reference-counted heap for an interpreter, which only counts the references in objects' fields.
//
// The interpreter keeps its locals and temporaries on the heap's stack, where moving them costs no
// counting.

pub module

import ./layout { Address, Header }
import ./space { Space }

pub type Value = layout.Value
pub type Int63 = layout.Int63

// An amount of memory, in words of 8 bytes. An object takes one, and one more for each field.
pub type Words = Int where 0 <= it <= layout.max_words

pub data Options { max_words: Words = layout.max_words }

// There's no stretch of `needed_words` that's free. Objects never move, so that can happen while
// the free words add up to more.
pub data OutOfMemory { needed_words: Int, used_words: Int, max_words: Int }

OutOfMemory is Shown {
  fn text(self) -> Text {
    "no room for an object of {@needed_words} words: {@used_words} are in use, "
      + "and max_words is {@max_words}"
  }
}

pub type Heap {
  options: Options,
  space: Space,
  locals: List<Value> = [],

  // Objects made so far. The low bits stamp each new one.
  allocated: Int = 0,
}

pub fn Heap.new(options: Options = Options {}) -> Heap {
  Heap { options, space: Space.new(options.max_words) }
}

// The number of locals. Slot 0 is at the bottom of the stack.
pub fn Heap.stack_size(self) -> Size { @locals.size }

pub fn Heap.push(edit self, value: Value) {
  claim @locals == old @locals + [value] and only_locals_differ(self, old self)

  @locals.push(value)
}

pub fn Heap.pop(edit self) -> ignorable Value {
  require @stack_size() > 0
  claim old @locals == @locals + [result] and only_locals_differ(self, old self)

  @locals.pop() else panic("the stack isn't empty")
}

// Drops every local from slot `size` up, as when a function returns.
pub fn Heap.pop_to(edit self, size: Size) {
  require size <= @stack_size()
  claim @locals == (old @locals)[..size] and only_locals_differ(self, old self)

  @locals.truncate(size)
}

// The local that's `depth` slots below the top one.
pub fn Heap.peek(self, depth: Size = 0) -> Value {
  require depth < @stack_size()

  @locals[@locals.size - 1 - depth]
}

pub fn Heap.local(self, slot: Size) -> Value {
  require slot < @stack_size()

  @locals[slot]
}

pub fn Heap.set_local(edit self, slot: Size, value: Value) {
  require slot < @stack_size()
  claim @locals == (old @locals)[..slot] + [value] + (old @locals)[slot + 1..]
  claim only_locals_differ(self, old self)

  @locals[slot] = value
}

spec fn only_locals_differ(a: Heap, b: Heap) -> Bool {
  identical(a, Heap { ..b, locals: a.locals })
}

// Makes an object whose fields are all nil, pushes it and returns it. The tag is for the caller,
// to tell its kinds of object apart.
pub fn Heap.push_new(edit self, tag: u8, field_count: Size) -> ignorable Value fails OutOfMemory {
  object = @allocate(tag, field_count)
  first_field = object.address() + 1
  @space.words[first_field..first_field + field_count].fill(Value.nil().bits)
  @locals.push(object)
  object
}

// Replaces the top `field_count` locals with an object that has them as its fields, in the order in
// which they were pushed, and returns it. If there's no room, they stay on the stack.
pub fn Heap.pack(edit self, tag: u8, field_count: Size) -> ignorable Value fails OutOfMemory {
  require field_count <= @stack_size()

  object = @allocate(tag, field_count)
  first_slot = @locals.size - field_count
  for index in 0..field_count {
    value = @locals[first_slot + index]
    @retain(value)
    @space.words[object.address() + 1 + index] = value.bits
  }

  @locals.truncate(first_slot)
  @locals.push(object)
  object
}

// Whether the value refers to an object that hasn't been freed. It can be fooled if that address
// has gone to an object with the same tag, made a multiple of 65,536 objects later.
pub fn Heap.has(self, value: Value) -> Bool {
  value.is_object()
    and @space.words.get(value.address()) is some(bits)
    and Header { bits }.matches(value)
}

pub fn Heap.field_count(self, object: Value) -> Size { @checked_header(object).field_count() }

pub fn Heap.field(self, object: Value, index: Size) -> Value {
  Value { bits: @space.words[@field_address(object, index)] }
}

pub fn Heap.set_field(edit self, object: Value, index: Size, value: Value) {
  address = @field_address(object, index)
  previous = Value { bits: @space.words[address] }

  // The count goes down first, so that storing what's already there can't make it stick.
  @release(previous)
  @retain(value)
  @space.words[address] = value.bits
}

// The number of fields that point at the object, or none if its count is stuck.
pub fn Heap.count(self, object: Value) -> Size? {
  count = @checked_header(object).count()
  if count == layout.stuck_count { none } else { count }
}

// Makes an object, and leaves its fields for the caller to write.
inline fn Heap.allocate(edit self, tag: u8, field_count: Size) -> Value fails OutOfMemory {
  size = field_count + 1
  address = @space.allocate(size) else fail @out_of_memory(size)
  header = Header.new(tag, field_count, u16.wrap(@allocated))
  @set_header(address, header)
  @allocated += 1
  header.reference(address)
}

fn Heap.out_of_memory(self, needed_words: Int) -> OutOfMemory {
  OutOfMemory { needed_words, used_words: @space.used, max_words: @options.max_words }
}

// Counts a field that now holds the value.
inline fn Heap.retain(edit self, value: Value) {
  if value.is_object() {
    @set_header(value.address(), @checked_header(value).incremented())
  }
}

// Stops counting a field that held the value.
inline fn Heap.release(edit self, value: Value) {
  if value.is_object() {
    @set_header(value.address(), @header(value.address()).decremented())
  }
}

inline fn Heap.field_address(self, object: Value, index: Size) -> Size {
  if index >= @field_count(object) { panic("the object has no field with that index") }
  object.address() + 1 + index
}

// For a reference that comes from the caller. One that's read from a field was checked when it was
// stored, and has been counted since.
inline fn Heap.checked_header(self, object: Value) -> Header {
  if not @has(object) {
    panic("not an object, or one that was freed while no local could reach it")
  }

  @header(object.address())
}

fn Heap.header(self, address: Address) -> Header { Header { bits: @space.words[address] } }

fn Heap.set_header(edit self, address: Address, header: Header) {
  @space.words[address] = header.bits
}
