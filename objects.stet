// Objects, their counts and the table of those at zero. The stack is only lent to this module, so
// nothing here can change a local.

import ./batch
import ./layout { Address, Header, Value }
import ./space { Space }

const not_an_object = "not an object, or one that was freed while no local reached it"
const words_per_cache_line = 8

// How many objects ahead a trace prefetches.
const lookahead = 16

pub type Objects {
  pub space: Space,

  // The addresses of the parked objects, once each. Every header whose count is zero is here. One
  // whose count has gone up since stays until the next batch, as finding it would take a search.
  table: List<u32> = [],

  // The reference that `set_field` last overwrote, until its header has been told, and then nil.
  // An old object's header is seldom in the cache, so the program goes on while it's fetched.
  // Whatever reads or adds to that count, or looks at the table, has to allow for this first.
  overwritten: Value = Value.nil(),

  // Objects made so far. The low bits stamp each new one.
  pub readonly made: Int = 0,
}

pub fn Objects.new(capacity: Address) -> Objects { Objects { space: Space.new(capacity) } }

// Makes an object in a block from `space`, with every field nil.
pub inline fn Objects.make_empty(edit self, address: Address, tag: u8, field_count: Size) -> Value {
  object = @add_header(address, tag, field_count)
  @space.fill_with_nil(address, field_count)
  object
}

// Makes an object in a block from `space`, with these fields.
pub inline fn Objects.make(edit self, address: Address, tag: u8, fields: [Value]) -> Value {
  object = @add_header(address, tag, fields.size)
  for index, value in fields {
    @space.add_field(address, index, value)
    @retain(value, address)
  }

  object
}

inline fn Objects.add_header(edit self, address: Address, tag: u8, field_count: Size) -> Value {
  stamp = u16.wrap(@made)
  @made += 1
  @space.add_object(address, field_count + 1, Header.new(tag, field_count, stamp))
  @table.push(u32(address))
  Value.reference(address, tag, stamp)
}

pub fn Objects.has(self, value: Value) -> Bool {
  value.is_object()
    and value.address() < @space.words.size
    and @space.header(value.address()).matches(value)
}

// For a reference that comes from the package's user. One that's read from a field was checked when
// it was stored, and has been counted since.
pub inline fn Objects.checked_header(self, object: Value) -> Header {
  if not @has(object) { panic(not_an_object) }
  @space.header(object.address())
}

// The number of fields that point at the object, or none if its count is stuck.
pub fn Objects.count(self, object: Value) -> Size? {
  header = @checked_header(object)
  if header.is_stuck() { none } else { header.count() - Int(object == @overwritten) }
}

pub inline fn Objects.field(self, object: Value, index: Size) -> Value {
  @check_field(object, index)
  @space.field(object.address(), index)
}

pub inline fn Objects.set_field(edit self, object: Value, index: Size, value: Value) {
  before = @field(object, index)
  if before.is_object() {
    @finish_release()
    @overwritten = before
    @prefetch(before.address())
  }

  @retain(value, object.address())
  @space.set_field(object.address(), index, value)
}

inline fn Objects.make_holder(edit self, address: Address) {
  @space.set_header(address, @space.header(address).as_holder())
}

inline fn Objects.check_field(self, object: Value, index: Size) {
  // If the field is inside the heap then so is the header, which saves a test.
  if object.address() + 1 + index < @space.words.size and object.is_object() {
    header = @space.header(object.address())
    if header.matches(object) and index < header.field_count() { return }
  }

  panic(if @has(object) { "the object has no field with that index" } else { not_an_object })
}

// Counts a field of the holder that now has the value.
inline fn Objects.retain(edit self, value: Value, holder: Address) {
  if value.is_object() {
    header = @checked_header(value)
    if not header.is_stuck() {
      @add_reference(value, header)
      @make_holder(holder)
    }
  }
}

// For an object whose count isn't stuck.
inline fn Objects.add_reference(edit self, object: Value, header: Header) {
  if object != @overwritten {
    @space.set_header(object.address(), header.incremented())
    return
  }

  // The count goes down first, so that storing what was already there can't make it stick.
  @finish_release()
  @space.set_header(object.address(), @space.header(object.address()).incremented())
}

// Stops counting the field that was last overwritten, which may park one more object.
pub inline fn Objects.finish_release(edit self) {
  value = replace(edit @overwritten, Value.nil())
  if not value.is_object() { return }
  header = @space.header(value.address())
  if not header.is_stuck() { @set_header_and_park(value.address(), header.decremented()) }
}

// Stores an object's header, and parks the object if its count is zero.
inline fn Objects.set_header_and_park(edit self, address: Address, header: Header) {
  if header.needs_parking() {
    @space.set_header(address, header.parked())
    @table.push(u32(address))
  } else {
    @space.set_header(address, header)
  }
}

pub fn Objects.parked_count(self) -> Size { @table.size }

// Frees the parked objects that neither a field nor a local holds, and returns how many went.
pub fn Objects.clear_table(edit self, locals: [Value]) -> Int {
  @finish_release()
  for local in locals {
    if local.is_object() {
      @space.set_header(local.address(), @checked_header(local).marked())
    }
  }

  freed = batch.free_dead(edit @space, @table)
  @table.clear()
  @refill_table(locals)
  freed
}

// Frees every object that the locals can't reach, counts the references to the rest afresh, and
// returns how many went.
pub fn Objects.full_trace(edit self, locals: [Value]) -> Int {
  @finish_release()

  // The table is rebuilt at the end. Till then it holds the objects whose fields are still to be
  // read.
  @table.clear()
  for local in locals {
    if not local.is_object() { continue }
    @space.set_header(local.address(), @reach(local.address(), @checked_header(local)))
  }

  while @table.pop() is some(address) {
    if @table.get(@table.size - lookahead) is some(later) { @prefetch(later) }
    field_count = @space.header(address).field_count()
    for index in 0..field_count {
      if index + lookahead < field_count {
        @prefetch_object(@space.field(address, index + lookahead))
      }

      value = @space.field(address, index)
      if not value.is_object() { continue }

      // This field may have been stored while the count was stuck.
      @make_holder(address)
      @space.set_header(
        value.address(),
        @reach(value.address(), @space.header(value.address())).incremented(),
      )
    }
  }

  freed = @space.sweep(frees_unmarked: true)
  @refill_table(locals)
  freed
}

// Returns the header that an object has once the trace has come to it, and queues it the first
// time.
inline fn Objects.reach(edit self, address: Address, header: Header) -> Header {
  if header.is_marked() { return header }
  @table.push(u32(address))
  header.reached()
}

// Unmarks the objects that locals hold, and parks those with no count. Nothing tells the heap when
// such a local goes, so they have to be looked at in every batch.
fn Objects.refill_table(edit self, locals: [Value]) {
  for local in locals {
    if not local.is_object() { continue }
    @set_header_and_park(local.address(), @space.header(local.address()).unmarked())
  }
}

inline fn Objects.prefetch_object(self, value: Value) {
  if value.is_object() { @space.words.prefetch(value.address()) }
}

// Starts to fetch an object's header and its first fields.
inline fn Objects.prefetch(self, address: Address) {
  @space.words.prefetch(address)
  @space.words.prefetch(address + words_per_cache_line)
}
