// Objects, their counts and the table of those at zero. The stack is only lent to this module, so
// nothing here can change a local.

part proofs/objects, proofs/trace

import ./batch
import ./counts {
  dangles, has_no_marks, is_closed, is_counted, is_live, is_sound, may_hold, pointers, points_at,
  references, same_counts, same_objects, table_is_exact,
}
import ./graph { Graph, address_count, for_each_address, nils }
import ./layout { Address, Header, Parts, Value, stuck_count }
import ./routes { has_gained, is_left_from, is_reachable }
import ./space { Space }

const not_an_object = "not an object, or one that was freed while no local reached it"
const words_per_cache_line = 8

// How many objects ahead a trace prefetches.
const lookahead = 16

pub type Objects {
  pub space: Space,

  // The addresses of the parked objects, once each. Every header whose count is zero is here. One
  // whose count has gone up since stays until the next batch, as finding it would take a search.
  table: List<u32> = [],

  // The reference that `set_field` last overwrote, until its header has been told, and then nil.
  // An old object's header is seldom in the cache, so the program goes on while it's fetched.
  // Whatever reads or adds to that count, or looks at the table, has to allow for this first.
  overwritten: Value = Value.nil(),

  // Objects made so far. The low bits stamp each new one.
  pub readonly made: Int = 0,
}

pub spec fn Objects.graph(self) -> Graph { @space.graph }

// What's true between any two calls: no field dangles, each count is exact or stuck once
// `overwritten` is allowed for, an object that isn't a holder adds to no count, and the table has
// every object whose count is zero.
pub spec fn Objects.is_valid(self) -> Bool { are_valid(@graph(), @table, @overwritten) }

spec fn are_valid(graph: Graph, table: [u32], overwritten: Value) -> Bool {
  opaque

  claim if result { is_closed(graph.headers, graph.fields) }

  graph.is_whole()
    and has_no_marks(graph.headers)
    and is_sound(graph.headers, graph.fields, [overwritten])
    and table_is_exact(graph.headers, table)
}

pub fn Objects.new(capacity: Address) -> Objects {
  claim result.is_valid() and result.graph() == Graph.empty()
  claim result.space.capacity == capacity and result.space.budget == capacity
  claim result.space.unreported.size == 0

  proof empty_is_valid()
  Objects { space: Space.new(capacity) }
}

// Makes an object in a block from `space`, with every field nil.
pub inline fn Objects.make_empty(edit self, address: Address, tag: u8, field_count: Size) -> Value {
  proved require @is_valid() and @space.is_unclaimed(address, field_count + 1)
  proved require @space.unreported.size == 0
  claim @is_valid() and has_gained(@graph(), (old self).graph(), result, nils(field_count))
  claim result.tag() == tag

  object = @add_header(address, tag, field_count)
  proof counts.add_nils(@graph().headers, @graph().fields, @overwritten, address, field_count)
  @space.fill_with_nil(address, field_count)
  object
}

// Makes an object in a block from `space`, with these fields.
pub inline fn Objects.make_packed(edit self, address: Address, tag: u8, fields: [Value]) -> Value {
  proved require @is_valid() and @space.is_unclaimed(address, fields.size + 1)
  proved require @space.unreported.size == 0
  claim @is_valid() and has_gained(@graph(), (old self).graph(), result, fields)
  claim result.tag() == tag

  object = @add_header(address, tag, fields.size)
  spec empty = @graph()
  prove empty.with_fields(address, fields[..0]) == empty
  for index, value in fields {
    invariant is_recounted(@graph(), empty.with_fields(address, fields[..index]))
    invariant is_sound(@graph().headers, @graph().fields, [@overwritten])
    invariant table_is_exact(@graph().headers, @table)

    @retain(value, address, proof_only(@graph().fields))
    proof counts.add_field(@graph().headers, @graph().fields, @overwritten, address, value)
    @space.add_field(address, index, value)
    prove fields[..index] + [value] == fields[..index + 1]
  }

  object
}

inline fn Objects.add_header(edit self, address: Address, tag: u8, field_count: Size) -> Value {
  spec before = (old self).graph()
  proved require @is_valid() and @space.is_unclaimed(address, field_count + 1)
  proved require @space.unreported.size == 0
  claim result.tag() == tag and result.is_object() and result.address() == address
  claim before.sizes[address] == 0
  claim @graph() == before.with_object(address, Parts.new(result.name(), field_count))
  claim is_sound(@graph().headers, @graph().fields, [@overwritten])
    and table_is_exact(@graph().headers, @table)

  stamp = u16.wrap(@made)
  @made += 1
  @space.add_object(address, field_count + 1, Header.new(tag, field_count, stamp))
  spec added = Parts.new(layout.name_of(tag, stamp), field_count)
  proof counts.add_header(before.headers, before.fields, [@overwritten], address, added)
  proof table_gains(before.headers, @table, u32(address), added)
  @table.push(u32(address))
  Value.reference(address, tag, stamp)
}

pub fn Objects.has(self, value: Value) -> Bool {
  proved require @graph().has_no_notes()
  claim result == is_live(@graph().headers, value)

  value.is_object()
    and value.address() < @space.words.size
    and @space.header(value.address()).matches(value)
}

// For a reference that comes from the package's user. One that's read from a field was checked when
// it was stored, and has been counted since.
pub inline fn Objects.checked_header(self, object: Value) -> Header {
  proved require @graph().has_no_notes()
  claim is_live(@graph().headers, object) and result.parts() == @graph().headers[object.address()]

  if not @has(object) { panic(not_an_object) }
  @space.header(object.address())
}

pub fn Objects.checked_address(self, object: Value) -> Address {
  proved require @graph().has_no_notes()
  claim is_live(@graph().headers, object) and result == object.address()

  if not @has(object) { panic(not_an_object) }
  object.address()
}

// The number of fields that point at the object, or none if its count is stuck.
pub fn Objects.count(self, object: Value) -> Size? {
  proved require @is_valid()
  claim if result is some(count) { count == references(@graph().fields, object.address()) }
  claim (result is none) == (@graph().headers[object.address()].count == stuck_count)

  header = @checked_header(object)
  proof if @overwritten.is_object() { layout.one_reference_for_each_object(object, @overwritten) }
  prove counts.counts_are_exact(@graph().headers, @graph().fields, [@overwritten])
  if header.is_stuck() { none } else { header.count() - Int(object == @overwritten) }
}

pub inline fn Objects.field(self, object: Value, index: Size) -> Value {
  proved require @is_valid()
  claim is_live(@graph().headers, object)
  claim @graph().fields[object.address()].get(index) == result

  @check_field(object, index)
  @space.field(object.address(), index)
}

pub inline fn Objects.set_field(edit self, object: Value, index: Size, value: Value) {
  spec start = (old self).graph()
  spec holder = object.address()
  proved require @is_valid()
  claim @is_valid() and same_objects(@graph().headers, start.headers)
  claim index < start.fields[holder].size
    and @graph().fields
      == start.fields.with_item_at(holder, start.fields[holder].with_item_at(index, value))

  before = @field(object, index)
  if before.is_object() {
    @finish_release()
    proof counts.take_field(@graph().headers, start.fields, @overwritten, holder, index, before)
    @overwritten = before
    @prefetch(before.address())
  }

  // From here on, the field is counted as if it were nil.
  spec counted =
    start.fields.with_item_at(holder, start.fields[holder].with_item_at(index, Value.nil()))
  proof if not before.is_object() {
    counts.take_field(start.headers, start.fields, @overwritten, holder, index, @overwritten)
  }

  @retain(value, object.address(), proof_only(counted))
  proof counts.put_field(@graph().headers, counted, @overwritten, holder, index, value)
  prove counted[holder].with_item_at(index, value)
    == start.fields[holder].with_item_at(index, value)
  prove counted.with_item_at(holder, counted[holder].with_item_at(index, value))
    == start.fields.with_item_at(holder, start.fields[holder].with_item_at(index, value))
  @space.set_field(object.address(), index, value)
}

inline fn Objects.make_holder(edit self, address: Address) {
  @space.set_header(address, @space.header(address).as_holder())
}

inline fn Objects.check_field(self, object: Value, index: Size) {
  proved require @graph().is_whole()
  claim is_live(@graph().headers, object) and index < @graph().fields[object.address()].size

  // If the field is inside the heap then so is the header, which saves a test.
  if object.address() + 1 + index < @space.words.size and object.is_object() {
    header = @space.header(object.address())
    if header.matches(object) and index < header.field_count() { return }
  }

  panic(if @has(object) { "the object has no field with that index" } else { not_an_object })
}

// Counts a field of the holder that's about to have the value. `counted` is all the fields that the
// counts stand for now.
inline fn Objects.retain(
  edit self,
  value: Value,
  holder: Address,
  counted: ProofOnly<List<List<Value>>>,
) {
  proved require @graph().has_no_notes() and @graph().headers[holder].is_valid
  proved require is_sound(@graph().headers, counted, [@overwritten])
    and table_is_exact(@graph().headers, @table)
  claim is_sound(@graph().headers, counted, [@overwritten, value])
    and table_is_exact(@graph().headers, @table)
  claim is_recounted(@graph(), (old self).graph()) and may_hold(@graph().headers, holder, value)

  if value.is_object() {
    header = @checked_header(value)
    if not header.is_stuck() {
      @add_reference(value, header, counted)
      proof flagging_is_sound(@graph(), counted, [@overwritten, value], @table, holder)
      @make_holder(holder)
    }
  }
}

// For an object whose count isn't stuck.
inline fn Objects.add_reference(
  edit self,
  object: Value,
  header: Header,
  counted: ProofOnly<List<List<Value>>>,
) {
  proved require is_live(@graph().headers, object)
    and header.parts() == @graph().headers[object.address()]
  proved require is_sound(@graph().headers, counted, [@overwritten])
    and table_is_exact(@graph().headers, @table)
  claim is_sound(@graph().headers, counted, [@overwritten, object])
    and table_is_exact(@graph().headers, @table)
  claim is_recounted(@graph(), (old self).graph())

  if object != @overwritten {
    proof raising_is_sound(@graph(), counted, @table, @overwritten, object)
    @space.set_header(object.address(), header.incremented())
    return
  }

  // The count goes down first, so that storing what was already there can't make it stick.
  proof release_is_sound(@graph(), counted, @overwritten)
  @release_overwritten()
  proof raising_is_sound(@graph(), counted, @table, @overwritten, object)
  @space.set_header(object.address(), @space.header(object.address()).incremented())
}

// Stops counting the field that was last overwritten, which may park one more object.
pub inline fn Objects.finish_release(edit self) {
  proved require @is_valid()
  claim @is_valid() and is_recounted(@graph(), (old self).graph()) and @overwritten == Value.nil()

  proof release_is_sound(@graph(), @graph().fields, @overwritten)
  @release_overwritten()
}

// The same, for partway through a change.
inline fn Objects.release_overwritten(edit self) {
  proved require not dangles(@graph().headers, @overwritten)
    and table_is_exact(@graph().headers, @table)
  claim @graph() == released((old self).graph(), old @overwritten) and @overwritten == Value.nil()
  claim table_is_exact(@graph().headers, @table)

  value = replace(edit @overwritten, Value.nil())
  if not value.is_object() { return }
  header = @space.header(value.address())
  if not header.is_stuck() { @set_header_and_park(value.address(), header.decremented()) }
}

// Stores an object's header, and parks the object if its count is zero.
inline fn Objects.set_header_and_park(edit self, address: Address, header: Header) {
  if header.needs_parking() {
    @space.set_header(address, header.parked())
    @table.push(u32(address))
  } else {
    @space.set_header(address, header)
  }
}

pub fn Objects.parked_count(self) -> Size { @table.size }

// Every object that's left is held by a local or a field, or has a count that's stuck.
pub spec fn Objects.frees_all_at_zero(self, locals: [Value]) -> Bool {
  every a in 0..address_count {
    header = @graph().headers[a]
    not header.is_valid
      or header.count == stuck_count
      or references(@graph().fields, a) > 0
      or pointers(locals, a) > 0
  }
}

// Every object that's left could be reached, and its count is stuck only if seven fields have it.
pub spec fn Objects.is_traced_from(self, before: Graph, locals: [Value]) -> Bool {
  every a in 0..address_count {
    if @graph().headers[a].is_valid {
      is_reachable(before, locals, a)
        and @graph().headers[a].count == min(references(@graph().fields, a), stuck_count)
    }
  }
}

// Frees the parked objects that neither a field nor a local holds, and returns how many went.
pub fn Objects.clear_table(edit self, locals: [Value]) -> Int {
  proved require @is_valid()
  claim @is_valid() and is_left_from(@graph(), (old self).graph(), locals)
  claim @frees_all_at_zero(locals)

  @finish_release()
  spec unmarked = @graph()
  for at, local in locals {
    invariant @graph().sizes == unmarked.sizes and @graph().fields == unmarked.fields
    invariant same_counts(@graph().headers, unmarked.headers)
      and table_is_exact(@graph().headers, @table)
    invariant are_marked(@graph().headers, locals[..at])
      and marks_are_held(@graph().headers, locals)

    if local.is_object() {
      @space.set_header(local.address(), @checked_header(local).marked())
    }
  }

  spec marked = @graph()
  proof counts.recount(unmarked.headers, marked.headers, marked.fields, [@overwritten], [])
  freed = batch.free_dead(edit @space, @table)
  @table.clear()
  prove is_left_from(@graph(), (old self).graph(), locals)
  prove is_refilling(@graph().headers, [], locals)
  prove every a in 0..address_count {
    not @graph().headers[a].is_valid or @graph().headers[a].count != 0 or pointers(locals, a) > 0
  }

  @refill_table(locals)
  freed
}

// Frees every object that the locals can't reach, counts the references to the rest afresh, and
// returns how many went.
pub fn Objects.full_trace(edit self, locals: [Value]) -> Int {
  spec start = (old self).graph()
  proved require @is_valid()
  claim @is_valid() and is_left_from(@graph(), start, locals) and @is_traced_from(start, locals)

  @finish_release()

  // The table is rebuilt at the end. Till then it holds the objects whose fields are still to be
  // read.
  @table.clear()
  spec var trace = first_trace(start, locals)
  proof begin_trace(@graph(), start, locals)
  for at, local in locals {
    invariant trace.start == start and trace.locals == locals and trace.rooted == at

    // Each marked object is reachable, has a count of zero, and is in the queue.
    invariant is_tracing(@graph(), @table, trace, -1)

    proof trace_has_no_notes(@graph(), @table, trace)
    proof reach_local(@graph(), @table, trace)
    spec trace = Trace { ..trace, rooted: at + 1 }
    if not local.is_object() { continue }
    @space.set_header(local.address(), @reach(local.address(), @checked_header(local)))
  }

  while @table.pop() is some(address) {
    invariant trace.start == start and trace.locals == locals and trace.rooted == locals.size

    // Each marked object is queued or has been scanned, and only the scanned fields are counted.
    invariant is_tracing(@graph(), @table, trace, -1)

    proof begin_object(@graph(), @table, address, trace)
    if @table.get(@table.size - lookahead) is some(later) { @prefetch(later) }
    @trace_fields(address, proof_only(trace))
    spec trace = trace.with_scanned(address, start.fields[address].size)
  }

  spec marked = @graph()
  freed = @space.sweep(frees_unmarked: true)
  proof end_trace(marked, @graph(), trace)
  @refill_table(locals)
  freed
}

// Counts each of an object's fields, and queues the objects that they're the first to reach.
inline fn Objects.trace_fields(edit self, address: Address, trace: ProofOnly<Trace>) {
  spec size = trace.start.fields[address].size
  proved require @graph().headers[address].is_valid
    and @graph().headers[address].field_count == size
  proved require is_tracing(@graph(), @table, trace.with_scanned(address, 0), address)
  claim is_tracing(@graph(), @table, trace.with_scanned(address, size), -1)

  field_count = @space.header(address).field_count()
  for index in 0..field_count {
    invariant is_tracing(@graph(), @table, trace.with_scanned(address, index), address)

    proof scan_field(@graph(), @table, trace, address, index)
    if index + lookahead < field_count {
      @prefetch_object(@space.field(address, index + lookahead))
    }

    value = @space.field(address, index)
    if not value.is_object() { continue }

    // This field may have been stored while the count was stuck.
    @make_holder(address)
    header = @reach(value.address(), @space.header(value.address()))
    @space.set_header(value.address(), header.incremented())
  }

  proof end_object(@graph(), @table, trace.with_scanned(address, size), address)
}

// Returns the header that an object has once the trace has come to it, and queues it the first
// time.
inline fn Objects.reach(edit self, address: Address, header: Header) -> Header {
  if header.is_marked() { return header }
  @table.push(u32(address))
  header.reached()
}

// Unmarks the objects that locals hold, and parks those with no count. Nothing tells the heap when
// such a local goes, so they have to be looked at in every batch.
fn Objects.refill_table(edit self, locals: [Value]) {
  spec before = (old self).graph()
  proved require before.is_whole() and is_sound(before.headers, before.fields, [])
  proved require is_refilling(before.headers, @table, locals) and @overwritten == Value.nil()
  proved require every local in locals { not dangles(before.headers, local) }
  claim @is_valid()
    and same_counts(@graph().headers, before.headers)
    and @graph().fields == before.fields

  for at, local in locals {
    invariant @graph().sizes == before.sizes and @graph().fields == before.fields
    invariant same_counts(@graph().headers, before.headers)
    invariant is_refilling(@graph().headers, @table, locals[at..])

    proof refill_one(@graph().headers, @table, locals, at)
    if not local.is_object() { continue }
    @set_header_and_park(local.address(), @space.header(local.address()).unmarked())
  }

  proof counts.recount(before.headers, @graph().headers, before.fields, [], [@overwritten])
  prove table_is_exact(@graph().headers, @table) and has_no_marks(@graph().headers)
}

inline fn Objects.prefetch_object(self, value: Value) {
  if value.is_object() { @space.words.prefetch(value.address()) }
}

// Starts to fetch an object's header and its first fields.
inline fn Objects.prefetch(self, address: Address) {
  @space.words.prefetch(address)
  @space.words.prefetch(address + words_per_cache_line)
}
