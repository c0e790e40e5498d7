// A reference-counted heap for an interpreter, which only counts the references in objects' fields.
//
// The interpreter keeps its locals and temporaries on the heap's stack, where moving them costs no
// counting. A count of zero then doesn't mean that an object is dead, so the object is parked in a
// table. A batch scans the stack once, and frees all the parked objects that it didn't see there.
// Counts have three bits and stick at seven, and a full trace repairs them and frees dead cycles.
//
// This file has the public calls and their claims. Its parts make objects, and find room for an
// object or a watch when there's none.

pub module

part making, full_heap, watch_limit

import ./counts { is_live, references }
import ./graph { Graph, nils }
import ./layout { Address, stuck_count }
import ./merger { Merger }
import ./objects { Objects }
import ./routes { is_left_from, is_reachable, keeps_reachable }
import ./space { Space, room_is_unused }
import ./stack { Stack }
import ./tracking { are_tracked, watches_follow, watches_follow_and_gain, weak_follows }
import ./watches { Watches }
import ./weak { WeakTable }

pub type Value = layout.Value
pub type Int63 = layout.Int63

// An amount of memory, in words of 8 bytes. An object takes one, and one more for each field.
pub type Words = Int where 0 <= it <= layout.max_capacity

pub type BatchSize = Size where it >= 1

pub data Options {
  // The heap starts with the smaller of these two, and grows when a full trace leaves too little
  // room. The stack, the table and the index of free blocks are kept outside it, and so are the
  // watches, the notices and the index of weak references.
  initial_words: Words = 1 << 16,
  max_words: Words = layout.max_capacity,

  // How many objects are parked between one batch and the next. If the last batch saw more locals
  // than this, it's that many instead, so that a deep stack isn't scanned too often.
  batch_size: BatchSize = 1024,

  // The most objects that may be watched at once, or none for no limit. Notices that wait and weak
  // references don't count.
  max_watched: Size? = none,
}

pub data Stats {
  objects: Int,  // This includes the dead ones that haven't been freed yet.
  used_words: Int,
  capacity_words: Int,
  batches: Int,
  freed_by_batches: Int,
  traces: Int,
  freed_by_traces: Int,
  merges: Int,   // Walks over the whole heap, just to put its free words together.
  watched: Int,  // Objects that have a watch.
  notices: Int,  // Numbers that are waiting for `take_notice`.
}

// There's no stretch of `needed_words` that's free. Objects never move, so that can happen while
// the free words add up to more.
pub data OutOfMemory { needed_words: Int, used_words: Int, max_words: Int }

OutOfMemory is Shown {
  fn text(self) -> Text {
    "no room for an object of {@needed_words} words: {@used_words} are in use, "
      + "and max_words is {@max_words}"
  }
}

// As many objects as the limit allows are watched, and all of them can be reached.
pub data TooManyWatches { max_watched: Int }

TooManyWatches is Shown {
  fn text(self) -> Text { "no room for another watch: max_watched is {@max_watched}" }
}

// How much room a batch made, for an object or for a watch. A full trace follows if it's too
// little.
type Recovery = enough | too_little

pub type Heap {
  options: Options,
  objects: Objects,
  locals: Stack = Stack.new(),
  weak: WeakTable = WeakTable.new(),
  watches: Watches = Watches.new(),

  // How many objects have to be parked for the next allocation to run a batch.
  table_limit: Int,

  // What finding room has cost lately, for objects and for watches.
  merger: Merger = Merger.new(),
  watch_points: WatchPoints = WatchPoints {},

  batches: Int = 0,
  freed_by_batches: Int = 0,
  traces: Int = 0,
  freed_by_traces: Int = 0,
}
  // No field points at a freed object, and every count that isn't stuck is exact.
  claim @objects.is_valid()

  // The heap is never larger than it was allowed to be, and its budget never goes down.
  claim @objects.space.capacity <= @options.max_words
  claim every pub method { @objects.space.budget >= old @objects.space.budget }
  claim every pub method { @options == old @options }

  // No more objects are watched than the limit allows.
  claim if @options.max_watched is some(limit) { @watches.watched_count() <= limit }

  // An object that a local can reach is never freed, and keeps its fields. `set_field` frees
  // nothing, and has its own claims.
  claim every pub method except [set_field] {
    keeps_reachable(@graph(), (old self).graph(), (old @locals).values())
  }

  // Apart from `collect`, only making an object or a watch can start a full trace.
  claim every pub method except [collect, push_new, pack, make_weak, watch] {
    Objects.full_trace never called
  }

  // No weak reference gives a freed object, and no freed object's watch has yet to give its notice.
  claim are_tracked(@weak, @watches, @objects.space.tracked, @graph().headers)
  claim @objects.space.unreported.size == 0

  // The calls that are left out of these two have their own claims.
  claim every pub method except [push_new, pack, make_weak, clear_table, collect, watch] {
    identical(@weak, old @weak)
  }

  claim every pub method except [
    push_new,
    pack,
    make_weak,
    clear_table,
    collect,
    watch,
    unwatch,
    take_notice,
  ] { identical(@watches, old @watches) }

spec fn Heap.graph(self) -> Graph { @objects.graph() }

spec fn Heap.fields_of(self, object: Value) -> [Value] { @graph().fields[object.address()] }

// The new object has these fields, and took the place of none that was reachable.
spec fn Heap.has_made(self, before: Heap, object: Value, fields: [Value]) -> Bool {
  is_live(@graph().headers, object)
    and @fields_of(object) == fields
    and not is_reachable(before.graph(), before.locals.values(), object.address())
}

// The stack is as it was, and the budget is no less.
spec fn Heap.keeps_stack_and_budget(self, before: Heap) -> Bool {
  identical(@locals, before.locals) and @objects.space.budget >= before.objects.space.budget
}

// Objects may have been freed, but none that a local holds, and the stack is as it was.
spec fn Heap.is_left_from(self, before: Heap) -> Bool {
  @keeps_stack_and_budget(before) and is_left_from(@graph(), before.graph(), @locals.values())
}

// Nothing that a local could reach has gone or changed, and nor has the stack.
spec fn Heap.keeps(self, before: Heap) -> Bool {
  @keeps_stack_and_budget(before) and keeps_reachable(@graph(), before.graph(), @locals.values())
}

// Weak references to the objects that a call freed give nil, their watches have become notices, and
// no others have changed. `made` is the call's new object, or nil.
spec fn Heap.forgets_freed(self, before: Heap, made: Value) -> Bool {
  weak_follows(@weak, before.weak, @graph().headers, made)
    and watches_follow(@watches, before.watches, @graph().headers, made)
}

// No object, count or local has changed, and nor has any other object's watch.
spec fn Heap.differs_in_watch(self, before: Heap, object: Value) -> Bool {
  @graph() == before.graph()
    and identical(@locals, before.locals)
    and @watches.queue() == before.watches.queue()
    and every a: Address {
      a == object.address() or @watches.number_at(a) == before.watches.number_at(a)
    }
}

// A watch on the object would fit under the limit, or would replace its old one.
spec fn Heap.has_room_to_watch(self, object: Value) -> Bool {
  limit = @options.max_watched else return true
  @watches.watched_count() < limit or @watches.number_at(object.address()) is not none
}

// Each object that's watched now was watched before, and these roots could reach it.
spec fn Heap.watches_only_reachable(self, before: Heap, roots: [Value]) -> Bool {
  every a: Address {
    if @watches.number_at(a) is some(number) {
      before.watches.number_at(a) == number and is_reachable(before.graph(), roots, a)
    }
  }
}

// The table has been cleared, and the object still fits no gap, or doesn't fit the budget. Or the
// gaps that it fits, or what's left of the budget, are under a quarter of the budget and can grow.
spec fn recovered_too_little(objects: Objects, locals: [Value], size: Int, max_words: Int) -> Bool {
  (capacity, budget) = (objects.space.capacity, objects.space.budget)
  room = objects.graph().room_for(size, capacity)
  unspent = budget - objects.graph().sizes.sum()
  objects.frees_all_at_zero(locals)
    and (min(room, unspent) < size
      or (capacity < max_words and room < budget / 4)
      or (budget < max_words and unspent < budget / 4))
}

pub fn Heap.new(options: Options = Options {}) -> Heap {
  claim result.options == options and result.graph() == Graph.empty() and result.stack_size() == 0
  claim result.objects.space.budget == min(options.initial_words, options.max_words)
  claim result.watches.queue().size == 0

  objects = Objects.new(min(options.initial_words, options.max_words))
  Heap { options, objects, table_limit: options.batch_size }
}

// The number of locals. Slot 0 is at the bottom of the stack.
pub inline fn Heap.stack_size(self) -> Size { @locals.size }

pub inline fn Heap.push(edit self, value: Value) {
  claim @locals.values() == (old @locals).values() + [value] and only_locals_differ(self, old self)

  @locals.push(value)
}

pub inline fn Heap.pop(edit self) -> ignorable Value {
  require @stack_size() > 0
  claim (old @locals).values() == @locals.values() + [result] and only_locals_differ(self, old self)

  value = @peek()
  @locals.truncate(@locals.size - 1)
  value
}

// Drops every local from slot `size` up, as when a function returns.
pub inline fn Heap.pop_to(edit self, size: Size) {
  require size <= @stack_size()
  claim @locals.values() == (old @locals).values()[..size] and only_locals_differ(self, old self)

  @locals.truncate(size)
}

// The local that's `depth` slots below the top one.
pub inline fn Heap.peek(self, depth: Size = 0) -> Value {
  require depth < @stack_size()

  @locals.values()[@locals.size - 1 - depth]
}

pub inline fn Heap.local(self, slot: Size) -> Value {
  require slot < @stack_size()

  @locals.values()[slot]
}

pub inline fn Heap.set_local(edit self, slot: Size, value: Value) {
  require slot < @stack_size()
  claim @locals.values()
    == (old @locals).values()[..slot] + [value] + (old @locals).values()[slot + 1..]
  claim only_locals_differ(self, old self)

  @locals.set(slot, value)
}

spec fn only_locals_differ(a: Heap, b: Heap) -> Bool {
  identical(a, Heap { ..b, locals: a.locals })
}

// Makes an object whose fields are all nil, pushes it and returns it. The tag is for the caller,
// to tell its kinds of object apart.
pub inline fn Heap.push_new(edit self, tag: u8, field_count: Size) -> ignorable Value
    fails OutOfMemory {
  claim before Objects.full_trace { last Heap.recover_words returned :too_little }
  claim before Objects.full_trace(objects, roots) {
    recovered_too_little(objects, roots, field_count + 1, old @options.max_words)
  }

  claim if succeeds {
    @has_made(old self, result, nils(field_count)) and result.tag() == tag
  }

  claim @locals.values() == (old @locals).values() + if succeeds { [result] } else { [] }
  claim @forgets_freed(old self, if succeeds { result } else { Value.nil() })
  claim if succeeds { @weak.get(result.address()) is none }

  object = @make_empty(tag, field_count)
  @locals.push(object)
  object
}

// Replaces the top `field_count` locals with an object that has them as its fields, in the order in
// which they were pushed, and returns it. If there's no room, they stay on the stack.
pub inline fn Heap.pack(edit self, tag: u8, field_count: Size) -> ignorable Value
    fails OutOfMemory {
  require field_count <= @stack_size()
  claim before Objects.full_trace { last Heap.recover_words returned :too_little }
  claim before Objects.full_trace(objects, roots) {
    recovered_too_little(objects, roots, field_count + 1, old @options.max_words)
  }

  spec locals = (old @locals).values()
  spec kept = locals.size - field_count
  claim if succeeds {
    @has_made(old self, result, locals[kept..]) and result.tag() == tag
  }

  claim @locals.values() == if succeeds { locals[..kept] + [result] } else { locals }
  claim @forgets_freed(old self, if succeeds { result } else { Value.nil() })
  claim if succeeds { @weak.get(result.address()) is none }

  first_slot = @locals.size - field_count
  object = @make_packed(tag, first_slot)
  @locals.replace_from(first_slot, object)
  object
}

// Replaces the top local with a new weak reference to it, and returns that. It's an object with no
// fields. If there's no room, the stack is left as it was. It panics unless the local is a live
// object.
pub fn Heap.make_weak(edit self, tag: u8) -> ignorable Value fails OutOfMemory {
  require @stack_size() > 0
  claim before Objects.full_trace { last Heap.recover_words returned :too_little }
  claim before Objects.full_trace(objects, roots) {
    recovered_too_little(objects, roots, 1, old @options.max_words)
  }

  spec locals = (old @locals).values()
  spec top = locals.size - 1
  claim if succeeds {
    @has_made(old self, result, [])
      and result.tag() == tag
      and @weak.get(result.address()) == locals[top]
  }

  claim @locals.values() == if succeeds { locals[..top] + [result] } else { locals }
  claim @forgets_freed(old self, if succeeds { result } else { Value.nil() })

  target = @peek()
  _ = @objects.checked_address(target)
  weak = @make_empty(tag, 0)
  proof routes.local_is_kept(@graph(), (old self).graph(), locals, top)
  spec unlinked = @weak
  @link(weak, target)
  proof tracking.linking_follows(@weak, unlinked, old @weak, @graph().headers, weak)
  @locals.set(@locals.size - 1, weak)
  weak
}

// Turns a new object into a weak reference.
fn Heap.link(edit self, weak: Value, target: Value) {
  proved require is_live(@graph().headers, weak) and is_live(@graph().headers, target)
  proved require @weak.get(weak.address()) is none
  claim @weak.get(weak.address()) == target and @weak.differs_at(old @weak, weak.address())

  @objects.space.track(target.address())
  @objects.space.track(weak.address())
  @weak.add(weak.address(), target)
}

// Whether the value is a weak reference that hasn't been freed, whatever has become of its target.
pub fn Heap.is_weak(self, value: Value) -> Bool {
  claim result == (is_live(@graph().headers, value) and @weak.get(value.address()) is not none)

  @has(value) and @weak.get(value.address()) is not none
}

// The weak reference's target, or nil if that has been freed. Push it to keep it. This panics if
// it's given anything but a live weak reference.
pub fn Heap.read_weak(self, weak: Value) -> Value {
  claim @has(weak) and @weak.get(weak.address()) == result
  claim result.is_nil() or @has(result)

  @weak.get(@objects.checked_address(weak)) else panic("not a weak reference")
}

// Whether the value refers to an object that hasn't been freed. It can be fooled if that address
// has gone to an object with the same tag, made a multiple of 65,536 objects later.
pub fn Heap.has(self, value: Value) -> Bool {
  claim result == is_live(@graph().headers, value)

  @objects.has(value)
}

// This and the next three panic if they're given anything but a live object as `object`, a freed
// one as `value`, or an index that the object doesn't have.
pub inline fn Heap.field_count(self, object: Value) -> Size {
  claim @has(object) and result == @fields_of(object).size

  @objects.checked_header(object).field_count()
}

pub inline fn Heap.field(self, object: Value, index: Size) -> Value {
  claim @has(object) and @fields_of(object).get(index) == result

  @objects.field(object, index)
}

pub inline fn Heap.set_field(edit self, object: Value, index: Size, value: Value) {
  spec fields = (old self).fields_of(object)
  claim index < fields.size
    and @graph().fields
      == (old self).graph().fields.with_item_at(object.address(), fields.with_item_at(index, value))
  claim counts.same_objects(@graph().headers, (old self).graph().headers)
    and identical(@locals, old @locals)

  @objects.set_field(object, index, value)
}

// The number of fields that point at the object, or none if its count is stuck.
pub fn Heap.count(self, object: Value) -> Size? {
  claim if result is some(count) { count == references(@graph().fields, object.address()) }
  claim (result is none) == (@graph().headers[object.address()].count == stuck_count)

  @objects.count(object)
}

// Has the number join the queue of notices when the object is freed. This replaces any watch that
// the object has. A new watch that would go over `max_watched` frees dead objects first, and fails
// if that leaves no room. It and `unwatch` panic if they're given anything but a live object.
pub fn Heap.watch(edit self, object: Value, number: Int63) fails TooManyWatches {
  claim before Objects.full_trace { last Heap.recover_places returned :too_little }
  claim before Objects.full_trace(objects, roots) { objects.frees_all_at_zero(roots) }

  spec roots = (old @locals).values() + [object]
  claim @has(object)
    and @watches.number_at(object.address()) == if succeeds { some(number) } else { none }
  claim @locals.values() == (old @locals).values()
    and keeps_reachable(@graph(), (old self).graph(), roots)

  // It's refused only if as many watched objects as the limit could be reached.
  claim if fails TooManyWatches(refusal) {
    @options.max_watched == refusal.max_watched
      and @watches.watched_count() == refusal.max_watched
      and @watches_only_reachable(old self, roots)
  }

  claim if (old self).has_room_to_watch(object) {
    succeeds and @differs_in_watch(old self, object) and identical(@weak, old @weak)
  } else if succeeds {
    weak_follows(@weak, old @weak, @graph().headers, Value.nil())
      and watches_follow_and_gain(
        @watches,
        old @watches,
        @graph().headers,
        object.address(),
        number,
      )
  } else {
    @forgets_freed(old self, Value.nil())
  }

  address = @objects.checked_address(object)
  if @options.max_watched is some(limit)
      and @watches.watched_count() >= limit
      and not @watches.has(address) {
    @make_room_to_watch(object, limit)
  }

  @objects.space.track(address)
  @watches.add(address, number)
}

// Cancels the object's watch, and returns whether it had one.
pub fn Heap.unwatch(edit self, object: Value) -> ignorable Bool {
  claim @has(object) and @watches.number_at(object.address()) is none
  claim result == ((old @watches).number_at(object.address()) is not none)
  claim @differs_in_watch(old self, object)

  @watches.cancel(@objects.checked_address(object))
}

// Takes the first number in the queue of notices. Those from one batch or one trace are in the
// order of their watches, newest first.
pub fn Heap.take_notice(edit self) -> Int63? {
  spec queue = (old @watches).queue()
  claim result == queue.first() and @watches.queue() == queue[min(1, queue.size)..]
  claim every a: Address { @watches.number_at(a) == (old @watches).number_at(a) }
  claim @graph() == (old self).graph() and identical(@locals, old @locals)

  @watches.take_notice()
}

pub fn Heap.stats(self) -> Stats {
  claim result.used_words == @graph().sizes.sum()
  claim 0 <= result.used_words <= result.capacity_words <= @options.max_words
  claim if @options.max_watched is some(limit) { result.watched <= limit }

  proof room_is_unused(@objects.space, 1)
  Stats {
    objects: @objects.made - @freed_by_batches - @freed_by_traces,
    used_words: @objects.space.used,
    capacity_words: @objects.space.capacity,
    batches: @batches,
    freed_by_batches: @freed_by_batches,
    traces: @traces,
    freed_by_traces: @freed_by_traces,
    merges: @merger.merges,
    watched: @watches.watched_count(),
    notices: @watches.notice_count(),
  }
}

// Runs a batch now. It frees every object that no local holds and whose count is zero, and then
// those that only they pointed at. Dead cycles and objects with stuck counts are left.
pub fn Heap.clear_table(edit self) {
  claim @objects.frees_all_at_zero(@locals.values())
  claim @is_left_from(old self) and @forgets_freed(old self, Value.nil())

  freed = @objects.clear_table(@locals.values())
  @freed_by_batches += freed
  @merger.record_batch(freed)
  forget_freed(edit @objects.space, edit @weak, edit @watches, proof_only((old self).graph()))
  @batches += 1
  @schedule_batch()
}

// Runs a full trace now. It frees every object that the locals can't reach, and unsticks each count
// that fewer than seven fields are left to account for.
pub fn Heap.collect(edit self) {
  claim @objects.is_traced_from((old self).graph(), @locals.values())
  claim @is_left_from(old self) and @forgets_freed(old self, Value.nil())

  @freed_by_traces += @objects.full_trace(@locals.values())
  forget_freed(edit @objects.space, edit @weak, edit @watches, proof_only((old self).graph()))
  @traces += 1
  @merger.record_trace()
  @watch_points.record_trace()
  @schedule_batch()
}

// Ends a batch or a trace, before any address that it freed can be reused.
fn forget_freed(
  edit space: Space,
  edit weak: WeakTable,
  edit watches: Watches,
  before: ProofOnly<Graph>,
) {
  spec headers = (old space).graph.headers
  proved require are_tracked(weak, watches, space.tracked, before.headers)
  proved require space.graph.is_whole() and space.graph.is_part_of(before)
  claim are_tracked(weak, watches, space.tracked, headers) and space.unreported.size == 0
  claim weak_follows(weak, old weak, headers, Value.nil())
  claim watches_follow(watches, old watches, headers, Value.nil())
  claim watches.watched_count() <= (old watches).watched_count()

  freed = space.report_freed()
  weak.forget_all(freed)
  watches.notify(freed)
}
