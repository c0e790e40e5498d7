// Makes objects, and runs a batch first when one is due.
//
// `push_new` makes an empty object, and `pack` a packed one. Either usually takes a block that the
// last batch freed, and only that case is inlined into the caller. Its slow path makes the whole
// object in a call, and not just the block, so that the quick one has no tests to repeat after it.

part of deferred

// What the four functions that make an object all claim. `made` is none if it was refused.
spec fn Heap.has_tried_to_make(self, before: Heap, made: Value?, tag: u8, fields: [Value]) -> Bool {
  @keeps(before)
    and @forgets_freed(before, made else Value.nil())
    and if made is some(object) {
      @has_made(before, object, fields)
        and object.tag() == tag
        and @weak.get(object.address()) is none
    }
}

// Makes an object whose fields are all nil.
inline fn Heap.make_empty(edit self, tag: u8, field_count: Size) -> Value fails OutOfMemory {
  claim @has_tried_to_make(old self, if succeeds { result } else { none }, tag, nils(field_count))

  if @can_reuse(field_count + 1) {
    address = @objects.space.reuse(field_count + 1)
    return @objects.make_empty(address, tag, field_count)
  }

  @make_empty_slowly(tag, field_count)
}

fn Heap.make_empty_slowly(edit self, tag: u8, field_count: Size) -> Value fails OutOfMemory {
  claim @has_tried_to_make(old self, if succeeds { result } else { none }, tag, nils(field_count))

  address = @allocate(field_count + 1)
  @objects.make_empty(address, tag, field_count)
}

// Makes an object whose fields are the locals from `first_slot` up.
inline fn Heap.make_packed(edit self, tag: u8, first_slot: Size) -> Value fails OutOfMemory {
  proved require first_slot <= @locals.size
  spec fields = (old @locals).values()[first_slot..]
  claim @has_tried_to_make(old self, if succeeds { result } else { none }, tag, fields)

  size = @locals.size - first_slot + 1
  if @can_reuse(size) {
    address = @objects.space.reuse(size)
    return @objects.make_packed(address, tag, @locals.values()[first_slot..])
  }

  @make_packed_slowly(tag, first_slot)
}

fn Heap.make_packed_slowly(edit self, tag: u8, first_slot: Size) -> Value fails OutOfMemory {
  proved require first_slot <= @locals.size
  spec fields = (old @locals).values()[first_slot..]
  claim @has_tried_to_make(old self, if succeeds { result } else { none }, tag, fields)

  address = @allocate(@locals.size - first_slot + 1)
  @objects.make_packed(address, tag, @locals.values()[first_slot..])
}

// Whether no batch is due, and there's a freed block of just this size. This leaves room in the
// table for an object that `finish_release` has yet to park.
inline fn Heap.can_reuse(self, size: Int) -> Bool {
  @objects.parked_count() + 1 < @table_limit and @objects.space.can_reuse(size)
}

// Finds a block for a new object. Only this and `make_room_to_watch` free objects unasked.
inline fn Heap.allocate(edit self, size: Int) -> Address fails OutOfMemory {
  claim @is_left_from(old self) and @keeps(old self)
  claim @forgets_freed(old self, Value.nil())
  claim if succeeds { @objects.space.is_unclaimed(result, size) }

  @objects.finish_release()
  proof tracking.recounting_keeps_tracked(
    @weak,
    @watches,
    @objects.space.tracked,
    (old self).graph().headers,
    @graph().headers,
  )
  if @objects.parked_count() >= @table_limit { @clear_table() }
  if @objects.space.can_afford(size) and @objects.space.allocate(size) is some(address) {
    return address
  }

  @allocate_when_full(size)
}

// Sets when the next batch is due, at the end of a batch or a trace.
fn Heap.schedule_batch(edit self) {
  @table_limit = @objects.parked_count() + max(@options.batch_size, @locals.size)
}
