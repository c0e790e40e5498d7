// What the heap does when a new object is over its budget, or fits no gap.

part of deferred

// Tries the cheapest remedy first: a batch, then a full trace, and then a larger heap.
fn Heap.allocate_when_full(edit self, size: Int) -> Address fails OutOfMemory {
  claim @is_left_from(old self) and @forgets_freed(old self, Value.nil())
  claim if succeeds { @objects.space.is_unclaimed(result, size) }

  if size > @options.max_words { fail @out_of_memory(size) }

  // Each of these calls scans the stack, so a small heap under a deep stack would be slow.
  @raise_budget(@locals.size)

  if @recover_words(size) == :too_little {
    @collect()
    @grow_after_trace(size)
  }

  @objects.space.allocate(size) else fail @out_of_memory(size)
}

// Clears the table, and returns whether that left enough of the budget, and enough words in gaps
// that the object fits, to do without a full trace.
fn Heap.recover_words(edit self, size: Size) -> Recovery {
  claim Heap.clear_table returned _
  claim result == :enough
    or recovered_too_little(@objects, @locals.values(), size, @options.max_words)
  claim @is_left_from(old self) and @forgets_freed(old self, Value.nil())

  @clear_table()
  proof room_is_unused(@objects.space, size)
  edit space = @objects.space

  // A limit that can't grow settles for the one object, since the heap would otherwise trace over
  // and over for as long as it was mostly live.
  quarter = max(size, space.budget / 4)
  wanted_budget = if space.budget < @options.max_words { quarter } else { size }
  wanted_room = if space.capacity < @options.max_words { quarter } else { size }
  if not space.can_afford(wanted_budget) or space.capacity - space.used < wanted_room {
    return :too_little
  }

  // There are enough free words, but they may be in pieces that are too small.
  if @merger.gather(edit space, size, wanted_room) { :enough } else { :too_little }
}

// Half of the budget has to be free, and in gaps that the object fits, or the next trace would come
// too soon to pay for itself. Short gaps only add capacity, so dead cycles get no more.
fn Heap.grow_after_trace(edit self, size: Size) {
  (capacity, budget) = (@objects.space.capacity, @objects.space.budget)
  (wanted, step) = (max(size, budget / 2), max(size, budget))
  if not @objects.space.has_room(size, wanted) { @grow_to(capacity + step) }
  if not @objects.space.can_afford(wanted) { @raise_budget(2 * step) }
}

fn Heap.grow_to(edit self, words: Size) {
  capacity = min(words, @options.max_words)
  if capacity > @objects.space.capacity { @objects.space.grow_to(capacity) }
}

fn Heap.raise_budget(edit self, words: Size) {
  budget = min(words, @options.max_words)
  if budget > @objects.space.budget { @objects.space.raise_budget(budget) }
}

fn Heap.out_of_memory(self, needed_words: Int) -> OutOfMemory {
  OutOfMemory { needed_words, used_words: @objects.space.used, max_words: @options.max_words }
}
