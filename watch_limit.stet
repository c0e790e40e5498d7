// What the heap does when a new watch would go over `max_watched`.

part of deferred

// Tries the cheaper remedy first: a batch, and then a full trace.
fn Heap.make_room_to_watch(edit self, object: Value, limit: Size) fails TooManyWatches {
  spec roots = (old @locals).values() + [object]
  proved require @options.max_watched == limit and is_live(@graph().headers, object)
  claim @locals.values() == (old @locals).values()
    and @objects.space.budget >= old @objects.space.budget
  claim is_left_from(@graph(), (old self).graph(), roots) and @forgets_freed(old self, Value.nil())
  claim succeeds == (@watches.watched_count() < limit)
  claim if fails TooManyWatches(refusal) {
    refusal.max_watched == limit and @watches_only_reachable(old self, roots)
  }

  if limit == 0 { fail TooManyWatches { max_watched: limit } }

  // The caller may have just dropped the object, so a local holds it meanwhile.
  @push(object)
  if @recover_places(limit) == :too_little {
    proof routes.reachable_were_reachable(@graph(), (old self).graph(), roots)
    @collect()
  }

  @pop()

  if @watches.watched_count() >= limit { fail TooManyWatches { max_watched: limit } }
}

// Clears the table, and returns whether that left enough places free to do without a full trace.
fn Heap.recover_places(edit self, limit: Size) -> Recovery {
  proved require @options.max_watched == limit and limit > 0
  claim Heap.clear_table returned _
  claim if result == :enough {
    @watches.watched_count() < limit
  } else {
    4 * (limit - @watches.watched_count()) < limit
  }

  claim @objects.frees_all_at_zero(@locals.values())
  claim @is_left_from(old self) and @forgets_freed(old self, Value.nil())

  @clear_table()
  free_places = limit - @watches.watched_count()
  if 4 * free_places >= limit { return :enough }
  if free_places < 1 { return :too_little }

  // Only a trace can tell whether the other places are held by dead objects. In case they aren't,
  // it waits until batches like this one have taken a few times as long as it will.
  @watch_points.score_batch(@locals.size, free_places)
  if @watch_points.is_trace_due(@locals.size, @objects.space.used) { :too_little } else { :enough }
}

// What batches that left under a quarter of the places free have scored since the last trace.
type WatchPoints { total: Int = 0 }

// A batch scores a point for each local, and this many for each free place, since that's about how
// long the two take.
const points_per_place = 16

// A full trace is due at this many points for each local and each word that it would visit.
const points_per_traced_word = 4

fn WatchPoints.score_batch(edit self, local_count: Size, free_places: Size) {
  @total += local_count + points_per_place * free_places
}

fn WatchPoints.is_trace_due(self, local_count: Size, used_words: Int) -> Bool {
  @total >= points_per_traced_word * (local_count + used_words)
}

// Any full trace clears the points, whatever it ran for.
fn WatchPoints.record_trace(edit self) { @total = 0 }
