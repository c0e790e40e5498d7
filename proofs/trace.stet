// What's true partway through a full trace, and why each step keeps it.

part of objects

// A trace that began at `start`, has marked what the first `rooted` locals hold, and has counted
// the `scanned` fields of each object.
spec data Trace { start: Graph, locals: List<Value>, rooted: Int, scanned: List<List<Value>> }
  where 0 <= rooted <= locals.size and scanned.size == address_count

spec fn Trace.with_scanned(self, address: Address, count: Int) -> Trace {
  require 0 <= count <= @start.fields[address].size

  Trace { ..self, scanned: @scanned.with_item_at(address, @start.fields[address][..count]) }
}

// `current` is the object whose fields are being read, or -1.
spec fn is_tracing(graph: Graph, queue: [u32], trace: Trace, current: Int) -> Bool {
  opaque

  has_same_objects(graph, trace.start)
    and are_marked(graph.headers, trace.locals[..trace.rooted])
    and marks_are_reachable(graph, trace.start, trace.locals)
    and marks_are_counted(graph, trace.scanned)
    and marks_are_queued(graph, queue, trace.scanned, current)
    and scanned_are_holders(graph, trace.scanned)
}

spec fn has_same_objects(graph: Graph, start: Graph) -> Bool {
  graph.is_consistent()
    and start.is_whole()
    and is_closed(start.headers, start.fields)
    and graph.sizes == start.sizes
    and graph.fields == start.fields
    and same_objects(graph.headers, start.headers)
}

spec fn marks_are_reachable(graph: Graph, start: Graph, locals: [Value]) -> Bool {
  opaque

  every a in 0..address_count {
    not graph.headers[a].is_marked or is_reachable(start, locals, a)
  }
}

spec fn marks_are_counted(graph: Graph, scanned: [List<Value>]) -> Bool {
  opaque

  every a in 0..address_count {
    if graph.headers[a].is_marked {
      not graph.headers[a].is_parked
        and graph.headers[a].count == min(references(scanned, a), stuck_count)
    } else {
      references(scanned, a) == 0
    }
  }
}

// A marked object is waiting in the queue, is the current one, or has had all of its fields read.
spec fn marks_are_queued(graph: Graph, queue: [u32], scanned: [List<Value>], current: Int) -> Bool {
  opaque

  scanned.size == address_count and every a in 0..address_count {
    entries = queue.count(entry => entry == a)
    if a == current {
      entries == 0 and graph.headers[a].is_marked
    } else if graph.headers[a].is_marked {
      (entries == 1 and scanned[a].size == 0) or (entries == 0 and scanned[a] == graph.fields[a])
    } else {
      entries == 0 and scanned[a].size == 0
    }
  }
}

spec fn scanned_are_holders(graph: Graph, scanned: [List<Value>]) -> Bool {
  opaque

  scanned.size == address_count and every a in 0..address_count {
    every value in scanned[a] { not value.is_object() or graph.headers[a].is_holder }
  }
}

spec fn reached(header: Parts) -> Parts {
  if header.is_marked {
    header
  } else {
    Parts { ..header, count: 0, is_marked: true, is_parked: false }
  }
}

spec fn queue_after(graph: Graph, queue: [u32], address: Address) -> [u32] {
  if graph.headers[address].is_marked { queue } else { queue + [u32(address)] }
}

spec fn first_trace(start: Graph, locals: [Value]) -> Trace {
  Trace { start, locals, rooted: 0, scanned: for_each_address(List<Value>()) }
}

proof fn begin_trace(graph: Graph, start: Graph, locals: [Value]) {
  require has_same_objects(graph, start), has_no_marks(graph.headers)

  spec trace = first_trace(start, locals)

  claim is_tracing(graph, [], trace, -1)
}

proof fn reach_object(graph: Graph, queue: [u32], trace: Trace, current: Int, address: Address) {
  require is_tracing(graph, queue, trace, current), graph.headers[address].is_valid
  require is_reachable(trace.start, trace.locals, address)

  spec after = graph.with_header(address, reached(graph.headers[address]))

  claim is_tracing(after, queue_after(graph, queue, address), trace, current)
}

proof fn reach_local(graph: Graph, queue: [u32], trace: Trace) {
  require is_tracing(graph, queue, trace, -1), trace.rooted < trace.locals.size

  spec local = trace.locals[trace.rooted]
  spec after = graph.with_header(local.address(), reached(graph.headers[local.address()]))
  spec next = Trace { ..trace, rooted: trace.rooted + 1 }

  claim if not local.is_object() { is_tracing(graph, queue, next, -1) }
  claim if is_live(graph.headers, local) {
    is_tracing(after, queue_after(graph, queue, local.address()), next, -1)
  }

  if is_live(graph.headers, local) {
    routes.local_is_reachable(trace.start, trace.locals, trace.rooted)
  }
}

proof fn begin_object(graph: Graph, rest: [u32], address: u32, trace: Trace) {
  spec queue = rest + [address]

  require is_tracing(graph, queue, trace, -1)

  claim graph.headers[address].is_valid
    and graph.headers[address].field_count == trace.start.fields[address].size
  claim is_tracing(graph, rest, trace.with_scanned(address, 0), address)
}

proof fn end_object(graph: Graph, queue: [u32], trace: Trace, address: Address) {
  require is_tracing(graph, queue, trace, address),
    trace.scanned[address] == trace.start.fields[address]

  claim is_tracing(graph, queue, trace, -1)
}

// `after` has counted one more of the holder's fields.
proof fn count_field(
  graph: Graph,
  after: Graph,
  queue: [u32],
  trace: Trace,
  holder: Address,
  value: Value,
) {
  require is_tracing(graph, queue, trace, holder)

  spec header = graph.headers[value.address()]

  require if value.is_object() {
    header.is_marked
      and graph.headers[holder].is_holder
      and after == graph.with_header(value.address(), raised(header))
  } else {
    after == graph
  }

  spec scanned = trace.scanned.with_item_at(holder, trace.scanned[holder] + [value])

  claim is_tracing(after, queue, Trace { ..trace, scanned }, holder)

  prove every a in 0..address_count {
    references(scanned, a) == references(trace.scanned, a) + Int(points_at(value, a))
  }

  prove has_same_objects(after, trace.start)
}

proof fn scan_field(graph: Graph, queue: [u32], trace: Trace, holder: Address, index: Int) {
  require 0 <= index < trace.start.fields[holder].size

  spec now = trace.with_scanned(holder, index)
  spec next = trace.with_scanned(holder, index + 1)

  require is_tracing(graph, queue, now, holder)

  spec value = trace.start.fields[holder][index]
  spec address = value.address()
  spec flagged = graph.with_header(holder, Parts { ..graph.headers[holder], is_holder: true })
  spec after = flagged.with_header(address, raised(reached(flagged.headers[address])))

  claim graph.fields == trace.start.fields and graph.headers[holder].is_valid
  claim if value.is_object() {
    graph.headers[address].is_valid
      and is_tracing(after, queue_after(flagged, queue, address), next, holder)
  } else {
    is_tracing(graph, queue, next, holder)
  }

  prove now.scanned[holder] + [value] == trace.start.fields[holder][..index + 1]
  if value.is_object() {
    routes.field_is_reachable(trace.start, trace.locals, holder, index)
    reach_object(flagged, queue, now, holder, address)
    marked = flagged.with_header(address, reached(flagged.headers[address]))
    count_field(marked, after, queue_after(flagged, queue, address), now, holder, value)
  } else {
    count_field(graph, graph, queue, now, holder, value)
  }
}

proof fn trace_has_no_notes(graph: Graph, queue: [u32], trace: Trace) {
  require is_tracing(graph, queue, trace, -1)

  claim graph.has_no_notes()
}

// What a sweep leaves, once the queue is empty.
proof fn end_trace(graph: Graph, swept: Graph, trace: Trace) {
  require is_tracing(graph, [], trace, -1), trace.rooted == trace.locals.size
  require every a in 0..address_count { swept.is_swept_at(graph, a, true) }

  claim swept.is_whole()
    and has_no_marks(swept.headers)
    and is_left_from(swept, trace.start, trace.locals)
  claim every local in trace.locals { not dangles(swept.headers, local) }
  claim is_sound(swept.headers, swept.fields, []) and is_refilling(swept.headers, [], trace.locals)
  claim every a in 0..address_count {
    not swept.headers[a].is_parked
      and if swept.headers[a].is_valid {
        is_reachable(trace.start, trace.locals, a)
          and swept.headers[a].count == min(references(swept.fields, a), stuck_count)
      }
  }

  prove swept.fields == trace.scanned
  prove every a in 0..address_count {
    every value in swept.fields[a] { not dangles(swept.headers, value) }
  } by {
    counts.no_references(trace.scanned, value.address())
  }

  prove every a in 0..address_count {
    if swept.headers[a].is_valid and swept.headers[a].count == 0 { pointers(trace.locals, a) > 0 }
  } by {
    routes.reachable_is_held(swept, trace.start, trace.locals, a)
  }
}
