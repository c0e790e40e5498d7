// What's true of the objects between calls and partway through a trace, and why each step keeps it.

part of objects

// Only counts, holder bits and parked flags may differ.
spec fn is_recounted(graph: Graph, before: Graph) -> Bool {
  graph.sizes == before.sizes
    and graph.fields == before.fields
    and same_objects(graph.headers, before.headers)
    and every a in 0..address_count { graph.headers[a].is_marked == before.headers[a].is_marked }
}

spec fn parked_if_zero(header: Parts) -> Parts {
  Parts { ..header, is_parked: header.is_parked or header.count == 0 }
}

// The graph once this reference has stopped being counted.
spec fn released(graph: Graph, value: Value) -> Graph {
  header = graph.headers[value.address()]
  if not is_counted(graph.headers, value) { return graph }
  graph.with_header(value.address(), parked_if_zero(Parts { ..header, count: header.count - 1 }))
}

spec fn raised(header: Parts) -> Parts {
  Parts { ..header, count: min(header.count + 1, stuck_count) }
}

proof fn release_is_sound(graph: Graph, fields: [List<Value>], value: Value) {
  require graph.is_consistent(), is_sound(graph.headers, fields, [value])

  claim is_sound(released(graph, value).headers, fields, [Value.nil()])
  claim is_recounted(released(graph, value), graph)

  counts.recount(graph.headers, released(graph, value).headers, fields, [value], [Value.nil()])
}

proof fn raising_is_sound(
  graph: Graph,
  fields: [List<Value>],
  table: [u32],
  other: Value,
  value: Value,
) {
  require graph.is_consistent(),
    is_sound(graph.headers, fields, [other]),
    is_live(graph.headers, value)
  require table_is_exact(graph.headers, table)

  spec after = graph.with_header(value.address(), raised(graph.headers[value.address()]))

  claim is_sound(after.headers, fields, [other, value]) and is_recounted(after, graph)
  claim table_is_exact(after.headers, table)

  counts.recount(graph.headers, after.headers, fields, [other], [other, value])
}

proof fn flagging_is_sound(
  graph: Graph,
  fields: [List<Value>],
  pending: [Value],
  table: [u32],
  holder: Address,
) {
  require graph.is_consistent(),
    is_sound(graph.headers, fields, pending),
    table_is_exact(graph.headers, table)

  spec after = graph.with_header(holder, Parts { ..graph.headers[holder], is_holder: true })

  claim is_sound(after.headers, fields, pending) and is_recounted(after, graph)
  claim table_is_exact(after.headers, table)
}

proof fn empty_is_valid() {
  spec graph = Graph.empty()

  claim are_valid(graph, [], Value.nil())
}

proof fn table_gains(headers: [Parts], table: [u32], address: u32, header: Parts) {
  require address < headers.size, table_is_exact(headers, table)
  require header.is_parked, not headers[address].is_parked

  claim table_is_exact(headers.with_item_at(address, header), table + [address])
}

// Only objects that these locals hold are marked.
spec fn marks_are_held(headers: [Parts], locals: [Value]) -> Bool {
  every a in 0..headers.size { not headers[a].is_marked or pointers(locals, a) > 0 }
}

spec fn are_marked(headers: [Parts], locals: [Value]) -> Bool {
  every local in locals {
    not local.is_object() or (is_live(headers, local) and headers[local.address()].is_marked)
  }
}

// A trace that began at `start`, has marked what the first `rooted` locals hold, and has counted
// the `scanned` fields of each object.
spec data Trace { start: Graph, locals: List<Value>, rooted: Int, scanned: List<List<Value>> }
  where 0 <= rooted <= locals.size and scanned.size == address_count

spec fn Trace.with_scanned(self, address: Address, count: Int) -> Trace {
  require 0 <= count <= @start.fields[address].size

  Trace { ..self, scanned: @scanned.with_item_at(address, @start.fields[address][..count]) }
}

// `current` is the object whose fields are being read, or -1.
spec fn is_tracing(graph: Graph, queue: [u32], trace: Trace, current: Int) -> Bool {
  opaque

  has_same_objects(graph, trace.start)
    and are_marked(graph.headers, trace.locals[..trace.rooted])
    and marks_are_reachable(graph, trace.start, trace.locals)
    and marks_are_counted(graph, trace.scanned)
    and marks_are_queued(graph, queue, trace.scanned, current)
    and scanned_are_holders(graph, trace.scanned)
}

spec fn has_same_objects(graph: Graph, start: Graph) -> Bool {
  graph.is_consistent()
    and start.is_whole()
    and is_closed(start.headers, start.fields)
    and graph.sizes == start.sizes
    and graph.fields == start.fields
    and same_objects(graph.headers, start.headers)
}

spec fn marks_are_reachable(graph: Graph, start: Graph, locals: [Value]) -> Bool {
  opaque

  every a in 0..address_count {
    not graph.headers[a].is_marked or is_reachable(start, locals, a)
  }
}

spec fn marks_are_counted(graph: Graph, scanned: [List<Value>]) -> Bool {
  opaque

  every a in 0..address_count {
    if graph.headers[a].is_marked {
      not graph.headers[a].is_parked
        and graph.headers[a].count == min(references(scanned, a), stuck_count)
    } else {
      references(scanned, a) == 0
    }
  }
}

// A marked object is waiting in the queue, is the current one, or has had all of its fields read.
spec fn marks_are_queued(graph: Graph, queue: [u32], scanned: [List<Value>], current: Int) -> Bool {
  opaque

  scanned.size == address_count and every a in 0..address_count {
    entries = queue.count(entry => entry == a)
    if a == current {
      entries == 0 and graph.headers[a].is_marked
    } else if graph.headers[a].is_marked {
      (entries == 1 and scanned[a].size == 0) or (entries == 0 and scanned[a] == graph.fields[a])
    } else {
      entries == 0 and scanned[a].size == 0
    }
  }
}

spec fn scanned_are_holders(graph: Graph, scanned: [List<Value>]) -> Bool {
  opaque

  scanned.size == address_count and every a in 0..address_count {
    every value in scanned[a] { not value.is_object() or graph.headers[a].is_holder }
  }
}

spec fn reached(header: Parts) -> Parts {
  if header.is_marked {
    header
  } else {
    Parts { ..header, count: 0, is_marked: true, is_parked: false }
  }
}

spec fn queue_after(graph: Graph, queue: [u32], address: Address) -> [u32] {
  if graph.headers[address].is_marked { queue } else { queue + [u32(address)] }
}

spec fn first_trace(start: Graph, locals: [Value]) -> Trace {
  Trace { start, locals, rooted: 0, scanned: for_each_address(List<Value>()) }
}

proof fn begin_trace(graph: Graph, start: Graph, locals: [Value]) {
  require has_same_objects(graph, start), has_no_marks(graph.headers)

  spec trace = first_trace(start, locals)

  claim is_tracing(graph, [], trace, -1)
}

proof fn reach_object(graph: Graph, queue: [u32], trace: Trace, current: Int, address: Address) {
  require is_tracing(graph, queue, trace, current), graph.headers[address].is_valid
  require is_reachable(trace.start, trace.locals, address)

  spec after = graph.with_header(address, reached(graph.headers[address]))

  claim is_tracing(after, queue_after(graph, queue, address), trace, current)
}

proof fn reach_local(graph: Graph, queue: [u32], trace: Trace) {
  require is_tracing(graph, queue, trace, -1), trace.rooted < trace.locals.size

  spec local = trace.locals[trace.rooted]
  spec after = graph.with_header(local.address(), reached(graph.headers[local.address()]))
  spec next = Trace { ..trace, rooted: trace.rooted + 1 }

  claim if not local.is_object() { is_tracing(graph, queue, next, -1) }
  claim if is_live(graph.headers, local) {
    is_tracing(after, queue_after(graph, queue, local.address()), next, -1)
  }

  if is_live(graph.headers, local) {
    routes.local_is_reachable(trace.start, trace.locals, trace.rooted)
  }
}

proof fn begin_object(graph: Graph, rest: [u32], address: u32, trace: Trace) {
  spec queue = rest + [address]

  require is_tracing(graph, queue, trace, -1)

  claim graph.headers[address].is_valid
    and graph.headers[address].field_count == trace.start.fields[address].size
  claim is_tracing(graph, rest, trace.with_scanned(address, 0), address)
}

proof fn end_object(graph: Graph, queue: [u32], trace: Trace, address: Address) {
  require is_tracing(graph, queue, trace, address),
    trace.scanned[address] == trace.start.fields[address]

  claim is_tracing(graph, queue, trace, -1)
}

// `after` has counted one more of the holder's fields.
proof fn count_field(
  graph: Graph,
  after: Graph,
  queue: [u32],
  trace: Trace,
  holder: Address,
  value: Value,
) {
  require is_tracing(graph, queue, trace, holder)

  spec header = graph.headers[value.address()]

  require if value.is_object() {
    header.is_marked
      and graph.headers[holder].is_holder
      and after == graph.with_header(value.address(), raised(header))
  } else {
    after == graph
  }

  spec scanned = trace.scanned.with_item_at(holder, trace.scanned[holder] + [value])

  claim is_tracing(after, queue, Trace { ..trace, scanned }, holder)

  prove every a in 0..address_count {
    references(scanned, a) == references(trace.scanned, a) + Int(points_at(value, a))
  }

  prove has_same_objects(after, trace.start)
  prove are_marked(after.headers, trace.locals[..trace.rooted])
}

proof fn scan_field(graph: Graph, queue: [u32], trace: Trace, holder: Address, index: Int) {
  require 0 <= index < trace.start.fields[holder].size

  spec now = trace.with_scanned(holder, index)
  spec next = trace.with_scanned(holder, index + 1)

  require is_tracing(graph, queue, now, holder)

  spec value = trace.start.fields[holder][index]
  spec address = value.address()
  spec flagged = graph.with_header(holder, Parts { ..graph.headers[holder], is_holder: true })
  spec after = flagged.with_header(address, raised(reached(flagged.headers[address])))

  claim graph.fields == trace.start.fields and graph.headers[holder].is_valid
  claim if value.is_object() {
    graph.headers[address].is_valid
      and is_tracing(after, queue_after(flagged, queue, address), next, holder)
  } else {
    is_tracing(graph, queue, next, holder)
  }

  prove now.scanned[holder] + [value] == trace.start.fields[holder][..index + 1]
  if value.is_object() {
    routes.field_is_reachable(trace.start, trace.locals, holder, index)
    reach_object(flagged, queue, now, holder, address)
    marked = flagged.with_header(address, reached(flagged.headers[address]))
    count_field(marked, after, queue_after(flagged, queue, address), now, holder, value)
  } else {
    count_field(graph, graph, queue, now, holder, value)
  }
}

proof fn trace_has_no_notes(graph: Graph, queue: [u32], trace: Trace) {
  require is_tracing(graph, queue, trace, -1)

  claim graph.has_no_notes()
}

// What a sweep leaves, once the queue is empty.
proof fn end_trace(graph: Graph, swept: Graph, trace: Trace) {
  require is_tracing(graph, [], trace, -1), trace.rooted == trace.locals.size
  require every a in 0..address_count { swept.is_swept_at(graph, a, true) }

  claim swept.is_whole()
    and has_no_marks(swept.headers)
    and is_left_from(swept, trace.start, trace.locals)
  claim every local in trace.locals { not dangles(swept.headers, local) }
  claim is_sound(swept.headers, swept.fields, []) and is_refilling(swept.headers, [], trace.locals)
  claim every a in 0..address_count {
    not swept.headers[a].is_parked
      and if swept.headers[a].is_valid {
        is_reachable(trace.start, trace.locals, a)
          and swept.headers[a].count == min(references(swept.fields, a), stuck_count)
      }
  }

  prove swept.fields == trace.scanned
  prove every a in 0..address_count {
    every value in swept.fields[a] { not dangles(swept.headers, value) }
  } by {
    counts.no_references(trace.scanned, value.address())
  }

  prove every a in 0..address_count {
    if swept.headers[a].is_valid and swept.headers[a].count == 0 { pointers(trace.locals, a) > 0 }
  } by {
    routes.reachable_is_held(swept, trace.start, trace.locals, a)
  }
}

// All that's left to do at the end of a batch or a trace is at objects that these locals hold.
spec fn is_refilling(headers: [Parts], table: [u32], locals: [Value]) -> Bool {
  opaque

  every a in 0..headers.size {
    header = headers[a]
    table.count(entry => entry == a) == Int(header.is_parked)
      and (pointers(locals, a) > 0
        or (not header.is_marked
          and (not header.is_valid or header.count != 0 or header.is_parked)))
  }
}

proof fn refill_one(headers: [Parts], table: [u32], locals: [Value], at: Int) {
  require 0 <= at < locals.size,
    is_refilling(headers, table, locals[at..]),
    headers.size == address_count

  spec address = locals[at].address()
  spec header = parked_if_zero(Parts { ..headers[address], is_marked: false })
  spec longer = if header.is_parked == headers[address].is_parked {
    table
  } else {
    table + [u32(address)]
  }

  claim if locals[at].is_object() {
    is_refilling(headers.with_item_at(address, header), longer, locals[at + 1..])
  } else {
    is_refilling(headers, table, locals[at + 1..])
  }
}
