// Why counting a reference, releasing one and refilling the table keep the objects valid.

part of objects

// Only counts, holder bits and parked flags may differ.
spec fn is_recounted(graph: Graph, before: Graph) -> Bool {
  graph.sizes == before.sizes
    and graph.fields == before.fields
    and same_objects(graph.headers, before.headers)
    and every a in 0..address_count { graph.headers[a].is_marked == before.headers[a].is_marked }
}

spec fn parked_if_zero(header: Parts) -> Parts {
  Parts { ..header, is_parked: header.is_parked or header.count == 0 }
}

// The graph once this reference has stopped being counted.
spec fn released(graph: Graph, value: Value) -> Graph {
  header = graph.headers[value.address()]
  if not is_counted(graph.headers, value) { return graph }
  graph.with_header(value.address(), parked_if_zero(Parts { ..header, count: header.count - 1 }))
}

spec fn raised(header: Parts) -> Parts {
  Parts { ..header, count: min(header.count + 1, stuck_count) }
}

proof fn release_is_sound(graph: Graph, fields: [List<Value>], value: Value) {
  require graph.is_consistent(), is_sound(graph.headers, fields, [value])

  claim is_sound(released(graph, value).headers, fields, [Value.nil()])
  claim is_recounted(released(graph, value), graph)

  counts.recount(graph.headers, released(graph, value).headers, fields, [value], [Value.nil()])
}

proof fn raising_is_sound(
  graph: Graph,
  fields: [List<Value>],
  table: [u32],
  other: Value,
  value: Value,
) {
  require graph.is_consistent(),
    is_sound(graph.headers, fields, [other]),
    is_live(graph.headers, value)
  require table_is_exact(graph.headers, table)

  spec after = graph.with_header(value.address(), raised(graph.headers[value.address()]))

  claim is_sound(after.headers, fields, [other, value]) and is_recounted(after, graph)
  claim table_is_exact(after.headers, table)

  counts.recount(graph.headers, after.headers, fields, [other], [other, value])
}

proof fn flagging_is_sound(
  graph: Graph,
  fields: [List<Value>],
  pending: [Value],
  table: [u32],
  holder: Address,
) {
  require graph.is_consistent(),
    is_sound(graph.headers, fields, pending),
    table_is_exact(graph.headers, table)

  spec after = graph.with_header(holder, Parts { ..graph.headers[holder], is_holder: true })

  claim is_sound(after.headers, fields, pending) and is_recounted(after, graph)
  claim table_is_exact(after.headers, table)
}

proof fn empty_is_valid() {
  spec graph = Graph.empty()

  claim are_valid(graph, [], Value.nil())
}

proof fn table_gains(headers: [Parts], table: [u32], address: u32, header: Parts) {
  require address < headers.size, table_is_exact(headers, table)
  require header.is_parked, not headers[address].is_parked

  claim table_is_exact(headers.with_item_at(address, header), table + [address])
}

// Only objects that these locals hold are marked.
spec fn marks_are_held(headers: [Parts], locals: [Value]) -> Bool {
  every a in 0..headers.size { not headers[a].is_marked or pointers(locals, a) > 0 }
}

spec fn are_marked(headers: [Parts], locals: [Value]) -> Bool {
  every local in locals {
    not local.is_object() or (is_live(headers, local) and headers[local.address()].is_marked)
  }
}

// All that's left to do at the end of a batch or a trace is at objects that these locals hold.
spec fn is_refilling(headers: [Parts], table: [u32], locals: [Value]) -> Bool {
  opaque

  every a in 0..headers.size {
    header = headers[a]
    table.count(entry => entry == a) == Int(header.is_parked)
      and (pointers(locals, a) > 0
        or (not header.is_marked
          and (not header.is_valid or header.count != 0 or header.is_parked)))
  }
}

proof fn refill_one(headers: [Parts], table: [u32], locals: [Value], at: Int) {
  require 0 <= at < locals.size,
    is_refilling(headers, table, locals[at..]),
    headers.size == address_count

  spec address = locals[at].address()
  spec header = parked_if_zero(Parts { ..headers[address], is_marked: false })
  spec longer = if header.is_parked == headers[address].is_parked {
    table
  } else {
    table + [u32(address)]
  }

  claim if locals[at].is_object() {
    is_refilling(headers.with_item_at(address, header), longer, locals[at + 1..])
  } else {
    is_refilling(headers, table, locals[at + 1..])
  }
}
