// What's true partway through a batch, and why each step keeps it.

part of batch

// The heap as the batch found it, and the part of the table whose turn hasn't come.
spec data Progress { start: Graph, table: List<u32> }

// The `pending` references are a freed object's fields, which have yet to be released.
spec fn is_midway(graph: Graph, pending: [Value], dead: [Address], progress: Progress) -> Bool {
  opaque

  graph.is_consistent()
    and is_sound(graph.headers, graph.fields, pending)
    and table_is_exact(graph.headers, progress.table)
    and are_noted(graph, dead)
    and lost_only_unmarked(graph, progress.start)
}

// The dead list has each object that has a note, once, and the notes link them.
spec fn are_noted(graph: Graph, dead: [Address]) -> Bool {
  opaque

  (every a in 0..address_count {
    dead.count(each => each == a) == Int(graph.sizes[a] > 0 and not graph.headers[a].is_valid)
  })
    and every i in 0..dead.size {
      field_count_in(graph.notes[dead[i]]) == graph.sizes[dead[i]] - 1
        and next_in(graph.notes[dead[i]]) == top_of(dead[..i])
    }
}

spec fn top_of(dead: [Address]) -> Address {
  if dead.size == 0 { no_address } else { dead[dead.size - 1] }
}

spec fn lost_only_unmarked(graph: Graph, start: Graph) -> Bool {
  opaque

  every a in 0..address_count {
    graph.headers[a].is_marked == start.headers[a].is_marked
      and (graph.sizes[a] == 0
        or (graph.fields[a] == start.fields[a] and graph.fields[a].size == graph.sizes[a] - 1))
      and (not graph.headers[a].is_valid
        or (start.headers[a].is_valid and graph.headers[a].name == start.headers[a].name))
  }
}

// The object at `holder` is as good as freed, and its fields from `index` up are still counted.
spec fn is_releasing(
  graph: Graph,
  holder: Address,
  index: Int,
  dead: [Address],
  progress: Progress,
) -> Bool {
  0 <= index <= graph.fields[holder].size
    and graph.sizes[holder] == graph.fields[holder].size + 1
    and is_midway(graph.without(holder), graph.fields[holder][index..], dead, progress)
}

proof fn end_batch(graph: Graph, start: Graph) {
  require is_midway(graph, [], [], Progress { start, table: [] })

  claim graph.is_whole() and graph.is_part_of(start)
  claim every a in 0..address_count { graph.headers[a].is_marked == start.headers[a].is_marked }
  claim is_sound(graph.headers, graph.fields, []) and table_is_exact(graph.headers, [])
}

// The last entry of the table is either freed or unparked.
proof fn take_turn(graph: Graph, start: Graph, table: [u32], at: Int) {
  require 0 <= at < table.size, is_midway(graph, [], [], Progress { start, table: table[..at + 1] })

  spec address = table[at]
  spec header = graph.headers[address]
  spec next = Progress { start, table: table[..at] }
  spec is_dead = header.count == 0 and not header.is_marked

  claim header.is_valid
  claim if is_dead { is_releasing(graph, address, 0, [], next) }
  claim if is_dead and not header.is_holder { is_midway(graph.without(address), [], [], next) }
  claim if not is_dead {
    is_midway(graph.with_header(address, Parts { ..header, is_parked: false }), [], [], next)
  }

  if is_dead {
    after = graph.without(address)
    remove_object(graph, start, address)
    if not header.is_holder {
      counts.drop_uncounted(after.headers, after.fields, graph.fields[address])
    }
  }
}

proof fn remove_object(graph: Graph, start: Graph, address: Address) {
  require graph.is_consistent(),
    is_sound(graph.headers, graph.fields, []),
    lost_only_unmarked(graph, start)
  require graph.sizes[address] > 0,
    graph.headers[address].count == 0,
    not graph.headers[address].is_marked

  spec after = graph.without(address)

  claim after.is_consistent() and lost_only_unmarked(after, start)
  claim is_sound(after.headers, after.fields, graph.fields[address])
  claim graph.sizes[address] == graph.fields[address].size + 1

  counts.remove_header(graph.headers, graph.fields, [], address)
}

proof fn pop_dead(graph: Graph, dead: [Address], progress: Progress) {
  require is_midway(graph, [], dead, progress), dead.size > 0

  spec address = top_of(dead)
  spec rest = dead[..dead.size - 1]

  claim address != no_address and graph.sizes[address] > 0 and not graph.headers[address].is_valid
  claim field_count_in(graph.notes[address]) == graph.sizes[address] - 1
  claim next_in(graph.notes[address]) == top_of(rest)
  claim is_releasing(graph, address, 0, rest, progress)

  remove_object(graph, progress.start, address)
}

// The first pending reference stops being counted, which may leave its object an orphan.
proof fn release_first(graph: Graph, pending: [Value], dead: [Address], progress: Progress) {
  require is_midway(graph, pending, dead, progress), pending.size > 0

  spec value = pending[0]
  spec address = value.address()
  spec header = graph.headers[address]
  spec lowered = Parts { ..header, count: header.count - 1 }
  spec is_counted = value.is_object() and header.count != stuck_count
  spec is_orphan = header.count == 1 and not header.is_marked and not header.is_parked

  claim if value.is_object() { header.is_valid }
  claim if not is_counted { is_midway(graph, pending[1..], dead, progress) }
  claim if is_counted and header.count > 0 and not is_orphan {
    is_midway(graph.with_header(address, lowered), pending[1..], dead, progress)
  }

  claim if is_counted and is_orphan {
    is_midway(
      graph.with_note(address, note_of(header.field_count, top_of(dead))),
      pending[1..],
      dead + [address],
      progress,
    )
  }

  counts.release_first(graph.headers, graph.fields, pending)
  if is_counted and header.count > 0 {
    after = graph.with_header(address, lowered)
    if is_orphan {
      counts.remove_header(after.headers, graph.fields, pending[1..], address)
      push_dead(graph, dead, address)
    }
  }
}

proof fn push_dead(graph: Graph, dead: [Address], address: Address) {
  require graph.is_consistent(), are_noted(graph, dead), graph.headers[address].is_valid

  spec longer = dead + [address]

  claim are_noted(
    graph.with_note(address, note_of(graph.headers[address].field_count, top_of(dead))),
    longer,
  )
}

// A change to one object's header is the same whether or not another has gone.
proof fn changes_commute(
  graph: Graph,
  holder: Address,
  address: Address,
  header: Parts,
  note: u64,
) {
  require holder != address

  claim graph.with_header(address, header).without(holder)
    == graph.without(holder).with_header(address, header)
  claim graph.with_note(address, note).without(holder)
    == graph.without(holder).with_note(address, note)
}
