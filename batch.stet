// The inner loops of a batch, which free the dead objects in the table and all that only they held.

part proofs/batch

import ./counts { is_sound, table_is_exact }
import ./graph { Graph, address_count, no_header }
import ./layout { Address, FieldCount, Parts, Value, no_address, stuck_count }
import ./space { Space }

// Dead objects that are waiting to be freed. They're linked through the low halves of their
// headers, so a long chain of objects needs neither recursion nor memory of its own.
type DeadList { first: Address = no_address, addresses: ProofOnly<List<Address>> = proof_only([]) }
  claim @first == top_of(@addresses)

inline fn DeadList.push(edit self, edit space: Space, address: Address, field_count: FieldCount) {
  proved require space.graph.sizes[address] > 0
  claim space.graph == (old space).graph.with_note(address, note_of(field_count, old @first))
  claim @addresses == old @addresses + [address]

  space.set_note(address, note_of(field_count, @first))
  @first = address
  @addresses = proof_only(@addresses + [address])
}

inline fn DeadList.pop(
  edit self,
  space: Space,
  progress: ProofOnly<Progress>,
) -> (Address, FieldCount)? {
  proved require is_midway(space.graph, [], @addresses, progress)
  claim if result is some((address, field_count)) {
    is_releasing(space.graph, address, 0, @addresses, progress)
      and field_count == space.graph.fields[address].size
  } else {
    is_midway(space.graph, [], [], progress)
  }

  proof if @addresses.size > 0 { pop_dead(space.graph, @addresses, progress) }
  if @first == no_address { return none }
  note = space.note(@first)
  @addresses = proof_only(@addresses[..@addresses.size - 1])
  (replace(edit @first, next_in(note)), field_count_in(note))
}

fn note_of(field_count: FieldCount, next: Address) -> u64 {
  claim field_count_in(result) == field_count and next_in(result) == next

  (u64(field_count) << 32) | u64(next)
}

fn field_count_in(note: u64) -> FieldCount { Int(note >> 32) }

fn next_in(note: u64) -> Address { Int(u32.wrap(note)) }

pub spec fn is_ready(start: Graph, table: [u32]) -> Bool {
  start.is_whole()
    and is_sound(start.headers, start.fields, [])
    and table_is_exact(start.headers, table)
}

// No marked object has been freed, and every other one whose count was zero has.
pub spec fn is_finished(graph: Graph, start: Graph) -> Bool {
  graph.is_whole()
    and is_sound(graph.headers, graph.fields, [])
    and graph.is_part_of(start)
    and table_is_exact(graph.headers, [])
    and every a in 0..address_count { graph.headers[a].is_marked == start.headers[a].is_marked }
}

// The objects that locals hold have to be marked. This unparks the rest of the table, and returns
// how many objects it freed.
pub fn free_dead(edit space: Space, table: [u32]) -> Int {
  proved require is_ready(space.graph, table)
  claim is_finished(space.graph, (old space).graph)

  // A heap that tracks nothing gets its own copy of the loops, as the test would cost it 5%.
  if space.has_ever_tracked {
    free_table(edit space, table, may_be_tracked: true)
  } else {
    free_table(edit space, table, may_be_tracked: false)
  }
}

inline fn free_table(edit space: Space, table: [u32], may_be_tracked: Bool) -> Int {
  spec start = (old space).graph
  proved require is_ready(start, table) and (may_be_tracked or not space.has_ever_tracked)
  claim is_finished(space.graph, start)

  var freed = table.size

  // The newest go first, so that the objects they hold are usually at zero when their turn comes.
  for at, address in reverse table {
    invariant is_midway(space.graph, [], [], Progress { start, table: table[..at] })

    progress: ProofOnly<Progress> = proof_only(Progress { start, table: table[..at] })
    proof take_turn(space.graph, start, table, at)
    header = space.header(address)
    if header.is_dead_leaf() {
      space.free(address, header.size(), may_be_tracked)
    } else if header.is_dead() {
      var dead = DeadList {}
      free_holder(edit space, address, header.field_count(), edit dead, may_be_tracked, progress)
      while dead.pop(space, progress) is some((orphan, field_count)) {
        // The fields of the objects on the dead list are still counted.
        invariant is_midway(space.graph, [], dead.addresses, progress)

        free_holder(edit space, orphan, field_count, edit dead, may_be_tracked, progress)
        freed += 1
      }
    } else {
      space.set_header(address, header.unparked())
      freed -= 1
    }
  }

  proof end_batch(space.graph, start)
  freed
}

inline fn free_holder(
  edit space: Space,
  address: Address,
  field_count: FieldCount,
  edit dead: DeadList,
  may_be_tracked: Bool,
  progress: ProofOnly<Progress>,
) {
  proved require is_releasing(space.graph, address, 0, dead.addresses, progress)
  proved require field_count == space.graph.fields[address].size
  proved require may_be_tracked or not space.has_ever_tracked
  claim is_midway(space.graph, [], dead.addresses, progress)

  // Pairs are common enough to be spared the loop.
  if field_count == 2 {
    (second, first) = (space.field(address, 1), space.field(address, 0))
    release(edit space, first, edit dead, proof_only((address, 0)), progress)
    release(edit space, second, edit dead, proof_only((address, 1)), progress)
    space.free(address, 3, may_be_tracked)
    return
  }

  for index in 0..field_count {
    // Only the fields from `index` up are still counted.
    invariant is_releasing(space.graph, address, index, dead.addresses, progress)

    value = space.field(address, index)
    release(edit space, value, edit dead, proof_only((address, index)), progress)
  }

  space.free(address, field_count + 1, may_be_tracked)
}

// Stops counting a field of a dead object. For proofs, `field` is its holder and its index.
inline fn release(
  edit space: Space,
  value: Value,
  edit dead: DeadList,
  field: ProofOnly<(Address, Int)>,
  progress: ProofOnly<Progress>,
) {
  spec holder = field.0
  spec index = field.1
  spec fields = (old space).graph.fields[holder]
  proved require is_releasing(space.graph, holder, index, dead.addresses, progress)
  proved require index < fields.size and value == fields[index]
  claim is_releasing(space.graph, holder, index + 1, dead.addresses, progress)
  claim space.graph.fields[holder] == fields

  proof release_first(space.graph.without(holder), fields[index..], dead.addresses, progress)
  prove fields[index..][1..] == fields[index + 1..]
  if not value.is_object() { return }
  address = value.address()
  before = space.header(address)
  if before.is_stuck() { return }

  // One that's parked has its turn still to come, and one that's marked is parked after the batch.
  header = before.decremented()
  proof changes_commute(
    space.graph,
    holder,
    address,
    header.parts(),
    note_of(header.field_count(), dead.first),
  )
  if header.is_orphan() {
    dead.push(edit space, address, header.field_count())
  } else {
    space.set_header(address, header)
  }
}
