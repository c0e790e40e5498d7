// The inner loops of a batch, which free the dead objects in the table and all that only they held.

import ./layout { Address, FieldCount, Value, max_words }
import ./space { Space }

// Dead objects that are waiting to be freed. They're linked through the low halves of their
// headers, so a long chain of objects needs neither recursion nor memory of its own.
type DeadList { first: Address = end_of_list }

const end_of_list = max_words

inline fn DeadList.push(edit self, edit space: Space, address: Address, field_count: FieldCount) {
  space.set_note(address, (u64(field_count) << 32) | u64(@first))
  @first = address
}

inline fn DeadList.pop(edit self, space: Space) -> (Address, FieldCount)? {
  if @first == end_of_list { return none }
  link = space.note(@first)
  (replace(edit @first, Int(u32.wrap(link))), Int(link >> 32))
}

// The objects that locals hold have to be marked. This unparks the rest of the table, and returns
// how many objects it freed.
pub fn free_dead(edit space: Space, table: [u32]) -> Int {
  var freed = table.size

  // The newest go first, so that the objects they hold are usually at zero when their turn comes.
  for address in reverse table {
    header = space.header(address)
    if header.is_dead_leaf() {
      space.free(address, header.size())
    } else if header.is_dead() {
      var dead = DeadList {}
      free_holder(edit space, address, header.field_count(), edit dead)
      while dead.pop(space) is some((orphan, field_count)) {
        free_holder(edit space, orphan, field_count, edit dead)
        freed += 1
      }
    } else {
      space.set_header(address, header.unparked())
      freed -= 1
    }
  }

  freed
}

inline fn free_holder(
  edit space: Space,
  address: Address,
  field_count: FieldCount,
  edit dead: DeadList,
) {
  // Pairs are common enough to be spared the loop.
  if field_count == 2 {
    (second, first) = (space.field(address, 1), space.field(address, 0))
    release(edit space, first, edit dead)
    release(edit space, second, edit dead)
    space.free(address, 3)
    return
  }

  for index in 0..field_count { release(edit space, space.field(address, index), edit dead) }

  space.free(address, field_count + 1)
}

inline fn release(edit space: Space, value: Value, edit dead: DeadList) {
  if not value.is_object() { return }
  address = value.address()
  before = space.header(address)
  if before.is_stuck() { return }

  // One that's parked has its turn still to come, and one that's marked is parked after the batch.
  header = before.decremented()
  if header.is_orphan() {
    dead.push(edit space, address, header.field_count())
  } else {
    space.set_header(address, header)
  }
}
