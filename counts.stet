// What has to be true of the counts, the holder bits and the table, and why each step keeps it.
// None of this exists at run time.

import ./graph { Graph, address_count, nils, no_header }
import ./layout { Parts, Value, stuck_count }

pub spec fn points_at(value: Value, address: Int) -> Bool {
  value.is_object() and value.address() == address
}

// How many of the values point at the address.
pub spec fn pointers(values: [Value], address: Int) -> Int {
  values.count(value => points_at(value, address))
}

// How many fields point at the address, in the whole heap.
pub spec fn references(fields: [List<Value>], address: Int) -> Int {
  fields.sum(values => pointers(values, address))
}

// Whether the value refers to an object that hasn't been freed.
pub spec fn is_live(headers: [Parts], value: Value) -> Bool {
  value.is_object()
    and value.address() < headers.size
    and headers[value.address()].is_valid
    and headers[value.address()].name == value.name()
}

pub spec fn dangles(headers: [Parts], value: Value) -> Bool {
  value.is_object() and not is_live(headers, value)
}

// Whether freeing a field with this value has to lower a count.
pub spec fn is_counted(headers: [Parts], value: Value) -> Bool {
  is_live(headers, value) and headers[value.address()].count < stuck_count
}

// No field points at a freed object.
pub spec fn is_closed(headers: [Parts], fields: [List<Value>]) -> Bool {
  opaque

  every a in 0..fields.size {
    every value in fields[a] { not dangles(headers, value) }
  }
}

// A count that isn't stuck is the number of fields that point at its object, plus the `pending`
// references, which are in no field and are still counted.
pub spec fn counts_are_exact(headers: [Parts], fields: [List<Value>], pending: [Value]) -> Bool {
  opaque

  every a in 0..headers.size {
    if headers[a].is_valid and headers[a].count != stuck_count {
      headers[a].count == references(fields, a) + pointers(pending, a)
    }
  }
}

// An object that isn't flagged as a holder adds to no count.
pub spec fn holders_are_flagged(headers: [Parts], fields: [List<Value>]) -> Bool {
  opaque

  headers.size == fields.size and every a in 0..fields.size {
    every value in fields[a] {
      not headers[a].is_valid or headers[a].is_holder or not is_counted(headers, value)
    }
  }
}

pub spec fn is_sound(headers: [Parts], fields: [List<Value>], pending: [Value]) -> Bool {
  opaque

  claim if result { headers.size == fields.size }
  claim if result {
    every value in pending { not dangles(headers, value) }
  }

  headers.size == fields.size
    and is_closed(headers, fields)
    and counts_are_exact(headers, fields, pending)
    and holders_are_flagged(headers, fields)
    and every value in pending { not dangles(headers, value) }
}

// The table has each parked object once, and nothing else. An object whose count is zero is parked,
// unless a batch has marked it and will park it again.
pub spec fn table_is_exact(headers: [Parts], table: [u32]) -> Bool {
  opaque

  every a in 0..headers.size {
    table.count(entry => entry == a) == Int(headers[a].is_parked)
      and (not headers[a].is_valid
        or headers[a].count != 0
        or headers[a].is_parked
        or headers[a].is_marked)
  }
}

// The same objects are there, whatever has happened to their counts and flags.
pub spec fn same_objects(headers: [Parts], before: [Parts]) -> Bool {
  headers.size == before.size and every a in 0..headers.size {
    headers[a].is_valid == before[a].is_valid
      and headers[a].name == before[a].name
      and headers[a].field_count == before[a].field_count
  }
}

// Only marks and parked flags differ.
pub spec fn same_counts(headers: [Parts], before: [Parts]) -> Bool {
  headers.size == before.size and every a in 0..headers.size {
    headers[a]
      == Parts { ..before[a], is_marked: headers[a].is_marked, is_parked: headers[a].is_parked }
  }
}

pub spec fn has_no_marks(headers: [Parts]) -> Bool {
  every a in 0..headers.size { not headers[a].is_marked }
}

pub proof fn no_references(fields: [List<Value>], a: Int) {
  claim (references(fields, a) == 0) == every holder in 0..fields.size {
    every value in fields[holder] { not points_at(value, a) }
  }
}

// Whether the value can be in one of this object's fields, as far as headers go.
pub spec fn may_hold(headers: [Parts], holder: Int, value: Value) -> Bool {
  require 0 <= holder < headers.size

  not dangles(headers, value)
    and (not headers[holder].is_valid
      or headers[holder].is_holder
      or not is_counted(headers, value))
}

pub proof fn add_field(
  headers: [Parts],
  fields: [List<Value>],
  other: Value,
  holder: Int,
  value: Value,
) {
  require is_sound(headers, fields, [other, value]), headers.size == address_count
  require 0 <= holder < fields.size, may_hold(headers, holder, value)

  claim is_sound(headers, fields.with_item_at(holder, fields[holder] + [value]), [other])
}

pub proof fn add_nils(
  headers: [Parts],
  fields: [List<Value>],
  other: Value,
  holder: Int,
  count: Size,
) {
  require is_sound(headers, fields, [other]), headers.size == address_count
  require 0 <= holder < fields.size, fields[holder].size == 0

  claim is_sound(headers, fields.with_item_at(holder, nils(count)), [other])
}

// Empties a field, whose reference is then pending.
pub proof fn take_field(
  headers: [Parts],
  fields: [List<Value>],
  other: Value,
  holder: Int,
  index: Int,
  left: Value,
) {
  require is_sound(headers, fields, [other]), headers.size == address_count
  require 0 <= holder < fields.size, 0 <= index < fields[holder].size
  require if fields[holder][index].is_object() {
    not other.is_object() and left == fields[holder][index]
  } else {
    left == other
  }

  claim is_sound(
    headers,
    fields.with_item_at(holder, fields[holder].with_item_at(index, Value.nil())),
    [left],
  )
}

// Stores a pending reference in an empty field.
pub proof fn put_field(
  headers: [Parts],
  fields: [List<Value>],
  other: Value,
  holder: Int,
  index: Int,
  value: Value,
) {
  require is_sound(headers, fields, [other, value]), headers.size == address_count
  require 0 <= holder < fields.size, 0 <= index < fields[holder].size
  require not fields[holder][index].is_object(), may_hold(headers, holder, value)

  claim is_sound(headers, fields.with_item_at(holder, fields[holder].with_item_at(index, value)), [
    other,
  ])
}

// Counts may change as the pending references do, as long as a stuck one stays stuck.
pub proof fn recount(
  before: [Parts],
  headers: [Parts],
  fields: [List<Value>],
  pending: [Value],
  left: [Value],
) {
  require is_sound(before, fields, pending), same_objects(headers, before)
  require every value in left { not dangles(before, value) }
  require every a in 0..headers.size {
    (headers[a].is_holder or not before[a].is_holder)
      and (headers[a].count == stuck_count
        or (before[a].count != stuck_count
          and headers[a].count - pointers(left, a) == before[a].count - pointers(pending, a)))
      and before[a].count <= stuck_count
  }

  claim is_sound(headers, fields, left)
}

// Nothing can point at an address that has no object, so a new one there has a count of zero.
pub proof fn add_header(
  headers: [Parts],
  fields: [List<Value>],
  pending: [Value],
  address: Int,
  header: Parts,
) {
  require is_sound(headers, fields, pending), 0 <= address < headers.size
  require not headers[address].is_valid, fields[address].size == 0, header.count == 0

  claim is_sound(headers.with_item_at(address, header), fields, pending)
}

// Nothing points at an object whose count is zero, so it can go.
pub proof fn remove_header(
  headers: [Parts],
  fields: [List<Value>],
  pending: [Value],
  address: Int,
) {
  require is_sound(headers, fields, pending), 0 <= address < headers.size
  require not headers[address].is_valid or headers[address].count == 0

  claim is_sound(headers.with_item_at(address, no_header()), fields, pending)

  no_references(fields, address)
}

pub proof fn drop_uncounted(headers: [Parts], fields: [List<Value>], pending: [Value]) {
  require is_sound(headers, fields, pending)
  require every value in pending { not is_counted(headers, value) }
  require every a in 0..headers.size { headers[a].count <= stuck_count }

  claim is_sound(headers, fields, [])
}

pub proof fn release_first(headers: [Parts], fields: [List<Value>], pending: [Value]) {
  require is_sound(headers, fields, pending), pending.size > 0, headers.size == address_count
  require every a in 0..headers.size { headers[a].count <= stuck_count }

  spec value = pending[0]
  spec header = headers[value.address()]
  spec lowered = headers.with_item_at(value.address(), Parts { ..header, count: header.count - 1 })

  claim not dangles(headers, value)
  claim is_sound(if is_counted(headers, value) { lowered } else { headers }, fields, pending[1..])
}
