// The heap as its claims see it: an object at each of some addresses, with a header and a list of
// fields. None of this exists at run time. Space proves that the real words agree with it.

import ./layout { Address, Parts, Value, max_capacity, stuck_count }

// Each list has an item for every address.
pub spec data Graph {
  sizes: List<Int>,  // This is zero where no object starts.
  headers: List<Parts>,
  fields: List<List<Value>>,

  // What a dead object has in place of its header, while it waits to be freed.
  notes: List<u64>,
}
  where sizes.size == address_count
    and headers.size == address_count
    and fields.size == address_count
    and notes.size == address_count

pub const address_count = max_capacity + 1

pub spec fn no_header() -> Parts {
  Parts { ..Parts.new(0, 0), is_valid: false, is_parked: false }
}

pub spec fn for_each_address<T: Exact>(item: T) -> List<T> {
  opaque

  claim result.size == address_count
  claim every a in 0..address_count { identical(result[a], item) }

  range_list(0, address_count).map(_ => item)
}

pub spec fn Graph.empty() -> Graph {
  Graph {
    sizes: for_each_address(0),
    headers: for_each_address(no_header()),
    fields: for_each_address(List<Value>()),
    notes: for_each_address(u64(0)),
  }
}

pub spec fn Graph.with_header(self, address: Int, header: Parts) -> Graph {
  require 0 <= address < address_count

  Graph { ..self, headers: @headers.with_item_at(address, header) }
}

pub spec fn Graph.with_fields(self, address: Int, fields: [Value]) -> Graph {
  require 0 <= address < address_count

  Graph { ..self, fields: @fields.with_item_at(address, fields) }
}

pub spec fn Graph.with_note(self, address: Int, note: u64) -> Graph {
  require 0 <= address < address_count

  Graph { ..@with_header(address, no_header()), notes: @notes.with_item_at(address, note) }
}

// The new object has no fields yet.
pub spec fn Graph.with_object(self, address: Int, header: Parts) -> Graph {
  require 0 <= address < address_count

  Graph {
    ..@with_header(address, header),
    sizes: @sizes.with_item_at(address, header.field_count + 1),
  }
}

pub spec fn Graph.without(self, address: Int) -> Graph {
  require 0 <= address < address_count

  Graph {
    ..@with_header(address, no_header()).with_fields(address, []),
    sizes: @sizes.with_item_at(address, 0),
  }
}

// Each header is for an object of its size, and where there's no object there's nothing else.
pub spec fn Graph.is_consistent(self) -> Bool {
  every a in 0..address_count {
    header = @headers[a]
    0 <= @sizes[a] <= max_capacity - a
      and @fields[a].size <= max(@sizes[a] - 1, 0)
      and (header == no_header() or (header.is_valid and @sizes[a] == header.field_count + 1))
      and 0 <= header.field_count <= max_capacity
      and 0 <= header.count <= stuck_count
  }
}

// No object is waiting to be freed.
pub spec fn Graph.has_no_notes(self) -> Bool {
  every a in 0..address_count { @sizes[a] == 0 or @headers[a].is_valid }
}

// Whether this has at the address what a sweep would leave there.
pub spec fn Graph.is_swept_at(self, before: Graph, a: Int, frees_unmarked: Bool) -> Bool {
  require 0 <= a < address_count

  if before.headers[a].is_marked or not frees_unmarked {
    @sizes[a] == before.sizes[a]
      and @fields[a] == before.fields[a]
      and @headers[a] == Parts { ..before.headers[a], is_marked: false }
  } else {
    @sizes[a] == 0 and @fields[a].size == 0 and @headers[a] == no_header()
  }
}

pub spec fn nils(count: Size) -> List<Value> {
  opaque

  claim result.size == count and every value in result { value == Value.nil() }

  range_list(0, count).map(_ => Value.nil())
}

// Every object has a header, and all of its fields.
pub spec fn Graph.is_whole(self) -> Bool {
  every a in 0..address_count {
    @sizes[a] == 0 or (@headers[a].is_valid and @fields[a].size == @headers[a].field_count)
  }
}

// Both have the same object at this address, with the same fields.
pub spec fn Graph.has_same_object(self, other: Graph, a: Int) -> Bool {
  require 0 <= a < address_count

  @headers[a].is_valid
    and other.headers[a].is_valid
    and @headers[a].name == other.headers[a].name
    and @fields[a] == other.fields[a]
}

pub spec fn Graph.is_part_of(self, before: Graph) -> Bool {
  every a in 0..address_count { not @headers[a].is_valid or @has_same_object(before, a) }
}

// Where the last object that starts before this address ends, or zero if there's none.
pub spec fn end_before(sizes: [Int], address: Int) -> Int {
  require 0 <= address <= sizes.size

  if address == 0 { return 0 }
  if sizes[address - 1] > 0 {
    address - 1 + sizes[address - 1]
  } else {
    end_before(sizes, address - 1)
  }
}

// A gap only counts as room if the object fits in it.
pub spec fn usable(gap: Int, size: Int) -> Int {
  if gap >= size { gap } else { 0 }
}

// The words in the usable gaps in front of each object that starts before this address.
pub spec fn room_before(sizes: [Int], size: Int, address: Int) -> Int {
  require 0 <= address <= sizes.size

  if address == 0 { return 0 }
  last = address - 1
  gap = if sizes[last] > 0 { last - end_before(sizes, last) } else { 0 }
  room_before(sizes, size, last) + usable(gap, size)
}

// How many free words are in gaps that could each hold an object of this size.
pub spec fn Graph.room_for(self, size: Int, capacity: Address) -> Int {
  room_before(@sizes, size, capacity) + usable(capacity - end_before(@sizes, capacity), size)
}
