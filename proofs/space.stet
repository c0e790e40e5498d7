// What the claims on a Space mean, and why each change to it keeps them.

part of space

// No block starts inside another, or runs past the end.
spec fn are_apart(blocks: [Int], end: Int) -> Bool {
  opaque

  (every a in 0..blocks.size { blocks[a] == 0 or (blocks[a] > 0 and a + blocks[a] <= end) })
    and every a in 0..blocks.size {
      every b in 0..blocks.size {
        blocks[a] == 0 or blocks[b] == 0 or a >= b or a + blocks[a] <= b
      }
    }
}

// No block has any of the words from `start` to `end`.
spec fn is_clear(blocks: [Int], start: Int, end: Int) -> Bool {
  every a in 0..blocks.size {
    start >= end or blocks[a] == 0 or a + blocks[a] <= start or end <= a
  }
}

spec fn objects_are_blocks(sizes: [Int], blocks: [Int]) -> Bool {
  sizes.size == blocks.size and every a in 0..sizes.size { sizes[a] == 0 or sizes[a] == blocks[a] }
}

// Each object starts with its header or its note, and no other word looks like a header.
spec fn has_headers(words: [u64], graph: Graph) -> Bool {
  opaque

  words.size < address_count and every a in 0..words.size {
    if graph.headers[a].is_valid {
      Header { bits: words[a] }.parts() == graph.headers[a]
    } else if graph.sizes[a] > 0 {
      words[a] == graph.notes[a]
    } else {
      not Header { bits: words[a] }.parts().is_valid
    }
  }
}

spec fn has_fields(words: [u64], fields: [List<Value>]) -> Bool {
  opaque

  every a in 0..fields.size {
    every i in 0..fields[a].size {
      a + 1 + i < words.size and words[a + 1 + i] == fields[a][i].bits
    }
  }
}

// The link to the last of a list's first `count` blocks.
spec fn link_to(list: [Address], count: Int) -> u64 {
  require 0 <= count <= list.size

  link(if count == 0 { no_address } else { list[count - 1] })
}

spec fn link(address: Address) -> u64 {
  opaque

  claim linked_address(result) == address
  claim not Header { bits: result }.parts().is_valid

  u64(address) << 32
}

// Each list has free blocks of its own size, and none twice.
spec fn lists_are_free(lists: [List<Address>], sizes: [Int], blocks: [Int]) -> Bool {
  opaque

  sizes.size == address_count and blocks.size == address_count and every size in 0..lists.size {
    every i in 0..lists[size].size {
      size > 0
        and blocks[lists[size][i]] == size
        and sizes[lists[size][i]] == 0
        and every j in 0..i { lists[size][j] != lists[size][i] }
    }
  }
}

// Each block links to the one that was freed before it.
spec fn lists_are_linked(lists: [List<Address>], words: [u64]) -> Bool {
  opaque

  every size in 0..lists.size {
    every i in 0..lists[size].size {
      lists[size][i] < words.size and words[lists[size][i]] == link_to(lists[size], i)
    }
  }
}

spec fn lists_start_at(lists: [List<Address>], links: [u64]) -> Bool {
  lists.size == links.size
    and every size in 0..lists.size { links[size] == link_to(lists[size], lists[size].size) }
}

spec fn sorted_blocks_are_free(keys: SortedMap<u64, ()>, sizes: [Int], blocks: [Int]) -> Bool {
  opaque

  sizes.size == address_count and blocks.size == address_count and every entry in keys.entries() {
    size_in(entry.key) > 0
      and blocks[address_in(entry.key)] == size_in(entry.key)
      and sizes[address_in(entry.key)] == 0
  }
}

// No block is both sorted and on a list.
spec fn none_is_listed_twice(keys: SortedMap<u64, ()>, lists: [List<Address>]) -> Bool {
  opaque

  every entry in keys.entries() {
    every size in 0..lists.size {
      every i in 0..lists[size].size { lists[size][i] != address_in(entry.key) }
    }
  }
}

spec fn are_reported(unreported: [u32], tracked: BitSet, sizes: [Int]) -> Bool {
  opaque

  sizes.size == address_count
    and every a in 0..address_count { unreported.has(u32(a)) == (tracked.has(a) and sizes[a] == 0) }
}

spec fn no_lists() -> List<List<Address>> {
  opaque

  claim result.size == max_small_size + 1 and every list in result { list.size == 0 }

  range_list(0, max_small_size + 1).map(_ => List<Address>())
}

// Partway through a sweep, what's before `address` is done and the rest is as it was. No block has
// any of the words from `gap_start` up to there.
spec fn Space.is_swept_to(
  self,
  before: Graph,
  address: Int,
  gap_start: Int,
  frees_unmarked: Bool,
) -> Bool {
  (every a in 0..address_count {
    if a < address { @graph.is_swept_at(before, a, frees_unmarked) }
  })
    and (every a in 0..address_count {
      if a >= address {
        @graph.sizes[a] == before.sizes[a]
          and @graph.headers[a] == before.headers[a]
          and @graph.fields[a] == before.fields[a]
          and @blocks[a] == @graph.sizes[a]
      }
    })
    and every a in 0..address_count {
      a >= address or @blocks[a] == 0 or a + @blocks[a] <= gap_start
    }
}

proof fn nothing_past_the_end(graph: Graph, blocks: [Int], end: Int) {
  require graph.is_consistent(), objects_are_blocks(graph.sizes, blocks), are_apart(blocks, end)

  claim every a in 0..address_count {
    a < end
      or (graph.sizes[a] == 0 and graph.headers[a] == no_header() and graph.fields[a].size == 0)
  }
}

// No object starts in any of these blocks, and none of them runs past the end.
spec fn are_gaps(keys: SortedMap<u64, ()>, sizes: [Int], end: Int) -> Bool {
  opaque

  keys.is_valid() and end <= sizes.size and every entry in keys.entries() {
    (start, size) = (address_in(entry.key), size_in(entry.key))
    start + size <= end and every a in start..start + size { sizes[a] == 0 }
  }
}

proof fn skip_gap(keys: SortedMap<u64, ()>, sizes: [Int], end: Int, start: Address, size: Address) {
  require are_gaps(keys, sizes, end), keys.has(block_key(size, start))

  claim start + size <= end <= sizes.size and every a in start..start + size { sizes[a] == 0 }
}
