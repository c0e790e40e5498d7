// What has to be true of the weak references and the watches as objects come and go. None of this
// exists at run time.

import bitset { BitSet }
import ./counts { is_live, points_at, same_objects }
import ./graph { Graph, address_count }
import ./layout { Address, Parts, Value }
import ./routes { has_gained }
import ./watches { Watches }
import ./weak { WeakTable }

// Each watched object, weak reference and target is live, and will be reported when it's freed.
pub spec fn are_tracked(
  weak: WeakTable,
  watches: Watches,
  tracked: BitSet,
  headers: [Parts],
) -> Bool {
  opaque

  headers.size == address_count and every a: Address {
    (watches.number_at(a) is none or (tracked.has(a) and headers[a].is_valid))
      and if weak.get(a) is some(target) {
        tracked.has(a)
          and headers[a].is_valid
          and (target.is_nil() or (tracked.has(target.address()) and is_live(headers, target)))
      }
  }
}

// Whether the object that was at this address before a call is still there. `made` is the call's
// new object, or nil. That may have the address of one that the call freed, and its stamp too.
pub spec fn is_kept(headers: [Parts], made: Value, address: Address) -> Bool {
  address < headers.size and headers[address].is_valid and not points_at(made, address)
}

// Each weak reference that's left gives what it did, or nil if that has been freed. There's no new
// one, unless it's the new object.
pub spec fn weak_follows(
  weak: WeakTable,
  before: WeakTable,
  headers: [Parts],
  made: Value,
) -> Bool {
  opaque

  every a: Address {
    if is_kept(headers, made, a) and before.get(a) is some(target) {
      weak.get(a)
        == if target.is_object() and not is_kept(headers, made, target.address()) {
          Value.nil()
        } else {
          target
        }
    } else {
      weak.get(a) is none or points_at(made, a)
    }
  }
}

// Just the watches on freed objects have ended, and each has added its number to the queue.
pub spec fn watches_follow(
  watches: Watches,
  before: Watches,
  headers: [Parts],
  made: Value,
) -> Bool {
  opaque

  (every a: Address {
    watches.number_at(a) == if is_kept(headers, made, a) { before.number_at(a) } else { none }
  })
    and before.queue().is_prefix_of(watches.queue())
    and every number: Int { watches.owed(number) == before.owed(number) }
}

// The same, for a call that makes no object, and then puts a first watch on the one at `address`.
pub spec fn watches_follow_and_gain(
  watches: Watches,
  before: Watches,
  headers: [Parts],
  address: Address,
  number: Int,
) -> Bool {
  (every a: Address {
    a == address
      or watches.number_at(a)
        == if is_kept(headers, Value.nil(), a) { before.number_at(a) } else { none }
  })
    and before.queue().is_prefix_of(watches.queue())
    and every n: Int { watches.owed(n) == before.owed(n) + Int(n == number) }
}

pub proof fn recounting_keeps_tracked(
  weak: WeakTable,
  watches: Watches,
  tracked: BitSet,
  before: [Parts],
  headers: [Parts],
) {
  require are_tracked(weak, watches, tracked, before), same_objects(headers, before)

  claim are_tracked(weak, watches, tracked, headers)
}

pub proof fn gaining_keeps_tracked(
  weak: WeakTable,
  watches: Watches,
  tracked: BitSet,
  graph: Graph,
  before: Graph,
  object: Value,
  fields: [Value],
) {
  require are_tracked(weak, watches, tracked, before.headers)
  require has_gained(graph, before, object, fields)

  about are_tracked(weak, watches, tracked, before.headers),
    has_gained(graph, before, object, fields)

  claim are_tracked(weak, watches, tracked, graph.headers)
}

pub proof fn linking_follows(
  weak: WeakTable,
  unlinked: WeakTable,
  before: WeakTable,
  headers: [Parts],
  made: Value,
) {
  require weak_follows(unlinked, before, headers, made)
  require made.is_object(), weak.differs_at(unlinked, made.address())

  claim weak_follows(weak, before, headers, made)
}
