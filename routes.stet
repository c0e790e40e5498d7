// What it means for a local to reach an object, and for a change to keep all that locals reach.
// None of this exists at run time.

import ./counts { is_closed, is_live, pointers, references }
import ./graph { Graph, address_count }
import ./layout { Value }

// A local's slot, and then the index of a field in each object along the way.
spec data Route { slot: Int, indexes: List<Int> }

// What's at the end of a route, or nil if there's no such route.
spec fn follow(graph: Graph, locals: [Value], slot: Int, indexes: [Int]) -> Value {
  last = indexes.last() else return locals.get(slot) else Value.nil()
  holder = follow(graph, locals, slot, indexes[..indexes.size - 1])
  if not is_live(graph.headers, holder) { return Value.nil() }
  graph.fields[holder.address()].get(last) else Value.nil()
}

spec fn leads_to(graph: Graph, locals: [Value], route: Route, address: Int) -> Bool {
  end = follow(graph, locals, route.slot, route.indexes)
  is_live(graph.headers, end) and end.address() == address
}

pub spec fn is_reachable(graph: Graph, locals: [Value], address: Int) -> Bool {
  opaque

  any route: Route { leads_to(graph, locals, route, address) }
}

// Each object that the locals could reach before is still there, with the same fields.
pub spec fn keeps_reachable(graph: Graph, before: Graph, locals: [Value]) -> Bool {
  opaque

  every a in 0..address_count {
    if is_reachable(before, locals, a) { graph.has_same_object(before, a) }
  }
}

// What a batch or a trace leaves: some of the objects, including each that a local holds.
pub spec fn is_left_from(graph: Graph, before: Graph, locals: [Value]) -> Bool {
  graph.is_part_of(before) and every local in locals {
    not is_live(before.headers, local) or is_live(graph.headers, local)
  }
}

// The graph has one more object, with these fields, at an address that had none.
pub spec fn has_gained(graph: Graph, before: Graph, object: Value, fields: [Value]) -> Bool {
  opaque

  claim if result {
    is_live(graph.headers, object) and graph.fields[object.address()] == fields
  }

  is_live(graph.headers, object)
    and not before.headers[object.address()].is_valid
    and graph.fields[object.address()] == fields
    and every a in 0..address_count {
      a == object.address()
        or (graph.headers[a].is_valid == before.headers[a].is_valid
          and graph.headers[a].name == before.headers[a].name
          and graph.fields[a] == before.fields[a])
    }
}

pub proof fn local_is_reachable(graph: Graph, locals: [Value], slot: Int) {
  require 0 <= slot < locals.size, is_live(graph.headers, locals[slot])

  claim is_reachable(graph, locals, locals[slot].address())

  prove leads_to(graph, locals, Route { slot, indexes: [] }, locals[slot].address())
}

pub proof fn local_is_kept(graph: Graph, before: Graph, locals: [Value], slot: Int) {
  require 0 <= slot < locals.size, is_live(before.headers, locals[slot])
  require keeps_reachable(graph, before, locals)

  claim is_live(graph.headers, locals[slot])

  local_is_reachable(before, locals, slot)
}

pub proof fn field_is_reachable(graph: Graph, locals: [Value], holder: Int, index: Int) {
  require 0 <= holder < address_count, 0 <= index < graph.fields[holder].size

  spec value = graph.fields[holder][index]

  require is_reachable(graph, locals, holder), is_live(graph.headers, value)

  claim is_reachable(graph, locals, value.address())

  prove every route: Route {
    if leads_to(graph, locals, route, holder) { is_reachable(graph, locals, value.address()) }
  } by {
    longer = route.indexes + [index]
    prove leads_to(graph, locals, Route { slot: route.slot, indexes: longer }, value.address())
  }
}

// If no field dangles, then keeping the locals' own objects keeps all that they reach.
pub proof fn reachable_are_left(graph: Graph, before: Graph, locals: [Value]) {
  require is_left_from(graph, before, locals), is_closed(graph.headers, graph.fields)

  about keeps_reachable(graph, before, locals)

  claim keeps_reachable(graph, before, locals)

  prove every route: Route {
    end = follow(before, locals, route.slot, route.indexes)
    not is_live(before.headers, end) or is_live(graph.headers, end)
  } by {
    route_is_left(graph, before, locals, route.slot, route.indexes)
  }
}

proof fn route_is_left(graph: Graph, before: Graph, locals: [Value], slot: Int, indexes: [Int]) {
  require is_left_from(graph, before, locals), is_closed(graph.headers, graph.fields)

  spec end = follow(before, locals, slot, indexes)

  claim not is_live(before.headers, end) or is_live(graph.headers, end)

  if indexes.size > 0 {
    route_is_left(graph, before, locals, slot, indexes[..indexes.size - 1])
  }
}

// Freeing objects makes nothing reachable that wasn't.
pub proof fn reachable_were_reachable(graph: Graph, before: Graph, locals: [Value]) {
  require graph.is_part_of(before)

  claim every a in 0..address_count {
    if is_reachable(graph, locals, a) { is_reachable(before, locals, a) }
  }

  prove every route: Route {
    end = follow(graph, locals, route.slot, route.indexes)
    if is_live(graph.headers, end) { leads_to(before, locals, route, end.address()) }
  } by {
    route_was_there(graph, before, locals, route.slot, route.indexes)
  }
}

proof fn route_was_there(graph: Graph, before: Graph, locals: [Value], slot: Int, indexes: [Int]) {
  require graph.is_part_of(before)

  spec end = follow(graph, locals, slot, indexes)

  claim if is_live(graph.headers, end) { follow(before, locals, slot, indexes) == end }

  if indexes.size > 0 {
    route_was_there(graph, before, locals, slot, indexes[..indexes.size - 1])
  }
}

pub proof fn gaining_keeps_reachable(
  graph: Graph,
  middle: Graph,
  before: Graph,
  locals: [Value],
  object: Value,
  fields: [Value],
) {
  require keeps_reachable(middle, before, locals), has_gained(graph, middle, object, fields)

  about keeps_reachable(middle, before, locals), has_gained(graph, middle, object, fields)

  claim keeps_reachable(graph, before, locals)
  claim not is_reachable(before, locals, object.address())
}

pub proof fn no_change_keeps_reachable(graph: Graph, locals: [Value]) {
  about keeps_reachable(graph, graph, locals)
  claim keeps_reachable(graph, graph, locals)
}

// An object that's reachable is held by a local or by a field.
pub proof fn reachable_is_held(graph: Graph, before: Graph, locals: [Value], address: Int) {
  require is_left_from(graph, before, locals), is_closed(graph.headers, graph.fields)
  require is_reachable(before, locals, address)

  spec is_held = pointers(locals, address) > 0 or references(graph.fields, address) != 0

  claim is_held

  prove every route: Route {
    if leads_to(before, locals, route, address) { is_held }
  } by {
    if route.indexes.size > 0 {
      route_is_left(graph, before, locals, route.slot, route.indexes[..route.indexes.size - 1])
    }
  }
}
