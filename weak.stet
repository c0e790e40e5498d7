// Which objects are weak references, and what each one gives. In the heap a weak reference is just
// an object with no fields, so neither a batch nor a trace can follow it or count it.

import ./layout { Address, Value }

// An address is reused, and even a reference can come round again, but a serial never does. So a
// link is cut just by forgetting its target, however many other links that has.
type Link { target: Value, serial: Int }
type Target { serial: Int, link_count: Int = 0 }

pub type WeakTable {
  links: Map<Address, Link> = Map(),      // By the address of the weak reference.
  targets: Map<Address, Target> = Map(),  // The live objects that have a link.
  next_serial: Int = 0,
}
  claim every _, link in @links { link.serial < @next_serial and link.target.is_object() }
  claim every _, target in @targets { target.serial < @next_serial }

  // A target isn't forgotten while it has a link, and isn't kept without one.
  claim every address, target in @targets {
    target.link_count > 0
      and target.link_count == @links.values().count(link => link.is_to(address, target.serial))
  }

spec fn Link.is_to(self, address: Address, serial: Int) -> Bool {
  @target.address() == address and @serial == serial
}

// What `get` should give once the objects at these addresses have been freed.
pub spec fn WeakTable.get_without(self, freed: [u32], address: Address) -> Value? {
  if freed.has(u32(address)) { return none }
  target = try @get(address)
  if target.is_object() and freed.has(u32(target.address())) { Value.nil() } else { target }
}

// Both give the same at every other address.
pub spec fn WeakTable.differs_at(self, other: WeakTable, address: Address) -> Bool {
  every a: Address { a == address or @get(a) == other.get(a) }
}

pub fn WeakTable.new() -> WeakTable {
  claim every a: Address { result.get(a) is none }

  WeakTable {}
}

// What the weak reference at this address gives, or none if there's no weak reference there.
pub fn WeakTable.get(self, address: Address) -> Value? {
  link = try @links.get(address)
  if @targets.get(link.target.address())?.serial == link.serial { link.target } else { Value.nil() }
}

// Makes the new object at this address a weak reference.
pub fn WeakTable.add(edit self, address: Address, target: Value) {
  proved require @get(address) is none and target.is_object()
  claim @get(address) == target and @differs_at(old self, address)

  edit entry = @targets.get_or_insert(target.address(), Target { serial: @next_serial })
  entry.link_count += 1
  @links[address] = Link { target, serial: entry.serial }
  @next_serial += 1
}

// For the objects that a batch or a trace has freed.
pub fn WeakTable.forget_all(edit self, freed: [u32]) {
  claim every a: Address { @get(a) == (old self).get_without(freed, a) }

  for address in freed { @forget(address) }
}

// The object may have been a weak reference, a target, or both.
fn WeakTable.forget(edit self, address: Address) {
  claim every a: Address { @get(a) == (old self).get_without([u32(address)], a) }

  @targets.swap_remove(address)
  link = @links.swap_remove(address) else return
  edit entry = @targets.get(link.target.address()) else return
  if entry.serial != link.serial { return }
  entry.link_count -= 1
  if entry.link_count == 0 { @targets.swap_remove(link.target.address()) }
}
