// Which objects are weak references, and what each one gives. In the heap a weak reference is just
// an object with no fields, so neither a batch nor a trace can follow it or count it.

import ./layout { Address, Value }

// An address is reused, and even a reference can come round again, but a serial never does. So a
// link is cut just by forgetting its target, however many other links that has.
type Link { target: Value, serial: Int }
type Target { serial: Int, link_count: Int = 0 }

pub type WeakTable {
  links: Map<Address, Link> = Map(),      // By the address of the weak reference.
  targets: Map<Address, Target> = Map(),  // The live objects that have a link.
  next_serial: Int = 0,
}

pub fn WeakTable.new() -> WeakTable { WeakTable {} }

// What the weak reference at this address gives, or none if there's no weak reference there.
pub fn WeakTable.get(self, address: Address) -> Value? {
  link = try @links.get(address)
  if @targets.get(link.target.address())?.serial == link.serial { link.target } else { Value.nil() }
}

// Makes the new object at this address a weak reference.
pub fn WeakTable.add(edit self, address: Address, target: Value) {
  edit entry = @targets.get_or_insert(target.address(), Target { serial: @next_serial })
  entry.link_count += 1
  @links[address] = Link { target, serial: entry.serial }
  @next_serial += 1
}

// For an object that has been freed, which may have been a weak reference, a target, or both.
pub fn WeakTable.forget(edit self, address: Address) {
  @targets.swap_remove(address)
  link = @links.swap_remove(address) else return
  edit entry = @targets.get(link.target.address()) else return
  if entry.serial != link.serial { return }
  entry.link_count -= 1
  if entry.link_count == 0 { @targets.swap_remove(link.target.address()) }
}
