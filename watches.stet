// The watches on objects, and the queue of notices for those that have been freed. None of this is
// in the heap, so it keeps nothing alive.

import ./layout { Address, Int63 }

// A newer watch has a larger serial.
type Watch { number: Int63, serial: Int }

pub type Watches {
  by_address: Map<Address, Watch> = Map(),
  next_serial: Int = 0,
  notices: Deque<Int63> = Deque(),
}

// The number that the object at this address is watched under.
pub spec fn Watches.number_at(self, address: Address) -> Int63? { @by_address.get(address)?.number }

pub spec fn Watches.queue(self) -> [Int63] { @notices.items() }

// How many notices with this number are in the queue, or still to come.
pub spec fn Watches.owed(self, number: Int) -> Int {
  @by_address.values().count(watch => watch.number == number)
    + @queue().count(notice => notice == number)
}

pub fn Watches.new() -> Watches {
  claim result.queue().size == 0 and every a: Address { result.number_at(a) is none }

  Watches {}
}

pub fn Watches.watched_count(self) -> Size { @by_address.size }

pub fn Watches.notice_count(self) -> Size { @notices.size }

pub fn Watches.has(self, address: Address) -> Bool { @by_address.has(address) }

// Replaces any watch that the object has.
pub fn Watches.add(edit self, address: Address, number: Int63) {
  claim @number_at(address) == number and @queue() == (old self).queue()
  claim every a: Address { a == address or @number_at(a) == (old self).number_at(a) }
  claim if not (old self).has(address) {
    every n: Int { @owed(n) == (old self).owed(n) + Int(n == number) }
  }

  @by_address[address] = Watch { number, serial: @next_serial }
  @next_serial += 1
}

// Returns whether the object had a watch.
pub fn Watches.cancel(edit self, address: Address) -> Bool {
  claim result == ((old self).number_at(address) is not none)
  claim @number_at(address) is none and @queue() == (old self).queue()
  claim every a: Address { a == address or @number_at(a) == (old self).number_at(a) }

  @by_address.swap_remove(address) is not none
}

// Turns the watches on the objects that one batch or trace has freed into notices, newest first.
pub fn Watches.notify(edit self, freed: [u32]) {
  claim every a: Address {
    @number_at(a) == if freed.has(u32(a)) { none } else { (old self).number_at(a) }
  }

  claim @watched_count() <= (old self).watched_count()
  claim (old self).queue().is_prefix_of(@queue())
  claim every number: Int { @owed(number) == (old self).owed(number) }

  var ended = List<Watch>()
  for at, address in freed {
    invariant every a: Address {
      @number_at(a) == if freed[..at].has(u32(a)) { none } else { (old self).number_at(a) }
    }

    invariant every number: Int {
      @owed(number) + ended.count(watch => watch.number == number) == (old self).owed(number)
    }

    if @by_address.swap_remove(address) is some(watch) { ended.push(watch) }
  }

  ended.sort_by_int(watch => watch.serial)
  for at, watch in reverse ended {
    invariant every number: Int {
      @owed(number) + ended[..at].count(each => each.number == number) == (old self).owed(number)
    }

    @notices.push_back(watch.number)
  }
}

pub fn Watches.take_notice(edit self) -> Int63? {
  claim (old self).queue() == if result is some(number) { [number] + @queue() } else { @queue() }
  claim (result is none) == ((old self).queue().size == 0)
  claim every a: Address { @number_at(a) == (old self).number_at(a) }

  @notices.pop_front()
}
