// The watches on objects, and the queue of notices for those that have been freed. None of this is
// in the heap, so it keeps nothing alive.

import ./layout { Address, Int63 }

// A newer watch has a larger serial.
type Watch { number: Int63, serial: Int }

pub type Watches {
  by_address: Map<Address, Watch> = Map(),
  next_serial: Int = 0,
  notices: Deque<Int63> = Deque(),
}

pub fn Watches.new() -> Watches { Watches {} }

pub fn Watches.watched_count(self) -> Size { @by_address.size }

pub fn Watches.notice_count(self) -> Size { @notices.size }

// Replaces any watch that the object has.
pub fn Watches.add(edit self, address: Address, number: Int63) {
  @by_address[address] = Watch { number, serial: @next_serial }
  @next_serial += 1
}

// Returns whether the object had a watch.
pub fn Watches.cancel(edit self, address: Address) -> Bool {
  @by_address.swap_remove(address) is not none
}

// Turns the watches on the objects that one batch or trace has freed into notices, newest first.
pub fn Watches.notify(edit self, freed: [u32]) {
  var ended = List<Watch>()
  for address in freed {
    if @by_address.swap_remove(address) is some(watch) { ended.push(watch) }
  }

  ended.sort_by_int(watch => watch.serial)
  for watch in reverse ended { @notices.push_back(watch.number) }
}

pub fn Watches.take_notice(edit self) -> Int63? { @notices.pop_front() }
