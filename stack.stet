// The interpreter's locals.
//
// A List would do, but its size is read back from memory after each push, in case it grew. Here
// growing leaves `size` alone, so it stays in a register through a run of calls.

import ./layout { Value }

pub type Stack { slots: List<Value> = [], pub readonly size: Size = 0 } where size <= slots.size

pub fn Stack.new() -> Stack { Stack {} }

// The locals, from the bottom up.
pub inline fn Stack.values(self) -> [Value] {
  claim result.size == @size

  @slots[..@size]
}

pub inline fn Stack.push(edit self, value: Value) {
  make_slot(edit @slots, @size)
  @slots[@size] = value
  @size += 1
}

pub inline fn Stack.set(edit self, slot: Size, value: Value) {
  require slot < @size

  @slots[slot] = value
}

// Replaces the locals from `slot` up, if there are any, with one value.
pub inline fn Stack.replace_from(edit self, slot: Size, value: Value) {
  require slot <= @size

  if slot < @size {
    @slots[slot] = value
    @size = slot + 1
    return
  }

  @push(value)
}

pub inline fn Stack.truncate(edit self, size: Size) {
  require size <= @size

  @size = size
}

// The early return keeps the growing out of the caller's straight-line code.
inline fn make_slot(edit slots: List<Value>, slot: Size) {
  if slot < slots.size { return }
  slots.push(Value.nil())
}
