// A tiny stack machine whose only objects are pairs. It runs three loops, and shows what the heap
// did with the garbage from each.

import deferred { Heap, Int63, Value }

const pair_tag: u8 = 1

type Op =
  | nil
  | number(Int63)
  | load(Size)   // Pushes a copy of a local.
  | store(Size)  // Pops into a local.
  | drop
  | pair      // Pops a head and a tail, and pushes a pair of them.
  | set_tail  // Pops a pair and its new tail.

fn execute(edit heap: Heap, op: Op) {
  match op {
    :nil => heap.push(Value.nil())
    :number(number) => heap.push(Value.of_int(number))
    :load(slot) => heap.push(heap.local(slot))
    :store(slot) => heap.set_local(slot, heap.pop())
    :drop => heap.pop()
    :pair => heap.pack(pair_tag, 2)
    :set_tail => {
      // It's safe to hold these off the stack, since nothing is freed until the next allocation.
      tail = heap.pop()
      pair = heap.pop()
      heap.set_field(pair, 1, tail)
    }
  }
}

// Runs a loop that has one variable, in slot 0.
fn run_loop(title: Str, times: Size, body: [Op]) {
  var heap = Heap.new()
  heap.push(Value.nil())
  for _ in 0..times {
    for op in body { execute(edit heap, op) }
  }

  report(title, heap)
  heap.pop()
  heap.clear_table()
  report("  pop, and a batch", heap)
  heap.collect()
  report("  a full trace", heap)
}

fn report(title: Str, heap: Heap) {
  stats = heap.stats()
  numbers = [
    stats.objects,
    stats.batches,
    stats.freed_by_batches,
    stats.traces,
    stats.freed_by_traces,
  ]
  print_row(title, numbers.map(number => number.with_commas()))
}

fn print_row(title: Str, cells: [Text]) {
  Console.print(title.pad_end(20) + cells.map(cell => cell.pad_start(9)).join(""))
}

fn main() {
  print_row("", ["objects", "batches", "freed", "traces", "freed"])
  run_loop("Temporary pairs", 30_000, [:number(1), :number(2), :pair, :drop])
  run_loop("One growing list", 20_000, [:number(1), :load(0), :pair, :store(0)])
  run_loop("Pairs in cycles", 30_000, [:nil, :nil, :pair, :store(0), :load(0), :load(0), :set_tail])
}
