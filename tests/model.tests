// Compares the heap with a plain version of the spec, which has no headers, no marks and no free
// lists. The plain version is told where objects went, and when one found no room. It works out for
// itself when a batch or a trace is due, what should go, and how far the heap should grow.

import random
import ../deferred { Heap, Options, TooManyWatches, Value }
import ./helpers { locals_of }

// Only a weak reference has a target, which is nil once that has been freed.
type ModelObject { tag: u8, fields: List<Value>, target: Value?, is_stuck: Bool = false }
type ModelWatch { object: Value, number: Int }

// The heap's references serve as the objects' names.
type Model {
  batch_size: Int,
  budget: Int,
  locals: List<Value> = [],
  objects: Map<Value, ModelObject> = Map(),
  watches: List<ModelWatch> = [],  // Oldest first.
  notices: List<Int> = [],
  watch_points: Int = 0,

  // These only decide when a batch is due, and not what it frees.
  parked: Set<Value> = Set(),
  parked_limit: Int,
}

fn Model.park_if_zero(edit self, value: Value) {
  if value.is_object() and @count(value) == 0 { @parked.add(value) }
}

fn Model.schedule_batch(edit self) {
  @parked = Set.of(@locals.filter(value => value.is_object() and @count(value) == 0))
  @parked_limit = @parked.size + max(@batch_size, @locals.size)
}

fn Model.fields_pointing_at(self, target: Value) -> Int {
  var total = 0
  for _, object in @objects { total += object.fields.count(field => field == target) }
  total
}

fn Model.stick_if_full(edit self, value: Value) {
  if @fields_pointing_at(value) >= 7 and edit @objects.get(value) is some(object) {
    object.is_stuck = true
  }
}

fn Model.count(self, name: Value) -> Int? {
  if @objects[name].is_stuck { none } else { @fields_pointing_at(name) }
}

fn Model.reachable(self) -> List<Value> {
  var found = List<Value>(), pending = @locals
  while pending.pop() is some(value) {
    if value.is_object() and not found.has(value) {
      found.push(value)
      pending.extend(@objects[value].fields)
    }
  }

  found
}

// Returns whether the object had a watch.
fn Model.unwatch(edit self, object: Value) -> ignorable Bool {
  had_one = @watches.any(watch => watch.object == object)
  @watches.retain(watch => watch.object != object)
  had_one
}

// Looks at every weak reference and every watch, at the end of a batch or a trace.
fn Model.notice_freed(edit self) {
  for name in @objects.keys() {
    if @objects[name].target is some(target) and not @objects.has(target) {
      @objects[name].target = Value.nil()
    }
  }

  for watch in reverse @watches {
    if not @objects.has(watch.object) { @notices.push(watch.number) }
  }

  @watches.retain(watch => @objects.has(watch.object))
}

fn Model.batch(edit self) {
  loop {
    dead = @objects.keys().filter(name => @count(name) == 0 and not @locals.has(name))
    if dead.is_empty() { break }
    @objects.retain((name, _) => not dead.has(name))
  }

  @notice_freed()
  @schedule_batch()
}

fn Model.full_trace(edit self) {
  live = @reachable()
  @objects.retain((name, _) => live.has(name))
  for name in live { @objects[name].is_stuck = @fields_pointing_at(name) >= 7 }
  @watch_points = 0
  @notice_freed()
  @schedule_batch()
}

// The free words that are in stretches of at least `size`. Objects mustn't overlap or stick out.
fn Model.room_for(self, size: Int, capacity: Int) -> Int {
  var gaps = List<Int>(), end = 0
  for name in @objects.keys().sorted_by(name => name.address()) {
    gaps.push(name.address() - end)
    end = name.address() + 1 + @objects[name].fields.size
  }

  gaps.push(capacity - end)
  expect gaps.all(gap => gap >= 0)
  gaps.filter(gap => gap >= size).sum()
}

fn Model.used_words(self) -> Int { @objects.values().sum(object => 1 + object.fields.size) }

// What a full heap does, as the README has it. Returns how many traces ran, and the new capacity.
fn Model.make_room(edit self, size: Int, capacity_before: Int, max_words: Int) -> (Int, Int) {
  @budget = max(@budget, min(@locals.size, max_words))
  var capacity = max(capacity_before, @budget)
  @batch()
  (room, unspent) = (@room_for(size, capacity), @budget - @used_words())
  has_gaps = room > 0 and (room >= @budget / 4 or capacity == max_words)
  has_budget = unspent >= size and (unspent >= @budget / 4 or @budget == max_words)
  if has_gaps and has_budget { return (0, capacity) }

  @full_trace()
  if @room_for(size, capacity) < max(1, @budget / 2) { capacity += max(size, @budget) }
  if @budget - @used_words() < max(size, @budget / 2) {
    @budget = min(2 * max(size, @budget), max_words)
  }

  (1, min(max(capacity, @budget), max_words))
}

// What a new watch at the limit does, as the README has it. Returns how many traces ran.
fn Model.make_room_to_watch(edit self, limit: Int) -> Int {
  @batch()
  free = limit - @watches.size
  if F64(free) >= F64(limit) / 4.0 { return 0 }

  @watch_points += @locals.size + 16 * free
  if free > 0 and @watch_points < 4 * (@locals.size + @used_words()) { return 0 }
  @full_trace()
  1
}

// A step's numbers choose among the slots, the fields or the values that exist at that point.
type Step =
  | push(u8)
  | pop
  | pop_to(u8)
  | set_local(u8, u8)
  | push_new(u8)
  | pack(u8)
  | set_field(u8, u8, u8)
  | share(u8)
  | pack_wide(u8, u8)
  | make_weak(u8)
  | watch(u8, i8)
  | unwatch(u8)
  | take_notice
  | clear_table
  | collect

type Run { options: Options, heap: Heap, model: Model, words_made: Int = 0 }

fn Run.new(options: Options) -> Run {
  budget = min(options.initial_words, options.max_words)
  model = Model { batch_size: options.batch_size, budget, parked_limit: options.batch_size }
  Run { options, heap: Heap.new(options), model }
}

// A program may still use an object that it has just dropped, so this chooses among all that
// haven't been freed.
fn Run.value(self, pick: u8) -> Value {
  choices = @model.objects.keys() + [Value.nil(), Value.of_int(Int(pick) - 99)]
  choices[Int(pick) % choices.size]
}

fn Run.push(edit self, value: Value) {
  @heap.push(value)
  @model.locals.push(value)
}

type Maker = push_new | pack | make_weak

fn Run.make(edit self, tag: u8, field_count: Int, maker: Maker) {
  before = @heap.stats()
  made: Value? = {
    match maker {
      :push_new => @heap.push_new(tag, field_count)
      :pack => @heap.pack(tag, field_count)
      :make_weak => @heap.make_weak(tag)
    }
  } catch _ {
    none
  }

  size = field_count + 1
  batches = @heap.stats().batches - before.batches
  is_due = @model.parked.size >= @model.parked_limit
  if is_due { @model.batch() }

  // A batch also runs if the budget is spent or there's no room, but there must be room until the
  // heap has been filled once.
  @words_made += size
  was_full = batches > Int(is_due)
  expect batches == Int(is_due) + Int(was_full)
  is_over_budget = @model.used_words() + size > @model.budget
  expect not was_full or is_over_budget or @words_made > before.capacity_words
  (traces, capacity) = if was_full {
    @model.make_room(size, before.capacity_words, @options.max_words)
  } else {
    (0, before.capacity_words)
  }

  expect @heap.stats().traces == before.traces + traces and @heap.stats().capacity_words == capacity

  name = made else {
    // An object is refused only if it wouldn't fit between the reachable ones.
    var traced = copy @model
    traced.full_trace()
    expect traced.room_for(size, @options.max_words) == 0
    return
  }

  fields = if maker == :pack {
    @model.locals.split_off(@model.locals.size - field_count)
  } else {
    List.filled(field_count, Value.nil())
  }

  expect not @model.objects.has(name)
  target = if maker == :make_weak { @model.locals.pop() } else { none }
  @model.objects[name] = ModelObject { tag, fields, target }
  @model.parked.add(name)
  @model.locals.push(name)
  for field in fields { @model.stick_if_full(field) }
}

fn Run.watch(edit self, object: Value, number: Int) {
  before = @heap.stats()
  is_new = not @model.unwatch(object)
  var batches = 0, traces = 0, is_refused = false
  if @options.max_watched is some(limit) and is_new and @model.watches.size == limit {
    // Whether it's refused depends only on what can be reached, and not on what gets freed.
    @model.locals.push(object)
    live = @model.reachable()
    is_refused = @model.watches.count(watch => live.has(watch.object)) >= limit
    if limit > 0 { (batches, traces) = (1, @model.make_room_to_watch(limit)) }
    _ = @model.locals.pop()
  }

  if is_refused {
    refusal = TooManyWatches { max_watched: @model.watches.size }
    expect @heap.watch(object, number) fails refusal
  } else {
    @heap.watch(object, number)
    @model.watches.push(ModelWatch { object, number })
  }

  after = @heap.stats()
  expect after.batches == before.batches + batches and after.traces == before.traces + traces
  if @options.max_watched is some(limit) { expect after.watched <= limit }
}

fn Run.step(edit self, step: Step) {
  depth = @model.locals.size
  match step {
    :push(pick) => @push(@value(pick))
    :pop => if @model.locals.pop() is some(value) { expect @heap.pop() == value }
    :pop_to(pick) => {
      @heap.pop_to(Int(pick) % (depth + 1))
      @model.locals.truncate(Int(pick) % (depth + 1))
    }
    :set_local(slot, pick) => if depth > 0 {
      value = @value(pick)
      @heap.set_local(Int(slot) % depth, value)
      @model.locals[Int(slot) % depth] = value
    }
    :push_new(pick) => @make(pick, if pick < 240 { pick % 4 } else { pick - 212 }, :push_new)
    :pack(pick) => @make(pick, min(Int(pick) % 4, depth), :pack)
    :set_field(object, index, pick) => @set_field(@value(object), index, @value(pick))
    // This gives one object several references at once, so that counts often stick.
    :share(pick) => {
      for _ in 0..4 { @push(@value(pick)) }
      @make(pick, 4, :pack)
    }
    // This makes an object of up to 1,021 fields. All but the last are nil, so that no count
    // sticks.
    :pack_wide(width, pick) => {
      for _ in 0..4 * Int(width) { @push(Value.nil()) }
      @push(@value(pick))
      @make(pick, 4 * Int(width) + 1, :pack)
    }
    :make_weak(pick) => if @value(pick).is_object() {
      @push(@value(pick))
      @make(pick, 0, :make_weak)
    }
    :watch(pick, number) => if @value(pick).is_object() { @watch(@value(pick), number) }
    :unwatch(pick) => if @value(pick).is_object() {
      object = @value(pick)
      expect @heap.unwatch(object) == @model.unwatch(object)
    }
    :take_notice => {
      expect @heap.take_notice() == @model.notices.first()
      if not @model.notices.is_empty() { _ = @model.notices.remove(0) }
    }
    :clear_table => {
      @heap.clear_table()
      @model.batch()
    }
    :collect => {
      @heap.collect()
      @model.full_trace()
    }
  }
}

fn Run.set_field(edit self, name: Value, pick: u8, value: Value) {
  field_count = @model.objects.get(name)?.fields.size else 0
  if field_count == 0 { return }
  index = field_count - 1 - Int(pick) % field_count
  @model.park_if_zero(replace(edit @model.objects[name].fields[index], Value.nil()))
  @model.objects[name].fields[index] = value
  @model.stick_if_full(value)
  @heap.set_field(name, index, value)
}

fn Run.step_and_compare(edit self, step: Step) {
  names_before = @model.objects.keys()
  @step(step)

  // This doesn't depend on the model's idea of what a batch or a trace should free.
  expect @model.reachable().all(name => @heap.has(name))

  expect locals_of(@heap) == @model.locals
  expect names_before.all(name => @heap.has(name) == @model.objects.has(name))
  for name, object in @model.objects {
    expect name.tag() == object.tag and @heap.count(name) == @model.count(name)
    expect List.filled_by(@heap.field_count(name), i => @heap.field(name, i)) == object.fields
    expect @heap.is_weak(name) == (object.target is not none)
    if object.target is some(target) { expect @heap.read_weak(name) == target }
  }

  stats = @heap.stats()
  expect stats.objects == @model.objects.size and stats.capacity_words <= @options.max_words
  expect stats.used_words == stats.capacity_words - @model.room_for(1, stats.capacity_words)
  expect stats.watched == @model.watches.size and stats.notices == @model.notices.size
}

type SmallBatch = Int where 1 <= it <= 12
type SmallLimit = Int where 0 <= it <= 4

test "any steps give what the plain version does" (
  initial_words: u8,
  max_words: u8,
  batch_size: SmallBatch,
  max_watched: SmallLimit?,
  steps: List<Step>,
) {
  var run = Run.new(Options { initial_words, max_words, batch_size, max_watched })
  for step in steps { run.step_and_compare(step) }
}

// Explicit batches and traces are rare here, so that the heap fills up and has to decide for
// itself.
fn random_step(edit rng: random.Rng) -> Step {
  [a, b, c] = rng.bytes(3) else panic("three bytes were asked for")
  match rng.below(100) {
    0..=7 => :push(a)
    8..=24 => :pop
    25..=28 => :pop_to(a)
    29..=32 => :set_local(a, b)
    33..=49 => :push_new(a)
    50..=64 => :pack(a)
    65..=91 => :set_field(a, b, c)
    92..=97 => :share(a)
    98 => :clear_table
    else => :collect
  }
}

test "a long run in a tight heap gives what the plain version does" (seed: u64) {
  var rng = random.new(seed)
  max_words = rng.between(20, 160)
  var run = Run.new(Options { initial_words: 16, max_words, batch_size: rng.between(1, 30) })
  for _ in 0..400 { run.step_and_compare(random_step(edit rng)) }
}

test "a long run in a roomy heap runs each batch just when the plain version does" (seed: u64) {
  var rng = random.new(seed)
  var run = Run.new(Options { batch_size: rng.between(1, 12) })
  for _ in 0..200 { run.step_and_compare(random_step(edit rng)) }
}

fn random_tracking_step(edit rng: random.Rng) -> Step {
  [a, b] = rng.bytes(2) else panic("two bytes were asked for")
  match rng.below(24) {
    0..=3 => :watch(a, i8.wrap(b))
    4 => :unwatch(a)
    5..=6 => :take_notice
    7..=10 => :make_weak(a)
    else => random_step(edit rng)
  }
}

test "a long run with weak references and watches gives what the plain version does" (seed: u64) {
  var rng = random.new(seed)
  max_words = rng.between(20, 160)
  var run = Run.new(Options { initial_words: 16, max_words, batch_size: rng.between(1, 30) })
  for _ in 0..300 { run.step_and_compare(random_tracking_step(edit rng)) }

  // At shutdown, every watch that's left gives its notice.
  run.step_and_compare(:pop_to(0))
  run.step_and_compare(:collect)
  expect run.heap.stats().watched == 0
  for _ in 0..=run.model.notices.size { run.step(:take_notice) }
}

test "a long run with a limit on watches gives what the plain version does" (seed: u64) {
  var rng = random.new(seed)
  var run = Run.new(Options {
    initial_words: 16,
    max_words: rng.between(20, 160),
    batch_size: rng.between(1, 30),
    max_watched: rng.between(1, 6),
  })

  for _ in 0..300 { run.step_and_compare(random_tracking_step(edit rng)) }
}

test "a run that keeps most places for watches held gives what the plain version does" (seed: u64) {
  var rng = random.new(seed)
  limit = rng.between(5, 12)
  var run = Run.new(Options { max_watched: limit })
  for number in 0..80 {
    run.step_and_compare(:push_new(1))
    object = run.heap.peek()
    if number < limit - 2 or rng.below(10) == 0 { run.set_field(object, 0, object) }
    run.watch(object, number)
    if rng.below(10) > 0 { run.step_and_compare(:pop) }
  }
}

test "wide objects in a heap of thousands of words give what the plain version does" (seed: u64) {
  set_time_limit(120s)
  var rng = random.new(seed)
  initial_words = rng.between(300, 3000)
  var run = Run.new(Options { initial_words, max_words: rng.between(3000, 8000), batch_size: 20 })
  for _ in 0..150 {
    [width, pick] = rng.bytes(2) else panic("two bytes were asked for")
    run.step_and_compare(
      if rng.below(4) == 0 { :pack_wide(width, pick) } else { random_step(edit rng) }
    )
  }
}
