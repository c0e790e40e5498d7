// Two rules for giving up on a heap before it refuses an object. Try both after making each one.

import deferred { Stats }

// Whether a new trace has left the heap nearly full. `traces_seen` starts at 0.
pub fn should_give_up(stats: Stats, edit traces_seen: Int, max_words: Int) -> Bool {
  has_traced = stats.traces > traces_seen
  traces_seen = stats.traces
  has_traced and stats.used_words > max_words * 9 / 10
}

// Whether little was made during the last ten traces. `earlier` starts as the new heap's stats.
pub fn traces_too_often(stats: Stats, edit earlier: Stats) -> Bool {
  if stats.traces < earlier.traces + 10 { return false }
  made_since = objects_made(stats) - objects_made(earlier)
  earlier = stats
  made_since < stats.objects / 10
}

fn objects_made(stats: Stats) -> Int {
  stats.objects + stats.freed_by_batches + stats.freed_by_traces
}
