type Small = Int where 1 <= it <= 40

// The speed that the batches from `first` on need for the last to be on time, in bytes a
// microsecond.
fn steps_from(batches: [Batch], first: Int, limit: Int, overhead: Int) -> Int {
  last = batches[batches.size - 1]
  time = last.first_write + limit - batches[first].cut - overhead * (batches.size - first)
  if time <= 0 { return Int.max_value() / byte_time + 1 }
  batches[first..].sum(it => Int(it.bytes)).ceil_div(time)
}

test "agrees with trying every stretch of batches" (steps: List<(Small, Small)>, limit: Small) {
  overhead = each(0, 1)
  var estimate = Estimate.new(overhead, 3 * limit, byte_time), batches = List<Batch>(), needed = 1
  for (pause, size) in steps {
    cut = (batches.last()?.cut else 0) + pause
    batch = Batch { first_write: cut - 1, last_write: cut - 1, cut, bytes: size * size * 10 }
    batches.push(batch)
    for first in 0..batches.size {
      needed = max(needed, steps_from(batches, first, 3 * limit, overhead))
    }

    expect estimate.slow_with(batch) == needed - 1
    estimate.add(batch)
    expect estimate.slow == needed - 1
  }
}
