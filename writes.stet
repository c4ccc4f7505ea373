// A write, and what some writes amount to. Only claims use the spec functions.

part proofs/writes

// `disk` is any number that the agent chooses. `offset` and `length` are in bytes.
pub data Write { time: Int, disk: Int, offset: Int, length: Int }

pub fn Write.has_valid_range(self) -> Bool {
  @offset >= 0 and 0 <= @length <= Int.max_value() - @offset
}

// Whether any of the writes touches a byte.
pub spec fn is_written(writes: [Write], disk: Int, byte: Int) -> Bool {
  any write in writes {
    write.disk == disk and write.offset <= byte < write.offset + write.length
  }
}

// Counts each byte of each disk once, at the first write that touches it.
pub spec fn distinct_bytes(writes: [Write]) -> Int {
  claim result >= 0
  claim if writes.size > 0 { result >= writes[0].length }
  claim if every write in writes { write.length >= 0 } {
    result <= writes.sum(write => write.length)
  }

  last = writes.last() else return 0
  earlier = writes[..writes.size - 1]
  bytes = range_list(last.offset, last.offset + last.length)
  distinct_bytes(earlier) + bytes.count(byte => not is_written(earlier, last.disk, byte))
}

// A Batch, in numbers that have no limit.
pub spec data SpecBatch { first_write: Int, last_write: Int, cut: Int, bytes: Int }

// The batch for the writes of the interval that ends at `cut`.
pub spec fn batch_of(writes: [Write], cut: Int) -> SpecBatch {
  SpecBatch {
    first_write: writes.first()?.time else 0,
    last_write: writes.last()?.time else 0,
    cut,
    bytes: distinct_bytes(writes),
  }
}

// When the interval that includes `time` ends. Intervals are counted from `origin`.
pub spec fn cut_after(time: Int, interval: Int, origin: Int) -> Int {
  claim if interval >= 1 { time < result <= time + interval }

  if interval < 1 {
    0
  } else {
    origin + ((time - origin).floor_div(interval) + 1) * interval
  }
}

// One batch for each interval that has writes. The writes are in order of time.
pub spec fn batches_of(writes: [Write], interval: Int, origin: Int) -> [SpecBatch] {
  decreases writes.size

  last = writes.last() else return []
  cut = cut_after(last.time, interval, origin)
  inside = writes.filter(write => cut_after(write.time, interval, origin) == cut)
  earlier = writes.filter(write => cut_after(write.time, interval, origin) != cut)
  batches_of(earlier, interval, origin) + [batch_of(inside, cut)]
}

// What there is to send of some writes, once each interval's overwrites are merged.
pub spec fn changed_bytes(writes: [Write], interval: Int, origin: Int) -> Int {
  batches_of(writes, interval, origin).sum(batch => batch.bytes)
}

pub spec fn are_in_time_order(writes: [Write]) -> Bool { writes.sorted((a, b) => a.time < b.time) }

pub spec fn in_time_order(writes: [Write]) -> [Write] {
  claim are_in_time_order(result) and is_permutation(result, writes)

  last = writes.last() else return []
  others = in_time_order(writes[..writes.size - 1])
  others.filter(write => write.time <= last.time)
    + [last]
    + others.filter(write => write.time > last.time)
}

pub spec fn writes_before(writes: [Write], time: Int) -> [Write] {
  writes.filter(write => write.time < time)
}

pub proof fn same_interval(time: Int, later: Int, interval: Int, origin: Int) {
  require interval >= 1, time <= later < cut_after(time, interval, origin)
  claim cut_after(later, interval, origin) == cut_after(time, interval, origin)
}

pub proof fn one_more_batch(
  earlier: [Write],
  inside: [Write],
  cut: Int,
  interval: Int,
  origin: Int,
) {
  require every write in earlier { cut_after(write.time, interval, origin) < cut }
  require every write in inside { cut_after(write.time, interval, origin) == cut }
  require inside.size > 0
  claim batches_of(earlier + inside, interval, origin)
    == batches_of(earlier, interval, origin) + [batch_of(inside, cut)]
  claim if batches_of(earlier, interval, origin).last() is some(last) { last.cut < cut }

  spec all = earlier + inside
  prove earlier.filter(write => cut_after(write.time, interval, origin) == cut) == []
  prove all.filter(write => cut_after(write.time, interval, origin) == cut) == inside
  prove all.filter(write => cut_after(write.time, interval, origin) != cut) == earlier
}

pub proof fn no_bytes_since(writes: [Write], time: Int) {
  require every write in writes { write.length > 0 }

  spec earlier = writes_before(writes, time)
  claim earlier.sum(write => write.length) <= writes.sum(write => write.length)
  claim (earlier.sum(write => write.length) == writes.sum(write => write.length))
    == every write in writes { write.time < time }

  if writes.size > 0 { no_bytes_since(writes[..writes.size - 1], time) }
}

pub proof fn batches_come_from_writes(writes: [Write], interval: Int, origin: Int, end: Int) {
  require every write in writes { write.length > 0 and write.time < end }
  decreases writes.size
  claim every batch in batches_of(writes, interval, origin) {
    batch.bytes >= 1 and batch.first_write < end
  }

  if writes.last() is some(last) {
    cut = cut_after(last.time, interval, origin)
    inside = writes.filter(write => cut_after(write.time, interval, origin) == cut)
    earlier = writes.filter(write => cut_after(write.time, interval, origin) != cut)
    prove inside[0].length > 0 and inside[0].time < end
    batches_come_from_writes(earlier, interval, origin, end)
  }
}

pub proof fn merging_adds_nothing(writes: [Write], interval: Int, origin: Int) {
  require every write in writes { write.length >= 0 }
  decreases writes.size
  claim 0 <= changed_bytes(writes, interval, origin) <= writes.sum(write => write.length)

  if writes.last() is some(last) {
    cut = cut_after(last.time, interval, origin)
    inside = writes.filter(write => cut_after(write.time, interval, origin) == cut)
    earlier = writes.filter(write => cut_after(write.time, interval, origin) != cut)
    merging_adds_nothing(earlier, interval, origin)
    prove inside.sum(write => write.length) + earlier.sum(write => write.length)
      == writes.sum(write => write.length)
  }
}
