// A write, and what some writes amount to. Only claims use the spec functions.

// `disk` is any number that the agent chooses. `offset` and `length` are in bytes.
pub data Write { time: Int, disk: Int, offset: Int, length: Int }

pub fn Write.has_valid_range(self) -> Bool {
  @offset >= 0 and 0 <= @length <= Int.max_value() - @offset
}

// Whether any of the writes touches a byte.
pub spec fn is_written(writes: [Write], disk: Int, byte: Int) -> Bool {
  any write in writes {
    write.disk == disk and write.offset <= byte < write.offset + write.length
  }
}

// Counts each byte of each disk once, at the first write that touches it.
pub spec fn distinct_bytes(writes: [Write]) -> Int {
  last = writes.last() else return 0
  earlier = writes[..writes.size - 1]
  bytes = range_list(last.offset, last.offset + last.length)
  distinct_bytes(earlier) + bytes.count(byte => not is_written(earlier, last.disk, byte))
}
