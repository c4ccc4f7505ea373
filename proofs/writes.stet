// Writes at the same time may be counted in any order.

part of writes

pub proof fn ties_are_irrelevant(a: [Write], b: [Write], interval: Int, origin: Int) {
  require are_in_time_order(a), are_in_time_order(b), is_permutation(a, b)
  decreases a.size
  claim batches_of(a, interval, origin) == batches_of(b, interval, origin)

  same_ends(a, b)
  if a.last() is some(last) {
    cut = cut_after(last.time, interval, origin)
    permutation_filter(a, b, write => cut_after(write.time, interval, origin) == cut)
    permutation_filter(a, b, write => cut_after(write.time, interval, origin) != cut)
    inside_a = a.filter(write => cut_after(write.time, interval, origin) == cut)
    inside_b = b.filter(write => cut_after(write.time, interval, origin) == cut)
    same_ends(inside_a, inside_b)
    same_distinct_bytes(inside_a, inside_b)
    ties_are_irrelevant(
      a.filter(write => cut_after(write.time, interval, origin) != cut),
      b.filter(write => cut_after(write.time, interval, origin) != cut),
      interval,
      origin,
    )
  }
}

proof fn same_ends(a: [Write], b: [Write]) {
  require are_in_time_order(a), are_in_time_order(b), is_permutation(a, b)
  claim a.first()?.time == b.first()?.time and a.last()?.time == b.last()?.time
}

proof fn same_distinct_bytes(a: [Write], b: [Write]) {
  require is_permutation(a, b)
  decreases a.size
  claim distinct_bytes(a) == distinct_bytes(b)

  if a.last() is some(last) and b.find(last) is some(at) {
    rest_a = a[..a.size - 1]
    rest_b = b[..at] + b[at + 1..]
    may_come_last(b[..at], last, b[at + 1..])
    same_distinct_bytes(rest_a, rest_b)
    same_next_write(rest_a, rest_b, last)
  }
}

// The bytes of a disk, between two offsets, that none of the writes touches.
spec fn unwritten(writes: [Write], disk: Int, from: Int, until: Int) -> Int {
  range_list(from, until).count(byte => not is_written(writes, disk, byte))
}

proof fn same_next_write(a: [Write], b: [Write], write: Write) {
  require is_permutation(a, b), distinct_bytes(a) == distinct_bytes(b)
  claim distinct_bytes(a + [write]) == distinct_bytes(b + [write])

  same_unwritten(a, b, write.disk, write.offset, write.offset + write.length)
}

proof fn same_unwritten(a: [Write], b: [Write], disk: Int, from: Int, until: Int) {
  require is_permutation(a, b)
  decreases until - from
  claim unwritten(a, disk, from, until) == unwritten(b, disk, from, until)

  if from < until { same_unwritten(a, b, disk, from, until - 1) }
}

proof fn may_come_last(before: [Write], moved: Write, after: [Write]) {
  claim distinct_bytes(before + [moved] + after) == distinct_bytes(before + after + [moved])

  if after.last() is some(last) {
    between = after[..after.size - 1]
    may_come_last(before, moved, between)
    same_next_write(before + [moved] + between, before + between + [moved], last)
    last_two_may_swap(before + between, moved, last)
  }
}

// Whichever comes second loses just the new bytes that the two share.
proof fn last_two_may_swap(earlier: [Write], a: Write, b: Write) {
  claim distinct_bytes(earlier + [a] + [b]) == distinct_bytes(earlier + [b] + [a])

  overlap_is_lost(earlier, a, b.disk, b.offset, b.offset + b.length)
  overlap_is_lost(earlier, b, a.disk, a.offset, a.offset + a.length)
}

proof fn overlap_is_lost(earlier: [Write], write: Write, disk: Int, from: Int, until: Int) {
  decreases until - from

  spec shared =
    unwritten(earlier, disk, max(from, write.offset), min(until, write.offset + write.length))
  claim unwritten(earlier + [write], disk, from, until)
    == unwritten(earlier, disk, from, until) - if disk == write.disk { shared } else { 0 }

  if from < until { overlap_is_lost(earlier, write, disk, from, until - 1) }
}
