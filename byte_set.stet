// Counts the distinct bytes that some writes to one disk have touched.

pub type Offset = Int where it >= 0

// The bytes from `start` up to, but not including, `end`.
pub data Extent { start: Offset, end: Offset } where start < end

// Every disk may hold this many extents in every open interval, so it has to be small.
const min_merge_size = 8

// New extents are only appended, and are merged whenever the list has doubled. So an addition takes
// constant time on average, and memory follows the distinct extents and not the writes.
pub type ByteSet { extents: List<Extent> = [], merge_size: Int = min_merge_size }

pub fn ByteSet.new() -> ByteSet {
  claim every byte: Int { not result.has(byte) }
  claim result.distinct() == 0

  proof lengths_add_up([], Int.max_value())
  ByteSet {}
}

pub spec fn ByteSet.has(self, byte: Int) -> Bool { covers(@extents, byte) }

// The number of bytes in the set, found by asking about every possible offset in turn.
pub spec fn ByteSet.distinct(self) -> Int { covered_below(@extents, Int.max_value()) }

pub fn ByteSet.add(edit self, extent: Extent) {
  claim every byte: Int {
    @has(byte) == ((old self).has(byte) or extent.start <= byte < extent.end)
  }

  claim @distinct()
    == (old self).distinct()
      + range_list(extent.start, extent.end).count(byte => not (old self).has(byte))

  spec before = @extents
  @extents.push(extent)
  if @extents.size >= @merge_size {
    @extents = merged(replace(edit @extents, []))
    @merge_size = max(2 * @extents.size, min_merge_size)
  }

  proof new_bytes_are_counted(before, extent, @extents, Int.max_value())
}

pub fn ByteSet.count(self) -> Int {
  claim result == @distinct()

  apart = merged(@extents)
  proof lengths_add_up(apart, Int.max_value())
  apart.sum(extent => extent.end - extent.start)
}

fn merged(take extents: List<Extent>) -> List<Extent> {
  claim are_apart(result)
  claim every byte: Int { covers(result, byte) == covers(old extents, byte) }

  extents.sort_by_int(extent => extent.start)
  join(edit extents)
  extents
}

// Joins the extents that overlap or touch. It works in place, since short lists are merged often.
fn join(edit extents: List<Extent>) {
  proved require extents.sorted((a, b) => a.start < b.start)
  claim are_apart(extents)
  claim every byte: Int { covers(extents, byte) == covers(old extents, byte) }

  var kept = 0
  for at in 0..extents.size {
    invariant extents[at..] == (old extents)[at..]

    // The kept extents cover just the bytes that were seen so far.
    invariant every byte: Int {
      covers(extents[..kept], byte) == covers((old extents)[..at], byte)
    }

    // They cover each of them once.
    invariant are_apart(extents[..kept])
    invariant if kept > 0 { extents[kept - 1].start <= (old extents)[at - 1].start }

    extent = extents[at]
    if kept > 0 and extent.start <= extents[kept - 1].end {
      last = extents[kept - 1]
      extents[kept - 1] = Extent { start: last.start, end: max(last.end, extent.end) }
    } else {
      extents[kept] = extent
      kept += 1
    }
  }

  extents.truncate(kept)
}

spec fn covers(extents: [Extent], byte: Int) -> Bool {
  any extent in extents { extent.start <= byte < extent.end }
}

spec fn covered_below(extents: [Extent], limit: Int) -> Int {
  decreases limit
  claim 0 <= result <= max(limit, 0)

  if limit <= 0 {
    0
  } else {
    covered_below(extents, limit - 1) + Int(covers(extents, limit - 1))
  }
}

spec fn are_apart(extents: [Extent]) -> Bool {
  every i in 0..extents.size {
    every j in 0..i { extents[j].end < extents[i].start }
  }
}

proof fn lengths_add_up(extents: [Extent], limit: Int) {
  require are_apart(extents), every extent in extents { extent.end <= limit }
  claim covered_below(extents, limit) == extents.sum(extent => extent.end - extent.start)

  if extents.last() is some(last) {
    rest = extents[..extents.size - 1]
    lengths_add_up(rest, limit)
    last_is_counted(extents, limit)
  }
}

proof fn last_is_counted(extents: [Extent], limit: Int) {
  require are_apart(extents), extents.size > 0
  decreases limit

  spec last = extents[extents.size - 1]
  claim covered_below(extents, limit)
    == covered_below(extents[..extents.size - 1], limit) + max(min(limit, last.end) - last.start, 0)

  if limit > 0 { last_is_counted(extents, limit - 1) }
}

proof fn new_bytes_are_counted(before: [Extent], added: Extent, after: [Extent], limit: Int) {
  require limit <= Int.max_value()
  require every byte: Int {
    covers(after, byte) == (covers(before, byte) or added.start <= byte < added.end)
  }

  decreases limit
  claim covered_below(after, limit)
    == covered_below(before, limit)
      + range_list(added.start, min(added.end, limit)).count(byte => not covers(before, byte))

  if limit > 0 { new_bytes_are_counted(before, added, after, limit - 1) }
}
