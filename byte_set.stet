// Counts the distinct bytes that some writes to one disk have touched.

pub type Offset = Int where it >= 0

// The bytes from `start` up to, but not including, `end`.
pub data Extent { start: Offset, end: Offset } where start < end

// Merging fewer extents than this would cost more time than their memory is worth.
const min_merge_size = 1024

// New extents are only appended, and are merged whenever the list has doubled. So an addition takes
// constant time on average, and memory follows the distinct extents and not the writes.
pub type ByteSet { extents: List<Extent> = [], merge_size: Int = min_merge_size }

pub fn ByteSet.new() -> ByteSet {
  claim every byte: Int { not result.has(byte) }
  claim result.distinct() == 0

  proof lengths_add_up([], Int.max_value())
  ByteSet {}
}

pub spec fn ByteSet.has(self, byte: Int) -> Bool { covers(@extents, byte) }

// The number of bytes in the set, found by asking about every possible offset in turn.
pub spec fn ByteSet.distinct(self) -> Int { covered_below(@extents, Int.max_value()) }

pub fn ByteSet.add(edit self, extent: Extent) {
  claim every byte: Int {
    @has(byte) == ((old self).has(byte) or extent.start <= byte < extent.end)
  }

  claim @distinct()
    == (old self).distinct()
      + range_list(extent.start, extent.end).count(byte => not (old self).has(byte))

  spec before = @extents
  @extents.push(extent)
  if @extents.size >= @merge_size {
    @extents = merged(replace(edit @extents, []))
    @merge_size = max(2 * @extents.size, min_merge_size)
  }

  proof new_bytes_are_counted(before, extent, @extents, Int.max_value())
}

pub fn ByteSet.count(self) -> Int {
  claim result == @distinct()

  apart = merged(@extents)
  proof lengths_add_up(apart, Int.max_value())
  apart.sum(extent => extent.end - extent.start)
}

fn merged(take extents: List<Extent>) -> List<Extent> {
  claim are_apart(result)
  claim every byte: Int { covers(result, byte) == covers(old extents, byte) }

  extents.sort_by_int(extent => extent.start)
  joined(extents)
}

// Joins the extents that overlap or touch.
fn joined(extents: [Extent]) -> List<Extent> {
  proved require extents.sorted((a, b) => a.start < b.start)
  claim are_apart(result)
  claim every byte: Int { covers(result, byte) == covers(extents, byte) }

  var apart = List<Extent>()
  for at, extent in extents {
    // `apart` covers just the bytes that were seen so far.
    invariant every byte: Int { covers(apart, byte) == covers(extents[..at], byte) }

    // It covers each of them once.
    invariant are_apart(apart)
    invariant if apart.last() is some(last) { at > 0 and last.start <= extents[at - 1].start }

    if apart.last() is some(last) and extent.start <= last.end {
      apart[apart.size - 1] = Extent { start: last.start, end: max(last.end, extent.end) }
    } else {
      apart.push(extent)
    }
  }

  apart
}

spec fn covers(extents: [Extent], byte: Int) -> Bool {
  any extent in extents { extent.start <= byte < extent.end }
}

spec fn covered_below(extents: [Extent], limit: Int) -> Int {
  decreases limit
  claim 0 <= result <= max(limit, 0)

  if limit <= 0 {
    0
  } else {
    covered_below(extents, limit - 1) + Int(covers(extents, limit - 1))
  }
}

spec fn are_apart(extents: [Extent]) -> Bool {
  every i in 0..extents.size {
    every j in 0..i { extents[j].end < extents[i].start }
  }
}

proof fn lengths_add_up(extents: [Extent], limit: Int) {
  require are_apart(extents), every extent in extents { extent.end <= limit }
  claim covered_below(extents, limit) == extents.sum(extent => extent.end - extent.start)

  if extents.last() is some(last) {
    rest = extents[..extents.size - 1]
    lengths_add_up(rest, limit)
    last_is_counted(extents, limit)
  }
}

proof fn last_is_counted(extents: [Extent], limit: Int) {
  require are_apart(extents), extents.size > 0
  decreases limit

  spec last = extents[extents.size - 1]
  claim covered_below(extents, limit)
    == covered_below(extents[..extents.size - 1], limit) + max(min(limit, last.end) - last.start, 0)

  if limit > 0 { last_is_counted(extents, limit - 1) }
}

proof fn new_bytes_are_counted(before: [Extent], added: Extent, after: [Extent], limit: Int) {
  require limit <= Int.max_value()
  require every byte: Int {
    covers(after, byte) == (covers(before, byte) or added.start <= byte < added.end)
  }

  decreases limit
  claim covered_below(after, limit)
    == covered_below(before, limit)
      + range_list(added.start, min(added.end, limit)).count(byte => not covers(before, byte))

  if limit > 0 { new_bytes_are_counted(before, added, after, limit - 1) }
}
