// Collects the writes of one copying interval, on all the disks.

import ./byte_set { ByteSet, Extent }
import ./units { AnyTime, ByteCount, Time }
import ./writes { SpecBatch, Write, batch_of, distinct_bytes, is_written }

// What one interval gives a link to send. It can't be sent before `cut`, when the interval ends.
pub data Batch { first_write: Time, last_write: Time, cut: AnyTime, bytes: ByteCount }

pub spec fn Batch.to_spec(self) -> SpecBatch {
  SpecBatch { first_write: @first_write, last_write: @last_write, cut: @cut, bytes: @bytes }
}

pub type Changes {
  pub readonly first_write: Time,
  pub readonly cut: AnyTime,
  last_write: Time,
  disks: Map<Int, ByteSet>,
  pub readonly writes: ProofOnly<List<Write>> = proof_only([]),
}
  // Each disk has marked the bytes that its own writes touched, and no others.
  claim every disk: Int, byte: Int {
    (@disks.get(disk) is some(set) and set.has(byte)) == is_written(@writes, disk, byte)
  }
  claim @disks.values().sum(set => set.distinct()) == distinct_bytes(@writes)
  claim if @writes.last() is some(last) { last.time == @last_write }

pub fn Changes.new(first_write: Time, cut: AnyTime) -> Changes {
  claim result.first_write == first_write and result.cut == cut
  claim result.writes == []

  Changes { first_write, cut, last_write: first_write, disks: Map() }
}

pub fn Changes.add(edit self, time: Time, disk: Int, extent: Extent) {
  spec write = Write { time, disk, offset: extent.start, length: extent.end - extent.start }
  claim @writes == old @writes + [write]

  @last_write = time
  @writes = proof_only(@writes + [write])
  @disks.get_or_insert(disk, ByteSet.new()).add(extent)
}

// Returns the batch for the writes so far. More can still be added afterward.
pub fn Changes.batch(self) -> Batch {
  proved require distinct_bytes(@writes) <= Int.max_value()

  // Each marked byte counts once.
  claim result.bytes == distinct_bytes(@writes)
  claim result.first_write == @first_write and result.cut == @cut
  claim if @writes.size > 0 and @writes[0].time == @first_write {
    result.to_spec() == batch_of(@writes, @cut)
  }

  var bytes = 0
  for _, set in @disks {
    invariant bytes >= 0
      and bytes + _rest.entry_list().sum(entry => entry.value.distinct()) == distinct_bytes(@writes)

    bytes += set.count()
  }

  Batch { first_write: @first_write, last_write: @last_write, cut: @cut, bytes }
}
