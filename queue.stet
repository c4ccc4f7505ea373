// The batches of one candidate interval, numbered from 0. All of its links read the same queue,
// each from its own position.

import ./changes { Batch }
import ./units { ByteCount }
import ./writes { SpecBatch }

pub type BatchNumber = Int where it >= 0

pub type Queue {
  kept: Deque<Batch> = Deque(),
  pub readonly dropped: BatchNumber = 0,
  pub readonly total_bytes: ByteCount = 0,  // This includes the batches that were dropped.
  pub readonly history: ProofOnly<List<SpecBatch>> = proof_only([]),  // So does this.
}
  claim @dropped + @kept.size == @history.size
  claim every at, batch in @kept.items() { batch.to_spec() == @history[@dropped + at] }
  claim @total_bytes == @history.sum(batch => batch.bytes)
  claim every batch in @history { batch.bytes >= 1 }
  claim @history.size <= @total_bytes

pub fn Queue.new() -> Queue { Queue {} }

// The number that the next batch will get.
pub fn Queue.end(self) -> Int { @dropped + @kept.size }

pub fn Queue.batch(self, number: Int) -> Batch {
  proved require @dropped <= number < @history.size

  @kept[number - @dropped]
}

// Adds a batch. A report counts an interval that's still open as far as it has got, so this
// replaces an earlier version of the same batch.
pub fn Queue.put(edit self, batch: Batch) {
  proved require batch.bytes >= 1
  spec before = old @history
  spec replaces = old @dropped < before.size and before[before.size - 1].cut == batch.cut
  proved require before[..before.size - Int(replaces)].sum(each => each.bytes) + batch.bytes
    <= Int.max_value()
  claim @history == before[..before.size - Int(replaces)] + [batch.to_spec()]

  if @kept.last() is some(last) and last.cut == batch.cut {
    @total_bytes -= last.bytes
    @kept.pop_back()
    @history = proof_only(@history[..@history.size - 1])
  }

  @total_bytes += batch.bytes
  @kept.push_back(batch)
  @history = proof_only(@history + [batch.to_spec()])
}

// Frees the batches that every link has delivered.
pub fn Queue.drop_before(edit self, number: Int) {
  proved require @dropped <= number <= @history.size
  claim @history == old @history and @dropped == number

  while @dropped < number {
    @kept.pop_front()
    @dropped += 1
  }
}
