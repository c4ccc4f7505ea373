// The writes that can't be counted yet, because an earlier one may still come.

import ./writes { Write }

// It's a heap, so a write takes little time however many are waiting, and however late it is.
pub type Waiting { heap: Heap<Write> = Heap() }
  claim is_heap(@heap.items(), is_earlier)

fn is_earlier(a: Write, b: Write) -> Bool { a.time < b.time }

pub fn Waiting.new() -> Waiting {
  claim result.writes() == []

  Waiting {}
}

// These are in no particular order.
pub spec fn Waiting.writes(self) -> [Write] { @heap.items() }

pub fn Waiting.add(edit self, write: Write) {
  claim is_permutation(@writes(), (old self).writes() + [write])

  @heap.push(write, is_earlier)
}

// Removes the earliest write, unless it's after `time`.
pub fn Waiting.pop_by(edit self, time: Int) -> Write? {
  claim match result {
    some(first) => first.time <= time
      and is_permutation(@writes() + [first], (old self).writes())
      and every write in @writes() { first.time <= write.time }
    none => @writes() == (old self).writes() and every write in @writes() { time < write.time }
  }

  first = try @heap.peek()
  if first.time <= time { @heap.pop(is_earlier) } else { none }
}
