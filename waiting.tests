test "writes come out in order of time, up to and including the time asked for" (
  times: List<u8>,
  until: u8,
) {
  var waiting = Waiting.new()
  for disk, time in times { waiting.add(Write { time, disk, offset: 0, length: 1 }) }

  var popped = List<Int>()
  while waiting.pop_by(until) is some(write) {
    expect times[write.disk] == write.time
    popped.push(write.time)
  }

  expect popped == times.filter(time => time <= until).map(time => Int(time)).sorted()
  expect waiting.heap.size == times.size - popped.size
}
