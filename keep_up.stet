// What it means to keep up with a study's average rate of change. None of this runs.

import ./limit { most_steps }
import ./need { Need }

// A link of this speed can send the bytes within `length` microseconds.
pub spec fn can_send(speed: Int, bytes: Int, length: Int) -> Bool {
  speed * length >= 8_000_000 * bytes
}

// The need is the least positive multiple of the step that can send the bytes in that time.
pub spec fn is_keep_up_speed(need: Need, bytes: Int, length: Int, limit: Int, step: Int) -> Bool {
  match need {
    :no_limit => limit == 0
    :impossible => limit != 0 and not can_send(most_steps(step) * step, bytes, length)
    :speed(speed) => limit != 0
      and 1 <= step <= speed
      and speed % step == 0
      and can_send(speed, bytes, length)
      and (speed == step or not can_send(speed - step, bytes, length))
  }
}

// The multiples of the step that can send the bytes in time are just those from the need on.
pub proof fn keep_up_divides(
  need: Need,
  bytes: Int,
  length: Int,
  limit: Int,
  step: Int,
  speed: Int,
) {
  require is_keep_up_speed(need, bytes, length, limit, step), limit != 0, length >= 1
  require 1 <= step <= speed <= Int.max_value(), speed % step == 0
  claim can_send(speed, bytes, length) == (need is :speed(least) and speed >= least)
}

pub proof fn one_need_keeps_up(a: Need, b: Need, bytes: Int, length: Int, limit: Int, step: Int) {
  require is_keep_up_speed(a, bytes, length, limit, step),
    is_keep_up_speed(b, bytes, length, limit, step)
  require length >= 1
  claim a == b
}
