// Finds the keep-up speed, which is a study's average rate of change, rounded up to a step.

import ./keep_up { is_keep_up_speed }
import ./link { byte_time }
import ./need { Need }
import ./units { ByteCount, LagLimit, Speed }

pub fn keep_up_speed(bytes: ByteCount, length: Int, limit: LagLimit, step: Speed) -> Need {
  proved require length >= 1
  claim is_keep_up_speed(result, bytes, length, limit, step)

  if limit == 0 { return :no_limit }
  per_step = i128(length) * step
  steps = max((i128(bytes) * byte_time + per_step - 1) / per_step, 1)
  if steps > Int.max_value() / step { :impossible } else { :speed(Int(steps) * step) }
}
