import ./units { max_time, second }

// In 8 seconds, it takes a bit a second for each byte.
fn speed_for(bytes: ByteCount, step: Speed) -> Need { keep_up_speed(bytes, 8 * second, 1, step) }

const most = Int.max_value()

expect speed_for(0, 10) == :speed(10)
expect speed_for(100, 10) == :speed(100)
expect speed_for(101, 10) == :speed(110)
expect speed_for(most, 1) == :speed(most)
expect speed_for(most - 1, 2) == :speed(most - 1)
expect speed_for(most, 2) == :impossible
expect keep_up_speed(most, 1, 1, 1) == :impossible
expect keep_up_speed(most, max_time, 1, most) == :speed(most)
expect keep_up_speed(100, second, 0, 10) == :no_limit
