import ./units { hour }

fn good() -> Config {
  Config { start: day, intervals: [1, max_time], bits_per_second: [1] }
}

test "each setting is checked" {
  good().check()
  expect Config { ..good(), start: each(-1, max_time) }.check() fails :start
  expect Config { ..good(), utc_offset: each(-day, day) }.check() fails :utc_offset
  expect Config { ..good(), intervals: [] }.check() fails :intervals
  expect Config { ..good(), intervals: [1, each(0, max_time + 1)] }.check() fails :intervals
  expect Config { ..good(), bits_per_second: [] }.check() fails :speeds
  expect Config { ..good(), bits_per_second: [1, 0] }.check() fails :speeds
  expect Config { ..good(), max_bursts: 0 }.check() fails :max_bursts
  expect Config { ..good(), max_gap: 0 }.check() fails :max_gap
  expect Config { ..good(), limit: each(-1, max_time + 1) }.check() fails :limit
  expect Config { ..good(), step: each(-1, 0) }.check() fails :step
  expect Config { ..good(), grace: -1 }.check() fails :grace
}

expect good().first_midnight() == day
expect Config { ..good(), start: 2 * day - 1 }.first_midnight() == day
expect Config { ..good(), utc_offset: 2 * hour }.first_midnight() == 22 * hour
expect Config { ..good(), start: 0, utc_offset: -5 * hour }.first_midnight() == -19 * hour
