import ./samples { minute_junction }

test "cycles repeat before and after the first one" {
  junction = Junction { ..minute_junction, first_cycle: 100 }
  expect junction.cycle_length() == 60
  expect [39, 40, 99, 100, 159, 160].map(time => junction.cycle_at(time)) == [-2, -1, -1, 0, 0, 1]
  expect junction.start_of(-1) == 40
}

test "any cycle's start names the same timing" {
  expect minute_junction.is_timed_like(Junction {
    ..minute_junction,
    first_cycle: 120,
    lendable: 0,
  })

  expect not minute_junction.is_timed_like(Junction { ..minute_junction, first_cycle: 121 })
  expect not minute_junction.is_timed_like(Junction { ..minute_junction, repay_within: 1 })
}
