import ./samples { minute_junction }

test "cycles repeat before and after the first one" {
  junction = Junction { ..minute_junction, first_cycle: 100 }
  expect junction.cycle_length() == 60
  expect [39, 40, 99, 100, 159, 160].map(time => junction.cycle_at(time)) == [-2, -1, -1, 0, 0, 1]
  expect junction.start_of(-1) == 40
}
