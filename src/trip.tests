import ./samples { minute_junction }

const legs = [Leg { signal: 0, travel: 35 }, Leg { signal: 1, travel: 40 }]

fn two_signals() -> List<Signal> { List.filled(2, Signal(minute_junction)) }

test "a grant at one signal brings the bus to the next on green" {
  var signals = two_signals()
  trip = follow(edit signals, legs, departs: 0, made: [], now: -1)
  expect trip.crossings == [35, 75]
  expect trip.loans == [(0, Loan { cycle: 0, kind: :longer_green, seconds: 6, repayments: [6] })]
}

test "without that grant, it needs one at the next signal instead" {
  var signals = two_signals()
  _ = follow(edit signals, legs[..1], departs: -4, made: [], now: -5)
  trip = follow(edit signals, legs, departs: 0, made: [], now: -5)
  expect trip.crossings == [60, 112]
  expect trip.loans == [(1, Loan { cycle: 1, kind: :earlier_green, seconds: 8, repayments: [8] })]
}

test "a bus on its way goes on from its last crossing" {
  var signals = two_signals()
  expect follow(edit signals, legs, departs: 0, made: [60], now: 105).crossings == [60, 120]
}
