import ./samples { minute_junction }

fn longer(cycle: Int, seconds: Int, take repayments: List<Int>) -> Loan {
  Loan { cycle, kind: :longer_green, seconds, repayments }
}

fn earlier(cycle: Int, seconds: Int, take repayments: List<Int>) -> Loan {
  Loan { cycle, kind: :earlier_green, seconds, repayments }
}

fn Signal.changes(self, cycle: Int) -> (Int, Int, Int, Int) {
  lights = @lights(cycle)
  (lights.corridor_ends, lights.cross_starts, lights.cross_ends, lights.corridor_returns)
}

test "a longer green delays the cross street, which then starts early until it's repaid" {
  var signal = Signal(minute_junction)
  expect signal.enter(longer(0, 8, [5, 3]))
  expect signal.changes(0) == (38, 41, 57, 60)
  expect signal.changes(1) == (25, 28, 57, 60)
  expect signal.changes(2) == (27, 30, 57, 60)
  expect signal.changes(3) == (30, 33, 57, 60)
}

test "an earlier green ends the cross street's turn sooner" {
  var signal = Signal(minute_junction)
  expect signal.enter(earlier(0, 8, [8]))
  expect signal.changes(0) == (30, 33, 49, 52)
}

test "a loan that's unsafe or isn't repaid is refused" {
  var signal = Signal(minute_junction)
  expect signal.enter(longer(0, 8, [0, 8]))
  before = copy signal
  loan = each(
    longer(5, 13, [7, 6]),  // It shortens the walk beside the cross street.
    longer(5, 11, [11]),    // Its repayment shortens the walk beside the corridor.
    longer(1, 3, [3]),      // So does this one's, on top of the first loan's.
    longer(5, 8, [7]),      // It's a second short.
    longer(5, 8, [9, -1]),
    longer(5, 8, [0, 0, 8]),  // It's a cycle late.
    earlier(0, 1, [1]),       // The cycle already lends.
    longer(2, 1, [1]),        // The cycle is repaying.
    longer(-1, 1, [1]),       // It would be repaid by a cycle that lends.
  )
  expect not signal.enter(loan)
  expect signal == before
}
