import random
import ./samples { any_junction, minute_junction }

fn longer(cycle: Int, seconds: Int, take repayments: List<Int>) -> Loan {
  Loan { cycle, kind: :longer_green, seconds, repayments }
}

fn earlier(cycle: Int, seconds: Int, take repayments: List<Int>) -> Loan {
  Loan { cycle, kind: :earlier_green, seconds, repayments }
}

fn Signal.changes(self, cycle: Int) -> (Int, Int, Int, Int) {
  lights = @lights(cycle)
  (lights.corridor_ends, lights.cross_starts, lights.cross_ends, lights.corridor_returns)
}

test "a longer green delays the cross street, which then starts early until it's repaid" {
  var signal = Signal(minute_junction)
  expect signal.enter(longer(0, 8, [5, 3]))
  expect signal.changes(0) == (38, 41, 57, 60)
  expect signal.changes(1) == (25, 28, 57, 60)
  expect signal.changes(2) == (27, 30, 57, 60)
  expect signal.changes(3) == (30, 33, 57, 60)
}

test "an earlier green ends the cross street's turn sooner" {
  var signal = Signal(minute_junction)
  expect signal.enter(earlier(0, 8, [8]))
  expect signal.changes(0) == (30, 33, 49, 52)
}

test "a loan that's unsafe or isn't repaid is refused" {
  var signal = Signal(minute_junction)
  expect signal.enter(longer(0, 8, [0, 8]))
  before = copy signal
  loan = each(
    longer(5, 13, [7, 6]),  // It shortens the walk beside the cross street.
    longer(5, 11, [11]),    // Its repayment shortens the walk beside the corridor.
    longer(1, 3, [3]),      // So does this one's, on top of the first loan's.
    longer(5, 8, [7]),      // It's a second short.
    longer(5, 8, [9, -1]),
    longer(5, 8, [0, 0, 8]),  // It's a cycle late.
    earlier(0, 1, [1]),       // The cycle already lends.
    longer(2, 1, [1]),        // The cycle is repaying.
    longer(-1, 1, [1]),       // It would be repaid by a cycle that lends.
  )
  expect not signal.enter(loan)
  expect (signal.junction, signal.cycles) == (before.junction, before.cycles)
}

const long_ago = -1000

fn lone_bus(ready: Time, junction: Junction = minute_junction) -> Crossing {
  var signal = Signal(junction)
  signal.let_through(ready, long_ago)
}

test "a bus borrows only what helps it" {
  expect lone_bus(29) == Crossing { at: 29, loan: none }
  expect lone_bus(30) == Crossing { at: 30, loan: longer(0, 1, [1]) }
  expect lone_bus(37) == Crossing { at: 37, loan: longer(0, 8, [8]) }
  expect lone_bus(38) == Crossing { at: 52, loan: earlier(0, 8, [8]) }
  expect lone_bus(59) == Crossing { at: 59, loan: earlier(0, 1, [1]) }
  expect lone_bus(30, Junction { ..minute_junction, lendable: 0 })
    == Crossing { at: 60, loan: none }
}

test "a cycle lends once, and later buses may use that green" {
  var signal = Signal(minute_junction)
  _ = signal.let_through(33, long_ago)
  expect signal.let_through(31, long_ago) == Crossing { at: 31, loan: none }
  expect signal.let_through(34, long_ago) == Crossing { at: 60, loan: none }
}

test "a repayment leaves a planned bus its green, and the loan shrinks to fit" {
  var signal = Signal(minute_junction)
  _ = signal.let_through(60 + 27, long_ago)
  _ = signal.let_through(120 + 26, long_ago)
  expect signal.let_through(36, long_ago) == Crossing { at: 55, loan: earlier(0, 5, [2, 3]) }
}

test "a bus that meets a repayment waits" {
  var signal = Signal(minute_junction)
  _ = signal.let_through(37, long_ago)
  expect signal.let_through(60 + 22, long_ago) == Crossing { at: 120, loan: none }
}

test "a cycle that has begun doesn't lend" {
  var signal = Signal(minute_junction)
  expect signal.let_through(30, now: 0) == Crossing { at: 60, loan: none }
  expect signal.let_through(30, now: -1).at == 30
}

fn retime_any(edit junction: Junction, now: Time, edit rng: random.Rng) {
  junction = junction.changed_to(any_junction(edit rng), now, is_in_debt: false) catch _ { return }
}

test "through any retimings, the corridor's green lasts for the walk that it began with" (
  seed: u64,
) {
  var rng = random.new(seed), junction = any_junction(edit rng)
  var walk_ends: Time? = none  // for those who are crossing with the corridor's green
  var was_green = true
  for now in 0..300 {
    cycle = Signal(junction).shown_at(now)
    is_green = cycle.corridor_starts <= now < cycle.corridor_ends
    if is_green and not was_green { walk_ends = now + junction.corridor.walk }
    if walk_ends is some(ends) and now < ends { expect is_green }
    was_green = is_green

    while rng.below(6) == 0 { retime_any(edit junction, now, edit rng) }
  }
}

test "through any retimings, the corridor's green ends by when it was to as it began" (seed: u64) {
  var rng = random.new(seed), junction = any_junction(edit rng)
  var due: Time? = none
  for now in 0..300 {
    cycle = Signal(junction).shown_at(now)
    is_green = cycle.corridor_starts <= now < cycle.corridor_ends
    due = if is_green { due else cycle.corridor_ends } else { none }
    if due is some(ends) { expect now < ends }

    while rng.below(6) == 0 { retime_any(edit junction, now, edit rng) }
  }
}
