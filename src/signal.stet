// One junction's cycles, with what each lends and repays. All lending goes through this module.
part shown_cycle, proofs/retiming, proofs/signal

import ./junction { Junction, LastCycle, Time, cycles_are_in_step, is_time, rest_of_cycle }

// Either way the seconds come from the cycle's cross green: a longer corridor green takes them from
// its start, and an earlier one from its end.
pub type Kind = longer_green | earlier_green

pub data Loan {
  cycle: Int,
  kind: Kind,
  seconds: Int,
  repayments: List<Int>,  // The seconds repaid in the next cycle, the one after it, and so on.
}

pub spec fn Loan.is_repaid_within(self, cycles: Int) -> Bool {
  @repayments.size <= cycles
    and @repayments.sum() == @seconds
    and every seconds in @repayments { seconds >= 0 }
}

pub spec fn Loan.is_allowed(self, junction: Junction, now: Time) -> Bool {
  @seconds <= junction.lendable and junction.start(@cycle) > now
}

// Whether this is one of the seconds that the loan turns green for the corridor.
pub spec fn Loan.covers(self, junction: Junction, time: Int) -> Bool {
  (cycle, position) = junction.place(time)
  cycle == @cycle and match @kind {
    :longer_green => 0 <= position - junction.corridor.green < @seconds
    :earlier_green => position >= junction.cycle_length() - @seconds
  }
}

// Whether it borrows less than `other`, or as much without passing over a longer green.
spec fn Loan.is_as_modest_as(self, other: Loan) -> Bool {
  @seconds < other.seconds
    or (@seconds == other.seconds and (@kind is :longer_green or other.kind is :earlier_green))
}

spec fn Loan.repaid_in(self, cycle: Int) -> Int {
  if @cycle < cycle <= @cycle + @repayments.size { @repayments[cycle - @cycle - 1] } else { 0 }
}

// How a cycle differs from the usual one. It can't both lend and repay, so a debt is never paid
// with another loan. A repayment ends the corridor green early and gives the cross street the time.
type Shift = usual | lends(Kind, Int) | repays(Int)

data Cycle {
  shift: Shift = :usual,
  promised: Int = 0,  // How long the corridor green has to last for the buses planned so far.
}

fn Cycle.lent(self) -> Int {
  if @shift is :lends(_, seconds) { seconds } else { 0 }
}

fn Cycle.repaid(self) -> Int {
  if @shift is :repays(seconds) { seconds } else { 0 }
}

spec fn Cycle.is_safe_at(self, junction: Junction) -> Bool {
  0 <= @promised <= junction.corridor.green and match @shift {
    :usual => true
    :lends(_, seconds) => 1 <= seconds <= junction.cross.green - junction.cross.walk
    :repays(seconds) =>
      1 <= seconds <= junction.corridor.green - max(junction.corridor.walk, @promised)
  }
}

fn cycle_in(cycles: Map<Int, Cycle>, number: Int) -> Cycle { cycles.get(number) else Cycle {} }

// When a cycle's lights change, in seconds from its usual start.
pub data Lights { corridor_ends: Int, cross_starts: Int, cross_ends: Int, corridor_returns: Int }

pub spec fn loan_in(loans: SpecMap<Time, Loan>, junction: Junction, cycle: Int) -> Loan? {
  if is_time(junction.start(cycle)) { loans.get(junction.start(cycle)) } else { none }
}

// What a cycle owes for the loans of the `count` cycles before it.
pub spec fn owed_in(loans: SpecMap<Time, Loan>, junction: Junction, cycle: Int, count: Int) -> Int {
  if count <= 0 { return 0 }
  owed_in(loans, junction, cycle, count - 1)
    + if loan_in(loans, junction, cycle - count) is some(loan) { loan.repaid_in(cycle) } else { 0 }
}

pub type Signal {
  pub readonly junction: Junction,
  cycles: Map<Int, Cycle>,                             // A cycle that isn't here is a usual one.
  pub readonly loans: ProofOnly<SpecMap<Time, Loan>>,  // by the start of the cycle that lends
}
  claim every number: Int { cycle_in(@cycles, number).is_safe_at(@junction) }
  claim every start: Time {
    if @loans.get(start) is some(loan) {
      @junction.start(loan.cycle) == start
        and loan.is_repaid_within(@junction.repay_within)
        and if @junction.changeover is some(changeover) { start >= changeover.takes_effect }
    }
  }

  // Each cycle lends and repays exactly what the loans say.
  claim every number: Int {
    match loan_in(@loans, @junction, number) {
      some(loan) => cycle_in(@cycles, number).shift == :lends(loan.kind, loan.seconds)
      none => cycle_in(@cycles, number).lent() == 0
    }
  }
  claim every number: Int {
    cycle_in(@cycles, number).repaid() == owed_in(@loans, @junction, number, @junction.repay_within)
  }

pub proof fn no_walk_or_clearance_is_shortened(signal: Signal, cycle: Int) {
  spec lights = signal.lights(cycle)
  spec junction = signal.junction
  claim lights.corridor_ends >= junction.corridor.walk
  claim lights.cross_starts - lights.corridor_ends == junction.corridor.clearance
  claim lights.cross_ends - lights.cross_starts >= junction.cross.walk
  claim lights.corridor_returns - lights.cross_ends == junction.cross.clearance
  claim lights.corridor_returns <= junction.cycle_length()
}

pub proof fn the_cross_street_gets_what_it_is_owed(signal: Signal, cycle: Int) {
  spec lights = signal.lights(cycle)
  spec lent = loan_in(signal.loans, signal.junction, cycle)?.seconds else 0
  spec repaid = owed_in(signal.loans, signal.junction, cycle, signal.junction.repay_within)
  claim lights.cross_ends - lights.cross_starts == signal.junction.cross.green - lent + repaid
  claim lent == 0 or repaid == 0
}

pub fn Signal.new(junction: Junction) -> Signal {
  claim result.junction == junction and result.has_no_loans() and result.has_no_buses()

  Signal { junction, cycles: Map(), loans: proof_only(SpecMap<Time, Loan>()) }
}

pub spec fn Signal.has_no_loans(self) -> Bool {
  every start: Time { @loans.get(start) is none }
}

pub spec fn Signal.has_no_buses(self) -> Bool {
  every number: Int { @cycle(number).promised == 0 }
}

fn Signal.cycle(self, number: Int) -> Cycle { cycle_in(@cycles, number) }

// The same for claims, whose numbers have no limit.
spec fn Signal.any_cycle(self, number: Int) -> Cycle {
  if Int.min_value() <= number <= Int.max_value() { @cycle(number) } else { Cycle {} }
}

pub fn Signal.lights(self, cycle: Int) -> Lights {
  (later_end, earlier_return) = match @cycle(cycle).shift {
    :usual => (0, 0)
    :lends(:longer_green, seconds) => (seconds, 0)
    :lends(:earlier_green, seconds) => (0, seconds)
    :repays(seconds) => (-seconds, 0)
  }

  corridor_ends = @junction.corridor.green + later_end
  corridor_returns = @junction.cycle_length() - earlier_return
  Lights {
    corridor_ends,
    cross_starts: corridor_ends + @junction.corridor.clearance,
    cross_ends: corridor_returns - @junction.cross.clearance,
    corridor_returns,
  }
}

// How much more this cycle can repay without cutting off a pedestrian or a planned bus.
fn Signal.room_to_repay(self, number: Int) -> Int {
  claim result >= 0

  cycle = @cycle(number)
  room = @junction.corridor.green - max(@junction.corridor.walk, cycle.promised)
  match cycle.shift {
    :usual => room
    :repays(seconds) => room - seconds
    :lends(_, _) => 0
  }
}

// A timing's cycles from before it takes effect never run, so they have nothing to lend.
fn Signal.may_lend(self, cycle: Int) -> Bool {
  @cycle(cycle).shift is :usual and @junction.changeover_at(@junction.start_of(cycle)) is none
}

pub spec fn Signal.fits(self, loan: Loan) -> Bool {
  starts = @junction.start(loan.cycle)
  @cycle(loan.cycle).shift is :usual
    and (if @junction.changeover is some(changeover) { starts >= changeover.takes_effect })
    and 1 <= loan.seconds <= @junction.cross.spare()
    and loan.is_repaid_within(@junction.repay_within)
    and every number: Int { loan.repaid_in(number) <= @room_to_repay(number) }
}

fn Signal.can_take(self, loan: Loan) -> Bool {
  claim result == @fits(loan)

  if not @may_lend(loan.cycle) { return false }
  if not (1 <= loan.seconds <= @junction.cross.spare()) { return false }
  if loan.repayments.size > @junction.repay_within { return false }
  for after, seconds in loan.repayments {
    if not (0 <= seconds <= @room_to_repay(loan.cycle + 1 + after)) { return false }
  }

  loan.repayments.sum() == loan.seconds
}

spec fn Signal.loans_with(self, loan: Loan) -> SpecMap<Time, Loan> {
  start = @junction.start(loan.cycle)
  if is_time(start) { @loans.with_entry(start, loan) } else { @loans }
}

// Enters a loan along with its repayments. Returns false, and changes nothing, if it isn't safe or
// isn't repaid in full.
pub fn Signal.enter(edit self, loan: Loan) -> Bool {
  claim result == (old self).fits(loan)
  claim @honors(old self) and @is_as_busy_as(old self)
  claim if (old self).has_no_buses() { @has_no_buses() }
  claim every number: Int {
    number == loan.cycle or @cycle(number).lent() == (old self).cycle(number).lent()
  }

  claim if result { @cycle(loan.cycle).shift == :lends(loan.kind, loan.seconds) }
  claim if result {
    is_time(@junction.start(loan.cycle)) and identical(@loans, (old self).loans_with(loan))
  } else {
    identical(self, old self)
  }

  if not @can_take(loan) { return false }

  spec loans = @loans_with(loan)
  prove every number: Int {
    owed_in(loans, @junction, number, @junction.repay_within)
      == @cycle(number).repaid() + loan.repaid_in(number)
  } by {
    a_loan_adds_its_repayments(self, loan, number, @junction.repay_within)
  }

  @cycles[loan.cycle] = Cycle { ..@cycle(loan.cycle), shift: :lends(loan.kind, loan.seconds) }
  add_repayments(edit @cycles, loan)
  prove every number: Int { cycle_in(@cycles, number).is_safe_at(@junction) }
  @loans = proof_only(loans)
  true
}

fn add_repayments(edit cycles: Map<Int, Cycle>, loan: Loan) {
  claim every number: Int {
    cycle_in(cycles, number).repays_more_than(cycle_in(old cycles, number), loan.repaid_in(number))
  }

  for after, seconds in loan.repayments {
    invariant every other: Int {
      cycle_in(cycles, other).repays_more_than(
        cycle_in(old cycles, other),
        if other <= loan.cycle + after { loan.repaid_in(other) } else { 0 },
      )
    }

    if seconds == 0 { continue }
    number = loan.cycle + 1 + after
    cycle = cycle_in(cycles, number)
    cycles[number] = Cycle { ..cycle, shift: :repays(cycle.repaid() + seconds) }
  }
}

spec fn Cycle.repays_more_than(self, before: Cycle, seconds: Int) -> Bool {
  if seconds == 0 { return self == before }
  @promised == before.promised and @shift is :repays(total) and total == before.repaid() + seconds
}

pub spec fn Signal.is_green(self, time: Int) -> Bool {
  if @junction.changeover is some(changeover) and time < changeover.takes_effect {
    return time < changeover.last.corridor_ends() or time >= changeover.last.ends()
  }

  (cycle, position) = @junction.place(time)
  green = @junction.corridor.green
  match @any_cycle(cycle).shift {
    :usual => position < green
    :lends(:longer_green, seconds) => position < green + seconds
    :lends(:earlier_green, seconds) =>
      position < green or position >= @junction.cycle_length() - seconds
    :repays(seconds) => position < green - seconds
  }
}

// Whether this second is green, and no later loan or repayment can turn it red.
pub spec fn Signal.is_reserved(self, time: Int) -> Bool {
  if @junction.changeover is some(changeover) and time < changeover.takes_effect {
    return @is_green(time)
  }

  (cycle, position) = @junction.place(time)
  @is_green(time)
    and (position < @any_cycle(cycle).promised or position >= @junction.corridor.green)
}

pub spec fn Signal.honors(self, earlier: Signal) -> Bool {
  @junction == earlier.junction and every time: Int {
    if earlier.is_reserved(time) { @is_reserved(time) }
  }
}

// Whether this cycle has nothing left to lend, and so never will have.
spec fn Signal.is_spent(self, cycle: Int, now: Time) -> Bool {
  @junction.start(cycle) <= now
    or (@junction.changeover is some(changeover)
      and @junction.start(cycle) < changeover.takes_effect)
    or @any_cycle(cycle).shift is not :usual
    or @junction.lendable == 0
    or @room_after(cycle, @junction.repay_within) == 0
}

// Whether this second is red, and no later loan can turn it green.
pub spec fn Signal.stays_red(self, time: Time, now: Time) -> Bool {
  opaque

  claim if result { not @is_green(time) }

  not @is_green(time) and @is_spent(@junction.place(time).0, now)
}

// Whether each cycle has at most the room that it had, and none has gone back to being a usual one.
spec fn Signal.is_as_busy_as(self, earlier: Signal) -> Bool {
  @junction == earlier.junction and every number: Int {
    @room_to_repay(number) <= earlier.room_to_repay(number)
      and @cycle(number).repaid() >= earlier.cycle(number).repaid()
      and if earlier.cycle(number).shift is :lends(_, _) {
        @cycle(number).shift == earlier.cycle(number).shift
      }
  }
}

// The first second, from `ready` on, at which the corridor has green.
fn Signal.next_green(self, ready: Time) -> Time {
  claim result >= ready and @is_green(result)
  claim every time in ready..result { not @is_green(time) }
  claim every time in ready..result {
    if @junction.changeover is some(changeover) and ready < changeover.takes_effect {
      @junction.start(@junction.place(time).0) < changeover.takes_effect
    } else {
      @junction.place(time) == (@junction.place(ready).0, @junction.place(ready).1 + time - ready)
    }
  }

  if @junction.changeover_at(ready) is some(changeover) {
    last = changeover.last
    return if ready < last.corridor_ends() { ready } else { max(ready, last.ends()) }
  }

  proof rest_of_cycle(@junction, ready)
  cycle = @junction.cycle_at(ready)
  (start, lights) = (@junction.start_of(cycle), @lights(cycle))
  if ready < start + lights.corridor_ends {
    ready
  } else {
    max(ready, start + lights.corridor_returns)
  }
}

// What the `count` cycles after this one can repay between them.
spec fn Signal.room_after(self, cycle: Int, count: Int) -> Int {
  claim every fewer in 0..count { @room_after(cycle, fewer) <= result }

  if count <= 0 { return 0 }
  last = cycle + count
  exists = Int.min_value() <= last <= Int.max_value()
  @room_after(cycle, count - 1) + if exists { @room_to_repay(last) } else { 0 }
}

// The most that this cycle can lend and still be repaid in time.
fn Signal.credit(self, cycle: Int) -> Int {
  claim result
    == if @may_lend(cycle) {
      min(@junction.lendable, @room_after(cycle, @junction.repay_within))
    } else {
      0
    }

  claim result >= 0

  if not @may_lend(cycle) { return 0 }

  var room = 0
  for after in 0..@junction.repay_within {
    invariant room == @room_after(cycle, after) and 0 <= room <= @junction.lendable

    room += @room_to_repay(cycle + 1 + after)
    if room >= @junction.lendable { return @junction.lendable }
  }

  room
}

// Spreads a debt over the cycles after this one, as early as they have room.
fn Signal.repayments(self, cycle: Int, debt: Int) -> List<Int> {
  proved require 0 <= debt <= @room_after(cycle, @junction.repay_within)
  claim result.sum() == debt and result.size <= @junction.repay_within
  claim every after, seconds in result { 0 <= seconds <= @room_to_repay(cycle + 1 + after) }

  var repayments = List<Int>(), owed = debt
  while owed > 0 and repayments.size < @junction.repay_within {
    invariant repayments.sum() + owed == debt and repayments.size <= @junction.repay_within
    invariant owed == max(debt - @room_after(cycle, repayments.size), 0)

    seconds = min(owed, @room_to_repay(cycle + 1 + repayments.size))
    repayments.push(seconds)
    owed -= seconds
  }

  repayments
}

// The loan that gets a bus across soonest, and the smaller if two would. It's none if none helps.
fn Signal.best_loan(self, ready: Time) -> Loan? {
  claim if result is some(loan) { @fits(loan) }

  cycle = @junction.cycle_at(ready)
  position = ready - @junction.start_of(cycle)
  if position < @junction.corridor.green { return none }

  credit = @credit(cycle)
  if credit == 0 { return none }

  // A longer green is no use unless it lasts until the bus comes, but any earlier one cuts its
  // wait.
  to_hold = position + 1 - @junction.corridor.green
  to_advance = @junction.cycle_length() - position
  (kind, seconds) = if to_hold <= min(credit, to_advance) {
    (Kind.longer_green, to_hold)
  } else {
    (Kind.earlier_green, min(credit, to_advance))
  }

  Loan { cycle, kind, seconds, repayments: @repayments(cycle, seconds) }
}

// Keeps later repayments from taking away this second of green.
fn Signal.promise(edit self, time: Time) {
  proved require @is_green(time)
  claim @is_reserved(time) and @honors(old self) and identical(@loans, old @loans)
  claim @is_as_busy_as(old self)
  claim every number: Int { @cycle(number).shift == (old self).cycle(number).shift }

  if @junction.changeover_at(time) is not none { return }  // Nothing is repaid in a changeover.

  number = @junction.cycle_at(time)
  position = time - @junction.start_of(number)
  if position < @junction.corridor.green {
    cycle = @cycle(number)
    @cycles[number] = Cycle { ..cycle, promised: max(cycle.promised, position + 1) }
  }
}

pub data Crossing { at: Time, loan: Loan? }

// Gets a bus that reaches the stop line at `ready` across as soon as it can, without delaying any
// bus that was let through before it. A cycle that has begun by `now` makes no new loan.
pub fn Signal.let_through(edit self, ready: Time, now: Time) -> Crossing {
  claim result.at >= ready and @is_reserved(result.at)
  claim @honors(old self)

  // The bus never sits through a green, and it only borrows if that gets it across sooner.
  claim every time in ready..result.at { not (old self).is_green(time) }
  claim if result.loan is not none { not (old self).is_green(result.at) }

  // A bus only waits in a cycle that has nothing left to lend, so no later bus gets that cycle.
  claim every time in ready..result.at { @stays_red(time, now) }
  claim every time: Time {
    if (old self).stays_red(time, now) { @stays_red(time, now) }
  }

  claim if result.loan is some(made) { made.covers(@junction, result.at) }
  claim if result.loan is some(made) {
    every time: Time {
      if (old self).stays_red(time, now) { @junction.place(time).0 != made.cycle }
    }
  }

  // No other loan that the signal could have made gets the bus across sooner, or as soon for less.
  claim every other: Loan {
    if (old self).fits(other) and other.is_allowed(@junction, now) {
      every time in ready..result.at { not other.covers(@junction, time) }
    }
  }

  claim every other: Loan {
    if (old self).fits(other)
        and other.is_allowed(@junction, now)
        and other.covers(@junction, result.at) {
      result.loan is some(made) and made.is_as_modest_as(other)
    }
  }

  // Nothing is lent in the last cycle of an old timing, or in the hold after it.
  claim if @junction.changeover_at(ready) is not none { result.loan is none }

  claim if result.loan is some(made) {
    is_time(@junction.start(made.cycle))
      and identical(@loans, (old self).loans_with(made))
      and made.is_allowed(@junction, now)
  } else {
    identical(@loans, old @loans)
  }

  spec cycle = @junction.place(ready).0
  prove every other: Loan {
    if @fits(other) and other.cycle == cycle and cycle + @junction.repay_within <= Int.max_value() {
      other.seconds <= @room_after(cycle, @junction.repay_within)
    }
  } by {
    repayments_need_room(self, other, other.repayments.size)
  }

  has_begun = @junction.start_of(@junction.cycle_at(ready)) <= now
  loan = if has_begun { none } else { @best_loan(ready) }
  if loan is some(wanted) and not @enter(wanted) { panic("a loan within the credit was refused") }

  prove if loan is some(made) { not (old self).is_spent(made.cycle, now) }
  at = @next_green(ready)
  prove every time in ready..at { @is_spent(@junction.place(time).0, now) }
  prove every time: Time {
    if (old self).stays_red(time, now) { @stays_red(time, now) }
  } by {
    red_stays_red(self, old self, time, now)
  }

  @promise(at)
  Crossing { at, loan }
}
