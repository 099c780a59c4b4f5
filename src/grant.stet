// A loan as it's stored. It has times in place of cycle numbers, so that it still reads correctly
// after its junction is retimed.
import ./junction { Junction, Time, longest_debt }
import ./signal { Kind, Loan }

pub data Grant {
  departure: Text,
  kind: Kind,
  green_from: Time,  // The first borrowed second.
  seconds: Int,
  cycle_length: Int,
  repayments: List<Int>,
}

pub spec fn Grant.covers(self, time: Int) -> Bool { @green_from <= time < @green_from + @seconds }

pub spec fn Grant.records(self, junction: Junction, loan: Loan) -> Bool {
  start = junction.start(loan.cycle)
  @kind == loan.kind
    and @seconds == loan.seconds
    and @repayments == loan.repayments
    and @cycle_length == junction.cycle_length()
    and match @kind {
      :longer_green => @green_from == start + junction.corridor.green
      :earlier_green => @green_from + @seconds == start + @cycle_length
    }
}

fn first_second(junction: Junction, loan: Loan) -> Time {
  junction.start_of(loan.cycle) + match loan.kind {
    :longer_green => junction.corridor.green
    :earlier_green => junction.cycle_length() - loan.seconds
  }
}

pub fn Grant.new(departure: Str, junction: Junction, take loan: Loan) -> Grant {
  claim result.departure == departure and result.records(junction, old loan)

  Grant {
    departure,
    kind: loan.kind,
    green_from: first_second(junction, loan),
    seconds: loan.seconds,
    cycle_length: junction.cycle_length(),
    repayments: loan.repayments,
  }
}

// It's none if the grant was made for another timing.
pub fn Grant.loan(self, junction: Junction, cycle_start: Time) -> Loan? {
  claim if result is some(loan) {
    @records(junction, loan) and junction.start(loan.cycle) == cycle_start
  }

  claim every loan: Loan {
    if @records(junction, loan) and junction.start(loan.cycle) == cycle_start { result == loan }
  }

  cycle = junction.cycle_at(cycle_start)
  loan = Loan { cycle, kind: @kind, seconds: @seconds, repayments: @repayments }
  is_in_step = junction.start_of(cycle) == cycle_start
    and junction.cycle_length() == @cycle_length
    and first_second(junction, loan) == @green_from
  if is_in_step { loan } else { none }
}

pub proof fn a_grant_reads_back_as_its_loan(departure: Text, junction: Junction, loan: Loan) {
  claim Grant(departure, junction, loan).loan(junction, junction.start_of(loan.cycle)) == loan
}

pub proof fn a_grant_names_the_seconds_that_were_lent(
  grant: Grant,
  junction: Junction,
  loan: Loan,
  time: Int,
) {
  require grant.records(junction, loan) and loan.seconds <= junction.cross.green
  claim grant.covers(time) == loan.covers(junction, time)
}

// Whether its own cycle, or one of those that repay it, has yet to end.
pub spec fn Grant.is_unsettled(self, cycle_start: Int, now: Int) -> Bool {
  last_cycle = cycle_start + @repayments.size * @cycle_length
  now < last_cycle + @cycle_length
}

// So the search for a junction's unsettled grants needn't go back any further.
pub proof fn no_debt_outlasts_the_longest(grant: Grant, junction: Junction, loan: Loan, now: Time) {
  require grant.records(junction, loan) and loan.is_repaid_within(junction.repay_within)

  spec start = junction.start(loan.cycle)
  claim if grant.is_unsettled(start, now) { start >= now - longest_debt }
}

// The end of the last cycle that repays it.
pub fn Grant.settles(self, cycle_start: Time) -> Time {
  claim every now: Time { @is_unsettled(cycle_start, now) == (now < result) }

  cycle_start + (1 + @repayments.size) * @cycle_length
}
