// The inductions behind the claims about lending.
part of signal

proof fn a_loan_adds_its_repayments(signal: Signal, loan: Loan, cycle: Int, count: Int) {
  require signal.fits(loan) and is_time(signal.junction.start(loan.cycle)) and count >= 0
  claim owed_in(signal.loans_with(loan), signal.junction, cycle, count)
    == owed_in(signal.loans, signal.junction, cycle, count)
      + if cycle - count <= loan.cycle { loan.repaid_in(cycle) } else { 0 }

  if count > 0 { a_loan_adds_its_repayments(signal, loan, cycle, count - 1) }
}

proof fn room_only_shrinks(signal: Signal, earlier: Signal, cycle: Int, count: Int) {
  require signal.is_as_busy_as(earlier)
  claim 0 <= signal.room_after(cycle, count) <= earlier.room_after(cycle, count)

  if count > 0 { room_only_shrinks(signal, earlier, cycle, count - 1) }
}

proof fn red_stays_red(signal: Signal, earlier: Signal, time: Time, now: Time) {
  spec cycle = signal.junction.place(time).0

  require signal.is_as_busy_as(earlier) and earlier.stays_red(time, now)
  require if earlier.is_spent(cycle, now) {
    signal.any_cycle(cycle).lent() == earlier.any_cycle(cycle).lent()
  }

  claim signal.stays_red(time, now)

  room_only_shrinks(signal, earlier, cycle, signal.junction.repay_within)
}

proof fn repayments_need_room(signal: Signal, loan: Loan, count: Int) {
  require signal.fits(loan) and 0 <= count <= loan.repayments.size
  require loan.cycle + count <= Int.max_value()
  claim loan.repayments[..count].sum() <= signal.room_after(loan.cycle, count)

  if count > 0 { repayments_need_room(signal, loan, count - 1) }
}

pub spec fn Signal.has_every_loan_of(self, other: Signal) -> Bool {
  @junction == other.junction and every start: Time {
    if other.loans.get(start) is some(loan) { @loans.get(start) == loan }
  }
}

proof fn fewer_loans_owe_less(partial: Signal, whole: Signal, loan: Loan, cycle: Int, count: Int) {
  spec junction = whole.junction

  require whole.has_every_loan_of(partial) and count >= 0
  require loan_in(whole.loans, junction, loan.cycle) == loan
    and loan_in(partial.loans, junction, loan.cycle) is none

  claim owed_in(whole.loans, junction, cycle, count)
    >= owed_in(partial.loans, junction, cycle, count)
      + if cycle - count <= loan.cycle { loan.repaid_in(cycle) } else { 0 }

  if count > 0 { fewer_loans_owe_less(partial, whole, loan, cycle, count - 1) }
}

// So loans that were made in one order can be entered again in any other.
pub proof fn a_missing_loan_fits(partial: Signal, whole: Signal, start: Time, loan: Loan) {
  require whole.has_every_loan_of(partial) and partial.has_no_buses()
  require whole.loans.get(start) == loan and partial.loans.get(start) is none
  claim partial.fits(loan)

  prove loan_in(whole.loans, whole.junction, loan.cycle) == loan
  prove every number: Int {
    partial.cycle(number).repaid() + loan.repaid_in(number) <= whole.cycle(number).repaid()
  } by {
    fewer_loans_owe_less(partial, whole, loan, number, whole.junction.repay_within)
  }

  prove partial.cycle(loan.cycle).shift is :usual

  prove every number: Int { loan.repaid_in(number) <= partial.room_to_repay(number) }
}
