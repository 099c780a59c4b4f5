// Why a signal shows the lights that the stored grants stand for.
part of ledger

proof fn stored_debts_are_the_signals(
  ledger: Ledger,
  signal: Signal,
  through: Int,
  cycle: Int,
  count: Int,
) {
  spec junction = signal.junction

  require ledger.is_entered_in(signal, through) and junction.start(cycle) <= through

  claim ledger.owed(junction.cycle_length(), junction.start(cycle), count)
    == owed_in(signal.loans, junction, cycle, count)

  if count > 0 {
    stored_debts_are_the_signals(ledger, signal, through, cycle, count - 1)
    spec start = junction.start(cycle - count)
    prove is_record_of(
      ledger.grant(start),
      junction,
      loan_in(signal.loans, junction, cycle - count),
    )
  }
}

// A junction's cycles are listed from such a signal, so they show the green that timelines rely on.
pub proof fn stored_green_is_the_signals(ledger: Ledger, signal: Signal, through: Int, time: Int) {
  require ledger.is_entered_in(signal, through) and time <= through
  claim ledger.is_green(signal.junction, time) == signal.is_green(time)

  spec junction = signal.junction
  spec cycle = junction.place(time).0
  stored_debts_are_the_signals(ledger, signal, through, cycle, junction.repay_within)
  prove is_record_of(
    ledger.grant(junction.start(cycle)),
    junction,
    loan_in(signal.loans, junction, cycle),
  )
}

proof fn the_same_grants_owe_the_same(
  one: Ledger,
  other: Ledger,
  length: Int,
  start: Int,
  count: Int,
) {
  require length > 0 and every earlier: Time {
    if earlier <= start { one.grant(earlier) == other.grant(earlier) }
  }

  claim one.owed(length, start, count) == other.owed(length, start, count)

  if count > 0 {
    the_same_grants_owe_the_same(one, other, length, start, count - 1)
  }
}

pub proof fn the_same_grants_give_the_same_green(
  one: Ledger,
  other: Ledger,
  junction: Junction,
  time: Int,
) {
  require every start: Time { one.grant(start) == other.grant(start) }
  claim one.is_green(junction, time) == other.is_green(junction, time)

  the_same_grants_owe_the_same(
    one,
    other,
    junction.cycle_length(),
    junction.start_around(time),
    junction.repay_within,
  )
}

proof fn settled_grants_owe_nothing(
  ledger: Ledger,
  signal: Signal,
  now: Time,
  time: Time,
  count: Int,
) {
  spec length = signal.junction.cycle_length()
  spec start = signal.junction.start_around(time)

  require ledger.is_among(signal, time) and ledger.now <= now <= time

  claim Ledger { ..ledger, now }.owed(length, start, count) == ledger.owed(length, start, count)

  if count > 0 {
    settled_grants_owe_nothing(ledger, signal, now, time, count - 1)
    spec earlier = start - count * length
    if ledger.grant(earlier) is some(grant) {
      prove earlier <= time and is_record_of(grant, signal.junction, signal.loans.get(earlier))
      if count <= grant.repayments.size and signal.loans.get(earlier) is some(loan) {
        prove grant.is_unsettled(earlier, now)
        no_debt_outlasts_the_longest(grant, signal.junction, loan, now)
      }
    }
  }
}

proof fn settled_loans_leave_the_green(ledger: Ledger, signal: Signal, now: Time, time: Time) {
  spec junction = signal.junction

  require ledger.is_among(signal, Int.max_value()) and ledger.now <= now <= time

  claim Ledger { ..ledger, now }.is_green(junction, time) == ledger.is_green(junction, time)

  settled_grants_owe_nothing(ledger, signal, now, time, junction.repay_within)
}

pub proof fn settled_grants_leave_the_green(
  ledger: Ledger,
  junction: Junction,
  now: Time,
  time: Time,
) {
  require ledger.is_safe_for(junction) and ledger.now <= now <= time
  claim Ledger { ..ledger, now }.is_green(junction, time) == ledger.is_green(junction, time)

  prove every signal: Signal {
    if signal.junction == junction and ledger.is_among(signal, Int.max_value()) {
      Ledger { ..ledger, now }.is_green(junction, time) == ledger.is_green(junction, time)
    }
  } by {
    settled_loans_leave_the_green(ledger, signal, now, time)
  }
}

pub proof fn stored_lights_are_the_signals(
  ledger: Ledger,
  signal: Signal,
  through: Time,
  time: Time,
) {
  spec junction = signal.junction

  require ledger.is_entered_in(signal, through) and time <= through
  require if junction.changeover is some(changeover) { time >= changeover.takes_effect }

  claim signal.shown_at(time).starts == junction.start_around(time)
  claim ledger.has_lights(junction, signal.shown_at(time))

  spec cycle = junction.place(time).0
  stored_debts_are_the_signals(ledger, signal, through, cycle, junction.repay_within)
  prove junction.start(cycle - 1) == junction.start(cycle) - junction.cycle_length()
  prove is_record_of(
    ledger.grant(junction.start(cycle)),
    junction,
    loan_in(signal.loans, junction, cycle),
  )
  prove is_record_of(
    ledger.grant(junction.start(cycle - 1)),
    junction,
    loan_in(signal.loans, junction, cycle - 1),
  )
}

// The grants that were settled between the last change and `time` make no difference.
pub proof fn the_cycle_shown_is_running(ledger: Ledger, signal: Signal, time: Time) {
  require ledger.is_entered_in(signal, time) and ledger.now <= time
  claim Ledger { ..ledger, now: time }.is_running(signal.junction, signal.shown_at(time))

  spec junction = signal.junction
  spec later = Ledger { ..ledger, now: time }
  spec start = junction.start_around(time)
  if junction.changeover_at(time) is none {
    stored_lights_are_the_signals(ledger, signal, time, time)
    settled_grants_owe_nothing(ledger, signal, time, time, junction.repay_within)
    spec cycle = junction.place(time).0
    prove junction.start(cycle - 1) == start - junction.cycle_length()
    prove is_record_of(
      ledger.grant(junction.start(cycle - 1)),
      junction,
      loan_in(signal.loans, junction, cycle - 1),
    )
    prove later.grant(start - junction.cycle_length())
      == ledger.grant(start - junction.cycle_length())
  }
}

pub proof fn an_allowed_change_keeps_the_lights(
  before: Ledger,
  after: Ledger,
  junction: Junction,
  next: Junction,
  running: ShownCycle,
  kept: ShownCycle,
) {
  spec now = before.now

  require after.now == now and every start: Time {
    if start <= now { after.grant(start) == before.grant(start) }
  }

  require after.allows(junction, next)
  require before.is_running(junction, running) and after.is_running(next, kept)

  claim kept.carries_on(running, now)

  spec start = junction.start_around(now)
  the_same_grants_owe_the_same(before, after, junction.cycle_length(), start, junction.repay_within)
  if not after.is_in_debt() {
    nothing_is_owed_without_a_debt(after, junction.cycle_length(), start, junction.repay_within)
  }
}

proof fn nothing_is_owed_without_a_debt(ledger: Ledger, length: Int, start: Int, count: Int) {
  require not ledger.is_in_debt() and length > 0 and start <= ledger.now
  claim ledger.owed(length, start, count) == 0

  if count > 0 {
    nothing_is_owed_without_a_debt(ledger, length, start, count - 1)
  }
}
