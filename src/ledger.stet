// What one junction's stored grants mean. Only claims use this module.
import server/store
import ./grant { Grant }
import ./junction { Junction, Time, is_time, longest_debt }
import ./signal { Loan, Signal, loan_in, owed_in }

pub data Ledger { grants: store.Table<(Text, Time), Grant>, name: Text, now: Time }

// The grant of the cycle with this start, unless it has been repaid.
pub spec fn Ledger.grant(self, start: Int) -> Grant? {
  if not is_time(start) or start < @now - longest_debt { return none }
  grant = try @grants.row((@name, start))
  if grant.is_unsettled(start, @now) { grant } else { none }
}

pub spec fn is_record_of(grant: Grant?, junction: Junction, loan: Loan?) -> Bool {
  match (grant, loan) {
    (some(stored), some(made)) => stored.records(junction, made)
    (none, none) => true
    else => false
  }
}

// Whether the signal has a loan for each grant whose cycle starts by `through`, and no others.
pub spec fn Ledger.is_entered_in(self, signal: Signal, through: Int) -> Bool {
  every start: Time {
    is_record_of(
      if start <= through { @grant(start) } else { none },
      signal.junction,
      signal.loans.get(start),
    )
  }
}

// Whether the grants are repaid in time and leave every walk whole, as any Signal's loans do.
pub spec fn Ledger.is_safe_for(self, junction: Junction) -> Bool {
  any signal: Signal {
    signal.junction == junction and @is_entered_in(signal, Int.max_value())
  }
}

// What the cycle with this start owes for the grants of the `count` cycles before it.
spec fn Ledger.owed(self, length: Int, start: Int, count: Int) -> Int {
  if count <= 0 { return 0 }
  earlier = @grant(start - count * length)
  @owed(length, start, count - 1)
    + if earlier is some(grant) { grant.repayments.get(count - 1) else 0 } else { 0 }
}

// Whether the corridor has green at this second, going by the stored rows alone.
pub spec fn Ledger.is_green(self, junction: Junction, time: Int) -> Bool {
  opaque

  if junction.changeover is some(changeover) and time < changeover.takes_effect {
    return time < changeover.last.corridor_ends() or time >= changeover.last.ends()
  }

  start = junction.start_around(time)
  time - start
      < junction.corridor.green - @owed(junction.cycle_length(), start, junction.repay_within)
    or (@grant(start) is some(grant) and grant.covers(time))
}

proof fn stored_debts_are_the_signals(
  ledger: Ledger,
  signal: Signal,
  through: Int,
  cycle: Int,
  count: Int,
) {
  spec junction = signal.junction

  require ledger.is_entered_in(signal, through) and junction.start(cycle) <= through

  claim ledger.owed(junction.cycle_length(), junction.start(cycle), count)
    == owed_in(signal.loans, junction, cycle, count)

  if count > 0 {
    stored_debts_are_the_signals(ledger, signal, through, cycle, count - 1)
    spec start = junction.start(cycle - count)
    prove start == junction.start(cycle) - count * junction.cycle_length() and start <= through
    prove is_record_of(
      ledger.grant(start),
      junction,
      loan_in(signal.loans, junction, cycle - count),
    )
  }
}

// A junction's cycles are listed from such a signal, so they show the green that timelines rely on.
pub proof fn stored_green_is_the_signals(ledger: Ledger, signal: Signal, through: Int, time: Int) {
  require ledger.is_entered_in(signal, through) and time <= through
  claim ledger.is_green(signal.junction, time) == signal.is_green(time)

  spec junction = signal.junction
  spec cycle = junction.place(time).0
  stored_debts_are_the_signals(ledger, signal, through, cycle, junction.repay_within)
  prove is_record_of(
    ledger.grant(junction.start(cycle)),
    junction,
    loan_in(signal.loans, junction, cycle),
  )
}

proof fn the_same_grants_owe_the_same(
  one: Ledger,
  other: Ledger,
  length: Int,
  start: Int,
  count: Int,
) {
  require length > 0 and every earlier: Time {
    if earlier <= start { one.grant(earlier) == other.grant(earlier) }
  }

  claim one.owed(length, start, count) == other.owed(length, start, count)

  if count > 0 {
    the_same_grants_owe_the_same(one, other, length, start, count - 1)
  }
}

pub proof fn the_same_grants_give_the_same_green(
  one: Ledger,
  other: Ledger,
  junction: Junction,
  time: Int,
) {
  require every start: Time { one.grant(start) == other.grant(start) }
  claim one.is_green(junction, time) == other.is_green(junction, time)

  the_same_grants_owe_the_same(
    one,
    other,
    junction.cycle_length(),
    junction.start_around(time),
    junction.repay_within,
  )
}
