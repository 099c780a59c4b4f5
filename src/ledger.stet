// What one junction's stored grants mean. Only claims use this module.
import server/store
import ./grant { Grant }
import ./junction { Junction, Time, is_time, longest_debt }
import ./signal { Loan, Signal }

pub spec data Ledger { grants: store.Table<(Text, Time), Grant>, name: Text, now: Time }

// The grant of the cycle with this start, unless it has been repaid.
pub spec fn Ledger.grant(self, start: Int) -> Grant? {
  if not is_time(start) or start < @now - longest_debt { return none }
  grant = try @grants.row((@name, start))
  if grant.is_unsettled(start, @now) { grant } else { none }
}

pub spec fn is_record_of(grant: Grant?, junction: Junction, loan: Loan?) -> Bool {
  match (grant, loan) {
    (some(stored), some(made)) => stored.records(junction, made)
    (none, none) => true
    else => false
  }
}

// Whether the signal has a loan for each grant whose cycle starts by `through`, and no others.
pub spec fn Ledger.is_entered_in(self, signal: Signal, through: Int) -> Bool {
  every start: Time {
    is_record_of(
      if start <= through { @grant(start) } else { none },
      signal.junction,
      signal.loans.get(start),
    )
  }
}
