// What one junction's stored grants mean. Only claims use this module.
part proofs/ledger

import server/store
import ./grant { Grant, no_debt_outlasts_the_longest }
import ./junction { Junction, Time, is_time, longest_debt }
import ./signal { Kind, Loan, ShownCycle, Signal, loan_in, owed_in }

pub data Ledger { grants: store.Table<(Text, Time), Grant>, name: Text, now: Time }

// The grant of the cycle with this start, unless it has been repaid.
pub spec fn Ledger.grant(self, start: Int) -> Grant? {
  if not is_time(start) or start < @now - longest_debt { return none }
  grant = try @grants.row((@name, start))
  if grant.is_unsettled(start, @now) { grant } else { none }
}

pub spec fn is_record_of(grant: Grant?, junction: Junction, loan: Loan?) -> Bool {
  match (grant, loan) {
    (some(stored), some(made)) => stored.records(junction, made)
    (none, none) => true
    else => false
  }
}

// Whether the signal has a loan for each grant whose cycle starts by `through`, and no others.
pub spec fn Ledger.is_entered_in(self, signal: Signal, through: Int) -> Bool {
  every start: Time {
    is_record_of(
      if start <= through { @grant(start) } else { none },
      signal.junction,
      signal.loans.get(start),
    )
  }
}

// The same, but the signal may have other loans too, such as those that have since been repaid.
pub spec fn Ledger.is_among(self, signal: Signal, through: Int) -> Bool {
  every start: Time {
    if start <= through and @grant(start) is some(grant) {
      is_record_of(grant, signal.junction, signal.loans.get(start))
    }
  }
}

// Whether the grants are repaid in time and leave every walk whole, as any Signal's loans do.
pub spec fn Ledger.is_safe_for(self, junction: Junction) -> Bool {
  any signal: Signal {
    signal.junction == junction and @is_among(signal, Int.max_value())
  }
}

// What the cycle with this start owes for the grants of the `count` cycles before it.
spec fn Ledger.owed(self, length: Int, start: Int, count: Int) -> Int {
  if count <= 0 { return 0 }
  earlier = @grant(start - count * length)
  @owed(length, start, count - 1)
    + if earlier is some(grant) { grant.repayments.get(count - 1) else 0 } else { 0 }
}

// Whether the corridor has green at this second, going by the stored rows alone.
pub spec fn Ledger.is_green(self, junction: Junction, time: Int) -> Bool {
  opaque

  if junction.changeover is some(changeover) and time < changeover.takes_effect {
    return time < changeover.last.corridor_ends() or time >= changeover.last.ends()
  }

  start = junction.start_around(time)
  time - start
      < junction.corridor.green - @owed(junction.cycle_length(), start, junction.repay_within)
    or (@grant(start) is some(grant) and grant.covers(time))
}

spec fn Ledger.lent(self, start: Int, kind: Kind) -> Int {
  if @grant(start) is some(grant) and grant.kind == kind { grant.seconds } else { 0 }
}

// Whether these are the lights of a cycle of the junction's timing, going by the stored rows alone.
spec fn Ledger.has_lights(self, junction: Junction, cycle: ShownCycle) -> Bool {
  (start, length) = (cycle.starts, junction.cycle_length())
  (longer, earlier) = (@lent(start, :longer_green), @lent(start, :earlier_green))
  corridor_starts = if junction.changeover is some(changeover)
      and changeover.takes_effect == start {
    changeover.last.ends()
  } else {
    start - @lent(start - length, :earlier_green)
  }

  cycle.lent == longer + earlier
    and cycle.repaid == @owed(length, start, junction.repay_within)
    and cycle.corridor_starts == corridor_starts
    and cycle.corridor_ends == start + junction.corridor.green + longer - cycle.repaid
    and cycle.cross_starts == cycle.corridor_ends + junction.corridor.clearance
    and cycle.cross_ends == start + length - earlier - junction.cross.clearance
    and cycle.ends == start + length
}

// Whether this is the cycle that's running now, or the one that the corridor is holding green for.
pub spec fn Ledger.is_running(self, junction: Junction, cycle: ShownCycle) -> Bool {
  if junction.changeover is some(changeover) and @now < changeover.takes_effect {
    if @now < changeover.last.ends() { return cycle.shows(changeover.last) }
    return cycle.starts == changeover.takes_effect
      and cycle.corridor_starts == changeover.last.ends()
  }

  cycle.starts == junction.start_around(@now) and @has_lights(junction, cycle)
}

pub spec fn Ledger.is_in_debt(self) -> Bool {
  any start: Time { start <= @now and @grant(start) is not none }
}

// Whether a junction can become `next` without any change to the lights that have begun.
pub spec fn Ledger.allows(self, junction: Junction, next: Junction) -> Bool {
  (next.has_timing_of(junction) and next.changeover == junction.changeover)
    or (next.waits_for(junction, @now) and not @is_in_debt())
}
