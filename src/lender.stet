// One junction while the future is being planned: its signal, and which bus each new loan is for.
import ./grant { Grant, a_grant_names_the_seconds_that_were_lent }
import ./junction { Time, is_time }
import ./ledger { is_record_of }
import ./signal { Crossing, Signal }

pub type Lender {
  pub readonly signal: Signal,
  pub readonly now: Time,
  pub readonly grants: Map<Time, Grant>,  // by the start of the cycle
}
  // There's a grant for each loan in a cycle that hasn't begun, and there are no others.
  claim every start: Time {
    is_record_of(
      @grants.get(start),
      @signal.junction,
      if start > @now { @signal.loans.get(start) } else { none },
    )
  }
  claim every start: Time {
    if @grants.get(start) is some(grant) { grant.seconds <= @signal.junction.lendable }
  }

pub fn Lender.new(take signal: Signal, now: Time) -> Lender {
  proved require every start: Time {
    if start > now { signal.loans.get(start) is none }
  }

  claim identical(result.signal, old signal) and result.now == now and result.grants.is_empty()

  Lender { signal, now, grants: Map() }
}

// Whether a bus that arrives then crosses on the first green that it can, whatever is lent later.
pub spec fn Lender.serves(self, arrives: Int, crosses: Int) -> Bool {
  opaque

  ready = max(arrives, @now)
  crosses >= ready
    and @signal.is_reserved(crosses)
    and every time in ready..crosses { @signal.stays_red(time, @now) }
}

// The new grant of the cycle that a time falls in.
pub spec fn Lender.grant_around(self, time: Int) -> Grant? {
  start = @signal.junction.start_around(time)
  if is_time(start) { @grants.get(start) } else { none }
}

// Whether what was lent since `earlier` leaves the past and every planned bus alone, and includes
// no cycle in which one of those buses waits.
pub spec fn Lender.honors(self, earlier: Lender) -> Bool {
  @now == earlier.now
    and @signal.junction == earlier.signal.junction
    and (every start: Time {
      if start <= @now { @signal.loans.get(start) == earlier.signal.loans.get(start) }
    })
    and every arrives: Time {
      every crosses: Time {
        if earlier.serves(arrives, crosses) {
          @serves(arrives, crosses)
            and if crosses > arrives { @grant_around(arrives) == earlier.grant_around(arrives) }
        }
      }
    }
}

// Returns when the bus crosses.
pub fn Lender.let_through(edit self, departure: Str, arrives: Time) -> Time {
  claim @serves(arrives, result)
  claim @honors(old self)

  // Any new grant is for this bus, which crosses in its borrowed green.
  claim every start: Time {
    @grants.get(start) == (old @grants).get(start)
      or (@grants.get(start) is some(grant)
        and grant.departure == departure
        and grant.covers(result))
  }

  Crossing { at, loan } = @signal.let_through(max(arrives, @now), @now)
  if take loan is some(made) {
    spec lent = made
    cycle_start = @signal.junction.start_of(made.cycle)
    grant = Grant(departure, @signal.junction, made)
    proof a_grant_names_the_seconds_that_were_lent(grant, @signal.junction, lent, at)
    @grants[cycle_start] = grant
  }

  at
}
