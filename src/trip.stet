// Follows one bus through the signals on its route.
import ./junction { Time }
import ./signal { Loan, Signal }

// From the stop line before, or from the start of the route, including any stations on the way.
pub type TravelSeconds = Int where 1 <= it <= 7200

// `signal` is a position in the list of signals that the bus is followed through.
pub data Leg { signal: Size, travel: TravelSeconds }

pub data Trip {
  crossings: List<Time>,      // One for each leg.
  loans: List<(Size, Loan)>,  // Each with the position of the signal that made it.
}

spec fn can_be_driven(
  signals: [Signal],
  legs: [Leg],
  departs: Time,
  crossings: [Time],
  at: Int,
) -> Bool {
  left = if at == 0 { departs } else { crossings[at - 1] }
  crossings[at] >= left + legs[at].travel
    and legs[at].signal < signals.size
    and signals[legs[at].signal].is_reserved(crossings[at])
}

// Plans the rest of a trip that has already made the crossings in `made`, and reserves its green.
// Whichever bus is followed first has first call on each cycle.
pub fn follow(
  edit signals: List<Signal>,
  legs: [Leg],
  departs: Time,
  made: [Time],
  now: Time,
) -> Trip {
  require made.size <= legs.size
  claim result.crossings.size == legs.size and result.crossings[..made.size] == made

  // The bus crosses each junction on green, and no sooner than it can get there.
  claim every at in made.size..legs.size {
    can_be_driven(signals, legs, departs, result.crossings, at)
  }

  // The buses that were followed before this one keep their green.
  claim signals.size == (old signals).size
  claim every at in 0..signals.size { signals[at].honors((old signals)[at]) }

  claim every (at, loan) in result.loans { loan.is_allowed(signals[at].junction, now) }

  var crossings = copy made, loans = List<(Size, Loan)>()
  for at in made.size..legs.size {
    invariant crossings.size == at and crossings[..made.size] == made
    invariant every (i, loan) in loans {
      i < signals.size and loan.is_allowed(signals[i].junction, now)
    }

    leg = legs[at]
    arrives = (crossings.last() else departs) + leg.travel
    crossing = signals[leg.signal].let_through(max(arrives, now), now)
    crossings.push(crossing.at)
    if take crossing.loan is some(loan) { loans.push((leg.signal, loan)) }
  }

  Trip { crossings, loans }
}
