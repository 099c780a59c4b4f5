// Follows one bus through the signals on its route.
import ./junction { Time }
import ./signal { Loan, Signal }

// From the stop line before, or from the start of the route, including any stations on the way.
pub type TravelSeconds = Int where 1 <= it <= 7200

// `signal` is a position in the list of signals that the bus is followed through.
pub data Leg { signal: Size, travel: TravelSeconds }

pub data Trip {
  crossings: List<Time>,      // One for each leg.
  loans: List<(Size, Loan)>,  // Each with the position of the signal that made it.
}

// Plans the rest of a trip that has already made the crossings in `made`, and reserves its green.
// Whichever bus is followed first has first call on each cycle.
pub fn follow(
  edit signals: List<Signal>,
  legs: [Leg],
  departs: Time,
  made: [Time],
  now: Time,
) -> Trip {
  require made.size <= legs.size

  var crossings = copy made, loans = List<(Size, Loan)>()
  for at in made.size..legs.size {
    leg = legs[at]
    arrives = (crossings.last() else departs) + leg.travel
    crossing = signals[leg.signal].let_through(max(arrives, now), now)
    crossings.push(crossing.at)
    if take crossing.loan is some(loan) { loans.push((leg.signal, loan)) }
  }

  Trip { crossings, loans }
}
