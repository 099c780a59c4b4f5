// Follows buses through the junctions on their routes.
import ./grant { Grant }
import ./junction { Time, is_time }
import ./lender { Lender }

// From the stop line before, or from the start of the route, including any stations on the way.
pub type TravelSeconds = Int where 1 <= it <= 7200

// `lender` is a position in the list of lenders that the bus is followed through.
pub data Leg { lender: Size, travel: TravelSeconds }

pub data Trip {
  id: Text,
  legs: List<Leg>,
  departs: Time,
  made: List<Time>,  // The crossings that are already behind it.
}

pub spec fn Trip.arrival(self, crossings: [Time], leg: Int) -> Int {
  require 0 <= leg < min(@legs.size, crossings.size)

  @legs[leg].travel + if leg == 0 { @departs } else { crossings[leg - 1] }
}

// Whether the bus crosses this leg's junction on the first green after it gets there.
pub spec fn Trip.is_served(self, lenders: [Lender], crossings: [Time], leg: Int) -> Bool {
  0 <= leg < min(@legs.size, crossings.size)
    and is_time(@arrival(crossings, leg))
    and @legs[leg].lender < lenders.size
    and lenders[@legs[leg].lender].serves(@arrival(crossings, leg), crossings[leg])
}

pub spec fn Trip.is_continued_by(self, crossings: [Time]) -> Bool {
  @made.size <= crossings.size and crossings.size == @legs.size and crossings[..@made.size] == @made
}

// Whether the grant is for this bus, which is to cross in its borrowed green.
pub spec fn Trip.holds(self, crossings: [Time], lender: Int, grant: Grant) -> Bool {
  grant.departure == @id and any leg in 0..min(@legs.size, crossings.size) {
    @legs[leg].lender == lender and grant.covers(crossings[leg])
  }
}

pub spec fn all_honor(lenders: [Lender], earlier: [Lender]) -> Bool {
  lenders.size == earlier.size and every at in 0..lenders.size { lenders[at].honors(earlier[at]) }
}

// Plans the rest of a trip and reserves its green. Returns a crossing for each leg.
fn follow(edit lenders: List<Lender>, trip: Trip) -> List<Time> {
  require trip.made.size <= trip.legs.size
  claim trip.is_continued_by(result)
  claim every leg in trip.made.size..trip.legs.size { trip.is_served(lenders, result, leg) }

  // The buses that were followed before this one keep their green.
  claim all_honor(lenders, old lenders)

  claim every at in 0..lenders.size {
    every start: Time {
      if lenders[at].grants.get(start) is some(grant) {
        (old lenders)[at].grants.get(start) == grant or trip.holds(result, at, grant)
      }
    }
  }

  var crossings = copy trip.made
  for next in trip.made.size..trip.legs.size {
    invariant crossings.size == next and crossings[..trip.made.size] == trip.made

    leg = trip.legs[next]
    arrives = (crossings.last() else trip.departs) + leg.travel
    crossings.push(lenders[leg.lender].let_through(trip.id, arrives))
  }

  crossings
}

// The grant of the cycle in which the bus has to wait on this leg, if it waits and there is one.
pub spec fn Trip.grant_waited_for(self, lenders: [Lender], crossings: [Time], leg: Int) -> Grant? {
  if not @is_served(lenders, crossings, leg) { return none }
  arrives = @arrival(crossings, leg)
  if crossings[leg] > arrives { lenders[@legs[leg].lender].grant_around(arrives) } else { none }
}

// Whether `timelines` is a plan for the first few trips, in which each has first call on a cycle
// over those that come after it.
pub spec fn is_plan(lenders: [Lender], trips: [Trip], timelines: [List<Time>]) -> Bool {
  timelines.size <= trips.size
    and (every bus in 0..timelines.size { trips[bus].is_continued_by(timelines[bus]) })
    and (every bus in 0..timelines.size {
      every leg in trips[bus].made.size..trips[bus].legs.size {
        trips[bus].is_served(lenders, timelines[bus], leg)
      }
    })
    and (every bus in 0..timelines.size {
      every leg in trips[bus].made.size..trips[bus].legs.size {
        if trips[bus].grant_waited_for(lenders, timelines[bus], leg) is some(grant) {
          any winner in 0..bus + 1 { trips[winner].id == grant.departure }
        }
      }
    })
    and every at in 0..lenders.size {
      every start: Time {
        if lenders[at].grants.get(start) is some(grant) {
          any bus in 0..timelines.size { trips[bus].holds(timelines[bus], at, grant) }
        }
      }
    }
}

// Plans the trips in order, and returns the crossings of each.
pub fn follow_all(edit lenders: List<Lender>, trips: [Trip]) -> List<List<Time>> {
  proved require every lender in lenders { lender.grants.is_empty() }
  claim result.size == trips.size and is_plan(lenders, trips, result)
  claim all_honor(lenders, old lenders)

  var timelines = List<List<Time>>()
  for done, trip in trips {
    invariant timelines.size == done and is_plan(lenders, trips, timelines)
    invariant all_honor(lenders, old lenders)

    timelines.push(follow(edit lenders, trip))
  }

  timelines
}

pub data BorrowedGreen { lender: Size, from: Time, seconds: Int }

// The positions of the trips that cross in any of these greens.
pub fn buses_crossing_in(
  greens: [BorrowedGreen],
  trips: [Trip],
  timelines: [List<Time>],
) -> Set<Int> {
  var crossings = List<((Int, Time), Int)>()
  for bus, trip in trips {
    for leg, time in timelines[bus] { crossings.push(((trip.legs[leg].lender, time), bus)) }
  }

  crossings.sort()

  var buses = Set<Int>()
  for green in greens {
    first = crossings.partition_point(((at, _)) => at < (green.lender, green.from))
    for (at, bus) in crossings[first..] {
      if at >= (green.lender, green.from + green.seconds) { break }
      buses.add(bus)
    }
  }

  buses
}
