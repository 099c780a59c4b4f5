// What the planners enter.
import json { Json }
import ./trip { TravelSeconds }
import ./junction { Time }

// The name of a junction or a route, as it appears in a path.
pub type Name = Text
  where 1 <= it.size <= 64 and it.bytes.all(b => b.is_letter() or b.is_digit() or b == '-')

pub data RouteLeg { junction: Name, travel_seconds: TravelSeconds }
pub RouteLeg is Json

pub const max_legs = 100

pub type RouteLegs = List<RouteLeg> where 1 <= it.size <= max_legs

// A route never changes, because its departures' timelines are read against it.
pub data Route { legs: RouteLegs }

pub type Passengers = Int where 0 <= it <= 1000

pub data Booking { route: Text, departs: Time, passengers: Passengers }

// Once it's planned, it has a crossing for each leg of its route. Arrivals aren't stored, since
// each is the crossing before it plus the leg's travel time.
pub data Departure {
  booking: Booking,
  crossings: List<Time>,
  travel_times: List<TravelSeconds> = [],  // of its legs, up to the last one that was reported
}

pub fn Departure.travel(self, route: Route, leg: Size) -> TravelSeconds {
  require leg < route.legs.size

  @travel_times.get(leg) else route.legs[leg].travel_seconds
}

// How much longer a leg takes than the route says.
pub fn Departure.delay(self, route: Route, leg: Size) -> Int {
  require leg < route.legs.size

  @travel(route, leg) - route.legs[leg].travel_seconds
}

pub fn Departure.finishes(self) -> Time { @crossings.last() else @booking.departs }

pub fn Departure.crossings_made(self, now: Time) -> [Time] {
  claim result.is_prefix_of(@crossings)
  claim if @crossings.is_sorted() {
    every leg, crossing in @crossings { (leg < result.size) == (crossing <= now) }
  }

  @crossings[..@crossings.partition_point(crossing => crossing <= now)]
}

// A bus that has crossed a junction can't depart at another time.
pub data UnderWay {}

// At another time, it has no report, and no crossings until it's planned again.
pub fn Departure.moved_to(self, departs: Time, now: Time) -> Departure {
  if departs == @booking.departs { return self }
  if not @crossings_made(now).is_empty() { fail UnderWay {} }
  Departure { booking: Booking { ..@booking, departs }, crossings: [] }
}

// Whether the first of two departures, each with its id, wins a cycle that both want.
pub spec fn outranks(first: (Text, Departure), second: (Text, Departure)) -> Bool {
  (fuller, emptier) = (first.1.booking.passengers, second.1.booking.passengers)
  fuller > emptier or (fuller == emptier and first.0 < second.0)
}
