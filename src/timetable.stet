// What the planners enter.
import json { Json }
import ./trip { TravelSeconds }

// The name of a junction or a route, as it appears in a path.
pub type Name = Text
  where 1 <= it.size <= 64 and it.bytes.all(b => b.is_letter() or b.is_digit() or b == '-')

pub data RouteLeg { junction: Name, travel_seconds: TravelSeconds }
pub RouteLeg is Json

pub type RouteLegs = List<RouteLeg> where 1 <= it.size <= 100

// A route never changes, because its departures' timelines are read against it.
pub data Route { legs: RouteLegs }
