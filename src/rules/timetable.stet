// How a route or a departure may change.
part of state

inline fn check_timetable(before: State, after: State, edit tx: Tx) {
  // Arrivals are worked out from the route, so an edit would change even past timelines.
  routes_stay =
    after.routes.all_changes(before.routes, (_, was, becomes) => was is none or becomes is none)
  kept_routes_stay = tx.keeps_rule("a route is never edited", routes_stay)
  proved require kept_routes_stay

  on_route = after.departures.all_changes(before.departures, (_, was, becomes) => {
    (some(earlier), some(later)) = (was, becomes) else return true
    later.booking.route == earlier.booking.route
  })

  kept_on_route = tx.keeps_rule("a departure keeps its route", on_route)
  proved require kept_on_route

  present = after.time_at(tx.now)
  crossings_stay = after.departures.all_changes(before.departures, (_, was, becomes) => {
    (some(earlier), some(later)) = (was, becomes) else return true
    made = earlier.crossings_made(present)
    later.crossings.first_items(made.size) == made
  })

  kept_crossings_stay = tx.keeps_rule("a crossing that was made stays as it was", crossings_stay)
  proved require kept_crossings_stay

  // A leg's start is final unless the bus is moved, which the next rule covers. So a reported
  // arrival stays where it was put, and only a move drops one.
  only_next_leg = after.departures.all_changes(before.departures, (_, was, becomes) => {
    (some(earlier), some(later)) = (was, becomes) else return true
    later.booking.departs != earlier.booking.departs
      or before.keeps_other_legs(earlier, later, present)
  })

  kept_only_next_leg = tx.keeps_rule("only a bus's next leg is given an arrival", only_next_leg)
  proved require kept_only_next_leg

  moved_ahead = after.departures.all_changes(before.departures, (_, was, becomes) => {
    (some(earlier), some(later)) = (was, becomes) else return true
    later.booking.departs == earlier.booking.departs
      or (later.booking.departs > present
        and earlier.crossings_made(present).is_empty()
        and later.travel_times.is_empty())
  })

  kept_moved_ahead = tx.keeps_rule("a move keeps the past and drops any report", moved_ahead)
  proved require kept_moved_ahead
}

// Whether at most a departure's next leg has a new travel time.
pub fn State.keeps_other_legs(self, earlier: Departure, later: Departure, now: Time) -> Bool {
  if later.travel_times == earlier.travel_times { return true }

  route = @routes.get(earlier.booking.route) else return false
  next = earlier.crossings_made(now).size
  next < route.legs.size
    and later.travel_times.size == next + 1
    and every leg in 0..next { later.travel_times[leg] == earlier.travel(route, leg) }
}
