// Shares the signals among the booked buses. Every change ends by planning the whole future again,
// so the plan doesn't depend on which grants a bus happened to hold before.
part proofs/schedule

import server/store
import ./corridor { Corridor }
import ./grant { Grant }
import ./guarantees {
  can_be_planned, crossings_are_in_order, grants_are_safe, is_planned, is_used, may_win_over,
  passage, timelines_are_whole,
}
import ./junction { Time }
import ./ledger { stored_green_is_the_signals }
import ./lender { Lender }
import ./state { DepartureIndexes, State }
import ./timetable { Departure, outranks }
import ./trip { BorrowedGreen, Trip, buses_crossing_in, follow_all, is_plan }

type Departures = store.Table<Text, Departure, store.InMemory, DepartureIndexes>
type Grants = store.Table<(Text, Time), Grant>

// Whether it lists the departures that have yet to finish, each once and the fullest first.
spec fn is_ranking(listed: [(Text, Departure)], state: State) -> Bool {
  (every (id, departure) in listed { state.departures.row(id) == departure })
    and (every id: Text {
      if state.departures.row(id) is some(departure) and departure.finishes() > state.now {
        any (other, _) in listed { other == id }
      }
    })
    and every later in 0..listed.size {
      every earlier in 0..later { outranks(listed[earlier], listed[later]) }
    }
}

fn ranked(state: State) -> List<(Text, Departure)> {
  claim is_ranking(result, state)
  claim every (_, departure) in result { departure.finishes() > state.now }

  // Going through a Map tells the proof that no departure is listed twice.
  by_id = state.departures.all_by(it => it.finishes).after(state.now).to_map()
  var unfinished = by_id.map((id, departure) => (copy id, copy departure))
  prove every (id, departure) in unfinished { state.departures.row(id) == departure }
  prove every (_, departure) in unfinished {
    (departure.crossings.last() else departure.booking.departs) > state.now
  }

  // Ids sort in the order of booking, which settles a tie.
  unfinished.sort_by(((id, departure)) => (-departure.booking.passengers, id[..]))
  unfinished
}

// Works out every crossing and grant after `state.now`, for the fullest bus first. Returns the ids
// of the departures whose timelines changed, in the order of booking. A timeline has its crossings
// and the grants that they're in, whichever bus won those.
pub fn replan(edit state: State) -> List<Text> {
  claim keeps_the_past(old state, state)
  claim grants_are_safe(state)
  claim if can_be_planned(old state) { is_planned(state) }
  claim every name: Text {
    every start: Time {
      if state.grants.row((name, start)) is some(grant)
          and (old state).grants.row((name, start)) != grant {
        state.junctions.row(name) is some(junction) and grant.seconds <= junction.lendable
      }
    }
  }

  var corridor = Corridor(state), changed = Set<Text>()
  unfinished = ranked(state)
  trips = corridor.trips(state, unfinished)
  timelines = follow_all(edit corridor.lenders, trips)

  save_crossings(edit state.departures, unfinished, timelines, edit changed)
  altered = save_all_grants(edit state.grants, corridor)
  for bus in buses_crossing_in(altered, trips, timelines) { changed.add(trips[bus].id) }

  spec run = Run { before: old state, unfinished, trips, timelines, corridor, after: state }
  prove if can_be_planned(old state) { is_planned(state) } by { the_saved_plan_is_right(run) }
  proof saved_grants_are_safe(run)

  changed.keys().sorted()
}

// Whether the two have the same bookings and reports, the same grants in the cycles that have
// begun, and the crossings that were made.
pub spec fn keeps_the_past(before: State, after: State) -> Bool {
  (every name: Text {
    every start: Time {
      if start <= before.now {
        identical(after.grants.row((name, start)), before.grants.row((name, start)))
      }
    }
  })
    and every id: Text {
      match (before.departures.row(id), after.departures.row(id)) {
        (some(was), some(becomes)) => becomes.booking == was.booking
          and becomes.travel_times == was.travel_times
          and was.crossings_made(before.now).is_prefix_of(becomes.crossings)
        (none, none) => true
        else => false
      }
    }
}

fn save_crossings(
  edit departures: Departures,
  unfinished: [(Text, Departure)],
  timelines: [List<Time>],
  edit changed: Set<Text>,
) {
  proved require timelines.size == unfinished.size
  proved require every (id, departure) in unfinished { departures.row(id) == departure }
  proved require every later in 0..unfinished.size {
    every earlier in 0..later { unfinished[earlier].0 != unfinished[later].0 }
  }

  claim has_timelines(departures, old departures, unfinished, timelines)

  for bus, (id, departure) in unfinished {
    if timelines[bus] != departure.crossings {
      _ = departures.update(id, row => { row.crossings = timelines[bus] })
      changed.add(id)
    }
  }
}

spec fn has_timelines(
  saved: Departures,
  was: Departures,
  planned: [(Text, Departure)],
  timelines: [List<Time>],
) -> Bool {
  planned.size <= timelines.size
    and (every bus, (id, departure) in planned {
      saved.row(id) is some(row)
        and row.booking == departure.booking
        and row.travel_times == departure.travel_times
        and row.crossings == timelines[bus]
    })
    and every id: Text {
      saved.row(id) == was.row(id) or any (listed, _) in planned { listed == id }
    }
}

// Whether a junction's grants for the cycles that haven't begun are now the lender's.
spec fn has_grants(saved: Grants, was: Grants, name: Text, lender: Lender?) -> Bool {
  every start: Time {
    saved.row((name, start))
      == if lender is some(it) and start > it.now {
        it.grants.get(start)
      } else {
        was.row((name, start))
      }
  }
}

// Returns the green of each grant that was removed or added.
fn save_all_grants(edit grants: Grants, corridor: Corridor) -> List<BorrowedGreen> {
  claim every name: Text { has_grants(grants, old grants, name, corridor.lender(name)) }

  var altered = List<BorrowedGreen>()
  for name, position in corridor.positions {
    invariant every other: Text {
      has_grants(
        grants,
        old grants,
        other,
        if _rest.has(other) { none } else { corridor.lender(other) },
      )
    }

    for (from, seconds) in save_grants(edit grants, name, corridor.lenders[position]) {
      altered.push(BorrowedGreen { lender: position, from, seconds })
    }
  }

  altered
}

// Writes only the grants that differ. Returns the first second and the length of each one's green.
fn save_grants(edit grants: Grants, junction: Str, lender: Lender) -> List<(Time, Int)> {
  claim every name: Text {
    has_grants(grants, old grants, name, if name == junction { lender } else { none })
  }

  var kept = Set<Time>(), lost = Set<Time>(), altered = List<(Time, Int)>()
  for row in grants.all().under(junction).after((junction, lender.now)) {
    invariant every key: (Text, Time) {
      if _rest.rows_left().get(key) is some(left) {
        key.0 == junction and key.1 > lender.now and grants.row(key) == left
      }
    }

    invariant every start: Time {
      if start > lender.now
          and not _rest.rows_left().has((junction, start))
          and grants.row((junction, start)) is some(seen) {
        kept.has(start) == (lender.grants.get(start) == seen) and lost.has(start) != kept.has(start)
      } else {
        not kept.has(start) and not lost.has(start)
      }
    }

    (_, cycle_start) = row.key()
    stored = row.value()
    if lender.grants.get(cycle_start) == stored {
      kept.add(cycle_start)
    } else {
      lost.add(cycle_start)
      altered.push((stored.green_from, stored.seconds))
    }
  }

  for cycle_start in lost {
    invariant every name: Text {
      every start: Time {
        is_removed = name == junction and lost.has(start) and not _rest.has(start)
        grants.row((name, start)) == if is_removed { none } else { (old grants).row((name, start)) }
      }
    }

    grants.remove((junction, cycle_start))
  }

  spec thinned = grants
  for cycle_start, grant in lender.grants {
    invariant every name: Text {
      every start: Time {
        is_added = name == junction and lender.grants.has(start) and not _rest.has(start)
        grants.row((name, start))
          == if is_added { lender.grants.get(start) } else { thinned.row((name, start)) }
      }
    }

    if kept.has(cycle_start) { continue }
    grants.insert((junction, cycle_start), grant)
    altered.push((grant.green_from, grant.seconds))
  }

  altered
}
