// The store keeps its rows in memory, so finished departures and old grants have to go some time.
part proofs/history

import ./guarantees {
  crossings_are_in_order, grants_are_safe, is_planned, is_used, passage, timelines_are_whole,
  buses_arrive_before_they_cross, buses_take_the_first_green, fuller_buses_win,
  grants_are_allowed_and_used,
}
import ./junction { Time }
import ./ledger { the_same_grants_give_the_same_green }
import ./state { State, history_length }

// Other writers wait for a sweep, so each removes only so many rows from a table.
const sweep_size = 10_000

// Whether `after` is `before` without some of the rows that are too old to keep.
spec fn is_swept(before: State, after: State) -> Bool {
  oldest = before.now - history_length.seconds()
  after.now == before.now
    and identical(after.junctions, before.junctions)
    and identical(after.routes, before.routes)
    and (every id: Text {
      identical(after.departures.row(id), before.departures.row(id))
        or (after.departures.row(id) is none
          and before.departures.row(id) is some(gone)
          and gone.finishes() < oldest)
    })
    and every key: (Text, Time) {
      identical(after.grants.row(key), before.grants.row(key))
        or (after.grants.row(key) is none and key.1 < oldest)
    }
}

pub fn sweep(edit state: State) {
  claim is_swept(old state, state)
  claim if is_planned(old state) { is_planned(state) }

  oldest = state.oldest_kept()
  for id in state.departures.all_by(it => it.finishes).before(oldest).limit(sweep_size).keys() {
    invariant is_swept(old state, state)

    state.departures.remove(id)
  }

  var left = sweep_size
  for name in state.junctions.all().keys() {
    invariant is_swept(old state, state)

    for key in state.grants.all().under(name).before((name, oldest)).limit(left).keys() {
      invariant is_swept(old state, state)

      state.grants.remove(key)
      left -= 1
    }
  }

  prove if is_planned(old state) { is_planned(state) } by {
    a_sweep_leaves_the_plan(old state, state)
  }
}
