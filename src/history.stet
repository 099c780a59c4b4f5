// The store keeps its rows in memory, so finished departures and old grants have to go some time.
import ./state { State }

// Other writers wait for a sweep, so each removes only so many rows from a table.
const sweep_size = 10_000

pub fn sweep(edit state: State) {
  oldest = state.oldest_kept()
  for id in state.departures.all_by(it => it.finishes).before(oldest).limit(sweep_size).keys() {
    state.departures.remove(id)
  }

  var left = sweep_size
  for name in state.junctions.all().keys() {
    for key in state.grants.all().under(name).before((name, oldest)).limit(left).keys() {
      state.grants.remove(key)
      left -= 1
    }
  }
}
