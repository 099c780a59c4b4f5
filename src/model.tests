// A slow planner that's written from the rules in README.md, and calls none of the real one. It
// paints the corridor's green one second at a time, and finds a grant by trying every one.
import ./junction { Junction }

pub data Bus {
  id: Text,
  legs: List<(Int, Int)>,  // A junction's position, and the travel time to it.
  departs: Int,
  passengers: Int,
  crossings: List<Int> = [],
  reported: Map<Int, Int> = Map(),  // The arrival on each leg that has an accepted report.
}

fn Bus.sets_off(self, leg: Int) -> Int {
  if leg == 0 { @departs } else { @crossings[leg - 1] }
}

pub fn Bus.arrival(self, leg: Int) -> Int {
  @reported.get(leg) else (@sets_off(leg) + @legs[leg].1)
}

pub fn Bus.delay(self, leg: Int) -> Int { @arrival(leg) - @sets_off(leg) - @legs[leg].1 }

// `borrowed` is the seconds that turn green for the corridor. `repaid` has, for each of them, the
// start of the cycle that gives it back from the end of its corridor green.
pub data Swap { bus: Text, junction: Int, cycle_start: Int, borrowed: List<Int>, repaid: List<Int> }

// Until a new timing takes effect, the corridor has green at every second but those in `red`.
// `walk` is what people get if they begin to cross at `cycle_ends`.
pub data Wait { red: List<Int>, cycle_ends: Int, walk: Int, until: Int }

pub data Model {
  junctions: List<Junction>,
  buses: List<Bus> = [],
  swaps: List<Swap> = [],
  waits: Map<Int, Wait> = Map(),  // by the junction's position
}

fn length(junction: Junction) -> Int {
  [junction.corridor, junction.cross].sum(phase => phase.green + phase.clearance)
}

fn cycle_start(junction: Junction, time: Int) -> Int {
  var start = time
  while (start - junction.first_cycle) % length(junction) != 0 { start -= 1 }
  start
}

fn seconds(from: Int, count: Int) -> List<Int> { List.filled_by(count, i => from + i) }

fn Model.wait(self, at: Int, time: Int) -> Wait? {
  if @waits.get(at) is some(wait) and time < wait.until { wait } else { none }
}

pub fn Model.is_green(self, at: Int, time: Int) -> Bool {
  if @wait(at, time) is some(wait) { return not wait.red.has(time) }
  if @swaps.any(swap => swap.junction == at and swap.borrowed.has(time)) { return true }
  start = cycle_start(@junctions[at], time)
  repaid = @swaps.sum(swap => swap.repaid.count(cycle => swap.junction == at and cycle == start))
  time - start < @junctions[at].corridor.green - repaid
}

fn Model.lends(self, at: Int, start: Int) -> Bool {
  @swaps.any(swap => swap.junction == at and swap.cycle_start == start)
}

pub fn Model.is_in_debt(self, at: Int, now: Int) -> Bool {
  running = cycle_start(@junctions[at], now)
  @wait(at, now) is none and @swaps.any(swap => {
    swap.junction == at and swap.cycle_start <= now and swap.repaid.any(cycle => cycle >= running)
  })
}

// The cycle's start for each second of green that could repay a loan from this one, soonest first.
fn Model.spare_green(self, at: Int, start: Int, used: [(Int, Int)]) -> List<Int> {
  junction = @junctions[at]
  var spare = List<Int>()
  for later in 1..=junction.repay_within {
    from = start + later * length(junction)
    if @lends(at, from) { continue }
    for time in reverse from + junction.corridor.walk..from + junction.corridor.green {
      if used.has((at, time)) { break }
      if @is_green(at, time) { spare.push(from) }
    }
  }

  spare
}

fn Model.cross(edit self, bus: Str, at: Int, ready: Int, now: Int, used: [(Int, Int)]) -> Int {
  junction = @junctions[at]
  start = cycle_start(junction, ready)
  var crosses = ready
  while not @is_green(at, crosses) { crosses += 1 }
  if @wait(at, ready) is not none { return crosses }

  repays = not @is_green(at, start + junction.corridor.green - 1)
  if start <= now or repays or @lends(at, start) { return crosses }

  spare = @spare_green(at, start, used)
  var best: Swap? = none
  for size in 1..=min(junction.lendable, spare.size) {
    for from in [start + junction.corridor.green, start + length(junction) - size] {
      borrowed = seconds(from, size)
      if borrowed.first_where(time => time >= ready) is some(sooner) and sooner < crosses {
        crosses = sooner
        best = Swap { bus, junction: at, cycle_start: start, borrowed, repaid: spare[..size] }
      }
    }
  }

  if best is some(chosen) { @swaps.push(chosen) }
  crosses
}

// If the change is refused, returns when the waiting timing takes effect.
pub fn Model.change(edit self, at: Int, junction: Junction, now: Int) -> Int? {
  before = @junctions[at]
  is_same = cycle_start(junction, now) == cycle_start(before, now)
    and Junction { ..junction, first_cycle: 0, lendable: 0 }
      == Junction { ..before, first_cycle: 0, lendable: 0 }

  if not is_same {
    ends = @wait(at, now)?.cycle_ends else (cycle_start(before, now) + length(before))
    red = seconds(now, max(ends - now, 0)).filter(time => not @is_green(at, time))
    walk = if @wait(at, now) is some(held) and ends <= now {
      held.walk
    } else {
      junction.corridor.walk
    }

    var until = now + 1
    while until < ends
        or until + junction.corridor.green < ends + walk
        or cycle_start(junction, until) != until {
      until += 1
    }

    if @wait(at, now) is some(held) and ends <= now {
      if until + junction.corridor.green > held.until + before.corridor.green { return held.until }
    }

    @waits[at] = Wait { red, cycle_ends: ends, walk, until }
  }

  @junctions[at] = junction
  none
}

pub fn Model.report(edit self, id: Str, leg: Int, time: Int, now: Int) -> Text {
  edit bus = @buses.first_where(it => it.id == id) else return "not_found"
  next = bus.crossings.find_where(crossing => crossing > now) else return "finished"
  if leg > next { return "not_next" }
  if time <= now { return "too_late" }

  var arrives = time
  for later in leg + 1..=next { arrives += bus.legs[later].1 }
  if not (1 <= arrives - bus.sets_off(next) <= 7200) { return "out_of_range" }
  bus.reported[next] = arrives
  "accepted"
}

pub fn Bus.move(edit self, departs: Int, now: Int) -> Text {
  if @crossings.any(crossing => crossing <= now) { return "under_way" }
  if departs != @departs { @reported = Map() }
  @departs = departs
  "moved"
}

pub fn Model.plan(edit self, now: Int) {
  @swaps.retain(swap => swap.cycle_start <= now)
  var used = List<(Int, Int)>()
  for index in seconds(0, @buses.size).sorted_by(i => -@buses[i].passengers) {
    var bus = @buses[index]
    bus.crossings.retain(crossing => crossing <= now)
    for leg, (at, _) in bus.legs {
      if leg == bus.crossings.size {
        bus.crossings.push(@cross(bus.id, at, max(bus.arrival(leg), now), now, used))
        used.push((at, bus.crossings[leg]))
      }
    }

    @buses[index] = bus
  }
}
