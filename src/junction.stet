// A junction as the engineers describe it. Each cycle serves the corridor and then the cross
// street:
//
//     | corridor green | clearance | cross green | clearance |
import json { Json }

// A time, in whole seconds since 1970.
pub type Time = Int

// A claim's numbers have no limit, but a key's have.
pub spec fn is_time(number: Int) -> Bool { Int.min_value() <= number <= Int.max_value() }

const max_seconds = 600
const max_repayment_cycles = 10

pub type Seconds = Int where 0 <= it <= max_seconds
pub type Walk = Int where 1 <= it <= max_seconds
pub type Clearance = Int where 1 <= it <= max_seconds
pub type RepaymentCycles = Int where 1 <= it <= max_repayment_cycles

// No loan is still being repaid this many seconds after its cycle starts, at any junction.
pub const longest_debt = (1 + max_repayment_cycles) * 4 * max_seconds

// One street's turn. `walk` is the least green that the pedestrians who cross alongside this
// street's traffic need, and `clearance` is the amber and all-red that follow the green. Only
// a junction that an earlier release saved can have a clearance of 0.
pub data Phase { green: Seconds, walk: Walk, clearance: Seconds }
  where walk <= green, "walk can't be longer than green"

pub Phase is Json

// The seconds of green that this street can give up without hurrying a pedestrian.
pub fn Phase.spare(self) -> Int { @green - @walk }

fn Phase.length(self) -> Int { @green + @clearance }

// The cycle that had begun when a junction was retimed. It neither lends nor repays, because a
// junction that's in debt isn't retimed.
pub data LastCycle {
  starts: Time,
  corridor_starts: Time,  // Before `starts`, if the cycle followed a hold.
  corridor: Phase,
  cross: Phase,
} where corridor_starts <= starts

pub fn LastCycle.corridor_ends(self) -> Time { @starts + @corridor.green }

pub fn LastCycle.ends(self) -> Time { @starts + @corridor.length() + @cross.length() }

// How the lights get to a new timing:
//
//     | last cycle | hold, in which the corridor has green | first cycle of the new timing |
pub data Changeover {
  last: LastCycle,
  takes_effect: Time,
  hold_walk: Walk? = none,  // The walk that the hold began with, if that timing has been replaced.
} where last.ends() <= takes_effect

// The corridor's green goes on from the hold into the first cycle, and mustn't end before this.
pub fn Changeover.walk_ends(self) -> Time { @last.ends() + (@hold_walk else 0) }

pub data Junction {
  first_cycle: Time,  // When cycle 0 starts. Earlier cycles have negative numbers.
  corridor: Phase,
  cross: Phase,
  lendable: Seconds,  // The most that the cross street lends in one cycle.
  repay_within: RepaymentCycles,
  changeover: Changeover? = none,  // From the latest retiming. It stays once it has taken effect.
}
  where lendable <= cross.spare(),
    if changeover is some(latest) {
      (latest.takes_effect - first_cycle).floor_mod(corridor.length() + cross.length()) == 0
        and latest.takes_effect + corridor.green >= latest.walk_ends()
    }

pub fn Junction.cycle_length(self) -> Int { @corridor.length() + @cross.length() }

pub fn Junction.start_of(self, cycle: Int) -> Time { @first_cycle + cycle * @cycle_length() }

// `start_of` for claims, which can't overflow.
pub spec fn Junction.start(self, cycle: Int) -> Int {
  claim @place(result) == (cycle, 0)

  @first_cycle + cycle * @cycle_length()
}

// The cycle that a time falls in, and how many seconds into that cycle it is.
pub spec fn Junction.place(self, time: Int) -> (Int, Int) {
  claim if is_time(time) { Int.min_value() <= result.0 <= Int.max_value() }

  (
    (time - @first_cycle).floor_div(@cycle_length()),
    (time - @first_cycle).floor_mod(@cycle_length()),
  )
}

// The start of the cycle that a time falls in.
pub spec fn Junction.start_around(self, time: Int) -> Int {
  claim result == time - @place(time).1 and result <= time

  @start(@place(time).0)
}

pub proof fn rest_of_cycle(junction: Junction, from: Time) {
  spec cycle = junction.place(from).0
  spec position = junction.place(from).1
  claim every time in from..from - position + junction.cycle_length() {
    junction.place(time) == (cycle, position + time - from)
  }
}

// Each cycle starts as the one before it ends, and none is under way when its timing takes effect.
pub proof fn cycles_are_in_step(junction: Junction, time: Time) {
  spec cycle = junction.place(time).0
  spec starts = time - junction.place(time).1
  claim junction.place(starts + junction.cycle_length()) == (cycle + 1, 0)
  claim if junction.changeover is some(changeover) and time >= changeover.takes_effect {
    starts >= changeover.takes_effect
  }
}

pub fn Junction.cycle_at(self, time: Time) -> Int {
  claim @place(time) == (result, time - @start_of(result))
  claim @start_of(result) <= time < @start_of(result) + @cycle_length()

  (time - @first_cycle).floor_div(@cycle_length())
}

proof fn whole_cycles_apart(time: Int, cycles: Int, length: Int) {
  require length > 0
  claim (time + cycles * length).floor_div(length) == time.floor_div(length) + cycles
  claim (time + cycles * length).floor_mod(length) == time.floor_mod(length)
}

spec fn Junction.has_phases_of(self, other: Junction) -> Bool {
  @corridor == other.corridor and @cross == other.cross and @repay_within == other.repay_within
}

// Whether every second falls at the same point of the same cycle of lights in both.
pub spec fn Junction.has_timing_of(self, other: Junction) -> Bool {
  @has_phases_of(other) and every time: Int { @place(time).1 == other.place(time).1 }
}

// Whether the two differ in nothing but how much they lend.
pub fn Junction.is_timed_like(self, other: Junction) -> Bool {
  claim result == @has_timing_of(other)

  prove every time: Int {
    if @has_phases_of(other) and (@first_cycle - other.first_cycle) % @cycle_length() == 0 {
      @place(time).1 == other.place(time).1
    }
  } by {
    whole_cycles_apart(
      time - @first_cycle,
      (@first_cycle - other.first_cycle) / @cycle_length(),
      @cycle_length(),
    )
  }

  (@corridor, @cross, @repay_within) == (other.corridor, other.cross, other.repay_within)
    and (@first_cycle - other.first_cycle) % @cycle_length() == 0
}

// The changeover, if the junction's timing has yet to take effect at this time.
pub fn Junction.changeover_at(self, time: Time) -> Changeover? {
  if @changeover is some(changeover) and time < changeover.takes_effect { changeover } else { none }
}

// When the hold that leads to the cycle with this start begins, if it's a new timing's first.
pub fn Junction.hold_before(self, cycle_start: Time) -> Time? {
  changeover = try @changeover
  if changeover.takes_effect == cycle_start { changeover.last.ends() } else { none }
}

// The walk that the hold began with, if the corridor is holding green at this time.
pub fn Junction.hold_walk_at(self, time: Time) -> Walk? {
  waiting = try @changeover_at(time)
  if time < waiting.last.ends() { return none }
  waiting.hold_walk else @corridor.walk
}

// When the corridor's green is to end, leaving out any grant, if it's being held at this time.
pub fn Junction.held_green_ends(self, time: Time) -> Time? {
  waiting = try @changeover_at(time)
  if time < waiting.last.ends() { return none }
  waiting.takes_effect + @corridor.green
}

// The corridor's and the cross street's turns in the cycle with this start.
pub spec fn Junction.phases_at(self, cycle_start: Int) -> (Phase, Phase) {
  if @changeover is some(changeover) and cycle_start < changeover.takes_effect {
    (changeover.last.corridor, changeover.last.cross)
  } else {
    (@corridor, @cross)
  }
}

spec fn Junction.has_last_cycle(self, last: LastCycle, now: Time) -> Bool {
  if @changeover is some(waiting) and now < waiting.takes_effect { return last == waiting.last }

  last.starts == @start_around(now)
    and last.corridor == @corridor
    and last.cross == @cross
    and last.corridor_starts
      == if @changeover is some(latest) and latest.takes_effect == last.starts {
        latest.last.ends()
      } else {
        last.starts
      }
}

// Whether this timing waits for the cycle of `earlier` that has begun.
pub spec fn Junction.waits_for(self, earlier: Junction, now: Time) -> Bool {
  @changeover is some(changeover)
    and changeover.takes_effect > now
    and earlier.has_last_cycle(changeover.last, now)
}

// The latest cycle to have begun.
pub fn Junction.last_cycle(self, now: Time) -> LastCycle {
  claim @has_last_cycle(result, now)

  if @changeover_at(now) is some(waiting) { return waiting.last }

  starts = @start_of(@cycle_at(now))
  corridor_starts = @hold_before(starts) else starts
  LastCycle { starts, corridor_starts, corridor: @corridor, cross: @cross }
}

// The cross street is waiting for a hold's green to end, so a retiming may not put that off.
pub data StillHolding { until: Time }

// What the junction becomes when an engineer enters `wanted` in its place.
pub fn Junction.changed_to(self, wanted: Junction, now: Time) -> Junction {
  claim if succeeds {
    result.has_phases_of(wanted)
      and result.first_cycle == wanted.first_cycle
      and result.lendable == wanted.lendable
  }

  // A change that isn't a retiming leaves a waiting timing to take effect when it would have.
  claim if wanted.is_timed_like(self) { succeeds and result.changeover == @changeover }

  claim if succeeds and not wanted.is_timed_like(self) { result.waits_for(self, now) }
  claim if succeeds { result.hold_walk_at(now) == @hold_walk_at(now) }
  claim if succeeds and @held_green_ends(now) is some(due) {
    result.held_green_ends(now) is some(ends) and ends <= due
  }

  // A new timing takes effect at the first of its cycle starts that it can. The one before it has
  // passed, or would cut into the last cycle, or would end the hold's green before its walk.
  claim if succeeds and not wanted.is_timed_like(self) {
    result.changeover is some(changeover)
      and changeover.takes_effect > now
      and changeover.hold_walk == @hold_walk_at(now)
      and changeover.takes_effect - wanted.cycle_length()
        < max(max(now + 1, changeover.last.ends()), changeover.walk_ends() - wanted.corridor.green)
  }

  // It's only refused during a hold, and only if the last of its cycle starts that would end the
  // green in time has passed, or would end it before the hold's walk.
  claim if fails {
    @changeover is some(waiting)
      and @hold_walk_at(now) is some(walk)
      and wanted.start_around(waiting.takes_effect + @corridor.green - wanted.corridor.green)
        < max(now + 1, waiting.last.ends() + walk - wanted.corridor.green)
  }

  if wanted.is_timed_like(self) { return Junction { ..wanted, changeover: @changeover } }

  (last, hold_walk) = (@last_cycle(now), @hold_walk_at(now))
  least_hold = max((hold_walk else 0) - wanted.corridor.green, 0)
  takes_effect = wanted.start_of(wanted.cycle_at(max(now, last.ends() + least_hold - 1)) + 1)
  if @held_green_ends(now) is some(due) and takes_effect + wanted.corridor.green > due {
    fail StillHolding { until: due - @corridor.green }
  }

  Junction { ..wanted, changeover: Changeover { last, takes_effect, hold_walk } }
}
