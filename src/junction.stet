// A junction as the engineers describe it. Each cycle serves the corridor and then the cross
// street:
//
//     | corridor green | clearance | cross green | clearance |
part retiming

import json { Json }

// A time, in whole seconds since 1970.
pub type Time = Int

// A claim's numbers have no limit, but a key's have.
pub spec fn is_time(number: Int) -> Bool { Int.min_value() <= number <= Int.max_value() }

const max_seconds = 600
const max_repayment_cycles = 10

pub type Seconds = Int where 0 <= it <= max_seconds
pub type Walk = Int where 1 <= it <= max_seconds
pub type Clearance = Int where 1 <= it <= max_seconds
pub type RepaymentCycles = Int where 1 <= it <= max_repayment_cycles

// No loan is still being repaid this many seconds after its cycle starts, at any junction.
pub const longest_debt = (1 + max_repayment_cycles) * 4 * max_seconds

// One street's turn. `walk` is the least green that the pedestrians who cross alongside this
// street's traffic need, and `clearance` is the amber and all-red that follow the green. Only
// a junction that an earlier release saved can have a clearance of 0.
pub data Phase { green: Seconds, walk: Walk, clearance: Seconds }
  where walk <= green, "walk can't be longer than green"

pub Phase is Json

// The seconds of green that this street can give up without hurrying a pedestrian.
pub fn Phase.spare(self) -> Int { @green - @walk }

fn Phase.length(self) -> Int { @green + @clearance }

// The cycle that had begun when a junction was retimed. It neither lends nor repays, because a
// junction that's in debt isn't retimed.
pub data LastCycle {
  starts: Time,
  corridor_starts: Time,  // Before `starts`, if the cycle followed a hold.
  corridor: Phase,
  cross: Phase,
} where corridor_starts <= starts

pub fn LastCycle.corridor_ends(self) -> Time { @starts + @corridor.green }

pub fn LastCycle.ends(self) -> Time { @starts + @corridor.length() + @cross.length() }

// How the lights get to a new timing:
//
//     | last cycle | hold, in which the corridor has green | first cycle of the new timing |
pub data Changeover {
  last: LastCycle,
  takes_effect: Time,
  hold_walk: Walk? = none,  // The walk that the hold began with, if that timing has been replaced.
} where last.ends() <= takes_effect

// The corridor's green goes on from the hold into the first cycle, and mustn't end before this.
pub fn Changeover.walk_ends(self) -> Time { @last.ends() + (@hold_walk else 0) }

pub data Junction {
  first_cycle: Time,  // When cycle 0 starts. Earlier cycles have negative numbers.
  corridor: Phase,
  cross: Phase,
  lendable: Seconds,  // The most that the cross street lends in one cycle.
  repay_within: RepaymentCycles,
  changeover: Changeover? = none,  // From the latest retiming. It stays once it has taken effect.
}
  where lendable <= cross.spare(),
    if changeover is some(latest) {
      (latest.takes_effect - first_cycle).floor_mod(corridor.length() + cross.length()) == 0
        and latest.takes_effect + corridor.green >= latest.walk_ends()
    }

pub fn Junction.cycle_length(self) -> Int { @corridor.length() + @cross.length() }

pub fn Junction.start_of(self, cycle: Int) -> Time { @first_cycle + cycle * @cycle_length() }

// `start_of` for claims, which can't overflow.
pub spec fn Junction.start(self, cycle: Int) -> Int {
  claim @place(result) == (cycle, 0)

  @first_cycle + cycle * @cycle_length()
}

// The cycle that a time falls in, and how many seconds into that cycle it is.
pub spec fn Junction.place(self, time: Int) -> (Int, Int) {
  claim if is_time(time) { Int.min_value() <= result.0 <= Int.max_value() }

  (
    (time - @first_cycle).floor_div(@cycle_length()),
    (time - @first_cycle).floor_mod(@cycle_length()),
  )
}

// The start of the cycle that a time falls in.
pub spec fn Junction.start_around(self, time: Int) -> Int {
  claim result == time - @place(time).1 and result <= time

  @start(@place(time).0)
}

pub proof fn rest_of_cycle(junction: Junction, from: Time) {
  spec cycle = junction.place(from).0
  spec position = junction.place(from).1
  claim every time in from..from - position + junction.cycle_length() {
    junction.place(time) == (cycle, position + time - from)
  }
}

// Each cycle starts as the one before it ends, and none is under way when its timing takes effect.
pub proof fn cycles_are_in_step(junction: Junction, time: Time) {
  spec cycle = junction.place(time).0
  spec starts = time - junction.place(time).1
  claim junction.place(starts + junction.cycle_length()) == (cycle + 1, 0)
  claim if junction.changeover is some(changeover) and time >= changeover.takes_effect {
    starts >= changeover.takes_effect
  }
}

pub fn Junction.cycle_at(self, time: Time) -> Int {
  claim @place(time) == (result, time - @start_of(result))
  claim @start_of(result) <= time < @start_of(result) + @cycle_length()

  (time - @first_cycle).floor_div(@cycle_length())
}

// The changeover, if the junction's timing has yet to take effect at this time.
pub fn Junction.changeover_at(self, time: Time) -> Changeover? {
  if @changeover is some(changeover) and time < changeover.takes_effect { changeover } else { none }
}

// When the hold that leads to the cycle with this start begins, if it's a new timing's first.
pub fn Junction.hold_before(self, cycle_start: Time) -> Time? {
  changeover = try @changeover
  if changeover.takes_effect == cycle_start { changeover.last.ends() } else { none }
}

// The corridor's and the cross street's turns in the cycle with this start.
pub spec fn Junction.phases_at(self, cycle_start: Int) -> (Phase, Phase) {
  if @changeover is some(changeover) and cycle_start < changeover.takes_effect {
    (changeover.last.corridor, changeover.last.cross)
  } else {
    (@corridor, @cross)
  }
}
