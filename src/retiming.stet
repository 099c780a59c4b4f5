// What counts as a retiming, when one is refused, and when it takes effect. `Junction.changed_to`
// has the whole rule.
part of junction

proof fn whole_cycles_apart(time: Int, cycles: Int, length: Int) {
  require length > 0
  claim (time + cycles * length).floor_div(length) == time.floor_div(length) + cycles
  claim (time + cycles * length).floor_mod(length) == time.floor_mod(length)
}

spec fn Junction.has_phases_of(self, other: Junction) -> Bool {
  @corridor == other.corridor and @cross == other.cross and @repay_within == other.repay_within
}

// Whether every second falls at the same point of the same cycle of lights in both.
pub spec fn Junction.has_timing_of(self, other: Junction) -> Bool {
  @has_phases_of(other) and every time: Int { @place(time).1 == other.place(time).1 }
}

// Whether the two differ in nothing but how much they lend.
pub fn Junction.is_timed_like(self, other: Junction) -> Bool {
  claim result == @has_timing_of(other)

  prove every time: Int {
    if @has_phases_of(other) and (@first_cycle - other.first_cycle) % @cycle_length() == 0 {
      @place(time).1 == other.place(time).1
    }
  } by {
    whole_cycles_apart(
      time - @first_cycle,
      (@first_cycle - other.first_cycle) / @cycle_length(),
      @cycle_length(),
    )
  }

  (@corridor, @cross, @repay_within) == (other.corridor, other.cross, other.repay_within)
    and (@first_cycle - other.first_cycle) % @cycle_length() == 0
}

// The walk that the hold began with, if the corridor is holding green at this time.
pub fn Junction.hold_walk_at(self, time: Time) -> Walk? {
  waiting = try @changeover_at(time)
  if time < waiting.last.ends() { return none }
  waiting.hold_walk else @corridor.walk
}

// When the corridor's green is to end, leaving out any grant, if it's being held at this time.
pub fn Junction.held_green_ends(self, time: Time) -> Time? {
  waiting = try @changeover_at(time)
  if time < waiting.last.ends() { return none }
  waiting.takes_effect + @corridor.green
}

spec fn Junction.has_last_cycle(self, last: LastCycle, now: Time) -> Bool {
  if @changeover is some(waiting) and now < waiting.takes_effect { return last == waiting.last }

  last.starts == @start_around(now)
    and last.corridor == @corridor
    and last.cross == @cross
    and last.corridor_starts
      == if @changeover is some(latest) and latest.takes_effect == last.starts {
        latest.last.ends()
      } else {
        last.starts
      }
}

// Whether this timing waits for the cycle of `earlier` that has begun.
pub spec fn Junction.waits_for(self, earlier: Junction, now: Time) -> Bool {
  @changeover is some(changeover)
    and changeover.takes_effect > now
    and earlier.has_last_cycle(changeover.last, now)
}

// The latest cycle to have begun.
pub fn Junction.last_cycle(self, now: Time) -> LastCycle {
  claim @has_last_cycle(result, now)

  if @changeover_at(now) is some(waiting) { return waiting.last }

  starts = @start_of(@cycle_at(now))
  corridor_starts = @hold_before(starts) else starts
  LastCycle { starts, corridor_starts, corridor: @corridor, cross: @cross }
}

// The cross street is waiting for a hold's green to end, so a retiming may not put that off.
pub data StillHolding { until: Time }

// What the junction becomes when an engineer enters `wanted` in its place.
pub fn Junction.changed_to(self, wanted: Junction, now: Time) -> Junction {
  claim if succeeds {
    result.has_phases_of(wanted)
      and result.first_cycle == wanted.first_cycle
      and result.lendable == wanted.lendable
  }

  // A change that isn't a retiming leaves a waiting timing to take effect when it would have.
  claim if wanted.is_timed_like(self) { succeeds and result.changeover == @changeover }

  claim if succeeds and not wanted.is_timed_like(self) { result.waits_for(self, now) }
  claim if succeeds { result.hold_walk_at(now) == @hold_walk_at(now) }
  claim if succeeds and @held_green_ends(now) is some(due) {
    result.held_green_ends(now) is some(ends) and ends <= due
  }

  // A new timing takes effect at the first of its cycle starts that it can. The one before it has
  // passed, or would cut into the last cycle, or would end the hold's green before its walk.
  claim if succeeds and not wanted.is_timed_like(self) {
    result.changeover is some(changeover)
      and changeover.takes_effect > now
      and changeover.hold_walk == @hold_walk_at(now)
      and changeover.takes_effect - wanted.cycle_length()
        < max(max(now + 1, changeover.last.ends()), changeover.walk_ends() - wanted.corridor.green)
  }

  // It's only refused during a hold, and only if the last of its cycle starts that would end the
  // green in time has passed, or would end it before the hold's walk.
  claim if fails {
    @changeover is some(waiting)
      and @hold_walk_at(now) is some(walk)
      and wanted.start_around(waiting.takes_effect + @corridor.green - wanted.corridor.green)
        < max(now + 1, waiting.last.ends() + walk - wanted.corridor.green)
  }

  if wanted.is_timed_like(self) { return Junction { ..wanted, changeover: @changeover } }

  (last, hold_walk) = (@last_cycle(now), @hold_walk_at(now))
  least_hold = max((hold_walk else 0) - wanted.corridor.green, 0)
  takes_effect = wanted.start_of(wanted.cycle_at(max(now, last.ends() + least_hold - 1)) + 1)
  if @held_green_ends(now) is some(due) and takes_effect + wanted.corridor.green > due {
    fail StillHolding { until: due - @corridor.green }
  }

  Junction { ..wanted, changeover: Changeover { last, takes_effect, hold_walk } }
}
