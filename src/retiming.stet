// What counts as a retiming, when one is refused, and when it takes effect. `Junction.changed_to`
// has the whole rule.
part of junction

proof fn whole_cycles_apart(time: Int, cycles: Int, length: Int) {
  require length > 0
  claim (time + cycles * length).floor_div(length) == time.floor_div(length) + cycles
  claim (time + cycles * length).floor_mod(length) == time.floor_mod(length)
}

spec fn Junction.has_phases_of(self, other: Junction) -> Bool {
  @corridor == other.corridor and @cross == other.cross and @repay_within == other.repay_within
}

// Whether every second falls at the same point of the same cycle of lights in both.
pub spec fn Junction.has_timing_of(self, other: Junction) -> Bool {
  @has_phases_of(other) and every time: Int { @place(time).1 == other.place(time).1 }
}

// Whether the two differ in nothing but how much they lend.
pub fn Junction.is_timed_like(self, other: Junction) -> Bool {
  claim result == @has_timing_of(other)

  prove every time: Int {
    if @has_phases_of(other) and (@first_cycle - other.first_cycle) % @cycle_length() == 0 {
      @place(time).1 == other.place(time).1
    }
  } by {
    whole_cycles_apart(
      time - @first_cycle,
      (@first_cycle - other.first_cycle) / @cycle_length(),
      @cycle_length(),
    )
  }

  (@corridor, @cross, @repay_within) == (other.corridor, other.cross, other.repay_within)
    and (@first_cycle - other.first_cycle) % @cycle_length() == 0
}

// The corridor's green between the end of the last cycle and the start of a waiting timing.
pub data Hold {
  walk: Walk,            // The one that was in force when it began.
  until: Time,           // When the waiting timing takes effect.
  green_after: Seconds,  // The green goes on into that timing's first cycle, for this long.
}

// This leaves out any grant.
pub fn Hold.green_ends(self) -> Time { @until + @green_after }

// It's none unless the corridor is holding green at this time.
pub fn Junction.hold_at(self, time: Time) -> Hold? {
  waiting = try @changeover_at(time)
  if time < waiting.last.ends() { return none }
  Hold {
    walk: waiting.hold_walk else @corridor.walk,
    until: waiting.takes_effect,
    green_after: @corridor.green,
  }
}

spec fn Junction.has_last_cycle(self, last: LastCycle, now: Time) -> Bool {
  if @changeover is some(waiting) and now < waiting.takes_effect { return last == waiting.last }

  last.starts == @start_around(now)
    and last.corridor == @corridor
    and last.cross == @cross
    and last.corridor_starts
      == if @changeover is some(latest) and latest.takes_effect == last.starts {
        latest.last.ends()
      } else {
        last.starts
      }
}

// Whether this timing waits for the cycle of `earlier` that has begun.
pub spec fn Junction.waits_for(self, earlier: Junction, now: Time) -> Bool {
  @changeover is some(changeover)
    and changeover.takes_effect > now
    and earlier.has_last_cycle(changeover.last, now)
}

// The latest cycle to have begun.
pub fn Junction.last_cycle(self, now: Time) -> LastCycle {
  claim @has_last_cycle(result, now)

  if @changeover_at(now) is some(waiting) { return waiting.last }

  starts = @start_of(@cycle_at(now))
  corridor_starts = @hold_before(starts) else starts
  LastCycle { starts, corridor_starts, corridor: @corridor, cross: @cross }
}

// The first second at which this timing could take over from the lights that are running.
fn Junction.earliest_start(self, last: LastCycle, hold: Hold?, now: Time) -> Time {
  next_second = now + 1  // A cycle that starts at `now` has already begun.
  earliest = max(next_second, last.ends())
  running = hold else return earliest

  // The hold's green goes on into this timing's first cycle, and has to last for the hold's walk.
  walk_ends = last.ends() + running.walk
  max(earliest, walk_ends - @corridor.green)
}

// The first of this timing's cycle starts that isn't before `time`.
fn Junction.first_start_from(self, time: Time) -> Time {
  cycle = @cycle_at(time)
  if @start_of(cycle) == time { time } else { @start_of(cycle + 1) }
}

// A debt is repaid under the timing that it was made for, so a retiming has to wait for it. And the
// cross street is waiting for a hold's green to end, so a retiming may not put that off.
pub type RetimingRefusal = still_repaying | still_holding(until: Time)

// What the junction becomes when an engineer enters `wanted` in its place. It's in debt if it has
// lent in a cycle that has begun, and is still to finish repaying.
pub fn Junction.changed_to(self, wanted: Junction, now: Time, is_in_debt: Bool) -> Junction {
  claim if succeeds {
    result.has_phases_of(wanted)
      and result.first_cycle == wanted.first_cycle
      and result.lendable == wanted.lendable
  }

  // A change that isn't a retiming leaves a waiting timing to take effect when it would have.
  claim if wanted.is_timed_like(self) { succeeds and result.changeover == @changeover }

  claim (fails :still_repaying) == (is_in_debt and not wanted.is_timed_like(self))
  claim if succeeds and not wanted.is_timed_like(self) { result.waits_for(self, now) }
  claim if succeeds { result.hold_at(now)?.walk == @hold_at(now)?.walk }
  claim if succeeds and @hold_at(now) is some(hold) {
    result.hold_at(now) is some(kept) and kept.green_ends() <= hold.green_ends()
  }

  // A new timing takes effect at the first of its cycle starts that it can. The one before it has
  // passed, or would cut into the last cycle, or would end the hold's green before its walk.
  claim if succeeds and not wanted.is_timed_like(self) {
    result.changeover is some(changeover)
      and changeover.takes_effect > now
      and changeover.hold_walk == @hold_at(now)?.walk
      and changeover.takes_effect - wanted.cycle_length()
        < max(max(now + 1, changeover.last.ends()), changeover.walk_ends() - wanted.corridor.green)
  }

  // Without a debt, it's only refused during a hold, and only if the last of its cycle starts that
  // would end the green in time has passed, or would end it before the hold's walk.
  claim if fails and not is_in_debt {
    @changeover is some(waiting)
      and @hold_at(now)?.walk is some(walk)
      and wanted.start_around(waiting.takes_effect + @corridor.green - wanted.corridor.green)
        < max(now + 1, waiting.last.ends() + walk - wanted.corridor.green)
  }

  if wanted.is_timed_like(self) { return Junction { ..wanted, changeover: @changeover } }
  if is_in_debt { fail RetimingRefusal.still_repaying }

  (last, hold) = (@last_cycle(now), @hold_at(now))
  takes_effect = wanted.first_start_from(wanted.earliest_start(last, hold, now))
  if hold is some(running) and takes_effect + wanted.corridor.green > running.green_ends() {
    fail RetimingRefusal.still_holding(until: running.until)
  }

  Junction { ..wanted, changeover: Changeover { last, takes_effect, hold_walk: hold?.walk } }
}
