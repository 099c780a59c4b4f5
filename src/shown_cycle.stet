// How a signal's cycles are shown, with the times at which each green begins and ends.
part of signal

// A cycle as the street sees it. Its corridor green may begin before it starts.
pub data ShownCycle {
  starts: Time,
  corridor_starts: Time,
  corridor_ends: Time,
  cross_starts: Time,
  cross_ends: Time,
  ends: Time,
  lent: Int = 0,
  repaid: Int = 0,
}

pub spec fn ShownCycle.shows(self, last: LastCycle) -> Bool {
  @starts == last.starts
    and @corridor_starts == last.corridor_starts
    and @corridor_ends == @starts + last.corridor.green
    and @cross_starts == @corridor_ends + last.corridor.clearance
    and @cross_ends == @cross_starts + last.cross.green
    and @ends == @cross_ends + last.cross.clearance
    and @lent == 0
    and @repaid == 0
}

fn ShownCycle.of(last: LastCycle) -> ShownCycle {
  claim result.shows(last)

  ShownCycle {
    starts: last.starts,
    corridor_starts: last.corridor_starts,
    corridor_ends: last.corridor_ends(),
    cross_starts: last.corridor_ends() + last.corridor.clearance,
    cross_ends: last.ends() - last.cross.clearance,
    ends: last.ends(),
  }
}

// Whether the lights that have begun in `running` go on as they were. During a hold that's only the
// corridor's green, since the cycle itself has yet to begin.
pub fn ShownCycle.carries_on(self, running: ShownCycle, now: Time) -> Bool {
  if running.starts <= now { return self == running }
  @starts > now and @corridor_starts == running.corridor_starts
}

fn Signal.shown(self, cycle: Int) -> ShownCycle {
  (starts, length, lights) = (@junction.start_of(cycle), @junction.cycle_length(), @lights(cycle))
  ShownCycle {
    starts,
    // An earlier green begins in the cycle before, which is the one that lends it.
    corridor_starts: @junction.hold_before(starts)
      else (starts - length + @lights(cycle - 1).corridor_returns),
    corridor_ends: starts + lights.corridor_ends,
    cross_starts: starts + lights.cross_starts,
    cross_ends: starts + lights.cross_ends,
    ends: starts + length,
    lent: @cycle(cycle).lent(),
    repaid: @cycle(cycle).repaid(),
  }
}

// The cycle that a time falls in, or during a hold, the one that follows it. The time mustn't be
// from before the latest retiming, since earlier timings aren't kept.
pub fn Signal.shown_at(self, time: Time) -> ShownCycle {
  claim match @junction.changeover_at(time) {
    none => result.starts <= time < result.ends
    some(changeover) if time < changeover.last.ends() => result.starts == changeover.last.starts
    some(changeover) => result.starts == changeover.takes_effect
  }

  changeover = @junction.changeover_at(time) else return @shown(@junction.cycle_at(time))
  if time < changeover.last.ends() {
    ShownCycle.of(changeover.last)
  } else {
    @shown(@junction.cycle_at(changeover.takes_effect))
  }
}

spec fn ShownCycle.has_corridor_green(self, time: Int) -> Bool {
  @corridor_starts <= time < @corridor_ends
}

// An earlier green or a hold is shown as the start of the next cycle's corridor green.
pub proof fn green_is_what_the_lights_show(signal: Signal, time: Time) {
  require if signal.junction.changeover is some(changeover) { time >= changeover.last.starts }

  spec cycle = signal.shown_at(time)
  spec next = signal.shown_at(cycle.ends)
  claim signal.is_green(time) == (cycle.has_corridor_green(time) or next.has_corridor_green(time))

  cycles_are_in_step(signal.junction, time)
  cycles_are_in_step(signal.junction, cycle.starts)
}
