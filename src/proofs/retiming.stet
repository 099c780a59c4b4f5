// What a retiming, and the hold that leads to it, do to the cycles that are shown.
part of signal

// Each green that's shown lasts for its walk, and the next one begins a whole clearance later.
pub proof fn no_walk_or_clearance_is_cut_short_by_a_retiming(signal: Signal, time: Time) {
  spec cycle = signal.shown_at(time)
  spec corridor = signal.junction.phases_at(cycle.starts).0
  spec cross = signal.junction.phases_at(cycle.starts).1
  claim cycle.corridor_ends - cycle.corridor_starts >= corridor.walk
  claim cycle.cross_starts - cycle.corridor_ends == corridor.clearance
  claim cycle.cross_ends - cycle.cross_starts >= cross.walk
  claim signal.shown_at(cycle.ends).corridor_starts - cycle.cross_ends == cross.clearance

  cycles_are_in_step(signal.junction, time)
  cycles_are_in_step(signal.junction, cycle.starts)
}

pub proof fn a_held_green_lasts_for_its_walk_and_ends_when_due(signal: Signal, time: Time) {
  spec cycle = signal.shown_at(time)

  // The green that's shown during a hold lasts for the walk that the hold began with.
  claim if signal.junction.hold_at(time) is some(hold) {
    cycle.corridor_ends - cycle.corridor_starts >= hold.walk
  }

  // It ends when the junction says, or after a longer green.
  claim if signal.junction.changeover is some(changeover)
      and changeover.last.ends() <= time < changeover.takes_effect {
    signal.junction.hold_at(time)?.green_ends() is some(due)
      and (cycle.corridor_ends == due or cycle.corridor_ends == due + cycle.lent)
  }

  if signal.junction.changeover is some(changeover) {
    spec first = signal.junction.place(changeover.takes_effect).0
    the_first_cycle_owes_nothing(signal, first, signal.junction.repay_within)
  }
}

proof fn the_first_cycle_owes_nothing(signal: Signal, cycle: Int, count: Int) {
  require signal.junction.changeover?.takes_effect == signal.junction.start(cycle)
  claim owed_in(signal.loans, signal.junction, cycle, count) == 0

  if count > 0 { the_first_cycle_owes_nothing(signal, cycle, count - 1) }
}

// The running cycle is still held to the walks and clearances that it began with. That its lights
// stay is proved by `keeps_lights`.
pub proof fn a_retiming_leaves_the_running_cycle_its_phases(
  before: Signal,
  after: Signal,
  wanted: Junction,
  now: Time,
) {
  require not wanted.is_timed_like(before.junction)
  require after.junction == before.junction.changed_to(wanted, now, is_in_debt: false)

  spec running = before.shown_at(now)
  spec kept = after.shown_at(now)
  claim if running.starts <= now {
    after.junction.phases_at(kept.starts) == before.junction.phases_at(running.starts)
  }

  cycles_are_in_step(before.junction, now)
}
