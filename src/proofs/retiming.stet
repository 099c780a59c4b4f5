// What a retiming, and the hold that leads to it, do to the cycles that are shown.
part of signal

// Each green that's shown lasts for its walk, and the next one begins a whole clearance later.
pub proof fn no_walk_or_clearance_is_cut_short_by_a_retiming(signal: Signal, time: Time) {
  spec cycle = signal.shown_at(time)
  spec corridor = signal.junction.phases_at(cycle.starts).0
  spec cross = signal.junction.phases_at(cycle.starts).1
  claim cycle.corridor_ends - cycle.corridor_starts >= corridor.walk
  claim cycle.cross_starts - cycle.corridor_ends == corridor.clearance
  claim cycle.cross_ends - cycle.cross_starts >= cross.walk
  claim signal.shown_at(cycle.ends).corridor_starts - cycle.cross_ends == cross.clearance

  cycles_are_in_step(signal.junction, time)
  cycles_are_in_step(signal.junction, cycle.starts)
}

// The green that's shown during a hold lasts for the walk that the hold began with.
pub proof fn a_hold_lasts_for_its_walk(signal: Signal, time: Time) {
  spec cycle = signal.shown_at(time)
  claim if signal.junction.hold_at(time) is some(hold) {
    cycle.corridor_ends - cycle.corridor_starts >= hold.walk
  }

  if signal.junction.changeover is some(changeover) {
    spec first = signal.junction.place(changeover.takes_effect).0
    the_first_cycle_owes_nothing(signal, first, signal.junction.repay_within)
  }
}

// The green that's shown during a hold ends when the junction says, or after a longer green.
pub proof fn a_held_green_ends_when_it_is_due(signal: Signal, time: Time) {
  spec cycle = signal.shown_at(time)
  claim if signal.junction.changeover is some(changeover)
      and changeover.last.ends() <= time < changeover.takes_effect {
    signal.junction.hold_at(time)?.green_ends() is some(due)
      and (cycle.corridor_ends == due or cycle.corridor_ends == due + cycle.lent)
  }

  if signal.junction.changeover is some(changeover) {
    spec first = signal.junction.place(changeover.takes_effect).0
    the_first_cycle_owes_nothing(signal, first, signal.junction.repay_within)
  }
}

proof fn the_first_cycle_owes_nothing(signal: Signal, cycle: Int, count: Int) {
  require signal.junction.changeover?.takes_effect == signal.junction.start(cycle)
  claim owed_in(signal.loans, signal.junction, cycle, count) == 0

  if count > 0 { the_first_cycle_owes_nothing(signal, cycle, count - 1) }
}

// `before` has no loans, since a junction that's in debt isn't retimed. `after` may have any.
pub proof fn a_retiming_leaves_the_lights_that_have_begun(
  before: Signal,
  after: Signal,
  wanted: Junction,
  now: Time,
) {
  require before.has_no_loans() and not wanted.is_timed_like(before.junction)
  require after.junction == before.junction.changed_to(wanted, now, is_in_debt: false)

  spec running = before.shown_at(now)
  spec kept = after.shown_at(now)
  claim if running.starts <= now {
    kept == running
      and after.junction.phases_at(kept.starts) == before.junction.phases_at(running.starts)
  } else {
    kept.starts > now and kept.corridor_starts == running.corridor_starts
  }

  spec cycle = before.junction.cycle_at(now)
  cycles_are_in_step(before.junction, now)
  nothing_is_owed_without_loans(before, cycle, before.junction.repay_within)
  prove before.cycle(cycle).lent() == 0 and before.cycle(cycle).repaid() == 0
  prove before.cycle(cycle).shift is :usual
  prove after.junction.changeover is some(changeover) and now < changeover.takes_effect
  prove after.junction.changeover is some(changeover)
    and changeover.last == before.junction.last_cycle(now)
}

proof fn nothing_is_owed_without_loans(signal: Signal, cycle: Int, count: Int) {
  require signal.has_no_loans()
  claim owed_in(signal.loans, signal.junction, cycle, count) == 0

  if count > 0 { nothing_is_owed_without_loans(signal, cycle, count - 1) }
}
