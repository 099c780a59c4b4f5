// The stored data, and the rules that every change to it has to pass.
import server/saved_state { Tx }
import server/store
import ./grant { Grant }
import ./guarantees { grants_are_safe, is_planned }
import ./junction { Junction, Time, longest_debt }
import ./ledger { Ledger, an_allowed_change_keeps_the_lights, the_cycle_shown_is_running }
import ./signal { ShownCycle, Signal, a_missing_loan_fits }
import ./timetable { Booking, Departure, Route }

// The role that the accounts library gives the admin.
pub const admin_role = 1

// The library's roles each include the lower ones, and these don't, so they have a table.
pub type Role = engineer | planner | controller

pub data DepartureIndexes {
  route: store.Index<Text>,
  departs: store.Index<Time>,
  finishes: store.Index<Time>,
}

pub DepartureIndexes is store.Indexes<Text, Departure> {
  fn add_keys(edit self, _id: Text, departure: Departure) {
    @route.add(departure.booking.route)
    @departs.add(departure.booking.departs)
    @finishes.add(departure.finishes())
  }
}

pub type State {
  pub roles: store.Table<Text, Role> = store.Table(),  // by member id
  pub junctions: store.Table<Text, Junction> = store.Table(),
  pub routes: store.Table<Text, Route> = store.Table(),
  pub departures: store.Table<Text, Departure, store.InMemory, DepartureIndexes> = store.Table(),
  pub grants: store.Table<(Text, Time), Grant> = store.Table(),  // by junction and start of cycle

  // When the plan was last made or the clock confirmed, or 0 if neither has happened yet. Whatever
  // had happened by then is final.
  pub readonly now: Time = 0,
}

pub State is store.Tables

pub fn State.new() -> State { State {} }

pub const database = saved_state.Database<State>.new()

// If the clock is set back, time waits for it, so that no cycle is planned again once it has run.
pub fn State.time_at(self, clock: Moment) -> Time { max(@now, clock.seconds()) }

pub fn State.advance_to(edit self, clock: Moment) { @now = @time_at(clock) }

// A clock that's further than this past the last change may be wrong, so the admin has to confirm
// it.
pub const longest_gap = 240h

pub const history_length = 24h * 30

// Departures that finished before this time, and grants from before it, may be deleted.
pub fn State.oldest_kept(self) -> Time { @now - history_length.seconds() }

pub fn State.route_of(self, booking: Booking) -> Route {
  @routes.get(booking.route) else panic("a departure's route is stored")
}

pub spec fn State.ledger(self, name: Str) -> Ledger { Ledger { grants: @grants, name, now: @now } }

// Whether a junction has lent seconds in a cycle that has begun, and is still to finish repaying.
pub fn State.is_in_debt(self, name: Str) -> Bool {
  claim result == @ledger(name).is_in_debt()

  begun =
    @grants.all().under(name).from((name, @now - longest_debt)).through((name, @now)).to_list()
  prove every ((_, start), grant) in begun {
    @now - longest_debt <= start <= @now and @grants.row((name, start)) == grant
  }

  prove every ((_, start), grant) in begun {
    if grant.is_unsettled(start, @now) { @ledger(name).grant(start) is not none }
  }

  prove every start: Time {
    if @now - longest_debt <= start <= @now and @grants.row((name, start)) is some(grant) {
      any (key, listed) in begun { key.1 == start and listed == grant }
    }
  }

  begun.any((((_, cycle_start), grant)) => grant.settles(cycle_start) > @now)
}

// A junction's signal with its unsettled grants, for the cycles that start by `through`. It's none
// if those grants aren't safe for the junction, which `rules` refuses to save.
pub fn State.signal(self, name: Str, junction: Junction, through: Time) -> Signal? {
  claim if result is some(signal) {
    signal.junction == junction and @ledger(name).is_entered_in(signal, through)
  }

  claim if @ledger(name).is_safe_for(junction) { result is not none }

  var signal = Signal(junction)
  for row in @grants.all().under(name).from((name, @now - longest_debt)).through((name, through)) {
    invariant signal.junction == junction and signal.has_no_buses()
    invariant every key: (Text, Time) {
      if _rest.rows_left().get(key) is some(stored) {
        key.0 == name and @now - longest_debt <= key.1 <= through and @grants.row(key) == stored
      }
    }

    invariant every start: Time {
      is_done = start <= through and not _rest.rows_left().has((name, start))
      ledger.is_record_of(
        if is_done { @ledger(name).grant(start) } else { none },
        junction,
        signal.loans.get(start),
      )
    }

    (_, cycle_start) = row.key()
    grant = row.value()
    prove @grants.row((name, cycle_start)) == grant
    if grant.settles(cycle_start) <= @now { continue }

    prove @ledger(name).grant(cycle_start) == grant and signal.loans.get(cycle_start) is none
    loan = try grant.loan(junction, cycle_start)
    prove every whole: Signal {
      if whole.junction == junction and @ledger(name).is_among(whole, Int.max_value()) {
        signal.fits(loan)
      }
    } by {
      a_missing_loan_fits(signal, whole, cycle_start, loan)
    }

    if not signal.enter(loan) { return none }
  }

  signal
}

// The library calls this as the member who left.
pub fn State.remove_member(edit self, edit tx: Tx, _member_id: Str) { @roles.remove(tx.user_id) }

pub State is saved_state.Stored {
  keeps_members = true
  keeps_jobs = true

  fn rules(before: State, after: State, edit tx: Tx) {
    // A new table won't compile until it's listed here.
    State { roles, junctions, routes, departures, grants, now } = after

    by_admin = roles.all_changes(before.roles, (member, _, given) => {
      tx.role >= admin_role or (member == tx.user_id and given is none)
    })

    kept_by_admin = tx.keeps_rule("only an admin gives a role or takes someone else's", by_admin)
    proved require kept_by_admin

    role = before.roles.get(tx.user_id)
    by_engineer = junctions.all_changes(before.junctions, (_, _, _) => role == :engineer)
    kept_by_engineer = tx.keeps_rule("only an engineer changes a junction", by_engineer)
    proved require kept_by_engineer

    by_planner = routes.all_changes(before.routes, (_, _, _) => role == :planner)
      and departures.all_changes(before.departures, (_, was, becomes) => {
        role == :planner or was?.booking == becomes?.booking or after.sweeps(was, becomes)
      })

    kept_by_planner = tx.keeps_rule("only a planner changes the timetable", by_planner)
    proved require kept_by_planner

    by_reporter = departures.all_changes(before.departures, (_, was, becomes) => {
      later = becomes else return true
      role == :controller or role == :planner or was?.travel_times == later.travel_times
    })

    kept_by_reporter = tx.keeps_rule("only a controller or a planner reports a bus", by_reporter)
    proved require kept_by_reporter

    present = after.time_at(tx.now)
    kept_time_order = tx.keeps_rule("time doesn't go back", now >= before.now)
    proved require kept_time_order

    believed_until = if before.now == 0 {
      Int.max_value()
    } else {
      before.now + longest_gap.seconds()
    }

    no_leap = now <= believed_until or tx.role >= admin_role
    kept_no_leap = tx.keeps_rule("only the admin moves time on by more than 10 days", no_leap)
    proved require kept_no_leap

    // `now` is what the next change is measured from, so each has to save its time there.
    is_timely = (now == present and present <= believed_until)
      or (junctions.all_changes(before.junctions, (_, _, _) => false)
        and departures.all_changes(
          before.departures,
          (_, was, becomes) => after.sweeps(was, becomes),
        ))
    kept_timely = tx.keeps_rule("a change is dated, within 10 days of the last", is_timely)
    proved require kept_timely

    only_ahead = grants.all_changes(before.grants, ((_, cycle_start), _, becomes) => {
      cycle_start > present or (becomes is none and cycle_start < after.oldest_kept())
    })

    kept_only_ahead = tx.keeps_rule("a cycle that has begun keeps its grant", only_ahead)
    proved require kept_only_ahead

    // A change may replace every grant, so this pass also notes the junctions for the next rule.
    var touched = Set<Text>()
    within_lendable = grants.all_changes(before.grants, ((name, _), _, becomes) => {
      grant = becomes else return true
      touched.add(name)
      junctions.get(name) is some(junction) and grant.seconds <= junction.lendable
    })

    kept_within_lendable =
      tx.keeps_rule("a new grant is within the lendable seconds", within_lendable)
    proved require kept_within_lendable

    _ = junctions.all_changes(before.junctions, (name, _, _) => {
      touched.add(name)
      true
    })

    // The proof can't see what's in `touched`, so it's told when that's empty.
    lends_as_before = junctions.all_changes(before.junctions, (_, _, _) => false)
      and grants.all_changes(before.grants, (_, _, becomes) => becomes is none)
    safe_grants = lends_as_before or after.grants_fit(touched)
    kept_safe_grants =
      tx.keeps_rule("grants are repaid in time and leave every walk whole", safe_grants)
    proved require kept_safe_grants

    crossings_stay = departures.all_changes(before.departures, (_, was, becomes) => {
      (some(earlier), some(later)) = (was, becomes) else return true
      made = earlier.crossings_made(present)
      later.crossings.first_items(made.size) == made
    })

    kept_crossings_stay = tx.keeps_rule("a crossing that was made stays as it was", crossings_stay)
    proved require kept_crossings_stay

    // A leg's start is final unless the bus is moved, which the next rule covers. So a reported
    // arrival stays where it was put, and only a move drops one.
    only_next_leg = departures.all_changes(before.departures, (_, was, becomes) => {
      (some(earlier), some(later)) = (was, becomes) else return true
      later.booking.departs != earlier.booking.departs
        or before.keeps_other_legs(earlier, later, present)
    })

    kept_only_next_leg = tx.keeps_rule("only a bus's next leg is given an arrival", only_next_leg)
    proved require kept_only_next_leg

    moved_ahead = departures.all_changes(before.departures, (_, was, becomes) => {
      (some(earlier), some(later)) = (was, becomes) else return true
      later.booking.departs == earlier.booking.departs
        or (later.booking.departs > present
          and earlier.crossings_made(present).is_empty()
          and later.booking.route == earlier.booking.route
          and later.travel_times.is_empty())
    })

    kept_moved_ahead = tx.keeps_rule("a move keeps the past and drops any report", moved_ahead)
    proved require kept_moved_ahead

    // Arrivals are worked out from the route, so an edit would change even past timelines.
    routes_stay =
      routes.all_changes(before.routes, (_, was, becomes) => was is none or becomes is none)
    kept_routes_stay = tx.keeps_rule("a route is never edited", routes_stay)
    proved require kept_routes_stay

    junctions_stay = junctions.all_changes(before.junctions, (_, _, becomes) => becomes is not none)
    kept_junctions_stay = tx.keeps_rule("a junction is never deleted", junctions_stay)
    proved require kept_junctions_stay

    // This isn't in the junction's type, because one that was saved with none still has to open.
    streets_clear = junctions.all_changes(before.junctions, (_, _, becomes) => {
      entered = becomes else return true
      entered.corridor.clearance > 0 and entered.cross.clearance > 0
    })

    kept_streets_clear = tx.keeps_rule("a clearance follows each green", streets_clear)
    proved require kept_streets_clear

    lights_stay = junctions.all_changes(
      before.junctions,
      (name, _, _) => keeps_lights(before, after, name, present),
    )
    kept_lights_stay = tx.keeps_rule("a cycle that has begun keeps its lights", lights_stay)
    proved require kept_lights_stay

    walks_stay = junctions.all_changes(before.junctions, (_, was, becomes) => {
      (some(earlier), some(later)) = (was, becomes) else return true
      later.hold_walk_at(present) == earlier.hold_walk_at(present)
    })

    kept_walks_stay = tx.keeps_rule("a hold keeps the walk that it began with", walks_stay)
    proved require kept_walks_stay

    holds_end = junctions.all_changes(before.junctions, (_, was, becomes) => {
      (some(earlier), some(later)) = (was, becomes) else return true
      due = earlier.held_green_ends(present) else return true
      later.held_green_ends(present) is some(ends) and ends <= due
    })

    kept_holds_end = tx.keeps_rule("a hold's green is never made to end later", holds_end)
    proved require kept_holds_end

    // This reads every timeline, so it's too slow to test at each save as well.
    if not tx.skips_proof {
      proved require if is_planned(before) { is_planned(after) }
    }
  }
}

// Whether a change to a departure only deletes one that's too old to keep.
fn State.sweeps(self, was: Departure?, becomes: Departure?) -> Bool {
  becomes is none and was is some(gone) and gone.finishes() < @oldest_kept()
}

// Whether a departure keeps its route, and at most its next leg has a new travel time.
pub fn State.keeps_other_legs(self, earlier: Departure, later: Departure, now: Time) -> Bool {
  if later.booking.route != earlier.booking.route { return false }
  if later.travel_times == earlier.travel_times { return true }

  route = @routes.get(earlier.booking.route) else return false
  next = earlier.crossings_made(now).size
  next < route.legs.size
    and later.travel_times.size == next + 1
    and every leg in 0..next { later.travel_times[leg] == earlier.travel(route, leg) }
}

fn State.cycle_shown(self, name: Str, time: Time) -> ShownCycle? {
  claim if result is some(cycle) and time >= @now {
    @junctions.row(name) is some(junction)
      and Ledger { ..@ledger(name), now: time }.is_running(junction, cycle)
  }

  claim if grants_are_safe(self) and @junctions.row(name) is not none { result is not none }

  signal = try @signal(name, try @junctions.get(name), through: time)
  cycle = signal.shown_at(time)
  prove if time >= @now {
    Ledger { ..@ledger(name), now: time }.is_running(signal.junction, cycle)
  } by {
    the_cycle_shown_is_running(@ledger(name), signal, time)
  }

  cycle
}

spec fn is_allowed_change(before: State, after: State, name: Str) -> Bool {
  before.now <= after.now
    and grants_are_safe(after)
    and (every start: Time {
      if start <= after.now {
        after.grants.row((name, start)) == before.grants.row((name, start))
      }
    })
    and if before.junctions.row(name) is some(junction) {
      after.junctions.row(name) is some(next) and after.ledger(name).allows(junction, next)
    }
}

fn keeps_lights(before: State, after: State, name: Str, present: Time) -> Bool {
  claim if present == after.now and is_allowed_change(before, after, name) { result }

  running = before.cycle_shown(name, present) else return true
  kept = after.cycle_shown(name, present) else return false
  prove if present == after.now and is_allowed_change(before, after, name) {
    kept.carries_on(running, present)
  } by {
    if before.junctions.row(name) is some(junction) and after.junctions.row(name) is some(next) {
      an_allowed_change_keeps_the_lights(
        Ledger { ..before.ledger(name), now: present },
        after.ledger(name),
        junction,
        next,
        running,
        kept,
      )
    }
  }

  kept.carries_on(running, present)
}

// A Signal only takes loans that are safe, so this enters each junction's grants in a new one.
fn State.grants_fit(self, names: Set<Text>) -> Bool {
  claim if grants_are_safe(self) { result }

  names.all(name => {
    junction = @junctions.get(name) else return true
    @signal(name, junction, through: Int.max_value()) is not none
  })
}
