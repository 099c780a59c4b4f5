// The stored data. The rules that every change to it has to pass are in rules/, by subject.
part rules/access, rules/time, rules/grants, rules/timetable, rules/junctions, rules/lights

import server/saved_state { Tx }
import server/store
import ./grant { Grant }
import ./guarantees { grants_are_safe, is_planned }
import ./junction { Junction, Time, longest_debt }
import ./ledger { Ledger, an_allowed_change_keeps_the_lights, the_cycle_shown_is_running }
import ./signal { ShownCycle, Signal, a_missing_loan_fits }
import ./timetable { Booking, Departure, Route }

// The role that the accounts library gives the admin.
pub const admin_role = 1

// The library's roles each include the lower ones, and these don't, so they have a table.
pub type Role = engineer | planner | controller

pub data DepartureIndexes {
  route: store.Index<Text>,
  departs: store.Index<Time>,
  finishes: store.Index<Time>,
}

pub DepartureIndexes is store.Indexes<Text, Departure> {
  fn add_keys(edit self, _id: Text, departure: Departure) {
    @route.add(departure.booking.route)
    @departs.add(departure.booking.departs)
    @finishes.add(departure.finishes())
  }
}

pub type State {
  pub roles: store.Table<Text, Role> = store.Table(),  // by member id
  pub junctions: store.Table<Text, Junction> = store.Table(),
  pub routes: store.Table<Text, Route> = store.Table(),
  pub departures: store.Table<Text, Departure, store.InMemory, DepartureIndexes> = store.Table(),
  pub grants: store.Table<(Text, Time), Grant> = store.Table(),  // by junction and start of cycle

  // When the plan was last made or the clock confirmed, or 0 if neither has happened yet. Whatever
  // had happened by then is final.
  pub readonly now: Time = 0,
}

pub State is store.Tables

pub fn State.new() -> State { State {} }

pub const database = saved_state.Database<State>.new()

// If the clock is set back, time waits for it, so that no cycle is planned again once it has run.
pub fn State.time_at(self, clock: Moment) -> Time { max(@now, clock.seconds()) }

pub fn State.advance_to(edit self, clock: Moment) { @now = @time_at(clock) }

// A clock that's further than this past the last change may be wrong, so the admin has to confirm
// it.
pub const longest_gap = 240h

pub const history_length = 24h * 30

// Departures that finished before this time, and grants from before it, may be deleted.
pub fn State.oldest_kept(self) -> Time { @now - history_length.seconds() }

pub fn State.route_of(self, booking: Booking) -> Route {
  @routes.get(booking.route) else panic("a departure's route is stored")
}

pub spec fn State.ledger(self, name: Str) -> Ledger { Ledger { grants: @grants, name, now: @now } }

// Whether a junction has lent seconds in a cycle that has begun, and is still to finish repaying.
pub fn State.is_in_debt(self, name: Str) -> Bool {
  claim result == @ledger(name).is_in_debt()

  begun =
    @grants.all().under(name).from((name, @now - longest_debt)).through((name, @now)).to_list()
  prove every ((_, start), grant) in begun {
    @now - longest_debt <= start <= @now and @grants.row((name, start)) == grant
  }

  prove every ((_, start), grant) in begun {
    if grant.is_unsettled(start, @now) { @ledger(name).grant(start) is not none }
  }

  prove every start: Time {
    if @now - longest_debt <= start <= @now and @grants.row((name, start)) is some(grant) {
      any (key, listed) in begun { key.1 == start and listed == grant }
    }
  }

  begun.any((((_, cycle_start), grant)) => grant.settles(cycle_start) > @now)
}

// A junction's signal with its unsettled grants, for the cycles that start by `through`. It's none
// if those grants aren't safe for the junction, which `rules` refuses to save.
pub fn State.signal(self, name: Str, junction: Junction, through: Time) -> Signal? {
  claim if result is some(signal) {
    signal.junction == junction and @ledger(name).is_entered_in(signal, through)
  }

  claim if @ledger(name).is_safe_for(junction) { result is not none }

  var signal = Signal(junction)
  for row in @grants.all().under(name).from((name, @now - longest_debt)).through((name, through)) {
    invariant signal.junction == junction and signal.has_no_buses()
    invariant every key: (Text, Time) {
      if _rest.rows_left().get(key) is some(stored) {
        key.0 == name and @now - longest_debt <= key.1 <= through and @grants.row(key) == stored
      }
    }

    invariant every start: Time {
      is_done = start <= through and not _rest.rows_left().has((name, start))
      ledger.is_record_of(
        if is_done { @ledger(name).grant(start) } else { none },
        junction,
        signal.loans.get(start),
      )
    }

    (_, cycle_start) = row.key()
    grant = row.value()
    prove @grants.row((name, cycle_start)) == grant
    if grant.settles(cycle_start) <= @now { continue }

    prove @ledger(name).grant(cycle_start) == grant and signal.loans.get(cycle_start) is none
    loan = try grant.loan(junction, cycle_start)
    prove every whole: Signal {
      if whole.junction == junction and @ledger(name).is_among(whole, Int.max_value()) {
        signal.fits(loan)
      }
    } by {
      a_missing_loan_fits(signal, whole, cycle_start, loan)
    }

    if not signal.enter(loan) { return none }
  }

  signal
}

// The library calls this as the member who left.
pub fn State.remove_member(edit self, edit tx: Tx, _member_id: Str) { @roles.remove(tx.user_id) }

pub State is saved_state.Stored {
  keeps_members = true
  keeps_jobs = true

  fn rules(before: State, after: State, edit tx: Tx) {
    // A new table won't compile until it's listed here.
    State { roles: _, junctions: _, routes: _, departures: _, grants: _, now: _ } = after

    check_access(before, after, edit tx)
    check_time(before, after, edit tx)
    check_grants(before, after, edit tx)
    check_timetable(before, after, edit tx)
    check_junctions(before, after, edit tx)

    // This reads every timeline, so it's too slow to test at each save as well.
    if not tx.skips_proof {
      proved require if is_planned(before) { is_planned(after) }
    }
  }
}
