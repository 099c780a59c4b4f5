// These tests break each rule in rules/ on purpose. The routes never do, so nothing else would
// notice if a rule were weakened or removed.
import ./junction { Changeover, Phase }
import ./samples { minute_junction }
import ./signal { Loan }
import ./timetable { RouteLeg }
import ./trip { TravelSeconds }

fn staffed() -> State {
  var state = State {}
  state.roles.put("elena", :engineer)
  state.roles.put("pablo", :planner)
  state.roles.put("carla", :controller)
  state
}

// Returns the rule that `member` would break by this edit, if any.
fn broken_rule(before: State, member: Str, clock: Time = 0, make_edit: fn(edit State)) -> Text? {
  role = if member == "admin" { admin_role } else { 0 }
  var after = copy before, tx = saved_state.fake_tx(member, Moment.from_seconds(clock), role)
  make_edit(edit after)
  saved_state.run_rules(before, after, edit tx)
  tx.broken_rule.map(rule => "{rule.text()}")
}

test "only an admin gives a role or takes someone else's" {
  rule = "only an admin gives a role or takes someone else's"
  expect broken_rule(staffed(), "admin", state => state.roles.put("pablo", :engineer)) is none
  expect broken_rule(staffed(), "pablo", state => state.roles.remove("pablo")) is none
  expect broken_rule(staffed(), "pablo", state => state.roles.put("pablo", :engineer)) == rule
  expect broken_rule(staffed(), "pablo", state => state.roles.remove("elena")) == rule
}

test "only an engineer changes a junction" {
  member = each("elena", "pablo", "carla", "admin", "")
  broken = broken_rule(staffed(), member, state => state.junctions.put("a", minute_junction))
  expect broken == if member == "elena" { none } else { "only an engineer changes a junction" }
}

test "a clearance follows each green" {
  (corridor, cross) = (each(0, 1), each(0, 1))
  var junction = minute_junction
  junction.corridor.clearance = corridor
  junction.cross.clearance = cross
  expect broken_rule(staffed(), "elena", state => state.junctions.put("a", junction))
    == if corridor == 1 and cross == 1 { none } else { "a clearance follows each green" }
}

fn short_route() -> Route {
  Route { legs: [RouteLeg { junction: "a", travel_seconds: 35 }] }
}

test "only a planner changes a route" {
  member = each("elena", "pablo", "carla", "admin", "")
  broken = broken_rule(staffed(), member, state => state.routes.put("B10", short_route()))
  expect broken == if member == "pablo" { none } else { "only a planner changes the timetable" }
}

fn longer_green(cycle_start: Time, seconds: Int, take repayments: List<Int>) -> Grant {
  loan = Loan { cycle: cycle_start / 60, kind: :longer_green, seconds, repayments }
  Grant("bus", minute_junction, loan)
}

// It's second 100, and a bus crossed at second 95 in a borrowed green.
fn after_a_crossing() -> State {
  var state = staffed()
  booking = Booking { route: "B10", departs: 60, passengers: 80 }
  state.junctions.put("a", minute_junction)
  state.routes.put("B10", short_route())
  state.departures.put("bus", Departure { booking, crossings: [95] })
  state.grants.put(("a", 60), longer_green(60, 6, [6]))
  state.now = 100
  state
}

fn broken_by_planner(make_edit: fn(edit State)) -> Text? {
  broken_rule(after_a_crossing(), "pablo", make_edit)
}

test "only a planner changes a booking" {
  member = each("elena", "carla", "")
  expect broken_rule(after_a_crossing(), member, state => state.departures.remove("bus"))
    == "only a planner changes the timetable"
}

test "the past can't be changed" {
  expect broken_by_planner(state => state.now = 99) == "time doesn't go back"
  expect broken_by_planner(state => state.grants.remove(("a", 60)))
    == "a cycle that has begun keeps its grant"
  expect broken_by_planner(state => _ =
      state.departures.update("bus", bus => { bus.crossings = [120] }))
    == "a crossing that was made stays as it was"

  quicker = Route { legs: [RouteLeg { junction: "a", travel_seconds: 34 }] }
  expect broken_by_planner(state => state.routes.put("B10", quicker)) == "a route is never edited"
}

// The same bus has a second leg ahead, which has been reported to take 50 seconds.
fn after_a_report() -> State {
  var state = after_a_crossing()
  state.routes.put("B10", Route { legs: List.filled(3, short_route().legs[0]) })
  _ = state.departures.update("bus", bus => {
    bus.crossings = [95, 145, 180]
    bus.travel_times = [35, 50]
  })

  state
}

test "only a controller or a planner reports a bus" {
  member = each("elena", "pablo", "carla", "admin", "")
  broken = broken_rule(after_a_report(), member, state => {
    _ = state.departures.update("bus", bus => { bus.travel_times = [35, 45] })
  })

  expect broken
    == if member is "pablo" | "carla" {
      none
    } else {
      "only a controller or a planner reports a bus"
    }
}

test "only a bus's next leg is given an arrival" {
  mistake = each(0..3)
  broken = broken_rule(after_a_report(), "pablo", state => {
    _ = state.departures.update("bus", bus => match mistake {
      0 => bus.travel_times = [34, 50]
      1 => bus.travel_times = [35, 50, 30]
      else => bus.travel_times = []
    })
  })

  expect broken == "only a bus's next leg is given an arrival"
}

test "a move keeps the past and drops any report" {
  rule = "a move keeps the past and drops any report"
  under_way = broken_rule(after_a_report(), "pablo", state => {
    _ = state.departures.update("bus", bus => { bus.booking.departs = each(59, 101) })
  })

  expect under_way == rule

  // It's second 100, and the bus is due to cross at second 150.
  cases: List<(List<TravelSeconds>, Time, List<TravelSeconds>, Bool)> = [
    ([], 101, [], true),
    ([], 100, [], false),
    ([], 110, [40], false),
    ([35], 110, [], true),
    ([35], 110, [40], false),
    ([35], 110, [35], false),
  ]

  for (reported, departs, travel_times, is_allowed) in cases {
    var before = after_a_crossing()
    booking = Booking { route: "B10", departs: 115, passengers: 80 }
    before.departures.put("bus", Departure { booking, crossings: [150], travel_times: reported })
    moved = Departure { booking: Booking { ..booking, departs }, crossings: [150], travel_times }
    expect broken_rule(before, "pablo", state => state.departures.put("bus", moved))
      == if is_allowed { none } else { rule }
  }
}

// It's second 100, and the bus has yet to depart, but its first leg has been reported.
fn before_departing() -> State {
  var state = after_a_crossing()
  booking = Booking { route: "B10", departs: 115, passengers: 80 }
  state.departures.put("bus", Departure { booking, crossings: [150], travel_times: [35] })
  state
}

test "a bus that isn't moved keeps its report" {
  broken = broken_rule(before_departing(), "pablo", state => {
    _ = state.departures.update("bus", bus => {
      bus.booking.passengers = 90
      bus.travel_times = []
    })
  })

  expect broken == "only a bus's next leg is given an arrival"
}

test "a departure keeps its route, whether or not it's moved" {
  is_moved = each(false, true)
  before = if is_moved { before_departing() } else { after_a_report() }
  broken = broken_rule(before, "pablo", state => {
    _ = state.departures.update("bus", bus => {
      bus.booking.route = "B11"
      if is_moved {
        bus.booking.departs = 110
        bus.travel_times = []
      }
    })
  })

  expect broken == "a departure keeps its route"
}

const ten_days = 864_000

test "only the admin moves time on by more than 10 days" {
  (member, over) = (each("elena", "pablo", "", "admin"), each(0, 1))
  broken = broken_rule(after_a_crossing(), member, state => state.now += ten_days + over)
  expect broken
    == if over == 0 or member == "admin" {
      none
    } else {
      "only the admin moves time on by more than 10 days"
    }

  expect broken_rule(staffed(), member, state => state.now = ten_days + over) is none
}

test "a change is dated, within 10 days of the last" {
  var before = after_a_crossing()
  before.roles.put("admin", each(Role.engineer, Role.planner))
  (over, is_dated) = (each(0, 1), each(true, false))
  clock = before.now + ten_days + over
  broken = broken_rule(before, "admin", clock, state => {
    if is_dated { state.now = clock }
    if state.roles.get("admin") == :engineer {
      state.junctions.put("b", minute_junction)
    } else {
      state.departures.remove("bus")
    }
  })

  expect broken
    == if over == 0 and is_dated { none } else { "a change is dated, within 10 days of the last" }
}

test "a cycle and a crossing are in the past from their first second" {
  early = each(0, 1)
  var state = after_a_crossing()
  state.now = 60 - early
  expect broken_rule(state, "pablo", after => after.grants.remove(("a", 60)))
    == if early == 0 { "a cycle that has begun keeps its grant" } else { none }

  state.now = 95 - early
  broken = broken_rule(state, "pablo", after => {
    _ = after.departures.update("bus", bus => { bus.crossings = [120] })
  })

  expect broken == if early == 0 { "a crossing that was made stays as it was" } else { none }
}

test "stored grants are repaid in time and leave every walk whole" {
  rule = "grants are repaid in time and leave every walk whole"
  expect broken_by_planner(state => state.grants.put(("a", 180), longer_green(180, 6, [6]))) is none
  expect broken_by_planner(state => state.grants.put(("a", 180), longer_green(180, 6, [5]))) == rule
  expect broken_by_planner(state => state.grants.put(("a", 120), longer_green(120, 6, [6]))) == rule

  slower_walk = Junction {
    ..minute_junction,
    corridor: Phase { green: 30, walk: 25, clearance: 3 },
  }

  expect broken_rule(after_a_crossing(), "elena", state => state.junctions.put("a", slower_walk))
    == rule
}

test "a new grant is within the lendable seconds" {
  expect broken_by_planner(state => state.grants.put(("a", 180), longer_green(180, 8, [8]))) is none
  expect broken_by_planner(state => state.grants.put(("a", 180), longer_green(180, 9, [9])))
    == "a new grant is within the lendable seconds"

  // The cycle that has begun keeps the six seconds that were allowed then.
  stopped = Junction { ..minute_junction, lendable: 0 }
  expect broken_rule(after_a_crossing(), "elena", state => state.junctions.put("a", stopped))
    is none
}

test "every grant has its junction" {
  expect broken_by_planner(state => state.grants.put(("b", 180), longer_green(180, 6, [6])))
    == "a new grant is within the lendable seconds"
  expect broken_rule(after_a_crossing(), "elena", state => state.junctions.remove("a"))
    == "a junction is never deleted"
}

test "a stored grant is in step with its junction" {
  fair = longer_green(180, 6, [6])
  (cycle_start, grant) = each(
    (181, copy fair),
    (180, Grant { ..fair, cycle_length: 61 }),
    (180, Grant { ..fair, green_from: 211 }),
    (180, Grant { ..fair, kind: :earlier_green }),
  )
  expect broken_by_planner(state => state.grants.put(("a", cycle_start), grant))
    == "grants are repaid in time and leave every walk whole"
}

test "the longest debt is owed until its last second" {
  slowest = Phase { green: 600, walk: 599, clearance: 600 }
  junction = Junction {
    first_cycle: 0,
    corridor: slowest,
    cross: slowest,
    lendable: 1,
    repay_within: 10,
  }

  loan = Loan { cycle: 0, kind: :longer_green, seconds: 1, repayments: List.filled(9, 0) + [1] }
  var state = State { now: each(26_399, 26_400) }
  state.grants.put(("a", 0), Grant("bus", junction, loan))

  signal = state.signal("a", junction, through: state.now) else panic("the grant fits")
  expect state.is_in_debt("a") == (state.now == 26_399)
  expect signal.shown_at(state.now).repaid == if state.now == 26_399 { 1 } else { 0 }
}

test "a cycle that has begun keeps its lights" {
  var state = staffed()
  state.junctions.put("a", minute_junction)
  state.now = 35

  lends_less = Junction { ..minute_junction, lendable: 0 }
  expect broken_rule(state, "elena", after => after.junctions.put("a", lends_less)) is none

  retimed = each(
    Junction { ..minute_junction, first_cycle: 35 },
    Junction { ..minute_junction, cross: Phase { green: 25, walk: 12, clearance: 2 } },
    Junction { ..minute_junction, cross: Phase { green: 24, walk: 12, clearance: 2 } },
  )
  expect broken_rule(state, "elena", after => after.junctions.put("a", retimed))
    == "a cycle that has begun keeps its lights"
}

// It holds green from second 60, for a timing that takes effect at second 95.
fn holding_junction() -> Junction {
  wanted = Junction { ..minute_junction, first_cycle: 35 }
  minute_junction.changed_to(wanted, now: 35, is_in_debt: false)
}

test "a hold goes on until a cycle begins" {
  holding = holding_junction()
  var state = staffed()
  state.junctions.put("a", holding)
  state.now = 70

  wanted = Junction { ..minute_junction, first_cycle: each(11, 30) }
  replaced = holding.changed_to(wanted, now: 70, is_in_debt: false)
  expect broken_rule(state, "elena", after => after.junctions.put("a", replaced)) is none
  expect broken_rule(state, "elena", after => after.junctions.put("a", wanted))
    == "a cycle that has begun keeps its lights"
}

test "a hold keeps the second at which it began" {
  holding = holding_junction()
  var state = staffed()
  state.junctions.put("a", holding)
  state.now = 70

  var waiting = holding.changeover else panic("it's retimed")
  waiting.last.starts += 1
  shifted = Junction { ..holding, changeover: waiting }
  expect broken_rule(state, "elena", after => after.junctions.put("a", shifted))
    == "a cycle that has begun keeps its lights"
}

test "a hold keeps the walk that it began with" {
  holding = holding_junction()
  var state = staffed()
  state.junctions.put("a", holding)
  state.now = 61

  brisk = Junction {
    ..minute_junction,
    first_cycle: 62,
    corridor: Phase { green: 7, walk: 7, clearance: 3 },
  }

  replaced = holding.changed_to(brisk, now: 61, is_in_debt: false)
  expect broken_rule(state, "elena", after => after.junctions.put("a", replaced)) is none

  // This would have been right before the hold began.
  hasty = holding.changed_to(brisk, now: 59, is_in_debt: false)
  expect broken_rule(state, "elena", after => after.junctions.put("a", hasty))
    == "a hold keeps the walk that it began with"
}

test "a hold's green is never made to end later" {
  holding = holding_junction()
  var state = staffed()
  state.junctions.put("a", holding)
  state.now = each(60, 94)

  waiting = holding.changeover else panic("it's retimed")
  (later_start, more_green) = each((0, 0), (1, 0), (0, 1), (1, -1))
  changed = Junction {
    ..holding,
    first_cycle: 35 + later_start,
    corridor: Phase { ..holding.corridor, green: 30 + more_green },
    cross: Phase { ..holding.cross, green: 24 - more_green },
    changeover: Changeover { ..waiting, takes_effect: 95 + later_start },
  }

  expect broken_rule(state, "elena", after => after.junctions.put("a", changed))
    == if later_start + more_green > 0 { "a hold's green is never made to end later" } else { none }
}
