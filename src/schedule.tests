import random
import ./api/timeline { Plan }
import ./api/times { in_bogota }
import ./junction { Junction }
import ./model { Bus, Model }
import ./report { Report }
import ./samples { any_junction, minute_junction }
import ./timetable { Booking, Departure, Route, RouteLeg }

fn two_junctions() -> State {
  var state = State()
  for name in ["a", "b"] { state.junctions.put(name, minute_junction) }
  state.routes.put("B10", Route {
    legs: [
      RouteLeg { junction: "a", travel_seconds: 35 },
      RouteLeg { junction: "b", travel_seconds: 40 },
    ],
  })

  state
}

fn book(edit state: State, id: Str, departs: Time, passengers: Int) -> List<Text> {
  booking = Booking { route: "B10", departs, passengers }
  state.departures.insert(id, Departure { booking, crossings: [] })
  replan(edit state)
}

fn crossings(state: State, id: Str) -> List<Time> {
  (state.departures.get(id) else panic("it's booked")).crossings
}

fn holders(state: State) -> List<Text> {
  state.grants.all().to_list().map((((name, start), grant)) => "{name}@{start}: {grant.departure}")
}

test "a bus that loses its grant to a fuller one is planned again from there" {
  var state = two_junctions()
  expect book(edit state, "1", departs: 60, passengers: 40) == ["1"]
  expect crossings(state, "1") == [95, 135]
  expect holders(state) == ["a@60: 1"]

  expect book(edit state, "2", departs: 56, passengers: 41) == ["1", "2"]
  expect crossings(state, "1") == [120, 172]
  expect holders(state) == ["a@60: 2", "b@120: 1"]
}

test "a bus is planned and shown by its own travel times, and then by the route's" {
  var state = two_junctions()
  _ = book(edit state, "1", departs: 60, passengers: 40)
  _ = book(edit state, "2", departs: 600, passengers: 40)
  expect state.departures.update("1", row => { row.travel_times = [55] })
  expect replan(edit state) == ["1"]
  expect ["1", "2"].map(id => crossings(state, id)) == [[115, 155], [635, 675]]

  plan = Plan(state, "1", state.departures.get("1") else panic("it's booked"))
  expect plan.timeline.map(it => (it.wait_seconds, it.delay_seconds)) == [(0, 20), (0, 0)]
}

test "the earlier booking wins a tie" {
  var state = two_junctions()
  _ = book(edit state, "1", departs: 60, passengers: 40)
  expect book(edit state, "2", departs: 56, passengers: 40) == ["2"]
  expect holders(state) == ["a@60: 1"]
}

test "a bus can be moved until the second that it crosses its first junction" {
  var state = two_junctions()
  _ = book(edit state, "1", departs: 60, passengers: 40)
  (now, verdict, expected) = each((94, "moved", [215, 255]), (95, "under_way", [95, 135]))
  state.advance_to(Moment.from_seconds(now))
  expect move(edit state, "1", departs: 180) == verdict
  _ = replan(edit state)
  expect crossings(state, "1") == expected
}

test "a move by a second or by hours drops a report, and one to the same time keeps it" {
  var state = two_junctions()
  _ = book(edit state, "1", departs: 8950, passengers: 40)
  expect report.enter_all(edit state, [Report { departure: "1", leg: 0, arrives: 9000 }])
    == [:accepted]

  (departs, expected) =
    each((8950, [9000, 9052]), (8949, [8992, 9032]), (9000, [9035, 9075]), (60, [95, 135]))
  expect move(edit state, "1", departs) == "moved"
  _ = replan(edit state)
  expect crossings(state, "1") == expected
}

test "a cycle that has begun keeps its grant, even if the clock is set back" {
  var state = two_junctions()
  _ = book(edit state, "1", departs: 60, passengers: 40)
  state.advance_to(Moment.from_seconds(60))
  state.advance_to(Moment.from_seconds(each(60, 5)))
  expect book(edit state, "2", departs: 62, passengers: 200) == ["2"]
  expect holders(state) == ["a@60: 1", "b@120: 2"]
}

// Books a bus on a route of its own, which may pass a junction twice. Some run close behind the bus
// before, so that they share its greens.
fn book_any(edit state: State, edit model: Model, id: Str, edit rng: random.Rng) {
  (legs, departs) = if model.buses.last() is some(ahead)
      and ahead.departs > state.now
      and rng.below(2) == 0 {
    (copy ahead.legs, ahead.departs + rng.below(3))
  } else {
    (
      List.filled_by(1 + rng.below(5), _ => (Int(rng.below(3)), 1 + rng.below(20))),
      state.now + 1 + rng.below(60),
    )
  }

  booking = Booking { route: id, departs, passengers: rng.below(4) }
  route_legs = legs.map(((at, travel)) => RouteLeg { junction: "{at}", travel_seconds: travel })
  state.routes.put(id, Route { legs: route_legs })
  state.departures.insert(id, Departure { booking, crossings: [] })
  model.buses.push(Bus { id, legs, departs: booking.departs, passengers: booking.passengers })
}

// Picks among the latest bookings, since the others have mostly finished.
fn recount_any(edit state: State, edit model: Model, edit rng: random.Rng) {
  at = model.buses.size - 1 - rng.below(min(model.buses.size, 6))
  passengers = rng.below(4)
  model.buses[at].passengers = passengers
  expect state.departures.update(model.buses[at].id, row => { row.booking.passengers = passengers })
}

// Most are for a time that's near, but some are for the longest that a leg may take, give or take.
fn any_report(model: Model, now: Time, edit rng: random.Rng) -> Report {
  bus = model.buses[model.buses.size - 1 - rng.below(min(model.buses.size, 6))]
  made = bus.crossings.filter(crossing => crossing <= now)
  arrives = match rng.below(8) {
    0 => (made.last() else bus.departs) + 7199 + rng.below(3)
    1 => bus.departs + rng.below(3)
    2 => now - 1 + rng.below(3)
    else => now + rng.below(60)
  }

  leg = if rng.below(2) == 0 { made.size } else { rng.below(made.size + 2) }
  Report { departure: if rng.below(20) == 0 { "unknown" } else { bus.id }, leg, arrives }
}

fn report_any(edit state: State, edit model: Model, edit rng: random.Rng) {
  reports = List.filled_by(1 + rng.below(4), _ => any_report(model, state.now, edit rng))
  for row, verdict in report.enter_all(edit state, reports) {
    sent = reports[row]
    expect verdict.name == model.report(sent.departure, sent.leg, sent.arrives, state.now)
  }
}

fn move(edit state: State, id: Str, departs: Time) -> Text {
  _ = state.departures.update(id, row => { row = row.moved_to(departs, state.now) }) catch _ {
    return "under_way"
  }

  "moved"
}

// Some are to the time that the bus has, or to its arrival at the first junction, give or take.
fn move_any(edit state: State, edit model: Model, edit rng: random.Rng) {
  edit bus = model.buses[model.buses.size - 1 - rng.below(min(model.buses.size, 6))]
  wanted = match rng.below(4) {
    0 => bus.arrival(0) - rng.below(3)
    1 => bus.departs - 1 + rng.below(3)
    else => state.now + rng.below(60)
  }

  departs = max(wanted, state.now + 1)
  expect move(edit state, bus.id, departs) == bus.move(departs, state.now)
}

fn change(edit state: State, edit model: Model, at: Int, wanted: Junction) {
  current = state.junctions.get("{at}") else panic("it's entered")
  refused_until = model.change(at, wanted, state.now)
  changed = current.changed_to(wanted, state.now, state.is_in_debt("{at}")) catch refusal {
    expect refusal is :still_holding(until) and refused_until == until
    return
  }

  expect refused_until is none
  state.junctions.put("{at}", changed)
}

fn expect_same_plan(state: State, model: Model) {
  for bus in model.buses { expect crossings(state, bus.id) == bus.crossings }

  expect state.grants.size() == model.swaps.size
  for swap in model.swaps {
    grant = state.grants.get(("{swap.junction}", swap.cycle_start)) else panic("a grant is missing")
    expect grant.departure == swap.bus
    expect (grant.green_from, grant.seconds) == (swap.borrowed[0], swap.borrowed.size)
    expect grant.repayments.sum() == swap.repaid.size
    for after, seconds in grant.repayments {
      cycles = swap.repaid.map(time => (time - swap.cycle_start) / grant.cycle_length)
      expect seconds == cycles.count(cycle => cycle == after + 1)
    }
  }
}

fn expect_same_arrivals(state: State, bus: Bus) {
  plan = Plan(state, bus.id, state.departures.get(bus.id) else panic("it's booked"))
  for leg, shown in plan.timeline {
    expect (shown.arrives_at, shown.delay_seconds) == (in_bogota(bus.arrival(leg)), bus.delay(leg))
  }

  expect plan.summary.value.delay_seconds == plan.timeline.sum(shown => shown.delay_seconds)
}

// The lights that the stored grants give each junction, for the next few cycles.
fn expect_same_lights(state: State, model: Model) {
  for at in 0..model.junctions.size {
    junction = state.junctions.get("{at}") else panic("it's entered")
    signal = state.signal("{at}", junction, through: Int.max_value()) else panic("its grants fit")
    for time in state.now..state.now + 30 {
      cycle = signal.shown_at(time)
      is_green = time < cycle.corridor_ends or time >= signal.shown_at(cycle.ends).corridor_starts
      expect is_green == model.is_green(at, time)
    }
  }
}

// All that a departure's timeline is made from: each crossing, with any grant that it's in.
fn timeline(state: State, id: Str) -> List<(Time, List<((Text, Time), Grant)>)> {
  departure = state.departures.get(id) else panic("it's booked")
  legs = state.route_of(departure.booking).legs
  List.filled_by(departure.crossings.size, leg => {
    crosses = departure.crossings[leg]
    grants = state.grants.all().under(legs[leg].junction).to_list()
    (crosses, grants.filter(((_, it)) => 0 <= crosses - it.green_from < it.seconds))
  })
}

fn expect_replan_to_list_changed_timelines(edit state: State) {
  before = copy state
  listed = replan(edit state)
  ids = state.departures.all().keys()
  expect listed == ids.filter(id => timeline(state, id) != timeline(before, id))
}

test "the plan matches a slow model's through every kind of change, as time passes" (seed: u64) {
  set_time_limit(5m)
  var rng = random.new(seed), state = State()
  var model = Model { junctions: List.filled_by(3, _ => any_junction(edit rng)) }
  for at, junction in model.junctions { state.junctions.put("{at}", junction) }

  for step in 0..60 {
    match rng.below(18) {
      0 if not model.buses.is_empty() => {
        state.departures.remove(model.buses.remove(rng.below(model.buses.size)).id)
      }
      1 => {
        at = rng.below(3)
        lendable = rng.below(model.junctions[at].cross.spare() + 1)
        change(edit state, edit model, at, Junction { ..model.junctions[at], lendable })
      }
      2 | 3 => {
        at = rng.below(3)
        if not state.is_in_debt("{at}") {
          change(edit state, edit model, at, any_junction(edit rng))
        }
      }
      4 | 5 if not model.buses.is_empty() => recount_any(edit state, edit model, edit rng)
      6..=8 if not model.buses.is_empty() => report_any(edit state, edit model, edit rng)
      9..=11 if not model.buses.is_empty() => move_any(edit state, edit model, edit rng)
      else => book_any(edit state, edit model, step.zero_pad(2), edit rng)
    }

    model.plan(state.now)
    expect_replan_to_list_changed_timelines(edit state)
    expect_same_plan(state, model)
    for bus in model.buses { expect_same_arrivals(state, bus) }

    // Time alone changes nothing, so a stored plan stays right until the next change.
    state.advance_to(Moment.from_seconds(state.now + rng.below(15)))
    expect_same_lights(state, model)
    for at in 0..3 {
      expect state.is_in_debt("{at}") == model.is_in_debt(at, state.now)
    }

    expect replan(edit state).is_empty()
  }
}
