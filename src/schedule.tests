import ./samples { minute_junction }
import ./timetable { Booking, Departure, Route, RouteLeg }

fn two_junctions() -> State {
  var state = State()
  for name in ["a", "b"] { state.junctions.put(name, minute_junction) }
  state.routes.put("B10", Route {
    legs: [
      RouteLeg { junction: "a", travel_seconds: 35 },
      RouteLeg { junction: "b", travel_seconds: 40 },
    ],
  })

  state
}

fn book(edit state: State, id: Str, departs: Time, passengers: Int) -> List<Text> {
  booking = Booking { route: "B10", departs, passengers }
  state.departures.insert(id, Departure { booking, crossings: [] })
  replan(edit state).keys().sorted()
}

fn crossings(state: State, id: Str) -> List<Time> {
  (state.departures.get(id) else panic("it's booked")).crossings
}

fn holders(state: State) -> List<Text> {
  state.grants.all().to_list().map((((name, start), grant)) => "{name}@{start}: {grant.departure}")
}

test "a bus that loses its grant to a fuller one is planned again from there" {
  var state = two_junctions()
  expect book(edit state, "1", departs: 60, passengers: 40) == ["1"]
  expect crossings(state, "1") == [95, 135]
  expect holders(state) == ["a@60: 1"]

  expect book(edit state, "2", departs: 56, passengers: 41) == ["1", "2"]
  expect crossings(state, "1") == [120, 172]
  expect holders(state) == ["a@60: 2", "b@120: 1"]
}

test "the earlier booking wins a tie" {
  var state = two_junctions()
  _ = book(edit state, "1", departs: 60, passengers: 40)
  expect book(edit state, "2", departs: 56, passengers: 40) == ["2"]
  expect holders(state) == ["a@60: 1"]
}

test "a cycle that has begun keeps its grant, even if the clock is set back" {
  var state = two_junctions()
  _ = book(edit state, "1", departs: 60, passengers: 40)
  state.advance_to(Moment.from_seconds(60))
  state.advance_to(Moment.from_seconds(each(60, 5)))
  expect book(edit state, "2", departs: 62, passengers: 200) == ["2"]
  expect holders(state) == ["a@60: 1", "b@120: 2"]
}
