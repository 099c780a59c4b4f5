// The changes that scenes often make.
import json
import server/scenarios { Reply, TestClient }
import ./dates { at, clock_time, from_now, set_clock }
import ./forms {
  amendment_form, batch_form, booking_form, junction_form, report_form, timetable_form,
}

// Returns the departure's id.
pub fn book(planner: TestClient, time_of_day: Str, passengers: Int) -> Text {
  planner.post("/departures", booking_form(at(time_of_day), passengers)).text_at("departure.id")
}

pub fn move(planner: TestClient, id: Str, time_of_day: Str) -> Reply {
  planner.patch("/departures/{id}", amendment_form(at(time_of_day)))
}

// Sets the clock, and sends one report.
pub fn report(client: TestClient, now: Str, id: Str, leg: Int, arrives: Str) -> Reply {
  set_clock(now)
  client.post("/reports", batch_form([report_form(id, leg, at(arrives))]))
}

// Sets the clock, and enters calle-45 with a cycle that starts at another time of day.
pub fn retime(engineer: TestClient, now: Str, starts: Str) -> Reply {
  set_clock(now)
  engineer.put("/junctions/calle-45", junction_form(starts: at(starts)))
}

pub fn confirm_clock(client: TestClient, now: Str) -> Reply {
  client.post("/clock", json.object().put("now", now).finish())
}

// Each kind of change that plans the future again.
pub type Change =
  | booking
  | timetable
  | recount
  | cancellation
  | lending_stop
  | late_report
  | move
  | retiming

// Each can alter the cycle in which `id` borrows at calle-45.
pub fn make_change(kind: Change, engineer: TestClient, planner: TestClient, id: Str) -> Reply {
  soon = from_now(20s)
  rival = booking_form(soon, 160)
  late = report_form(id, 0, soon.replace(clock_time(soon), "07:00:55"))
  match kind {
    :booking => planner.post("/departures", rival)
    :timetable => planner.post("/timetables", timetable_form([rival]))
    :recount => planner.patch("/departures/{id}", `{"passengers":200}`)
    :cancellation => planner.delete("/departures/{id}")
    :lending_stop => engineer.put("/junctions/calle-45", junction_form(lendable: 0))
    :late_report => planner.post("/reports", batch_form([late]))
    :move => planner.patch("/departures/{id}", amendment_form(soon))
    :retiming => engineer.put(
      "/junctions/calle-45",
      junction_form(starts: at("07:00:00"), corridor_green: 7, corridor_walk: 7, cross_green: 47),
    )
  }
}
