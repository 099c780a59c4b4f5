// What the API shows, in forms that are short to compare.
import json
import tasks
import server/scenarios { Reply, TestClient }
import ./dates { at, clock_time }

// A refusal's status, error code and field.
pub fn refusal_in(reply: Reply) -> Text {
  field = json.parse(reply.body).at("field").as_text() else "no field"
  "{reply.status()} {reply.text_at("error")} {field}"
}

pub const accepted_alone = `{"results":["accepted"],"replanned":[]}`

// The times of day at which a departure on B10 crosses its two junctions.
pub fn crossings(client: TestClient, id: Str) -> List<Text> {
  plan = client.get("/departures/{id}")
  List.filled_by(2, leg => clock_time(plan.text_at("timeline.{leg}.crosses_at")))
}

// The `delay_seconds` of a departure's two legs, and then its own.
pub fn delays(client: TestClient, id: Str) -> List<Int> {
  plan = client.get("/departures/{id}")
  ["timeline.0.", "timeline.1.", ""].map(part => plan.int_at("{part}delay_seconds"))
}

// Every grant at a junction, each as the start of its cycle, its kind and its seconds.
pub fn grants(client: TestClient, junction: Str) -> List<Text> {
  shown = client.get("/junctions/{junction}/grants?since={at("00:00:00")}")
  List.filled_by(shown.int_at("items.size"), row => {
    (starts, kind) =
      (shown.text_at("items.{row}.cycle_starts_at"), shown.text_at("items.{row}.kind"))
    "{clock_time(starts)}: {kind} {shown.int_at("items.{row}.seconds")}"
  })
}

// The next cycles at calle-45, each as its start and then when each green begins and its length.
pub fn cycles(client: TestClient, count: Int) -> List<Text> {
  shown = client.get("/junctions/calle-45/cycles?limit={count}")
  List.filled_by(count, cycle => {
    greens = ["corridor", "cross"].map(street => {
      green = "cycles.{cycle}.{street}_green"
      "{street} {clock_time(shown.text_at("{green}.from"))} for {shown.int_at("{green}.seconds")}"
    })

    "{clock_time(shown.text_at("cycles.{cycle}.starts_at"))}: {greens.join(", ")}"
  })
}

// Calls every route that reads, all at once, so that none is held back by waiting for another.
pub fn read_everything(client: TestClient, id: Str) -> List<Text> {
  patterns = scenarios.served_routes().filter(((method, _)) => method == "GET")
  tasks.map(patterns, ((_, pattern)) => {
    name = if pattern.starts_with("/routes") { "B10" } else { "calle-45" }
    client.get(pattern.replace(":name", name).replace(":id", id)).body
  })
}

pub fn expect_plan_for_07_00_20(client: TestClient, id: Str) {
  expect crossings(client, id) == ["07:00:55", "07:01:35"]
  expect grants(client, "calle-45") == ["07:00:00: earlier_green 5"]
  expect grants(client, "calle-53") == ["07:01:00: longer_green 6"]
}
