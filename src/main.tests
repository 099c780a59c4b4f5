// These tests run the real server on a simulated network, disk and clock.
import server/scenarios { anonymous }
import ./scenes { at, hire, junction_form, log_in, open_corridor, route_form, sign_up }

with scenarios

fn with_server(scene: fn()) { scenarios.run(main, settings: scenes.settings, scene) }

test "only the admin appoints staff" {
  with_server(() => {
    pablo = hire("pablo", "planner")
    expect pablo.put("/staff/pablo", `{"role":"engineer"}`).status() == 403
    expect anonymous().put("/staff/pablo", `{"role":"engineer"}`).status() == 401
    expect log_in("admin").put("/staff/nobody", `{"role":"engineer"}`).status() == 404
    expect log_in("admin").put("/staff/pablo", `{"role":"mayor"}`).status() == 400
  })
}

test "an engineer enters a junction, which staff can read" {
  with_server(() => {
    (elena, pablo) = (hire("elena", "engineer"), hire("pablo", "planner"))
    expect pablo.put("/junctions/calle-45", junction_form()).status() == 403
    expect elena.put("/junctions/calle-45", junction_form()).int_at("cycle_seconds") == 60
    expect pablo.get("/junctions/calle-45").text_at("cycle_starts_at") == at("00:00:00")
    expect pablo.get("/junctions").text_at("items.0.name") == "calle-45"
    expect sign_up("stranger").get("/junctions").status() == 403

    expect log_in("admin").put("/staff/elena", `{"role":null}`).status() == 204
    expect elena.put("/junctions/calle-45", junction_form()).status() == 403
  })
}

test "a junction that would hurry pedestrians or never repay is refused" {
  with_server(() => {
    elena = hire("elena", "engineer")
    expect elena.put("/junctions/a", junction_form(lendable: 13)).text_at("error")
      == "shortens_walk"
    for (good, bad) in [
      (`"walk":20`, `"walk":31`),
      (`"walk":12`, `"walk":0`),
      (`"repay_within_cycles":2`, `"repay_within_cycles":0`),
      ("00:00:00-", "00:00:00.5-"),
      ("2027-03-01T00:00:00-05:00", "0000-01-01T00:00:00Z"),
    ] {
      expect elena.put("/junctions/a", junction_form().replace(good, bad)).status() == 400
    }

    expect elena.put("/junctions/a", junction_form(lendable: 12)).status() == 200
  })
}

test "a planner enters a route through known junctions" {
  with_server(() => {
    (elena, pablo) = open_corridor()
    expect elena.get("/routes/B10").text_at("legs.1.junction") == "calle-53"
    expect pablo.post("/routes", route_form).text_at("error") == "route_exists"
    expect elena.delete("/routes/B10").status() == 403
    expect pablo.delete("/routes/B10").status() == 204

    expect elena.post("/routes", route_form).status() == 403
    expect pablo.post("/routes", route_form.replace("53", "54")).text_at("error")
      == "unknown_junction"
    expect pablo.post("/routes", route_form.replace("35", "0")).status() == 400
    expect pablo.post("/routes", `{"name":"B10","legs":[]}`).status() == 400
    expect pablo.get("/routes").int_at("items.size") == 0
  })
}
