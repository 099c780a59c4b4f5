// Entering and removing routes.
import server/scenarios
import ../main { with_server }
import ./support/forms { route_form }
import ./support/people { Staff, open_corridor }
import ./support/readings { refusal_in }

with scenarios

test "a planner enters a route through known junctions" {
  with_server(() => {
    Staff { elena, pablo, .. } = open_corridor()
    expect elena.get("/routes/B10").text_at("legs.1.junction") == "calle-53"
    expect pablo.post("/routes", route_form()).text_at("error") == "route_exists"
    expect elena.delete("/routes/B10").status() == 403
    expect pablo.delete("/routes/B10").status() == 204

    expect elena.post("/routes", route_form()).status() == 403
    unknown = route_form(legs: [("calle-45", 35), ("calle-54", 40)])
    expect pablo.post("/routes", unknown).text_at("error") == "unknown_junction"
    instant = route_form(legs: [("calle-45", 0), ("calle-53", 40)])
    expect pablo.post("/routes", instant).status() == 400
    expect pablo.post("/routes", `{"name":"B10","legs":[]}`).status() == 400
    expect pablo.get("/routes").int_at("items.size") == 0
  })
}

test "a refused route names the first leg whose junction is unknown" {
  with_server(() => {
    Staff { pablo, .. } = open_corridor()
    (first, second, leg) =
      each(("carrera", "calle-53", 0), ("calle-45", "carrera", 1), ("carrera-45", "carrera-53", 0))
    form = route_form("B11", [(first, 35), (second, 40)])
    expect refusal_in(pablo.post("/routes", form)) == "400 unknown_junction legs[{leg}].junction"
  })
}
