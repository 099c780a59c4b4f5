// Who is appointed to the staff, what a role allows, and who may leave.
import tasks
import server/scenarios { TestClient, anonymous, becomes_true, start }
import ../main { with_server }
import ./support/dates { at, from_now }
import ./support/forms { booking_form, junction_form, route_form }
import ./support/people { Staff, hire, log_in, open_corridor, sign_up }
import ./support/readings { read_everything, refusal_in }
import ./support/requests { book, confirm_clock }

with scenarios

test "only the admin appoints staff" {
  with_server(() => {
    pablo = hire("pablo", "planner")
    expect pablo.put("/staff/pablo", `{"role":"engineer"}`).status() == 403
    expect anonymous().put("/staff/pablo", `{"role":"engineer"}`).status() == 401
    expect log_in("admin").put("/staff/nobody", `{"role":"engineer"}`).status() == 404
    expect log_in("admin").put("/staff/pablo", `{"role":"mayor"}`).status() == 400
  })
}

test "an empty form doesn't dismiss a member, and a null role does" {
  with_server(() => {
    (elena, admin) = (hire("elena", "engineer"), log_in("admin"))
    refused = admin.put("/staff/elena", `{}`)
    expect elena.put("/junctions/calle-45", junction_form()).status() == 200
    expect refusal_in(refused) == "400 bad_request role"

    expect admin.put("/staff/elena", `{"role": null}`).status() == 204
    expect elena.put("/junctions/calle-45", junction_form()).status() == 403
  })
}

test "a controller reads all that a planner does, and changes no junction, route or booking" {
  with_server(() => {
    Staff { pablo, carla, .. } = open_corridor()
    id = book(pablo, "07:00:00", 80)
    expect carla.get("/departures/{id}").status() == 200
    expect read_everything(carla, id) == read_everything(pablo, id)
    for refused in [
      carla.post("/departures", booking_form(at("08:00:00"), 80)),
      carla.patch("/departures/{id}", `{"passengers":1}`),
      carla.delete("/departures/{id}"),
      carla.post("/routes", route_form("B11")),
      carla.put("/junctions/calle-45", junction_form()),
    ] {
      expect refused.status() == 403
    }
  })
}

// Restarts the server with a new ADMIN_NAME, and returns that admin.
fn add_admin(name: Str) -> TestClient {
  start(["ADMIN_NAME={name}", "ADMIN_PASSWORD={name} password"])
  log_in(name)
}

test "an admin may only leave while there's another" {
  with_server(() => {
    (pablo, first) = (hire("pablo", "planner"), log_in("admin"))
    expect refusal_in(first.delete("/me")) == "409 last_admin no field"
    expect first.put("/staff/pablo", `{"role":"engineer"}`).status() == 204
    expect pablo.delete("/me").status() == 204

    second = add_admin("second")
    expect first.delete("/me").status() == 204
    expect refusal_in(second.delete("/me")) == "409 last_admin no field"
    expect [first, pablo].map(gone => gone.get("/junctions").status()) == [401, 401]
  })
}

test "whatever fails, one admin is left when they all leave at the same time" {
  set_time_limit(5m)
  with_server(() => {
    admins = [log_in("admin"), add_admin("second"), add_admin("third")]
    _ = sign_up("stranger")
    _ = simulate(() => tasks.map(admins, admin => admin.delete("/me")))

    retries = admins.map(admin => admin.delete("/me").status())
    expect retries.count(status => status == 409) == 1
    expect admins.map(admin => confirm_clock(admin, from_now()).status())
      == retries.map(status => if status == 409 { 204 } else { 401 })
  })
}

test "ten minutes after logging in, a member has to send their password to leave" {
  with_server(() => {
    pablo = hire("pablo", "planner")
    scenarios.move_clock(11m)
    expect refusal_in(pablo.delete("/me")) == "403 bad_password no field"
    expect refusal_in(pablo.call("DELETE", "/me", "password=wrong+password", :form))
      == "403 bad_password no field"
    expect pablo.call("DELETE", "/me", "password=pablo+password", :form).status() == 204
    expect becomes_true(1m, () => scenarios.stored_rows("roles").is_empty())
  })
}
