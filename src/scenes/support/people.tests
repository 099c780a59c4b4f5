// The members in a scene, and the corridor that most scenes begin with.
import json
import server/scenarios { TestClient, anonymous, as_user }
import ./forms { junction_form, route_form }

pub fn sign_up(name: Str) -> TestClient { enter("/join", name) }
pub fn log_in(name: Str) -> TestClient { enter("/login", name) }

fn enter(path: Str, name: Str) -> TestClient {
  as_user(name).with_login(anonymous().post(path, "name={name}&password={name}+password", :form))
}

pub fn hire(name: Str, role: Str) -> TestClient {
  member = sign_up(name)
  expect log_in("admin").put("/staff/{name}", json.object().put("role", role).finish()).status()
    == 204
  member
}

// As in README.md, Elena is an engineer, Pablo a planner and Carla a controller.
pub data Staff { elena: TestClient, pablo: TestClient, carla: TestClient }

// Hires the staff, and enters the route B10 and its two junctions.
pub fn open_corridor() -> Staff {
  (elena, pablo) = (hire("elena", "engineer"), hire("pablo", "planner"))
  for name in ["calle-45", "calle-53"] {
    expect elena.put("/junctions/{name}", junction_form()).status() == 200
  }

  expect pablo.post("/routes", route_form()).status() == 201
  Staff { elena, pablo, carla: hire("carla", "controller") }
}
