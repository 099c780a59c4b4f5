// These tests run the real server on a simulated network, disk and clock.
import server/scenarios { anonymous }
import ./scenes { hire, log_in, sign_up }

with scenarios

fn with_server(scene: fn()) { scenarios.run(main, settings: scenes.settings, scene) }

test "only the admin appoints staff" {
  with_server(() => {
    pablo = hire("pablo", "planner")
    expect pablo.put("/staff/pablo", `{"role":"engineer"}`).status() == 403
    expect anonymous().put("/staff/pablo", `{"role":"engineer"}`).status() == 401
    expect log_in("admin").put("/staff/nobody", `{"role":"engineer"}`).status() == 404
    expect log_in("admin").put("/staff/pablo", `{"role":"mayor"}`).status() == 400
  })
}
