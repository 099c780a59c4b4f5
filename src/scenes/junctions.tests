// Entering junctions, and opening ones that an earlier release saved.
import server/rules
import server/saved_state
import server/scenarios { start }
import server/store
import ../junction { Junction, Phase }
import ../samples { minute_junction }
import ../main { with_server }
import ./support/dates { at, set_clock }
import ./support/forms { junction_form, route_form }
import ./support/people { Staff, hire, log_in, open_corridor, sign_up }
import ./support/readings { crossings, cycles, refusal_in }
import ./support/requests { book, retime }

with scenarios

test "an engineer enters a junction, which staff can read" {
  with_server(() => {
    (elena, pablo) = (hire("elena", "engineer"), hire("pablo", "planner"))
    expect pablo.put("/junctions/calle-45", junction_form()).status() == 403
    expect elena.put("/junctions/calle-45", junction_form()).int_at("junction.cycle_seconds") == 60
    expect pablo.get("/junctions/calle-45").text_at("cycle_starts_at") == at("00:00:00")
    expect pablo.get("/junctions").text_at("items.0.name") == "calle-45"
    expect sign_up("stranger").get("/junctions").status() == 403

    expect log_in("admin").put("/staff/elena", `{"role":null}`).status() == 204
    expect elena.put("/junctions/calle-45", junction_form()).status() == 403
  })
}

test "a junction that would hurry pedestrians or never repay is refused" {
  with_server(() => {
    elena = hire("elena", "engineer")
    expect elena.put("/junctions/a", junction_form(lendable: 13)).text_at("error")
      == "shortens_walk"
    for bad in [
      junction_form(corridor_walk: 31),
      junction_form(cross_walk: 0),
      junction_form(repay_within: 0),
      junction_form(starts: at("00:00:00.5")),
      junction_form(starts: "0000-01-01T00:00:00Z"),
    ] {
      expect elena.put("/junctions/a", bad).status() == 400
    }

    expect elena.put("/junctions/a", junction_form(lendable: 12)).status() == 200
  })
}

test "a clearance is 1 to 600 seconds, at a new junction or one that's changed" {
  with_server(() => {
    Staff { elena, .. } = open_corridor()
    before = elena.get("/junctions").body
    for path in ["/junctions/calle-45", "/junctions/calle-57"] {
      for seconds in [0, -1, 601] {
        expect refusal_in(elena.put(path, junction_form(corridor_clearance: seconds)))
          == "400 bad_request corridor.clearance"
        expect refusal_in(elena.put(path, junction_form(cross_clearance: seconds)))
          == "400 bad_request cross.clearance"
      }
    }

    expect elena.get("/junctions").body == before
    for (seconds, cycle) in [(1, 56), (600, 1254)] {
      form = junction_form(corridor_clearance: seconds, cross_clearance: seconds)
      entered = elena.put("/junctions/calle-{seconds}", form)
      expect entered.int_at("junction.cycle_seconds") == cycle
    }
  })
}

// Stands for a release that had no rule about clearances.
type OlderState { junctions: store.Table<Text, Junction> = store.Table() }
OlderState is store.Tables

OlderState is saved_state.Stored {
  fn rules(_before: OlderState, _after: OlderState, edit _tx: saved_state.Tx) {}
}

fn save_as_older_release(junctions: [(Text, Junction)]) {
  older = saved_state.Database<OlderState>.new()
  with saved_state.Store = older.open_in("data") {
    older.upkeep().run(() => older.change(rules.no_caller(), (state, _) => {
      for (name, junction) in junctions { state.junctions.put(name, junction) }
    }))
  }
}

// Starts the server on data that has these junctions, each with its name.
fn start_with_saved(junctions: [(Text, Junction)]) {
  scenarios.main_host().run_function(() => {
    save_as_older_release(junctions) catch _ { panic("they couldn't be saved") }
  })

  start([])
}

const with_no_clearance = Junction {
  ..minute_junction,
  corridor: Phase { green: 33, walk: 20, clearance: 0 },
}

test "a junction that was saved with no clearance runs as it did, until it's retimed" {
  with_server(autostart: false, () => {
    start_with_saved([("calle-45", with_no_clearance)])
    (elena, pablo) = (hire("elena", "engineer"), hire("pablo", "planner"))
    expect elena.put("/junctions/calle-53", junction_form()).status() == 200
    expect pablo.post("/routes", route_form()).status() == 201
    expect crossings(pablo, book(pablo, "07:00:00", 80)) == ["07:00:35", "07:01:15"]
    set_clock("07:00:00")
    expect cycles(elena, 1) == ["07:00:00: corridor 07:00:00 for 36, cross 07:00:36 for 21"]

    expect retime(elena, now: "07:02:10", starts: "07:03:00").status() == 200
    expect cycles(elena, 2) == [
      "07:02:00: corridor 07:02:00 for 33, cross 07:02:33 for 24",
      "07:03:00: corridor 07:03:00 for 30, cross 07:03:33 for 24",
    ]
  })
}

test "a junction that was saved with no clearance needs one even to stop lending" {
  with_server(autostart: false, () => {
    start_with_saved([("calle-45", with_no_clearance)])
    elena = hire("elena", "engineer")
    before = elena.get("/junctions/calle-45")
    starts = before.text_at("cycle_starts_at")
    stopped = junction_form(starts, corridor_green: 33, corridor_clearance: 0, lendable: 0)
    expect refusal_in(elena.put("/junctions/calle-45", stopped))
      == "400 bad_request corridor.clearance"
    expect elena.get("/junctions/calle-45").body == before.body
  })
}

test "with 2,000 junctions, another is refused, and one that's there may still be changed" {
  with_server(autostart: false, () => {
    start_with_saved(List.filled_by(1998, number => ("carrera-{number}", minute_junction)))
    Staff { elena, .. } = open_corridor()
    expect refusal_in(elena.put("/junctions/calle-57", junction_form()))
      == "409 over_quota no field"
    for part in ["", "/cycles", "/grants"] {
      expect elena.get("/junctions/calle-57{part}").status() == 404
    }

    expect elena.put("/junctions/calle-45", junction_form(lendable: 0)).status() == 200
  })
}
