// No real route can be made to stop, so this test has a small server of its own.
import cores
import sim
import server/http { Anyone, NoLimit }
import server/members
import server/saved_state
import server/scenarios { anonymous, wait }
import server/verbs { Verbs }

// A scene can't stop a request that's waiting for the disk, so one request stands for the change
// that the store was handed, and another for its stop.
fn hand_over(_: Anyone<NoLimit>) {
  database.change(rules.no_caller(), (state, _) => state.advance_to(Moment.from_seconds(1)))
}

fn stop(_: Anyone<NoLimit>) {
  _under_way = Change.begin(0)
  panic("it's over its limit")
}

fn add_routes(edit router: http.Router<Text>) {
  router.write("POST /hand-over", hand_over)
  router.write("POST /stop", stop)
  router.background(settle_doubts)
  router.read("GET /time", (_: Anyone) => {
    wait_for_changes()
    http.text(200, "{database.state().now}")
  })
}

fn serve() -> u8 {
  with saved_state.Store = database.open(), Changes = Unsaved() {
    cores.each(
      4,
      _ => http.serve(
        "127.0.0.1",
        scenarios.port,
        http.Config {},
        request => members.identify_caller(request, database.members()),
        http.coded_errors,
        add_routes,
        store: database.upkeep(),
      ),
    )
  }

  0
}

test "a read waits for a change that was stopped after it was handed to the store" with scenarios {
  sim.allow_panics(1)
  scenarios.run(
    () => serve() catch _ { 1 },
    () => {
      scenarios.set_disk_fault(:slow(3s))
      replies = tasks.map(
        [("POST", "/hand-over", 0s), ("POST", "/stop", 1s), ("GET", "/time", 2s)],
        ((method, path, delay)) => {
          wait(delay)
          anonymous().call(method, path, "")
        },
      )
      expect replies.map(reply => reply.status()) == [204, 500, 200] and replies[2].body == "1"
    },
  )
}
