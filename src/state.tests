// These tests break each rule in `State.rules` on purpose. The routes never do, so nothing else
// would notice if a rule were weakened or removed.
import ./samples { minute_junction }
import ./timetable { RouteLeg }

fn staffed() -> State {
  var state = State {}
  state.roles.put("elena", :engineer)
  state.roles.put("pablo", :planner)
  state
}

// Returns the rule that `member` would break by this edit, if any.
fn broken_rule(before: State, member: Str, make_edit: fn(edit State)) -> Text? {
  role = if member == "admin" { admin_role } else { 0 }
  var after = copy before, tx = saved_state.fake_tx(member, Moment.epoch(), role)
  make_edit(edit after)
  saved_state.run_rules(before, after, edit tx)
  tx.broken_rule.map(rule => "{rule.text()}")
}

test "only an admin gives a role or takes someone else's" {
  rule = "only an admin gives a role or takes someone else's"
  expect broken_rule(staffed(), "admin", state => state.roles.put("pablo", :engineer)) is none
  expect broken_rule(staffed(), "pablo", state => state.roles.remove("pablo")) is none
  expect broken_rule(staffed(), "pablo", state => state.roles.put("pablo", :engineer)) == rule
  expect broken_rule(staffed(), "pablo", state => state.roles.remove("elena")) == rule
}

test "only an engineer changes a junction" {
  member = each("elena", "pablo", "admin", "")
  broken = broken_rule(staffed(), member, state => state.junctions.put("a", minute_junction))
  expect broken == if member == "elena" { none } else { "only an engineer changes a junction" }
}

fn short_route() -> Route {
  Route { legs: [RouteLeg { junction: "a", travel_seconds: 35 }] }
}

test "only a planner changes a route" {
  member = each("elena", "pablo", "admin", "")
  broken = broken_rule(staffed(), member, state => state.routes.put("B10", short_route()))
  expect broken == if member == "pablo" { none } else { "only a planner changes the timetable" }
}
