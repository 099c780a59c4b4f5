// Who may change what.
part of state

inline fn check_access(before: State, after: State, edit tx: Tx) {
  by_admin = after.roles.all_changes(before.roles, (member, _, given) => {
    tx.role >= admin_role or (member == tx.user_id and given is none)
  })

  kept_by_admin = tx.keeps_rule("only an admin gives a role or takes someone else's", by_admin)
  proved require kept_by_admin

  role = before.roles.get(tx.user_id)
  by_engineer = after.junctions.all_changes(before.junctions, (_, _, _) => role == :engineer)
  kept_by_engineer = tx.keeps_rule("only an engineer changes a junction", by_engineer)
  proved require kept_by_engineer

  by_planner = after.routes.all_changes(before.routes, (_, _, _) => role == :planner)
    and after.departures.all_changes(before.departures, (_, was, becomes) => {
      role == :planner or was?.booking == becomes?.booking or after.sweeps(was, becomes)
    })

  kept_by_planner = tx.keeps_rule("only a planner changes the timetable", by_planner)
  proved require kept_by_planner

  by_reporter = after.departures.all_changes(before.departures, (_, was, becomes) => {
    later = becomes else return true
    role == :controller or role == :planner or was?.travel_times == later.travel_times
  })

  kept_by_reporter = tx.keeps_rule("only a controller or a planner reports a bus", by_reporter)
  proved require kept_by_reporter
}

// Whether a change to a departure only deletes one that's too old to keep.
fn State.sweeps(self, was: Departure?, becomes: Departure?) -> Bool {
  becomes is none and was is some(gone) and gone.finishes() < @oldest_kept()
}
