// The stored data, and the rules that every change to it has to pass.
import server/saved_state { Tx }
import server/store
import ./junction { Junction }
import ./timetable { Route }

// The role that the accounts library gives the admin.
pub const admin_role = 1

// The library's roles each include the lower ones, and these two don't, so they have a table.
pub type Role = engineer | planner

pub type State {
  pub roles: store.Table<Text, Role> = store.Table(),  // by member id
  pub junctions: store.Table<Text, Junction> = store.Table(),
  pub routes: store.Table<Text, Route> = store.Table(),
}

pub State is store.Tables

pub const database = saved_state.Database<State>.new()

// The library calls this as the member who left.
pub fn State.remove_member(edit self, edit tx: Tx, _member_id: Str) { @roles.remove(tx.user_id) }

pub State is saved_state.Stored {
  keeps_members = true

  fn rules(before: State, after: State, edit tx: Tx) {
    State { roles, junctions, routes } = after  // A new table won't compile until it's listed here.

    by_admin = roles.all_changes(before.roles, (member, _, given) => {
      tx.role >= admin_role or (member == tx.user_id and given is none)
    })

    tx.guard_rule("only an admin gives a role or takes someone else's", by_admin)

    role = before.roles.get(tx.user_id)
    by_engineer = junctions.all_changes(before.junctions, (_, _, _) => role == :engineer)
    tx.guard_rule("only an engineer changes a junction", by_engineer)

    by_planner = routes.all_changes(before.routes, (_, _, _) => role == :planner)
    tx.guard_rule("only a planner changes the timetable", by_planner)
  }
}
