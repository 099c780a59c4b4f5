// The stored data, and the rules that every change to it has to pass.
import server/saved_state { Tx }
import server/store

// The role that the accounts library gives the admin.
pub const admin_role = 1

// The library's roles each include the lower ones, and these two don't, so they have a table.
pub type Role = engineer | planner

pub type State {
  pub roles: store.Table<Text, Role> = store.Table(),  // by member id
}

pub State is store.Tables

pub const database = saved_state.Database<State>.new()

// The library calls this as the member who left.
pub fn State.remove_member(edit self, edit tx: Tx, _member_id: Str) { @roles.remove(tx.user_id) }

pub State is saved_state.Stored {
  keeps_members = true

  fn rules(before: State, after: State, edit tx: Tx) {
    State { roles } = after  // A new table won't compile until it's listed here.

    by_admin = roles.all_changes(before.roles, (member, _, role) => {
      tx.role >= admin_role or (member == tx.user_id and role is none)
    })

    tx.guard_rule("only an admin gives a role or takes someone else's", by_admin)
  }
}
