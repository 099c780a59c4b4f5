// Who may do what. The staff share one corridor, so each of them may read all of it. A member whom
// the admin hasn't appointed may do nothing.
import error
import ../state { Role, State }

pub type Action = look | set_junctions | set_timetable | set_arrivals

table allows(role: Role, action: Action) -> Bool {
  _                       | :look          => true
  :engineer               | :set_junctions => true
  :planner                | :set_timetable => true
  :planner or :controller | :set_arrivals  => true
  _                       | _              => false
}

pub fn permit(state: State, member: Str, action: Action) {
  if not (state.roles.get(member) is some(role) and allows(role, action)) {
    fail error.forbidden("your role doesn't allow this", code: "not_allowed")
  }
}
