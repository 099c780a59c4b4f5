// The admin says who is an engineer, a planner or a controller.
import error
import json { Json }
import server/http { Request, Response, Staff }
import server/verbs { Verbs }
import ../state { database, Role }

pub fn add_routes(edit router: http.Router<Text>) { router.write("PUT /staff/:name", set_role) }

// `role` has to be sent. If it's null, the member loses the one that they had.
data Appointment is Json { role: Role?? }

fn set_role(admin: Staff<Text>, request: Request, name: Str, appointment: Appointment) -> Response {
  given = error.check_field("role", appointment.role, "is needed")
  database.write(request, admin, (state, tx) => {
    member = error.found(tx.members.by_name(name))
    match given {
      some(role) => state.roles.put(member.id, role)
      none => state.roles.remove(member.id)
    }

    tx.withhold_stored_responses(member.id)
    http.empty(204)
  })
}
