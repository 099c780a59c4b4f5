// Planners enter bus routes: the junctions in order, with the time that it takes to reach each.
import error
import json { Json }
import server/http { Request, Response, SignedIn }
import server/verbs { Verbs }
import ../state { database }
import ../timetable { Name, Route, RouteLegs }
import ./access
import ./paging { Page, Wanted }
import ./quotas

pub fn add_routes(edit router: http.Router<Text>) {
  router.read("GET /routes", list)
  router.read("GET /routes/:name", show)
  router.write("POST /routes", create)
  router.write("DELETE /routes/:name", delete)
}

data RouteForm is Json { name: Name, legs: RouteLegs }
data RouteView is Json { name: Text, legs: RouteLegs }

fn list(caller: SignedIn<Text>, request: Request, wanted: Wanted) -> Page<RouteView> {
  database.read(request, state => {
    access.permit(state, caller.id, :look)
    page = state.routes.all()
      .page(wanted.from, wanted.limit, (name, route) => { RouteView { name, legs: route.legs } })
    Page { items: page.items, next: page.next }
  })
}

fn show(caller: SignedIn<Text>, request: Request, name: Name) -> RouteView {
  database.read(request, state => {
    access.permit(state, caller.id, :look)
    RouteView { name, legs: error.found(state.routes.get(name)).legs }
  })
}

fn create(caller: SignedIn<Text>, request: Request, form: RouteForm) -> Response {
  database.write(request, caller, (state, tx) => {
    access.permit(state, tx.user_id, :set_timetable)
    if state.routes.has(form.name) {
      fail error.conflict("a route has that name", code: "route_exists")
    }

    if form.legs.find_where(leg => not state.junctions.has(leg.junction)) is some(leg) {
      unknown = error.bad_request("a leg's junction hasn't been entered", code: "unknown_junction")
      fail error.with_field(unknown, "legs[{leg}].junction")
    }

    state.routes.insert(form.name, Route { legs: form.legs })
    quotas.check_network(state)
    http.json_of(201, RouteView { name: form.name, legs: form.legs })
  })
}

fn delete(caller: SignedIn<Text>, request: Request, name: Name) -> Response {
  database.write(request, caller, (state, tx) => {
    access.permit(state, tx.user_id, :set_timetable)
    if not state.routes.has(name) { fail error.not_found() }
    if state.departures.count_by(it => it.route, name) > 0 {
      fail error.conflict("the route has departures", code: "route_in_use")
    }

    state.routes.remove(name)
    http.empty(204)
  })
}
