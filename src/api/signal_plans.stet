// What each junction's lights will do, and the record of what it has lent.
import error
import json { Json }
import time { Timestamp }
import server/http { Request, SignedIn }
import server/verbs { Verbs }
import ../junction { Time }
import ../signal { ShownCycle }
import ../timetable { Name }
import ./paging { Page, PageSize, WantedSince }
import ./stored_plan
import ./timeline { GrantView }
import ./times { in_bogota }

pub fn add_routes(edit router: http.Router<Text>) {
  router.read("GET /junctions/:name/cycles", list_cycles)
  router.read("GET /junctions/:name/grants", list_grants)
}

data Green { from: Text, seconds: Int }

fn Green.new(starts: Time, ends: Time) -> Green {
  Green { from: in_bogota(starts), seconds: ends - starts }
}

data CycleView {
  starts_at: Text,
  corridor_green: Green,
  cross_green: Green,
  lent_seconds: Int,
  repaid_seconds: Int,
}

fn CycleView.new(cycle: ShownCycle) -> CycleView {
  CycleView {
    starts_at: in_bogota(cycle.starts),
    corridor_green: Green(cycle.corridor_starts, cycle.corridor_ends),
    cross_green: Green(cycle.cross_starts, cycle.cross_ends),
    lent_seconds: cycle.lent,
    repaid_seconds: cycle.repaid,
  }
}

data WantedCycles is http.Query { at: Timestamp?, limit: PageSize = 20 }
data Cycles is Json { cycles: List<CycleView> }

// Past cycles aren't shown, since the junction may have had another timing then.
fn list_cycles(
  caller: SignedIn<Text>,
  request: Request,
  name: Name,
  wanted: WantedCycles,
) -> Cycles {
  stored_plan.read(request, caller, (state, now) => {
    junction = error.found(state.junctions.get(name))
    from = if wanted.at is some(at) { times.upcoming("at", at, now) } else { now }
    in_effect = junction.changeover_at(from)?.takes_effect else from
    through = in_effect + wanted.limit * junction.cycle_length()
    signal = state.signal(name, junction, through) else panic("stored grants fit their junction")

    var cycles = List<CycleView>(), next = from
    for _ in 0..wanted.limit {
      cycle = signal.shown_at(next)
      cycles.push(CycleView(cycle))
      next = cycle.ends
    }

    Cycles { cycles }
  })
}

fn list_grants(
  caller: SignedIn<Text>,
  request: Request,
  name: Name,
  wanted: WantedSince,
) -> Page<GrantView> {
  stored_plan.read(request, caller, (state, _) => {
    if not state.junctions.has(name) { fail error.not_found() }

    rows = state.grants.all().under(name).from((name, wanted.earliest()))
    page = rows.page(wanted.from, wanted.limit, ((_, start), grant) => GrantView(start, grant))
    Page { items: page.items, next: page.next }
  })
}
