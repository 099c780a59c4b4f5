// What each junction's lights will do, and the record of what it has lent.
import error
import json { Json }
import time { Timestamp }
import server/http { Request, SignedIn }
import server/verbs { Verbs }
import ../signal { Signal }
import ../state { database }
import ../timetable { Name }
import ./access
import ./paging { Page, PageSize, WantedSince }
import ./timeline { GrantView }
import ./times { in_bogota }

pub fn add_routes(edit router: http.Router<Text>) {
  router.read("GET /junctions/:name/cycles", list_cycles)
  router.read("GET /junctions/:name/grants", list_grants)
}

data Green { from: Text, seconds: Int }

data CycleView {
  starts_at: Text,
  corridor_green: Green,
  cross_green: Green,
  lent_seconds: Int,
  repaid_seconds: Int,
}

fn CycleView.new(signal: Signal, cycle: Int) -> CycleView {
  (start, lights) = (signal.junction.start_of(cycle), signal.lights(cycle))

  // An earlier green begins in the cycle before, which is the one that lends it.
  corridor_starts = signal.junction.start_of(cycle - 1) + signal.lights(cycle - 1).corridor_returns
  CycleView {
    starts_at: in_bogota(start),
    corridor_green: Green {
      from: in_bogota(corridor_starts),
      seconds: start + lights.corridor_ends - corridor_starts,
    },
    cross_green: Green {
      from: in_bogota(start + lights.cross_starts),
      seconds: lights.cross_ends - lights.cross_starts,
    },
    lent_seconds: signal.lent(cycle),
    repaid_seconds: signal.repaid(cycle),
  }
}

data WantedCycles is http.Query { at: Timestamp?, limit: PageSize = 20 }
data Cycles is Json { cycles: List<CycleView> }

// Past cycles aren't shown, since the junction may have had another timing then.
fn list_cycles(
  caller: SignedIn<Text>,
  request: Request,
  name: Name,
  wanted: WantedCycles,
) -> Cycles {
  clock = Clock.now()
  database.read(request, state => {
    access.permit(state, caller.id, :look)
    junction = error.found(state.junctions.get(name))
    now = state.time_at(clock)
    from = if wanted.at is some(at) { times.upcoming("at", at, now) } else { now }
    first = junction.cycle_at(from)
    signal = state.signal(name, junction, through: junction.start_of(first + wanted.limit))
      else panic("stored grants fit their junction")
    Cycles { cycles: List.filled_by(wanted.limit, after => CycleView(signal, first + after)) }
  })
}

fn list_grants(
  caller: SignedIn<Text>,
  request: Request,
  name: Name,
  wanted: WantedSince,
) -> Page<GrantView> {
  database.read(request, state => {
    access.permit(state, caller.id, :look)
    if not state.junctions.has(name) { fail error.not_found() }

    rows = state.grants.all().under(name).from((name, wanted.earliest()))
    page = rows.page(wanted.from, wanted.limit, ((_, start), grant) => GrantView(start, grant))
    Page { items: page.items, next: page.next }
  })
}
