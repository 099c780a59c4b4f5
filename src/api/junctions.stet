// Engineers enter each junction's cycle, and the seconds that it can lend.
import error
import json { Json }
import time { Timestamp }
import server/http { Request, Response, SignedIn }
import server/verbs { Verbs }
import ../junction {
  Clearance, Junction, Phase, RepaymentCycles, RetimingRefusal, Seconds, Time, Walk,
}
import ../schedule
import ../timetable { Name }
import ./paging { Page, Wanted }
import ./stored_plan
import ./times
import ./quotas

pub fn add_routes(edit router: http.Router<Text>) {
  router.read("GET /junctions", list)
  router.read("GET /junctions/:name", show)
  router.with(quotas.replanning, group => group.write("PUT /junctions/:name", set))
}

// This is Phase but for its clearance, which can't be 0. Phase has to allow that, so that a
// junction which an earlier release saved with none still opens.
data PhaseForm { green: Seconds, walk: Walk, clearance: Clearance }
  where walk <= green, "walk can't be longer than green"

fn PhaseForm.phase(self) -> Phase { Phase { green: @green, walk: @walk, clearance: @clearance } }

data JunctionForm is Json {
  cycle_starts_at: Timestamp,
  corridor: PhaseForm,
  cross: PhaseForm,
  lendable_seconds: Seconds,
  repay_within_cycles: RepaymentCycles,
}

fn JunctionForm.junction(self) -> Junction {
  (corridor, cross) = (@corridor.phase(), @cross.phase())
  if @lendable_seconds > cross.spare() {
    fail error.bad_request("lending that much would shorten the walk", code: "shortens_walk")
  }

  Junction {
    first_cycle: times.from_field("cycle_starts_at", @cycle_starts_at),
    corridor,
    cross,
    lendable: @lendable_seconds,
    repay_within: @repay_within_cycles,
  }
}

data JunctionView {
  name: Text,
  cycle_starts_at: Text,
  cycle_seconds: Int,
  corridor: Phase,
  cross: Phase,
  lendable_seconds: Int,
  repay_within_cycles: Int,
  takes_effect_at: Text?,
}

JunctionView is Json { writes_null = true }

fn view(name: Str, junction: Junction, now: Time) -> JunctionView {
  JunctionView {
    name,
    cycle_starts_at: times.in_bogota(junction.first_cycle),
    cycle_seconds: junction.cycle_length(),
    corridor: junction.corridor,
    cross: junction.cross,
    lendable_seconds: junction.lendable,
    repay_within_cycles: junction.repay_within,
    takes_effect_at: junction.changeover_at(now).map(it => times.in_bogota(it.takes_effect)),
  }
}

fn list(caller: SignedIn<Text>, request: Request, wanted: Wanted) -> Page<JunctionView> {
  stored_plan.read(request, caller, (state, now) => {
    page =
      state.junctions.all().page(wanted.from, wanted.limit, (name, row) => view(name, row, now))
    Page { items: page.items, next: page.next }
  })
}

fn show(caller: SignedIn<Text>, request: Request, name: Name) -> JunctionView {
  stored_plan.read(request, caller, (state, now) => {
    view(name, error.found(state.junctions.get(name)), now)
  })
}

data Outcome is Json { junction: JunctionView, replanned: List<Text> }

fn conflict(refusal: RetimingRefusal) -> error.Error {
  match refusal {
    :still_repaying => error.conflict(
      "the junction is still repaying, so set lendable_seconds to 0 and retime it afterward",
      code: "still_repaying",
    )
    :still_holding(until) => error.conflict(
      "the corridor is holding green, so a retiming can't end that green later until the waiting timing takes effect at {times.in_message(until)}",
      code: "still_holding",
    )
  }
}

fn set(caller: SignedIn<Text>, request: Request, name: Name, form: JunctionForm) -> Response {
  stored_plan.change_junction(request, caller, state => {
    wanted = form.junction()
    junction = if state.junctions.get(name) is some(current) {
      current.changed_to(wanted, state.now, state.is_in_debt(name)) catch e { fail conflict(e) }
    } else {
      wanted
    }

    state.junctions.put(name, junction)
    quotas.check_network(state)
    replanned = schedule.replan(edit state)
    http.json_of(200, Outcome { junction: view(name, junction, state.now), replanned })
  })
}
