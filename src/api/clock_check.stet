// The service can't know the true date. So after a long gap, it changes nothing in the plan until
// the admin has confirmed what the machine's clock says.
import error
import json { Json }
import time { Timestamp }
import server/http { Request, Response, Staff }
import server/verbs { Verbs }
import ../guarantees { is_planned, time_leaves_the_plan }
import ../junction { Time }
import ../state { database, longest_gap, State }
import ./times

pub fn add_routes(edit router: http.Router<Text>) { router.write("POST /clock", confirm) }

pub fn refuse_if_doubtful(state: State, clock: Time) {
  is_first_change = state.now == 0
  if is_first_change or clock - state.now <= longest_gap.seconds() { return }

  (shown, last) = (times.in_message(clock), times.in_message(state.now))
  fail error.conflict(
    "the clock says {shown}, over 10 days after the last change at {last}. If that's right, have the admin confirm it by POST /clock with \{\"now\": TIME}",
    code: "check_clock",
  )
}

const tolerance = 300s

data Confirmation is Json { now: Timestamp }

// Nothing is planned again, so no timeline is altered.
fn record(edit state: State, clock: Moment) {
  claim if is_planned(old state) { is_planned(state) }

  state.advance_to(clock)
  prove if is_planned(old state) { is_planned(state) } by { time_leaves_the_plan(old state, state) }
}

fn confirm(admin: Staff<Text>, request: Request, form: Confirmation) -> Response {
  database.write(request, admin, (state, tx) => {
    clock = tx.now.seconds()
    if (form.now.moment().seconds() - clock).abs() > tolerance.seconds() {
      fail error.conflict("the clock says {times.in_message(clock)}", code: "clock_differs")
    }

    record(edit state, tx.now)
    http.empty(204)
  })
}
