// Every read and change of the junctions, departures and grants goes through here, so that they
// agree on what has happened. A change is judged as it starts, but is only seen once it's saved,
// and a cycle may begin in between. So a read waits for the changes that were under way when it
// looked at the clock. Any other change is judged after that, and leaves alone what had begun.
// A change only counts as under way once it has left the queue, which keeps that wait short.
import error
import server/http { Request, Response, SignedIn }
import server/saved_state { Tx }
import ../junction { Time }
import ../state { database, State }
import ./access { Action }
import ./booking_form { BookingForm }
import ./clock_check
import ./queue
import ./unsaved

inline fn save(
  request: Request,
  caller: SignedIn<Text>,
  new_departures: Size,
  make: saved_state.Edit<State, Response>,
) -> Response {
  under_way = queue.take_turn(new_departures)
  response = database.write(request, caller, make) catch e {
    if e.had_no_effect() { under_way.end() }
    fail e
  }

  under_way.end()
  response
}

// Checks the caller's role and the clock, and brings `state.now` up to it.
fn start(edit state: State, tx: Tx, action: Action) {
  access.permit(state, tx.user_id, action)
  clock_check.refuse_if_doubtful(state, tx.now.seconds())
  state.advance_to(tx.now)
}

// A route's part of a change. It isn't given the Tx, so only `book` can make a departure's id,
// and the queue is told of every departure that's added.
type Edit<R> = pure fn(edit State) -> R fails error.Error

// There's one of these for each action, since a rule's proof can't see what a closure captures.
pub inline fn change_junction(
  request: Request,
  caller: SignedIn<Text>,
  make: Edit<Response>,
) -> Response {
  save(request, caller, new_departures: 0, (state, tx) => {
    start(edit state, tx, :set_junctions)
    make(edit state)
  })
}

// Changes or cancels a departure that's already booked.
pub inline fn change_departure(
  request: Request,
  caller: SignedIn<Text>,
  make: Edit<Response>,
) -> Response {
  save(request, caller, new_departures: 0, (state, tx) => {
    start(edit state, tx, :set_timetable)
    make(edit state)
  })
}

// Adds a departure for each form, as `booking_form.add_all` does, and gives `make` their ids.
pub inline fn book(
  request: Request,
  caller: SignedIn<Text>,
  forms: [BookingForm],
  list: Str? = none,
  make: pure fn(edit State, List<Text>) -> Response fails error.Error,
) -> Response {
  save(request, caller, new_departures: forms.size, (state, tx) => {
    start(edit state, tx, :set_timetable)
    ids = booking_form.add_all(edit state, edit tx, forms, list)
    make(edit state, ids)
  })
}

// The reply to a request's reports, by whether any of them was accepted.
pub type Judged = accepted(Response) | all_stale(Response)

// If the reports are all stale, not even the time is saved. That isn't left to `tx.rollback`, which
// would have a retry judged again, when it might be accepted.
pub inline fn change_arrivals(
  request: Request,
  caller: SignedIn<Text>,
  judge: Edit<Judged>,
) -> Response {
  save(request, caller, new_departures: 0, (state, tx) => {
    unchanged = copy state
    start(edit state, tx, :set_arrivals)
    match judge(edit state) {
      :accepted(response) => response
      :all_stale(response) => {
        state = unchanged
        response
      }
    }
  })
}

// Checks the caller's role, and gives `show` the state and the time. Whatever has begun by that
// time is final.
pub fn read<T: Copy + Owned>(
  request: Request,
  caller: SignedIn<Text>,
  show: pure fn(State, Time) -> T fails error.Error,
) -> T {
  clock = Clock.now()
  unsaved.wait_for_changes()
  database.read(request, state => {
    access.permit(state, caller.id, :look)
    show(state, state.time_at(clock))
  })
}
