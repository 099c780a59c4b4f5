// Every read and change of the junctions, departures and grants goes through here, so that they
// agree on what has happened. A change is judged as it starts, but is only seen once it's saved,
// and a cycle may begin in between. So a read waits for the changes that were under way when it
// looked at the clock. Any other change is judged after that, and leaves alone what had begun.
// A change only counts as under way once it has left the queue, which keeps that wait short.
import error
import server/http { Request, Response, SignedIn }
import server/saved_state { Tx }
import ../junction { Time }
import ../state { database, State }
import ./access { Action }
import ./clock_check
import ./queue
import ./unsaved

type Edit = saved_state.Edit<State, Response>

inline fn save(request: Request, caller: SignedIn<Text>, books: Size, make: Edit) -> Response {
  under_way = queue.take_turn(new_departures: books)
  response = database.write(request, caller, make) catch e {
    if e.had_no_effect() { under_way.end() }
    fail e
  }

  under_way.end()
  response
}

// Checks the caller's role and the clock, and brings `state.now` up to it.
fn start(edit state: State, tx: Tx, action: Action) {
  access.permit(state, tx.user_id, action)
  clock_check.refuse_if_doubtful(state, tx.now.seconds())
  state.advance_to(tx.now)
}

// There's one of these for each action, since a rule's proof can't see what a closure captures.
pub inline fn change_junction(request: Request, caller: SignedIn<Text>, make: Edit) -> Response {
  save(request, caller, books: 0, (state, tx) => {
    start(edit state, tx, :set_junctions)
    make(edit state, edit tx)
  })
}

// `books` is how many departures `make` adds.
pub inline fn change_timetable(
  request: Request,
  caller: SignedIn<Text>,
  books: Size = 0,
  make: Edit,
) -> Response {
  save(request, caller, books, (state, tx) => {
    start(edit state, tx, :set_timetable)
    make(edit state, edit tx)
  })
}

// `make` also says whether it accepted a report. If it didn't, not even the time is saved. That
// isn't left to `tx.rollback`, which would have a retry judged again, when it might be accepted.
pub inline fn change_arrivals(
  request: Request,
  caller: SignedIn<Text>,
  make: saved_state.Edit<State, (Response, Bool)>,
) -> Response {
  save(request, caller, books: 0, (state, tx) => {
    unchanged = copy state
    start(edit state, tx, :set_arrivals)
    (response, is_accepted) = make(edit state, edit tx)
    if not is_accepted { state = unchanged }
    response
  })
}

// Checks the caller's role, and gives `show` the state and the time. Whatever has begun by that
// time is final.
pub fn read<T: Copy + Owned>(
  request: Request,
  caller: SignedIn<Text>,
  show: pure fn(State, Time) -> T fails error.Error,
) -> T {
  clock = Clock.now()
  unsaved.wait_for_changes()
  database.read(request, state => {
    access.permit(state, caller.id, :look)
    show(state, state.time_at(clock))
  })
}
