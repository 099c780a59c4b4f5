// Every read and change of the junctions, departures and grants goes through here, so that they
// agree on what has happened. A change is judged as it starts, but is only seen once it's saved,
// and a cycle may begin in between. So a read waits for the changes that were under way when it
// looked at the clock. Any other change is judged after that, and leaves alone what had begun.
import error
import tasks
import server/http { Request, Response, SignedIn }
import server/rules
import server/saved_state { Tx }
import ../junction { Time }
import ../state { database, State }
import ./access { Action }
import ./clock_check

// The changes that are under way, numbered as they arrive. One is in doubt if its request has ended
// without learning whether it was saved, because the disk failed or a limit stopped it.
pub type Unsaved { numbers: Set<Int> = Set(), in_doubt: Set<Int> = Set(), next: Int = 0 }

pub fn Unsaved.new() -> Unsaved { Unsaved {} }

pub locked port Changes = Unsaved { begin, doubt, end, doubted, next_number, have_ended_before }

const change_ended = tasks.Notify.new()
const change_doubted = tasks.Notify.new()

unique type Change { number: Int } cleanup Changes.doubt(number)

fn Unsaved.begin(edit self) -> Int {
  @numbers.add(@next)
  @next += 1
  @next - 1
}

fn Unsaved.doubt(edit self, number: Int) {
  @in_doubt.add(number)
  change_doubted.wake_all()
}

fn Unsaved.end(edit self, number: Int) {
  @numbers.swap_remove(number)
  @in_doubt.swap_remove(number)
  change_ended.wake_all()
}

fn Unsaved.doubted(self) -> List<Int> { @in_doubt.keys() }

fn Unsaved.next_number(self) -> Int { @next }

fn Unsaved.have_ended_before(self, number: Int) -> Bool { @numbers.all(other => other >= number) }

fn Change.end(take self) {
  Changes.end(@number)
  @cancel_cleanup()
}

// The store only accepts an empty change once each earlier one has been saved or undone for good.
pub fn settle_doubts() {
  while change_doubted.wait_until(forever, () => not Changes.doubted().is_empty()) {
    doubted = Changes.doubted()
    database.change(rules.no_caller(), (_, _) => {}) catch _ {
      if tasks.sleep(1s) is :woke { continue } else { return }
    }

    for number in doubted { Changes.end(number) }
  }
}

type Edit = saved_state.Edit<State, Response>

inline fn save(request: Request, caller: SignedIn<Text>, make: Edit) -> Response {
  under_way = Change { number: Changes.begin() }
  response = database.write(request, caller, make) catch e {
    if e.had_no_effect() { under_way.end() }
    fail e
  }

  under_way.end()
  response
}

// Checks the caller's role and the clock, and brings `state.now` up to it.
fn start(edit state: State, tx: Tx, action: Action) {
  access.permit(state, tx.user_id, action)
  clock_check.refuse_if_doubtful(state, tx.now.seconds())
  state.advance_to(tx.now)
}

// There's one of these for each action, since a rule's proof can't see what a closure captures.
pub inline fn change_junction(request: Request, caller: SignedIn<Text>, make: Edit) -> Response {
  save(request, caller, (state, tx) => {
    start(edit state, tx, :set_junctions)
    make(edit state, edit tx)
  })
}

pub inline fn change_timetable(request: Request, caller: SignedIn<Text>, make: Edit) -> Response {
  save(request, caller, (state, tx) => {
    start(edit state, tx, :set_timetable)
    make(edit state, edit tx)
  })
}

// `make` also says whether it accepted a report. If it didn't, not even the time is saved. That
// isn't left to `tx.rollback`, which would have a retry judged again, when it might be accepted.
pub inline fn change_arrivals(
  request: Request,
  caller: SignedIn<Text>,
  make: saved_state.Edit<State, (Response, Bool)>,
) -> Response {
  save(request, caller, (state, tx) => {
    unchanged = copy state
    start(edit state, tx, :set_arrivals)
    (response, is_accepted) = make(edit state, edit tx)
    if not is_accepted { state = unchanged }
    response
  })
}

// Later changes aren't waited for, so a stream of them can't hold up a read for good.
fn wait_for_changes() {
  first_later = Changes.next_number()
  if not change_ended.wait_until(forever, () => Changes.have_ended_before(first_later)) {
    fail error.unavailable("a change is still being saved")
  }
}

// Checks the caller's role, and gives `show` the state and the time. Whatever has begun by that
// time is final.
pub fn read<T: Copy + Owned>(
  request: Request,
  caller: SignedIn<Text>,
  show: pure fn(State, Time) -> T fails error.Error,
) -> T {
  clock = Clock.now()
  wait_for_changes()
  database.read(request, state => {
    access.permit(state, caller.id, :look)
    show(state, state.time_at(clock))
  })
}
