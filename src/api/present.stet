// Every read and change of the junctions, departures and grants goes through here, so that they
// agree on what has happened. A change is judged as it starts, but is only seen once it's saved,
// and a cycle may begin in between. So a read waits for the changes that were under way when it
// looked at the clock. Any other change is judged after that, and leaves alone what had begun.
//
// To keep that wait short, changes queue here and not in the store, and only count as under way
// once they've left the queue.
import error
import semaphore
import tasks
import server/http { Request, Response, SignedIn }
import server/rules
import server/saved_state { Tx }
import ../junction { Time }
import ../state { database, State }
import ../timetable { max_legs }
import ./access { Action }
import ./clock_check

// The changes that are under way, numbered as they begin, each with the most crossings that it may
// add. One is in doubt if its request has ended without learning whether it was saved, because the
// disk failed or a limit stopped it.
pub type Unsaved { changes: Map<Int, Int> = Map(), in_doubt: Set<Int> = Set(), next: Int = 0 }

pub fn Unsaved.new() -> Unsaved { Unsaved {} }

pub locked port Changes = Unsaved {
  is_idle,
  has_room,
  begin,
  doubt,
  end,
  doubted,
  next_number,
  have_ended_before,
}

// It has one permit, for the change that's first in the queue.
pub locked port Queue = semaphore.Semaphore

const change_ended = tasks.Notify.new()
const change_doubted = tasks.Notify.new()

unique type Change { number: Int } cleanup Changes.doubt(number)

// Changes that are under way together share a write to the disk, which is most of a small one's
// time. But each plans every crossing ahead, and a read may have to wait for them all.
const max_changes_together = 64
const max_crossings_together = 100_000

// One that's in doubt takes no room, or a failing disk would keep the others from being refused.
fn Unsaved.is_idle(self) -> Bool { @changes.all((number, _) => @in_doubt.has(number)) }

fn Unsaved.has_room(self, crossings: Int) -> Bool {
  added = @changes.filter_map((number, adds) => if @in_doubt.has(number) { none } else { adds })
  together = added.size + 1
  together <= max_changes_together
    and together * (crossings + added.sum()) <= max_crossings_together
}

fn Unsaved.begin(edit self, adds: Int) -> Int {
  @changes[@next] = adds
  @next += 1
  @next - 1
}

fn Unsaved.doubt(edit self, number: Int) {
  @in_doubt.add(number)
  change_doubted.wake_all()
  change_ended.wake_all()
}

fn Unsaved.end(edit self, number: Int) {
  _ = @changes.swap_remove(number)
  @in_doubt.swap_remove(number)
  change_ended.wake_all()
}

fn Unsaved.doubted(self) -> List<Int> { @in_doubt.keys() }

fn Unsaved.next_number(self) -> Int { @next }

fn Unsaved.have_ended_before(self, number: Int) -> Bool {
  @changes.all((other, _) => other >= number)
}

fn Change.end(take self) {
  Changes.end(@number)
  @cancel_cleanup()
}

// The store only accepts an empty change once each earlier one has been saved or undone for good.
pub fn settle_doubts() {
  while change_doubted.wait_until(forever, () => not Changes.doubted().is_empty()) {
    doubted = Changes.doubted()
    database.change(rules.no_caller(), (_, _) => {}) catch _ {
      if tasks.sleep(1s) is :woke { continue } else { return }
    }

    for number in doubted { Changes.end(number) }
  }
}

fn crossings_ahead(state: State) -> Int {
  unfinished = state.departures.all_by(it => it.finishes).after(state.now)
  unfinished.map(row => row.value().crossings.size).sum()
}

// Waits in the queue until there's room for a change that adds at most this many crossings.
fn take_turn(adds: Int) -> Change {
  busy = error.unavailable("too many changes are waiting")
  semaphore.with_permit(Queue, () => {
    has_room = change_ended.wait_until(forever, () => {
      Changes.is_idle() or Changes.has_room(crossings_ahead(database.state()) + adds)
    })

    if not has_room { fail busy }
    Change { number: Changes.begin(adds) }
  }) catch tasks.CancelReason(_) {
    fail busy
  }
}

type Edit = saved_state.Edit<State, Response>

inline fn save(request: Request, caller: SignedIn<Text>, books: Size, make: Edit) -> Response {
  under_way = take_turn(adds: books * max_legs)
  response = database.write(request, caller, make) catch e {
    if e.had_no_effect() { under_way.end() }
    fail e
  }

  under_way.end()
  response
}

// Checks the caller's role and the clock, and brings `state.now` up to it.
fn start(edit state: State, tx: Tx, action: Action) {
  access.permit(state, tx.user_id, action)
  clock_check.refuse_if_doubtful(state, tx.now.seconds())
  state.advance_to(tx.now)
}

// There's one of these for each action, since a rule's proof can't see what a closure captures.
pub inline fn change_junction(request: Request, caller: SignedIn<Text>, make: Edit) -> Response {
  save(request, caller, books: 0, (state, tx) => {
    start(edit state, tx, :set_junctions)
    make(edit state, edit tx)
  })
}

// `books` is how many departures `make` adds.
pub inline fn change_timetable(
  request: Request,
  caller: SignedIn<Text>,
  books: Size = 0,
  make: Edit,
) -> Response {
  save(request, caller, books, (state, tx) => {
    start(edit state, tx, :set_timetable)
    make(edit state, edit tx)
  })
}

// `make` also says whether it accepted a report. If it didn't, not even the time is saved. That
// isn't left to `tx.rollback`, which would have a retry judged again, when it might be accepted.
pub inline fn change_arrivals(
  request: Request,
  caller: SignedIn<Text>,
  make: saved_state.Edit<State, (Response, Bool)>,
) -> Response {
  save(request, caller, books: 0, (state, tx) => {
    unchanged = copy state
    start(edit state, tx, :set_arrivals)
    (response, is_accepted) = make(edit state, edit tx)
    if not is_accepted { state = unchanged }
    response
  })
}

// Changes that are still queued, or come later, aren't waited for.
fn wait_for_changes() {
  first_later = Changes.next_number()
  if not change_ended.wait_until(forever, () => Changes.have_ended_before(first_later)) {
    fail error.unavailable("a change is still being saved")
  }
}

// Checks the caller's role, and gives `show` the state and the time. Whatever has begun by that
// time is final.
pub fn read<T: Copy + Owned>(
  request: Request,
  caller: SignedIn<Text>,
  show: pure fn(State, Time) -> T fails error.Error,
) -> T {
  clock = Clock.now()
  wait_for_changes()
  database.read(request, state => {
    access.permit(state, caller.id, :look)
    show(state, state.time_at(clock))
  })
}
