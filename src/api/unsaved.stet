// Tracks the changes that have left the queue, until each is known to be saved or undone.
import error
import tasks
import server/rules
import ../state { database }

// A change is in doubt if its request has ended without learning whether it was saved, because the
// disk failed or a limit stopped it.
data Entry {
  number: Int,  // Changes are numbered as they begin.
  most_new_crossings: Int,
  is_in_doubt: Bool = false,
}

pub type Unsaved { entries: List<Entry> = [], next: Int = 0 }

pub fn Unsaved.new() -> Unsaved { Unsaved {} }

pub locked port Changes = Unsaved {
  begin,
  doubt,
  end,
  doubted,
  crossings_being_added,
  next_number,
  have_ended_before,
}

const change_ended = tasks.Notify.new()
const change_doubted = tasks.Notify.new()

// A change gives up its room when it ends, and also when it falls into doubt. Otherwise a failing
// disk would keep those in the queue from having their turn, and so from being refused.
pub const room_freed = tasks.Notify.new()

fn Unsaved.begin(edit self, most_new_crossings: Int) -> Int {
  @entries.push(Entry { number: @next, most_new_crossings })
  @next += 1
  @next - 1
}

fn Unsaved.doubt(edit self, number: Int) {
  if edit @entries.first_where(entry => entry.number == number) is some(found) {
    found.is_in_doubt = true
  }

  change_doubted.wake_all()
  room_freed.wake_all()
}

fn Unsaved.end(edit self, number: Int) {
  @entries.retain(entry => entry.number != number)
  change_ended.wake_all()
  room_freed.wake_all()
}

fn Unsaved.doubted(self) -> List<Int> {
  @entries.filter_map(entry => if entry.is_in_doubt { entry.number } else { none })
}

// The most crossings that each change which still takes room may add.
fn Unsaved.crossings_being_added(self) -> List<Int> {
  @entries.filter_map(entry => if entry.is_in_doubt { none } else { entry.most_new_crossings })
}

fn Unsaved.next_number(self) -> Int { @next }

fn Unsaved.have_ended_before(self, number: Int) -> Bool {
  @entries.all(entry => entry.number >= number)
}

// A change that's under way. If it's dropped before its `end`, it falls into doubt.
pub unique type Change { number: Int } cleanup Changes.doubt(number)

pub fn Change.begin(most_new_crossings: Int) -> Change {
  Change { number: Changes.begin(most_new_crossings) }
}

pub fn Change.end(take self) {
  Changes.end(@number)
  @cancel_cleanup()
}

// The store only accepts an empty change once each earlier one has been saved or undone for good.
pub fn settle_doubts() {
  while change_doubted.wait_until(forever, () => not Changes.doubted().is_empty()) {
    doubted = Changes.doubted()
    database.change(rules.no_caller(), (_, _) => {}) catch _ {
      if tasks.sleep(1s) is :woke { continue } else { return }
    }

    for number in doubted { Changes.end(number) }
  }
}

// Changes that are still queued, or come later, aren't waited for.
pub fn wait_for_changes() {
  first_later = Changes.next_number()
  if not change_ended.wait_until(forever, () => Changes.have_ended_before(first_later)) {
    fail error.unavailable("a change is still being saved")
  }
}
