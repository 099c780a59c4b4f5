// Changes wait for their turn here and not in the store, since a read has to wait for every change
// that the store has been handed.
import error
import semaphore
import tasks
import ../state { database }
import ../timetable { max_legs }
import ./quotas
import ./unsaved { Change, Changes, room_freed }

// It has one permit, for the change that's first in the queue.
pub locked port Front = semaphore.Semaphore

// Changes that are under way together share a write to the disk, which is most of a small one's
// time. But each plans every crossing ahead, and a read may have to wait for them all.
const max_changes_together = 64
const max_crossings_together = 100_000

fn has_room(most_new_crossings: Int) -> Bool {
  others = Changes.crossings_being_added()
  if others.is_empty() { return true }

  together = others.size + 1
  crossings = quotas.booked_ahead(database.state()).crossings + others.sum() + most_new_crossings
  together <= max_changes_together and together * crossings <= max_crossings_together
}

// Waits until there's room for a change that adds at most this many departures.
pub fn take_turn(new_departures: Size) -> Change {
  most_new_crossings = new_departures * max_legs
  busy = error.unavailable("too many changes are waiting")
  semaphore.with_permit(Front, () => {
    if not room_freed.wait_until(forever, () => has_room(most_new_crossings)) { fail busy }
    Change.begin(most_new_crossings)
  }) catch tasks.CancelReason(_) {
    fail busy
  }
}
