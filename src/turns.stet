// Runs searches for plans one at a time on a helper thread, so that however many are asked for, a
// stop finds the main thread free, and room among the requests that are under way.
import cores
import semaphore { Semaphore }
import tasks

// This is well under main.stet's `max_requests_at_once`.
const max_plans_at_once = 32

// This leaves a search half of main.stet's `request_timeout`.
const max_wait = 5s

pub shared port Room = Semaphore
pub shared port Turn = Semaphore

pub fn new_room() -> Semaphore { Semaphore.new(max_plans_at_once) }
pub fn new_turn() -> Semaphore { Semaphore.new(1) }

// Returns none if there's no room, or if it would take too long.
pub fn take_turn<R: Copy + Owned>(search: pure fn() -> R allowing tasks.Pauses) -> R? {
  semaphore.with_permit(Room, timeout: 0s, () => {
    semaphore.with_permit(Turn, timeout: max_wait, () => cores.compute(search))
  }) catch _ {
    none
  }
}
