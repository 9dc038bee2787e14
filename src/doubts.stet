// A change that may or may not have been saved leaves the settings in doubt. The store goes on
// showing the earlier ones, though a restart might find that change. It finishes no other change
// until it has kept or dropped that one for good, so any later one that succeeds ends the doubt.
import tasks
import server/rules
import ./requests { Problem }
import ./state { database, Fingerprint, State }

const retry_pause = 500ms
const raised = tasks.Notify.new()

pub shared port Doubts = Unsettled { count, raise, settle, any, has }

// Each request's doubt has a number, and `count` is the latest.
pub type Unsettled { count: Int = 0, requests: Map<Fingerprint, Int> = Map() }

pub fn Unsettled.new() -> Unsettled { Unsettled {} }

pub fn Unsettled.count(self) -> Int { @count }
pub fn Unsettled.any(self) -> Bool { not @requests.is_empty() }
pub fn Unsettled.has(self, request: Fingerprint) -> Bool { @requests.has(request) }

pub fn Unsettled.raise(edit self, request: Fingerprint) {
  @count += 1
  @requests[request] = @count
  raised.wake_all()
}

// A change that succeeded says nothing of the doubts that arose after it began.
pub fn Unsettled.settle(edit self, through: Int) {
  @requests.retain((_, number) => number > through)
}

// Returns settings that a restart would find too, unless it finds a later change's.
pub fn settled_state() -> Frozen<State> fails Problem {
  if Doubts.any() {
    fail Problem {
      status: :unavailable,
      reason: "a change may have been saved, so ask again later",
    }
  }

  database.state()
}

// A change that's under way. Unless it's told how that ended, it raises a doubt, so one whose task
// is stopped does too.
pub unique type Attempt { request: Fingerprint, earlier_doubts: Int } cleanup Doubts.raise(request)

pub fn Attempt.new(request: Fingerprint) -> Attempt {
  Attempt { request, earlier_doubts: Doubts.count() }
}

pub fn Attempt.succeeded(take self) {
  Doubts.settle(@earlier_doubts)
  @cancel_cleanup()
}

pub fn Attempt.had_no_effect(take self) { @cancel_cleanup() }

// Runs until it's canceled. The store only tries a failed disk again when it's given a change, so
// this gives it empty ones.
pub fn keep_settling() {
  while raised.wait_until(() => Doubts.any()) and tasks.may_wait() {
    earlier_doubts = Doubts.count()
    database.change(rules.no_caller(), (_, _) => {}) catch _ {
      _ = tasks.sleep(retry_pause)
      continue
    }

    Doubts.settle(earlier_doubts)
  }
}
