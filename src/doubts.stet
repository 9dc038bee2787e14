// A change that may or may not have been saved leaves the settings in doubt. The store goes on
// showing the earlier ones, though a restart might find that change. It finishes no other change
// until it has kept or dropped that one for good, so any later one that succeeds ends the doubt.
import error
import tasks
import server/rules
import server/saved_state
import ./requests { Problem }
import ./state { database, Fingerprint, State }

const retry_pause = 500ms
const raised = tasks.Notify.new()

pub shared port Doubts = Unsettled { count, raise, settle, any, has }

// Each request's doubt has a number, and `count` is the latest.
pub type Unsettled { count: Int = 0, requests: Map<Fingerprint, Int> = Map() }

pub fn Unsettled.new() -> Unsettled { Unsettled {} }

pub fn Unsettled.count(self) -> Int { @count }
pub fn Unsettled.any(self) -> Bool { not @requests.is_empty() }
pub fn Unsettled.has(self, request: Fingerprint) -> Bool { @requests.has(request) }

pub fn Unsettled.raise(edit self, request: Fingerprint) {
  @count += 1
  @requests[request] = @count
  raised.wake_all()
}

// A change that succeeded says nothing of the doubts that arose after it began.
pub fn Unsettled.settle(edit self, through: Int) {
  @requests.retain((_, number) => number > through)
}

// Returns settings that a restart would find too, unless it finds a later change's.
pub fn settled_state() -> Frozen<State> fails Problem {
  if Doubts.any() {
    fail Problem {
      status: :unavailable,
      reason: "a change may have been saved, so ask again later",
    }
  }

  database.state()
}

pub type Fate = not_saved | in_doubt
pub data Unconfirmed { fate: Fate, cause: error.Error }

// Makes a request's change, and keeps track of the doubts that it raises or ends.
pub fn save<T: Copy + Owned>(request: Fingerprint, change: saved_state.Edit<State, T>) -> T
    fails Unconfirmed {
  attempt = Attempt(request)
  saved = database.change(rules.no_caller(), change) catch cause {
    if not cause.had_no_effect() { fail Unconfirmed { fate: :in_doubt, cause } }
    attempt.had_no_effect()

    // An earlier copy of this request may be the change that's in doubt.
    fail Unconfirmed { fate: if Doubts.has(request) { :in_doubt } else { :not_saved }, cause }
  }

  attempt.succeeded()
  saved
}

// A change that's under way. Unless it's told how that ended, it raises a doubt, so one whose task
// is stopped does too.
unique type Attempt { request: Fingerprint, earlier_doubts: Int } cleanup Doubts.raise(request)

fn Attempt.new(request: Fingerprint) -> Attempt {
  Attempt { request, earlier_doubts: Doubts.count() }
}

fn Attempt.succeeded(take self) {
  Doubts.settle(@earlier_doubts)
  @cancel_cleanup()
}

fn Attempt.had_no_effect(take self) { @cancel_cleanup() }

// Runs until it's canceled. The store only tries a failed disk again when it's given a change, so
// this gives it empty ones.
pub fn keep_settling() {
  while raised.wait_until(() => Doubts.any()) and tasks.may_wait() {
    earlier_doubts = Doubts.count()
    database.change(rules.no_caller(), (_, _) => {}) catch _ {
      _ = tasks.sleep(retry_pause)
      continue
    }

    Doubts.settle(earlier_doubts)
  }
}
