import runtime
import sha256
import system { FakeDisk, FakeEnv }
import server/store
import ./changes { Change }
import ./constraints { Setup }
import ./declaration { Declaration }
import ./samples { conveyor, conveyor_with }
import ./state { Fingerprint }

with Fs, Disk, FileInfo, FileControl = FakeDisk.new(), Env = FakeEnv.new()

// What the release that kept every stop saved, apart from its other receipts and its starts.
type EarlierState {
  declaration: Frozen<Declaration> = Frozen.of(Declaration {}),
  revision: Int = 0,
  setup: Setup = Setup {},
  stops: store.Table<Fingerprint, Int> = store.Table(),
  upgraded_at: Int? = none,
}

EarlierState is store.Tables

EarlierState is saved_state.Stored {
  fn rules(_before: EarlierState, _after: EarlierState, edit _tx: saved_state.Tx) {}
}

const earlier = saved_state.Database<EarlierState>.new()

fn request_for(made: Int) -> Fingerprint { sha256.sha256("{made}") }

// Saves a conveyor whose every revision after the first was made by a stop.
fn save_earlier(revision: Int) {
  with saved_state.Store = earlier.open_in("data") {
    earlier.change(rules.no_caller(), (state, _) => {
      state.declaration = Frozen.of(conveyor())
      state.revision = revision
      state.setup = conveyor_with([])
      state.upgraded_at = 0
      for made in 2..=revision { state.stops.put(request_for(made), made) }
    })
  }
}

test "an earlier release's data opens with its last 10,000 stops, even if they've filled memory" {
  set_time_limit(120s)
  (revision, is_short) = each((10_002, false), (60_002, true))
  save_earlier(revision)
  runtime.simulate_memory_shortage(is_short)

  for _ in 0..2 {
    with saved_state.Store = without_old_stops(database.open_in("data"), "data") {
      now = database.state()
      expect now.revision == revision and now.setup == conveyor_with([]) and not now.has_old_stops()

      forgotten = revision - 10_000
      stop = Change { revision: 1, running: false }
      expect now.revisions().oldest_for_stop == forgotten
      expect now.revision_made_by(stop, request_for(forgotten)) is none
      for made in forgotten + 1..=revision {
        expect now.revision_made_by(stop, request_for(made)) == made
      }
    }
  }
}
