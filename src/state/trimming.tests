import runtime
import system { FakeDisk, FakeEnv }
import ../samples { conveyor, conveyor_with, request_number }

with Fs, Disk, FileInfo, FileControl = FakeDisk.new(), Env = FakeEnv.new()

test "layout 2's stops are trimmed to the last 10,000, even if that's cut short" {
  made = List.filled_by(each(1, 10_000, 10_001, 15_001), number => 2 * number + 2)
  var state = conveyor_at(2 * made.size + 1)
  for number, revision in made { state.untrimmed_stops.put(request_number(number), revision) }

  is_cut_short = each(false, true)
  var forgotten = state.last_stop_to_forget()
  while state.needs_trimming() {
    state.trim_batch(forgotten)
    if is_cut_short { forgotten = state.last_stop_to_forget() }
  }

  state.check_stops(made)
}

// Layout 2, apart from its other receipts and its starts.
type Layout2 {
  declaration: Frozen<Declaration> = Frozen.of(Declaration {}),
  revision: Int = 0,
  setup: Setup = Setup {},
  stops: store.Table<Fingerprint, Int> = store.Table(),
  upgraded_at: Int? = none,
}

Layout2 is store.Tables

Layout2 is saved_state.Stored {
  fn rules(_before: Layout2, _after: Layout2, edit _tx: saved_state.Tx) {}
}

const layout_2 = saved_state.Database<Layout2>.new()

// Saves a conveyor whose every revision after the first was made by a stop.
fn save_in_layout_2(revision: Int) {
  with saved_state.Store = layout_2.open_in("data") {
    layout_2.change(rules.no_caller(), (state, _) => {
      state.declaration = Frozen.of(conveyor())
      state.revision = revision
      state.setup = conveyor_with([])
      state.upgraded_at = 0
      for made in 2..=revision { state.stops.put(request_number(made), made) }
    })
  }
}

test "data in layout 2 opens with its last 10,000 stops, even if they've filled memory" {
  set_time_limit(120s)
  (revision, is_short) = each((10_002, false), (60_002, true))
  save_in_layout_2(revision)
  runtime.simulate_memory_shortage(is_short)

  for _ in 0..2 {
    with saved_state.Store = trimmed(database.open_in("data"), "data") {
      now = database.state()
      expect now.revision == revision
        and now.setup == conveyor_with([])
        and not now.needs_trimming()

      forgotten = revision - 10_000
      expect now.revisions().oldest_for_stop == forgotten
      expect now.revision_made_by(stop(1), request_number(forgotten)) is none
      for made in forgotten + 1..=revision {
        expect now.revision_made_by(stop(1), request_number(made)) == made
      }
    }
  }
}
