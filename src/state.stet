// What's stored, and how a change is applied to it. Its other jobs are in the parts under state/.
//
// The data has had three layouts. Layout 1 recorded no starts or stops, layout 2 kept every stop's
// receipt, and layout 3 is today's. A *late* stop is one that's based on a revision before the
// current one.
import serving
import tasks
import server/rules
import server/saved_state { OpenStore }
import server/store
import ./changes { Change, Revisions, Verdict }
import ./constraints { Setup }
import ./declaration { Declaration, UnitSwap }
import ./meaning {
  is_carried_over, is_computable, is_outcome, is_well_formed, keeps_units, lists_unit_swaps,
  may_move, names_of_broken, satisfies, is_stop, keeps_settings, lists_dropped, drops_while_running,
}

part state/declaring, state/receipts, state/rules, state/stops, state/trimming

// A hash of a request and its sender's address, which a duplicate shares.
pub type Fingerprint = [u8; 32]

data Receipt { request: Fingerprint }

data StopIndexes { made: store.Index<Int> }

StopIndexes is store.Indexes<Fingerprint, Int> {
  fn add_keys(edit self, _request: Fingerprint, made: Int) { @made.add(made) }
}

// The declaration is stored too, so that the store's rules can check every change against it.
pub type State {
  pub readonly declaration: Frozen<Declaration> = Frozen.of(Declaration {}),
  pub readonly revision: Int = 0,
  pub readonly setup: Setup = Setup {},

  // The requests that made the latest changes, by the revision that each was applied to.
  receipts: store.Table<Int, Receipt> = store.Table(),

  // The revision that each of the latest stops made, however many other changes have come since.
  latest_stops: store.Table<Fingerprint, Int, store.InMemory, StopIndexes> = store.Table(),

  // The same for every stop that was saved in layout 2. It has no index, since that would double
  // the memory that it takes to open. It's emptied at startup.
  untrimmed_stops: store.Table<Fingerprint, Int> = store.Table(),

  // The revision that was made by the latest stop whose receipt has gone, or 0 if none has.
  forgotten_stop: Int = 0,

  // The revision that the latest recorded start made, or 0 if there has been none.
  started_at: Int = 0,

  // The last revision that was saved in layout 1, or 0 if none was. It's set along with the next
  // revision, so read it through `recorded_since`.
  upgraded_at: Int? = none,
}

pub State is store.Tables { untrimmed_stops as "stops" }

pub const database = saved_state.Database<State>.new()

spec fn State.is_valid(self) -> Bool {
  satisfies(@declaration, @setup)
    and is_computable(@declaration, @setup)
    and @revision >= 0
    and (every request: Fingerprint {
      @latest_stops.row(request) is none or @untrimmed_stops.row(request) is none
    })
    and every revision: Int { @applied_to(revision) is none or 0 <= revision < @revision }
}

pub proof fn new_state_is_valid() { claim State {}.is_valid() }

fn State.is_ready(self) -> Bool {
  constraints.can_compute(@declaration, @setup) and 0 <= @revision < Int.max_value()
}

// So no change can panic, until the revisions run out.
pub proof fn valid_state_is_ready(state: State) {
  require state.is_valid(), state.revision < Int.max_value()
  claim state.is_ready()
}

pub fn State.submit(edit self, change: Change, request: Fingerprint) -> Verdict {
  // A proof starts from any stored data at all, so this is tested. See `valid_state_is_ready`.
  require @is_ready()
  proved require @receipt_for(change, request) is none  // Or else a stop could be applied twice.

  // These are the store's checks on its own tables, whose insides a proof can't see.
  claim never panics except [
    store.panic_too_many_rows,  // It takes a walk of over 4 billion rows.
    store.panic_key_has_wrong_type,  // Each table and index is only given keys of its own type.
    store.panic_index_is_not_built,  // A table in memory builds its index as the store opens.
    store.panic_row_is_left_out,  // Only a key that's too long is left out, and `made` is an Int.
  ]

  // The verdict is `judge`'s, and only a stop may be late, just when that's safe.
  spec before = old self
  spec is_late = change.revision != before.revision
  spec is_safe_stop = is_stop(change) and before.is_safe_to_stop_from(change.revision)
  claim identical(
    result,
    changes.judge(before.declaration, before.revisions(), before.setup, change),
  )
  claim if is_late and not is_safe_stop { result is :stale }
  claim if is_safe_stop and before.is_valid() { result is :accepted(_) }

  // An accepted change is stored just as it was asked for, with its receipts. Others alter nothing.
  claim if result is :accepted(_) {
    @revision == before.revision + 1
      and identical(@declaration, before.declaration)
      and is_outcome(change, before.setup, @setup)
      and may_move(@declaration, before.setup, @setup)
      and satisfies(@declaration, @setup)
      and @adds_receipt(before, request)
      and identical(@untrimmed_stops, before.untrimmed_stops)
      and if is_stop(change) { @adds_stop(before, request) } else { @has_same_stops(before) }
  } else {
    identical(self, before)
  }

  verdict = changes.judge(@declaration, @revisions(), @setup, change)
  prove if is_safe_stop and @is_valid() { verdict is :accepted(_) } by {
    changes.stopping_is_always_accepted(@declaration, @revisions(), @setup, change)
  }

  if verdict is :accepted(setup) {
    @receipts.put(@revision, Receipt { request })
    @make_revision(setup)
    if change.only_stops() {
      @forget_oldest_stops(keep: max_stops - 1)
      @latest_stops.put(request, @revision)
    }

    forget_before(edit @receipts, @revision - max_receipts)
  }

  verdict
}

fn State.make_revision(edit self, take setup: Setup) {
  @upgraded_at = @recorded_since()
  @revision += 1
  if setup.running and not @setup.running { @started_at = @revision }
  @setup = setup
}
