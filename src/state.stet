// What's stored, and the rules that every change to it has to follow.
//
// The data has had three layouts. Layout 1 recorded no starts or stops, layout 2 kept every stop's
// receipt, and layout 3 is today's. A *late* stop is one that's based on a revision before the
// current one.
import serving
import tasks
import server/rules
import server/saved_state { OpenStore }
import server/store
import ./changes { Change, Revisions, Verdict }
import ./constraints { Setup }
import ./declaration { Declaration, UnitSwap }
import ./meaning {
  is_carried_over, is_computable, is_outcome, is_well_formed, keeps_units, lists_unit_swaps,
  may_move, names_of_broken, satisfies, is_stop, keeps_settings, lists_dropped, drops_while_running,
}

part state/rules, state/trimming

const max_receipts = 10_000
const max_stops = 10_000

// A hash of a request and its sender's address, which a duplicate shares.
pub type Fingerprint = [u8; 32]

data Receipt { request: Fingerprint }

data StopIndexes { made: store.Index<Int> }

StopIndexes is store.Indexes<Fingerprint, Int> {
  fn add_keys(edit self, _request: Fingerprint, made: Int) { @made.add(made) }
}

// The declaration is stored too, so that the store's rules can check every change against it.
pub type State {
  pub readonly declaration: Frozen<Declaration> = Frozen.of(Declaration {}),
  pub readonly revision: Int = 0,
  pub readonly setup: Setup = Setup {},

  // The requests that made the latest changes, by the revision that each was applied to.
  receipts: store.Table<Int, Receipt> = store.Table(),

  // The revision that each of the latest stops made, however many other changes have come since.
  latest_stops: store.Table<Fingerprint, Int, store.InMemory, StopIndexes> = store.Table(),

  // The same for every stop that was saved in layout 2. It has no index, since that would double
  // the memory that it takes to open. It's emptied at startup.
  untrimmed_stops: store.Table<Fingerprint, Int> = store.Table(),

  // The revision that was made by the latest stop whose receipt has gone, or 0 if none has.
  forgotten_stop: Int = 0,

  // The revision that the latest recorded start made, or 0 if there has been none.
  started_at: Int = 0,

  // The last revision that was saved in layout 1, or 0 if none was. It's set along with the next
  // revision, so read it through `recorded_since`.
  upgraded_at: Int? = none,
}

pub State is store.Tables { untrimmed_stops as "stops" }

pub const database = saved_state.Database<State>.new()

spec fn State.is_valid(self) -> Bool {
  satisfies(@declaration, @setup)
    and is_computable(@declaration, @setup)
    and @revision >= 0
    and (every request: Fingerprint {
      @latest_stops.row(request) is none or @untrimmed_stops.row(request) is none
    })
    and every revision: Int { @applied_to(revision) is none or 0 <= revision < @revision }
}

// The request that was applied to this revision, if that's still known.
pub spec fn State.applied_to(self, revision: Int) -> Fingerprint? {
  @receipts.row(revision)?.request
}

// The revision that this request made, according to its receipt.
pub spec fn State.receipt_for(self, change: Change, request: Fingerprint) -> Int? {
  if @applied_to(change.revision) == request { change.revision + 1 } else { @stop_receipt(request) }
}

spec fn State.stop_receipt(self, request: Fingerprint) -> Int? {
  @latest_stops.row(request) else @untrimmed_stops.row(request)
}

// Whether this stop's receipt is as it was, or has gone and its duplicate would now be stale.
spec fn State.keeps_stop_unless_stale(self, before: State, request: Fingerprint) -> Bool {
  match (before.latest_stops.row(request), @latest_stops.row(request)) {
    (some(made), none) => made <= @forgotten_stop
    (was, now) => was == now
  }
}

pub proof fn new_state_is_valid() { claim State {}.is_valid() }

fn State.is_ready(self) -> Bool {
  constraints.can_compute(@declaration, @setup) and 0 <= @revision < Int.max_value()
}

// So no change can panic, until the revisions run out.
pub proof fn valid_state_is_ready(state: State) {
  require state.is_valid(), state.revision < Int.max_value()
  claim state.is_ready()
}

fn State.recorded_since(self) -> Int { @upgraded_at else @revision }

pub fn State.revisions(self) -> Revisions {
  oldest = if @setup.running {
    // An older stop would undo a start that its sender never saw, or might, if it wasn't recorded.
    max(@started_at, @recorded_since())
  } else {
    // An older one might be the duplicate of a stop that has no receipt of either kind.
    min(@revision - max_receipts, @recorded_since())
  }

  // One from before the forgotten stop might be that stop's duplicate, or an earlier one's.
  Revisions { current: @revision, oldest_for_stop: max(max(oldest, @forgotten_stop), 1) }
}

// The revision that this very request made, if it has been accepted before.
pub fn State.revision_made_by(self, change: Change, request: Fingerprint) -> Int? {
  claim result == @receipt_for(change, request)

  if @receipts.get(change.revision)?.request == request { return change.revision + 1 }
  @made_by_stop(request)
}

fn State.made_by_stop(self, request: Fingerprint) -> Int? {
  @latest_stops.get(request) else @untrimmed_stops.get(request)
}

pub fn State.submit(edit self, change: Change, request: Fingerprint) -> Verdict {
  // A proof starts from any stored data at all, so this is tested. See `valid_state_is_ready`.
  require @is_ready()
  proved require @receipt_for(change, request) is none  // Or else a stop could be applied twice.
  claim never panics except [
    store.panic_too_many_rows,
    store.panic_key_has_wrong_type,
    store.panic_index_is_not_built,
    store.panic_row_is_left_out,
    store.panic_missing_row,
  ]
  claim identical(
    result,
    changes.judge(old @declaration, (old self).revisions(), old @setup, change),
  )
  claim if change.revision != old @revision and not is_stop(change) { result is :stale }
  claim if result is :accepted(_) {
    @revision == old @revision + 1
      and is_outcome(change, old @setup, @setup)
      and may_move(@declaration, old @setup, @setup)
      and satisfies(@declaration, @setup)
  } else {
    identical(self, old self)
  }

  claim identical(@declaration, old @declaration)

  // An accepted change gets its own receipt and no other, and the last 10,000 are kept.
  claim if result is :accepted(_) {
    @applied_to(old @revision) == request and every earlier: Int {
      if earlier <= old @revision - 10_000 {
        @applied_to(earlier) is none
      } else if earlier != old @revision {
        @applied_to(earlier) == (old self).applied_to(earlier)
      }
    }
  }

  // So does an accepted stop, among the receipts of the last 10,000 stops.
  claim identical(@untrimmed_stops, old @untrimmed_stops)
  claim if result is :accepted(_) and is_stop(change) {
    @latest_stops.size() == min((old @latest_stops).size() + 1, 10_000)
      and @latest_stops.row(request) == @revision
      and @forgotten_stop >= old @forgotten_stop
      and every other: Fingerprint {
        other == request or @keeps_stop_unless_stale(old self, other)
      }
  } else {
    identical(@latest_stops, old @latest_stops) and @forgotten_stop == old @forgotten_stop
  }

  // A stop's revision gets too old only when a receipt has to go, and no sooner than that's needed.
  claim if (old @latest_stops).size() < 10_000 { @forgotten_stop == old @forgotten_stop }
  claim every other: Fingerprint {
    if other != request and @latest_stops.row(other) is some(made) {
      @forgotten_stop <= max(old @forgotten_stop, made)
    }
  }

  claim if is_stop(change) { @setup.values == (old @setup).values }

  // A late stop gets in just when it can't undo a start, or have had a receipt that's now gone.
  spec undoes_start = (old @setup).running and change.revision < old @started_at
  spec lacks_records = change.revision < old @forgotten_stop
    or (change.revision < (old self).recorded_since()
      and ((old @setup).running or old @revision - change.revision > 10_000))
  spec is_safe = 1 <= change.revision <= old @revision and not undoes_start and not lacks_records
  claim if is_stop(change) and is_safe and (old self).is_valid() { result is :accepted(_) }
  claim if result is :accepted(_) and change.revision != old @revision { is_safe }

  verdict = changes.judge(@declaration, @revisions(), @setup, change)
  if verdict is :accepted(setup) {
    @receipts.put(@revision, Receipt { request })
    @make_revision(setup)
    if change.only_stops() {
      @forget_oldest_stops(keep: max_stops - 1)
      @latest_stops.put(request, @revision)
    }

    forget_before(edit @receipts, @revision - max_receipts)
  }

  verdict
}

fn State.make_revision(edit self, take setup: Setup) {
  @upgraded_at = @recorded_since()
  @revision += 1
  if setup.running and not @setup.running { @started_at = @revision }
  @setup = setup
}

fn State.forget_oldest_stops(edit self, keep: Size) {
  claim identical(self, State {
    ..old self,
    latest_stops: @latest_stops,
    forgotten_stop: @forgotten_stop,
  })

  claim @latest_stops.size() == min((old @latest_stops).size(), keep)
  claim @forgotten_stop >= old @forgotten_stop
  claim every request: Fingerprint { @keeps_stop_unless_stale(old self, request) }
  claim if (old @latest_stops).size() <= keep { @forgotten_stop == old @forgotten_stop }
  claim every request: Fingerprint {
    if @latest_stops.row(request) is some(made) {
      @forgotten_stop <= max(old @forgotten_stop, made)
    }
  }

  while @latest_stops.size() > keep {
    (request, made) = @oldest_stop()
    @latest_stops.remove(request)
    @forgotten_stop = max(@forgotten_stop, made)
  }
}

fn State.oldest_stop(self) -> (Fingerprint, Int) {
  proved require @latest_stops.size() > 0
  claim @latest_stops.row(result.0) == result.1
  claim every other: Fingerprint {
    if @latest_stops.row(other) is some(made) { result.1 <= made }
  }

  @latest_stops.all_by(it => it.made).limit(1).to_list()[0]
}

fn forget_before(edit receipts: store.Table<Int, Receipt>, first: Int) {
  claim every revision: Int {
    receipts.row(revision) == if revision < first { none } else { (old receipts).row(revision) }
  }

  expired = receipts.keys_in(:before(first))
  for at, revision in expired {
    invariant every each: Int {
      receipts.row(each) == if expired[..at].has(each) { none } else { (old receipts).row(each) }
    }

    receipts.remove(revision)
  }
}

// The settings that have a value now, and that this declaration leaves out.
pub fn State.dropped_by(self, declaration: Declaration) -> List<Text> {
  claim lists_dropped(result, @setup, declaration)

  @setup.values.keys().filter(name => not declaration.settings.has(name))
}

// If several of these apply, it's the first that's reported.
pub type Misfit =
  | swaps_units(List<UnitSwap>)
  | drops_while_running(settings: List<Text>)
  | breaks(constraints: List<Text>)

// Takes up the operator's declaration at startup. Stored values are kept, and are never adjusted to
// fit. A new setting gets its initial value, and one that's no longer declared is dropped, unless
// the conveyor is running.
pub fn State.declare(edit self, declaration: Declaration) fails Misfit {
  spec is_new = declaration != (old @declaration).value
  claim if succeeds { @declaration.value == declaration }
  claim if succeeds and is_new {
    @revision == old @revision + 1
      and identical(@declaration.value, declaration)
      and is_well_formed(declaration)
      and keeps_units(old @declaration, declaration)
      and not drops_while_running(old @setup, declaration)
      and is_carried_over(declaration, old @setup, @setup)
      and satisfies(@declaration, @setup)
      and identical(@receipts, old @receipts)
      and @started_at == old @started_at
      and @recorded_since() == (old self).recorded_since()
  } else {
    identical(self, old self)
  }

  // It fails only for a reason, which it names.
  claim if fails Misfit.swaps_units(swaps) {
    not keeps_units(old @declaration, declaration)
      and lists_unit_swaps(swaps, old @declaration, declaration)
  }

  claim if fails Misfit.drops_while_running(names) {
    keeps_units(old @declaration, declaration)
      and drops_while_running(old @setup, declaration)
      and lists_dropped(names, old @setup, declaration)
  }

  claim if fails Misfit.breaks(_) { not drops_while_running(old @setup, declaration) }
  claim if fails Misfit.breaks(broken) {
    is_new and keeps_units(old @declaration, declaration) and any kept: Setup {
      is_carried_over(declaration, old @setup, kept)
        and not satisfies(declaration, kept)
        and broken == names_of_broken(declaration, kept, kept)
    }
  }

  if declaration == @declaration.value { return }
  declaration.validate() catch _ { panic("a declaration is validated when it's read") }

  swaps = declaration.unit_swaps(@declaration)
  if not swaps.is_empty() { fail Misfit.swaps_units(swaps) }

  dropped = @dropped_by(declaration)
  if @setup.running and not dropped.is_empty() { fail Misfit.drops_while_running(dropped) }

  var setup = Setup { running: @setup.running }
  for name, setting in declaration.settings {
    setup.values[name] = @setup.values.get(name) else setting.initial
  }

  // It's this setup that a refusal's names are about.
  prove is_carried_over(declaration, @setup, setup)

  broken = constraints.broken_at_rest(declaration, setup)
  if not broken.is_empty() { fail Misfit.breaks(broken) }

  @declaration = Frozen.of(declaration)
  @make_revision(setup)
}
