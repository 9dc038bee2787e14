import ./samples { conveyor, conveyor_in, conveyor_with, request_number }

// A stopped conveyor at revision 1, as a new server has it.
fn newly_declared() -> State {
  var state = State {}
  state.declare(conveyor())
  state
}

fn conveyor_at(revision: Int, values: [(Str, Int)] = [], running: Bool = false) -> State {
  setup = conveyor_with(values, running)
  State { declaration: Frozen.of(conveyor()), revision, setup, upgraded_at: 0 }
}

fn stop(revision: Int) -> Change { Change { revision, running: false } }

test "receipts are kept for the latest changes, and an older duplicate is stale" {
  var state = newly_declared()
  request = [u8(7); 32]
  for revision in 1..=max_receipts + 1 {
    expect state.submit(Change { revision }, request) is :accepted(_)
  }

  expect state.receipts.size() == max_receipts
  expect state.revision_made_by(Change { revision: 2 }, request) == 3
  expect state.revision_made_by(Change { revision: 1 }, request) is none
  expect state.submit(Change { revision: 1 }, request) is :stale
}

// Makes this many revisions, which set clearance to 300 and 200 in turn.
fn State.change_values(edit self, count: Int) {
  for at in 0..count {
    var change = Change { revision: @revision }
    change.values["clearance"] = if at % 2 == 0 { 300 } else { 200 }
    expect @submit(change, [0; 32]) is :accepted(_)
  }
}

test "a stop's receipt outlasts the others" {
  var state = newly_declared()
  expect state.submit(stop(1), [1; 32]) is :accepted(_)
  state.change_values(max_receipts + 1)
  expect state.revision_made_by(stop(1), [1; 32]) == 2
  expect state.revision_made_by(stop(1), [2; 32]) is none
  expect state.latest_stops.size() == 1
}

test "a start is recorded just when a stopped conveyor begins to run" {
  var state = newly_declared()
  for (running, started_at) in [(false, 0), (true, 3), (true, 3), (false, 3), (true, 6)] {
    expect state.submit(Change { revision: state.revision, running }, [7; 32]) is :accepted(_)
    expect state.started_at == started_at and state.recorded_since() == 0
  }
}

test "a stop is accepted after more changes than there are receipts" {
  var state = newly_declared()
  expect state.submit(Change { revision: 1, running: each(false, true) }, [1; 32]) is :accepted(_)
  if each(false, true) { expect state.submit(stop(2), [2; 32]) is :accepted(_) }

  state.change_values(max_receipts + 1)
  expect state.submit(stop(0), [3; 32]) is :stale
  expect state.submit(stop(2), [4; 32]) is :accepted(_)
  expect state.setup == conveyor_with([("clearance", 300)])
}

// `made` has the revision that each stop so far made, and its index is that request's number.
fn State.check_stops(self, made: [Int]) {
  expect @latest_stops.size() + @untrimmed_stops.size() == min(made.size, 10_000)
  for number, revision in made {
    is_recent = made.size - number <= 10_000
    expect @revision_made_by(stop(revision - 1), request_number(number))
      == if is_recent { some(revision) } else { none }
  }

  var stops_since = made.size
  for revision in 1..=@revision {
    if stops_since > 0 and made[made.size - stops_since] == revision { stops_since -= 1 }
    verdict = changes.judge(@declaration, @revisions(), @setup, stop(revision))
    expect (verdict is :stale) == (stops_since > 10_000)
  }
}

test "a stop is stale just when over 10,000 stops have come since, and other changes don't count" {
  var state = newly_declared(), made = List<Int>()
  for number in 0..each(10_000, 10_001, 10_050) {
    state.change_values(number % 3)
    expect state.submit(stop(state.revision), request_number(number)) is :accepted(_)
    made.push(state.revision)
  }

  state.check_stops(made)
}

test "layout 2's stops are trimmed in the same way, even if that's cut short" {
  made = List.filled_by(each(1, 10_000, 10_001, 15_001), number => 2 * number + 2)
  var state = conveyor_at(2 * made.size + 1)
  for number, revision in made { state.untrimmed_stops.put(request_number(number), revision) }

  is_cut_short = each(false, true)
  var forgotten = state.last_stop_to_forget()
  while state.needs_trimming() {
    state.trim_batch(forgotten)
    if is_cut_short { forgotten = state.last_stop_to_forget() }
  }

  state.check_stops(made)
}

// ## Data in layout 1, which recorded no starts or stops

fn in_layout_1(revision: Int, running: Bool) -> State {
  State { ..conveyor_at(revision, running: running), upgraded_at: none }
}

test "a conveyor that's running at the upgrade may have been started by the last revision" {
  var state = in_layout_1(5, running: true)
  if each(false, true) { state.declare(conveyor_in([("clearance", none)])) }

  state.change_values(each(0, 2))
  expect state.submit(stop(4), [1; 32]) is :stale
  expect state.submit(stop(5), [2; 32]) is :accepted(_)
  expect state.submit(stop(1), [3; 32]) is :accepted(_)
}

test "a stop from before the upgrade is known by its receipt, and is stale once that has gone" {
  var state = in_layout_1(5, running: false)
  state.receipts.put(4, Receipt { request: [1; 32] })
  state.change_values(max_receipts - 1)
  expect state.revision_made_by(stop(4), [1; 32]) == 5
  expect state.submit(stop(4), [2; 32]) is :accepted(_)

  expect state.revision_made_by(stop(4), [1; 32]) is none
  expect state.submit(stop(4), [1; 32]) is :stale
  expect state.submit(stop(5), [3; 32]) is :accepted(_)
}

// ## The store's own rules, on edits that no request could make

fn broken_rule(before: State, after: State) -> Text {
  var tx = saved_state.fake_tx("", Moment.epoch())
  saved_state.run_rules(before, after, edit tx)
  rule = tx.broken_rule else return "none"
  "{rule}"
}

test "the store itself refuses values that break a constraint, or the wrong revision" {
  before = conveyor_at(1)
  expect broken_rule(before, before) == "none"
  expect broken_rule(before, conveyor_at(2, [("clearance", 300)])) == "none"
  expect broken_rule(before, conveyor_at(2, [("clearance", 301)]))
    == "the settings satisfy every constraint"
  expect broken_rule(before, conveyor_at(each(0, 1, 3), [("clearance", 300)]))
    == "each change makes the next revision"
}

test "the store itself refuses a move that's over a limit on changes" {
  var after = conveyor_at(2, [("ramp_down", 900)], running: each(false, true))
  if after.setup.running { after.started_at = 2 }
  expect broken_rule(conveyor_at(1), after) == "none"
  expect broken_rule(conveyor_at(1, running: true), after)
    == "the settings satisfy every constraint"
}

test "the store itself refuses a setup that has lost a value, or gained one" {
  var after = conveyor_at(2)
  if each(true, false) {
    after.setup.values.swap_remove("clearance")
  } else {
    after.setup.values["tilt"] = 0
  }

  expect broken_rule(conveyor_at(1), after) == "the settings satisfy every constraint"
}

fn State.without_constraints(take self) -> State {
  State { ..self, declaration: Frozen.of(Declaration { settings: conveyor().settings }) }
}

test "the store itself holds a new declaration to the next revision and the stored values" {
  before = conveyor_at(1, running: true)
  expect broken_rule(before, conveyor_at(2, running: true).without_constraints()) == "none"
  expect broken_rule(before, conveyor_at(1, running: true).without_constraints())
    == "each change makes the next revision"

  for after in take [conveyor_at(2, running: false), conveyor_at(2, [("ramp_down", 900)], true)] {
    expect broken_rule(before, after.without_constraints()) == "a new declaration alters no value"
  }

  too_fast: List<(Str, Int)> = [("belt_speed", 2000)]
  expect broken_rule(conveyor_at(1, too_fast).without_constraints(), conveyor_at(2, too_fast))
    == "the settings satisfy every constraint"
}

test "the store itself lets a setting be dropped only while the conveyor is stopped" {
  running = each(false, true)
  var after = conveyor_at(2, running: running)
  after.setup.values.swap_remove("clearance")
  var settings = conveyor().settings
  settings.swap_remove("clearance")
  after.declaration = Frozen.of(Declaration { settings })
  expect broken_rule(conveyor_at(1, running: running), after)
    == if running { "a running conveyor keeps its settings" } else { "none" }
}

test "the store itself lets a unit be removed or given, but not swapped" {
  (was, now) = (each<Text?>(none, "", "mm", "MM"), each<Text?>(none, "", "mm", "MM"))
  before = State { ..conveyor_at(1), declaration: Frozen.of(conveyor_in([("clearance", was)])) }
  after = State { ..conveyor_at(2), declaration: Frozen.of(conveyor_in([("clearance", now)])) }
  is_allowed = was is none or now is none or was == now
  expect broken_rule(before, after)
    == if is_allowed { "none" } else { "a new declaration swaps no unit" }
}

// Returns the rule that's broken by giving this revision a receipt, or by removing its receipt.
// There's one already for each of the revisions 1, 2 and 10,000.
fn broken_by_receipt(revision: Int, receipt: Receipt?, next_revision: Int = 10_002) -> Text {
  var before = conveyor_at(10_001)
  for each in [1, 2, 10_000] { before.receipts.put(each, Receipt { request: [1; 32] }) }

  var after = copy before
  after.revision = next_revision
  match receipt {
    some(new) => after.receipts.put(revision, new)
    none => after.receipts.remove(revision)
  }

  broken_rule(before, after)
}

test "the store itself refuses a receipt that's made up, altered or dropped early" {
  receipt = Receipt { request: [2; 32] }
  rule = "a receipt comes with its change, and is kept as it is"
  expect broken_by_receipt(10_001, receipt) == "none"
  expect broken_by_receipt(10_001, receipt, next_revision: 10_001) == rule
  expect broken_by_receipt(each(3, 10_000, 10_002), receipt) == rule
  expect broken_by_receipt(1, none) == "none"
  expect broken_by_receipt(each(2, 10_000), none) == rule
}

const stops_rule = "a stop's receipt comes with its revision, and is kept until that's too old"

test "the store itself refuses a stop's receipt that's made up, altered or dropped early" {
  var stopped = conveyor_at(2), later = conveyor_at(3)
  stopped.latest_stops.put([1; 32], 2)
  later.latest_stops.put([1; 32], 3)
  expect broken_rule(conveyor_at(1), stopped) == "none"
  expect broken_rule(conveyor_at(2), stopped) == stops_rule
  expect broken_rule(stopped, later) == stops_rule
  expect broken_rule(stopped, State { ..conveyor_at(3), forgotten_stop: each(0, 1) }) == stops_rule

  forgetful = State { ..conveyor_at(3), forgotten_stop: 2 }
  expect broken_rule(stopped, forgetful) == "none"
  expect broken_rule(forgetful, conveyor_at(4)) == stops_rule
}

test "the store itself lets an untrimmed stop's receipt be moved, but not altered or lost" {
  var before = conveyor_at(3)
  before.untrimmed_stops.put([1; 32], 2)
  var after = copy before
  after.untrimmed_stops.remove([1; 32])
  expect broken_rule(before, after) == stops_rule

  made = each(2, 3)
  after.latest_stops.put([1; 32], made)
  expect broken_rule(before, after) == if made == 2 { "none" } else { stops_rule }
}

test "the store itself refuses a start that's left out of the record, or made up" {
  rule = "the latest start is recorded"
  running = conveyor_at(2, running: true)
  expect broken_rule(conveyor_at(1), running) == rule
  expect broken_rule(conveyor_at(1), State { ..running, started_at: 2 }) == "none"
  expect broken_rule(conveyor_at(1), State { ..conveyor_at(2), started_at: 2 }) == rule
  expect broken_rule(conveyor_at(1), State { ..conveyor_at(2), upgraded_at: none }) == rule
}
