// These try the rules on edits that no request could make.
import ../samples { conveyor, conveyor_in }

fn broken_rule(before: State, after: State) -> Text {
  var tx = saved_state.fake_tx("", Moment.epoch())
  saved_state.run_rules(before, after, edit tx)
  rule = tx.broken_rule else return "none"
  "{rule}"
}

test "the store itself refuses values that break a constraint, or the wrong revision" {
  before = conveyor_at(1)
  expect broken_rule(before, before) == "none"
  expect broken_rule(before, conveyor_at(2, [("clearance", 300)])) == "none"
  expect broken_rule(before, conveyor_at(2, [("clearance", 301)]))
    == "the settings satisfy every constraint"
  expect broken_rule(before, conveyor_at(each(0, 1, 3), [("clearance", 300)]))
    == "each change makes the next revision"
}

test "the store itself refuses a move that's over a limit on changes" {
  var after = conveyor_at(2, [("ramp_down", 900)], running: each(false, true))
  if after.setup.running { after.started_at = 2 }
  expect broken_rule(conveyor_at(1), after) == "none"
  expect broken_rule(conveyor_at(1, running: true), after)
    == "the settings satisfy every constraint"
}

test "the store itself refuses a setup that has lost a value, or gained one" {
  var after = conveyor_at(2)
  if each(true, false) {
    after.setup.values.swap_remove("clearance")
  } else {
    after.setup.values["tilt"] = 0
  }

  expect broken_rule(conveyor_at(1), after) == "the settings satisfy every constraint"
}

fn State.without_constraints(take self) -> State {
  State { ..self, declaration: Frozen.of(Declaration { settings: conveyor().settings }) }
}

test "the store itself holds a new declaration to the next revision and the stored values" {
  before = conveyor_at(1, running: true)
  expect broken_rule(before, conveyor_at(2, running: true).without_constraints()) == "none"
  expect broken_rule(before, conveyor_at(1, running: true).without_constraints())
    == "each change makes the next revision"

  for after in take [conveyor_at(2, running: false), conveyor_at(2, [("ramp_down", 900)], true)] {
    expect broken_rule(before, after.without_constraints()) == "a new declaration alters no value"
  }

  too_fast: List<(Str, Int)> = [("belt_speed", 2000)]
  expect broken_rule(conveyor_at(1, too_fast).without_constraints(), conveyor_at(2, too_fast))
    == "the settings satisfy every constraint"
}

test "the store itself lets a setting be dropped only while the conveyor is stopped" {
  running = each(false, true)
  var after = conveyor_at(2, running: running)
  after.setup.values.swap_remove("clearance")
  var settings = conveyor().settings
  settings.swap_remove("clearance")
  after.declaration = Frozen.of(Declaration { settings })
  expect broken_rule(conveyor_at(1, running: running), after)
    == if running { "a running conveyor keeps its settings" } else { "none" }
}

test "the store itself lets a unit be removed or given, but not swapped" {
  (was, now) = (each<Text?>(none, "", "mm", "MM"), each<Text?>(none, "", "mm", "MM"))
  before = State { ..conveyor_at(1), declaration: Frozen.of(conveyor_in([("clearance", was)])) }
  after = State { ..conveyor_at(2), declaration: Frozen.of(conveyor_in([("clearance", now)])) }
  is_allowed = was is none or now is none or was == now
  expect broken_rule(before, after)
    == if is_allowed { "none" } else { "a new declaration swaps no unit" }
}

// Returns the rule that's broken by giving this revision a receipt, or by removing its receipt.
// There's one already for each of the revisions 1, 2 and 10,000.
fn broken_by_receipt(revision: Int, receipt: Receipt?, next_revision: Int = 10_002) -> Text {
  var before = conveyor_at(10_001)
  for each in [1, 2, 10_000] { before.receipts.put(each, Receipt { request: [1; 32] }) }

  var after = copy before
  after.revision = next_revision
  match receipt {
    some(new) => after.receipts.put(revision, new)
    none => after.receipts.remove(revision)
  }

  broken_rule(before, after)
}

test "the store itself refuses a receipt that's made up, altered or dropped early" {
  receipt = Receipt { request: [2; 32] }
  rule = "a receipt comes with its change, and is kept as it is"
  expect broken_by_receipt(10_001, receipt) == "none"
  expect broken_by_receipt(10_001, receipt, next_revision: 10_001) == rule
  expect broken_by_receipt(each(3, 10_000, 10_002), receipt) == rule
  expect broken_by_receipt(1, none) == "none"
  expect broken_by_receipt(each(2, 10_000), none) == rule
}

const stops_rule = "a stop's receipt comes with its revision, and is kept until that's too old"

test "the store itself refuses a stop's receipt that's made up, altered or dropped early" {
  var stopped = conveyor_at(2), later = conveyor_at(3)
  stopped.latest_stops.put([1; 32], 2)
  later.latest_stops.put([1; 32], 3)
  expect broken_rule(conveyor_at(1), stopped) == "none"
  expect broken_rule(conveyor_at(2), stopped) == stops_rule
  expect broken_rule(stopped, later) == stops_rule
  expect broken_rule(stopped, State { ..conveyor_at(3), forgotten_stop: each(0, 1) }) == stops_rule

  forgetful = State { ..conveyor_at(3), forgotten_stop: 2 }
  expect broken_rule(stopped, forgetful) == "none"
  expect broken_rule(forgetful, conveyor_at(4)) == stops_rule
}

test "the store itself lets an untrimmed stop's receipt be moved, but not altered or lost" {
  var before = conveyor_at(3)
  before.untrimmed_stops.put([1; 32], 2)
  var after = copy before
  after.untrimmed_stops.remove([1; 32])
  expect broken_rule(before, after) == stops_rule

  made = each(2, 3)
  after.latest_stops.put([1; 32], made)
  expect broken_rule(before, after) == if made == 2 { "none" } else { stops_rule }
}

test "the store itself refuses a start that's left out of the record, or made up" {
  rule = "the latest start is recorded"
  running = conveyor_at(2, running: true)
  expect broken_rule(conveyor_at(1), running) == rule
  expect broken_rule(conveyor_at(1), State { ..running, started_at: 2 }) == "none"
  expect broken_rule(conveyor_at(1), State { ..conveyor_at(2), started_at: 2 }) == rule
  expect broken_rule(conveyor_at(1), State { ..conveyor_at(2), upgraded_at: none }) == rule
}
