import ./samples { conveyor, conveyor_with }

fn started() -> State {
  var state = State {}
  state.declare(conveyor())
  state
}

test "receipts are kept for the latest changes, and an older duplicate is stale" {
  var state = started()
  request = [u8(7); 32]
  for revision in 1..=max_receipts + 1 {
    expect state.submit(Change { revision }, request) is :accepted(_)
  }

  expect state.receipts.size() == max_receipts
  expect state.has_applied(Change { revision: 2 }, request)
  expect not state.has_applied(Change { revision: 1 }, request)
  expect state.submit(Change { revision: 1 }, request) is :stale
}

// ## The store's own rules, on edits that no request could make

fn broken_rule(before: State, after: State) -> Text {
  var tx = saved_state.fake_tx("", Moment.epoch())
  saved_state.run_rules(before, after, edit tx)
  rule = tx.broken_rule else return "none"
  "{rule}"
}

fn conveyor_at(revision: Int, values: [(Str, Int)] = [], running: Bool = false) -> State {
  State { declaration: Frozen.of(conveyor()), revision, setup: conveyor_with(values, running) }
}

test "the store itself refuses values that break a constraint, or the wrong revision" {
  before = conveyor_at(1)
  expect broken_rule(before, before) == "none"
  expect broken_rule(before, conveyor_at(2, [("clearance", 300)])) == "none"
  expect broken_rule(before, conveyor_at(2, [("clearance", 301)]))
    == "the settings satisfy every constraint"
  expect broken_rule(before, conveyor_at(each(0, 1, 3), [("clearance", 300)]))
    == "each change makes the next revision"
}

test "the store itself refuses a move that's over a limit on changes" {
  after = conveyor_at(2, [("ramp_down", 900)], running: each(false, true))
  expect broken_rule(conveyor_at(1), after) == "none"
  expect broken_rule(conveyor_at(1, running: true), after)
    == "the settings satisfy every constraint"
}

fn State.without_constraints(take self) -> State {
  State { ..self, declaration: Frozen.of(Declaration { settings: conveyor().settings }) }
}

test "the store itself holds a new declaration to the next revision and the stored values" {
  before = conveyor_at(1, running: true)
  expect broken_rule(before, conveyor_at(2, running: true).without_constraints()) == "none"
  expect broken_rule(before, conveyor_at(1, running: true).without_constraints())
    == "each change makes the next revision"

  for after in take [conveyor_at(2, running: false), conveyor_at(2, [("ramp_down", 900)], true)] {
    expect broken_rule(before, after.without_constraints()) == "a new declaration alters no value"
  }

  too_fast: List<(Str, Int)> = [("belt_speed", 2000)]
  expect broken_rule(conveyor_at(1, too_fast).without_constraints(), conveyor_at(2, too_fast))
    == "the settings satisfy every constraint"
}
