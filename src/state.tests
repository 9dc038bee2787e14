import ./samples { conveyor, conveyor_with }

fn started() -> State {
  var state = State {}
  state.declare(conveyor())
  state
}

test "receipts are kept for the latest changes, and an older duplicate is stale" {
  var state = started()
  request = [u8(7); 32]
  for revision in 1..=max_receipts + 1 {
    expect state.submit(Change { revision }, request) is :accepted(_)
  }

  expect state.receipts.size() == max_receipts
  expect state.has_applied(Change { revision: 2 }, request)
  expect not state.has_applied(Change { revision: 1 }, request)
  expect state.submit(Change { revision: 1 }, request) is :stale
}

// Returns whether the store's rules allow this edit, which no request could make.
fn is_allowed(clearance: Int, revision: Int) -> Bool {
  before = started()
  after = State { ..started(), revision, setup: conveyor_with([("clearance", clearance)]) }
  var tx = saved_state.fake_tx("", Moment.epoch())
  saved_state.run_rules(before, after, edit tx)
  tx.broken_rule is none
}

test "the store itself refuses values that break a constraint, or the wrong revision" {
  expect is_allowed(300, revision: 2)
  expect not is_allowed(301, revision: 2)
  expect not is_allowed(300, revision: each(0, 1, 3))
}
