import ./samples { conveyor }

fn started() -> State {
  var state = State {}
  state.declare(conveyor())
  state
}

test "receipts are kept for the latest changes, and an older duplicate is stale" {
  var state = started()
  request = [u8(7); 32]
  for revision in 1..=max_receipts + 1 {
    expect state.submit(Change { revision }, request) is :accepted(_)
  }

  expect state.receipts.size() == max_receipts
  expect state.has_applied(Change { revision: 2 }, request)
  expect not state.has_applied(Change { revision: 1 }, request)
  expect state.submit(Change { revision: 1 }, request) is :stale
}
