test "receipts are kept for the latest changes, and an older duplicate is stale" {
  var state = newly_declared()
  request = [u8(7); 32]
  for revision in 1..=max_receipts + 1 {
    expect state.submit(Change { revision }, request) is :accepted(_)
  }

  expect state.receipts.size() == max_receipts
  expect state.revision_made_by(Change { revision: 2 }, request) == 3
  expect state.revision_made_by(Change { revision: 1 }, request) is none
  expect state.submit(Change { revision: 1 }, request) is :stale
}
