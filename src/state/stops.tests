import ../samples { conveyor_in, conveyor_with, request_number }

// Makes this many revisions, which set clearance to 300 and 200 in turn.
fn State.change_values(edit self, count: Int) {
  for at in 0..count {
    var change = Change { revision: @revision }
    change.values["clearance"] = if at % 2 == 0 { 300 } else { 200 }
    expect @submit(change, [0; 32]) is :accepted(_)
  }
}

test "a stop's receipt outlasts the others" {
  var state = newly_declared()
  expect state.submit(stop(1), [1; 32]) is :accepted(_)
  state.change_values(max_receipts + 1)
  expect state.revision_made_by(stop(1), [1; 32]) == 2
  expect state.revision_made_by(stop(1), [2; 32]) is none
  expect state.latest_stops.size() == 1
}

test "a stop is accepted after more changes than there are receipts" {
  var state = newly_declared()
  expect state.submit(Change { revision: 1, running: each(false, true) }, [1; 32]) is :accepted(_)
  if each(false, true) { expect state.submit(stop(2), [2; 32]) is :accepted(_) }

  state.change_values(max_receipts + 1)
  expect state.submit(stop(0), [3; 32]) is :stale
  expect state.submit(stop(2), [4; 32]) is :accepted(_)
  expect state.setup == conveyor_with([("clearance", 300)])
}

test "a stop is stale just when over 10,000 stops have come since, and other changes don't count" {
  var state = newly_declared(), made = List<Int>()
  for number in 0..each(10_000, 10_001, 10_050) {
    state.change_values(number % 3)
    expect state.submit(stop(state.revision), request_number(number)) is :accepted(_)
    made.push(state.revision)
  }

  state.check_stops(made)
}

// ## Data in layout 1, which recorded no starts or stops

fn in_layout_1(revision: Int, running: Bool) -> State {
  State { ..conveyor_at(revision, running: running), upgraded_at: none }
}

test "a conveyor that's running at the upgrade may have been started by the last revision" {
  var state = in_layout_1(5, running: true)
  if each(false, true) { state.declare(conveyor_in([("clearance", none)])) }

  state.change_values(each(0, 2))
  expect state.submit(stop(4), [1; 32]) is :stale
  expect state.submit(stop(5), [2; 32]) is :accepted(_)
  expect state.submit(stop(1), [3; 32]) is :accepted(_)
}

test "a stop from before the upgrade is known by its receipt, and is stale once that has gone" {
  var state = in_layout_1(5, running: false)
  state.receipts.put(4, Receipt { request: [1; 32] })
  state.change_values(max_receipts - 1)
  expect state.revision_made_by(stop(4), [1; 32]) == 5
  expect state.submit(stop(4), [2; 32]) is :accepted(_)

  expect state.revision_made_by(stop(4), [1; 32]) is none
  expect state.submit(stop(4), [1; 32]) is :stale
  expect state.submit(stop(5), [3; 32]) is :accepted(_)
}
