import ./samples { conveyor, conveyor_with, request_number }

// A stopped conveyor at revision 1, as a new server has it.
fn newly_declared() -> State {
  var state = State {}
  state.declare(conveyor())
  state
}

fn conveyor_at(revision: Int, values: [(Str, Int)] = [], running: Bool = false) -> State {
  setup = conveyor_with(values, running)
  State { declaration: Frozen.of(conveyor()), revision, setup, upgraded_at: 0 }
}

fn stop(revision: Int) -> Change { Change { revision, running: false } }

test "a start is recorded just when a stopped conveyor begins to run" {
  var state = newly_declared()
  for (running, started_at) in [(false, 0), (true, 3), (true, 3), (false, 3), (true, 6)] {
    expect state.submit(Change { revision: state.revision, running }, [7; 32]) is :accepted(_)
    expect state.started_at == started_at and state.recorded_since() == 0
  }
}

// `made` has the revision that each stop so far made, and its index is that request's number.
fn State.check_stops(self, made: [Int]) {
  expect @latest_stops.size() + @untrimmed_stops.size() == min(made.size, 10_000)
  for number, revision in made {
    is_recent = made.size - number <= 10_000
    expect @revision_made_by(stop(revision - 1), request_number(number))
      == if is_recent { some(revision) } else { none }
  }

  var stops_since = made.size
  for revision in 1..=@revision {
    if stops_since > 0 and made[made.size - stops_since] == revision { stops_since -= 1 }
    verdict = changes.judge(@declaration, @revisions(), @setup, stop(revision))
    expect (verdict is :stale) == (stops_since > 10_000)
  }
}
