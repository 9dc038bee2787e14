import ./declaration { Setting, Sum, Term }
import ./samples { conveyor, conveyor_with }

fn toward(name: Str, target: Value) -> Goal { Goal { name, target } }

// Returns the sample conveyor's values after the change.
fn values_after(goals: [Goal], running: Bool = false) -> List<Value>? {
  var budget = Budget { left: 1_000_000 }
  nearest(conveyor(), conveyor_with([], running), goals, edit budget)?.values.values()
}

test "a setting goes as far as the others let it" {
  belt = toward("belt_speed", 2000)
  expect values_after([belt]) == [560, 450, 1000, 1000, 400, 200]
  expect values_after([belt, toward("infeed_speed", 450)]) == [660, 530, 1000, 1000, 400, 200]
  expect values_after([toward("infeed_speed", 450), belt]) == [560, 450, 1000, 1000, 400, 200]
  expect values_after([Goal { ..belt, low: 570 }]) is none
}

test "the restrictions for running apply only while it runs" {
  goals = [toward("ramp_down", 0), toward("clearance", 0)]
  expect values_after(goals) == [500, 450, 1000, 500, 400, 100]
  expect values_after(goals, running: true) == [500, 450, 1000, 1000, 400, 150]
}

test "terms that cancel out take no search" {
  sum = Sum { terms: [Term { of: "a" }, Term { of: "b" }, Term { of: "a", times: -1 }], max: 0 }
  wide = Setting { min: -2_000_000_000, max: 2_000_000_000, initial: 0 }
  declaration = Declaration {
    settings: Map.of_pairs([("a", wide), ("b", wide)]),
    constraints: [Constraint { name: "rule", rule: :sum(sum) }],
  }

  var budget = Budget { left: 1000 }
  before = Setup { values: Map.of_pairs([("a", 0), ("b", 0)]) }
  expect nearest(declaration, before, [toward("b", 5), toward("a", 5)], edit budget)
    == Setup { values: Map.of_pairs([("a", 5), ("b", 0)]) }
}
