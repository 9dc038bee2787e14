import ./declaration { ChangeLimit, Constraint, Factor, Ratio, Rule, Setting, Sum, Term }
import ./samples { conveyor, conveyor_with }

const at_first = Revisions { current: 1, oldest_for_stop: 1 }

// Returns a line for each offending setting, if the sample conveyor is given these values.
fn advice_for(values: [(Str, Int)], running: Bool = false) -> List<Text> {
  change = Change { revision: 1, values: Map.of(values, ((name, n)) => (Text(name), Value(n))) }
  :refused(refusal) = judge(conveyor(), at_first, conveyor_with([], running), change) else return []
  refusal.advice.map(advice => match advice.remedy {
    :permitted(range) => "{advice.setting} {range.min} to {range.max} by {range.step}"
    :partial(range) => "{advice.setting} {range.min} to {range.max} isn't enough"
    :impossible => "{advice.setting} can't help"
  })
}

// 450 / 0.8 is 562.5, which is trimmed to the step.
expect advice_for([("belt_speed", 600)])
  == ["belt_speed 450 to 560 by 10", "infeed_speed 480 to 600 by 10"]

// A value that's only off its step is still held to every constraint on it.
expect advice_for([("clearance", 101)]) == ["clearance 100 to 1000 by 5"]
expect advice_for([("clearance", 101)], running: true) == ["clearance 150 to 1000 by 5"]
expect advice_for([("ramp_down", 900)], running: true) == ["ramp_down 1000 to 1000 by 50"]

// With two unrelated mistakes, no one value is enough.
expect advice_for([("ramp_up", 1010), ("clearance", 5)])
  == ["ramp_up 700 to 5000 isn't enough", "clearance 100 to 1000 isn't enough"]

// The infeed needs a belt speed of 1000 or more, and the ramp allows 750.
expect advice_for([("infeed_speed", 1000)])
  == ["belt_speed can't help", "infeed_speed 400 to 500 by 10"]

// ## Small declarations, where every value can be tried

type Name = a | b | c
type Small = Int where -8 <= it <= 8
type SmallStep = Int where 1 <= it <= 3

type SmallRule =
  | sum(terms: List<(Name, Small)>, min: Small?, max: Small?)
  | ratio(of: Name, to: Name, min: Small?, max: Small?)
  | change(of: Name, max: SmallStep)

// A ratio's bounds are in quarters.
fn SmallRule.rule(self) -> Rule {
  match self {
    :sum(terms, min, max) => {
      :sum(Sum {
        terms: terms.map(((of, times)) => Term { of: of.name, times }),
        min: min.map(n => n),
        max: max.map(n => n),
      })
    }
    :ratio(of, to, min, max) => {
      :ratio(Ratio { of: of.name, to: to.name, min: min.map(quarters), max: max.map(quarters) })
    }
    :change(of, max) => :change(ChangeLimit { of: of.name, max: max - 1 })
  }
}

fn quarters(count: Small) -> Factor { Factor.units(2500 * count) }

fn small_values(values: [Small; 3]) -> Map<Text, Value> {
  Map.of(Name.all, name => (Text(name.name), Value(values[Int(name)])))
}

test "the permitted values are just those that are accepted when they're tried" (
  rules: [(SmallRule, Bool); 2],
  steps: [SmallStep; 3],
  stored: [Small; 3],
  proposed: [Small; 3],
  was_running: Bool,
  running: Bool?,
) {
  declared = Declaration {
    settings: Map.of(Name.all, name => {
      (Text(name.name), Setting { min: -7, max: 7, step: steps[Int(name)], initial: 0 })
    }),
    constraints: rules.map(((rule, while_running)) => {
      Constraint { name: "rule", while_running, rule: rule.rule() }
    }),
  }

  current = Setup { running: was_running, values: small_values(stored) }
  change = Change { revision: 1, running, values: small_values(proposed) }
  :refused(refusal) = judge(declared, at_first, current, change) else return

  for name in Name.all {
    remedy = refusal.advice.first_where(advice => advice.setting == name.name)?.remedy
    for value in -9..=9 {
      var retry = copy change
      retry.values[name.name] = value
      is_permitted = remedy is some(:permitted(range))
        and range.min <= value <= range.max
        and value % range.step == 0
      expect is_permitted == (judge(declared, at_first, current, retry) is :accepted(_))
    }
  }
}
