import random
import ./declaration { ChangeLimit, Factor, Ratio, Rule, Setting, Step, Sum, Term, Weight }
import ./samples { conveyor, conveyor_with }

// A plan, as the tests write it.
fn Plan.words(self) -> Text {
  match self {
    :route(legs) => legs.map(leg => listed(leg.values)).join("; ")
    :stop_first(nearest) => "stop_first {listed(nearest)}"
    :impossible(nearest) => "impossible {listed(nearest)}"
    :no_route => "no_route"
  }
}

fn listed(values: Map<Text, Value>) -> Text {
  values.map((name, value) => "{name} {value}").join(", ")
}

fn wish_for(values: [(Str, Int)], adjust: [Str]) -> Wish {
  Wish {
    revision: 1,
    values: Map.of(values, ((name, value)) => (Text(name), Value(value))),
    adjust: adjust.map(name => Text(name)),
  }
}

fn plan_on_sample(values: [(Str, Int)], adjust: [Str], running: Bool = false) -> Text {
  plan(conveyor(), conveyor_with([], running), wish_for(values, adjust)).words()
}

expect plan_on_sample([], []) == ""
expect plan_on_sample([("belt_speed", 500)], ["ramp_up"], running: true) == ""

test "the wanted settings count in the declaration's order, and not in the wish's" {
  expect plan_on_sample([("infeed_speed", 100), ("belt_speed", 600)], [])
    == "impossible belt_speed 600, infeed_speed 480"
}

test "a value that's far out of range is impossible" {
  expect plan_on_sample([("clearance", 2_147_483_647)], []) == "impossible clearance 1000"
  expect plan_on_sample([("clearance", -2_147_483_648)], [], running: true)
    == "impossible clearance 150"
}

test "a restriction on values or a lock can call for a stop" {
  expect plan_on_sample([("clearance", 100)], [], running: true) == "stop_first clearance 150"
  expect plan_on_sample([("ramp_down", 900)], [], running: true) == "stop_first ramp_down 1000"
}

test "with too little work, it's too hard, and never another answer" {
  wish = wish_for([("belt_speed", each(750, 1200, 2010))], ["infeed_speed", "stop_distance"])
  present = conveyor_with([], running: true)
  expect plan(conveyor(), present, wish, work: 0) fails TooHard {}

  full = plan(conveyor(), present, wish)
  for work in 0..5000 by 50 {
    expect (plan(conveyor(), present, wish, work) catch TooHard(_) { full }) == full
  }
}

// Each setting is wanted, adjusted or left alone, in every combination. The conveyor follows each
// plan, so the wishes are made from many different setups.
test "on the sample, even with steps of 1, a thousandth of the limit is enough" {
  var declaration = conveyor(), present = conveyor_with([("clearance", 150)], each(false, true))
  if each(false, true) {
    for _, edit setting in declaration.settings { setting.step = 1 }
  }

  var rng = random.new(1)
  for choice in 0..3.pow(6) {
    var wish = wish_for([], [])
    for at, name in declaration.settings.keys() {
      setting = declaration.settings[name]
      match choice / 3.pow(at) % 3 {
        0 => wish.values[name] = Value(rng.below(setting.max + 100) / setting.step * setting.step)
        1 => wish.adjust.push(name)
        else => {}
      }
    }

    rng.shuffle(edit wish.adjust)
    planned = plan(declaration, present, wish, work: max_work / 1000)
    expect planned == plan(declaration, present, wish)
    if planned is :route([.., last]) { present = last.outcome }
  }
}

// ## Against a plain model, which tries every value

type Name = a | b | c
type Small = Int where -4 <= it <= 4
type SmallStep = Int where 1 <= it <= 3
type Slack = Int where 0 <= it <= 3

// A bound is given by how far it is from the present values, so that those always satisfy it.
type SmallRule =
  | sum(terms: [(Name, Small); 3], below: Slack?, above: Slack?)
  | ratio(of: Name, to: Name, below: Slack?, above: Slack?)
  | change(of: Name, max: Slack)

type SmallRules = List<(SmallRule, Bool)> where it.size <= 4
type Part = wanted(Small) | adjusted(order: Slack) | left_alone

// A ratio's bounds are in quarters.
fn SmallRule.rule(self, present: Setup) -> Rule? {
  match self {
    :sum(terms, below, above) => {
      total = terms.sum(((of, times)) => times * present.value(of.name))
      :sum(Sum {
        terms: terms.map(((of, times)) => Term { of: of.name, times }),
        min: below.map(slack => total - slack),
        max: above.map(slack => total + slack),
      })
    }
    :ratio(of, to, below, above) => {
      scaled = 4 * present.value(of.name)
      divisor = present.value(to.name)
      if divisor <= 0 { return none }
      :ratio(Ratio {
        of: of.name,
        to: to.name,
        min: below.map(slack => Factor.units(2500 * (scaled.floor_div(divisor) - slack))),
        max: above.map(slack => Factor.units(2500 * (scaled.ceil_div(divisor) + slack))),
      })
    }
    :change(of, max) => :change(ChangeLimit { of: of.name, max })
  }
}

// Every setup that differs from this one only in these settings.
fn variations(declaration: Declaration, setup: Setup, names: [Text]) -> List<Setup> {
  var setups: List<Setup> = [setup]
  for name in names {
    setting = declaration.settings[name]
    var more = List<Setup>()
    for earlier in setups {
      for value in setting.min..=setting.max by setting.step {
        more.push(earlier)
        more[more.size - 1].values[name] = Value(value)
      }
    }

    setups = more
  }

  setups
}

fn nearest_of(setups: [Setup], targets: Map<Text, Value>, order: [Text]) -> Setup? {
  setups.min_by(setup => {
    order.map(name => ((setup.value(name) - targets[name]).abs(), setup.value(name)))
  })
}

// The ends of any wanted values at all.
fn model_ends(declaration: Declaration, present: Setup, order: [Text]) -> List<Setup> {
  locked = declaration.constraints.filter_map(constraint => {
    :change(limit) = constraint.rule else return none
    applies = present.running or not constraint.while_running
    if applies and limit.max < declaration.settings[limit.of].step { limit.of } else { none }
  })

  variations(declaration, present, order.filter(name => not locked.has(name)))
    .filter(setup => constraints.broken_at_rest(declaration, setup).is_empty())
}

fn model_plan(declaration: Declaration, present: Setup, wish: Wish) -> Text {
  wanted = present.values.keys().filter(name => wish.values.has(name))
  order = wanted + wish.adjust
  ends = model_ends(declaration, present, order)
  exact = ends.filter(end => wanted.all(name => end.value(name) == wish.values[name]))
  if nearest_of(exact, present.values, wish.adjust) is some(end) {
    return model_route(declaration, present, end, order)
  }

  stopping_helps = model_ends(declaration, Setup { ..present, running: false }, order)
    .any(end => wanted.all(name => end.value(name) == wish.values[name]))
  nearest = nearest_of(ends, wish.values, wanted) else panic("the present values are an end")
  reason = if stopping_helps { "stop_first" } else { "impossible" }
  "{reason} {wanted.map(name => "{name} {nearest.value(name)}").join(", ")}"
}

fn model_route(declaration: Declaration, present: Setup, end: Setup, order: [Text]) -> Text {
  setups = variations(declaration, present, order)
  var current = present, changes = List<Text>()
  while current != end {
    acceptable = setups.filter(setup => {
      order.all(
        name => (setup.value(name) - current.value(name)) * (end.value(name) - setup.value(name))
          >= 0
      ) and constraints.broken(declaration, current, setup).is_empty()
    })

    next = nearest_of(acceptable, end.values, order) else panic("staying put is acceptable")
    if next == current { return "no_route" }
    altered = next.values.keys().filter(name => next.value(name) != current.value(name))
    changes.push(altered.map(name => "{name} {next.value(name)}").join(", "))
    current = next
  }

  changes.join("; ")
}

fn expect_as_model(
  rules: [(SmallRule, Bool)],
  steps: [SmallStep; 3],
  stored: [Small; 3],
  parts: [Part; 3],
  running: Bool,
) {
  var declaration = Declaration {}, present = Setup { running }, wish = wish_for([], [])
  for at, name in Name.all {
    step = steps[at]
    declaration.settings[name.name] = Setting { min: -4 * step, max: 4 * step, step, initial: 0 }
    present.values[name.name] = stored[at] * step
  }

  for (small, while_running) in rules {
    rule = small.rule(present) else continue
    declaration.constraints.push(Constraint { name: "rule", while_running, rule })
  }

  for at, name in reverse Name.all {
    if parts[at] is :wanted(value) { wish.values[name.name] = value }
  }

  for order in 0..=3 {
    for at, name in Name.all {
      if parts[at] == :adjusted(order) { wish.adjust.push(name.name) }
    }
  }

  expect plan(declaration, present, wish).words() == model_plan(declaration, present, wish)
}

test "a plan is the one that trying every value gives" (
  rules: SmallRules,
  steps: [SmallStep; 3],
  stored: [Small; 3],
  parts: [Part; 3],
  running: Bool,
) {
  expect_as_model(rules, steps, stored, parts, running)
}

// Few of the wishes above have an end that takes several changes, or that can't be reached.
test "and so it is when every setting has a limit on its changes" (
  terms: [(Name, Small); 3],
  slack: (Slack?, Slack?),
  limits: [SmallStep; 3],
  stored: [Small; 3],
  wanted: Small,
  orders: [Slack; 2],
) {
  var rules: List<(SmallRule, Bool)> = [(:sum(terms, slack.0, slack.1), false)]
  for at, name in Name.all { rules.push((:change(name, limits[at]), true)) }
  parts: [Part; 3] = [:adjusted(orders[0]), :wanted(wanted), :adjusted(orders[1])]
  expect_as_model(rules, [1, 1, each(1, 2)], stored, parts, running: true)
}

// ## The largest numbers

type Extreme = lowest | highest | zero

fn Extreme.of(self, limit: Int) -> Int {
  match self {
    :lowest => -limit
    :highest => limit
    :zero => 0
  }
}

test "no weight, factor, step or value makes a plan overflow" (
  weights: [Weight; 3],
  factors: [Extreme; 2],
  bounds: [Extreme; 2],
  steps: [Step; 3],
  stored: [Extreme; 3],
  wanted: Value,
) {
  var declaration = Declaration {}, present = Setup {}
  for at, name in Name.all {
    step = steps[at]
    declaration.settings[name.name] = Setting {
      min: -1 << 31,
      max: (1 << 31) - 1,
      step,
      initial: 0,
    }

    present.values[name.name] = Value(stored[at].of((1 << 31) - 1) / step * step)
  }

  terms = List.filled_by(32, at => Term { of: Name.all[at / 15].name, times: weights[at / 15] })
  (min, max) = (bounds[0].of(10.pow(18)), bounds[1].of(10.pow(18)))
  (low, high) = (Factor.units(factors[0].of(10.pow(9))), Factor.units(factors[1].of(10.pow(9))))
  rules: List<Rule> = [
    :sum(Sum { terms, min, max }),
    :ratio(Ratio { of: "a", to: "b", min: low, max: high }),
    :ratio(Ratio { of: "c", to: "a", max: high }),
  ]

  for rule in rules {
    declaration.constraints.push(Constraint { name: "rule", rule })
    if not constraints.broken_at_rest(declaration, present).is_empty() {
      _ = declaration.constraints.pop()
    }
  }

  planned = plan(
    declaration,
    present,
    wish_for([("a", wanted)], ["b", "c"]),
    work: 100_000,
  ) catch TooHard(_) {
    return
  }

  match planned {
    :route(legs) => expect (legs.last()?.outcome else present).value("a") == wanted
    :impossible(nearest) => expect nearest["a"] != wanted
    :stop_first(_) | :no_route => panic("it's stopped, and nothing limits a change")
  }
}
