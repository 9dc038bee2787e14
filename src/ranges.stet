// Works out which values of one setting satisfy the constraints on it, while the others stay put.
//
// With the others fixed, each bound of a sum or a ratio comes to `slope * x >= needed`. So the
// answer is one unbroken span, which is then trimmed to the setting's step.
import ./constraints { factor_scale, Setup }
import ./declaration { Constraint, Declaration, Ratio, Step, Sum, Value }

// The multiples of `step` from `min` to `max`, which are both multiples themselves.
pub data Range { min: Value, max: Value, step: Step }

// Returns none if no value will do.
pub fn range_of(declaration: Declaration, name: Str, before: Setup, after: Setup) -> Range? {
  setting = declaration.settings[name]
  var span = Span { low: setting.min, high: setting.max }
  for constraint in declaration.constraints {
    span = span.overlap(span_of(constraint, name, before, after))
  }

  if span.low > span.high { return none }
  min = span.low.ceil_div(setting.step) * setting.step
  max = span.high.floor_div(setting.step) * setting.step
  if min > max { return none }
  Range { min, max, step: setting.step }
}

// Both ends are included, so it's empty if `low` is over `high`.
data Span { low: Int, high: Int }

const everything = Span { low: Int.min_value(), high: Int.max_value() }
const nothing = Span { low: 1, high: 0 }

fn Span.overlap(self, other: Span) -> Span {
  Span { low: max(@low, other.low), high: min(@high, other.high) }
}

fn span_of(constraint: Constraint, name: Str, before: Setup, after: Setup) -> Span {
  if not constraint.rule.involves(name) { return everything }
  if not constraints.applies(constraint, before, after) { return everything }

  match constraint.rule {
    :sum(sum) => sum_span(sum, name, after)
    :ratio(ratio) => ratio_span(ratio, name, after)
    :change(limit) => {
      Span { low: before.value(name) - limit.max, high: before.value(name) + limit.max }
    }
  }
}

// The sum is `slope * x + rest`.
fn sum_span(sum: Sum, name: Str, setup: Setup) -> Span {
  var slope = 0, rest = 0
  for term in sum.terms {
    if term.of == name { slope += term.times } else { rest += term.times * setup.value(term.of) }
  }

  var span = everything
  if sum.min is some(min) { span = span.overlap(solve(slope, min - rest)) }
  if sum.max is some(max) { span = span.overlap(solve(-slope, rest - max)) }
  span
}

fn ratio_span(ratio: Ratio, name: Str, setup: Setup) -> Span {
  var span = everything
  if ratio.min is some(min) {
    (slope, rest) = excess(ratio, min.units, name, setup)
    span = span.overlap(solve(slope, -rest))
  }

  if ratio.max is some(max) {
    (slope, rest) = excess(ratio, max.units, name, setup)
    span = span.overlap(solve(-slope, rest))
  }

  span
}

// Returns `factor_scale * of - factor * to`, as the two numbers in `slope * x + rest`.
fn excess(ratio: Ratio, factor: Int, name: Str, setup: Setup) -> (Int, Int) {
  var slope = 0, rest = 0
  if ratio.of == name {
    slope += factor_scale
  } else {
    rest += factor_scale * setup.value(ratio.of)
  }

  if ratio.to == name { slope -= factor } else { rest -= factor * setup.value(ratio.to) }
  (slope, rest)
}

// Returns each x for which `slope * x >= needed`.
fn solve(slope: Int, needed: Int) -> Span {
  if slope > 0 { return Span { ..everything, low: needed.ceil_div(slope) } }
  if slope < 0 {
    return Span { ..everything, high: (-needed).floor_div(-slope) }
  }

  if needed <= 0 { everything } else { nothing }
}
