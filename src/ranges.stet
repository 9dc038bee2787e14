// Works out which values of one setting satisfy the constraints on it, while the others stay put.
//
// With the others fixed, each bound of a sum or a ratio comes to `slope * x >= needed`. So the
// answer is one unbroken span, which is then trimmed to the setting's step.
import ./constraints { factor_scale, Setup }
import ./declaration { Constraint, Declaration, Ratio, Step, Sum, Value }
import ./meaning {
  is_computable, is_computable_rule, is_computable_sum, is_in, is_trial, keeps_own_constraints,
  keeps_ratio, keeps_sum, mentions, obeys, total_of, value_in,
}
import ./spans { everything, nothing, Span }

// The multiples of `step` from `min` to `max`, which are both multiples themselves.
pub data Range { min: Value, max: Value, step: Step }

// Returns none if no value will do.
pub fn range_of(declaration: Declaration, name: Text, before: Setup, after: Setup) -> Range? {
  proved require is_computable(declaration, before), is_computable(declaration, after)
  proved require declaration.settings.has(name)
  claim if result is some(range) { is_in(range, range.min) and is_in(range, range.max) }
  claim every trial: Setup {
    if is_trial(after, trial, name) {
      (result is some(range) and is_in(range, value_in(trial, name)))
        == keeps_own_constraints(declaration, name, before, trial)
    }
  }

  setting = declaration.settings[name]
  var span = Span { low: setting.min, high: setting.max }
  for at, constraint in declaration.constraints {
    invariant setting.min <= span.low and span.high <= setting.max
    invariant every trial: Setup {
      if is_trial(after, trial, name) {
        span.has(value_in(trial, name))
          == (setting.min <= value_in(trial, name) <= setting.max
            and every done in declaration.constraints[..at] {
              if mentions(done.rule, name) { obeys(done, before, trial) }
            })
      }
    }

    if constraint.rule.involves(name) {
      span = span.overlap(span_of(constraint, name, before, after))
    }
  }

  if span.low > span.high { return none }
  multiples(Value(span.low), Value(span.high), setting.step)
}

fn multiples(low: Value, high: Value, step: Step) -> Range? {
  claim if result is some(range) { is_in(range, range.min) and is_in(range, range.max) }
  claim every x: Int {
    (result is some(range) and is_in(range, x)) == (low <= x <= high and x % step == 0)
  }

  min = low.ceil_div(step) * step
  max = high.floor_div(step) * step
  if min > max { return none }
  Range { min, max, step }
}

fn span_of(constraint: Constraint, name: Text, before: Setup, after: Setup) -> Span {
  proved require is_computable_rule(constraint.rule, before),
    is_computable_rule(constraint.rule, after)
  proved require mentions(constraint.rule, name)
  claim every trial: Setup {
    if is_trial(after, trial, name) {
      result.has(value_in(trial, name)) == obeys(constraint, before, trial)
    }
  }

  if not constraints.applies(constraint, before, after) { return everything }

  match constraint.rule {
    :sum(sum) => sum_span(sum, name, after)
    :ratio(ratio) => ratio_span(ratio, name, after)
    :change(limit) => {
      Span { low: before.value(name) - limit.max, high: before.value(name) + limit.max }
    }
  }
}

// The sum is `slope * x + rest`.
fn sum_span(sum: Sum, name: Text, setup: Setup) -> Span {
  proved require is_computable_sum(sum, setup)
  claim every trial: Setup {
    if is_trial(setup, trial, name) {
      result.has(value_in(trial, name)) == keeps_sum(sum, total_of(sum.terms, trial))
    }
  }

  var slope = 0, rest = 0
  for at, term in sum.terms {
    invariant slope.abs() <= at * 1_000_000 and rest.abs() <= at * 1_000_000 * (1 << 31)
    invariant every trial: Setup {
      if is_trial(setup, trial, name) {
        total_of(sum.terms[..at], trial) == slope * value_in(trial, name) + rest
      }
    }

    if term.of == name { slope += term.times } else { rest += term.times * setup.value(term.of) }
  }

  var span = everything
  if sum.min is some(min) { span = span.overlap(solve(slope, min - rest)) }
  if sum.max is some(max) { span = span.overlap(solve(-slope, rest - max)) }
  span
}

fn ratio_span(ratio: Ratio, name: Text, setup: Setup) -> Span {
  proved require setup.values.has(ratio.of), setup.values.has(ratio.to)
  claim every trial: Setup {
    if is_trial(setup, trial, name) {
      result.has(value_in(trial, name))
        == keeps_ratio(ratio, value_in(trial, ratio.of), value_in(trial, ratio.to))
    }
  }

  var span = everything
  if ratio.min is some(min) {
    (slope, rest) = excess(ratio, min.units, name, setup)
    span = span.overlap(solve(slope, -rest))
  }

  if ratio.max is some(max) {
    (slope, rest) = excess(ratio, max.units, name, setup)
    span = span.overlap(solve(-slope, rest))
  }

  span
}

// Returns `factor_scale * of - factor * to`, as the two numbers in `slope * x + rest`.
fn excess(ratio: Ratio, factor: Int, name: Text, setup: Setup) -> (Int, Int) {
  proved require setup.values.has(ratio.of),
    setup.values.has(ratio.to),
    -1_000_000_000 <= factor <= 1_000_000_000

  var slope = 0, rest = 0
  if ratio.of == name {
    slope += factor_scale
  } else {
    rest += factor_scale * setup.value(ratio.of)
  }

  if ratio.to == name { slope -= factor } else { rest -= factor * setup.value(ratio.to) }
  (slope, rest)
}

// Returns each x for which `slope * x >= needed`.
fn solve(slope: Int, needed: Int) -> Span {
  proved require slope > Int.min_value(), needed > Int.min_value()
  claim every x: Value { result.has(x) == (slope * x >= needed) }

  if slope > 0 { return Span { ..everything, low: needed.ceil_div(slope) } }
  if slope < 0 {
    return Span { ..everything, high: (-needed).floor_div(-slope) }
  }

  if needed <= 0 { everything } else { nothing }
}
