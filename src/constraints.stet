// Finds the constraints that a move from one setup to another would break.
import ./declaration { Constraint, Declaration, max_terms, Ratio, Rule, Setting, Sum, Value }
import ./meaning {
  is_computable, is_computable_rule, is_computable_sum, keeps_limits, keeps_other_constraints,
  may_move, names_of_broken, offends, obeys, total_of, keeps_sum, value_in,
}

// A Factor has four decimal places, so this many of its units make 1.
pub const factor_scale = 10_000

pub data Setup { running: Bool = false, values: Map<Text, Value> = Map() }

pub fn Setup.value(self, name: Str) -> Value {
  proved require @values.has(name)
  claim never panics
  claim @values.has(name) and result == value_in(self, name)

  @values.get(name) else panic("a setup has a value for each declared setting")
}

// `broken` and all that's built on it need this of both setups, and then can't panic.
pub fn can_compute(declaration: Declaration, setup: Setup) -> Bool {
  claim never panics
  claim result == is_computable(declaration, setup)

  declaration.settings.all((name, _) => setup.values.has(name))
    and declaration.constraints.all(constraint => match constraint.rule {
      :sum(sum) => sum.terms.size <= max_terms and sum.terms.all(term => setup.values.has(term.of))
      :ratio(ratio) => setup.values.has(ratio.of) and setup.values.has(ratio.to)
      :change(limit) => setup.values.has(limit.of)
    })
}

// Returns their names, in the declaration's order. A setting's own limits are named "NAME.range"
// and "NAME.step".
pub fn broken(declaration: Declaration, before: Setup, after: Setup) -> List<Text> {
  proved require is_computable(declaration, before), is_computable(declaration, after)
  claim result.is_empty() == may_move(declaration, before, after)
  claim result == names_of_broken(declaration, before, after)

  var names = List<Text>()
  for name, setting in declaration.settings {
    value = after.value(name)
    if not is_in_range(setting, value) { names.push("{name}.range") }
    if not is_on_step(setting, value) { names.push("{name}.step") }
  }

  for constraint in declaration.constraints {
    if is_broken(constraint, before, after) { names.push(constraint.name) }
  }

  names
}

// Returns the constraints that a setup breaks just as it stands.
pub fn broken_at_rest(declaration: Declaration, setup: Setup) -> List<Text> {
  proved require is_computable(declaration, setup)

  broken(declaration, setup, setup)
}

// The settings that are outside their own limits, and the constraints that are broken.
pub type Breaches { outside_limits: List<Text>, broken: List<Constraint> }

pub fn Breaches.find(declaration: Declaration, before: Setup, after: Setup) -> Breaches {
  proved require is_computable(declaration, before), is_computable(declaration, after)
  claim every name, _ in declaration.settings {
    result.any_involves(name) == offends(declaration, name, before, after)
      and result.all_involve(name) == keeps_other_constraints(declaration, name, before, after)
  }

  var outside_limits = List<Text>()
  for name, setting in declaration.settings {
    invariant every each: Text {
      outside_limits.has(each)
        == (declaration.settings.get(each) is some(limits)
          and not _rest.has(each)
          and not keeps_limits(limits, value_in(after, each)))
    }

    invariant every each, _ in declaration.settings { _rest.has(each) or after.values.has(each) }

    if not fits(setting, after.value(name)) { outside_limits.push(name) }
  }

  broken = declaration.constraints.filter(constraint => is_broken(constraint, before, after))
  prove every constraint in broken {
    declaration.constraints.has(constraint) and not obeys(constraint, before, after)
  }

  prove every constraint in declaration.constraints {
    obeys(constraint, before, after) or broken.has(constraint)
  }

  Breaches { outside_limits, broken }
}

pub fn Breaches.any_involves(self, name: Text) -> Bool {
  @outside_limits.has(name) or @broken.any(each => each.rule.involves(name))
}

pub fn Breaches.all_involve(self, name: Text) -> Bool {
  @outside_limits.all(each => each == name) and @broken.all(each => each.rule.involves(name))
}

fn fits(setting: Setting, value: Value) -> Bool {
  is_in_range(setting, value) and is_on_step(setting, value)
}

fn is_in_range(setting: Setting, value: Value) -> Bool { setting.min <= value <= setting.max }

fn is_on_step(setting: Setting, value: Value) -> Bool { value % setting.step == 0 }

fn is_broken(constraint: Constraint, before: Setup, after: Setup) -> Bool {
  proved require is_computable_rule(constraint.rule, before),
    is_computable_rule(constraint.rule, after)
  claim never panics
  claim terminates
  claim result == not obeys(constraint, before, after)

  applies(constraint, before, after) and not holds(constraint.rule, before, after)
}

// The belt is still moving when a change that stops it arrives, so that can't get around a limit on
// changes. The other rules are about the setup that a change leaves behind.
pub fn applies(constraint: Constraint, before: Setup, after: Setup) -> Bool {
  is_running = if constraint.rule is :change(_) { before.running } else { after.running }
  is_running or not constraint.while_running
}

fn holds(rule: Rule, before: Setup, after: Setup) -> Bool {
  proved require is_computable_rule(rule, before), is_computable_rule(rule, after)

  match rule {
    :sum(sum) => sum_holds(sum, after)
    :ratio(ratio) => ratio_holds(ratio, after)
    :change(limit) => (after.value(limit.of) - before.value(limit.of)).abs() <= limit.max
  }
}

fn sum_holds(sum: Sum, setup: Setup) -> Bool {
  proved require is_computable_sum(sum, setup)
  claim result == keeps_sum(sum, total_of(sum.terms, setup))

  var total = 0
  for at, term in sum.terms {
    invariant total == total_of(sum.terms[..at], setup)
    invariant total.abs() <= at * 1_000_000 * (1 << 31)

    total += term.times * setup.value(term.of)
  }

  if sum.min is some(min) and total < min { return false }
  if sum.max is some(max) and total > max { return false }
  true
}

// It multiplies where it might divide, so nothing is rounded, and a speed can be 0.
fn ratio_holds(ratio: Ratio, setup: Setup) -> Bool {
  proved require setup.values.has(ratio.of), setup.values.has(ratio.to)

  scaled = factor_scale * setup.value(ratio.of)
  divisor = setup.value(ratio.to)
  if ratio.min is some(min) and scaled < min.units * divisor { return false }
  if ratio.max is some(max) and scaled > max.units * divisor { return false }
  true
}
