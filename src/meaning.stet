// What a declaration means, for the claims. It's written from README.md's words in exact
// arithmetic, and calls none of the code that it judges.
import ./changes { Advice, Change, Revisions }
import ./constraints { Setup }
import ./declaration { Constraint, Declaration, Ratio, Setting, Rule, Sum, Term, UnitSwap, Value }
import ./plans { Leg, Wish }
import ./ranges { Range }

pub spec fn value_in(setup: Setup, name: Text) -> Int { setup.values.get(name) else 0 }

pub spec fn keeps_limits(setting: Setting, value: Int) -> Bool {
  setting.min <= value <= setting.max and value % setting.step == 0
}

pub spec fn total_of(terms: [Term], setup: Setup) -> Int {
  terms.sum(term => term.times * value_in(setup, term.of))
}

pub spec fn keeps_sum(sum: Sum, total: Int) -> Bool {
  (if sum.min is some(min) { min <= total } else { true })
    and (if sum.max is some(max) { total <= max } else { true })
}

// A bound's units are ten-thousandths.
pub spec fn keeps_ratio(ratio: Ratio, of: Int, to: Int) -> Bool {
  (if ratio.min is some(min) { min.units * to <= 10_000 * of } else { true })
    and (if ratio.max is some(max) { 10_000 * of <= max.units * to } else { true })
}

pub spec fn obeys(constraint: Constraint, before: Setup, after: Setup) -> Bool {
  match constraint.rule {
    :sum(sum) =>
      (constraint.while_running and not after.running) or keeps_sum(sum, total_of(sum.terms, after))
    :ratio(ratio) => (constraint.while_running and not after.running)
      or keeps_ratio(ratio, value_in(after, ratio.of), value_in(after, ratio.to))
    :change(limit) => (constraint.while_running and not before.running)
      or -limit.max <= value_in(after, limit.of) - value_in(before, limit.of) <= limit.max
  }
}

pub spec fn may_move(declaration: Declaration, before: Setup, after: Setup) -> Bool {
  (every name, setting in declaration.settings {
    after.values.has(name) and keeps_limits(setting, value_in(after, name))
  }) and every constraint in declaration.constraints { obeys(constraint, before, after) }
}

pub spec fn satisfies(declaration: Declaration, setup: Setup) -> Bool {
  may_move(declaration, setup, setup)
}

// The names of the setting's own limits that this value breaks.
spec fn broken_limits(name: Text, setting: Setting, value: Int) -> [[u8]] {
  (if value < setting.min or value > setting.max { [name + ".range"] } else { [] })
    + (if value % setting.step != 0 { [name + ".step"] } else { [] })
}

// The name of each limit and constraint that's broken, in the declaration's order.
pub spec fn names_of_broken(declaration: Declaration, before: Setup, after: Setup) -> [[u8]] {
  declaration.settings.entry_list()
      .flat_map(entry => broken_limits(entry.key, entry.value, value_in(after, entry.key)))
    + declaration.constraints.filter(each => not obeys(each, before, after)).map(each => each.name)
}

// Whether `after` has all that the change asks for, and is otherwise as `before` was.
pub spec fn is_outcome(change: Change, before: Setup, after: Setup) -> Bool {
  after.running == (change.running else before.running) and every name: Text {
    after.values.get(name) == (change.values.get(name) else before.values.get(name))
  }
}

pub spec fn is_stop(change: Change) -> Bool { change.running == false and change.values.size == 0 }

pub spec fn is_in_time(change: Change, revisions: Revisions) -> Bool {
  change.revision == revisions.current
    or (is_stop(change) and revisions.oldest_for_stop <= change.revision < revisions.current)
}

pub spec fn names_only_settings(change: Change, declaration: Declaration) -> Bool {
  every name, _ in change.values { declaration.settings.has(name) }
}

// Whether `after` is what becomes of `before` under a new declaration.
pub spec fn is_carried_over(declaration: Declaration, before: Setup, after: Setup) -> Bool {
  after.running == before.running and every name: Text {
    if declaration.settings.get(name) is some(setting) {
      after.values.get(name) == some(before.values.get(name) else setting.initial)
    } else {
      not after.values.has(name)
    }
  }
}

pub spec fn keeps_settings(before: Setup, after: Setup) -> Bool {
  every name, _ in before.values { after.values.has(name) }
}

pub spec fn drops_while_running(setup: Setup, declaration: Declaration) -> Bool {
  setup.running and any name, _ in setup.values { not declaration.settings.has(name) }
}

pub spec fn lists_dropped(names: [Text], setup: Setup, declaration: Declaration) -> Bool {
  every name: Text {
    names.has(name) == (setup.values.has(name) and not declaration.settings.has(name))
  }
}

// Whether each setting that has a unit in both declarations has the same one.
pub spec fn keeps_units(before: Declaration, after: Declaration) -> Bool {
  every name, setting in after.settings {
    if before.settings.get(name)?.unit is some(was) and setting.unit is some(now) { was == now }
  }
}

pub spec fn is_unit_swap(swap: UnitSwap, before: Declaration, after: Declaration) -> Bool {
  before.settings.get(swap.setting)?.unit == swap.was
    and after.settings.get(swap.setting)?.unit == swap.now
    and swap.was != swap.now
}

pub spec fn lists_unit_swaps(list: [UnitSwap], before: Declaration, after: Declaration) -> Bool {
  every swap: UnitSwap { list.has(swap) == is_unit_swap(swap, before, after) }
}

// ## A declaration that has no mistakes

pub spec fn is_well_formed(declaration: Declaration) -> Bool {
  names = declaration.settings.keys() + declaration.constraints.map(each => each.name)
  1 <= declaration.settings.size <= 256
    and declaration.constraints.size <= 512
    and (every name in names { is_good_name(name) })
    and (every i in 0..names.size {
      every j in 0..i { names[i] != names[j] }
    })
    and (every _, setting in declaration.settings { setting.min <= setting.max })
    and every constraint in declaration.constraints { is_good_rule(constraint.rule, declaration) }
}

pub spec fn is_good_name(name: [u8]) -> Bool {
  1 <= name.size <= 64
    and every byte in name { byte is 'a'..='z' | 'A'..='Z' | '0'..='9' | '-' | '_' }
}

pub spec fn is_good_rule(rule: Rule, declaration: Declaration) -> Bool {
  match rule {
    :sum(sum) => 1 <= sum.terms.size <= 32
      and (every term in sum.terms { declaration.settings.has(term.of) and term.times != 0 })
      and (sum.min is not none or sum.max is not none)
      and not (sum.min is some(min) and sum.max is some(max) and min > max)
    :ratio(ratio) => ratio.of != ratio.to
      and declaration.settings.has(ratio.of)
      and (declaration.settings.get(ratio.to) is some(divisor) and divisor.min >= 0)
      and (ratio.min is not none or ratio.max is not none)
      and not (ratio.min is some(min) and ratio.max is some(max) and min > max)
    :change(limit) => declaration.settings.has(limit.of)
  }
}

// ## What it takes to work out a constraint without a panic

// Whether the setup has every value that's named, and no sum is long enough to overflow.
pub spec fn is_computable(declaration: Declaration, setup: Setup) -> Bool {
  (every name, _ in declaration.settings { setup.values.has(name) })
    and every constraint in declaration.constraints { is_computable_rule(constraint.rule, setup) }
}

pub spec fn is_computable_rule(rule: Rule, setup: Setup) -> Bool {
  match rule {
    :sum(sum) => is_computable_sum(sum, setup)
    :ratio(ratio) => setup.values.has(ratio.of) and setup.values.has(ratio.to)
    :change(limit) => setup.values.has(limit.of)
  }
}

pub spec fn is_computable_sum(sum: Sum, setup: Setup) -> Bool {
  sum.terms.size <= 32 and every term in sum.terms { setup.values.has(term.of) }
}

// ## Trying another value for one setting

pub spec fn is_in(range: Range, value: Int) -> Bool {
  range.min <= value <= range.max and value % range.step == 0
}

pub spec fn mentions(rule: Rule, name: Text) -> Bool {
  match rule {
    :sum(sum) => any term in sum.terms { term.of == name }
    :ratio(ratio) => ratio.of == name or ratio.to == name
    :change(limit) => limit.of == name
  }
}

// Whether `trial` is `setup`, with any value for this one setting.
pub spec fn is_trial(setup: Setup, trial: Setup, name: Text) -> Bool {
  trial.running == setup.running and trial.values.has(name) and every other: Text {
    other == name or trial.values.get(other) == setup.values.get(other)
  }
}

// Whether `retry` is `change`, with this value for this one setting.
pub spec fn is_retry(change: Change, retry: Change, name: Text, value: Value) -> Bool {
  retry.revision == change.revision
    and retry.running == change.running
    and retry.values.get(name) == value
    and every other: Text {
      other == name or retry.values.get(other) == change.values.get(other)
    }
}

pub spec fn keeps_own_constraints(
  declaration: Declaration,
  name: Text,
  before: Setup,
  after: Setup,
) -> Bool {
  declaration.settings.get(name) is some(setting)
    and keeps_limits(setting, value_in(after, name))
    and every constraint in declaration.constraints {
      if mentions(constraint.rule, name) { obeys(constraint, before, after) }
    }
}

pub spec fn keeps_other_constraints(
  declaration: Declaration,
  name: Text,
  before: Setup,
  after: Setup,
) -> Bool {
  (every other, setting in declaration.settings {
    other == name or (after.values.has(other) and keeps_limits(setting, value_in(after, other)))
  })
    and every constraint in declaration.constraints {
      mentions(constraint.rule, name) or obeys(constraint, before, after)
    }
}

// A setting's value makes no difference to the constraints that don't mention it.
pub proof fn others_ignore(
  declaration: Declaration,
  name: Text,
  before: Setup,
  after: Setup,
  trial: Setup,
) {
  claim if is_trial(after, trial, name) {
    keeps_other_constraints(declaration, name, before, trial)
      == keeps_other_constraints(declaration, name, before, after)
  }

  prove every constraint in declaration.constraints {
    if is_trial(after, trial, name) and not mentions(constraint.rule, name) {
      obeys(constraint, before, trial) == obeys(constraint, before, after)
    }
  }
}

pub spec fn offends(declaration: Declaration, name: Text, before: Setup, after: Setup) -> Bool {
  declaration.settings.has(name) and not keeps_own_constraints(declaration, name, before, after)
}

pub spec fn is_right(
  advice: Advice,
  declaration: Declaration,
  before: Setup,
  after: Setup,
) -> Bool {
  every trial: Setup {
    if is_trial(after, trial, advice.setting) {
      value = value_in(trial, advice.setting)
      is_allowed = may_move(declaration, before, trial)
      keeps_own = keeps_own_constraints(declaration, advice.setting, before, trial)
      match advice.remedy {
        :permitted(range) => is_in(range, value) == is_allowed
        :partial(range) => is_in(range, value) == keeps_own and not is_allowed
        :impossible => not keeps_own and not is_allowed
      }
    }
  }
}

// Whether each offending setting has one piece of advice, no other has any, and all of it is right.
pub spec fn is_full_advice(
  list: [Advice],
  declaration: Declaration,
  before: Setup,
  after: Setup,
) -> Bool {
  (every advice in list {
    offends(declaration, advice.setting, before, after)
      and is_right(advice, declaration, before, after)
  })
    and list.all_distinct(advice => advice.setting)
    and every name, _ in declaration.settings {
      if offends(declaration, name, before, after) {
        any advice in list { advice.setting == name }
      }
    }
}

// ## Plans

pub spec fn is_involved(wish: Wish, name: Text) -> Bool {
  wish.values.has(name) or wish.adjust.has(name)
}

// Whether no `change` rule that keeps a setting from moving even one step is broken.
pub spec fn keeps_locks(declaration: Declaration, present: Setup, end: Setup) -> Bool {
  every constraint in declaration.constraints {
    if constraint.rule is :change(limit)
        and (present.running or not constraint.while_running)
        and declaration.settings.get(limit.of) is some(setting)
        and limit.max < setting.step {
      value_in(end, limit.of) == value_in(present, limit.of)
    }
  }
}

// Whether it has these values, and only the wish's settings have moved, and to where they may be.
pub spec fn is_end(
  declaration: Declaration,
  present: Setup,
  wish: Wish,
  values: Map<Text, Value>,
  end: Setup,
) -> Bool {
  end.running == present.running
    and (every name, value in values { end.values.get(name) == value })
    and (every name: Text {
      is_involved(wish, name) or end.values.get(name) == present.values.get(name)
    })
    and satisfies(declaration, end)
    and keeps_locks(declaration, present, end)
}

pub spec fn has_end(
  declaration: Declaration,
  present: Setup,
  wish: Wish,
  values: Map<Text, Value>,
) -> Bool {
  any end: Setup { is_end(declaration, present, wish, values, end) }
}

// Whether there's a value for just the wanted settings, and those values have an end.
pub spec fn is_way_out(
  declaration: Declaration,
  present: Setup,
  wish: Wish,
  values: Map<Text, Value>,
) -> Bool {
  (every name: Text { values.has(name) == wish.values.has(name) })
    and has_end(declaration, present, wish, values)
}

// Whether the leg is an acceptable change, which has just the values that it alters, and takes none
// of them away from its end or past it.
pub spec fn is_leg(declaration: Declaration, before: Setup, leg: Leg, end: Setup) -> Bool {
  leg.outcome.running == before.running
    and may_move(declaration, before, leg.outcome)
    and (every name, value in leg.values {
      declaration.settings.has(name) and value != value_in(before, name)
    })
    and every name: Text {
      was = value_in(before, name)
      now = value_in(leg.outcome, name)
      leg.outcome.values.get(name) == (leg.values.get(name) else before.values.get(name))
        and (was <= now <= value_in(end, name) or was >= now >= value_in(end, name))
    }
}

pub spec fn setup_after(present: Setup, legs: [Leg], count: Int) -> Setup {
  if 1 <= count <= legs.size { legs[count - 1].outcome } else { present }
}

pub spec fn is_route(declaration: Declaration, present: Setup, legs: [Leg], end: Setup) -> Bool {
  legs.size <= 100
    and (every at, leg in legs {
      is_leg(declaration, setup_after(present, legs, at), leg, end)
    })
    and setup_after(present, legs, legs.size) == end
}
