// Decides whether a proposed change is accepted, and if it isn't, what would have been.
import json { Json }
import ./constraints { Breaches, Setup }
import ./declaration { Declaration, Value }
import ./meaning {
  is_computable, is_in, is_outcome, is_retry, is_right, is_trial, keeps_other_constraints,
  is_full_advice, others_ignore, value_in, may_move, names_of_broken, names_only_settings,
  satisfies, is_stop, is_in_time,
}
import ./ranges { Range }

// What it leaves out stays as it is.
pub data Change {
  revision: Int,  // the revision that its sender last saw
  running: Bool? = none,
  values: Map<Text, Value> = Map(),
}

pub Change is Json { null_is_none = false }

pub fn Change.only_stops(self) -> Bool {
  claim result == is_stop(self)

  @running == false and @values.is_empty()
}

// What one setting can do about a refusal, if the rest of the change stays as it is.
// - `permitted`: with any of these values, the change is accepted.
// - `partial`: these satisfy the constraints on this setting, but some other one is broken too.
// - `impossible`: no value satisfies all the constraints on this setting.
pub type Remedy = permitted(Range) | partial(Range) | impossible

pub data Advice { setting: Text, remedy: Remedy }

// It has advice for each setting that has a part in a broken constraint.
pub data Refusal { proposed: Setup, broken: List<Text>, advice: List<Advice> }

pub type Verdict = accepted(Setup) | stale | undeclared(name: Text) | refused(Refusal)

// The revisions that a change may be based on. Only a stop may have any but the current one.
pub data Revisions { current: Int, oldest_for_stop: Int }

pub fn judge(
  declaration: Declaration,
  revisions: Revisions,
  current: Setup,
  change: Change,
) -> Verdict {
  proved require is_computable(declaration, current)
  claim never panics
  claim terminates
  claim (result is :stale) != is_in_time(change, revisions)
  claim match result {
    :stale => true
    :undeclared(name) => change.values.has(name) and not declaration.settings.has(name)
    :accepted(setup) => names_only_settings(change, declaration)
      and is_outcome(change, current, setup)
      and may_move(declaration, current, setup)
      and satisfies(declaration, setup)
    :refused(refusal) => names_only_settings(change, declaration)
      and is_outcome(change, current, refusal.proposed)
      and not may_move(declaration, current, refusal.proposed)
      and refusal.broken == names_of_broken(declaration, current, refusal.proposed)
      and is_full_advice(refusal.advice, declaration, current, refusal.proposed)
  }

  is_late_stop =
    change.only_stops() and revisions.oldest_for_stop <= change.revision < revisions.current
  if change.revision != revisions.current and not is_late_stop { return :stale }

  for name, _ in change.values {
    if not declaration.settings.has(name) { return :undeclared(name) }
  }

  proposed = change.applied_to(current)
  broken = constraints.broken(declaration, current, proposed)
  if broken.is_empty() { return :accepted(proposed) }
  :refused(Refusal { proposed, broken, advice: advise(declaration, current, proposed) })
}

// The promise that a refusal makes. A retry with another value for one setting is accepted if that
// value was permitted, and only then.
pub proof fn permitted_values_are_accepted(
  declaration: Declaration,
  revisions: Revisions,
  current: Setup,
  change: Change,
  advice: Advice,
  value: Value,
  retry: Change,
) {
  require is_computable(declaration, current), is_retry(change, retry, advice.setting, value)
  require change.revision == revisions.current
  claim if judge(declaration, revisions, current, change) returns :refused(refusal)
      and refusal.advice.has(advice)
      and judge(declaration, revisions, current, retry) returns verdict {
    (verdict is :accepted(_)) == (advice.remedy is :permitted(range) and is_in(range, value))
  }

  if judge(declaration, revisions, current, change) returns :refused(refusal)
      and refusal.advice.has(advice)
      and judge(declaration, revisions, current, retry) returns verdict {
    prove if verdict is :accepted(trial) {
      is_trial(refusal.proposed, trial, advice.setting) and value_in(trial, advice.setting) == value
    }
  }
}

// No declaration, however strict, can keep a conveyor from being stopped.
pub proof fn stopping_is_always_accepted(
  declaration: Declaration,
  revisions: Revisions,
  current: Setup,
  stop: Change,
) {
  require is_computable(declaration, current), satisfies(declaration, current)
  require is_stop(stop), is_in_time(stop, revisions)

  // `judge` neither panics nor loops, so only a lack of memory keeps it from returning.
  claim if judge(declaration, revisions, current, stop) returns verdict { verdict is :accepted(_) }
}

// An accepted change's setup is its outcome, so no stop alters a value.
pub proof fn stopping_alters_no_value(stop: Change, before: Setup, after: Setup) {
  require is_stop(stop), is_outcome(stop, before, after)
  claim after.values == before.values
}

fn advise(declaration: Declaration, before: Setup, after: Setup) -> List<Advice> {
  proved require is_computable(declaration, before), is_computable(declaration, after)
  claim is_full_advice(result, declaration, before, after)

  breaches = Breaches.find(declaration, before, after)
  var advice = List<Advice>()
  for name, _ in declaration.settings {
    invariant every each in advice { not _rest.has(each.setting) }

    if breaches.any_involves(name) {
      advice.push(advice_on(name, declaration, before, after, breaches.all_involve(name)))
    }
  }

  advice
}

fn advice_on(
  name: Text,
  declaration: Declaration,
  before: Setup,
  after: Setup,
  is_enough: Bool,
) -> Advice {
  proved require is_computable(declaration, before), is_computable(declaration, after)
  proved require declaration.settings.has(name)
  proved require is_enough == keeps_other_constraints(declaration, name, before, after)
  claim result.setting == name and is_right(result, declaration, before, after)

  prove every trial: Setup {
    if is_trial(after, trial, name) {
      keeps_other_constraints(declaration, name, before, trial) == is_enough
    }
  } by {
    others_ignore(declaration, name, before, after, trial)
  }

  remedy: Remedy = match ranges.range_of(declaration, name, before, after) {
    some(range) if is_enough => :permitted(range)
    some(range) => :partial(range)
    none => :impossible
  }

  Advice { setting: name, remedy }
}

fn Change.applied_to(self, current: Setup) -> Setup {
  claim is_outcome(self, current, result)

  var values = current.values
  for name, value in @values { values[name] = value }
  Setup { running: @running else current.running, values }
}
