// Decides whether a proposed change is accepted, and if it isn't, what would have been.
import json { Json }
import ./constraints { Setup }
import ./declaration { Declaration, Value }
import ./meaning { is_outcome, may_move, names_only_settings, satisfies }
import ./ranges { Range }

// What it leaves out stays as it is.
pub data Change {
  revision: Int,  // the revision that its sender last saw
  running: Bool? = none,
  values: Map<Text, Value> = Map(),
}

pub Change is Json { null_is_none = false }

// What one setting can do about a refusal, if the rest of the change stays as it is.
// - `permitted`: with any of these values, the change is accepted.
// - `partial`: these satisfy the constraints on this setting, but some other one is broken too.
// - `impossible`: no value satisfies all the constraints on this setting.
pub type Remedy = permitted(Range) | partial(Range) | impossible

pub data Advice { setting: Text, remedy: Remedy }

// It has advice for each setting that has a part in a broken constraint.
pub data Refusal { broken: List<Text>, advice: List<Advice> }

pub type Verdict = accepted(Setup) | stale | undeclared(name: Text) | refused(Refusal)

pub fn judge(declaration: Declaration, revision: Int, current: Setup, change: Change) -> Verdict {
  claim (result is :stale) == (change.revision != revision)
  claim (result is :accepted(_))
    == (change.revision == revision
      and names_only_settings(change, declaration)
      and may_move(declaration, current, change.applied_to(current)))
  claim if result is :accepted(setup) {
    is_outcome(change, current, setup)
      and may_move(declaration, current, setup)
      and satisfies(declaration, setup)
  }

  if change.revision != revision { return :stale }

  for name, _ in change.values {
    if not declaration.settings.has(name) { return :undeclared(name) }
  }

  proposed = change.applied_to(current)
  broken = constraints.broken(declaration, current, proposed)
  if broken.is_empty() { return :accepted(proposed) }
  :refused(Refusal { broken, advice: advise(declaration, current, proposed) })
}

fn advise(declaration: Declaration, before: Setup, after: Setup) -> List<Advice> {
  misfits = declaration.settings.keys()
    .filter(name => not constraints.fits(declaration.settings[name], after.value(name)))
  broken = declaration.constraints.filter(each => constraints.is_broken(each, before, after))

  var advice = List<Advice>()
  for name, _ in declaration.settings {
    if not misfits.has(name) and not broken.any(each => each.rule.involves(name)) { continue }

    is_enough = misfits.all(each => each == name) and broken.all(each => each.rule.involves(name))
    remedy: Remedy = match ranges.range_of(declaration, name, before, after) {
      some(range) if is_enough => :permitted(range)
      some(range) => :partial(range)
      none => :impossible
    }

    advice.push(Advice { setting: name, remedy })
  }

  advice
}

fn Change.applied_to(self, current: Setup) -> Setup {
  claim is_outcome(self, current, result)

  var values = current.values
  for name, value in @values { values[name] = value }
  Setup { running: @running else current.running, values }
}
