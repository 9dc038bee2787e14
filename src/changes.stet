// Decides whether a proposed change is accepted.
import json { Json }
import ./constraints { Setup }
import ./declaration { Declaration, Value }

// What it leaves out stays as it is.
pub data Change {
  revision: Int,  // the revision that its sender last saw
  running: Bool? = none,
  values: Map<Text, Value> = Map(),
}

pub Change is Json { null_is_none = false }

pub data Refusal { broken: List<Text> }

pub type Verdict = accepted(Setup) | stale | undeclared(name: Text) | refused(Refusal)

pub fn judge(declaration: Declaration, revision: Int, current: Setup, change: Change) -> Verdict {
  if change.revision != revision { return :stale }

  for name, _ in change.values {
    if declaration.setting(name) is none { return :undeclared(name) }
  }

  proposed = change.applied_to(current)
  broken = constraints.broken(declaration, current, proposed)
  if broken.is_empty() { return :accepted(proposed) }
  :refused(Refusal { broken })
}

fn Change.applied_to(self, current: Setup) -> Setup {
  var values = current.values
  for name, value in @values { values[name] = value }
  Setup { running: @running else current.running, values }
}
