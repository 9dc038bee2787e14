// Works out the changes that reach the values that an engineer wants.
import json { Json }
import ./constraints { Setup }
import ./declaration { Constraint, Declaration, Value }
import ./moves { Goal }
import ./search { Budget, TooHard }

const max_adjusted = 8
const max_changes = 100

// It takes about a second to use this up.
const max_work = 800_000_000

pub data Wish {
  revision: Int,  // the revision that its sender last saw
  values: Map<Text, Value>,
  adjust: List<Text> = [],  // the other settings that may move
}

pub Wish is Json

// Returns what's wrong with it, whatever is declared.
pub fn Wish.mistake(self) -> Text? {
  if @adjust.size > max_adjusted { return "adjust may name at most {max_adjusted} settings" }

  for at, name in @adjust {
    if @values.has(name) { return "{json.quote(name)} is both wanted and adjusted" }
    if @adjust[..at].has(name) { return "{json.quote(name)} is adjusted twice" }
  }

  none
}

pub fn Wish.undeclared_name(self, declaration: Declaration) -> Text? {
  (@values.keys() + @adjust).first_where(name => not declaration.settings.has(name))
}

// One change of a route: the values that it alters, and the setup that it leaves behind.
pub data Leg { values: Map<Text, Value>, outcome: Setup }

pub type Plan =
  | route(List<Leg>)
  | stop_first(nearest: Map<Text, Value>)
  | impossible(nearest: Map<Text, Value>)
  | no_route

// The wish has to name only declared settings, and none of them twice.
pub fn plan(declaration: Declaration, present: Setup, wish: Wish, work: Size = max_work) -> Plan
    fails TooHard {
  var budget = Budget { left: work }
  exact = goals_of(wish, present, is_exact: true)
  if nearest_end(declaration, present, exact, edit budget) is some(end) {
    return route(declaration, present, end, exact, edit budget)
  }

  stopped = Setup { ..present, running: false }
  would_stopping_help =
    present.running and nearest_end(declaration, stopped, exact, edit budget) is not none

  end = nearest_end(declaration, present, goals_of(wish, present, is_exact: false), edit budget)
    else panic("the present values are an end")
  var nearest = end.values
  nearest.retain((name, _) => wish.values.has(name))
  if would_stopping_help { :stop_first(nearest) } else { :impossible(nearest) }
}

// The wanted settings come first, in the setup's order, and then those to adjust, in the wish's.
fn goals_of(wish: Wish, present: Setup, is_exact: Bool) -> List<Goal> {
  var goals = List<Goal>()
  for name, _ in present.values {
    target = wish.values.get(name) else continue
    goals.push(if is_exact { Goal.between(name, target, target) } else { Goal { name, target } })
  }

  for name in wish.adjust { goals.push(Goal { name, target: present.value(name) }) }
  goals
}

// An end is what one change could reach, if nothing limited how far a setting moves but a lock.
fn nearest_end(
  declaration: Declaration,
  present: Setup,
  goals: [Goal],
  edit budget: Budget,
) -> Setup? fails TooHard {
  binding = declaration.constraints.filter(constraint => binds_an_end(constraint, declaration))
  moves.nearest(Declaration { ..declaration, constraints: binding }, present, goals, edit budget)
}

fn binds_an_end(constraint: Constraint, declaration: Declaration) -> Bool {
  :change(limit) = constraint.rule else return true
  limit.max < declaration.settings[limit.of].step
}

fn route(
  declaration: Declaration,
  present: Setup,
  end: Setup,
  order: [Goal],
  edit budget: Budget,
) -> Plan fails TooHard {
  var legs = List<Leg>(), current = present
  while current != end {
    if legs.size == max_changes { return :no_route }

    goals =
      order.map(goal => Goal.between(goal.name, current.value(goal.name), end.value(goal.name)))
    next = moves.nearest(declaration, current, goals, edit budget)
      else panic("a change that moves nothing is acceptable")
    if next == current { return :no_route }

    var values = next.values
    values.retain((name, value) => value != current.value(name))
    legs.push(Leg { values, outcome: next })
    current = next
  }

  :route(legs)
}
