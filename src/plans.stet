// Works out the changes that reach the values that an engineer wants.
import json { Json }
import ./changes { Change, Revisions }
import ./constraints { Setup }
import ./declaration { Constraint, Declaration, Value }
import ./meaning {
  has_end, is_computable, is_end, is_involved, is_leg, is_outcome, is_route, is_way_out,
  keeps_locks, may_move, obeys, satisfies, setup_after, value_in,
}
import ./moves { Goal, has_goal, is_within }
import ./search { Budget, TooHard }

const max_adjusted = 8
const max_changes = 100

// It takes about a second to use this up.
const max_work = 800_000_000

pub data Wish {
  revision: Int,  // the revision that its sender last saw
  values: Map<Text, Value>,
  adjust: List<Text> = [],  // the other settings that may move
}

pub Wish is Json

// Returns what's wrong with it, whatever is declared.
pub fn Wish.mistake(self) -> Text? {
  claim (result is none) == (@adjust.size <= 8 and @repeats_no_name())

  if @adjust.size > max_adjusted { return "adjust may name at most {max_adjusted} settings" }

  for at, name in @adjust {
    if @values.has(name) { return "{json.quote(name)} is both wanted and adjusted" }
    if @adjust[..at].has(name) { return "{json.quote(name)} is adjusted twice" }
  }

  none
}

pub fn Wish.undeclared_name(self, declaration: Declaration) -> Text? {
  claim (result is none) == every name: Text {
    if is_involved(self, name) { declaration.settings.has(name) }
  }

  (@values.keys() + @adjust).first_where(name => not declaration.settings.has(name))
}

spec fn Wish.repeats_no_name(self) -> Bool {
  every at, name in @adjust {
    not @values.has(name) and every earlier in 0..at { @adjust[earlier] != name }
  }
}

// One change of a route: the values that it alters, and the setup that it leaves behind.
pub data Leg { values: Map<Text, Value>, outcome: Setup }

pub type Plan =
  | route(List<Leg>)
  | stop_first(nearest: Map<Text, Value>)
  | impossible(nearest: Map<Text, Value>)
  | no_route

pub fn plan(declaration: Declaration, present: Setup, wish: Wish, work: Size = max_work) -> Plan
    fails TooHard {
  require wish.mistake() is none, wish.undeclared_name(declaration) is none

  spec has_end_now = has_end(declaration, present, wish, wish.values)
  spec has_end_if_stopped =
    has_end(declaration, Setup { ..present, running: false }, wish, wish.values)
  claim if succeeds {
    match result {
      :route(legs) => any end: Setup {
        is_end(declaration, present, wish, wish.values, end)
          and is_route(declaration, present, legs, end)
      }
      :stop_first(nearest) =>
        not has_end_now and has_end_if_stopped and is_way_out(declaration, present, wish, nearest)
      :impossible(nearest) => not has_end_now
        and not has_end_if_stopped
        and is_way_out(declaration, present, wish, nearest)
      :no_route => has_end_now
    }
  }

  // A proof starts from any stored data at all, so this is tested.
  is_valid = constraints.can_compute(declaration, present)
    and constraints.broken_at_rest(declaration, present).is_empty()
  if not is_valid { panic("the stored settings satisfy their declaration") }

  var budget = Budget { left: work }
  if nearest_end(declaration, present, wish, is_exact: true, edit budget) is some(end) {
    legs = route(declaration, present, wish, end, edit budget) else return :no_route
    return :route(legs)
  }

  stopped = Setup { ..present, running: false }
  would_stopping_help = present.running
    and nearest_end(declaration, stopped, wish, is_exact: true, edit budget) is not none

  end = nearest_end(declaration, present, wish, is_exact: false, edit budget)
    else panic("the present values are an end")
  var nearest = copy end.values
  nearest.retain((name, _) => wish.values.has(name))
  prove is_end(declaration, present, wish, nearest, end)
  if would_stopping_help { :stop_first(nearest) } else { :impossible(nearest) }
}

// The promise that a route makes. If the settings are as the last change left them, the next one is
// accepted, and leaves them as the one after it expects.
pub proof fn legs_are_accepted(
  declaration: Declaration,
  expected: Setup,
  leg: Leg,
  end: Setup,
  revisions: Revisions,
  current: Setup,
  change: Change,
) {
  require is_computable(declaration, current),
    is_leg(declaration, expected, leg, end),
    current == expected
  require change.revision == revisions.current, change.running is none, change.values == leg.values
  claim if changes.judge(declaration, revisions, current, change) returns verdict {
    verdict is :accepted(setup) and setup == leg.outcome
  }

  prove every after: Setup {
    if is_outcome(change, current, after) {
      may_move(declaration, current, after) and after == leg.outcome
    }
  } by {
    prove every name: Text {
      value_in(current, name) == value_in(expected, name)
        and value_in(after, name) == value_in(leg.outcome, name)
    }

    prove every constraint in declaration.constraints {
      obeys(constraint, current, after) == obeys(constraint, expected, leg.outcome)
    }
  }
}

spec fn can_plan(declaration: Declaration, present: Setup, wish: Wish) -> Bool {
  is_computable(declaration, present)
    and satisfies(declaration, present)
    and wish.repeats_no_name()
    and every name: Text {
      if is_involved(wish, name) { declaration.settings.has(name) }
    }
}

// The wanted settings come first, in the setup's order, and then those to adjust, in the wish's.
fn Wish.names_in_order(self, present: Setup) -> List<Text> {
  proved require @repeats_no_name(), every name, _ in @values { present.values.has(name) }
  claim result.all_distinct(name => name)
  claim every name: Text { result.has(name) == is_involved(self, name) }

  present.values.keys().filter(name => @values.has(name)) + @adjust
}

// If it needn't be exact, the end has the wanted values only as nearly as it can.
fn nearest_end(
  declaration: Declaration,
  present: Setup,
  wish: Wish,
  is_exact: Bool,
  edit budget: Budget,
) -> Setup? fails TooHard {
  proved require can_plan(declaration, present, wish)
  spec values = if is_exact { wish.values } else { Map<Text, Value>() }
  claim if succeeds {
    if result is some(end) {
      is_end(declaration, present, wish, values, end)
    } else {
      not has_end(declaration, present, wish, values)
    }
  }

  names = wish.names_in_order(present)
  goals = names.map(name => match wish.values.get(name) {
    some(target) if is_exact => Goal.between(name, target, target)
    some(target) => Goal { name, target }
    none => Goal { name, target: present.value(name) }
  })

  prove every name: Text { has_goal(goals, name) == is_involved(wish, name) }
  relaxed = without_pacing(declaration, proof_only(present))
  prove every end: Setup {
    is_end(declaration, present, wish, values, end)
      == (is_within(goals, present, end) and may_move(relaxed, present, end))
  }

  moves.nearest(relaxed, present, goals, edit budget)
}

// Leaves out each `change` rule that only slows a setting down, so one change can reach any end.
fn without_pacing(declaration: Declaration, present: ProofOnly<Setup>) -> Declaration {
  proved require is_computable(declaration, present), satisfies(declaration, present)
  claim identical(result.settings, declaration.settings)
  claim is_computable(result, present) and satisfies(result, present)
  claim every end: Setup {
    may_move(result, present, end)
      == (satisfies(declaration, end) and keeps_locks(declaration, present, end))
  }

  binding = declaration.constraints.filter(constraint => binds_an_end(constraint, declaration))
  Declaration { ..declaration, constraints: binding }
}

fn binds_an_end(constraint: Constraint, declaration: Declaration) -> Bool {
  :change(limit) = constraint.rule else return true
  limit.max < declaration.settings[limit.of].step
}

// Returns none if it gets stuck, or takes too many changes.
fn route(
  declaration: Declaration,
  present: Setup,
  wish: Wish,
  end: Setup,
  edit budget: Budget,
) -> List<Leg>? fails TooHard {
  proved require can_plan(declaration, present, wish),
    is_end(declaration, present, wish, wish.values, end)
  claim if succeeds and result is some(legs) { is_route(declaration, present, legs, end) }

  names = wish.names_in_order(present)
  var legs = List<Leg>(), current = present
  while current != end {
    invariant legs.size <= max_changes and identical(current, setup_after(present, legs, legs.size))

    if legs.size == max_changes { return none }

    leg = next_leg(declaration, current, names, end, edit budget)
    if leg.values.is_empty() { return none }
    current = leg.outcome
    legs.push(leg)
  }

  legs
}

fn next_leg(
  declaration: Declaration,
  current: Setup,
  names: [Text],
  end: Setup,
  edit budget: Budget,
) -> Leg fails TooHard {
  proved require is_computable(declaration, current),
    satisfies(declaration, current),
    satisfies(declaration, end)
  proved require names.all_distinct(name => name),
    every name in names { declaration.settings.has(name) }
  claim if succeeds {
    is_leg(declaration, current, result, end)
      and is_computable(declaration, result.outcome)
      and satisfies(declaration, result.outcome)
  }

  var goals = List<Goal>()
  for at, name in names {
    invariant goals.size == at and every done in 0..at {
      goals[done] == Goal.between(names[done], current.value(names[done]), end.value(names[done]))
    }

    goals.push(Goal.between(name, current.value(name), end.value(name)))
  }

  outcome = moves.nearest(declaration, current, goals, edit budget)
    else panic("a change that moves nothing is acceptable")
  prove every name: Text { outcome.values.has(name) == current.values.has(name) }

  var values = outcome.values
  values.retain((name, value) => current.values.get(name) != value)
  Leg { values, outcome }
}
