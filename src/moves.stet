// Finds the acceptable change that brings some settings nearest their targets, by putting the
// declaration's rules in the terms of search.stet.
import ./constraints { factor_scale, Setup }
import ./declaration { Constraint, Declaration, Ratio, Setting, Value }
import ./meaning {
  is_computable, is_computable_rule, keeps_limits, may_move, obeys, satisfies, total_of, value_in,
}
import ./search { Addend, Axis, Budget, is_inside, Row, solves, TooHard }
import ./spans { Span }

// A setting that may move, from `low` to `high`.
pub data Goal {
  name: Text,
  target: Value,
  low: Value = -2_147_483_648,
  high: Value = 2_147_483_647,
}

// It may go neither back beyond `start`, nor on past its target.
pub fn Goal.between(name: Text, start: Value, target: Value) -> Goal {
  Goal { name, target, low: min(start, target), high: max(start, target) }
}

// Whether each goal's setting is within its bounds, and all else is as it was.
pub spec fn is_within(goals: [Goal], before: Setup, after: Setup) -> Bool {
  after.running == before.running
    and (every goal in goals {
      after.values.has(goal.name) and goal.low <= value_in(after, goal.name) <= goal.high
    })
    and every name: Text {
      has_goal(goals, name) or after.values.get(name) == before.values.get(name)
    }
}

pub spec fn has_goal(goals: [Goal], name: Text) -> Bool {
  any goal in goals { goal.name == name }
}

pub spec fn are_sound(goals: [Goal], declaration: Declaration) -> Bool {
  goals.all_distinct(goal => goal.name)
    and every goal in goals { declaration.settings.has(goal.name) }
}

// The first goal matters most. Returns none if no change would do.
pub fn nearest(
  declaration: Declaration,
  before: Setup,
  goals: [Goal],
  edit budget: Budget,
) -> Setup? fails TooHard {
  proved require is_computable(declaration, before), satisfies(declaration, before)
  proved require are_sound(goals, declaration)
  claim if succeeds and result is some(after) {
    is_within(goals, before, after) and may_move(declaration, before, after)
  }

  claim if succeeds and result is none {
    every after: Setup {
      not (is_within(goals, before, after) and may_move(declaration, before, after))
    }
  }

  space = Space.of(declaration, before, goals)
  box = goals.map(goal => goal.span(declaration.settings[goal.name]))
  rows = space.rows(declaration)
  point = search.nearest(space.axes, box, rows, edit budget) else {
    prove every after: Setup {
      if is_within(goals, before, after) and may_move(declaration, before, after) { false }
    } by {
      spec witness = point_of(after, goals, declaration)
      prove space.matches(after, witness)
      prove is_inside(witness, box)
    }

    return none
  }

  var after = before
  for at, goal in goals {
    invariant every done in 0..at {
      after.values.get(goals[done].name) is some(value)
        and value == point[done] * space.axes[done].step
    }

    after.values[goal.name] = Value(point[at] * space.axes[at].step)
  }

  prove space.matches(after, point)
  prove every goal in goals {
    keeps_limits(declaration.settings[goal.name], value_in(after, goal.name))
      and goal.low <= value_in(after, goal.name) <= goal.high
  }

  after
}

spec fn point_of(setup: Setup, goals: [Goal], declaration: Declaration) -> [Int] {
  goals.map(goal => value_in(setup, goal.name) / (declaration.settings.get(goal.name)?.step else 1))
}

// The numbers of steps that are within both its bounds and the setting's.
fn Goal.span(self, setting: Setting) -> Span {
  claim every steps: Int {
    (result.low <= steps <= result.high)
      == (@low <= steps * setting.step <= @high
        and setting.min <= steps * setting.step <= setting.max)
  }

  Span {
    low: max(@low, setting.min).ceil_div(setting.step),
    high: min(@high, setting.max).floor_div(setting.step),
  }
}

// Each setting that may move has an axis, and the others keep the values that they had before.
type Space { before: Setup, axes: List<Axis> = [], positions: Map<Text, Size> = Map() }

fn Space.of(declaration: Declaration, before: Setup, goals: [Goal]) -> Space {
  proved require are_sound(goals, declaration)
  claim identical(result.before, before) and result.axes.size == goals.size
  claim every at, goal in goals {
    result.positions.get(goal.name) == at
      and result.axes[at].step == declaration.settings[goal.name].step
  }

  claim every name, at in result.positions { at < goals.size and goals[at].name == name }

  var space = Space { before }
  for at, goal in goals {
    space.positions[goal.name] = at
    space.axes.push(Axis { step: declaration.settings[goal.name].step, target: goal.target })
  }

  space
}

// Whether the point stands for the setup.
spec fn Space.matches(self, setup: Setup, point: [Int]) -> Bool {
  setup.running == @before.running and every name: Text {
    value_in(setup, name)
      == if @positions.get(name) is some(axis) {
        (point.get(axis) else 0) * (@axes.get(axis)?.step else 0)
      } else {
        value_in(@before, name)
      }
  }
}

fn Space.rows(self, declaration: Declaration) -> List<Row> {
  proved require is_computable(declaration, @before)
  claim every setup: Setup {
    every point: List<Int> {
      if @matches(setup, point) {
        solves(point, result)
          == every constraint in declaration.constraints { obeys(constraint, @before, setup) }
      }
    }
  }

  var rows = List<Row>()
  for constraint in declaration.constraints { rows += @rows_for(constraint) }

  rows
}

fn Space.rows_for(self, constraint: Constraint) -> List<Row> {
  proved require is_computable_rule(constraint.rule, @before)
  claim every setup: Setup {
    every point: List<Int> {
      if @matches(setup, point) { solves(point, result) == obeys(constraint, @before, setup) }
    }
  }

  if not constraints.applies(constraint, @before, @before) { return [] }

  match constraint.rule {
    :sum(sum) => {
      var row = Row { min: sum.min.map(min => min), max: sum.max.map(max => max) }
      for at, term in sum.terms {
        invariant every setup: Setup {
          every point: List<Int> {
            if @matches(setup, point) { row.total_at(point) == total_of(sum.terms[..at], setup) }
          }
        }

        @add(edit row, term.of, term.times)
      }

      [row]
    }
    :ratio(ratio) => {
      var rows = List<Row>()
      if ratio.min is some(min) { rows.push(@excess(Row { min: 0 }, ratio, min.units)) }
      if ratio.max is some(max) { rows.push(@excess(Row { max: 0 }, ratio, max.units)) }
      rows
    }
    :change(limit) => {
      was = @before.value(limit.of)
      var row = Row { min: was - limit.max, max: was + limit.max }
      @add(edit row, limit.of, 1)
      [row]
    }
  }
}

// Adds `factor_scale * of - factor * to` to the row.
fn Space.excess(self, take row: Row, ratio: Ratio, factor: Int) -> Row {
  proved require @before.values.has(ratio.of), @before.values.has(ratio.to)

  @add(edit row, ratio.of, factor_scale)
  @add(edit row, ratio.to, -factor)
  row
}

fn Space.add(self, edit row: Row, name: Text, times: Int) {
  proved require @before.values.has(name)
  claim row.min == old row.min and row.max == old row.max
  claim every setup: Setup {
    every point: List<Int> {
      if @matches(setup, point) {
        row.total_at(point) == (old row).total_at(point) + times * value_in(setup, name)
      }
    }
  }

  if @positions.get(name) is some(axis) {
    row.add(Addend { axis, times: times * @axes[axis].step })
  } else {
    row.constant += times * @before.value(name)
  }
}
