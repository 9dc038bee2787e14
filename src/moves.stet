// Finds the acceptable change that brings some settings nearest their targets, by putting the
// declaration's rules in the terms of search.stet.
import ./constraints { factor_scale, Setup }
import ./declaration { Constraint, Declaration, Ratio, Value }
import ./search { Addend, Axis, Budget, Row, Span, TooHard }

// A setting that may move, from `low` to `high`.
pub data Goal {
  name: Text,
  target: Value,
  low: Value = -2_147_483_648,
  high: Value = 2_147_483_647,
}

// It may go neither back beyond `start`, nor on past its target.
pub fn Goal.between(name: Text, start: Value, target: Value) -> Goal {
  Goal { name, target, low: min(start, target), high: max(start, target) }
}

// The first goal matters most, and all else stays as it is. Returns none if no change would do.
pub fn nearest(
  declaration: Declaration,
  before: Setup,
  goals: [Goal],
  edit budget: Budget,
) -> Setup? fails TooHard {
  var space = Space { before }, box = List<Span>()
  for at, goal in goals {
    setting = declaration.settings[goal.name]
    space.positions[goal.name] = at
    space.axes.push(Axis { step: setting.step, target: goal.target })
    box.push(Span {
      low: max(goal.low, setting.min).ceil_div(setting.step),
      high: min(goal.high, setting.max).floor_div(setting.step),
    })
  }

  rows = declaration.constraints.flat_map(constraint => space.rows_for(constraint))
  point = try search.nearest(space.axes, box, rows, edit budget)

  var after = before
  for at, goal in goals {
    after.values[goal.name] = Value(point[at] * space.axes[at].step)
  }

  after
}

// Each setting that may move has an axis, and the others keep the values that they had before.
type Space { before: Setup, axes: List<Axis> = [], positions: Map<Text, Size> = Map() }

fn Space.rows_for(self, constraint: Constraint) -> List<Row> {
  if not constraints.applies(constraint, @before, @before) { return [] }

  match constraint.rule {
    :sum(sum) => {
      var row = Row { min: sum.min.map(min => min), max: sum.max.map(max => max) }
      for term in sum.terms { @add(edit row, term.of, term.times) }
      [row]
    }
    :ratio(ratio) => {
      var rows = List<Row>()
      if ratio.min is some(min) { rows.push(@excess(Row { min: 0 }, ratio, min.units)) }
      if ratio.max is some(max) { rows.push(@excess(Row { max: 0 }, ratio, max.units)) }
      rows
    }
    :change(limit) => {
      was = @before.value(limit.of)
      var row = Row { min: was - limit.max, max: was + limit.max }
      @add(edit row, limit.of, 1)
      [row]
    }
  }
}

// Adds `factor_scale * of - factor * to` to the row.
fn Space.excess(self, take row: Row, ratio: Ratio, factor: Int) -> Row {
  @add(edit row, ratio.of, factor_scale)
  @add(edit row, ratio.to, -factor)
  row
}

fn Space.add(self, edit row: Row, name: Text, times: Int) {
  if @positions.get(name) is some(axis) {
    row.add(Addend { axis, times: times * @axes[axis].step })
  } else {
    row.constant += times * @before.value(name)
  }
}
