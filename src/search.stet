// Finds the point of whole numbers that satisfies some linear bounds, and is nearest a target.
//
// It keeps a heap of boxes that between them hold every solution, and always looks at the box with
// the nearest point. If that point is a solution, then no other can be nearer. If it isn't, the box
// is cut into parts, and each loses the edges where no solution can be.
import ./declaration { Step, Value }
import ./spans { Span }

part search_lemmas

// A coordinate is a number of steps, and the target needn't be on one. A box has a span for each
// axis.
pub data Axis { step: Step, target: Value }

pub data Addend { axis: Size, times: Int }

// The total of its constant and its addends has to be from `min` to `max`.
pub data Row { constant: Int = 0, addends: List<Addend> = [], min: Int? = none, max: Int? = none }

// An axis gets one addend, or else the search wouldn't see that two of them cancel out.
pub fn Row.add(edit self, addend: Addend) {
  claim @min == old @min and @max == old @max
  claim every point: List<Int> {
    @total_at(point) == (old self).total_at(point) + addend.at(point)
  }

  if @addends.find_where(each => each.axis == addend.axis) is some(at) {
    @addends[at].times += addend.times
  } else {
    @addends.push(addend)
  }
}

// It counts work and not time, so that a search ends in the same way on any machine, however busy.
// A unit is about what it takes to look at one addend.
pub data Budget { left: Int }

pub data TooHard {}

pub fn Budget.spend(edit self, work: Size) fails TooHard {
  if work > @left { fail TooHard {} }
  @left -= work
}

// Rows that nearly cancel out can go on taking slivers off a box, and then it's better to cut it.
const max_rounds = 8

// The heap may hold this many spans, which take some 50 MB.
const max_spans = 1 << 20

type Candidate { box: List<Span>, ranks: List<Int> }

// The first axis matters most, then the second, and so on. Returns none if there's no solution.
pub fn nearest(axes: [Axis], box: [Span], rows: [Row], edit budget: Budget) -> List<Int>?
    fails TooHard {
  proved require axes.size == box.size
  claim if succeeds and result is some(point) { is_inside(point, box) and solves(point, rows) }
  claim if succeeds and result is none {
    every point: List<Int> { not (is_inside(point, box) and solves(point, rows)) }
  }

  if box.any(span => span.low > span.high) { return none }

  tight = rows.filter(row => not row.holds_throughout(box))
  work = tight.sum(row => 3 + row.addends.size)
  var candidates = Heap<Candidate>(), parts: List<List<Span>> = [copy box]
  loop {
    invariant every part in parts { is_part_of(part, box) }
    invariant every each in candidates.items() { is_part_of(each.box, box) }

    // No solution is ever lost, so there's none if the heap runs out.
    invariant every point: List<Int> {
      if is_inside(point, box) and solves(point, tight) {
        (any part in parts { is_inside(point, part) }) or is_covered(point, candidates.items())
      }
    }

    for done, part in parts {
      invariant every each in candidates.items() { is_part_of(each.box, box) }
      invariant every point: List<Int> {
        if is_inside(point, box) and solves(point, tight) {
          (any at in done..parts.size { is_inside(point, parts[at]) })
            or is_covered(point, candidates.items())
        }
      }

      budget.spend(40 + 4 * axes.size)
      if narrowed(part, tight, work, edit budget) is some(smaller) {
        ranks = List.filled_by(axes.size, at => axes[at].rank(axes[at].nearest_in(smaller[at])))
        candidates.push(Candidate { box: smaller, ranks }, is_nearer)
      }
    }

    if candidates.size * axes.size > max_spans { fail TooHard {} }

    best = try candidates.pop(is_nearer)
    point = List.filled_by(axes.size, at => axes[at].nearest_in(best.box[at]))
    budget.spend(work)
    if tight.all(row => row.holds_at(point)) { return point }
    parts = parts_of(best.box, point, tight)
  }
}

fn is_nearer(first: Candidate, second: Candidate) -> Bool { first.ranks < second.ranks }

// A nearer coordinate has a lower rank, and so has the lower of two that are equally near.
fn Axis.rank(self, steps: Int) -> Int {
  over = steps * @step - @target
  if over > 0 { 2 * over + 1 } else { -2 * over }
}

fn Axis.nearest_in(self, span: Span) -> Int {
  claim span.low <= result <= span.high

  below = @target.floor_div(@step)
  best = if @rank(below + 1) < @rank(below) { below + 1 } else { below }
  best.clamp(span.low, span.high)
}

fn Row.admits(self, total: Int) -> Bool { (@min else total) <= total <= (@max else total) }

fn Row.holds_at(self, point: [Int]) -> Bool {
  claim result == @is_met_at(point)

  @admits(@constant + @addends.sum(addend => addend.times * point[addend.axis]))
}

fn Row.holds_throughout(self, box: [Span]) -> Bool {
  claim every point: List<Int> {
    if result and is_inside(point, box) { @is_met_at(point) }
  }

  totals = @totals(box)
  @admits(totals.low) and @admits(totals.high)
}

// The least and the most that it can add up to in the box.
fn Row.totals(self, box: [Span]) -> Span {
  claim result.low == @constant + least_of(@addends, box)
  claim result.high == @constant + most_of(@addends, box)
  claim every point: List<Int> {
    if is_inside(point, box) { result.low <= @total_at(point) <= result.high }
  } by {
    sum_is_bounded(@addends, box, point)
  }

  var low = @constant, high = @constant
  for addend in @addends {
    span = box[addend.axis]
    low += addend.times * if addend.times > 0 { span.low } else { span.high }
    high += addend.times * if addend.times > 0 { span.high } else { span.low }
  }

  Span { low, high }
}

// ## Cutting a box

// Cuts the box along the first axis that could mend a row that the point breaks.
fn parts_of(box: [Span], point: [Int], rows: [Row]) -> List<List<Span>> {
  proved require is_inside(point, box), not solves(point, rows)
  claim every part in result { is_part_of(part, box) }
  claim every other: List<Int> {
    if is_inside(other, box) and solves(other, rows) {
      any part in result { is_inside(other, part) }
    }
  }

  broken = rows.filter(row => not row.holds_at(point))
  axis = first_free_axis(broken, box) else {
    prove every other: List<Int> {
      if is_inside(other, box) {
        every row in broken { not row.is_met_at(other) }
      }
    } by {
      fixed_rows_stay(broken, box, point, other)
    }

    return []
  }

  box[axis].cut_around(point[axis]).map(span => {
    var part = copy box
    part[axis] = span
    part
  })
}

fn first_free_axis(rows: [Row], box: [Span]) -> Size? {
  claim if result is none {
    every row in rows { row.is_fixed_in(box) }
  }

  rows
    .flat_map(row => row.addends.map(addend => addend.axis))
    .filter(at => box[at].low < box[at].high)
    .min()
}

// ## Narrowing a box

// Returns a box that has all of this one's solutions, or none if it's plain that there aren't any.
fn narrowed(take box: List<Span>, rows: [Row], work: Size, edit budget: Budget) -> List<Span>?
    fails TooHard {
  proved require is_part_of(box, box)
  claim if succeeds and result is some(smaller) { is_part_of(smaller, old box) }
  claim if succeeds {
    every point: List<Int> {
      if is_inside(point, old box) and solves(point, rows) {
        result is some(smaller) and is_inside(point, smaller)
      }
    }
  }

  for _ in 0..max_rounds {
    budget.spend(3 * work)
    var is_settled = true
    for row in rows {
      match row.narrow(edit box) {
        :emptied => return none
        :shrank => is_settled = false
        :unchanged => {}
      }
    }

    if is_settled { break }
  }

  box
}

type Narrowing = emptied | shrank | unchanged

// No addend can rise over its least by more than the whole sum may, or fall further below its most.
fn Row.narrow(self, edit box: [Span]) -> Narrowing {
  proved require is_part_of(box, box)
  claim is_part_of(box, old box)
  claim every point: List<Int> {
    if is_inside(point, old box) and @is_met_at(point) {
      result is not :emptied and is_inside(point, box)
    }
  }

  totals = @totals(box)
  rise = (@max else totals.high) - totals.low
  fall = totals.high - (@min else totals.low)
  if rise < 0 or fall < 0 { return :emptied }

  // The total may stride right over its bounds, as even numbers miss an odd one.
  if @min is some(min) and min > totals.low and @max is not none {
    stride = @stride(box)
    if stride > 1 and totals.low + rise / stride * stride < min { return :emptied }
  }

  prove every point: List<Int> {
    if is_inside(point, box) and @is_met_at(point) {
      every addend in @addends {
        addend.at(point) - addend.least_in(box) <= rise
          and addend.most_in(box) - addend.at(point) <= fall
      }
    }
  } by {
    // Whatever one addend is, the others add up to between their least and their most.
    sum_is_bounded(@addends, box, point)
  }

  var narrowing = Narrowing.unchanged
  for addend in @addends {
    invariant every point: List<Int> {
      if is_inside(point, old box) and @is_met_at(point) { is_inside(point, box) }
    }

    span = box[addend.axis].narrowed(addend.times, rise, fall)
    prove box[addend.axis].least(addend.times) >= addend.least_in(old box)
    prove box[addend.axis].most(addend.times) <= addend.most_in(old box)
    prove every point: List<Int> {
      if is_inside(point, old box) and @is_met_at(point) {
        span.low <= point[addend.axis] <= span.high
      }
    }

    if span.low > span.high { return :emptied }
    if span != box[addend.axis] {
      box[addend.axis] = span
      narrowing = :shrank
    }
  }

  narrowing
}

// Any two of its totals in the box differ by a multiple of this.
fn Row.stride(self, box: [Span]) -> Int {
  claim every point: List<Int> {
    if result > 0 and is_inside(point, box) {
      (sum_at(@addends, point) - least_of(@addends, box)) % result == 0
    }
  } by {
    sum_moves_in_strides(@addends, box, point, result)
  }

  var stride = 0
  for addend in @addends {
    invariant stride >= 0

    if stride != 1 and box[addend.axis].low < box[addend.axis].high {
      stride = stride.gcd(addend.times)
    }
  }

  stride
}

// ## What a solution is

pub spec fn is_inside(point: [Int], box: [Span]) -> Bool {
  point.size == box.size and every at in 0..box.size { box[at].low <= point[at] <= box[at].high }
}

pub spec fn solves(point: [Int], rows: [Row]) -> Bool {
  every row in rows { row.is_met_at(point) }
}

pub spec fn Row.is_met_at(self, point: [Int]) -> Bool {
  (if @min is some(min) { min <= @total_at(point) } else { true })
    and (if @max is some(max) { @total_at(point) <= max } else { true })
}

pub spec fn Row.total_at(self, point: [Int]) -> Int { @constant + sum_at(@addends, point) }

pub spec fn sum_at(addends: [Addend], point: [Int]) -> Int { addends.sum(each => each.at(point)) }

pub spec fn Addend.at(self, point: [Int]) -> Int { @times * (point.get(@axis) else 0) }
