// Finds the point of whole numbers that satisfies some linear bounds, and is nearest a target.
//
// It keeps a heap of boxes that between them hold every solution, and always looks at the box with
// the nearest point. If that point is a solution, then no other can be nearer. If it isn't, the box
// is cut into parts, and each loses the edges where no solution can be.
import ./declaration { Step, Value }

// A coordinate is a number of steps, and the target needn't be on one.
pub data Axis { step: Step, target: Value }

// Both ends are included, so it's empty if `low` is over `high`. A box has one for each axis.
pub data Span { low: Int, high: Int }

pub data Addend { axis: Size, times: Int }

// The total of its constant and its addends has to be from `min` to `max`.
pub data Row { constant: Int = 0, addends: List<Addend> = [], min: Int? = none, max: Int? = none }

// An axis gets one addend, or else the search wouldn't see that two of them cancel out.
pub fn Row.add(edit self, addend: Addend) {
  if @addends.find_where(each => each.axis == addend.axis) is some(at) {
    @addends[at].times += addend.times
  } else {
    @addends.push(addend)
  }
}

// It counts work and not time, so that a search ends in the same way on any machine, however busy.
// A unit is about what it takes to look at one addend.
pub data Budget { left: Int }

pub data TooHard {}

pub fn Budget.spend(edit self, work: Size) fails TooHard {
  if work > @left { fail TooHard {} }
  @left -= work
}

// Rows that nearly cancel out can go on taking slivers off a box, and then it's better to cut it.
const max_rounds = 8

// The heap may hold this many spans, which take some 50 MB.
const max_spans = 1 << 20

type Candidate { box: List<Span>, ranks: List<Int> }

// The first axis matters most, then the second, and so on. Returns none if there's no solution.
pub fn nearest(axes: [Axis], box: [Span], rows: [Row], edit budget: Budget) -> List<Int>?
    fails TooHard {
  if box.any(span => span.low > span.high) { return none }

  tight = rows.filter(row => not row.holds_throughout(box))
  work = tight.sum(row => 3 + row.addends.size)
  var candidates = Heap<Candidate>(), parts: List<List<Span>> = [copy box]
  loop {
    for part in take parts {
      budget.spend(40 + 4 * axes.size)
      if narrowed(part, tight, work, edit budget) is some(smaller) {
        ranks = List.filled_by(axes.size, at => axes[at].rank(axes[at].nearest_in(smaller[at])))
        candidates.push(Candidate { box: smaller, ranks }, is_nearer)
      }
    }

    if candidates.size * axes.size > max_spans { fail TooHard {} }

    best = try candidates.pop(is_nearer)
    point = List.filled_by(axes.size, at => axes[at].nearest_in(best.box[at]))
    budget.spend(work)
    if tight.all(row => row.holds_at(point)) { return point }
    parts = parts_of(best.box, point, tight)
  }
}

fn is_nearer(first: Candidate, second: Candidate) -> Bool { first.ranks < second.ranks }

// A nearer coordinate has a lower rank, and so has the lower of two that are equally near.
fn Axis.rank(self, steps: Int) -> Int {
  over = steps * @step - @target
  if over > 0 { 2 * over + 1 } else { -2 * over }
}

fn Axis.nearest_in(self, span: Span) -> Int {
  below = @target.floor_div(@step)
  best = if @rank(below + 1) < @rank(below) { below + 1 } else { below }
  best.clamp(span.low, span.high)
}

fn Row.admits(self, total: Int) -> Bool { (@min else total) <= total <= (@max else total) }

fn Row.holds_at(self, point: [Int]) -> Bool {
  @admits(@constant + @addends.sum(addend => addend.times * point[addend.axis]))
}

fn Row.holds_throughout(self, box: [Span]) -> Bool {
  totals = @totals(box)
  @admits(totals.low) and @admits(totals.high)
}

// The least and the most that it can add up to in the box.
fn Row.totals(self, box: [Span]) -> Span {
  var low = @constant, high = @constant
  for addend in @addends {
    span = box[addend.axis]
    low += addend.times * if addend.times > 0 { span.low } else { span.high }
    high += addend.times * if addend.times > 0 { span.high } else { span.low }
  }

  Span { low, high }
}

// ## Cutting a box

// Cuts the box along the first axis that could mend a row that the point breaks. The point's own
// coordinate gets a part to itself, since it's often right, and each side of that is halved.
fn parts_of(box: [Span], point: [Int], rows: [Row]) -> List<List<Span>> {
  axis = rows
      .filter(row => not row.holds_at(point))
      .flat_map(row => row.addends.map(addend => addend.axis))
      .filter(at => box[at].low < box[at].high)
      .min()
    else return []

  Span { low, high } = box[axis]
  own = point[axis]
  starts = [low, own - (own - low) / 2, own, own + 1, own + 1 + (high - own) / 2, high + 1]

  var parts = List<List<Span>>()
  for at in 0..5 {
    if starts[at] < starts[at + 1] {
      var part = copy box
      part[axis] = Span { low: starts[at], high: starts[at + 1] - 1 }
      parts.push(part)
    }
  }

  parts
}

// ## Narrowing a box

// Returns a box that has all of this one's solutions, or none if it's plain that there aren't any.
fn narrowed(take box: List<Span>, rows: [Row], work: Size, edit budget: Budget) -> List<Span>?
    fails TooHard {
  for _ in 0..max_rounds {
    budget.spend(3 * work)
    var is_settled = true
    for row in rows {
      match row.narrow(edit box) {
        :emptied => return none
        :shrank => is_settled = false
        :unchanged => {}
      }
    }

    if is_settled { break }
  }

  box
}

type Narrowing = emptied | shrank | unchanged

// No addend can rise over its least by more than the whole sum may, or fall further below its most.
fn Row.narrow(self, edit box: [Span]) -> Narrowing {
  totals = @totals(box)
  rise = (@max else totals.high) - totals.low
  fall = totals.high - (@min else totals.low)
  if rise < 0 or fall < 0 { return :emptied }

  // The sum moves in strides, which may step right over its bounds, as even numbers miss an odd
  // one.
  if @min is some(min) and min > totals.low and @max is not none {
    stride = @stride(box)
    if stride > 1 and totals.low + rise / stride * stride < min { return :emptied }
  }

  var narrowing = Narrowing.unchanged
  for addend in @addends {
    Span { low, high } = box[addend.axis]
    size = addend.times.abs()
    if size * (high - low) > min(rise, fall) {
      (up, down) = if addend.times > 0 { (rise, fall) } else { (fall, rise) }
      span = Span { low: max(low, high - down / size), high: min(high, low + up / size) }
      if span.low > span.high { return :emptied }
      box[addend.axis] = span
      narrowing = :shrank
    }
  }

  narrowing
}

// Any two of its totals in the box differ by a multiple of this.
fn Row.stride(self, box: [Span]) -> Int {
  var stride = 0
  for addend in @addends {
    if stride != 1 and box[addend.axis].low < box[addend.axis].high {
      stride = stride.gcd(addend.times)
    }
  }

  stride
}
