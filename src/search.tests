const wide = Span { low: -2_000_000_000, high: 2_000_000_000 }

fn row(times: [Int], min: Int?, max: Int?) -> Row {
  Row { addends: List.filled_by(times.size, axis => Addend { axis, times: times[axis] }), min, max }
}

// Searches a wide box, with little work to spare.
fn nearest_to(targets: [Int], rows: [Row], step: Step = 1) -> List<Int>? {
  var budget = Budget { left: 100_000 }
  axes = targets.map(target => Axis { step, target })
  nearest(axes, List.filled(axes.size, wide), rows, edit budget)
}

test "a target between two steps gets the nearer, or on a tie the lower" {
  expect nearest_to([604, 605, 606, -604, -605, -606], [], step: 10) == [60, 60, 61, -60, -61, -61]
}

test "the first axis matters most" {
  expect nearest_to([30, 20], [row([1, 1], 10, 10)]) == [30, -20]
  expect nearest_to([31, 20], [row([1, 2], 10, 10)]) == [30, -10]
}

test "even numbers never add up to an odd one, however many there are to try" {
  expect nearest_to([0, 0, 0], [row([2, 4, -6], 7, 7)]) is none
}

test "a search that runs out of work gives no answer" {
  var budget = Budget { left: 10 }
  expect nearest([Axis { step: 1, target: 0 }], [wide], [], edit budget) fails TooHard {}
}

type Small = Int where -6 <= it <= 6
type SmallStep = Int where 1 <= it <= 3
data SmallRow { times: [Small; 3], min: Small?, max: Small? }
type SmallRows = List<SmallRow> where it.size <= 3

test "it finds what trying every point does" (
  rows: SmallRows,
  steps: [SmallStep; 3],
  targets: [Small; 3],
) {
  var solutions = List<List<Int>>()
  for x in -4..=4 {
    for y in -2..=6 {
      for z in -5..=1 {
        is_solution = rows.all(each => {
          total = each.times[0] * x + each.times[1] * y + each.times[2] * z
          not (each.min is some(min) and total < min)
            and not (each.max is some(max) and total > max)
        })

        if is_solution { solutions.push([x, y, z]) }
      }
    }
  }

  expected = solutions.min_by(point => {
    List.filled_by(3, at => ((point[at] * steps[at] - targets[at]).abs(), point[at]))
  })

  var budget = Budget { left: 1_000_000 }
  expect expected == nearest(
    List.filled_by(3, at => Axis { step: steps[at], target: targets[at] }),
    [Span { low: -4, high: 4 }, Span { low: -2, high: 6 }, Span { low: -5, high: 1 }],
    rows.map(each => row(each.times.map(n => Int(n)), each.min.map(n => n), each.max.map(n => n))),
    edit budget,
  )
}
