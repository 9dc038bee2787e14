// Why the search loses no solution.
part of search

// Whether it's within the other box, and isn't empty.
spec fn is_part_of(part: [Span], box: [Span]) -> Bool {
  part.size == box.size
    and every at in 0..box.size { box[at].low <= part[at].low <= part[at].high <= box[at].high }
}

spec fn is_covered(point: [Int], candidates: [Candidate]) -> Bool {
  any each in candidates { is_inside(point, each.box) }
}

spec fn Addend.least_in(self, box: [Span]) -> Int {
  span = box.get(@axis) else return 0
  span.least(@times)
}

spec fn Addend.most_in(self, box: [Span]) -> Int {
  span = box.get(@axis) else return 0
  span.most(@times)
}

spec fn least_of(addends: [Addend], box: [Span]) -> Int { addends.sum(each => each.least_in(box)) }
spec fn most_of(addends: [Addend], box: [Span]) -> Int { addends.sum(each => each.most_in(box)) }

proof fn addend_is_bounded(addend: Addend, box: [Span], point: [Int]) {
  require is_inside(point, box)
  claim addend.least_in(box) <= addend.at(point) <= addend.most_in(box)
}

// A sum is at least as far from its least, and from its most, as any one of its addends is.
proof fn sum_is_bounded(addends: [Addend], box: [Span], point: [Int]) {
  require is_inside(point, box)
  claim least_of(addends, box) <= sum_at(addends, point) <= most_of(addends, box)
  claim every each in addends {
    each.at(point) - each.least_in(box) <= sum_at(addends, point) - least_of(addends, box)
      and each.most_in(box) - each.at(point) <= most_of(addends, box) - sum_at(addends, point)
  }

  if addends.last() is some(last) {
    sum_is_bounded(addends[..addends.size - 1], box, point)
    addend_is_bounded(last, box, point)
  }
}

spec fn Addend.is_fixed_in(self, box: [Span]) -> Bool {
  span = box.get(@axis) else return true
  span.low >= span.high
}

spec fn Row.is_fixed_in(self, box: [Span]) -> Bool {
  every each in @addends { each.is_fixed_in(box) }
}

proof fn fixed_rows_stay(rows: [Row], box: [Span], point: [Int], other: [Int]) {
  require is_inside(point, box), is_inside(other, box), every row in rows { row.is_fixed_in(box) }
  claim every row in rows { row.total_at(point) == row.total_at(other) }
}

spec fn Addend.moves_by(self, stride: Int, box: [Span]) -> Bool {
  @is_fixed_in(box) or @times == 0 or (stride > 0 and @times % stride == 0)
}

proof fn sum_moves_in_strides(addends: [Addend], box: [Span], point: [Int], stride: Int) {
  require is_inside(point, box), stride > 0, every each in addends { each.moves_by(stride, box) }
  claim (sum_at(addends, point) - least_of(addends, box)) % stride == 0

  if addends.last() is some(last) {
    sum_moves_in_strides(addends[..addends.size - 1], box, point, stride)
  }
}
