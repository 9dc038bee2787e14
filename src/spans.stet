// An unbroken run of whole numbers, as ranges.stet and search.stet work them out.

// Both ends are included, so it's empty if `low` is over `high`.
pub data Span { low: Int, high: Int }

pub const everything = Span { low: Int.min_value(), high: Int.max_value() }
pub const nothing = Span { low: 1, high: 0 }

pub spec fn Span.has(self, x: Int) -> Bool { @low <= x <= @high }

pub fn Span.overlap(self, other: Span) -> Span {
  Span { low: max(@low, other.low), high: min(@high, other.high) }
}

// `own` gets a span to itself, since a search's guess is often right, and each side is halved.
pub fn Span.cut_around(self, own: Int) -> List<Span> {
  proved require @low <= own <= @high
  claim every span in result { @low <= span.low <= span.high <= @high }
  claim every x in @low..=@high {
    any span in result { span.low <= x <= span.high }
  }

  below = own - (own - @low) / 2
  above = own + (@high - own) / 2
  [
    Span { low: @low, high: below - 1 },
    Span { low: below, high: own - 1 },
    Span { low: own, high: own },
    Span { low: own + 1, high: above },
    Span { low: above + 1, high: @high },
  ].filter(span => span.low <= span.high)
}

// Keeps each x for which `times * x` is within `rise` of its least, and `fall` of its most.
pub fn Span.narrowed(self, times: Int, rise: Int, fall: Int) -> Span {
  proved require rise >= 0, fall >= 0, @low <= @high
  claim @low <= result.low and result.high <= @high
  claim every x in @low..=@high {
    if times * x - @least(times) <= rise and @most(times) - times * x <= fall {
      result.low <= x <= result.high
    }
  }

  size = times.abs()
  if size * (@high - @low) <= min(rise, fall) { return self }

  (up, down) = if times > 0 { (rise, fall) } else { (fall, rise) }
  Span { low: @high - min(down / size, @high - @low), high: @low + min(up / size, @high - @low) }
}

pub spec fn Span.least(self, times: Int) -> Int {
  times * if times > 0 { @low } else { @high }
}

pub spec fn Span.most(self, times: Int) -> Int {
  times * if times > 0 { @high } else { @low }
}
