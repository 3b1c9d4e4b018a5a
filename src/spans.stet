// Ranges of pressures or airflows, and sets of them as lists of spans that are in order and don't
// overlap.

pub data Span { low: i128, high: i128 } where low <= high

pub spec fn Span.has(self, point: Int) -> Bool { @low <= point <= @high }

pub spec fn holds(spans: [Span], point: Int) -> Bool {
  any span in spans { span.has(point) }
}

pub spec fn is_in_order(spans: [Span]) -> Bool {
  every later in 0..spans.size {
    every earlier in 0..later { spans[earlier].high < spans[later].low }
  }
}

pub fn between(low: i128, high: i128) -> Span? {
  if low <= high { Span { low, high } } else { none }
}

pub fn Span.overlap(self, other: Span) -> Span? {
  between(max(@low, other.low), min(@high, other.high))
}

// These two take none for a span with no points.
pub fn common(left: Span?, right: Span?) -> Span? { (try left).overlap(try right) }

pub fn hull(left: Span?, right: Span?) -> Span? {
  a = left else return right
  b = right else return a
  Span { low: min(a.low, b.low), high: max(a.high, b.high) }
}

// Returns the parts up to `point` and from it on. Both have it, so that nothing falls between two
// whole numbers.
pub fn Span.cut_at(self, point: i128) -> (Span?, Span?) {
  (between(@low, min(@high, point)), between(max(@low, point), @high))
}

// All that could come of adding a point in each span, or of subtracting one.
pub fn Span.plus(self, other: Span) -> Span {
  Span { low: @low + other.low, high: @high + other.high }
}

pub fn Span.minus(self, other: Span) -> Span {
  Span { low: @low - other.high, high: @high - other.low }
}

pub fn union(spans: [Span]) -> List<Span> {
  claim is_in_order(result)
  claim every point: i128 {
    if holds(spans, point) { holds(result, point) }
  }

  sorted = spans.sorted_by(span => span.low)
  var merged = List<Span>()
  for at, span in sorted {
    invariant every later in at..sorted.size {
      every done in merged { done.low <= sorted[later].low }
    }

    invariant every done in sorted[..at] {
      any outer in merged { outer.low <= done.low and done.high <= outer.high }
    }

    if edit merged.last() is some(last) and span.low <= last.high {
      last = Span { low: last.low, high: max(last.high, span.high) }
    } else {
      merged.push(span)
    }
  }

  merged
}

pub fn intersection(left: [Span], right: [Span]) -> List<Span> {
  proved require is_in_order(left), is_in_order(right)
  claim is_in_order(result)
  claim every point: i128 {
    if holds(left, point) and holds(right, point) { holds(result, point) }
  }

  var both = List<Span>(), i = 0, j = 0
  while i < left.size and j < right.size {
    invariant if i < left.size and j < right.size {
      every done in both { done.high < max(left[i].low, right[j].low) }
    }

    // A span is only passed over once all its overlaps have been kept.
    invariant every a in 0..left.size {
      every b in 0..right.size {
        if (a < i or b < j) and left[a].overlap(right[b]) is some(span) { both.has(span) }
      }
    }

    if left[i].overlap(right[j]) is some(span) { both.push(span) }
    if left[i].high < right[j].high { i += 1 } else { j += 1 }
  }

  both
}

// Returns the smallest span that holds all that `spans` has within `limits`.
pub fn narrow(limits: Span, spans: [Span]) -> Span? {
  proved require is_in_order(spans)
  claim every point: i128 {
    if limits.has(point) and holds(spans, point) { result is some(span) and span.has(point) }
  }

  first = try spans.first_where(span => span.high >= limits.low)
  last = try spans.last_where(span => span.low <= limits.high)
  between(max(first.low, limits.low), min(last.high, limits.high))
}
