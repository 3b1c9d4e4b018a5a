// Sets of pressures, as lists of spans that are in order and don't overlap.

pub data Span { low: F64, high: F64 }

pub fn union(take spans: List<Span>) -> List<Span> {
  var merged = List<Span>()
  for span in spans.sorted_by(span => span.low) {
    if edit merged.last() is some(last) and span.low <= last.high {
      last.high = max(last.high, span.high)
    } else {
      merged.push(span)
    }
  }

  merged
}

pub fn intersection(left: [Span], right: [Span]) -> List<Span> {
  var common = List<Span>(), i = 0, j = 0
  while i < left.size and j < right.size {
    span = Span { low: max(left[i].low, right[j].low), high: min(left[i].high, right[j].high) }
    if span.low <= span.high { common.push(span) }
    if left[i].high < right[j].high { i += 1 } else { j += 1 }
  }

  common
}

// Returns the smallest span that holds all that `spans` has within `limits`.
pub fn narrow(limits: Span, spans: [Span]) -> Span? {
  first = try spans.first_where(span => span.high >= limits.low)
  last = try spans.last_where(span => span.low <= limits.high)
  if first.low > limits.high { return none }
  Span { low: max(first.low, limits.low), high: min(last.high, limits.high) }
}
