type Small = Int where 0 <= it <= 12

fn spans_of(ends: [(Small, Small)]) -> List<Span> {
  ends.map(((a, b)) => Span { low: 2 * min(a, b), high: 2 * max(a, b) })
}

// The numbers that are in any of the spans. Their ends are even, so a gap always has one in it.
fn points_in(spans: [Span]) -> List<i128> {
  points = List.filled_by(25, point => i128(point))
  points.filter(point => spans.any(span => span.low <= point <= span.high))
}

test "a union and an intersection hold the right points" (
  a: List<(Small, Small)>,
  b: List<(Small, Small)>,
) {
  (left, right) = (union(spans_of(a)), union(spans_of(b)))
  expect points_in(left) == points_in(spans_of(a))
  for i in 1..left.size { expect left[i - 1].high < left[i].low }
  expect points_in(intersection(left, right))
    == points_in(left).filter(point => points_in(right).has(point))
}

test "a span is narrowed to its first and last points in the set" (
  limits: (Small, Small),
  set: List<(Small, Small)>,
) {
  (span, spans) = (spans_of([limits])[0], union(spans_of(set)))
  inside = points_in([span]).filter(point => points_in(spans).has(point))
  expect narrow(span, spans)
    == inside.first().map(low => Span { low, high: inside[inside.size - 1] })
}
