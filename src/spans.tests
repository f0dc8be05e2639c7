// Each function is compared with a look at every minute.
type Small = Int where 0 <= it <= 12

fn spans_from(drawn: [(Small, Small)]) -> List<Span> {
  drawn.map(((start, extra)) => Span { start: 2 * start, finish: 2 * start + 1 + extra / 2 })
}

fn has_minute(spans: [Span], minute: Minute) -> Bool {
  spans.any(span => span.start <= minute < span.finish)
}

test "merging keeps the same minutes, in spans that are apart" (drawn: List<(Small, Small)>) {
  (given, joined) = (spans_from(drawn), merged(spans_from(drawn)))
  for minute in -1..35 {
    expect has_minute(joined, minute) == has_minute(given, minute)
  }

  for at in 1..joined.size { expect joined[at - 1].finish < joined[at].start }
}

test "gaps are the minutes that nothing covers" (drawn: List<(Small, Small)>) {
  given = spans_from(drawn)
  found = gaps(given, Span { start: 5, finish: 20 })
  for minute in -1..35 {
    expect has_minute(found, minute) == (5 <= minute < 20 and not has_minute(given, minute))
  }
}

test "a start is inside if each minute of the length is" (
  drawn: List<(Small, Small)>,
  extra: Small,
) {
  given = spans_from(drawn)
  starts = starts_inside(given, 1 + extra)
  for start in -1..35 {
    fits = every minute in start..start + 1 + extra { has_minute(given, minute) }
    expect has_minute(starts, start) == fits
  }
}

test "common minutes are in both" (left: List<(Small, Small)>, right: List<(Small, Small)>) {
  (a, b) = (merged(spans_from(left)), merged(spans_from(right)))
  both = common(a, b)
  for minute in -1..35 {
    expect has_minute(both, minute) == (has_minute(a, minute) and has_minute(b, minute))
  }
}
