// Stretches of time. All scheduling is done in whole minutes of UTC.

// Minutes since the start of 1970.
pub type Minute = Int

// It includes its start but not its finish, so one span can begin as another ends.
pub data Span { start: Minute, finish: Minute } where start < finish

pub fn minute_of(moment: Moment) -> Minute { moment.seconds().floor_div(60) }

pub fn moment_of(minute: Minute) -> Moment { Moment.from_seconds(minute * 60) }

pub fn Span.overlaps(self, other: Span) -> Bool { @start < other.finish and other.start < @finish }

pub fn Span.contains(self, inner: Span) -> Bool {
  @start <= inner.start and inner.finish <= @finish
}

// The claims treat a list of spans as the set of minutes that it covers.
pub spec fn covers(spans: [Span], minute: Int) -> Bool {
  any span in spans { span.start <= minute < span.finish }
}

// Whether every minute from `start` on is covered, for this length.
pub spec fn fits(spans: [Span], start: Int, length: Int) -> Bool {
  every minute in start..start + length { covers(spans, minute) }
}

pub spec fn is_merged(spans: [Span]) -> Bool {
  every later, span in spans {
    every earlier in 0..later { spans[earlier].finish < span.start }
  }
}

// Returns the same minutes as spans that are in order, and neither overlap nor touch.
pub fn merged(spans: [Span]) -> List<Span> {
  claim is_merged(result)
  claim every minute: Minute { covers(result, minute) == covers(spans, minute) }

  in_order = spans.sorted_by(span => span.start)
  var joined = List<Span>()
  for at, span in in_order {
    invariant every earlier in joined {
      every later in at..in_order.size { earlier.start <= in_order[later].start }
    }

    invariant every minute: Minute { covers(joined, minute) == covers(in_order[..at], minute) }

    if joined.last() is some(last) and span.start <= last.finish {
      joined[joined.size - 1] = Span { start: last.start, finish: max(last.finish, span.finish) }
    } else {
      joined.push(span)
    }
  }

  joined
}

// Returns the parts of `within` that none of the spans cover.
pub fn gaps(spans: [Span], within: Span) -> List<Span> {
  claim is_merged(result)
  claim every minute: Minute {
    covers(result, minute) == (within.start <= minute < within.finish and not covers(spans, minute))
  }

  taken = merged(spans.filter(span => span.overlaps(within)))

  prove every span in taken { covers(taken, span.start) and covers(taken, span.finish - 1) }
  var found = List<Span>(), from = within.start
  for at, span in taken {
    invariant from == if at == 0 { within.start } else { taken[at - 1].finish }
    invariant every minute: Minute {
      covers(found, minute)
        == (within.start <= minute < min(from, within.finish) and not covers(taken, minute))
    }

    if from < span.start { found.push(Span { start: from, finish: span.start }) }
    from = span.finish
  }

  if from < within.finish { found.push(Span { start: from, finish: within.finish }) }
  found
}

// Returns the minutes at which something of this length can start and stay inside the spans.
pub fn starts_inside(spans: [Span], length: Int) -> List<Span> {
  require length > 0
  claim is_merged(result)
  claim every start: Minute { covers(result, start) == fits(spans, start, length) }

  proof fits_in_one(merged(spans), length)
  long_enough = merged(spans).filter(span => span.finish - span.start >= length)
  long_enough.map(span => Span { start: span.start, finish: span.finish - length + 1 })
}

// Whether the spans cover every minute of `inner`.
pub fn includes(spans: [Span], inner: Span) -> Bool {
  claim result == fits(spans, inner.start, inner.finish - inner.start)

  joined = merged(spans)
  proof fits_in_one(joined, inner.finish - inner.start)
  prove fits(joined, inner.start, inner.finish - inner.start)
    == fits(spans, inner.start, inner.finish - inner.start)
  joined.any(span => span.contains(inner))
}

// Merged spans don't touch, so a stretch that they cover is inside one of them.
proof fn fits_in_one(spans: [Span], length: Int) {
  require is_merged(spans), length > 0
  claim every start: Minute {
    fits(spans, start, length)
      == any span in spans { span.start <= start and start + length <= span.finish }
  }

  prove every span in spans { not covers(spans, span.finish) }
}

// Returns the minutes that are in both lists, each of which has to be merged.
pub fn common(left: [Span], right: [Span]) -> List<Span> {
  proved require is_merged(left) and is_merged(right)
  claim is_merged(result)
  claim every minute: Minute {
    covers(result, minute) == (covers(left, minute) and covers(right, minute))
  }

  var found = List<Span>(), i = 0, j = 0
  while i < left.size and j < right.size {
    invariant if i < left.size and j < right.size {
      every span in found { span.finish < max(left[i].start, right[j].start) }
    }

    invariant every minute: Minute {
      (covers(left, minute) and covers(right, minute))
        == (covers(found, minute) or (covers(left[i..], minute) and covers(right[j..], minute)))
    }

    (start, finish) = (max(left[i].start, right[j].start), min(left[i].finish, right[j].finish))
    if start < finish { found.push(Span { start, finish }) }
    if left[i].finish == finish { i += 1 } else { j += 1 }
  }

  found
}

// Returns a span that contains all of these, unless there are none.
pub fn hull(spans: [Span]) -> Span? {
  claim every span in spans { result is some(outer) and outer.contains(span) }

  Span {
    start: (try spans.min_by(span => span.start)).start,
    finish: (try spans.max_by(span => span.finish)).finish,
  }
}

// Returns the first minute of some merged spans.
pub fn earliest(spans: [Span]) -> Minute? {
  proved require is_merged(spans)
  claim if result is some(first) { covers(spans, first) }
  claim every minute: Minute {
    if covers(spans, minute) { result is some(first) and first <= minute }
  }

  spans.first()?.start
}

// Returns the last minute of some merged spans.
pub fn latest(spans: [Span]) -> Minute? {
  proved require is_merged(spans)
  claim if result is some(last) { covers(spans, last) }
  claim every minute: Minute {
    if covers(spans, minute) { result is some(last) and minute <= last }
  }

  (try spans.last()).finish - 1
}
