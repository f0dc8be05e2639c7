// Stretches of time. All scheduling is done in whole minutes of UTC.

// Minutes since the start of 1970.
pub type Minute = Int

// It includes its start but not its finish, so one span can begin as another ends.
pub data Span { start: Minute, finish: Minute } where start < finish

pub fn minute_of(moment: Moment) -> Minute { moment.seconds().floor_div(60) }

pub fn moment_of(minute: Minute) -> Moment { Moment.from_seconds(minute * 60) }

pub fn Span.overlaps(self, other: Span) -> Bool { @start < other.finish and other.start < @finish }

pub fn Span.contains(self, inner: Span) -> Bool {
  @start <= inner.start and inner.finish <= @finish
}

// Returns the same minutes as spans that are in order, and neither overlap nor touch.
pub fn merged(spans: [Span]) -> List<Span> {
  var joined = List<Span>()
  for span in spans.sorted_by(span => span.start) {
    if joined.last() is some(last) and span.start <= last.finish {
      joined[joined.size - 1] = Span { start: last.start, finish: max(last.finish, span.finish) }
    } else {
      joined.push(span)
    }
  }

  joined
}

// Returns the parts of `within` that none of the spans cover.
pub fn gaps(spans: [Span], within: Span) -> List<Span> {
  var found = List<Span>(), from = within.start
  for span in merged(spans.filter(span => span.overlaps(within))) {
    if from < span.start { found.push(Span { start: from, finish: span.start }) }
    from = span.finish
  }

  if from < within.finish { found.push(Span { start: from, finish: within.finish }) }
  found
}

// Returns the minutes at which something of this length can start and stay inside the spans.
pub fn starts_inside(spans: [Span], length: Int) -> List<Span> {
  long_enough = merged(spans).filter(span => span.finish - span.start >= length)
  long_enough.map(span => Span { start: span.start, finish: span.finish - length + 1 })
}

// Returns the minutes that are in both lists, each of which has to be merged.
pub fn common(left: [Span], right: [Span]) -> List<Span> {
  var found = List<Span>(), i = 0, j = 0
  while i < left.size and j < right.size {
    (start, finish) = (max(left[i].start, right[j].start), min(left[i].finish, right[j].finish))
    if start < finish { found.push(Span { start, finish }) }
    if left[i].finish == finish { i += 1 } else { j += 1 }
  }

  found
}
