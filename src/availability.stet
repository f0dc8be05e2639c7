// Measuring how much time a team has offered.
import ./spans { Minute, Span, covers }

// Looks at each minute in turn, so none can count twice.
pub spec fn count_covered(spans: [Span], from: Int, to: Int) -> Int {
  decreases to - from

  if to <= from {
    0
  } else {
    count_covered(spans, from, to - 1) + Int(covers(spans, to - 1))
  }
}

// Returns how many minutes of `within` are in at least one of the spans.
pub fn covered_minutes(spans: [Span], within: Span) -> Int {
  // **Counted once.** Overlapping offers count only once.
  claim result == count_covered(spans, within.start, within.finish)

  in_order = spans.sorted_by(span => span.start)
  var total = 0, reached: Minute = within.start
  for at, span in in_order {
    invariant total == count_covered(spans, within.start, reached)
    invariant every earlier in in_order[..at] { min(earlier.finish, within.finish) <= reached }

    from = min(max(span.start, reached), within.finish)
    to = min(span.finish, within.finish)
    if reached < to {
      proof gap_adds_nothing(spans, within.start, reached, from)
      proof run_adds_its_length(spans, within.start, from, to)
      total += to - from
      reached = to
    }
  }

  proof gap_adds_nothing(spans, within.start, reached, within.finish)
  total
}

pub proof fn covering_more_counts_more(fewer: [Span], more: [Span], from: Int, to: Int) {
  require every minute: Minute {
    if covers(fewer, minute) { covers(more, minute) }
  }

  decreases to - from
  claim count_covered(fewer, from, to) <= count_covered(more, from, to)

  if from < to { covering_more_counts_more(fewer, more, from, to - 1) }
}

proof fn gap_adds_nothing(spans: [Span], origin: Int, from: Int, to: Int) {
  require origin <= from <= to, every minute in from..to { not covers(spans, minute) }
  decreases to - from
  claim count_covered(spans, origin, to) == count_covered(spans, origin, from)

  if from < to { gap_adds_nothing(spans, origin, from, to - 1) }
}

proof fn run_adds_its_length(spans: [Span], origin: Int, from: Int, to: Int) {
  require origin <= from <= to, every minute in from..to { covers(spans, minute) }
  decreases to - from
  claim count_covered(spans, origin, to) == count_covered(spans, origin, from) + to - from

  if from < to { run_adds_its_length(spans, origin, from, to - 1) }
}
