// When each of a tournament's referees is busy.
import ./spans { Minute, Span }
import ./tournament { Duty, Minutes, Slot, Tournament }

// For each referee, the spans in which they're away or on duty, in the order that those finish.
pub type Rota { busy: List<List<Span>> }

// Duties of anyone who isn't one of the tournament's referees are ignored.
pub fn Rota.new(tournament: Tournament, duties: [Duty]) -> Rota {
  var by_referee = Map.of(tournament.referees, referee => (referee.person.id, referee.away))
  for duty in duties {
    if edit by_referee.get(duty.referee_id) is some(busy) { busy.push(duty.span) }
  }

  Rota { busy: by_referee.map((_, busy) => busy.sorted_by(span => span.finish)) }
}

// Returns the minutes at which a match can start inside `window`, with one referee throughout.
pub fn Rota.free_starts(self, window: Span, length: Minutes) -> List<Span> {
  spans.merged(@busy.flat_map(busy => spans.starts_inside(spans.gaps(busy, window), length)))
}

spec fn is_free(busy: [Span], span: Span) -> Bool {
  every other in busy { other.finish <= span.start or span.finish <= other.start }
}

// Returns a referee who is free for all of the span, choosing the least busy.
pub fn Rota.free_referee(self, span: Span) -> Size? {
  claim if result is some(referee) { referee < @busy.size and is_free(@busy[referee], span) }
  claim if result is none {
    every busy in @busy { not is_free(busy, span) }
  }

  var chosen: Size? = none
  for referee, busy in @busy {
    if busy.any(other => other.overlaps(span)) { continue }
    if chosen is not some(best) or busy.size < @busy[best].size { chosen = referee }
  }

  chosen
}

// Gives a referee the latest slot that's over by `finish_by`, and returns it. There always is one,
// though it may be too early to be of use.
pub fn Rota.assign_latest(edit self, finish_by: Minute, length: Minutes) -> Slot {
  starts = @busy.map(busy => latest_free_start(busy, finish_by, length))
  referee = starts.find_max_by(start => start) else panic("a tournament has a referee")
  span = Span { start: starts[referee], finish: starts[referee] + length }
  @busy[referee].insert(@busy[referee].partition_point(other => other.finish < span.finish), span)
  Slot { span, referee }
}

fn latest_free_start(busy: [Span], finish_by: Minute, length: Minutes) -> Minute {
  var start = finish_by - length
  for span in reverse busy {
    if span.finish <= start { break }
    if span.start < start + length { start = span.start - length }
  }

  start
}
