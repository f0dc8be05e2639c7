// When each of a tournament's referees is busy.
import ./spans { Minute, Span, covers, fits, is_merged }
import ./tournament { Duty, Minutes, Referee, Slot, Tournament }

// For each referee, the spans in which they're away or on duty, in the order that those finish.
pub type Rota { busy: List<List<Span>> }
  claim every busy in @busy { is_by_finish(busy) }

spec fn is_by_finish(busy: [Span]) -> Bool {
  every later, span in busy {
    every earlier in 0..later { busy[earlier].finish <= span.finish }
  }
}

pub spec fn avoids(span: Span, start: Int, finish: Int) -> Bool {
  span.finish <= start or finish <= span.start
}

// Whether the referee is neither away nor on one of these duties, from `start` to `finish`.
pub spec fn is_available(referee: Referee, duties: [Duty], start: Int, finish: Int) -> Bool {
  (every span in referee.away { avoids(span, start, finish) }) and every duty in duties {
    if duty.referee_id == referee.person.id { avoids(duty.span, start, finish) }
  }
}

spec fn is_free(busy: [Span], start: Int, finish: Int) -> Bool {
  every other in busy { avoids(other, start, finish) }
}

pub spec fn Rota.size(self) -> Int { @busy.size }

pub spec fn Rota.is_free(self, referee: Int, start: Int, finish: Int) -> Bool {
  0 <= referee < @busy.size and is_free(@busy[referee], start, finish)
}

pub spec fn Rota.has(self, referee: Int, span: Span) -> Bool {
  0 <= referee < @busy.size and @busy[referee].has(span)
}

// Duties of anyone who isn't one of the tournament's referees are ignored.
pub fn Rota.new(tournament: Tournament, duties: [Duty]) -> Rota {
  claim result.size() == tournament.referees.size
  claim every at, referee in tournament.referees {
    every start: Minute {
      every length: Minutes {
        result.is_free(at, start, start + length)
          == is_available(referee, duties, start, start + length)
      }
    }
  }

  claim every at, referee in tournament.referees {
    (every span in referee.away { result.has(at, span) }) and every duty in duties {
      if duty.referee_id == referee.person.id { result.has(at, duty.span) }
    }
  }

  var by_referee = Map<Text, List<Span>>()
  for done, duty in duties {
    invariant every id: Text {
      every span: Span {
        (by_referee.get(id) is some(busy) and busy.has(span))
          == any earlier in duties[..done] { earlier.referee_id == id and earlier.span == span }
      }
    }

    by_referee.get_or_insert(duty.referee_id, []).push(duty.span)
  }

  Rota {
    busy: tournament.referees.map(referee => {
      (referee.away + (by_referee.get(referee.person.id) else [])).sorted_by(span => span.finish)
    }),
  }
}

// Returns the minutes at which a match can start inside a span, with one referee throughout.
pub fn Rota.free_starts(self, within: Span, length: Minutes) -> List<Span> {
  claim is_merged(result)
  claim every start: Minute {
    covers(result, start)
      == (within.start <= start
        and start + length <= within.finish
        and any referee in 0..@size() { @is_free(referee, start, start + length) })
  }

  spans.merged(@busy.flat_map(busy => starts_between(busy, within, length)))
}

fn starts_between(busy: [Span], within: Span, length: Minutes) -> List<Span> {
  claim every start: Minute {
    covers(result, start)
      == (within.start <= start
        and start + length <= within.finish
        and is_free(busy, start, start + length))
  }

  gaps = spans.gaps(busy, within)
  prove every start: Minute {
    if fits(gaps, start, length) {
      covers(gaps, start) and covers(gaps, start + length - 1) and every span in busy {
        avoids(span, start, start + length) or covers(gaps, max(start, span.start))
      }
    }
  }

  spans.starts_inside(gaps, length)
}

// Returns a referee who is free for all of the span, choosing the least busy.
pub fn Rota.free_referee(self, span: Span) -> Size? {
  claim if result is some(referee) { @is_free(referee, span.start, span.finish) }
  claim if result is none {
    every referee in 0..@size() { not @is_free(referee, span.start, span.finish) }
  }

  var chosen: Size? = none
  for referee, busy in @busy {
    if busy.any(other => other.overlaps(span)) { continue }
    if chosen is not some(best) or busy.size < @busy[best].size { chosen = referee }
  }

  chosen
}

// Gives a referee the latest slot that's over by `finish_by`, and returns it. There always is one,
// though it may be too early to be of use.
pub fn Rota.assign_latest(edit self, finish_by: Minute, length: Minutes) -> Slot {
  claim result.span.finish == result.span.start + length <= finish_by
  claim (old self).is_free(result.referee, result.span.start, result.span.finish)

  // The slot is taken from then on, and no other time is freed.
  claim @size() == (old self).size() and every referee in 0..@size() {
    every start: Minute {
      if @is_free(referee, start, start + length) {
        (old self).is_free(referee, start, start + length)
          and (referee != result.referee or avoids(result.span, start, start + length))
      }
    }
  }

  slot = @latest_free_slot(finish_by, length)
  @add(slot)
  slot
}

// Swaps a slot that's in the rota for the latest one that's over by `finish_by`, if that's later.
// Returns the one that's kept.
pub fn Rota.postpone(edit self, slot: Slot, finish_by: Minute, length: Minutes) -> Slot {
  claim result == slot
    or (slot.span.start < result.span.start
      and result.span.finish == result.span.start + length <= finish_by
      and every span: Span {
        if (old self).has(result.referee, span)
            and (result.referee, span) != (slot.referee, slot.span) {
          avoids(span, result.span.start, result.span.finish)
        }
      })

  claim @size() == (old self).size() and @has(result.referee, result.span)
  claim every referee in 0..@size() {
    every span: Span {
      if (old self).has(referee, span) and (referee, span) != (slot.referee, slot.span) {
        @has(referee, span)
      }
    }
  }

  @busy[slot.referee].retain(span => span != slot.span)
  latest = @latest_free_slot(finish_by, length)
  kept = if latest.span.start > slot.span.start { latest } else { slot }
  @add(kept)
  kept
}

fn Rota.add(edit self, slot: Slot) {
  edit busy = @busy[slot.referee]
  busy.insert(busy.partition_point(other => other.finish < slot.span.finish), slot.span)
}

fn Rota.latest_free_slot(self, finish_by: Minute, length: Minutes) -> Slot {
  starts = @busy.map(busy => latest_free_start(busy, finish_by, length))
  referee = starts.find_max_by(start => start) else panic("a tournament has a referee")
  Slot { span: Span { start: starts[referee], finish: starts[referee] + length }, referee }
}

fn latest_free_start(busy: [Span], finish_by: Minute, length: Minutes) -> Minute {
  claim result + length <= finish_by
  claim if is_by_finish(busy) { is_free(busy, result, result + length) }

  var start = finish_by - length
  for span in reverse busy {
    if span.finish <= start { break }
    if span.start < start + length { start = span.start - length }
  }

  start
}
