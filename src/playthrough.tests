// Generated tournaments, played through and compared with the rules as NOTES.md words them. The
// checks here look at each minute and each pair, and call none of the scheduling code.
import random
import ./broadcasts
import ./changes
import ./negotiation { Negotiation }
import ./offers { Offer }
import ./results
import ./rulings
import ./samples { cup, referee, refusal, span }
import ./spans { Minute, Span }
import ./timetable
import ./tournament { Referee, Side, Terms, Tournament }

const terms = Terms {
  match_minutes: 3,
  rest_minutes: 2,
  agree_minutes: 8,
  offer_minutes: 6,
  reply_minutes: 3,
}

type TeamCount = Int where 2 <= it <= 7
type RefereeCount = Int where 1 <= it <= 3

data World { made: Tournament, offers: Map<(Int, Int), List<Offer>> = Map(), now: Minute = 995 }

fn World.talks(self, at: Size) -> Negotiation {
  Negotiation {
    tournament: @made,
    at,
    offers: @offers.get((at, @made.matches[at].attempt)) else [],
  }
}

// Tries one thing that a user might, on a match that's still to be played. Many are refused.
fn World.act(edit self, edit rng: random.Rng) {
  pending =
    List.filled_by(@made.matches.size, at => at).filter(at => @made.matches[at].slot() is not none)
  ready = pending.filter(at => @made.knows_teams(at))
  at = rng.choice(ready) else return
  other = rng.choice(pending) else return
  (side, soon, later) = (rng.below(2), @now + rng.below(20), @now + rng.below(70))

  var talks = @talks(at)
  newest = talks.offers.size
  code = refusal(() => match rng.below(20) {
    0..=6 => talks.offer(side, [span(soon, soon + 3 + rng.below(8))], @now)
    7 | 8 => talks.decline(side, newest, @now)
    9 | 10 => talks.accept(side, newest, talks.offers.last()?.times[0].start else soon, @now)
    11 | 12 => follow_recommendation(edit talks, @now)
    13..=15 => results.report(edit talks.tournament, at, side, @now - rng.below(2), [], @now)
    16 => broadcasts.reserve(edit talks.tournament, other, later, "main", [], [], @now)
    17 => changes.cancel_booking(edit talks.tournament, other, [], @now)
    18 => {
      absent = Referee { ..referee(rng.below(3)), away: [span(later, later + 10)] }
      changes.set_referee(edit talks.tournament, absent, [], @now)
    }
    else => changes.extend(edit talks.tournament, @made.period.finish + rng.below(9), [], @now)
  })

  if code != "" { return }
  @offers[(at, @made.matches[at].attempt)] = talks.offers
  @made = talks.tournament
}

// A recommendation can always be followed.
fn follow_recommendation(edit talks: Negotiation, now: Minute) {
  code = refusal(() => match rulings.recommend(talks, now) {
    some(:forfeit(side)) => rulings.declare_forfeit(edit talks, side, now)
    some(:default_time(start, _)) => rulings.set_default_time(edit talks, start, now)
    some(:no_room) | none => {}
  })

  expect code == ""
}

// The first minute at which a match's feeders can be over and its teams rested.
fn rested_at(made: Tournament, at: Size) -> Minute {
  var rested = 1_000
  for source in made.matches[at].sources {
    feeder = source.feeder() else continue
    finish = match made.matches[feeder].status {
      :decided(outcome) => outcome.finish
      :booked(booking) => booking.slot.span.start + 3
      else => rested_at(made, feeder) + 3
    }

    rested = max(rested, finish + 2)
  }

  rested
}

fn is_referee_free(made: Tournament, number: Size, start: Minute, apart_from: Size) -> Bool {
  var busy = copy made.referees[number].away
  for at, game in made.matches {
    if at != apart_from and game.slot() is some(slot) and slot.referee == number {
      busy.push(slot.span)
    }
  }

  every minute in start..start + 3 {
    busy.all(taken => not (taken.start <= minute < taken.finish))
  }
}

fn could_start(made: Tournament, at: Size, start: Minute, now: Minute) -> Bool {
  if start <= now or start < rested_at(made, at) or start + 3 > made.period.finish { return false }
  for game in made.matches {
    is_next = game.sources.has(:winner_of(at)) or game.sources.has(:loser_of(at))
    if is_next and game.slot() is some(slot) and slot.span.start < start + 5 { return false }
  }

  any number in 0..made.referees.size { is_referee_free(made, number, start, at) }
}

fn kept_the_requirements(offers: [Offer], side: Side, deadline: Minute) -> Bool {
  var minutes = Set<Minute>()
  for offer in offers {
    if offer.side == side and offer.made_at < deadline {
      for time in offer.times {
        for minute in time.start..time.finish { _ = minutes.add(minute) }
      }
    }

    replied_at = offer.reply?.made_at else deadline
    if offer.side != side and min(replied_at, deadline) - offer.made_at > 3 { return false }
  }

  minutes.size >= 6
}

fn World.check(self) {
  for at, game in @made.matches {
    booking = if game.status is :booked(found) { some(found) } else { game.outcome()?.played }
    if booking is some(found) { expect found.slot.span.start >= rested_at(@made, at) }
    if game.slot() is some(slot) {
      expect is_referee_free(@made, slot.referee, slot.span.start, at)
    }

    if game.status is :held(_) and @made.knows_teams(at) { @check_talks(at) }
  }

  on_air = @made.airtime("main")
  for at, shown in on_air {
    expect on_air[..at].all(other => (other.start - shown.start).abs() >= 3)
  }
}

fn World.check_talks(self, at: Size) {
  talks = @talks(at)
  deadline = talks.deadline() else panic("a match whose teams are known has a deadline")
  open = talks.open_starts(@now)
  for start in 995..@made.period.finish {
    expect open.any(it => it.start <= start < it.finish) == could_start(@made, at, start, @now)
  }

  if rulings.recommend(talks, @now) is some(:forfeit(side)) {
    expect not kept_the_requirements(talks.offers, side, deadline.at)
    expect kept_the_requirements(talks.offers, 1 - side, deadline.at)
  }

  // Unless the deadline is rushed, a captain who acts at the last minute can still offer enough.
  if @now < deadline.at and not deadline.is_rushed {
    var late = Negotiation { tournament: @made, at }
    window = timetable.window(@made, at, deadline.at - 1)
    late.offer(0, [span(window.earliest_start, window.latest_finish)], deadline.at - 1)
    expect kept_the_requirements(late.offers, 0, deadline.at)
  }
}

test "whatever people do, the rules hold" (teams: TeamCount, referees: RefereeCount, seed: u64) {
  set_time_limit(120s)
  var rng = random.new(seed)
  var world = World { made: cup(teams, referees, 1_060 + rng.below(60), terms, now: 995) }
  for _ in 0..100 {
    for _ in 0..3 { world.act(edit rng) }
    world.check()
    world.now += rng.below(3)
  }
}

test "however late the captains choose to play, the later rounds have room" (
  teams: TeamCount,
  referees: RefereeCount,
  seed: u64,
) {
  var rng = random.new(seed), made = cup(teams, referees, 1_060, terms, now: 995), now = 995
  for _ in 0..3 {
    at = rng.below(made.matches.size)
    _ = refusal(() => broadcasts.reserve(edit made, at, 1_000 + rng.below(60), "main", [], [], now))
  }

  while results.champion(made) is none {
    for at in 0..made.matches.size {
      if made.matches[at].status is :booked(booking) and booking.slot.span.finish == now {
        results.report(edit made, at, rng.below(2), now, [], now)
      }
    }

    for at in 0..made.matches.size {
      if made.matches[at].status is not :held(_) or not made.knows_teams(at) { continue }
      open = rng.choice(timetable.open_starts(made, at, [], now)) else panic("a match has no room")
      start = max(open.start, open.finish - 1 - rng.below(4))
      timetable.book(edit made, at, start, :agreed, [], now)
    }

    expect now <= 1_060 and made.matches.all(game => not game.lost_broadcast)
    now += 1
  }
}
