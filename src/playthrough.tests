// Generated tournaments, played through and compared with the rules as NOTES.md words them. The
// checks here look at each minute and each pair, and call none of the scheduling code.
import random
import server/saved_state
import ./bracket
import ./broadcasts
import ./changes
import ./negotiation { Negotiation }
import ./offers { Offer }
import ./others { Neighbors, Others }
import ./results
import ./rulings
import ./samples { alone, cup, dated, referee, refusal, span }
import ./spans { Minute, Span }
import ./state { State }
import ./timetable
import ./tournament { Channel, Deadline, Referee, RoundWindow, Side, Terms, Tournament }
import ./views

const terms = Terms {
  match_minutes: 3,
  rest_minutes: 2,
  agree_minutes: 8,
  offer_minutes: 6,
  reply_minutes: 3,
}

const channels: List<Channel> = ["main", "side"]

type TeamCount = Int where 2 <= it <= 7
type RefereeCount = Int where 1 <= it <= 3
type CupCount = Int where 1 <= it <= 3

// Tournaments that share referees and channels. `cups` is a plain copy of what the store holds, so
// that the checks don't depend on its indexes.
data World {
  state: State = State {},
  cups: List<Tournament> = [],
  now: Minute = 995,
  // when the captains' time begins, by tournament, match and how often its booking was canceled
  time_begins: Map<(Size, Size, Int), Minute> = Map(),
}

// Makes a change as this user, which no rule of the store may object to.
fn World.save(edit self, user_id: Str, role: Int, change: fn(edit State)) {
  before = copy @state
  change(edit @state)
  var tx = saved_state.fake_tx(user_id, spans.moment_of(@now), role)
  saved_state.run_rules(before, @state, edit tx)
  expect tx.broken_rule.map(rule => "{rule.text()}") == none
}

// The first tournament always fits. Later ones have longer matches and list their referees in other
// positions, and may be refused.
fn World.add_cup(
  edit self,
  teams: Size,
  referees: Size,
  finish: Minute,
  first_referee: Int,
  rounds: List<RoundWindow> = [],
) {
  id = "cup{@cups.size}"
  people = List.filled_by(referees, at => referee(first_referee + at))
  others = @state.others(id, people, @now)
  own_terms = Terms { ..terms, match_minutes: 3 + @cups.size % 3 }
  made = cup(teams, referees, finish, own_terms, others, @now, first_referee, rounds) catch e {
    expect not @cups.is_empty() and e.client_code() == "no_room"
    return
  }

  @save("olga", 1, state => state.tournaments.insert(id, made))
  expect not @strands_another(@cups.size, made)
  @cups.push(made)
  @note_new_talks(@cups.size - 1)
}

// Works out when the captains' time begins, for each match that they can newly negotiate.
fn World.note_new_talks(edit self, which: Size) {
  made = copy @cups[which]
  for at, game in made.matches {
    key = (which, at, game.cancellations)
    if game.status is not :held(_) or not made.knows_teams(at) or @time_begins.has(key) { continue }
    var deadline = @now + 8
    for window in made.rounds {
      if window.round == game.round { deadline = max(deadline, window.span.start - 3) }
    }

    expect game.deadline is some(set)
      and (set.at == deadline or (set.is_rushed and set.at < deadline))
    @time_begins[key] = deadline - 8
  }
}

fn World.talks(self, which: Size, at: Size) -> Negotiation {
  @state.negotiation("cup{which}", @cups[which], at)
}

// Tries one thing that a user might, on a match that's still to be played. Many are refused.
fn World.act(edit self, edit rng: random.Rng) {
  which = rng.below(@cups.size)
  (id, made) = ("cup{which}", copy @cups[which])
  pending =
    List.filled_by(made.matches.size, at => at).filter(at => made.matches[at].slot() is not none)
  at = rng.choice(pending.filter(at => made.knows_teams(at))) else return
  other = rng.choice(pending) else return
  (side, soon) = (rng.below(2), @now + rng.below(20))
  later = @now + rng.below(max(70, made.period.finish - @now))

  var talks = @talks(which, at)
  (newest, others) = (talks.offers.size, @state.others(id, made.referees, @now))
  action = rng.below(22)
  code = refusal(() => match action {
    0..=6 => talks.offer(side, [span(soon, soon + 3 + rng.below(8))], @now)
    7 | 8 => talks.decline(side, newest, @now)
    9 | 10 => talks.accept(side, newest, talks.offers.last()?.times[0].start else soon, @now)
    11 | 12 => follow_recommendation(edit talks, others.neighbors, @now)
    13..=15 => results.report(edit talks.tournament, at, side, @now - rng.below(2), others, @now)
    16 | 17 => {
      channel = channels[rng.below(2)]
      on_air = @state.airtime_elsewhere(id, channel)
      broadcasts.reserve(edit talks.tournament, other, later, channel, on_air, others, @now)
    }
    18 => changes.cancel_booking(edit talks.tournament, other, others, @now)
    19 | 20 => {
      absent = Referee { ..referee(rng.below(3)), away: [span(later, later + 10)] }
      with_theirs = @state.others(id, made.referees + [absent], @now)
      changes.set_referee(edit talks.tournament, absent, with_theirs, @now)
    }
    else => changes.extend(edit talks.tournament, made.period.finish + rng.below(9), others, @now)
  })

  is_unsaid = talks.offers == @talks(which, at).offers
  if code != "" and is_unsaid { return }
  if is_unsaid {
    @save("olga", 1, state => state.tournaments.put(id, talks.tournament))
  } else {
    captain = made.teams[made.known_team(at, side)].captain
    @save(captain.id, 0, state => state.save_negotiation(id, talks))
  }

  if @strands_another(which, talks.tournament) {
    // Only an agreed or a default time may do that, or a hold that rescues a match.
    is_booking =
      made.matches[at].status is :held(_) and talks.tournament.matches[at].status is :booked(_)
    expect action is not 16 | 17 and (is_booking or is_rescue(made, talks.tournament, @now))
  }

  @cups[which] = talks.tournament
  @note_new_talks(which)
}

// Has a captain try to withdraw an offer, and checks the answer and what it did to both teams.
fn World.withdraw_any(edit self, edit rng: random.Rng) {
  which = rng.below(@cups.size)
  matches = List.filled_by(@cups[which].matches.size, at => @talks(which, at))
  before =
    rng.choice(matches.filter(it => it.deadline() is not none and it.offers.size > 0)) else return
  (side, offer_at) = (rng.below(2), rng.below(before.offers.size))
  offer = before.offers[offer_at]
  var talks = copy before
  code = refusal(() => talks.withdraw(side, offer_at + 1, @now))
  expect (code == "") == (offer.side == side and offer.reply is none and offer.withdrawn_at is none)
  if code != "" { return }

  captain = talks.tournament.teams[talks.tournament.known_team(talks.at, side)].captain
  @save(captain.id, 0, state => state.save_negotiation("cup{which}", talks))
  expect talks.tournament == before.tournament

  home = before.tournament.zone_for("olga")
  (was, shown) =
    (views.negotiation_view(before, home, @now), views.negotiation_view(talks, home, @now))
  expect shown.conduct[1 - side] == was.conduct[1 - side]
  if was.game.status == "awaiting_ruling" {
    expect shown.conduct[side].meets_requirements == was.conduct[side].meets_requirements
  }
}

// Widens, removes or redraws some windows, and checks the answer and what it did to the captains.
fn World.change_calendar(edit self, edit rng: random.Rng) {
  which = rng.below(@cups.size)
  (id, was) = ("cup{which}", copy @cups[which])
  (all_rounds, length) = (bracket.rounds(was.teams.size), was.period.finish - 1_000)
  var rounds = List<RoundWindow>()
  for at, round in all_rounds {
    kept = was.rounds.first_where(window => window.round == round)
    start = 1_000 + rng.below(length * (at + 1) / all_rounds.size)
    match (rng.below(8), kept) {
      (0, _) => {}
      (1 | 2, _) =>
        rounds.push(dated(round, start, min(start + 3 + rng.below(40), was.period.finish)))
      (3, some(RoundWindow { span: old_span, .. })) => rounds.push(
        dated(round, max(old_span.start - 4, 1_000), min(old_span.finish + 4, was.period.finish))
      )
      else => if kept is some(window) { rounds.push(window) }
    }
  }

  var made = copy was
  others = @state.others(id, was.referees, @now)
  code = refusal(() => changes.set_rounds(edit made, rounds, others, @now))
  asked = Tournament { ..was, rounds }
  expect (code == "round_booked") == not suits_its_bookings(asked)
  is_wider = every at, game in was.matches {
    game.slot() is none
      or (opens_at(asked, at) <= opens_at(was, at) and closes_at(asked, at) >= closes_at(was, at))
  }

  if is_wider { expect code == "" }

  // Other tournaments make a difference only if one would be stranded.
  var unchecked = copy was
  no_neighbors = Others { duties: others.duties }
  if refusal(() => changes.set_rounds(edit unchecked, rounds, no_neighbors, @now)) == ""
      and not @strands_another(which, unchecked) {
    expect code == "" and made == unchecked
  }

  if code != "" { return }

  @save("olga", 1, state => state.tournaments.put(id, made))
  if @strands_another(which, made) { expect is_wider and is_rescue(was, made, @now) }
  expect made.rounds == rounds and made.bookings() == was.bookings()
  for at in 0..was.matches.size {
    before = @talks(which, at)
    expect_no_harder(before, Negotiation { ..before, tournament: made }, @now)
  }

  @cups[which] = made
}

// As the captains are shown it, no reply is due sooner, and a team that met the requirements does.
fn expect_no_harder(before: Negotiation, after: Negotiation, now: Minute) {
  home = before.tournament.zone_for("olga")
  (was, shown) =
    (views.negotiation_view(before, home, now), views.negotiation_view(after, home, now))
  for at, offer in shown.offers {
    expect offer.reply_due is none or offer.reply_due == was.offers[at].reply_due
  }

  for side, conduct in was.conduct {
    if conduct.meets_requirements { expect shown.conduct[side].meets_requirements }
  }
}

fn opens_at(made: Tournament, at: Size) -> Minute {
  for window in made.rounds {
    if window.round == made.matches[at].round { return window.span.start }
  }

  1_000
}

fn closes_at(made: Tournament, at: Size) -> Minute {
  for window in made.rounds {
    if window.round == made.matches[at].round { return window.span.finish }
  }

  made.period.finish
}

// Whether each booking is inside its window, and follows the matches before it in theirs.
fn suits_its_bookings(made: Tournament) -> Bool {
  for at, game in made.matches {
    :booked(booking) = game.status else continue
    Span { start, finish } = booking.slot.span
    if start < max(opens_at(made, at), rested_at(made, at)) or finish > closes_at(made, at) {
      return false
    }
  }

  true
}

// A recommendation can always be followed.
fn follow_recommendation(edit talks: Negotiation, neighbors: Neighbors, now: Minute) {
  code = refusal(() => match rulings.recommend(talks, now) {
    some(:forfeit(side)) => talks.tournament = rulings.declare_forfeit(talks, side, neighbors, now)
    some(:default_time(start, _)) => rulings.set_default_time(edit talks, start, now)
    some(:no_room) | none => {}
  })

  expect code == ""
}

// The first minute at which a match's feeders can be over and its teams rested.
fn rested_at(made: Tournament, at: Size) -> Minute {
  var rested = 1_000
  for source in made.matches[at].sources {
    feeder = source.feeder() else continue
    finish = match made.matches[feeder].status {
      :decided(outcome) => outcome.finish
      :booked(booking) => booking.slot.span.start + made.terms.match_minutes
      else => max(opens_at(made, feeder), rested_at(made, feeder)) + made.terms.match_minutes
    }

    rested = max(rested, finish + 2)
  }

  rested
}

// The first minute at which a match can be over, as things stand now.
fn over_at(made: Tournament, at: Size, now: Minute) -> Minute {
  match made.matches[at].status {
    :decided(outcome) => outcome.finish
    :booked(booking) => booking.slot.span.start + made.terms.match_minutes
    else => {
      var start = max(opens_at(made, at), now + 1)
      for source in made.matches[at].sources {
        start = max(start, over_at(made, source.feeder() else continue, now) + 2)
      }

      start + made.terms.match_minutes
    }
  }
}

// The first minute at which a held match can start, as things stand now.
fn first_start(made: Tournament, at: Size, now: Minute) -> Minute {
  over_at(made, at, now) - made.terms.match_minutes
}

// Whether a match has a hold that it can use, in place of a slot that it couldn't.
fn is_rescue(was: Tournament, made: Tournament, now: Minute) -> Bool {
  any at, game in made.matches {
    game.status is :held(hold)
      and was.matches[at].slot() is some(earlier)
      and earlier.span.start < first_start(made, at, now) <= hold.span.start
  }
}

// Whether every match before this one can be over by `start`, with its rest.
fn can_be_ready(made: Tournament, at: Size, start: Minute, now: Minute) -> Bool {
  for source in made.matches[at].sources {
    feeder = source.feeder() else continue
    if over_at(made, feeder, now) + 2 > start or not can_be_ready(made, feeder, start, now) {
      return false
    }
  }

  true
}

// The minutes in which a referee is away or has any other match, in any tournament.
fn World.busy_minutes(self, which: Size, apart_from: Size, person: Referee) -> Set<Minute> {
  var busy = copy person.away
  for other, made in @cups {
    for at, game in made.matches {
      slot = game.slot() else continue
      is_theirs = made.referees[slot.referee].person == person.person
      if is_theirs and (other, at) != (which, apart_from) { busy.push(slot.span) }
    }
  }

  var minutes = Set<Minute>()
  for taken in busy {
    for minute in taken.start..taken.finish { _ = minutes.add(minute) }
  }

  minutes
}

fn is_free(busy: Set<Minute>, start: Minute, length: Int) -> Bool {
  every minute in start..start + length { not busy.has(minute) }
}

// Every minute at which the match could be booked to start.
fn World.possible_starts(self, which: Size, at: Size) -> List<Minute> {
  made = @cups[which]
  var latest = closes_at(made, at)
  for game in made.matches {
    is_next = game.sources.has(:winner_of(at)) or game.sources.has(:loser_of(at))
    if is_next and game.slot() is some(slot) { latest = min(latest, slot.span.start - 2) }
  }

  rota = made.referees.map(person => @busy_minutes(which, at, person))
  length = made.terms.match_minutes
  var starts = List<Minute>()
  for start in first_start(made, at, @now)..latest - length + 1 {
    if rota.any(busy => is_free(busy, start, length)) { starts.push(start) }
  }

  starts
}

// Whether saving this tournament would leave a match of another that had a time with none.
fn World.strands_another(self, which: Size, made: Tournament) -> Bool {
  var after = World { cups: @cups, now: @now }
  if which < @cups.size { after.cups[which] = made } else { after.cups.push(made) }
  for other, theirs in @cups {
    for at, game in theirs.matches {
      :held(hold) = game.status else continue
      if other == which or hold.span.start >= first_start(theirs, at, @now) { continue }
      if after.possible_starts(other, at).is_empty()
          and not @possible_starts(other, at).is_empty() {
        return true
      }
    }
  }

  false
}

// Whether a match can start after `due`, and stay inside one of the offer's times.
fn outlasts(offer: Offer, due: Minute, length: Int) -> Bool {
  any time in offer.times {
    any start in time.start..time.finish { start > due and start + length <= time.finish }
  }
}

fn kept_the_requirements(talks: Negotiation, side: Side, begins: Minute, deadline: Minute) -> Bool {
  var minutes = Set<Minute>()
  for offer in talks.offers {
    stood_until = min(offer.withdrawn_at else deadline, deadline)
    if offer.side == side and offer.made_at < deadline and stood_until == deadline {
      for time in offer.times {
        for minute in time.start..time.finish { _ = minutes.add(minute) }
      }
    }

    replied_at = offer.tried_at else offer.reply?.made_at else deadline
    due = max(offer.made_at, begins) + 3
    is_owed = offer.side != side and outlasts(offer, due, talks.tournament.terms.match_minutes)
    if is_owed and min(replied_at, stood_until) > due { return false }
  }

  minutes.size >= 6
}

fn World.check(self) {
  var on_air = Set<(Text, Minute)>()
  for which, made in @cups {
    expect suits_its_bookings(made)
    for at, game in made.matches {
      booking = if game.status is :booked(found) { some(found) } else { game.outcome()?.played }
      if booking is some(found) { expect found.slot.span.start >= rested_at(made, at) }
      slot = game.slot() else continue
      busy = @busy_minutes(which, at, made.referees[slot.referee])
      expect is_free(busy, slot.span.start, made.terms.match_minutes)

      if booking?.reason is some(:broadcast(channel)) {
        for minute in slot.span.start..slot.span.finish { expect on_air.add((channel, minute)) }
        expect views.match_view(made, at, made.zone_for("olga"), @now).status
          == if can_be_ready(made, at, slot.span.start, @now) { "reserved" } else { "at_risk" }
      }

      if game.status is :held(_) and made.knows_teams(at) { @check_talks(which, at) }
    }
  }
}

fn World.check_talks(self, which: Size, at: Size) {
  talks = @talks(which, at)
  deadline = talks.deadline() else panic("a match whose teams are known has a deadline")
  var open = List<Minute>()
  for starts in talks.open_starts(@now) {
    for start in starts.start..starts.finish { open.push(start) }
  }

  expect open == @possible_starts(which, at)

  begins = @time_begins.get((which, at, talks.tournament.matches[at].cancellations))
    else panic("it was noted when the teams became known")
  match rulings.recommend(talks, @now) {
    some(:forfeit(side)) => {
      expect not kept_the_requirements(talks, side, begins, deadline.at)
      expect kept_the_requirements(talks, 1 - side, begins, deadline.at)

      // The other team would have kept them even without the offers that it has withdrawn since.
      standing = Negotiation { ..talks, offers: talks.offers.filter(it => it.withdrawn_at is none) }
      expect kept_the_requirements(standing, 1 - side, begins, deadline.at)
    }
    some(:default_time(start, basis)) => {
      expect open.has(start)

      // It's the same without the withdrawn offers. A rushed deadline keeps a forfeit out of it.
      var never_made = Negotiation {
        ..talks,
        offers: talks.offers.filter(it => it.withdrawn_at is none),
      }

      never_made.tournament.matches[at].deadline = Deadline { ..deadline, is_rushed: true }
      expect rulings.recommend(never_made, @now) == :default_time(start, basis)
    }
    some(:no_room) | none => {}
  }

  // Unless the deadline is rushed, a captain who acts at the last minute can still offer enough.
  if @now < deadline.at and not deadline.is_rushed {
    var late = Negotiation { ..talks, offers: [] }
    room = timetable.room_of(talks.tournament, at, deadline.at - 1)
    late.offer(0, [span(room.earliest_start, room.latest_finish)], deadline.at - 1)
    expect kept_the_requirements(late, 0, begins, deadline.at)
  }
}

fn play_through(
  teams: Size,
  referees: Size,
  cups: Size,
  seed: u64,
  has_windows: Bool = false,
  has_withdrawals: Bool = false,
) {
  var rng = random.new(seed), world = World {}
  if has_windows {
    // Play begins well after the draw, so the first captains' time is put off.
    world.add_cup(teams, referees, 1_090 + rng.below(60), 0, [dated(:winners(1), 1_030, 1_060)])
  } else {
    world.add_cup(teams, referees, 1_060 + rng.below(60), 0)
  }

  for _ in 1..cups {
    world.add_cup(2 + rng.below(4), 1 + rng.below(2), 1_060 + rng.below(60), rng.below(2))
  }

  for _ in 0..100 {
    if has_windows { world.change_calendar(edit rng) }
    for _ in 0..3 { world.act(edit rng) }
    if has_withdrawals { world.withdraw_any(edit rng) }
    world.check()
    world.now += rng.below(3)
  }
}

test "whatever people do, the rules hold" (
  teams: TeamCount,
  referees: RefereeCount,
  cups: CupCount,
  seed: u64,
) {
  set_time_limit(120s)
  play_through(teams, referees, cups, seed)
}

test "however the calendar is changed, the rules hold" (
  teams: TeamCount,
  referees: RefereeCount,
  cups: CupCount,
  seed: u64,
) {
  set_time_limit(120s)
  play_through(teams, referees, cups, seed, has_windows: true)
}

test "whichever offers are withdrawn, the rules hold" (
  teams: TeamCount,
  has_windows: Bool,
  seed: u64,
) {
  set_time_limit(120s)
  play_through(teams, 2, 1, seed, has_windows, has_withdrawals: true)
}

// Short tournaments keep being made, so that some have overdue matches while others are planned.
test "no tournament takes the last time of another's match" (referees: RefereeCount, seed: u64) {
  set_time_limit(120s)
  var rng = random.new(seed), world = World {}
  world.add_cup(4 + rng.below(4), referees, 1_060, 0)
  world.now = 1_010
  for _ in 0..60 {
    finish = world.now + 15 + rng.below(40)
    rounds: List<RoundWindow> = [dated(:winners(1), 1_000, world.now + 5 + rng.below(10))]
    if rng.below(4) == 0 {
      world.add_cup(2 + rng.below(3), 1 + rng.below(2), finish, rng.below(3), rounds)
    }

    world.change_calendar(edit rng)
    for _ in 0..4 { world.act(edit rng) }
    world.now += rng.below(2)
  }

  world.check()
}

test "the playthrough that once moved an overdue hold into a rest" { play_through(4, 1, 3, 26) }

test "however late the captains choose to play, the later rounds have room" (
  teams: TeamCount,
  referees: RefereeCount,
  seed: u64,
) {
  var rng = random.new(seed), made = cup(teams, referees, 1_060, terms, now: 995), now = 995
  for _ in 0..3 {
    at = rng.below(made.matches.size)
    _ = refusal(
      () => broadcasts.reserve(edit made, at, 1_000 + rng.below(60), "main", [], alone, now)
    )
  }

  while results.champion(made) is none {
    for at in 0..made.matches.size {
      if made.matches[at].status is :booked(booking) and booking.slot.span.finish == now {
        results.report(edit made, at, rng.below(2), now, alone, now)
      }
    }

    for at in 0..made.matches.size {
      if made.matches[at].status is not :held(_) or not made.knows_teams(at) { continue }
      open = rng.choice(timetable.open_starts(made, at, [], now)) else panic("a match has no room")
      start = max(open.start, open.finish - 1 - rng.below(4))
      timetable.book(edit made, at, start, :agreed, [], now)
    }

    expect now <= 1_060 and made.matches.all(game => not game.lost_broadcast)
    now += 1
  }
}
