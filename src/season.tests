// Two tournaments that share their people and a channel, played to the end over HTTP. The checks
// use only what the server shows, and a record of the requests that it accepted.
import json
import random
import time
import server/scenarios { Reply, TestClient, kill, start, wait }
import ./main { with_server }
import ./scenes/march { Period }
import ./scenes/requests {
  accept, decline, extend, offer, put_away, report, reserve, rule_default_time, rule_forfeit,
}
import ./scenes/setup { Setup, Team, Terms, create, organizer, path_of, sign_up }
import ./spans { Minute }
import ./views { MatchView, NegotiationView, TournamentView }

// Teams are named after their captains. A match takes 3 minutes, and a rest 2.
data Season {
  olga: TestClient,
  people: Map<Text, TestClient>,
  cups: List<Text> = [],
  losers: Map<Text, Text> = Map(),                  // by match
  offered: Map<(Text, Text), Set<Minute>> = Map(),  // by match and team, before the deadline
}

fn minute(text: Str) -> Minute { spans.minute_of(time.parse(text) else panic("it's a time")) }
fn written(at: Minute) -> Text { time.format(spans.moment_of(at)) }
fn now() -> Minute { spans.minute_of(Clock.now()) }

fn period(start: Minute, length: Int) -> Period {
  Period { start: written(start), finish: written(start + length) }
}

// A request may be refused for the state that it finds, but for nothing else.
fn is_accepted(reply: Reply) -> Bool {
  expect reply.status() is 200 | 201 | 409
  reply.status() != 409
}

fn Season.add_cup(edit self, captains: [Str], referees: [Str]) {
  setup = Setup {
    start: written(now()),
    finish: written(now() + 90),
    terms: Terms {
      match_minutes: 3,
      rest_minutes: 2,
      agree_minutes: 8,
      offer_minutes: 6,
      reply_minutes: 3,
    },
    teams: captains.map(name => Team { name, captain: name }),
    referees: referees.map(name => copy name),
  }

  @cups.push(path_of(create(@olga, setup)))
}

fn Season.client(self, name: Str) -> TestClient { @people.get(name) else panic("they've joined") }

fn Season.shown(self, cup: Str) -> TournamentView {
  json.decode<TournamentView>(@olga.get(cup).body)
}

fn Season.talks(self, path: Str) -> NegotiationView {
  json.decode<NegotiationView>(@olga.get(path).body)
}

fn teams_of(game: MatchView) -> List<Text> { game.sides.filter_map(side => side.team) }

fn is_pending(game: MatchView) -> Bool { game.winner is none and game.status != "not_needed" }

// Sends one request that a user might, about a match that's still to be played.
fn Season.act(edit self, edit rng: random.Rng) {
  cup = copy @cups[rng.below(@cups.size)]
  shown = @shown(cup)
  pending = shown.matches.filter(game => is_pending(game))
  game = rng.choice(pending.filter(it => teams_of(it).size == 2)) else return
  other = "{cup}/matches/{(rng.choice(pending) else return).number}"
  (path, team) = ("{cup}/matches/{game.number}", teams_of(game)[rng.below(2)])
  (soon, later) = (now() + rng.below(12), now() + rng.below(90))

  match rng.below(20) {
    0..=5 => @offer(path, game, team, soon, 3 + rng.below(8))
    6..=9 => if @talks(path).offers.last_where(it => it.team != team) is some(theirs) {
      reply = if rng.below(2) == 0 {
        accept(@client(team), path, theirs.number, theirs.times[0].start)
      } else {
        decline(@client(team), path, theirs.number)
      }

      is_attempt = not is_accepted(reply)
        and reply.text_at("error")[..] is "too_early" | "too_late" | "no_referee"
      tried_at = @talks(path).offers[theirs.number - 1].tried_at
      expect (tried_at is not none) == (is_attempt or theirs.tried_at is not none)
    }
    10..=14 => @officiate(path, shown.referees[0].name, team)
    15 | 16 => _ = is_accepted(reserve(@olga, other, written(later)))
    17 => if is_accepted(@olga.delete("{other}/booking")) {
      @offered.retain((key, _) => key.0 != other)
    }
    18 => {
      name = if rng.below(2) == 0 { "rita" } else { "rob" }
      _ = is_accepted(put_away(@olga, cup, name, [period(later, 10)]))
    }
    else => {
      kill()
      start([])
      expect @shown(cup).matches.map(it => (it.hold, it.booking, it.winner))
        == shown.matches.map(it => (it.hold, it.booking, it.winner))
    }
  }
}

fn Season.offer(edit self, path: Str, game: MatchView, team: Str, from: Minute, length: Int) {
  reply = offer(@client(team), path, [period(from, length)])
  if not is_accepted(reply) { return }
  edit minutes = @offered.get_or_insert((path, team), Set())
  if game.status == "negotiating" {
    for at in from..from + length { _ = minutes.add(at) }
  }

  conduct = json.decode<NegotiationView>(reply.body).conduct
  expect conduct.first_where(it => it.team == team)?.offered_minutes == minutes.size
}

// Reports a match that has begun, or follows a recommendation. Neither may be refused.
fn Season.officiate(edit self, path: Str, referee: Str, winner: Str) {
  NegotiationView { game, recommendation, .. } = @talks(path)
  if game.booking is some(slot) and minute(slot.start) < now() {
    expect report(@client(slot.referee), path, winner, written(now())).text_at("winner") == winner
    @losers[path] = teams_of(game).first_where(it => it != winner) else panic("it has two teams")
  } else if recommendation?.team is some(team) {
    expect rule_forfeit(@client(referee), path, team).status() == 200
    @losers[path] = team
  } else if recommendation?.start is some(at) {
    expect rule_default_time(@client(referee), path, at).status() == 200
  }
}

fn Season.check(self) {
  var taken = Set<(Text, Minute)>()  // by referee or channel
  for cup in @cups {
    shown = @shown(cup)
    var rested = Map<Text, Minute>()
    for game in shown.matches {
      if game.booking is some(slot) {
        for team in teams_of(game) { expect (rested.get(team) else 0) <= minute(slot.start) }
      }

      if game.finish is some(finish) {
        for team in teams_of(game) { rested[team] = minute(finish) + 2 }
      } else if (game.booking else game.hold) is some(slot) {
        for at in minute(slot.start)..minute(slot.finish) {
          expect taken.add((slot.referee, at))
          if game.channel is some(channel) { expect taken.add((channel, at)) }
        }
      }
    }

    for team in shown.teams {
      losses = @losers.count((path, loser) => path.starts_with(cup) and loser == team.name)
      next = shown.matches.count(game => is_pending(game) and teams_of(game).has(team.name))
      expect team.losses == losses <= 2 and team.eliminated == (losses == 2)
      expect next + Int(shown.champion == team.name) == Int(losses < 2)
    }
  }
}

// Whatever has gone before, the referees can bring it to an end, given more time and no overdue
// reservations.
fn Season.finish(edit self) {
  for _ in 0..40 {
    for cup in copy @cups {
      shown = @shown(cup)
      expect extend(@olga, cup, written(minute(shown.finish) + 200)).status() == 200
      for game in shown.matches.filter(it => is_pending(it)) {
        path = "{cup}/matches/{game.number}"
        if teams_of(game) is [first, _] {
          @officiate(path, shown.referees[0].name, first)
        } else if @talks(path).game.booking is some(slot) and minute(slot.start) < now() {
          expect @olga.delete("{path}/booking").status() == 200
        }
      }
    }

    @check()
    if @cups.all(cup => @shown(cup).champion is not none) { return }
    wait(15m)
  }

  panic("a tournament is stuck")
}

test "two tournaments that share their people are played to the end" (seed: u64) with scenarios {
  set_time_limit(5m)
  with_server(() => {
    var rng = random.new(seed)
    names: List<Str> = ["ann", "bo", "cy", "di", "rita", "rob"]
    var season = Season {
      olga: organizer(),
      people: Map.of(names, name => (copy name, sign_up(name))),
    }

    season.add_cup(names[..4], ["rita"])
    season.add_cup(names[1..3 + rng.below(2)], ["rob", "rita"])
    for _ in 0..40 {
      for _ in 0..3 { season.act(edit rng) }
      season.check()
      wait(rng.below(4) * 1m)
    }

    season.finish()
  })
}
