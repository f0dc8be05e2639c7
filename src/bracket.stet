// The shape of a double-elimination bracket: which matches there are, and what feeds each.
import ./double_elimination { is_double_elimination }

// Where one of a match's teams comes from. The number is a team's or a match's position.
pub type Source = seed(Size) | winner_of(Size) | loser_of(Size)

// The decider is played only if the final leaves both of its teams with one loss.
pub type Round = winners(Int) | losers(Int) | final | decider

pub data Pairing { round: Round, sources: [Source; 2] }

// The match that has to finish before this team is known.
pub fn Source.feeder(self) -> Size? {
  match self {
    :seed(_) => none
    :winner_of(feeder) | :loser_of(feeder) => feeder
  }
}

pub fn Round.title(self) -> Text {
  match self {
    :winners(number) => "winners {number}"
    :losers(number) => "losers {number}"
    :final => "final"
    :decider => "decider"
  }
}

// Returns the matches, each after those that feed it. A bye isn't a match, and the best seeds get
// the byes.
pub fn draw(team_count: Size) -> List<Pairing> {
  require team_count >= 2
  claim is_double_elimination(result, team_count)

  var pairings = List<Pairing>(), winners_round = 1, losers_round = 1
  var (unbeaten, beaten_once) = play(edit pairings, :winners(1), seeded(team_count))
  while unbeaten.size > 1 {
    winners_round += 1
    var (winners, dropped) = play(edit pairings, :winners(winners_round), unbeaten)
    unbeaten = winners
    beaten_once = play_losers(edit pairings, edit losers_round, beaten_once)

    // Teams drop into the other half of the bracket, which puts off a rematch.
    if winners_round % 2 == 0 { dropped.reverse() }
    var places = List<Place>()
    for at, place in dropped { places.extend([place, beaten_once[at]]) }
    beaten_once = play_losers(edit pairings, edit losers_round, places)
  }

  (some(first), some(second)) = (unbeaten[0], beaten_once[0]) else panic("two teams remain")
  final = pairings.size
  pairings.push(Pairing { round: :final, sources: [first, second] })
  pairings.push(Pairing { round: :decider, sources: [:winner_of(final), :loser_of(final)] })
  if not double_elimination.check(pairings, team_count) { panic("the tests draw every size") }
  pairings
}

// Returns a bracket's rounds, in the order of their first matches.
pub fn rounds(team_count: Size) -> List<Round> {
  Set.of(draw(team_count).map(pairing => pairing.round)).keys()
}

// A place in a round, which is none for a bye.
type Place = Source?

// Returns the first round's places, in an order that keeps the best seeds apart for longest.
fn seeded(team_count: Size) -> List<Place> {
  var seeds: List<Size> = [0]
  while seeds.size < team_count {
    var doubled = List<Size>()
    for seed in seeds { doubled.extend([seed, 2 * seeds.size - 1 - seed]) }
    seeds = doubled
  }

  seeds.map(seed => if seed < team_count { some(Source.seed(seed)) } else { none })
}

// Adds a match for each two neighboring places, and returns the winners' and the losers' places.
fn play(edit pairings: List<Pairing>, round: Round, places: [Place]) -> (List<Place>, List<Place>) {
  var winners = List<Place>(), losers = List<Place>()
  for pair in places.chunks(2) {
    if pair is [some(first), some(second)] {
      winners.push(:winner_of(pairings.size))
      losers.push(:loser_of(pairings.size))
      pairings.push(Pairing { round, sources: [first, second] })
    } else {
      winners.push(pair[0] else pair[1])
      losers.push(none)
    }
  }

  (winners, losers)
}

// Returns the survivors' places. A round that's all byes doesn't use up a number.
fn play_losers(edit pairings: List<Pairing>, edit number: Int, places: [Place]) -> List<Place> {
  size_before = pairings.size
  (survivors, _) = play(edit pairings, :losers(number), places)
  if pairings.size > size_before { number += 1 }
  survivors
}
