// Drawing up a new tournament.
import ./bracket
import ./chances { spares_neighbors }
import ./deadlines
import ./holds
import ./others { Others }
import ./overdue
import ./planner
import ./soundness { is_sound }
import ./spans { Minute }
import ./staffing { has_distinct_referees, is_staffed }
import ./standings
import ./tournament { Match, Slot, Tournament }

// Draws the bracket of a new tournament, and holds a slot for each match.
pub fn draw_up(edit tournament: Tournament, others: Others, now: Minute) {
  claim if succeeds { is_sound(tournament) }
  claim if succeeds {
    spares_neighbors(old tournament, tournament, others.neighbors, now)
  }

  claim if succeeds and has_distinct_referees(old tournament) {
    is_staffed(tournament, others.duties)
  }

  was = copy tournament
  unplanned = Slot { span: tournament.period, referee: 0 }

  // allow(slow-guard): it makes one pass over the matches, and only when a tournament is created.
  tournament.matches = bracket.draw(tournament.teams.size).map(pairing => {
    Match { round: pairing.round, sources: pairing.sources, status: :held(unplanned) }
  })

  planner.plan_holds(edit tournament, others.duties)
  proof standings.starts_fair(standings.of(tournament))
  if overdue.lapsed_slots(tournament, now).has(true) { fail holds.no_room() }
  if overdue.strands_a_neighbor(was, tournament, others.neighbors, now) { fail holds.no_room() }
  deadlines.update(edit tournament, now)
}
