# Notes

## Open questions
SPEC.md is a brief, so these were decided here. The owner may want them otherwise.

- **What are the offer and reply requirements?** Each tournament sets them: so many distinct minutes offered before the deadline, and a reply to each of the opponent's offers within so many minutes.
- **What if neither team met them?** A default time is recommended, since a double forfeit would leave a hole in the bracket.
- **What if the timetable left the captains too little time?** Then no forfeit is recommended against either.
- **Does "room for later rounds" include time for their captains to negotiate?** No. It covers their play, their rest and a referee. Early rounds that play as late as they may leave later ones no choice of time.
- **Is the referee bound by the recommendation?** No, except that a team that met the requirements can't be made to forfeit.
- **What if a match runs so late that a broadcast can't be kept?** Rest wins, and the broadcast is dropped.

## Rules that must always hold
1. No match starts before the matches feeding it can finish and their teams can rest.
2. No booking takes the time or the referee that a later round needs.
3. No referee, and no broadcast channel, has two matches at once.
4. Overlapping offers count only once toward a team's availability.
5. A team that met the offer and reply requirements is never recommended for a forfeit.
6. A team is out after its second loss, and not before.
7. Only a team's captain speaks for it, and no offer, reply or result is rewritten afterward.
