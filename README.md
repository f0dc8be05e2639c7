# Tournament Match Appointments

This is an HTTP service in which the teams of a double-elimination tournament agree on their match times. Captains offer and accept times in their own time zones, and organizers reserve broadcast slots for matches whose teams aren't known yet. If two captains don't agree by their deadline, the service recommends a default time or a forfeit to the referee.

It makes three promises. No match starts before the matches that feed it can finish and their teams can rest. Overlapping offers count only once toward a team's availability. A team that met the offer and reply requirements is never recommended for a forfeit. [What's proved and what's tested](#whats-proved-and-whats-tested) says how far each of those is proved.

Until a match is booked it has a *hold*, which is a last-chance slot with a referee, planned backward from the end of the tournament and of its round's window. No booking may take a hold's referee or run into a later round's slot, which is how room is left for those rounds. A match that can no longer use its hold is *overdue*. NOTES.md has the finer rules.

## Running it
Build the server, and start it with a name and a password for its first organizer.

    stet build
    ORGANIZER_NAME=olga ORGANIZER_PASSWORD='a long password' tmp/main

It listens on `HOST` and `PORT` (127.0.0.1:8080), and keeps its data in `DATA` (data/). To add another organizer, restart it with a new name and password.

In another shell, this creates a tournament of two teams and reserves its final. Then Ann offers a morning in Seoul, and Bo accepts an hour of it in New York's time. It needs curl and Python.

```sh
api() { curl -s "127.0.0.1:8080$2" -H "Authorization: Bearer $1" ${3:+--json "$3"}; }
field() { python3 -c "import json, sys; print(json.load(sys.stdin)['$1'])"; }
enter() { curl -s "127.0.0.1:8080$1" -d "name=$2&password=a long password" | field token; }
olga=$(enter /login olga) ann=$(enter /join ann) bo=$(enter /join bo) rita=$(enter /join rita)

cup=/tournaments/$(api $olga /tournaments '{
  "name": "Spring Cup", "start": "2035-03-01T00:00", "finish": "2035-03-20T00:00",
  "terms": {"match_minutes": 60, "rest_minutes": 30,
            "agree_minutes": 2880, "offer_minutes": 240, "reply_minutes": 720},
  "teams": [{"name": "Owls", "captain": "ann", "zone": "Asia/Seoul"},
            {"name": "Foxes", "captain": "bo", "zone": "America/New_York"}],
  "referees": ["rita"]}' | field id)

api $olga $cup/matches/2/broadcast '{"start": "2035-03-15T18:00", "channel": "main"}'
api $ann $cup/matches/1/offers '{"times": [{"start": "2035-03-05T09:00", "finish": "2035-03-05T13:00"}]}'
api $bo $cup/matches/1/offers/1/accept '{"start": "2035-03-04T20:00"}'
api $rita $cup
```

The last reply is the whole tournament, in which match 1 is `agreed` for 2035-03-05 at 01:00 UTC, and match 2 is `reserved`.

## Routes
A time is a whole minute, either with an offset (`2035-03-05T09:00:00+09:00`) or as a clock time (`2035-03-05T09:00`). Clock times are read, and replies are written, in the zone of the caller's team, or else the tournament's `zone`, which is UTC by default. Below, T is `/tournaments/:id` and M is `T/matches/:number`.

| Route | Who | What |
|-|-|-|
| `POST /join`, `/login`, `/logout` | anyone | Accounts, with `name` and `password` |
| `POST /password` | member | `old_password` and `new_password`, sent and answered as for a login. All of the member's earlier sessions end |
| `POST /tournaments` | organizer | Draws the bracket, as above. Teams are in seed order. It may have `rounds` |
| `GET /tournaments` | member | Those that the caller takes part in, paged by `from` and `limit` |
| `GET T` | anyone in it | Teams, losses, `rounds`, and each match's status, time and deadline, and whether that's `rushed` |
| `GET M` | its captains, referees, organizer | Open times, offers, each team's conduct, and the recommendation |
| `POST M/offers` | its captain | `{"times": [{"start", "finish"}]}` |
| `POST M/offers/:offer/accept` | the other captain | `{"start"}` books the match |
| `POST M/offers/:offer/decline` | the other captain | No body |
| `POST M/offers/:offer/withdraw` | the captain who made it | No body. Takes back an offer that has no reply |
| `POST M/ruling` | any of the referees | `{"default_time": time}` or `{"forfeit": team}`. No forfeit on a rushed deadline |
| `POST M/result` | its referee, an organizer whose team isn't in it | `{"winner": team, "finish"}` |
| `POST M/broadcast` | organizer | `{"start", "channel"}`, while its teams are unknown. Its status is `reserved`, or `at_risk` while the matches before it can't finish in time |
| `DELETE M/booking` | organizer | Cancels any booking |
| `PUT T/referees/:name` | organizer, that referee | `{"away": [{"start", "finish"}]}` adds or updates a referee |
| `PUT T/rounds` | organizer | `{"rounds": [{"round", "start", "finish"}]}` replaces the calendar |
| `PATCH T` | organizer | `{"finish"}` extends the tournament, and moves no window |
| `DELETE T` | organizer | Deletes it with its offers |

In `terms`, captains have `agree_minutes` from when both teams are known. By then each has to offer `offer_minutes` of distinct time, and reply to each offer within `reply_minutes`, unless none of its starts is left by then. Accepting an offered start counts as a reply even if it can't be booked, and the offer then shows `tried_at`. An offer that's more than `reply_minutes` old can be accepted only for a start at least that far away. A refusal is JSON with a `message` and an `error` code, such as `too_early`, `too_late`, `no_referee`, `short_notice` or `no_room`.

A withdrawn offer stays in the list, and shows `withdrawn_at`. It can't be accepted or declined, and counts toward neither its team's `offered_minutes` nor a default time. No reply to it is owed, unless one was already missed.

## The calendar
`rounds` gives rounds their own dates, as in `[{"round": "winners 1", "start": "2035-03-10", "finish": "2035-03-12"}]`. A round is named as its matches show it, and they have to start and finish inside its *window*. A round without one has the whole period.

A deadline is set no sooner than `reply_minutes` before the window starts, unless it's rushed, and the captains' time begins `agree_minutes` before that. They may offer and agree sooner, but the time to reply runs only from then.

A change of calendar is refused with `round_booked` if it rules out a booking, or with `no_room` if it takes a match's usable hold or its last open time, even in another tournament. Widening windows within the tournament's period, or removing them, is always taken, and is how to rescue a match that has missed its window.

## Limits
**Accounts and organizers**
- A restart resets no password, even with a new `ORGANIZER_PASSWORD`, and an organizer can't be removed. So a forgotten password can't be replaced, and whoever changes a leaked one first keeps the account.
- An organizer who captains a team is kept only from reporting its results. They can change the calendar, reserve broadcasts or change referees' absences, which can rush their own deadline and so rule out their forfeit. They can also cancel their own booking, or appoint a second account of theirs as a referee, which can then report their win.
- A wrong result can't be corrected, and a captain or a referee can't be removed.

**Offers, deadlines and forfeits**
- An offer counts in full even if referees cover only part of it. Offers, declines and withdrawals after the deadline still steer the default time.
- A declined offer can't be withdrawn, but can become the default time.
- Teams are judged on the offers that stood at the deadline. One that withdraws later may show too few `offered_minutes` and still meet the requirements. Its opponent's forfeit is then no longer recommended, but a referee can still give it.
- A round without a window can have its deadline, and a forfeit, long before it can be played. So can one whose window is moved later, since that doesn't move a deadline that's already set.
- A deadline that was brought forward is never put back, even if that was a mistake. It's marked `rushed`, and no team can forfeit on it, even one that never answers.

**Holds and broadcasts**
- Later rounds are left room to play and rest, but not to negotiate, so they may have no choice of time.
- Holds have no slack for a match that overruns. If one that's played at its hold runs a minute over, the next can have no time until an organizer makes room.
- The planner is greedy, and holds don't move when a referee is freed elsewhere. So a tight tournament, calendar, reservation or absence can get `no_room` where there is room.
- An agreed or a default time can take an overdue match's last time, in any tournament that shares the referee, and so can a hold that rescues another match. Nobody is notified.
- A match that has missed its window doesn't by itself put a later broadcast `at_risk`.
- A broadcast that's `at_risk` keeps its slot until an organizer cancels it, and nobody is notified. It's dropped if a match before it is then decided too late for its teams to rest.

**Many tournaments**
- Across tournaments, only referees' matches and channels are shared. A captain can be booked in two at once, and a referee in one while away in another.
- A change takes longer the more unplayed matches its referees have in other tournaments. A result or an absence with 95 overdue matches took 0.1 s beside 300 tournaments of 256 teams, and 0.2 s beside 1,000. At about 1,500, or 750,000 matches, a change can get 413 `over_memory`. One that takes over a second gets 422 `over_cpu`, which can come sooner on a slower machine, or if the tournaments all share their dates.

## What's proved and what's tested
`stet prove --thorough` checks the proofs, and `stet test --thorough --scripts` runs the tests.

A rule that's *proved for every route* holds of everything that the server saves. That proof starts from an empty store and trusts the store's library, so each such rule is also checked on every save, which covers older data. The other proofs are of the code that decides. It's only tested that each route passes that code the right match, team and time, and then saves and shows its answer. A rule that's *checked on every call* holds because the code tests its own plan, and doesn't use one that fails.

### The three promises
1. **No match is booked before its feeders can finish and their teams can rest.** Its *feeders* are the matches that its teams come from. This is proved for every route, and includes broadcasts. It goes by the tournament's start, the windows and the times that are booked or reported, and not by the clock. So a broadcast keeps its slot after an overdue feeder has ruled it out.
2. **Overlapping offers count once.** It's proved that the availability that a referee is shown is the number of distinct minutes that the team offered before the deadline and hasn't withdrawn. The same number picks the team whose times are favored. The offer requirement is counted the same way, from the offers that stood at the deadline.
3. **A team that met the offer and reply requirements is never recommended for a forfeit.** This is proved, and so is that a referee can't give it one, or give any team one on a rushed deadline. A forfeit is recommended exactly when the deadline has passed, it wasn't rushed, only one team met the requirements, and that team is still shown with the required minutes on offer.

### What else is proved
**For every route**
- Every booking that has no result is inside its round's window. A change of calendar is checked for this on every call.
- Every booking and hold leaves a rest before the slots of the matches that it feeds, and ends within the tournament and its window. A new plan of holds is checked for this on every call. A hold may still be unusable, because it's in the past or before its window.
- A team has a match to come, or is the champion, until its second loss and never after it. That relies on the bracket's shape, which is checked each time that one is drawn, and tested at every size.

**Offers and replies**
- An offer or a reply is recorded as it was made, and a match's offers are saved and loaded whole. They're loaded only for its captains, the referees and the organizers, and make no difference to how anyone else is refused.
- A reply is due and owed just as NOTES.md says. While the match is open, an offer that's neither answered nor withdrawn can always be declined. A captain who accepts an offered start in time has never missed that reply, even if it isn't booked. No refused acceptance changes anything but to record an attempt.
- A withdrawal is taken exactly when the match is open and the offer is the team's own, with no reply and not yet withdrawn. It changes nothing else, and the offer is never accepted, declined or tried afterward. It never costs the other team the requirements, and after the deadline it doesn't change who met them.

**Booking a time**
- A time is open exactly when it's in the future and its round's window, follows its feeders, leaves room for later rounds and has a free referee. Booking an agreed or a default time changes no other match.
- While a match is open, an acceptance is booked exactly when its start is in an opponent's offer that's waiting for a reply, is open, and gives enough notice. After the deadline, a default time is booked exactly when it's open.
- A recommended default time is open at that moment, and no open time comes before it in NOTES.md's order of preference. `no_room` is recommended only if no time is open with the holds as they are.
- Whenever deadlines are updated, they're set, brought forward and marked rushed just as NOTES.md says.
- No booking, reservation, result or new plan gives a referee two matches at once, or one while they're away. A reservation has a free channel, and changes no other booking or result.

**Changing a tournament**
- A change of calendar leaves bookings, results and offers as they are, and makes no reply fall due sooner. A team that met the requirements still does, unless the clock was set back to before an offer was made. A refused change does nothing, and one that only widens or removes windows is never refused.
- An extension, a wider calendar, a canceled booking or a referee who is never away moves no hold earlier, unless that's a *rescue*, which gives a usable hold to a match that had none.
- A late finish drops a booking only if it would cut into a rest, and never one whose teams were already known.
- A reservation, a narrower calendar or an absence is checked on every call not to take the last time of a match in its own tournament. For an absence, that covers only the time away, since the holds that it moves can give that time to another overdue match there.
- Those three and a new tournament are checked on every call not to take the last time of a match in another tournament. The holds that any other change moves are checked too, and take such a time only in a rescue.

### What's checked on every save
These rules aren't proved of every route, but a change that breaks one isn't saved.
- No referee or channel has two matches at once, even across tournaments, and no referee has one while they're away.
- Results are final, are between the match's own teams, and aren't recorded by either team's captain.
- Captains only add offers, replies, attempts and withdrawals of their own, dated when they're made. A withdrawn offer never changes again, and offers are set aside only when a booking is canceled.
- A deadline gives the captains their full time and room, or is marked rushed, and no forfeit is recorded on a rushed one. Unless a booking is canceled, it isn't changed once it has passed, and the start of their time never is.
- Only an organizer creates or deletes a tournament, or changes its calendar, which moves no booking. The teams, terms and bracket never change, and the period only grows.

### What's only tested
- **Finding the facts.** The proofs take the other tournaments, their referees' duties and their channels' airtime as given, so finding those is only tested. So is that every change updates the deadlines.
- **Taking and refusing requests.** It's only tested that an offer is taken when its times fit, which a team needs in order to meet the requirements. The same goes for taking a tournament, a narrower calendar, a reservation or an absence that there's room for, and for refusing a tournament whose holds can't be used, a bad window or a referee who's listed twice. Which refusal a request gets, and the limits on sizes, are only tested too.
- **What's planned and shown.** Tests alone cover seeding, time zones, reading and writing times, that holds are planned late, when a broadcast is `at_risk`, and how windows, `rushed`, `reply_due`, `tried_at` and `withdrawn_at` are shown. They also cover whatever an extension or a cancellation does beyond the rules above.
- **Accounts and privacy.** Tests alone cover passwords and sessions, who may call each route, that no other reply gives a match's offers away, and that a stranger can't tell that a tournament exists.

The tests compare generated tournaments that share referees and channels with a plain model, and play two to the end over HTTP. They also send generated and simultaneous requests, crash the server and fail its disk, and run the largest tournament on the built server. Others check that changes stay within their CPU time with many overdue matches, beside 300 large tournaments. `slow/crowded.py tmp/main` tries that on the built server, and takes about six minutes.
