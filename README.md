# Tournament Match Appointments

An HTTP service where the teams of a double-elimination tournament agree on match times. Captains offer and accept times in their own time zones, organizers reserve broadcast slots for later rounds, and if a deadline is missed, the referee is recommended a default time or a forfeit.

Until a match is booked it has a *hold*: a last-chance slot with a referee, planned backward from the end of the tournament and of its round's window. No booking may take a hold's referee or run into a later round's slot, which is how room is left for those rounds. NOTES.md has the finer rules.

## Running it

    stet build
    ORGANIZER_NAME=olga ORGANIZER_PASSWORD='a long password' tmp/main

It listens on `HOST` and `PORT` (127.0.0.1:8080), and keeps its data in `DATA` (data/). To add another organizer, restart it with a new name and password. In another shell:

```sh
api() { curl -s "127.0.0.1:8080$2" -H "Authorization: Bearer $1" ${3:+--json "$3"}; }
field() { python3 -c "import json, sys; print(json.load(sys.stdin)['$1'])"; }
enter() { curl -s "127.0.0.1:8080$1" -d "name=$2&password=a long password" | field token; }
olga=$(enter /login olga) ann=$(enter /join ann) bo=$(enter /join bo) rita=$(enter /join rita)

cup=/tournaments/$(api $olga /tournaments '{
  "name": "Spring Cup", "start": "2035-03-01T00:00", "finish": "2035-03-20T00:00",
  "terms": {"match_minutes": 60, "rest_minutes": 30,
            "agree_minutes": 2880, "offer_minutes": 240, "reply_minutes": 720},
  "teams": [{"name": "Owls", "captain": "ann", "zone": "Asia/Seoul"},
            {"name": "Foxes", "captain": "bo", "zone": "America/New_York"}],
  "referees": ["rita"]}' | field id)

api $olga $cup/matches/2/broadcast '{"start": "2035-03-15T18:00", "channel": "main"}'
api $ann $cup/matches/1/offers '{"times": [{"start": "2035-03-05T09:00", "finish": "2035-03-05T13:00"}]}'
api $bo $cup/matches/1/offers/1/accept '{"start": "2035-03-04T20:00"}'
api $rita $cup
```

## Routes
A time is a whole minute, either with an offset (`2035-03-05T09:00:00+09:00`) or as a clock time (`2035-03-05T09:00`). Clock times are read, and replies are written, in the zone of the caller's team, or else the tournament's `zone`, which is UTC by default. Below, T is `/tournaments/:id` and M is `T/matches/:number`.

| Route | Who | What |
|-|-|-|
| `POST /join`, `/login`, `/logout` | anyone | Accounts, with `name` and `password` |
| `POST /password` | member | `old_password` and `new_password`, sent and answered as for a login. All of the member's earlier sessions end |
| `POST /tournaments` | organizer | Draws the bracket, as above. Teams are in seed order. It may have `rounds` |
| `GET /tournaments` | member | Those that the caller takes part in, paged by `from` and `limit` |
| `GET T` | anyone in it | Teams, losses, `rounds`, and each match's status, time and deadline, and whether that's `rushed` |
| `GET M` | its captains, referees, organizer | Open times, offers, each team's conduct, and the recommendation |
| `POST M/offers` | its captain | `{"times": [{"start", "finish"}]}` |
| `POST M/offers/:offer/accept` | the other captain | `{"start"}` books the match |
| `POST M/offers/:offer/decline` | the other captain | No body |
| `POST M/offers/:offer/withdraw` | the captain who made it | No body. Takes back an offer that has no reply |
| `POST M/ruling` | any of the referees | `{"default_time": time}` or `{"forfeit": team}`. No forfeit on a rushed deadline |
| `POST M/result` | its referee, an organizer whose team isn't in it | `{"winner": team, "finish"}` |
| `POST M/broadcast` | organizer | `{"start", "channel"}`, while its teams are unknown. Its status is `reserved`, or `at_risk` while the matches before it can't finish in time |
| `DELETE M/booking` | organizer | Cancels any booking |
| `PUT T/referees/:name` | organizer, that referee | `{"away": [{"start", "finish"}]}` adds or updates a referee |
| `PUT T/rounds` | organizer | `{"rounds": [{"round", "start", "finish"}]}` replaces the calendar |
| `PATCH T` | organizer | `{"finish"}` extends the tournament, and moves no window |
| `DELETE T` | organizer | Deletes it with its offers |

In `terms`, captains have `agree_minutes` from when both teams are known. By then each has to offer `offer_minutes` of distinct time, and reply to each offer within `reply_minutes`, unless none of its starts is left by then. Accepting an offered start counts as a reply even if it can't be booked, and the offer then shows `tried_at`. An offer that's more than `reply_minutes` old can be accepted only for a start at least that far away. A refusal is JSON with a `message` and an `error` code, such as `too_early`, `too_late`, `no_referee`, `short_notice` or `no_room`.

A withdrawn offer stays in the list, and shows `withdrawn_at`. It can't be accepted or declined, and counts toward neither its team's `offered_minutes` nor a default time. No reply to it is owed, unless one was already missed.

## The calendar
`rounds` gives rounds their own dates, as in `[{"round": "winners 1", "start": "2035-03-10", "finish": "2035-03-12"}]`. A round is named as its matches show it, and they have to start and finish inside its *window*. A round without one has the whole period.

A deadline is set no sooner than `reply_minutes` before the window starts, unless it's rushed, and the captains' time begins `agree_minutes` before that. They may offer and agree sooner, but the time to reply runs only from then.

A change of calendar is refused with `round_booked` if it rules out a booking, or with `no_room` if it takes a match's usable hold or its last open time, even in another tournament. Widening windows within the tournament's period, or removing them, is always taken, and is how to rescue a match that has missed its window.

## Limits
- A restart resets no password, even with a new `ORGANIZER_PASSWORD`, and an organizer can't be removed. So a forgotten password can't be replaced, and whoever changes a leaked one first keeps the account.
- An organizer who captains a team is kept only from reporting its results. They can change the calendar, reserve broadcasts or change referees' absences, which can rush their own deadline and so rule out their forfeit. They can also cancel their own booking.
- Moving a window later doesn't move a deadline that's already set, so there can still be a forfeit long before the new dates.
- A match that has missed its window doesn't by itself put a later broadcast `at_risk`.
- Later rounds are left room to play and rest, but not to negotiate, so they may have no choice of time.
- An offer counts in full even if referees cover only part of it. Offers, declines and withdrawals after the deadline still steer the default time.
- Teams are judged on the offers that stood at the deadline. One that withdraws later may show too few `offered_minutes` and still meet the requirements. Its opponent's forfeit is then no longer recommended, but a referee can still give it.
- A deadline that was brought forward is never put back, even if that was a mistake. It's marked `rushed`, and no team can forfeit on it, even one that never answers.
- A broadcast that's `at_risk` keeps its slot until an organizer cancels it, and nobody is notified. It's dropped if a match before it is then decided too late for its teams to rest.
- Across tournaments, only referees' matches and channels are shared. A captain can be booked in two at once, and a referee in one while away in another.
- A change takes longer the more unplayed matches its referees have in other tournaments. A result or an absence with 95 overdue matches took 0.1 s beside 300 tournaments of 256 teams, and 0.2 s beside 1,000. At about 1,500, or 750,000 matches, a change can get 413 `over_memory`. One that takes over a second gets 422 `over_cpu`, which can come sooner on a slower machine, or if the tournaments all share their dates.
- A wrong result can't be corrected, and a captain or a referee can't be removed.
- An agreed or a default time can take an overdue match's last time, in any tournament that shares the referee, and so can a hold that rescues another match. Nobody is notified.
- The planner is greedy, and holds don't move when a referee is freed elsewhere, so a tight tournament or calendar can get `no_room` where there is room.

## What's checked
**Proved for every route.** The proof starts from an empty store, and trusts the store's library. All four rules are also checked on every save, which covers older data.
- No match, including a broadcast, is booked before its feeders can finish and their teams rest. Its *feeders* are the matches that its teams come from. This goes by the tournament's start, the windows and the times that are booked or reported, and not by the clock. So a broadcast keeps its slot after an overdue feeder has ruled it out.
- Every booking that has no result is inside its round's window. A change of calendar is checked for this on every call.
- Every booking and hold leaves a rest before the slots of the matches that it feeds, and ends within the tournament and its window. When holds are planned again, the new plan is checked for this on every call, and isn't used if it fails. This doesn't say that a hold can be used: it may be in the past, or before its window.
- A team has a match to come, or is the champion, until its second loss and never after it. That relies on the bracket's shape, which is checked each time one is drawn, and tested at every size.

**Proved of the code that decides.** That each route passes it the right match, team and time, and then saves and shows its answer, is only tested. So is reading and writing times.
- The availability that a referee is shown is the number of distinct minutes that the team offered before the deadline and hasn't withdrawn, so overlaps count once. The same number picks the team whose times are favored. The offer requirement is counted the same way, but from the offers that stood at the deadline.
- A team that met the offer and reply requirements is never recommended for a forfeit, and a referee can't give it one, or give any team one on a rushed deadline. A forfeit is recommended exactly when the deadline has passed, wasn't rushed, only one team met them, and that team is still shown with the required minutes on offer.
- A reply is due a reply period after its offer, or after the captains' time begins if that's later. A captain who accepts an offered start by then has never missed that reply, even if the start can't be booked or gives too little notice. A late try at an offered start that can't be booked is recorded too. No other refused acceptance changes anything.
- A reply is owed only if a whole match fits in one of the offer's times, starting after the minute in which it's due.
- An offer or a reply is recorded as it was made, and a match's offers are saved and loaded whole. An accepted time is one that the opponent offered, and an unanswered offer can be declined for as long as the match is open, unless it's withdrawn.
- A withdrawal is taken exactly when the match is open and the offer is the team's own, with no reply and not yet withdrawn. It changes no booking, hold, deadline or other offer, and one that's refused changes nothing. A withdrawn offer is never accepted or declined, and trying to accept it isn't an attempt.
- The reply to a withdrawn offer is missed only if it already was, and then stays so. A withdrawal never costs the other team the requirements, and one after the deadline doesn't change who met them.
- Whenever deadlines are updated, they're set, brought forward and marked rushed just as NOTES.md says. That every change updates them is only tested, apart from the check on save below.
- A time is open exactly when it's in the future and its round's window, follows its feeders, leaves room for later rounds and has a free referee. After the deadline, a default time is booked exactly when it's open, and booking one, or an agreed time, changes no other match.
- Accepting an offered start, while the offer is neither answered nor withdrawn, books it exactly when that time is open and gives enough notice. An offer that's more than a reply period old needs a reply period's notice, and a newer one needs none.
- A recommended default time can be booked at that moment, is inside its round's window, and no open time comes before it in NOTES.md's order of preference, which leaves out withdrawn offers. `no_room` means that no time can be booked with the holds as they are, though another plan of holds might have one.
- A reservation has a free channel, and changes no other booking or result.
- A change of calendar moves or drops no booking, changes no result and sets no offers aside. One that's refused changes nothing, and one that only widens or removes windows is never refused.
- A change of calendar makes no reply fall due sooner. A team that met the requirements still does, unless the clock was set back to before an offer was made.
- A reservation, a referee's absence or a narrower calendar is checked on every call not to take the last time at which another match of its tournament could be played. For an absence, that covers only the time away. Recording one also moves holds, which can give an overdue match's last time to another overdue match of that tournament.
- Those three, and a new tournament, are checked on every call not to take the last time of a match in another tournament. An extension, a wider calendar, any other change of referees, a canceled booking and the holds that are moved after a result or a forfeit take one only if they give a usable hold to a match that had none. Finding those tournaments and their referees' duties is only tested.
- Extending a tournament, widening its windows, canceling a booking or adding a referee who is never away moves no hold earlier, unless the change gives a usable hold to a match that had none. If it does, it may move any hold earlier, or take another overdue match's last time.
- A late finish drops a booking only if it would cut into a rest, and never one whose teams were already known, such as an agreed time.
- No booking, reservation, result or replanning gives a referee two matches at once, or one while they're away. Finding a referee's duties and a channel's airtime in other tournaments is only tested, as is refusing a referee who's listed twice.
- A match's offers are loaded only for its captains, the referees and the organizers, and make no difference to how anyone else is refused. That no other reply gives them away is only tested.

**Checked on every save,** which fails if one is broken
- No referee or channel has two matches at once, even across tournaments, and no referee has one while away.
- Results are final, are between the match's own teams, and aren't recorded by either team's captain. The teams, terms and bracket never change, and the period only grows.
- Captains only add offers, replies, attempts and withdrawals of their own, dated when they're made. A withdrawn offer never changes again. Offers are set aside only when a booking is canceled.
- A deadline gives the captains their full time and room, or is marked rushed. It isn't changed once it has passed, and the start of their time never is, unless a booking is canceled. No forfeit is recorded on a rushed one.
- Only an organizer creates or deletes a tournament, or changes its calendar, which moves no booking.

**Only tested**
- That an offer is taken when its times fit, which a team needs in order to meet the requirements, and refused when they don't.
- That a new tournament is refused unless every match gets a hold that can be used.
- That a window is for one of the tournament's rounds and inside its period, the order in which windows are shown, and which refusal a change of calendar gets.
- That a tournament, a narrower calendar, a reservation or a referee's absence is accepted when there's room for it, and that holds are planned late. The planner does miss room in some tight timetables.
- When a broadcast is shown as `at_risk`, against a plain model, and that `rushed`, `tried_at` and `withdrawn_at` are shown as they're stored.
- Which refusal a withdrawal gets, and that a withdrawn offer shows no `reply_due` and counts toward the team's 50.
- Extending a tournament and canceling a booking, beyond their keeping the rules above.
- Changing a password, and that it ends the earlier sessions.
- Seeding, time zones, who may call each route, and that a stranger can't tell that a tournament exists.
- Up to three generated tournaments that share referees and channels, with and without changing calendars, and one with withdrawals, against a plain model, and two that are played to the end over HTTP.
- Generated tournaments that are made while others have overdue matches, against the same model.
- Generated requests on every route, simultaneous requests, crashes and disk faults, and the largest tournament on the built server.
- That changes stay within their CPU time with many overdue matches, beside 300 large tournaments. `slow/crowded.py tmp/main` tries that on the built server, and takes about six minutes.
