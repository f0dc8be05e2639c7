#!/usr/bin/env python3
"""Runs the built server on the largest tournament, and checks that it survives a kill."""
import os
from datetime import datetime, timedelta, timezone

from client import Client

TEAMS, REFEREES, ABSENCES, OFFERS, TIMES = 256, 64, 100, 50, 20
BEGIN = datetime.now(timezone.utc).replace(second=0, microsecond=0) + timedelta(days=1)
client = Client(os.environ["PORT"])
call = client.call


def at(minutes):
    return (BEGIN + timedelta(minutes=minutes)).isoformat()


def period(start, length):
    return {"start": at(start), "finish": at(start + length)}


def calendar(length):
    """Gives every round a window, each starting later than the one before."""
    rounds = ["winners 1"]
    for n in range(2, 9):
        rounds += [f"winners {n}", f"losers {2 * n - 3}", f"losers {2 * n - 2}"]
    rounds += ["final", "decider"]
    return [{"round": name, **period(800 + 100 * n, length)} for n, name in enumerate(rounds)]


server = client.start_server(os.environ["PROGRAM"])
try:
    olga = client.enter("/login", "olga")
    captains = [f"captain{i}" for i in range(TEAMS)]
    referees = [f"referee{i}" for i in range(REFEREES)]
    tokens = client.join_all(captains + referees)

    zone = "America/Argentina/Buenos_Aires"
    cup = {
        "name": "Cup",
        **period(0, 300_000),
        "terms": {"match_minutes": 60, "rest_minutes": 30, "agree_minutes": 600,
                  "offer_minutes": 240, "reply_minutes": 120},
        "teams": [{"name": chr(0x1F400 + i) + "🦉" * 79, "captain": name, "zone": zone}
                  for i, name in enumerate(captains)],
        "referees": referees,
    }
    # The last one has to be planned around all the others, which share its referees.
    for _ in range(20):
        path = "/tournaments/" + call("create", olga, "POST", "/tournaments", cup)["id"]

    dated = call("create dated", olga, "POST", "/tournaments", {**cup, "rounds": calendar(200_000)})
    assert [window["round"] for window in dated["rounds"]] == list(
        dict.fromkeys(match["round"] for match in dated["matches"]))

    for i, name in enumerate(referees):
        away = [period(2_990 * n + 3 * i, 600) for n in range(ABSENCES)]
        call("set away", olga, "PUT", f"{path}/referees/{name}", {"away": away})
    call("extend", olga, "PATCH", path, {"finish": at(310_000)})
    call("narrow", olga, "PUT", f"{path}/rounds", {"rounds": calendar(250_000)})
    call("cramp", olga, "PUT", f"{path}/rounds", {"rounds": calendar(60)}, refusal="no_room")
    call("widen", olga, "PUT", f"{path}/rounds", {"rounds": calendar(305_000)})
    reservation = {"start": at(301_000), "channel": "main"}
    for number in [510, 511]:
        call("reserve", olga, "POST", f"{path}/matches/{number}/broadcast", reservation)
        reservation["start"] = at(302_000)
    call("cancel", olga, "DELETE", f"{path}/matches/511/booking")

    first, sides = f"{path}/matches/1", [tokens[0], tokens[TEAMS - 1]]
    for n in range(OFFERS):
        for side, token in enumerate(sides):
            times = [period(2_990 * n + 900 + 100 * k + 9 * side, 70) for k in range(TIMES)]
            call("offer", token, "POST", f"{first}/offers", {"times": times})
    declined = call("decline", sides[0], "POST", f"{first}/offers/2/decline")
    assert declined["conduct"][0]["offered_minutes"] == OFFERS * TIMES * 70
    for number in range(4, 2 * OFFERS + 1, 2):
        withdrawn = call("withdraw", sides[1], "POST", f"{first}/offers/{number}/withdraw")
    assert withdrawn["conduct"][1]["offered_minutes"] == TIMES * 70
    # This broadcast follows the first match, and rules out the last offers.
    reservation["start"] = at(2_990 * 40 + 900)
    call("reserve", olga, "POST", f"{path}/matches/129/broadcast", reservation)
    call("try", sides[1], "POST", f"{first}/offers/99/accept", {"start": at(2_990 * 49 + 900)},
         refusal="too_late")
    call("accept", sides[1], "POST", f"{first}/offers/1/accept", {"start": at(900)})
    call("rule out", olga, "PUT", f"{path}/rounds", {"rounds": calendar(250_000)},
         refusal="round_booked")

    shown = call("show", olga, "GET", path)
    assert len(shown["matches"]) == 2 * TEAMS - 1 and shown["matches"][0]["status"] == "agreed"
    server.kill()
    server.wait()
    server = client.start_server(os.environ["PROGRAM"])
    assert call("show", olga, "GET", path) == shown, "the tournament changed in a restart"
    offers = call("show match", olga, "GET", first)["offers"]
    assert len(offers) == 2 * OFFERS
    assert [offer["number"] for offer in offers if "tried_at" in offer] == [99]
    assert sum("withdrawn_at" in offer for offer in offers) == OFFERS - 1
    call("delete", olga, "DELETE", path)

    server.terminate()
    assert server.wait(timeout=30) == 0, "the server didn't stop cleanly"
    client.print_times()
finally:
    server.kill()
