#!/usr/bin/env python3
"""Runs the built server with many overdue matches, whose referees serve 300 large tournaments.

It waits for the real clock, so it takes about six minutes. Run it as `slow/crowded.py tmp/main`.
"""
import os
import socket
import subprocess
import sys
import tempfile
import time
from datetime import datetime, timezone

sys.path.insert(0, os.path.join(os.path.dirname(__file__), "..", "test"))
from client import Client

TEAMS, REFEREES, OTHERS = 256, 32, 300
CAPTAINS = [f"captain{i}" for i in range(TEAMS)]
OFFICIALS = [f"referee{i}" for i in range(REFEREES)]


def this_minute():
    return int(time.time() // 60)


def wait_until(minute):
    while this_minute() < begin + minute:
        time.sleep(0.1)


def at(minute):
    return datetime.fromtimestamp((begin + minute) * 60, timezone.utc).isoformat()


def period(start, finish):
    return {"start": at(start), "finish": at(finish)}


def create(start, finish, rounds=()):
    cup = {
        "name": "Cup",
        **period(start, finish),
        "terms": {"match_minutes": 1, "rest_minutes": 0, "agree_minutes": 1, "offer_minutes": 1,
                  "reply_minutes": 1},
        "teams": [{"name": name, "captain": name} for name in CAPTAINS],
        "referees": OFFICIALS,
        "rounds": rounds,
    }
    return "/tournaments/" + call("create", olga, "POST", "/tournaments", cup)["id"]


with socket.socket() as probe:
    probe.bind(("127.0.0.1", 0))
    client = Client(probe.getsockname()[1])
call = client.call

with tempfile.TemporaryDirectory() as folder:
    server = client.start_server(os.path.abspath(sys.argv[1]), cwd=folder,
                                 stderr=subprocess.DEVNULL)
    try:
        olga = client.enter("/login", "olga")
        tokens = client.join_all(CAPTAINS + OFFICIALS)

        begin = this_minute()
        others = [create(10_000, 400_000) for _ in range(OTHERS)]

        # The next three requests have to fall in one minute, which becomes minute 0.
        wait_until(this_minute() - begin + 1)
        begin = this_minute()
        path = create(0, 5_000, [{"round": "winners 1", **period(1, 6)}])
        first = f"{path}/matches/1"
        call("offer", tokens[0], "POST", f"{first}/offers", {"times": [period(1, 2)]})
        call("accept", tokens[TEAMS - 1], "POST", f"{first}/offers/1/accept", {"start": at(1)})

        # By now 95 matches have missed their holds.
        wait_until(4)
        call("result", olga, "POST", f"{first}/result", {"winner": CAPTAINS[0], "finish": at(2)})
        away = {"away": [period(3_000, 3_001)]}
        call("absence", tokens[TEAMS], "PUT", f"{path}/referees/{OFFICIALS[0]}", away)
        call("extend", olga, "PATCH", path, {"finish": at(6_000)})
        reservation = {"start": at(5_900), "channel": "main"}
        call("reserve", olga, "POST", f"{path}/matches/510/broadcast", reservation)

        # The others have to leave those matches whatever time they have.
        call("extend another", olga, "PATCH", others[-1], {"finish": at(401_000)})
        reservation["start"] = at(390_000)
        call("reserve in another", olga, "POST", f"{others[0]}/matches/510/broadcast", reservation)
        create(0, 100)

        client.print_times()
    finally:
        server.kill()
        server.wait()
