#!/usr/bin/env python3
"""Deletes the founder of 100 of the largest teams, and kills the server while they're leaving them.

Run it in an empty folder, with PROGRAM, PORT and URL set. An argument gives another number of teams.
"""
import sys
import time
from concurrent.futures import ThreadPoolExecutor
from pathlib import Path

sys.path.insert(0, str(Path(__file__).resolve().parent.parent / "test"))
from server import call, running_server

team_count = int(sys.argv[1]) if sys.argv[1:] else 100
names = [f"{number:02}".ljust(64, "x") for number in range(64)]
password = "a long password"


def found_team(tokens):
    team = call(tokens[0], "POST", "/teams", {"name": "Largest", "time_zone": "Europe/Berlin"})
    path = "/teams/" + team["id"]
    for token in tokens[1:]:
        call(token, "POST", path + "/members", {"join_code": team["join_code"]})
    topic = {"title": "\U0001f600" * 200, "minutes": 1, "essential": names[1:], "optional": names[:1]}
    for _ in range(200):
        call(tokens[0], "POST", path + "/topics", topic)
    return path


with running_server() as server:
    tokens = [call(None, "POST", "/join", {"name": name, "password": password})["token"] for name in names]
    with ThreadPoolExecutor(4) as pool:
        paths = list(pool.map(found_team, [tokens] * team_count))
    for path in paths:
        call(tokens[0], "POST", path + "/morning", {"minutes": 240})
        call(tokens[0], "POST", path + "/topics/1/extend", {"minutes": 30})

    call(tokens[0], "DELETE", "/me", {"password": password})
    deleted_at = time.monotonic()
    time.sleep(0.2)
    server.kill()

with running_server():
    for path in paths:
        while (team := call(tokens[1], "GET", path))["lead"] != names[1]:
            assert time.monotonic() - deleted_at < 60, "the founder still leads a team after a minute"
            time.sleep(0.1)
        assert team["members"] == names[1:] and team["join_code"]
    print(f"They left {team_count} teams in {time.monotonic() - deleted_at:.1f} s.")
    for path in paths:
        assert len(call(tokens[1], "GET", path + "/topics")["topics"]) == 200
