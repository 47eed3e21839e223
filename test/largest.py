#!/usr/bin/env python3
"""Runs the largest team through the built server: 64 people and 200 topics.

The first replans of a morning are its largest, so this stops after ten unless it's given --to-the-end.
"""
import json
import os
import random
import subprocess
import sys
import time
import urllib.request

to_the_end = "--to-the-end" in sys.argv
slowest = {}


def call(token, method, route, body=None, **parts):
    headers = {"content-type": "application/json"}
    if token:
        headers["authorization"] = f"Bearer {token}"
    data = None if body is None else json.dumps(body).encode()
    request = urllib.request.Request(os.environ["URL"] + route.format(**parts), data, headers, method=method)
    began = time.monotonic()
    with urllib.request.urlopen(request, timeout=60) as response:
        reply = response.read()
    slowest[method, route] = max(slowest.get((method, route), 0), time.monotonic() - began)
    return json.loads(reply) if reply else None


def run_morning(tokens, topic_for):
    names = list(tokens)
    lead = tokens[names[0]]
    team = call(lead, "POST", "/teams", {"name": "Largest", "time_zone": "UTC"})

    def send(method, route, body=None, token=lead, **parts):
        return call(token, method, "/teams/{team}" + route, body, team=team["id"], **parts)

    for name in names[1:]:
        send("POST", "/members", {"join_code": team["join_code"]}, tokens[name])
    topics = {number: {"title": "\U0001f600" * 200, **topic_for(number)} for number in range(1, 201)}
    for topic in topics.values():
        send("POST", "/topics", topic)

    places = [f"{number:0200}" for number in range(64)]
    morning = send("POST", "/morning", {"minutes": 240, "places": places})
    assert len(send("GET", "/topics")["topics"]) == 200
    assert len(send("GET", "/morning")["people"]) == 64
    send("GET", "/morning/me")
    spare = morning["upcoming"][-1]["topic"]
    send("PUT", "/topics/{id}", topics[spare], id=spare)

    settled = 0
    while not morning["is_over"] and (to_the_end or settled < 10):
        running = next(held["topic"] for held in morning["conversations"] if held["stage"].endswith("running"))
        if settled == 0:
            send("POST", "/topics/{id}/extend", {"minutes": 1}, id=running)
        morning = send("POST", "/topics/{id}/end", {"settled": True}, id=running)
        settled += 1
    unsettled = [topic for topic in send("GET", "/topics")["topics"] if topic["progress"] != "settled"]
    assert settled >= (100 if to_the_end else 10) and settled + len(unsettled) == 200
    send("DELETE", "/members/{name}", name=names[1])


def main():
    names = [f"{number:02}".ljust(64, "x") for number in range(64)]
    tokens = {name: call(None, "POST", "/join", {"name": name, "password": "a long password"})["token"] for name in names}
    draw = random.Random(1)

    def crowded(_number):
        people = draw.sample(names, 64)
        return {"minutes": draw.randint(1, 20), "essential": people[:4], "optional": people[4:]}

    def tangled(number):
        return {"minutes": 1, "essential": names, "after": list(range(1, number))}

    run_morning(tokens, crowded)
    run_morning(tokens, tangled)
    for (method, route), seconds in slowest.items():
        print(f"{seconds * 1000:6.0f} ms  {method} {route}")


server = subprocess.Popen([os.environ["PROGRAM"]], stdout=subprocess.PIPE)
try:
    assert server.stdout.readline(), "the server didn't start"
    main()
finally:
    server.terminate()
    server.wait()
