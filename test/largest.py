#!/usr/bin/env python3
"""Runs the largest team through the built server: 64 people, 200 topics and 20 busy times each.

The first replans of a morning are its largest, so this stops after ten unless it's given --to-the-end.
"""
import datetime
import random
import sys
import time

from server import call, running_server

to_the_end = "--to-the-end" in sys.argv
slowest = {}


def timed_call(token, method, route, body=None, **parts):
    began = time.monotonic()
    reply = call(token, method, route.format(**parts), body)
    slowest[method, route] = max(slowest.get((method, route), 0), time.monotonic() - began)
    return reply


def run_morning(tokens, topic_for, busy_for=None):
    names = list(tokens)
    lead = tokens[names[0]]
    team = timed_call(lead, "POST", "/teams", {"name": "Largest", "time_zone": "UTC"})

    def send(method, route, body=None, token=lead, **parts):
        return timed_call(token, method, "/teams/{team}" + route, body, team=team["id"], **parts)

    for name in names[1:]:
        send("POST", "/members", {"join_code": team["join_code"]}, tokens[name])
    topics = {number: {"title": "\U0001f600" * 200, **topic_for(number)} for number in range(1, 201)}
    for topic in topics.values():
        send("POST", "/topics", topic)

    for name in names if busy_for else []:
        for _ in range(20):
            last_busy = send("POST", "/busy", {"name": name, **busy_for(name)})

    places = [f"{number:0200}" for number in range(64)]
    morning = send("POST", "/morning", {"minutes": 240, "places": places})
    assert len(send("GET", "/topics")["topics"]) == 200
    assert len(send("GET", "/morning")["people"]) == 64
    send("GET", "/morning/me")
    spare = morning["upcoming"][-1]["topic"]
    send("PUT", "/topics/{id}", topics[spare], id=spare)

    if busy_for:
        assert len(send("GET", "/busy")["busy"]) == 64 * 20
        send("DELETE", "/busy/{id}", id=last_busy.pop("id"))
        send("POST", "/busy", last_busy)
        morning = send("GET", "/morning")

    # Guests step out until one is left waiting, who is then brought back.
    first = morning["conversations"][0]["topic"]
    for name in topics[first].get("optional", []):
        if name not in morning["conversations"][0]["people"]:
            continue
        morning = send("POST", "/morning/me/step-out", token=tokens[name])
        if morning["people"][names.index(name)]["status"] == "wait":
            morning = send("POST", "/topics/{id}/bring-in", {"name": name}, id=first)
            assert name in morning["conversations"][0]["people"]
            break
    else:
        assert "optional" not in topics[first]

    settled = 0
    while not morning["is_over"] and (to_the_end or settled < 10):
        running = next((held["topic"] for held in morning["conversations"] if held["stage"].endswith("running")), None)
        if running is None:
            assert busy_for and morning["upcoming"]
            break  # All that's left awaits someone's return.
        if settled == 0:
            send("POST", "/topics/{id}/extend", {"minutes": 1}, id=running)
        morning = send("POST", "/topics/{id}/end", {"settled": True}, id=running)
        settled += 1
    unsettled = [topic for topic in send("GET", "/topics")["topics"] if topic["progress"] != "settled"]
    assert settled >= (100 if to_the_end and not busy_for else 10) and settled + len(unsettled) == 200
    send("DELETE", "/members/{name}", name=names[1])


def main():
    names = [f"{number:02}".ljust(64, "x") for number in range(64)]
    tokens = {name: timed_call(None, "POST", "/join", {"name": name, "password": "a long password"})["token"] for name in names}
    draw = random.Random(1)

    def crowded(_number):
        people = draw.sample(names, 64)
        return {"minutes": draw.randint(1, 20), "essential": people[:4], "optional": people[4:]}

    def tangled(number):
        return {"minutes": 1, "essential": names, "after": list(range(1, number))}

    def interrupted(name):
        # Every other person is busy for most of the morning, and the rest for a minute here and there.
        delay, minutes = (draw.randint(30, 40), 180) if names.index(name) % 2 else (draw.randint(30, 240), 1)
        begins = datetime.datetime.now(datetime.timezone.utc) + datetime.timedelta(minutes=delay)
        first = begins.hour * 60 + begins.minute
        times = ["%02d:%02d" % divmod(minute, 60) for minute in (first, min(first + minutes, 24 * 60))]
        return {"from": times[0], "until": times[1], "days": ["mon", "tue", "wed", "thu", "fri", "sat", "sun"]}

    run_morning(tokens, crowded)
    run_morning(tokens, crowded, interrupted)
    run_morning(tokens, tangled)
    for (method, route), seconds in slowest.items():
        print(f"{seconds * 1000:6.0f} ms  {method} {route}")


with running_server():
    main()
