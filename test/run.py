#!/usr/bin/env python3
"""Fills the built server with a farm, times each kind of request, and checks what outlasts a kill.

Usage: PROGRAM=path PORT=number run.py [PADDOCKS HERDS STAYS], in an empty folder.
The default is a large real farm, whose five herds move every day for a year.
It ends with the largest revisions, on a plan in which one herd has all 10,000 stays,
and then removes that herd.
"""
import sys
import time
from concurrent.futures import ThreadPoolExecutor
from datetime import date, timedelta

from service import GRAZIER, MANAGER, call, running

PADDOCK = dict(name="草" * 100, area_ha=2, cover_kg_per_ha=3000, regrowth_kg_per_ha=400,
               min_rest_days=0, residual_kg_per_ha=1500, last_left="2020-01-01")
HERD = dict(name="牛" * 100, size=50, intake_kg_per_head=12)
slowest = {}


def send(method, route, body=None, token=GRAZIER, key=None, **parts):
    began = time.monotonic()
    answer = call(method, route.format(**parts), body, token, key)
    name = f"{method} {route}"
    slowest[name] = max(slowest.get(name, 0), time.monotonic() - began)
    return answer


def expect(status, *request, **options):
    actual, reply = send(*request, **options)
    assert actual == status, (request, actual, reply)
    return reply


def all_stays():
    stays, cursor = [], ""
    while cursor is not None:
        page = expect(200, "GET", "/stays?limit=1000&cursor={cursor}", cursor=cursor)
        stays += page["stays"]
        cursor = page["next"]
    return stays


def fill(paddock_count, herd_count, stay_count):
    paddocks = [expect(201, "POST", "/paddocks", PADDOCK, MANAGER) for _ in range(paddock_count)]
    herds = [expect(201, "POST", "/herds", HERD) for _ in range(herd_count)]

    # The plan starts well after today, so that midnight can pass during the test.
    first_day = date.fromisoformat(paddocks[0]["today"]) + timedelta(5)
    moves_a_day = min(paddock_count, herd_count)
    for i in range(stay_count):
        arrive = first_day + timedelta(i // moves_a_day)
        expect(201, "POST", "/stays", dict(herd=herds[i % herd_count]["id"], paddock=paddocks[i % paddock_count]["id"],
                                           arrive=arrive, leave=arrive + timedelta(1)))


def try_each_route(last):
    herd, paddock = last["herd"], last["paddock"]
    today = expect(200, "GET", "/paddocks")["paddocks"][0]["today"]
    expect(200, "GET", "/herds")
    grass = expect(200, "GET", "/paddocks/{id}/grass?from={day}&days=366", id=paddock, day=last["arrive"])
    assert len(grass["days"]) == 366 and grass["days"][0]["stay"] == last["id"]
    assert expect(409, "PATCH", "/herds/{id}", dict(size=1000), id=herd)["error"] == "short_of_cover"
    expect(200, "PATCH", "/herds/{id}", dict(size=51), id=herd)
    expect(200, "PATCH", "/paddocks/{id}", dict(residual_kg_per_ha=1600), MANAGER, id=paddock)
    longest_rest = dict(last_left=today, min_rest_days=3650)
    assert expect(409, "PATCH", "/paddocks/{id}", longest_rest, MANAGER, id=paddock)["last_left"] == today
    expect(200, "PATCH", "/paddocks/{id}", dict(last_left=today), MANAGER, id=paddock)
    expect(200, "PATCH", "/stays/{id}", dict(leave="9999-12-31"), id=last["id"])
    expect(409, "DELETE", "/herds/{id}", id=herd)
    expect(409, "DELETE", "/paddocks/{id}", token=MANAGER, id=paddock)
    expect(204, "DELETE", "/stays/{id}", id=last["id"])

    # Sixteen callers want the place that's now free, and one gets it.
    wanted = {field: last[field] for field in ("herd", "paddock", "arrive", "leave")}
    with ThreadPoolExecutor(16) as pool:
        statuses = sorted(pool.map(lambda _: send("POST", "/stays", wanted)[0], range(16)))
    assert statuses == [201] + [409] * 15, statuses


def revise(steps, dry_run=False, **options):
    return expect(200, "POST", "/revisions", dict(steps=steps, dry_run=dry_run), **options)


def try_largest_revisions(stays):
    paddocks = [paddock["id"] for paddock in expect(200, "GET", "/paddocks")["paddocks"]]
    first_day = date.fromisoformat(stays[0]["arrive"])
    steps = [dict(do="cancel_stay", id=stay["id"]) for stay in stays]
    steps += [dict(do="add_stay", herd=stays[0]["herd"], paddock=paddocks[i % len(paddocks)],
                   arrive=first_day + timedelta(i), leave=first_day + timedelta(i + 1)) for i in range(10_000)]
    for at in range(0, len(steps), 200):
        revise(steps[at:at + 200])

    # The most work, and the longest reply: every step moves every stay.
    holds = [dict(do="hold", id=all_stays()[0]["id"], days=365)] * 200
    tried = revise(holds, dry_run=True)
    assert revise(holds, key="holds") == tried and revise(holds, key="holds") == tried
    assert tried["stays"] == all_stays()
    assert tried["stays"][-1]["leave"] == str(first_day + timedelta(10_000 + 200 * 365))

    # The longest request: JSON's escapes take 12 bytes for each of these characters.
    revise([dict(PADDOCK, do="change_paddock", id=paddocks[0], name="🐄" * 100)] * 200, token=MANAGER)


def try_largest_removal():
    stays = all_stays()
    assert len(stays) == 10_000
    expect(204, "DELETE", "/herds/{id}?with_stays=true", id=stays[0]["herd"])
    expect(404, "GET", "/herds/{id}", id=stays[0]["herd"])
    assert all_stays() == []


def main():
    paddock_count, herd_count, stay_count = map(int, sys.argv[1:] or (200, 5, 1825))
    with running("WEST24", ends_in_a_kill=True):
        fill(paddock_count, herd_count, stay_count)
        try_each_route(all_stays()[-1])
        before = all_stays()

    # This zone is a day ahead, so the next edit has to bring every paddock up to a new day.
    with running("UTC0", ends_in_a_kill=True):
        assert all_stays() == before and len(before) == stay_count
        changed = expect(200, "PATCH", "/paddocks/{id}", dict(name="Top"), MANAGER, id=before[0]["paddock"])
        assert changed["cover_kg_per_ha"] > PADDOCK["cover_kg_per_ha"]
        try_largest_revisions(before)

    # The removal is the first edit of a new day too.
    with running("EAST-24"):
        try_largest_removal()

    for name, seconds in slowest.items():
        print(f"{seconds * 1000:7.0f} ms at most: {name}")


main()
