#!/usr/bin/env python3
"""Runs the built server on the largest trips that its limits allow, and on a busy month."""
import json
import os
import subprocess
import time
import urllib.request
from concurrent.futures import ThreadPoolExecutor

TOKEN = "the-admin-token-for-this-script"
MAX_REPORTS, MAX_LINES, MAX_COUNT, MAX_GROUPS = 40, 50, 1_000_000, 8
MAX_SETTLEMENTS = 20
LARGE_TRIPS = int(os.environ.get("LARGE_TRIPS", 3))
BUSY_BOATS = int(os.environ.get("BUSY_BOATS", 20))


def call(path, body=None):
    request = urllib.request.Request(
        os.environ["URL"] + path,
        data=None if body is None else json.dumps(body).encode(),
        headers={"authorization": f"Bearer {TOKEN}", "content-type": "application/json"},
    )
    with urllib.request.urlopen(request, timeout=60) as reply:
        return None if reply.status == 204 else json.loads(reply.read())


def get(path):
    began = time.monotonic()
    reply = call(path)
    print(f"GET {path}: {time.monotonic() - began:.2f} s", flush=True)
    return reply


def add(path, **fields):
    return call(path, fields)["id"]


def enter(**report):
    return call("/reports", report)["trip_id"]


def wait_until_ready():
    for _ in range(600):
        try:
            return call("/grounds")
        except OSError:
            time.sleep(0.1)
    raise SystemExit("the server didn't start")


def check_largest_trips(crew, ground):
    """Every line of a trip names a different fish, in the deepest group."""
    group = 1
    for depth in range(1, MAX_GROUPS):
        group = add("/fish", name=f"group {depth}", group_id=group)
    fish = [add("/fish", name=f"fish {n}", group_id=group) for n in range(MAX_REPORTS * MAX_LINES)]
    boat = add("/boats", name="é" * 100)

    expected, trips = 0, []
    for trip in range(LARGE_TRIPS):
        boat_totals = [MAX_REPORTS, 1, 0][trip % 3]
        parts = [
            enter(
                fisher_id=crew[n], boat_id=boat, ground_id=ground, day="2020-01-15", note="é" * 500,
                scope="boat_total" if n < boat_totals else "share",
                catch=[{"fish_id": each, "count": MAX_COUNT} for each in fish[n::MAX_REPORTS]],
            )
            for n in range(MAX_REPORTS)
        ]
        trips.append(add("/merges", trip_ids=parts))
        expected += MAX_LINES * MAX_COUNT * (1 if boat_totals else MAX_REPORTS)

    totals = get("/totals/2020-01")
    assert totals["count"] == expected
    assert get(f"/totals/2020-01?boat_id={boat}") == {**totals, "boat_id": boat}
    assert len(get("/trips")["items"]) == min(LARGE_TRIPS, 50)
    suggested = get("/suggestions")["items"]
    assert suggested[0]["likeness"] == "same_day_and_ground"

    for pair in suggested:
        call("/dismissals", {"trip_ids": pair["trip_ids"]})
    assert get("/suggestions?dismissed=true")["items"] == suggested
    for pair in suggested:
        call("/dismissals/undo", {"trip_ids": pair["trip_ids"]})
    assert get("/suggestions")["items"] == suggested

    check_largest_settlements(boat, trips, fish)
    assert call(f"/trips/{trips[-1]}/separate", {})["trip_ids"] == parts
    report = call(f"/trips/{parts[0]}")["reports"][0]["id"]
    call(f"/trips/{parts[0]}/withdraw", {"report_id": report, "reason": "é" * 500})
    assert call(f"/trips/{parts[0]}")["state"] == "withdrawn"


def check_largest_settlements(boat, trips, fish):
    """Each trip gets the largest catch that can be sent, and then its reports' own, which may be larger."""
    unsettled, suggested = call("/totals/2020-01"), call("/suggestions")
    stated = [{"fish_id": each, "count": MAX_COUNT} for each in fish[:MAX_LINES]]
    for trip in trips:
        for catch in [stated] + [None] * (MAX_SETTLEMENTS - 1):
            call(f"/trips/{trip}/settle", {"reason": "é" * 500, "catch": catch, "overrule": True})
            if catch:  # or the later settlements would keep it
                call(f"/trips/{trip}/reopen", {})

    totals = get("/totals/2020-01")
    assert totals["count"] == unsettled["count"]
    assert [mark["trip_id"] for mark in totals["grounds"][0]["settled"]] == trips
    assert get(f"/totals/2020-01?boat_id={boat}") == {**totals, "boat_id": boat}
    listed = get("/trips?doubtful=false")["items"]
    assert [len(trip["settlements"]) for trip in listed] == [MAX_SETTLEMENTS] * min(len(trips), 50)
    assert get("/suggestions")["items"] == suggested["items"]

    for trip in trips:
        call(f"/trips/{trip}/reopen", {})
    assert call("/totals/2020-01") == unsettled


def check_busy_month(crew, ground):
    """Four recorders at once enter a trip for each boat on each day, with a total and two shares."""
    def enter_boat(number):
        boat = add("/boats", name=f"boat {number}")
        for day in range(1, 31):
            add("/merges", trip_ids=[
                enter(
                    fisher_id=fisher, boat_id=boat, ground_id=ground, day=f"2020-04-{day:02}",
                    scope=scope, catch=[{"fish_id": 1, "count": count}],
                )
                for fisher, (scope, count) in zip(crew, [("boat_total", 10), ("share", 4), ("share", 6)])
            ])
        # The other recorders are still at work, and each day's trip is suggested with the next.
        own = call(f"/totals/2020-04?boat_id={boat}")
        assert (own["count"], own["open_suggestions"]) == (30 * 10, 29)

    with ThreadPoolExecutor(4) as recorders:
        list(recorders.map(enter_boat, range(BUSY_BOATS)))

    totals = get("/totals/2020-04")
    assert totals["count"] == BUSY_BOATS * 30 * 10
    assert not totals["grounds"][0]["has_disagreements"]
    assert not totals["grounds"][0]["doubtful"]
    assert all(trip["day"] == "2020-01-15" for trip in get("/trips?doubtful=true")["items"])
    assert get("/suggestions?month=2020-04")["items"][0]["likeness"] == "next_day"


server = subprocess.Popen([os.environ["PROGRAM"]], env={**os.environ, "ADMIN_TOKEN": TOKEN})
try:
    wait_until_ready()
    crew = [add("/fishers", name=f"fisher {n}") for n in range(MAX_REPORTS)]
    ground = add("/grounds", name="Lagoon")
    check_largest_trips(crew, ground)
    check_busy_month(crew, ground)
finally:
    server.terminate()
    server.wait()
