#!/usr/bin/env python3
"""Adds and removes as many positions as the limits allow, on two copies of the built server."""
import time
from studio import add_motor, approve_at_once, call, day, lead, must_add, ok, open_studio, propose, timed


def race_to_empty():
    """Each of these changes removes another of the eight positions, so the last is refused."""
    must_add("toy", "RACER", [("B0", 1)] * 8)
    statuses = approve_at_once([propose(day(0), removes=[("RACER", f"p{at}")]) for at in range(8)])
    assert statuses == [200] * 7 + [409], statuses
    assert len(ok(lead, "GET", f"/parts/RACER?on={day(0)}")["recipe"]) == 1


def race_to_add():
    """Each of these changes adds the same position on another day, so just one fits."""
    statuses = approve_at_once([propose(day(at), adds=[("RACER", "key", "B1", 1)]) for at in range(8)])
    assert statuses == [200] + [409] * 7, statuses


def longest_list():
    """It swaps every position for a new one, which passes since an absent one isn't a line."""
    must_add("toy", "GIANT", [("B0", 1)] * 999)
    adds = [("GIANT", f"q{at}", f"B{at}", 1_000_000) for at in range(999)]
    change = propose(day(0), adds=adds, removes=[("GIANT", f"p{at}") for at in range(999)])
    timed(lead, "POST", f"/changes/{change}/approve")
    recipe = timed(lead, "GET", f"/parts/GIANT?on={day(0)}")["recipe"]
    assert [line["position"] for line in recipe] == sorted(name for _, name, _, _ in adds)

    one_more = propose(day(1), adds=[("GIANT", "p0", "B0", 1)])
    assert call(lead, "POST", f"/changes/{one_more}/approve")[1]["code"] == "too_large"
    timed(lead, "POST", f"/changes/{change}/cancel")


def largest_proposals():
    """Each nearly fills a request. If the checks of other changes looked at all those positions, in
    each toy and on each date, they would run out of time."""
    add_motor(100)
    for toy in range(100):
        must_add("toy", f"TOY-{toy}", [("MOTOR", 1)] * 10)
    for letter in "qr":
        began = time.monotonic()
        change = propose(day(0), adds=[("MOTOR", f"{letter}{at}", "B1", 1) for at in range(11_500)])
        print(f"{time.monotonic() - began:6.3f} s  POST /changes", flush=True)
    assert len(timed(lead, "GET", f"/changes/{change}")["substitutions"]) == 11_500
    assert call(lead, "GET", f"/changes/{change}/impact")[1]["code"] == "too_large"
    assert call(lead, "POST", f"/changes/{change}/approve")[1]["code"] == "too_large"
    timed(lead, "POST", f"/changes/{propose(day(0), adds=[('MOTOR', 'q0', 'B1', 1)])}/approve")
    timed(lead, "GET", f"/parts/TOY-0/list?on={day(0)}")


with open_studio():
    race_to_empty()
    race_to_add()
    longest_list()
    largest_proposals()
