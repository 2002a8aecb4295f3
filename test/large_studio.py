#!/usr/bin/env python3
"""Runs two copies of the built server on one database, with a large studio and racing approvals."""
import os
from studio import add, add_motor, add_toys, approve_at_once, day, forbid, lead, must_add, ok, open_studio, propose, timed

TOYS = int(os.environ.get("TOYS", 400))
DATES = int(os.environ.get("DATES", 250))


def race():
    """Any two of these changes clash, so just one is approved, whichever copy gets it."""
    must_add("toy", "RACER", [("B0", 1)] * 8)
    for first in range(991, 999):
        for second in range(first + 1, 999):
            forbid(f"B{first}", f"B{second}")
    ids = [propose(day(0), [("RACER", f"p{at}", f"B{991 + at}", 1)]) for at in range(8)]
    statuses = approve_at_once(ids)
    assert statuses == [200] + [409] * 7, statuses

    # These don't clash, so none may be turned away for arriving with the others.
    statuses = approve_at_once([propose(day(1), [("RACER", f"p{at}", "B1", 1)]) for at in range(8)])
    assert statuses == [200] * 8, statuses


def longest_list():
    must_add("toy", "GIANT", [(f"B{at % 990}", 1_000_000) for at in range(999)])
    assert add("toy", "TOO-LONG", [("B0", 1)] * 1_000)[1]["code"] == "too_large"
    change = propose(day(0), [("GIANT", f"p{at}", f"B{at % 990}", 999_999) for at in range(999)])
    timed(lead, "POST", f"/changes/{change}/approve")
    parts = timed(lead, "GET", f"/parts/GIANT/list?on={day(0)}&units=1000000")["parts"]
    assert sum(part["count"] for part in parts) == 999 * 999_999 * 1_000_000


def shared_motor():
    """Every toy has 100 lines, and holds the one motor, which changes on each of the dates."""
    add_motor(DATES)
    add_toys(TOYS)
    for number in range(TOYS):
        ok(lead, "POST", "/batches", {"toy": f"TOY-{number}", "units": 500, "planned_for": day(number)})

    change = propose(day(0), [("MOTOR", "p1", "B990", 1)])
    assert len(timed(lead, "GET", f"/changes/{change}/impact")["batches"]) == TOYS
    timed(lead, "POST", f"/changes/{change}/approve")
    assert timed(lead, "GET", "/outlook")["first_unbuildable_on"] is None
    forbid("B990", "B0")
    outlook = timed(lead, "GET", "/outlook")
    assert outlook["first_unbuildable_on"] == day(0) and len(outlook["unbuildable"]) == TOYS

    # This is the slowest check, since each toy has a clash on each date that has to be excused.
    timed(lead, "GET", f"/changes/{propose(day(0), [('MOTOR', 'p2', 'B2', 9)])}/impact")
    timed(lead, "POST", f"/changes/{change}/cancel")
    parts = timed(lead, "GET", f"/parts/TOY-0/list?on={day(DATES)}")["parts"]
    assert (parts[0]["code"], parts[0]["count"]) == ("B0", 2 * (DATES + 2))


with open_studio():
    race()
    longest_list()
    shared_motor()
