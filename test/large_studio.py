#!/usr/bin/env python3
"""Approves and cancels a change that every toy in a large studio shares, on the built server."""
import os
from studio import add_motor, add_toys, approval, day, forbid, lead, ok, open_studio, propose, timed

TOYS = int(os.environ.get("TOYS", 400))
DATES = int(os.environ.get("DATES", 250))


def shared_motor():
    """Every toy has 100 lines, and holds the one motor, which changes on each of the dates."""
    add_motor(DATES)
    add_toys(TOYS)
    for number in range(TOYS):
        ok(lead, "POST", "/batches", {"toy": f"TOY-{number}", "units": 500, "planned_for": day(number)})

    change = propose(day(0), [("MOTOR", "p1", "B990", 1)])
    assert len(timed(lead, "GET", f"/changes/{change}/impact")["batches"]) == TOYS
    timed(*approval(change))
    assert timed(lead, "GET", "/outlook")["first_unbuildable_on"] is None
    forbid("B990", "B0")
    outlook = timed(lead, "GET", "/outlook")
    assert outlook["first_unbuildable_on"] == day(0) and len(outlook["unbuildable"]) == TOYS

    # This is the slowest check, since each toy has a clash on each date that has to be excused.
    timed(lead, "GET", f"/changes/{propose(day(0), [('MOTOR', 'p2', 'B2', 9)])}/impact")
    timed(lead, "POST", f"/changes/{change}/cancel")
    parts = timed(lead, "GET", f"/parts/TOY-0/list?on={day(DATES)}")["parts"]
    assert (parts[0]["code"], parts[0]["count"]) == ("B0", 2 * (DATES + 2))


with open_studio():
    shared_motor()
