#!/usr/bin/env python3
"""Moves a change that every toy in a large studio shares, on the built server."""
import os
from studio import add_motor, add_toys, approval, day, forbid, lead, move, ok, open_studio, propose, timed

TOYS = int(os.environ.get("TOYS", 100))
DATES = int(os.environ.get("DATES", 100))


def shared_motor():
    """Every toy has 100 lines, and holds the one motor, which changes on each of the dates."""
    add_motor(DATES)
    add_toys(TOYS)
    change = propose(day(1), [("MOTOR", "p1", "B990", 1)])
    timed(*approval(change))
    timed(*move(change, 0))

    # This is the slowest check, since each toy has a clash on each date that has to be excused.
    forbid("B990", "B0")
    timed(*move(change, 2))
    unbuildable = {each["toy"]: each["on"] for each in ok(lead, "GET", "/outlook")["unbuildable"]}
    assert unbuildable == {f"TOY-{toy}": day(2) for toy in range(TOYS)}


with open_studio():
    shared_motor()
