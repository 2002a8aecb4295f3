#!/usr/bin/env python3
"""Moves the largest changes, and racing ones, on two copies of the built server."""
import os
from concurrent.futures import ThreadPoolExecutor
from studio import add_motor, add_toys, call, day, forbid, lead, must_add, ok, open_studio, propose, timed

TOYS = int(os.environ.get("TOYS", 100))
DATES = int(os.environ.get("DATES", 100))


def approved(change):
    return ok(lead, "POST", f"/changes/{change}/approve")["id"]


def move(change, to):
    return lead, "POST", f"/changes/{change}/move", {"starts_on": day(to)}


def race():
    """Each of these changes adds a position. Any seven can be put off, but one has to stay."""
    must_add("toy", "RACER", [("B0", 1)])
    ids = [approved(propose(day(0), adds=[("RACER", f"q{at}", "B1", 1)])) for at in range(8)]
    approved(propose(day(0), removes=[("RACER", "p0")]))
    with ThreadPoolExecutor(8) as pool:
        replies = list(pool.map(lambda at: call(*move(ids[at], 5), at % 2), range(8)))
    assert [body["code"] for status, body in replies if status != 200] == ["empty_recipe"], replies
    assert len(ok(lead, "GET", f"/parts/RACER?on={day(0)}")["recipe"]) == 1


def longest_list():
    must_add("toy", "GIANT", [("B0", 1)] * 999)
    adds = [("GIANT", f"q{at}", f"B{at}", 1_000_000) for at in range(999)]
    change = approved(propose(day(0), adds=adds, removes=[("GIANT", f"p{at}") for at in range(999)]))
    timed(*move(change, 5))
    assert [len(ok(lead, "GET", f"/parts/GIANT/list?on={day(on)}")["parts"]) for on in (4, 5)] == [1, 999]


def shared_motor():
    """Every toy has 100 lines, and holds the one motor, which changes on each of the dates."""
    add_motor(DATES)
    add_toys(TOYS)
    change = propose(day(1), [("MOTOR", "p1", "B990", 1)])
    timed(lead, "POST", f"/changes/{change}/approve")
    timed(*move(change, 0))

    # This is the slowest check, since each toy has a clash on each date that has to be excused.
    forbid("B990", "B0")
    timed(*move(change, 2))
    unbuildable = {each["toy"]: each["on"] for each in ok(lead, "GET", "/outlook")["unbuildable"]}
    assert unbuildable == {f"TOY-{toy}": day(2) for toy in range(TOYS)} | {"GIANT": day(5)}


with open_studio():
    race()
    longest_list()
    shared_motor()
