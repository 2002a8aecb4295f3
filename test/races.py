#!/usr/bin/env python3
"""Sends eight decisions at once to two copies of the built server, where only some can pass."""
from concurrent.futures import ThreadPoolExecutor
from studio import approval, approved, call, day, forbid, lead, move, must_add, ok, open_studio, propose

EIGHT = range(8)


def expect_refusals(requests, codes):
    """Sends them at once, half to each copy. Those that don't get 200 have to get 409, with these codes."""
    with ThreadPoolExecutor(8) as pool:
        replies = list(pool.map(lambda request, at: call(*request, copy=at % 2), requests, EIGHT))
    refusals = [(status, body.get("code")) for status, body in replies if status != 200]
    assert refusals == [(409, code) for code in codes], replies


def positions(toy):
    return len(ok(lead, "GET", f"/parts/{toy}?on={day(0)}")["recipe"])


def approvals_that_clash():
    """Any two of these changes clash, so just one is approved, whichever copy gets it."""
    must_add("toy", "CLASHER", [("B0", 1)] * 8)
    for first in range(991, 999):
        for second in range(first + 1, 999):
            forbid(f"B{first}", f"B{second}")
    ids = [propose(day(0), [("CLASHER", f"p{at}", f"B{991 + at}", 1)]) for at in EIGHT]
    expect_refusals(map(approval, ids), ["incompatible"] * 7)

    # These don't clash, so none may be turned away for arriving with the others.
    ids = [propose(day(1), [("CLASHER", f"p{at}", "B1", 1)]) for at in EIGHT]
    expect_refusals(map(approval, ids), [])


def approvals_that_empty():
    """Each of these changes removes another of the eight positions, so the last is refused."""
    must_add("toy", "SHRINKER", [("B0", 1)] * 8)
    ids = [propose(day(0), removes=[("SHRINKER", f"p{at}")]) for at in EIGHT]
    expect_refusals(map(approval, ids), ["empty_recipe"])
    assert positions("SHRINKER") == 1


def approvals_that_misfit():
    """Each of these changes adds the same position on another day, so just one fits."""
    must_add("toy", "GROWER", [("B0", 1)])
    ids = [propose(day(at), adds=[("GROWER", "key", "B1", 1)]) for at in EIGHT]
    expect_refusals(map(approval, ids), ["position_exists"] * 7)


def moves_that_empty():
    """Each of these changes adds a position. Any seven can be put off, but one has to stay."""
    must_add("toy", "MOVER", [("B0", 1)])
    ids = [approved(propose(day(0), adds=[("MOVER", f"q{at}", "B1", 1)])) for at in EIGHT]
    approved(propose(day(0), removes=[("MOVER", "p0")]))
    expect_refusals([move(change, 5) for change in ids], ["empty_recipe"])
    assert positions("MOVER") == 1


with open_studio():
    approvals_that_clash()
    approvals_that_empty()
    approvals_that_misfit()
    moves_that_empty()
