#!/usr/bin/env python3
"""Changes every position of a toy whose list is as long as the limits allow, on the built server."""
from studio import add, approval, call, day, forbid, lead, move, must_add, ok, open_studio, propose, timed

ALL = range(999)


def replace_every_position():
    must_add("toy", "TITAN", [(f"B{at % 990}", 1_000_000) for at in ALL])
    assert add("toy", "TOO-LONG", [("B0", 1)] * 1_000)[1]["code"] == "too_large"
    timed(*approval(propose(day(0), [("TITAN", f"p{at}", f"B{at % 990}", 999_999) for at in ALL])))
    parts = timed(lead, "GET", f"/parts/TITAN/list?on={day(0)}&units=1000000")["parts"]
    assert sum(part["count"] for part in parts) == 999 * 999_999 * 1_000_000


def swap_every_position():
    """Removing them all and adding as many passes, since an absent position isn't a line."""
    must_add("toy", "GIANT", [("B0", 1)] * 999)
    adds = [("GIANT", f"q{at}", f"B{at}", 1_000_000) for at in ALL]
    change = propose(day(0), adds=adds, removes=[("GIANT", f"p{at}") for at in ALL])
    timed(*approval(change))
    recipe = timed(lead, "GET", f"/parts/GIANT?on={day(0)}")["recipe"]
    assert [line["position"] for line in recipe] == sorted(name for _, name, _, _ in adds)
    assert call(*approval(propose(day(1), adds=[("GIANT", "p0", "B0", 1)])))[1]["code"] == "too_large"

    timed(*move(change, 5))
    assert [len(ok(lead, "GET", f"/parts/GIANT/list?on={day(on)}")["parts"]) for on in (4, 5)] == [1, 999]
    forbid("B990", "B0")
    assert [(each["toy"], each["on"]) for each in ok(lead, "GET", "/outlook")["unbuildable"]] == [("GIANT", day(5))]
    timed(lead, "POST", f"/changes/{change}/cancel")


with open_studio():
    replace_every_position()
    swap_every_position()
