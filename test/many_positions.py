#!/usr/bin/env python3
"""Proposes to add as many positions as a request can hold, on the built server."""
import time
from studio import add_motor, approval, call, day, lead, must_add, ok, open_studio, propose, timed


def largest_proposals():
    """Each nearly fills a request. If the checks of other changes looked at all those positions, in
    each toy and on each date, they would run out of time."""
    add_motor(100)
    for toy in range(100):
        must_add("toy", f"TOY-{toy}", [("MOTOR", 1)] * 10)
    for letter in "qr":
        began = time.monotonic()
        change = propose(day(0), adds=[("MOTOR", f"{letter}{at}", "B1", 1) for at in range(11_500)])
        print(f"{time.monotonic() - began:6.3f} s  POST /changes", flush=True)
    assert len(timed(lead, "GET", f"/changes/{change}")["substitutions"]) == 11_500
    assert call(lead, "GET", f"/changes/{change}/impact")[1]["code"] == "too_large"
    assert call(*approval(change))[1]["code"] == "too_large"
    timed(*approval(propose(day(0), adds=[("MOTOR", "q0", "B1", 1)])))
    timed(lead, "GET", f"/parts/TOY-0/list?on={day(0)}")


with open_studio():
    largest_proposals()
