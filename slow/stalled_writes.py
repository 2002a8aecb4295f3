#!/usr/bin/env python3
"""Stalls writes that hold each of the locks, in a statement, in its rows and between statements.
The gate doesn't run this.

    stet build && DATA=$(mktemp -d) PORT=8090 PROGRAM=tmp/main kit/bin/with-database slow/stalled_writes.py
"""
import pathlib, sys

sys.path.append(str(pathlib.Path(__file__).resolve().parent.parent / "test"))
from relay import Relay, expect_brief_hold_up
from studio import add_motor, approval, day, lead, must_add, ok, open_studio, propose

POSITION = "螺" * 36


def add_giants():
    """Their positions are more than a socket's buffers hold, so Postgres has to wait to send them."""
    lines = {f"{POSITION}{at}": ("B0", 1) for at in range(999)}
    for at in range(150):
        must_add("toy", f"GIANT-{at}", lines, name="Giant", copy=1)


relay = Relay()
with open_studio(first_database=relay.url):
    add_motor(0)
    add_giants()
    plan = lead, "POST", "/batches", {"toy": "GIANT-0", "units": 1, "planned_for": day(0)}
    change = propose(day(0), [("MOTOR", "p2", "B2", 1)])

    def finish():
        batch = ok(*plan, 1)
        return lead, "POST", f"/batches/{batch['id']}/finish", {"built_on": batch["entered_on"]}

    for stall in [
        ("reading", POSITION, approval(change)),
        ("reading", POSITION, plan),
        ("reading", POSITION, finish()),
        ("reading", "Giant", finish()),  # These rows do fit, so the transaction is left idle.
        ("sending", "total_cost", finish()),
    ]:
        expect_brief_hold_up(relay, *stall)
