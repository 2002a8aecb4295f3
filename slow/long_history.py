#!/usr/bin/env python3
"""Checks that a large proposal doesn't stall a studio with 300,000 approved substitutions, which is
more than Postgres will hash for a subquery. It needs psql, and the gate doesn't run it.

    stet build && DATA=$(mktemp -d) PORT=8090 PROGRAM=tmp/main kit/bin/with-database slow/long_history.py
"""
import os, pathlib, subprocess, sys

sys.path.append(str(pathlib.Path(__file__).resolve().parent.parent / "test"))
from studio import approval, day, lead, must_add, open_studio, propose, timed

HISTORY = [
    f"insert into change (title, starts_on, proposed_by) select 'Old', date '{day(0)}' + n, 2 from generate_series(1, 300) n",
    "insert into substitution select change.id, recipe_position.id, 'B1', 1 from change, recipe_position",
    "update change set status = 'approved'",
    "analyze",
]

with open_studio():
    must_add("toy", "GIANT", [("B0", 1)] * 999)
    for statement in HISTORY:
        subprocess.run(["psql", os.environ["DATABASE_URL"], "-qc", statement], check=True)

    must_add("assembly", "MOTOR", [("B0", 1)])
    propose(day(0), adds=[("MOTOR", f"q{at}", "B1", 1) for at in range(11_500)])
    timed(*approval(propose(day(0), adds=[("MOTOR", "key", "B1", 1)])))
    assert len(timed(lead, "GET", f"/parts/MOTOR/list?on={day(0)}")["parts"]) == 2
