#!/usr/bin/env python3
"""Checks that a studio whose checks take seconds still gets its work done. The gate doesn't run this.

    stet build && DATA=$(mktemp -d) PORT=8090 PROGRAM=tmp/main kit/bin/with-database slow/busy_studio.py
"""
import itertools, pathlib, sys, time
from concurrent.futures import ThreadPoolExecutor

sys.path.append(str(pathlib.Path(__file__).resolve().parent.parent / "test"))
from studio import add_motor, buyer, day, designer, forbid, lead, must_add, ok, open_studio, propose, timed

DATES = 250
numbers = itertools.count(1)


def new_change():
    return propose(day(DATES + next(numbers)), [("MOTOR", "p1", "B1", 1)])


def decision(change, verdict):
    return lead, "POST", f"/changes/{change}/{verdict}"


def write_everything():
    code = f"NEW-{next(numbers)}"
    must_add("bought", code)
    must_add("toy", f"{code}-TOY", [(code, 1)])
    ok(buyer, "PUT", f"/parts/{code}/costs/{day(0)}", {"unit_cost": 1})
    ok(designer, "DELETE", f"/incompatibilities/{forbid(code, 'B0')}")
    ok(*decision(new_change(), "reject"))
    for ending in "finish", "cancel":
        batch = ok(lead, "POST", "/batches", {"toy": f"{code}-TOY", "units": 1, "planned_for": day(0)})
        body = {"built_on": batch["entered_on"]} if ending == "finish" else None
        ok(lead, "POST", f"/batches/{batch['id']}/{ending}", body)


def read_promptly(path):
    began = time.monotonic()
    ok(buyer, "GET", path)
    assert time.monotonic() - began < 1, f"{path} was kept waiting"


def make_checks_slow():
    """Adds toys until an approval takes over 2.5 s, however fast this machine is."""
    add_motor(DATES)
    while True:
        for _ in range(40):
            must_add("toy", f"TOY-{next(numbers)}", [("MOTOR", 1)] * 16)
        change, began = new_change(), time.monotonic()
        ok(*decision(change, "approve"))
        if time.monotonic() - began > 2.5:
            return


def meanwhile(slow_requests, other_work):
    """Repeats other work until the slow requests are answered. All of it has to succeed."""
    with ThreadPoolExecutor(len(slow_requests)) as pool:
        replies = [pool.submit(timed, *request) for request in slow_requests]
        while not all(reply.done() for reply in replies):
            time.sleep(0.3)
            other_work()
        for reply in replies:
            reply.result()


with open_studio():
    make_checks_slow()
    for work in new_change, write_everything:
        changes = [new_change() for _ in range(3)]
        for verdict in "approve", "cancel":
            meanwhile([decision(change, verdict) for change in changes], work)

    # These are all the reads that load the design.
    batch = ok(lead, "POST", "/batches", {"toy": "TOY-1", "units": 1, "planned_for": day(0)})["id"]
    impact = f"/changes/{new_change()}/impact"
    for path in "/outlook", impact, "/parts/TOY-1", "/parts/TOY-1/list", f"/batches/{batch}/list":
        meanwhile([(buyer, "GET", path)] * 8, lambda: read_promptly("/parts/MOTOR/list"))
