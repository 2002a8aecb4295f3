#!/usr/bin/env python3
"""Checks that a studio whose checks take seconds still gets its work done. The gate doesn't run this.

    stet build && DATA=$(mktemp -d) PORT=8090 PROGRAM=tmp/main kit/bin/with-database slow/busy_studio.py
"""
import itertools, pathlib, sys, time
from concurrent.futures import ThreadPoolExecutor

sys.path.append(str(pathlib.Path(__file__).resolve().parent.parent / "test"))
from studio import add_motor, day, designer, lead, must_add, ok, open_studio, propose, timed

DATES = 250
numbers = itertools.count(1)


def new_change():
    return propose(day(DATES + next(numbers)), [("MOTOR", "p1", "B1", 1)])


def decision(change, verdict):
    return lead, "POST", f"/changes/{change}/{verdict}", None


def proposal():
    substitutions = [{"assembly": "MOTOR", "position": "p2", "part": "B2", "quantity": 1}]
    return designer, "POST", "/changes", {"title": "Next", "starts_on": day(0), "substitutions": substitutions}


def make_checks_slow():
    """Adds toys until an approval takes over 2.5 s, however fast this machine is."""
    add_motor(DATES)
    while True:
        for _ in range(40):
            must_add("toy", f"TOY-{next(numbers)}", [("MOTOR", 1)] * 16)
        change, began = new_change(), time.monotonic()
        ok(*decision(change, "approve"))
        if time.monotonic() - began > 2.5:
            return


def meanwhile(slow_requests, next_request):
    """Keeps sending other requests until the slow ones are answered. All of them have to succeed."""
    with ThreadPoolExecutor(len(slow_requests)) as pool:
        replies = [pool.submit(timed, *request) for request in slow_requests]
        while not all(reply.done() for reply in replies):
            time.sleep(0.3)
            ok(*next_request())
        for reply in replies:
            reply.result()


with open_studio():
    make_checks_slow()
    meanwhile([decision(new_change(), "approve")], proposal)
