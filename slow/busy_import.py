#!/usr/bin/env python3
"""Checks that approvals and an import in a large studio wait their turns. The gate doesn't run this.

    stet build && DATA=$(mktemp -d) PORT=8090 PROGRAM=tmp/main kit/bin/with-database slow/busy_import.py
"""
import collections, itertools, pathlib, sys, time
from concurrent.futures import ThreadPoolExecutor

sys.path.append(str(pathlib.Path(__file__).resolve().parent.parent / "test"))
from studio import add, add_motor, add_toys, approval, call, day, lead, ok, open_studio, propose

numbers = itertools.count()


def approve_each(changes):
    statuses = []
    for change in changes:
        time.sleep(0.5)
        statuses.append(call(*approval(change))[0])
    return statuses


def import_until(is_done, copy):
    statuses = {}
    while not is_done():
        code = f"NEW-{next(numbers)}"
        statuses[code] = add("bought", code, copy=copy)[0]
    return statuses


def saved_codes():
    codes, page = set(), {"next": ""}
    while "next" in page:
        page = ok(lead, "GET", f"/parts?after={page['next']}")
        codes |= {part["code"] for part in page["items"]}
    return codes


def approve_during_import(copies):
    """There's one importer for each item of `copies`, which says where it sends its parts."""
    changes = [propose(day(200 + next(numbers)), [("MOTOR", "p1", "B1", 1)]) for _ in range(20)]
    before = saved_codes()
    with ThreadPoolExecutor(len(copies) + 1) as pool:
        approvals = pool.submit(approve_each, changes)
        parts = collections.ChainMap(*pool.map(lambda copy: import_until(approvals.done, copy), copies))
    statuses = collections.Counter(approvals.result()), collections.Counter(parts.values())
    print("approvals: %s, parts: %s" % tuple(map(dict, statuses)), flush=True)
    assert statuses == ({200: 20}, {201: len(parts)})
    assert saved_codes() == before | set(parts)
    assert all(ok(lead, "GET", f"/changes/{change}")["status"] == "approved" for change in changes)


with open_studio():
    add_motor(100)
    add_toys(1_000)
    approve_during_import([0] * 4)
    approve_during_import([0, 1] * 20)
