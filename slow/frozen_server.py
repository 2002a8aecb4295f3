#!/usr/bin/env python3
"""Checks that a frozen server only holds up the other's writes for a while. The gate doesn't run this.

    stet build && DATA=$(mktemp -d) PORT=8090 PROGRAM=tmp/main kit/bin/with-database slow/frozen_server.py
"""
import contextlib, itertools, pathlib, signal, sys, time
from concurrent.futures import ThreadPoolExecutor

sys.path.append(str(pathlib.Path(__file__).resolve().parent.parent / "test"))
from studio import add, add_motor, approval, call, day, lead, must_add, ok, open_studio, propose

numbers = itertools.count(200)


def add_part(copy):
    return add("bought", f"NEW-{next(numbers)}", copy=copy)[0]


def add_crabs():
    """Their positions are more than a socket's buffers hold, so Postgres has to wait to send them."""
    lines = {"motor": ("MOTOR", 1)}
    for at in range(1, 100):
        must_add("bought", f"SHELL-SCREW-{at:04}")
        lines[f"shell screw {at}"] = f"SHELL-SCREW-{at:04}", 1
    for at in range(1, 1_001):
        must_add("toy", f"WALKING-CRAB-{at:04}", lines, name="Crab")


@contextlib.contextmanager
def frozen(server):
    server.send_signal(signal.SIGSTOP)
    try:
        yield
    finally:
        server.send_signal(signal.SIGCONT)


def freeze_an_approval(server, after, waiting, limit):
    on = next(numbers)
    change = propose(day(on), [("MOTOR", "p1", "B1", on), ("MOTOR", "p2", "B2", on)])
    with ThreadPoolExecutor(1 + waiting) as pool:
        reply = pool.submit(call, *approval(change))
        for _ in range(waiting):
            time.sleep(0.005)
            pool.submit(add_part, 0)
        time.sleep(after)
        with frozen(server):
            began = time.monotonic()
            while (status := add_part(1)) == 503 and time.monotonic() - began < limit:
                pass
            took = time.monotonic() - began
    print(f"{took:6.3f} s  {status}, frozen after {after} s with {waiting} waiting", flush=True)
    assert status == 201 and took < limit

    status = ok(lead, "GET", f"/changes/{change}")["status"]
    started = [line["quantity"] == on for line in ok(lead, "GET", f"/parts/MOTOR?on={day(on)}")["recipe"][1:3]]
    assert (status, started) in [("approved", [True, True]), ("proposed", [False, False])]
    assert status == "approved" or reply.result()[0] != 200


with open_studio() as servers:
    add_motor(100)
    add_crabs()
    for after in 0.025, 0.035, 0.05, 0.1:
        freeze_an_approval(servers[0], after, waiting=0, limit=25)
    for waiting in 4, 20:
        freeze_an_approval(servers[0], 0.5, waiting, limit=45)
