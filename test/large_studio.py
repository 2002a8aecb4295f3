#!/usr/bin/env python3
"""Runs two copies of the built server on one database, with a large studio and racing approvals."""
import datetime, json, os, subprocess, time, urllib.error, urllib.request
from concurrent.futures import ThreadPoolExecutor

TOYS = int(os.environ.get("TOYS", 400))
DATES = int(os.environ.get("DATES", 250))
ADMIN = "a token that is only for this script"
PORTS = [int(os.environ["PORT"]), int(os.environ["PORT"]) + 1]
FIRST_DAY = datetime.date.today() + datetime.timedelta(days=10)


def day(number):
    return str(FIRST_DAY + datetime.timedelta(days=number))


def call(token, method, path, body=None, copy=0):
    request = urllib.request.Request(
        f"http://127.0.0.1:{PORTS[copy]}{path}",
        method=method,
        data=None if body is None else json.dumps(body).encode(),
        headers={"authorization": f"Bearer {token}", "content-type": "application/json"},
    )
    try:
        reply = urllib.request.urlopen(request, timeout=60)
    except urllib.error.HTTPError as refusal:
        reply = refusal
    return reply.status, json.loads(reply.read() or "null")


def ok(*request):
    status, body = call(*request)
    assert status < 300, (request[1:3], status, body)
    return body


def timed(*request):
    began = time.monotonic()
    body = ok(*request)
    print(f"{time.monotonic() - began:6.3f} s  {request[1]} {request[2]}", flush=True)
    return body


def wait_until_up(port):
    for _ in range(300):
        try:
            return urllib.request.urlopen(f"http://127.0.0.1:{port}/healthz", timeout=5)
        except OSError:
            time.sleep(0.1)
    raise SystemExit("the server didn't start")


def hire(role):
    account = ok(ADMIN, "POST", "/accounts", {"name": role, "role": role})
    return ok(ADMIN, "POST", f"/accounts/{account['id']}/token")["token"]


def add(kind, code, lines=()):
    recipe = [{"position": f"p{at}", "part": part, "quantity": n} for at, (part, n) in enumerate(lines)]
    return call(designer, "POST", "/parts", {"code": code, "name": code, "kind": kind, "recipe": recipe})


def must_add(*part):
    status, body = add(*part)
    assert status == 201, (part[:2], status, body)


def forbid(first, second):
    ok(designer, "POST", "/incompatibilities", {"first": first, "second": second, "reason": "It jams."})


def propose(starts_on, swaps):
    substitutions = [{"assembly": a, "position": p, "part": part, "quantity": n} for a, p, part, n in swaps]
    body = {"title": "A change", "starts_on": starts_on, "substitutions": substitutions}
    return ok(designer, "POST", "/changes", body)["id"]


def approve_at_once(ids):
    def approve(at):
        return call(lead, "POST", f"/changes/{ids[at]}/approve", None, at % 2)[0]

    with ThreadPoolExecutor(len(ids)) as pool:
        return sorted(pool.map(approve, range(len(ids))))


def race():
    """Any two of these changes clash, so just one is approved, whichever copy gets it."""
    must_add("toy", "RACER", [("B0", 1)] * 8)
    for first in range(991, 999):
        for second in range(first + 1, 999):
            forbid(f"B{first}", f"B{second}")
    ids = [propose(day(0), [("RACER", f"p{at}", f"B{991 + at}", 1)]) for at in range(8)]
    statuses = approve_at_once(ids)
    assert statuses == [200] + [409] * 7, statuses

    # These don't clash, so none may be turned away for arriving with the others.
    statuses = approve_at_once([propose(day(1), [("RACER", f"p{at}", "B1", 1)]) for at in range(8)])
    assert statuses == [200] * 8, statuses


def longest_list():
    must_add("toy", "GIANT", [(f"B{at % 990}", 1_000_000) for at in range(999)])
    assert add("toy", "TOO-LONG", [("B0", 1)] * 1_000)[1]["code"] == "too_large"
    change = propose(day(0), [("GIANT", f"p{at}", f"B{at % 990}", 999_999) for at in range(999)])
    timed(lead, "POST", f"/changes/{change}/approve")
    parts = timed(lead, "GET", f"/parts/GIANT/list?on={day(0)}&units=1000000")["parts"]
    assert sum(part["count"] for part in parts) == 999 * 999_999 * 1_000_000


def shared_motor():
    """Every toy has 100 lines, and holds the one motor, which changes on each of the dates."""
    must_add("assembly", "MOTOR", [(f"B{at}", 2) for at in range(60)])
    for number in range(DATES):
        ok(lead, "POST", f"/changes/{propose(day(number + 1), [('MOTOR', 'p0', 'B0', number + 3)])}/approve")
    for toy in range(TOYS):
        must_add("toy", f"TOY-{toy}", [("MOTOR", 2)] + [(f"B{60 + (toy + at) % 900}", 1) for at in range(38)])
    for number in range(TOYS):
        ok(lead, "POST", "/batches", {"toy": f"TOY-{number}", "units": 500, "planned_for": day(number)})

    change = propose(day(0), [("MOTOR", "p1", "B990", 1)])
    assert len(timed(lead, "GET", f"/changes/{change}/impact")["batches"]) == TOYS
    timed(lead, "POST", f"/changes/{change}/approve")
    assert timed(lead, "GET", "/outlook")["first_unbuildable_on"] is None
    forbid("B990", "B0")
    outlook = timed(lead, "GET", "/outlook")
    assert outlook["first_unbuildable_on"] == day(0) and len(outlook["unbuildable"]) == TOYS

    # This is the slowest check, since each toy has a clash on each date that has to be excused.
    timed(lead, "GET", f"/changes/{propose(day(0), [('MOTOR', 'p2', 'B2', 9)])}/impact")
    timed(lead, "POST", f"/changes/{change}/cancel")
    parts = timed(lead, "GET", f"/parts/TOY-0/list?on={day(DATES)}")["parts"]
    assert (parts[0]["code"], parts[0]["count"]) == ("B0", 2 * (DATES + 2))


servers = []
try:
    for port in PORTS:
        settings = {**os.environ, "PORT": str(port), "ADMIN_TOKEN": ADMIN}
        servers.append(subprocess.Popen([os.environ["PROGRAM"]], env=settings))
        wait_until_up(port)
    designer, lead = hire("designer"), hire("lead")
    for number in range(999):
        must_add("bought", f"B{number}")
    race()
    longest_list()
    shared_motor()
finally:
    for server in servers:
        server.terminate()
        server.wait()
