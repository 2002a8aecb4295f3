"""Helpers for the scripts, which run two copies of the built server on one database."""
import contextlib, datetime, json, os, subprocess, time, urllib.error, urllib.request

ADMIN = "a token that is only for this script"
PORTS = [int(os.environ["PORT"]), int(os.environ["PORT"]) + 1]
FIRST_DAY = datetime.date.today() + datetime.timedelta(days=10)

admin, designer, buyer, lead = "admin", "designer", "buyer", "lead"
tokens = {admin: ADMIN}


def day(number):
    return str(FIRST_DAY + datetime.timedelta(days=number))


def call(role, method, path, body=None, copy=0):
    request = urllib.request.Request(
        f"http://127.0.0.1:{PORTS[copy]}{path}",
        method=method,
        data=None if body is None else json.dumps(body).encode(),
        headers={"authorization": f"Bearer {tokens[role]}", "content-type": "application/json"},
    )
    try:
        reply = urllib.request.urlopen(request, timeout=60)
    except urllib.error.HTTPError as refusal:
        reply = refusal
    return reply.status, json.loads(reply.read() or "null")


def ok(*request):
    status, body = call(*request)
    assert status < 300, (request[1:3], status, body)
    return body


def timed(*request):
    began = time.monotonic()
    body = ok(*request)
    print(f"{time.monotonic() - began:6.3f} s  {request[1]} {request[2]}", flush=True)
    return body


def wait_until_up(port):
    for _ in range(300):
        try:
            return urllib.request.urlopen(f"http://127.0.0.1:{port}/healthz", timeout=5)
        except OSError:
            time.sleep(0.1)
    raise SystemExit("the server didn't start")


def hire(role):
    account = ok(admin, "POST", "/accounts", {"name": role, "role": role})
    tokens[role] = ok(admin, "POST", f"/accounts/{account['id']}/token")["token"]


def add(kind, code, lines=(), name=None, copy=0):
    """Each line is a part and a quantity. A dict names their positions, and a list's are p0, p1 and so on."""
    named = lines if isinstance(lines, dict) else {f"p{at}": line for at, line in enumerate(lines)}
    recipe = [{"position": position, "part": part, "quantity": n} for position, (part, n) in named.items()]
    return call(designer, "POST", "/parts", {"code": code, "name": name or code, "kind": kind, "recipe": recipe}, copy)


def must_add(*part, **options):
    status, body = add(*part, **options)
    assert status == 201, (part[:2], status, body)


def forbid(first, second):
    return ok(designer, "POST", "/incompatibilities", {"first": first, "second": second, "reason": "It jams."})["id"]


def propose(starts_on, swaps=(), adds=(), removes=(), copy=0):
    fields = "action", "assembly", "position", "part", "quantity"
    actions = [("replace", swaps), ("add", adds), ("remove", removes)]
    substitutions = [dict(zip(fields, (action, *item))) for action, items in actions for item in items]
    body = {"title": "A change", "starts_on": starts_on, "substitutions": substitutions}
    return ok(designer, "POST", "/changes", body, copy)["id"]


def approval(change):
    """This and `move` return a request, for `call`, `ok` or `timed`."""
    return lead, "POST", f"/changes/{change}/approve", None


def move(change, to):
    return lead, "POST", f"/changes/{change}/move", {"starts_on": day(to)}


def approved(change, copy=0):
    return ok(*approval(change), copy)["id"]


def add_motor(dates):
    """It has 60 parts, and changes on each of that many dates."""
    must_add("assembly", "MOTOR", [(f"B{at}", 2) for at in range(60)])
    for number in range(dates):
        approved(propose(day(number + 1), [("MOTOR", "p0", "B0", number + 3)]))


def add_toys(count):
    """Each has the motor and 38 bought parts, which makes 100 lines."""
    for toy in range(count):
        must_add("toy", f"TOY-{toy}", [("MOTOR", 2)] + [(f"B{60 + (toy + at) % 900}", 1) for at in range(38)])


@contextlib.contextmanager
def open_studio(first_database=None):
    """Starts the servers, hires someone for each role, and enters the bought parts B0 to B998."""
    servers = []
    try:
        for port in PORTS:
            settings = {**os.environ, "PORT": str(port), "ADMIN_TOKEN": ADMIN}
            if first_database and not servers:
                settings["DATABASE_URL"] = first_database
            servers.append(subprocess.Popen([os.environ["PROGRAM"]], env=settings))
            wait_until_up(port)
        for role in designer, buyer, lead:
            hire(role)
        for number in range(999):
            must_add("bought", f"B{number}")
        yield servers
    finally:
        for server in servers:
            server.terminate()
            server.wait()
