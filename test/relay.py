"""Stands between one server and the database, and makes that server look frozen from an exact byte."""
import contextlib, itertools, os, socket, threading, time, urllib.parse
from concurrent.futures import ThreadPoolExecutor
from studio import approval, buyer, call, day, propose

spare_days = itertools.count(1_000)


def spawn(work, *args):
    threading.Thread(target=work, args=args, daemon=True).start()


class Relay:
    def __init__(self):
        real = urllib.parse.urlsplit(os.environ["DATABASE_URL"])
        listener = socket.create_server(("127.0.0.1", 0))
        user = real.netloc.rpartition("@")[0]
        self.url = real._replace(netloc=f"{user}@127.0.0.1:{listener.getsockname()[1]}").geturl()
        self.marks = {}
        self.stalled, self.resumed = threading.Event(), threading.Event()
        spawn(self.accept, listener, (real.hostname, real.port))

    def accept(self, listener, address):
        while True:
            server, database = listener.accept()[0], socket.create_connection(address)
            for end in server, database:
                end.setsockopt(socket.IPPROTO_TCP, socket.TCP_NODELAY, 1)
            spawn(self.forward, "sending", server, database)
            spawn(self.forward, "reading", database, server)

    def forward(self, direction, source, target):
        with contextlib.suppress(OSError):
            while data := source.recv(1 << 16):
                if direction in self.marks and self.marks[direction] in data:
                    at = data.index(self.marks.pop(direction))
                    target.sendall(data[:at])
                    data = data[at:]
                    self.stalled.set()
                self.wait()
                target.sendall(data)
        self.wait()
        with contextlib.suppress(OSError):
            target.shutdown(socket.SHUT_RDWR)

    def wait(self):
        if self.stalled.is_set():
            self.resumed.wait()

    @contextlib.contextmanager
    def stalling(self, direction, mark):
        """Once the server is "sending" or "reading" this text, nothing passes on any connection."""
        self.resumed.clear()
        self.marks[direction] = mark.encode()
        try:
            yield
        finally:
            self.stalled.clear()
            self.resumed.set()


def expect_brief_hold_up(relay, direction, mark, request, readers=0):
    """Stalls a request on the first copy, and has the second approve a change, which needs both locks."""
    change = propose(day(next(spare_days)), [("MOTOR", "p1", "B1", 1)], copy=1)
    with ThreadPoolExecutor(1 + readers) as pool, relay.stalling(direction, mark):
        pool.submit(call, *request)
        assert relay.stalled.wait(20)
        for _ in range(readers):
            pool.submit(call, buyer, "GET", "/parts/MOTOR/list", None, 1)
        began = time.monotonic()
        status = call(*approval(change), copy=1)[0]
        took = time.monotonic() - began
    print(f"{took:6.3f} s  {status}, behind {request[2]}, which was {direction}", flush=True)
    assert status == 200 and 15 < took < 25
