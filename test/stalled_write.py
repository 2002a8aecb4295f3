#!/usr/bin/env python3
"""Stalls one server partway through sending a write, and expects the other's to go on after 20 s."""
from relay import Relay, expect_brief_hold_up
from studio import add_motor, approved, day, designer, lead, open_studio, propose

relay = Relay()
with open_studio(first_database=relay.url):
    add_motor(0)
    finding = {"first": "B997", "second": "B998", "reason": "It jams."}
    expect_brief_hold_up(relay, "sending", "It jams.", (designer, "POST", "/incompatibilities", finding))

    # This one has the lock that lists wait for, and they take all of the other server's connections.
    change = approved(propose(day(0), [("MOTOR", "p2", "B2", 1)], copy=1), copy=1)
    expect_brief_hold_up(relay, "sending", "canceled", (lead, "POST", f"/changes/{change}/cancel"), readers=60)
