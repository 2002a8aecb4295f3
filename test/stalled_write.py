#!/usr/bin/env python3
"""Stalls one server partway through sending a write, and expects the other's to go on after 20 s."""
from relay import Relay
from studio import add_motor, designer, expect_brief_hold_up, open_studio

relay = Relay()
with open_studio(first_database=relay.url):
    add_motor(0)
    finding = {"first": "B997", "second": "B998", "reason": "It jams."}
    expect_brief_hold_up(relay, "sending", "It jams.", (designer, "POST", "/incompatibilities", finding))
