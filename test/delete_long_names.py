#!/usr/bin/env python3
"""Deletes the test that takes the most memory: 5,000 answers, from the costliest names."""
from client import call, call_all, ok, sign_up, start

GRID = {"basic": [10], "standard": [30], "premium": [50]}
LIMITS = {"basic": 10, "standard": 20, "premium": 30}
LONG_NAME = "\U0001d160" * 190  # Each of these notes takes 12 bytes in the index of names.

server = start(STET_MEMORY="64M")
try:
    founder = sign_up("ann")
    path = "/tests/" + ok("POST", "/tests", founder, {"title": "Acme", "grid": GRID})["id"]
    invitees = ({"prospect": f"{LONG_NAME}{number}"} for number in range(5_000))
    invited = list(call_all(("POST", f"{path}/invitations", founder, one) for one in invitees))
    answered = call_all(("PUT", "/invitation/answer", body["token"], LIMITS) for _, body in invited)
    assert {status for status, _ in answered} == {204}

    statuses = [call("DELETE", path, founder)[0] for _ in range(2)]
    assert statuses == [204, 404], statuses
finally:
    server.kill()
