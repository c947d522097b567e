#!/usr/bin/env python3
"""Deletes the tests that take the most memory: 5,000 answers, from the costliest names."""
from client import call, call_all, ok, restart, sign_up, start, within_a_minute

GRID = {"basic": [10], "standard": [30], "premium": [50]}
LIMITS = {"basic": 10, "standard": 20, "premium": 30}
LONG_NAME = "\U0001d160" * 190  # Each of these notes takes 12 bytes in the index of names.


def invite_all(founder, path, has_keys=False):
    invitees = ({"prospect": f"{LONG_NAME}{number}"} for number in range(5_000))
    requests = (
        ("POST", f"{path}/invitations", founder, invitee, has_keys and f"{path}-{number}")
        for number, invitee in enumerate(invitees)
    )
    return [body["token"] for _, body in call_all(requests)]


def create(founder):
    return "/tests/" + ok("POST", "/tests", founder, {"title": "Acme", "grid": GRID})["id"]


server = start(STET_MEMORY="64M")
try:
    ann, bo, cy = (sign_up(name) for name in ["ann", "bo", "cy"])
    path = create(ann)
    answers = (("PUT", "/invitation/answer", token, LIMITS) for token in invite_all(ann, path))
    assert [status for status, _ in call_all(answers)] == [204] * 5_000

    statuses = [call("DELETE", path, ann)[0] for _ in range(2)]
    assert statuses == [204, 404], statuses

    # These take about 78% of 50 MB, where the store has no room for an idempotency key. Requests
    # only sometimes get it that full, so they're made with no limit.
    server = restart(server)
    bos_test, *cys_tests = (create(founder) for founder in [bo, cy, cy])
    pat, *_ = (token for path in cys_tests for token in invite_all(cy, path))
    invite_all(bo, bos_test, has_keys=True)
    server = restart(server, STET_MEMORY="50M")
    assert call("PUT", "/invitation/answer", pat, LIMITS)[0] == 507

    reply = call("DELETE", bos_test, bo, key="one more")
    assert reply[0] == 204, reply
    assert call("GET", bos_test, bo)[0] == 404
    within_a_minute(lambda: call("PUT", "/invitation/answer", pat, LIMITS)[0] == 204)
finally:
    server.kill()
