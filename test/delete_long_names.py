#!/usr/bin/env python3
"""Deletes the tests that take the most memory: 5,000 answers, from the costliest names.

Run this with `--thorough`. Its limits suit the optimized build, and the one that a plain
`stet test --scripts` makes takes 6 MB more, so it can barely start in 50 MB.
"""
from helpers.client import (
    answer,
    answer_request,
    call,
    call_all,
    create_test,
    sign_up,
    within_a_minute,
)
from helpers.samples import COSTLY_NAME
from helpers.server import Server


def invite_all(founder, path, has_keys=False):
    invitees = ({"prospect": f"{COSTLY_NAME}{number}"} for number in range(5_000))
    requests = (
        ("POST", f"{path}/invitations", founder, invitee, has_keys and f"{path}-{number}")
        for number, invitee in enumerate(invitees)
    )
    return [body["token"] for _, body in call_all(requests)]


with Server(STET_MEMORY="64M") as server:
    ann, bo, cy = (sign_up(name) for name in ["ann", "bo", "cy"])
    path = create_test(ann)
    answers = (answer_request(token, 10, 20, 30) for token in invite_all(ann, path))
    assert [status for status, _ in call_all(answers)] == [204] * 5_000

    statuses = [call("DELETE", path, ann)[0] for _ in range(2)]
    assert statuses == [204, 404], statuses

    # These take about 78% of 50 MB, where the store has no room for an idempotency key. Requests
    # only sometimes get it that full, so they're made with no limit.
    server.restart()
    bos_test, *cys_tests = (create_test(founder) for founder in [bo, cy, cy])
    pat, *_ = (token for path in cys_tests for token in invite_all(cy, path))
    invite_all(bo, bos_test, has_keys=True)
    server.restart(STET_MEMORY="50M")
    assert answer(pat, 10, 20, 30)[0] == 507

    reply = call("DELETE", bos_test, bo, key="one more")
    assert reply[0] == 204, reply
    assert call("GET", bos_test, bo)[0] == 404
    within_a_minute(lambda: answer(pat, 10, 20, 30)[0] == 204)
