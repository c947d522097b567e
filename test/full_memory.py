#!/usr/bin/env python3
"""Fills the built server's memory, which a simulated one can't do, and checks that a founder who
kept their prospects' tokens still can't tell who has answered.
"""
import itertools
from concurrent.futures import ThreadPoolExecutor

from helpers.client import answer, call, create_test, invite, page, sign_up
from helpers.samples import COSTLY_NAME
from helpers.server import Server

LIMITS = (18, 25, 55)


def fill_memory(pool, invitations):
    """Sends these requests until there's no room for another, and returns their tokens."""
    tokens = []
    while True:
        batch = itertools.islice(invitations, 64)
        replies = list(pool.map(lambda request: call(*request), batch))
        assert replies, "the founder's quota ran out before the memory did"
        tokens += [body["token"] for status, body in replies if status == 201]
        if all(status == 507 for status, _ in replies):
            return tokens


with Server(STET_MEMORY="64M"):
    founder = sign_up("ann")
    paths = [create_test(founder) for _ in range(4)]
    answered, silent = (invite(founder, paths[0], name)["token"] for name in ["pat", "quinn"])
    assert answer(answered, *LIMITS)[0] == 204

    invitations = (
        ("POST", f"{path}/invitations", founder, {"prospect": f"{COSTLY_NAME}{number}"})
        for path in paths
        for number in range(4_990)
    )
    with ThreadPoolExecutor(8) as pool:
        # If answers could draw on the store's reserve, these would use it up.
        list(pool.map(lambda token: answer(token, *LIMITS), fill_memory(pool, invitations)))
        fill_memory(pool, invitations)

    as_answered, as_silent = answer(answered, *LIMITS), answer(silent, *LIMITS)
    assert as_answered == as_silent, (as_answered, as_silent)
    assert as_silent[0] == 507, as_silent

    as_answered, as_silent = (
        page(f"/answer/{token}", basic="18", standard="25", premium="55")
        for token in [answered, silent]
    )
    assert as_answered == as_silent, (as_answered, as_silent)
    assert "Your answer wasn't saved" in as_silent[1] and "no room" in as_silent[1], as_silent
