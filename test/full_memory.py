#!/usr/bin/env python3
"""Fills the built server's memory, which a simulated one can't do, and checks that a founder who
kept their prospects' tokens still can't tell who has answered.
"""
import itertools
from concurrent.futures import ThreadPoolExecutor

from client import call, ok, page, start

GRID = {"basic": [10], "standard": [30], "premium": [50]}
LONG_NAME = "\U0001d160" * 190  # Each of these notes takes 12 bytes in the index of names.


def invite(path, name):
    return call("POST", f"{path}/invitations", founder, {"prospect": name})


def answer(token):
    return call("PUT", "/invitation/answer", token, {"basic": 18, "standard": 25, "premium": 55})


def fill_memory():
    """Invites prospects until there's no room for another, and returns their tokens."""
    tokens = []
    while True:
        batch = itertools.islice(spare_invitations, 64)
        replies = list(pool.map(lambda invitation: invite(*invitation), batch))
        assert replies, "the founder's quota ran out before the memory did"
        tokens += [body["token"] for status, body in replies if status == 201]
        if all(status == 507 for status, _ in replies):
            return tokens


server = start(STET_MEMORY="64M")
try:
    founder = ok("POST", "/join", None, {"name": "ann", "password": "a long password"})["token"]
    paths = [
        "/tests/" + ok("POST", "/tests", founder, {"title": "Acme", "grid": GRID})["id"]
        for _ in range(4)
    ]
    answered, silent = (invite(paths[0], name)[1]["token"] for name in ["pat", "quinn"])
    assert answer(answered)[0] == 204

    spare_invitations = ((path, f"{LONG_NAME}{n}") for path in paths for n in range(4_990))
    with ThreadPoolExecutor(8) as pool:
        # If answers could draw on the store's reserve, these would use it up.
        list(pool.map(answer, fill_memory()))
        fill_memory()

    as_answered, as_silent = answer(answered), answer(silent)
    assert as_answered == as_silent, (as_answered, as_silent)
    assert as_silent[0] == 507, as_silent

    as_answered, as_silent = (
        page(f"/answer/{token}", basic="18", standard="25", premium="55")
        for token in [answered, silent]
    )
    assert as_answered == as_silent, (as_answered, as_silent)
    assert "Your answer wasn't saved" in as_silent[1] and "no room" in as_silent[1], as_silent
finally:
    server.kill()
