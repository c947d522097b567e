#!/usr/bin/env python3
"""Has one account use all 30,000 of its idempotency keys."""
from uuid import uuid4

from helpers.client import call, call_all, ok, sign_up
from helpers.samples import ONE_LIST_TEST
from helpers.server import Server, megabytes_on_disk

MAX_KEYS = 30_000
MAX_TESTS = 100

with Server(STET_MEMORY="64M"):
    ann = sign_up("ann")
    first = ok("POST", "/tests", ann, ONE_LIST_TEST, key="first")

    # A creation's key is the largest, since it keeps an id. The first test stays, so each
    # round creates as many more as the account may have, and deletes them.
    keys_left = MAX_KEYS - 1
    while keys_left:
        count = min(keys_left, MAX_TESTS - 1)
        keys_left -= count
        keys = (uuid4().hex for _ in range(count))
        created = list(call_all(("POST", "/tests", ann, ONE_LIST_TEST, key) for key in keys))
        deleted = call_all(("DELETE", f"/tests/{body['id']}", ann) for _, body in created)
        assert {status for status, _ in deleted} == {204}

    assert call("POST", "/tests", ann, ONE_LIST_TEST, key="one too many")[0] == 429
    assert ok("POST", "/tests", ann, ONE_LIST_TEST, key="first") == first
    assert call("DELETE", f"/tests/{first['id']}", ann, key="one too many")[0] == 204
    ok("POST", "/tests", sign_up("bo"), ONE_LIST_TEST, key="k")
    assert megabytes_on_disk() < 100, megabytes_on_disk()
