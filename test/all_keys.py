#!/usr/bin/env python3
"""Has one account use all 30,000 of its idempotency keys."""
from uuid import uuid4

from client import call, call_all, megabytes_on_disk, ok, sign_up, start

NEW_TEST = {"title": "Acme", "grid": {"basic": [10], "standard": [30], "premium": [50]}}

server = start(STET_MEMORY="64M")
try:
    ann = sign_up("ann")
    first = ok("POST", "/tests", ann, NEW_TEST, key="first")

    # A creation's key is the largest, since it keeps an id.
    for count in [99] * 303 + [2]:
        keys = (uuid4().hex for _ in range(count))
        created = list(call_all(("POST", "/tests", ann, NEW_TEST, key) for key in keys))
        deleted = call_all(("DELETE", f"/tests/{body['id']}", ann) for _, body in created)
        assert {status for status, _ in deleted} == {204}

    assert call("POST", "/tests", ann, NEW_TEST, key="one too many")[0] == 429
    assert ok("POST", "/tests", ann, NEW_TEST, key="first") == first
    assert call("DELETE", f"/tests/{first['id']}", ann, key="one too many")[0] == 204
    ok("POST", "/tests", sign_up("bo"), NEW_TEST, key="k")
    assert megabytes_on_disk() < 100, megabytes_on_disk()
finally:
    server.kill()
