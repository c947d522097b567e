#!/usr/bin/env python3
"""Has one account write the longest texts under many idempotency keys, and measures the disk."""
import shutil
import time
from collections import Counter
from uuid import uuid4

from helpers.client import call_all, ok, sign_up
from helpers.samples import LONGEST_TEST
from helpers.server import Server, megabytes_on_disk


def under_new_keys(founder, status, requests):
    """Sends each method, path and body, checks the statuses, and returns the replies' ids."""
    keyed = ((method, path, founder, body, uuid4().hex) for method, path, body in requests)
    replies = [(got, body and body.get("id")) for got, body in call_all(keyed)]
    assert {got for got, _ in replies} == {status}, Counter(got for got, _ in replies)
    return [id for _, id in replies]


def close_again_and_again(founder):
    [id] = under_new_keys(founder, 201, [("POST", "/tests", LONGEST_TEST)])
    under_new_keys(founder, 200, [("POST", f"/tests/{id}/close", None)] * 20_000)


def create_and_delete(founder):
    for _ in range(100):
        ids = under_new_keys(founder, 201, [("POST", "/tests", LONGEST_TEST)] * 100)
        under_new_keys(founder, 204, (("DELETE", f"/tests/{id}", None) for id in ids))


def use_whole_quota(founder):
    ids = under_new_keys(founder, 201, [("POST", "/tests", LONGEST_TEST)] * 100)
    invitations = (
        ("POST", f"/tests/{id}/invitations", {"prospect": f"prospect{number}@example.com"})
        for id in ids
        for number in range(200)
    )
    under_new_keys(founder, 201, invitations)


for work in [close_again_and_again, create_and_delete, use_whole_quota]:
    with Server():
        work(sign_up("ann"))
        ok("POST", "/tests", sign_up("bo"), LONGEST_TEST, key="k")
        time.sleep(5)  # The store may be rewriting its files.
        assert megabytes_on_disk() < 100, (work.__name__, megabytes_on_disk())
    shutil.rmtree("data")
