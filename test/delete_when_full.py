#!/usr/bin/env python3
"""Fills the built server with tests of 5,000, and makes room by deleting two, then an account."""
from collections import Counter

from client import call, call_all, ok, page, restart, sign_up, start, within_a_minute

GRID = {"basic": [10], "standard": [30], "premium": [50]}


def create(founder):
    return "/tests/" + ok("POST", "/tests", founder, {"title": "Acme", "grid": GRID})["id"]


def answer(token, *amounts):
    return call("PUT", "/invitation/answer", token, dict(zip(GRID, amounts)))[0]


def report(founder, path):
    ok("POST", f"{path}/close", founder)
    body = ok("GET", f"{path}/report", founder)
    return body["answers"], body["best"]["revenue"]


def fill_server():
    """Has prospects answer until there's no room, and returns how many have since the start."""
    for founder, path, numbers in batches:
        invitees = ({"prospect": f"prospect{number}@example.com"} for number in numbers)
        invited = list(call_all(("POST", f"{path}/invitations", founder, one) for one in invitees))
        tokens = [body["token"] for status, body in invited if status == 201]
        links.setdefault(path, []).extend(f"/answer/{token}" for token in tokens)

        limits = {"basic": 10, "standard": 20, "premium": 30}
        answered = list(call_all(("PUT", "/invitation/answer", token, limits) for token in tokens))
        statuses.update(status for status, _ in invited + answered)
        assert set(statuses) <= {201, 204, 507}, statuses
        if any(status == 507 for status, _ in invited + answered):
            return statuses[204]
    raise AssertionError("the quotas ran out before the memory did")


def assert_links_are_dead(path):
    for link in links[path][::499] + links[path][-1:]:
        status, html = page(link)
        assert status == 404 and "This link doesn" in html, status


server = start(STET_MEMORY="64M")
try:
    bolt = sign_up("bolt")
    bolts_test = create(bolt)
    pat = ok("POST", f"{bolts_test}/invitations", bolt, {"prospect": "Pat"})["token"]

    ann, bo, *others = (sign_up(name) for name in ["ann", "bo", "cy", "di", "ed"])
    tests = {founder: [create(founder) for _ in range(4)] for founder in [ann, bo, *others]}
    batches = (
        (founder, path, range(first, first + 250))
        for founder, paths in tests.items()
        for path in paths
        for first in range(0, 5_000, 250)
    )
    links, statuses = {}, Counter()

    answers_at_first = fill_server()
    for path in tests[ann][:2]:
        assert len(links[path]) == 5_000
        reply = call("DELETE", path, ann)
        assert reply[0] == 204, reply
        assert call("GET", path, ann)[0] == 404
        assert_links_are_dead(path)
    assert [f"/tests/{test['id']}" for test in ok("GET", "/tests", ann)["tests"]] == tests[ann][2:]
    within_a_minute(lambda: answer(pat, 10, 0, 60) == 204)

    # One answer could have slipped in anyway, so see that a whole test's do.
    within_a_minute(lambda: fill_server() >= answers_at_first + 5_000)

    assert all(len(links[path]) == 5_000 for path in tests[bo])
    assert call("DELETE", "/me", bo)[0] == 204
    server = restart(server, STET_MEMORY="64M")
    for path in tests[bo]:
        assert_links_are_dead(path)
    within_a_minute(lambda: answer(pat, 10, 0, 60) == 204)
    assert report(bolt, bolts_test) == (1, 50)

    server = restart(server)
    assert report(ann, tests[ann][2]) == (5_000, 50_000)
finally:
    server.kill()
