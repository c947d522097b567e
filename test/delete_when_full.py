#!/usr/bin/env python3
"""Fills the built server with tests of 5,000, and makes room by deleting two, then an account."""
from collections import Counter, defaultdict

from helpers.client import (
    answer,
    answer_request,
    call,
    call_all,
    close_and_report,
    create_test,
    invite,
    ok,
    page,
    sign_up,
    within_a_minute,
)
from helpers.server import Server


class Crowd:
    """Invites 5,000 prospects to each of these tests in turn, and has them answer."""

    def __init__(self, tests_by_founder):
        self.batches = (
            (founder, path, range(first, first + 250))
            for founder, paths in tests_by_founder.items()
            for path in paths
            for first in range(0, 5_000, 250)
        )
        self.links = defaultdict(list)  # by their test's path
        self.statuses = Counter()

    def fill_server(self):
        """Goes on until there's no room, and returns how many have answered since the start."""
        for founder, path, numbers in self.batches:
            invitees = ({"prospect": f"prospect{number}@example.com"} for number in numbers)
            requests = (("POST", f"{path}/invitations", founder, one) for one in invitees)
            invited = list(call_all(requests))
            tokens = [body["token"] for status, body in invited if status == 201]
            self.links[path] += (f"/answer/{token}" for token in tokens)

            answered = list(call_all(answer_request(token, 10, 20, 30) for token in tokens))
            self.statuses.update(status for status, _ in invited + answered)
            assert set(self.statuses) <= {201, 204, 507}, self.statuses
            if any(status == 507 for status, _ in invited + answered):
                return self.statuses[204]
        raise AssertionError("the quotas ran out before the memory did")


def assert_dead(links):
    for link in links[::499] + links[-1:]:
        status, html = page(link)
        assert status == 404 and "This link doesn" in html, status


def answers_and_revenue(founder, path):
    report = close_and_report(founder, path)
    return report["answers"], report["best"]["revenue"]


with Server(STET_MEMORY="64M") as server:
    bolt = sign_up("bolt")
    bolts_test = create_test(bolt)
    pat = invite(bolt, bolts_test, "Pat")["token"]

    ann, bo, *others = (sign_up(name) for name in ["ann", "bo", "cy", "di", "ed"])
    tests = {founder: [create_test(founder) for _ in range(4)] for founder in [ann, bo, *others]}
    crowd = Crowd(tests)

    answers_at_first = crowd.fill_server()
    for path in tests[ann][:2]:
        assert len(crowd.links[path]) == 5_000
        reply = call("DELETE", path, ann)
        assert reply[0] == 204, reply
        assert call("GET", path, ann)[0] == 404
        assert_dead(crowd.links[path])
    assert [f"/tests/{test['id']}" for test in ok("GET", "/tests", ann)["tests"]] == tests[ann][2:]
    within_a_minute(lambda: answer(pat, 10, 0, 60)[0] == 204)

    # One answer could have slipped in anyway, so see that a whole test's do.
    within_a_minute(lambda: crowd.fill_server() >= answers_at_first + 5_000)

    assert all(len(crowd.links[path]) == 5_000 for path in tests[bo])
    assert call("DELETE", "/me", bo)[0] == 204
    server.restart(STET_MEMORY="64M")
    for path in tests[bo]:
        assert_dead(crowd.links[path])
    within_a_minute(lambda: answer(pat, 10, 0, 60)[0] == 204)
    assert answers_and_revenue(bolt, bolts_test) == (1, 50)

    server.restart()
    assert answers_and_revenue(ann, tests[ann][2]) == (5_000, 50_000)
