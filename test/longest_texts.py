#!/usr/bin/env python3
"""Fills an account with tests whose texts are all at their limits, and answers one on its page."""
from helpers.client import create_test, invite, ok, page, sign_up
from helpers.samples import CLEF, LONGEST_TEST, LONGEST_TEXTS, PLANS
from helpers.server import Server

with Server():
    founder = sign_up("ann")
    for _ in range(100):
        create_test(founder, LONGEST_TEST)
    tests = ok("GET", "/tests", founder)["tests"]
    assert len(tests) == 100 and all(test | LONGEST_TEXTS == test for test in tests)

    link = invite(founder, f"/tests/{tests[0]['id']}", "pat")["link"]
    status, html = page(link)
    assert status == 200 and html.split("<body>")[1].count(CLEF) == 4_200 + 3 * (59 + 1_000 + 40)

    status, html = page(link, basic="9" * 65_000, standard="0", premium="0")
    assert status == 400 and "9" * 65_000 in html
    assert "Your answer is saved" in page(link, **dict.fromkeys(PLANS, "1000000.00"))[1]
