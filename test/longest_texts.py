#!/usr/bin/env python3
"""Fills an account with tests whose texts are all at their limits, and answers one on its page."""
from client import ok, page, start
from longest import CLEF, GRID, PLANS, TEXTS

server = start()
try:
    founder = ok("POST", "/join", None, {"name": "ann", "password": "a long password"})["token"]
    for _ in range(100):
        ok("POST", "/tests", founder, TEXTS | {"grid": GRID})
    tests = ok("GET", "/tests", founder)["tests"]
    assert len(tests) == 100 and all(test | TEXTS == test for test in tests)

    link = ok("POST", f"/tests/{tests[0]['id']}/invitations", founder, {"prospect": "pat"})["link"]
    status, html = page(link)
    assert status == 200 and html.split("<body>")[1].count(CLEF) == 4_200 + 3 * (59 + 1_000 + 40)

    status, html = page(link, basic="9" * 65_000, standard="0", premium="0")
    assert status == 400 and "9" * 65_000 in html
    assert "Your answer is saved" in page(link, **dict.fromkeys(PLANS, "1000000.00"))[1]
finally:
    server.kill()
