#!/usr/bin/env python3
"""Starts the built server on data that was saved before tests had plans or links.

before_links.tar.gz is from the build at ce08923. Ann has one open test, whose grid is 10, 30 and
50. She invited Pat and Quinn, and Quinn answered 10, 0 and 0.
"""
from helpers.client import close_and_report, log_in, ok, page
from helpers.server import Server, unpack_data

PATS_TOKEN = "invite_c9dd31a54d5d719a5697a8f1114d7254"

unpack_data("before_links.tar.gz")

with Server():
    founder = log_in("ann")
    [test] = ok("GET", "/tests", founder)["tests"]
    names = ["Basic", "Standard", "Premium"]
    defaults = {name.lower(): {"name": name, "description": ""} for name in names}
    for shown in [test, ok("GET", "/invitation", PATS_TOKEN)]:
        assert (shown["unit"], shown["plans"]) == ("", defaults), shown

    link = "/answer/" + PATS_TOKEN
    assert all(f">{name}</label>" in page(link)[1] for name in names)
    assert "Your answer is saved" in page(link, basic="0", standard="0", premium="60")[1]

    report = close_and_report(founder, f"/tests/{test['id']}")
    assert (report["answers"], report["best"]["revenue"]) == (2, 60), report
