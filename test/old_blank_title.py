#!/usr/bin/env python3
"""Starts the built server on data that was saved when a title could be all spaces.

blank_title.tar.gz is from the build at 92c0598. Ann has one open test, whose title is three spaces
and whose grid is 10, 30 and 50.
"""
from helpers.client import invite, log_in, ok, page
from helpers.server import Server, unpack_data

unpack_data("blank_title.tar.gz")

with Server():
    founder = log_in("ann")
    [test] = ok("GET", "/tests", founder)["tests"]
    assert test["title"] == "   ", test

    path = f"/tests/{test['id']}"
    link = invite(founder, path, "pat")["link"]
    assert "Your answer is saved" in page(link, basic="10", standard="0", premium="60")[1]

    assert ok("POST", f"{path}/close", founder)["title"] == "   "
    report = ok("GET", f"{path}/report", founder)
    assert (report["title"], report["answers"], report["best"]["revenue"]) == ("   ", 1, 50), report
