#!/usr/bin/env python3
"""Starts the built server on data that was saved when a title could be all spaces.

blank_title.tar.gz is from the build at 92c0598. Ann has one open test, whose title is three spaces
and whose grid is 10, 30 and 50.
"""
import tarfile
from pathlib import Path

from client import ok, page, start

Path("data").mkdir(mode=0o700)
with tarfile.open(Path(__file__).with_name("blank_title.tar.gz")) as archive:
    archive.extractall()

server = start()
try:
    founder = ok("POST", "/login", None, {"name": "ann", "password": "a long password"})["token"]
    [test] = ok("GET", "/tests", founder)["tests"]
    assert test["title"] == "   ", test

    path = f"/tests/{test['id']}"
    link = ok("POST", f"{path}/invitations", founder, {"prospect": "pat"})["link"]
    assert "Your answer is saved" in page(link, basic="10", standard="0", premium="60")[1]

    assert ok("POST", f"{path}/close", founder)["title"] == "   "
    report = ok("GET", f"{path}/report", founder)
    assert (report["title"], report["answers"], report["best"]["revenue"]) == ("   ", 1, 50), report
finally:
    server.kill()
