#!/usr/bin/env python3
"""Starts the built server on data that was saved before tests had plans or links.

before_links.tar.gz is from the build at ce08923. Ann has one open test, whose grid is 10, 30 and
50. She invited Pat and Quinn, and Quinn answered 10, 0 and 0.
"""
import tarfile
from pathlib import Path

from client import ok, page, start

PATS_TOKEN = "invite_c9dd31a54d5d719a5697a8f1114d7254"

Path("data").mkdir(mode=0o700)
with tarfile.open(Path(__file__).with_name("before_links.tar.gz")) as archive:
    archive.extractall()

server = start()
try:
    founder = ok("POST", "/login", None, {"name": "ann", "password": "a long password"})["token"]
    [test] = ok("GET", "/tests", founder)["tests"]
    names = ["Basic", "Standard", "Premium"]
    defaults = {name.lower(): {"name": name, "description": ""} for name in names}
    for shown in [test, ok("GET", "/invitation", PATS_TOKEN)]:
        assert (shown["unit"], shown["plans"]) == ("", defaults), shown

    link = "/answer/" + PATS_TOKEN
    assert all(f">{name}</label>" in page(link)[1] for name in names)
    assert "Your answer is saved" in page(link, basic="0", standard="0", premium="60")[1]

    ok("POST", f"/tests/{test['id']}/close", founder)
    report = ok("GET", f"/tests/{test['id']}/report", founder)
    assert (report["answers"], report["best"]["revenue"]) == (2, 60), report
finally:
    server.kill()
