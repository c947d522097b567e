#!/usr/bin/env python3
"""Answers 400 invitations from one cookie jar, and comes back after it and the server restart.

With the longest amounts, that many cookies nearly fill the 32 KB that a request's headers may take.
"""
import http.client
import re
from http.cookiejar import MozillaCookieJar
from urllib.parse import urlencode
from urllib.request import HTTPCookieProcessor, ProxyHandler, build_opener

from helpers.client import PORT, create_test, invite, sign_up
from helpers.samples import PLANS
from helpers.server import Server

jar = MozillaCookieJar("cookies.txt")
browser = build_opener(ProxyHandler({}), HTTPCookieProcessor(jar))


def visit(link, amounts=None):
    form = amounts and urlencode(dict(zip(PLANS, amounts))).encode()
    with browser.open(f"http://127.0.0.1:{PORT}{link}", form, timeout=60) as reply:
        return reply.read().decode()


def boxes(html):
    return re.findall(r'<input [^>]*value="([^"]*)"', html)


with Server() as server:
    founder = sign_up("ann")
    path = create_test(founder)
    sent = {}
    for n in range(400):
        link = invite(founder, path, str(n))["link"]
        sent[link] = ["1000000.00", f"{999_999 - n}.05", "1000000.00"]
        assert "Your answer is saved" in visit(link, sent[link])

    jar.save()  # This leaves out any cookie that ends when the browser quits.
    jar.revert()
    server.restart()
    for link, amounts in sent.items():
        assert boxes(visit(link)) == amounts, amounts

    # A proxy may split cookies over several lines, and another program's needn't be UTF-8.
    connection = http.client.HTTPConnection("127.0.0.1", PORT, timeout=60)
    connection.putrequest("GET", link)
    receipts = "; ".join(f"{cookie.name}={cookie.value}" for cookie in jar)
    for line in ["first=1", f"name=Ren\xe9; {receipts}", "last=1"]:
        connection.putheader("Cookie", line)
    connection.endheaders()
    assert boxes(connection.getresponse().read().decode()) == amounts
