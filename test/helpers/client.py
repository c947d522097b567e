"""Calls the server that a script has started."""
import http.client
import itertools
import json
import os
import socket
import time
from contextlib import ExitStack
from decimal import Decimal
from urllib.parse import urlencode

from .samples import ONE_LIST_TEST, PLANS

PORT = int(os.environ["PORT"])
PASSWORD = "a long password"


def call(method, path, token=None, body=None, key=None):
    """Returns the reply's status and its JSON."""
    [reply] = call_all([(method, path, token, body, key)], at_once=1)
    return reply


def call_all(requests, at_once=32):
    """Takes `call`'s arguments for each request, and yields the replies in order."""
    requests = iter(requests)
    with ExitStack() as stack:
        streams = [stack.enter_context(_connect()) for _ in range(at_once)]
        while batch := list(itertools.islice(requests, at_once)):
            for stream, request in zip(streams, batch):
                _send(stream, *request)
            yield from [_receive(stream) for stream in streams[: len(batch)]]


# These three write and read HTTP themselves, since http.client is too slow to fill a server.
def _connect():
    with socket.create_connection(("127.0.0.1", PORT), timeout=60) as connection:
        return connection.makefile("rwb")  # This keeps the connection open.


def _send(stream, method, path, token=None, body=None, key=None):
    text = json.dumps(body) if body else ""
    headers = {"host": "127.0.0.1", "content-type": "application/json", "content-length": len(text)}
    if token:
        headers["authorization"] = f"Bearer {token}"
    if key:
        headers["idempotency-key"] = key
    head = "".join(f"{name}: {value}\r\n" for name, value in headers.items())
    stream.write(f"{method} {path} HTTP/1.1\r\n{head}\r\n{text}".encode())
    stream.flush()


def _receive(stream):
    status_line, size = stream.readline(), 0
    assert status_line, "the server closed the connection without replying"
    while header := stream.readline().strip():
        if header.startswith(b"content-length:"):
            size = int(header.split()[1])
    text = stream.read(size)
    return int(status_line.split()[1]), text and json.loads(text, parse_float=Decimal)


def ok(*request, key=None):
    """Makes a call that has to succeed, and returns the reply's JSON."""
    status, body = call(*request, key=key)
    assert 200 <= status < 300, (request[:2], status, body)
    return body


def page(link, **boxes):
    """Opens a link, or sends its form if any boxes are given. Returns the status and the HTML."""
    connection = http.client.HTTPConnection("127.0.0.1", PORT, timeout=60)
    if boxes:
        headers = {
            "content-type": "application/x-www-form-urlencoded",
            "origin": f"http://127.0.0.1:{PORT}",
            "sec-fetch-site": "same-origin",
        }
        connection.request("POST", link, urlencode(boxes), headers)
    else:
        connection.request("GET", link)
    reply = connection.getresponse()
    html = reply.read().decode()
    connection.close()
    return reply.status, html


def sign_up(name):
    return ok("POST", "/join", None, {"name": name, "password": PASSWORD})["token"]


def log_in(name):
    return ok("POST", "/login", None, {"name": name, "password": PASSWORD})["token"]


def create_test(founder, new_test=ONE_LIST_TEST):
    """Returns the new test's path."""
    return "/tests/" + ok("POST", "/tests", founder, new_test)["id"]


def invite(founder, path, name):
    """Returns the reply, which has the prospect's token and their link."""
    return ok("POST", f"{path}/invitations", founder, {"prospect": name})


def answer_request(token, *amounts):
    return "PUT", "/invitation/answer", token, dict(zip(PLANS, amounts))


def answer(token, *amounts):
    return call(*answer_request(token, *amounts))


def close_and_report(founder, path):
    ok("POST", f"{path}/close", founder)
    return ok("GET", f"{path}/report", founder)


def within_a_minute(is_done):
    deadline = time.monotonic() + 60
    while not is_done():
        assert time.monotonic() < deadline, "a minute has passed"
        time.sleep(1)
