"""Starts and calls the built server, for the scripts beside this file."""
import http.client
import itertools
import json
import os
import socket
import subprocess
import time
from decimal import Decimal
from pathlib import Path
from urllib.parse import urlencode


def start(**settings):
    with open("server.log", "a") as log:
        server = subprocess.Popen(
            [os.environ["PROGRAM"]], env=os.environ | settings, stdout=subprocess.PIPE, stderr=log
        )
    assert server.stdout.readline(), "the server didn't start"
    return server


def restart(server, **settings):
    server.kill()
    server.wait()
    return start(**settings)


def headers_for(token, key):
    headers = {"content-type": "application/json"}
    if token:
        headers["authorization"] = f"Bearer {token}"
    if key:
        headers["idempotency-key"] = key
    return headers


def call(method, path, token=None, body=None, key=None):
    connection = http.client.HTTPConnection("127.0.0.1", int(os.environ["PORT"]), timeout=60)
    connection.request(method, path, body and json.dumps(body), headers_for(token, key))
    reply = connection.getresponse()
    text = reply.read()
    connection.close()
    return reply.status, text and json.loads(text, parse_float=Decimal)


def send(stream, method, path, token=None, body=None, key=None):
    text = json.dumps(body) if body else ""
    headers = headers_for(token, key) | {"host": "127.0.0.1", "content-length": len(text)}
    head = "".join(f"{name}: {value}\r\n" for name, value in headers.items())
    stream.write(f"{method} {path} HTTP/1.1\r\n{head}\r\n{text}".encode())
    stream.flush()


def receive(stream):
    status, size = int(stream.readline().split()[1]), 0
    while header := stream.readline().strip():
        if header.startswith(b"content-length:"):
            size = int(header.split()[1])
    text = stream.read(size)
    return status, text and json.loads(text)


def call_all(requests):
    """Takes `call`'s arguments for each request, and yields the replies. It's many times faster."""
    address = ("127.0.0.1", int(os.environ["PORT"]))
    streams = [socket.create_connection(address, timeout=60).makefile("rwb") for _ in range(32)]
    requests = iter(requests)
    while batch := list(itertools.islice(requests, len(streams))):
        for stream, request in zip(streams, batch):
            send(stream, *request)
        yield from [receive(stream) for stream in streams[: len(batch)]]


def page(link, **boxes):
    """Opens a link, or sends its form if any boxes are given. Returns the status and the HTML."""
    connection = http.client.HTTPConnection("127.0.0.1", int(os.environ["PORT"]), timeout=60)
    if boxes:
        headers = {
            "content-type": "application/x-www-form-urlencoded",
            "origin": f"http://127.0.0.1:{os.environ['PORT']}",
            "sec-fetch-site": "same-origin",
        }
        connection.request("POST", link, urlencode(boxes), headers)
    else:
        connection.request("GET", link)
    reply = connection.getresponse()
    html = reply.read().decode()
    connection.close()
    return reply.status, html


def ok(*request, key=None):
    status, body = call(*request, key=key)
    assert 200 <= status < 300, (request[:2], status, body)
    return body


def sign_up(name):
    return ok("POST", "/join", None, {"name": name, "password": "a long password"})["token"]


def megabytes_on_disk():
    return sum(file.stat().st_size for file in Path("data").iterdir()) / 1e6


def within_a_minute(is_done):
    deadline = time.monotonic() + 60
    while not is_done():
        assert time.monotonic() < deadline, "a minute has passed"
        time.sleep(1)
