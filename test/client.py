"""Starts and calls the built server, for the scripts beside this file."""
import http.client
import json
import os
import subprocess
from decimal import Decimal
from urllib.parse import urlencode


def start(**settings):
    with open("server.log", "a") as log:
        server = subprocess.Popen(
            [os.environ["PROGRAM"]], env=os.environ | settings, stdout=subprocess.PIPE, stderr=log
        )
    assert server.stdout.readline(), "the server didn't start"
    return server


def call(method, path, token=None, body=None):
    headers = {"content-type": "application/json"}
    if token:
        headers["authorization"] = f"Bearer {token}"
    connection = http.client.HTTPConnection("127.0.0.1", int(os.environ["PORT"]), timeout=60)
    connection.request(method, path, body and json.dumps(body), headers)
    reply = connection.getresponse()
    text = reply.read()
    connection.close()
    return reply.status, text and json.loads(text, parse_float=Decimal)


def page(link, **boxes):
    """Opens a link, or sends its form if any boxes are given. Returns the status and the HTML."""
    connection = http.client.HTTPConnection("127.0.0.1", int(os.environ["PORT"]), timeout=60)
    if boxes:
        headers = {
            "content-type": "application/x-www-form-urlencoded",
            "origin": f"http://127.0.0.1:{os.environ['PORT']}",
            "sec-fetch-site": "same-origin",
        }
        connection.request("POST", link, urlencode(boxes), headers)
    else:
        connection.request("GET", link)
    reply = connection.getresponse()
    html = reply.read().decode()
    connection.close()
    return reply.status, html


def ok(*request):
    status, body = call(*request)
    assert 200 <= status < 300, (request[:2], status, body)
    return body
