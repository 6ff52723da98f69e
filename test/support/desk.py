"""Starts the built server and calls it."""
import http.client
import json
import os
import subprocess
import threading
from contextlib import contextmanager

OPERATOR = "the-operator-token-for-this-script"
connections = threading.local()
current = None


def longest_name(index):
    return f"{index:061}." + ".".join(["x" * 63] * 3)


def add_registrar(id):
    """Returns its token."""
    return expect(201, OPERATOR, "POST", "/registrars", {"id": id})["token"]


def new_request(token, name):
    """Issues a code for the name, and returns the body of a request with it."""
    return {"domain": name, "code": expect(201, token, "POST", f"/domains/{name}/code", {})["code"]}


def environment(settings):
    """The disk is still asked for its space, but the machine needn't have the default 1,000 MB."""
    return {"KEEP_FREE_MB": "1", **os.environ, "OPERATOR_TOKEN": OPERATOR, **settings}


@contextmanager
def running(**settings):
    """Runs the server with these settings for the length of a block, and then kills it."""
    global current
    with open("server.log", "a") as log:
        server = subprocess.Popen([os.environ["PROGRAM"]], env=environment(settings), stdout=subprocess.PIPE, stderr=log)
    try:
        assert server.stdout.readline().startswith(b"ready"), "the server didn't start"
        current = server
        yield server
    finally:
        server.kill()
        server.wait()


def call(token, method, path, body=None, key=None):
    """Returns the status and the JSON. Each thread keeps a connection to the current server."""
    if getattr(connections, "server", None) is not current:
        connections.server = current
        connections.open = http.client.HTTPConnection("127.0.0.1", os.environ["PORT"], timeout=60)
    headers = {"authorization": f"Bearer {token}", "content-type": "application/json"}
    if key:
        headers["idempotency-key"] = key
    connections.open.request(method, path, None if body is None else json.dumps(body), headers)
    response = connections.open.getresponse()
    return response.status, json.loads(response.read())


def expect(status, *request):
    got, body = call(*request)
    assert got == status, (request[1:3], got, body)
    return body


def list_all(path, token=OPERATOR):
    items, cursor = [], ""
    while cursor is not None:
        page = expect(200, token, "GET", f"{path}limit=1000&from={cursor}")
        items += page["items"]
        cursor = page["next"]
    return items
