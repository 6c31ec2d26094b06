"""Starts, calls and stops the copies of the built server, for the scripts."""
import json
import os
import subprocess
import time
import urllib.error
import urllib.request
from contextlib import contextmanager

from clock import ZONE

TOKEN = "a token for this script alone"
PORTS = [int(os.environ["PORT"]), int(os.environ["PORT"]) + 1]

# The most reports in a batch, stops on a route and bicycles on a van.
BATCH, STATIONS, CAPACITY = 1000, 200, 200


def call(method, path, body=None, copy=0):
    request = urllib.request.Request(
        f"http://127.0.0.1:{PORTS[copy]}{path}",
        method=method,
        data=None if body is None else json.dumps(body).encode(),
        headers={"authorization": f"Bearer {TOKEN}", "content-type": "application/json"},
    )
    try:
        with urllib.request.urlopen(request, timeout=150) as reply:
            return json.loads(reply.read())
    except urllib.error.HTTPError as refusal:
        raise AssertionError(f"{method} {path}: {refusal.code} {refusal.read()}") from None


def every_item(path):
    page = call("GET", path)
    yield from page["items"]
    while page.get("next"):
        page = call("GET", f"{path}?after={page['next']}")
        yield from page["items"]


def start(port, zone=ZONE):
    settings = {"PORT": str(port), "ADMIN_TOKEN": TOKEN, "CITY_TIME_ZONE": zone}
    return subprocess.Popen([os.environ["PROGRAM"]], env={**os.environ, **settings})


def wait_until_up(copy):
    for _ in range(600):
        try:
            return call("GET", "/vans", copy=copy)
        except OSError:
            time.sleep(0.1)
    raise AssertionError("the server didn't start")


@contextmanager
def running(copies):
    """They start together, on one database."""
    servers = [start(port) for port in PORTS[:copies]]
    try:
        for copy in range(copies):
            wait_until_up(copy)
        yield
    finally:
        for server in servers:
            server.terminate()
            server.wait()
