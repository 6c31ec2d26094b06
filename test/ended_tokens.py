#!/usr/bin/env python3
"""Ends tokens through one copy of the built server, while their requests are under way at another."""
import json
import time
from concurrent.futures import ThreadPoolExecutor
from datetime import timedelta
from http.client import HTTPConnection

from clock import NOW
from servers import BATCH, PORTS, TOKEN, call, running

DOCKS = 8


def begin(token, method, path, body="", copy=1):
    """Sends the headers, and returns a function that sends the body and gives the reply's status."""
    connection = HTTPConnection("127.0.0.1", PORTS[copy], timeout=60)
    connection.putrequest(method, path)
    connection.putheader("authorization", f"Bearer {token}")
    connection.putheader("content-type", "application/json")
    connection.putheader("content-length", len(body))
    connection.endheaders()

    def finish():
        connection.send(body.encode())
        status = connection.getresponse().status
        connection.close()
        return status

    return finish


def hire(role):
    account = call("POST", "/accounts", {"name": role, "role": role})["id"]
    return account, call("POST", f"/accounts/{account}/token")["token"]


def end_token(account):
    assert begin(TOKEN, "DELETE", f"/accounts/{account}/token", copy=0)() == 204


def returns(bicycles, at=NOW):
    return {"reports": [{"station_id": 1, "bicycle": each, "kind": "return", "at": at.isoformat()} for each in bicycles]}


def check_held_writes(pause):
    held = []
    for role, method, path, body in [
        ("dock", "POST", "/rides", returns([1])),
        ("dock", "POST", "/rides", returns(range(1, BATCH + 1))),  # A large body is read later.
        ("driver", "POST", "/vans/1/moves", {"station_id": 1, "at": NOW.isoformat(), "picked_up": [1]}),
        ("mechanic", "PUT", "/bicycles/1/condition", {"is_broken": True}),
        ("surveyor", "POST", "/stations/1/turned-away", {"at": NOW.isoformat(), "wanted": "dock", "people": 400}),
        ("planner", "POST", "/accounts", {"name": "Friend", "role": "planner"}),
    ]:
        account, token = hire(role)
        held.append((account, begin(token, method, path, json.dumps(body))))

    time.sleep(0.2)
    for account, _ in held:
        end_token(account)
    time.sleep(pause)

    statuses = [finish() for _, finish in held]
    assert statuses == [401] * len(held), statuses
    assert call("GET", "/bicycles")["items"] == call("GET", "/stations/1/turned-away")["items"] == []
    assert "Friend" not in [each["name"] for each in call("GET", "/accounts")["items"]]


def check_busy_token():
    """Several docks share a token, so it always has a write under way. That mustn't keep it alive."""
    account, token = hire("dock")
    deadline = time.monotonic() + 20

    def report(dock):
        """Each batch has new bicycles. Returns whether the dock was stopped by a 401."""
        for first in range(dock * 10**9, (dock + 1) * 10**9, 100):
            batch = returns(range(first, first + 100), NOW - timedelta(hours=1))
            if begin(token, "POST", "/rides", json.dumps(batch))() == 401:
                return True
            if time.monotonic() > deadline:
                return False

    with ThreadPoolExecutor(DOCKS) as docks:
        stopped = docks.map(report, range(1, DOCKS + 1))
        time.sleep(1)
        end_token(account)
        when_told = call("GET", "/stations/1")
        assert all(stopped)
    assert call("GET", "/stations/1") == when_told
    assert when_told["available"] > 0


def main():
    with running(copies=2):
        call("POST", "/stations", {"name": "Quay", "docks": 10})
        call("POST", "/vans", {"name": "Blue", "capacity": 10})
        check_held_writes(pause=1)
        check_held_writes(pause=4)  # The library signs a caller in again after 3 s.
        check_busy_token()


if __name__ == "__main__":
    main()
