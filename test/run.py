#!/usr/bin/env python3
# Runs two copies of the built server on one database: scripts that file at the same time, the
# largest filing and search that the limits allow, and a restart.
import http.client
import json
import os
import socket
import subprocess
import time
from concurrent.futures import ThreadPoolExecutor

PORTS = [int(os.environ["PORT"]), int(os.environ["PORT"]) + 1]
PASSWORD = "a password for this test"
MHZ = 1_000_000
servers = []


def start(port):
    settings = {"PORT": str(port), "ADMIN_NAME": "admin", "ADMIN_PASSWORD": PASSWORD}
    server = subprocess.Popen([os.environ["PROGRAM"]], env={**os.environ, **settings})
    servers.append(server)
    while server.poll() is None:
        try:
            socket.create_connection(("127.0.0.1", port)).close()
            return
        except ConnectionRefusedError:
            time.sleep(0.05)
    raise AssertionError("the server didn't start")


def stop_all():
    while servers:
        server = servers.pop()
        server.kill()
        server.wait()


def send(token, method, path, body=None, copy=0):
    headers = {"Content-Type": "application/json"}
    if token:
        headers["Authorization"] = f"Bearer {token}"
    connection = http.client.HTTPConnection("127.0.0.1", PORTS[copy % 2], timeout=60)
    text = None if body is None else json.dumps(body, separators=(",", ":"))
    connection.request(method, path, text, headers)
    response = connection.getresponse()
    reply = json.loads(response.read())
    connection.close()
    return response.status, reply


def expect(wanted, *request, **options):
    status, reply = send(*request, **options)
    assert status == wanted, (request[1], request[2][:80], status, reply)
    return reply


def log_in(name):
    return expect(200, None, "POST", "/login", {"name": name, "password": PASSWORD})["token"]


def add_operator(admin, code):
    """Returns a key for the operator's scripts."""
    expect(201, admin, "POST", "/operators", {"code": code, "name": code.title()})
    expect(201, admin, "POST", "/accounts", {"name": code, "password": PASSWORD, "operator": code})
    return expect(201, log_in(code), "POST", "/keys", {"label": "tests", "password": PASSWORD})["key"]


def block(low_mhz, cells, link="unpaired"):
    return {"link": link, "low_hz": low_mhz * MHZ, "high_hz": (low_mhz + 5) * MHZ, "cells": list(cells)}


def pair(low_mhz):
    return [block(low_mhz, [1], "uplink"), block(low_mhz + 55, [1], "downlink")]


def file(key, blocks, wanted=201, copy=0):
    return expect(wanted, key, "POST", "/licences", {"expires_on": "2040-01-01", "blocks": blocks}, copy=copy)


def race(keys):
    with ThreadPoolExecutor(16) as pool:
        filed = list(pool.map(lambda i: file(keys[i % 2], pair(703), copy=i // 2), range(100)))
        path = f"/licences/{filed[0]['number']}"

        def amend(i):
            return send(keys[0], "PUT", f"{path}/blocks", {"revision": 1, "blocks": pair(708 + 5 * i)}, copy=i)

        replies = list(pool.map(amend, range(16)))
    assert sorted(status for status, _ in replies) == [200] + [409] * 15, replies
    assert (200, expect(200, keys[0], "GET", path)) in replies
    assert expect(200, keys[1], "GET", "/blocks")["total"] == 200


def largest(holder, rival):
    # The most cells in a block, with the longest numbers, until they fill a page.
    cells = range(2**63 - 10_000, 2**63)
    for _ in range(12):
        file(holder, [block(3003, cells)] * 9)
    wanted = "&".join(f"cell={cell}" for cell in cells[-1000:])
    page = expect(200, rival, "GET", f"/blocks?{wanted}")
    assert page["total"] == 108 and len(page["items"]) == 100
    assert page["items"][0] == {"low_hz": 3003 * MHZ, "high_hz": 3008 * MHZ, "cells": list(cells)}

    # The most blocks in a licence, with as many cells as a request has room for.
    blocks = [block(4003, [*range(4100), 5000 + i]) for i in range(100)]
    licence = file(holder, blocks)
    amendment = {"revision": 1, "blocks": blocks[:0:-1] + [block(4008, [1])]}
    amended = expect(200, holder, "PUT", f"/licences/{licence['number']}/blocks", amendment)
    assert len(amended["blocks"]) == 100

    file(holder, [block(4003, [1])] * 101, wanted=400)
    file(holder, [block(4003, range(10_001))], wanted=400)


try:
    for port in PORTS:
        start(port)
    admin = log_in("admin")
    expect(200, admin, "PUT", "/plan", {"origin_hz": 703 * MHZ, "step_hz": 5 * MHZ, "duplex_gap_hz": 55 * MHZ})
    keys = [add_operator(admin, "acme"), add_operator(admin, "bolt")]
    race(keys)
    largest(*keys)

    before = expect(200, keys[1], "GET", "/blocks?limit=10")
    stop_all()
    start(PORTS[0])
    assert expect(200, keys[1], "GET", "/blocks?limit=10") == before
finally:
    stop_all()
