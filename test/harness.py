# Helpers for the scripts here, which start the built server and call it.
import http.client
import json
import os
import socket
import subprocess
import time
from concurrent.futures import ThreadPoolExecutor
from contextlib import contextmanager
from threading import Barrier

PORTS = [int(os.environ["PORT"]), int(os.environ["PORT"]) + 1]
PASSWORD = "a password for this test"
MHZ = 1_000_000
servers = []


def start(port):
    settings = {"PORT": str(port), "ADMIN_NAME": "admin", "ADMIN_PASSWORD": PASSWORD}
    server = subprocess.Popen([os.environ["PROGRAM"]], env={**os.environ, **settings})
    servers.append(server)
    while server.poll() is None:
        try:
            socket.create_connection(("127.0.0.1", port)).close()
            return
        except ConnectionRefusedError:
            time.sleep(0.05)
    raise AssertionError("the server didn't start")


def stop_all():
    while servers:
        server = servers.pop()
        server.kill()
        server.wait()


def restart():
    """Kills every copy, and starts the first again."""
    stop_all()
    start(PORTS[0])


def sql(statements):
    """Returns any rows that the statements select, as text."""
    command = ["psql", "--quiet", "--tuples-only", "--set=ON_ERROR_STOP=1", os.environ["DATABASE_URL"]]
    return subprocess.run(command, input=statements, stdout=subprocess.PIPE, text=True, check=True).stdout


def send(token, method, path, body=None, copy=0):
    headers = {"Content-Type": "application/json"}
    if token:
        headers["Authorization"] = f"Bearer {token}"
    connection = http.client.HTTPConnection("127.0.0.1", PORTS[copy % 2], timeout=60)
    text = None if body is None else json.dumps(body, separators=(",", ":"))
    connection.request(method, path, text, headers)
    response = connection.getresponse()
    reply = json.loads(response.read() or "null")
    connection.close()
    return response.status, reply


def expect(wanted, *request, **options):
    status, reply = send(*request, **options)
    assert status == wanted, (request[1], request[2][:80], status, reply)
    return reply


def timed(name, max_seconds, *request):
    began = time.monotonic()
    reply = expect(*request)
    seconds = time.monotonic() - began
    print(f"{name}: {seconds:.2f} s")
    assert seconds < max_seconds
    return reply


def least_seconds(call):
    """Returns the least of three tries, since the machine may be busy."""
    tries = []
    for _ in range(3):
        began = time.monotonic()
        call()
        tries.append(time.monotonic() - began)
    return min(tries)


def race(*requests):
    """Sends two requests at once, one to each copy, and returns their replies in the same order."""
    together = Barrier(2)

    def run(copy):
        together.wait()
        return send(*requests[copy], copy=copy)

    with ThreadPoolExecutor(2) as pool:
        return list(pool.map(run, range(2)))


def log_in(name):
    return expect(200, None, "POST", "/login", {"name": name, "password": PASSWORD})["token"]


@contextmanager
def serving(copies=1):
    """Runs copies of the server until the block ends. Sets the plan, and gives the admin's token."""
    try:
        for port in PORTS[:copies]:
            start(port)
        admin = log_in("admin")
        expect(200, admin, "PUT", "/plan", {"origin_hz": 703 * MHZ, "step_hz": 5 * MHZ, "duplex_gap_hz": 55 * MHZ})
        yield admin
    finally:
        stop_all()


def add_operator(admin, code):
    """Returns a key for the operator's scripts."""
    expect(201, admin, "POST", "/operators", {"code": code, "name": code.title()})
    expect(201, admin, "POST", "/accounts", {"name": code, "password": PASSWORD, "operator": code})
    return expect(201, log_in(code), "POST", "/keys", {"label": "tests", "password": PASSWORD})["key"]


def naming_cells(count):
    return "&".join(f"cell={cell}" for cell in range(count))


def block(low_mhz, cells, link="unpaired"):
    return {"link": link, "low_hz": low_mhz * MHZ, "high_hz": (low_mhz + 5) * MHZ, "cells": list(cells)}


def band(cells, low_mhz=703):
    return [block(low_mhz + 5 * channel, cells) for channel in range(100)]


def pair(low_mhz, cell=1):
    return [block(low_mhz, [cell], "uplink"), block(low_mhz + 55, [cell], "downlink")]


def filing(key, blocks):
    """Returns the request that files the blocks, as `send` and `race` take it."""
    return key, "POST", "/licences", {"expires_on": "2040-01-01", "blocks": blocks}


def file(key, blocks, wanted=201, copy=0):
    return expect(wanted, *filing(key, blocks), copy=copy)
