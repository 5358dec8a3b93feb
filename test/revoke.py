#!/usr/bin/env python3
# Revokes a key while its script keeps several large filings under way.
from concurrent.futures import ThreadPoolExecutor
from threading import Event

from harness import PORTS, add_operator, block, expect, log_in, send, set_plan, start, stop_all

THREADS = 8
FILING = {"expires_on": "2040-01-01", "blocks": [block(703, range(10_000))] * 20}

try:
    for port in PORTS:
        start(port)
    key = add_operator(set_plan(), "acme")
    person = log_in("acme")
    [listed] = expect(200, person, "GET", "/keys")["items"]
    is_under_way = Event()

    def file(i):
        status, _ = send(key, "POST", "/licences", FILING, copy=i)
        is_under_way.set()
        return status

    with ThreadPoolExecutor(THREADS) as pool:
        statuses = pool.map(file, range(3 * THREADS))
        assert is_under_way.wait(60)
        expect(204, person, "DELETE", f"/keys/{listed['id']}")
        statuses = list(statuses)

    # Filings that had begun may finish, and the rest are refused.
    assert set(statuses) == {201, 401} and statuses.count(201) <= 2 * THREADS, statuses
    assert expect(200, person, "GET", "/blocks?limit=1")["total"] == 20 * statuses.count(201)
finally:
    stop_all()
