#!/usr/bin/env python3
# Times searches by cell, before and after the register gains blocks that cover wide areas.
import time
from concurrent.futures import ThreadPoolExecutor

from harness import PORTS, add_operator, block, expect, file, set_plan, start, stop_all


def seconds_for(token, query):
    """Returns the least of three tries, since the machine may be busy."""
    tries = []
    for _ in range(3):
        began = time.monotonic()
        assert expect(200, token, "GET", f"/blocks?{query}")["total"] == 2
        tries.append(time.monotonic() - began)
    return min(tries)


def naming_cells(count):
    return "&".join(f"cell={cell}" for cell in range(count))


try:
    start(PORTS[0])
    admin = set_plan()
    keys = [add_operator(admin, "acme"), add_operator(admin, "bolt")]
    for key in keys:
        file(key, [block(708, [0])])

    searches = [("bolt", keys[1], naming_cells(40))]
    before = [seconds_for(token, query) for _, token, query in searches]

    # No search asks for any of these cells.
    wide = [block(703, range(10_000, 20_000))] * 20
    with ThreadPoolExecutor(2) as pool:
        list(pool.map(lambda i: file(keys[i % 2], wide), range(40)))

    for (name, token, query), usual in zip(searches, before):
        seconds = seconds_for(token, query)
        assert seconds < 5 * usual + 0.25, (name, query[:60], query.count("cell="), usual, seconds)
finally:
    stop_all()
