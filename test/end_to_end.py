#!/usr/bin/env python3
# Runs two copies of the built server on one database: scripts that file at the same time, the
# largest filing and search that the limits allow, and a restart.
from concurrent.futures import ThreadPoolExecutor

from harness import MHZ, add_operator, block, expect, file, pair, restart, send, serving, sql


def file_and_amend_at_once(keys):
    with ThreadPoolExecutor(16) as pool:
        filed = list(pool.map(lambda i: file(keys[i % 2], pair(703, cell=1 + i % 2), copy=i // 2), range(100)))
        path = f"/licences/{filed[0]['number']}"

        def amend(i):
            return send(keys[0], "PUT", f"{path}/blocks", {"revision": 1, "blocks": pair(708 + 5 * i)}, copy=i)

        replies = list(pool.map(amend, range(16)))
    assert sorted(status for status, _ in replies) == [200] + [409] * 15, replies
    assert (200, expect(200, keys[0], "GET", path)) in replies
    assert expect(200, keys[1], "GET", "/blocks")["total"] == 200


def largest(holder, rival):
    # The most cells in a block, with the longest numbers, until they fill a page.
    cells = range(2**63 - 10_000, 2**63)
    for _ in range(12):
        file(holder, [block(3003, cells)] * 9)
    wanted = "&".join(f"cell={cell}" for cell in cells[-1000:])
    page = expect(200, rival, "GET", f"/blocks?{wanted}")
    assert page["total"] == 108 and len(page["items"]) == 100
    assert page["items"][0] == {"low_hz": 3003 * MHZ, "high_hz": 3008 * MHZ, "cells": list(cells)}

    # The most blocks in a licence, with as many cells as a request has room for.
    blocks = [block(4003, [*range(4100), 5000 + i]) for i in range(100)]
    licence = file(holder, blocks)
    amendment = {"revision": 1, "blocks": blocks[:0:-1] + [block(4008, [1])]}
    amended = expect(200, holder, "PUT", f"/licences/{licence['number']}/blocks", amendment)
    assert len(amended["blocks"]) == 100

    # A rival fits as much between those cells, and is refused for the last of them.
    between = [block(4003, [4100 + i, *range(6000, 9900)]) for i in range(100)]
    file(rival, between)
    between[-1]["cells"] = [5099]
    assert file(rival, between, wanted=409)["taken"] == {"cell": 5099, "hz": 4003 * MHZ}

    # That largest licence is sold to the rival, and back.
    for revision, code in [(3, "bolt"), (4, "acme")]:
        sold = expect(200, admin, "PATCH", f"/licences/{licence['number']}", {"holder": code})
        assert sold == {**amended, "holder": code, "revision": revision}

    free = expect(200, rival, "GET", f"/free?low_hz=0&high_hz={3_000_000 * MHZ}&paired=true&{wanted}")
    assert [span["high_hz"] // MHZ for span in free["items"]] == [2948, 3003, 2_999_943]

    file(holder, [block(4003, [1])] * 101, wanted=400)
    file(holder, [block(4003, range(10_001))], wanted=400)


def clash_among_many_cells(holder):
    # These are more cells than one sweep remembers. A rival has the last, as it could from before
    # clashes were refused.
    for first in range(1_000_000, 1_720_000, 240_000):
        file(holder, [block(5003, range(at, at + 2400)) for at in range(first, first + 240_000, 2400)])
    sql("""
        insert into licence values ('W', 'tenant:bolt', 1, 'active', '2040-01-01', 1);
        insert into block values ('w', 'tenant:bolt', 'W', 'unpaired', 5003000000, 5008000000, '[1719999]')
    """)
    found = expect(200, holder, "GET", "/blocks?clashing=true")
    assert [item["cells"][-1] for item in found["items"]] == [1_719_999]


with serving(copies=2) as admin:
    keys = [add_operator(admin, "acme"), add_operator(admin, "bolt")]
    file_and_amend_at_once(keys)
    largest(*keys)
    clash_among_many_cells(keys[0])

    before = expect(200, keys[1], "GET", "/blocks?limit=10")
    restart()
    assert expect(200, keys[1], "GET", "/blocks?limit=10") == before
