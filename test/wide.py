#!/usr/bin/env python3
# A search by cell takes no longer once the register gains wide blocks that have none of its cells,
# whoever asks, for however many cells, and whatever else would let Postgres choose another plan.
from concurrent.futures import ThreadPoolExecutor

from harness import MHZ, add_operator, block, expect, file, least_seconds, naming_cells, serving


def seconds_for(token, query):
    def search():
        assert expect(200, token, "GET", f"/blocks?{query}")["total"] == 2

    return least_seconds(search)


with serving() as admin:
    keys = [add_operator(admin, "acme"), add_operator(admin, "bolt")]
    for i, key in enumerate(keys):
        file(key, [block(703 + 5 * i, [0])])

    searches = [
        (name, token, f"{rest}&{naming_cells(count)}")
        for name, token in [("bolt", keys[1]), ("staff", admin)]
        for count in [1, 2, 8, 32, 33, 200, 1_000]
        for rest in ["limit=1", "sort=-expires_on", f"high_hz={709 * MHZ}", "status=active&sort=holder"]
    ]
    before = [seconds_for(token, query) for _, token, query in searches]

    # No search asks for any of these cells.
    wide = [[block(low_mhz, range(10_000, 20_000))] * 20 for low_mhz in [703, 708]]
    with ThreadPoolExecutor(2) as pool:
        list(pool.map(lambda i: file(keys[i % 2], wide[i % 2]), range(40)))

    for (name, token, query), usual in zip(searches, before):
        seconds = seconds_for(token, query)
        assert seconds < 5 * usual + 0.5, (name, query[:60], query.count("cell="), usual, seconds)
