#!/usr/bin/env python3
# Times `clashing=true` on a map of 16 million cells.
from harness import add_operator, block, expect, file, least_seconds, serving

CELLS = range(16_000_000)


def find_none(token, query):
    assert expect(200, token, "GET", f"/blocks?clashing=true{query}")["total"] == 0


with serving() as admin:
    keys = [add_operator(admin, "acme"), add_operator(admin, "bolt")]
    for n in range(80):
        file(keys[n % 2], [block(703, CELLS[10_000 * i :][:10_000]) for i in range(20 * n, 20 * n + 20)])
    for token in [admin, keys[0]]:
        assert least_seconds(lambda: find_none(token, "&cell=0&cell=15999999")) < 1
        assert least_seconds(lambda: find_none(token, "")) < 15
