#!/usr/bin/env python3
# Times the built server on a register of 300,000 blocks, which takes a few minutes to fill. Run it
# on an empty database, with PROGRAM, PORT and DATABASE_URL set.
import random
import sys
from pathlib import Path

sys.path.insert(0, str(Path(__file__).parent.parent / "test"))
from harness import MHZ, add_operator, block, filing, serving, sql, timed

CELLS = range(50_000)
CHANNELS = 600
rng = random.Random(1)


def fill():
    """Each channel is in use in every cell. Half have blocks of neighbors, and half scattered ones."""
    licences, blocks = [], []
    for channel in range(CHANNELS):
        cells = rng.sample(CELLS, len(CELLS)) if channel % 2 else CELLS
        low_hz = (703 + 5 * channel) * MHZ
        for at in range(0, len(CELLS), 100):
            if at % 200 == 0:
                licence = f"L-{rng.getrandbits(96):024x}", rng.choice(["tenant:acme", "tenant:bolt"])
                licences.append([*licence, 1, "active", "2040-01-01", 1])
            held = str(sorted(cells[at : at + 100])).replace(" ", "")
            blocks.append([f"{rng.getrandbits(96):024x}", *licence[::-1], "unpaired", low_hz, low_hz + 5 * MHZ, held])
    rng.shuffle(blocks)
    for table, rows in [("licence", licences), ("block (id, holder, licence_id, link, low_hz, high_hz, cells)", blocks)]:
        lines = "".join("\t".join(map(str, row)) + "\n" for row in rows)
        sql(f"copy {table} from stdin;\n{lines}\\.\n")


def blocks_on(channels, draw_cells):
    return [block(703 + 5 * channel, draw_cells()) for channel in channels]


def neighbors():
    first = rng.randrange(len(CELLS) - 100)
    return range(first, first + 100)


def scattered():
    return rng.sample(CELLS, 100)


with serving() as admin:
    acme, _, cora = [add_operator(admin, code) for code in ["acme", "bolt", "cora"]]
    fill()
    # Each filing has channels of its own, or neither could be sold without the other.
    for draw, first in [(neighbors, CHANNELS), (scattered, CHANNELS + 10)]:
        name = draw.__name__
        filed = timed(f"filing, {name}", 1, 201, *filing(acme, blocks_on(range(first, first + 10), draw)))
        for code in ["cora", "acme"]:
            timed(f"transfer, {name}", 1, 200, admin, "PATCH", f"/licences/{filed['number']}", {"holder": code})
        timed(f"refusal, {name}", 1, 409, *filing(cora, blocks_on(rng.sample(range(CHANNELS), 10), draw)))
        cells = "&".join(f"cell={cell}" for cell in draw())
        path = f"/free?low_hz={600 * MHZ}&high_hz={3703 * MHZ}&{cells}"
        assert timed(f"free, {name}", 1, 200, cora, "GET", path)["total"] == 1
    assert timed("clashing", 30, 200, admin, "GET", "/blocks?clashing=true")["total"] == 0
