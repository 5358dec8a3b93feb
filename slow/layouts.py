#!/usr/bin/env python3
# Times `clashing=true` on 16 million cells, however they're numbered and shared out among blocks.
# Each layout has a channel of its own. Run it as you would register.py, on a Postgres whose autovacuum
# is on. In the one that `stet test` starts it's off, so there are no statistics and Acme gets 504.
import random
import sys
from pathlib import Path

sys.path.insert(0, str(Path(__file__).parent.parent / "test"))
from harness import MHZ, add_operator, serving, sql, timed

COUNT = 16_000_000
rng = random.Random(1)


def shared_out(cells, size):
    return (sorted(cells[at : at + size]) for at in range(0, COUNT, size))


LAYOUTS = {
    "interleaved": lambda: (range(i, COUNT, 1600) for i in range(1600)),
    "small blocks": lambda: shared_out(range(COUNT), 100),
    "far apart": lambda: shared_out(rng.sample(range(2**62), COUNT), 5000),
}


def fill(low_hz, layout):
    """Acme and Bolt take turns. Cora has an old clash with the last block."""
    held = [(["acme", "bolt"][i % 2], str(list(cells)).replace(" ", "")) for i, cells in enumerate(layout)]
    held.append(("cora", "[" + held[-1][1].split(",")[-1]))
    rng.shuffle(held)
    licences = blocks = ""
    for i, (code, cells) in enumerate(held):
        licences += f"{low_hz}-{i}\ttenant:{code}\t1\tactive\t2040-01-01\t1\n"
        blocks += f"{low_hz}-{i}\ttenant:{code}\t{low_hz}-{i}\tunpaired\t{low_hz}\t{low_hz + 5 * MHZ}\t{cells}\n"
    sql(f"copy licence from stdin;\n{licences}\\.\n")
    sql(f"copy block (id, holder, licence_id, link, low_hz, high_hz, cells) from stdin;\n{blocks}\\.\n")


with serving() as admin:
    acme, _, _ = [add_operator(admin, code) for code in ["acme", "bolt", "cora"]]
    for channel, (name, layout) in enumerate(LAYOUTS.items()):
        low_hz = (703 + 5 * channel) * MHZ
        fill(low_hz, layout())
        for token, total in [(admin, 2), (acme, 0)]:
            assert timed(name, 15, 200, token, "GET", f"/blocks?clashing=true&low_hz={low_hz}")["total"] == total
