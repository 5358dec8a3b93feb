#!/usr/bin/env python3
# Rivals race for the same free spectrum on two copies of the built server.
from itertools import count

from harness import MHZ, add_operator, block, expect, file, filing, race, serving


def new_licence(key, cell):
    return filing(key, [block(803, [cell])])


def amendment(key, cell):
    number = file(key, [block(903, [cell])])["number"]
    return key, "PUT", f"/licences/{number}/blocks", {"revision": 1, "blocks": [block(803, [cell])]}


def restoring(key, cell):
    number = file(key, [block(803, [cell])])["number"]
    expect(200, key, "POST", f"/licences/{number}/surrender")
    return admin, "PATCH", f"/licences/{number}", {"status": "active"}


with serving(copies=2) as admin:
    acme, bolt = add_operator(admin, "acme"), add_operator(admin, "bolt")
    for cell, way in zip(count(100), [new_licence, amendment, restoring] * 50):
        won, lost = sorted(race(way(acme, cell), new_licence(bolt, cell)), key=lambda reply: reply[0])
        assert won[0] in (200, 201) and lost[0] == 409, (way.__name__, won, lost)
        assert lost[1]["code"] == "occupied" and lost[1]["taken"] == {"cell": cell, "hz": 803 * MHZ}
    assert expect(200, admin, "GET", f"/blocks?status=active&high_hz={808 * MHZ}")["total"] == 150
