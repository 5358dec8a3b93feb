#!/usr/bin/env python3
# Transfers race the seller's changes and other rulings, on two copies of the built server.
from harness import MHZ, add_operator, block, expect, file, filing, race, serving


def transfer(path, buyer):
    return admin, "PATCH", path, {"holder": buyer}


def filed_in(key, cell):
    return "/licences/" + file(key, [block(803, [cell])])["number"]


def against_amendment(cell):
    path = filed_in(acme, cell)
    wider = {"revision": 1, "blocks": [{**block(803, [cell]), "high_hz": 813 * MHZ}]}
    sold, amended = race(transfer(path, "bolt"), (acme, "PUT", f"{path}/blocks", wider))
    held = expect(200, bolt, "GET", path)
    assert sold == (200, held), sold
    outcome = amended[0], held["blocks"][0]["high_hz"] // MHZ, held["revision"]
    assert outcome in [(200, 813, 3), (404, 808, 2)], outcome


def against_narrowing(cell):
    offered = file(acme, [{**block(803, [cell]), "high_hz": 813 * MHZ}])
    path = f"/licences/{offered['number']}"
    sold, amended = race(
        (admin, "PATCH", path, {"holder": "bolt", "revision": 1}),
        (acme, "PUT", f"{path}/blocks", {"revision": 1, "blocks": [block(803, [cell])]}),
    )
    held = expect(200, admin, "GET", path)
    outcome = sold[0], sold[1].get("code"), amended[0], held["holder"], held["blocks"][0]["high_hz"] // MHZ
    assert outcome in [(200, None, 404, "bolt", 813), (409, "stale_revision", 200, "acme", 808)], outcome
    assert held["revision"] == 2


def against_filing(cell):
    path = filed_in(acme, cell)
    sold, filed = race(transfer(path, "bolt"), filing(acme, [block(803, [cell])]))
    assert (sold[0], filed[0]) in [(200, 409), (409, 201)], (sold, filed)


def against_transfer(cell):
    path = filed_in(acme, cell)
    replies = race(transfer(path, "bolt"), transfer(path, "cora"))
    assert [(status, reply.get("holder")) for status, reply in replies] == [(200, "bolt"), (200, "cora")]
    first, last = sorted((reply for _, reply in replies), key=lambda reply: reply["revision"])
    assert (first["revision"], last["revision"]) == (2, 3) and expect(200, admin, "GET", path) == last


def against_swap(cell):
    replies = race(transfer(filed_in(acme, cell), "bolt"), transfer(filed_in(bolt, cell + 1), "acme"))
    assert [status for status, _ in replies] == [200, 200], replies


with serving(copies=2) as admin:
    acme, bolt, _ = [add_operator(admin, code) for code in ["acme", "bolt", "cora"]]
    for i, play in enumerate([against_amendment, against_narrowing, against_filing, against_transfer, against_swap] * 50):
        play(2 * i)
    assert expect(200, admin, "GET", "/blocks?clashing=true")["total"] == 0
