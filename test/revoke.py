#!/usr/bin/env python3
# Revokes keys in each way that there is, while their scripts keep several large filings under way.
from concurrent.futures import ThreadPoolExecutor
from threading import Event

from harness import PASSWORD, add_operator, block, expect, file, filing, log_in, send, serving

THREADS = 8
people = {}


def by_a_person(code, key):
    expect(204, people[code], "DELETE", f"/keys/{key['id']}")


def by_staff(code, key):
    expect(204, admin, "DELETE", f"/operators/{code}/keys/{key['id']}")


def by_disabling(_, key):
    expect(204, admin, "POST", f"/accounts/{key['creator']}/disable")


def check(code, revoke, key_count=1):
    keys = [add_operator(admin, code)]
    person = people[code] = log_in(code)
    for _ in range(key_count - 1):
        keys.append(expect(201, person, "POST", "/keys", {"label": "tests", "password": PASSWORD})["key"])
    listed = expect(200, person, "GET", "/keys")["items"][0]
    is_under_way = Event()

    # Each operator has a channel of its own.
    blocks = [block(703 + 5 * len(people), range(10_000))] * 20

    # The keys take turns, so that there's always another that's busy.
    def try_filing(i):
        status, _ = send(*filing(keys[i % key_count], blocks), copy=i)
        is_under_way.set()
        return status

    with ThreadPoolExecutor(THREADS) as pool:
        statuses = pool.map(try_filing, range(max(3 * THREADS, key_count)))
        assert is_under_way.wait(60)
        revoke(code, listed)
        for key in keys:
            file(key, [block(703, [1])], wanted=401)
        statuses = list(statuses)

    # Filings that had begun may finish, and the rest are refused.
    assert set(statuses) == {201, 401} and statuses.count(201) <= 2 * THREADS, (code, statuses)
    assert expect(200, admin, "GET", f"/blocks?limit=1&holder={code}")["total"] == 20 * statuses.count(201)


with serving(copies=2) as admin:
    check("acme", by_a_person)
    check("bolt", by_disabling)
    check("cora", by_disabling, key_count=40)
    check("dart", by_staff)
