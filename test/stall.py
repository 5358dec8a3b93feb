#!/usr/bin/env python3
# An operator's access is ended 20 times at once during its large filings. Others don't wait for those.
import time
from concurrent.futures import ThreadPoolExecutor

from harness import PASSWORD, add_operator, band, block, expect, file, filing, log_in, send, serving


def check(n, way):
    code = f"acme-{n}"
    key, person = add_operator(admin, code), log_in(code)
    path = "/keys/" + expect(200, person, "GET", "/keys")["items"][0]["id"]
    busy, ending, succeeded = {
        "logout": (person, (person, "POST", "/logout"), 204),
        "password": (person, (person, "PUT", "/password", {"password": PASSWORD, "new_password": PASSWORD * 2}), 200),
        "revocation": (key, (person, "DELETE", path), 204),
        "staff": (key, (admin, "DELETE", f"/operators/{code}{path}"), 204),
    }[way]

    large = filing(busy, band(range(4000), 703 + 500 * n))
    with ThreadPoolExecutor(23) as pool:
        filings = [pool.submit(send, *large) for _ in range(3)]
        time.sleep(0.3)
        endings = [pool.submit(send, *ending) for _ in range(20)]
        time.sleep(0.2)
        began = time.monotonic()
        expect(200, cora, "GET", "/blocks?cell=99999")
        file(cora, [block(703, [99_000])])
        log_in("admin")
        have_waited = time.monotonic() - began > 0.5 and all(each.done() for each in filings)

    # On a busy machine the access may end before the filings have begun.
    assert not have_waited or 401 in [each.result()[0] for each in filings], way
    assert succeeded in [each.result()[0] for each in endings], way
    expect(401, busy, "GET", "/blocks")


with serving() as admin:
    cora = add_operator(admin, "cora")
    for n, way in enumerate(["logout", "password", "revocation", "staff"]):
        check(n, way)
