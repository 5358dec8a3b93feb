#!/usr/bin/env python3
# A rival's requests take no longer once Acme has ended many licences for the same spectrum.
from functools import partial

from harness import MHZ, add_operator, band, block, expect, file, least_seconds, naming_cells, restart, serving, sql

FREE = f"/free?low_hz={703 * MHZ}&high_hz={1203 * MHZ}&{naming_cells(1000)}"
WHOLE_BAND = [{**block(703, [0]), "high_hz": 1203 * MHZ}]


def surrendered(key, licence):
    path = f"/licences/{licence['number']}"
    expect(200, key, "POST", f"{path}/surrender")
    return path


def copy_licence(path, count):
    number = path.split("/")[-1]
    sql(f"""
        insert into licence select id || '-' || n, holder, plan_id, status, expires_on, revision
        from licence, generate_series(1, {count}) n where id = '{number}';
        insert into block select id || '-' || n, holder, licence_id || '-' || n, link, low_hz, high_hz, cells
        from generate_series(1, {count}) n, block where licence_id = '{number}'
    """)


def find_free():
    assert expect(200, bolt, "GET", FREE)["items"] == [{"low_hz": 703 * MHZ, "high_hz": 1203 * MHZ}]


def file_and_surrender():
    surrendered(bolt, file(bolt, WHOLE_BAND))


def amend_and_restore():
    path = f"/licences/{file(bolt, [block(703, [0])])['number']}"
    expect(200, bolt, "PUT", f"{path}/blocks", {"revision": 1, "blocks": band([0, 500])})
    for ruling in [{"status": "revoked"}, {"status": "active"}, {"holder": "cora"}, {"status": "expired"}]:
        expect(200, admin, "PATCH", path, ruling)


def searches():
    for count in [0, 1, 32, 33, 1000]:
        for rest in ["limit=1", "sort=-expires_on", "status=active", "status=revoked", "clashing=true"]:
            yield f"{rest}, {count} cells", f"/blocks?{rest}&{naming_cells(count)}"
        if count > 0:
            yield f"paired, {count} cells", f"/free?low_hz=0&high_hz={2000 * MHZ}&paired=true&{naming_cells(count)}"


def ended_blocks_looked_up():
    """Postgres adds a connection's counts to this when it closes, if not before."""
    restart()
    return int(sql("select pg_stat_get_tuples_returned('ended_block_by_cell'::regclass)"))


with serving() as admin:
    acme, bolt, cora = [add_operator(admin, code) for code in ["acme", "bolt", "cora"]]
    file(bolt, [block(698, [0]), block(1203, [999])])

    # Above the band, spectrum is crowded.
    for first in range(30):
        file(cora, band([first, 1000], 1303))

    calls = {"free": find_free, "filing": file_and_surrender, "rulings": amend_and_restore}
    calls.update((name, partial(expect, 200, bolt, "GET", path)) for name, path in searches())
    before = {name: least_seconds(call) for name, call in calls.items()}

    ended = surrendered(acme, file(acme, band(range(0, 1000, 32))))
    copy_licence(ended, 999)

    # These are wide, and came to Acme as they were ended.
    wide = f"/licences/{file(cora, band(range(0, 1000, 8)))['number']}"
    expect(200, admin, "PATCH", wide, {"holder": "acme", "status": "revoked"})
    copy_licence(wide, 299)

    after = {name: least_seconds(call) for name, call in calls.items()}
    slowed = {name: round(seconds, 1) for name, seconds in after.items() if seconds > 5 * before[name] + 0.5}
    assert not slowed, slowed

    # Bolt has 303 ended blocks, and Acme 130,000. A fast machine could look up all of them in time.
    for count in [1, 32]:
        so_far = ended_blocks_looked_up()
        expect(200, bolt, "GET", f"/blocks?{naming_cells(count)}")
        looked_up = ended_blocks_looked_up() - so_far
        assert looked_up < 20_000, (count, looked_up)

    # These were active a moment ago, so Postgres hasn't yet cleared them from its indexes.
    copy_licence("/licences/" + file(acme, band(range(0, 1000, 32)))["number"], 999)
    sql("update licence set status = 'expired' where holder = 'tenant:acme' and status = 'active'")
    assert least_seconds(find_free) < 5 * before["free"] + 0.25

    held = file(bolt, WHOLE_BAND)
    assert expect(409, admin, "PATCH", ended, {"status": "active"})["code"] == "occupied"
    surrendered(bolt, held)
    expect(200, admin, "PATCH", ended, {"status": "active"})
    assert expect(200, bolt, "GET", FREE)["total"] == 0
