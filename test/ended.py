#!/usr/bin/env python3
# A rival's requests take no longer once Acme has ended many licences for the same spectrum.
from harness import MHZ, PORTS, add_operator, band, block, expect, file, least_seconds, set_plan, sql, start, stop_all

CELLS = "&".join(f"cell={cell}" for cell in range(1000))
FREE = f"/free?low_hz={703 * MHZ}&high_hz={1203 * MHZ}&{CELLS}"
WHOLE_BAND = [{**block(703, [0]), "high_hz": 1203 * MHZ}]


def surrendered(key, licence):
    path = f"/licences/{licence['number']}"
    expect(200, key, "POST", f"{path}/surrender")
    return path


def copy_ended(path, count):
    number = path.split("/")[-1]
    sql(f"""
        insert into licence select id || '-' || n, holder, plan_id, status, expires_on, revision
        from licence, generate_series(1, {count}) n where id = '{number}';
        insert into block select id || '-' || n, holder, licence_id || '-' || n, link, low_hz, high_hz, cells
        from generate_series(1, {count}) n, block where licence_id = '{number}'
    """)


def find_free():
    assert expect(200, bolt, "GET", FREE)["items"] == [{"low_hz": 703 * MHZ, "high_hz": 1203 * MHZ}]


def file_and_surrender():
    surrendered(bolt, file(bolt, WHOLE_BAND))


try:
    start(PORTS[0])
    admin = set_plan()
    acme, bolt = add_operator(admin, "acme"), add_operator(admin, "bolt")
    calls = {"free": find_free, "filing": file_and_surrender}
    before = {name: least_seconds(call) for name, call in calls.items()}

    ended = surrendered(acme, file(acme, band(range(0, 1000, 32))))
    copy_ended(ended, 999)
    after = {name: least_seconds(call) for name, call in calls.items()}
    slowed = {name: round(seconds, 1) for name, seconds in after.items() if seconds > 5 * before[name] + 0.5}
    assert not slowed, slowed

    held = file(bolt, WHOLE_BAND)
    assert expect(409, admin, "PATCH", ended, {"status": "active"})["code"] == "occupied"
    surrendered(bolt, held)
    expect(200, admin, "PATCH", ended, {"status": "active"})
    assert expect(200, bolt, "GET", FREE)["total"] == 0
finally:
    stop_all()
