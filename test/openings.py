#!/usr/bin/env python3
"""Changes one material's opening from eight callers at once, and then lists 100,000 openings."""
import json
from concurrent.futures import ThreadPoolExecutor
from datetime import datetime

from harness import (
    MONDAY, WEEK, add_material, call, check_backup_restores, copy_rows, expect, hire_staff, serving,
)


def put(manager, kg):
    body = {"first_week": MONDAY, "opening_stock_kg": kg, "reason": '"' * 500}
    return call("PUT", "/materials/alu", body, manager)


def listed(manager):
    return json.loads(expect(200, "GET", "/materials/alu/openings", token=manager))


def change_at_once(manager):
    """Leaves the material with 100 openings."""
    with ThreadPoolExecutor(8) as pool:
        replies = list(pool.map(lambda kg: put(manager, kg), range(1, 100)))
    assert [reply for reply in replies if reply[0] != 200] == []

    kept = listed(manager)
    assert sorted(row["opening_stock_kg"] for row in kept) == list(range(100))
    times = [datetime.fromisoformat(row["recorded_at"]) for row in kept]
    assert times == sorted(times)
    [balance] = json.loads(expect(200, "GET", f"{WEEK}/balances?material=alu", token=manager))
    assert balance["opening_stock_kg"] == kept[-1]["opening_stock_kg"]


def grow_the_list(manager):
    copy_rows("opening", "order by id desc limit 1",
              "material, first_week, opening_stock_kg, reason, recorded_by", times=99_899)
    assert put(manager, 7)[0] == 200
    kept = listed(manager)
    assert (len(kept), kept[-1]["opening_stock_kg"]) == (100_000, 7)


with serving():
    staff = hire_staff()
    add_material(staff.manager, "alu")
    change_at_once(staff.manager)
    grow_the_list(staff.manager)

check_backup_restores("alu")
