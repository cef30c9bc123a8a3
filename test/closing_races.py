#!/usr/bin/env python3
"""Races closings against adjustments, through the built server."""
import json
import time
from concurrent.futures import ThreadPoolExecutor

from harness import (
    MONDAY, WEEK, add_material, call, check_backup_restores, hire_staff, serving,
)


def run_races(manager, grader):
    """Three gains are proposed and approved at once, as a manager keeps trying to close their week."""
    for heat in range(20):
        name = f"heat-{heat}"
        add_material(manager, name)

        def adjust(kg):
            body = {"material": name, "week": MONDAY, "kind": "gain", "kg": kg, "reason": "r"}
            status, text = call("POST", "/adjustments", body, grader)
            if status != 201:
                assert "week_closed" in text, text
                return 0
            assert call("POST", f"/adjustments/{json.loads(text)['id']}/approve", None, manager)[0] == 200
            return kg

        def close():
            time.sleep(heat / 2000)
            for _ in range(1000):
                status, text = call("POST", f"{WEEK}/balances/{name}/close", {"closing_stock_kg": 0}, manager)
                if status == 200:
                    return json.loads(text)
                assert "adjustment_pending" in text, text

        with ThreadPoolExecutor(4) as pool:
            closing = pool.submit(close)
            gained = sum(pool.map(adjust, [1, 2, 4]))
        assert (closing.result()["gain_kg"], closing.result()["imbalance_kg"]) == (gained, gained)


with serving():
    staff = hire_staff()
    run_races(staff.manager, staff.grader)

check_backup_restores("heat-19")
