#!/usr/bin/env python3
"""Moves tickets in opposite directions at once, and between weeks that are at their quotas."""
import json
import time
from concurrent.futures import ThreadPoolExecutor

from harness import (
    LONGEST_LABEL, LONGEST_REASON, QUOTA, WEEK, add_loads, call, check_backup_restores, copy_rows,
    download, expect, hire_staff, serving,
)


def move_ticket(operator, ticket_id, material, status=201):
    body = {"material": material, "reason": '"' * 500}
    return json.loads(expect(status, "POST", f"/tickets/{ticket_id}/move", body, operator))


def counted(token, name):
    """Returns a material's number of lines, and the inbound weight that they and its balance show."""
    weights = [int(row["counted_kg"]) for row in download(token, f"tickets.csv?material={name}")]
    [balance] = json.loads(expect(200, "GET", f"{WEEK}/balances?material={name}", token=token))
    assert balance["inbound_kg"] == sum(weights)
    return len(weights), sum(weights)


def run_crossing_moves(manager, operator):
    """Eight operators each move a load 15 times, half of them starting in each direction."""
    loads = [(load, ["west", "east"]) for load in add_loads(manager, operator, "east", [1, 2, 4, 8])]
    loads += [(load, ["east", "west"]) for load in add_loads(manager, operator, "west", [16, 32, 64, 128])]

    def shuttle(load, stops):
        for turn in range(15):
            body = {"material": stops[turn % 2], "reason": "r"}
            status, text = call("POST", f"/tickets/{load}/move", body, operator)
            assert status == 201, text
            load = json.loads(text)["id"]

    began = time.monotonic()
    with ThreadPoolExecutor(8) as pool:
        list(pool.map(lambda pair: shuttle(*pair), loads))
    print(f"120 crossing moves: {time.monotonic() - began:.3f} s")
    assert (counted(manager, "east"), counted(manager, "west")) == ((124, 240), (124, 15))


def run_full_moves(manager, operator):
    """Moves from a week with room for one correction, to one with room for one ticket. Each week
    then refuses a move, as its first half and as its second."""
    smalls = {name: add_loads(manager, operator, name, [7])[0] for name in ["alloy", "zinc"]}
    first, second = add_loads(manager, operator, "glass", [900, 900])
    [other] = add_loads(manager, operator, "paper", [0])
    for load, count in [(second, 2 * QUOTA - 3), (other, QUOTA - 2)]:
        copy_rows("ticket", f"where id = {load}", "material, week, kind, day, recorded_by", times=count,
                  gross_kg="0", tare_kg="0", replaced_kg="0", label=LONGEST_LABEL, reason=LONGEST_REASON)

    move_ticket(operator, first, "paper")
    for name, small in smalls.items():
        for load, to, side in [(second, name, "old"), (small, "paper", "new")]:
            assert move_ticket(operator, load, to, 409) == {
                "code": "week_full",
                "error": f"the {side} material's week has all the lines that it can hold, "
                         "so move the ticket once that week has closed"}
        assert counted(manager, name) == (1, 7)
    assert (counted(manager, "glass"), counted(manager, "paper")) == ((2 * QUOTA, 900), (QUOTA, 900))

    for name in ["glass", "paper"]:
        expect(200, "POST", f"{WEEK}/balances/{name}/close", {"closing_stock_kg": 900}, manager)
    assert move_ticket(operator, second, "paper")["week"] == "2024-01-08"


with serving():
    staff = hire_staff()
    run_crossing_moves(staff.manager, staff.operator)
    run_full_moves(staff.manager, staff.operator)

check_backup_restores("paper")
