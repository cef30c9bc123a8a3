#!/usr/bin/env python3
"""Fills a week to its quota of lines, corrections and adjustments, and then closes and downloads it."""
import json
import time
from concurrent.futures import ThreadPoolExecutor

from harness import (
    DOWNLOADS, LONGEST_LABEL, LONGEST_REASON, MONDAY, QUOTA, WEEK, add_material, call,
    check_backup_restores, copy_rows, download, expect, hire_staff, run_sql, serving,
)


READINGS = "material, week, kind, day, gross_kg, tare_kg, recorded_by"


def fill_with_lines(operator, grader):
    """Fills the week with tickets and then with corrections, leaving 500 kg deducted. Returns its
    inbound weight."""
    ticket = {"material": "pet", "kind": "inbound", "day": "2024-01-02", "label": "x" * 100,
              "gross_kg": 1_000_000, "tare_kg": 990_000}
    began = time.monotonic()
    with ThreadPoolExecutor(16) as pool:
        replies = list(pool.map(lambda _: call("POST", "/tickets", ticket, operator), range(200)))
    print(f"200 tickets from 16 scales: {time.monotonic() - began:.3f} s")
    assert [reply for reply in replies if reply[0] != 201] == []

    tickets = QUOTA - 3
    copy_rows("ticket", "order by id limit 1", f"{READINGS}, label, replaced_kg", times=tickets - 201)
    last = json.loads(expect(201, "POST", "/tickets", ticket, operator))["id"]
    correction = {"gross_kg": 9_000, "tare_kg": 0, "reason": "r" * 500}
    expect(201, "POST", f"/tickets/{last}/corrections", correction, operator)
    finding = {"kg": 700, "reason": "r" * 500}
    cut = json.loads(expect(201, "POST", f"/tickets/{last}/deductions", finding, grader))["id"]
    expect(201, "POST", f"/deductions/{cut}/corrections", {**finding, "kg": 500}, grader)
    assert "week_full" in expect(409, "POST", "/tickets", ticket, operator)

    # There's room for as many corrections again. These restate the weights that their tickets have.
    copy_rows("ticket", f"order by id limit {QUOTA - 4}", READINGS, corrects="id",
              replaced_kg="gross_kg - tare_kg", label=LONGEST_LABEL, reason=LONGEST_REASON)
    expect(201, "POST", f"/tickets/{last}/corrections", {**correction, "gross_kg": 8_000}, operator)
    for kg in [600, 500]:
        expect(201, "POST", f"/deductions/{cut}/corrections", {**finding, "kg": kg}, grader)
    expect(201, "POST", f"/tickets/{last}/corrections", correction, operator)
    assert "week_full" in expect(409, "POST", f"/tickets/{last}/corrections", correction, operator)
    return tickets * 10_000 - 1_000


def fill_with_adjustments(manager, grader):
    """Races for a week's last adjustments, and for their decisions. Returns the approved losses."""
    proposal = {"material": "pet", "week": MONDAY, "kind": "loss", "kg": 1_000_000,
                "reason": '"' * 500}
    first = json.loads(expect(201, "POST", "/adjustments", proposal, grader))["id"]
    copy_rows("adjustment", f"where id = {first}", "material, week, kind, kg, reason, recorded_by, status",
              times=997)
    run_sql(f"""
        update adjustment set status = 'rejected', rejection_reason = reason, decided_at = now(),
          decided_by = (select id from st_member where name = 'meg')
        where id <> {first}""")
    with ThreadPoolExecutor(3) as pool:
        replies = sorted(pool.map(lambda _: call("POST", "/adjustments", proposal, grader), range(3)))
    assert [status for status, _ in replies] == [201, 201, 409] and "week_full" in replies[2][1]

    second, third = (json.loads(text)["id"] for _, text in replies[:2])
    expect(200, "POST", f"/adjustments/{first}/approve", token=manager)
    expect(200, "POST", f"/adjustments/{second}/reject", {"reason": '"' * 500}, manager)
    with ThreadPoolExecutor(2) as pool:
        replies = pool.map(lambda _: call("POST", f"/adjustments/{third}/approve", None, manager), range(2))
    assert sorted(status for status, _ in replies) == [200, 409]
    return 2_000_000


def close_at_the_tolerance(manager, auditor, inbound, lost):
    """Returns the imbalance that the week closed with."""
    [balance] = json.loads(expect(200, "GET", f"{WEEK}/balances", token=auditor))
    assert (balance["inbound_kg"], balance["deducted_kg"]) == (inbound, 500)
    tolerance = (inbound - 500) * 3 // 1000
    least = inbound - 500 - lost - tolerance
    expect(409, "POST", f"{WEEK}/balances/pet/close", {"closing_stock_kg": least - 1}, manager)
    expect(200, "POST", f"{WEEK}/balances/pet/close", {"closing_stock_kg": least}, manager)
    return tolerance


def check_downloads(auditor, inbound, lost, imbalance):
    assert sum(int(row["counted_kg"]) for row in download(auditor, "tickets.csv")) == inbound
    assert sum(int(row["counted_kg"]) for row in download(auditor, "deductions.csv")) == 500
    adjustments = download(auditor, "adjustments.csv")
    assert len(adjustments) == 1_000
    assert sum(int(row["kg"]) for row in adjustments if row["status"] == "approved") == lost
    assert len(json.loads(expect(200, "GET", f"{WEEK}/adjustments", token=auditor))["items"]) == 500
    assert download(auditor, "balances.csv")[0]["imbalance_kg"] == str(imbalance)
    for name in DOWNLOADS:
        assert download(auditor, f"{name}?material=pet") == download(auditor, name)


def run_full_week(staff):
    add_material(staff.manager, "pet")
    inbound = fill_with_lines(staff.operator, staff.grader)
    lost = fill_with_adjustments(staff.manager, staff.grader)
    imbalance = close_at_the_tolerance(staff.manager, staff.auditor, inbound, lost)
    check_downloads(staff.auditor, inbound, lost, imbalance)


with serving():
    run_full_week(hire_staff())

check_backup_restores("pet")
