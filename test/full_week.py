#!/usr/bin/env python3
"""Runs the built server: many operators at once, a week at its quota of lines, corrections and
adjustments, closings that race adjustments, many changes to one opening, and moves that cross or
meet a full week. It then restores a backup of all that."""
import contextlib
import csv
import io
import json
import os
import subprocess
import time
import urllib.error
import urllib.request
from concurrent.futures import ThreadPoolExecutor
from datetime import datetime

QUOTA = 20_000
WEEK = "/weeks/2024-01-01"
PASSWORD = "a password for this script"


def call(method, path, body=None, token=None):
    headers = {"content-type": "application/json"}
    if token:
        headers["authorization"] = f"Bearer {token}"
    data = None if body is None else json.dumps(body).encode()
    request = urllib.request.Request(os.environ["URL"] + path, data, headers, method=method)
    try:
        with urllib.request.urlopen(request, timeout=60) as reply:
            return reply.status, reply.read().decode("utf-8-sig")
    except urllib.error.HTTPError as refusal:
        return refusal.code, refusal.read().decode()


def expect(status, method, path, body=None, token=None):
    began = time.monotonic()
    got, text = call(method, path, body, token)
    assert got == status, (method, path, got, text)
    print(f"{method} {path}: {time.monotonic() - began:.3f} s")
    return text


def sign_in(name):
    return json.loads(expect(200, "POST", "/login", {"name": name, "password": PASSWORD}))["token"]


def hire(manager, role):
    expect(201, "POST", "/accounts", {"name": role, "password": PASSWORD, "role": role}, manager)
    return sign_in(role)


def wait_until_serving(server):
    for _ in range(600):
        assert server.poll() is None, "the server stopped"
        try:
            return call("GET", "/healthz")
        except OSError:
            time.sleep(0.1)
    raise TimeoutError("the server didn't start")


def run_sql(statement):
    subprocess.run(["psql", "-q", os.environ["DATABASE_URL"], "-c", statement], check=True)


def copy_first_ticket(count):
    """Fills the week by SQL, since that many requests would take too long."""
    columns = "material, week, kind, day, label, gross_kg, tare_kg, replaced_kg, recorded_by"
    statement = f"""
        insert into ticket ({columns}) select {columns}
        from (select * from ticket order by id limit 1) first, generate_series(1, {count});
        analyze ticket"""
    run_sql(statement)


def restate_tickets(count):
    """Corrects the earliest tickets to the weights that they have, with the longest texts."""
    columns = "material, week, kind, day, gross_kg, tare_kg, recorded_by"
    statement = f"""
        insert into ticket ({columns}, corrects, replaced_kg, label, reason)
        select {columns}, id, gross_kg - tare_kg, repeat('"', 100), repeat('"', 500)
        from ticket order by id limit {count};
        analyze ticket"""
    run_sql(statement)


def fill_with_adjustments(manager, grader):
    """Races for a week's last adjustments, and for their decisions. Returns the approved losses."""
    proposal = {"material": "pet", "week": "2024-01-01", "kind": "loss", "kg": 1_000_000,
                "reason": '"' * 500}
    first = json.loads(expect(201, "POST", "/adjustments", proposal, grader))["id"]
    columns = "material, week, kind, kg, reason, recorded_by, status"
    run_sql(f"""
        insert into adjustment ({columns}) select {columns} from adjustment, generate_series(1, 997)""")
    run_sql(f"""
        update adjustment set status = 'rejected', rejection_reason = reason, decided_at = now(),
          decided_by = (select id from st_member where name = 'meg')
        where id <> {first}""")
    with ThreadPoolExecutor(3) as pool:
        replies = sorted(pool.map(lambda _: call("POST", "/adjustments", proposal, grader), range(3)))
    assert [status for status, _ in replies] == [201, 201, 409] and "week_full" in replies[2][1]

    second, third = (json.loads(text)["id"] for _, text in replies[:2])
    expect(200, "POST", f"/adjustments/{first}/approve", token=manager)
    expect(200, "POST", f"/adjustments/{second}/reject", {"reason": '"' * 500}, manager)
    with ThreadPoolExecutor(2) as pool:
        replies = pool.map(lambda _: call("POST", f"/adjustments/{third}/approve", None, manager), range(2))
    assert sorted(status for status, _ in replies) == [200, 409]
    return 2_000_000


def run_week():
    manager = sign_in("meg")
    operator, grader, auditor = (hire(manager, role) for role in ["operator", "grader", "auditor"])
    material = {"name": "pet", "first_week": "2024-01-01", "opening_stock_kg": 0}
    expect(201, "POST", "/materials", material, manager)

    ticket = {"material": "pet", "kind": "inbound", "day": "2024-01-02", "label": "x" * 100,
              "gross_kg": 1_000_000, "tare_kg": 990_000}
    began = time.monotonic()
    with ThreadPoolExecutor(16) as pool:
        replies = list(pool.map(lambda _: call("POST", "/tickets", ticket, operator), range(200)))
    print(f"200 tickets from 16 scales: {time.monotonic() - began:.3f} s")
    assert [reply for reply in replies if reply[0] != 201] == []

    tickets = QUOTA - 3
    copy_first_ticket(tickets - 201)
    last = json.loads(expect(201, "POST", "/tickets", ticket, operator))["id"]
    correction = {"gross_kg": 9_000, "tare_kg": 0, "reason": "r" * 500}
    expect(201, "POST", f"/tickets/{last}/corrections", correction, operator)
    finding = {"kg": 700, "reason": "r" * 500}
    cut = json.loads(expect(201, "POST", f"/tickets/{last}/deductions", finding, grader))["id"]
    expect(201, "POST", f"/deductions/{cut}/corrections", {**finding, "kg": 500}, grader)
    assert "week_full" in expect(409, "POST", "/tickets", ticket, operator)

    # There's room for as many corrections again.
    restate_tickets(QUOTA - 4)
    expect(201, "POST", f"/tickets/{last}/corrections", {**correction, "gross_kg": 8_000}, operator)
    for kg in [600, 500]:
        expect(201, "POST", f"/deductions/{cut}/corrections", {**finding, "kg": kg}, grader)
    expect(201, "POST", f"/tickets/{last}/corrections", correction, operator)
    assert "week_full" in expect(409, "POST", f"/tickets/{last}/corrections", correction, operator)

    lost = fill_with_adjustments(manager, grader)
    inbound = tickets * 10_000 - 1_000
    [balance] = json.loads(expect(200, "GET", f"{WEEK}/balances", token=auditor))
    assert (balance["inbound_kg"], balance["deducted_kg"]) == (inbound, 500)
    tolerance = (inbound - 500) * 3 // 1000
    least = inbound - 500 - lost - tolerance
    expect(409, "POST", f"{WEEK}/balances/pet/close", {"closing_stock_kg": least - 1}, manager)
    expect(200, "POST", f"{WEEK}/balances/pet/close", {"closing_stock_kg": least}, manager)

    def download(name):
        return list(csv.DictReader(io.StringIO(expect(200, "GET", f"{WEEK}/{name}", token=auditor))))

    assert sum(int(row["counted_kg"]) for row in download("tickets.csv")) == inbound
    assert sum(int(row["counted_kg"]) for row in download("deductions.csv")) == 500
    adjustments = download("adjustments.csv")
    assert len(adjustments) == 1_000
    assert sum(int(row["kg"]) for row in adjustments if row["status"] == "approved") == lost
    assert len(json.loads(expect(200, "GET", f"{WEEK}/adjustments", token=auditor))["items"]) == 500
    assert download("balances.csv")[0]["imbalance_kg"] == str(tolerance)
    for name in ["tickets.csv", "deductions.csv", "adjustments.csv", "balances.csv"]:
        assert download(f"{name}?material=pet") == download(name)


def run_races():
    """Three gains are proposed and approved at once, as a manager keeps trying to close their week."""
    manager, grader = sign_in("meg"), sign_in("grader")
    for heat in range(20):
        name = f"heat-{heat}"
        material = {"name": name, "first_week": "2024-01-01", "opening_stock_kg": 0}
        assert call("POST", "/materials", material, manager)[0] == 201

        def adjust(kg):
            body = {"material": name, "week": "2024-01-01", "kind": "gain", "kg": kg, "reason": "r"}
            status, text = call("POST", "/adjustments", body, grader)
            if status != 201:
                assert "week_closed" in text, text
                return 0
            assert call("POST", f"/adjustments/{json.loads(text)['id']}/approve", None, manager)[0] == 200
            return kg

        def close():
            time.sleep(heat / 2000)
            for _ in range(1000):
                status, text = call("POST", f"{WEEK}/balances/{name}/close", {"closing_stock_kg": 0}, manager)
                if status == 200:
                    return json.loads(text)
                assert "adjustment_pending" in text, text

        with ThreadPoolExecutor(4) as pool:
            closing = pool.submit(close)
            gained = sum(pool.map(adjust, [1, 2, 4]))
        assert (closing.result()["gain_kg"], closing.result()["imbalance_kg"]) == (gained, gained)


def run_openings():
    manager = sign_in("meg")
    opening = {"first_week": "2024-01-01", "opening_stock_kg": 0}
    expect(201, "POST", "/materials", {**opening, "name": "alu"}, manager)

    def put(kg):
        body = {**opening, "opening_stock_kg": kg, "reason": '"' * 500}
        return call("PUT", "/materials/alu", body, manager)

    def listed():
        return json.loads(expect(200, "GET", "/materials/alu/openings", token=manager))

    with ThreadPoolExecutor(8) as pool:
        assert [reply for reply in pool.map(put, range(1, 100)) if reply[0] != 200] == []

    kept = listed()
    assert sorted(row["opening_stock_kg"] for row in kept) == list(range(100))
    times = [datetime.fromisoformat(row["recorded_at"]) for row in kept]
    assert times == sorted(times)
    [balance] = json.loads(expect(200, "GET", f"{WEEK}/balances?material=alu", token=manager))
    assert balance["opening_stock_kg"] == kept[-1]["opening_stock_kg"]

    columns = "material, first_week, opening_stock_kg, reason, recorded_by"
    run_sql(f"""
        insert into opening ({columns}) select {columns}
        from (select * from opening order by id desc limit 1) last, generate_series(1, 99899);
        analyze opening""")
    assert put(7)[0] == 200
    kept = listed()
    assert (len(kept), kept[-1]["opening_stock_kg"]) == (100_000, 7)


def move_ticket(operator, ticket_id, material, status=201):
    body = {"material": material, "reason": '"' * 500}
    return json.loads(expect(status, "POST", f"/tickets/{ticket_id}/move", body, operator))


def add_loads(manager, operator, name, weights):
    """Adds a material with a load of each weight, and returns their ids."""
    material = {"name": name, "first_week": "2024-01-01", "opening_stock_kg": 0}
    expect(201, "POST", "/materials", material, manager)
    load = {"material": name, "kind": "inbound", "day": "2024-01-02", "label": "x" * 100, "tare_kg": 0}
    return [json.loads(expect(201, "POST", "/tickets", {**load, "gross_kg": kg}, operator))["id"]
            for kg in weights]


def counted(token, name):
    """Returns a material's number of lines, and the inbound weight that they and its balance show."""
    sheet = expect(200, "GET", f"{WEEK}/tickets.csv?material={name}", token=token)
    weights = [int(row["counted_kg"]) for row in csv.DictReader(io.StringIO(sheet))]
    [balance] = json.loads(expect(200, "GET", f"{WEEK}/balances?material={name}", token=token))
    assert balance["inbound_kg"] == sum(weights)
    return len(weights), sum(weights)


def run_crossing_moves():
    """Eight operators each move a load 15 times, half of them starting in each direction."""
    manager, operator = sign_in("meg"), sign_in("operator")
    loads = [(load, ["west", "east"]) for load in add_loads(manager, operator, "east", [1, 2, 4, 8])]
    loads += [(load, ["east", "west"]) for load in add_loads(manager, operator, "west", [16, 32, 64, 128])]

    def shuttle(load, stops):
        for turn in range(15):
            body = {"material": stops[turn % 2], "reason": "r"}
            status, text = call("POST", f"/tickets/{load}/move", body, operator)
            assert status == 201, text
            load = json.loads(text)["id"]

    began = time.monotonic()
    with ThreadPoolExecutor(8) as pool:
        list(pool.map(lambda pair: shuttle(*pair), loads))
    print(f"120 crossing moves: {time.monotonic() - began:.3f} s")
    assert (counted(manager, "east"), counted(manager, "west")) == ((124, 240), (124, 15))


def run_full_moves():
    """Moves from a week with room for one correction, to one with room for one ticket. Each week
    then refuses a move, as its first half and as its second."""
    manager, operator = sign_in("meg"), sign_in("operator")
    smalls = {name: add_loads(manager, operator, name, [7])[0] for name in ["alloy", "zinc"]}
    first, second = add_loads(manager, operator, "glass", [900, 900])
    [other] = add_loads(manager, operator, "paper", [0])
    columns = "material, week, kind, day, gross_kg, tare_kg, recorded_by"
    for load, count in [(second, 2 * QUOTA - 3), (other, QUOTA - 2)]:
        run_sql(f"""
            insert into ticket ({columns}, replaced_kg, label, reason)
            select material, week, kind, day, 0, 0, recorded_by, 0, repeat('"', 100), repeat('"', 500)
            from ticket, generate_series(1, {count}) where id = {load};
            analyze ticket""")

    move_ticket(operator, first, "paper")
    for name, small in smalls.items():
        for load, to, side in [(second, name, "old"), (small, "paper", "new")]:
            assert move_ticket(operator, load, to, 409) == {
                "code": "week_full",
                "error": f"the {side} material's week has all the lines that it can hold, "
                         "so move the ticket once that week has closed"}
        assert counted(manager, name) == (1, 7)
    assert (counted(manager, "glass"), counted(manager, "paper")) == ((2 * QUOTA, 900), (QUOTA, 900))

    for name in ["glass", "paper"]:
        expect(200, "POST", f"{WEEK}/balances/{name}/close", {"closing_stock_kg": 900}, manager)
    assert move_ticket(operator, second, "paper")["week"] == "2024-01-08"


@contextlib.contextmanager
def serving():
    settings = {"MANAGER_NAME": "meg", "MANAGER_PASSWORD": PASSWORD, "TOLERANCE_KG": "50",
                "TOLERANCE_PER_MILLE": "3"}
    with subprocess.Popen([os.environ["PROGRAM"]], env={**os.environ, **settings}) as server:
        try:
            wait_until_serving(server)
            yield
        finally:
            server.terminate()


def downloads():
    manager = sign_in("meg")
    return [expect(200, "GET", f"{WEEK}/{name}.csv?material=pet", token=manager)
            for name in ["tickets", "deductions", "adjustments", "balances"]]


def replace_with_backup():
    """A restore gives each row its own id, which the database refuses from any other program."""
    url = os.environ["DATABASE_URL"]
    subprocess.run(["pg_dump", "-Fc", "-f", "app.dump", url], check=True)
    subprocess.run(["pg_restore", "--clean", "--exit-on-error", "-d", url, "app.dump"], check=True)


with serving():
    run_week()
    run_races()
    run_openings()
    run_crossing_moves()
    run_full_moves()
    backed_up = downloads()

replace_with_backup()
with serving():
    assert downloads() == backed_up
    add_loads(sign_in("meg"), sign_in("operator"), "tin", [5])
