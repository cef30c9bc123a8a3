"""Helpers for the scripts beside this file. Each script has the built server and an empty database
to itself, and keeps its books in the week that begins on MONDAY."""
import collections
import contextlib
import csv
import io
import json
import os
import subprocess
import time
import urllib.error
import urllib.request

MONDAY = "2024-01-01"
WEEK = f"/weeks/{MONDAY}"
QUOTA = 20_000
PASSWORD = "a password for this script"
DOWNLOADS = ["tickets.csv", "deductions.csv", "adjustments.csv", "balances.csv"]

# SQL for the texts that take the most room in a download.
LONGEST_LABEL = """repeat('"', 100)"""
LONGEST_REASON = """repeat('"', 500)"""

# Each role's token.
Staff = collections.namedtuple("Staff", "manager operator grader auditor")


# Requests

def call(method, path, body=None, token=None):
    headers = {"content-type": "application/json"}
    if token:
        headers["authorization"] = f"Bearer {token}"
    data = None if body is None else json.dumps(body).encode()
    request = urllib.request.Request(os.environ["URL"] + path, data, headers, method=method)
    try:
        with urllib.request.urlopen(request, timeout=60) as reply:
            return reply.status, reply.read().decode("utf-8-sig")
    except urllib.error.HTTPError as refusal:
        return refusal.code, refusal.read().decode()


def expect(status, method, path, body=None, token=None):
    began = time.monotonic()
    got, text = call(method, path, body, token)
    assert got == status, (method, path, got, text)
    print(f"{method} {path}: {time.monotonic() - began:.3f} s")
    return text


def sign_in(name):
    return json.loads(expect(200, "POST", "/login", {"name": name, "password": PASSWORD}))["token"]


def hire_staff():
    """Signs in the manager, who adds an account for each other role, named after it."""
    manager, roles = sign_in("meg"), Staff._fields[1:]
    for role in roles:
        expect(201, "POST", "/accounts", {"name": role, "password": PASSWORD, "role": role}, manager)
    return Staff(manager, *map(sign_in, roles))


def add_material(manager, name):
    expect(201, "POST", "/materials", {"name": name, "first_week": MONDAY, "opening_stock_kg": 0}, manager)


def add_loads(manager, operator, name, weights):
    """Adds a material with a load of each weight, and returns their ids."""
    add_material(manager, name)
    load = {"material": name, "kind": "inbound", "day": "2024-01-02", "label": "x" * 100, "tare_kg": 0}
    return [json.loads(expect(201, "POST", "/tickets", {**load, "gross_kg": kg}, operator))["id"]
            for kg in weights]


def download(token, name):
    return list(csv.DictReader(io.StringIO(expect(200, "GET", f"{WEEK}/{name}", token=token))))


# The database

def run_sql(statement):
    subprocess.run(["psql", "-q", os.environ["DATABASE_URL"], "-c", statement], check=True)


def copy_rows(table, which, kept, times=1, **changed):
    """Fills a table by SQL, where requests would take too long. `which` is the clause that picks the
    rows to copy, `kept` lists the columns to take from them, and `changed` has SQL for any others."""
    run_sql(f"""
        insert into {table} ({", ".join([kept, *changed])})
        select {", ".join([kept, *changed.values()])}
        from (select * from {table} {which}) original, generate_series(1, {times});
        analyze {table}""")


# The server

def wait_until_serving(server):
    for _ in range(600):
        assert server.poll() is None, "the server stopped"
        try:
            return call("GET", "/healthz")
        except OSError:
            time.sleep(0.1)
    raise TimeoutError("the server didn't start")


@contextlib.contextmanager
def serving():
    settings = {"MANAGER_NAME": "meg", "MANAGER_PASSWORD": PASSWORD, "TOLERANCE_KG": "50",
                "TOLERANCE_PER_MILLE": "3"}
    with subprocess.Popen([os.environ["PROGRAM"]], env={**os.environ, **settings}) as server:
        try:
            wait_until_serving(server)
            yield
        finally:
            server.terminate()


def check_backup_restores(material):
    """Replaces a stopped server's database with its backup, which has to give the same downloads of
    `material` and take a new ticket. A restore gives each row its own id, which the database refuses
    from any other program."""
    def downloads():
        manager = sign_in("meg")
        return [expect(200, "GET", f"{WEEK}/{name}?material={material}", token=manager)
                for name in DOWNLOADS]

    with serving():
        backed_up = downloads()

    url = os.environ["DATABASE_URL"]
    subprocess.run(["pg_dump", "-Fc", "-f", "app.dump", url], check=True)
    subprocess.run(["pg_restore", "--clean", "--exit-on-error", "-d", url, "app.dump"], check=True)
    with serving():
        assert downloads() == backed_up
        add_loads(sign_in("meg"), sign_in("operator"), "tin", [5])
