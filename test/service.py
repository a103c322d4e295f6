"""Starts the built server for a script, and calls it and its database."""
import contextlib
import json
import os
import secrets
import subprocess
import time
import urllib.error
import urllib.request
from datetime import datetime, timedelta, timezone

ADMIN = secrets.token_hex(16)
NOW = datetime.now(timezone.utc)
NEXT_SHIFT = NOW + timedelta(hours=12)  # An air test that's taken now can last into this one.


def at(minutes):
    """A time that's counted from the start of the next shift."""
    return (NEXT_SHIFT + timedelta(minutes=minutes)).strftime("%Y-%m-%dT%H:%M:00Z")


def psql(statements):
    """Sends SQL straight to the database, as one transaction, and returns the rows as text."""
    command = ["psql", "-XqAt1", "-v", "ON_ERROR_STOP=1", "-f", "-", os.environ["DATABASE_URL"]]
    return subprocess.check_output(command, input=statements, encoding="utf-8")


def count_tables():
    return int(psql("select count(*) from pg_stat_user_tables"))


assert count_tables() == 0, "the scripts erase their database, so they only start on an empty one"


def dump_database():
    command = ["pg_dump", "--no-owner", "--no-privileges", os.environ["DATABASE_URL"]]
    return subprocess.check_output(command, encoding="utf-8")


def reset_database(dump=""):
    """Leaves the database with nothing but what's in the dump. No server may be running."""
    psql(f"set client_min_messages = warning; drop owned by current_user;\n{dump}")


@contextlib.contextmanager
def timing(what):
    began = time.monotonic()
    yield
    print(f"{time.monotonic() - began:6.2f} s  {what}", flush=True)


class Server:
    def __init__(self, port):
        self.url = f"http://127.0.0.1:{port}"

    def call(self, token, route, body=None):
        method, path = route.split()
        request = urllib.request.Request(
            self.url + path,
            method=method,
            data=None if body is None else json.dumps(body).encode(),
            headers={"Authorization": f"Bearer {token}", "Content-Type": "application/json"},
        )
        try:
            reply = urllib.request.urlopen(request, timeout=60)
        except urllib.error.HTTPError as refusal:
            reply = refusal
        with reply:
            return reply.status, json.loads(reply.read() or "null")

    def ok(self, token, route, body=None):
        status, reply = self.call(token, route, body)
        assert status < 300, (route, status, reply)
        return reply

    def timed(self, expected, token, route, body=None):
        with timing(f"{expected} {route}"):
            status, reply = self.call(token, route, body)
        assert status == expected, (route, status, reply)
        return reply

    def add(self, token, path, **fields):
        return self.ok(token, f"POST {path}", fields)["id"]

    def account_and_token(self, name, role):
        account = self.add(ADMIN, "/accounts", name=name, role=role)
        return account, self.ok(ADMIN, f"POST /accounts/{account}/token")["token"]

    def account(self, name, role):
        return self.account_and_token(name, role)[1]

    def is_ready(self):
        try:
            urllib.request.urlopen(f"{self.url}/healthz", timeout=5).close()
        except OSError:
            return False
        return True


@contextlib.contextmanager
def running(copy=0):
    """Runs a copy of the server, and kills it without warning at the end."""
    port = int(os.environ["PORT"]) + copy
    changes = f"{NOW:%H:%M},{NEXT_SHIFT:%H:%M}"
    settings = {**os.environ, "PORT": str(port), "ADMIN_TOKEN": ADMIN, "SHIFT_CHANGES": changes}
    process = subprocess.Popen([os.environ["PROGRAM"]], env=settings)
    try:
        server, deadline = Server(port), time.monotonic() + 60
        while not server.is_ready():
            assert process.poll() is None and time.monotonic() < deadline, "it didn't start"
            time.sleep(0.05)
        yield server
    finally:
        process.kill()
        process.wait()
