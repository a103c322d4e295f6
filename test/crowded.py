#!/usr/bin/env python3
"""Has a supervisor add rules while several crews have all the permits that they may."""
import os
import subprocess
import time

from service import ADMIN, at, running

PERMITS = 500


def fill(server, crews, periods, area, kind, start, stagger):
    """Gives each of some new crews its quota of permits, which begin `stagger` minutes apart.

    Asking for them would take minutes, and so would the database's checks of each period.
    """
    ids = [server.add(ADMIN, "/accounts", name="crew", role="crew") for _ in range(crews)]
    statements = f"""
        alter table period disable trigger user;
        insert into permit (crew_id, area_id, kind_id, description)
        select crew, {area}, {kind}, 'x' from unnest(array{ids}) crew, generate_series(1, {PERMITS});
        insert into period (permit_id, starts_at, ends_at, approved_at, requested_by)
        select id, starts_at, starts_at + '1 minute', '{at(0)}', crew_id
        from (select *, rank() over (order by id) - 1 as place from permit
              where crew_id = any(array{ids})) added,
          generate_series(0, {periods - 1}) n,
          lateral (select timestamptz '{at(start)}' + (place * {stagger} + n) * interval '1 minute')
            times (starts_at);
        alter table period enable trigger user"""
    subprocess.run(["psql", "-Xq", os.environ["DATABASE_URL"], "-c", statements], check=True)


def add_rule(server, rule):
    began = time.monotonic()
    status, reply = server.call(ADMIN, f"PUT /rules/{rule}")
    print(f"{time.monotonic() - began:6.2f} s  {status} {rule}", flush=True)
    assert status == 204, reply


with running() as server:
    here, there = (server.add(ADMIN, "/areas", name=name) for name in "ab")
    ours, theirs = (server.add(ADMIN, "/work-kinds", name=name, needs_air_test=False) for name in "ab")
    fill(server, 1, 101, here, ours, start=0, stagger=0)
    fill(server, 1, 101, there, theirs, start=101, stagger=0)
    add_rule(server, f"incompatible-kinds/{ours}/{theirs}")
    add_rule(server, f"adjacent-areas/{here}/{there}")
