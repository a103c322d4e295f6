#!/usr/bin/env python3
"""Has a supervisor add rules while several crews have all the permits that they may."""
import os
import subprocess
import time

from service import ADMIN, at, running

PERMITS = 500


def fill(server, crews, periods, area, kind, start, stagger):
    """Gives each of some new crews its quota of permits, which begin `stagger` minutes apart.

    Asking for them would take minutes, and so would the database's checks of each period.
    """
    ids = [server.add(ADMIN, "/accounts", name="crew", role="crew") for _ in range(crews)]
    statements = f"""
        alter table period disable trigger user;
        insert into permit (crew_id, area_id, kind_id, description)
        select crew, {area}, {kind}, 'x' from unnest(array{ids}) crew, generate_series(1, {PERMITS});
        insert into period (permit_id, starts_at, ends_at, approved_at, requested_by)
        select id, starts_at, starts_at + '1 minute', '{at(0)}', crew_id
        from (select *, rank() over (order by id) - 1 as place from permit
              where crew_id = any(array{ids})) added,
          generate_series(0, {periods - 1}) n,
          lateral (select timestamptz '{at(start)}' + (place * {stagger} + n) * interval '1 minute')
            times (starts_at);
        alter table period enable trigger user"""
    subprocess.run(["psql", "-Xq", os.environ["DATABASE_URL"], "-c", statements], check=True)


def add_rule(server, rule, expected=204):
    began = time.monotonic()
    status, reply = server.call(ADMIN, f"PUT /rules/{rule}")
    print(f"{time.monotonic() - began:6.2f} s  {status} {rule}", flush=True)
    assert status == expected, reply


def try_each_rule(server, crews, periods, stagger):
    """Fills two areas with two kinds of work, of which the second begins as the first ends."""
    names = [f"{side} {crews} {periods} {stagger}" for side in "ab"]
    here, there = (server.add(ADMIN, "/areas", name=name) for name in names)
    ours, theirs = (
        server.add(ADMIN, "/work-kinds", name=name, needs_air_test=False) for name in names
    )
    fill(server, crews, periods, here, ours, 0, stagger)
    fill(server, crews, periods, there, theirs, (crews * PERMITS - 1) * stagger + periods, stagger)

    # Whichever of these two comes last has all of the permits to compare.
    incompatible = f"incompatible-kinds/{ours}/{theirs}"
    add_rule(server, incompatible)
    add_rule(server, f"adjacent-areas/{here}/{there}")
    server.ok(ADMIN, f"DELETE /rules/{incompatible}")
    add_rule(server, incompatible)
    add_rule(server, f"incompatible-kinds/{ours}/{ours}", expected=204 if stagger else 409)


with running() as server:
    for crews, periods in [(10, 1), (1, 101)]:
        for stagger in [0, periods]:
            try_each_rule(server, crews, periods, stagger)
