#!/usr/bin/env python3
"""Adds rules, and plans beside overruns, while several crews have all the permits that they may."""
from service import ADMIN, at, psql, running, timing

PERMITS = 500


def fill(server, crews, periods, area, kind, start, stagger):
    """Gives each of some new crews its quota of permits, which begin `stagger` minutes apart.

    Asking for them would take minutes, and so would the database's checks of each period.
    """
    ids = [server.add(ADMIN, "/accounts", name="crew", role="crew") for _ in range(crews)]
    psql(f"""
        alter table period disable trigger user;
        insert into permit (crew_id, area_id, kind_id, description)
        select crew, {area}, {kind}, 'x' from unnest(array{ids}) crew, generate_series(1, {PERMITS});
        insert into period (permit_id, starts_at, ends_at, approved_at, requested_by)
        select id, starts_at, starts_at + '1 minute', '{at(min(start, 0))}', crew_id
        from (select *, rank() over (order by id) - 1 as place from permit
              where crew_id = any(array{ids})) added,
          generate_series(0, {periods - 1}) n,
          lateral (select timestamptz '{at(start)}' + (place * {stagger} + n) * interval '1 minute')
            times (starts_at);
        alter table period enable trigger user""")


def add_rule(server, rule, expected=204):
    server.timed(expected, ADMIN, f"PUT /rules/{rule}")


def try_each_rule(server, crews, periods, stagger):
    """Fills two areas with two kinds of work, of which the second begins as the first ends."""
    names = [f"{side} {crews} {periods} {stagger}" for side in "ab"]
    here, there = (server.add(ADMIN, "/areas", name=name) for name in names)
    ours, theirs = (
        server.add(ADMIN, "/work-kinds", name=name, needs_air_test=False) for name in names
    )
    fill(server, crews, periods, here, ours, 0, stagger)
    fill(server, crews, periods, there, theirs, (crews * PERMITS - 1) * stagger + periods, stagger)

    # Whichever of these two comes last has all of the permits to compare.
    incompatible = f"incompatible-kinds/{ours}/{theirs}"
    add_rule(server, incompatible)
    add_rule(server, f"adjacent-areas/{here}/{there}")
    server.ok(ADMIN, f"DELETE /rules/{incompatible}")
    add_rule(server, incompatible)
    add_rule(server, f"incompatible-kinds/{ours}/{ours}", expected=204 if stagger else 409)


def plan_beside_overruns(server, crews, periods):
    """Lets several crews' permits run out, beside another crew's quota of incompatible work."""
    names = [f"{side} {crews} {periods}" for side in ["late", "waiting"]]
    area = server.add(ADMIN, "/areas", name=names[0])
    late, waiting = (
        server.add(ADMIN, "/work-kinds", name=name, needs_air_test=False) for name in names
    )
    fill(server, crews, periods, area, late, start=-4 * 24 * 60, stagger=0)
    fill(server, 1, 1, area, waiting, start=0, stagger=0)
    add_rule(server, f"incompatible-kinds/{late}/{waiting}")

    crew = server.account("bo", "crew")
    job = {"area_id": area, "kind_id": waiting, "description": "x", "isolation_ids": []}
    with timing("a request, an extension and a list"):
        asked = server.ok(crew, "POST /permits", {**job, "starts_at": at(0), "ends_at": at(60)})
        extended = server.ok(crew, f"POST /permits/{asked['id']}/extend", {"ends_at": at(120)})
        listed = server.ok(crew, f"GET /handover?at={at(0)}")["permits"]

    overdue = [permit["id"] for permit in listed if permit["kind"]["id"] == late]
    held_up = [permit for permit in listed if permit["kind"]["id"] == waiting]
    assert len(overdue) == crews * PERMITS and len(held_up) == PERMITS + 1
    for permit in [asked, extended, *held_up]:
        assert permit["waiting_for"] == overdue and permit["usable_minutes"] == 0


with running() as server:
    for crews, periods in [(10, 1), (1, 101)]:
        for stagger in [0, periods]:
            try_each_rule(server, crews, periods, stagger)
        plan_beside_overruns(server, crews, periods)
