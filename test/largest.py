#!/usr/bin/env python3
"""Fills a crew's quota with the largest permits that are allowed, and then times each route.

Each check starts from its own copy of that database, so none depends on another.
"""
from service import ADMIN, at, dump_database, psql, reset_database, running

PERMITS, EXTENSIONS, ISOLATIONS, AIR_TESTS = 500, 100, 100, 100
LONGEST_TEXT = "\N{WRENCH}" * 1000
NOTE = {"note": LONGEST_TEXT}
HANDOVER = f"GET /handover?at={at(0)}"


def longest_name(number):
    return str(number).ljust(100, "\N{WRENCH}")


def ids(items):
    return [item["id"] for item in items]


class FullSite:
    """One crew has all the permits that it may, for one job, and each has all that it may too."""

    def __init__(self, server):
        self.crew_id, self.crew = server.account_and_token(longest_name(0), "crew")
        self.other_crew_id, self.other_crew = server.account_and_token("bo", "crew")
        self.technician = server.account("tess", "technician")
        self.area, self.next_area = (
            server.add(ADMIN, "/areas", name=longest_name(i)) for i in range(2)
        )
        self.kind, self.other_kind = (
            server.add(ADMIN, "/work-kinds", name=longest_name(i), needs_air_test=True)
            for i in range(2)
        )
        self.valves = [
            server.add(self.technician, "/isolations", equipment=longest_name(i))
            for i in range(ISOLATIONS)
        ]
        for valve in self.valves:
            server.ok(self.technician, f"POST /isolations/{valve}/secure")
        path = f"/areas/{self.area}/air-tests"
        self.air_tests = [
            server.add(self.technician, path, passed=True, expires_at=at(60))
            for _ in range(AIR_TESTS)
        ]

        self.permits = [server.add(self.crew, "/permits", **self.request()) for _ in range(PERMITS)]
        self.first = f"/permits/{self.permits[0]}"
        for count in range(EXTENSIONS):
            server.ok(self.crew, f"POST {self.first}/extend", {"ends_at": at(2 + count)})

        # Asking for the other permits' extensions would take minutes, so they get copies of these.
        # The database's checks of each copy would be slow too.
        psql(f"""
            alter table period disable trigger user;
            insert into period (permit_id, starts_at, ends_at, approved_at, requested_by)
            select permit.id, starts_at, ends_at, approved_at, requested_by
            from permit, period where period.permit_id = {self.permits[0]} on conflict do nothing;
            alter table period enable trigger user""")

    def request(self, **changes):
        return {
            "area_id": self.area,
            "kind_id": self.kind,
            "description": LONGEST_TEXT,
            "isolation_ids": self.valves,
            "starts_at": at(0),
            "ends_at": at(1),
            **changes,
        }


def add_rules(server, site):
    server.timed(204, ADMIN, f"PUT /rules/incompatible-kinds/{site.kind}/{site.other_kind}")
    server.timed(204, ADMIN, f"PUT /rules/adjacent-areas/{site.area}/{site.next_area}")


def suspend_all(server, site):
    """Stops the first permit with the longest note, and gives the others copies of that."""
    server.timed(200, site.technician, f"POST {site.first}/suspend", NOTE)
    psql(f"""
        insert into permit_event (permit_id, event, recorded_at, recorded_by, note)
        select unnest(array{site.permits[1:]}), event, recorded_at, recorded_by, note
        from permit_event""")


def check_limits(server, site):
    timed, crew, first = server.timed, site.crew, site.first
    assert timed(409, crew, "POST /permits", site.request())["code"] == "quota"
    assert timed(409, crew, f"POST {first}/extend", {"ends_at": at(200)})["code"] == "quota"
    release = f"POST /isolations/{site.valves[0]}/release"
    assert timed(409, site.technician, release)["permit_ids"] == site.permits

    # These are nearly as large as a body may be.
    unknown_fields = {f"x{i}": 1 for i in range(5_000)}
    assert timed(400, ADMIN, f"POST {first}/close", unknown_fields)["field"] == "x0"
    assert timed(400, crew, f"POST {first}/suspend", {"note": "x" * 65_000})["field"] == "note"
    assert timed(400, ADMIN, "POST /areas", {"name": "x" * 65_000})["field"] == "name"


def check_reading(server, site):
    timed, crew = server.timed, site.crew
    assert timed(200, crew, f"GET {site.first}")["usable_minutes"] == 60
    for path in ["/permits", "/isolations", f"/areas/{site.area}/air-tests"]:
        assert len(timed(200, crew, f"GET {path}?limit=100")["items"]) == 100

    handover = timed(200, crew, HANDOVER)
    assert ids(handover["permits"]) == site.permits
    releases = [isolation["earliest_release_at"] for isolation in handover["isolations"]]
    assert releases == [at(1 + EXTENSIONS)] * ISOLATIONS


def check_work_nearby(server, site):
    timed, other_crew = server.timed, site.other_crew
    add_rules(server, site)
    nearby = site.request(area_id=site.next_area, kind_id=site.other_kind, ends_at=at(200))
    assert timed(409, other_crew, "POST /permits", nearby)["permit_ids"] == site.permits
    later = timed(201, other_crew, "POST /permits", {**nearby, "starts_at": at(1 + EXTENSIONS)})

    # A handover list doesn't stop at a crew's quota, or at the size of a page.
    spare = server.add(site.technician, "/isolations", equipment="spare")
    handover = timed(200, site.crew, HANDOVER)
    assert ids(handover["permits"]) == site.permits + [later["id"]]
    assert ids(handover["isolations"]) == site.valves + [spare]


def check_changing_crews(server, site):
    timed, crew, other_crew, first = server.timed, site.crew, site.other_crew, site.first
    add_rules(server, site)
    suspend_all(server, site)
    offer = {**NOTE, "crew_id": site.other_crew_id}
    timed(200, crew, f"POST {first}/offer", offer)
    timed(200, crew, f"DELETE {first}/offer")
    timed(200, crew, f"POST {first}/offer", offer)
    psql(f"""
        insert into offer (permit_id, crew_id, note, offered_at, offered_by)
        select unnest(array{site.permits[1:]}), crew_id, note, offered_at, offered_by from offer""")

    offered = timed(200, crew, f"GET /permits?offered_to={site.other_crew_id}&limit=100")["items"]
    assert ids(offered) == site.permits[:100]
    listed = timed(200, crew, HANDOVER)["permits"]
    assert ids(listed) == site.permits
    for permit in listed:
        assert permit["suspension"]["note"] == permit["offer"]["note"] == LONGEST_TEXT
        assert permit["usable_minutes"] == 0

    timed(200, other_crew, f"POST {first}/accept")
    timed(200, other_crew, f"POST {first}/offer", {**NOTE, "crew_id": site.crew_id})
    timed(200, crew, f"POST {first}/accept")
    assert len(timed(200, crew, f"GET {first}/history")["items"]) == 3
    assert timed(200, crew, f"POST {first}/suspend", NOTE)["suspension"]["by"] == site.crew_id
    assert timed(409, crew, "POST /permits", site.request())["code"] == "quota"


def check_suspended_work(server, site):
    timed, crew = server.timed, site.crew
    add_rules(server, site)
    suspend_all(server, site)
    assert timed(409, ADMIN, f"POST {site.first}/resume")["code"] == "retest_needed"
    timed(200, ADMIN, f"POST {site.first}/close")
    assert timed(409, crew, "POST /permits", site.request())["permit_ids"] == site.permits[1:]

    # Other work can have the crew's last place, which is free again once that's closed.
    kind = server.add(ADMIN, "/work-kinds", name=longest_name(2), needs_air_test=True)
    last = timed(201, crew, "POST /permits", site.request(kind_id=kind))
    timed(200, crew, f"POST /permits/{last['id']}/close")
    timed(201, crew, "POST /permits", site.request(kind_id=kind))


def check_voiding(server, site):
    timed, crew = server.timed, site.crew
    for air_test in site.air_tests[1:]:
        server.ok(site.technician, f"POST /air-tests/{air_test}/void", NOTE)
    assert timed(200, crew, f"GET {site.first}")["usable_minutes"] == 60
    timed(200, site.technician, f"POST /air-tests/{site.air_tests[0]}/void", NOTE)
    assert timed(200, crew, f"GET {site.first}")["usable_minutes"] == 0
    voided = timed(200, crew, f"GET /areas/{site.area}/air-tests?limit=100")["items"]
    assert [air_test["voided"]["note"] for air_test in voided] == [LONGEST_TEXT] * AIR_TESTS


def main():
    with running() as server:
        site = FullSite(server)
    filled = dump_database()

    for check in [
        check_limits,
        check_reading,
        check_work_nearby,
        check_changing_crews,
        check_suspended_work,
        check_voiding,
    ]:
        print(check.__name__, flush=True)
        reset_database(filled)
        with running() as server:
            check(server, site)


main()
