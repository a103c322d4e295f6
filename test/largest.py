#!/usr/bin/env python3
"""Fills a crew's quota with the largest permits that are allowed, and then times each route."""
from service import ADMIN, at, psql, running

PERMITS, EXTENSIONS, ISOLATIONS, AIR_TESTS = 500, 100, 100, 100


def longest_name(number):
    return str(number).ljust(100, "\N{WRENCH}")


with running() as server:
    crew, technician = server.account(longest_name(0), "crew"), server.account("tess", "technician")
    area, next_area = (server.add(ADMIN, "/areas", name=longest_name(i)) for i in range(2))
    kind, other_kind = (
        server.add(ADMIN, "/work-kinds", name=longest_name(i), needs_air_test=True) for i in range(2)
    )
    valves = [
        server.add(technician, "/isolations", equipment=longest_name(i)) for i in range(ISOLATIONS)
    ]
    for valve in valves:
        server.ok(technician, f"POST /isolations/{valve}/secure")
    air_tests = [
        server.add(technician, f"/areas/{area}/air-tests", passed=True, expires_at=at(60))
        for _ in range(AIR_TESTS)
    ]

    timed = server.timed
    request = {
        "area_id": area,
        "kind_id": kind,
        "description": "\N{WRENCH}" * 1000,
        "isolation_ids": valves,
        "starts_at": at(0),
        "ends_at": at(1),
    }
    permits = [server.add(crew, "/permits", **request) for _ in range(PERMITS)]
    first = f"/permits/{permits[0]}"
    for count in range(EXTENSIONS):
        server.ok(crew, f"POST {first}/extend", {"ends_at": at(2 + count)})

    # Asking for the other permits' extensions would take minutes, so they get copies of these.
    # The database's checks of each copy would be slow too.
    copy_extensions = f"""
        alter table period disable trigger user;
        insert into period (permit_id, starts_at, ends_at, approved_at, requested_by)
        select permit.id, starts_at, ends_at, approved_at, requested_by
        from permit, period where period.permit_id = {permits[0]} on conflict do nothing;
        alter table period enable trigger user"""
    psql(copy_extensions)

    assert timed(409, crew, "POST /permits", request)["code"] == "quota"
    assert timed(409, crew, f"POST {first}/extend", {"ends_at": at(200)})["code"] == "quota"
    assert timed(200, crew, f"GET {first}")["usable_minutes"] == 60
    assert len(timed(200, crew, "GET /permits?limit=100")["items"]) == 100
    assert len(timed(200, crew, "GET /isolations?limit=100")["items"]) == 100
    assert len(timed(200, crew, f"GET /areas/{area}/air-tests?limit=100")["items"]) == 100
    assert timed(409, technician, f"POST /isolations/{valves[0]}/release")["permit_ids"] == permits

    handover = timed(200, crew, f"GET /handover?at={at(0)}")
    assert [permit["id"] for permit in handover["permits"]] == permits
    releases = [isolation["earliest_release_at"] for isolation in handover["isolations"]]
    assert releases == [at(1 + EXTENSIONS)] * ISOLATIONS

    timed(204, ADMIN, f"PUT /rules/incompatible-kinds/{kind}/{other_kind}")
    timed(204, ADMIN, f"PUT /rules/adjacent-areas/{area}/{next_area}")

    other_crew = server.account("bo", "crew")
    nearby = {**request, "area_id": next_area, "kind_id": other_kind, "ends_at": at(200)}
    assert timed(409, other_crew, "POST /permits", nearby)["permit_ids"] == permits
    later = timed(201, other_crew, "POST /permits", {**nearby, "starts_at": at(1 + EXTENSIONS)})

    # A handover list doesn't stop at a crew's quota, or at the size of a page.
    spare = server.add(technician, "/isolations", equipment="spare")
    handover = timed(200, crew, f"GET /handover?at={at(0)}")
    assert [permit["id"] for permit in handover["permits"]] == permits + [later["id"]]
    assert [isolation["id"] for isolation in handover["isolations"]] == valves + [spare]

    # The first permit is stopped and offered with the longest notes, and the others get copies.
    note = {"note": request["description"]}
    offer = {**note, "crew_id": later["crew"]["id"]}
    crew_id = timed(200, technician, f"POST {first}/suspend", note)["crew"]["id"]
    assert timed(409, ADMIN, f"POST {first}/resume")["code"] == "retest_needed"
    timed(200, crew, f"POST {first}/offer", offer)
    timed(200, crew, f"DELETE {first}/offer")
    timed(200, crew, f"POST {first}/offer", offer)
    copy_notes = f"""
        insert into permit_event (permit_id, event, recorded_at, recorded_by, note)
        select unnest(array{permits[1:]}), event, recorded_at, recorded_by, note from permit_event;
        insert into offer (permit_id, crew_id, note, offered_at, offered_by)
        select unnest(array{permits[1:]}), crew_id, note, offered_at, offered_by from offer"""
    psql(copy_notes)

    offered = timed(200, crew, f"GET /permits?offered_to={offer['crew_id']}&limit=100")["items"]
    assert [permit["id"] for permit in offered] == permits[:100]
    for permit in timed(200, crew, f"GET /handover?at={at(0)}")["permits"][:PERMITS]:
        assert permit["suspension"]["note"] == permit["offer"]["note"] == note["note"]
        assert permit["usable_minutes"] == 0
    timed(200, other_crew, f"POST {first}/accept")
    timed(200, other_crew, f"POST {first}/offer", {**note, "crew_id": crew_id})
    timed(200, crew, f"POST {first}/accept")
    assert len(timed(200, crew, f"GET {first}/history")["items"]) == 3
    assert timed(200, crew, f"POST {first}/suspend", note)["suspension"]["by"] == crew_id

    # These are nearly as large as a body may be.
    unknown_fields = {f"x{i}": 1 for i in range(5_000)}
    assert timed(400, ADMIN, f"POST {first}/close", unknown_fields)["field"] == "x0"
    assert timed(400, crew, f"POST {first}/suspend", {"note": "x" * 65_000})["field"] == "note"
    assert timed(400, ADMIN, "POST /areas", {"name": "x" * 65_000})["field"] == "name"

    assert timed(409, crew, "POST /permits", request)["code"] == "quota"
    timed(200, ADMIN, f"POST {first}/close")
    assert timed(409, crew, "POST /permits", request)["permit_ids"] == permits[1:]

    request["kind_id"] = server.add(ADMIN, "/work-kinds", name=longest_name(2), needs_air_test=True)
    last = timed(201, crew, "POST /permits", request)
    timed(200, crew, f"POST /permits/{last['id']}/close")
    last = timed(201, crew, "POST /permits", request)

    # Every test is voided with the longest note.
    for air_test in air_tests[1:]:
        server.ok(technician, f"POST /air-tests/{air_test}/void", note)
    assert timed(200, crew, f"GET /permits/{last['id']}")["usable_minutes"] == 1
    timed(200, technician, f"POST /air-tests/{air_tests[0]}/void", note)
    assert timed(200, crew, f"GET /permits/{last['id']}")["usable_minutes"] == 0
    voided = timed(200, crew, f"GET /areas/{area}/air-tests?limit=100")["items"]
    assert [air_test["voided"]["note"] for air_test in voided] == [note["note"]] * AIR_TESTS
