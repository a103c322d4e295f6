#!/usr/bin/env python3
"""Races two copies of the built server on one database, and then restarts it."""
from concurrent.futures import ThreadPoolExecutor

from service import ADMIN, at, running

with running(0) as first, running(1) as second, ThreadPoolExecutor(2) as pool:
    crew, technician = first.account("ann", "crew"), first.account("tess", "technician")
    wellbay, deck = (first.add(ADMIN, "/areas", name=name) for name in ["Wellbay", "Deck"])
    lift = first.add(ADMIN, "/work-kinds", name="Crane lift", needs_air_test=False)
    first.ok(ADMIN, f"PUT /rules/adjacent-areas/{wellbay}/{deck}")
    first.ok(ADMIN, f"PUT /rules/incompatible-kinds/{lift}/{lift}")

    def request(area, start, end, isolations=()):
        return crew, "POST /permits", {
            "area_id": area,
            "kind_id": lift,
            "description": "Move the pump",
            "isolation_ids": isolations,
            "starts_at": at(start),
            "ends_at": at(end),
        }

    def race(call, rival):
        calls = [pool.submit(first.call, *call), pool.submit(second.call, *rival)]
        return [each.result() for each in calls]

    def exactly_one_succeeds(call, rival):
        replies = race(call, rival)
        winner, loser = sorted(status for status, _ in replies)
        assert winner in (200, 201) and loser == 409, replies

    for start in range(0, 700, 20):
        exactly_one_succeeds(request(wellbay, start, start + 5), request(deck, start, start + 5))

        permit = first.ok(*request(wellbay, start + 5, start + 10))["id"]
        exactly_one_succeeds(
            (crew, f"POST /permits/{permit}/extend", {"ends_at": at(start + 15)}),
            request(deck, start + 10, start + 15),
        )

        valve = first.add(technician, "/isolations", equipment=f"V-{start}")
        exactly_one_succeeds(
            request(deck, start + 15, start + 20, [valve]),
            (technician, f"POST /isolations/{valve}/release"),
        )

    night_id = first.add(ADMIN, "/accounts", name="bo", role="crew")
    night = first.ok(ADMIN, f"POST /accounts/{night_id}/token")["token"]
    note = {"note": "The load is slung"}
    for start in range(700, 770, 2):
        path = f"/permits/{first.ok(*request(wellbay, start, start + 1))['id']}"
        exactly_one_succeeds((crew, f"POST {path}/close"), (technician, f"POST {path}/suspend", note))
        first.call(ADMIN, f"POST {path}/close")  # If it's suspended, it would stop the next lift.

        path = f"/permits/{first.ok(*request(wellbay, start + 1, start + 2))['id']}"
        first.ok(crew, f"POST {path}/offer", {**note, "crew_id": night_id})
        accepted, withdrawn = race((night, f"POST {path}/accept"), (crew, f"DELETE {path}/offer"))
        outcome = accepted[0], withdrawn[0], first.ok(crew, f"GET {path}")["crew"]["name"]
        assert outcome in [(200, 403, "bo"), (409, 200, "ann")], (accepted, withdrawn)

    for start in range(770, 875, 3):
        permit = first.ok(*request(wellbay, start, start + 1))["id"]
        suspend = technician, f"POST /permits/{permit}/suspend", note
        (status, asked), suspended = race(request(wellbay, start + 1, start + 2), suspend)
        assert suspended[0] == 200 and (status == 201 or asked["permit_ids"] == [permit]), asked
        assert first.call(*request(wellbay, start + 2, start + 3))[1]["code"] == "work_suspended"
        first.ok(ADMIN, f"POST /permits/{permit}/close")

    other_technician = first.account("theo", "technician")
    for _ in range(35):
        air_test = first.add(technician, f"/areas/{deck}/air-tests", passed=False)
        void = f"POST /air-tests/{air_test}/void", {"note": "Wrong area"}
        exactly_one_succeeds((technician, *void), (other_technician, *void))

    handover = first.ok(crew, f"GET /handover?at={at(0)}")
    assert len(handover["permits"]) >= 70

with running() as restarted:
    assert restarted.ok(crew, f"GET /handover?at={at(0)}") == handover
