#!/usr/bin/env python3
"""Races two copies of the built server on one database, and then restarts it.

Each kind of race has an empty database, so none depends on another.
"""
from concurrent.futures import ThreadPoolExecutor

from service import ADMIN, at, reset_database, running

ROUNDS = 35
STARTS = range(0, 10 * ROUNDS, 10)  # Each round has ten minutes of the shift to itself.
NOTE = {"note": "The load is slung"}
HANDOVER = f"GET /handover?at={at(0)}"


class Site:
    """Two adjacent areas, in which only one crane lift may go on at a time."""

    def __init__(self, first, second):
        self.first, self.second = first, second
        self.crew = first.account("ann", "crew")
        self.technician = first.account("tess", "technician")
        self.wellbay = first.add(ADMIN, "/areas", name="Wellbay")
        self.deck = first.add(ADMIN, "/areas", name="Deck")
        self.lift = first.add(ADMIN, "/work-kinds", name="Crane lift", needs_air_test=False)
        first.ok(ADMIN, f"PUT /rules/adjacent-areas/{self.wellbay}/{self.deck}")
        first.ok(ADMIN, f"PUT /rules/incompatible-kinds/{self.lift}/{self.lift}")

    def request(self, area, start, end, isolations=()):
        """Returns the call that asks for a lift, without making it."""
        return self.crew, "POST /permits", {
            "area_id": area,
            "kind_id": self.lift,
            "description": "Move the pump",
            "isolation_ids": isolations,
            "starts_at": at(start),
            "ends_at": at(end),
        }

    def new_permit(self, start):
        """Gets the crew five minutes in the wellbay."""
        return self.first.ok(*self.request(self.wellbay, start, start + 5))["id"]

    def race(self, call, rival):
        with ThreadPoolExecutor(2) as pool:
            calls = [pool.submit(self.first.call, *call), pool.submit(self.second.call, *rival)]
            return [each.result() for each in calls]

    def exactly_one_succeeds(self, call, rival):
        replies = self.race(call, rival)
        winner, loser = sorted(status for status, _ in replies)
        assert winner in (200, 201) and loser == 409, replies

    def count_open(self):
        return len(self.first.ok(self.crew, HANDOVER)["permits"])


def race_two_requests(site):
    for start in STARTS:
        site.exactly_one_succeeds(
            site.request(site.wellbay, start, start + 5), site.request(site.deck, start, start + 5)
        )
    assert site.count_open() == ROUNDS


def race_extension_and_request(site):
    for start in STARTS:
        permit = site.new_permit(start)
        site.exactly_one_succeeds(
            (site.crew, f"POST /permits/{permit}/extend", {"ends_at": at(start + 10)}),
            site.request(site.deck, start + 5, start + 10),
        )
    assert site.count_open() >= ROUNDS


def race_request_and_release(site):
    for start in STARTS:
        valve = site.first.add(site.technician, "/isolations", equipment=f"V-{start}")
        site.exactly_one_succeeds(
            site.request(site.deck, start, start + 5, [valve]),
            (site.technician, f"POST /isolations/{valve}/release"),
        )


def race_closing_and_suspending(site):
    for start in STARTS:
        path = f"/permits/{site.new_permit(start)}"
        site.exactly_one_succeeds(
            (site.crew, f"POST {path}/close"), (site.technician, f"POST {path}/suspend", NOTE)
        )

        # If it's suspended, it would stop the next lift.
        site.first.call(ADMIN, f"POST {path}/close")


def race_accepting_and_withdrawing(site):
    night_id, night = site.first.account_and_token("bo", "crew")
    for start in STARTS:
        path = f"/permits/{site.new_permit(start)}"
        site.first.ok(site.crew, f"POST {path}/offer", {**NOTE, "crew_id": night_id})
        accepted, withdrawn = site.race(
            (night, f"POST {path}/accept"), (site.crew, f"DELETE {path}/offer")
        )
        outcome = accepted[0], withdrawn[0], site.first.ok(site.crew, f"GET {path}")["crew"]["name"]
        assert outcome in [(200, 403, "bo"), (409, 200, "ann")], (accepted, withdrawn)


def race_request_and_suspending(site):
    for start in STARTS:
        permit = site.new_permit(start)
        (status, asked), suspended = site.race(
            site.request(site.wellbay, start + 5, start + 6),
            (site.technician, f"POST /permits/{permit}/suspend", NOTE),
        )
        assert suspended[0] == 200 and (status == 201 or asked["permit_ids"] == [permit]), asked
        _, refused = site.first.call(*site.request(site.wellbay, start + 6, start + 7))
        assert refused["code"] == "work_suspended"
        site.first.ok(ADMIN, f"POST /permits/{permit}/close")


def race_two_voidings(site):
    other_technician = site.first.account("theo", "technician")
    for _ in range(ROUNDS):
        air_test = site.first.add(site.technician, f"/areas/{site.deck}/air-tests", passed=False)
        void = f"POST /air-tests/{air_test}/void", {"note": "Wrong area"}
        site.exactly_one_succeeds((site.technician, *void), (other_technician, *void))


def run_and_restart(race):
    reset_database()
    with running(0) as first, running(1) as second:
        site = Site(first, second)
        race(site)
        handover = first.ok(site.crew, HANDOVER)

    with running() as restarted:
        assert restarted.ok(site.crew, HANDOVER) == handover


run_and_restart(race_two_requests)
run_and_restart(race_extension_and_request)
run_and_restart(race_request_and_release)
run_and_restart(race_closing_and_suspending)
run_and_restart(race_accepting_and_withdrawing)
run_and_restart(race_request_and_suspending)
run_and_restart(race_two_voidings)
