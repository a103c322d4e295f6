# Work permits and isolations

An HTTP service on Postgres for planning work on an oil platform. Crews request timed permits,
technicians record isolations and air tests, and supervisors say which kinds of work are
incompatible. The service refuses a permit that clashes with a job nearby, works out the minutes in
which each permit is usable, says when each isolation can be released, and lists it all for the next
shift. **An approved permit isn't always usable:** work may go on only where its timeline says
`usable`. NOTES.md has the rules, and the questions that the spec left open.

## Running it

    stet build
    export ADMIN_TOKEN=$(openssl rand -hex 16)
    kit/bin/with-database tmp/main

That starts a development database too, for which Postgres 14 or later has to be installed. To use
your own, set `DATABASE_URL` and run `tmp/main`. Any number of copies can share one.

| Setting | Meaning |
|-|-|
| `ADMIN_TOKEN` | The first supervisor's token, of 16 bytes or more |
| `SHIFT_CHANGES` | When the shifts change, in UTC. By default, `06:00,18:00` |
| `HOST`, `PORT` | Where it listens. By default, 127.0.0.1 and 8080 |
| `HOSTS` | The names that it answers to, when it's deployed |

## An example

In another shell that has the same `ADMIN_TOKEN`, with GNU date:

```sh
post() { curl -s "127.0.0.1:8080$2" -H "Authorization: Bearer $1" --json "${3-}" -w '\n'; }
get() { curl -s "127.0.0.1:8080$2" -H "Authorization: Bearer $1" -w '\n'; }
in_hours() { date -u -d "+$1 hours" '+"%FT%H:%M:00Z"'; }

post $ADMIN_TOKEN /areas '{"name": "Wellbay"}'
post $ADMIN_TOKEN /work-kinds '{"name": "Welding", "needs_air_test": true}'
post $ADMIN_TOKEN /accounts '{"name": "Day crew", "role": "crew"}'
post $ADMIN_TOKEN /accounts '{"name": "Tess", "role": "technician"}'
crew=$(post $ADMIN_TOKEN /accounts/2/token | cut -d'"' -f4)
tess=$(post $ADMIN_TOKEN /accounts/3/token | cut -d'"' -f4)

post $tess /isolations '{"equipment": "V-101"}'
post $tess /isolations/1/secure
post $tess /areas/1/air-tests '{"passed": true, "expires_at": '$(in_hours 2)'}'

# This is approved for four hours, but only usable for the two until the air test expires.
post $crew /permits '{"area_id": 1, "kind_id": 1, "description": "Repair the flange",
  "isolation_ids": [1], "ends_at": '$(in_hours 4)'}'
post $tess /isolations/1/release  # Refused, because permit 1 is open.
get $crew /handover
post $crew /permits/1/close
post $tess /isolations/1/release
```

## Routes

| Who | Route | Body or query, where `?` marks what's optional |
|-|-|-|
| Supervisor | `POST /accounts`, `GET /accounts` | `name`, and a `role` of `crew`, `technician` or `supervisor` |
| | `POST /accounts/:id/token` | |
| | `POST /areas` | `name` |
| | `POST /work-kinds` | `name`, `needs_air_test` |
| | `PUT` or `DELETE /rules/adjacent-areas/:a/:b` | |
| | `PUT` or `DELETE /rules/incompatible-kinds/:a/:b` | |
| Technician | `POST /isolations` | `equipment` |
| | `POST /isolations/:id/secure` or `/release` | |
| | `POST /areas/:id/air-tests` | `passed`, `taken_at?`, and `expires_at` if it passed |
| Crew | `POST /permits` | `area_id`, `kind_id`, `description`, `isolation_ids`, `starts_at?`, `ends_at` |
| Its crew, or a supervisor | `POST /permits/:id/extend` | `ends_at` |
| | `POST /permits/:id/close` | |
| Anyone signed in | `GET /permits`, `/permits/:id` | `closed?`, `crew_id?`, `area_id?` |
| | `GET /isolations`, `/isolations/:id` | `released?` |
| | `GET /handover` | `at?`, a time in the shift. By default, it's the next shift |
| | `GET /areas`, `/areas/:id/air-tests`, `/work-kinds`, `/rules` | |
| Anyone | `GET /healthz` | |

- Times are whole minutes in RFC 3339. A period includes its start but not its end.
- A list has `items` and `next`. Pass that as `after` for the next page, with a `limit` if you like.
- A refusal has an `error`. If it's for a conflict or a permit's times it also has a `code`, and
  `permit_ids` if permits are in the way.
- A write that repeats an `Idempotency-Key` header gets its first reply again.
- A permit has `usable_minutes`, and a `timeline` of stretches that are each `usable`, `closed`,
  `not_approved`, `not_isolated`, `air_untested`, `air_test_failed` or `air_test_expired`.
- An isolation has `earliest_release_at`, the permits that it's `held_by`, and a `release` of `free`,
  `held`, `overdue` or `released`.
- In a handover list, a permit's timeline covers that shift. Its `standing` is `overdue`, `due` to
  end by the change, `carried_over` it, or `starting` in the shift.

## What's proved, and what's tested

These calculations are proved, for any records that they're given:

- The clash check finds just those permits that are for incompatible work in the same or an adjacent
  area, and share a minute with the period that's wanted.
- A timeline covers each of its minutes once, and calls a minute usable exactly when it's approved,
  the permit isn't closed, its isolations are in place and the air is safe, if that's needed.
  `usable_minutes` is the number of them. A failed air test stands until a later test.
- A requested period or an extension never begins before the current minute, and an extension never
  approves a minute twice.
- An isolation is reckoned free only if no permit holds it. Otherwise its release time is the last
  of their planned ends, or unknown if one is overdue.

Postgres also checks, on every write, that no held isolation is released, and that no new period or
rule makes approved jobs clash.

The rest is only tested: the SQL that finds those records, the routes that act on the answers, the
reason that's given for an unusable minute, handover lists and who may do what. The tests compare
the server with a minute-by-minute model, try each route in each role, inject faults, race two real
copies, and send the largest permits that are allowed.
