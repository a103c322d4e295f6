# Work permits and isolations

An HTTP service on Postgres for planning work on an oil platform. Crews request timed permits,
technicians record isolations and air tests, and supervisors say which kinds of work are
incompatible. The service refuses a permit that clashes with a job nearby, works out the minutes in
which each permit is usable, says when each isolation can be released, and lists it all for the next
shift. **An approved permit isn't always usable:** work may go on only where its timeline says
`usable`. NOTES.md has the rules.

An unfinished job can be suspended, which keeps its isolations held, and handed to another crew.
Until it's resumed or closed, a new request for its kind of work in its own area gets 409
`work_suspended`. **Other permits that were already approved go on,** and can be extended, so in an
alarm suspend each permit that has to stop.

An air test that was recorded by mistake can be voided, and permits then go by the area's other
tests. But a minute that has gone by unusable stays so, even if that was the voided test's doing.
**Voiding suspends nothing,** so a permit that was resumed on a mistaken pass has to be suspended
again, and no reply says which those are.

A test that's 24 hours old is refused, and so is a pass that lasts longer than that. **Smaller slips
in a date aren't caught,** so check the times in the reply.

## Running it

    stet build
    export ADMIN_TOKEN=$(openssl rand -hex 16)
    kit/bin/with-database tmp/main

That starts a development database too, for which Postgres 14 or later has to be installed. To use
your own, set `DATABASE_URL` and run `tmp/main`. Any number of copies can share one. They all go by
the database's clock, so keep that right. A build from before voiding would count a voided pass, so
stop any such copy before a test is voided. It won't start again on an upgraded database. Each
copy makes its own checks of a request, so upgrade them all together.

| Setting | Meaning |
|-|-|
| `ADMIN_TOKEN` | The first supervisor's token, of 16 bytes or more |
| `SHIFT_CHANGES` | When the shifts change, in UTC. By default, `06:00,18:00` |
| `HOST`, `PORT` | Where it listens. By default, 127.0.0.1 and 8080 |
| `HOSTS` | The names that it answers to, when it's deployed |

## An example

In another shell that has the same `ADMIN_TOKEN`, with GNU date:

```sh
post() { curl -s "127.0.0.1:8080$2" -H "Authorization: Bearer $1" --json "${3-}" -w '\n'; }
get() { curl -s "127.0.0.1:8080$2" -H "Authorization: Bearer $1" -w '\n'; }
in_hours() { date -u -d "+$1 hours" '+"%FT%H:%M:00Z"'; }

post $ADMIN_TOKEN /areas '{"name": "Wellbay"}'
post $ADMIN_TOKEN /work-kinds '{"name": "Welding", "needs_air_test": true}'
post $ADMIN_TOKEN /accounts '{"name": "Day crew", "role": "crew"}'
post $ADMIN_TOKEN /accounts '{"name": "Tess", "role": "technician"}'
crew=$(post $ADMIN_TOKEN /accounts/2/token | cut -d'"' -f4)
tess=$(post $ADMIN_TOKEN /accounts/3/token | cut -d'"' -f4)

post $tess /isolations '{"equipment": "V-101"}'
post $tess /isolations/1/secure
post $tess /areas/1/air-tests '{"passed": true, "expires_at": '$(in_hours 2)'}'

# This is approved for four hours, but only usable for the two until the air test expires.
post $crew /permits '{"area_id": 1, "kind_id": 1, "description": "Repair the flange",
  "isolation_ids": [1], "ends_at": '$(in_hours 4)'}'
post $tess /isolations/1/release  # Refused, because permit 1 is open.
get $crew /handover
post $crew /permits/1/close
post $tess /isolations/1/release
```

## Routes

| Who | Route | Body or query, where `?` marks what's optional |
|-|-|-|
| Supervisor | `POST /accounts`, `GET /accounts` | `name`, and a `role` of `crew`, `technician` or `supervisor` |
| | `POST /accounts/:id/token` | |
| | `POST /areas` | `name` |
| | `POST /work-kinds` | `name`, `needs_air_test` |
| | `PUT` or `DELETE /rules/adjacent-areas/:a/:b` | |
| | `PUT` or `DELETE /rules/incompatible-kinds/:a/:b` | |
| | `POST /permits/:id/resume` | |
| Technician | `POST /isolations` | `equipment` |
| | `POST /isolations/:id/secure` or `/release` | |
| | `POST /areas/:id/air-tests` | `passed`, `taken_at?`, and `expires_at` if it passed |
| | `POST /air-tests/:id/void` | a `note` that says why |
| Crew | `POST /permits` | `area_id`, `kind_id`, `description`, `isolation_ids`, `starts_at?`, `ends_at` |
| | `POST /permits/:id/accept`, if it's offered to them | |
| Its crew, or a supervisor | `POST /permits/:id/extend` | `ends_at` |
| | `POST /permits/:id/close`, but only a supervisor if it's suspended | |
| | `POST /permits/:id/offer` | another crew's `crew_id`, and a `note` on how the job stands |
| | `DELETE /permits/:id/offer` | |
| Its crew, a technician or a supervisor | `POST /permits/:id/suspend` | a `note` that says why |
| Anyone signed in | `GET /permits`, `/permits/:id` | `closed?`, `crew_id?`, `area_id?`, `offered_to?` |
| | `GET /permits/:id/history` | |
| | `GET /isolations`, `/isolations/:id` | `released?` |
| | `GET /handover` | `at?`, a time in the shift. By default, it's the next shift |
| | `GET /areas`, `/areas/:id/air-tests`, `/work-kinds`, `/rules` | |
| Anyone | `GET /healthz`, which doesn't try the database | |

- Times are whole minutes in RFC 3339. A period includes its start but not its end.
- A list has `items` and `next`. Pass that as `after` for the next page, with a `limit` if you like.
- A refusal has an `error`. If it's for a conflict or a permit's times it also has a `code`, and
  `permit_ids`, ascending, if permits are in the way.
- An unknown field in a write's body gets 400, and is named as the `field`. A write that has none in
  the table takes no body, or `{}`, and acts at once. Any other body gets 400.
- A write that repeats an `Idempotency-Key` header gets its first reply again, or 409 `already_done`
  if its crew has since handed the permit over and may no longer send it.
- A permit has `usable_minutes`, and a `timeline` of stretches that are each `usable`, `closed`,
  `not_approved`, `suspended`, `not_isolated`, `air_untested`, `air_test_failed`, `air_test_expired`
  or `neighbor_overdue`, which means that an incompatible job nearby overruns. If several of those
  reasons apply, it gives the first. A passing air test only counts from when it's recorded.
- With its timeline, a permit has `waiting_for`: the ids, ascending, of the incompatible permits
  nearby that are overdue now. It's empty if the permit is closed, or is overdue itself.
- A permit's `suspension` is its latest, with a `note`, `at` and `by`, which is an account's id. Its
  `offer` has those and the `crew` that it names. Each is null if there's none now, or the permit is
  closed. A note follows a description's rules.
- A permit's history is in the order that things happened. Each item has an `event` of `suspended`,
  `resumed` or `handed_over`, with `at`, `by`, `note` and `from_crew_id`, or null where one doesn't
  apply. A handover has the time and the crew of its acceptance, and the offer's note.
- An air test's `voided` is null, or has a `note`, `at` and `by`. A voided test keeps its place in
  its area's list, and voiding it again gets 409 `already_voided`.
- An isolation has `earliest_release_at`, the permits that it's `held_by`, and a `release` of `free`,
  `held`, `overdue` or `released`.
- In a handover list, a permit's timeline covers that shift. Its `standing` is `overdue`, `due` to
  end by the change, `carried_over` it, or `starting` in the shift.

## What's proved, and what's tested

A proof can't see what an SQL statement does. So these are **proved** of whatever records the queries
find. Finding the right ones, and saving each change as it was asked for, are only tested.

- **Releases.** An isolation is saved as released only if the same transaction looked for open
  permits on it, and found none. It's shown as `free` just when it's unreleased and none were found.
  Otherwise `held_by` has them all, and its earliest release time is the last of their planned ends,
  or null if one is overdue. It's only ever saved as secured or released at the current minute.
- **Clashes.** A requested period or an extension is saved only if it shares no minute with the
  incompatible work that the same transaction found in its own or an adjacent area. The check names
  just the permits that are in the way. A new rule is accepted only if the permits that are then
  found don't clash. Otherwise, each permit that the check names clashes with another that it names.
- **Past time.** A period that's saved never begins before the current minute, by the database's
  clock, and an extension never approves a minute twice.
- **Usable minutes.** A permit has just the periods, isolations and suspensions that were found for
  it. Its timeline has no gaps or overlaps, and `usable_minutes` counts the usable minutes in it. A
  minute is usable exactly when all of these hold, and otherwise has the first reason that applies:
  - It's approved, and the permit isn't closed or suspended. Finding when each suspension ended is
    only tested.
  - The permit's isolations are in place, and no overrun holds it up.
  - If the work needs an air test, the newest one that counts in its area has passed and hasn't
    expired, and the minute wasn't already lost to a test that's now voided.
- **Air tests and voiding.** A timeline or a retest only takes the air to be safe on a pass that
  isn't voided and hasn't expired. A failure stands until there's a later test, or it's voided. A
  test is voided only if it was found not to be already, and its voiding has the current minute. A
  new test is saved with the current minute, and only if it was taken less than 24 hours before
  that. A new pass lasts 24 hours at most.
- **Suspending and resuming.** An event is only added to the history of a permit that was found not
  to be closed, and has the current minute. Once a permit is found to be open, a suspension always
  goes on to be saved, with its note. A permit is resumed only if a suspension was found. If its
  work needs an air test, its own area's air also has to be safe now, by tests taken in a later
  minute than that suspension. That it's the latest one is only tested. A crew's request to close a
  permit fails if a suspension is found.
- **Asking again.** A request for a permit succeeds only if it looked for suspended permits of that
  kind of work in that area, and found none.
- **Changing crews.** A handover is saved only to the crew that the permit's offer names, with that
  offer's note. Three things are only tested: that no other crew can accept for them, their quota,
  and working out a permit's crew from its history.
- **Overruns.** A job is held up in just the minutes in which a permit that was found overruns, while
  the rules of that minute keep the two apart. Unless a permit is closed or overdue, `waiting_for`
  has just those of them that are overdue and that the current rules keep apart from it, in order.
  Looking up the rules for a pair of areas or kinds is only tested.
- **Earlier minutes.** These hold if the change is dated with the current minute. That date is only
  tested for closing a permit, and for adding or deleting a rule.
  - Recording an air test never makes an earlier minute's air safe, and a pass changes nothing
    about it.
  - Voiding a test never makes an earlier minute's air safe. Apart from that, the air is safe just
    when the other tests say so, less any minutes lost to other voided tests. This rests on a query
    for when a newer test first counted, which is only tested.
  - Closing or extending a permit doesn't change whether it was approved or overran in an earlier
    minute. Suspending or resuming it doesn't change whether it was suspended then.
  - Adding or deleting a rule doesn't change whether it was in force in an earlier minute.
- **Handover lists.** A list has every open permit and unreleased isolation that was found. For its
  shift and the current minute, each permit's `standing` and timeline are right, and no permit is
  `due` or `overdue` if it has an approved minute still to come in that shift.

Those proofs stop at the functions that save a release, a period, an air test or an event, and at
the records that replies are made from. The compiler limits who may call the functions in
src/access.stet that give out isolations, new permits, periods, rules, air tests, voidings and
histories for writing. A new function there, or another statement in one of those callers, would be
outside the proofs.

These are **checked at run time** by Postgres, whichever program writes. It takes that program's word
for when each thing was done.

- No held isolation is released, and no new period or rule makes approved jobs clash.
- No period begins before its approval, or overlaps another of the same permit.
- A permit has a period, and keeps its isolations. It isn't reopened.
- No permit, period, isolation or air test is deleted, and no value in one is changed once it's set.
  A rule or a kind of work isn't edited.
- Nothing in a permit's history is changed or removed, and each handover is from its crew to another.
- An air test is voided once at most, and who voided it, when and why is never changed or removed.
- Each new time in those records is a whole minute from 1970 to 9999.
- A rule that's deleted is kept for good, with the minute of its deletion.

The rest is **only tested**: the SQL, that a new permit's route passes on the right job, that a
permit's own reply is as of now, that a past unusable minute stays so from one reply to the next,
that a valid request is accepted, what a refusal says, which names count as the same, which texts
are refused, that no write ignores a field, reading and writing times and JSON, and who may do what.
The tests try each route in each role, send the database writes that it has to refuse, inject
faults, race requests and two real copies, give a copy a slow clock, and send the largest permits
that are allowed. They also compare the server with a minute-by-minute model, as permits, rules,
isolations and air tests come and go, tests are voided, and jobs are suspended and handed over.
After each step, that checks any refusal's status, `code` and `permit_ids`, and the standings,
timelines, `waiting_for`, crews, suspensions, offers, holds and release times in two shifts'
handover lists.

## Known limits

- **Securing can't be undone,** even for the wrong isolation, and a secured valve can't be recorded
  as having failed. Any permit that names it counts it as in place, even a new one, so suspend each.
- **A failed air test that stops nothing gets no warning,** as when it's dated before the area's
  newest pass, or recorded for the wrong area.
- **The service doesn't notice the database's clock going back.** A pass can then count as newer
  than a failure or a suspension that came after it.
- **A kind of work can't be corrected or retired.** Crews can still choose one that has the wrong
  `needs_air_test`.
- **Accepting signs for the offer that stands then,** even if it replaced the one that the crew read.
  After that, its note is only in the permit's history.
- **Changing `ADMIN_TOKEN` doesn't end a token that was issued for account 1.** Issue another.
- **From the minute of a shift change, `GET /handover` gives the shift after.** The incoming crew has
  to pass `at`.
- The order of two voidings can matter. A voided failure also costs the past minutes after its
  retest, if that was voided first.
- A reply of over 1 MB isn't kept, so repeating its `Idempotency-Key` gets 409 `already_done`.
- A full page of `GET /isolations` gets 500 if 10,000 open permits each hold all 100. A `limit` of 10
  works.

Two replies have no pages, and fail if they grow too large.

- A handover list works with 2,000 open permits that each name 100 isolations, all with the longest
  names. With 2,500 it gets 507. If each is also suspended and on offer, with the longest notes, it
  works with 1,500 and gets 507 with 2,000. A list of 8,000 small permits takes about 0.1 s.
- A permit can be read and extended with 200,000 air tests in its term. From about 500,000 those may
  get 500, but it's still on the handover list. The same numbers hold for suspensions. A permit that
  can't be read can't be suspended, resumed or handed over either, but it can be closed.

Overruns add to both. A list works with 4,000 permits that each wait for 4,000 others, and gets 507
at 5,000 of each. A permit can be read with 100,000 incompatible overruns nearby in its term, and
gets 500 with 500,000.

Voided tests count among a term's air tests. With 200,000 of them in one area, a handover list of 50
areas takes about 0.6 s.

A change is dated by the minute in which it reads the database's clock. If that minute ends before
the change is committed, a reply in between shows the minute without it.

Equipment names are compared without their spaces and dashes, so `V-101`, `V 101` and `V101` share
one isolation. But `V-1-11` and `V-11-1` count as one too, and other spellings of a tag aren't
caught, such as `Valve 101`, `V-0101` or a look-alike letter from another alphabet.
