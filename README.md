# Work permits and isolations

This is an HTTP service for planning work on an oil platform, and it keeps its data in Postgres.
Crews ask it for permits to do a job, technicians record what makes that job safe, and supervisors
say which kinds of work mustn't go on near each other. The service refuses a permit that clashes
with a job nearby, works out the minutes in which each permit can be used, says when equipment can
be turned back on, and lists it all for the next shift.

Before you rely on it, read the [warnings and known limits](#warnings-and-known-limits). NOTES.md
has the rules that must always hold, and the finer ones that this page leaves out.

## How it works

- A **permit** approves one crew's job for a period of time. A **job** is one kind of work, such as
  welding, in one area. No person approves a permit, since the service approves any request that
  passes its checks. A permit can be extended, and it stays open until someone closes it.
- An **isolation** is a valve or a circuit that's secured so that equipment stays off. A technician
  plans it, secures it, and at last releases it. Several permits can depend on the same one, and it
  can't be released while any of them is open.
- An **air test** says whether an area's air is safe, and one that passes has an expiry. Some kinds
  of work need one. A test that was recorded by mistake can be **voided**, and permits then go by
  the area's other tests.
- A **clash** is two incompatible kinds of work at the same time, in the same area or in adjacent
  ones. The service refuses a request, an extension or a new rule that would make one.
- An **overrun** is time in which a permit has run out but hasn't been closed or extended. The
  permit is then **overdue**. Its crew may still be at work, so incompatible jobs nearby have to
  wait.
- A **suspension** stops an unfinished job, and keeps its isolations held. Until a supervisor
  resumes or closes that permit, a new request for the same job gets 409 `work_suspended`.
- A **handover** moves a permit to another crew, once that crew accepts an offer of it. The
  **handover list** tells an incoming shift about the open permits and unreleased isolations.
- A permit's **timeline** shows which of its minutes are **usable**. Those are the approved minutes
  in which it isn't closed or suspended, its isolations are secured, no overrun holds it up, and the
  air is safe if its work needs that.

## Running it

You need Stet, and Postgres 14 or later. From the top of the project, these commands build the
service and start it in the background, on a new and empty development database.

```sh
stet build
export ADMIN_TOKEN=$(openssl rand -hex 16)
DATA=$(mktemp -d) kit/bin/with-database tmp/main > tmp/service.log 2>&1 &
curl -s --retry 30 --retry-delay 1 --retry-connrefused 127.0.0.1:8080/healthz -w '\n'
```

The last command prints `ok` once the service is ready, and tmp/service.log says why if it isn't.
Leave out `DATA` to keep the database from one run to the next. To use your own, set `DATABASE_URL`
and run `tmp/main`. Any number of copies of the service can share one database.

| Setting | Meaning |
|-|-|
| `ADMIN_TOKEN` | This is the first supervisor's token. It's required, and needs 16 bytes or more. |
| `SHIFT_CHANGES` | The shifts change at these times, in UTC. The default is `06:00,18:00`. |
| `HOST`, `PORT` | The service listens here. The defaults are 127.0.0.1 and 8080. |
| `HOSTS` | When it's deployed, the service answers to these names. |

## An example

Run these steps in the same shell, on that empty database. They need GNU date, and curl 7.82 or
later. First a supervisor describes the platform, and adds a crew and a technician.

```sh
call() { curl -s -X $1 "127.0.0.1:8080$3" -H "Authorization: Bearer $2" --json "${4-}" -w '\n'; }
in_hours() { date -u -d "+$1 hours" +%FT%H:%M:00Z; }

call POST $ADMIN_TOKEN /areas '{"name": "Wellbay"}'
call POST $ADMIN_TOKEN /work-kinds '{"name": "Welding", "needs_air_test": true}'
call POST $ADMIN_TOKEN /work-kinds '{"name": "Painting", "needs_air_test": false}'
call PUT $ADMIN_TOKEN /rules/incompatible-kinds/1/2
call POST $ADMIN_TOKEN /accounts '{"name": "Day crew", "role": "crew"}'
call POST $ADMIN_TOKEN /accounts '{"name": "Tess", "role": "technician"}'
crew=$(call POST $ADMIN_TOKEN /accounts/2/token | cut -d'"' -f4)
tess=$(call POST $ADMIN_TOKEN /accounts/3/token | cut -d'"' -f4)
```

Each new record's reply has its `id`. Next the technician isolates a valve, and records an air test
that's good for two hours. The crew then asks to weld for four.

```sh
call POST $tess /isolations '{"equipment": "V-101"}'
call POST $tess /isolations/1/secure
call POST $tess /areas/1/air-tests '{"passed": true, "expires_at": "'$(in_hours 2)'"}'
call POST $crew /permits '{"area_id": 1, "kind_id": 1, "description": "Repair the flange",
  "isolation_ids": [1], "ends_at": "'$(in_hours 4)'"}'
```

The permit is approved for all four hours, but it can only be used until the air test expires. Look
for this at the end of the last reply. Your times will differ, and you'll get 119 minutes if the
clock ticked between the last two calls.

```json
"usable_minutes": 120,
"timeline": [
  {"starts_at": "2027-03-01T09:00:00Z", "ends_at": "2027-03-01T11:00:00Z", "state": "usable"},
  {"starts_at": "2027-03-01T11:00:00Z", "ends_at": "2027-03-01T13:00:00Z", "state": "air_test_expired"}
],
"waiting_for": []
```

While that permit is open, nobody may paint beside it or release its valve.

```sh
call POST $crew /permits '{"area_id": 1, "kind_id": 2, "description": "Paint the rail",
  "isolation_ids": [], "ends_at": "'$(in_hours 1)'"}'
call POST $tess /isolations/1/release
call GET $crew /handover
```

The first two calls are refused, and each reply names the permit that's in the way.

```json
{"error":"Incompatible work is approved nearby at that time.","code":"clash","permit_ids":[1]}
{"error":"Open permits depend on that isolation.","code":"isolation_held","permit_ids":[1]}
```

The third reply is the next shift's handover list. Under `permits`, the welding has a `standing` of
`due` if it ends by the shift change, and otherwise `carried_over`. Under `isolations`, the valve
has `"release":"held"`, and its `earliest_release_at` is the permit's end.

Once the crew closes the permit, the valve can be released. The last command stops the service.

```sh
call POST $crew /permits/1/close
call POST $tess /isolations/1/release
kill $!
```

The first reply has `"status":"closed"`, and the second has the current minute as `released_at`.

## Routes

A caller sends their token in an `Authorization: Bearer` header, and each body is JSON.

| Who | Route | Body or query, where `?` marks what's optional |
|-|-|-|
| Supervisor | `POST /accounts`, `GET /accounts` | `name`, and a `role` of `crew`, `technician` or `supervisor` |
| | `POST /accounts/:id/token` | |
| | `POST /areas` | `name` |
| | `POST /work-kinds` | `name`, `needs_air_test` |
| | `PUT` or `DELETE /rules/adjacent-areas/:a/:b` | |
| | `PUT` or `DELETE /rules/incompatible-kinds/:a/:b` | |
| | `POST /permits/:id/resume` | |
| Technician | `POST /isolations` | `equipment` |
| | `POST /isolations/:id/secure` or `/release` | |
| | `POST /areas/:id/air-tests` | `passed`, `taken_at?`, and `expires_at` if it passed |
| | `POST /air-tests/:id/void` | a `note` that says why |
| Crew | `POST /permits` | `area_id`, `kind_id`, `description`, `isolation_ids`, `starts_at?`, `ends_at` |
| | `POST /permits/:id/accept`, if it's offered to them | |
| Its crew, or a supervisor | `POST /permits/:id/extend` | `ends_at` |
| | `POST /permits/:id/close`, but only a supervisor if it's suspended | |
| | `POST /permits/:id/offer` | another crew's `crew_id`, and a `note` on how the job stands |
| | `DELETE /permits/:id/offer` | |
| Its crew, a technician or a supervisor | `POST /permits/:id/suspend` | a `note` that says why |
| Anyone signed in | `GET /permits`, `/permits/:id` | `closed?`, `crew_id?`, `area_id?`, `offered_to?` |
| | `GET /permits/:id/history` | |
| | `GET /isolations`, `/isolations/:id` | `released?` |
| | `GET /handover` | `at?`, a time in the shift. By default, it's the next shift |
| | `GET /areas`, `/areas/:id/air-tests`, `/work-kinds`, `/rules` | |
| Anyone | `GET /healthz`, which doesn't try the database | |

### Reading the replies

- Times are whole minutes in RFC 3339. A period includes its start but not its end.
- A list has `items` and `next`. Pass that as `after` for the next page, with a `limit` if you like.
- A refusal has an `error`. If it's for a conflict or a permit's times it also has a `code`, and
  `permit_ids`, ascending, if permits are in the way.
- An unknown field in a write's body gets 400, and is named as the `field`. A write that has none in
  the table takes no body, or `{}`, and acts at once. Any other body gets 400.
- A write that repeats an `Idempotency-Key` header gets its first reply again, or 409 `already_done`
  if its crew has since handed the permit over and may no longer send it.
- A permit has `usable_minutes`, and a `timeline` of stretches that are each `usable`, `closed`,
  `not_approved`, `suspended`, `not_isolated`, `air_untested`, `air_test_failed`, `air_test_expired`
  or `neighbor_overdue`, which means that an incompatible job nearby overruns. If several of those
  reasons apply, it gives the first. A passing air test only counts from when it's recorded.
- With its timeline, a permit has `waiting_for`: the ids, ascending, of the incompatible permits
  nearby that are overdue now. It's empty if the permit is closed, or is overdue itself.
- A permit's `suspension` is its latest, with a `note`, `at` and `by`, which is an account's id. Its
  `offer` has those and the `crew` that it names. Each is null if there's none now, or the permit is
  closed. A note follows a description's rules.
- A permit's history is in the order that things happened. Each item has an `event` of `suspended`,
  `resumed` or `handed_over`, with `at`, `by`, `note` and `from_crew_id`, or null where one doesn't
  apply. A handover has the time and the crew of its acceptance, and the offer's note.
- An air test's `voided` is null, or has a `note`, `at` and `by`. A voided test keeps its place in
  its area's list, and voiding it again gets 409 `already_voided`.
- An isolation has `earliest_release_at`, the permits that it's `held_by`, and a `release` of
  `free`, `held`, `overdue` or `released`.
- In a handover list, a permit's timeline covers that shift. Its `standing` is `overdue`, `due` to
  end by the change, `carried_over` it, or `starting` in the shift.

## What's proved, and what's tested

`stet prove` shows that a rule holds for every input, while `stet test --scripts` tries examples and
random cases. In short, the decisions about releases, clashes and usable minutes are proved, and the
SQL that feeds them is only tested.

### Proved

A proof can't see what an SQL statement does. So each rule here is proved of whatever records the
queries find, which is what "found" means below. Finding the right ones, and saving each change as
it was asked for, are only tested.

- **Releases.** An isolation is saved as released only if the same transaction looked for open
  permits on it, and found none. It's shown as `free` just when it's unreleased and none were found.
  Otherwise `held_by` has them all, and its earliest release time is the last of their planned ends,
  or null if one is overdue. It's only ever saved as secured or released at the current minute.
- **Clashes.** A requested period or an extension is saved only if it shares no minute with the
  incompatible work that the same transaction found in its own or an adjacent area. The check names
  just the permits that are in the way. A new rule is accepted only if the permits that are then
  found don't clash. Otherwise, each permit that the check names clashes with another that it names.
- **Past time.** A period that's saved never begins before the current minute, by the database's
  clock, and an extension never approves a minute twice.
- **Usable minutes.** A permit has just the periods, isolations and suspensions that were found for
  it. Its timeline has no gaps or overlaps, and `usable_minutes` counts the usable minutes in it. A
  minute is usable exactly when all of these hold, and otherwise has the first reason that applies:
  - It's approved, and the permit isn't closed or suspended. Finding when each suspension ended is
    only tested.
  - The permit's isolations are in place, and no overrun holds it up.
  - If the work needs an air test, the newest one that counts in its area has passed and hasn't
    expired, and the minute wasn't already lost to a test that's now voided.
- **Air tests and voiding.** A timeline or a retest only takes the air to be safe on a pass that
  isn't voided and hasn't expired. A failure stands until there's a later test, or it's voided. A
  test is voided only if it was found not to be already, and its voiding has the current minute. A
  new test is saved with the current minute, and only if it was taken less than 24 hours before
  that. A new pass lasts 24 hours at most.
- **Suspending and resuming.** An event is only added to the history of a permit that was found not
  to be closed, and has the current minute. Once a permit is found to be open, a suspension always
  goes on to be saved, with its note. A permit is resumed only if a suspension was found. If its
  work needs an air test, its own area's air also has to be safe now, by tests taken in a later
  minute than that suspension. That it's the latest one is only tested. A crew's request to close a
  permit fails if a suspension is found.
- **Asking again.** A request for a permit succeeds only if it looked for suspended permits of that
  kind of work in that area, and found none.
- **Changing crews.** A handover is saved only to the crew that the permit's offer names, with that
  offer's note. Three things are only tested: that no other crew can accept for them, their quota,
  and working out a permit's crew from its history.
- **Overruns.** A job is held up in just the minutes in which a permit that was found overruns,
  while the rules of that minute keep the two apart. Unless a permit is closed or overdue,
  `waiting_for` has just those of them that are overdue and that the current rules keep apart from
  it, in order. Looking up the rules for a pair of areas or kinds is only tested.
- **Earlier minutes.** These hold if the change is dated with the current minute. That date is only
  tested for closing a permit, and for adding or deleting a rule.
  - Recording an air test never makes an earlier minute's air safe, and a pass changes nothing
    about it.
  - Voiding a test never makes an earlier minute's air safe. Apart from that, the air is safe just
    when the other tests say so, less any minutes lost to other voided tests. This rests on a query
    for when a newer test first counted, which is only tested.
  - Closing or extending a permit doesn't change whether it was approved or overran in an earlier
    minute. Suspending or resuming it doesn't change whether it was suspended then.
  - Adding or deleting a rule doesn't change whether it was in force in an earlier minute.
- **Handover lists.** A list has every open permit and unreleased isolation that was found. For its
  shift and the current minute, each permit's `standing` and timeline are right, and no permit is
  `due` or `overdue` if it has an approved minute still to come in that shift.

Those proofs stop at the functions that save a release, a period, an air test or an event, and at
the records that replies are made from. The compiler limits who may call the functions in
src/access.stet that give out isolations, new permits, periods, rules, air tests, voidings and
histories for writing. A new function there, or another statement in one of those callers, would be
outside the proofs.

### Checked by the database

Postgres checks these rules on each write, whichever program makes it. It takes that program's word
for when each thing was done.

- No held isolation is released, and no new period or rule makes approved jobs clash.
- No period begins before its approval, or overlaps another of the same permit.
- A permit has a period, and keeps its isolations. It isn't reopened.
- No permit, period, isolation or air test is deleted, and no value in one is changed once it's set.
  A rule or a kind of work isn't edited.
- Nothing in a permit's history is changed or removed, and each handover is from its crew to
  another.
- An air test is voided once at most, and who voided it, when and why is never changed or removed.
- Each new time in those records is a whole minute from 1970 to 9999.
- A rule that's deleted is kept for good, with the minute of its deletion.

### Only tested

Everything else is only tested. That includes:

- The SQL finds and saves the right records, and times and JSON are read and written correctly.
- A new permit's route passes on the right job, and a permit's own reply is as of now.
- A past unusable minute stays so from one reply to the next.
- A valid request is accepted, and a refusal says the right thing.
- Names that read the same count as the same, bad texts are refused, and no write ignores a field.
- Each role can do its own job, and no other.

The tests try each route in each role, send the database writes that it has to refuse, inject
faults, race requests and two real copies, give a copy a slow clock, start with bad settings, and
send the largest permits that are allowed.

They also compare the server with a minute-by-minute model, as permits, rules, isolations and air
tests come and go, tests are voided, and jobs are suspended and handed over. After each step, that
checks any refusal's status, `code` and `permit_ids`, and the standings, timelines, `waiting_for`,
crews, suspensions, offers, holds and release times in two shifts' handover lists.

## Warnings and known limits

### Permits and suspensions

- **An approved permit isn't always usable.** Work may go on only where its timeline says `usable`.
- **A suspension stops just that permit.** Others that were already approved go on, and can be
  extended, so in an alarm suspend each permit that has to stop.
- **Nothing limits how often a permit is suspended.** Each time adds to its history, and calls for a
  new air test if its work needs one.
- **Accepting signs for the offer that stands then,** even if it replaced the one that the crew
  read. After that, its note is only in the permit's history.
- **From the minute of a shift change, `GET /handover` gives the shift after.** The incoming crew
  has to pass `at`.
- **A kind of work can't be corrected or retired.** Crews can still choose one that has the wrong
  `needs_air_test`.

### Isolations and air tests

- **Securing can't be undone,** even for the wrong isolation, and a secured valve can't be recorded
  as having failed. Any permit that names it counts it as in place, even a new one, so suspend each.
- **Other spellings of a tag aren't caught.** Equipment names are compared without their spaces and
  dashes, so `V-101`, `V 101` and `V101` share one isolation. But `V-1-11` and `V-11-1` count as one
  too, while `V_101`, `Valve 101`, `V-0101` or a look-alike letter from another alphabet gets its
  own.
- **Small slips in an air test's date aren't caught,** so check the times in the reply. A test is
  refused if it's 24 hours old, or if it's a pass that lasts longer than that.
- **A failed air test that stops nothing gets no warning,** as when it's dated before the area's
  newest pass, or recorded for the wrong area.
- **Voiding suspends nothing.** A permit that was resumed on a mistaken pass has to be suspended
  again, and no reply says which those are.
- **Voiding gives back no minute that has gone by unusable,** even if that was the voided test's
  doing. The order of two voidings can matter, since a voided failure also costs the past minutes
  after its retest, if that was voided first.

### Requests

- **Unknown query parameters are ignored, even on a write.** A misspelled filter filters nothing,
  and a time in a write's query string has no effect.
- **A refused request may use up a permit id,** so the ids can have gaps.
- **A reply can miss a change that's still being saved.** A change is dated by the minute in which
  it reads the database's clock. If that minute ends before the change is committed, a reply in
  between shows the minute without it.
- **A reply of over 1 MB isn't kept,** so repeating its `Idempotency-Key` gets 409 `already_done`.

### Operating the service

- **Keep the database's clock right.** Every copy goes by it, and none notices if it goes back. A
  pass can then count as newer than a failure or a suspension that came after it.
- **Upgrade all the copies together,** since each makes its own checks of a request. A build from
  before voiding would count a voided pass, so stop any such copy before a test is voided. It won't
  start again on an upgraded database.
- **Supervisors issue every token,** so they're trusted not to use someone else's.
- **Changing `ADMIN_TOKEN` doesn't end a token that was issued for account 1.** Issue another.

### Sizes

A handover list and a permit's own reply have no pages, so they fail if they grow too large.

- A handover list works with 2,000 open permits that each name 100 isolations, all with the longest
  names. With 2,500 it gets 507. If each is also suspended and on offer, with the longest notes, it
  works with 1,500 and gets 507 with 2,000. A list of 8,000 small permits takes about 0.1 s.
- A permit can be read and extended with 200,000 air tests in its term. From about 500,000 those may
  get 500, but it's still on the handover list. The same numbers hold for suspensions. A permit that
  can't be read can't be suspended, resumed or handed over either, but it can be closed.
- Overruns add to both. A list works with 4,000 permits that each wait for 4,000 others, and gets
  507 at 5,000 of each. A permit can be read with 100,000 incompatible overruns nearby in its term,
  and gets 500 with 500,000.
- Voided tests count among a term's air tests. With 200,000 of them in one area, a handover list of
  50 areas takes about 0.6 s.
- A full page of `GET /isolations` gets 500 if 10,000 open permits each hold all 100. A `limit` of
  10 works.
