# Notes

## Open questions

None.

## Rules that must always hold

1. An isolation is never released while an open permit depends on it, even one past its planned end.
2. Incompatible jobs are never approved for overlapping times in the same or adjacent areas, whether
   by a request, an extension or a change to the rules.
3. A permit's usable minutes are exactly those when it's approved, not closed and not suspended,
   each of its isolations is secured, no incompatible job in the same or an adjacent area overruns,
   and, if its kind of work needs one, the area's newest air test that counts by then has passed and
   hasn't expired. A voided test doesn't count, so a voided pass never shows that the air is safe,
   but rule 4 keeps the past minutes that such a test cost.
4. Time that has gone by is never approved afterward, and a minute that has gone by unusable never
   becomes usable, whatever is recorded, closed, extended, resumed, voided or deleted.
5. A handover list leaves out no open permit that begins before the shift ends, and no isolation
   that hasn't been released.
6. Only a technician records an isolation or records or voids an air test, only a supervisor sets
   the rules or resumes or closes a suspended permit, and no crew changes another's permit, except
   by accepting an offer of it.
7. The records are never rewritten. No permit, period, isolation, air test or event in a permit's
   history is deleted, no value in one is changed once it's set, and a permit keeps its isolations.
   An air test is voided once at most, and always shows who voided it, when and why. A rule that's
   deleted is remembered, with its times.
8. A record's time doesn't depend on which copy of the server took it.
9. A permit always has exactly one crew: the last to accept it, or else the one that requested it.
10. No new permit is approved, for any crew or any times, while an open one for the same kind of
    work in the same area is suspended.
11. Work that needs an air test is resumed only if its area's air is safe now, by a test that was
    taken in a later minute than its latest suspension.
12. No write succeeds while ignoring a field in its body.

## Other rules

### Permits

- A permit's prerequisites needn't hold when it's approved, so it may name an isolation that isn't
  secured yet, though not one that's released. A request that's refused saves nothing.
- A permit may be of any length. It may run or be extended across a shift change, with the same
  crew.
- An overdue permit can be extended from now on.
- Closing a permit frees the rest of its time, and is how to withdraw one. To alter its area, kind
  or isolations, close it and ask again.
- Securing, releasing, closing, suspending and resuming take effect from the start of the minute in
  which they're recorded, so a valve that's secured at 09:00:58 counts from 09:00.
- Future minutes are judged by the records so far, so a new record can change them.
- A handover list shows what's open now, so there's none for a shift that has ended.

### Clashes and overruns

- An area isn't adjacent to its neighbor's neighbor. A kind of work can be incompatible with itself.
- When a new rule is refused, the reply names the permits in one clash. The supervisor chooses which
  to close.
- A permit overruns in each minute so far in which it has begun, isn't approved and isn't closed, so
  a gap before a late extension stays an overrun. One that's overdue is taken to overrun in every
  future minute, and any other to finish on time. An overrun is never a clash.
- For overruns, a rule counts from the start of the minute in which it's added to the start of the
  one in which it's deleted. One that was deleted before the service kept them doesn't count.

### Suspensions and handovers

- A permit that isn't closed can be suspended or handed over, even if it hasn't begun or is overdue.
- A permit stays suspended without a break until it's resumed, even if it's extended, handed over or
  suspended again, and one resume ends all of its suspensions. Meanwhile it clashes, falls overdue
  and overruns like any other open permit.
- A permit has one offer at most. It stands until it's accepted, replaced or withdrawn, or the
  permit is closed. Only an accepted one is remembered.
- A handover moves a permit to the new crew's quota. A crew that's at its quota can't accept, and
  the offer stands.

### Air tests

- A failure counts from when it was taken. Of the tests that count, the newest is the last one
  taken, and of those taken in the same minute, the most cautious. Recording late moves no expiry.
- An air test covers its own area alone.
- Any technician can void any air test, however old. Permits and retests then go by the area's other
  tests, in past minutes too.
- A past minute is lost to a voided test if that was its newest, and had failed or expired. It gets
  the reason that the other tests give. If they'd call it safe, it's `air_test_failed` if it was
  lost to a failure, and otherwise `air_test_expired`.

### Names, limits and refusals

- Each account has one role, and a supervisor can't act in the others. A new token ends the
  account's last one, but `ADMIN_TOKEN` works until that setting is changed.
- Only a rule can be deleted, and nothing can be renamed.
- A piece of equipment has one unreleased isolation at a time, which its jobs share.
- Names of areas, kinds and equipment are compared without regard to case, extra spaces, invisible
  characters, the kind of dash or space, or a character's form, so `²` is `2`.
- A crew can have 500 open permits, and a permit 100 isolations and 100 extensions.
- A name can have 100 characters, but no control character, nor one of U+2028 to U+202E or U+2066 to
  U+2069. A description or a note can have 1,000, of any character but NUL. Each has to have
  something visible in it. A text that's refused gets 400, with its `field` and a rule that it
  broke.
- An air test that's too old gets a 400 that names `taken_at`, and otherwise a pass that lasts too
  long gets one that names `expires_at`.
- The rules on texts, twin names and air tests' dates refuse only new records. Stored ones are
  usable.
- Of several reasons to refuse a write, a 403 comes first, then a 400 for the form of its body or
  for an offer's `crew_id`, and then any 409, of which `permit_closed` is the first and
  `work_suspended` the last. A 404 comes after the body's form is checked, unless the permit that's
  missing would have decided who may call.
