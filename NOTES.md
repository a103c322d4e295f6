# Notes

## Open questions

None.

## Rules that must always hold

1. An isolation is never released while an open permit depends on it, even one past its planned end.
2. Incompatible jobs are never approved for overlapping times in the same or adjacent areas, whether
   by a request, an extension or a change to the rules.
3. A permit's usable minutes are exactly those when it's approved, not closed and not suspended,
   each of its isolations is secured, no incompatible job in the same or an adjacent area overruns,
   and, if its kind of work needs one, the area's newest air test that counts by then has passed and
   hasn't expired. A voided test doesn't count, but rule 9 keeps the past minutes that it cost.
4. Time that has gone by is never approved afterward.
5. A handover list leaves out no open permit that begins before the shift ends, and no isolation
   that hasn't been released.
6. Only a technician records an isolation or records or voids an air test, only a supervisor sets
   the rules or resumes or closes a suspended permit, and no crew changes another's permit, except
   by accepting an offer of it.
7. The records that these rules rest on are never rewritten. No permit, period, isolation or air
   test is deleted, no value in one is changed once it's set, and a permit keeps its isolations.
   A rule that's deleted is remembered, with its times.
8. A record's time doesn't depend on which copy of the server took it.
9. A minute that has gone by unusable never becomes usable, whatever is recorded, closed, extended,
   resumed, voided or deleted afterward.
10. A permit always has exactly one crew: the last to accept it, or else the one that requested it.
11. Nothing in a permit's history is ever changed or removed.
12. A voided pass is never taken to show that an area's air is safe.
13. An air test is voided once at most, and always shows who voided it, when and why.
14. No new permit is approved while an open one for the same kind of work in the same area is
    suspended.
15. Work that needs an air test is resumed only on a test taken after its latest suspension.
16. No write succeeds while ignoring a field in its body.

## Other rules

- No person approves a permit. The service approves a request that passes its checks, and otherwise
  refuses it and saves nothing. The prerequisites needn't hold yet.
- A permit overruns in each minute so far in which it has begun, isn't approved and isn't closed, so
  a gap before a late extension stays an overrun. One that's overdue is taken to overrun in every
  future minute, and any other to finish on time.
- An overrun doesn't stop a request, an extension or a new rule from being accepted.
- For overruns, a rule counts from the start of the minute in which it's added to the start of the
  one in which it's deleted. One that was deleted before the service kept them doesn't count.
- A new rule that approved permits would break is refused, and the reply names the permits in one
  clash. The supervisor chooses which to close.
- A permit may run or be extended across a shift change, and stays with its crew until another
  accepts it. The incoming shift doesn't have to.
- A permit that isn't closed can be suspended or handed over, even if it hasn't begun or is overdue.
- A permit is suspended from the start of that minute to the start of the one in which it's resumed,
  and until then in every future minute. Lost time isn't given back, and extending doesn't resume it.
- A suspended permit can be suspended again, which adds to its history. It stays suspended without a
  break from the first, and one resume ends them all.
- A suspended permit still holds its isolations, clashes, falls overdue and overruns. Its `status`,
  `standing` and `waiting_for` are unaffected.
- A request for suspended work is refused whatever its crew or its times, but any other refusal
  comes first.
- Work that needs an air test is resumed only if its area's air is safe now, by a test that was taken
  in a later minute than its latest suspension.
- A permit has one offer at most, to another crew, and a new one replaces it. An offer stands until
  it's accepted, replaced or withdrawn, or the permit is closed. Only an accepted one is remembered.
- A handover moves a permit to the new crew's quota, and leaves its times, isolations and any
  suspension. A crew that's at its quota can't accept, and the offer stands.
- When suspending, resuming or handing over, a 403 comes before a 400, and a 400 before any 409, of
  which `permit_closed` is the first.
- There's no longest permit.
- A new air test has to have been taken less than 24 hours before the current minute, and a pass has
  to expire at most 24 hours after it was taken. The 400 names `taken_at`, or else `expires_at`.
  Those limits don't apply to tests that are already stored.
- Securing, releasing and closing take effect from the start of the minute in which they're
  recorded, so a valve that's secured at 09:00:58 counts from 09:00.
- A passing air test counts from the minute in which it's recorded, and a failure from when it was
  taken. Of those that count, the newest is the last one taken. Recording late moves no expiry.
- Future minutes are judged by the records so far, so a new air test can change them.
- An air test covers its own area alone. Of tests taken in the same minute, the most cautious counts.
- Any technician can void any air test, however old, and that can't be undone. Permits and retests
  then go by the area's other tests, in past minutes too. No permit is suspended, resumed or closed.
- A minute stays unusable if it had gone by when a test was voided, and that test was its newest and
  had failed or expired. It gets the reason that the other tests give. If they'd call it safe, it's
  `air_test_failed` if it was lost to a failure, and otherwise `air_test_expired`.
- When voiding, a 403 comes before a 400, and a 400 before a 404 or a 409.
- An area is adjacent to itself, but not to its neighbor's neighbor. A kind of work can be made
  incompatible with itself.
- Closing a permit frees the rest of its time, and is how to withdraw one. It can't be reopened.
- An overdue permit can be extended from now on. The time that it overran stays unapproved.
- To alter a permit's area, kind or isolations, close it and ask again.
- A piece of equipment has one unreleased isolation at a time, which its jobs share. A permit may
  name one that isn't secured yet, but not one that's released.
- While an overdue permit holds an isolation, its earliest release time is null.
- A handover list shows what's open now, so there's none for a shift that has ended.
- Names of areas, kinds and equipment are compared without regard to case, extra spaces, invisible
  characters, the kind of dash or space, or a character's form, so `²` is `2`. For equipment, all
  spaces and dashes are ignored too. Twins that are already stored stay usable.
- When a write that takes no body is sent one, a 403 comes before its 400, and that before any 409.
- Only a rule can be deleted, and nothing can be renamed.
- Each account has one role, and a supervisor can't act in the others. But supervisors issue every
  token, so they're trusted not to use someone else's. A new token ends the account's last one, but
  `ADMIN_TOKEN` works until that setting is changed.
- A crew can have 500 open permits, and a permit 100 isolations and 100 extensions. A name can have
  100 characters, and a description 1,000. Each new one has to have something visible in it.
- A new name can't have a control character, or one of U+2028 to U+202E or U+2066 to U+2069, but
  stored names stay usable. A description or a note can have any character but NUL. A text that's
  refused gets 400, with its `field` and a rule that it broke.
