# Reviews

## 2027-01-08, at 6f45e66

**No bug found.** I ran the built server on Postgres 15, with the database's clock set by hand.

- 52 random runs of 220 steps agreed with a separate model of NOTES.md, in every minute of each
  permit and of two handover lists. They mixed late, tied and voided air tests with overruns,
  extensions, rule changes, isolations, suspensions and handovers.
- I tried strangers and wrong roles, odd text, ids and times up to the year 9999, repeated keys,
  paging through tied tests, 32 callers on two copies, dropped connections, a kill and a restart, and
  rewriting records in psql. A build from before voiding does refuse to start on the new tables.
- With 200,000 closed permits, 900 open ones and 500,000 air tests in 300 areas, each of the 13 calls
  that I timed took under 0.1 s.

### For the owner to decide

README.md or NOTES.md names each of these gaps, and I saw each happen. The riskiest are first.

1. **Should an air test have a longest life?** A pass that expired in a year, as a slip in the date
   would give, was accepted, and made a whole day's welding usable.
2. **Should equipment come from a register?** While a permit held `V-101`, a technician could plan,
   secure and release `V_101`, `V.101`, `V-0101` and `Valve 101`, and the permit stayed usable. But
   `V-11-1` was refused beside `V-1-11`, and `48V DC` beside `48V DC-`.
3. **Should a suspension stop a new request for the same job?** A technician suspended welding for
   gas. In that minute its crew asked for it again, and got a permit that was usable at once on the
   earlier pass, with no retest and no supervisor.
4. **Should voiding a retest warn anyone?** A permit was suspended at 10:20, and resumed on a 10:30
   pass that was then voided. It stayed `usable` until 12:00, on a pass from before the alarm. The
   ticket asks for that, but no reply says which permits have to be suspended again.
5. **Should voiding a failure give back past minutes?** This is the question in NOTES.md. A permit
   had 180 usable minutes from 09:00. At 10:20 a failure dated 09:00 was recorded, and voided in the
   same minute. That left 100, and 09:00–10:20 is `air_test_failed` for good, though it was usable at
   the time. The ticket's "as if it had never been recorded" would give 180. The order matters too:
   with a failure at 10:00 and a pass at 10:10, both voided at 10:20, such a permit has 170 if the
   failure is voided first, and otherwise 160. With no 10:10 pass at all it has 160.
6. **Is a warning enough for an old copy that's still running?** One showed 180 usable minutes on a
   voided pass, where the new build showed none.
7. **Should a supervisor be able to act as a technician?** One issued a technician's token and
   recorded a pass with it, which is shown as the technician's own.
8. **Should a permit that's too large to read still be suspendable?** With 2,000,000 air tests in its
   term, suspending got 500, though closing worked. Reading got 500 with 1,000,000. With 525,600,
   which is one a minute for a year, both worked here, so README.md's 500,000 isn't exact.
9. **Is a slow commit an acceptable exception to rule 9?** I held up a securing until its minute had
   ended. That minute was shown as `not_isolated` after it had gone by, and then as `usable`.

One harmless case that README.md leaves out: the server library keeps no reply of over 1 MB, so
repeating that write's `Idempotency-Key` gets 409 `already_done`. I saw it with a timeline of 20,000
stretches.

## 2027-01-08, a second review, at 83001d8

**No bug found.** I ran the built server on Postgres 15, and tried what the first review hadn't.

- Records kept their values through an upgrade from the first build (45cab73), and through a dump
  and restore. A held isolation still couldn't be released on the restored copy, even in psql.
- A proxy lost 650 of the database's answers, including to commits. Each of 450 writes was retried
  under its key, and none was lost or saved twice. Without keys, none was saved twice either.
- Open psql transactions at three isolation levels raced requests, and no clash or wrong release got
  through. Bursts of 200 callers, with an alarm's suspensions and failed tests, had no failures.
- With 300,000 isolations, and a million uses of them by 200,000 old permits, no call that I timed
  alone took over 0.2 s. A handover list of 8,000 permits, half of them overdue, took 0.8 s with 200
  areas and 30 kinds.
- I also tried README.md's example, odd `SHIFT_CHANGES`, doubled and misspelled fields, time offsets,
  one key used by two crews, and a token that was replaced while its request was arriving.

### For the owner to decide

I saw each of these happen, and none breaks a stated rule. The riskiest are first, and the numbers
go on from the list above.

10. **Should a mistaken securing be voidable, like an air test?** Securing the wrong isolation took
    a permit from no usable minutes to 480. It can't be undone, and while a permit holds it, it can't
    be released or planned again. I suspended that permit, but another crew then named the same
    isolation and was usable at once. Nor is there a way to record that a secured valve has failed.
11. **Should a route that takes no body refuse one?** At 09:00, securing with a `secured_at` of 11:00
    got 200, and made work usable from 09:00. Closing with a `closed_at` of 12:00 closed the permit
    at 09:00 for good, and its isolation became `free`. The replies do show 09:00, but routes that
    take a body answer an unknown field with 400.
12. **Should a failure that stops nothing get a warning?** An area had a pass from 09:00. At 09:30 a
    failure was recorded with last year's date by a slip. It got 201, welding stayed `usable` until
    16:00, and the handover list didn't mention it. The same goes for a rightly dated failure in an
    adjacent area that has no permit.
13. **Should the service notice its clock going back?** README.md only says to keep it right. I
    recorded a pass at 10:00, set the database's clock back a minute, and recorded a failure. That
    was dated 09:59, so the pass counted as newer, and welding was `usable` from 10:00 to 16:00.
14. **Should a supervisor be able to retire a kind of work?** `Hot work` that was added with
    `needs_air_test` false couldn't be changed, deleted or added again. A crew could still choose
    it, and was `usable` in an area whose air test had failed.
15. **Should a second reason for a suspension be kept?** A lift was suspended for `wind`. Suspending
    it for `cracked sling` got 409, and left nothing in its history. One resume then cleared it.
16. **Should accepting say which offer is meant?** A crew read an offer with the note `Line drained`,
    which was then replaced by `Line still live`. They accepted, and the history has them signing for
    the note that they hadn't read. After that, neither the permit nor the handover list shows it.
17. **Should changing `ADMIN_TOKEN` end every token of that account?** Another supervisor issued a
    token for account 1. It still worked after the setting was changed and the server restarted.
18. **Which list should a crew get just after the change?** At 17:59, `GET /handover` gave the night
    shift's, with a job `carried_over`. At 18:00 it gave the next morning's, where that job was `due`
    with no usable minutes. The incoming crew has to know to pass `at`.

One limit that README.md leaves out: a full page of `GET /isolations` got 500 when 10,000 open
permits each held all 100 of them. It worked with 5,000 permits, or with `limit=10`.
