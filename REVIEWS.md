# Reviews

## 2027-01-08, at 6f45e66

**No bug found.** I ran the built server on Postgres 15, with the database's clock set by hand.

- 52 random runs of 220 steps agreed with a separate model of NOTES.md, in every minute of each
  permit and of two handover lists. They mixed late, tied and voided air tests with overruns,
  extensions, rule changes, isolations, suspensions and handovers.
- I tried strangers and wrong roles, odd text, ids and times up to the year 9999, repeated keys,
  paging through tied tests, 32 callers on two copies, dropped connections, a kill and a restart, and
  rewriting records in psql. A build from before voiding does refuse to start on the new tables.
- With 200,000 closed permits, 900 open ones and 500,000 air tests in 300 areas, each of the 13 calls
  that I timed took under 0.1 s.

### For the owner to decide

README.md or NOTES.md names each of these gaps, and I saw each happen. The riskiest are first.

1. **Should an air test have a longest life?** A pass that expired in a year, as a slip in the date
   would give, was accepted, and made a whole day's welding usable.
2. **Should equipment come from a register?** While a permit held `V-101`, a technician could plan,
   secure and release `V_101`, `V.101`, `V-0101` and `Valve 101`, and the permit stayed usable. But
   `V-11-1` was refused beside `V-1-11`, and `48V DC` beside `48V DC-`.
3. **Should a suspension stop a new request for the same job?** A technician suspended welding for
   gas. In that minute its crew asked for it again, and got a permit that was usable at once on the
   earlier pass, with no retest and no supervisor.
4. **Should voiding a retest warn anyone?** A permit was suspended at 10:20, and resumed on a 10:30
   pass that was then voided. It stayed `usable` until 12:00, on a pass from before the alarm. The
   ticket asks for that, but no reply says which permits have to be suspended again.
5. **Should voiding a failure give back past minutes?** This is the question in NOTES.md. A permit
   had 180 usable minutes from 09:00. At 10:20 a failure dated 09:00 was recorded, and voided in the
   same minute. That left 100, and 09:00–10:20 is `air_test_failed` for good, though it was usable at
   the time. The ticket's "as if it had never been recorded" would give 180. The order matters too:
   with a failure at 10:00 and a pass at 10:10, both voided at 10:20, such a permit has 170 if the
   failure is voided first, and otherwise 160. With no 10:10 pass at all it has 160.
6. **Is a warning enough for an old copy that's still running?** One showed 180 usable minutes on a
   voided pass, where the new build showed none.
7. **Should a supervisor be able to act as a technician?** One issued a technician's token and
   recorded a pass with it, which is shown as the technician's own.
8. **Should a permit that's too large to read still be suspendable?** With 2,000,000 air tests in its
   term, suspending got 500, though closing worked. Reading got 500 with 1,000,000. With 525,600,
   which is one a minute for a year, both worked here, so README.md's 500,000 isn't exact.
9. **Is a slow commit an acceptable exception to rule 9?** I held up a securing until its minute had
   ended. That minute was shown as `not_isolated` after it had gone by, and then as `usable`.

One harmless case that README.md leaves out: the server library keeps no reply of over 1 MB, so
repeating that write's `Idempotency-Key` gets 409 `already_done`. I saw it with a timeline of 20,000
stretches.
