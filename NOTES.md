# Notes

## Open questions

The spec is silent on these. Each has the answer that the service gives today.

- **Does a person approve a permit?** No. The service approves a request that passes its checks, and
  otherwise refuses it and saves nothing.
- **Must the prerequisites hold before a permit is approved?** No, since tomorrow's job can't have
  its air test today. The permit is approved, and its minutes become usable as the records come in.
  So approved doesn't mean usable.
- **Does an overdue permit keep incompatible work away?** No. It has no usable minutes after its
  planned end, so a neighbor may be approved then. It still holds its isolations, and is on every
  handover list until it's closed.
- **What if a supervisor adds a rule that approved permits would break?** The rule is refused, and
  the reply names the permits in one clash. The supervisor closes one and adds the rule again, which
  may bring up the next clash. The service doesn't choose which job to stop.
- **Must the incoming shift accept a permit?** No. A permit may run or be extended across a shift
  change, and stays with the crew that asked for it. A supervisor can extend or close it for them.
- **Is there a longest permit, or a longest life for an air test?** No. The crew and the technician
  choose them.
- **Is the minute in which an isolation is secured usable?** Yes. Securing, releasing and closing
  take effect from the start of the minute in which they're recorded, so a valve that's secured at
  09:00:58 counts from 09:00. It could count from 09:01 instead.
- **May a late air test make past minutes usable?** Yes, however late it's recorded, and even for a
  closed permit, since it counts from when it was taken. A pass could count from its recording.
- **Are `V-101`, `V 101` and `V101` the same equipment?** No, and nor are names with look-alike
  letters from different alphabets. Each can have its own isolation, and be released while the other
  is held. A register of equipment, kept by supervisors, would rule that out.

## Rules that must always hold

1. An isolation is never released while an open permit depends on it, even one past its planned end.
2. Incompatible jobs are never approved for overlapping times in the same or adjacent areas, whether
   by a request, an extension or a change to the rules.
3. A permit's usable minutes are exactly those when it's approved and not closed, each of its
   isolations is secured, and, if its kind of work needs one, the area's newest air test has passed
   and hasn't expired.
4. Time that has gone by is never approved afterward.
5. A handover list leaves out no open permit that begins before the shift ends, and no isolation
   that hasn't been released.
6. Only a technician records an isolation or an air test, only a supervisor sets the rules, and no
   crew changes another's permit.
7. The records that these rules rest on are never rewritten. No permit, period, isolation or air
   test is deleted, no value in one is changed once it's set, and a permit keeps its isolations.
8. A record's time doesn't depend on which copy of the server took it.

## Other rules

- Future minutes are judged by the records so far, so a new air test can change them.
- An air test covers its own area alone. Of tests taken in the same minute, the most cautious counts.
- An area is adjacent to itself, but not to its neighbor's neighbor. A kind of work can be made
  incompatible with itself.
- Closing a permit frees the rest of its time, and is how to withdraw one. It can't be reopened.
- An overdue permit can be extended from now on. The time that it overran stays unapproved.
- To alter a permit's area, kind or isolations, close it and ask again.
- A piece of equipment has one unreleased isolation at a time, which its jobs share. A permit may
  name one that isn't secured yet, but not one that's released.
- While an overdue permit holds an isolation, its earliest release time is null.
- A handover list shows what's open now, so there's none for a shift that has ended.
- Names of areas, kinds and equipment are compared without regard to case, extra spaces, invisible
  characters, the kind of dash or space, or a character's form, so `²` is `2`.
- Only a rule can be deleted, and nothing can be renamed.
- Each account has one role, and a supervisor can't act in the others. But supervisors issue every
  token, so they're trusted not to use someone else's. A new token ends the account's last one, but
  `ADMIN_TOKEN` works until that setting is changed.
- A crew can have 500 open permits, and a permit 100 isolations and 100 extensions. A name can have
  100 characters, and a description 1,000.
