# Notes

## Open questions

The spec is silent on these. Each has the answer that the service gives today.

- **Does a person approve a permit?** No. The service approves a request that passes its checks, and
  otherwise refuses it and saves nothing.
- **Must the prerequisites hold before a permit is approved?** No, since tomorrow's job can't have
  its air test today. The permit is approved, and its minutes become usable as the records come in.
  So approved doesn't mean usable.
- **Does an overdue permit keep incompatible work away?** No. It has no usable minutes after its
  planned end, so a neighbor may be approved then. It still holds its isolations, and is on every
  handover list until it's closed.
- **What if a supervisor adds a rule that approved permits would break?** The rule is refused, and
  the reply names the permits. The supervisor closes one and adds the rule again. The service
  doesn't choose which job to stop.
- **Must the incoming shift accept a permit?** No. A permit may run or be extended across a shift
  change, and stays with the crew that asked for it. A supervisor can extend or close it for them.

## Rules that must always hold

1. An isolation is never released while an open permit depends on it, even one past its planned end.
2. Incompatible jobs are never approved for overlapping times in the same or adjacent areas, whether
   by a request, an extension or a change to the rules.
3. A permit's usable minutes are exactly those when it's approved and not closed, each of its
   isolations is secured, and, if its kind of work needs one, the area's newest air test has passed
   and hasn't expired.
4. Time that has gone by is never approved afterward.
5. A handover list leaves out no open permit that begins before the shift ends, and no isolation
   that hasn't been released.
6. Only a technician records an isolation or an air test, only a supervisor sets the rules, and no
   crew changes another's permit.
