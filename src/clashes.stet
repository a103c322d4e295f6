// Decides which jobs may not go on at the same time.
import json { Json }
import sql { Row }
import ./access { AreaId, KindId, PermitId }
import ./minutes { Minute, Period }

pub data Job is Row { area_id: AreaId, kind_id: KindId }

// A pair holds both ways, whichever order it's in.
pub data Rules is Json {
  adjacent_areas: Set<(AreaId, AreaId)>,
  incompatible_kinds: Set<(KindId, KindId)>,
}

fn has_pair<T: Key + Plain>(pairs: Set<(T, T)>, a: T, b: T) -> Bool {
  pairs.has((a, b)) or pairs.has((b, a))
}

pub fn Rules.keeps_apart(self, a: Job, b: Job) -> Bool {
  is_near = a.area_id == b.area_id or has_pair(@adjacent_areas, a.area_id, b.area_id)
  is_near and has_pair(@incompatible_kinds, a.kind_id, b.kind_id)
}

// A period in which a permit's job is approved.
pub data Slot is Row { permit_id: PermitId, job: Job, period: Period }

// The rule in the spec's words, which the claims are measured against.
pub spec fn clash(rules: Rules, a: Slot, b: Slot) -> Bool {
  (here, there) = (a.job.area_id, b.job.area_id)
  (ours, theirs) = (a.job.kind_id, b.job.kind_id)
  (here == there
      or rules.adjacent_areas.has((here, there))
      or rules.adjacent_areas.has((there, here)))
    and (rules.incompatible_kinds.has((ours, theirs))
      or rules.incompatible_kinds.has((theirs, ours)))
    and any minute: Minute {
      a.period.starts_at <= minute < a.period.ends_at
        and b.period.starts_at <= minute < b.period.ends_at
    }
}

// Returns the permits that stand in the way of `wanted`.
pub fn Rules.obstacles(self, wanted: Slot, approved: [Slot]) -> Set<PermitId> {
  claim every id: PermitId {
    result.has(id) == any slot in approved { slot.permit_id == id and clash(self, wanted, slot) }
  }

  var found = Set<PermitId>()
  for slot in approved {
    if wanted.period.overlaps(slot.period) and @keeps_apart(wanted.job, slot.job) {
      found.add(slot.permit_id)
    }
  }

  found
}

pub spec fn none_clash(rules: Rules, slots: [Slot]) -> Bool {
  every i in 0..slots.size {
    every earlier in slots[..i] { not clash(rules, slots[i], earlier) }
  }
}

spec fn is_in_a_clash(rules: Rules, slots: [Slot], id: PermitId, among: Set<PermitId>) -> Bool {
  any i in 0..slots.size {
    slots[i].permit_id == id and any j in 0..slots.size {
      j != i and among.has(slots[j].permit_id) and clash(rules, slots[i], slots[j])
    }
  }
}

// Returns the permits in one clash, or none if they could all be approved under these rules.
pub fn Rules.find_clash(self, slots: [Slot]) -> Set<PermitId>? {
  claim (result is none) == none_clash(self, slots)

  // It names one permit, and all of the earlier ones that it clashes with.
  claim if result is some(named) {
    any i in 0..slots.size {
      every id: PermitId {
        named.has(id)
          == (id == slots[i].permit_id or any earlier in slots[..i] {
            earlier.permit_id == id and clash(self, slots[i], earlier)
          })
      }
    }
  }

  // Whichever of them a supervisor closes, that ends a real clash.
  claim if result is some(named) {
    every id in named { is_in_a_clash(self, slots, id, among: named) }
  }

  // Many permits share a job, so the rules are only looked up for each job.
  var periods_by_job = Map<Job, List<Period>>()
  for i, slot in slots {
    invariant every earlier in slots[..i] {
      periods_by_job.get(earlier.job) is some(periods) and periods.has(earlier.period)
    }

    invariant every job, periods in periods_by_job {
      every period in periods {
        any earlier in slots[..i] { earlier.job == job and earlier.period == period }
      }
    }

    is_blocked = periods_by_job.any((job, periods) => {
      @keeps_apart(slot.job, job) and periods.any(period => slot.period.overlaps(period))
    })

    if is_blocked {
      var permits = @obstacles(slot, slots[..i])
      permits.add(slot.permit_id)
      return permits
    }

    periods_by_job.get_or_insert(slot.job, []).push(slot.period)
  }

  none
}

// Whichever of two crews asks first, the other is refused.
pub proof fn order_does_not_matter(rules: Rules, a: Slot, b: Slot) {
  claim rules.obstacles(a, [b]).has(b.permit_id) == rules.obstacles(b, [a]).has(a.permit_id)
}
