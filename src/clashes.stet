// Decides which jobs may not go on at the same time.
import json { Json }
import ./access { AreaId, KindId }

pub data Job { area_id: AreaId, kind_id: KindId }

// A pair holds both ways, whichever order it's in.
pub data Rules is Json {
  adjacent_areas: Set<(AreaId, AreaId)>,
  incompatible_kinds: Set<(KindId, KindId)>,
}

fn has_pair<T: Key + Plain>(pairs: Set<(T, T)>, a: T, b: T) -> Bool {
  pairs.has((a, b)) or pairs.has((b, a))
}

pub fn Rules.keeps_apart(self, a: Job, b: Job) -> Bool {
  is_near = a.area_id == b.area_id or has_pair(@adjacent_areas, a.area_id, b.area_id)
  is_near and has_pair(@incompatible_kinds, a.kind_id, b.kind_id)
}
