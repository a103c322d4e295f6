import ./samples { job }

// Areas 1, 2 and 3 are in a row. Kind 1 is incompatible with kind 2, and kind 3 with itself.
fn sample_rules() -> Rules {
  Rules {
    adjacent_areas: Set.of([(AreaId(1), AreaId(2)), (AreaId(2), AreaId(3))]),
    incompatible_kinds: Set.of([(KindId(1), KindId(2)), (KindId(3), KindId(3))]),
  }
}

test "incompatible kinds are kept apart in the same area and the next, but no further" {
  rules = sample_rules()
  expect rules.keeps_apart(job(1, 1), job(1, 2))
  expect rules.keeps_apart(job(1, 2), job(2, 1)) and rules.keeps_apart(job(2, 1), job(1, 2))
  expect rules.keeps_apart(job(1, 3), job(2, 3))
  expect not rules.keeps_apart(job(1, 1), job(3, 2))
  expect not rules.keeps_apart(job(1, 1), job(1, 1))
}
