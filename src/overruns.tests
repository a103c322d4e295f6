import ./samples { job, period }

fn tenure(added_at: Minute, deleted_at: Minute?) -> Tenure { Tenure { added_at, deleted_at } }

test "a permit overruns in its gaps, and from its end once it's overdue" {
  term = Term { periods: [period(10, 20), period(20, 30), period(40, 50)], closed_at: none }
  window = period(0, 100)
  expect term.overruns(window, now: 49) == [period(30, 40)]
  expect term.overruns(window, now: 50) == [period(30, 40), period(50, 100)]
  expect term.overruns(period(35, 55), now: 50) == [period(35, 40), period(50, 55)]
  expect Term { ..term, closed_at: 60 }.overruns(window, now: 70)
    == [period(30, 40), period(50, 60)]
  expect Term { ..term, closed_at: 50 }.overruns(window, now: 70) == [period(30, 40)]
  expect Term { periods: [period(10, 20)], closed_at: 5 }.overruns(window, now: 70).is_empty()
}

test "an overrun only counts while both of the rules were in force" {
  rules = History {
    adjacent_areas: Map.of_pairs([
      ((AreaId(1), AreaId(2)), [tenure(0, 30), tenure(35, 35), tenure(40, none)]),
    ]),
    incompatible_kinds: Map.of_pairs([((KindId(1), KindId(2)), [tenure(20, 50)])]),
  }

  term = Term { periods: [period(0, 10)], closed_at: none }
  around = Surroundings {
    rules,
    neighbors: [Neighbor { permit_id: PermitId(1), job: job(2, 1), term }],
  }

  (window, now) = (period(0, 100), Minute(60))
  expect around.overruns_near(job(1, 2), window, now) == [period(20, 30), period(40, 50)]
  expect around.overruns_near(job(2, 2), window, now) == [period(20, 50)]
  expect around.overruns_near(each(job(3, 2), job(2, 1)), window, now).is_empty()
}
