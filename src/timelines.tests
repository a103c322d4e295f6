import ./access { IsolationId }
import ./air { Reading }
import ./samples { period }

fn valve(secured_at: Minute?) -> Isolation {
  Isolation {
    id: IsolationId(1),
    equipment: "V-101",
    secured_at,
    secured_by: none,
    released_at: none,
    released_by: none,
  }
}

fn sketch(needs: Prerequisites, window: Period) -> Text {
  stretches = needs.timeline(window).timeline
  stretches.map(stretch => "{Int(stretch.starts_at)} {stretch.state}").join(", ")
}

test "each stretch says what's missing, and neighbors that agree are joined" {
  needs = Prerequisites {
    term: Term { periods: [period(10, 35), period(35, 70), period(80, 100)], closed_at: 90 },
    suspended: MinuteSet([]),
    isolations: [valve(secured_at: 5), valve(secured_at: 20)],
    needs_air_test: true,
    air_log: air.Log([
      Reading { taken_at: 30, expires_at: 40, recorded_at: 30 },
      Reading { taken_at: 50, expires_at: none, recorded_at: 50 },
      Reading { taken_at: 60, expires_at: 200, recorded_at: 60 },
    ]),
    held_up: MinuteSet([]),
  }

  expect sketch(needs, period(10, 100))
    == "10 not_isolated, 20 air_untested, 30 usable, 40 air_test_expired, 50 air_test_failed, "
      + "60 usable, 70 not_approved, 80 usable, 90 closed"
  expect needs.timeline(period(10, 100)).usable_minutes == 30
  expect sketch(Prerequisites { ..needs, needs_air_test: false }, period(25, 75))
    == "25 usable, 70 not_approved"

  held_up = MinuteSet([period(65, 82), period(0, 33), period(5, 10), period(82, 85)])
  expect sketch(Prerequisites { ..needs, held_up }, period(10, 100))
    == "10 not_isolated, 20 air_untested, 30 neighbor_overdue, 33 usable, 40 air_test_expired, "
      + "50 air_test_failed, 60 usable, 65 neighbor_overdue, 70 not_approved, "
      + "80 neighbor_overdue, 85 usable, 90 closed"

  suspended = MinuteSet([period(15, 86), period(88, 200)])
  expect sketch(Prerequisites { ..needs, held_up, suspended }, period(10, 100))
    == "10 not_isolated, 15 suspended, 70 not_approved, 80 suspended, 86 usable, 88 suspended, "
      + "90 closed"
}

test "a permit of thousands of years takes one step" {
  whole = period(0, 4_000_000_000)
  term = Term { periods: [whole], closed_at: none }
  needs = Prerequisites {
    term,
    suspended: MinuteSet([]),
    isolations: [],
    needs_air_test: false,
    air_log: air.Log([]),
    held_up: MinuteSet([]),
  }

  expect needs.timeline(whole).usable_minutes == 4_000_000_000
}
