// The list that an incoming shift is handed.
import error
import format { Flat }
import json { Json }
import settings
import server/db { Tx }
import server/http { SignedIn }
import server/verbs { Verbs }
import ./access { AreaId, PermitId }
import ./air
import ./air_tests
import ./clashes { Job }
import ./isolations { Isolation, Report }
import ./minute_sets { MinuteSet }
import ./minutes { Minute, Period }
import ./neighbors
import ./overruns { Delays }
import ./permit_replies { Detail }
import ./permit_rows { Permit, PermitRow }
import ./shifts { Rota }
import ./suspensions
import ./terms { Term }

// The list has to be complete as of one moment, so it has no pages, and gets more time instead.
pub fn add_routes(edit router: http.Router<Text>) {
  router.with(http.Options { cpu: 3s }, group => group.query("GET /handover", show))
}

// How an open permit stands as the shift begins. One that's `due` ends by then, so it will be
// overdue unless it's closed or extended.
type Standing = overdue | due | carried_over | starting

spec fn stands_as(term: Term, shift: Period, now: Minute, shown: Standing) -> Bool {
  has_time_left = any period in term.periods { period.ends_at > now }
  runs_before_change = any period in term.periods { period.starts_at < shift.starts_at }
  runs_after_change = any period in term.periods { period.ends_at > shift.starts_at }
  match shown {
    :overdue => not has_time_left
    :due => has_time_left and not runs_after_change
    :carried_over => has_time_left and runs_before_change and runs_after_change
    :starting => has_time_left and not runs_before_change
  }
}

fn standing(term: Term, shift: Period, now: Minute) -> Standing {
  claim if term.closed_at is none { stands_as(term, shift, now, result) }

  // The incoming shift is never told that a job is over when it may still go on in their time.
  claim every minute: Minute {
    if result is :overdue | :due and minute >= now and shift.has(minute) {
      not term.approves(minute)
    }
  }

  if term.status(now) is :overdue { return :overdue }
  if term.ends_at() <= shift.starts_at { return :due }
  if term.starts_at() < shift.starts_at { :carried_over } else { :starting }
}

data Entry is Json { standing: Standing, permit: Flat<Detail> }
data Handover is Json { shift: Period, permits: List<Entry>, isolations: List<Report> }

// The list is for the shift that has `at` in it, or else for the next to begin.
data Wanted is http.Query { at: Minute? = none }

fn Wanted.shift(self, rota: Rota, now: Minute) -> Period? {
  claim if result is some(shift) {
    rota.is_shift(shift) and match @at {
      some(at) => shift.has(at)
      none => rota.shift_at(now) is some(current) and shift.starts_at == current.ends_at
    }
  }

  rota.shift_at(@at else (try rota.shift_at(now)).ends_at)
}

fn show(_: SignedIn<Text>, edit tx: Tx, wanted: Wanted) -> Handover {
  // Nothing that the two queries find is left out.
  claim if succeeds {
    any load_open(_, shift) returned open {
      shift == result.shift
        and result.permits.size == open.size
        and every i, permit in open { result.permits[i].permit.value.summary.value.id == permit.id }
    }
  }

  claim if succeeds {
    any load_unreleased returned unreleased {
      result.isolations.size == unreleased.size
        and every i, isolation in unreleased { result.isolations[i].isolation.value == isolation }
    }
  }

  // It's all judged as of now, and by the air tests, overruns and suspensions of the list's shift.
  claim before entries(_, air_logs, delays, suspended, shift, as_of) {
    (any minutes.now returned now { as_of == now })
      and (any load_open(_, listed) returned _ { listed == shift })
      and any load_air(_, _, window) returned loaded {
        window == shift and identical(air_logs, loaded)
      }
      and any neighbors.delays(_, _, window, at) returned loaded {
        window == shift and at == as_of and identical(delays, loaded)
      }
      and any suspensions.suspended_minutes(_, _, window) returned loaded {
        window == shift and identical(suspended, loaded)
      }
  }

  claim if succeeds {
    any minutes.now returned now {
      every report in result.isolations { report.is_right(now) }
    }
  }

  now = minutes.now(edit tx)
  rota = settings.Given<Rota>.get()
  shift = error.check_field("at", wanted.shift(rota, now), "is out of range")

  // The list shows what's open now, so it would misreport a shift that's over.
  error.check(now < shift.ends_at, "That shift has ended.", code: "in_the_past")

  unreleased = load_unreleased(edit tx)
  open = permit_rows.complete(edit tx, load_open(edit tx, shift))
  delays = neighbors.delays(edit tx, open.map(permit => permit.job()), shift, now)
  suspended = suspensions.suspended_minutes(edit tx, open.map(permit => permit.id), shift)
  Handover {
    shift,
    permits: entries(open, load_air(edit tx, open, shift), delays, suspended, shift, now),
    isolations: isolations.reports(edit tx, unreleased, now),
  }
}

fn load_unreleased(edit tx: Tx) -> List<Isolation> {
  tx.all<Isolation>("select * from {access.isolations()} where released_at is null order by id")
}

fn load_open(edit tx: Tx, shift: Period) -> List<PermitRow> {
  tx.all<PermitRow>("""
    select * from {permit_rows.all()} permit where closed_at is null and exists (
      select 1 from {access.periods()}
      where period.permit_id = permit.id and period.starts_at < {shift.ends_at})
    order by id
    """)
}

fn load_air(edit tx: Tx, permits: [Permit], shift: Period) -> Map<AreaId, air.Log> {
  claim if succeeds {
    every area_id, air_log in result {
      any air_tests.load(_, area, window) returned loaded {
        area == area_id and window == shift and identical(loaded, air_log)
      }
    }
  }

  var air_logs = Map<AreaId, air.Log>()
  for permit in permits {
    area_id = permit.area.id
    if not air_logs.has(area_id) { air_logs[area_id] = air_tests.load(edit tx, area_id, shift) }
  }

  air_logs
}

fn entries(
  open: [Permit],
  air_logs: Map<AreaId, air.Log>,
  delays: Map<Job, Delays>,
  suspended: Map<PermitId, MinuteSet>,
  shift: Period,
  now: Minute,
) -> List<Entry> {
  claim result.size == open.size and every i, permit in open {
    result[i].standing == standing(permit.term, shift, now)
      and result[i].permit.value.summary.value.status == permit.term.status(now)
      and air_logs.get(permit.area.id) is some(air_log)
      and delays.get(permit.job()) is some(own_delays)
      and suspended.get(permit.id) is some(own_minutes)
      and result[i].permit.value.shows(permit, air_log, own_delays, own_minutes, shift)
  }

  open.map(permit => Entry {
    standing: standing(permit.term, shift, now),
    permit: Flat(
      Detail(
        permit,
        air_logs[permit.area.id],
        delays[permit.job()],
        suspended[permit.id],
        shift,
        now,
      )
    ),
  })
}
