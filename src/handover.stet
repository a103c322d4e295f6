// The list that an incoming shift is handed.
import error
import format { Flat }
import json { Json }
import settings
import server/db { Tx }
import server/http { SignedIn }
import server/verbs { Verbs }
import ./access { AccountId }
import ./circumstances { Circumstances }
import ./isolations { Isolation, Report }
import ./minutes { Minute, Period }
import ./permit_replies { Detail }
import ./permit_rows { Permit, PermitRow }
import ./shifts { Rota }
import ./terms { Term }

// The list has to be complete as of one moment, so it has no pages, and gets more time instead.
pub fn add_routes(edit router: http.Router<AccountId>) {
  router.with(http.Options { cpu: 3s }, group => group.query("GET /handover", show))
}

// How an open permit stands as the shift begins. One that's `due` ends by then, so it will be
// overdue unless it's closed or extended.
type Standing = overdue | due | carried_over | starting

spec fn stands_as(term: Term, shift: Period, now: Minute, shown: Standing) -> Bool {
  has_time_left = any period in term.periods { period.ends_at > now }
  runs_before_change = any period in term.periods { period.starts_at < shift.starts_at }
  runs_after_change = any period in term.periods { period.ends_at > shift.starts_at }
  match shown {
    :overdue => not has_time_left
    :due => has_time_left and not runs_after_change
    :carried_over => has_time_left and runs_before_change and runs_after_change
    :starting => has_time_left and not runs_before_change
  }
}

fn standing(term: Term, shift: Period, now: Minute) -> Standing {
  claim if term.closed_at is none { stands_as(term, shift, now, result) }

  // The incoming shift is never told that a job is over when it may still go on in their time.
  claim every minute: Minute {
    if result is :overdue | :due and minute >= now and shift.has(minute) {
      not term.approves(minute)
    }
  }

  if term.status(now) is :overdue { return :overdue }
  if term.ends_at() <= shift.starts_at { return :due }
  if term.starts_at() < shift.starts_at { :carried_over } else { :starting }
}

data Entry is Json { standing: Standing, permit: Flat<Detail> }
data Handover is Json { shift: Period, permits: List<Entry>, isolations: List<Report> }

// The list is for the shift that has `at` in it, or else for the next to begin.
data Wanted is http.Query { at: Minute? = none }

fn Wanted.shift(self, rota: Rota, now: Minute) -> Period? {
  claim if result is some(shift) {
    rota.is_shift(shift) and match @at {
      some(at) => shift.has(at)
      none => rota.shift_at(now) is some(current) and shift.starts_at == current.ends_at
    }
  }

  rota.shift_at(@at else (try rota.shift_at(now)).ends_at)
}

fn show(_: SignedIn<AccountId>, edit tx: Tx, wanted: Wanted) -> Handover {
  // Nothing that the two queries find is left out.
  claim if succeeds {
    any load_open(_, shift) returned open {
      shift == result.shift
        and result.permits.size == open.size
        and every i, permit in open { result.permits[i].permit.value.summary.value.id == permit.id }
    }
  }

  claim if succeeds {
    any load_unreleased returned unreleased {
      result.isolations.size == unreleased.size
        and every i, isolation in unreleased { result.isolations[i].isolation.value == isolation }
    }
  }

  // It's all judged as of now, and by the air tests, overruns and suspensions of the list's shift.
  claim before entries(_, around) {
    (any minutes.now returned now { around.now == now })
      and (any load_open(_, shift) returned _ { around.window == shift })
      and any circumstances.load returned loaded { identical(around, loaded) }
  }

  claim if succeeds {
    any minutes.now returned now {
      every report in result.isolations { report.is_right(now) }
    }
  }

  now = minutes.now(edit tx)
  rota = settings.Given<Rota>.get()
  shift = error.check_field("at", wanted.shift(rota, now), "is out of range")

  // The list shows what's open now, so it would misreport a shift that's over.
  error.check(now < shift.ends_at, "That shift has ended.", code: "in_the_past")

  unreleased = load_unreleased(edit tx)
  open = permit_rows.complete(edit tx, load_open(edit tx, shift))
  Handover {
    shift,
    permits: entries(open, circumstances.load(edit tx, open, shift, now)),
    isolations: isolations.reports(edit tx, unreleased, now),
  }
}

fn load_unreleased(edit tx: Tx) -> List<Isolation> {
  tx.all<Isolation>("select * from {access.isolations()} where released_at is null order by id")
}

fn load_open(edit tx: Tx, shift: Period) -> List<PermitRow> {
  tx.all<PermitRow>("""
    select * from {permit_rows.all()} permit where closed_at is null and exists (
      select 1 from {access.periods()}
      where period.permit_id = permit.id and period.starts_at < {shift.ends_at})
    order by id
    """)
}

// The window of the circumstances is the shift.
fn entries(open: [Permit], around: Circumstances) -> List<Entry> {
  claim result.size == open.size and every i, permit in open {
    result[i].standing == standing(permit.term, around.window, around.now)
      and result[i].permit.value.shows(permit, around)
  }

  open.map(permit => Entry {
    standing: standing(permit.term, around.window, around.now),
    permit: Flat(Detail(permit, around)),
  })
}
