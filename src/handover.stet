// The list that an incoming shift is handed.
import error
import format { Flat }
import json { Json }
import settings
import server/db { Tx }
import server/http { SignedIn }
import server/verbs { Verbs }
import ./access { AreaId }
import ./air
import ./air_tests
import ./isolations { Isolation, Report }
import ./minutes { Minute, Period }
import ./permit_rows { Detail, PermitRow }
import ./shifts { Rota }
import ./terms { Term }

// The list has to be complete as of one moment, so it has no pages, and gets more time instead.
pub fn add_routes(edit router: http.Router<Text>) {
  router.with(http.Options { cpu: 3s }, group => group.query("GET /handover", show))
}

// How an open permit stands as the shift begins. One that's `due` ends by then, so it will be
// overdue unless it's closed or extended.
type Standing = overdue | due | carried_over | starting

fn standing(term: Term, shift: Period, now: Minute) -> Standing {
  if term.status(now) is :overdue { return :overdue }
  if term.ends_at() <= shift.starts_at { return :due }
  if term.starts_at() < shift.starts_at { :carried_over } else { :starting }
}

data Entry is Json { standing: Standing, permit: Flat<Detail> }
data Handover is Json { shift: Period, permits: List<Entry>, isolations: List<Report> }

// The list is for the shift that has `at` in it, or else for the next to begin.
data Wanted is http.Query { at: Minute? = none }

fn Wanted.shift(self, rota: Rota, now: Minute) -> Period? {
  rota.shift_at(@at else (try rota.shift_at(now)).ends_at)
}

fn show(_: SignedIn<Text>, edit tx: Tx, wanted: Wanted) -> Handover {
  now = minutes.now()
  rota = settings.Given<Rota>.get()
  shift = error.check_field("at", wanted.shift(rota, now), "is out of range")

  // The list shows what's open now, so it would misreport a shift that's over.
  error.check(now < shift.ends_at, "That shift has ended.", code: "in_the_past")

  unreleased = tx.all<Isolation>("""
    select * from {access.isolations()} where released_at is null order by id
    """)

  Handover {
    shift,
    permits: entries(edit tx, shift, now),
    isolations: isolations.reports(edit tx, unreleased, now),
  }
}

fn entries(edit tx: Tx, shift: Period, now: Minute) -> List<Entry> {
  open = tx.all<PermitRow>("""
    select * from {access.permits()} where closed_at is null and exists (
      select 1 from {access.periods()}
      where period.permit_id = permit.id and period.starts_at < {shift.ends_at})
    order by id
    """)

  var air_logs = Map<AreaId, air.Log>()
  permit_rows.complete(edit tx, open).map(permit => {
    area_id = permit.area.id
    air_log = air_logs.get_or_insert_by(area_id, () => air_tests.load(edit tx, area_id, shift))
    Entry {
      standing: standing(permit.term, shift, now),
      permit: Flat(permit.detail(air_log, shift, now)),
    }
  })
}
