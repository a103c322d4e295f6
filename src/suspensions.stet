// The routes that stop a job without closing its permit. Its history is the only record of that.
import error
import json { Json }
import sql { Row }
import server/db { Tx }
import server/http
import server/verbs { Verbs }
import ./access { AccountId, PermitEvents, PermitId, Supervisor, Suspender }
import ./air_tests
import ./clashes { Job }
import ./inputs { Description, NoBody }
import ./minute_sets { MinuteSet }
import ./minutes { Minute, Period, covers }
import ./permit_events { Entry }
import ./permit_replies { Detail }
import ./permits

pub fn add_routes(edit router: http.Router<AccountId>) {
  router.change("POST /permits/:id/suspend", suspend)
  router.change("POST /permits/:id/resume", resume)
}

// A permit is suspended while the latest of these events is a `suspended`. Handovers are left out,
// since one neither begins a suspension nor ends it.
fn stops_and_starts() -> sql.Rows<PermitEvents> {
  access.permit_events().where("permit_event.event <> 'handed_over'")
}

// ## Which permits are suspended now

// The latest reason that a suspended permit was given to stop.
pub data Suspension is Json, Row { note: Text, at: Minute, by: AccountId }
pub data SuspensionRow is Row { permit_id: PermitId, suspension: Suspension }

data Candidate is Row { id: PermitId }

// Has a row for each of these permits that's suspended. Closing one adds nothing to its history, so
// it's for the caller to leave out those that are closed.
fn current(permits: sql.Rows<Candidate>) -> sql.Rows<SuspensionRow> {
  """
    select permit_id, note, recorded_at as at, recorded_by as by
    from {permits} candidate, lateral (
      select * from {stops_and_starts()} where permit_id = candidate.id
      order by permit_event.id desc limit 1) latest
    where event = 'suspended'
    """
}

pub fn load_current(edit tx: Tx, ids: [PermitId]) -> List<SuspensionRow> {
  permits: sql.Rows<Candidate> = "select unnest({ids}::bigint[]) as id"
  tx.all<SuspensionRow>("select * from {current(permits)} suspension")
}

// Returns the open permits for this job that are suspended, in order.
pub fn load_permits_stopping(edit tx: Tx, job: Job) -> List<PermitId> {
  open: sql.Rows<Candidate> = """
    select id from {access.permits()}
    where area_id = {job.area_id} and kind_id = {job.kind_id} and closed_at is null
    """
  tx.all<PermitId>("select permit_id from {current(open)} suspension order by permit_id")
}

// ## When a permit was suspended

// The time that one suspension lasted. It ends when the permit is resumed, or as the next begins.
pub data SuspendedSpan is Row { permit_id: PermitId, suspended_at: Minute, ended_at: Minute? }

spec fn is_suspended(spans: [SuspendedSpan], minute: Minute) -> Bool {
  any span in spans {
    span.suspended_at <= minute and not (span.ended_at is some(ended_at) and ended_at <= minute)
  }
}

// Suspending or resuming a permit changes nothing about an earlier minute.
pub proof fn past_is_settled(
  spans: [SuspendedSpan],
  last: SuspendedSpan,
  minute: Minute,
  now: Minute,
) {
  require minute < now and last.ended_at is none
  claim is_suspended(spans + [SuspendedSpan { ..last, suspended_at: now }], minute)
    == is_suspended(spans, minute)
  claim is_suspended(spans + [SuspendedSpan { ..last, ended_at: now }], minute)
    == is_suspended(spans + [last], minute)
}

fn load_spans(edit tx: Tx, ids: [PermitId], window: Period) -> List<SuspendedSpan> {
  tx.all<SuspendedSpan>("""
    select permit_id, recorded_at as suspended_at, ended_at
    from (
      select permit_id, event, recorded_at,
        lead(recorded_at) over (partition by permit_id order by id) as ended_at
      from {stops_and_starts()} where permit_id = any({ids})) own
    where event = 'suspended'
      and greatest(recorded_at, {window.starts_at}) < least(ended_at, {window.ends_at})
    """)
}

// Returns the minutes of the window in which each of these permits is suspended.
pub fn suspended_minutes(edit tx: Tx, ids: [PermitId], window: Period) -> Map<PermitId, MinuteSet> {
  claim if succeeds {
    any load_spans(_, asked, during) returned found {
      during == window and every id, own in result {
        asked.has(id) and are_minutes_of(own, found.filter(span => span.permit_id == id), window)
      }
    }
  }

  spans = load_spans(edit tx, ids, window).group_by(span => span.permit_id)
  var by_permit = Map<PermitId, MinuteSet>()
  for id in ids { by_permit[id] = minutes_of(spans.get(id) else [], window) }
  by_permit
}

spec fn are_minutes_of(suspended: MinuteSet, spans: [SuspendedSpan], window: Period) -> Bool {
  every minute: Minute {
    covers(suspended.periods, minute) == (window.has(minute) and is_suspended(spans, minute))
  }
}

fn minutes_of(spans: [SuspendedSpan], window: Period) -> MinuteSet {
  claim are_minutes_of(result, spans, window)

  MinuteSet(spans.filter_map(span => window.part(span.suspended_at, span.ended_at)))
}

// ## Suspending and resuming

data NewSuspension is Json { note: Description }

fn suspend(suspender: Suspender, edit tx: Tx, new: NewSuspension) -> Detail {
  // No reason to stop an open permit is turned away, however that permit stands.
  claim after permits.find_open returned permit { permit_events.add(permit_id: permit.id) called }
  claim before permit_events.add(_, _, _, entry) {
    entry.event is :suspended and entry.note == some(new.note)
  }

  now = minutes.now(edit tx)
  permit = permits.find_open(edit tx, suspender.permit_id)
  entry = Entry { event: :suspended, at: now, by: suspender.id, note: new.note, from_crew_id: none }
  permit_events.add(edit tx, access.suspensions_of(suspender), permit.id, entry)
  permit_replies.find_detail(edit tx, permit.id, now)
}

fn resume(supervisor: Supervisor, edit tx: Tx, id: PermitId, _body: NoBody) -> Detail {
  now = minutes.now(edit tx)
  permit = permits.find_open(edit tx, id)
  suspension = permit.suspension
    else fail error.conflict("That permit isn't suspended.", code: "not_suspended")
  if permit.kind.needs_air_test {
    air_log = air_tests.load(edit tx, permit.area.id, Period { starts_at: now, ends_at: now + 1 })
    if not air_log.has_passed_retest(suspension.at, now) {
      fail error.conflict("The air has to pass a new test first.", code: "retest_needed")
    }
  }

  entry = Entry { event: :resumed, at: now, by: supervisor.id, note: none, from_crew_id: none }
  permit_events.add(edit tx, access.resumptions_for(supervisor), permit.id, entry)
  permit_replies.find_detail(edit tx, permit.id, now)
}
