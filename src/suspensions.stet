// The routes that stop a job without closing its permit. Its history is the only record of that.
import error
import json { Json }
import sql { Row }
import server/db { Tx }
import server/http
import server/verbs { Verbs }
import ./access { PermitId, PersonId, Supervisor, Suspender }
import ./air_tests
import ./clashes { Job }
import ./inputs { Description, NoBody }
import ./minute_sets { MinuteSet }
import ./minutes { Minute, Period, covers }
import ./permit_events { Entry }
import ./permit_replies { Detail }
import ./permits

pub fn add_routes(edit router: http.Router<Text>) {
  router.change("POST /permits/:id/suspend", suspend)
  router.change("POST /permits/:id/resume", resume)
}

pub data Suspension is Json, Row { note: Text, at: Minute, by: PersonId }
pub data SuspensionRow is Row { permit_id: PermitId, suspension: Suspension }

// Returns the latest suspension of each of these that's suspended. Closing one doesn't resume it.
pub fn load_unresumed(edit tx: Tx, ids: [PermitId]) -> List<SuspensionRow> {
  tx.all<SuspensionRow>("""
    select permit_id, note, recorded_at as at, recorded_by as by
    from unnest({ids}::bigint[]) wanted (id), lateral (
      select * from {access.permit_events()} where permit_id = wanted.id and event <> 'handed_over'
      order by permit_event.id desc limit 1) latest
    where event = 'suspended'
    """)
}

// Returns the open permits for this job that are suspended, in order.
pub fn load_suspended(edit tx: Tx, job: Job) -> List<PermitId> {
  tx.all<PermitId>("""
    select id from {access.permits()}
    where area_id = {job.area_id} and kind_id = {job.kind_id} and closed_at is null
      and 'suspended' = (
        select event from {access.permit_events()}
        where permit_id = permit.id and event <> 'handed_over' order by permit_event.id desc limit 1)
    order by id
    """)
}

// One time that a permit was suspended. It ends when the permit is resumed, or as the next begins.
pub data Pause is Row { permit_id: PermitId, suspended_at: Minute, ended_at: Minute? }

spec fn is_suspended(pauses: [Pause], minute: Minute) -> Bool {
  any pause in pauses {
    pause.suspended_at <= minute and not (pause.ended_at is some(ended_at) and ended_at <= minute)
  }
}

// Suspending or resuming a permit changes nothing about an earlier minute.
pub proof fn past_is_settled(pauses: [Pause], last: Pause, minute: Minute, now: Minute) {
  require minute < now and last.ended_at is none
  claim is_suspended(pauses + [Pause { ..last, suspended_at: now }], minute)
    == is_suspended(pauses, minute)
  claim is_suspended(pauses + [Pause { ..last, ended_at: now }], minute)
    == is_suspended(pauses + [last], minute)
}

fn load_pauses(edit tx: Tx, ids: [PermitId], window: Period) -> List<Pause> {
  tx.all<Pause>("""
    select permit_id, recorded_at as suspended_at, ended_at
    from (
      select permit_id, event, recorded_at,
        lead(recorded_at) over (partition by permit_id order by id) as ended_at
      from {access.permit_events()} where permit_id = any({ids}) and event <> 'handed_over') own
    where event = 'suspended'
      and greatest(recorded_at, {window.starts_at}) < least(ended_at, {window.ends_at})
    """)
}

// Returns the minutes of the window in which each of these permits is suspended.
pub fn suspended_minutes(edit tx: Tx, ids: [PermitId], window: Period) -> Map<PermitId, MinuteSet> {
  claim if succeeds {
    any load_pauses(_, asked, during) returned found {
      during == window and every id, own in result {
        asked.has(id) and fit(own, found.filter(pause => pause.permit_id == id), window)
      }
    }
  }

  pauses = load_pauses(edit tx, ids, window).group_by(pause => pause.permit_id)
  var by_permit = Map<PermitId, MinuteSet>()
  for id in ids { by_permit[id] = minutes_of(pauses.get(id) else [], window) }
  by_permit
}

spec fn fit(suspended: MinuteSet, pauses: [Pause], window: Period) -> Bool {
  every minute: Minute {
    covers(suspended.periods, minute) == (window.has(minute) and is_suspended(pauses, minute))
  }
}

fn minutes_of(pauses: [Pause], window: Period) -> MinuteSet {
  claim fit(result, pauses, window)

  MinuteSet(pauses.filter_map(pause => window.part(pause.suspended_at, pause.ended_at)))
}

data NewSuspension is Json { note: Description }

fn suspend(suspender: Suspender, edit tx: Tx, new: NewSuspension) -> Detail {
  // No reason to stop an open permit is turned away, however that permit stands.
  claim after permits.find_open returned permit { permit_events.add(permit_id: permit.id) called }
  claim before permit_events.add(_, _, _, entry) {
    entry.event is :suspended and entry.note == some(new.note)
  }

  now = minutes.now(edit tx)
  permit = permits.find_open(edit tx, suspender.permit_id)
  by = PersonId(suspender.id)
  entry = Entry { event: :suspended, at: now, by, note: new.note, from_crew_id: none }
  permit_events.add(edit tx, access.suspensions_of(suspender), permit.id, entry)
  permit_replies.find_detail(edit tx, permit.id, now)
}

fn resume(supervisor: Supervisor, edit tx: Tx, id: PermitId, _body: NoBody) -> Detail {
  now = minutes.now(edit tx)
  permit = permits.find_open(edit tx, id)
  suspension = permit.suspension
    else fail error.conflict("That permit isn't suspended.", code: "not_suspended")
  if permit.kind.needs_air_test {
    air_log = air_tests.load(edit tx, permit.area.id, Period { starts_at: now, ends_at: now + 1 })
    if not air_log.has_passed_retest(suspension.at, now) {
      fail error.conflict("The air has to pass a new test first.", code: "retest_needed")
    }
  }

  by = PersonId(access.account_id(supervisor.id))
  entry = Entry { event: :resumed, at: now, by, note: none, from_crew_id: none }
  permit_events.add(edit tx, access.resumptions_for(supervisor), permit.id, entry)
  permit_replies.find_detail(edit tx, permit.id, now)
}
