// The routes for isolations. One is planned, so that permits can name it, then secured, and at last
// released.
import error
import json { Json }
import sql { Row }
import unicode
import server/db { Page, Tx }
import server/http { Created, SignedIn }
import server/verbs { Verbs }
import ./access { IsolationId, Technician }
import ./inputs { Name, Paging }
import ./minutes { Minute }

pub fn add_routes(edit router: http.Router<Text>) {
  router.query("GET /isolations", list)
  router.query("GET /isolations/:id", show)
  router.change("POST /isolations", plan)
  router.change("POST /isolations/:id/secure", secure)
  router.change("POST /isolations/:id/release", release)
}

pub data Isolation is Row {
  id: IsolationId,
  equipment: Text,
  secured_at: Minute?,
  secured_by: Int?,
  released_at: Minute?,
  released_by: Int?,
}

pub Isolation is Json { writes_null = true }

fn find(edit tx: Tx, id: IsolationId) -> Isolation {
  error.found(tx.find<Isolation>(access.isolations(), id))
}

fn Isolation.check_unreleased(self) {
  if @released_at is not none {
    fail error.conflict("Isolation {@id} has been released.", code: "isolation_released")
  }
}

fn find_unreleased(edit tx: Tx, id: IsolationId) -> Isolation {
  isolation = find(edit tx, id)
  isolation.check_unreleased()
  isolation
}

// Fails unless a new permit may depend on each of these.
pub fn check_available(edit tx: Tx, ids: Set<IsolationId>) {
  found = tx.all<Isolation>("select * from {access.isolations()} where id = any({ids}) order by id")
  error.check(found.size == ids.size, "One of those isolations is unknown.")
  for isolation in found { isolation.check_unreleased() }
}

data Filter is http.Query { released: Bool? = none }

fn list(_: SignedIn<Text>, edit tx: Tx, filter: Filter, paging: Paging) -> Page<Isolation> {
  var rows = access.isolations()
  if filter.released is some(wanted) { rows = rows.where("(released_at is not null) = {wanted}") }
  tx.page<Isolation>(rows, "id", paging.page())
}

fn show(_: SignedIn<Text>, edit tx: Tx, id: IsolationId) -> Isolation { find(edit tx, id) }

data NewIsolation is Json { equipment: Name }

// Jobs have to share a valve's one isolation. If it had two, releasing either would open the valve
// on the jobs that named the other.
fn plan(technician: Technician, edit tx: Tx, new: NewIsolation) -> Created<Isolation> {
  added = tx.execute_one<Isolation>("""
    insert into {access.isolations_for(technician)} (equipment, equipment_key)
    values ({new.equipment}, {unicode.name_key(new.equipment)})
    on conflict do nothing returning *
    """)

  Created(added else fail error.conflict("That equipment has an isolation.", code: "name_taken"))
}

fn secure(technician: Technician, edit tx: Tx, id: IsolationId) -> Isolation {
  planned = find_unreleased(edit tx, id)
  if planned.secured_at is not none {
    fail error.conflict("That isolation is already secured.", code: "already_secured")
  }

  secured = Isolation { ..planned, secured_at: minutes.now(), secured_by: technician.id }
  tx.save(access.isolations_for(technician), planned, secured)
  secured
}

// This also drops an isolation that was planned and never secured.
fn release(technician: Technician, edit tx: Tx, id: IsolationId) -> Isolation {
  isolation = find_unreleased(edit tx, id)
  released = Isolation { ..isolation, released_at: minutes.now(), released_by: technician.id }
  tx.save(access.isolations_for(technician), isolation, released)
  released
}
