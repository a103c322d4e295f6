// The routes by which supervisors name the platform's areas and its kinds of work.
import error
import json { Json }
import sql { Row }
import unicode
import server/db { Page, Tx }
import server/http { Created, SignedIn }
import server/verbs { Verbs }
import ./access { AccountId, AreaId, KindId, Supervisor }
import ./inputs { Name, Paging, is_taken }

pub fn add_routes(edit router: http.Router<AccountId>) {
  router.read("GET /areas", list_areas)
  router.change("POST /areas", add_area)
  router.read("GET /work-kinds", list_kinds)
  router.change("POST /work-kinds", add_kind)
}

pub data Area is Json, Row { id: AreaId, name: Text }

fn list_areas(_: SignedIn<AccountId>, paging: Paging) -> Page<Area> {
  db.page<Area>(access.areas(), "id", paging.page())
}

data NewArea is Json { name: Name }

fn add_area(supervisor: Supervisor, edit tx: Tx, new: NewArea) -> Created<Area> {
  refusal = error.conflict("An area has that name.", code: "name_taken")
  if is_taken(new.name, tx.all<Text>("select name from {access.areas()}")) { fail refusal }
  added = tx.execute_one<Area>("""
    insert into {access.areas_for(supervisor)} (name, name_key)
    values ({new.name}, {unicode.name_key(new.name)})
    on conflict (name_key) do nothing returning id, name
    """)

  Created(added else fail refusal)
}

pub data WorkKind is Json, Row { id: KindId, name: Text, needs_air_test: Bool }

fn list_kinds(_: SignedIn<AccountId>, paging: Paging) -> Page<WorkKind> {
  db.page<WorkKind>(access.work_kinds(), "id", paging.page())
}

data NewKind is Json { name: Name, needs_air_test: Bool }

fn add_kind(supervisor: Supervisor, edit tx: Tx, new: NewKind) -> Created<WorkKind> {
  refusal = error.conflict("A kind of work has that name.", code: "name_taken")
  if is_taken(new.name, tx.all<Text>("select name from {access.work_kinds()}")) { fail refusal }
  added = tx.execute_one<WorkKind>("""
    insert into {access.work_kinds_for(supervisor)} (name, name_key, needs_air_test)
    values ({new.name}, {unicode.name_key(new.name)}, {new.needs_air_test})
    on conflict (name_key) do nothing returning id, name, needs_air_test
    """)

  Created(added else fail refusal)
}
