// The routes by which supervisors describe the platform.
import error
import json { Json }
import sql { Row }
import unicode
import server/db { Page, Tx }
import server/http { Created, SignedIn }
import server/verbs { Verbs }
import ./access { AreaId, Supervisor }
import ./inputs { Name, Paging }

pub fn add_routes(edit router: http.Router<Text>) {
  router.read("GET /areas", list_areas)
  router.change("POST /areas", add_area)
}

pub data Area is Json, Row { id: AreaId, name: Text }

fn list_areas(_: SignedIn<Text>, paging: Paging) -> Page<Area> {
  db.page<Area>(access.areas(), "id", paging.page())
}

data NewArea is Json { name: Name }

fn add_area(supervisor: Supervisor, edit tx: Tx, new: NewArea) -> Created<Area> {
  added = tx.execute_one<Area>("""
    insert into {access.areas_for(supervisor)} (name, name_key)
    values ({new.name}, {unicode.name_key(new.name)})
    on conflict (name_key) do nothing returning id, name
    """)

  Created(added else fail error.conflict("An area has that name.", code: "name_taken"))
}
