// A permit's history, which is only ever added to.
import error
import json { Json }
import sql { Row }
import server/db { Page, Tx }
import server/http { SignedIn }
import server/verbs { Verbs }
import ./access { AccountId, PermitEvents, PermitId }
import ./inputs { Paging }
import ./minutes { Minute }

pub fn add_routes(edit router: http.Router<AccountId>) {
  router.query("GET /permits/:id/history", list)
}

pub type Event = suspended | resumed | handed_over
pub Event is Row

pub data Entry { event: Event, at: Minute, by: AccountId, note: Text?, from_crew_id: AccountId? }
pub Entry is Json { writes_null = true }

pub Entry is Row {
  at as "recorded_at"
  by as "recorded_by"
}

pub fn add(
  edit tx: Tx,
  events: sql.Writable<PermitEvents, sql.Everyone>,
  permit_id: PermitId,
  entry: Entry,
) {
  tx.execute("""
    insert into {events} (permit_id, event, recorded_at, recorded_by, note, from_crew_id)
    values ({permit_id}, {entry.event}, {entry.at}, {entry.by}, {entry.note}, {entry.from_crew_id})
    """)
}

// Several things can happen in one minute, so it's their ids that give the order.
data Numbered is Row { id: Int, entry: Entry }

fn list(_: SignedIn<AccountId>, edit tx: Tx, id: PermitId, paging: Paging) -> Page<Entry> {
  _ = error.found(tx.one<PermitId>("select id from {access.permits()} where id = {id}"))
  page = tx.page<Numbered>(access.permit_events().where("permit_id = {id}"), "id", paging.page())
  Page { items: page.items.map(row => row.entry), next: page.next }
}
