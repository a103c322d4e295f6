// The routes by which one crew hands a permit to another.
import error
import json { Json }
import sql { Row }
import server/db { Tx }
import server/http
import server/verbs { Verbs }
import ./access { AccountId, Crew, InCharge, NamedAccount, PermitId }
import ./inputs { Description, NoBody }
import ./minutes { Minute }
import ./permit_events { Entry }
import ./permit_replies { Detail }
import ./permit_rows
import ./permits

pub fn add_routes(edit router: http.Router<AccountId>) {
  router.change("POST /permits/:id/offer", make)
  router.change("DELETE /permits/:id/offer", withdraw)
  router.change("POST /permits/:id/accept", accept)
}

pub data Offer is Json, Row { note: Text, at: Minute, by: AccountId, crew: NamedAccount }
pub data OfferRow is Row { permit_id: PermitId, offer: Offer }

// A permit has one of these at most. Closing it leaves the row, which then counts for nothing.
pub fn load(edit tx: Tx, ids: [PermitId]) -> List<OfferRow> {
  tx.all<OfferRow>("""
    select permit_id, note, offered_at as at, offered_by as by, crew.*
    from {access.offers()} join {access.named_accounts()} crew on crew.id = offer.crew_id
    where permit_id = any({ids})
    """)
}

data NewOffer is Json { crew_id: AccountId, note: Description }

fn make(in_charge: InCharge, edit tx: Tx, new: NewOffer) -> Detail {
  now = minutes.now(edit tx)
  permit = permit_rows.find(edit tx, in_charge.permit_id)
  named = tx.find<NamedAccount>(access.crews().where("id <> {permit.crew.id}"), new.crew_id)
  crew = error.check_field("crew_id", named, "must be another crew's id")
  permits.check_open(permit.term.closed_at)
  tx.execute("""
    insert into {access.offer_of(in_charge)} (permit_id, crew_id, note, offered_at, offered_by)
    values ({permit.id}, {crew.id}, {new.note}, {now}, {in_charge.id})
    on conflict (permit_id) do update set crew_id = excluded.crew_id, note = excluded.note,
      offered_at = excluded.offered_at, offered_by = excluded.offered_by
    """)

  permit_replies.find_detail(edit tx, permit.id, now)
}

fn withdraw(in_charge: InCharge, edit tx: Tx, _body: NoBody) -> Detail {
  now = minutes.now(edit tx)
  permit = permits.find_open(edit tx, in_charge.permit_id)
  if permit.offer is none {
    fail error.conflict("That permit isn't on offer.", code: "not_offered")
  }

  tx.execute("delete from {access.offer_of(in_charge)}")
  permit_replies.find_detail(edit tx, permit.id, now)
}

fn accept(crew: Crew, edit tx: Tx, id: PermitId, _body: NoBody) -> Detail {
  now = minutes.now(edit tx)
  permit = permits.find_open(edit tx, id)
  refusal = error.conflict("That permit isn't on offer to your crew.", code: "not_offered")
  offer = permit.offer else fail refusal
  if offer.crew.id != crew.id { fail refusal }
  permits.check_quota(edit tx, crew)

  tx.execute("delete from {access.offers_to(crew)} where permit_id = {permit.id}")
  entry = Entry {
    event: :handed_over,
    at: now,
    by: crew.id,
    note: offer.note,
    from_crew_id: permit.crew.id,
  }

  permit_events.add(edit tx, access.handovers_to(crew), permit.id, entry)
  permit_replies.find_detail(edit tx, permit.id, now)
}
