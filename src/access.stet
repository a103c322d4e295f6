// Who is calling, and which rows they may reach. A statement takes each table from one of these
// functions, so a handler can't write to one without the caller that it asks for.

import error
import json { Json }
import keys
import sql { Row }
import server/auth
import server/db { Tx }
import server/http { SignedIn, Staff }
import server/row_ids { Id }
import server/tables
import server/verbs { NoDatabase }
import ./permit_rows

// ## Callers

// In order of rank, since the library knows a role by its number.
pub type Role = crew | technician | supervisor
pub Role is Json
pub Role is Row

// The duties are separate, so a supervisor can't stand in for the other roles.
fn check_role(caller: SignedIn<AccountId>, role: Role) {
  if caller.role != Int(role) { fail error.forbidden("That takes the {role} role.") }
}

pub type Supervisor = Staff<AccountId>

pub check Technician { pub id: AccountId }

pub Technician is verbs.Caller<AccountId> {
  checks = ["technician"]
  fn admit(take by: SignedIn<AccountId>, _given: (), edit _tx: NoDatabase) -> Technician {
    check_role(by, :technician)
    Technician { id: by.id }
  }
}

// The first migration adds this account, which is a supervisor.
const admin_id = AccountId(1)

data TokenOwner is Row { id: AccountId, role: Role }

// The admin's token is a setting. Every other is stored, as its hash.
pub fn sign_in(request: http.SignInRequest, admin_token: keys.Key) -> auth.SignIn<AccountId> {
  proof = auth.verify_key("ADMIN_TOKEN", request.bearer(), admin_token) catch e {
    return auth.key_unavailable(e)
  }

  if proof is not none {
    return auth.by_proof_lookup_with_id(proof, _ => :found(admin_id, Int(Role.supervisor)), as_text)
  }

  auth.by_hash_with_id(request.bearer(), hash => find_owner(hash), as_text)
}

fn find_owner(hash: [u8; 32]) -> auth.LookupResult<AccountId> {
  owner = Accounts.whole().find_by_token<TokenOwner>("token_hash", hash) else return :unknown
  :found(owner.id, Int(owner.role))
}

// The library stores each idempotency key under this, so it mustn't change.
fn as_text(id: AccountId) -> Text { "{id.value}" }

pub check Crew { pub id: AccountId }

pub Crew is verbs.Caller<AccountId> {
  checks = ["crew"]
  fn admit(take by: SignedIn<AccountId>, _given: (), edit _tx: NoDatabase) -> Crew {
    check_role(by, :crew)
    Crew { id: by.id }
  }
}

// Someone who may change the permit in the path, which is its own crew or any supervisor.
pub check InCharge { pub id: AccountId, pub is_supervisor: Bool, pub permit_id: PermitId }

pub data InPermit { id: PermitId }

fn check_crew_or(roles: [Role], caller: SignedIn<AccountId>, edit tx: Tx, permit_id: PermitId) {
  crew_id = error.found(tx.one<AccountId>("""
    select current_crew_id from {permit_rows.all()} permit where id = {permit_id}
    """))
  if caller.id != crew_id and not roles.any(role => caller.role == Int(role)) {
    fail error.forbidden("That permit is another crew's.")
  }
}

pub InCharge is verbs.Caller<AccountId> {
  checks = ["the permit's crew or a supervisor"]
  fn admit(take by: SignedIn<AccountId>, given: InPermit, edit tx: Tx) -> InCharge {
    check_crew_or([:supervisor], by, edit tx, given.id)
    is_supervisor = by.role == Int(Role.supervisor)
    InCharge { id: by.id, is_supervisor, permit_id: given.id }
  }
}

// Someone who may suspend the permit in the path.
pub check Suspender { pub id: AccountId, pub permit_id: PermitId }

pub Suspender is verbs.Caller<AccountId> {
  checks = ["the permit's crew, a technician or a supervisor"]
  fn admit(take by: SignedIn<AccountId>, given: InPermit, edit tx: Tx) -> Suspender {
    check_crew_or([:technician, :supervisor], by, edit tx, given.id)
    Suspender { id: by.id, permit_id: given.id }
  }
}

// ## Tables
// Everyone works on one platform, so anyone who's signed in may read its records.

pub type Accounts {}
Accounts is tables.Shared { name = "account" }

pub Accounts is row_ids.Table {
  Key = Int
  fn column() -> row_ids.Column { Accounts.whole().ids_in("id") }
}

pub type AccountId = Id<Accounts>
pub data NamedAccount is Json, Row { id: AccountId, name: Text }

pub fn named_accounts() -> sql.Rows<NamedAccount> { "select id, name from {Accounts.rows()}" }

pub fn crews() -> sql.Rows<NamedAccount> {
  "select id, name from {Accounts.rows()} where role = 'crew'"
}

pub fn accounts_for(supervisor: Supervisor) -> sql.Writable<Accounts, sql.Everyone> {
  Accounts.whole().for_staff(supervisor)
}

pub type Areas {}
Areas is tables.Shared { name = "area" }

pub Areas is row_ids.Table {
  Key = Int
  fn column() -> row_ids.Column { Areas.whole().ids_in("id") }
}

pub type AreaId = Id<Areas>

pub fn areas() -> sql.Rows<Areas> { Areas.rows().read_only() }
pub fn areas_for(_: Supervisor) -> sql.Writable<Areas, sql.Everyone> { Areas.rows() }

pub type WorkKinds {}
WorkKinds is tables.Shared { name = "work_kind" }

pub WorkKinds is row_ids.Table {
  Key = Int
  fn column() -> row_ids.Column { WorkKinds.whole().ids_in("id") }
}

pub type KindId = Id<WorkKinds>

pub fn work_kinds() -> sql.Rows<WorkKinds> { WorkKinds.rows().read_only() }
pub fn work_kinds_for(_: Supervisor) -> sql.Writable<WorkKinds, sql.Everyone> { WorkKinds.rows() }

pub type AdjacentAreas {}
AdjacentAreas is tables.Shared { name = "adjacent_areas" }

pub fn adjacent_areas() -> sql.Rows<AdjacentAreas> { AdjacentAreas.rows().read_only() }

pub fn adjacent_areas_for(_: Supervisor) -> sql.Writable<AdjacentAreas, sql.Everyone> {
  AdjacentAreas.rows()
}

pub type IncompatibleKinds {}
IncompatibleKinds is tables.Shared { name = "incompatible_kinds" }

pub fn incompatible_kinds() -> sql.Rows<IncompatibleKinds> { IncompatibleKinds.rows().read_only() }

pub fn incompatible_kinds_for(_: Supervisor) -> sql.Writable<IncompatibleKinds, sql.Everyone> {
  IncompatibleKinds.rows()
}

// The database fills these two tables itself, as rules are deleted.
pub type FormerAdjacentAreas {}
FormerAdjacentAreas is tables.Shared { name = "former_adjacent_areas" }

pub fn former_adjacent_areas() -> sql.Rows<FormerAdjacentAreas> {
  FormerAdjacentAreas.rows().read_only()
}

pub type FormerIncompatibleKinds {}
FormerIncompatibleKinds is tables.Shared { name = "former_incompatible_kinds" }

pub fn former_incompatible_kinds() -> sql.Rows<FormerIncompatibleKinds> {
  FormerIncompatibleKinds.rows().read_only()
}

pub type AirTests {}
AirTests is tables.Shared { name = "air_test" }

pub AirTests is row_ids.Table {
  Key = Int
  fn column() -> row_ids.Column { AirTests.whole().ids_in("id") }
}

pub type AirTestId = Id<AirTests>

pub fn air_tests() -> sql.Rows<AirTests> { AirTests.rows().read_only() }
pub fn air_tests_for(_: Technician) -> sql.Writable<AirTests, sql.Everyone> { AirTests.rows() }

pub type Voidings {}
Voidings is tables.Shared { name = "voiding" }

pub fn voidings() -> sql.Rows<Voidings> { Voidings.rows().read_only() }

pub fn voidings_by(technician: Technician) -> sql.Writable<Voidings, sql.Everyone> {
  Voidings.rows().restrict_to("voided_by = {technician.id}")
}

pub type Isolations {}
Isolations is tables.Shared { name = "isolation" }

pub Isolations is row_ids.Table {
  Key = Int
  fn column() -> row_ids.Column { Isolations.whole().ids_in("id") }
}

pub type IsolationId = Id<Isolations>

pub fn isolations() -> sql.Rows<Isolations> { Isolations.rows().read_only() }
pub fn isolations_for(_: Technician) -> sql.Writable<Isolations, sql.Everyone> { Isolations.rows() }

pub type Permits {}
Permits is tables.Shared { name = "permit" }

pub Permits is row_ids.Table {
  Key = Int
  fn column() -> row_ids.Column { Permits.whole().ids_in("id") }
}

pub type PermitId = Id<Permits>

pub fn permits() -> sql.Rows<Permits> { Permits.rows().read_only() }
pub fn permits_for(_: Crew) -> sql.Writable<Permits, sql.Everyone> { Permits.rows() }

pub fn permit_of(in_charge: InCharge) -> sql.Writable<Permits, sql.Everyone> {
  Permits.rows().where("id = {in_charge.permit_id}")
}

pub type Periods {}
Periods is tables.Shared { name = "period" }

pub fn periods() -> sql.Rows<Periods> { Periods.rows().read_only() }
pub fn periods_for(_: Crew) -> sql.Writable<Periods, sql.Everyone> { Periods.rows() }

pub fn periods_of(in_charge: InCharge) -> sql.Writable<Periods, sql.Everyone> {
  Periods.rows().restrict_to("permit_id = {in_charge.permit_id}")
}

pub type Dependencies {}
Dependencies is tables.Shared { name = "dependency" }

pub fn dependencies() -> sql.Rows<Dependencies> { Dependencies.rows().read_only() }
pub fn dependencies_for(_: Crew) -> sql.Writable<Dependencies, sql.Everyone> { Dependencies.rows() }

pub type PermitEvents {}
PermitEvents is tables.Shared { name = "permit_event" }

pub fn permit_events() -> sql.Rows<PermitEvents> { PermitEvents.rows().read_only() }

pub fn suspensions_of(suspender: Suspender) -> sql.Writable<PermitEvents, sql.Everyone> {
  PermitEvents.rows().restrict_to("event = 'suspended' and permit_id = {suspender.permit_id}")
}

pub fn resumptions_for(_: Supervisor) -> sql.Writable<PermitEvents, sql.Everyone> {
  PermitEvents.rows().restrict_to("event = 'resumed'")
}

pub fn handovers_to(crew: Crew) -> sql.Writable<PermitEvents, sql.Everyone> {
  PermitEvents.rows().restrict_to("event = 'handed_over' and recorded_by = {crew.id}")
}

pub type Offers {}
Offers is tables.Shared { name = "offer" }

pub fn offers() -> sql.Rows<Offers> { Offers.rows().read_only() }

pub fn offer_of(in_charge: InCharge) -> sql.Writable<Offers, sql.Everyone> {
  Offers.rows().restrict_to("permit_id = {in_charge.permit_id}")
}

pub fn offers_to(crew: Crew) -> sql.Writable<Offers, sql.Everyone> {
  Offers.rows().where("crew_id = {crew.id}")
}
