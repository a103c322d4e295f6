// The routes for which areas are adjacent, and which kinds of work are incompatible. Each pair
// holds both ways, and is stored once, with its lower id first.
import error
import sql { Row }
import server/db { Tx }
import server/http { SignedIn }
import server/verbs { Verbs }
import ./access { AccountId, AreaId, KindId, Supervisor }
import ./approvals
import ./clashes { Rules, Slot }
import ./inputs { NoBody }
import ./minutes
import ./refusals
import ./site { Area, WorkKind }

pub fn add_routes(edit router: http.Router<AccountId>) {
  router.query("GET /rules", show)
  router.change("DELETE /rules/adjacent-areas/:a/:b", remove_adjacent)
  router.change("DELETE /rules/incompatible-kinds/:a/:b", remove_incompatible)

  // A new rule may have every crew's permits to compare.
  router.with(http.Options { cpu: 3s }, group => {
    group.change("PUT /rules/adjacent-areas/:a/:b", add_adjacent)
    group.change("PUT /rules/incompatible-kinds/:a/:b", add_incompatible)
  })
}

data AreaPair is Row { low_id: AreaId, high_id: AreaId }
data KindPair is Row { low_id: KindId, high_id: KindId }

pub fn load(edit tx: Tx) -> Rules {
  areas = tx.all<AreaPair>("select * from {access.adjacent_areas()} order by low_id, high_id")
  kinds = tx.all<KindPair>("select * from {access.incompatible_kinds()} order by low_id, high_id")
  Rules {
    adjacent_areas: Set.of(areas.map(pair => (pair.low_id, pair.high_id))),
    incompatible_kinds: Set.of(kinds.map(pair => (pair.low_id, pair.high_id))),
  }
}

fn show(_: SignedIn<AccountId>, edit tx: Tx) -> Rules { load(edit tx) }

fn load_slots(edit tx: Tx, rows: sql.Rows<Slot>) -> List<Slot> {
  tx.all<Slot>("select * from {rows} slot order by permit_id")
}

// Call this after adding a rule. If it fails, the rule is rolled back.
fn check_no_clash(edit tx: Tx, affected: sql.Rows<Slot>) {
  claim if succeeds {
    any load returned rules {
      any load_slots returned slots { clashes.none_clash(rules, slots) }
    }
  }

  slots = load_slots(edit tx, affected)
  if load(edit tx).find_clash(slots) is some(permits) {
    reason = error.conflict("Approved permits would break that rule.", code: "clash")
    fail refusals.because_of(permits.keys().sorted(), reason)
  }
}

fn add_adjacent(supervisor: Supervisor, edit tx: Tx, a: AreaId, b: AreaId, _body: NoBody) {
  claim if succeeds {
    after Tx.execute returned _ { check_no_clash returned _ }
  }

  for id in [a, b] { _ = error.found(tx.find<Area>(access.areas(), id)) }
  error.check(a != b, "An area always counts as adjacent to itself.")
  now = minutes.now(edit tx)
  tx.execute("""
    insert into {access.adjacent_areas_for(supervisor)} (low_id, high_id, added_at)
    values ({min(a, b)}, {max(a, b)}, {now}) on conflict do nothing
    """)

  check_no_clash(edit tx, approvals.slots(since: now).where("area_id in ({a}, {b})"))
}

fn remove_adjacent(supervisor: Supervisor, edit tx: Tx, a: AreaId, b: AreaId, _body: NoBody) {
  tx.must_change("""
    delete from {access.adjacent_areas_for(supervisor)}
    where low_id = {min(a, b)} and high_id = {max(a, b)}
    """)
}

// A kind may be incompatible with itself, as two crane lifts are.
fn add_incompatible(supervisor: Supervisor, edit tx: Tx, a: KindId, b: KindId, _body: NoBody) {
  claim if succeeds {
    after Tx.execute returned _ { check_no_clash returned _ }
  }

  for id in [a, b] { _ = error.found(tx.find<WorkKind>(access.work_kinds(), id)) }
  now = minutes.now(edit tx)
  tx.execute("""
    insert into {access.incompatible_kinds_for(supervisor)} (low_id, high_id, added_at)
    values ({min(a, b)}, {max(a, b)}, {now}) on conflict do nothing
    """)

  check_no_clash(edit tx, approvals.slots(since: now).where("kind_id in ({a}, {b})"))
}

fn remove_incompatible(supervisor: Supervisor, edit tx: Tx, a: KindId, b: KindId, _body: NoBody) {
  tx.must_change("""
    delete from {access.incompatible_kinds_for(supervisor)}
    where low_id = {min(a, b)} and high_id = {max(a, b)}
    """)
}
