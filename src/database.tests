// These send the database writes that no route should, to see that it refuses them by itself.
import keys { KeyChecks }
import sim
import sql
import server/scenarios { move_clock }
import server/test_db
import ./by_hand { send, store_event }
import ./main { with_server }
import ./scenes {
  Staff, admin, ann_id, ask, ask_to_void, bo_id, deck, is_conflict, new_account, new_isolation,
  painting, set_up_platform, stores, tess_id, test_air, test_keys, welding, wellbay,
}

with scenarios
with Keys, KeyChecks = test_keys()

fn is_refused_by(rule: Str, statement: sql.Statement) -> Bool {
  send(statement) catch e { return "{e.detail()}".contains(rule) }
  false
}

test "the database refuses to release an isolation that's held" {
  with_server(() => {
    Staff { ann, tess, .. } = set_up_platform()
    _ = ask(ann, painting, wellbay, "09:00", "10:00", [new_isolation(tess, "V-101")])
    expect is_refused_by(
      "held_isolation_is_not_released",
      "update isolation set released_at = '2027-03-01 09:00Z', released_by = 1",
    )
  })
}

test "the database refuses to approve incompatible jobs together" {
  with_server(() => {
    ann = set_up_platform().ann
    _ = ask(ann, welding, wellbay, "10:00", "12:00")
    _ = ask(ann, painting, each(wellbay, deck), "09:00", "10:00")
    _ = ask(ann, painting, stores, "10:00", "12:00")

    expect is_refused_by(
      "period_does_not_clash",
      """
        insert into period (permit_id, starts_at, ends_at, approved_at, requested_by)
        values (2, '2027-03-01 11:59Z', '2027-03-01 13:00Z', '2027-03-01 09:00Z', 1)
        """,
    )
    expect is_refused_by("period_is_final", "update period set ends_at = '2027-03-01 13:00Z'")
    expect is_refused_by("permit_only_closes", "update permit set area_id = 1 where id = 3")
  })
}

test "the database refuses a rule that approved permits break" {
  with_server(() => {
    ann = set_up_platform().ann
    _ = ask(ann, welding, wellbay, "10:00", "12:00")
    _ = ask(ann, welding, wellbay, "10:00", "12:00")
    _ = ask(ann, painting, stores, "10:00", "12:00")
    expect is_refused_by("adjacent_work_is_apart", "insert into adjacent_areas values (1, 3)")
    expect is_refused_by(
      "self_incompatible_work_is_apart",
      "insert into incompatible_kinds values (1, 1)",
    )
    expect is_refused_by("adjacency_is_final", "update adjacent_areas set high_id = 3")
    expect is_refused_by("incompatibility_is_final", "update incompatible_kinds set high_id = 1")
  })
}

test "the database refuses just the rules that the server does" (_seed: sim.Seed) {
  with_server(() => {
    ann = set_up_platform().ann
    _ = admin().delete("/rules/incompatible-kinds/1/2")
    ids = List.filled_by(7, _ => {
      from = 10 + Sim.below(5)
      to = from + 1 + Sim.below(3)
      ask(ann, 1 + Sim.below(2), 1 + Sim.below(3), "{from}:00", "{to}:00").int_at("id")
    })

    // Some of the time has gone by, and one permit has given some up.
    move_clock(1h * Sim.below(4))
    _ = ann.post("/permits/{ids[0]}/close", "")
    move_clock(-1h * Sim.below(2))

    for (a, b) in [(1, 2), (1, 1), (2, 2)] {
      insert: sql.Statement = "insert into incompatible_kinds values ({a}, {b})"
      expect is_refused_by("work_is_apart", insert)
        == is_conflict(admin().put("/rules/incompatible-kinds/{a}/{b}", ""), "clash")
    }

    expect is_refused_by("work_is_apart", "insert into adjacent_areas values (1, 3)")
      == is_conflict(admin().put("/rules/adjacent-areas/1/3", ""), "clash")
  })
}

test "the database refuses to change a permit's isolations, or to take away its time" {
  with_server(() => {
    Staff { ann, tess, .. } = set_up_platform()
    for name in ["V-101", "V-102"] { _ = new_isolation(tess, name) }
    expect ask(ann, painting, wellbay, "09:00", "10:00", [1]).status() == 201

    expect is_refused_by("dependency_is_final", "update dependency set isolation_id = 2")
    expect is_refused_by("dependency_is_kept", "delete from dependency")
    expect is_refused_by("dependency_precedes_approval", "insert into dependency values (1, 2)")
    expect is_refused_by("period_is_kept", "delete from period")
    expect is_refused_by(
      "permit_has_a_period",
      "insert into permit (crew_id, area_id, kind_id, description) values (2, 1, 1, 'x')",
    )

    // Those rules stop these too, but the failure doesn't name them.
    expect send("truncate dependency") fails _
    expect send("truncate period") fails _
    expect tess.post("/isolations/1/release", "").json_at("permit_ids") == "[1]"
  })
}

test "the database refuses to approve one of a permit's minutes twice" {
  with_server(() => {
    _ = ask(set_up_platform().ann, painting, wellbay, "10:00", "12:00")
    expect is_refused_by(
      "period_adds_new_time",
      """
        insert into period (permit_id, starts_at, ends_at, approved_at, requested_by)
        values (1, '2027-03-01 11:59Z', '2027-03-01 13:00Z', '2027-03-01 09:00Z', 1)
        """,
    )
  })
}

test "the database refuses a period that begins before its approval" {
  with_server(() => {
    _ = ask(set_up_platform().ann, painting, wellbay, "10:00", "12:00")
    expect is_refused_by(
      "never_backdated",
      """
        insert into period (permit_id, starts_at, ends_at, approved_at, requested_by)
        values (1, '2027-03-01 08:59Z', '2027-03-01 10:00Z', '2027-03-01 09:00Z', 1)
        """,
    )
  })
}

test "the database refuses to rewrite what usable minutes are worked out from" {
  with_server(() => {
    tess = set_up_platform().tess
    test_air(tess, wellbay, "09:00", none)
    expect is_refused_by("air_test_is_final", "update air_test set area_id = 2")
    expect is_refused_by("air_test_is_kept", "delete from air_test")
    expect is_refused_by("work_kind_is_final", "update work_kind set needs_air_test = false")

    rule = "isolation_only_advances"
    _ = tess.post("/isolations/{new_isolation(tess, "V-101")}/secure", "")
    expect is_refused_by(rule, "update isolation set secured_at = '2027-03-01 08:00Z'")
    expect is_refused_by(rule, "update isolation set secured_at = null, secured_by = null")
    expect is_refused_by(rule, "update isolation set equipment_key = 'v-102'")

    _ = tess.post("/isolations/1/release", "")
    expect is_refused_by(rule, "update isolation set released_at = null, released_by = null")
  })
}

test "an air test that's entered by hand can't break the handover list" {
  with_server(() => {
    ann = set_up_platform().ann
    _ = ask(ann, welding, wellbay, "09:00", "20:00")
    expect is_refused_by(
      "in_whole_minutes",
      """
        insert into air_test (area_id, taken_at, passed, recorded_at, recorded_by)
        values (1, now(), false, now(), 4)
        """,
    )
    expect ann.get("/handover").status() == 200
  })
}

test "the database only stores times that the server can read" {
  with_server(() => {
    Staff { ann, tess, .. } = set_up_platform()
    _ = (new_isolation(tess, "V-101"), ask(ann, painting, wellbay, "10:00", "12:00"))
    test_air(tess, wellbay, "09:00", none)
    column = each(TimeColumn.all)
    for bad in ["2027-03-01 09:30:01Z", "1969-12-31 23:59Z", "10000-01-01 00:00Z", "infinity"] {
      expect store_time(column, bad) fails _
    }

    store_time(column, "2027-03-01 09:30Z")
  })
}

type TimeColumn =
  | air_test_taken_at
  | air_test_expires_at
  | air_test_recorded_at
  | period_starts_at
  | period_ends_at
  | period_approved_at
  | permit_closed_at
  | isolation_secured_at
  | isolation_released_at
  | event_recorded_at
  | voiding_voided_at
  | voiding_replaced_at

// Writes the time to that column, with valid values in the others.
fn store_time(column: TimeColumn, time: Str) {
  (first, last) = ("1970-01-01 00:00Z", "9999-12-31 23:59Z")
  match column {
    :air_test_taken_at => store_air_test(time, last, last)
    :air_test_expires_at => store_air_test(first, time, last)
    :air_test_recorded_at => store_air_test(first, last, time)
    :period_starts_at => store_period(time, "2027-03-01 10:00Z", first)
    :period_ends_at => store_period(first, time, first)
    :period_approved_at => store_period("2027-03-01 12:00Z", last, time)
    :permit_closed_at =>
      send("update permit set closed_at = {time}::text::timestamptz, closed_by = 1")
    :isolation_secured_at =>
      send("update isolation set secured_at = {time}::text::timestamptz, secured_by = 1")
    :isolation_released_at =>
      send("update isolation set released_at = {time}::text::timestamptz, released_by = 1")
    :event_recorded_at => store_event(time)
    :voiding_voided_at => store_voiding(time, first)
    :voiding_replaced_at => store_voiding(last, time)
  }
}

fn store_air_test(taken_at: Str, expires_at: Str, recorded_at: Str) {
  send("""
    insert into air_test (area_id, passed, recorded_by, taken_at, expires_at, recorded_at)
    values (1, true, 1, {taken_at}::text::timestamptz, {expires_at}::text::timestamptz,
      {recorded_at}::text::timestamptz)
    """)
}

fn store_voiding(voided_at: Str, replaced_at: Str) {
  send("""
    insert into voiding (air_test_id, note, voided_by, voided_at, replaced_at)
    values (1, 'Misread', 1, {voided_at}::text::timestamptz, {replaced_at}::text::timestamptz)
    """)
}

fn store_period(starts_at: Str, ends_at: Str, approved_at: Str) {
  send("""
    insert into period (permit_id, requested_by, starts_at, ends_at, approved_at)
    values (1, 1, {starts_at}::text::timestamptz, {ends_at}::text::timestamptz,
      {approved_at}::text::timestamptz)
    """)
}

test "the database refuses to lose an isolation, or to move it to other equipment" {
  with_server(() => {
    tess = set_up_platform().tess
    _ = tess.post("/isolations/{new_isolation(tess, "V-101")}/secure", "")
    expect is_refused_by("isolation_is_kept", "delete from isolation")
    expect is_refused_by("isolation_keeps_its_record", "update isolation set equipment = 'V-102'")
  })
}

// This finds the columns by itself, including any that are added later, and tries to change each in
// its table's last row. That permit is still to be closed, and that isolation to be released.
test "no value in a record can be changed once it's set, and no record deleted" {
  with_server(() => {
    Staff { ann, tess, .. } = set_up_platform()
    for name in ["V-101", "V-102"] { _ = new_isolation(tess, name) }
    _ = tess.post("/isolations/2/secure", "")
    _ = ask(ann, welding, wellbay, "10:00", "12:00", [1])
    _ = ask(ann, welding, wellbay, "13:00", "15:00")
    test_air(tess, wellbay, "08:00", "12:00")
    _ = ask_to_void(tess, 1)
    store_event("2027-03-01 09:00Z")
    _ = new_account("next", "technician")  // So that each id has one after it.

    send("""
      do $$
      declare change text;
      begin
        create table allowed (change text);
        set constraints all immediate;
        for change in
          select format('%s where ctid = (select max(ctid) from %I)', action, table_name)
          from information_schema.columns, unnest(array[
            format('delete from %I', table_name),
            format('update %I set %2$I = %2$I %s', table_name, column_name, case data_type
              when 'text' then '|| ''x''' when 'boolean' then '= false' when 'bigint' then '+ 1'
              else '+ interval ''1 minute''' end)]) action
          where table_name in (
              'permit', 'period', 'dependency', 'isolation', 'air_test', 'voiding', 'permit_event')
            and column_name !~ '^(closed|released)_'
        loop
          begin
            execute change;
            raise 'undo it';
          exception
            when integrity_constraint_violation then null;
            when raise_exception then insert into allowed values (change);
          end;
        end loop;
      end $$
      """)

    expect test_db.rows("select distinct change from allowed order by change") == []
    expect send("truncate permit_event") fails _
    expect send("truncate voiding") fails _
    expect store_voiding("2027-03-01 09:30Z", "2027-03-01 09:30Z") fails _
  })
}

test "the database keeps each rule that's deleted, by a route or by hand" {
  with_server(() => {
    _ = set_up_platform()
    expect send("truncate adjacent_areas") fails _
    expect send("truncate incompatible_kinds") fails _

    move_clock(1h)
    _ = admin().delete("/rules/adjacent-areas/1/2")
    move_clock(1h)
    send("delete from adjacent_areas")
    send("delete from incompatible_kinds")
    kept = test_db.rows("""
      select low_id, high_id, (deleted_at - added_at)::text
      from (table former_adjacent_areas union all table former_incompatible_kinds) former
      """)
    expect kept == [["1", "2", "01:00:00"], ["2", "3", "02:00:00"], ["1", "2", "02:00:00"]]

    expect is_refused_by("is_final", "update former_adjacent_areas set deleted_at = added_at")
    expect is_refused_by("is_final", "update former_incompatible_kinds set deleted_at = added_at")
    expect is_refused_by("is_kept", "delete from former_adjacent_areas")
    expect is_refused_by("is_kept", "delete from former_incompatible_kinds")
  })
}

test "the database refuses a handover that isn't from the permit's crew to another" {
  with_server(() => {
    _ = ask(set_up_platform().ann, painting, wellbay, "10:00", "12:00")
    rule = "handover_is_between_crews"
    for (from, to) in [(bo_id, ann_id), (ann_id, ann_id), (ann_id, tess_id)] {
      expect is_refused_by(rule, handover(from, to))
    }

    send(handover(ann_id, bo_id))
    expect is_refused_by(rule, handover(ann_id, bo_id))
    send(handover(bo_id, ann_id))
  })
}

fn handover(from: Int, to: Int) -> sql.Statement {
  """
    insert into permit_event (permit_id, event, recorded_at, recorded_by, note, from_crew_id)
    values (1, 'handed_over', '2027-03-01 09:00Z', {to}, 'x', {from})
    """
}
