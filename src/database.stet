// The tables, and the rules that the database keeps about their rows.
import server/db
import server/db_rules
import server/idempotency_sql

pub type Migrations {}

// At startup the server runs any of these that it hasn't run before. To change a table, add a step
// at the end, and never edit one that has run.
pub Migrations is db.Schema {
  steps = [
    // Another app has another id, so neither starts on the other's database. Only change it if you
    // copy this project to begin a new app.
    db.app_id("57c98363593231b0"),
    idempotency_sql.create_table,
    db.step(
      "create_account",
      """
        create table account (
          id bigserial primary key,
          name text not null,
          role text not null,
          token_hash bytea unique);
        insert into account (name, role) values ('admin', 'supervisor')
        """,
    ),
    db.step(
      "create_area",
      """
        create table area (
          id bigserial primary key,
          name text not null,
          name_key text not null unique)
        """,
    ),
    db.step(
      "create_work_rules",
      """
        create table work_kind (
          id bigserial primary key,
          name text not null,
          name_key text not null unique,
          needs_air_test boolean not null);
        create table adjacent_areas (
          low_id bigint not null references area,
          high_id bigint not null references area,
          primary key (low_id, high_id),
          check (low_id < high_id));
        create table incompatible_kinds (
          low_id bigint not null references work_kind,
          high_id bigint not null references work_kind,
          primary key (low_id, high_id),
          check (low_id <= high_id))
        """,
    ),
    db.step(
      "create_air_test",
      """
        create table air_test (
          id bigserial primary key,
          area_id bigint not null references area,
          taken_at timestamptz not null,
          passed boolean not null,
          expires_at timestamptz check (expires_at > taken_at),
          recorded_at timestamptz not null check (recorded_at >= taken_at),
          recorded_by bigint not null references account,
          check (passed = (expires_at is not null)));
        create index air_test_by_area on air_test (area_id, taken_at, id)
        """,
    ),
    db.step(
      "create_isolation",
      """
        create table isolation (
          id bigserial primary key,
          equipment text not null,
          equipment_key text not null,
          secured_at timestamptz,
          secured_by bigint references account,
          released_at timestamptz,
          released_by bigint references account,
          check ((secured_at is null) = (secured_by is null)),
          check ((released_at is null) = (released_by is null)));
        create unique index one_isolation_per_equipment on isolation (equipment_key)
          where released_at is null
        """,
    ),
    db.step(
      "create_permit",
      """
        create table permit (
          id bigserial primary key,
          crew_id bigint not null references account,
          area_id bigint not null references area,
          kind_id bigint not null references work_kind,
          description text not null,
          closed_at timestamptz,
          closed_by bigint references account,
          check ((closed_at is null) = (closed_by is null)));
        create index open_permit_by_crew on permit (crew_id) where closed_at is null;
        create table period (
          permit_id bigint not null references permit,
          starts_at timestamptz not null,
          ends_at timestamptz not null check (ends_at > starts_at),
          approved_at timestamptz not null,
          requested_by bigint not null references account,
          primary key (permit_id, starts_at),
          constraint never_backdated check (starts_at >= approved_at));
        create index period_by_end on period (ends_at);
        create table dependency (
          permit_id bigint not null references permit,
          isolation_id bigint not null references isolation,
          primary key (permit_id, isolation_id));
        create index dependency_by_isolation on dependency (isolation_id)
        """,
    ),
    db_rules.always(
      "held_isolation_is_not_released",
      "isolation",
      """
        released_at is null or not exists (
          select 1 from dependency join permit on permit.id = dependency.permit_id
          where dependency.isolation_id = isolation.id and permit.closed_at is null)
        """,
    ),
    db_rules.on_insert(
      "period_does_not_clash",
      "period",
      """
        not exists (
          select 1 from permit ours, period other, permit theirs, incompatible_kinds kinds
          where ours.id = new.permit_id and theirs.id = other.permit_id and theirs.id <> ours.id
            and other.ends_at > new.starts_at
            and greatest(new.starts_at, other.starts_at)
              < least(new.ends_at, other.ends_at, theirs.closed_at)
            and kinds.low_id = least(ours.kind_id, theirs.kind_id)
            and kinds.high_id = greatest(ours.kind_id, theirs.kind_id)
            and (ours.area_id = theirs.area_id or exists (
              select 1 from adjacent_areas areas
              where areas.low_id = least(ours.area_id, theirs.area_id)
                and areas.high_id = greatest(ours.area_id, theirs.area_id))))
        """,
    ),
    // A period is only checked as it's added, so what that check read mustn't change.
    db_rules.on_update("period_is_final", "period", "false"),
    db_rules.on_update(
      "permit_only_closes",
      "permit",
      "old.closed_at is null and new.area_id = old.area_id and new.kind_id = old.kind_id",
    ),
    db.step(
      "date_work_rules",
      """
        alter table adjacent_areas add added_at timestamptz not null default now();
        alter table incompatible_kinds add added_at timestamptz not null default now()
        """,
    ),
    db_rules.on_insert(
      "adjacency_makes_no_clash",
      "adjacent_areas",
      """
        not exists (
          select 1 from permit a, period a_time, permit b, period b_time, incompatible_kinds kinds
          where a.area_id = new.low_id and a_time.permit_id = a.id and a_time.ends_at > new.added_at
            and b.area_id = new.high_id and b_time.permit_id = b.id and b_time.ends_at > new.added_at
            and greatest(a_time.starts_at, b_time.starts_at, new.added_at)
              < least(a_time.ends_at, b_time.ends_at, a.closed_at, b.closed_at)
            and kinds.low_id = least(a.kind_id, b.kind_id)
            and kinds.high_id = greatest(a.kind_id, b.kind_id))
        """,
    ),
    db_rules.on_insert(
      "incompatibility_makes_no_clash",
      "incompatible_kinds",
      """
        not exists (
          select 1 from permit a, period a_time, permit b, period b_time
          where a.kind_id = new.low_id and a_time.permit_id = a.id and a_time.ends_at > new.added_at
            and b.kind_id = new.high_id and b_time.permit_id = b.id and b_time.ends_at > new.added_at
            and a.id <> b.id
            and greatest(a_time.starts_at, b_time.starts_at, new.added_at)
              < least(a_time.ends_at, b_time.ends_at, a.closed_at, b.closed_at)
            and (a.area_id = b.area_id or exists (
              select 1 from adjacent_areas areas
              where areas.low_id = least(a.area_id, b.area_id)
                and areas.high_id = greatest(a.area_id, b.area_id))))
        """,
    ),
    // A permit keeps the isolations that it named, and the time that it was given.
    db_rules.on_update("dependency_is_final", "dependency", "false").ignorable(),
    db_rules.on_delete("dependency_is_kept", "dependency", "false").ignorable(),
    db_rules.on_delete("period_is_kept", "period", "false").ignorable(),
    db_rules.on_insert(
      "permit_has_a_period",
      "permit",
      "exists (select 1 from period where period.permit_id = new.id)",
    ).ignorable(),
    // Only the transaction that adds a permit sees it without a period. A rule is checked at the
    // commit, which is too late to tell, so this is a plain trigger.
    db.step(
      "dependency_precedes_approval",
      """
        create function dependency_precedes_approval() returns trigger language plpgsql as $$
        begin
          if exists (select 1 from period where period.permit_id = new.permit_id) then
            raise check_violation using constraint = tg_name, message = tg_name;
          end if;
          return null;
        end $$;
        create trigger dependency_precedes_approval after insert on dependency
          for each row execute function dependency_precedes_approval()
        """,
    ).ignorable(),
    // A permit whose own periods overlap can't be read, and nor can a list that has it.
    db_rules.on_insert(
      "period_adds_new_time",
      "period",
      """
        not exists (
          select 1 from period other
          where other.permit_id = new.permit_id and other.starts_at <> new.starts_at
            and other.starts_at < new.ends_at and other.ends_at > new.starts_at)
        """,
    ).ignorable(),
    // A pair is only checked for clashes as it's added.
    db_rules.on_update("adjacency_is_final", "adjacent_areas", "false").ignorable(),
    db_rules.on_update("incompatibility_is_final", "incompatible_kinds", "false").ignorable(),
    // Usable minutes are worked out from these records, so they can't be rewritten.
    db_rules.on_update("air_test_is_final", "air_test", "false").ignorable(),
    db_rules.on_delete("air_test_is_kept", "air_test", "false").ignorable(),
    db_rules.on_update("work_kind_is_final", "work_kind", "false").ignorable(),
    db_rules.on_update(
      "isolation_only_advances",
      "isolation",
      """
        old.released_at is null and new.equipment_key = old.equipment_key
          and (old.secured_at is null or new.secured_at = old.secured_at)
        """,
    ).ignorable(),
    // There can be too many periods to compare in pairs, so these join them by area and kind.
    db_rules.on_insert(
      "adjacent_work_is_apart",
      "adjacent_areas",
      """
        not exists (
          with job as (
            select permit.area_id, permit.kind_id, range_agg(
              tstzrange(period.starts_at, least(period.ends_at, permit.closed_at))) as approved
            from permit join period on period.permit_id = permit.id
            where permit.area_id in (new.low_id, new.high_id) and period.ends_at > new.added_at
              and greatest(period.starts_at, new.added_at) < least(period.ends_at, permit.closed_at)
            group by permit.area_id, permit.kind_id)
          select 1 from job a, job b, incompatible_kinds kinds
          where a.area_id <> b.area_id and a.kind_id = kinds.low_id and b.kind_id = kinds.high_id
            and a.approved && b.approved)
        """,
    ).ignorable(),
    db_rules.on_insert(
      "incompatible_work_is_apart",
      "incompatible_kinds",
      """
        not exists (
          with job as (
            select permit.area_id, permit.kind_id, range_agg(
              tstzrange(period.starts_at, least(period.ends_at, permit.closed_at))) as approved
            from permit join period on period.permit_id = permit.id
            where permit.kind_id in (new.low_id, new.high_id) and period.ends_at > new.added_at
              and greatest(period.starts_at, new.added_at) < least(period.ends_at, permit.closed_at)
            group by permit.area_id, permit.kind_id)
          select 1 from job a, job b
          where a.kind_id = new.low_id and b.kind_id = new.high_id and a.approved && b.approved
            and ((a.area_id = b.area_id and a.kind_id <> b.kind_id) or exists (
              select 1 from adjacent_areas areas
              where areas.low_id = least(a.area_id, b.area_id)
                and areas.high_id = greatest(a.area_id, b.area_id))))
        """,
    ).ignorable(),
    // That leaves one kind in one area. If any of its periods overlap, two consecutive ones do.
    db_rules.on_insert(
      "self_incompatible_work_is_apart",
      "incompatible_kinds",
      """
        new.low_id <> new.high_id or not exists (
          select 1 from (
            select period.starts_at, lag(least(period.ends_at, permit.closed_at))
              over (partition by permit.area_id order by period.starts_at) as previous_end
            from permit join period on period.permit_id = permit.id
            where permit.kind_id = new.low_id and period.ends_at > new.added_at
              and greatest(period.starts_at, new.added_at) < least(period.ends_at, permit.closed_at)
          ) approved
          where approved.starts_at < approved.previous_end)
        """,
    ).ignorable(),
    db_rules.drop("adjacency_makes_no_clash").ignorable(),
    db_rules.drop("incompatibility_makes_no_clash").ignorable(),
    // The server can only read a time that's a Minute, and a row can't be corrected afterward.
    // `not valid` leaves out the rows that are already stored, so that they can't stop a start.
    db.step(
      "create_is_minute",
      """
        create function is_minute(moment timestamptz) returns boolean immutable
          return extract(epoch from moment) % 60 = 0
            and moment between '1970-01-01 00:00Z' and '9999-12-31 23:59Z'
        """,
    ).ignorable(),
    db.step(
      "air_test_in_whole_minutes",
      """
        alter table air_test add constraint in_whole_minutes
          check (is_minute(taken_at) and is_minute(expires_at) and is_minute(recorded_at)) not valid
        """,
    ).ignorable(),
    db.step(
      "isolation_in_whole_minutes",
      """
        alter table isolation add constraint in_whole_minutes
          check (is_minute(secured_at) and is_minute(released_at)) not valid
        """,
    ).ignorable(),
    db.step(
      "permit_in_whole_minutes",
      """
        alter table permit add constraint in_whole_minutes
          check (is_minute(closed_at)) not valid
        """,
    ).ignorable(),
    db.step(
      "period_in_whole_minutes",
      """
        alter table period add constraint in_whole_minutes
          check (is_minute(starts_at) and is_minute(ends_at) and is_minute(approved_at)) not valid
        """,
    ).ignorable(),
    // These keep what permit_only_closes and isolation_only_advances don't.
    db_rules.on_update(
      "permit_keeps_its_record",
      "permit",
      "new.crew_id = old.crew_id and new.description = old.description",
    ).ignorable(),
    db_rules.on_update(
      "isolation_keeps_its_record",
      "isolation",
      """
        new.id = old.id and new.equipment = old.equipment
          and (old.secured_by is null or new.secured_by = old.secured_by)
        """,
    ).ignorable(),
    db_rules.on_delete("isolation_is_kept", "isolation", "false").ignorable(),
    // Past minutes are judged by the rules of their time, so a rule is kept, whoever deletes it.
    // These aren't ignorable, since an older build shows work as usable beside an overrun.
    db.step(
      "remember_adjacent_areas",
      """
        create table former_adjacent_areas (
          low_id bigint not null references area,
          high_id bigint not null references area,
          added_at timestamptz not null,
          deleted_at timestamptz not null);
        create function remember_adjacent_areas() returns trigger language plpgsql as $$
        begin
          insert into former_adjacent_areas
            values (old.low_id, old.high_id, old.added_at, date_trunc('minute', clock_timestamp()));
          return null;
        end $$;
        create trigger remember after delete on adjacent_areas
          for each row execute function remember_adjacent_areas()
        """,
    ),
    db.step(
      "remember_incompatible_kinds",
      """
        create table former_incompatible_kinds (
          low_id bigint not null references work_kind,
          high_id bigint not null references work_kind,
          added_at timestamptz not null,
          deleted_at timestamptz not null);
        create function remember_incompatible_kinds() returns trigger language plpgsql as $$
        begin
          insert into former_incompatible_kinds
            values (old.low_id, old.high_id, old.added_at, date_trunc('minute', clock_timestamp()));
          return null;
        end $$;
        create trigger remember after delete on incompatible_kinds
          for each row execute function remember_incompatible_kinds()
        """,
    ),
    db_rules.on_update("former_adjacency_is_final", "former_adjacent_areas", "false").ignorable(),
    db_rules.on_delete("former_adjacency_is_kept", "former_adjacent_areas", "false").ignorable(),
    db_rules.on_update("former_incompatibility_is_final", "former_incompatible_kinds", "false")
      .ignorable(),
    db_rules.on_delete("former_incompatibility_is_kept", "former_incompatible_kinds", "false")
      .ignorable(),
    // These stop a `truncate`, which would skip those triggers.
    db_rules.on_delete(
      "adjacency_is_remembered",
      "adjacent_areas",
      """
        exists (
          select 1 from former_adjacent_areas
          where low_id = old.low_id and high_id = old.high_id and added_at = old.added_at)
        """,
    ).ignorable(),
    db_rules.on_delete(
      "incompatibility_is_remembered",
      "incompatible_kinds",
      """
        exists (
          select 1 from former_incompatible_kinds
          where low_id = old.low_id and high_id = old.high_id and added_at = old.added_at)
        """,
    ).ignorable(),
    db.step(
      "index_permit_by_closing",
      "create index concurrently if not exists permit_by_closing on permit (closed_at)",
    ),
    // This isn't ignorable, since an older build shows a suspended permit as usable, and takes the
    // crew that requested a permit for the one that has it.
    db.step(
      "create_permit_event",
      """
        create table permit_event (
          id bigserial primary key,
          permit_id bigint not null references permit,
          event text not null check (event in ('suspended', 'resumed', 'handed_over')),
          recorded_at timestamptz not null,
          recorded_by bigint not null references account,
          note text,
          from_crew_id bigint references account,
          check ((note is null) = (event = 'resumed')),
          check ((from_crew_id is not null) = (event = 'handed_over')),
          constraint in_whole_minutes check (is_minute(recorded_at)));
        create index event_by_permit on permit_event (permit_id, id)
        """,
    ),
    db_rules.on_update("permit_event_is_final", "permit_event", "false").ignorable(),
    db_rules.on_delete("permit_event_is_kept", "permit_event", "false").ignorable(),
    // An offer isn't part of a permit's history, so it can be replaced or deleted.
    db.step(
      "create_offer",
      """
        create table offer (
          permit_id bigint primary key references permit,
          crew_id bigint not null references account,
          note text not null,
          offered_at timestamptz not null,
          offered_by bigint not null references account,
          constraint in_whole_minutes check (is_minute(offered_at)));
        create index offer_by_crew on offer (crew_id)
        """,
    ).ignorable(),
    db.step(
      "index_handovers",
      """
        create index handover_by_permit on permit_event (permit_id, id) where event = 'handed_over';
        create index handover_by_crew on permit_event (recorded_by, permit_id)
          where event = 'handed_over'
        """,
    ),
    db_rules.on_insert(
      "handover_is_between_crews",
      "permit_event",
      """
        new.event <> 'handed_over' or (
          new.recorded_by <> new.from_crew_id
            and exists (select 1 from account where id = new.recorded_by and role = 'crew')
            and new.from_crew_id = coalesce(
              (select recorded_by from permit_event
                where permit_id = new.permit_id and event = 'handed_over' and id < new.id
                order by id desc limit 1),
              (select crew_id from permit where id = new.permit_id)))
        """,
    ).ignorable(),
    // An air test's own row never changes. `replaced_at` is the first minute in which a newer test
    // counted, as things stood at the voiding. An older build mustn't start, since it would take a
    // voided pass to show that the air is safe.
    db.step(
      "create_voiding",
      """
        create table voiding (
          air_test_id bigint primary key references air_test,
          note text not null,
          voided_at timestamptz not null,
          voided_by bigint not null references account,
          replaced_at timestamptz,
          constraint in_whole_minutes check (is_minute(voided_at) and is_minute(replaced_at)))
        """,
    ).block_rollback(),
    db_rules.on_update("voiding_is_final", "voiding", "false").ignorable(),
    db_rules.on_delete("voiding_is_kept", "voiding", "false").ignorable(),
  ]
}
