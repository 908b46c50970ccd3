// The tables. To change one, add a step at the end, and never edit a step that has run.
import server/db
import server/db_rules
import server/idempotency_sql

pub type Migrations {}

pub Migrations is db.Schema {
  steps = [
    db.app_id("72bc7fad9d6daebf"),
    idempotency_sql.create_table,
    db.step(
      "create_account",
      """
        create table account (
          id bigserial primary key,
          name text not null,
          role text not null,
          token_hash bytea unique);
        insert into account (name, role) values ('admin', 'dispatcher')
        """,
    ),
    // The columns are an Estimate's. A reserve is in drops, and a liter is 86,400 of those.
    db.step(
      "create_home",
      """
        create table home (
          id bigserial primary key,
          address text not null unique,
          as_of timestamptz not null,
          residents bigint not null check (residents >= 0),
          daily_use bigint not null check (daily_use > 0),
          water_capacity bigint not null,
          water_reserve bigint not null check (water_reserve between 0 and water_capacity * 86400),
          water_known_at timestamptz not null,
          sewage_capacity bigint not null,
          sewage_reserve bigint not null check (sewage_reserve between 0 and sewage_capacity * 86400),
          sewage_known_at timestamptz not null,
          served_until timestamptz not null,
          sample_liters bigint,
          sample_person_seconds bigint)
        """,
    ),
    db.step(
      "give_residents_homes",
      """
        alter table account
          add column home_id bigint references home,
          add constraint residents_have_homes check ((role = 'resident') = (home_id is not null))
        """,
    ),
    db.step(
      "create_truck",
      """
        create table truck (
          id bigserial primary key,
          name text not null unique,
          kind text not null,
          is_on_duty boolean not null default true,
          capacity bigint not null,
          loaded bigint not null default 0,
          delivered bigint not null default 0 check (delivered >= 0),
          drained bigint not null default 0 check (drained >= 0),
          aboard bigint not null default 0,
          constraint load_fits check (aboard between 0 and capacity),
          constraint liters_add_up check (loaded = delivered + drained + aboard))
        """,
    ),
    db.step(
      "create_logbook",
      """
        create table logbook (
          id bigserial primary key,
          at timestamptz not null default now(),
          account_id bigint not null references account,
          event text not null,
          home_id bigint references home,
          truck_id bigint references truck,
          liters bigint,
          residents bigint);
        create index logbook_by_account on logbook (account_id, at);
        create index logbook_by_home on logbook (home_id, id);
        create index logbook_by_truck on logbook (truck_id, id)
        """,
    ),
    // It has one row, for the blizzard that was last announced.
    db.step(
      "create_blizzard",
      """
        create table blizzard (
          is_only boolean primary key default true check (is_only),
          ends_at timestamptz not null);
        insert into blizzard (ends_at) values ('epoch')
        """,
    ),
    db.step(
      "create_assignment",
      """
        create table assignment (
          kind text not null,
          home_id bigint not null references home,
          truck_id bigint not null references truck,
          primary key (kind, home_id))
        """,
    ),
    // So every liter that's delivered or pumped out is in the log of one home and one truck.
    db.step(
      "check_meter_records",
      """
        alter table logbook add constraint meter_records_are_whole check (
          case when event in ('load', 'drain', 'delivery', 'pump_out')
            then truck_id is not null and coalesce(liters >= 0, false)
              and (home_id is not null) = (event in ('delivery', 'pump_out'))
            else truck_id is null
          end)
        """,
    ),
    db_rules.on_update("entries_are_never_edited", "logbook", "false"),
    db_rules.on_delete("entries_are_never_deleted", "logbook", "false"),
    // The sums of each truck's entries, which only this trigger writes. A rule that added up the
    // logbook itself would make each record slower than the last.
    db.step(
      "tally_the_logbook",
      """
        create table tally (
          truck_id bigint primary key references truck,
          loaded bigint not null,
          delivered bigint not null,
          drained bigint not null);
        create function add_to_tally() returns trigger language plpgsql as $$
          begin
            insert into tally values (
              new.truck_id,
              case when new.event in ('load', 'pump_out') then new.liters else 0 end,
              case when new.event = 'delivery' then new.liters else 0 end,
              case when new.event = 'drain' then new.liters else 0 end)
            on conflict (truck_id) do update set
              loaded = tally.loaded + excluded.loaded,
              delivered = tally.delivered + excluded.delivered,
              drained = tally.drained + excluded.drained;
            return null;
          end $$;
        create trigger add_to_tally after insert on logbook
          for each row when (new.truck_id is not null) execute function add_to_tally();
        insert into tally
          select truck_id,
            coalesce(sum(liters) filter (where event in ('load', 'pump_out')), 0),
            coalesce(sum(liters) filter (where event = 'delivery'), 0),
            coalesce(sum(liters) filter (where event = 'drain'), 0)
          from logbook where truck_id is not null group by truck_id
        """,
    ),
    db_rules.always(
      "books_match_the_logbook",
      "truck",
      """
        loaded = coalesce((select loaded from tally where truck_id = truck.id), 0)
          and delivered = coalesce((select delivered from tally where truck_id = truck.id), 0)
          and drained = coalesce((select drained from tally where truck_id = truck.id), 0)
        """,
    ),
    // So changing ADMIN_TOKEN shuts out everyone who could sign in as the admin.
    db.step(
      "store_no_admin_token",
      """
        update account set token_hash = null where id = 1;
        alter table account add constraint admin_has_no_token check (id <> 1 or token_hash is null)
        """,
    ),
    db.step(
      "log_stopped_taps",
      "alter table logbook add column taps_stopped boolean not null default false",
    ),
    db.step("keep_reported_stops", "alter table home add column reported_stop text"),
    // A home whose `served_until` is before its last report was without service until that report.
    db.step(
      "keep_waits",
      """
        alter table home
          add column waiting_since timestamptz,
          add column last_stopped_at timestamptz;
        update home set waiting_since = served_until, last_stopped_at = as_of
          where served_until < as_of
        """,
    ),
    db.step(
      "create_schedule",
      """
        create table schedule (
          truck_id bigint primary key references truck,
          days text[] not null check (cardinality(days) > 0),
          start text not null,
          hours bigint not null check (hours between 1 and 24),
          minutes_per_home bigint not null check (minutes_per_home between 1 and hours * 60),
          minutes_per_trip bigint not null check (minutes_per_trip between 1 and hours * 60))
        """,
    ),
    db.step("close_roads", "alter table blizzard add column starts_at timestamptz"),
    db.step(
      "keep_stopped_time",
      "alter table home add column sample_stopped_person_seconds bigint not null default 0",
    ),
  ]
}
