// The tables.
import server/db
import server/db_rules
import server/idempotency_sql

pub type Migrations {}

// At startup the server runs any of these that it hasn't run before. To change a table, add a step
// at the end, and never edit one that has run.
pub Migrations is db.Schema {
  steps = [
    db.app_id("8eee76de4b2e3d62"),
    idempotency_sql.create_table,
    db.step(
      "create_account",
      """
        create table account (
          id bigserial primary key,
          name text not null,
          role text not null,
          token_hash bytea unique);
        insert into account (name, role) values ('admin', 'planner')
        """,
    ),
    db.step(
      "create_station",
      """
        create table station (
          id bigserial primary key,
          name text not null unique,
          docks bigint not null check (docks between 0 and 500))
        """,
    ),
    db.step(
      "create_bicycle",
      """
        create table bicycle (
          number bigint primary key,
          is_broken boolean not null default false,
          station_id bigint references station);
        create index bicycle_by_station on bicycle (station_id)
        """,
    ),
    db.step(
      "create_movement",
      """
        create table movement (
          bicycle bigint not null references bicycle,
          at timestamptz not null,
          kind text not null,
          station_id bigint references station,
          docked_at bigint generated always as
            (case when kind in ('return', 'drop_off') then station_id end) stored);
        create unique index reported_once on movement (bicycle, at, kind, coalesce(station_id, 0))
        """,
    ),
    db.step(
      "create_van",
      """
        create table van (
          id bigserial primary key,
          name text not null unique,
          capacity bigint not null check (capacity between 1 and 200));
        alter table bicycle
          add van_id bigint references van,
          add constraint in_one_place check (station_id is null or van_id is null);
        create index bicycle_by_van on bicycle (van_id);
        alter table movement
          add van_id bigint references van,
          add loaded_on bigint generated always as (case when kind = 'pickup' then van_id end) stored,
          add constraint ride_or_van_move check (
            kind in ('departure', 'return') and station_id is not null and van_id is null
            or kind in ('pickup', 'drop_off') and van_id is not null);
        drop index reported_once;
        create unique index reported_once
          on movement (bicycle, at, kind, coalesce(station_id, 0), coalesce(van_id, 0))
        """,
    ),
    db.step(
      "create_turned_away",
      """
        create table turned_away (
          station_id bigint not null references station,
          at timestamptz not null,
          wanted text not null check (wanted in ('bicycle', 'dock')),
          people bigint not null check (people between 0 and 10000),
          primary key (station_id, at, wanted))
        """,
    ),
    db.step(
      "create_calendar",
      """
        create table calendar (
          date date primary key,
          kind text not null check (kind in ('working', 'rest')))
        """,
    ),
    db.step(
      "index_rides",
      """
        create index ride_by_station on movement (station_id, at) include (kind) where van_id is null
        """,
    ),
    db.step(
      "create_stop",
      """
        create table stop (
          station_id bigint primary key references station,
          van_id bigint not null references van,
          position bigint not null check (position between 0 and 199),
          unique (van_id, position))
        """,
    ),

    // All stock is counted from the bicycles' places, so neither a place nor a report may be saved
    // without the other. Ids start at 1, so 0 stands for nowhere, and loses a tie.
    db_rules.always(
      "bicycle_is_where_last_reported",
      "bicycle",
      """
        array[coalesce(station_id, 0), coalesce(van_id, 0)] = coalesce(
          (select array[coalesce(docked_at, 0), coalesce(loaded_on, 0)] as place
            from movement where movement.bicycle = bicycle.number
            order by at desc, place desc limit 1),
          array[0, 0]::bigint[])
        """,
    ).ignorable(),
    db_rules.on_update("report_is_never_changed", "movement", "false").ignorable(),
    db_rules.on_delete("report_is_never_withdrawn", "movement", "false").ignorable(),

    // A second token for the admin would outlast a change of ADMIN_TOKEN.
    db.step(
      "admin_has_no_stored_token",
      """
        update account set token_hash = null where id = 1;
        alter table account add constraint admin_has_no_stored_token check (id <> 1 or token_hash is null)
        """,
    ).ignorable(),

    // Earlier counts have no sender. An older build would replace a count and leave its sender as
    // it was, so it must not start.
    db.step("add_count_sender", "alter table turned_away add sent_by bigint references account")
      .block_rollback(),

    // Reports at one instant are now ranked by their kinds. That can only move a bicycle that's on
    // a van. An older build would break the new rule at such a tie, so it must not start.
    db_rules.drop("bicycle_is_where_last_reported"),
    db.step(
      "settle_ties_by_kind",
      """
        update bicycle set van_id = (
          select loaded_on from movement where movement.bicycle = bicycle.number
          order by at desc,
            case when docked_at is not null then 1
              when kind = 'pickup' and movement.station_id is null then 2
              when kind = 'drop_off' then 3
              when kind = 'pickup' then 4
              else 5 end,
            loaded_on desc
          limit 1)
        where van_id is not null
        """,
    ).block_rollback(),
    db_rules.always(
      "bicycle_is_where_reports_leave_it",
      "bicycle",
      """
        array[coalesce(station_id, 0), coalesce(van_id, 0)] = coalesce(
          (select array[coalesce(docked_at, 0), coalesce(loaded_on, 0)] as place
            from movement where movement.bicycle = bicycle.number
            order by at desc,
              case when docked_at is not null then 1
                when kind = 'pickup' and movement.station_id is null then 2
                when kind = 'drop_off' then 3
                when kind = 'pickup' then 4
                else 5 end,
              place desc
            limit 1),
          array[0, 0]::bigint[])
        """,
    ),
  ]
}
