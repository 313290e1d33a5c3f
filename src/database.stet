// The tables, and the settings of the accounts that are kept beside them.
import server/db
import server/db_group
import server/db_rules
import server/idempotency_sql
import server/jobs_sql
import server/members
import server/members_sql
import server/session_sql

// Desks are shared and couriers' devices travel, so a session doesn't last long.
pub const accounts = members_sql.Accounts {
  options: members.Options { lifetime: 24h * 7, idle_timeout: 12h },
}

pub type Migrations {}

// At startup the server runs any of these that it hasn't run before. To change a table, add a step
// at the end, and never edit one that has run.
pub Migrations is db.Schema {
  steps = [
    db.app_id("fa732d8b4691c74f"),
    idempotency_sql.create_table,
    members_sql.create_table,
    session_sql.create_table,
    db.step(
      "create_place",
      """
        create table place (
          id bigserial primary key,
          name text not null unique,
          kind text not null check (kind in ('gallery', 'storage', 'lab', 'loan')))
        """,
    ),
    db.step(
      "create_piece",
      """
        create table piece (
          id bigserial primary key,
          accession_number text not null unique,
          title text not null)
        """,
    ),
    db_group.create_table,
    // The exclusion constraint also covers other programs' writes. It waits for the commit, since a
    // change updates its rows one at a time. It compares piece_id as a range, so that it needs no
    // extension.
    db.step(
      "create_stay",
      """
        create table stay (
          id bigserial primary key,
          piece_id bigint not null references piece,
          place_id bigint not null references place,
          arrived_at timestamptz not null,
          left_at timestamptz check (left_at > arrived_at),
          moved_by text not null,
          recorded_by text not null,
          note text not null,
          constraint stays_never_overlap exclude using gist (
            int8range(piece_id, piece_id, '[]') with &&, tstzrange(arrived_at, left_at) with &&)
            deferrable initially deferred);
        create index stay_by_piece on stay (piece_id, arrived_at);
        create index stay_by_place on stay (place_id, arrived_at)
        """,
    ),
    db.step(
      "create_correction",
      """
        create table correction (
          id bigserial primary key,
          piece_id bigint not null references piece,
          reason text not null,
          corrected_by text not null,
          corrected_at timestamptz not null,
          stays jsonb not null);
        create index correction_by_piece on correction (piece_id, id)
        """,
    ),
    db_rules.on_update("correction_is_final", "correction", "false"),
    db_rules.on_delete("correction_is_kept", "correction", "false"),
    db.step(
      "index_stay_for_search",
      """
        create index stay_by_time on stay (arrived_at, id);
        create index stay_by_end on stay (piece_id, left_at)
        """,
    ),
    jobs_sql.create_calls_table,  // There are no jobs, but an invitation needs this table.
    members_sql.create_reset_table,
    db.step(
      "create_trip",
      """
        create table trip (
          id bigserial primary key,
          courier_id text not null references st_member,
          piece_id bigint not null references piece,
          place_id bigint not null references place,
          starts_at timestamptz not null,
          ends_at timestamptz not null check (ends_at > starts_at));
        create index trip_by_courier on trip (courier_id, id)
        """,
    ),
    // move_place is an index of moves by the places that they're to and from, which no index on
    // stay could be. The view says what it holds. When a stay changes, the trigger rewrites its
    // rows, and those of the stays that came next before and after the change. It plans its
    // statements once, perhaps while the tables are empty, so it insists on indexes.
    db.step(
      "create_move_place",
      """
        create view current_move_place as
          select stay.id as stay_id, touched.place_id, stay.arrived_at, previous.id as previous_id
          from stay
          left join lateral (
            select id, place_id from stay earlier
            where earlier.piece_id = stay.piece_id and earlier.arrived_at < stay.arrived_at
            order by earlier.arrived_at desc limit 1) previous on true
          join lateral (select stay.place_id union select previous.place_id) touched
            on touched.place_id is not null;

        create function refresh_move_place() returns trigger language plpgsql
          set enable_seqscan = off set plan_cache_mode = force_generic_plan as $$
          declare
            stale bigint[] := old.id
              || array(select stay_id from move_place where previous_id = old.id)
              || array(
                select id from stay where piece_id = new.piece_id and arrived_at >= new.arrived_at
                order by arrived_at limit 2);
          begin
            delete from move_place where stay_id = any(stale);
            insert into move_place select * from current_move_place where stay_id = any(stale);
            return null;
          end $$;

        create constraint trigger refresh_move_place
          after insert or delete or update of place_id, arrived_at on stay
          deferrable initially deferred for each row execute function refresh_move_place();

        create table move_place (
          stay_id bigint not null,
          place_id bigint not null,
          arrived_at timestamptz not null,
          previous_id bigint);
        insert into move_place select * from current_move_place;
        alter table move_place add primary key (stay_id, place_id);
        create index move_place_by_time on move_place (place_id, arrived_at, stay_id);
        create index move_place_by_previous on move_place (previous_id)
        """,
    ),
  ]
}
