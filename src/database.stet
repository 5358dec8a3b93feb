// The migrations, and what they leave in the database today. Each name below is followed by the
// steps that have its SQL. A test compares the names with a real database. The library's own, which
// begin with st_ or acted_once, aren't listed.
//
// Tables:
// - `band_plan`: create_band_plan. plan_is_never_edited gives it a trigger.
// - `operator`: create_operator.
// - `licence`: create_licence_and_block. give_blocks_a_status adds the key that blocks refer to.
// - `block`: create_licence_and_block. index_blocks_for_search adds `cell_numbers`, which is its
//   cells as an array, and give_blocks_a_status adds `status`. See also vacuum_blocks_often.
// - `licence_grant`: create_licence_grant. Its foreign key is in grant_outlasts_transfer.
//
// Indexes, apart from the tables' keys:
// - `only_one_plan`: create_band_plan.
// - `block_by_licence`: create_licence_and_block.
// - `block_by_frequency`: index_blocks_for_search.
// - `active_block_by_frequency`: index_active_blocks_by_frequency.
// - `active_block_by_cell`: index_blocks_by_status.
// - `ended_block_by_cell`: index_blocks_by_status.
// - `active_block_by_extent`: index_blocks_by_status.
//
// Functions that statements call:
// - `wide_blocks_in`: look_up_blocks_by_status.
// - `spans_used_in`: find_spans_among_active_blocks.
//
// Functions that triggers call:
// - `stop_keys`: disabling_stops_keys. It runs when an account is disabled.
// - `take_status`: give_blocks_a_status. It runs when a block is added.
import sql
import server/api_keys_sql
import server/db
import server/db_group
import server/db_rules
import server/idempotency_sql
import server/members_sql
import server/owned
import server/session_sql
import ./access
import ./block { Extent }

pub const accounts: members_sql.Accounts = members_sql.Accounts {}

// The box from a block's first cell and lowest frequency to its last and highest. Its cells are in
// order, so that holds all of it. The half units keep it clear of the blocks that it only touches.
// It's null if the block has ended. This has to be spelled as it is in `active_block_by_extent`.
pub const extent: Sql = """
  case when status = 'active' then box(
    point(cell_numbers[1], low_hz),
    point(cell_numbers[cardinality(cell_numbers)] + 0.5, high_hz - 0.5)) end
  """

// Returns the box that `extent` would give a block that filled the area, as Postgres reads one.
pub fn box_of(area: Extent) -> Text {
  "({area.first_cell},{area.low_hz}),({area.last_cell}.5,{area.high_hz - 1}.5)"
}

pub type Migrations {}

// At startup the server runs any of these that it hasn't run before. To change a table, add a step
// at the end, and never edit one that has run.
pub Migrations is db.Schema {
  steps = [
    // Another app has another id, so neither starts on the other's database.
    db.app_id("f7fd005a72796a16"),
    db.step(
      "create_band_plan",
      """
        create table band_plan (
          id bigserial primary key,
          origin_hz bigint not null,
          step_hz bigint not null,
          duplex_gap_hz bigint not null);
        create unique index only_one_plan on band_plan ((true))
        """,
    ),
    members_sql.create_table,
    session_sql.create_table,
    idempotency_sql.create_table,
    owned.create_memberships_table,
    db.step(
      "create_operator",
      """
        create table operator (id text primary key, code text not null unique, name text not null);
        alter table st_seat add foreign key (tenant) references operator
        """,
    ),
    db_group.create_table,
    // Both tables have random ids. Numbers in sequence would tell an operator how many licences its
    // rivals have, and which of their blocks were filed together.
    db.step(
      "create_licence_and_block",
      """
        create table licence (
          id text primary key,
          holder text not null references operator,
          plan_id bigint not null references band_plan,
          status text not null,
          expires_on date not null,
          revision bigint not null,
          unique (holder, id));
        create table block (
          id text primary key,
          holder text not null,
          licence_id text not null,
          link text not null,
          low_hz bigint not null,
          high_hz bigint not null,
          cells text not null,
          foreign key (holder, licence_id) references licence (holder, id));
        create index block_by_licence on block (licence_id)
        """,
    ),
    // index_blocks_by_status replaces `block_by_cell`. The rest of this stays.
    db.step(
      "index_blocks_for_search",
      """
        alter table block add column cell_numbers bigint[] not null
          generated always as (string_to_array(btrim(cells, '[]'), ',')::bigint[]) stored;
        create index block_by_cell on block using gin (cell_numbers);
        create index block_by_frequency on block (low_hz, high_hz, id)
        """,
    ),
    api_keys_sql.create_table,
    api_keys_sql.membership_foreign_key,
    // A licence's foreign key stops its plan from being deleted, and this stops it from being
    // edited. Either could leave blocks off the raster.
    db_rules.on_update("plan_is_never_edited", "band_plan", "false"),
    // look_up_blocks_by_status replaces this function.
    db.step(
      "create_wide_blocks_in",
      """
        create function wide_blocks_in(wanted bigint[], over_bytes bigint) returns setof text
          language sql stable set enable_seqscan = off set jit = off set work_mem = '64MB'
          begin atomic
            select id from generate_series(1, cardinality(wanted), 32) first
            join block on cell_numbers && wanted[first : first + 31]
            where octet_length(cells) > over_bytes;
          end
        """,
    ).ignorable(),
    // A key stops when it loses its seat. Being a trigger, this holds whichever route or build does
    // the disabling. The account is locked by then, so a key that it was making has been saved.
    // Keys are locked before their seats, as they are by a revocation.
    db.step(
      "disabling_stops_keys",
      """
        create function stop_keys() returns trigger
          language plpgsql set search_path from current as $$
          begin
            delete from st_seat where n = any(array(
              select seat from st_key where maker = new.id and seat is not null for no key update));
            return null;
          end $$;
        create trigger disabling_stops_keys after update of disabled on st_member
          for each row when (new.disabled) execute function stop_keys()
        """,
    ).ignorable(),
    // These are apart, so that a busy key has stopped before anything waits for its writes.
    db.step(
      "stop_keys_of_disabled",
      """
        delete from st_seat
        where n in (select seat from st_key where maker in (select id from st_member where disabled))
        """,
    ).ignorable(),
    db.step(
      "delete_keys_of_disabled",
      "delete from st_key where maker in (select id from st_member where disabled)",
    ).ignorable(),
    // find_spans_among_active_blocks replaces this function.
    db.step(
      "create_spans_used_in",
      """
        create function spans_used_in(wanted bigint[], from_hz bigint, to_hz bigint)
          returns table (low_hz bigint, high_hz bigint)
          language sql stable set enable_seqscan = off set jit = off set work_mem = '64MB'
          begin atomic
            with found as materialized (
              select low_hz, high_hz, licence_id
              from generate_series(1, cardinality(wanted), 32) first
              join block on cell_numbers && wanted[first : first + 31]
              where int8range(low_hz, high_hz) && int8range(from_hz, to_hz))
            select low_hz, high_hz from found group by low_hz, high_hz
            having exists (
              select from unnest(array_agg(licence_id)) number
              where (select status from licence where id = number) = 'active');
          end
        """,
    ).ignorable(),
    // index_blocks_by_status replaces this index.
    db.step(
      "index_blocks_by_extent",
      """
        create index concurrently if not exists block_by_extent on block using gist (box(
          point(cell_numbers[1], low_hz),
          point(cell_numbers[cardinality(cell_numbers)] + 0.5, high_hz - 0.5)))
        """,
    ),
    // This can't be ignored, because a build that lacks it accepts clashes.
    db.step(
      "create_licence_grant",
      """
        create table licence_grant (
          licence_id text primary key references licence on delete cascade,
          number bigint not null unique)
        """,
    ),
    // A transfer deletes a licence's row and adds it again. If the latest grant went with it, that
    // number would be used twice, and a change that had seen the first would miss the second.
    db.step(
      "grant_outlasts_transfer",
      """
        alter table licence_grant
          drop constraint licence_grant_licence_id_fkey,
          add constraint licence_grant_licence_id_fkey foreign key (licence_id) references licence
            deferrable initially deferred
        """,
    ).ignorable(),
    // Each block has its licence's status, so that an index can leave out those that have ended.
    // The foreign key keeps the two the same. Dropping the indexes first makes the update quicker.
    db.step(
      "give_blocks_a_status",
      """
        drop index block_by_cell, block_by_extent;
        alter table block add column status text not null default 'active';
        update block set status = licence.status
          from licence where licence.id = licence_id and licence.status <> 'active';
        alter table licence add unique (holder, id, status);
        alter table block drop constraint block_holder_licence_id_fkey,
          add foreign key (holder, licence_id, status) references licence (holder, id, status)
            on update cascade;
        create function take_status() returns trigger
          language plpgsql set search_path from current as $$
          begin
            new.status := (select status from licence where id = new.licence_id);
            return new;
          end $$;
        create trigger new_block_takes_status before insert on block
          for each row execute function take_status()
        """,
    ),
    // With `where status = 'active'`, Postgres could use any of these to list all of the active
    // blocks, and then read their cells. This way a statement can only use the index whose `case`
    // it has. An ended block is also filed under those who may see it, so that a search for an
    // operator's own skips its rivals'.
    db.step(
      "index_blocks_by_status",
      """
        create index active_block_by_cell on block
          using gin ((case when status = 'active' then cell_numbers end))
          where case when status = 'active' then cell_numbers end is not null;
        create index ended_block_by_cell on block
          using gin ((case when status <> 'active' then cell_numbers end), (array[holder, 'staff']))
          where case when status <> 'active' then cell_numbers end is not null;
        create index active_block_by_extent on block using gist ((case when status = 'active' then box(
          point(cell_numbers[1], low_hz),
          point(cell_numbers[cardinality(cell_numbers)] + 0.5, high_hz - 0.5)) end));
        create statistics active_cells on (case when status = 'active' then cell_numbers end) from block;
        create statistics ended_cells on (case when status <> 'active' then cell_numbers end) from block;
        analyze block
        """,
    ),
    db.step(
      "index_active_blocks_by_frequency",
      "create index active_block_by_frequency on block (low_hz, high_hz, id) where status = 'active'",
    ),
    // `wide_blocks_in` returns the ids of the blocks that have a wanted cell, and whose cells take
    // more than `over_bytes`. It only returns an ended one if `seen_by` is its holder or 'staff'.
    //
    // Postgres prices `&&` as if arrays were short, so it often skips the indexes of cells and
    // reads them all. Here those indexes are its only choice. They're slow with many keys, so they
    // get 32 at a time. A result that outgrew `work_mem` would be checked against the cells after
    // all. `offset 0` keeps Postgres from looking an ended block up by `seen_by` alone.
    db.step(
      "look_up_blocks_by_status",
      """
        drop function wide_blocks_in;
        create function wide_blocks_in(wanted bigint[], over_bytes bigint, seen_by text)
          returns setof text
          language sql stable set enable_seqscan = off set jit = off set work_mem = '64MB'
          begin atomic
            select id from generate_series(1, cardinality(wanted), 32) first
            join block on case when status = 'active' then cell_numbers end && wanted[first : first + 31]
            where octet_length(cells) > over_bytes
            union all
            select id from generate_series(1, cardinality(wanted), 32) first, lateral (
              select id from block
              where case when status <> 'active' then cell_numbers end && wanted[first : first + 31]
                and array[holder, 'staff'] && array[seen_by] and octet_length(cells) > over_bytes
              offset 0) ended;
          end
        """,
    ),
    // `spans_used_in` returns the spans of the active blocks that have a wanted cell, and share
    // some width with the range.
    //
    // The index of cells lists a block that has ended until Postgres next vacuums, once for each of
    // its cells. So where few active blocks are near, their cells are read instead.
    //
    // Otherwise that index is Postgres's only choice, for the same reasons as in `wide_blocks_in`.
    // It would take an index of frequencies if that could serve the range or the `distinct`, and
    // then read every block's cells. `int8range` and `materialized` prevent that.
    db.step(
      "find_spans_among_active_blocks",
      """
        create or replace function spans_used_in(wanted bigint[], from_hz bigint, to_hz bigint)
          returns table (low_hz bigint, high_hz bigint)
          language sql stable set enable_seqscan = off set jit = off set work_mem = '64MB'
          begin atomic
            with near as materialized (
              select low_hz, high_hz, cell_numbers, octet_length(cells) as bytes from block
              where case when status = 'active' then box(
                  point(cell_numbers[1], low_hz),
                  point(cell_numbers[cardinality(cell_numbers)] + 0.5, high_hz - 0.5)) end
                && (select box(point(min(cell), from_hz), point(max(cell), to_hz - 0.5)) from unnest(wanted) cell)
              limit 500),
            amount as materialized (
              select count(*) < 500 and coalesce(sum(bytes), 0) < 500000 as is_small from near),
            found as materialized (
              select low_hz, high_hz from near
              where (select is_small from amount) and exists (
                select from (select unnest(cell_numbers) as cell) held
                where (cell in (select unnest(wanted))) is true)
              union all
              select low_hz, high_hz from generate_series(1, cardinality(wanted), 32) first
              join block on case when status = 'active' then cell_numbers end && wanted[first : first + 31]
              where not (select is_small from amount)
                and int8range(low_hz, high_hz) && int8range(from_hz, to_hz))
            select distinct low_hz, high_hz from found;
          end
        """,
    ),
    // By default, the more blocks have ended, the longer Postgres waits to vacuum.
    db.step(
      "vacuum_blocks_often",
      "alter table block set (autovacuum_vacuum_scale_factor = 0, autovacuum_vacuum_threshold = 5000)",
    ).ignorable(),
  ]

  plain = access.sql_functions
}
