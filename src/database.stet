// The tables, and how accounts are kept in them.
import server/db
import server/idempotency_sql
import server/members_sql
import server/owned
import server/session_sql

pub const accounts: members_sql.Accounts = members_sql.Accounts {}

pub type Migrations {}

// At startup the server runs any of these that it hasn't run before. To change a table, add a step
// at the end, and never edit one that has run.
pub Migrations is db.Schema {
  steps = [
    // Another app has another id, so neither starts on the other's database.
    db.app_id("f7fd005a72796a16"),
    db.step(
      "create_band_plan",
      """
        create table band_plan (
          id bigserial primary key,
          origin_hz bigint not null,
          step_hz bigint not null,
          duplex_gap_hz bigint not null);
        create unique index only_one_plan on band_plan ((true))
        """,
    ),
    members_sql.create_table,
    session_sql.create_table,
    idempotency_sql.create_table,
    owned.create_memberships_table,
    db.step(
      "create_operator",
      """
        create table operator (id text primary key, name text not null);
        alter table st_seat add foreign key (tenant) references operator
        """,
    ),
  ]
}
