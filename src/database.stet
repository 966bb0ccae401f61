// The tables, and how accounts are kept.
import server/db
import server/idempotency_sql
import server/members_sql
import server/session_sql

pub const accounts: members_sql.Accounts = members_sql.Accounts {}

pub type Migrations {}

// At startup the server runs any of these that it hasn't run before. To change a table, add a step
// at the end, and never edit one that has run.
pub Migrations is db.Schema {
  steps = [
    // Another app has another id, so neither starts on the other's database.
    db.app_id("6bc212612cf8b72e"),
    members_sql.create_table,
    session_sql.create_table,
    idempotency_sql.create_table,
    db.step(
      "create_script",
      """
        create table script (
          id bigserial primary key,
          member_id text not null references st_member on delete cascade,
          name text not null,
          script jsonb not null,
          created_at timestamptz not null default now(),
          unique (member_id, id))
        """,
    ),
  ]
}
