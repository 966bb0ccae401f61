// The tables, and how accounts are kept.
import server/db
import server/idempotency_sql
import server/jobs_sql
import server/members_sql
import server/session_sql
import ./older_copies
import ./run_rules

pub const accounts: members_sql.Accounts = members_sql.Accounts {}

pub type Migrations {}

// At startup the server runs any of these that it hasn't run before. To change a table, add a step
// at the end, and never edit one that has run.
pub Migrations is db.Schema {
  steps = [
    // Another app has another id, so neither starts on the other's database.
    db.app_id("6bc212612cf8b72e"),
    members_sql.create_table,
    session_sql.create_table,
    idempotency_sql.create_table,
    db.step(
      "create_script",
      """
        create table script (
          id bigserial primary key,
          member_id text not null references st_member on delete cascade,
          name text not null,
          script jsonb not null,
          created_at timestamptz not null default now(),
          unique (member_id, id))
        """,
    ),
    jobs_sql.create_calls_table,
    db.step(
      "create_run",
      """
        create table run (
          id bigserial primary key,
          member_id text not null references st_member on delete cascade,
          script_id bigint not null,
          created_at timestamptz not null default now(),
          first_seed bigint not null,
          seed_count integer not null,
          seeds_done integer not null default 0 check (seeds_done between 0 and seed_count),
          stalled_seeds integer not null default 0,
          swaps bigint not null default 0,
          rejections bigint not null default 0,
          stalls bigint not null default 0,
          collisions bigint not null default 0,
          longest_us bigint not null default 0,
          foreign key (member_id, script_id) references script (member_id, id) on delete cascade);
        create index run_by_member on run (member_id, id);
        create table outcome (
          run_id bigint not null references run on delete cascade,
          seed bigint not null,
          final_host text not null,
          swaps integer not null,
          rejections integer not null,
          stalls integer not null,
          collisions integer not null,
          longest_us bigint not null,
          primary key (run_id, seed))
        """,
    ),

    // A build from before these already keeps them.
    run_rules.starts_empty.ignorable(),
    run_rules.outcome_is_final.ignorable(),
    run_rules.script_is_final.ignorable(),
    run_rules.keeps_its_seeds.ignorable(),
    run_rules.first_adds_up.ignorable(),
    run_rules.counts_its_outcomes.ignorable(),

    // A run is deleted with its script, and that with its account. This key made a batch wait for
    // the account's row while it held the engineer's lock, which is the wrong order (access.stet).
    db.step("drop_run_member_key", "alter table run drop constraint run_member_id_fkey")
      .ignorable(),

    // Rows from before these keep a null for the rollbacks that they never counted. An older build
    // would play a script without its jitter and loss, so it must not start. One that's still
    // serving can't save a new run's batch, because the rule is in place before the default is.
    add_outcome_losses,
    db.step(
      "add_run_losses",
      "alter table run add lost_messages bigint not null default 0, add rollbacks bigint",
    ),
    run_rules.adds_up_with_losses,
    db.step("count_rollbacks", "alter table run alter rollbacks set default 0").block_rollback(),
    run_rules.starts_counting,
    older_copies.start_only_with_minimums,
    older_copies.knows_its_script,
  ]
}

// This has a name so that a test can start from the database as it was before it.
pub const add_outcome_losses: db.Step = db.step(
  "add_outcome_losses",
  "alter table outcome add lost_messages integer not null default 0, add rollbacks integer",
)
