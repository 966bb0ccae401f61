// Keeps older copies of the server from spoiling a run. A build skips any of a script's fields that
// it doesn't know, so it would play another script, and save outcomes that the traces don't show.
//
// When a script gains a field:
// 1. Give it a default that changes no trace, since saved scripts don't have it.
// 2. Add a migration like `start_only_with_minimums`, so that an older build can't start.
// 3. Change `queue_name`, and add the old name as `OlderBatches` is, so that its jobs are finished.
// 4. `knows_its_script` already refuses the batches of a build that calls `declare_script`. If one
//    from before that may still be serving, add a migration that replaces its function, and takes
//    such a build to have read the new field's default.
// 5. Run `stet accept`, bring slow/older_copy.py up to date, and say in README.md's Upgrading
//    what an older copy gets wrong.
import json
import server/auth { Owner }
import server/db { Tx }
import server/jobs_sql
import ./batches { NextBatch }
import ./script { Script }

// ## An older build can't start

// This migration changes no table. A build that doesn't know it refuses to start once it has run.
pub const start_only_with_minimums: db.Step =
  db.step("min_backoff", "select 1 as min_backoff").block_rollback()

// ## One that's already serving can't save a wrong batch

// Tells the database what this build makes of a script, until the transaction ends.
pub fn declare_script(edit tx: Tx, as_read: Script) {
  tx.execute("select set_config('lab.script_as_read', {json.encode(as_read)}, true)")
}

// To add a run or outcomes, a transaction has to have declared the script with all that's saved of
// it. A build from before this migration declares nothing, and may not know of `min_backoff_us`, so
// it's taken to have read 0 for those.
//
// It's a plain trigger because a db_rules rule can't read a setting.
pub const knows_its_script: db.Step = db.step(
  "run_knows_its_script",
  """
    create function check_script_as_read() returns trigger language plpgsql
    set enable_seqscan = off as $$
    declare
      saved jsonb := (select script.script from script where id = new.script_id);
      as_read jsonb := coalesce(
        nullif(current_setting('lab.script_as_read', true), '')::jsonb,
        jsonb_set(jsonb_set(saved, array['a', 'min_backoff_us'], '0'),
          array['b', 'min_backoff_us'], '0'));
    begin
      if not as_read @> saved then
        raise check_violation using constraint = 'run_knows_its_script',
          message = 'the transaction would break the rule run_knows_its_script';
      end if;
      return null;
    end $$;
    create trigger run_knows_its_script after insert or update of seeds_done on run
    for each row execute function check_script_as_read()
    """,
)

// ## Nor is it offered our batches

// A copy that can't save a batch would take its job again and again, and each failure would put the
// job off for longer. So this build queues batches under a name that older ones don't know.
pub const queue_name: Literal = "batches_with_minimums"

// The jobs that older builds have queued. A run leaves this queue once we've played a batch of it.
data OlderBatches {}

OlderBatches is jobs_sql.Queue<Owner> {
  name = "batches"
  Value = NextBatch
}

pub fn work_on_their_batches() { batches.work_on(OlderBatches {}) }
