// These write to the tables directly, as a route or a job with a bug would.
import sql
import ./lab { add_script, broken_rule, join, run_sql, with_server }

with lab

// Run 1 has the seeds from 10 to 19. It has played the first two, and has no job.
fn with_half_played_run(scene: fn()) {
  with_server(() => {
    ann = join("ann")
    _ = (add_script(ann), add_script(ann))
    run_sql([
      """
        insert into run (member_id, script_id, first_seed, seed_count)
        select member_id, id, 10, 10 from script where id = 1
        """,
      """
        insert into outcome
        values (1, 10, 'a', 1, 0, 0, 2, 80, 0, 0), (1, 11, 'b', 0, 1, 2, 3, 90, 6, 2)
        """,
      """
        update run set seeds_done = 2, stalled_seeds = 1, swaps = 1, rejections = 1, stalls = 2,
          collisions = 5, longest_us = 90, lost_messages = 6, rollbacks = 2
        """,
    ])

    scene()
  })
}

fn store_batch(first_seed: Int = 12, second_seed: Int = 13, no_rollbacks: Sql = "0") -> Sql {
  """
    insert into outcome
    values (1, {first_seed}, 'a', 3, 1, 2, 10, 95, 3, 1),
      (1, {second_seed}, 'a', 4, 3, 0, 20, 70, 0, {no_rollbacks})
    """
}

const count_batch: Sql = """
  update run set seeds_done = 4, stalled_seeds = 2, swaps = 8, rejections = 5, stalls = 4,
    collisions = 35, longest_us = 95, lost_messages = 9, rollbacks = 3
  """

const counted_columns: List<Sql> = [
  "seeds_done", "stalled_seeds", "swaps", "rejections", "stalls", "collisions", "longest_us",
]

const loss_columns: List<Sql> = ["lost_messages", "rollbacks"]

test "a batch that adds up is saved, whichever table is written first" {
  statements = each([store_batch(), count_batch], [count_batch, store_batch()])
  with_half_played_run(() => { expect broken_rule(statements) is none })
}

test "a batch is refused if any of the run's totals is out by one" {
  with_half_played_run(() => {
    for column in counted_columns + loss_columns {
      for error_size in [-1, 1] {
        slip: Sql = "update run set {column} = {column} + {error_size}"
        expect broken_rule([store_batch(), count_batch, slip]) == "run_adds_up"
        expect broken_rule([slip]) == "run_adds_up"
      }
    }
  })
}

test "a batch is refused if it's only stored, only counted, or isn't the run's next seeds" {
  with_half_played_run(() => {
    expect broken_rule([store_batch()]) == "run_adds_up"
    expect broken_rule([count_batch]) == "run_adds_up"
    expect broken_rule([store_batch(12, 14), count_batch]) == "run_adds_up"
    expect broken_rule([store_batch(11, 12), count_batch]) == "outcome_pkey"
    expect broken_rule([store_batch(8, 9)]) == "outcome_is_in_run"
  })
}

test "a new run counts rollbacks from 0, for every one of its seeds" {
  with_half_played_run(() => {
    expect broken_rule([store_batch(no_rollbacks: "null"), count_batch]) == "run_adds_up"
    expect broken_rule(["update run set rollbacks = null"]) == "run_adds_up"

    starts: List<Sql> = ["1, 0", "0, 1", "0, null"]
    for counts in starts {
      expect broken_rule([
        """
          insert into run (member_id, script_id, first_seed, seed_count, lost_messages, rollbacks)
          select member_id, id, 0, 5, {counts} from script
          """,
      ]) == "run_starts_counting"
    }
  })
}

test "a run starts empty, and nothing that its totals rest on can be changed" {
  with_half_played_run(() => {
    for column in counted_columns {
      expect broken_rule([
        """
          insert into run (member_id, script_id, first_seed, seed_count, {column})
          select member_id, id, 0, 5, 1 from script
          """,
      ]) == "run_starts_empty"
    }

    expect broken_rule(["update outcome set final_host = 'b'"]) == "outcome_is_final"
    expect broken_rule(["delete from outcome where seed = 10"]) == "outcome_stays_with_run"
    expect broken_rule(["update script set script = 'null'"]) == "script_is_final"
    expect broken_rule(["update run set script_id = 2"]) == "run_keeps_its_seeds"
    expect broken_rule(["update run set first_seed = 11"]) == "run_keeps_its_seeds"
    expect broken_rule(["update run set seed_count = 2"]) == "run_keeps_its_seeds"
  })
}
