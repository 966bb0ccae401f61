// Has the database refuse any commit that would leave a run disagreeing with its stored outcomes.
//
// A run starts empty, its outcomes are never changed, and each commit has to add to its totals just
// what it adds to its outcomes. So no check has to read more than the new batch. These are
// migrations: to change one, add a step that replaces it. older_copies.stet has one more rule.
import server/db
import server/db_rules

// ## Rules about one row

pub const starts_empty: db.Step = db_rules.on_insert(
  "run_starts_empty",
  "run",
  """
    (new.seeds_done, new.stalled_seeds, new.swaps, new.rejections, new.stalls, new.collisions,
      new.longest_us) = (0, 0, 0, 0, 0, 0, 0)
    """,
)

pub const starts_counting: db.Step =
  db_rules.on_insert("run_starts_counting", "run", "(new.lost_messages, new.rollbacks) = (0, 0)")

pub const outcome_is_final: db.Step = db_rules.on_update("outcome_is_final", "outcome", "false")

// A trace is played from the script and the seed, so these keep an outcome true to its trace.
pub const script_is_final: db.Step = db_rules.on_update("script_is_final", "script", "false")

pub const keeps_its_seeds: db.Step = db_rules.on_update(
  "run_keeps_its_seeds",
  "run",
  """
    (new.script_id, new.first_seed, new.seed_count) = (old.script_id, old.first_seed, old.seed_count)
    """,
)

// ## Rules about a whole batch
// These are plain triggers, which run once for a batch. A db_rules rule that reads `outcome` runs
// for each of its rows, which made a run 2 to 5 times as slow, and a deletion 10 times.

// At the commit, the outcomes past the old `seeds_done` have to be exactly the newly counted seeds.
// No seed can be there twice, so if there are enough and none is too large, none is missing. If a
// run's rollbacks are null, they stay so, and so are all of its outcomes'. Otherwise none of those
// is.
pub const adds_up_with_losses: db.Step = db.step(
  "run_adds_up_with_losses",
  """
    create or replace function check_run_adds_up() returns trigger language plpgsql
    set enable_seqscan = off as $$
    begin
      if exists (
        select from run, lateral (
          select count(*) as seeds, count(*) filter (where stalls > 0) as stalled_seeds,
            coalesce(sum(swaps), 0) as swaps, coalesce(sum(rejections), 0) as rejections,
            coalesce(sum(stalls), 0) as stalls, coalesce(sum(collisions), 0) as collisions,
            coalesce(sum(lost_messages), 0) as lost_messages,
            coalesce(sum(rollbacks), 0) as rollbacks, count(rollbacks) as counted_seeds,
            max(longest_us) as longest_us, max(seed) as last_seed
          from outcome where run_id = old.id and seed >= old.first_seed + old.seeds_done) added
        where run.id = old.id and (
          added.last_seed >= run.first_seed + run.seeds_done
          or run.seeds_done <> old.seeds_done + added.seeds
          or run.stalled_seeds <> old.stalled_seeds + added.stalled_seeds
          or run.swaps <> old.swaps + added.swaps
          or run.rejections <> old.rejections + added.rejections
          or run.stalls <> old.stalls + added.stalls
          or run.collisions <> old.collisions + added.collisions
          or run.longest_us <> greatest(old.longest_us, added.longest_us)
          or run.lost_messages <> old.lost_messages + added.lost_messages
          or run.rollbacks is distinct from old.rollbacks + added.rollbacks
          or added.counted_seeds <> case when old.rollbacks is null then 0 else added.seeds end)
      ) then
        raise check_violation using constraint = 'run_adds_up',
          message = 'the transaction would break the rule run_adds_up';
      end if;
      return null;
    end $$
    """,
)

// Adding outcomes updates their run, so that its totals are checked even if nothing else does.
// They can only be deleted along with it.
pub const counts_its_outcomes: db.Step = db.step(
  "run_counts_its_outcomes",
  """
    create function check_added_outcomes() returns trigger language plpgsql
    set enable_seqscan = off as $$
    declare batch record;
    begin
      for batch in select run_id, min(seed) as first_seed from added group by run_id loop
        update run set seeds_done = seeds_done
        where id = batch.run_id and first_seed <= batch.first_seed;
        if not found then
          raise check_violation using constraint = 'outcome_is_in_run',
            message = 'the transaction would break the rule outcome_is_in_run';
        end if;
      end loop;
      return null;
    end $$;
    create trigger outcome_is_in_run after insert on outcome referencing new table as added
    for each statement execute function check_added_outcomes();

    create function check_deleted_outcomes() returns trigger language plpgsql as $$
    begin
      if exists (select from run where id = any(array(select distinct run_id from deleted))) then
        raise check_violation using constraint = 'outcome_stays_with_run',
          message = 'the transaction would break the rule outcome_stays_with_run';
      end if;
      return null;
    end $$;
    create trigger outcome_stays_with_run after delete on outcome referencing old table as deleted
    for each statement execute function check_deleted_outcomes()
    """,
)

// ## Replaced, but kept because it has run

// Its trigger is still in use, but now calls the function in `adds_up_with_losses`.
pub const first_adds_up: db.Step = db.step(
  "run_adds_up",
  """
    create function check_run_adds_up() returns trigger language plpgsql
    set enable_seqscan = off as $$
    begin
      if exists (
        select from run, lateral (
          select count(*) as seeds, count(*) filter (where stalls > 0) as stalled_seeds,
            coalesce(sum(swaps), 0) as swaps, coalesce(sum(rejections), 0) as rejections,
            coalesce(sum(stalls), 0) as stalls, coalesce(sum(collisions), 0) as collisions,
            max(longest_us) as longest_us, max(seed) as last_seed
          from outcome where run_id = old.id and seed >= old.first_seed + old.seeds_done) added
        where run.id = old.id and (
          added.last_seed >= run.first_seed + run.seeds_done
          or run.seeds_done <> old.seeds_done + added.seeds
          or run.stalled_seeds <> old.stalled_seeds + added.stalled_seeds
          or run.swaps <> old.swaps + added.swaps
          or run.rejections <> old.rejections + added.rejections
          or run.stalls <> old.stalls + added.stalls
          or run.collisions <> old.collisions + added.collisions
          or run.longest_us <> greatest(old.longest_us, added.longest_us))
      ) then
        raise check_violation using constraint = 'run_adds_up',
          message = 'the transaction would break the rule run_adds_up';
      end if;
      return null;
    end $$;
    create constraint trigger run_adds_up after update on run deferrable initially deferred
    for each row execute function check_run_adds_up()
    """,
)
