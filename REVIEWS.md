# Reviews

## 2027-01-07, of 264c9fe
No bug was found.

### What was tried
All of it ran against the built server, on Postgres.
- 10,800 traces of 2,700 random scripts matched a model that was written for this review. They had
  ties, jitter, loss, minimums, times of up to an hour and the largest seed. So did 45 runs' totals,
  and their filters, pages in both orders and CSV files. The ticket's totals are right.
- Bad and odd fields, names and queries, a stranger on each route for a script or a run, eight
  repeats at once under one `idempotency-key`, and joining again under a deleted account's name.
- A full quota of 2,000,000 seeds on two copies, with four kills and every database connection cut.
  Each seed was counted once. A killed copy's run goes on about 20 s later.
- 1,000 runs, 40 of the largest exports at once, 64 of the largest traces at once, and deleting a
  full account (4 s). The database refused changes by hand to totals and outcomes.
- Upgrading in the middle of a run, from the build before jitter and loss. The run finished with the
  right totals, and the build before `min_backoff_us` then refused to start.

### For the owner to decide
These aren't counted as bugs, and README.md or NOTES.md names all but 5 and 6. The worst is first.
"The example" is the script in README.md.
1. **An old copy that's left running saves wrong results, with no warning.** With the build from
   e734d12 still serving beside this one, I gave both of the example's peers `min_backoff_us` 12, and
   ran seeds 0 to 4,999 twenty times. Each run should have 1,130 stalls. All twenty ended as `done`
   with 699 to 1,081, and stay so. README.md says to stop old copies first, but nothing checks that.
   Should the lab refuse their batches?
2. **Most of the ticket's range for `min_backoff_us` is refused** (question 1 in NOTES.md). The ticket
   allows up to an hour, but in the example 16 gets 400. So does 100 when b asks a whole second after
   a, so that they can't collide. Widening the window to fit changes both peers' draws, so an
   engineer can't see what that minimum alone costs.
3. **A timeout cuts the minimum short.** Give the example's peer a `asks_at_us` [0, 0], `timeout_us` 21
   and `min_backoff_us` 15. With seed 1 it collides at 20, times out at 21 and asks at 21. The ticket
   leaves first asks alone, but a real port couldn't turn around in 1 µs.
4. **Excel rounds large seeds.** A run from seed 123456789012345 exports it as a plain number. If the
   sheet is saved again as CSV, its seeds name other traces. Excel itself wasn't tried.
5. **A mistyped filter is ignored.** `/runs/1/outcomes?stall=true` and a bare `?stalled` give 200
   with every seed, where a mistyped field in a script gets 400. `/runs.csv?script_id=1` exports every
   script's runs, though `/runs` takes that filter.
6. **An engineer's small run waits for their own costly ones.** Behind 300 runs of the costliest
   script, their 5,000 seeds of the example took 129 s. Another engineer's took 0.7 s.
7. **After an operator's `truncate outcome`,** a run still shows `done` with its totals, and exports
   a file with no rows.
8. **Anyone who can reach the lab can fill its disk,** by more accounts or by replies that are kept
   under an `idempotency-key`. They can also tell from ids how many scripts and runs others have made.
