# Reviews

## 2027-01-07, of 264c9fe
No bug was found.

### What was tried
All of it ran against the built server, on Postgres.
- 10,800 traces of 2,700 random scripts matched a model that was written for this review. They had
  ties, jitter, loss, minimums, times of up to an hour and the largest seed. So did 45 runs' totals,
  and their filters, pages in both orders and CSV files. The ticket's totals are right.
- Bad and odd fields, names and queries, a stranger on each route for a script or a run, eight
  repeats at once under one `idempotency-key`, and joining again under a deleted account's name.
- A full quota of 2,000,000 seeds on two copies, with four kills and every database connection cut.
  Each seed was counted once. A killed copy's run goes on about 20 s later.
- 1,000 runs, 40 of the largest exports at once, 64 of the largest traces at once, and deleting a
  full account (4 s). The database refused changes by hand to totals and outcomes.
- Upgrading in the middle of a run, from the build before jitter and loss. The run finished with the
  right totals, and the build before `min_backoff_us` then refused to start.

### For the owner to decide
These aren't counted as bugs, and README.md or NOTES.md names all but 5 and 6. The worst is first.
"The example" is the script in README.md.
1. **An old copy that's left running saves wrong results, with no warning.** With the build from
   e734d12 still serving beside this one, I gave both of the example's peers `min_backoff_us` 12, and
   ran seeds 0 to 4,999 twenty times. Each run should have 1,130 stalls. All twenty ended as `done`
   with 699 to 1,081, and stay so. README.md says to stop old copies first, but nothing checks that.
   Should the lab refuse their batches?
2. **Most of the ticket's range for `min_backoff_us` is refused** (question 1 in NOTES.md). The ticket
   allows up to an hour, but in the example 16 gets 400. So does 100 when b asks a whole second after
   a, so that they can't collide. Widening the window to fit changes both peers' draws, so an
   engineer can't see what that minimum alone costs.
3. **A timeout cuts the minimum short.** Give the example's peer a `asks_at_us` [0, 0], `timeout_us` 21
   and `min_backoff_us` 15. With seed 1 it collides at 20, times out at 21 and asks at 21. The ticket
   leaves first asks alone, but a real port couldn't turn around in 1 µs.
4. **Excel rounds large seeds.** A run from seed 123456789012345 exports it as a plain number. If the
   sheet is saved again as CSV, its seeds name other traces. Excel itself wasn't tried.
5. **A mistyped filter is ignored.** `/runs/1/outcomes?stall=true` and a bare `?stalled` give 200
   with every seed, where a mistyped field in a script gets 400. `/runs.csv?script_id=1` exports every
   script's runs, though `/runs` takes that filter.
6. **An engineer's small run waits for their own costly ones.** Behind 300 runs of the costliest
   script, their 5,000 seeds of the example took 129 s. Another engineer's took 0.7 s.
7. **After an operator's `truncate outcome`,** a run still shows `done` with its totals, and exports
   a file with no rows.
8. **Anyone who can reach the lab can fill its disk,** by more accounts or by replies that are kept
   under an `idempotency-key`. They can also tell from ids how many scripts and runs others have made.

## 2027-01-07, of dd70727
No bug was found. The code is the same as above, so this looked where that review didn't.

### What was tried
All of it ran against the built server, on Postgres.
- Answers that can be worked out without a model. In eight runs of 100,000 seeds, from the smallest
  seeds and the largest, the stalls, rollbacks, collisions and losses were as likely as the scripts
  say, and so were losses of 10 per million in two more. In 1,000 random scripts, moving every ask
  nearly an hour later, changing `first_host` or adding a late ask changed only what it should.
- Accounts: names that differ by case or accents' encoding, eight joins at once under one name,
  wrong passwords, logging out and leaving. One `idempotency-key` was used for another engineer,
  body, route and session, after a deletion, and across an upgrade.
- Repeated JSON keys, odd numbers, cursors from another order or list, and 32 odd script names, with
  formulas, quotes and line breaks, read back from `runs.csv`. README.md's `curl` commands work in bash.
- Upgrading from the first build (49a59ea) in the middle of three runs, with three new copies
  starting at once. Its tokens, cursors and traces still held, and the runs' totals were right.
- Freezing two of three copies for longer than their lease, losing the database for 150 s, and
  restoring a `pg_dump` that was taken in the middle of six runs. Every run ended with the right totals.
- 14,000,000 outcomes from seven engineers, query plans left over from nearly empty tables, paging
  through 100,000 seeds by `order=longest` (7 s), 24 exports behind 30 costly runs, an export while
  its script is deleted, and six full quotas deleted at once (9 s, of a request's 30 s).

### For the owner to decide
These aren't counted as bugs. They're numbered on from the eight above, and the worst is first.
README.md and NOTES.md name only part of 9 and 12.

9. **A search of an unfinished run looks complete.** With 1,852 of 100,000 seeds played,
   `/runs/:id/outcomes?order=longest&longer_than_us=1000` gave 200 with no items and no `next`. Once
   the run was done, it gave 48 seeds. NOTES.md allows this, but nothing in the reply says that the
   run is going on, though the export gets 409 for that very reason.
10. **A filtered export looks like the whole run.** For 5,000 seeds of the example, `?stalled=false`
    gives 4,356 rows under the same headings and file name as the full export. A reviewer who's
    handed it sees no stalls, and only the gaps in its seeds hint at the 644 that were left out.
11. **A leaked password or token can't be withdrawn.** No route changes a password, and logging out
    ends only its own session, so another token goes on working, for up to 30 days. The engineer's
    only remedy is `DELETE /me`, which deletes all of their work.
12. **One engineer's deletion can hold up everyone.** While a script with 2,000,000 seeds was being
    deleted, its owner sent 20 new scripts at once. Another engineer's `GET /runs/:id` then took
    2.4 s, where it took under 0.01 s without those 20. NOTES.md says only that the owner's own
    changes and runs wait.
13. **README.md doesn't say how to restore a backup.** After a plain `pg_restore`, a token that had
    been logged out worked again, and a new run got the id of one that the restore had lost, which an
    exported file may still name. The step in `stet doc SQL-OPERATIONS.backups` did end old sessions.
14. **`/healthz` gives 200 while the database is down.** It did so 150 s into an outage, when
    `GET /runs` got 503, so a monitor that watches it wouldn't notice.
