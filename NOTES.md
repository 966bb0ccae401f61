# Notes

## Open questions
SPEC.md is a brief, so these were decided here. The first four change what a trace means.
- **Which protocol?** SPEC.md names none. A swap takes three messages: request, accept and confirm.
  Each peer changes role as it sends its reply, so both hold one role while an accept is on the
  link. That isn't an agreed state. The new roles are agreed when the confirm arrives.
- **How does the other peer learn of a timeout?** Whichever timer runs out first resets the link at
  once, for both peers, and drops what's in flight. A reset that had to travel couldn't promise
  that both go back.
- **What's a stall?** A negotiation that timed out. What "ran long" is for the engineer to say, when
  they search a run's outcomes.
- **Do peers retry for ever?** No. A script says how often, so that a trace has a bounded size.
- **Who may have an account?** Anyone who can reach the service. Nothing is shared between accounts.
  The quotas are for each account, so they don't protect the disk from a stranger: one address can
  open 600 accounts an hour, and each can store about 200 MB. Replies that are kept for a day under
  an `idempotency-key`, at up to 9 KB each, count toward no quota. If strangers can reach the lab,
  it needs invitations and a rate limit.
- **Should a long seed be exported as text?** It's exported as a plain number, which suits programs.
  Excel shows a number of 12 or more digits as 1.23457E+11, and saves a CSV file that way. A ' in
  front would prevent that, but programs would then have to remove it.
- **Is it a secret how busy the lab is?** It's taken not to be. Ids are counted across all accounts, so
  the gaps in mine show how many scripts and runs others have made, though not whose or what they
  are. Random ids would hide that, but would change the API.

## Rules that must always hold
1. The same script and seed always give me the same trace.
2. A peer's n-th back-off is within its window, which doubles with each collision, up to my cap.
   A collision leads to one while the peer has retries left, and it waits just that long.
3. When a negotiation times out, both peers go back to the roles that they last agreed on.
4. The peers never agree to both be host, or to both be device. They only agree to a swap after one
   has accepted and the other has confirmed.
5. A run counts each of my seeds exactly once, even if the server crashes, and what it lists and
   exports for a seed is what that seed's trace shows.
6. No other engineer can see or change my scripts and runs.

## Other rules
- An ask that falls due while the peer is already in a negotiation waits for that to end.
- Two asks that collide make one negotiation, which uses up both. The peer that hears the winning
  request answers as its script says, so it may reject a swap that it had asked for itself.
- An ask that's rejected or times out isn't made again.
- The window starts again from its first size in each negotiation.
- Collisions don't restart a timer, and both timers run until the negotiation ends. Peers that have
  given up wait for the timeout, so that's a stall.
- Within one microsecond, a timeout comes first, then arrivals, then sends, and a goes before b.
- A collision counts once, though both peers see it. `stalls` counts negotiations, and
  `stalled_seeds` counts the seeds that had any. `longest_us` includes stalls.
- A script can't be edited. Save a new one, which may have the same name.
- A seed is from 0 to 999,999,999,999,999, so that JSON readers and spreadsheets read it exactly.
- A run has at most 100,000 seeds. An engineer can keep 1,000 scripts and 1,000 runs, with
  2,000,000 seeds in all, and gets 409 past that.
- Engineers take turns to have a batch of seeds played, and a costly script gets smaller batches.
- An engineer's changes are made one at a time, so a large deletion holds up their others, and their
  runs, for a few seconds.
- Until a run is done, its totals and outcomes cover the seeds so far, and exporting its outcomes
  gets 409.
- Someone else's script or run gets 404.
- A request that's sent again with the same `idempotency-key` header makes no second script or run.
