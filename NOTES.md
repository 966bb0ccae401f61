# Notes

## Rules that must always hold
1. The same script and seed always give me the same trace.
2. A peer's n-th back-off is within its window, which doubles with each collision, up to my cap.
   A collision leads to one while the peer has retries left, and it waits just that long.
3. When a negotiation times out, both peers go back to the roles that they last agreed on.
4. The peers never agree to both be host, or to both be device. They only agree to a swap after one
   has accepted and the other has confirmed.
5. A run counts each of my seeds exactly once, even if the server crashes. What it saves, lists and
   exports for a seed is what that seed's trace shows, even while an older copy is still serving. A
   run from before rollbacks were counted never claims a number of them, even for the seeds that it
   plays now.
6. No other engineer can see or change my scripts and runs.
7. A negotiation that loses a message always times out, so both peers go back to the roles that they
   last agreed on.
8. A message that arrives takes from its link delay to that plus its jitter, and never overtakes an
   earlier one from the same peer.
9. A script with no jitter or loss gives exactly the negotiations that it always has, for every seed.
10. Jitter and loss never change which back-off delays a seed draws: a peer's n-th delay in the k-th
    negotiation stays the same.
11. No back-off is shorter than its peer's `min_backoff_us`.
12. A `min_backoff_us` only lengthens that peer's draws that are below it, and changes no other draw.
    So a script that leaves it out, or gives 0 for both peers, has exactly the traces that it always
    has, for every seed.
13. A page of outcomes that says `done` was taken from all of the run's seeds.
14. Once I've changed my password, no earlier token reaches my work, on any copy.

## Other rules
### The protocol
- A swap takes three messages: request, accept and confirm. Each peer changes role as it sends its
  reply, so both hold one role while an accept is on the link. That isn't an agreed state. The new
  roles are agreed when the confirm arrives.
- Whichever timer runs out first resets the link at once, for both peers, and drops what's in flight.
- A stall is a negotiation that timed out. What "ran long" is for the engineer to say, when they
  search a run's outcomes.
- Peers don't retry for ever. A script says how often, so that a trace has a bounded size.
- An ask that falls due while the peer is already in a negotiation waits for that to end.
- Two asks that collide make one negotiation, which uses up both. The peer that hears the winning
  request answers as its script says, so it may reject a swap that it had asked for itself.
- An ask that's rejected or times out isn't made again.
- The window starts again from its first size in each negotiation.
- Collisions don't restart a timer, and both timers run until the negotiation ends. Peers that have
  given up wait for the timeout, so that's a stall.
- Within one microsecond, a timeout comes first, then arrivals, then sends, and a goes before b.

### The shortest back-off
- A back-off never outlasts its window. So `min_backoff_us` has to be less than `first_window_us`,
  unless the script rules out back-offs, because `max_retries` is 0 or either peer has no asks. The
  times of the asks aren't looked at.
- It only holds up a retry. A peer that's waiting answers a request as soon as ever, and if a timeout
  ends its wait, its next first ask isn't held up.

### Jitter and loss
- Each draw comes from the seed, and is uniform and independent of the others.
- An ask's jitter is drawn once, even if it has to wait. Asks are made in the listed order, so one
  that falls due before an earlier one waits for it, and still shows its own `due_us`.
- A message that would overtake the peer's earlier one arrives just after it, in the same
  microsecond. One that was lost, or that a timeout dropped, holds up no other.
- A lost message isn't sent again, and its sender doesn't know. A lost request stays unanswered, and
  doesn't start the other peer's timer. A peer switches role as it sends a lost accept or confirm.

### Counts
- A collision counts once. If the peers see different numbers, the negotiation counts the larger.
- `stalls` counts negotiations, and `stalled_seeds` counts the seeds that had any. `longest_us`
  includes stalls.
- `lost_messages` counts the events marked lost, and not the messages that a timeout dropped.
- `rollbacks` counts the stalls in which a peer had already switched role, once even if both had.
- A run from before those two were counted shows `lost_messages` 0 and `rollbacks` null, or an empty
  cell in CSV, and filtering it by `rolled_back` gets 409. Its seeds' traces do count rollbacks.

### The service
- The lab is for a private network. Anyone who can reach it may have an account, and nothing is
  shared between accounts. Quotas are for each account, and replies that are kept under an
  `idempotency-key` count toward none.
- How busy the lab is isn't a secret. Ids are counted across all accounts, so the gaps in mine show
  how many scripts and runs others have made, though not whose or what they are.
- A seed is exported as a plain number, though Excel rounds one of 12 or more digits.
- A script can't be edited. Save a new one, which may have the same name.
- A seed is from 0 to 999,999,999,999,999, so that JSON readers and spreadsheets read it exactly.
- A run has at most 100,000 seeds. An engineer can keep 1,000 scripts and 1,000 runs, with
  2,000,000 seeds in all, and gets 409 past that.
- Engineers take turns to have a batch of seeds played, and a costly script gets smaller batches.
- An engineer's changes are made one at a time, so a large deletion holds up their others, and their
  runs, for a few seconds.
- Until a run is done, its totals and outcomes cover the seeds so far, and exporting its outcomes
  gets 409. Each page is of its own moment, so if an earlier page of `?order=longest` said `running`,
  later seeds may belong before its `next`. Search again from the start.
- Someone else's script or run gets 404.
- A password has at least 8 characters, and can't be a common one or the engineer's name. A new one may
  be the same as the old, which just ends every earlier token. Leaving out `password` is a wrong one.
- A bad token gets 401 whatever the query. Of several unknown query parameters, the first is named.
  An empty `?after=` isn't a filter, and asks for the first page.
- A request that's sent again with the same `idempotency-key` header makes no second script or run.
