# Notes

## Rules that must always hold
1. The same script and seed always give me the same trace, in every version of the lab. So a field
   that scripts gain changes no negotiation while it's left out or at its default.
2. A collision leads to a back-off while the peer has retries left, and it waits just that long. Its
   n-th back-off is no shorter than its `min_backoff_us`, and is within its window, which doubles
   with each collision, up to my cap.
3. Jitter, loss and minimums never change what a seed draws for a peer's n-th back-off in the k-th
   negotiation. A `min_backoff_us` only lengthens that peer's draws that are below it.
4. A negotiation that loses a message always times out, and after any timeout both peers go back to
   the roles that they last agreed on.
5. The peers never agree to both be host, or to both be device. They only agree to a swap after one
   has accepted and the other has confirmed.
6. A message that arrives takes from its link delay to that plus its jitter, and never overtakes an
   earlier one from the same peer.
7. A run counts each of my seeds exactly once, even if the server crashes, and a page of outcomes
   that says `done` was taken from all of them.
8. What a run saves, lists and exports for a seed is what that seed's trace shows, even while an
   older copy is still serving. A run from before rollbacks were counted never claims a number of
   them, even for the seeds that it plays now.
9. No other engineer can see or change my scripts and runs. Once I've changed my password, no earlier
   token reaches them either, on any copy.

## Other rules
### The protocol
- Whichever timer runs out first resets the link at once, and drops what's in flight.
- Collisions don't restart a timer, and both timers run until the negotiation ends. Peers that have
  given up wait for the timeout, so that's a stall.
- An ask that falls due while the peer is already in a negotiation waits for that to end.
- Two asks that collide make one negotiation, which uses up both. The peer that hears the winning
  request answers as its script says, so it may reject a swap that it had asked for itself.
- An ask that's rejected or times out isn't made again.
- Within one microsecond, a timeout comes first, then arrivals, then sends, and a goes before b.

### Jitter and loss
- Each draw comes from the seed, and is uniform and independent of the others.
- An ask's jitter is drawn once, even if it has to wait. Asks are made in the listed order, so one
  that falls due before an earlier one waits for it, and still shows its own `due_us`.
- A message that would overtake the peer's earlier one arrives just after it, in the same
  microsecond. One that was lost, or that a timeout dropped, holds up no other.
- A lost message isn't sent again, and its sender doesn't know. A lost request stays unanswered, and
  doesn't start the other peer's timer. A peer switches role as it sends a lost accept or confirm.

### Counts
- A collision counts once. If the peers see different numbers, the negotiation counts the larger.
- `stalls` counts negotiations, and `stalled_seeds` counts the seeds that had any. `longest_us`
  includes stalls.
- `lost_messages` counts the events marked lost, and not the messages that a timeout dropped.
- A stall counts as one rollback even if both peers had switched.
- A run from before those two were counted shows `lost_messages` 0 and `rollbacks` null, or an empty
  cell in CSV, and filtering it by `rolled_back` gets 409. Its seeds' traces do count rollbacks.

### Scripts and runs
- A script's name has 1 to 100 characters, and two scripts may have the same one. A peer has 1 to 200
  `answers`.
- A seed is from 0 to 999,999,999,999,999, so that JSON readers read it exactly. It's exported as a
  plain number, though Excel rounds one of 12 or more digits.
- A run has at most 100,000 seeds. An engineer can keep 1,000 scripts and 1,000 runs, with
  2,000,000 seeds in all, and gets 409 past that.
- Engineers take turns to have a batch of seeds played, so my small run can wait a long time behind
  my own costly ones.
- An engineer's changes are made one at a time, so a large deletion holds up their others, and their
  runs, for a few seconds. If they send many changes meanwhile, other engineers' requests wait too.
- Until a run is done, its totals and outcomes cover the seeds so far, and exporting its outcomes
  gets 409. Each page is of its own moment, so if an earlier page of `?order=longest` said `running`,
  later seeds may belong before its `next`. Search again from the start.

### Accounts and requests
- Someone else's script or run gets 404.
- How busy the lab is isn't a secret. Ids are counted across all accounts, so the gaps in mine show
  how many scripts and runs others have made, though not whose or what they are.
- A password has at least 8 characters, and can't be a common one or the engineer's name. A new one may
  be the same as the old, which just ends every earlier token. Leaving out `password` is a wrong one.
- A bad token gets 401 whatever the query. Of several unknown query parameters, the first is named,
  and one that's given twice gets 400. A route that needs no token skips unknown ones.
- A page has at most 1,000 outcomes, or 100 scripts or runs, which is also the default `?limit=`. An
  empty `?after=` isn't a filter, and asks for the first page.
- A request that's sent again with the same `idempotency-key` header makes no second script or run.
  The replies that are kept for that count toward no quota.
