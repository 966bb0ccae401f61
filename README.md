# Role Swap Arbitration Lab

This lab is an HTTP service for engineers who design a dual-role port, where either end can be the
host or the device. It simulates how the two ends, called *peers*, agree to swap those roles.

You write a *script*, which says when each peer asks to swap, how it answers and how slow the link
is. If both ask at once, each waits for a random time before it asks again. Those times are drawn
from a *seed*, and the same script and seed always give the same *trace* of events. A *run* plays
your script with thousands of seeds, so that you can find the ones where a negotiation timed out or
ran long, read their traces, and export the results as CSV for a design review.

The protocol's main rules are proved for every script and seed. For example, a timeout always restores
the last agreed roles, and the peers never agree to both be host. Accounts, searches and exports are
only tested. [What's proved, and what's tested](#whats-proved-and-whats-tested) has the full list.

## Finding a stalled negotiation
You need Stet, Postgres 14 or later, curl 7.82 or later, and jq. From the project's top, build the lab
and start it on a development database. It listens on 127.0.0.1:8080 until you stop it.

    stet build && kit/bin/with-database tmp/main

Then paste these commands into bash or zsh, in another terminal. They open a throwaway account, and
save a script in which both peers ask at once and time out after 200 µs. They run it over 5,000 seeds
and wait for that, export the outcomes, and print the end of the first trace that *stalled*, which
means that it timed out.

```sh
url=http://127.0.0.1:8080
token=$(jq -n '{name: "demo-\(now)", password: "correct horse staple"}' |
  curl -fsS "$url/join" --json @- | jq -r .token)
lab() { route=$1; shift; curl -fsS -H "Authorization: Bearer $token" "$url$route" "$@"; }

script_id=$(lab /scripts --json '{"name": "Both ask at once", "script": {
  "a": {"asks_at_us": [0], "link_delay_us": 10, "timeout_us": 200},
  "b": {"asks_at_us": [0], "link_delay_us": 20, "timeout_us": 200},
  "backoff": {"first_window_us": 16, "max_window_us": 256}}}' | jq .id)
run_id=$(lab "/scripts/$script_id/runs" --json '{"seed_count": 5000}' | jq .id)
while [ "$(lab "/runs/$run_id" | jq -r .status)" = running ]; do sleep 1; done
lab "/runs/$run_id" | jq -c '{swaps, stalls}'
lab "/runs/$run_id/outcomes.csv" -o outcomes.csv

seed=$(lab "/runs/$run_id/outcomes?stalled=true&limit=1" | jq '.items[0].seed')
lab "/scripts/$script_id/traces/$seed" | jq -c '.negotiations[0].events[-4:][]'
```

They write a row for each seed to outcomes.csv, and print this:

```text
{"swaps":4356,"stalls":644}
{"action":"backed_off","at_us":130,"peer":"b","roles":{"a":"host","b":"device"},"collision":4,"window_us":128,"delay_us":68}
{"action":"backed_off","at_us":136,"peer":"a","roles":{"a":"host","b":"device"},"collision":4,"window_us":128,"delay_us":105}
{"action":"asked","at_us":198,"peer":"b","roles":{"a":"host","b":"device"}}
{"action":"timed_out","at_us":200,"peer":"a","roles":{"a":"host","b":"device"}}
```

The first line says that 644 of the 5,000 seeds stalled. Each of the others is an event in the trace
of seed 5, with its time in microseconds and the roles that it left the peers in.
1. At 130, a's request reaches b while b's own is unanswered. That's b's fourth collision, so its
   window has doubled from 16 to 128, and it draws a wait of 68.
2. At 136, the same happens to a, which draws a wait of 105.
3. At 198, b's wait ends and it asks again. Its request would reach a at 218.
4. At 200, a's timer runs out first. Nothing was agreed, so a is still the host.

For work that you want to keep, join with a name and a password of your own, and use `POST /login` to
get a token when you come back.

## Scripts
Times are whole microseconds, up to an hour. A field with no default is required. You can't edit a
script once it's saved, so save a new one instead.

| Field | Meaning | Default |
|-|-|-|
| `first_host` | `"a"` or `"b"` | `"a"` |
| `a`, `b` | Each peer, with the next nine fields | |
| `.asks_at_us` | When it asks to swap: up to 100 times, earliest first | `[]` |
| `.ask_jitter_us` | Each ask falls due from 0 to this much later than it's listed | 0 |
| `.answers` | `"accept"`, `"reject"` or `"ignore"` for each request that it hears, in turn. The last repeats | `["accept"]` |
| `.answer_delay_us` | How long it takes to answer | 0 |
| `.link_delay_us` | How long its messages take to arrive, at least 1 | |
| `.link_jitter_us` | Each of its messages takes from 0 to this much longer, but never overtakes another | 0 |
| `.loss_per_million` | The chance that its `request`, `accept`, `reject` or `confirm` is lost, each up to 1,000,000, as in `{"confirm": 5000}` | 0 for each |
| `.timeout_us` | How long it lets a negotiation last, from when it first asks or gets a request | |
| `.min_backoff_us` | Its shortest back-off. To fit in every window, it must be less than `backoff.first_window_us`, unless `max_retries` is 0 or either peer has no asks | 0 |
| `backoff.first_window_us` | The window after the first collision | |
| `backoff.max_window_us` | The cap on the window | |
| `backoff.max_retries` | How often a peer asks again in one negotiation, up to 100 | 16 |

A negotiation goes like this. The words in code are the `action`s of a trace's events.
1. A peer sends a request (`asked`).
2. If a request reaches a peer whose own is unanswered, they've collided. The peer drops it and
   waits before it asks again (`backed_off`), or has no retries left (`gave_up`). Its n-th delay in a
   negotiation is drawn from 0 to just under its window, min(`first_window_us` × 2ⁿ⁻¹,
   `max_window_us`). If the draw is less than its `min_backoff_us`, it waits that instead. `delay_us`
   shows the real wait.
3. Any other request is answered (`heard_request`), even during a back-off. It's `ignored`, or it's
   `rejected` and the asker learns so (`heard_rejection`), or it's `accepted`.
4. A peer switches role as it accepts. The asker switches when that arrives, and replies
   (`confirmed`). When the reply arrives, the new roles are `agreed`.
5. If either peer's timer runs out first, both go back to the roles that they last agreed on
   (`timed_out`). That's a *stall*, and if a peer had already switched, it's also a *rollback*.

If a peer has link jitter or any loss, each of its `asked`, `accepted`, `rejected` and `confirmed`
events has either `"lost": true` or `arrives_us`, which is when the message will arrive unless a
timeout drops it first. If it has ask jitter, its first `asked` in each negotiation has `due_us`.
A seed draws the same back-off delays with and without these fields, so you can compare the two.

## What's proved, and what's tested
### Proved
These hold for every script that the lab accepts, and every seed (`play` in src/traces.stet, with
src/protocol.stet). They're about what the simulator computes. Reading and checking a script, loading
a run, saving an outcome, and writing JSON and CSV aren't proved.

These are proved of the link:
- A message that isn't lost arrives, unless a timeout comes first. It takes at least its link delay,
  and at most that plus the jitter.
- A message never arrives before one that its peer sent earlier in that negotiation.
- A lost message never arrives. A message is never lost if its kind's chance is 0, and always is if
  that's 1,000,000.
- A negotiation that loses a message times out, and both peers go back to the roles that they last
  agreed on.
- If a peer has link jitter or loss, each event in which it sends a message shows `lost` or the true
  `arrives_us`. No other event has either.

These are proved of back-offs:
- When a request arrives and the peer's own is unanswered, it backs off, or gives up if it has used
  its retries. Otherwise it hears it.
- A peer's n-th back-off in a negotiation lies within the n-th window, which doubles up to the cap.
- A peer retries exactly when its back-off ends, unless it has heard a request or the negotiation has
  timed out by then. It never retries at any other time.
- No back-off is shorter than its peer's `min_backoff_us`, so no retry comes sooner than that after a
  collision. This holds only for retries: the peer can answer a request sooner, or make its next
  first ask as soon as the negotiation ends.

These are proved of roles:
- A negotiation's first event is a request, and shows the roles that were last agreed. Later events
  show the same roles, except that a peer switches its own as it accepts or confirms, and a timeout
  restores both.
- A swap is agreed only after one peer accepts a request that it heard, and the other confirms. The
  answer takes just as long as the script says.
- A negotiation that times out or is rejected leaves both peers in the roles that they last agreed
  on, and one that's agreed exchanges them.
- Every negotiation ends with one host and one device, and its last event shows those roles. In the
  middle of a swap, both peers do hold the same role.

These are proved of time:
- A negotiation's events are in time order. It doesn't outlast the longer of the two timeouts, or
  time out before the shorter.
- A simulation never overflows, panics or loops for ever.
- A peer with n asks in its script asks in exactly n negotiations.

A run is played a batch of seeds at a time (src/batches.stet and src/outcomes.stet), and these are
proved of a batch:
- A batch plays the run's next seeds in order, and each outcome comes from its own seed's trace.
- A batch has at most 500 seeds, and starts no new seed once it has played 500,000 events. Counting a
  trace's events is only tested.
- An outcome's swaps, rejections, stalls, lost messages, rollbacks, longest negotiation and final
  host are those of its trace. Its count of collisions is only tested, and a run's totals are checked
  at run time.

The compiler also checks that the simulator reads nothing but the script and the seed, so within one
build they always give the same trace.

### Checked at run time
The database refuses a commit that would break one of these (src/run_rules.stet and
src/older_copies.stet), and tests try each:
- A run starts empty. Its totals and `seeds_done` move by just what the commit's new outcomes add,
  and those are for exactly its next seeds. A batch that's refused is tried again, and its run stays
  `running`.
- A new run counts rollbacks for every seed. One from before they were counted never has a number of
  them, in its totals or its outcomes.
- An outcome is never changed, and is only deleted with its run.
- A script is never changed, and nor are a run's script and range of seeds.
- A copy can only start a run or save a batch if it shows that it read every field of the script. An
  older copy, which shows nothing, can only do so if neither peer has a minimum back-off.

Each check reads only what's new. So batches that were saved before these rules were added aren't
checked, and nor is an operator's `truncate`. The database doesn't compare an outcome with its trace.

### Only tested
Tests check each of these on the cases that they try, and none is proved.
- A seed's trace stays the same from one version to the next. src/pinned.tests pins large seeds, odd
  and large windows, and digests of the traces and outcomes of 5,000 scripts with shortest back-offs,
  5,000 with only jitter and loss, and 5,000 with neither. The last two digests are from before
  `min_backoff_us`, so they also test that a minimum of 0 changes no trace.
- The simulator agrees on 30,000 scripts with a separate model, which has its own random number
  generator. That covers which delay and jitter are drawn, which messages are lost, which answer is
  given, when a peer first asks and the `due_us` that it shows, exactly when a timer runs out, and the
  order of events within a microsecond.
- Jitter covers its range, loss is as frequent as the script says, and neither changes a seed's
  back-off delays.
- A draw below `min_backoff_us` is raised to just that, and no other draw changes.
- The lab accepts just the values of `min_backoff_us` that fit, and a refusal names the field.
- Scripts and runs from before jitter and loss still open, and finish. Scripts from before
  `min_backoff_us` show 0 for it.
- No route that needs a token ignores a query parameter.
- Stored outcomes, searches and CSV files match the traces, and a filtered file says so.
- A page of outcomes has just the matches among the seeds that it says have been played, even while
  batches are being saved.
- A run finishes, through crashes and lost replies, and beside a real older copy. That last test is
  slow/older_copy.py, which is run by hand.
- Engineers can't reach each other's scripts and runs, and no reply depends on another's, apart from
  the gaps in ids (NOTES.md). How long a reply takes isn't tested.
- A new password ends the old one and every earlier token, on two copies at once, even while someone
  else is logging in, writing or changing it too (test/passwords.py).
- Quotas hold in a race, and an engineer can add and delete scripts and runs, or leave, while their
  runs are being played. The compiler checks that each such write takes the engineer's lock
  (src/access.stet), and test/busy.py checks that they don't deadlock.
- A small run isn't held up for long by other engineers' costly ones.
- The example above prints what it shows, in bash, even on a lab that others have used
  (test/readme.py).

## Routes
Every route below, apart from joining and logging in, needs your token in an `Authorization: Bearer`
header. If you give such a route a query parameter that it doesn't take, or a filter with no value, it
answers 400 and names the parameter. A list takes `?limit=`, and gives `items` and a `next` to send
back as `?after=`. An export takes neither. NOTES.md has the limits and the finer rules.

| Route | What it does |
|-|-|
| `POST /join`, `POST /login` | Take `name` and `password`, and give a `token` |
| `POST /logout`, `DELETE /me` | End the session, or take `password` and delete the account with all its work |
| `POST /password` | Take `password` and `new_password`, and give a new `token`. Every earlier token stops working. A wrong `password` gets 403 `bad_password`, and a `new_password` that joining would refuse gets 400 |
| `POST /scripts`, `GET /scripts` | Save a `name` and a `script`, or list the scripts |
| `GET /scripts/:id`, `DELETE /scripts/:id` | Show a script, or delete it with its runs |
| `GET /scripts/:id/traces/:seed` | Every event of every negotiation, for any seed |
| `POST /scripts/:id/runs` | Play `seed_count` seeds in the background, from `first_seed` (default 0) |
| `GET /runs` | List the runs. Takes `?script_id=` |
| `GET /runs/:id`, `DELETE /runs/:id` | Show a run's progress and totals, or stop and delete it |
| `GET /runs/:id/outcomes` | Each seed's swaps, rejections, stalls, collisions, longest negotiation, lost messages and rollbacks. Takes `?order=longest`, and the filters `?longer_than_us=`, `?stalled=`, `?lost=` and `?rolled_back=`. The last three are `true` or `false`, and a seed has to match all that you give. Each page also has the run's `status`, `seeds_done` and `seed_count`, as of the same moment as its items |
| `GET /runs/:id/outcomes.csv` | A row for each seed of a finished run. Takes the same filters, but not `?order=` |
| `GET /runs.csv` | A row for each run, with its totals. Takes `?script_id=` |

An export of outcomes is named `run-ID-outcomes.csv`. With any filter it's `run-ID-outcomes-filtered.csv`,
and has a last column, `filter`, which holds the filters on every row, as in
`longer_than_us=150&stalled=true&lost=false&rolled_back=true`. They're always in that order.

## Running a lab for others
The lab is for a private network. Anyone who can reach it can open accounts, and enough of those can
fill its disk, so don't put it on the internet.

Build it with `stet build`, and give it a Postgres database, version 14 or later:

    DATABASE_URL=postgres://lab@localhost/lab tmp/main

It listens on 127.0.0.1:8080, unless you set HOST and PORT. HOSTS lists the names that it answers to.
Several copies can share a database, but read Upgrading, below, before you mix versions.

`GET /healthz` only shows that the server is running. It gives 200 even while the database is down and
other routes get 503, so monitor the database as well.

### Restoring a backup
Back up the database with `pg_dump -Fc -f lab.dump lab`. To restore that, stop every copy of the lab,
run these commands, and then start the lab with DATABASE_URL naming the new database:

    createdb -O lab restored
    pg_restore -d restored lab.dump
    psql -d restored -c "update public.st_origin set is_copy = true"

Runs that were under way go on from where the backup left them. But a restore also brings back some
things that you may not want:
- Tokens that were ended after the backup would work again. The last command prevents that, by having
  the lab end every session when it next starts. Run it after any other kind of restore too.
- Old passwords and deleted accounts come back even so. Have anyone who changed their password or left
  since the backup do it again.
- Ids that were given out after the backup are given out again, so a file that was exported earlier
  may name a different run or script. To prevent that, move both counters past any id that was used,
  before you start the lab:

      psql -d restored -c "select setval('script_id_seq', nextval('script_id_seq') + 1000000)"
      psql -d restored -c "select setval('run_id_seq', nextval('run_id_seq') + 1000000)"

### Upgrading
Start the new build on the same database, and it runs its own migrations. Here an *older copy* is one
from before `POST /password` was added, and an *up-to-date* one is any since.

Once an up-to-date copy has started on a database, an older one that's still serving can't save an
outcome for a script that has a `min_backoff_us` above 0, and answers 400 if it's asked to run one.
Such a run stays `running` until an up-to-date copy finishes it. If it was under way at the upgrade,
the older copy's failed tries can put that off by up to 10 minutes. Older copies also leave alone any
run that an up-to-date copy has started or played, so keep one of those serving.

Still, stop older copies soon, because of what they can get wrong:
- One from before `min_backoff_us` shows a script without it, and plays its traces as if it were 0, so
  those can contradict the run's outcomes. It refuses a new script that has the field, and can't be
  started again. One from before jitter and loss does the same with those.
- Any older copy ignores a mistyped query parameter, gives pages of outcomes without the run's progress,
  exports a filtered file as if it were whole, and has no `POST /password`. It does refuse the tokens
  that a change of password has ended.
- Outcomes that one saved before the upgrade stay as they are. If it was serving while a script
  with a minimum was run, run that script again.
