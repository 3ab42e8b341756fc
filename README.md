# File Server Replication Partners

A company copies shared folders between its offices, over links with different costs and opening
hours. This HTTP service tells each file server whom to exchange changes with. It finds cheap
routes, goes around failures, and keeps servers that have been away too long from bringing deleted
files back. It never sees the files themselves.

Administrators register the offices, links, servers and folders. Each server then checks in every 5
minutes, says how its exchanges have gone, and is given its partners. This page uses these words:

- A **holder** of a folder is a server that listed it in its last check-in.
- A **gateway** is the one holder in an office that exchanges that folder with other offices. The
  office's other holders exchange with it.
- A folder's **memory** is how long its servers remember that a file was deleted.
- A **source** is a holder that may send its changes to others.
- A holder that has been away for longer than the memory is **isolated**, and is no longer a source.
  It has to be **rebuilt**, which means setting its copy aside and receiving a new one.
- A folder's **plan** says who exchanges it with whom. Its **delay** is the longest that a change
  can take to arrive everywhere, and its **target** is the longest that you want that to be.

[Run it](#running-it) first. The later sections are for looking things up: the [administrators'
routes](#routes-for-administrators), [what a file server does](#what-a-file-server-does), the
[rules](#rules), the [limits](#limits), and [what's proved](#whats-proved-and-whats-only-tested).
SPEC.md is the owner's brief. NOTES.md has the rules that must always hold, and the finer points.

## Running it

This builds the service and starts it in the background:

    stet build
    TOKEN=choose-a-long-random-token
    ADMIN_TOKENS=ann:$TOKEN tmp/main > service.log 2>&1 &
    curl -s --retry 10 --retry-connrefused 127.0.0.1:8080/healthz; echo

In the same shell, this joins two offices by a link that's open on weekday nights. It gives each
office a server, and has both check in with the folder `docs`:

    admin() { curl -s -H "Authorization: Bearer $TOKEN" -X "$1" "127.0.0.1:8080$2" ${3:+--json "$3"}; echo; }
    admin PUT /offices/paris '{}'
    admin PUT /offices/rome '{}'
    admin PUT /links/night '{"offices":["paris","rome"],"cost":10,"hours":[{"days":["mon","tue","wed","thu","fri"],"from":20,"to":24}]}'
    admin PUT /folders/docs '{"deletions_remembered_days":60}'
    for office in paris rome; do
      admin PUT /servers/$office-1 '{"office":"'$office'"}'
      key=$(admin POST /servers/$office-1/key | sed 's/.*"key":"\([^"]*\)".*/\1/')
      curl -s -H "Authorization: Bearer $key" 127.0.0.1:8080/check-in --json '{"folders":[{"name":"docs"}]}'; echo
    done
    admin GET /status

The reply to rome-1's check-in tells it to exchange `docs` both ways with paris-1, in the link's
hours:

    {"check_in_every_seconds": 300,
     "folders": [{"name": "docs", "status": "healthy", "is_gateway": true, "valid_until": "2027-01-08T09:15:00Z",
       "partners": [{"server": "paris-1", "office": "paris", "direction": "both", "links": ["night"], "cost": 10,
         "hours": [{"days": ["mon", "tue", "wed", "thu", "fri"], "from": 20, "to": 24}]}]}],
     "unknown_folders": []}

| Field | What it means |
|-|-|
| `status` | A holder is `isolated`, or else `healthy` if it has listed the folder in the last 15 minutes, or else `offline`. |
| `valid_until` | The server has to stop using these partners then, unless a later reply extends it. |
| `direction` | It's `both`, `send` (take nothing from that partner) or `receive` (give it nothing). |
| `links`, `hours` | These are the route to the partner, and the hours in which all of it is open. |
| `unknown_folders` | These were passed over, because they aren't registered. |

The status says that no office is cut off, and that a change can take 4,110 minutes, since it may
have to wait from Friday night until Monday:

    {"cut_off": [],
     "folders": [{"name": "docs", "worst_delay_minutes": 4110, "cut_off": [], "failing_exchanges": [],
       "healthy": 2, "offline": 0, "isolated": 0, "target_minutes": 43200,
       "routing": "cheapest", "cost": 10, "cheapest_cost": 10, "meets_target": true}],
     "next": null}

| Field | What it means |
|-|-|
| `cut_off` | The outer list goes by the links alone, and a folder's by its holders. Each office has the first reason that applies: `no_healthy_holder`, `no_route`, `failing_links` or `failing_servers`. |
| `worst_delay_minutes` | This is the delay between healthy holders. It's null if some of them are cut off, or if there are holders and none is healthy. |
| `failing_exchanges` | Each `server` here is meant to exchange both ways with that `partner`. Its last report has a failure with it more than 30 minutes after their last success, or with no success. |
| `healthy`, `offline`, `isolated` | These count the holders. |
| `routing`, `cost`, `cheapest_cost` | These say which of [three plans](#routes-and-delay-targets) is in use, what it costs, and what the cheapest would. |
| `meets_target` | It's true just when nothing is cut off, no exchange is failing, and the delay is within `target_minutes`. |

Stop the service with `kill $!`. It takes its settings from the environment. `ADMIN_TOKENS` is a
comma-separated list of `name:token`. `HOST` and `PORT` default to 127.0.0.1 and 8080, `DATA` is the
folder for its data (data/), and `HOSTS` lists the names that it answers to. It speaks plain HTTP,
so put TLS in front of it.

## Routes for administrators

| Route | What it does |
|-|-|
| `PUT /offices/:name` | Saves an office, with an optional `description`. |
| `PUT /links/:name` | Saves a link: its two `offices`, a `cost` of 1 to 1,000,000, and optionally `hours` and `is_up`. |
| `PUT /folders/:name` | Saves a folder: its memory, as `deletions_remembered_days` of 1 to 3,650, and optionally `target_delay_minutes` of 30 to 525,600. |
| `PUT /servers/:name` | Registers a server in an `office`, or moves it. `is_preferred_gateway` is optional. |
| `POST /servers/:name/key` | Issues its key, which is shown once and replaces the old one. |
| `GET /offices`, `/links`, `/folders`, `/servers` | Lists them. Pages take `limit`, and `from` as the last page's `next`. |
| `DELETE /offices/:name`, and so on | Removes one. An office in use, or a folder that's held, gets 409. |
| `GET /status` | Shows the status, in pages of folders. `late=true` lists only those that miss their targets. |
| `GET /folders/:name/plan` | Shows a folder's holders and connections, and when each holder would be isolated. `target_delay_minutes=N` answers as if N were saved. |
| `POST /folders/:name/restart` | [Restarts the folder](#rebuilds-and-restarts) from the copy on `server`. |
| `GET /healthz` | Says that the service is up. It needs no token. |

A `PUT` replaces all the settings, so a target or a preference that's left out, or null, is removed.
A name is 1 to 64 of `a-z`, `0-9`, `-`, `_` and `.`, and doesn't begin with `.`. Saving any other
gets 400.

`hours` are whole hours in UTC, and a window whose `to` is less than its `from` runs past midnight.
A link without `hours` is always open, but one with `"hours": []` is never open.

## What a file server does

It sends `POST /check-in` every 5 minutes, with its key and every folder that it holds:

    {"folders": [{"name": "docs", "exchanges": [
      {"partner": "paris-1", "links": ["night"], "succeeded_at": "2027-01-07T23:50:00Z"}
    ]}]}

- It lists its last success with **every** partner, former ones too. If it leaves them out, it may
  be taken for a [restored copy](#restored-and-renamed-servers).
- It adds `failed_at`, the time of the last attempt that failed, also for former partners.
- It gives the route of the **last attempt that has ended** as `links`. Copying that from its latest
  reply would put an old failure on a route that it hasn't tried.
- It exchanges with each partner in every quarter of an hour that their `hours` are open, and with
  nobody else.
- If it's `isolated`, it sets its copy aside, receives a new one from its partner, and then adds
  `"rebuilt": {"from": PARTNER, "at": TIME}` to the folder's report.

## Rules

### Routes and delay targets

A folder's target is the lesser of its `target_delay_minutes` and half its memory, so every folder
has one. Its gateways are joined by one of three trees. Each goes past [stuck
offices](#stuck-servers) if it can, and then avoids [failing links](#failing-links). A link's *wait*
is the longest that it's closed.

1. `cheapest` has the least cost.
2. `balanced` has the least total wait of links that are too slow, and then the least cost. A link
   is too slow if its wait plus 30 minutes is more than the target.
3. `quickest` has the least total wait of all links, and then the least cost.

The folder uses the first whose delay is within its target. If none is, it uses the one with the
shortest delay, and of equals the later.

### Choosing a gateway

An office's healthy holders come in this order, and the plan's `is_gateway` shows who has the job:

1. Those that aren't stuck.
2. Those saved with `is_preferred_gateway`.
3. Those that have reached another office in the last 30 minutes.
4. Of those that haven't, the one with the fewest failing partners.
5. The first by name.

A preference is suspended for a folder once the server's attempts to reach other offices have all
failed for more than 30 minutes, as behind a firewall. It's tried again 90 minutes after its last
failure, if another holder there is getting through. One success ends the suspension.

If just two offices have healthy holders, and nothing has crossed between them for more than 30
minutes of trying, their holders take turns as gateways in pairs. A pair that works keeps the job.
It's found within 6 hours of open link, or 8 if some servers are preferred, plus the time that
failed attempts take.

### Failing links

A link is *blamed* for a failure over it, unless something crossed it in the 30 minutes before, or
since. It then `is_failing` for an hour, and after that whenever the route on which it failed is
closed. A failing link is used only where there's no other way. It's tried again when that route
opens, so a mended link comes back by itself. A success over it, or saving it again, clears it.

### Stuck servers

A holder `is_stuck` if its last report has failures with two or more partners, each more than 30
minutes after its newest success, if it has any. It stays `healthy`, and time alone doesn't free it.
If all of an office's healthy holders are stuck, the office is cut off for `failing_servers`. It
keeps a route, so that it can recover, but passes changes between other offices only where nothing
else would join them.

### Isolation and splits

A holder is *absent* while it's silent, and also while no chain of exchanges joins it to the rest.
It's isolated once that has lasted longer than the memory. So when a folder's holders are split for
that long, the larger side goes on and the other is isolated, even though its servers kept
exchanging with each other.

The larger side is the one with more holders in use. A holder isn't in use if it has been silent for
more than half the memory, or has come back from such a silence within the memory.

A split that's older than the service is found from the reports. Call holders a group when exchanges
within the memory join them. A group is isolated once no member reports a success within the memory
with any server outside it, and some member reports an older one with a holder in a larger group.

### Rebuilds and restarts

An isolated holder only receives, and is a source again once it reports a rebuild from a source,
made after its isolation. If every holder is isolated, an administrator *restarts* the folder from
one copy, which becomes the only source. That gets 409 with `not_a_holder` if the server doesn't
hold the folder, or with `has_source` if some holder isn't isolated.

**To go on from an isolated copy,** act before its server sets it aside. Remove the servers that are
still sources, restart the folder from the copy that you want, and register them again. They're then
rebuilt from it, so first save anything that only they have.

### Restored and renamed servers

A copy whose newest success goes back in time has been restored from a backup. It's absent from that
success until it reports a later one. If it stops reporting any, it's absent from when it first
listed the folder. Either is isolated at once if that time is older than the memory.

To rename a server, remove it and register the new name. It's known by the last success that it
repeats, so its absence doesn't start again. Nor does a split, when an old name is given to another
server. Remove a name before you reuse it, or that's taken for a restore.

## Limits

The service believes what servers report. It can't see whether one really rebuilt its copy, or obeys
its list of partners.

### When a stale copy can stay a source

Each of these can bring deleted files back. **Register a shorter memory than the servers really
have,** to leave room for them.

- **Outages can add up,** since a chain of exchanges counts in any order. If A and B are apart until
  day 29, and C last met B on day 28, then with a memory of 30 days C is a source until day 58, with
  nothing that A did after day 0.
- **A restore or a rebuild can hide a split.** If that happens to every copy that one side began
  with, and that side is or becomes the larger, both sides can stay sources for too long. After such
  a split, check who is isolated before you bring the link back.
- **A backup that was made during a split may pass for its date,** if it's restored after its server
  has caught up or been rebuilt.
- **A backup with no success in it may be older than its server's first listing.** It isn't noticed
  at all until the server has reported a success since its last rebuild or restart.
- **Some renames are missed.** A renamed server is taken for a new one if it has no success, was
  restored since its last check-in, or was renamed before the service followed renames. One that's
  renamed during a rebuild becomes a source. So only rename a healthy server, just after it has
  reported a success.
- **An old split is missed while one of the smaller side's servers hasn't reported.** Register a
  folder once all its servers are checking in. It's also missed for a group that has only ever
  exchanged with smaller or isolated ones.

### When the wrong copy is isolated

For the first three, [go on from the isolated copy](#rebuilds-and-restarts).

- **An empty new server can become the only source.** If it first lists the folder while the real
  holders are off, and they stay off past the memory, they're told to rebuild from it. Add servers
  while a source is on.
- **A short silence still counts as use.** Two servers that were off for the first 15 days of 30
  outweigh one that was on throughout.
- **If this service is down for more than half the memory,** every holder has been silent. For a
  whole memory, a side with a new server then outweighs one without.
- **One wrong reading of the service's clock can isolate everyone,** if it's ahead by more than the
  memory during a check-in. Putting it right doesn't undo that. Restart the folder, and the other
  holders rebuild.
- **After a restart while the clock was ahead, no rebuild counts** until that date comes, and no
  reply says why. So put the clock right first. If it's too late, go on from another copy.
- **Restoring all of a cut-off office's servers in turn can cost a needless rebuild.** They're
  absent from the newest of their backups, even if they caught up from each other in between.
- **An exchange that's reported after the deadline doesn't count,** so a server that catches up in
  its last few minutes still has to be rebuilt.

### When changes stop or are late

- **A preferred server that only partly works keeps the job.** It may call out but take no calls,
  reach other offices but not its own, or miss just one office. Sound holders are then isolated in
  the end. If it shows in `failing_exchanges`, remove its preference.
- **A preferred server that can't get out loses an exchange at each retry.** It can also keep the
  job from a sound preferred server in another office, which is always retried with it. Remove the
  faulty one's preference until it's mended.
- **A route that's only open while its server is off is kept.** No attempt is made, so none fails,
  and the folder can show its target as met until one side is isolated. Watch the plan's
  `isolated_after`. Keep gateways on in their links' hours, or take that link down.
- **A dead link can stay in use.** The only other way may need a sound link that was blamed with it,
  or a sound server that's stuck. And one that dies within 30 minutes of closing may not be blamed
  until it reopens. Save the dead link with `is_up` false.
- **A mended link can stay unused,** if it was blamed and no plan tries it in the hours in which it
  failed. Save it again.
- **Reports can't always tell a broken server from dead links.** A sound server is stuck if dead
  links keep it from two partners while it has no other success. A broken one isn't, if it has
  failed with only one or still succeeds with any.
- **Recovery times are only promised for servers that check in every 5 minutes.** The time to find a
  working pair also needs just two offices to hold the folder, with up to three holders each. A
  stuck holder gets no turn while another in its office isn't stuck.
- **Only three trees are tried.** Every hop takes a quarter of an hour, but all three prefer a long
  chain of cheap links that are always open to a dearer short cut. If that misses a target, lower
  the short cut's cost.
- **One bad entry stops all of a server's folders.** A folder called `HR Docs`, a former partner
  called `OLD-FS` or a time more than 5 minutes ahead gets the whole check-in 400, even in an
  unregistered folder. The server is told why, but you only see that it isn't checking in. Read its
  reply, and have it mend or leave out the entry.

### Sizes, speed and upgrades

The service takes up to 1,000 offices, 5,000 links, 2,000 servers and 1,000 folders, and 100 folders
on one server. A check-in may list 2,000 partners for a folder, and be up to 48 MiB.

- On four cores it keeps up with 2,000 servers that share 10 folders, even if all of those miss
  their targets. If they share 100, it falls behind, and they begin to seem offline.
- In the largest network, the status of 1,000 folders can take over a minute, and a check-in with
  100 takes about 6 seconds, if links' hours differ from day to day. Ask for smaller pages. With the
  same hours on every weekday and open weekends, both are about ten times as fast.
- A server that makes up thousands of long failed routes adds a second to everyone's check-in.
- A new build opens an older one's data, but the older one may not open it again. Back up `DATA`
  before you upgrade.

## What's proved, and what's only tested

The rules' numbers are those in NOTES.md. `stet prove --thorough` checks the proofs, and `stet test
--thorough --scripts` runs the tests.

### Proved

Each proof is about one call that returns, and the data that's stored at that moment, so servers
that check in at different times may have lists from different plans. No proof covers reading a
request or writing its reply.

- **Healthy holders are connected** by a chain of partners, if they're in one office or links that
  are up join their offices in some hour. Each is told all its two-way partners. Each route in a
  plan leads between the right offices, by links that are up and are open in its hours (part of rule
  1).
- **Partners are both on record as holding the folder** (rule 3).
- **A server that's told to send changes isn't isolated,** and its list runs out before it has been
  silent for longer than the memory (part of rule 2).
- **The two sides of a long split never both stay sources.** That's for two copies that the service
  has known for longer than the memory, and that no chain of confirmed exchanges, rebuilds or
  renames has joined within it. A split alone never isolates every copy, counting those of former
  holders.
- **Checking in doesn't make up for an absence,** if the report names no rebuild. A rebuild only
  ends an isolation if it's dated after it, and names a source that isn't isolated.
- **A backup that's too old is isolated.** That's a report whose newest success is too old and isn't
  the one last reported, or one with no success whose saved first listing is too old, if the server
  had reported a success since any rebuild or restart. The first report after a restart is let off.
- **A restart succeeds just when** the server holds the folder, and every holder is isolated or due
  to be. It leaves that server as the only source.
- **The delay is within the target if any of the three plans' is,** and is otherwise the shortest of
  theirs. The cheapest plan is used if it's within the target. While a blamed link is due to be
  tried again, those may be the three plans that avoid it (part of rule 4).
- **A target is only shown as met** if the delay is within it, no office is listed as cut off, and
  no two-way partners are on record as failing. No delay is shown if there are holders and none is
  healthy. The target is no more than what's saved, or than half the memory.
- **Of an office's healthy holders, a stuck one is only chosen if all are stuck.** A preferred one
  that isn't stuck comes before any that isn't preferred, and the choice doesn't look at other
  offices' preferences (part of rule 11). Only a saved preference counts, and it's only suspended
  after a failure to reach another office.
- **A success only counts for a link that it's reported with.** A server's newest success with a
  registered partner doesn't count again with a later failure, or with another route, as far as a
  64-bit hash can tell (part of rule 8).

### Checked at every change to the data

- An isolation ends only by the server's own recent rebuild from a source, or by an administrator's
  restart of a folder that has none. It can't be dated back.
- No check-in or longer memory can pass over a silence, and a longer memory can't bring back a
  forgotten deletion.
- Only registered servers hold folders, no link or server loses its office, and no link loses its
  failed route.

### Only tested

Most of these are compared with slow models, or with what really happens in generated companies.

- Each plan has the best tree for its weights, and the delay, the offices that are cut off and the
  failing exchanges are right (rules 4 and 5). The delay assumes that every exchange works.
- A server's list has its plan's links and hours, and an isolated holder is given a source.
- Changes go on arriving when a link dies or a server breaks, whatever the target and the
  preferences, within the limits above (rules 1 and 7). A change is allowed a day for each hop, and
  one more while the fault is found.
- Once a dead link is blamed, changes cross every hour by a direct backup link that's always open
  (rule 9).
- The right links are blamed and credited, the right servers are stuck, and a folder settles on one
  plan after an old failure.
- Gateways follow the whole order above, preferences are suspended and come back on time, and two
  offices find the pair that works. While the reports are the same, a preference changes no route or
  delay (rule 11).
- The right side of a split goes on, and on time, also if the split is older than the service (rule
  10).
- Restores and renames are found, and restored, new and rebuilt servers don't vouch for each other.
- A request takes the steps that are proved, its exchanges are stored, and a sound rebuild does end
  an isolation.
- Each route admits only its own callers (rule 6), and the data outlasts crashes and races. Rows
  that were saved in an older form keep their values.
- The built service takes the largest sizes, in test/largest.py and slow/every_server_full.sh.
