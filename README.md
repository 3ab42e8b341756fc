# File Server Replication Partners

An HTTP service that tells file servers whom to synchronize with. For each shared folder it picks a
gateway in each office, joins the gateways by a cheap tree that suits the folder's delay target,
routes around failures, and isolates servers that have been away for longer than deletions are
remembered. SPEC.md is the brief, and NOTES.md has the decisions that it left open.

## Running it

    stet build
    export TOKEN=choose-a-long-random-token
    ADMIN_TOKENS=ann:$TOKEN tmp/main

`ADMIN_TOKENS` is a comma-separated list of `name:token`. `HOST` and `PORT` default to 127.0.0.1 and
8080, `DATA` is the folder for its data (data/), and `HOSTS` lists the names that it answers to. It
speaks plain HTTP, so put TLS in front of it.

In another shell with the same `TOKEN`, this joins two offices by a night-time link:

    admin() { curl -s -H "Authorization: Bearer $TOKEN" -X "$1" "127.0.0.1:8080$2" ${3:+--json "$3"}; echo; }
    admin PUT /offices/paris '{}'
    admin PUT /offices/rome '{}'
    admin PUT /links/night '{"offices":["paris","rome"],"cost":10,"hours":[{"days":["mon","tue","wed","thu","fri"],"from":20,"to":6}]}'
    admin PUT /folders/docs '{"deletions_remembered_days":60}'
    for office in paris rome; do
      admin PUT /servers/$office-1 '{"office":"'$office'"}'
      key=$(admin POST /servers/$office-1/key | sed 's/.*"key":"\([^"]*\)".*/\1/')
      curl -s -H "Authorization: Bearer $key" 127.0.0.1:8080/check-in --json '{"folders":[{"name":"docs"}]}'; echo
    done
    admin GET /status

## For administrators

| Route | What it does |
|-|-|
| `PUT /offices/:name` | Saves an office, with an optional `description` |
| `PUT /links/:name` | Saves a link: its two `offices`, a `cost` of 1 to 1,000,000, and optionally `hours` and `is_up` |
| `PUT /folders/:name` | Saves a folder, with `deletions_remembered_days` of 1 to 3,650, and optionally `target_delay_minutes` of 30 to 525,600. Leaving that out, or null, removes it |
| `PUT /servers/:name` | Registers a server in an `office`, or moves it. `is_preferred_gateway` may be true or false. Leaving that out, or null, makes it false |
| `POST /servers/:name/key` | Issues its key, which is shown once and replaces the old one |
| `GET /offices`, `/links`, `/folders`, `/servers` | Lists them. Pages take `limit`, and `from` as the last page's `next` |
| `DELETE /offices/:name`, and so on | Removes one. An office in use, or a folder that's held, gets 409 |
| `GET /status` | The offices that the links leave `cut_off`, and a page of folders, each with its `worst_delay_minutes`, `cut_off` offices, target and cost. `late=true` lists only those that don't meet their targets |
| `GET /folders/:name/plan` | A folder's holders and connections, and when each holder would be isolated. `target_delay_minutes=N` answers as if N were saved |
| `POST /folders/:name/restart` | When every holder is isolated, makes the copy on `server` the true one |

`hours` are whole hours in UTC. A window whose `to` is less than its `from` runs past midnight, and
a link with no `hours` is always open. An office is cut off for the first of these reasons that
applies: `no_healthy_holder`, `no_route`, `failing_links` or `failing_servers`. `GET /healthz` needs
no token.

A **preferred gateway** is a server that was last saved with `is_preferred_gateway` true. It's the
first choice in its own office, for each folder that it holds, and takes the job at the next
check-ins, even from a holder that has just reached another office. The plan's `is_gateway` shows who
has the job, and the routes between offices are the same either way. Among several preferred servers,
or none, the usual order decides: one that has reached another office in the last 30 minutes, then
the fewest failing partners, and then the name. So a server whose preference is removed keeps the job
for as long as it would by that order.

**Keeping changes moving outranks a preference.** A preferred server gives way:
- While it's offline or isolated, or is stuck and another healthy holder in its office isn't. If
  they're all stuck, a preference only comes before the name.
- Once its attempts to reach other offices have all failed for more than 30 minutes, as behind a
  firewall or in a long outage of the links. The usual order then applies for that folder. It's tried
  again 90 minutes after its last failure, while another holder there is reaching other offices, and
  one success ends this. Each try that fails loses an exchange, so remove its preference until it's
  mended.

**While nothing crosses between two offices,** their holders take turns as gateways in pairs, and a pair
that works keeps the job. That takes the place of the failing partners and the name. A turn lasts until
both have tried and reported it, which is up to 25 minutes of open link. So a pair that works is found
within 6 hours of open link, or 8 if some servers are preferred, plus the time that failed attempts take.
**That's promised only where just those two offices hold the folder, with up to three holders each,** and
for servers that check in every 5 minutes. A stuck holder gets no turn while another in its office isn't
stuck.

A folder's **target** is the lesser of its `target_delay_minutes` and half its deletion memory, so
every folder has one. A link's *wait* is the longest that it's closed, and it's *too slow* if that
plus 30 minutes is more than the target. There are three plans. Each goes past stuck offices and then
avoids failing links, and after that has:
1. `cheapest`: the least cost.
2. `balanced`: the least total wait of links that are too slow, and then the least cost.
3. `quickest`: the least total wait of all links, and then the least cost.

The folder uses the first whose delay is within its target, or else the one with the shortest delay,
and of equals the later. A plan's delay is the worst between two healthy holders that its tree joins,
so an office that's cut off doesn't cost the rest their target. Spare routes, and those to isolated
holders, count for neither delay nor cost.

A folder's summary has its `target_minutes`, the `routing` in use, that plan's `cost` and the first
one's `cheapest_cost`. A link is paid for once by each route that crosses it. `meets_target` is true
just when no office is cut off, `failing_exchanges` is empty, and `worst_delay_minutes` is within the
target.

`failing_exchanges` is a list of `{"server","partner"}`, sorted by server and then partner. A pair is in
it when the plan has the two exchange both ways, and the server's last report has a failure with that
partner more than 30 minutes after its last success with it, or with no success. It changes no route,
gateway or delay.

**No other trees are tried,** so a target may be missed that another would meet. Every hop takes a
quarter of an hour, but all three plans prefer a long chain of cheap links that are always open to a
dearer short cut.

**Keeping changes moving outranks the order of the plans.** A blamed link counts as sound while the
route on which it failed is open, as below, and is then *on trial*. If it sways the choice but the
chosen plan doesn't try it in those hours, the folder would swap plans every day, and each might be
closed whenever it's in use. So all three plans, and `cheapest_cost`, are then worked out as if it
were still failing. Save such a link again once it's mended.

A link `is_failing` for an hour after a failure that it's blamed for, and after that whenever the
route on which it last failed is closed. It's then used only where there's no other way. When that
route opens it's tried again, so a mended link comes back by itself. A success over the link, or
saving it again, clears it.

A success counts for the `links` of the first report that has it, even if a later failure comes with
it. When a server repeats it with that partner and folder, along with a later failure, it isn't
counted again for any link. So a dead link that's tried again is blamed at its first failure. Nor
does a new success clear a link that's already blamed, if a failure follows it in less than 5
minutes, since it may have crossed the route that was in use before. At worst, a link that worked and
then failed again is avoided for another hour.

So once a dead link is blamed, changes cross every hour by a direct backup that's always open, where
an exchange that's under way counts as crossing. That's promised only for servers that check in every
5 minutes. One that's late can report the backup's success with the dead link's route, and clear it.

A holder `is_stuck` if its last report of the folder has failures with two or more partners, each
more than 30 minutes after the report's newest success, if it has any. Time alone doesn't end that.
It stays `healthy`, but isn't the gateway while a healthy holder in its office isn't stuck. If they
all are, the office is cut off for `failing_servers`, and the folder has no worst delay. The office
keeps its best route, so that it can recover, but passes changes between others only where nothing
else would join them. A way past it is taken even if that's dearer, or has failing links. Stuck
offices that have only failing routes to the rest are also made partners of each other, over routes
that aren't failing.

**The limit of that rule** is that reports can't always tell a broken server from dead links. A
sound server is stuck if dead links keep it from two partners while it has no other success. A
broken one isn't stuck if it has failed with only one partner, or still succeeds with any, even in
its own office.

**The rules about blame and stuck offices win,** even where a dead link then stops changes that
another route could carry:
- The only way left may need a sound link that was blamed along with the dead one, or a sound server
  that's stuck. A route over the dead link may then be chosen for good.
- A link whose failures all come within 30 minutes of a success that counts for it isn't blamed. If
  it closes then, it stays in the plan until it reopens. That can be a link that dies just before
  closing.

Saving the dead link with `is_up` false ends either.

**When a split outlasts the memory,** the side with more holders in use goes on, and the other is
isolated. A holder isn't in use if it has been silent for more than half the memory, or has come back
from such a silence within the memory. **Shorter silences still count as use,** so two servers that
were off for the first 15 days of 30 outweigh one that was on throughout. If this service is itself down
for more than half the memory, every holder has been silent, so for a whole memory a side with a new
server outweighs one without.

To go on from the other copy, act before its server sets it aside. Remove the servers that are still
sources, restart the folder from the copy that you want, and register them again. They're then isolated,
and are rebuilt from it, so first save anything that only they have.

**Renaming servers doesn't start a split again,** nor does giving an old name to another server, on
either side. Remove a name before you give it to another server, or that's taken for a restore. A new,
empty server under an old name can't be told from an old backup, so it may be told to rebuild.

**A split that's older than the service** is found from the servers' reports. Call holders a group
when exchanges within the memory join them. A group is isolated as soon as both of these are true:
- No member reports a success within the memory with any server outside it, whether or not that
  server has checked in.
- A member reports an older success with a holder in a larger group. A success from before either
  one's rebuild or restart doesn't count.

Until then nobody waits. So a split is missed while one of the smaller side's servers hasn't
reported. **Register a folder once all its servers are checking in.**

Nor is a split followed through a third group, so it's missed for one that has only ever exchanged
with smaller or isolated ones. Say that three offices parted 40 days before their first reports, and
Oslo had only exchanged with Rome. If Rome is no larger than Oslo, or is isolated already, Oslo is
made Paris's partner, and can bring deleted files back.

**Absence has other limits,** since it's measured by chains of exchanges in any order, and servers
report nothing more. **Register a shorter memory than the servers have,** to leave room for them:
- Outages that follow one another can add up. If A and B are apart until day 29, and C last met B on
  day 28, then with a memory of 30 days C is a source until day 58, with nothing that A did after
  day 0.
- A backup with no success in it is dated from when its server first listed the folder, **but it may be
  older.** It isn't noticed at all until the server has reported a success that's later than its last
  rebuild or restart.
- A renamed server is known by the last success that it repeats, in its first report under the new name.
  One that has no success, or was restored since its last check-in, is taken for a new server. So is one
  that was renamed under a version that didn't follow renames.
- A rename during a rebuild isn't noticed. The server's success with its source makes it a source.
- If every copy that one side had before a split is restored or rebuilt during it, and that side is or
  becomes the larger, a source can lack a forgotten deletion, as in bug 4 of REVIEWS.md.
- A backup that was made while its office was cut off may be taken to be as current as its date, if
  it's restored after the server has caught up or been rebuilt. If Rome is cut off on day 0 and
  rebuilt on day 40, a backup of day 29 then passes for day 29's changes, and can bring deleted files
  back.

**Restoring every server of a cut-off office in turn can cost a needless rebuild.** The office is
then absent from the newest of their backups, even if they caught up from each other in between. Say
that Rome is cut off on day 28, r1 is restored to day 10 and catches up from r2, and then r2 is
restored to day 5. Both have day 28's changes, but they're absent from day 10, and are isolated at
once if that's too old by then.

An exchange that's reported after the deadline doesn't count, so a server that catches up in its last
few minutes still has to be rebuilt.

It takes up to 1,000 offices, 5,000 links, 2,000 servers and 1,000 folders, and 100 folders on one
server. A check-in may list 2,000 partners for a folder, former ones included, and be up to 48 MiB.
A name is 1 to 64 of `a-z`, `0-9`, `-`, `_` and `.`, and doesn't begin with `.`. Saving anything
under another gets 400, with that rule.

On four cores it keeps up with 2,000 servers that share 10 folders, even if all of those miss their
targets. If they share 100, it falls behind, and they begin to seem offline. Servers are trusted: one
that makes up thousands of long failed routes adds a second to everyone's check-in.

## For file servers

Send `POST /check-in` every 5 minutes, with the server's key and every folder that it holds:

    {"folders": [{"name": "docs", "exchanges": [
      {"partner": "paris-1", "links": ["night"], "succeeded_at": "2027-01-07T05:50:00Z"}
    ]}]}

- List the last success with **every** partner, former ones too. A report whose newest success is too
  old, or is older than one that it reported before, is taken for a copy that was restored from a
  backup. So is one with no success, from a server that has reported some.
- Add `failed_at`, the time of the last attempt that failed, for former partners too. That's how
  failing links and servers are found.
- `links` is the route of the **last attempt** with that partner, and changes only when a new attempt
  ends. Don't copy it from the latest list, or an old failure is put on a route that you haven't
  tried.
- The reply has each folder's `status` and `partners`, and the `unknown_folders` that were passed
  over. Exchange with each partner in every quarter of an hour that its `hours` are open, and with
  nobody else. Stop at `valid_until`, unless a later reply extends it.
- A partner's `direction` is `both`, `send` (take nothing from it) or `receive` (give it nothing).
- If the `status` is `isolated`, set the copy aside, receive a new one from the partner, and then add
  `"rebuilt": {"from": PARTNER, "at": TIME}` to the folder's report.

## What's proved, and what isn't

The rules' numbers are those in NOTES.md. Each proof is about one call that returns, and the data
that's stored at that moment. Servers that check in at different times may have lists from different
plans. No proof covers reading the request or writing the JSON.

**Proved, of partners:**
- Two healthy holders, stuck or not, are connected by a chain of partners if they're in one office,
  or if links that are up join their offices in some hour, whatever the target (rule 1). Each holder
  is told every partner with which the plan has it exchange both ways.
- Each route in a plan leads from the one office to the other, by links that are up. It has at least
  one hour, and all its links are open in its hours. That a server's list gives the same links and
  hours is only tested.
- The server and each of its partners are on record as holding that folder (rule 3).

**Proved, of old copies (part of rule 2):**
- A server that's to send changes isn't isolated. The list runs out by the time that it has been silent
  for as long as deletions are remembered, counted from its last check-in with the folder, or from a
  later restart from it.
- Two servers that are *apart* are never both healthy, and never partners both ways. They're apart if
  the service has known both copies for longer than deletions are remembered, and no chain of exchanges,
  rebuilds or renames has joined them within that memory. An exchange only counts if both ends reported
  it. Finding a rename, and which copy had a name at the time, are only tested.
- A split alone never isolates every copy, counting those of former holders. Which side goes on, and
  what becomes of a newer copy on the other, are only tested.

**A source can still lack a forgotten deletion,** since a chain counts whatever the order of its
exchanges, as the limits above say. Splits that are older than the service, and chains through a copy
that was restored, are only tested.

**Proved, of targets (part of rule 4):**
- The plan's delay is within the target if any of the three plans' is, and is otherwise the shortest
  of theirs. It's never longer than the cheapest plan's, and that plan is the one in use if it's within
  the target. While a link is on trial, those may be the three that avoid it.
- The target is no more than what's saved, and no more than half the memory. A summary only says that
  it's met if it lists no office as cut off, the plan's delay is within it, and neither of two partners
  that exchange both ways is on record as failing with the other.
- No worst delay is shown for a folder that has holders, but no healthy one.

How each plan weighs the links, working out its delay, finding who is cut off, and which failures are
put on record are only tested. **The delay assumes that every exchange works,** and a server that makes
no attempts, or reports none, isn't seen to fail.

**Proved, of choosing among an office's healthy holders (part of rule 11):**
- The gateway is only a stuck holder if they all are.
- A preferred holder that isn't stuck comes before any that isn't preferred. Among holders that are all
  preferred, or all not, the usual order decides.
- A holder only counts as preferred if it was saved so. One that was saved so does count, unless it's on
  record as having failed to reach another office since it last reached one. When it then gives way,
  and when it gets the job back, are only tested.
- The choice doesn't look at other offices' preferences. **Those can still change it later,** through
  the failures that they cause, as in bug 2 of REVIEWS.md.

Finding who is stuck, ranking holders by their reports, turns and names, and that the plan uses the
gateway that was chosen are only tested.

**Proved, of the steps that record a check-in or a restart.** That a request takes those steps, and
that a report's exchanges are stored, are only tested.
- Checking in leaves a server isolated if it already was, or had been silent for too long. If it's
  apart from another, one of the two is then isolated. This isn't proved of a report that names a
  rebuild, even an old one.
- A rebuild only ends an isolation if it's dated after it and names a source that isn't isolated. That
  a sound rebuild does end it is only tested.
- A report isolates its copy if its newest success is too old, or was when the memory was lengthened,
  and isn't the one last reported. The first report after a restart from that server is let off.
- A report with no success makes a source absent from its first listing, and isolates it if that's too
  old, if the last success that it reported was later than any rebuild or restart. That's only tested
  for a copy whose first listing wasn't saved.
- A restart succeeds just when that server holds the folder, and every holder is isolated or due to be.
  It leaves that server as the only source, even among former holders, and even if it's switched off.
- A success only counts for a link that it's reported with. Each server's newest success with a
  registered partner is remembered for each folder. If it's repeated with another route, or with a
  later failure, it doesn't count again (part of rule 8). Nor does an older one that comes with a later
  failure, but without one its route is believed. Routes are compared by a 64-bit hash.

**Checked at every change to the data:**
- An isolation ends only by the server's own recent rebuild from a source, or by an administrator's
  restart of a folder that has none. It can't be dated back, and no check-in or longer memory can pass
  over a silence. A longer memory can't bring back a deletion that was forgotten.
- Only registered servers hold folders, no link or server is left without its office, and the route
  on which a link failed is kept while the link refers to it.

**Only tested:**
- That each plan has the best tree by its own weighing, and that the right one is chosen (rule 4),
  against a slow model, and that an isolated holder is given a source to rebuild from.
- The worst delay, who is cut off, and that a change arrives within a target that's shown as met
  (rules 4 and 5), against a model and against generated companies.
- That `failing_exchanges` lists just the partners that keep failing, in generated companies where
  servers and links break and are mended.
- That changes go on arriving when a link dies, whatever the target, or a server breaks (rules 1
  and 7), in generated companies with random daily hours, except where the rules about blame and
  stuck offices win. A change is allowed a day for each hop, and one more while the fault is being
  found.
- That changes also go on arriving, in such companies, when a link dies and some servers are
  preferred, or a preferred one breaks or can't reach any other office. One that only partly works
  can keep the job, and stop changes for good, as REVIEWS.md shows.
- That while the reports are the same, a preference changes no route or delay, and no gateway but one
  that its own server takes (rule 11). The whole order of gateways is compared with a slow model.
- That two offices find the one pair that works in that time, and changes then cross every hour, with up
  to three servers in each that check in at their own minutes.
- That a folder settles on one plan after an old failure, in such companies.
- Routing around failures and isolation together, in such companies with a memory of four days. Who
  is a source, and that nobody is isolated needlessly, are checked against what really happened.
- That a server which is restored from a backup is isolated just when its copy lacks a forgotten
  deletion, in generated histories of one branch with a changing memory. Some backups have no success
  in them.
- That the side with more servers in use goes on, in generated splits where each of a branch's servers
  is switched off for a while.
- That just the smaller side of a split is isolated, and on time, while its servers and the other side's
  are renamed, swap names or are replaced, in generated splits.
- That a newcomer is isolated if it has only met stale copies, that the order of first check-ins
  doesn't matter, and that an unfinished rebuild joins nobody, in generated groups of servers.
- That restored, new and rebuilt servers in a cut-off office don't vouch for each other, and that no
  restore costs another copy what it has, in generated outages that track what each copy holds.
- That a split which is older than the service isolates the smaller side on time and never the
  larger, in any order of first check-ins (rule 10), against a slow model and against what really
  happened.
- That a success does count for the route that it was first reported with, in generated histories.
- That once a dead link is blamed, changes cross every hour by a direct backup that's always open
  (rule 9), for two offices with random hours and up to four servers. If exchanges take up to 10
  minutes, one ends in every hour, whichever servers are preferred. If they take up to 14, one is
  under way in every hour.
- The other rules about reported failures, who may call each route (rule 6), and crashes and races.
- The largest sizes, on the built server, by test/largest.py and slow/every_server_full.sh.

The service believes what servers report. It can't see whether one really rebuilt its copy, or obeys
its list.
