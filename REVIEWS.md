# Reviews

## 2027-01-08, of b01678d

**Tried, with nothing wrong:**
- On the built server: odd values, times and queries, strangers and the wrong role, a repeated key
  request, paging past removed items, and 10,000 calls from four callers at once, and then a crash.
- 219 random companies with targets and preferences, where a link dies, a server breaks or is kept in
  by a firewall, or a link and a server fail and are mended. In the third and fourth days after that,
  changes moved wherever they could. After a repair, preferred servers got their jobs back. These,
  and questions 2, 5 and 6 below, ran on a copy whose only change was a clock that I could set.

The two bugs were seen in the committed server, on the simulated clock of src/scenes.tests. Below, h1
to h3 are in hq, b1 and b2 are in br, and c1 is in a third office. Each branch has one link to hq,
which is always open. All hold `docs`, with a memory of 30 days, and report as README.md says.

### Bug 1: a copy that's restored from before its first exchange stays a source
- **Input:** h1 is the only holder on day 0, and is backed up. b1 and b2 join on day 1, and all three
  exchange and report daily for 60 days. On day 61, h1 is restored from that backup. It has no
  exchanges to list, so it sends `{"folders":[{"name":"docs","exchanges":[]}]}`.
- **Right answer:** h1 isn't a source. Its copy is 61 days old, and has lost every success that it
  reported. SPEC.md and rule 2 forbid such a source, and this isn't among README.md's limits. NOTES.md
  only lets a *new* holder off for reporting no exchanges. (TICKET.md's case 2 can be read as having
  servers report none for 40 minutes after a success, and they stay healthy.)
- **What it did:** h1 is `healthy` and hq's gateway, and it and b1 are partners with the direction
  `both`. So files that were deleted in the first month can come back, with no warning. Restored from a
  backup that's one day *newer*, which has a success in it, h1 is rightly isolated.

### Bug 2: a preference in one office takes the job from another office's preferred server
- **Input:** h1, h3, b1 and b2 check in every 5 minutes, and exchange every 15. b2 is preferred and
  sound. h3 works inside hq, but its exchanges with br fail. After two hours, h3 is preferred too.
- **Right answer:** once h3 has given way, b2 carries br's traffic with h1, as it did before. TICKET.md
  says that a preference never changes the gateway of another office. Rule 15 adds "while the servers
  report the same", which the ticket doesn't.
- **What it did:** in the next two days, all 162 exchanges that crossed were between h1 and b1. b2 was
  tried 30 times, every time with h3, and so never got the job back. No reply shows why. When h3's
  preference was removed, b2 had every exchange again.

### Gaps for the owner to decide
Each follows README.md or NOTES.md, and could still hurt. The worst come first.

1. **Should a preferred server that only partly works keep the job?** It does, for good, and sound
   servers are isolated for it. With h1, h2, h3, b1 and c1, a memory of 1 day and a target of 60
   minutes, preferring h3 stopped traffic that h1 had been carrying:
   - If h3's exchanges with the branches succeed but theirs with it fail, as behind a firewall that
     only lets calls out, b1 and c1 are isolated. Until then the folder shows `meets_target` true, a
     delay of 45 minutes and nobody cut off.
   - If h3 reaches the branches but not its own office, h1 and h2 are isolated, and the folder shows
     those same three answers before and after. Without the preference, only h3 is isolated.
   - If h3 reaches all but c1, c1 is isolated. Its office is shown as cut off, for `failing_links`.
2. **Should a folder meet its target while a holder gets nothing?** Every exchange with h2 failed for
   two days, and both ends said so. It has only one partner, like any holder that isn't a gateway, so it
   was never stuck. The folder showed a delay of 45 minutes, within its target of 60.
3. **Should an empty new server become the only source?** b1 and b2, the only holders, were switched
   off. A new h1 listed the folder on day 29. On day 31, b1 came back isolated, and was told to rebuild
   from h1, which has nothing. A restart from b1 got 409.
4. **Are rule 2's known limits still acceptable?** Each of these left a stale copy as a source: outages
   that add up, a rename during a rebuild, a backup made while cut off, an old split through a third
   group, and restoring every copy on the larger side. The last is only in NOTES.md.
5. **Should a link that dies just before closing keep its place?** One that's open on weekdays from 8
   to 17 died at 16:35 on Friday. Nothing had crossed 60 hours later, though a backup was always open.
6. **Should short cuts be tried?** Five offices in a chain of cheap links take 75 minutes, and miss a
   target of 45 that two dearer links from the middle one would meet. It's shown as missed.
7. **Is a minute too long for the whole status?** With 1,000 offices, 5,000 links between neighbors
   whose hours differ from day to day, and 1,000 folders with three holders and a target of 4 hours,
   `GET /status?limit=1000` took 66 s, and a check-in with 100 folders took 6 s. With the same hours on
   every weekday and open weekends, they took 7 s and 0.6 s.

## 2027-01-08, a second review, of aaf55e1

The code is the same as above, and the numbers go on from there.

**Tried, with nothing wrong:**
- On the built server: 400 random networks, each with three targets, against a model of my own for the
  cheapest cost, each partner's links and hours, and the worst delay.
- Also there: data saved by 2c74865 and by ec5c4ff, a second process on the same data, null and empty
  fields, and check-ins during a slow status of the largest network. A journal that's cut in half
  opens with the earlier data, and the log says so.
- 1,000 random 43-day splits, in which servers are added, removed, switched off, restored or rebuilt,
  or drop the folder. Only one left both sides as sources, and that's bug 4. These, and questions 9
  and 10 below, ran on a copy whose only change was a clock that I could set.

The four bugs were seen in the committed server, on the simulated clock of src/scenes.tests. Servers
whose names begin with h are in hq, and those with b are in br. One link, always open, joins the two.
All hold `docs`, with a memory of 30 days, and have exchanged daily for 40 days by day 0. They do as
their lists say, and report truly. To *rename* a server is to remove it and register a new name, under
which it reports the same exchanges.

### Bug 3: renaming servers during a split starts its 30 days again
- **Input:** the link is down from day 0 to day 45, and any one of these happens:
  - With h1 to h3, b1 and b2: both of br's servers are renamed on day 20.
  - With the same five: b1 dies on day 20, and b2 is renamed on day 25.
  - With h1, h2 and b1: both of *hq's* servers are renamed on day 20, and b1 isn't touched.
  - With h1 to h4 and b1: h4 is removed on day 20, and a new, empty server in br is given its name.
- **Right answer:** br is isolated after day 30, as it is when no name changes. It has had none of
  hq's changes for 45 days, and the reports still date the last crossing at day 0. SPEC.md and rule 2
  forbid such a source. README.md's only limit on renames is for one during a rebuild.
- **What it did:** in all four, br's running servers are `healthy` on day 45, with `isolated_after` on
  day 50, and the gateways are partners with the direction `both`. So files that were deleted in the
  first 15 days can come back, with no warning.

### Bug 4: after a rebuild on the side that later grows larger, neither side is isolated on time
- **Input:** with h1 to h3 and b1, the link is down from day 0 to day 35. b2 joins on day 10. On day
  23, b1 is restored from a backup of 20 days before day 0, is isolated, and is rebuilt from b2. b3 and
  b4 join on day 26, which makes br the larger side.
- **Right answer:** hq is isolated after day 30, as it is without the restore. NOTES.md says that the
  smaller side of so long a split is isolated. README.md's exception for a success from before a
  rebuild is for splits that are older than the service, and this one isn't.
- **What it did:** on day 35 all seven are `healthy`, and h1 and b1 are partners with the direction
  `both`. hq's `isolated_after` is on day 40.

### Bug 5: two offices change gateways in step, and never try the pair that works
- **Input:** h1, h2, b1 and b2 check in every 5 minutes, and exchange every 15. None is preferred. From
  day 0, h1 and b2 work inside their offices, but every exchange of theirs over the link fails.
- **Right answer:** h2 and b1 become the gateways. They and the link are sound, and SPEC.md says that
  the service routes around failures.
- **What it did:** nothing crossed in two days. Of 192 attempts, 144 were between h1 and b1, and 48
  between h2 and b2. hq is shown as cut off for `failing_links`, so the sound link gets the blame.

### Bug 6: after a restart while the service's clock was ahead, no rebuild counts
- **Input:** with h1, h2 and b1, the service's clock jumps a year ahead on day 0. One check-in then
  isolates all three. An administrator restarts the folder from h1, and then the clock is put right. On
  days 20 and 40, h2 receives a new copy from h1, and reports the rebuild with its true time.
- **Right answer:** h2 is `healthy`. It was rebuilt after its isolation, from the source that it was
  given, just as README.md says to.
- **What it did:** both times it's still `isolated`, and is told to receive from h1 again, which is
  shown as `healthy`. No reply says why, and another restart gets 409.

### More gaps for the owner to decide
Each follows README.md or NOTES.md, and could still hurt. The worst come first.

8. **Should a server that was switched off outweigh one that was in use all along?** In both of these
   the link is down from day 0, when br's servers are switched off. h1, hq's only holder, checks in
   daily. It's isolated by day 31, and a restart from it gets 409.
   - b1, br's only holder, is switched on again on day 29, and wins the tie by its name. h1 is told to
     set aside a month's work, and to rebuild from b1's copy of day 0.
   - b1 and b2 check in just once, on day 16. h1 is isolated with no source that's switched on.
9. **Should a route be kept that's only open while its server is off?** b1 is on from 8 to 18, and the
   cheap link is open from 20 to 6. No attempt is made, so none fails, and a backup that's always open
   is never used. At noon on day 29, with nothing crossed, the folder showed a delay of 870 minutes and
   `meets_target` true. A day later h1 was isolated, as in question 8.
10. **Should one wrong reading of the service's clock cost a rebuild of every server but one?** In bug
    6, putting the clock right doesn't end the isolations, even without the restart.
11. **Should one bad entry stop all of a server's folders?** A server has to list every folder that it
    holds, and every former partner. An unregistered share called `HR Docs`, a former partner called
    `OLD-FS`, or a failure dated tomorrow in an unregistered folder gets the whole check-in 400. The
    server is told why, but an administrator only sees it as offline.
