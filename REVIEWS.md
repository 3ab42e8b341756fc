# Reviews

## 2027-01-08, of b01678d

**Tried, with nothing wrong:**
- On the built server: odd values, times and queries, strangers and the wrong role, a repeated key
  request, paging past removed items, and 10,000 calls from four callers at once, and then a crash.
- 219 random companies with targets and preferences, where a link dies, a server breaks or is kept in
  by a firewall, or a link and a server fail and are mended. In the third and fourth days after that,
  changes moved wherever they could. After a repair, preferred servers got their jobs back. These,
  and questions 2, 5 and 6 below, ran on a copy whose only change was a clock that I could set.

The two bugs were seen in the committed server, on the simulated clock of src/scenes.tests. Below, h1
to h3 are in hq, b1 and b2 are in br, and c1 is in a third office. Each branch has one link to hq,
which is always open. All hold `docs`, with a memory of 30 days, and report as README.md says.

### Bug 1: a copy that's restored from before its first exchange stays a source
- **Input:** h1 is the only holder on day 0, and is backed up. b1 and b2 join on day 1, and all three
  exchange and report daily for 60 days. On day 61, h1 is restored from that backup. It has no
  exchanges to list, so it sends `{"folders":[{"name":"docs","exchanges":[]}]}`.
- **Right answer:** h1 isn't a source. Its copy is 61 days old, and has lost every success that it
  reported. SPEC.md and rule 2 forbid such a source, and this isn't among README.md's limits. NOTES.md
  only lets a *new* holder off for reporting no exchanges. (TICKET.md's case 2 can be read as having
  servers report none for 40 minutes after a success, and they stay healthy.)
- **What it did:** h1 is `healthy` and hq's gateway, and it and b1 are partners with the direction
  `both`. So files that were deleted in the first month can come back, with no warning. Restored from a
  backup that's one day *newer*, which has a success in it, h1 is rightly isolated.

### Bug 2: a preference in one office takes the job from another office's preferred server
- **Input:** h1, h3, b1 and b2 check in every 5 minutes, and exchange every 15. b2 is preferred and
  sound. h3 works inside hq, but its exchanges with br fail. After two hours, h3 is preferred too.
- **Right answer:** once h3 has given way, b2 carries br's traffic with h1, as it did before. TICKET.md
  says that a preference never changes the gateway of another office. Rule 15 adds "while the servers
  report the same", which the ticket doesn't.
- **What it did:** in the next two days, all 162 exchanges that crossed were between h1 and b1. b2 was
  tried 30 times, every time with h3, and so never got the job back. No reply shows why. When h3's
  preference was removed, b2 had every exchange again.

### Gaps for the owner to decide
Each follows README.md or NOTES.md, and could still hurt. The worst come first.

1. **Should a preferred server that only partly works keep the job?** It does, for good, and sound
   servers are isolated for it. With h1, h2, h3, b1 and c1, a memory of 1 day and a target of 60
   minutes, preferring h3 stopped traffic that h1 had been carrying:
   - If h3's exchanges with the branches succeed but theirs with it fail, as behind a firewall that
     only lets calls out, b1 and c1 are isolated. Until then the folder shows `meets_target` true, a
     delay of 45 minutes and nobody cut off.
   - If h3 reaches the branches but not its own office, h1 and h2 are isolated, and the folder shows
     those same three answers before and after. Without the preference, only h3 is isolated.
   - If h3 reaches all but c1, c1 is isolated. Its office is shown as cut off, for `failing_links`.
2. **Should a folder meet its target while a holder gets nothing?** Every exchange with h2 failed for
   two days, and both ends said so. It has only one partner, like any holder that isn't a gateway, so it
   was never stuck. The folder showed a delay of 45 minutes, within its target of 60.
3. **Should an empty new server become the only source?** b1 and b2, the only holders, were switched
   off. A new h1 listed the folder on day 29. On day 31, b1 came back isolated, and was told to rebuild
   from h1, which has nothing. A restart from b1 got 409.
4. **Are rule 2's known limits still acceptable?** Each of these left a stale copy as a source: outages
   that add up, a rename during a rebuild, a backup made while cut off, an old split through a third
   group, and restoring every copy on the larger side. The last is only in NOTES.md.
5. **Should a link that dies just before closing keep its place?** One that's open on weekdays from 8
   to 17 died at 16:35 on Friday. Nothing had crossed 60 hours later, though a backup was always open.
6. **Should short cuts be tried?** Five offices in a chain of cheap links take 75 minutes, and miss a
   target of 45 that two dearer links from the middle one would meet. It's shown as missed.
7. **Is a minute too long for the whole status?** With 1,000 offices, 5,000 links between neighbors
   whose hours differ from day to day, and 1,000 folders with three holders and a target of 4 hours,
   `GET /status?limit=1000` took 66 s, and a check-in with 100 folders took 6 s. With the same hours on
   every weekday and open weekends, they took 7 s and 0.6 s.
