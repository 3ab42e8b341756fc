# Notes

## Rules that must always hold
1. All healthy holders of a folder, stuck ones too, are connected whenever the available links allow
   it, whatever the target. So when a link dies and another route works, changes go on arriving by
   that route, whatever the hours of the two. The one exception to that is where the rules about blame
   and stuck offices choose the dead link, since they win. README.md gives that limit.
2. A server that was absent for longer than deletions are remembered is never a source until it's
   rebuilt, whatever is renamed, within the limits in README.md. The one exception is that an
   administrator may restart a folder from one copy, when every holder is isolated.
3. Partners always both hold the folder that they exchange.
4. A folder travels by the cheapest, the balanced or the quickest tree. Each goes past stuck offices
   and then avoids failing links, and uses only links that are up and open. The folder's delay is
   within its target whenever one of the three's is. A target never makes the delay longer than the
   cheapest plan's, and costs nothing when that plan meets it. It's never shown as met when a change
   could take longer, or while partners report that they keep failing.
5. An administrator is never shown a shorter delay than the plan can take, and every office that's
   cut off is shown.
6. Only administrators change the network, and a server checks in only as itself.
7. A stuck server never keeps apart other offices that the links can join without it.
8. A success that a server has reported over one route never clears or excuses a link outside that
   route.
9. If two offices' only way to each other is a pair of direct links, and one dies while the other is
   always open and works, changes cross at least once an hour from when the dead one is first blamed,
   whatever its hours. That's promised only for servers that check in every 5 minutes.
10. While all servers report truly, the order of their first check-ins never gets the larger side of
    a split isolated.
11. A preference never changes the gateway of another office, or of a folder that the server doesn't
    hold, while the servers report the same.

## Other rules
- A server is absent if it's silent, or checks in but can't exchange, and each folder is judged by
  itself. So when a folder's holders are split for longer than deletions are remembered, the smaller
  side is isolated, even though its servers kept exchanging with each other.
- Absence is measured by chains of exchanges in any order, and servers report nothing more for it.
- Servers are trusted, and it's enough to keep up with 2,000 of them that share 10 folders, even if
  all of those miss their targets.
- A link is available if it's up and open at some hour of the week. One that's closed just now stays
  in the plan, and each partner comes with the hours in which to reach it.
- Changes can cross an office that doesn't hold the folder, but nothing is stored there, so the links
  on both sides have to be open in the same hour.
- Any registered server that lists a folder gets partners for it.
- A holder is healthy if it has listed the folder in the last 15 minutes and isn't isolated.
- Plans are worked out at each request, so the two ends of a change may learn of it a check-in apart.
  A list lasts 15 minutes at most, so replication pauses if the service is down for longer.
- Every folder has a target, which is at most half its deletion memory. It uses the first of the
  three plans whose delay is within that, or else the one with the shortest, and of equals the later.
- A blamed link whose failed route is open, and will close again, is on trial. If one of the plans
  that a folder compares has such a link, but the one that it would use tries none in that route's
  hours, all three are worked out as if those links were failing. That choice is used if its routes
  differ, even if a cheaper or quicker plan has such a link on a route that's closed in those hours.
  Rule 4 and `cheapest_cost` then go by those three.
- `failing_exchanges` goes by the last report alone, however old its failure is, and includes spare
  routes. So former partners that once failed are listed when they're paired again, until they succeed.
- An empty `late` or `target_delay_minutes` in a query gets 400.
- Each folder has its own gateway in an office, and the office's other holders exchange with that.
  Holders that aren't stuck come first, and of those the preferred. Then one that has reached another
  office in the last 30 minutes keeps the job. Otherwise it goes to the holder with the fewest failing
  partners, and then by name. If they're all stuck, a preference only comes before the name.
- Turns in pairs replace the failing partners and the name, if just two offices have healthy holders,
  their failures with each other span more than 30 minutes, and the usual pair has failed. The pair that
  last worked comes first unless it has failed, then those that haven't in the usual order, and then the
  one that failed longest ago. Preferences play no part in that, and then apply in their own offices.
- A pair has failed once both ends report a failure, or one reports two, more than 30 minutes after
  either's last success with the other.
- A preference is suspended for a folder once the server's failures with other offices span more than
  30 minutes, with no success with one since the first. Such a success ends that, and being stuck
  starts the count again. The server is tried again while its last failure is over 90 minutes old and
  another holder in its office has reached another office in the last 30.
- A stuck office is joined to the nearest office that isn't stuck, and to another stuck one only if
  it has to be, or as a spare, which is outside the tree. An isolated holder receives from a stuck
  gateway only if that's its own office's, or no other can be reached.
- A link is blamed for a failure over it, unless something crossed it in the 30 minutes before or
  since. A reported route that's never open keeps it failing only for the hour.
- Rule 9 outranks the rule that a new success counts for its report's `links`. The whole exception
  is that it doesn't clear a blamed link if a failure follows it in less than 5 minutes.
- A report's `links` changes when an attempt ends, and not when it begins.
- For rule 9, changes are crossing while an exchange is under way. Two that take most of a quarter
  of an hour can end a few minutes more than an hour apart.
- A failed route's hours are those that its links have now, leaving out any that's down or removed.
  Of two routes that failed at the same moment, the one that was reported first counts.
- Saving a link again forgets what was reported. If a server then repeats the same failure, that
  counts only for what's left of its hour. A repeated success counts for it again, if it comes with
  the same route and no later failure.
- Only a server's newest success with each partner and folder is remembered. An older one counts for
  a report's links unless a later failure comes with it, since it may be a repeat.
- A success with a partner or a folder that isn't registered is remembered only while it's reported.
  Removing a folder forgets its successes.
- An exchange keeps two servers in touch only as far as both have reported it. One that's
  reported after the deadline doesn't count. Nor does what's sent to an isolated server, apart from
  the rebuild that ends its isolation.
- If a folder splits in three or more at different times, each side is weighed against all that were
  still joined when it parted, so the one that goes on may not be the largest.
- Of two sides, the larger has more holders that checked in during the last half of the deletion
  memory, leaving out any that has come back, within the memory, from a silence of more than half of
  it. Ties go by holders online, then by all that aren't isolated, the latest exchange, and name.
- A silence is the time between two check-ins that list the folder, and is judged by today's memory.
- Former and isolated holders still join a group, and a success with one can date a split, but the
  isolated weigh nothing. A rebuild only cancels earlier successes if it ended an isolation.
- A new holder that reports no exchanges is taken to be current, unless every other holder is
  isolated, and then it's isolated too. One that reports some is isolated if all those within the
  memory are with holders that are now isolated, or have been rebuilt since.
- Dropping a folder, registering the same name again and lengthening the memory don't end an
  isolation. Removing the folder forgets it.
- A server that starts to list a folder is taken for the newest copy whose last success it repeats. If
  that copy's name is out of use, the success may be later, up to 30 minutes after it went out of use.
  If not, it has to be the very same, and the partner has to confirm it under that name alone.
  It takes on that name's side, first listing, silences and restore, and its isolation unless it has
  had a success since. The old name then weighs only as a former holder.
- A name that was out of use, and comes back without its last success or a backup's, stands for
  another copy. Earlier successes and rebuilds with that name are the old copy's, which stays a former
  holder. The new one keeps the name's isolation and first listing, so it may be told to rebuild.
- A copy or a split that was too old when the memory was lengthened stays too old, even if it turns
  up later.
- A copy whose newest success goes back in time has been restored. It's absent from that success
  until it reports a later one, even if it's the only holder.
- So has one that reports no success, after reporting one that's later than any rebuild or restart of
  its own. It's absent from when it first listed the folder, or from an older backup that it's already
  at. If that listing wasn't saved and the copy has since been rebuilt or restarted, it's too old.
- An exchange within the smaller side of a split makes a copy no more current than the most current
  copy that took part. A new or rebuilt server that has exchanged only there shares that absence,
  even if its partner never reports the exchange, or is then isolated, removed or rebuilt.
- If every copy on the smaller side was restored since the split, the side is absent from the newest
  of their latest backups, where that's before the split. The larger side is never isolated for a
  restore, and a copy that wasn't restored loses nothing by another's.
- A restart may name a server that's switched off. Its absence is then counted from the restart, and
  its next report isn't taken for an old backup.
- A rebuild that doesn't count is passed over, and the reply still says `isolated`.
- A check-in with a time more than 5 minutes ahead gets 400, and nothing in it is recorded.
- An office is cut off if it's outside the group with the most healthy holders, or in the list that
  goes by links alone, with the most offices. A tie goes by name.
- The worst delay is between healthy holders, allows a quarter of an hour for each exchange whatever
  its size, and is null if some of them are cut off, or the folder has holders and none is healthy.
