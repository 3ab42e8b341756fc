# Notes

## Open questions
- **Should the one change of behavior in the tidying ticket stay?** That ticket asked for none, but an
  existing test drew a company in which two offices never found their working pair, though README.md
  promises that within 6 hours. The program did the same before. One end tried before the other had its
  new list, was refused, and so ended the pair's turn every time. Such a turn now goes on, as under
  "Gateways" below. Without that, the promise would need a limit.

## Rules that must always hold
1. All healthy holders of a folder, stuck ones too, are connected whenever the available links allow
   it, whatever the target. So when a link dies and another route works, changes go on arriving by
   that route, whatever the hours of the two. The one exception to that is where the rules about blame
   and stuck offices choose the dead link, since they win. README.md gives that limit.
2. A server that was absent for longer than deletions are remembered is never a source until it's
   rebuilt, whatever is renamed, within the limits in README.md. The one exception is that an
   administrator may restart a folder from one copy, when every holder is isolated.
3. Partners always both hold the folder that they exchange.
4. A folder travels by the cheapest, the balanced or the quickest tree. Each goes past stuck offices
   and then avoids failing links, and uses only links that are up and open. The folder's delay is
   within its target whenever one of the three's is. A target never makes the delay longer than the
   cheapest plan's, and costs nothing when that plan meets it. It's never shown as met when a change
   could take longer, or while partners report that they keep failing.
5. An administrator is never shown a shorter delay than the plan can take, and every office that's
   cut off is shown.
6. Only administrators change the network, and a server checks in only as itself.
7. A stuck server never keeps apart other offices that the links can join without it.
8. A success that a server has reported over one route never clears or excuses a link outside that
   route.
9. If two offices' only way to each other is a pair of direct links, and one dies while the other is
   always open and works, changes cross at least once an hour from when the dead one is first blamed,
   whatever its hours. That's promised only for servers that check in every 5 minutes.
10. While all servers report truly, the order of their first check-ins never gets the larger side of
    a split isolated.
11. A preference never changes the gateway of another office, or of a folder that the server doesn't
    hold, while the servers report the same.

## Other rules
These are the ones that neither SPEC.md nor README.md gives.

### Plans
- Any registered server that lists a folder gets partners for it.
- Plans are worked out at each request, so the two ends of a change may learn of it a check-in apart.
  A list lasts 15 minutes at most, so replication pauses if the service is down for longer.
- A link is available if it's up and open at some hour of the week, even if it's closed just now.
- Changes can cross an office that doesn't hold the folder, but nothing is stored there, so the links
  on both sides have to be open in the same hour.
- Plans are compared by the worst delay between two healthy holders that their tree joins, so an office
  that's cut off doesn't cost the rest their target. An exchange takes a quarter of an hour, whatever
  its size.
- A link is paid for once by each route that crosses it. Spare routes, and those to isolated holders,
  count for neither delay nor cost.
- A blamed link whose failed route is open, and will close again, is on trial. If one of the plans
  that a folder compares has such a link, but the one that it would use tries none in that route's
  hours, all three are worked out as if those links were failing, or the folder would swap plans every
  day. That choice is used if its routes differ, and rule 4 and `cheapest_cost` then go by those three.

### The status
- An office is cut off if it's outside the group with the most healthy holders, or in the list that
  goes by links alone, with the most offices. A tie goes by name.
- `failing_exchanges` is sorted by server and then partner, and includes spare routes. A failure counts
  however old it is, so former partners that once failed are listed when they're paired again, until
  they succeed. Being listed changes no route, gateway or delay.
- An empty `late` or `target_delay_minutes` in a query gets 400.

### Gateways
- If an office's healthy holders are all stuck, a preference only comes before the name.
- Being stuck starts the count toward suspending a preference again.
- Turns begin only if the usual pair has failed, and replace the failing partners and the name. The pair
  that last worked comes first unless it has failed, then those that haven't in the usual order, and
  then the one that failed longest ago. Preferences play no part in that, and then apply in their own
  offices.
- A pair has failed once both ends report a failure, or one reports two, more than 30 minutes after
  either's last success with the other. When every pair has failed, the latest keeps its turn while only
  one end has a failure, and that's less than 15 minutes after the turn before. So a turn takes up to
  25 minutes of open link.

### Failing links and stuck offices
- A way past a stuck office is taken even if it's dearer, or has failing links.
- A stuck office is joined to the nearest office that isn't stuck, and to another stuck one only if it
  has to be. Stuck offices that have only failing routes to the rest also get spare routes to each
  other, which aren't failing and are outside the tree.
- An isolated holder receives from a stuck gateway only if that's its own office's, or no other can be
  reached.
- A failed route's hours are those that its links have now, leaving out any that's down or removed. One
  that's never open keeps its links failing only for the hour. Of two routes that failed at the same
  moment, the one that was reported first counts.
- A success counts for the `links` of the first report that has it, even if a later failure comes with
  it. But it doesn't clear a blamed link if that failure follows in less than 5 minutes, since it may
  have crossed the route before, and rule 9 comes first. A server that checks in late can still report
  a backup's success with a dead link's route, and clear that link.
- A repeated success counts again only if it comes with the same route and no later failure, so a dead
  link that's tried again is blamed at its first failure.
- Only a server's newest success with each partner and folder is remembered. An older one counts for
  a report's links unless a later failure comes with it, since it may be a repeat.
- A success with a partner or a folder that isn't registered is remembered only while it's reported.
  Removing a folder forgets its successes.
- Saving a link again forgets what was reported. If a server then repeats the same failure, that
  counts only for what's left of its hour.
- For rule 9, changes are crossing while an exchange is under way. Two that take most of a quarter
  of an hour can end a few minutes more than an hour apart.

### Absence and splits
- Each folder is judged by itself. A silence is the time between two check-ins that list it, and is
  judged by today's memory.
- An exchange keeps two servers in touch only as far as both have reported it. What's sent to an
  isolated server doesn't count, apart from the rebuild that ends its isolation.
- Between sides with as many holders in use, a tie goes by holders online, then by all that aren't
  isolated, the latest exchange, and name.
- If a folder splits in three or more at different times, each side is weighed against all that were
  still joined when it parted, so the one that goes on may not be the largest.
- Former and isolated holders still join a group, and a success with one can date a split, but the
  isolated weigh nothing. A success doesn't date one if it's from before either end's restart, or a
  rebuild that ended an isolation.
- A new holder that reports no exchanges is taken to be current, unless every other holder is
  isolated, and then it's isolated too. One that reports some is isolated if they're all too old, or
  all those within the memory are with holders that are now isolated, or have been rebuilt since.
- Dropping a folder, registering the same name again and lengthening the memory don't end an
  isolation. Removing the folder forgets it.
- A copy or a split that was too old when the memory was lengthened stays too old, even if it turns
  up later.

### Rebuilds, restarts and restores
- A rebuild that doesn't count is passed over, and the reply still says `isolated`.
- A restart may name a server that's switched off, whose absence is then counted from the restart.
  It isolates former holders too.
- A restored copy is absent from its backup even if it's the only holder.
- A backup with no success in it keeps the date of an older backup that the copy is already at. If its
  first listing wasn't saved, and the copy has since been rebuilt or restarted, it's too old.
- An exchange within the smaller side of a split makes a copy no more current than the most current
  copy that took part. A new or rebuilt server that has exchanged only there shares that absence,
  even if its partner never reports the exchange, or is then isolated, removed or rebuilt.
- The larger side is never isolated for a restore, and a copy that wasn't restored loses nothing by
  another's.

### Renames
- A server that starts to list a folder is taken for the newest copy whose last success it repeats. If
  that copy's name is out of use, the success may be later, up to 30 minutes after it went out of use.
  If not, it has to be the very same, and the partner has to confirm it under that name alone.
  It takes on that name's side, first listing, silences and restore, and its isolation unless it has
  had a success since. The old name then weighs only as a former holder.
- A name that was out of use, and comes back without its last success or a backup's, stands for
  another copy. Earlier successes and rebuilds with that name are the old copy's, which stays a former
  holder. The new one keeps the name's isolation and first listing, so it may be told to rebuild.
