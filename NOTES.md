# Notes

## Open questions
- **What is "absent"?** The spec doesn't say. A server that checks in but can't exchange misses
  deletions just as a silent one does, so both count, and each folder is judged by itself.
- **When is a link "available"?** When it's up and open at some hour of the week. A link that's
  closed just now stays in the plan, and each partner comes with the hours in which to reach it.
- **Can changes cross an office that doesn't hold the folder?** Yes, but nothing is stored there, so
  the links on both sides have to be open in the same hour.

## Rules that must always hold
1. All healthy holders of a folder are connected whenever the available links allow it.
2. A server that was absent for longer than deletions are remembered is never a source until it's
   rebuilt.
3. Partners always both hold the folder that they exchange.
4. A folder travels by the cheapest tree, and only over links that are up and open.
5. An administrator is never shown a shorter delay than the plan can take, and every office that's
   cut off is shown.
6. Only administrators change the network, and a server checks in only as itself.
