# Notes

## Open questions
- **Should a handover also wait for the members that stay?** The spec only has it wait for excluded
  nodes, so it doesn't. Two members may then serve in different epochs for up to a lease, and the
  older epoch's unprotected writes are lost (README.md, "Two epochs at once"). Waiting would close
  that, but a member that went silent would hold up the new epoch until its permission ran out.
- **What makes a copy up to date?** The spec doesn't say. Here its version has to reach the newest
  that the witness has accepted from any node, even one that has since gone silent. So a cluster
  waits rather than lose a write that the witness knows of, and a lone node that's ahead beats a
  heavier group that's behind.
- **Does the winner need a majority of the votes?** The spec only ranks groups, so it doesn't. One
  node may carry on alone, once the others have stopped or their permission has run out.
- **May a healthy cluster carry on without the witness?** Here it may not. Permission comes only from
  the witness, so if that's down for longer than a lease, every node stops.
- **Should the operator be able to give a replacement witness its first epoch?** Now it skips ahead
  of the copies that it's shown. If none of them had joined any of the lost witness's epochs, it may
  use those numbers again, and a node that comes back without being erased can undo protected writes.
- **Should the operator be able to lower the newest version?** Nodes are trusted, so one report with
  a wrongly high position stops the cluster until the witness is given an empty folder.

## Rules that must always hold
1. Two sides of a split never carry on as separate groups. A new group is approved only after every
   node that it excludes has confirmed stopping, or its permission has run out.
2. Every member of the chosen group reports hearing every other member.
3. A group with no up-to-date copy never wins.
4. The best group wins: the most voting weight first, and then the freshest data.
5. A crash or a restart of the witness breaks none of these. One with an empty folder knows only its
   own lease, so rule 1 then rests on the operator following README.md.
6. No node can report, or confirm stopping, for another.
7. Once a report that includes a write has been answered with CONTINUE, no later epoch starts without
   that write, unless the witness is then given an empty folder.

## Other rules
- The witness waits a tenth longer than a lease for permission to run out, in case a clock is slow.
- A closed connection ends neither a permission nor a report.
- After a restart, the approved group carries on as soon as all its members have reported. Any other
  group waits out the start, even if every node confirms stopping.
- A member that sends STOPPED isn't chosen until it reports again, unless its latest report was
  answered with STOP. That report still counts.
- STOPPED for an earlier epoch, or from outside the group, ends no permission, but its version still
  counts.
- If the node that should open an epoch is overtaken by a newer copy first, a new epoch is approved.
- A version from a later epoch doesn't become the newest if its position is lower, except before the
  first group is approved.
- Names in a report that aren't in `--nodes` are skipped, but a word that can't be a name is a bad
  request. `--nodes` may change at a restart, and taking a member off it ends the epoch.
- A name has up to 253 of a-z, 0-9, `.`, `_` and `-`, and doesn't begin with `-`. A weight is from 1
  to 1,000,000, and a lease from 10 ms to an hour.
- A line may have 8,192 bytes, and a connection that's silent for ten minutes is closed.
