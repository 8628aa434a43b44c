# Notes

## Rules that must always hold
A crash or a restart of the witness breaks none of these.

1. Two sides of a split never carry on as separate groups. A new group is approved only after every
   node that it excludes has confirmed stopping, or its permission has run out. A start waits out
   every permission that may be running, and accepting a loss shortens no wait. A witness with an
   empty folder knows only its own lease, so this then rests on the operator following README.md.
2. Every member of the chosen group reports hearing every other member.
3. A group with no up-to-date copy never wins.
4. The best group wins: the most voting weight first, and then the freshest data. A move never
   changes how groups are ranked, and chooses the writer of one epoch at most.
5. Once a report has been answered with CONTINUE, no later epoch starts without its writes (with
   `--one-writer`, those up to its mark), unless an operator then accepts a loss or gives the witness
   an empty folder. After the first group, only an accepted loss lowers the newest version, and only
   from `lost` to `kept`.
6. No epoch's number is used again, even after an accepted loss.
7. Two nodes never have permission as the writer at the same time, even across an accepted loss.
8. No epoch is approved while a node that's awaited after a lull has no current report, or during
   the hold after a refused report.
9. No node can report, or confirm stopping, for another. Only an operator can accept a loss or move
   the writer.
10. A request is judged by the time at which it's decided, so time never goes back between decisions.

## Other rules
These are the ones that neither SPEC.md nor README.md gives.

### Reports and confirmations
- A closed connection ends neither a permission nor a report.
- A member that sends STOPPED has its report withdrawn, and isn't chosen until it reports again. But
  if its latest report was answered with STOP, that report still counts.
- A STOPPED for an earlier epoch, or from outside the group, ends no permission, but its version
  still counts.
- If the node that should open an epoch is overtaken by a newer copy first, a new epoch is approved.
- A version from a later epoch doesn't become the newest if its position is lower, except before the
  first group is approved.

### Starts, lulls and holds
- After a restart, the approved group carries on as soon as all its members have reported. Any other
  group waits out the start, even if every node confirms stopping.
- A run's lease lengthens later starts only if that run takes in a report, or no group has been
  approved yet. Earlier leases are forgotten once a report is taken in after the start's wait.
- A lull begins at the last report that was taken in, and at a start only if there's been none. A
  second lull neither ends nor renews the wait for a node that had no current report when it began.
- A STOPPED that withdraws a node's report, even an expired one, ends the wait for that node after a
  lull. A node that hasn't reported since the start has none to withdraw, so it's still awaited.
- A refused report isn't taken in, so it ends no lull, and its node's earlier report still counts. A
  refused STOPPED starts no hold. A restart forgets a hold, until the node reports again.
- `WAIT unknown_epoch` comes ahead of `starting`, and that comes ahead of `settling`.
- Before the first group, any epoch up to 2^62 is accepted. A replacement witness can't be told
  which epoch to start from.

### Accepting a loss
- A loss may be accepted while a start is being waited out. Only reports made since that start are
  current, and the next group still waits.
- An acceptance withdraws no report, but only later ones count toward settling the next group.
- An ACCEPT_LOSS goes by whole versions, and not by marks. One that names an epoch which the witness
  hasn't reached is refused like any other wrong version, and never with `unknown_epoch`.

### The writer
- An old writer that's being replaced is waited for even if its permission is only a follower's,
  from an earlier epoch.
- `WAIT fencing` names the excluded nodes that still have permission. An old writer that's being
  replaced is named too in its own reply, and in every member's if a move chooses the writer.
- `WAIT writer_behind` ends no epoch and no permission.
- An epoch that was approved without `--one-writer` has its opener as the writer once that's turned
  on, unless the opener has been off `--nodes` since.
- Builds from before `--one-writer` saved the first-listed node in place of an opener that was taken
  off `--nodes`. If that node is a member, it counts as the old writer of the epoch, which has ended.
- A move doesn't wait for a named node that's behind if its copy hasn't joined the epoch, or the
  epoch isn't open, since nobody is told to catch up in an epoch that has ended.
- A move doesn't start the settling afresh, and an accepted loss doesn't drop a move. After its four
  leases it's still pending, and is followed if its node is up to date.
- Naming the same node again starts its four leases afresh. A move that's replaced or dropped, or
  lost in a restart, isn't logged as one that wasn't followed.

### Settings and requests
- A name has up to 253 of a-z, 0-9, `.`, `_` and `-`, and doesn't begin with `-`.
- Names in a report that aren't in `--nodes` are skipped, but a word that can't be a name is a bad
  request. The word `committed` with no `=` is a node's name.
- A malformed request is a bad request whoever sends it. So is a mark that's misplaced, repeated or
  above its version's position, even without `--one-writer`.
- A name may be repeated in `--operators`, but an empty one is a bad setting. The list isn't saved,
  so it may change at a restart.
