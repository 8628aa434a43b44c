# Notes

## Open questions
- What if a move names a node that's behind, and hasn't even joined the epoch, or the epoch isn't
  open? Nobody is told to catch up in an epoch that has ended, so it isn't waited for. All goes as
  without a move.
- Does a STOPPED end the wait for an awaited node whose report isn't current? It does if the report
  has only expired. If the node hasn't reported since the start, there's nothing to withdraw, and the
  witness can't tell whether it was only obeying a STOP, so it's still awaited.

## Rules that must always hold
1. Two sides of a split never carry on as separate groups. A new group is approved only after every
   node that it excludes has confirmed stopping, or its permission has run out.
2. Every member of the chosen group reports hearing every other member.
3. A group with no up-to-date copy never wins.
4. The best group wins: the most voting weight first, and then the freshest data.
5. A crash or a restart of the witness breaks none of these. One with an empty folder knows only its
   own lease, so rule 1 then rests on the operator following README.md.
6. No node can report, or confirm stopping, for another.
7. Once a report that includes a write has been answered with CONTINUE, no later epoch starts without
   that write, unless an operator then accepts a loss or gives the witness an empty folder. This
   holds in full from one acceptance to the next. With `--one-writer`, it covers the writes up to
   the report's mark.
8. Once a group has been approved, only an operator's accepted ACCEPT_LOSS lowers the newest version,
   and only from `lost` to `kept`.
9. Accepting a loss never lets both sides serve: it shortens no wait for an excluded node, and no
   epoch's number is used again.
10. A request is judged by the time at which it's decided, so time never goes back between decisions.
11. Two nodes never have permission as the writer at the same time, even across restarts of the
    witness and accepted losses.
12. Without `--one-writer`, none of its rules apply: a good mark is ignored, and no reply names a
    writer or waits for one.
13. Only an operator can move the writer.
14. A move never changes how groups are ranked, and chooses the writer of one epoch at most.
15. Where no move is accepted, every other request gets the reply that it would if there were no
    MOVE_WRITER.
16. No epoch is approved while a node that's awaited after a lull has no current report, or while a
    report that was refused for its epoch holds things up.
17. Failover is no slower for rule 16 where there's no lull and no report is refused.
18. A start waits out every permission that may be running.

## Other rules
The owner has decided these seven:
- A handover doesn't wait for the members that stay, so two of them may serve in different epochs
  for up to a lease. With `--one-writer`, it does wait for a writer that's being replaced.
- Up to date means reaching the newest version, even if the node that reported it has gone silent.
- A winner needs no majority.
- Nobody serves without the witness's permission, so if it's down for longer than a lease, all stop.
- A replacement witness can't be given its first epoch. README.md's warning stands.
- If the old writer and an excluded node both still have permission, the old writer's `WAIT fencing`
  names both.
- Turning `--one-writer` on doesn't wait for permission that was given without it. So a node that
  writes under one isn't covered by rule 11, and README.md tells the operator to pause writes first.

The rest:
- The witness waits a tenth longer than a lease for permission to run out, in case a clock is slow.
- A lull begins at the last report that was taken in, and at a start only if there's been none. A
  second lull neither ends nor renews the wait for a node that had no current report when it began.
- A refused report isn't taken in, so it ends no lull, and its node's earlier report still counts. A
  refused STOPPED holds nothing up. A restart forgets a hold, until the node reports again.
- A closed connection ends neither a permission nor a report.
- After a restart, the approved group carries on as soon as all its members have reported. Any other
  group waits out the start, even if every node confirms stopping.
- A member that sends STOPPED isn't chosen until it reports again, unless its latest report was
  answered with STOP. That report still counts.
- STOPPED for an earlier epoch, or from outside the group, ends no permission, but its version still
  counts.
- If the node that should open an epoch is overtaken by a newer copy first, a new epoch is approved.
- A version from a later epoch doesn't become the newest if its position is lower, except before the
  first group is approved.
- Names in a report that aren't in `--nodes` are skipped, but a word that can't be a name is a bad
  request. `--nodes` may change at a restart, and taking a member off it ends the epoch.
- A name has up to 253 of a-z, 0-9, `.`, `_` and `-`, and doesn't begin with `-`. A weight is from 1
  to 1,000,000, and a lease from 10 ms to an hour.
- A line may have 8,192 bytes, and a connection that's silent for ten minutes is closed.
- A name may be repeated in `--operators`, but an empty one is a bad setting. The list isn't saved,
  so it may change at a restart.
- A malformed ACCEPT_LOSS is a bad request whoever sends it. One that names an epoch which the
  witness hasn't reached is refused like any other wrong version, and never with `unknown_epoch`.
- A loss may be accepted while a start is being waited out. Only reports made since that start are
  current, and the next group still waits.
- A bad mark is a bad request whoever sends it. The word `committed` with no `=` is a node's name.
- An epoch that was approved without `--one-writer` has its opener as the writer once that's turned
  on, unless the opener has been off `--nodes` since.
- Builds from before `--one-writer` saved the first-listed node in place of an opener that was taken
  off `--nodes`. If that node is a member, it counts as the old writer of the epoch, which has ended.
- An old writer that's being replaced is waited for even if its permission is only a follower's,
  from an earlier epoch.
- When a move chooses the writer, every member's `WAIT fencing` names the old writer, for as long as
  that has permission. Otherwise the other members' replies name only the excluded nodes.
- A move doesn't start the settling afresh, and an accepted loss doesn't drop a move.
- Naming the same node again starts its four leases afresh. A move that's replaced or dropped, or
  lost in a restart, isn't logged as one that wasn't followed.
