# Notes

## Open questions
- **What makes a copy up to date?** The spec doesn't say. Here it has to include the newest data that
  any node has ever reported, even a node that has since gone silent. So a cluster waits rather than
  lose a write that the witness knows of.
- **Does the winner need a majority of the votes?** The spec only ranks groups, so it doesn't. One
  node may carry on alone, once the others have stopped or their permission has run out.

## Rules that must always hold
1. Two sides of a split never both have permission. A new group is approved only after every node
   that it excludes has confirmed stopping, or its permission has run out.
2. Every member of the chosen group reports hearing every other member.
3. A group with no up-to-date copy never wins.
4. The best group wins: the most voting weight first, and then the freshest data.
5. A crash or a restart of the witness breaks none of these.
6. No node can report, or confirm stopping, for another.
