# Split Cluster Witness
A tie-breaker for a cluster of up to 16 nodes. Each node reports which others it can hear and how fresh its data is. The witness chooses one group whose members all hear each other, and tells each node to continue, wait or stop, and why.

A group can win only if it has an up-to-date copy. Of those, the most voting weight wins, then the most up-to-date copies, then the group that's already approved, then (with `--one-writer`) one with the current writer, and then the one with the node that's listed first.

## Running it
    stet build
    TOKENS=a:a-0123456789abcdef,b:b-0123456789abcdef \
      tmp/main --listen 127.0.0.1:7400 --nodes a=2,b --lease 5s --data data

`--nodes` gives each node's name and weight (1 by default). `--lease` is how long a permission or a report lasts (10s by default). Each node needs a random token in TOKENS, and a token with any other name is an observer's, which can only ask for STATUS. `--operators NAME,...` says which observers may also accept a loss or move the writer (none by default). Each of those names needs a token, and can't be in `--nodes`. `--one-writer` is for a cluster with one writer, as "One writer" says. There's no TLS, so use a private network or a tunnel.

A start approves no new group until its lease and a tenth more have passed, or an earlier run's if that's longer. Once a group has been approved, a run that takes in no report doesn't count for this, so a mistyped `--lease` can be put right at once. And once a report is taken in after a start has been waited out, the leases from before that start are forgotten.

Here are two nodes on a connection each, once the witness has been up for six seconds. They start, lose each other, and b gives way.

    a> HELLO a-0123456789abcdef    OK a
    b> HELLO b-0123456789abcdef    OK b
    a> REPORT 0:40 b               WAIT first_reports for=b
    b> REPORT 0:40 a               WAIT settling for=a
    a> REPORT 0:40 b               WAIT open_epoch epoch=1 group=a,b
    a> REPORT 1:40 b               CONTINUE best_group epoch=1 group=a,b lease_ms=5000
    b> REPORT 0:40 a               WAIT catch_up epoch=1 group=a,b source=a
    b> REPORT 1:40 a               CONTINUE best_group epoch=1 group=a,b lease_ms=5000
    a> REPORT 1:55                 WAIT settling for=b
    b> REPORT 1:55                 STOP outweighed epoch=1 winner=a
    a> REPORT 1:55                 WAIT fencing winner=a for=b
    b> STOPPED 1 1:55              OK
    a> REPORT 1:55                 WAIT open_epoch epoch=2 group=a
    a> REPORT 2:55                 CONTINUE best_group epoch=2 group=a lease_ms=5000

## The protocol
It's lines of text over TCP. Each approved group gets a new number, its *epoch*. A copy of the data has a *version*, `EPOCH:POSITION`: the last epoch that it joined (0 at first), and a count that grows with each write and carries on across epochs, such as an index in a log.

| Request | Meaning |
|-|-|
| `HELLO token` | This has to come first. The reply is `OK name`. |
| `REPORT version [mark] name…` | "This is my copy, and I hear these nodes." The reply is one of those below. |
| `STOPPED epoch version [mark]` | "I've stopped, my copy ended here, and I'll never serve in this epoch or an earlier one." The reply is `OK`. |
| `ACCEPT_LOSS lost kept` | From an operator: "Give up the version `lost`, and carry on from `kept`." See "Accepting a loss". |
| `MOVE_WRITER name` | From an operator: "Make this member the writer." See "Moving the writer". |
| `STATUS` | The reply is `OK nodes=N …`, and N lines with each node's report and the longest that it could still have permission. |

| Reply to REPORT | Why |
|-|-|
| `CONTINUE best_group` | The node is in the best group. |
| `CONTINUE until_replaced` | Its group still works, and a better one isn't ready yet. |
| `WAIT unknown_epoch` | A change seems needed, but some nodes have reported an epoch that this witness hasn't reached. This comes ahead of `starting` and `settling`. |
| `WAIT starting` | Permission from before the witness started may still be running. |
| `WAIT first_reports` | The very first group needs a report from every node. |
| `WAIT no_up_to_date_copy` | No reporting node has the `newest` data. |
| `WAIT settling` | A change seems needed, and some nodes haven't reported since, or are awaited after a lull. |
| `WAIT fencing` | The node's group has won, but some excluded nodes, or a writer that's being replaced, still have permission. |
| `WAIT writer_report` | The old writer is in the winning group, so only its report can approve the new epoch. |
| `WAIT moving` | An operator has named the next writer, and its report doesn't reach the `newest` version yet. |
| `WAIT open_epoch` | The new epoch starts from this node's copy. |
| `WAIT opening` | It starts from another node's copy, which hasn't been marked yet. |
| `WAIT catch_up` | This node's copy hasn't joined the epoch. |
| `WAIT writer_behind` | This node is the writer, and its report doesn't reach the `newest` version. |
| `STOP stale_data` | None of the node's groups has an up-to-date copy. |
| `STOP outweighed`, `fewer_fresh_copies`, `lost_tie` | Its best group lost for that reason. |

`ERR bad_token`, `hello_first`, `bad_request` and `too_long` close the connection. `ERR not_a_node` is for an observer or an operator, and `ERR unknown_epoch` for an epoch that this witness hasn't reached. After `ERR try_later` or no reply, send the request again, on a new connection if need be.

Each observer's name may have 16 connections at once. A further HELLO gets `ERR try_later`, and is closed. Nodes and operators have no such limit.

### What a node has to do
- Report several times in each lease, with well under half a lease between reports, whatever the last reply was, and have one request open at a time.
- **CONTINUE:** serve for `lease_ms`, counted from when you *sent* the report. Stop by yourself when that runs out, even if it's the witness that is down. If you've already sent STOPPED for that epoch or a later one, don't serve, and send STOPPED with the reply's epoch.
- **WAIT:** you get no new permission, but what you have is good until it runs out.
- **open_epoch:** stop writing in the old epoch, durably mark your copy with the new one, and report.
- **catch_up:** stop writing in the old epoch, and replace your copy with the source's, along with its epoch. Do it only if the copy that you fetched is in the reply's epoch, and yours is still in an earlier one. Otherwise throw it away, and keep reporting. Never change a copy's epoch in any other way.
- **STOP:** stop serving, and then send STOPPED with that epoch, so that the others needn't wait. Do the same before a planned shutdown.
- Keep one history within an epoch, as by having one writer, and never put a write on a copy that has moved on to a later epoch. The witness compares versions, and never sees the data.

The witness protects a write once a report that includes it has been answered with CONTINUE. With `--one-writer`, that goes only for the writes up to the report's mark. For a later write to survive a change of group, your own replication has to have put it on every member's copy, while each was still in that epoch. Either kind may be lost if an operator accepts a loss.

### After a lull
A *lull* is more than half a lease in which the witness takes in no report, as when it stalls, can't save or is out of reach. Each node whose report was current when the lull began is *awaited* for a lease after it ends. If it began at a start, every listed node is. While an awaited node has no current report, no change settles, so the first node back doesn't win alone. A STOPPED that withdraws a node's report ends its wait. An expired report still puts nobody in a group.

Here a was cut off from b and c during a lull, and every report and permission has expired. `--one-writer` is off.

    a> REPORT 1:40      WAIT settling for=b,c
    b> REPORT 1:40 c    WAIT settling for=c
    c> REPORT 1:40 b    WAIT opening epoch=2 for=b
    a> REPORT 1:40      STOP outweighed epoch=2 winner=b,c

### Two epochs at once
A handover waits for the nodes that it excludes, but not for those that stay. Say that a, b and c are in epoch 1, which b opened, and c is cut off. Then a may open epoch 2 and be told to continue while b, which hasn't heard yet, still has nearly a lease of permission for epoch 1. That lasts until b gets `catch_up` or its permission runs out, even if a and b lose each other meanwhile. Without `--one-writer`:
- **Promised:** no protected write is lost. Epoch 2 opens from a copy that has them all, and once it's approved, nobody is told to continue in epoch 1. If a later group excludes b, it waits for b as it would for any node.
- **Not promised:** that only one node serves or writes at a time. b may serve reads that miss a's new writes. Once a has reported its copy as opened, any of b's writes that it lacks are thrown away when b catches up, even if b reports them.

So a CONTINUE isn't a lock. Tell a client that a write is safe only once it's protected or on every member's copy.

### One writer
With `--one-writer`, the witness says who may write, and a writer's last few writes needn't hold up a failover.

A REPORT or a STOPPED may have a *mark*, `committed=POSITION`, straight after its version: "protect my writes up to here; later ones may be dropped." Leaving it out marks the whole copy. When a version reaches the newest, the newest takes its epoch, and the higher of its own position and the mark. Being up to date, and ACCEPT_LOSS, still go by whole versions. A mark that's malformed, misplaced, repeated or above the version's position is always a bad request. A good one is ignored without the option, and until the first group is approved.

An epoch's *writer* is the node that was chosen to open it. Unless an operator moves the writer, that's the up-to-date member with the highest reported position. A tie goes to the old writer, and then to the first listed. Every CONTINUE, STATUS's first line and the log's line for a new epoch end with ` writer=NAME`. STATUS has `writer=-` before the first group, and from when the writer is taken off `--nodes` until the next epoch.

Without a move, if the old writer is in the winning group, only its own report approves the new epoch. If that would make another member the writer, the old one gets `WAIT fencing` with its own name, until its permission has run out or it has sent STOPPED.

Here b is the writer of a, b and c, and dies with writes that nobody has copied. Its permission runs out after the first line, while a keeps reporting.

    b> REPORT 1:55 committed=50 a c    CONTINUE best_group epoch=1 group=a,b,c lease_ms=1000 writer=b
    a> REPORT 1:49 committed=45 c      WAIT no_up_to_date_copy newest=1:50
    c> REPORT 1:52 committed=48 a      WAIT settling for=a
    a> REPORT 1:51 committed=48 c      WAIT opening epoch=2 for=c
    c> REPORT 1:52 committed=48 a      WAIT open_epoch epoch=2 group=a,c
    c> REPORT 2:52 committed=48 a      CONTINUE best_group epoch=2 group=a,c lease_ms=1000 writer=c
    b> REPORT 1:55 committed=50        STOP stale_data epoch=2 winner=a,c

Beside every node's duties, **a writer has to:**
- Write only under a CONTINUE that names it, and only in that reply's epoch.
- Report only what's durable, and mark what clients are to be promised. If it marks a write that no follower has, or leaves the mark out, a failover has to wait for that write. That goes for STOPPED too.
- Send STOPPED after it restarts, before it writes again. A follower may have writes that the restart lost, and new ones would get the same versions. Give the copy's epoch, or STATUS's if the copy is lost.
- Report again after `writer_behind`, since the report may only have been overtaken on its way. That reply ends no epoch or permission. If its copy really lacks those writes, it has to stop, and send STOPPED with the epoch of `newest`.

**A follower has to** copy the writer's history, make no writes of its own, and report its whole version. Its mark is the latest committed position that it knows of, or its own position if that's lower.

| Promise | With the option | Without it |
|-|-|-|
| Once a report is answered with CONTINUE, no later epoch starts without | its writes up to the mark | any of its writes |
| Two nodes never have permission as the writer at once | yes, even across restarts and accepted losses | no |

An accepted loss or an empty folder may still lose protected writes. Even with the option, a follower that's still in the old epoch may serve reads that miss new writes.

The option may be turned on or off at a restart. Once it's on, the current epoch's opener is the writer at once, while permission that was given without it may still be running. So pause writes and let the copies catch up before you turn it on, and then write only under a CONTINUE that names the writer.

### Moving the writer
Before maintenance on the writer's machine, an operator can have another member take over. Here b is the writer of a, b and c, and ops is an operator. b's permission runs out before c's first report.

    ops> MOVE_WRITER c                 OK
    ops> STATUS                        OK nodes=3 epoch=1 ended=true group=a,b,c newest=1:40 writer=b moving_to=c
    b> REPORT 1:46 committed=42 a c    WAIT settling for=a,c
    a> REPORT 1:45 committed=42 b c    WAIT settling for=c
    c> REPORT 1:43 committed=42 a b    WAIT open_epoch epoch=2 group=a,b,c
    c> REPORT 2:43 committed=42 a b    CONTINUE best_group epoch=2 group=a,b,c lease_ms=1000 writer=c
    ops> STATUS                        OK nodes=3 epoch=2 ended=false group=a,b,c newest=2:42 writer=c

Shut b down once STATUS shows `writer=c` and a `newest` in the new epoch. If it shows another writer, ask again.

The reply is the first of these that applies. A refusal changes nothing, and leaves the connection open.

| Reply to MOVE_WRITER | Why |
|-|-|
| `ERR not_an_operator` | The caller isn't in `--operators`. |
| `ERR no_writer` | `--one-writer` is off, or STATUS shows `writer=-`. |
| `ERR not_a_member` | The name isn't in the approved group. |
| `OK` | The log names the operator and the node. |

A move ends the epoch, and is *pending* until the next one is approved. Meanwhile STATUS's first line ends with ` moving_to=NAME`. A later move replaces it, and a restart of the witness drops it. Naming the current writer only drops a pending move. An epoch that has ended stays ended.

Groups are ranked and settled as usual. If the named node is in the winning group, it's the next writer, even if another copy is longer, so writes above the mark may be dropped. There's no `writer_report` wait, and any node's report may approve the epoch. But first:
- The old writer's permission has to run out, unless it sends STOPPED. Until then the members get `WAIT fencing`.
- The named node has to be up to date. Until then they get `WAIT moving for=NAME newest=VERSION`, so a follower has to go on copying from the old writer after the epoch has ended. **Nobody gets permission during this wait,** which ends four leases after the latest accepted move. To end it sooner, name another member, or the current writer to drop the move.

All goes as without a move if the named node isn't in the winning group. The same goes if it's behind once those four leases are up. It isn't waited for at all if its copy hasn't joined the epoch or that isn't open yet, since nobody is told to catch up in an epoch that has ended. The move stays pending until an epoch is approved, and if that has another writer, the log says that the move wasn't followed, and names both. A move chooses one epoch's writer at most, so if its node is overtaken before it opens that epoch, the one after has the usual choice.

### Accepting a loss
If the only up-to-date copy is lost, or a node has reported a version that's too high, every node gets `WAIT no_up_to_date_copy`. The cure is for an operator to accept the loss. **Protected writes may be lost by it.** If a node keeps reporting wrongly, stop it first, or its next report becomes the newest again.

STATUS shows the newest version, and each *current* report. Here a has died at 1:55, b has kept reporting, and ops is an operator.

    b> REPORT 1:50                 WAIT no_up_to_date_copy newest=1:55
    ops> ACCEPT_LOSS 1:55 1:50     OK
    b> REPORT 1:50                 WAIT open_epoch epoch=2 group=b
    b> REPORT 2:50                 CONTINUE best_group epoch=2 group=b lease_ms=1000
    a> REPORT 1:55                 STOP stale_data epoch=2 winner=b

The reply is the first of these that applies. A refusal changes nothing, and leaves the connection open.

| Reply to ACCEPT_LOSS | Why |
|-|-|
| `ERR not_an_operator` | The caller isn't in `--operators`. |
| `ERR no_epoch` | No group has been approved yet. |
| `ERR not_stuck` | A current report has an up-to-date copy. |
| `ERR wrong_version` | `lost` isn't the newest version, `kept` isn't a current report's, or a current report is ahead of `kept` (as high in both parts, and higher in one). |
| `OK` | It's saved, and the log names the operator and both versions. |

`kept` becomes the newest version, and the epoch ends. No permission ends, and no report is withdrawn. The next group is chosen, fenced and opened as usual, and only later reports count toward settling it. Until its epoch opens, any copy that comes back and reaches the newest version becomes the newest. So the lost copy can win after all, and if it's from a later epoch than `kept`, it may lack some of that copy's writes.

After `ERR try_later` or no reply, the acceptance may have been saved without being logged. A repeat is then refused, so look at STATUS.

### An epoch that the witness doesn't know
If a REPORT gets `ERR unknown_epoch`, either the node is wrong or the witness has lost epochs, as when a file was cut short or it has run on the wrong folder. A stale node could then win. So for a lease, or until that node sends a report that's taken in, no epoch is approved, and any change that's needed counts as unsettled. A group that works carries on. The log names the node and its epoch when the hold begins.

    c> REPORT 2:90 a    ERR unknown_epoch
    b> REPORT 1:40      WAIT unknown_epoch for=c

**If the node is wrong, stop it. Otherwise replace the witness.** Don't just stop a node that's right, since the hold would end and its protected writes could be lost.

### Replacing the witness
If the witness's folder is lost or damaged, or has lost epochs, make sure that the old witness has stopped, and start one with an empty folder and the nodes that remain. Give it the longest lease that a node may still hold, which is the earlier one if `--lease` was shortened lately, or it won't wait long enough for the nodes that are left out. It then goes by the newest copy among them, which is the longest of the latest epoch, even if a copy from an earlier epoch is longer. It skips a billion epochs, so nodes need 64 bits for one. A node that was left out can be listed again later, and its old copy counts as stale. But if none of the remaining copies had joined any of the lost witness's epochs, the new one can't tell which to skip, so erase a node's copy before you list it again.

Never restore the folder from a backup, since the witness would forget what it had approved. For the same reason, use an empty folder if a file in it may have been cut short, which a start can't always detect. Set `BACKUP_SENT=none` to stop the log from asking for backups.

## What's proved
These hold for any reports, as long as the clock doesn't go back and the witness's folder stays intact. An epoch's *opener* is the node whose copy it starts from.

**Which group wins**
- When a group is approved, and whenever a node is told to continue, every member's latest report is less than a lease old and names every other member, and some member's copy is up to date.
- The group that's approved beats every other that can win, in the order at the top of this page, with the weights in the witness's list.
- If a node's latest report was answered with STOP, sending STOPPED doesn't withdraw that report.
- A version that reaches the newest, in both epoch and position, becomes the newest. With `--one-writer`, it counts only up to its mark, as "One writer" says. That goes for every REPORT and STOPPED that isn't refused, even one that gets WAIT or STOP.
- Once a group has been approved, neither part of the newest version goes back, except by an accepted loss.
- A REPORT or a STOPPED is refused for its epoch exactly when that's later than the last one approved. Before the first group, any epoch up to 2^62 is accepted. A refused STOPPED changes nothing. A refused REPORT only holds up any change of group or epoch, for a lease or until one of that node's reports is taken in.

**What a CONTINUE promises,** through any later reports, confirmations, accepted losses, moves and restarts on the same folder, even with another lease or list of nodes, or with `--one-writer` switched
- No group without that node is approved or told to continue, until the lease and a tenth more have passed, or the node has sent STOPPED for that epoch or a later one.
- The version that the node reported is protected, or only up to its mark if `--one-writer` was on then. Every group that's told to continue has a copy that reaches it, and epochs are opened and caught up only from such a copy. If an operator accepts a loss and keeps a version that doesn't reach it, the kept one is protected in its place.
- No copy from an earlier epoch is told to continue. A member may still be serving in one, as "Two epochs at once" says.
- If it named the node itself as the writer, no CONTINUE names another until the lease and a tenth more have passed, or the node has sent STOPPED for that epoch or a later one.

**The writer,** with `--one-writer`
- A new epoch's writer is chosen as "One writer" and "Moving the writer" say. Any writer that a CONTINUE names is that epoch's opener, and without the option it names none.
- The writer is only told to continue while its copy is up to date.
- An operator's MOVE_WRITER is accepted or refused exactly as its table says, and a refusal changes nothing.
- Naming another member only ends the epoch and leaves that move pending. Naming the writer only drops a pending move.
- From four leases after the latest accepted move, nobody gets `WAIT moving`, and a named node that's behind has no part in when an epoch is approved, or who writes in it.
- No other request starts or changes a move, and it's gone once an epoch is approved or the witness restarts. It has no part in which group is best.

None of that promises that the named node gets to write. After an OK, another node may become the writer, so check STATUS.

**When each reply is given**
- While the approved group is connected and has an up-to-date copy, and its epoch is open and hasn't ended, its members are told to continue. One whose copy hasn't joined is told to catch up, and a writer that isn't up to date gets `writer_behind`. That lasts until there's a better group and reports have settled.
- A report approves a new epoch exactly when all of these hold:
  - Some group can win, and either it's better than the approved group, or the current epoch has ended or can't be opened.
  - Reports have settled: every node that isn't silent has reported since a change was first needed, and no silent node is awaited. The very first group needs a report from every node.
  - No refused report is holding things up.
  - The excluded nodes' permission has ended, and so has the old writer's if it's being replaced.
  - Since the witness started, a lease and a tenth more have passed, going by the longer of the new and the saved lease.
  - If a move chooses the writer, the named node is up to date. Otherwise, if the old writer is in the group, the report is its own.
- Nodes are awaited just as "After a lull" says. With no lull, none is.
- A node outside the best group is told to stop, but if that group needs a new epoch, only once reports have settled, no refused report holds things up and a start has been waited out. No member of the best group ever is.
- A STOP or a CONTINUE gives the true reason, as in the table of replies.
- Only a member of the approved group is told to open its epoch or to catch up, and only if the epoch hasn't ended and the member's copy isn't in it yet.
- Once a member has confirmed stopping in the current epoch, nobody is told to continue in it. No report ends an epoch except by starting the next. Each approved group's epoch is one more than the last, apart from a replacement's skip.
- Deciding on a report always ends, and can't panic unless the epoch's number overflows.

**Accepting a loss**
- An operator's ACCEPT_LOSS is accepted or refused exactly as its table says, and a refusal changes nothing.
- An acceptance takes the newest version from `lost` to `kept`, ends the epoch, and has every node that isn't silent report again before the next group settles. It changes no permission, report, wait after a start or epoch's number.

**Saving**
- Every change saves the witness's *record*: the epoch, its members and opener, whether it has ended, the newest version and the longest lease. Reports, permissions and a pending move aren't saved.
- Once a group has been approved, a start leaves the saved lease as it was. A report that's taken in raises it to the run's own, and makes it just that once the start has been waited out.
- A CONTINUE, a WAIT or a STOP is only given once the record is saved. So is the OK to a STOPPED, an ACCEPT_LOSS or a MOVE_WRITER.
- The record reads back exactly. If the list of nodes has changed, the members and the opener keep their names, nobody takes the place of a missing opener, and the epoch ends if a member is missing, but not for any other change.
- No start or request lowers the saved epoch or, after the first group, the newest version, except that an acceptance goes from its `lost` to its `kept` as it ends the epoch. None resumes an epoch that has ended, or shortens the saved lease, except to the run's own once its start has been waited out. These four are also checked on every change.

**Names**
- A report or a confirmation counts only for the node whose token opened the connection, and STATUS needs a token. A loss or a move is accepted only on a connection whose token's name is in the list of operators.
- A request that isn't refused as bad is read with the numbers and names that were sent, apart from heard nodes that aren't listed. Its mark is never above its position.
- CONTINUE, STOP, `open_epoch` and `catch_up` name just the members of the group that was decided. A CONTINUE names the writer that was decided.

### Where the proofs stop
They take Stet's libraries at their word that a finished change is on disk, and that a token is its owner's. They compare versions, and can't show that a node does its duties or that its data matches its version. They cover the functions that decide, save and read back, and only part of how the server joins those together.

These are only tested:
- That a cluster recovers over many reports, and that the writes themselves survive. A simulated cluster tries that with splits, delays, slow clocks, a witness that stalls, slow catch-ups, two epochs at once, restarts that change the list of nodes, accepted losses, and a replaced witness. It also runs with `--one-writer`, marks, writers that crash and lose their last writes, and moves.
- That the server starts from the whole saved record, gives those functions its settings, the right time and each request that it reads, and sends the reply that it worded. One test has a report wait behind another change, to show that it's judged by the time at which it's decided. For REPORT, ACCEPT_LOSS and MOVE_WRITER, it's proved that the clock is read inside the change.
- That the server keeps the hold that a refused REPORT starts, and what it says of a damaged folder.
- That the heaviest side wins after a lull, if every node is back within a lease.
- That valid tokens, requests and settings are accepted, that `--nodes` and `--operators` are read rightly, and that a listed operator is treated as one.
- That a misplaced or repeated mark is refused, and that every CONTINUE names a writer with `--one-writer`.
- That the replies without `--one-writer`, or without a move, are what they were before those existed.
- STATUS, the words of a refusal and of the log, which of the other WAIT replies is given and what it says, and that tokens stay out of replies and the log.
- The limit on an observer's connections, and that one which leaks them can't lock a node out.
- Saving through crashes, power failures and disk faults.

## The source
main.stet starts the server, talk.stet handles a connection, and protocol.stet has the text. state.stet saves each decision before it's sent, in the form that saved_record.stet gives. witness.stet decides who has permission, and ranking.stet finds the best group. histories.stet is only for proofs, and follows a CONTINUE or a STOP through later events. splits.tests has the simulated cluster, whose nodes follow the list above.
