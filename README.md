# Split Cluster Witness
When a small cluster's network breaks, both halves may believe that they should keep serving. This server breaks the tie, for a cluster of up to 16 nodes. Each node keeps reporting which others it can hear, and how fresh its data is. The witness chooses one group whose members all hear each other, and tells each node to continue, wait or stop, and why.

A new group only starts once the nodes that it leaves out have stopped, or their permission has run out. The winner doesn't need a majority. But nobody serves without the witness's permission, so if the witness is down for longer than a permission lasts, the whole cluster stops.

- To run it, read [Try it](#try-it), [Running it](#running-it) and [Limits](#limits).
- To write a node, read [How it decides](#how-it-decides), [The protocol](#the-protocol) and [A node's duties](#a-nodes-duties).
- To look after a cluster, read [An operator's tasks](#an-operators-tasks).
- To change it, read [What's proved](#whats-proved), [What's only tested](#whats-only-tested) and [The source](#the-source).

## Try it
Paste this into a shell, in the project's folder. It builds and starts a witness, and plays two nodes on a TCP connection each. They form a group and then lose each other, and b gives way because a has more votes.

```sh
stet build && bash <<'END'
export TOKENS=a:a-0123456789abcdef,b:b-0123456789abcdef
dir=$(mktemp -d)
exec 5< <(exec tmp/main --listen 127.0.0.1:7400 --nodes a=2,b --lease 5s --data "$dir/data" 2>"$dir/log")
trap "kill $!; cat <&5; rm -r '$dir'" EXIT
grep -m 1 'listening on' <&5 || { cat "$dir/log"; exit 1; }
sleep 6  # A new witness waits out any permission that an earlier one gave.

exec 3<>/dev/tcp/127.0.0.1/7400 4<>/dev/tcp/127.0.0.1/7400
ask() { echo "$3" >&$2; read -r reply <&$2; printf '%s> %-26s%s\n' "$1" "$3" "$reply"; }
a() { ask a 3 "$*"; }
b() { ask b 4 "$*"; }

a HELLO a-0123456789abcdef; b HELLO b-0123456789abcdef
a REPORT 0:40 b; b REPORT 0:40 a; a REPORT 0:40 b
a REPORT 1:40 b; b REPORT 0:40 a; b REPORT 1:40 a
a REPORT 1:55; b REPORT 1:55; a REPORT 1:55
b STOPPED 1 1:55; a REPORT 1:55; a REPORT 2:55
END
```

After the build, it prints each request and its reply. `REPORT 0:40 b` means "my data is at version 0:40, and I can hear b."

```text
listening on 127.0.0.1:7400
a> HELLO a-0123456789abcdef  OK a
b> HELLO b-0123456789abcdef  OK b
a> REPORT 0:40 b             WAIT first_reports for=b
b> REPORT 0:40 a             WAIT settling for=a
a> REPORT 0:40 b             WAIT open_epoch epoch=1 group=a,b
a> REPORT 1:40 b             CONTINUE best_group epoch=1 group=a,b lease_ms=5000
b> REPORT 0:40 a             WAIT catch_up epoch=1 group=a,b source=a
b> REPORT 1:40 a             CONTINUE best_group epoch=1 group=a,b lease_ms=5000
a> REPORT 1:55               WAIT settling for=b
b> REPORT 1:55               STOP outweighed epoch=1 winner=a
a> REPORT 1:55               WAIT fencing winner=a for=b
b> STOPPED 1 1:55            OK
a> REPORT 1:55               WAIT open_epoch epoch=2 group=a
a> REPORT 2:55               CONTINUE best_group epoch=2 group=a lease_ms=5000
```

## Running it
`stet build` writes the server to tmp/main. It has no TLS, so use a private network or a tunnel.

| Setting | Meaning |
|-|-|
| `--listen HOST:PORT` | This is where nodes connect. |
| `--nodes a=2,b,c` | These are the nodes, each with a voting weight from 1 (the default) to 1,000,000. The list may change at a restart, and taking a member off it ends the epoch. |
| `--lease 10s` | A permission or a report lasts this long. It may be from 10 ms to an hour, and is 10 s by default. |
| `--data FOLDER` | The witness saves its decisions here. The default is `data`. |
| `--operators NAME,...` | These callers may accept a loss or move the writer. Each needs a token, and can't be a node. There are none by default. |
| `--one-writer` | The witness also says which node may write. See [One writer](#one-writer). |
| `TOKENS=NAME:TOKEN,...` | Each node needs a random token. A caller that's neither a node nor an operator is an *observer*, and can only ask for STATUS. |
| `DATA_THERE=1` | A start on a folder with no data is refused. Set this after the first start, or a mistyped `--data` replaces the witness. |
| `BACKUP_SENT=none` | The log stops asking for backups, which must never be restored. |

After a start, no new group is approved until a lease and a tenth more have passed. If an earlier run may have given a longer lease, the wait goes by that one.

| Exit code | Meaning |
|-|-|
| 0 | It was asked to stop, by SIGTERM or SIGINT. |
| 1 | It couldn't listen, as when the port is in use, or failed for a reason that isn't below. |
| 2 | A setting is wrong, or `DATA_THERE=1` is set and the folder has no data. |
| 3 | Another witness is using the folder. |
| 4 | The folder is damaged. See [Replacing the witness](#replacing-the-witness). |
| 101, 102, 143 | It panicked, ran out of memory, or was stopped in the middle of a write, respectively. |

## Limits
- **A version that's too high before the first group is only cleared by an empty folder.** A loss can't be accepted yet, and a restart remembers the version.
- **If an opener dies before anyone has caught up, an operator has to accept a loss,** even if no write is missing. The opener had the only copy in the new epoch.
- **An opener that can't mark its copy holds everyone up** for as long as it reports, so it should stop reporting.
- **A busy writer may get `writer_behind` often,** if its followers' reports reach the witness sooner. It should report again at once, or its permission may run out.
- **A lone node can still win** against a heavier group, if only its report gets in between two lulls, or between a start and a lull.
- **A CONTINUE isn't a lock.** A new group doesn't wait for the members that stay, so one may serve in the old epoch for up to a lease more. Its reads may miss new writes, and its own writes may be thrown away when it catches up.

## How it decides
Each approved group gets a new number, its *epoch*. A copy of the data has a *version*, `EPOCH:POSITION`. That's the last epoch that it joined (0 at first), and a count that grows with each write and carries on across epochs, such as an index in a log. The witness never sees the data itself.

One version *reaches* another if it's at least as high in both parts. The witness remembers the *newest* version. A node's version that reaches the newest becomes the newest, even if that node is told to wait or stop. A copy is *up to date* if it reaches the newest, even when the node that reported that has gone silent. A report is *current* for a lease.

A group can win only if its members' current reports all name each other, and one of them has an up-to-date copy. The group with the most voting weight is best. Ties go to the one with the most up-to-date copies, then the one that's already approved, then the one with the writer (under `--one-writer`), and then the one with the node that's listed first.

When another group is best, or the epoch has ended, the handover has these steps:
1. **Reports settle.** Every node with a current report has to report again, so that dead nodes don't look alive.
2. **The losers are fenced.** Each has to confirm stopping, or its permission has to run out. The witness waits a tenth longer than the lease, in case a node's clock is slow.
3. **The epoch is opened.** One up-to-date member, the *opener*, marks its copy with the new epoch.
4. **The other members catch up** by copying from one that has joined the epoch.

Two things can keep reports from settling. A group that still works carries on meanwhile.
- A *lull* is more than half a lease in which the witness takes in no report, as when it stalls, can't save or is out of reach. So that the first node back doesn't win alone, the nodes whose reports were current when the lull began are *awaited* for a lease after it ends. If it began at a start, every node is.
- A *hold* begins when a node reports an epoch that the witness hasn't reached. It lasts for a lease, or until one of that node's reports is taken in.

### One writer
With `--one-writer`, each epoch's opener is its *writer*, and two nodes never have permission as the writer at once. Every CONTINUE, STATUS's first line and the log's line for a new epoch end with ` writer=NAME`. STATUS has `writer=-` before the first group, and from when the writer is taken off `--nodes` until the next epoch.

Unless an operator moves the writer, it's the up-to-date member with the highest position. A tie goes to the old writer, and then to the first listed. If the old writer is in the winning group, only its own report approves the new epoch. If it's being replaced, it's fenced like a loser.

A node may put a *mark*, `committed=POSITION`, after its version. That means "protect my writes up to here; later ones may be dropped," so a writer's last few writes needn't hold up a failover. The newest version then takes the reported epoch, but its position only rises as far as the mark. Leaving the mark out marks the whole copy, and marks are ignored until the first group is approved.

Without the option, marks are ignored, and no reply names a writer or waits for one.

## The protocol
Requests and replies are lines of text over TCP. A request may have 8,192 bytes, and a connection that's silent for ten minutes is closed.

| Request | Meaning |
|-|-|
| `HELLO token` | This has to come first. The reply is `OK name`. |
| `REPORT version [mark] name…` | "This is my copy, and I hear these nodes." The reply is one of those below. |
| `STOPPED epoch version [mark]` | "I've stopped, my copy ended here, and I'll never serve in this epoch or an earlier one." The reply is `OK`. A member that stops in the current epoch ends it. |
| `STATUS` | The reply is `OK nodes=N …`, and N lines with each node's current report and the longest that it could still have permission. |
| `ACCEPT_LOSS lost kept` | See [Accepting a loss](#accepting-a-loss). |
| `MOVE_WRITER name` | See [Moving the writer](#moving-the-writer). |

| Reply to REPORT | Why |
|-|-|
| `CONTINUE best_group` | The node is in the best group. |
| `CONTINUE until_replaced` | Its group still works, and a better one isn't ready yet. |
| `WAIT first_reports` | The very first group needs a report from every node. |
| `WAIT no_up_to_date_copy` | No reporting node has the `newest` data. |
| `WAIT unknown_epoch` | A change is needed, but there's a hold. |
| `WAIT starting` | Permission from before the witness started may still be running. |
| `WAIT settling` | A change is needed, but some nodes haven't reported since, or are awaited. |
| `WAIT fencing` | The node's group has won, but the nodes that are named still have permission. |
| `WAIT moving` | An operator has named the next writer, which isn't up to date yet. |
| `WAIT writer_report` | Only the old writer's report can approve the new epoch. |
| `WAIT open_epoch` | The new epoch starts from this node's copy. |
| `WAIT opening` | It starts from another node's copy, which hasn't been marked yet. |
| `WAIT catch_up` | This node's copy hasn't joined the epoch. |
| `WAIT writer_behind` | This node is the writer, and its report doesn't reach the `newest` version. |
| `STOP stale_data` | None of the node's groups has an up-to-date copy. |
| `STOP outweighed`, `fewer_fresh_copies`, `lost_tie` | Its best group lost for that reason. |

| Error | Why |
|-|-|
| `ERR bad_token`, `hello_first`, `bad_request`, `too_long` | The caller made that mistake, and the connection is closed. |
| `ERR not_a_node`, `not_an_operator` | The request isn't one that this caller may send. |
| `ERR unknown_epoch` | The request names an epoch that the witness hasn't reached. |
| `ERR try_later` | The witness is busy or can't save. An observer's HELLO also gets this, and is closed, if that name already has 16 connections. Nodes and operators have no such limit. |

## A node's duties
- Keep reporting whatever the last reply was, with well under half a lease between reports. Have one request open at a time. After `ERR try_later` or no reply, send it again, on a new connection if need be.
- After **CONTINUE**, serve for `lease_ms`, counted from when you *sent* the report. Stop by yourself when that runs out, even if the witness is down. If you've already sent STOPPED for that epoch or a later one, don't serve, and send STOPPED with the reply's epoch.
- After **WAIT**, you have no new permission, but what you have is good until it runs out.
- After **open_epoch**, stop writing in the old epoch, durably mark your copy with the new one, and report. If you can't mark it, stop reporting.
- After **catch_up**, stop writing in the old epoch, and replace your copy with the source's, along with its epoch. Do that only if the copy that you fetched is in the reply's epoch, and yours is still in an earlier one. Otherwise throw it away. Never change a copy's epoch in any other way.
- After **STOP**, stop serving, and then send STOPPED with that epoch, so that the others needn't wait. Do the same before a planned shutdown.
- Keep one history within an epoch, as by having one writer, and never put a write on a copy that has moved on to a later epoch.
- Tell a client that a write is safe only once it's *protected*, or is on every member's copy while each is still in that epoch. A write is protected once a report that includes it has been answered with CONTINUE, and with `--one-writer` only if it's within that report's mark. An accepted loss or a replaced witness may still lose either kind.

With `--one-writer`, **the writer** also has these duties:
- Write only under a CONTINUE that names you, and only in that reply's epoch.
- In REPORT and STOPPED, give only what's durable, and mark what clients are to be promised. If you mark a write that no follower has, a failover has to wait for it.
- After you restart, send STOPPED before you write again, since a follower may have writes that you lost. Give your copy's epoch, or STATUS's if the copy is lost.
- After `writer_behind`, report again at once, since your report may only have been overtaken on its way. If your copy really lacks those writes, stop, and send STOPPED with the epoch of `newest`.

**A follower** copies the writer's history, even after the epoch has ended, and makes no writes of its own. It reports its whole version. Its mark is the latest committed position that it knows of, or its own position if that's lower.

## An operator's tasks
ACCEPT_LOSS and MOVE_WRITER get the first reply in their tables that applies. A refusal changes nothing, and leaves the connection open.

### Accepting a loss
If the only up-to-date copy is lost, or a node has reported a version that's too high, every node gets `WAIT no_up_to_date_copy`. The cure is to give up that version, **which may lose protected writes.**

1. If a node keeps reporting wrongly, stop it, or its next report becomes the newest again.
2. Read the newest version and the current reports from STATUS. Just after a restart, give every healthy node time to report first.
3. Send the newest version as `lost`, and the best one that's reported as `kept`, as in `ACCEPT_LOSS 1:55 1:50`.

| Reply | Why |
|-|-|
| `ERR not_an_operator` | The caller isn't in `--operators`. |
| `ERR no_epoch` | No group has been approved yet. |
| `ERR not_stuck` | A current report has an up-to-date copy. |
| `ERR wrong_version` | `lost` isn't the newest version, `kept` isn't a current report's, or a current report has another version that reaches `kept`. |
| `OK` | `kept` is now the newest, and the epoch has ended. The log names the operator and both versions. |

The next group is chosen as usual. Until its epoch opens, the lost copy can still come back and win, and if it's from a later epoch than `kept`, it may lack some of that copy's writes. After `ERR try_later` or no reply, look at STATUS, since the loss may have been accepted without being logged.

### Moving the writer
Before maintenance on the writer's machine, send `MOVE_WRITER c` to have the member c take over. **An OK doesn't promise that it will.** Shut the old writer down only once STATUS shows `writer=c` and a `newest` in the new epoch. If it shows another writer, ask again.

| Reply | Why |
|-|-|
| `ERR not_an_operator` | The caller isn't in `--operators`. |
| `ERR no_writer` | `--one-writer` is off, or STATUS shows `writer=-`. |
| `ERR not_a_member` | The name isn't in the approved group. |
| `OK` | The log names the operator and the node. |

A move ends the epoch, and STATUS's first line ends with ` moving_to=c` until the next one is approved. A later move replaces it, and a restart of the witness drops it. Naming the current writer only drops a pending move, and an epoch that has ended stays ended.

If c is in the winning group, it becomes the writer once the old one has been fenced and c is up to date. Any node's report can approve that, and writes above the mark may be dropped. **Nobody gets permission while c catches up,** so that wait ends four leases after the move, or sooner if you name another member. If c is still behind then, or isn't in the winning group, the writer is chosen as usual. If that's another node, the log says that the move wasn't followed, and names both.

### Turning on `--one-writer`
The option may be turned on or off at a restart. The epoch's opener is then the writer at once, while permission that was given without the option may still be running. So pause writes and let the copies catch up before you turn it on.

### When a node reports an unknown epoch
The log names the node and its epoch when the hold begins. Either the node is wrong, or the witness has lost epochs, as when a file was cut short or it's on the wrong folder. **If the node is wrong, stop it. Otherwise replace the witness.** Don't stop a node that's right, since the hold would end and its protected writes could be lost.

### Replacing the witness
Do this if the witness's folder is lost or damaged, or has lost epochs. Do it too if a file there may have been cut short, which a start can't always detect. **Never restore the folder from a backup,** since the witness would forget what it had approved.

1. Make sure that the old witness has stopped.
2. Start one with an empty folder and the nodes that remain. Give it the longest lease that a node may still hold, which is the earlier one if `--lease` was shortened lately.

The new witness goes by the longest copy of the latest epoch, even if a copy from an earlier epoch is longer. It skips a billion epochs, so nodes need 64 bits for one. A node that was left out can be listed again later, and its old copy counts as stale. But if none of the remaining copies had joined an epoch, the witness can't tell which to skip, so erase that node's copy first.

## What's proved
`stet prove` shows that the code which decides and saves keeps these promises, for any requests in any order. It assumes that the clock doesn't go back, that the folder stays intact, and that Stet's libraries save changes and check tokens rightly.

- **The right group wins.** An approved group is the best one, in the order given above. Whenever a group is approved or a member is told to continue, the members' current reports all name each other, and one has an up-to-date copy.
- **Only one side serves.** After a node gets a CONTINUE, no group without it is approved or told to continue, until the lease and a tenth more have passed or it has sent STOPPED for that epoch or a later one. This holds across accepted losses, moves and restarts, even with other settings.
- **There's only one writer,** with `--one-writer`. If that CONTINUE named the node as the writer, none names another for just as long. Each writer is chosen as this page says, and is only told to continue while it's up to date.
- **Protected writes are kept.** Every group that's told to continue later has a copy that reaches the protected version, and epochs are opened and caught up only from such a copy. No copy from an earlier epoch is told to continue. After the first group, only an accepted loss lowers the newest version, and the version that it keeps is then protected in place of any that it gives up.
- **A handover comes neither early nor late.** A report approves a new epoch exactly when one is needed, reports have settled, the losers are fenced, and any wait for a start, a move or the old writer is over. Lulls and holds begin and end as described, and a move's wait ends after four leases. No epoch's number is used again.
- **Nodes are told the right thing.** The members of a group that works are told to continue or catch up, apart from a writer that's behind. Nodes outside the best group are told to stop once any change has settled and a start has been waited out. Its members never are. A STOP or a CONTINUE gives the true reason, and confirming a STOP doesn't withdraw the node's report.
- **An operator's requests follow their tables.** A refusal changes nothing, and neither request ends a permission or shortens the wait after a start.
- **Decisions are saved before they're answered.** With the same list of nodes, what's saved reads back exactly, and an epoch that has ended is never resumed. Reports, permissions and a pending move aren't saved.
- **Nobody speaks for another.** A report or a STOPPED counts only for the node whose token opened the connection. A loss or a move needs a listed operator's token, and STATUS needs a token.
- **The words match the decisions.** A request that isn't refused as bad is read with the numbers and listed names that were sent. CONTINUE, STOP, `open_epoch` and `catch_up` give the epoch and the members that were decided.
- **Deciding on a report always ends,** and can't panic unless the epoch's number overflows.

The proofs compare versions. They can't show that a node does its duties, or that its data matches its version.

## What's only tested
`stet test --scripts` checks these.

- A cluster recovers, and the writes themselves survive. A simulated cluster tries that with splits, delays, slow clocks, stalls, restarts, crashing writers, moves, accepted losses and a replaced witness.
- The heaviest side wins after a lull, if every node is back within a lease.
- Saving survives crashes, power failures and disk faults.
- The server joins the proved parts together rightly. It starts from all that was saved, passes on its settings and each request with the right time, keeps a hold, and sends the reply that it worded.
- Valid tokens, requests and settings are accepted, and bad ones are refused. A listed operator is treated as one.
- STATUS, the log, the errors, the other WAIT replies and exit codes 0 to 4 are as described. With `--one-writer`, every CONTINUE names a writer.
- Tokens stay out of replies and the log, and an observer that leaks connections can't lock a node out.
- The example at the top of this page prints what it shows.

## The source
NOTES.md has the rules that must always hold, and the smaller ones that this page leaves out.

| In src/ | What it has |
|-|-|
| main.stet, talk.stet, protocol.stet | These start the server, handle a connection, and read and write its lines. |
| state.stet, records.stet, saved_record.stet | These save each decision before it's sent. |
| witness.stet, witness_decisions.stet | These take in each request, and decide who has permission. |
| ranking.stet | This finds the best group. |
| cluster.stet, groups.stet, versions.stet, verdicts.stet | These are the small types that the rest share. |
| witness_rules.stet, witness_terms.stet, histories.stet | These are only for the proofs. The last follows a CONTINUE or a STOP through all that can happen later. |
| main.tests, splits.tests | One runs the real server on a simulated machine, and the other has the simulated cluster. |

The scripts in test/ run the built server on real sockets.
