# Reviews

## 2027-01-07, after MOVE_WRITER (aa5d522)
**No bug found.** Five gaps could hurt a user, and are listed below for the owner.

### What was tried, on the built server
- Five nodes that follow README.md and keep real logs, all calling at once, for 24 runs of a minute:
  about 2,000 moves and 500 kills or shutdowns, with splits. There were never two writers, no
  protected write was lost, and every run ended with all five serving.
- 800 moves on a cluster that makes 1,000 writes a second, with the named node 10 to 500 ms behind.
- A move with a dead or stopped writer, a lopsided report, a second move, and a node that hasn't joined.
- Odd words, numbers and line lengths from each kind of caller, a last line cut short, strangers, 300
  bad tokens, a caller that never reads, and odd settings.
- A folder that's shared, linked, replaced while in use, damaged or cut short.
- 16 nodes with the longest names and awkward splits (4 ms a report at worst), and 166,000 reports
  followed by a kill (6 MB of memory, under 2 MB on disk, and nothing lost).

### For the owner to decide
Each uses `--nodes a,b,c --lease 1s --one-writer --operators ops`. All but the last go on from the
ticket's case 1, where b is the writer and every copy is at 1:40.

1. **A move can leave nobody serving, without limit, though a member is up to date.** NOTES.md asks
   about this. Here b dies just after the move, and a and c keep reporting:

       ops> MOVE_WRITER c                 OK
       b> REPORT 1:46 committed=45 a c    WAIT settling for=a,c
       (b's permission and report run out)
       a> REPORT 1:45 committed=45 c      WAIT moving for=c newest=1:45
       c> REPORT 1:43 committed=42 a      WAIT moving for=c newest=1:45

   Without the move, a would take over. A planned `b> STOPPED 1 1:46 committed=44`, as in the ticket's
   case 3 but on a busy cluster, leads to the same wait. The log says nothing about it, and no reply
   tells c to copy from a. `MOVE_WRITER b` ends it. Should it end by itself?

2. **A file that's cut short can silently lose protected writes.** README.md warns of this. b had
   stopped, and c had got CONTINUE for 2:90 in the group a,c. The witness was killed, and state.1 was
   cut back to the end of an entry in epoch 1. It started with no warning, and gave epoch 2 to b:

       c> REPORT 2:90 a                   ERR unknown_epoch
       b> REPORT 1:40                     WAIT open_epoch epoch=2 group=b
       b> REPORT 2:40                     CONTINUE best_group epoch=2 group=b lease_ms=1000 writer=b

   c's refused report showed that something was wrong, but wasn't logged. And when a start does detect
   damage, the store's message says to "restore a backup", which README.md says never to do. Should an
   unknown epoch be logged, or hold up approvals? Should that message be replaced?

3. **On a busy cluster, a move that got OK can end with another writer.** README.md says to ask again,
   and the ticket allows "one epoch at most", but it also says that a move has to work on a busy
   cluster. This is case 2, except that b's mark rises before c's next report:

       c> REPORT 1:43 committed=42 a b    WAIT open_epoch epoch=2 group=a,b,c
       b> REPORT 1:46 committed=45 a c    WAIT settling for=a,c
       a> REPORT 1:45 committed=45 b c    WAIT settling for=c
       c> REPORT 2:43 committed=42 a b    WAIT opening epoch=3 for=b
       b> REPORT 1:46 committed=45 a c    WAIT open_epoch epoch=3 group=a,b,c
       b> REPORT 3:46 committed=45 a c    CONTINUE best_group epoch=3 group=a,b,c lease_ms=1000 writer=b

   It happened to 10 of the 800 moves, and to 6 in 100 at the worst timing. Writes pause for nothing,
   and an operator who trusts the OK may shut down the writer. Is that good enough?

4. **A move is also spent, with nothing in the log to say why, in two other cases** that README.md
   gives. If c hasn't joined the epoch yet (leave out case 1's last line), `MOVE_WRITER c` gets OK and
   ends the epoch, and b is the writer again. And reports settle while b's permission is running out,
   so after that a single `a> REPORT 1:40 b` is enough to have a,b approved on b's next report, with b
   as the writer. Should the first be refused, and should a dropped move be logged?

5. **A version that's too high can't be undone before the first group.** After `a> REPORT 0:4000 b c`
   and then 0:40 from every node, the reply is `WAIT no_up_to_date_copy newest=0:4000`.
   `ACCEPT_LOSS 0:4000 0:40` gets `ERR no_epoch`, as its table says, and a restart keeps 0:4000. An
   empty folder is the way out, but README.md names only ACCEPT_LOSS as the cure. A replacement
   witness is in the same position until its first group.

## 2027-01-07, a second look (3d95bec)
**One bug found,** and seven more gaps for the owner. The five above are still open.

### What was tried, on the built server
- Five nodes that follow README.md and keep real logs, for 16 runs of 90 s with splits and slow links:
  about 470 spells of failing writes or syncs, 250 pauses of the witness, and 710 restarts, a third of
  them with another order, weights and lease. There were never two writers, no protected write was
  lost, and every run ended with all five serving.
- Accepted losses that are repeated, made just after a restart, or undone by a copy that comes back.
- A replacement at the highest epoch, a start on the wrong folder, and a list with every node renamed.
- Folders from three earlier builds, upgraded and then downgraded.
- A file size limit, a log that's blocked or closed, every connection in use, CRLF, and requests sent
  without waiting for replies.

The examples use `--nodes a,b,c --lease 1s --one-writer --operators ops`, and go on from the ticket's
case 1, where b is the writer and every copy is at 1:40.

### The bug: if the witness stalls for a lease, a lone node can beat a heavier group
**Input.** Pause the witness with SIGSTOP. a is cut off from b and c, and each node sends its next
report on time: a at 0.1 s, and b and c 10 and 20 ms later. At 1.2 s, send SIGCONT.

**The right answer** is that b,c wins and a is told to stop. b and c hear each other, are as up to
date as a, have twice its weight, and never stopped reporting. SPEC.md ranks groups by weight, and
NOTES.md's rule 4 says that the best group always wins.

**What it did,** 20 times in 20:

    a> REPORT 1:40      WAIT open_epoch epoch=2 group=a
    b> REPORT 1:40 c    STOP lost_tie epoch=2 winner=a
    c> REPORT 1:40 b    WAIT settling for=a,b
    a> REPORT 2:40      CONTINUE best_group epoch=2 group=a lease_ms=1000 writer=a
    b> REPORT 1:40 c    STOP stale_data epoch=2 winner=a
    c> REPORT 1:40 b    STOP stale_data epoch=2 winner=a

b and c then stay stopped while the split lasts. No protected write is lost, and only one side serves.

With running nodes and a split, the lone node won 6 of 30 runs after a pause of 1.5 s on an idle
cluster, and none of 30 on a busy one. A slow disk does it too: with a sync that took 1.5 s, and writes
that stopped just before the split, it won 10 of 30. When the witness was instead killed for 1.5 s and
restarted, the pair won all 60.

With no split at all, the same pause had two new epochs approved in all 60 runs, and changed the
writer in 42, which may drop its writes above the mark. A kill and a restart changed neither.

No claim is false: README.md waits only for nodes that aren't "silent", and these count as silent,
though their reports had been sent. If nobody can reach the witness for a lease, the first node back
wins alone too, even one that says it hears the others. That case is for the owner to decide.

### For the owner to decide
1. **A longer lease from an earlier start blocks failover after every restart, until the next epoch.**
   One start with a mistyped `--lease 1h` is enough, even one that failed to listen and so gave no
   permission. After a restart with `1s`, the whole group carried on. Then c sent STOPPED, and a and b
   got `WAIT starting left_ms=3958695`: 66 minutes with nobody serving. And a lease that was shortened
   from 3s is waited for again at the next restart, after it has run out. Should it be forgotten then?

2. **ACCEPT_LOSS just after a restart can give up writes that two healthy nodes have.** NOTES.md
   allows it. b and c had got CONTINUE for 1:55. After a restart, only `a> REPORT 1:40` had arrived, and
   `ACCEPT_LOSS 1:55 1:40` got OK. b and c reported after a had opened epoch 2, and got
   `STOP stale_data`. Should it be refused until the start has been waited out?

3. **Just after any new epoch opens, the death of one node needs an operator.** c rejoined a,b, and b
   opened epoch 3 at 3:40 and died before anyone had caught up. a had every write, at 2:40, but got
   `WAIT no_up_to_date_copy newest=3:40` until `ACCEPT_LOSS 3:40 2:40`. The risk lasts as long as a
   catch-up takes, and README.md doesn't point it out.

4. **An opener that keeps reporting, but can't mark its copy, holds everyone up without limit,** as
   one with a full disk would. After `b> STOPPED 1 1:40`, a kept reporting 1:40, and c, with the same
   copy, kept getting `WAIT opening epoch=2 for=a`. Should README.md tell such a node to go silent?

5. **A busy writer that's further from the witness than its followers keeps losing its permission.**
   With a report every 0.2 s and a round trip of 0.2 s, 27 of its 49 reports got `writer_behind`, and it
   couldn't write for 24% of the time. At 0.1 s that was 5%, and at 0.05 s none. It waited the usual
   0.2 s after each reply. Should README.md say to report again at once?

6. **A start on the wrong folder replaces the witness, and going back makes it worse.** It
   approved epoch 1000000002. Back on the right folder, a and b got `ERR unknown_epoch` and STATUS showed
   only the stale c, so `ACCEPT_LOSS 2:40 1:40` got OK and c served. `DATA_THERE=1` refuses such a start.
   The log mentions that setting, but README.md doesn't. Should it?

7. **An observer's token can lock nodes out.** With 256 file descriptors, an observer's idle connections
   took all the free slots of 160, and a node that reconnected got `ERR try_later`. Callers without a
   token couldn't do that. Should each node have a slot kept for it?
