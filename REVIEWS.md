# Reviews

## 2027-01-07, after MOVE_WRITER (aa5d522)
**No bug found.** Five gaps could hurt a user, and are listed below for the owner.

### What was tried, on the built server
- Five nodes that follow README.md and keep real logs, all calling at once, for 24 runs of a minute:
  about 2,000 moves and 500 kills or shutdowns, with splits. There were never two writers, no
  protected write was lost, and every run ended with all five serving.
- 800 moves on a cluster that makes 1,000 writes a second, with the named node 10 to 500 ms behind.
- A move with a dead or stopped writer, a lopsided report, a second move, and a node that hasn't joined.
- Odd words, numbers and line lengths from each kind of caller, a last line cut short, strangers, 300
  bad tokens, a caller that never reads, and odd settings.
- A folder that's shared, linked, replaced while in use, damaged or cut short.
- 16 nodes with the longest names and awkward splits (4 ms a report at worst), and 166,000 reports
  followed by a kill (6 MB of memory, under 2 MB on disk, and nothing lost).

### For the owner to decide
Each uses `--nodes a,b,c --lease 1s --one-writer --operators ops`. All but the last go on from the
ticket's case 1, where b is the writer and every copy is at 1:40.

1. **A move can leave nobody serving, without limit, though a member is up to date.** NOTES.md asks
   about this. Here b dies just after the move, and a and c keep reporting:

       ops> MOVE_WRITER c                 OK
       b> REPORT 1:46 committed=45 a c    WAIT settling for=a,c
       (b's permission and report run out)
       a> REPORT 1:45 committed=45 c      WAIT moving for=c newest=1:45
       c> REPORT 1:43 committed=42 a      WAIT moving for=c newest=1:45

   Without the move, a would take over. A planned `b> STOPPED 1 1:46 committed=44`, as in the ticket's
   case 3 but on a busy cluster, leads to the same wait. The log says nothing about it, and no reply
   tells c to copy from a. `MOVE_WRITER b` ends it. Should it end by itself?

2. **A file that's cut short can silently lose protected writes.** README.md warns of this. b had
   stopped, and c had got CONTINUE for 2:90 in the group a,c. The witness was killed, and state.1 was
   cut back to the end of an entry in epoch 1. It started with no warning, and gave epoch 2 to b:

       c> REPORT 2:90 a                   ERR unknown_epoch
       b> REPORT 1:40                     WAIT open_epoch epoch=2 group=b
       b> REPORT 2:40                     CONTINUE best_group epoch=2 group=b lease_ms=1000 writer=b

   c's refused report showed that something was wrong, but wasn't logged. And when a start does detect
   damage, the store's message says to "restore a backup", which README.md says never to do. Should an
   unknown epoch be logged, or hold up approvals? Should that message be replaced?

3. **On a busy cluster, a move that got OK can end with another writer.** README.md says to ask again,
   and the ticket allows "one epoch at most", but it also says that a move has to work on a busy
   cluster. This is case 2, except that b's mark rises before c's next report:

       c> REPORT 1:43 committed=42 a b    WAIT open_epoch epoch=2 group=a,b,c
       b> REPORT 1:46 committed=45 a c    WAIT settling for=a,c
       a> REPORT 1:45 committed=45 b c    WAIT settling for=c
       c> REPORT 2:43 committed=42 a b    WAIT opening epoch=3 for=b
       b> REPORT 1:46 committed=45 a c    WAIT open_epoch epoch=3 group=a,b,c
       b> REPORT 3:46 committed=45 a c    CONTINUE best_group epoch=3 group=a,b,c lease_ms=1000 writer=b

   It happened to 10 of the 800 moves, and to 6 in 100 at the worst timing. Writes pause for nothing,
   and an operator who trusts the OK may shut down the writer. Is that good enough?

4. **A move is also spent, with nothing in the log to say why, in two other cases** that README.md
   gives. If c hasn't joined the epoch yet (leave out case 1's last line), `MOVE_WRITER c` gets OK and
   ends the epoch, and b is the writer again. And reports settle while b's permission is running out,
   so after that a single `a> REPORT 1:40 b` is enough to have a,b approved on b's next report, with b
   as the writer. Should the first be refused, and should a dropped move be logged?

5. **A version that's too high can't be undone before the first group.** After `a> REPORT 0:4000 b c`
   and then 0:40 from every node, the reply is `WAIT no_up_to_date_copy newest=0:4000`.
   `ACCEPT_LOSS 0:4000 0:40` gets `ERR no_epoch`, as its table says, and a restart keeps 0:4000. An
   empty folder is the way out, but README.md names only ACCEPT_LOSS as the cure. A replacement
   witness is in the same position until its first group.
