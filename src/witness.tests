// Nodes are letters here, so "ab" is the group of nodes 0 and 1.
fn group_of(letters: Str) -> Group { groups.matching(node => letters.has(u8(node) + 'a')) }

fn at(epoch: Epoch, position: Position) -> Version { Version { epoch, position } }

// A witness with a lease of ten seconds, and a clock that the test moves.
type Bench { witness: Witness, now: MonotonicTime }

fn Bench.new(nodes: Str = "a,b,c", has_one_writer: Bool = false) -> Bench {
  now = Clock.monotonic()
  Bench {
    witness: Witness(cluster.parse(nodes), 10s, Record {}, now, has_one_writer),
    now: now + 11s,
  }
}

fn Bench.restart(edit self, lease: Lease = 10s) {
  @witness = Witness(@witness.cluster, lease, @witness.record, @now, @witness.has_one_writer)
}

fn Bench.report(
  edit self,
  letter: u8,
  hears: Str,
  version: Version = at(1, 100),
  mark: Position? = none,
) -> Verdict {
  @witness.report(letter - 'a', group_of(hears), version, mark else version.position, @now)
}

// Lets time pass with no lull, since this node reports every half a lease, though not at the end.
fn Bench.repeat(
  edit self,
  time: Duration,
  letter: u8,
  hears: Str,
  version: Version = at(1, 100),
  mark: Position? = none,
) {
  end = @now + time
  while @now + @witness.lease / 2 < end {
    @now += @witness.lease / 2
    _ = @report(letter, hears, version, mark)
  }

  @now = end
}

fn Bench.stop(
  edit self,
  letter: u8,
  epoch: Epoch,
  version: Version = at(1, 100),
  mark: Position? = none,
) {
  @witness.confirm_stop(letter - 'a', epoch, version, mark else version.position)
}

// All three nodes have been approved for epoch 1, and none has caught up with it.
fn approved(has_one_writer: Bool = false, nodes: Str = "a,b,c") -> Bench {
  var bench = Bench(nodes, has_one_writer)
  for letter in "abcab".bytes { _ = bench.report(letter, "abc", at(0, 100)) }
  bench
}

// All three nodes have just been given permission in epoch 1.
fn running(has_one_writer: Bool = false, nodes: Str = "a,b,c") -> Bench {
  var bench = approved(has_one_writer, nodes)
  writer: Node? = if has_one_writer { 0 } else { none }
  for letter in "abc".bytes {
    expect bench.report(letter, "abc") == :carry_on(:best_group, 1, group_of("abc"), 10s, writer)
  }

  bench
}

// The others have fallen silent, and this node has just been told to open epoch 2 by itself.
fn left_alone(name: Str) -> Bench {
  var bench = running()
  bench.repeat(11s, name[0], "")
  expect bench.report(name[0], "") == :wait(:open_epoch(2, group_of(name)))
  bench
}

test "the first group waits until every node has reported" {
  var bench = Bench()
  expect bench.report('a', "b", at(0, 0)) == :wait(:first_reports(group_of("bc")))
  expect bench.report('b', "a", at(0, 0)) == :wait(:first_reports(group_of("c")))
  _ = bench.report('c', "", at(0, 7))
  for letter in "ab".bytes { _ = bench.report(letter, "ab", at(0, 0)) }
  expect bench.witness.record.group == group_of("c")
}

test "a new group waits until the excluded node's permission has run out" {
  var bench = running()
  bench.now += 5s
  expect bench.report('a', "b") == :wait(:settling(group_of("bc")))
  expect bench.report('b', "a") == :wait(:settling(group_of("c")))
  expect bench.report('c', "") == :stop(:outweighed, 1, group_of("ab"))
  expect bench.report('b', "a") == :wait(:fencing(group_of("ab"), group_of("c")))

  bench.now += 6s - 1us
  expect bench.report('a', "b") == :wait(:fencing(group_of("ab"), group_of("c")))
  bench.now += 1us
  expect bench.report('a', "b") == :wait(:open_epoch(2, group_of("ab")))
  expect bench.report('a', "b", at(2, 100)) == :carry_on(:best_group, 2, group_of("ab"), 10s, none)
}

test "a split that heals in time leaves the group as it was" {
  var bench = running()
  expect bench.report('a', "b") is :wait(_)
  expect bench.report('a', "bc") == :carry_on(:best_group, 1, group_of("abc"), 10s, none)
}

test "nobody wins while the newest data is on a silent node" {
  var bench = running()
  _ = bench.report('c', "ab", at(1, 101))
  bench.repeat(1h, 'a', "b")
  expect bench.report('a', "b") == :wait(:no_up_to_date_copy(at(1, 101)))
  expect bench.report('b', "a") == :wait(:no_up_to_date_copy(at(1, 101)))
  _ = bench.report('b', "a", at(1, 101))
  _ = bench.report('a', "b")
  expect bench.witness.record.group == group_of("ab")
}

test "a copy that takes on an epoch without the data isn't the newest" {
  var bench = approved()
  expect bench.report('b', "ac", at(1, 0)) == :wait(:opening(1, 0))
  expect bench.witness.record.newest == at(0, 100)
}

test "an epoch that was never approved is refused" {
  var bench = running()
  expect bench.report('a', "bc", at(2, 100)) fails UnknownEpoch {}
  expect bench.stop('a', 1, at(2, 100)) fails UnknownEpoch {}
  expect bench.witness.record.newest == at(1, 100)
}

test "a witness that replaces another skips far past the nodes' latest epoch" {
  var bench = Bench()
  expect bench.report('a', "", at(Int.max_value(), 0)) fails UnknownEpoch {}
  for _ in 0..2 {
    _ = bench.report('a', "", at(4, 500))
    _ = bench.report('b', "", at(5, 200))
    _ = bench.report('c', "", at(5, 199))
  }

  expect bench.witness.record == Record {
    epoch: 1_000_000_005,
    group: group_of("b"),
    opener: 1,
    newest: at(5, 200),
    longest_lease: 10s,
  }
}

test "after a restart, the same group carries on as soon as it has reported" {
  var bench = running()
  bench.restart()
  expect bench.report('a', "bc") == :wait(:starting(11s))
  expect bench.report('b', "ac") == :wait(:starting(11s))
  expect bench.report('c', "ab") == :carry_on(:best_group, 1, group_of("abc"), 10s, none)
}

test "after a restart, a new group waits out the longest lease that may be running" {
  var bench = running()
  for _ in 0..2 { bench.restart(lease: 1s) }
  bench.repeat(11s - 1us, 'a', "")
  expect bench.report('a', "") == :wait(:starting(1us))
  bench.now += 1us
  expect bench.report('a', "") == :wait(:open_epoch(2, group_of("a")))
  expect bench.report('a', "", at(2, 100)) == :carry_on(:best_group, 2, group_of("a"), 1s, none)
  expect bench.witness.record.longest_lease == 1s
}

test "a group that works carries on while a larger one has to wait" {
  var bench = left_alone("a")
  bench.restart()
  expect bench.report('b', "a") == :wait(:starting(11s))
  expect bench.report('a', "b", at(2, 100))
    == :carry_on(:until_replaced, 2, group_of("a"), 10s, none)
}

test "a node that was left behind can't win, even if the new group reported no writes" {
  var bench = left_alone("a")
  expect bench.report('a', "", at(2, 100)) is :carry_on(_, 2, _, _, _)

  bench.now += 1h
  expect bench.report('b', "", at(1, 150)) == :wait(:no_up_to_date_copy(at(2, 100)))
}

test "a node that rejoins has to catch up, and the others don't wait for it" {
  var bench = left_alone("b")
  _ = bench.report('b', "", at(2, 120))
  expect bench.report('a', "b", at(1, 150)) == :stop(:stale_data, 2, group_of("b"))

  expect bench.report('b', "a", at(2, 120))
    == :carry_on(:until_replaced, 2, group_of("b"), 10s, none)
  expect bench.report('a', "b", at(1, 150)) == :wait(:opening(3, 1))
  expect bench.report('b', "a", at(2, 120)) == :wait(:open_epoch(3, group_of("ab")))
  expect bench.report('b', "a", at(3, 120)) == :carry_on(:best_group, 3, group_of("ab"), 10s, none)
  expect bench.report('a', "b", at(1, 150)) == :wait(:catch_up(3, group_of("ab"), 1))
  expect bench.report('a', "b", at(3, 120)) == :carry_on(:best_group, 3, group_of("ab"), 10s, none)
}

test "a group that vanishes before it catches up takes nothing with it" {
  var bench = left_alone("a")
  bench.repeat(10s, 'b', "")
  expect bench.report('b', "") == :wait(:open_epoch(3, group_of("b")))
}

test "a new group is approved once every excluded node has confirmed stopping" {
  var bench = running()
  for letter in "abc".bytes { _ = bench.report(letter, "") }
  bench.stop('b', 1)
  expect bench.report('a', "") == :wait(:fencing(group_of("a"), group_of("c")))
  bench.stop('c', 1)
  expect bench.report('a', "") == :wait(:open_epoch(2, group_of("a")))
}

test "nodes that confirm each STOP still win, if their link returns before the handover" {
  var bench = Bench(nodes: "a,b,c,d")
  for letter in "abcdabc".bytes { _ = bench.report(letter, "abcd", at(0, 100)) }
  for letter in "abcd".bytes {
    expect bench.report(letter, "abcd") is :carry_on(_, 1, _, _, _)
  }

  // Every link fails, and d falls silent, so a's win has to wait for d's permission to run out.
  for letter in "dab".bytes { _ = bench.report(letter, "") }
  for letter in "cb".bytes {
    expect bench.report(letter, "") == :stop(:lost_tie, 1, group_of("a"))
    bench.stop(letter, 1)
  }

  // b and c now hear each other, and outweigh a for most of that wait.
  for _ in 0..11 {
    bench.now += 1s
    _ = bench.report('a', "")
    for letter in "bc".bytes {
      if bench.report(letter, "bc") is :stop(_, epoch, _) { bench.stop(letter, epoch) }
    }
  }

  expect bench.witness.record.group == group_of("bc") and bench.witness.record.epoch == 2
}

test "a node that stopped comes back in a new epoch, which its old confirmation can't touch" {
  var bench = running()
  bench.stop('c', 1)
  expect bench.report('c', "ab") == :wait(:settling(group_of("ab")))
  for letter in "ab".bytes { _ = bench.report(letter, "abc") }
  expect bench.report('c', "ab") == :wait(:opening(2, 0))
  _ = bench.report('a', "bc", at(2, 100))
  expect bench.report('c', "ab", at(2, 100)) is :carry_on(_, 2, _, _, _)

  bench.stop('c', 1)
  for letter in "abc".bytes { _ = bench.report(letter, "ab", at(2, 100)) }
  expect bench.report('a', "b", at(2, 100)) == :wait(:fencing(group_of("ab"), group_of("c")))
}

test "writes that a node made just before it stopped aren't left behind" {
  var bench = running()
  bench.stop('c', 1, at(1, 101))
  expect bench.report('a', "b") == :wait(:no_up_to_date_copy(at(1, 101)))
  _ = bench.report('c', "", at(1, 101))
  for letter in "ab".bytes { _ = bench.report(letter, "ab") }
  expect bench.report('c', "", at(1, 101)) == :wait(:fencing(group_of("c"), group_of("ab")))
}

test "a version counts even if its report is told to wait" {
  var bench = running()
  expect bench.report('a', "", at(1, 101)) is :wait(_)
  expect bench.witness.record.newest == at(1, 101)

  for letter in "ab".bytes { _ = bench.report(letter, "ab", at(1, 101)) }
  expect bench.report('c', "", at(1, 102)) == :wait(:fencing(group_of("c"), group_of("ab")))
  expect bench.report('a', "b", at(1, 101)) == :stop(:stale_data, 1, group_of("c"))
}

test "a version counts even if it comes in a late confirmation, from outside the group" {
  var bench = left_alone("a")
  bench.stop('b', 1, at(1, 101))
  expect bench.report('a', "", at(2, 100)) == :wait(:no_up_to_date_copy(at(1, 101)))
}

test "a node outside the group can't end its epoch" {
  var bench = left_alone("a")
  bench.stop('b', 2)
  expect bench.report('a', "", at(2, 100)) is :carry_on(_, 2, _, _, _)
  expect bench.stop('a', 3) fails UnknownEpoch {}
}

test "the last node alive isn't stopped in favor of the dead" {
  var bench = running()
  bench.repeat(9s, 'c', "")
  expect bench.report('c', "") == :wait(:settling(group_of("ab")))
  bench.now += 1s
  expect bench.report('c', "") == :wait(:fencing(group_of("c"), group_of("ab")))
}

test "after a restart, a node that would lose isn't stopped until the start has been waited out" {
  var bench = running()
  bench.restart()
  for letter in "ab".bytes { _ = bench.report(letter, "ab") }
  expect bench.report('c', "") == :wait(:starting(11s))
}

test "each change of group needs fresh reports" {
  var bench = running()
  for _ in 0..2 {
    expect bench.report('a', "b") == :wait(:settling(group_of("bc")))
    expect bench.report('b', "ac") == :wait(:settling(group_of("c")))
    expect bench.report('a', "bc") is :carry_on(:best_group, 1, _, _, _)
  }
}

test "only one of the up-to-date members opens an epoch" {
  var bench = approved()
  expect bench.report('a', "bc", at(0, 100)) == :wait(:open_epoch(1, group_of("abc")))
  expect bench.report('b', "ac", at(0, 100)) == :wait(:opening(1, 0))
}

test "if the opener is overtaken, a new epoch starts from the newer copy" {
  var bench = approved()
  expect bench.report('b', "ac", at(0, 101)) == :wait(:settling(group_of("ac")))
  _ = bench.report('a', "bc", at(1, 100))
  expect bench.report('c', "ab", at(0, 100)) == :wait(:opening(2, 1))
}

// ## Two epochs at once

// All three nodes are in epoch 1, which b opened. Then c is cut off and confirms stopping, just
// after b's permission was renewed, and a and b are approved for epoch 2, which a is told to open.
fn overlapping() -> Bench {
  var bench = Bench()
  for letter in "abca".bytes { _ = bench.report(letter, "abc", at(0, 0)) }
  expect bench.report('b', "ac", at(0, 100)) == :wait(:open_epoch(1, group_of("abc")))
  for letter in "bac".bytes {
    expect bench.report(letter, "abc") is :carry_on(_, 1, _, _, _)
  }

  bench.now += 100ms
  bench.stop('c', 1)
  _ = bench.report('b', "a")
  expect bench.report('a', "b") == :wait(:open_epoch(2, group_of("ab")))
  bench
}

test "a member's writes in the old epoch are never protected once the new one is open" {
  var bench = overlapping()
  expect bench.report('a', "b", at(2, 100)) == :carry_on(:best_group, 2, group_of("ab"), 10s, none)
  expect bench.witness.longest_permission(1, bench.now) == 10.9s

  // b has gone on writing. Its report earns it no more time, and doesn't make its copy the newest.
  expect bench.report('b', "a", at(1, 150)) == :wait(:catch_up(2, group_of("ab"), 0))
  expect bench.witness.longest_permission(1, bench.now) == 10.9s
  bench.now += 1h
  expect bench.report('b', "", at(1, 150)) == :wait(:no_up_to_date_copy(at(2, 100)))
}

test "a member's writes in the old epoch are kept if they're reported before the new one is open" {
  var bench = overlapping()
  expect bench.report('b', "a", at(1, 150)) == :wait(:settling(group_of("a")))
  expect bench.report('a', "b", at(2, 100)) == :wait(:opening(3, 1))
  expect bench.report('b', "a", at(3, 150)) == :carry_on(:best_group, 3, group_of("ab"), 10s, none)
}

test "a member that's still in the old epoch is waited for like any other, if it's cut off too" {
  var bench = overlapping()
  _ = bench.report('a', "b", at(2, 100))
  bench.repeat(10.9s - 1us, 'a', "", at(2, 100))
  expect bench.report('a', "", at(2, 100)) == :wait(:fencing(group_of("a"), group_of("b")))
  bench.now += 1us
  expect bench.report('a', "", at(2, 100)) == :wait(:open_epoch(3, group_of("a")))
}

// ## Accepting a loss

fn Bench.accept(edit self, lost: Version, kept: Version) {
  @witness.accept_loss(Loss { lost, kept }, @now)
}

test "a loss can't be accepted before the first group, or while the newest copy is reporting" {
  var bench = Bench()
  _ = bench.report('a', "", at(0, 7))
  expect bench.accept(at(0, 7), at(0, 7)) fails :no_epoch

  bench = running()
  _ = bench.report('c', "ab", at(1, 101))
  bench.repeat(10s - 1us, 'a', "")
  _ = bench.report('a', "")
  expect bench.accept(at(1, each(101, 7)), at(1, 100)) fails :not_stuck
  bench.now += 1us
  bench.accept(at(1, 101), at(1, 100))

  // c's report has run out, but its permission has a second left.
  expect bench.report('a', "") == :wait(:fencing(group_of("a"), group_of("bc")))
  bench.now += 1s
  expect bench.report('a', "") == :wait(:open_epoch(2, group_of("a")))
}

test "either of two copies may be kept if neither is ahead, but not one that's behind or silent" {
  var bench = left_alone("a")
  _ = bench.report('a', "", at(2, 200))
  _ = bench.report('a', "", at(2, 190))
  bench.now += 10s
  _ = bench.report('b', "", at(1, 250))
  _ = bench.report('c', "", at(2, 120))
  expect bench.accept(at(2, 200), at(2, 190)) fails :wrong_version

  behind = each(at(1, 120), at(2, 119))
  _ = bench.report('a', "", behind)
  expect bench.accept(at(2, 200), behind) fails :wrong_version
  expect bench.accept(at(2, 200), at(9, 999)) fails :wrong_version

  kept = each(at(1, 250), at(2, 120))
  bench.accept(at(2, 200), kept)
  expect bench.witness.record.newest == kept
}

test "reports from before an acceptance don't count toward settling the next group" {
  var bench = running()
  _ = bench.report('c', "ab", at(1, 101))
  bench.repeat(9s, 'a', "ab")
  for letter in "ab".bytes { expect bench.report(letter, "ab") is :wait(:settling(_)) }

  bench.now += 2s
  bench.accept(at(1, 101), at(1, 100))
  expect bench.report('a', "b") == :wait(:settling(group_of("b")))
  expect bench.report('b', "a") == :wait(:opening(2, 0))
}

test "accepting a loss doesn't shorten the wait after a start" {
  var bench = running()
  _ = bench.report('c', "ab", at(1, 101))
  bench.restart(lease: 1s)
  _ = bench.report('a', "")
  bench.accept(at(1, 101), at(1, 100))
  if each(false, true) { bench.restart(lease: 1s) }
  expect bench.report('a', "") == :wait(:starting(11s))
}

// ## Committed writes

test "the newest goes up to the mark of a version that reaches it, and never down" {
  var bench = running(has_one_writer: true)
  (version, mark, newest) = each(
    (at(1, 120), 110, at(1, 110)),
    (at(1, 120), 120, at(1, 120)),
    (at(1, 120), 90, at(1, 100)),
    (at(0, 120), 110, at(1, 100)),
  )
  if each(true, false) {
    _ = bench.report('b', "ac", version, mark)
  } else {
    bench.stop('b', 1, version, mark)
  }

  expect bench.witness.record.newest == newest
}

test "a mark is ignored without the option, and until the first group is approved" {
  var bench = running()
  _ = bench.report('a', "bc", at(1, 120), mark: 110)
  expect bench.witness.record.newest == at(1, 120)
  bench.stop('a', 1, at(1, 130), mark: 110)
  expect bench.witness.record.newest == at(1, 130)

  bench = Bench("a", has_one_writer: true)
  expect bench.report('a', "", at(0, 40), mark: 30) == :wait(:open_epoch(1, group_of("a")))
  expect bench.witness.record.newest == at(0, 40)
}

test "an accepted loss goes by whole versions" {
  var bench = running(has_one_writer: true)
  _ = bench.report('a', "bc", at(1, 130), mark: 120)
  bench.now += 11s
  _ = bench.report('b', "", at(1, 110), mark: 105)
  expect bench.accept(at(1, 120), at(1, 105)) fails :wrong_version
  expect bench.accept(at(1, 130), at(1, 110)) fails :wrong_version
  bench.accept(at(1, 120), at(1, 110))
  expect bench.witness.record.newest == at(1, 110)
}

// ## Changing the writer
// In a running cluster, the writer is a.

test "a writer that's being replaced is fenced along with an excluded node, to the last moment" {
  var bench = running(has_one_writer: true)
  bench.now += 5s
  expect bench.report('a', "bc") is :carry_on(_, 1, _, _, _)
  _ = bench.report('c', "")
  _ = bench.report('b', "a", at(1, 101), mark: 100)
  expect bench.report('a', "b") == :wait(:fencing(group_of("ab"), group_of("ac")))
  expect bench.report('b', "a", at(1, 101), mark: 100)
    == :wait(:fencing(group_of("ab"), group_of("c")))

  bench.repeat(6s, 'b', "a", at(1, 101), mark: 100)
  expect bench.report('b', "a", at(1, 101), mark: 100) == :wait(:writer_report(0))
  bench.now += 5s - 1us
  expect bench.report('a', "b") == :wait(:fencing(group_of("ab"), group_of("a")))
  bench.now += 1us
  expect bench.report('a', "b") == :wait(:opening(2, 1))
}

test "a writer that falls silent is only asked for until its report runs out" {
  var bench = running(has_one_writer: true)
  bench.stop('c', 1)
  _ = bench.report('a', "b")
  expect bench.report('b', "a") == :wait(:writer_report(0))
  bench.repeat(10s, 'b', "a")
  expect bench.report('b', "a") == :wait(:fencing(group_of("b"), group_of("a")))
  bench.now += 1s
  expect bench.report('b', "a") == :wait(:open_epoch(2, group_of("b")))
}

test "accepting a loss doesn't shorten the wait for the old writer" {
  var bench = running(has_one_writer: true)
  _ = bench.report('a', "bc", at(1, 120))
  _ = bench.report('a', "bc", at(0, 0))
  bench.accept(at(1, 120), at(1, 100))
  for letter in "bc".bytes { _ = bench.report(letter, "abc") }
  expect bench.report('a', "bc", at(0, 0)) == :wait(:fencing(group_of("abc"), group_of("a")))
}

// ## Moving the writer

fn Bench.move(edit self, name: Str) { @witness.move_writer(name, @now) }

// In a running cluster, an operator has just named c, and everyone has reported since.
fn moving() -> Bench {
  var bench = running(has_one_writer: true)
  bench.move("c")
  bench.now += 5s
  for letter in "abc".bytes { _ = bench.report(letter, "abc") }
  bench
}

test "a move waits for the old writer's permission to the last moment, whoever reports" {
  var bench = moving()
  letter = each("abc".bytes)
  bench.now += 6s - 1us
  expect bench.report(letter, "abc") == :wait(:fencing(group_of("abc"), group_of("a")))
  bench.now += 1us
  expect bench.report(letter, "abc")
    == :wait(if letter == 'c' { :open_epoch(2, group_of("abc")) } else { :opening(2, 2) })
}

test "a move waits for an excluded node too, and any node's report may then approve it" {
  var bench = moving()
  expect bench.report('b', "") == :stop(:outweighed, 1, group_of("ac"))
  expect bench.report('c', "a") == :wait(:fencing(group_of("ac"), group_of("ab")))
  bench.now += 6s
  expect bench.report('b', "") == :stop(:outweighed, 2, group_of("ac"))
  expect bench.witness.writer() == 2
}

test "a tie still goes to the old writer's group, and not to the named node's" {
  var bench = moving()
  _ = bench.report('a', "b")
  expect bench.report('c', "b") == :stop(:lost_tie, 1, group_of("ab"))
}

test "a move is spent on one epoch, even if its node is overtaken before it opens that" {
  var bench = moving()
  bench.now += 6s
  expect bench.report('b', "ac") == :wait(:opening(2, 2))
  for letter in "ab".bytes { _ = bench.report(letter, "abc", at(1, 101)) }
  expect bench.report('c', "ab") == :wait(:opening(3, 0))
}

test "a move leaves alone the reports that have settled a change" {
  var bench = moving()
  bench.move("b")
  bench.now += 6s
  expect bench.report('b', "ac") == :wait(:open_epoch(2, group_of("abc")))
}

test "a move outlasts an accepted loss" {
  var bench = moving()
  _ = bench.report('a', "bc", at(1, 120))
  _ = bench.report('a', "bc")
  bench.accept(at(1, 120), at(1, 100))
  bench.now += 6s
  for letter in "ab".bytes { _ = bench.report(letter, "abc") }
  expect bench.report('c', "ab") == :wait(:open_epoch(2, group_of("abc")))
}

test "a move waits for its node to have every protected write" {
  var bench = moving()
  expect bench.report('a', "bc", at(1, 130), mark: 120)
    == :wait(:fencing(group_of("abc"), group_of("a")))
  bench.now += 6s
  for position in 100..120 {
    bench.now += 1s
    expect bench.report('a', "bc", at(1, 130), mark: 120) == :wait(:moving(2, at(1, 120)))
    for letter in "bc".bytes {
      expect bench.report(letter, "abc", at(1, position)) == :wait(:moving(2, at(1, 120)))
    }
  }

  expect bench.report('c', "ab", at(1, 120)) == :wait(:open_epoch(2, group_of("abc")))
}

// a, the writer, has stopped with writes that b has and c lacks. b and c report for this long.
fn Bench.wait_for_c(edit self, time: Duration) {
  @stop('a', 1, at(1, 120))
  for _ in 0..10 {
    @now += time / 10
    _ = @report('b', "c", at(1, 120))
    expect @report('c', "b") == :wait(:moving(2, at(1, 120)))
  }
}

test "a node that's behind is waited for until four leases after the latest accepted move" {
  var bench = moving()
  bench.wait_for_c(20s)
  expect bench.move("d") fails :not_a_member
  is_repeated = each(false, true)
  if is_repeated { bench.move("c") }
  bench.wait_for_c(if is_repeated { 39s } else { 14s })

  bench.now += 1s - 1us
  expect bench.report('b', "c", at(1, 120)) == :wait(:moving(2, at(1, 120)))
  bench.now += 1us
  expect bench.report('b', "c", at(1, 120)) == :wait(:open_epoch(2, group_of("bc")))
}

test "after four leases a move is still pending, and is followed if its node is up to date" {
  var bench = moving()
  for _ in 0..7 {
    _ = bench.report('a', "bc", at(1, 120))
    bench.now += 5s
    for letter in "bc".bytes { _ = bench.report(letter, "abc") }
  }

  expect bench.report('b', "ac") == :wait(:writer_report(0))
  expect bench.witness.pending_move?.to == 2
  if each(true, false) {
    expect bench.report('c', "ab", at(1, 120)) == :wait(:open_epoch(2, group_of("abc")))
  } else {
    expect bench.report('a', "bc", at(1, 120)) == :wait(:open_epoch(2, group_of("abc")))
  }
}

test "the wait for a named node that's behind ends if it falls silent, or the move is changed" {
  var bench = moving()
  bench.stop('a', 1, at(1, 120))
  expect bench.report('b', "c", at(1, 120)) == :wait(:moving(2, at(1, 120)))
  expect bench.report('a', "") == :stop(:stale_data, 1, group_of("bc"))
  if each("a", "b", none) is some(name) {
    bench.move(name)
  } else {
    bench.repeat(10s, 'b', "c", at(1, 120))
  }

  expect bench.report('b', "c", at(1, 120)) is :wait(:open_epoch(2, _))
}

test "a named node that hasn't joined the epoch can't catch up, so it isn't waited for" {
  var bench = moving()
  bench.now += 6s
  expect bench.report('c', "ab", at(0, each(0, 100, 150))) == :wait(:writer_report(0))
  expect bench.report('a', "bc") == :wait(:open_epoch(2, group_of("abc")))
  expect bench.witness.pending_move is none
}

test "before an epoch is open, a move is followed just if its node is up to date" {
  var bench = approved(has_one_writer: true)
  bench.move("c")
  (position, writer) = each((100, 2), (99, 0))
  _ = bench.report('c', "ab", at(0, position))
  for letter in "ba".bytes { _ = bench.report(letter, "abc", at(0, 100)) }
  expect bench.witness.record.epoch == 2 and bench.witness.writer() == writer
}

// ## Lulls

type Side = left | middle | right
type Seconds = Int where 0 <= it < 10

// Where a node is during a lull, and how long after the lull it starts to report again.
data Comeback { side: Side, after: Seconds }

test "whatever the lull, if all are back within a lease, only the heaviest side is ever chosen" (
  comebacks: [Comeback; 3],
  extra_ms: u16,
  is_restart: Bool,
  has_one_writer: Bool,
) {
  // No two sides weigh the same.
  var bench = running(has_one_writer, nodes: "a=2,b=3,c=4")
  sides = Side.all.map(side => groups.matching(node => node < 3 and comebacks[node].side == side))
  heaviest = sides.max_by(side => [0, 1, 2].filter(node => side.has(node)).sum(node => node + 2))
    else panic("there are three sides")

  if is_restart { bench.restart() }
  bench.now += 5s + 1us + Duration.from_ms(extra_ms)
  for second in 0..40 {
    for node, Comeback { side, after } in comebacks {
      if second < after { continue }
      verdict = bench.witness.report(node, sides[Int(side)], at(1, 100), 100, bench.now)
      if verdict is :stop(_, _, winner) { expect winner == heaviest }
    }

    expect bench.witness.record.epoch == 1 or bench.witness.record.group == heaviest
    bench.now += 1s
  }

  // With no split, the epoch carries on, and so does its writer.
  expect bench.witness.record.group == heaviest
  expect bench.witness.record.epoch == if heaviest == group_of("abc") { 1 } else { 2 }
}

test "half a lease without a report isn't a lull, and a moment more is" {
  var bench = running()
  (pause, failover) = each((5s, 11s), (5s + 1us, 15s + 1us))
  bench.now += pause
  _ = bench.report('a', "")
  bench.repeat(failover - pause - 1us, 'a', "")
  expect bench.report('a', "") == :wait(
    if pause == 5s { :fencing(group_of("a"), group_of("bc")) } else { :settling(group_of("bc")) }
  )

  bench.now += 1us
  expect bench.report('a', "") == :wait(:open_epoch(2, group_of("a")))
}

test "a second lull neither ends nor renews the wait for a node whose report had expired" {
  var bench = running()
  bench.now += 1h
  _ = bench.report('a', "")
  expect bench.report('b', "") == :wait(:settling(group_of("c")))
  bench.now += 10s - 1us
  expect bench.report('a', "") == :wait(:settling(group_of("c")))
  bench.now += 1us
  expect bench.report('a', "") == :wait(:settling(group_of("b")))
  expect bench.report('b', "") == :stop(:lost_tie, 2, group_of("a"))
}

test "a lone node that reports less often than once a lease still takes over" {
  var bench = running()
  bench.now += 11s
  expect bench.report('a', "") == :wait(:settling(group_of("bc")))
  bench.now += 11s
  expect bench.report('a', "") == :wait(:open_epoch(2, group_of("a")))
}

test "a node isn't awaited once its STOPPED has withdrawn its report, current or expired" {
  var bench = running()
  bench.now += 11s
  moment = each("in the lull", "after it", "after reporting")
  if moment == "in the lull" { bench.stop('c', 1) }
  _ = bench.report('a', "b")
  if moment == "after reporting" { _ = bench.report('c', "ab") }
  if moment != "in the lull" { bench.stop('c', 1) }
  expect bench.report('a', "b") == :wait(:settling(group_of("b")))
  expect bench.report('b', "a") == :wait(:opening(2, 0))
}

test "a STOPPED that withdraws no report ends no wait" {
  var bench = running()
  kind = each("obeying", "late", "never reported")
  if kind == "obeying" {
    for letter in "ab".bytes { _ = bench.report(letter, "ab") }
    expect bench.report('c', "") is :stop(_, _, _)
  }

  if kind == "never reported" { bench.restart() }
  bench.now += 11s
  _ = bench.report('a', "b")
  bench.stop('c', if kind == "late" { 0 } else { 1 })
  expect bench.report('b', "a") == :wait(:settling(group_of("c")))
}

test "a group that works carries on while a node outside it is awaited" {
  var bench = left_alone("a")
  for letter in "bc".bytes { _ = bench.report(letter, "") }
  _ = bench.report('a', "b", at(2, 100))
  bench.now += 11s
  _ = bench.report('a', "b", at(2, 100))
  _ = bench.report('b', "a")
  expect bench.report('a', "b", at(2, 100))
    == :carry_on(:until_replaced, 2, group_of("a"), 10s, none)
  expect bench.report('b', "a") == :wait(:settling(group_of("c")))
}

// ## Lost epochs

type Letter = u8 where 'a' <= it <= 'c'
type EpochCount = Int where 0 <= it < 10

data Turn { letter: Letter, hears: u8, is_stopping: Bool, after: Seconds }

test "whatever the others do, no epoch is used again while a node that has been in it reports" (
  ahead: Letter,
  lost_epochs: EpochCount,
  turns: List<Turn>,
  has_one_writer: Bool,
) {
  // The witness is back in epoch 1, and one node has been in later ones.
  var bench = running(has_one_writer)
  bench.restart()
  for Turn { letter, hears, is_stopping, after } in turns {
    expect bench.report(ahead, "abc", at(2 + lost_epochs, 190)) fails UnknownEpoch {}
    bench.now += 1s * after
    if letter == ahead { continue }
    if is_stopping {
      bench.stop(letter, 1)
    } else {
      heard = Group { bits: hears & 0b111 }
      expect bench.witness.report(letter - 'a', heard, at(1, 100), 100, bench.now) is :wait(_)
    }

    expect bench.witness.record.epoch == 1
  }
}

test "a refused report holds up a change for a lease, or until its node's next is taken in" {
  var bench = running()
  for letter in "ab".bytes { _ = bench.report(letter, "ab") }
  bench.now += 5s
  expect bench.report('c', "", at(2, 100)) fails UnknownEpoch {}
  expect bench.report('a', "b") == :wait(:unknown_epoch(group_of("c")))

  // A STOPPED doesn't end the hold.
  bench.stop('c', 1)
  for pause in [0s, 5s, 5s - 1us] {
    bench.now += pause
    for letter in "ab".bytes {
      expect bench.report(letter, "ab") == :wait(:unknown_epoch(group_of("c")))
    }
  }

  if each(true, false) { bench.now += 1us } else { _ = bench.report('c', "") }
  expect bench.report('a', "b") == :wait(:open_epoch(2, group_of("ab")))
}

test "each refused node is named, ahead of a start, and a refused STOPPED holds nothing up" {
  var bench = running()
  bench.restart()
  expect bench.stop('b', 2) fails UnknownEpoch {}
  expect bench.report('a', "") == :wait(:starting(11s))
  for letter in "bc".bytes {
    expect bench.report(letter, "", at(2, 100)) fails UnknownEpoch {}
  }

  expect bench.report('a', "") == :wait(:unknown_epoch(group_of("bc")))
  expect bench.report('b', "") == :wait(:unknown_epoch(group_of("c")))
}

test "a group that works carries on while a refused report holds up a better one" {
  var bench = left_alone("a")
  expect bench.report('c', "", at(3, 100)) fails UnknownEpoch {}
  expect bench.report('a', "b", at(2, 100)) == :carry_on(:best_group, 2, group_of("a"), 10s, none)
  expect bench.report('b', "a") == :wait(:unknown_epoch(group_of("c")))
  expect bench.report('a', "b", at(2, 100))
    == :carry_on(:until_replaced, 2, group_of("a"), 10s, none)
}

test "a refused report doesn't end a lull" {
  var bench = running()
  for _ in 0..3 {
    bench.now += 4s
    expect bench.report('c', "", at(2, 100)) fails UnknownEpoch {}
  }

  expect bench.report('c', "") == :wait(:settling(group_of("ab")))
}

// ## Old leases

type Tens = Int where 1 <= it <= 4

// Reports come from every node, so that any group that was approved is told to continue.
type Event = start(lease: Tens) | pause(Tens) | reports | refused_report | confirmation

test "a start waits out every permission, and no lease that was unused or has been waited out" (
  has_group: Bool,
  events: List<Event>,
) {
  var bench = if has_group { running() } else { Bench() }
  var counted: List<Duration> = [10s]  // the leases of the runs that a start has to allow for
  var served_until = if has_group { bench.now + 11s } else { bench.now }
  for event in events {
    match event {
      :start(tens) => {
        lease = 10s * tens
        bench.restart(lease)
        expect bench.witness.starting_until >= served_until
        expect bench.witness.starting_until
          == bench.now + max(counted.max() else 0s, lease) * 11 / 10

        // It may be replacing a witness that gave permission for this long.
        if bench.witness.record.epoch == 0 { counted.push(lease) }
      }
      :pause(tens) => bench.now += 11s * tens
      :reports => {
        if bench.now >= bench.witness.starting_until { counted.clear() }
        counted.push(bench.witness.lease)
        for letter in "abc".bytes {
          verdict = bench.report(letter, "abc", at(bench.witness.record.epoch, 100))
          if verdict is :carry_on(_, _, _, lease, _) {
            served_until = max(served_until, bench.now + lease * 11 / 10)
          }
        }
      }
      :refused_report => expect bench.report('a', "", at(Int.max_value(), 0)) fails UnknownEpoch {}
      :confirmation => bench.stop('a', 0, at(0, 100))
    }
  }
}
