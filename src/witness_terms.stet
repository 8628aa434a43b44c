// The terms that the witness's claims use. The server never runs these. Where one has a
// `before`, that's the witness before a report, and `self` is the witness after it.
part of witness

// When a lease ends for a node whose clock takes a tenth too long over it. This is the promise, and
// with_margin is how it's kept, so neither calls the other.
pub spec fn slow_clock_end(start: MonotonicTime, lease: Duration) -> MonotonicTime {
  start + lease + lease / 10
}

// This is what claims mean by is_running. They don't call it, so that a slip there can't change
// them too.
spec fn lasts_past(deadline: MonotonicTime?, now: MonotonicTime) -> Bool {
  end = deadline else return false
  end > now
}

// The version of the node's report, if STATUS would show it.
spec fn Witness.shown_version(self, node: Node, now: MonotonicTime) -> Version? {
  if lasts_past(@current_until[node], now) { @candidates[node]?.version } else { none }
}

spec fn Witness.has_newest(self, node: Node) -> Bool {
  @candidates[node] is some(report) and reaches(report.version, @record.newest)
}

spec fn Witness.has_joined(self, node: Node) -> Bool {
  @candidates[node] is some(report) and report.version.epoch == @record.epoch
}

// What claims judge a choice by. It's built from the fields, and not by the code's `survey`.
spec fn Witness.survey_against(self, was: Record) -> Survey {
  Survey {
    candidates: @candidates,
    newest: @record.newest,
    incumbent: was.group,
    writer: @writer_in(was),
  }
}

spec fn Witness.writer_in(self, record: Record) -> Node? {
  opener = record.opener else return none
  if @has_one_writer and record.group.has(opener) { opener } else { none }
}

// The approved group is connected, has an up-to-date copy, and has opened an epoch that hasn't
// ended.
spec fn Witness.is_working(self) -> Bool {
  @record.epoch > 0
    and @record.newest.epoch == @record.epoch
    and not @record.has_ended
    and @survey_against(@record).can_win(@record.group)
}

spec fn Witness.has_best_group(self) -> Bool {
  @record.epoch > 0 and @survey_against(@record).is_best(@record.group)
}

// What a member of the approved group is told, while that group keeps its epoch.
spec fn Witness.is_answer_to_member(
  self,
  node: Node,
  reason: CarryOnReason,
  verdict: Verdict,
) -> Bool {
  Record { epoch, group, opener, newest, .. } = @record
  if node == @writer() and not @has_newest(node) {
    verdict == :wait(:writer_behind(newest))
  } else if newest.epoch != epoch {
    if node == opener {
      verdict == :wait(:open_epoch(epoch, group))
    } else {
      verdict is :wait(:opening(_, _))
    }
  } else if not @has_joined(node) {
    verdict is :wait(:catch_up(_, _, source))
      and verdict == :wait(:catch_up(epoch, group, source))
      and group.has(source)
      and @has_newest(source)
  } else {
    verdict == :carry_on(reason, epoch, group, @lease, @writer())
  }
}

// ## Taking in a report

// This node's hold now ends at `end`, and no other's has changed.
spec fn Witness.has_set_hold(self, before: Witness, node: Node, end: MonotonicTime?) -> Bool {
  every other in 0..max_nodes {
    @holding_until[other] == if other == node { end } else { before.holding_until[other] }
  }
}

// Choices rest on each node's own latest report, and on none that's as old as a lease.
spec fn Witness.has_noted_report(
  self,
  before: Witness,
  node: Node,
  hears: Group,
  version: Version,
  now: MonotonicTime,
) -> Bool {
  @candidates[node] == Candidate { weight: @cluster.voters[node].weight, hears, version }
    and @current_until[node] == now + @lease
    and every other in 0..max_nodes {
      if other != node {
        @current_until[other] == before.current_until[other]
          and @candidates[other]
            == if lasts_past(@current_until[other], now) { before.candidates[other] } else { none }
      }
    }
}

// A report that ends a lull has its nodes awaited for a lease, and no other starts a wait.
spec fn Witness.has_noted_lull(self, before: Witness, now: MonotonicTime) -> Bool {
  @lull_begins_at == now and every node in 0..max_nodes {
    @awaited_until[node]
      == if before.is_owed_a_wait(node, now) { now + @lease } else { before.awaited_until[node] }
  }
}

// A report at `now` would end a lull. Either the node's report was current when that began, or it
// began at the start, and the node is listed.
spec fn Witness.is_owed_a_wait(self, node: Node, now: MonotonicTime) -> Bool {
  began = @lull_begins_at
  has_no_report = every other in 0..max_nodes { @current_until[other] is none }
  now > began + @lease / 2
    and node < @cluster.voters.size
    and (has_no_report or @shown_version(node, began) is not none)
}

// `newest` is what a copy has to reach, once this witness has accepted `version` with `mark`.
spec fn Witness.takes_in(self, version: Version, mark: Position, newest: Version) -> Bool {
  before = @record
  if @has_one_writer and before.epoch > 0 and reaches(version, before.newest) {
    return newest.epoch == version.epoch and newest.position == max(before.newest.position, mark)
  }

  is_inherited = before.epoch == 0 and version.epoch > before.newest.epoch
  newest == if reaches(version, before.newest) or is_inherited { version } else { before.newest }
}

// The saved lease allows for earlier runs' permission, just until that has been waited out.
spec fn Witness.lease_to_save(self, now: MonotonicTime) -> Duration {
  if now < @starting_until { max(@record.longest_lease, @lease) } else { @lease }
}

// ## When a handover is due

spec fn Witness.is_due(
  self,
  before: Witness,
  node: Node,
  winner: Group,
  now: MonotonicTime,
) -> Bool {
  @calls_for_new_epoch(before.record, winner)
    and @has_settled(before, node, now)
    and before.has_fenced(winner, now)
    and @is_writer_ready(before, node, winner, now)
}

// `winner` is the best group, and it can't have the epoch in `was`: that's another group's, or has
// ended, or can't be opened, since its opener has no up-to-date copy.
spec fn Witness.calls_for_new_epoch(self, was: Record, winner: Group) -> Bool {
  can_be_opened = was.opener is some(opener) and @has_newest(opener)
  has_every_report = every node in 0..@cluster.voters.size { @candidates[node] is not none }
  (was.epoch > 0 or has_every_report)
    and @survey_against(was).is_best(winner)
    and (winner != was.group
      or was.has_ended
      or not (@record.newest.epoch == was.epoch or can_be_opened))
}

// The wait after a start is over, and no refused report holds things up. With this report, each
// node has reported since a change was called for, unless it's silent and isn't awaited.
spec fn Witness.has_settled(self, before: Witness, node: Node, now: MonotonicTime) -> Bool {
  now >= before.starting_until and every other in 0..max_nodes {
    not lasts_past(@holding_until[other], now)
      and if @candidates[other] is none {
        not lasts_past(@awaited_until[other], now)
      } else {
        other == node or before.polled.has(other)
      }
  }
}

// The permission of every node outside the group has ended.
spec fn Witness.has_fenced(self, group: Group, now: MonotonicTime) -> Bool {
  every node in 0..max_nodes {
    if not group.has(node) and @permissions[node] is some(end) { end <= now }
  }
}

spec fn Witness.has_permission(self, node: Node, now: MonotonicTime) -> Bool {
  lasts_past(@permissions[node], now)
}

// A move was pending, and the node that it names is in `winner`. Its copy is up to date, or else
// it's following the writer in the epoch that the move ended, less than four leases ago.
spec fn Witness.follows_move(self, before: Witness, winner: Group, now: MonotonicTime) -> Bool {
  Move { to: named, accepted_at } = before.pending_move else return false
  is_following = @candidates[named] is some(report)
    and report.version.epoch == before.record.epoch
    and @record.newest.epoch == before.record.epoch
    and now < accepted_at + @lease * 4
  winner.has(named) and (@has_newest(named) or is_following)
}

// The opener is the node that a move names, or else the usual choice.
spec fn Witness.is_planned(self, handover: Handover, now: MonotonicTime) -> Bool {
  Handover { winner, opener, follows_move } = handover
  follows_move == @follows_move(self, winner, now)
    and if follows_move {
      opener == @pending_move?.to
    } else {
      @survey_against(@record).is_next_opener(opener, winner)
    }
}

// With a move to follow, its node is up to date and the old writer's permission has ended.
// Otherwise, if the old writer is in `winner`, this is its own report, and either it stays the
// writer or its permission has ended.
spec fn Witness.is_writer_ready(
  self,
  before: Witness,
  node: Node,
  winner: Group,
  now: MonotonicTime,
) -> Bool {
  writer = @writer_in(before.record) else return true
  if @follows_move(before, winner, now) and before.pending_move is some(move) {
    return @has_newest(move.to) and not before.has_permission(writer, now)
  }

  if winner.has(writer) {
    node == writer
      and (@survey_against(before.record).is_next_opener(writer, winner)
        or not before.has_permission(writer, now))
  }
}
