// The rules for answering a report, which `report` and `decide` both claim. In each, `node` has
// reported at `now`, and got `verdict`. `self` is the witness afterward, `before` is how it began,
// and `was` is the record that it began with.
part of witness

// ## One side only

spec fn Witness.notes_permission(
  self,
  before: Witness,
  node: Node,
  verdict: Verdict,
  now: MonotonicTime,
) -> Bool {
  // It's only given to a member, in the current epoch, and is noted with time for a slow clock.
  is_noted = if verdict is :carry_on(_, epoch, group, lease, _) {
    epoch == @record.epoch
      and not @record.has_ended
      and group == @record.group
      and group.has(node)
      and lease == @lease
      and @permissions[node] == slow_clock_end(now, lease)
  }

  is_kept_until_it_ends = every other in 0..max_nodes {
    @permissions[other] == before.permissions[other]
      or (before.permissions[other] is some(end) and end <= now)
      or (other == node and verdict is :carry_on(_, _, _, _, _))
  }

  is_noted and is_kept_until_it_ends
}

spec fn Witness.keeps_one_writer(
  self,
  before: Witness,
  node: Node,
  verdict: Verdict,
  now: MonotonicTime,
) -> Bool {
  fences_old_writer = if before.writer() is some(writer) and @writer() != writer {
    not before.has_permission(writer, now)
  }

  // A CONTINUE names the epoch's writer, which never writes on a copy that lacks a protected write.
  names_writer = if verdict is :carry_on(_, _, _, _, writer) {
    writer == @writer() and (writer != node or @has_newest(node))
  }

  fences_old_writer and names_writer
}

// ## Handovers

// A group is connected and up to date when it's approved, and each time that a member is told to
// carry on.
spec fn Witness.uses_sound_group(self, was: Record, verdict: Verdict) -> Bool {
  if is_approval(was, @record) or verdict is :carry_on(_, _, _, _, _) {
    all_hear_each_other(@candidates, @record.group)
      and holds_copy_of(@candidates, @record.group, @record.newest)
  }
}

spec fn Witness.polls_each_node_once(self, before: Witness, node: Node) -> Bool {
  was = before.record

  // While a change is called for, one report from each node is enough to settle it.
  counts_report = every winner: Group {
    if not is_approval(was, @record) and @calls_for_new_epoch(was, winner) {
      every other in 0..max_nodes {
        @polled.has(other) == (other == node or before.polled.has(other))
      }
    }
  }

  // Reports that settled one change don't count toward the next.
  resets_at_approval = if is_approval(was, @record) { @polled.is_empty() }
  resets_without_change = if was.epoch > 0 and not @polled.is_empty() {
    any winner: Group { @calls_for_new_epoch(was, winner) }
  }

  counts_report and resets_at_approval and resets_without_change
}

spec fn Witness.hands_over_when_due(
  self,
  before: Witness,
  node: Node,
  verdict: Verdict,
  now: MonotonicTime,
) -> Bool {
  was = before.record
  is_never_early = if is_approval(was, @record) { @is_due(before, node, @record.group, now) }
  is_never_late = every winner: Group {
    if @is_due(before, node, winner, now) { @record.epoch > was.epoch and @record.group == winner }
  }

  // A move doesn't switch off failover.
  limits_wait_for_move = if verdict is :wait(:moving(_, _)) {
    @pending_move is some(move) and now < move.accepted_at + @lease * 4
  }

  is_never_early and is_never_late and limits_wait_for_move
}

// A new epoch has the next number, and the right opener, whose copy is up to date. Otherwise a
// report neither ends an epoch nor resumes one.
spec fn Witness.begins_epochs_rightly(self, before: Witness, now: MonotonicTime) -> Bool {
  was = before.record
  if not is_approval(was, @record) { return @record.has_ended == was.has_ended }

  has_next_number(was, @record)
    and not @record.has_ended
    and @record.opener is some(opener)
    and @record.group.has(opener)
    and @has_newest(opener)
    and if @follows_move(before, @record.group, now) {
      opener == before.pending_move?.to
    } else {
      @survey_against(was).is_next_opener(opener, @record.group)
    }
}

// ## Answers

spec fn Witness.tells_who_joins(self, was: Record, node: Node, verdict: Verdict) -> Bool {
  // Any other copy in the epoch would pass for up to date, though the members don't have to put
  // their writes on it. One that's already in it is never marked or replaced.
  only_members_join = if verdict is :wait(:open_epoch(_, _) | :catch_up(_, _, _)) {
    @record.group.has(node)
      and not @record.has_ended
      and if has_no_early_group(was) {
        @candidates[node] is some(report) and report.version.epoch < @record.epoch
      }
  }

  only_opener_opens = if verdict is :wait(:open_epoch(epoch, group)) {
    epoch == @record.epoch
      and group == @record.group
      and node == @record.opener
      and @has_newest(node)
  }

  opener_is_told = if @has_best_group() and not @record.has_ended and node == @record.opener {
    if @record.group.has(node)
        and @candidates[node]?.version == @record.newest
        and not @has_joined(node) {
      verdict == :wait(:open_epoch(@record.epoch, @record.group))
    }
  }

  // A member only copies from one whose copy is up to date, and has joined the epoch.
  has_good_source = if verdict is :wait(:catch_up(epoch, group, source)) {
    epoch == @record.epoch
      and group == @record.group
      and @record.newest.epoch == epoch
      and @record.group.has(source)
      and @has_newest(source)
  }

  only_members_join and only_opener_opens and opener_is_told and has_good_source
}

spec fn Witness.tells_who_carries_on(
  self,
  before: Witness,
  node: Node,
  verdict: Verdict,
  now: MonotonicTime,
) -> Bool {
  // A member of a group that works is told to carry on, or first to catch up, until a better group
  // has settled. The writer has to be up to date for that.
  members_are_told = if @is_working() and @record.group.has(node) {
    if @has_best_group() or not @has_settled(before, node, now) {
      if node == @writer() and not @has_newest(node) {
        verdict == :wait(:writer_behind(@record.newest))
      } else if @has_joined(node) {
        verdict is :carry_on(_, _, _, _, _)
      } else {
        verdict is :wait(:catch_up(_, _, _))
      }
    }
  }

  is_in_open_epoch = if verdict is :carry_on(_, _, _, _, _) {
    @has_joined(node) and @record.newest.epoch == @record.epoch
  }

  gives_true_reason = if verdict is :carry_on(reason, _, group, _, _) {
    (reason == :best_group) == @survey_against(before.record).is_best(group)
  }

  members_are_told and is_in_open_epoch and gives_true_reason
}

spec fn Witness.tells_who_stops(
  self,
  before: Witness,
  node: Node,
  verdict: Verdict,
  now: MonotonicTime,
) -> Bool {
  was = before.record
  survey = @survey_against(was)

  // Once reports have settled, the nodes outside the winner are told to stop.
  stops_losers = every winner: Group {
    if @has_settled(before, node, now)
        and @calls_for_new_epoch(was, winner)
        and not winner.has(node) {
      verdict is :stop(_, _, _)
    }
  }

  // While no change is called for, so are those outside the approved group.
  stops_outsiders = if was.epoch > 0 and survey.is_best(was.group) {
    if not @calls_for_new_epoch(was, was.group) and not was.group.has(node) {
      verdict is :stop(_, _, _)
    }
  }

  // Nobody is stopped for a change that hasn't settled, since its winner may be dead.
  is_never_early = if verdict is :stop(_, _, winner) {
    if @calls_for_new_epoch(was, winner) {
      @has_settled(before, node, now)
    } else {
      was.epoch > 0 or not has_no_early_group(was)
    }
  }

  gives_true_reason = if verdict is :stop(reason, epoch, winner) {
    epoch == @record.epoch
      and survey.is_best(winner)
      and not winner.has(node)
      and survey.is_reason_for_losing(reason, node, winner)
  }

  stops_losers and stops_outsiders and is_never_early and gives_true_reason
}
