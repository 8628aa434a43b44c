// Works out the answer to a report that has been taken in, and hands over to a new epoch when one
// is due.
part of witness

// A move waits this many leases for its node to catch up. After that, failover matters more.
const leases_to_wait_for_move = 4

// What a new epoch would be.
data Handover { winner: Group, opener: Node, follows_move: Bool }

fn Witness.decide(edit self, node: Node, now: MonotonicTime) -> Verdict {
  // The report has been taken in, and permissions that have run out have been forgotten.
  proved require @candidates[node] is some(report)
    and (report.version.epoch == @record.newest.epoch or not @has_newest(node))
  proved require every other in 0..max_nodes {
    if @permissions[other] is some(end) { end > now }
  }

  spec before = old self
  spec was = before.record

  claim identical(self, Witness {
    ..before,
    record: @record,
    polled: @polled,
    permissions: @permissions,
    pending_move: @pending_move,
  })

  claim @record.newest == was.newest and @record.longest_lease == was.longest_lease

  // `report` claims the same rules. They're proved here, since from there the proof is too long.
  claim @notes_permission(before, node, result, now)
  claim @keeps_one_writer(before, node, result, now)
  claim @uses_sound_group(was, result)
  claim @polls_each_node_once(before, node)
  claim @hands_over_when_due(before, node, result, now)
  claim @begins_epochs_rightly(before, now)
  claim @tells_who_joins(was, node, result)
  claim @tells_who_carries_on(before, node, result, now)
  claim @tells_who_stops(before, node, result, now)

  // A node that has never been heard from may have the only up-to-date copy.
  missing = groups.matching(other => other < @cluster.voters.size and @candidates[other] is none)
  if @record.epoch == 0 and not missing.is_empty() { return :wait(:first_reports(missing)) }

  survey = @survey()
  best = survey.best_group()

  // There's only one best group, so what's decided for this one settles the claims about any.
  prove every group: Group { @survey_against(@record).is_best(group) == (best == group) }

  needs_change = best is some(group) and (group != @record.group or not @can_use_epoch())
  if needs_change { @polled.add(node) } else { @polled = Group {} }

  winner = best else return :wait(:no_up_to_date_copy(@record.newest))
  prove every group: Group {
    @calls_for_new_epoch(was, group) == (needs_change and group == winner)
  }

  if not needs_change { return @answer(survey, node, winner, now) }

  // A handover begins with the reports settling. A group that still works carries on until then.
  if @wait_to_settle(now) is some(reason) {
    is_working = @can_use_epoch() and survey.can_win(@record.group)
    if is_working and @record.group.has(node) { return @renew(node, :until_replaced, now) }
    return :wait(reason)
  }

  // Then the next epoch is planned, and it's approved once nothing stands in the way.
  handover = @plan_handover(winner, now)
  obstacle = @obstacle_to(handover, node, now)
  if obstacle is none { @approve(handover) }
  if obstacle is some(reason) and winner.has(node) { return :wait(reason) }

  @answer(survey, node, winner, now)
}

fn Witness.survey(self) -> Survey {
  Survey {
    candidates: @candidates,
    newest: @record.newest,
    incumbent: @record.group,
    writer: @writer(),
  }
}

// An epoch is given up once it has ended, or if its opener is overtaken before it has opened it.
fn Witness.can_use_epoch(self) -> Bool {
  is_open = @record.newest.epoch == @record.epoch
  can_be_opened = @record.opener is some(opener) and @survey().is_up_to_date(opener)
  not @record.has_ended and (is_open or can_be_opened)
}

// ## The steps of a handover

fn Witness.wait_to_settle(self, now: MonotonicTime) -> WaitReason? {
  claim result is none | some(:unknown_epoch(_) | :starting(_) | :settling(_))
  claim (result is none)
    == (now >= @starting_until and every node in 0..max_nodes {
      not lasts_past(@holding_until[node], now)
        and if @candidates[node] is none {
          not lasts_past(@awaited_until[node], now)
        } else {
          @polled.has(node)
        }
    })

  ahead = groups.matching(node => @is_held_up_by(node, now))
  if not ahead.is_empty() { return :unknown_epoch(ahead) }
  if now < @starting_until { return :starting(@starting_until - now) }

  // Reports from before a split make dead nodes look alive. Acting on those could stop the only
  // node that's left, so each has to be sent again or expire. A lull makes live nodes look dead.
  missing = groups.matching(node => {
    if @candidates[node] is none {
      is_running(@awaited_until[node], now)
    } else {
      not @polled.has(node)
    }
  })

  if missing.is_empty() { none } else { :settling(missing) }
}

fn Witness.plan_handover(self, winner: Group, now: MonotonicTime) -> Handover {
  proved require holds_copy_of(@candidates, winner, @record.newest)

  claim result.winner == winner and @is_planned(result, now)

  successor = @successor_in(winner, now)
  opener = successor
    else @survey().opener_for(winner)
    else panic("a group that can win has an up-to-date copy")
  Handover { winner, opener, follows_move: successor is not none }
}

// Returns the member that a pending move makes this group's writer, once it's up to date. A copy
// that would first have to join the epoch never will be, since nobody joins one that has ended.
// Any other is only given so long, since the old writer may be gone.
fn Witness.successor_in(self, winner: Group, now: MonotonicTime) -> Node? {
  claim result == if @follows_move(self, winner, now) { @pending_move?.to } else { none }

  Move { to: named, accepted_at } = try @pending_move
  has_time = now < accepted_at + @lease * leases_to_wait_for_move
  can_be_ready = @survey().is_up_to_date(named) or (@is_in_step(named) and has_time)
  if winner.has(named) and can_be_ready { named } else { none }
}

// The winner's members wait for each of these in turn.
fn Witness.obstacle_to(self, handover: Handover, node: Node, now: MonotonicTime) -> WaitReason? {
  proved require @is_planned(handover, now)

  claim result is none | some(:fencing(_, _) | :moving(_, _) | :writer_report(_))
  claim (result is none)
    == (@has_fenced(handover.winner, now) and @is_writer_ready(self, node, handover.winner, now))

  @wait_for_fencing(handover, node, now)
    else @wait_for_move(handover)
    else @wait_for_writer(handover, node)
}

// Every excluded node's permission has to end. A writer that's being replaced is waited for even if
// it stays, or two nodes could write. Unless a move has decided that, only its own report can.
fn Witness.wait_for_fencing(
  self,
  handover: Handover,
  node: Node,
  now: MonotonicTime,
) -> WaitReason? {
  Handover { winner, opener, follows_move } = handover
  is_replaced = follows_move or (node == @writer() and opener != node)
  holdouts = groups.matching(other => {
    is_running(@permissions[other], now)
      and (not winner.has(other) or (other == @writer() and is_replaced))
  })

  if holdouts.is_empty() { none } else { :fencing(winner, holdouts) }
}

// On a busy cluster a follower is usually a few writes behind, until the writer has stopped.
fn Witness.wait_for_move(self, handover: Handover) -> WaitReason? {
  is_behind = handover.follows_move and not @survey().is_up_to_date(handover.opener)
  if is_behind { :moving(handover.opener, @record.newest) } else { none }
}

// The writer's last report may be behind the others' only because it was sent earlier.
fn Witness.wait_for_writer(self, handover: Handover, node: Node) -> WaitReason? {
  writer = try @writer()
  if handover.follows_move or writer == node or not handover.winner.has(writer) { return none }
  :writer_report(writer)
}

fn Witness.approve(edit self, handover: Handover) {
  proved require every node in 0..max_nodes {
    @permissions[node] is none or handover.winner.has(node)
  }

  proved require if @writer() is some(writer) and writer != handover.opener {
    @permissions[writer] is none
  }

  proved require all_hear_each_other(@candidates, handover.winner)
  proved require handover.winner.has(handover.opener) and @has_newest(handover.opener)

  claim has_next_number(old @record, @record) and @record.epoch > old @record.epoch
  claim identical(self, Witness {
    ..old self,
    record: Record {
      ..old @record,
      epoch: @record.epoch,
      group: handover.winner,
      opener: handover.opener,
      has_ended: false,
    },
    polled: Group {},
    pending_move: none,
  })

  @record.epoch = @record.next_epoch()
  @record.group = handover.winner
  @record.opener = handover.opener
  @record.has_ended = false
  @polled = Group {}
  @pending_move = none
}

// ## Stopping and carrying on

// A node outside the best group has to stop. A member only gets here if that group has the epoch.
fn Witness.answer(
  edit self,
  survey: Survey,
  node: Node,
  winner: Group,
  now: MonotonicTime,
) -> Verdict {
  proved require if winner.has(node) {
    @record.group == winner
      and @can_use_epoch()
      and holds_copy_of(@candidates, winner, @record.newest)
  }

  if winner.has(node) { return @renew(node, :best_group, now) }
  :stop(survey.why_excluded(node, winner), @record.epoch, winner)
}

fn Witness.renew(edit self, node: Node, reason: CarryOnReason, now: MonotonicTime) -> Verdict {
  proved require @record.group.has(node)
  proved require @record.newest.epoch == @record.epoch
    or (@record.opener is some(opener) and @has_newest(opener))
  proved require holds_copy_of(@candidates, @record.group, @record.newest)

  // These say all that it does, so that decide's proof needn't look inside.
  claim @is_answer_to_member(node, reason, result)
  claim identical(self, Witness { ..old self, permissions: @permissions })
  claim every other in 0..max_nodes {
    is_renewed = other == node and result is :carry_on(_, _, _, _, _)
    @permissions[other]
      == if is_renewed { slow_clock_end(now, @lease) } else { old @permissions[other] }
  }

  // A writer that had lost writes would give new ones the same versions, even if it first copied
  // from a follower, since another may be further on.
  Record { epoch, newest, .. } = @record
  if node == @writer() and not @survey().is_up_to_date(node) {
    return :wait(:writer_behind(newest))
  }

  // Nothing may be written in an epoch until the saved `newest` has reached it. Otherwise the group
  // could write and then vanish, and a node that it had left behind would still look up to date.
  if not @is_in_step(node) { return :wait(@step_into_epoch(node)) }

  @permissions[node] = now + with_margin(@lease)
  :carry_on(reason, epoch, @record.group, @lease, @writer())
}

// Returns whether the epoch is open, and this node's copy has joined it.
fn Witness.is_in_step(self, node: Node) -> Bool {
  @record.newest.epoch == @record.epoch and @candidates[node]?.version.epoch == @record.epoch
}

// Says how a member gets in step with a new epoch. Only the opener marks its own copy, so that the
// epoch has one history. The others wait for that, since until then it may still be writing.
fn Witness.step_into_epoch(self, node: Node) -> WaitReason {
  Record { epoch, group, newest, .. } = @record
  if newest.epoch == epoch { return :catch_up(epoch, group, @source_in(group)) }
  opener = @record.opener else panic("an epoch that can't be opened is given up")
  if node == opener { :open_epoch(epoch, group) } else { :opening(epoch, opener) }
}

fn Witness.source_in(self, group: Group) -> Node {
  @survey().source_in(group) else panic("a group that can win has an up-to-date copy")
}
