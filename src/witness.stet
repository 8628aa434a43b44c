// Decides which nodes have permission to serve. Nothing here waits or reads a clock.
//
// This file has the witness's state and the requests that change it, and witness_decisions.stet
// works out the answer to a report. witness_rules.stet has the rules that the answer is proved to
// keep, in terms that witness_terms.stet defines.
part witness_decisions, witness_rules, witness_terms

import ./cluster { Cluster, Node, max_nodes }
import ./groups { Group }
import ./ranking { Candidate, Survey, all_hear_each_other, holds_copy_of }
import ./records {
  Record, can_exist, has_next_number, has_no_early_group, has_unreachable_newest, is_approval,
}
import ./verdicts { CarryOnReason, Verdict, WaitReason }
import ./versions { Epoch, Loss, Position, Version, reaches }

// How long a node's permission lasts, and how long its report counts.
pub type Lease = Duration where 10ms <= it <= 1h, "has to be from 10ms to 1h"

// A node named an epoch that this witness hasn't reached.
pub data UnknownEpoch {}

// Why a loss wasn't accepted.
pub type LossRefusal = no_epoch | not_stuck | wrong_version

// Why the writer wasn't moved.
pub type MoveRefusal = no_writer | not_a_member

// An operator has named this member as the next epoch's writer.
pub data Move { to: Node, accepted_at: MonotonicTime }

// When something ends, for each node that has it.
pub type Deadlines = [MonotonicTime?; max_nodes]

pub type Witness {
  pub readonly cluster: Cluster,
  pub readonly lease: Lease,
  pub readonly has_one_writer: Bool,
  pub readonly record: Record,
  // Permission that was given before the witness started has run out by this time.
  pub readonly starting_until: MonotonicTime,
  // A lull is counted from the latest report that was taken in, or else from the start.
  pub readonly lull_begins_at: MonotonicTime,
  // Each node's latest report, until that expires or is withdrawn.
  pub readonly candidates: [Candidate?; max_nodes] = [none; max_nodes],
  // When that report expires. This is none only if the node hasn't reported since the start.
  current_until: Deadlines = [none; max_nodes],
  // When each node's permission runs out.
  pub readonly permissions: Deadlines = [none; max_nodes],
  // After a lull, no change settles without a node's report until this time.
  awaited_until: Deadlines = [none; max_nodes],
  // A refused report starts a hold, in which no change settles. This is when each node's ends.
  holding_until: Deadlines = [none; max_nodes],
  // The nodes that have reported since a change of group first seemed to be needed.
  polled: Group = Group {},
  // The nodes whose latest report was answered with STOP.
  pub readonly told_to_stop: Group = Group {},
  pub readonly pending_move: Move? = none,  // A restart forgets it.
}
  // **One side only.** No node outside the approved group has permission.
  claim every node in 0..max_nodes { @permissions[node] is none or @record.group.has(node) }
  claim @record.fits(@cluster)
  // Only listed nodes have reports, and each counts for its listed weight.
  claim every node in 0..max_nodes {
    if @candidates[node] is some(candidate) {
      @cluster.voters.get(node)?.weight == candidate.weight
    }
  }
  // No report is ahead of the epochs used so far, so a kept version can't be either.
  claim every node in 0..max_nodes {
    if @candidates[node] is some(candidate) {
      candidate.version.epoch
        <= if @record.epoch == 0 { @record.newest.epoch } else { @record.epoch }
    }
  }
  // While a move is pending, the epoch has ended, and its writer is another member.
  claim if @pending_move is some(move) {
    @record.has_ended
      and @record.group.has(move.to)
      and @writer() is some(writer)
      and writer != move.to
  }
  // Nothing else starts a move or changes it, and it lasts just until the next epoch is approved.
  claim every method except [move_writer] {
    @pending_move == if @record.epoch == old @record.epoch { old @pending_move } else { none }
  }
  // Only a report ends a lull, and nothing but a STOPPED cuts short the wait after one.
  claim every method except [report, take_in, end_lull] { @lull_begins_at == old @lull_begins_at }
  claim every method except [report, take_in] { @current_until == old @current_until }
  claim every method except [report, take_in, end_lull, confirm_stop] {
    @awaited_until == old @awaited_until
  }
  // Only a report starts or ends a hold for an unknown epoch.
  claim every method except [report, take_in] { @holding_until == old @holding_until }
  claim every method { @cluster == old @cluster and @lease == old @lease }
  claim every method { @has_one_writer == old @has_one_writer }
  claim every method { @starting_until == old @starting_until }
  // An epoch never changes its opener.
  claim every method {
    is_approval(old @record, @record) or @record.opener == old @record.opener
  }
  // Once a group has been approved, only an accepted loss lowers the newest version.
  claim every method except [accept_loss] {
    old @record.epoch == 0 or reaches(@record.newest, old @record.newest)
  }
  // Nor does that get ahead of the approved epoch, where no member's copy could reach it.
  claim every method {
    if not has_unreachable_newest(old @record) { not has_unreachable_newest(@record) }
  }

// Starts from what was saved. It isn't known who has permission, even with a new record, since this
// witness may be replacing another.
pub fn Witness.new(
  cluster: Cluster,
  lease: Lease,
  record: Record,
  now: MonotonicTime,
  has_one_writer: Bool = false,
) -> Witness {
  proved require record.fits(cluster)

  claim result.cluster == cluster and result.lease == lease
  claim result.has_one_writer == has_one_writer and result.pending_move is none
  claim result.starting_until == slow_clock_end(now, max(lease, record.longest_lease))
  claim result.record
    == if record.epoch > 0 {
      record
    } else {
      Record { ..record, longest_lease: max(lease, record.longest_lease) }
    }

  claim result.polled.is_empty() and result.lull_begins_at == now
  claim every node in 0..max_nodes {
    result.candidates[node] is none
      and result.current_until[node] is none
      and result.awaited_until[node] is none
      and result.holding_until[node] is none
  }

  // A lease only has to be saved once a report is taken in. But a witness that has approved nothing
  // may be replacing another, and then its lease stands for that one's.
  longest_lease = max(lease, record.longest_lease)
  Witness {
    cluster,
    lease,
    has_one_writer,
    record: if record.epoch > 0 { record } else { Record { ..record, longest_lease } },
    starting_until: now + with_margin(longest_lease),
    lull_begins_at: now,
  }
}

// The witness waits a tenth longer than a node is told, in case the node's clock runs slow.
fn with_margin(lease: Duration) -> Duration { lease + lease / 10 }

fn is_running(deadline: MonotonicTime?, now: MonotonicTime) -> Bool {
  deadline is some(end) and now < end
}

// An epoch's writer is the node that was chosen to open it. Where there was no opener, earlier
// builds saved the first-listed node, so one that isn't a member doesn't count.
pub fn Witness.writer(self) -> Node? {
  claim every node in 0..max_nodes {
    (result == node) == (@has_one_writer and @record.opener == node and @record.group.has(node))
  }

  opener = try @record.opener
  if @has_one_writer and @record.group.has(opener) { opener } else { none }
}

// Takes in a node's report, and tells that node what to do. `mark` is how much of its copy the node
// wants protected.
pub fn Witness.report(
  edit self,
  node: Node,
  hears: Group,
  version: Version,
  mark: Position,
  now: MonotonicTime,
) -> Verdict {
  require node < @cluster.voters.size, mark <= version.position

  spec before = old self
  spec was = before.record

  // **Refusals.** Every report is answered. One is refused only for its epoch, and then only starts
  // a hold. That lasts for a lease, or until one of the node's reports is taken in.
  claim terminates
  claim never panics except [Record.next_epoch]
  claim succeeds == can_exist(was, version.epoch)
  claim if fails {
    identical(self, Witness { ..before, holding_until: @holding_until })
  }

  claim @has_set_hold(before, node, if fails { now + @lease } else { none })

  // **Taking it in.** Any other report counts, whatever it's told.
  claim if succeeds { @has_noted_report(before, node, hears, version, now) }
  claim if succeeds { @has_noted_lull(before, now) }
  claim if succeeds { before.takes_in(version, mark, @record.newest) }
  claim if succeeds { @record.longest_lease == before.lease_to_save(now) }

  // **One side only.** By an approval, the permission of every excluded node has ended.
  claim if is_approval(was, @record) { before.has_fenced(@record.group, now) }
  claim if succeeds { @notes_permission(before, node, result, now) }
  claim if succeeds { @keeps_one_writer(before, node, result, now) }

  // **No lost writes.** By the time that a node may carry on, no copy is up to date unless it has
  // all that the node reported, or with one writer marked, and has been in step with this epoch.
  claim if succeeds and result is :carry_on(_, epoch, _, _, _) {
    version.epoch == epoch
      and @record.newest.epoch == epoch
      and @record.newest.position >= if @has_one_writer { mark } else { version.position }
  }

  // **Handovers.** When one happens, and which group and opener it's to.
  claim if succeeds { @uses_sound_group(was, result) }
  claim if succeeds { @polls_each_node_once(before, node) }
  claim if succeeds { @hands_over_when_due(before, node, result, now) }
  claim if succeeds { @begins_epochs_rightly(before, now) }

  // **Answers.** Who is told what, and for which reason.
  claim if succeeds { @tells_who_joins(was, node, result) }
  claim if succeeds { @tells_who_carries_on(before, node, result, now) }
  claim if succeeds { @tells_who_stops(before, node, result, now) }
  claim if succeeds {
    every other in 0..max_nodes {
      @told_to_stop.has(other)
        == if other == node { result is :stop(_, _, _) } else { before.told_to_stop.has(other) }
    }
  }

  // A node that's ahead suggests that this witness has lost epochs, and would use them again.
  if not @record.knows_epoch(version.epoch) {
    @holding_until[node] = now + @lease
    fail UnknownEpoch {}
  }

  @take_in(node, hears, version, mark, now)
  verdict = @decide(node, now)
  if verdict is :stop(_, _, _) { @told_to_stop.add(node) } else { @told_to_stop.remove(node) }
  verdict
}

// Takes in a node's promise that it has stopped, and will never again serve in `epoch` or an
// earlier one. `version` is where its copy ended up. A confirmation that's late or repeated does no
// harm, since any permission that the node is given after it is for a later epoch.
pub fn Witness.confirm_stop(edit self, node: Node, epoch: Epoch, version: Version, mark: Position) {
  require mark <= version.position

  spec was = (old self).record
  spec is_current = epoch == was.epoch and was.group.has(node)

  claim succeeds == (can_exist(was, epoch) and can_exist(was, version.epoch))
  claim if fails { identical(self, old self) }

  // It ends only this node's permission, and only along with the epoch that the node gave up.
  claim every other in 0..max_nodes {
    @permissions[other]
      == if succeeds and is_current and other == node { none } else { old @permissions[other] }
  }

  // It withdraws only this member's report, and only if the member stopped of its own accord. If
  // there was a report to withdraw, even an expired one, the member is no longer awaited.
  claim @polled == old @polled and @told_to_stop == old @told_to_stop
  claim every other in 0..max_nodes {
    is_withdrawn = succeeds and is_current and other == node and not @told_to_stop.has(node)
    ends_wait = is_withdrawn and @current_until[node] is not none
    @candidates[other] == (if is_withdrawn { none } else { old @candidates[other] })
      and @awaited_until[other] == if ends_wait { none } else { old @awaited_until[other] }
  }

  claim @record.has_ended == (was.has_ended or (succeeds and is_current))
  claim not is_approval(was, @record) and @record.longest_lease == was.longest_lease

  // Its version counts, even if the confirmation is late or comes from outside the group.
  claim if succeeds { (old self).takes_in(version, mark, @record.newest) }

  if not @record.knows_epoch(max(epoch, version.epoch)) { fail UnknownEpoch {} }
  @record.learn_of(version, @protected_position(version, mark))
  if epoch == @record.epoch and @record.group.has(node) {
    @record.has_ended = true
    @permissions[node] = none

    // A node that stops unasked may be shutting down, so it isn't chosen until it reports again.
    // One that's only obeying keeps its report, or those who lost could never be ranked together.
    if not @told_to_stop.has(node) {
      @candidates[node] = none
      if @current_until[node] is not none { @awaited_until[node] = none }
    }
  }
}

// Gives up the newest version, which no reporting node has, for the best copy that one does have.
pub fn Witness.accept_loss(edit self, loss: Loss, now: MonotonicTime) {
  spec before = old self
  spec was = before.record
  spec is_stuck = every node in 0..max_nodes {
    not (before.shown_version(node, now) is some(version) and reaches(version, was.newest))
  }

  spec is_reported = any node in 0..max_nodes { before.shown_version(node, now) == loss.kept }
  spec is_overtaken = any node in 0..max_nodes {
    before.shown_version(node, now) is some(version)
      and reaches(version, loss.kept)
      and (version.epoch > loss.kept.epoch or version.position > loss.kept.position)
  }

  // The answer is the first of these that applies, and a refusal changes nothing.
  claim never panics
  claim if fails { identical(self, old self) }
  claim if was.epoch == 0 {
    fails LossRefusal.no_epoch
  } else if not is_stuck {
    fails LossRefusal.not_stuck
  } else if loss.lost != was.newest or not is_reported or is_overtaken {
    fails LossRefusal.wrong_version
  } else {
    succeeds
  }

  // The newest goes from `lost` to `kept`, the epoch ends, and settling starts afresh.
  claim if succeeds {
    @record == Record { ..was, newest: loss.kept, has_ended: true } and @polled.is_empty()
  }

  // **One side only.** No permission or report is touched.
  claim @permissions == old @permissions and @candidates == old @candidates
  claim @told_to_stop == old @told_to_stop

  if @record.epoch == 0 { fail LossRefusal.no_epoch }
  if @has_current_report(now, version => version.covers(@record.newest)) {
    fail LossRefusal.not_stuck
  }

  Loss { lost, kept } = loss
  is_best_copy = @has_current_report(now, version => version == kept)
    and not @has_current_report(now, version => version != kept and version.covers(kept))
  if lost != @record.newest or not is_best_copy { fail LossRefusal.wrong_version }

  // If the epoch went on, new writes would get the versions of those that were given up.
  @record.has_ended = true
  @record.newest = kept
  @polled = Group {}
}

// Ends the epoch, so that the named member can be the next one's writer.
pub fn Witness.move_writer(edit self, name: Str, now: MonotonicTime) {
  spec was = (old self).record
  spec is_member = any node in 0..max_nodes {
    was.group.has(node) and (old @cluster).names_as(node, name)
  }

  // The answer is the first of these that applies, and a refusal changes nothing.
  claim never panics
  claim if fails { identical(self, old self) }
  claim if @writer_in(was) is none {
    fails MoveRefusal.no_writer
  } else if not is_member {
    fails MoveRefusal.not_a_member
  } else {
    succeeds
  }

  // Naming the writer only drops a pending move. Naming another member ends the epoch.
  claim if succeeds {
    if @writer_in(was) is some(writer) and @cluster.names_as(writer, name) {
      @pending_move is none and @record == was
    } else {
      @pending_move is some(move)
        and @cluster.names_as(move.to, name)
        and move.accepted_at == now
        and @record == Record { ..was, has_ended: true }
    }
  }

  // It touches nothing that groups are ranked, settled or fenced by.
  claim identical(self, Witness { ..old self, record: @record, pending_move: @pending_move })

  writer = @writer() else fail MoveRefusal.no_writer
  named = @cluster.find(name) else fail MoveRefusal.not_a_member
  if not @record.group.has(named) { fail MoveRefusal.not_a_member }

  if named == writer {
    @pending_move = none
  } else {
    @record.has_ended = true
    @pending_move = Move { to: named, accepted_at: now }
  }
}

fn Witness.has_current_report(self, now: MonotonicTime, passes: pure fn(Version) -> Bool) -> Bool {
  any node in 0..max_nodes {
    @has_reported_lately(node, now) and @candidates[node] is some(report) and passes(report.version)
  }
}

fn Witness.has_reported_lately(self, node: Node, now: MonotonicTime) -> Bool {
  is_running(@current_until[node], now)
}

// Notes a report that wasn't refused. The claims say all that changes, which keeps report's proof
// within reach.
fn Witness.take_in(
  edit self,
  node: Node,
  hears: Group,
  version: Version,
  mark: Position,
  now: MonotonicTime,
) {
  proved require node < @cluster.voters.size,
    mark <= version.position,
    can_exist(@record, version.epoch)

  spec before = old self

  claim @has_set_hold(before, node, none)
  claim @has_noted_report(before, node, hears, version, now)
  claim @has_noted_lull(before, now)
  claim before.takes_in(version, mark, @record.newest)
  claim @record
    == Record { ..before.record, newest: @record.newest, longest_lease: before.lease_to_save(now) }
  claim @polled == before.polled and @told_to_stop == before.told_to_stop
  claim every other in 0..max_nodes {
    @permissions[other]
      == if before.has_permission(other, now) { before.permissions[other] } else { none }
  }

  @holding_until[node] = none
  @end_lull(now)
  @forget_expired(now)
  @record.allow_for(@lease, is_start_over: now >= @starting_until)
  @record.learn_of(version, @protected_position(version, mark))
  @candidates[node] = Candidate { weight: @cluster.voters[node].weight, hears, version }
  @current_until[node] = now + @lease
}

// If no report has come for more than half a lease, the fault may be the witness's own. So that the
// first node back doesn't win alone, the others get a lease in which to report again.
fn Witness.end_lull(edit self, now: MonotonicTime) {
  if now > @lull_begins_at + @lease / 2 {
    began_at_start = @current_until.all(end => end is none)
    for node in 0..@cluster.voters.size {
      was_current = @candidates[node] is not none and @has_reported_lately(node, @lull_begins_at)
      if was_current or began_at_start { @awaited_until[node] = now + @lease }
    }
  }

  @lull_begins_at = now
}

// Returns whether a refused report of this node's is holding up any change.
pub fn Witness.is_held_up_by(self, node: Node, now: MonotonicTime) -> Bool {
  is_running(@holding_until[node], now)
}

pub fn Witness.forget_expired(edit self, now: MonotonicTime) {
  claim every node in 0..max_nodes {
    @permissions[node]
      == if lasts_past(old @permissions[node], now) { old @permissions[node] } else { none }
  }

  claim every node in 0..max_nodes {
    @candidates[node]
      == if lasts_past(@current_until[node], now) { old @candidates[node] } else { none }
  }

  for node in 0..max_nodes {
    if not @has_reported_lately(node, now) { @candidates[node] = none }
    if not is_running(@permissions[node], now) { @permissions[node] = none }
  }
}

// Returns how much longer a node could have permission for, including any from before a restart.
pub fn Witness.longest_permission(self, node: Node, now: MonotonicTime) -> Duration {
  max(max(@permissions[node] else now, @starting_until), now) - now
}

fn Witness.protected_position(self, version: Version, mark: Position) -> Position {
  if @has_one_writer { mark } else { version.position }
}
