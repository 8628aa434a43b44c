// Follows one CONTINUE through all that can happen afterward, to prove that the witness keeps its
// word across any number of reports, confirmations, accepted losses, moves and restarts. It also
// follows a STOP to its confirmation. The server never runs this.
import ./cluster { Cluster, Name, Node, max_nodes }
import ./groups { Group }
import ./ranking { holds_copy_of }
import ./saved_record { from_saved, to_saved }
import ./verdicts { Verdict }
import ./versions { Epoch, Loss, Position, Version, reaches }
import ./witness { Lease, Witness, slow_clock_end }

// A CONTINUE that answered this node's report of this version.
pub data Grant { name: Name, version: Version, at: MonotonicTime, lease: Duration, is_writer: Bool }

// A witness, at some time after it made a grant.
pub type History {
  grant: Grant,
  witness: Witness,
  now: MonotonicTime,
  // This is the grant's version, or with one writer its mark, until an operator keeps a version
  // that doesn't reach it.
  protected: Version,
  has_confirmed: Bool = false,  // The node has sent STOPPED for the grant's epoch, or a later one.
}
  claim 0 < @grant.version.epoch <= @witness.record.epoch
  claim reaches(@witness.record.newest, @protected)
  claim if @may_be_serving() { @is_waited_for() }
  claim if @may_be_serving() { @is_in(@witness.record.group) or @witness.record.has_ended }
  // While the node may be writing, no other becomes the opener. Either it's still the writer, or a
  // restart has changed that, and nothing is approved until its permission has run out.
  claim if @may_be_writing() and @witness.record.opener is some(opener) {
    @witness.cluster.names_as(opener, @grant.name)
  }
  claim if @may_be_writing() {
    @witness.writer() is not none or @ends_at() <= @witness.starting_until
  }
  claim every method except [accept_loss] { @protected == old @protected }
  // No epoch's number is used again, since each approval has a greater one than the record's.
  claim every method { @witness.record.epoch >= old @witness.record.epoch }

spec fn History.ends_at(self) -> MonotonicTime { slow_clock_end(@grant.at, @grant.lease) }

spec fn History.may_be_serving(self) -> Bool { @now < @ends_at() and not @has_confirmed }

spec fn History.may_be_writing(self) -> Bool { @grant.is_writer and @may_be_serving() }

spec fn History.is_in(self, group: Group) -> Bool {
  any node in 0..max_nodes {
    group.has(node) and @witness.cluster.names_as(node, @grant.name)
  }
}

// The witness has either the permission itself, or the wait after a start. Either way, what it has
// saved would make the next start wait for long enough.
spec fn History.is_waited_for(self) -> Bool {
  is_noted = any node in 0..max_nodes {
    @witness.cluster.names_as(node, @grant.name)
      and @witness.permissions[node] is some(end)
      and end >= @ends_at()
  }

  @ends_at() <= slow_clock_end(@now, @witness.record.longest_lease)
    and ((is_noted and @ends_at() <= slow_clock_end(@now, @witness.lease))
      or @ends_at() <= @witness.starting_until)
}

// Starts a history from any witness, if it answers this report with CONTINUE.
pub fn History.begin(
  take witness: Witness,
  node: Node,
  hears: Group,
  version: Version,
  mark: Position,
  now: MonotonicTime,
) -> History? {
  require node < witness.cluster.voters.size, mark <= version.position
  require witness.record.epoch > 0 or witness.record.group.is_empty()  // State.rules proves this.

  :carry_on(_, _, _, lease, writer) =
    witness.report(node, hears, version, mark, now) else return none
  name = witness.cluster.voters[node].name
  grant = Grant { name, version, at: now, lease, is_writer: writer == node }
  protected = if witness.has_one_writer { Version { ..version, position: mark } } else { version }
  History { grant, witness, now, protected }
}

pub fn History.wait(edit self, time: Duration) {
  require time >= 0s

  @now += time
}

pub fn History.report(
  edit self,
  node: Node,
  hears: Group,
  version: Version,
  mark: Position,
) -> Verdict {
  require node < @witness.cluster.voters.size, mark <= version.position

  // **One side only.** While the node may be serving, no group without it is approved or carries
  // on.
  claim if succeeds and @may_be_serving() {
    if @witness.record.epoch != old @witness.record.epoch { @is_in(@witness.record.group) }
  }

  claim if succeeds and @may_be_serving() and result is :carry_on(_, _, group, _, _) {
    @is_in(group)
  }

  // **One writer.** While the node may be writing, no CONTINUE names any other as the writer.
  claim if succeeds and @may_be_writing() and result is :carry_on(_, _, _, _, some(writer)) {
    @witness.cluster.names_as(writer, @grant.name)
  }

  // **No lost writes.** Any group that carries on has a copy that reaches the protected version. So
  // does any copy that an epoch is opened from, or that a member is told to replace its own with.
  claim if succeeds {
    match result {
      :carry_on(_, _, group, _, _) => holds_copy_of(@witness.candidates, group, @protected)
      :wait(:open_epoch(_, _)) => reaches(version, @protected)
      :wait(:catch_up(_, _, source)) =>
        @witness.candidates[source] is some(member) and reaches(member.version, @protected)
      else => true
    }
  }

  // A member that's still serving in an earlier epoch is never told to carry on with that copy.
  claim if succeeds and result is :carry_on(_, _, _, _, _) { version.epoch >= @grant.version.epoch }

  @witness.report(node, hears, version, mark, @now)
}

pub fn History.confirm_stop(edit self, node: Node, epoch: Epoch, version: Version, mark: Position) {
  require mark <= version.position

  @witness.confirm_stop(node, epoch, version, mark)
  if @witness.cluster.find(@grant.name) == node and epoch >= @grant.version.epoch {
    @has_confirmed = true
  }
}

// History's claims about waiting for the node hold across this, with no exception.
pub fn History.accept_loss(edit self, loss: Loss) {
  @witness.accept_loss(loss, @now)
  if not loss.kept.covers(@protected) { @protected = loss.kept }
}

// They hold across this too, so a move can't make two writers or lose a protected write.
pub fn History.move_writer(edit self, name: Str) { @witness.move_writer(name, @now) }

// Only the saved form survives, and the settings may be anything afterward.
pub fn History.restart(edit self, cluster: Cluster, lease: Lease, has_one_writer: Bool) {
  saved = to_saved(@witness.cluster, @witness.record)
  @witness = Witness(cluster, lease, from_saved(cluster, saved), @now, has_one_writer)
}

// A node reports, and if it's told to stop, it confirms that with the same copy. Returns the
// witness as it would be if the node had ignored the STOP.
pub fn report_and_obey(
  edit witness: Witness,
  node: Node,
  hears: Group,
  version: Version,
  mark: Position,
  now: MonotonicTime,
) -> Witness? {
  require node < witness.cluster.voters.size, mark <= version.position

  // **Obeying costs nothing.** It changes nothing that groups are ranked by.
  claim if succeeds and result is some(ignored) {
    witness.candidates == ignored.candidates
      and witness.record.newest == ignored.record.newest
      and witness.record.group == ignored.record.group
  }

  :stop(_, epoch, _) = witness.report(node, hears, version, mark, now) else return none
  ignored = witness
  witness.confirm_stop(node, epoch, version, mark)
  ignored
}
