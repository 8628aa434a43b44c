// What the witness has to remember across a restart.
import ./cluster { Cluster, Node, max_nodes }
import ./groups { Group }
import ./versions { Epoch, Position, Version }

// This leaves room to count on from any epoch that a new witness is told of.
const max_inherited_epoch = 1 << 62

// A lost witness may have approved later epochs than any that the remaining copies have joined, so
// its replacement skips this many. With one number for two epochs, a copy from the earlier could
// pass for newer than one from the later.
const epochs_to_skip = 1_000_000_000

pub data Record {
  epoch: Epoch = 0,  // This is 0 until the first group is approved.
  group: Group = Group {},
  opener: Node? = none,     // the member whose copy the epoch starts from, until it's unlisted
  has_ended: Bool = false,  // No more permission is given in this epoch.
  newest: Version = Version {},
  longest_lease: Duration = 0s,  // of any permission that may not have run out
}

// A witness that has approved nothing yet may be replacing another, so it takes the nodes' word.
pub fn Record.knows_epoch(self, epoch: Epoch) -> Bool {
  epoch <= if @epoch == 0 { max_inherited_epoch } else { @epoch }
}

// This would take nearly 2^62 approvals to overflow.
pub fn Record.next_epoch(self) -> Epoch {
  is_replacement = @epoch == 0 and @newest.epoch > 0
  if is_replacement { @newest.epoch + epochs_to_skip } else { @epoch + 1 }
}

// Once a group is approved, neither part of `newest` goes back, so a copy that takes on a new epoch
// without the data doesn't count. Before that, the longest copy of the latest epoch is the newest.
pub fn Record.learn_of(edit self, version: Version, protected: Position) {
  if @epoch == 0 {
    if (version.epoch, version.position) > (@newest.epoch, @newest.position) { @newest = version }
  } else if version.covers(@newest) {
    @newest = Version { epoch: version.epoch, position: max(@newest.position, protected) }
  }
}

// This run may now give permission. Once the start's wait is over, any from earlier runs has ended.
pub fn Record.allow_for(edit self, lease: Duration, is_start_over: Bool) {
  @longest_lease = if is_start_over { lease } else { max(@longest_lease, lease) }
}

// ## Terms that claims use

// Every node that the record mentions is in the cluster, so it has a name to be saved by.
pub spec fn Record.fits(self, cluster: Cluster) -> Bool {
  (if @opener is some(opener) { opener < cluster.voters.size })
    and every node in cluster.voters.size..max_nodes { not @group.has(node) }
}

pub spec fn is_approval(before: Record, after: Record) -> Bool {
  after.epoch != before.epoch or after.group != before.group
}

// Epochs go up one at a time, so a replacement's first is a billion approvals ahead of the copies.
pub spec fn has_next_number(before: Record, after: Record) -> Bool {
  is_replacement = before.epoch == 0 and after.newest.epoch > 0
  after.epoch == if is_replacement { after.newest.epoch + 1_000_000_000 } else { before.epoch + 1 }
}

// A node could have been told of this epoch, by this witness or by one that it's replacing.
pub spec fn can_exist(record: Record, epoch: Epoch) -> Bool {
  epoch <= record.epoch or (record.epoch == 0 and epoch <= 1 << 62)
}

// No group comes before the first epoch. State.rules proves this of every record that's saved.
pub spec fn has_no_early_group(record: Record) -> Bool {
  record.epoch > 0 or record.group.is_empty()
}

pub spec fn has_unreachable_newest(record: Record) -> Bool {
  0 < record.epoch < record.newest.epoch
}
