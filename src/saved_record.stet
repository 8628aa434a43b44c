// The form in which the witness's record is saved.
import ./cluster { Cluster, Name }
import ./groups { Group }
import ./records { Record }
import ./versions { Epoch, Version }

// A Record as it's saved. It names its members, since the list of nodes may change between runs.
pub data SavedRecord {
  epoch: Epoch = 0,
  members: List<Name> = [],
  opener: Name? = none,
  has_ended: Bool = false,
  newest: Version = Version {},
  longest_lease: Duration = 0s,
}

// It has all that's in the record, with names in place of positions.
pub spec fn SavedRecord.describes(self, cluster: Cluster, record: Record) -> Bool {
  @epoch == record.epoch
    and record.group.is_named_by(cluster, @members)
    and @members.is_empty() == (record.group == Group {})
    and (@opener is none) == (record.opener is none)
    and (if @opener is some(name) and record.opener is some(node) { cluster.names_as(node, name) })
    and @has_ended == record.has_ended
    and @newest == record.newest
    and @longest_lease == record.longest_lease
}

pub fn to_saved(cluster: Cluster, record: Record) -> SavedRecord {
  proved require record.fits(cluster)

  claim result.describes(cluster, record)

  SavedRecord {
    epoch: record.epoch,
    members: record.group.names(cluster),
    opener: if record.opener is some(node) { cluster.voters[node].name } else { none },
    has_ended: record.has_ended,
    newest: record.newest,
    longest_lease: record.longest_lease,
  }
}

pub fn from_saved(cluster: Cluster, saved: SavedRecord) -> Record {
  claim result.fits(cluster)
  claim if saved.members.is_empty() { result.group == Group {} }
  claim result.epoch == saved.epoch
    and result.newest == saved.newest
    and result.longest_lease == saved.longest_lease

  // The members and the opener are the same nodes, wherever they now are in the list.
  claim every node, voter in cluster.voters {
    result.group.has(node) == saved.members.has(voter.name)
      and (result.opener == node) == (saved.opener == voter.name)
  }

  // The epoch carries on just if it hadn't ended, and all of its members are still listed.
  claim result.has_ended
    == (saved.has_ended or not every name in saved.members { cluster.lists(name) })

  // A member that has been taken off the list may still have permission. Ending the epoch makes the
  // others wait for that to run out.
  has_lost_member = saved.members.any(name => cluster.find(name) is none)
  opener = if saved.opener is some(name) { cluster.find(name) } else { none }
  Record {
    epoch: saved.epoch,
    group: groups.of_names(cluster, saved.members.map(name => name[..])),
    opener,  // If there's none, the epoch is 0 or has ended.
    has_ended: saved.has_ended or has_lost_member,
    newest: saved.newest,
    longest_lease: saved.longest_lease,
  }
}

// With the same list of nodes, a record reads back exactly as it was.
pub proof fn reads_back(cluster: Cluster, record: Record) {
  require record.fits(cluster)

  claim from_saved(cluster, to_saved(cluster, record)) == record

  spec saved = to_saved(cluster, record)
  spec read = from_saved(cluster, saved)
  groups.same_members_are_equal(read.group, record.group)
}
