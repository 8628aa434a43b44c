// Sets of a cluster's nodes.
import ./cluster { Cluster, Name, Node, max_nodes }

// Bit n is set if node n is a member.
pub data Group { bits: u16 = 0 }

pub fn Group.has(self, node: Node) -> Bool { ((@bits >> node) & 1) == 1 }

pub fn Group.is_empty(self) -> Bool {
  claim result == every node in 0..max_nodes { not @has(node) }

  @bits == 0
}

pub fn Group.is_within(self, whole: Group) -> Bool {
  claim result == every node in 0..max_nodes { not @has(node) or whole.has(node) }

  (@bits & ~whole.bits) == 0
}

pub fn Group.add(edit self, node: Node) {
  claim every other: Node { @has(other) == (other == node or (old self).has(other)) }

  @bits |= u16(1) << node
}

pub fn Group.remove(edit self, node: Node) {
  claim every other: Node { @has(other) == (other != node and (old self).has(other)) }

  @bits &= ~(u16(1) << node)
}

pub proof fn same_members_are_equal(one: Group, other: Group) {
  require every node in 0..max_nodes { one.has(node) == other.has(node) }

  claim one == other
}

// Returns the group of the nodes that pass a test.
pub fn matching(passes: pure fn(Node) -> Bool) -> Group {
  claim every node in 0..max_nodes { result.has(node) == passes(node) }

  var group = Group {}
  for node in 0..max_nodes {
    if passes(node) { group.add(node) }
  }

  group
}

// Returns the group of the cluster's nodes that are named.
pub fn of_names(cluster: Cluster, names: [Str]) -> Group {
  claim every node in 0..max_nodes {
    result.has(node) == (cluster.voters.get(node) is some(voter) and names.has(voter.name))
  }

  matching(node => cluster.voters.get(node) is some(voter) and names.has(voter.name))
}

// The list has the name of each member that's in the cluster, and no other.
pub spec fn Group.is_named_by(self, cluster: Cluster, names: [Name]) -> Bool {
  every node, voter in cluster.voters { names.has(voter.name) == @has(node) }
    and every name in names { cluster.lists(name) }
}

pub fn Group.names(self, cluster: Cluster) -> List<Name> {
  claim @is_named_by(cluster, result)

  var names = List<Name>()
  for node, voter in cluster.voters {
    if @has(node) { names.push(voter.name) }
  }

  names
}

test "a group names its members in the cluster's order" {
  roster = cluster.parse("c,b,a")
  expect matching(node => node == 0 or node == 2).names(roster) == ["c", "a"]
  expect matching(_ => false).is_empty()
  expect matching(node => node == 15).has(15)
}
