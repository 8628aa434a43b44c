// The cluster's nodes, with their names and weights.

// Choosing a group tries every set of nodes, so each further node would double that work.
pub const max_nodes = 16
const max_weight = 1_000_000

const name_chars = ascii_set_where(c => c is 'a'..='z' | '0'..='9' | '-' | '_' | '.')

pub type Name = Text
  where 1 <= it.size <= 253 and it[0] != '-' and it.skip(0, name_chars) == it.size

pub type Weight = Int where 1 <= it <= max_weight

// A node's position in the cluster's list.
pub type Node = Int where 0 <= it < max_nodes

pub data Voter { name: Name, weight: Weight }

pub type Cluster { pub readonly voters: List<Voter> } where 1 <= voters.size <= max_nodes
  // No two nodes have the same name.
  claim every later in 0..@voters.size {
    every earlier in 0..later { @voters[earlier].name != @voters[later].name }
  }

// Returns whether the list has this name at this node's position.
pub spec fn Cluster.names_as(self, node: Int, name: Str) -> Bool {
  @voters.get(node) is some(voter) and voter.name == name
}

pub spec fn Cluster.lists(self, name: Str) -> Bool {
  any voter in @voters { voter.name == name }
}

pub table BadCluster | message: Literal {
  bad_name           | "a name has only a-z, 0-9, '.', '_' and '-', and doesn't begin with '-'"
  bad_weight         | "a weight is a number from 1 to 1000000"
  repeated_name      | "a node is listed twice"
  too_many_nodes     | "a cluster has at most 16 nodes"
}

// Reads a list such as "a=2,b,c". A weight that's left out is 1.
pub fn parse(text: Str) -> Cluster {
  var voters = List<Voter>()
  for entry in text.split(',') {
    (name_text, weight_text) = entry.cut('=')
    name = Name.of(name_text) else fail BadCluster.bad_name
    weight = parse_weight(weight_text else "1") else fail BadCluster.bad_weight
    if voters.any(voter => voter.name == name) { fail BadCluster.repeated_name }
    if voters.size == max_nodes { fail BadCluster.too_many_nodes }
    voters.push(Voter { name, weight })
  }

  Cluster { voters }
}

fn parse_weight(text: Str) -> Weight? { Weight.of(try text.parse_digits(10)) }

pub fn Cluster.find(self, name: Str) -> Node? {
  claim every node in 0..max_nodes { (result == node) == @names_as(node, name) }

  try @voters.find_where(voter => voter.name == name)
}
