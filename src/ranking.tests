const newest = Version { epoch: 2, position: 100 }

// Nodes are letters here, so "ab" is the group of nodes 0 and 1.
fn group_of(letters: Str) -> Group { groups.matching(node => letters.has(u8(node) + 'a')) }

fn node(hears: Str, weight: Weight = 1, version: Version = newest) -> Candidate? {
  Candidate { weight, hears: group_of(hears), version }
}

fn stale(hears: Str, weight: Weight = 1) -> Candidate? {
  node(hears, weight, Version { epoch: 2, position: 99 })
}

fn survey_of(nodes: [Candidate?], incumbent: Str = "", writer: Node? = none) -> Survey {
  var survey = Survey {
    candidates: [none; max_nodes],
    newest,
    incumbent: group_of(incumbent),
    writer,
  }

  for at, candidate in nodes { survey.candidates[at] = candidate }
  survey
}

fn winner(nodes: [Candidate?], incumbent: Str = "", writer: Node? = none) -> Group? {
  survey_of(nodes, incumbent, writer).best_group()
}

test "the heavier side of a split wins" {
  expect winner([node(""), node("c"), node("b")]) == group_of("bc")
  expect winner([node("", weight: 3), node("c"), node("b")]) == group_of("a")
}

test "a link that works one way doesn't count" {
  expect winner([node("bc"), node("c"), node("ab")], incumbent: "bc") == group_of("bc")
  expect winner([node("b"), node("c"), node("a")]) == group_of("a")
}

test "of two groups that overlap, one wins" {
  expect winner([node("b"), node("ac"), node("b", weight: 2)]) == group_of("bc")
}

test "a node that has no report is left out, even if the others hear it" {
  expect winner([none, node("ac"), node("ab")]) == group_of("bc")
}

test "a group with no up-to-date copy loses to any that has one" {
  expect winner([stale("b", weight: 9), stale("a", weight: 9), node("")]) == group_of("c")
  expect winner([stale("b"), stale("a")]) is none
  expect winner([]) is none
}

test "a copy from an earlier epoch isn't up to date, however long it is" {
  expect winner([node("", version: Version { epoch: 1, position: 500 })]) is none
}

test "weight comes first, then fresh copies, then the incumbent, and then the cluster's order" {
  expect winner([node("b"), node("a"), node("d"), stale("c", weight: 2)]) == group_of("cd")
  expect winner([node("b"), stale("a"), node("d"), node("c")], incumbent: "ab") == group_of("cd")
  expect winner([node("b"), node("a"), node("d"), node("c")], incumbent: "cd") == group_of("cd")
  expect winner([node("d"), node("c"), node("b"), node("a")]) == group_of("ad")
}

test "the writer breaks a tie after the incumbent, and before the cluster's order" {
  pairs = [node("b"), node("a"), node("d"), node("c")]
  expect winner(pairs, writer: 3) == group_of("cd")
  expect winner(pairs, incumbent: "ab", writer: 3) == group_of("ab")
  expect winner([node("b"), node("a"), stale("d"), node("c")], writer: 3) == group_of("ab")
}

test "the longest up-to-date copy opens an epoch, then the old writer's, and then the first" {
  longer = node("", version: Version { epoch: 2, position: 105 })
  left_behind = node("", version: Version { epoch: 1, position: 500 })
  nodes = [node(""), longer, longer, longer, left_behind]
  expect survey_of(nodes).opener_for(group_of("abcde")) == 1
  expect survey_of(nodes, writer: each(0, 1, 4)).opener_for(group_of("abcde")) == 1
  expect survey_of(nodes, writer: 2).opener_for(group_of("abcde")) == 2
  expect survey_of(nodes, writer: 2).opener_for(group_of("ae")) == 0
}

test "the largest cluster can win as a whole" {
  everyone = "abcdefghijklmnop"
  expect winner(List.filled(max_nodes, node(everyone, weight: 1_000_000))) == group_of(everyone)
}

test "the search can be limited to one node's groups" {
  survey = survey_of([node(""), node("c"), node("b"), stale("")])
  expect survey.best_group(including: 0) == group_of("a")
  expect survey.best_group(including: 3) is none
}

test "a node is told why its best group lost" {
  survey = survey_of([
    node("b"),
    node("a"),
    node("d"),
    stale("c"),
    node(""),
    stale("", weight: 9),
    node("", weight: 2),
    node("i"),
    node("h"),
  ])
  expect survey.best_group() == group_of("ab")
  expect survey.why_excluded(3, group_of("ab")) == :fewer_fresh_copies
  expect survey.why_excluded(4, group_of("ab")) == :outweighed
  expect survey.why_excluded(5, group_of("ab")) == :stale_data
  expect survey.why_excluded(7, group_of("ab")) == :lost_tie
}
