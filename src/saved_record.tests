const abc = cluster.parse("a,b,c")

// a and c are in epoch 3, which c opened.
const record = Record {
  epoch: 3,
  group: groups.of_names(abc, ["a", "c"]),
  opener: 2,
  newest: Version { epoch: 3, position: 120 },
  longest_lease: 5s,
}

test "the epoch carries on when the list is reordered, added to, or loses a node outside the group" {
  roster = cluster.parse(each("a,b,c", "c,b,a", "d,c,a=5,b", "c,a"))
  read = from_saved(roster, to_saved(abc, record))
  expect read.group.names(roster).sorted() == ["a", "c"]
  expect read.opener == roster.find("c")
  expect Record { ..read, group: record.group, opener: record.opener } == record
}

test "the epoch ends when a member is taken off the list, and stays ended if it's put back" {
  roster = cluster.parse(each("a,b", "b,c", "d"))
  read = from_saved(roster, to_saved(abc, record))
  expect read.has_ended and read.epoch == 3 and read.newest == record.newest
  expect from_saved(abc, to_saved(roster, read)).has_ended
}

test "nobody takes the place of an opener that's taken off the list, even if it's put back" {
  roster = cluster.parse("a,b")
  read = from_saved(roster, to_saved(abc, record))
  expect read.opener is none
  expect from_saved(abc, to_saved(roster, read)).opener is none
}

expect from_saved(abc, SavedRecord {}) == Record {}
