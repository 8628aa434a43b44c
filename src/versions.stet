// How fresh a node's copy of the data is.

// The number of an approved group. The first is 1.
pub type Epoch = Int where it >= 0

// A count that only grows as data is written, such as an index in a log.
pub type Position = Int where it >= 0

// `epoch` is the latest one that the copy has been brought in step with. Without it, the writes of
// a node that was cut off could pass for newer than those of the group that replaced it.
pub data Version { epoch: Epoch = 0, position: Position = 0 }

pub fn version_text(version: Version) -> Text { "{version.epoch}:{version.position}" }

// What claims mean by a version reaching another. They don't call `covers`, so that a slip there
// can't change them too.
pub spec fn reaches(version: Version, goal: Version) -> Bool {
  not (version.epoch < goal.epoch or version.position < goal.position)
}

// Returns whether a copy at this version has everything that one at `other` has.
pub fn Version.covers(self, other: Version) -> Bool {
  claim result == reaches(self, other)

  @epoch >= other.epoch and @position >= other.position
}

// What an operator may accept: "give up `lost`, and carry on from `kept`."
pub data Loss { lost: Version, kept: Version }
