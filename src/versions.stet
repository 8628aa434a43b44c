// How fresh a node's copy of the data is.

// The number of an approved group. The first is 1.
pub type Epoch = Int where it >= 0

// A count that only grows as data is written, such as an index in a log.
pub type Position = Int where it >= 0

// `epoch` is the latest one that the copy has been brought in step with. Without it, the writes of
// a node that was cut off could pass for newer than those of the group that replaced it.
pub data Version { epoch: Epoch = 0, position: Position = 0 }

// Returns whether a copy at this version has everything that one at `other` has.
pub fn Version.covers(self, other: Version) -> Bool {
  @epoch >= other.epoch and @position >= other.position
}
