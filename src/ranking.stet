// Finds the groups whose members all hear each other, and picks the best of them.
import ./cluster { Node, Weight, max_nodes }
import ./groups { Group }
import ./verdicts { StopReason }
import ./versions { Version, reaches }

// What's known of a node that has a current report.
pub data Candidate { weight: Weight, hears: Group, version: Version }

// Everything that a choice depends on.
pub data Survey {
  candidates: [Candidate?; max_nodes],
  newest: Version,   // the newest data that anyone has reported
  incumbent: Group,  // the group that was approved last
  writer: Node?,     // the current epoch's, if there is one
}

// Groups are compared by these fields, in order.
pub data Rank {
  weight: Int,
  up_to_date_copies: Int,
  is_incumbent: Bool,
  has_writer: Bool,
  // This is greater for the group with the first-listed node that the other lacks.
  precedence: u16,
}

pub Rank is Ordered

// Every member has a report, which names every other member.
pub spec fn all_hear_each_other(candidates: [Candidate?; max_nodes], group: Group) -> Bool {
  every node in 0..max_nodes {
    if group.has(node) {
      candidates[node] is some(member) and every other in 0..max_nodes {
        if group.has(other) and other != node { member.hears.has(other) }
      }
    }
  }
}

pub spec fn holds_copy_of(
  candidates: [Candidate?; max_nodes],
  group: Group,
  newest: Version,
) -> Bool {
  any node in 0..max_nodes {
    group.has(node) and candidates[node] is some(member) and reaches(member.version, newest)
  }
}

// The order of groups, as README.md gives it. It doesn't use Rank, which is how the code keeps it.
pub spec fn Survey.beats(self, one: Group, other: Group) -> Bool {
  if @votes(one) != @votes(other) { return @votes(one) > @votes(other) }
  if @fresh_copies(one) != @fresh_copies(other) { return @fresh_copies(one) > @fresh_copies(other) }
  if one == @incumbent or other == @incumbent { return other != @incumbent }
  if @writer is some(writer) and one.has(writer) != other.has(writer) { return one.has(writer) }
  has_first_listed(one, other)
}

pub spec fn Survey.votes(self, group: Group) -> Int {
  range_list(0, max_nodes).sum(node => @votes_for(group, node))
}

spec fn Survey.votes_for(self, group: Group, node: Node) -> Int {
  if group.has(node) and @candidates[node] is some(member) { member.weight } else { 0 }
}

pub spec fn Survey.fresh_copies(self, group: Group) -> Int {
  range_list(0, max_nodes).count(node => {
    group.has(node) and @candidates[node] is some(member) and reaches(member.version, @newest)
  })
}

// The first-listed node that's in just one of the groups is in `one`.
spec fn has_first_listed(one: Group, other: Group) -> Bool {
  any node in 0..max_nodes {
    one.has(node)
      and not other.has(node)
      and every earlier in 0..node { one.has(earlier) == other.has(earlier) }
  }
}

// The group can win, and it beats every other that can.
pub spec fn Survey.is_best(self, group: Group) -> Bool {
  @can_win(group) and every rival: Group {
    if @can_win(rival) and rival != group { @beats(group, rival) }
  }
}

// The reason is the first test that all of the node's groups fail, of those that README.md lists.
pub spec fn Survey.is_reason_for_losing(
  self,
  reason: StopReason,
  node: Node,
  winner: Group,
) -> Bool {
  can_compete = any own: Group { own.has(node) and @can_win(own) }
  can_match_votes = any own: Group {
    own.has(node) and @can_win(own) and @votes(own) == @votes(winner)
  }

  can_tie = any own: Group {
    own.has(node)
      and @can_win(own)
      and @votes(own) == @votes(winner)
      and @fresh_copies(own) == @fresh_copies(winner)
  }

  match reason {
    :stale_data => not can_compete
    :outweighed => can_compete and not can_match_votes
    :fewer_fresh_copies => can_match_votes and not can_tie
    :lost_tie => can_tie
  }
}

// It's an up-to-date member, and is preferred to every other.
pub spec fn Survey.is_next_opener(self, node: Node, group: Group) -> Bool {
  @can_open(node, group) and every other in 0..max_nodes {
    if other != node and @can_open(other, group) { @is_preferred(node, other) }
  }
}

spec fn Survey.can_open(self, node: Node, group: Group) -> Bool {
  group.has(node) and @candidates[node] is some(member) and reaches(member.version, @newest)
}

// The higher position wins. A tie goes to the old writer, and then to the first listed.
spec fn Survey.is_preferred(self, one: Node, other: Node) -> Bool {
  position = @candidates[one]?.version.position else return false
  other_position = @candidates[other]?.version.position else return true
  if position != other_position { return position > other_position }
  one == @writer or (other != @writer and one < other)
}

fn Survey.is_connected(self, group: Group) -> Bool {
  claim result == all_hear_each_other(@candidates, group)

  for node in 0..max_nodes {
    if not group.has(node) { continue }
    member = @candidates[node] else return false
    var heard = member.hears
    heard.add(node)
    if not group.is_within(heard) { return false }
  }

  true
}

pub fn Survey.is_up_to_date(self, node: Node) -> Bool {
  @candidates[node] is some(candidate) and candidate.version.covers(@newest)
}

// Returns the first member that has an up-to-date copy.
pub fn Survey.source_in(self, group: Group) -> Node? {
  claim (result is not none) == holds_copy_of(@candidates, group, @newest)
  claim if result is some(node) { group.has(node) and @is_up_to_date(node) }

  for node in 0..max_nodes {
    if group.has(node) and @is_up_to_date(node) { return node }
  }

  none
}

// Returns the member that would open the group's next epoch. Unless marks count, all up-to-date
// copies have the same version, so it's the first of them.
pub fn Survey.opener_for(self, group: Group) -> Node? {
  claim (result is not none) == holds_copy_of(@candidates, group, @newest)
  claim every node in 0..max_nodes { (result == node) == @is_next_opener(node, group) }
  claim if result is some(node) { group.has(node) and @is_up_to_date(node) }

  var opener: Node? = none, highest = 0
  for node in 0..max_nodes {
    invariant if opener is some(best) {
      best < node and @can_open(best, group) and @candidates[best]?.version.position == highest
    }

    invariant every other in 0..node {
      if @can_open(other, group) {
        opener is some(best) and (other == best or @is_preferred(best, other))
      }
    }

    if group.has(node) and @is_up_to_date(node) and @candidates[node] is some(member) {
      position = member.version.position
      if opener is none or position > highest or (position == highest and node == @writer) {
        opener = node
        highest = position
      }
    }
  }

  opener
}

pub fn Survey.can_win(self, group: Group) -> Bool {
  claim result
    == (all_hear_each_other(@candidates, group) and holds_copy_of(@candidates, group, @newest))

  @is_connected(group) and @source_in(group) is not none
}

pub fn Survey.rank(self, group: Group) -> Rank {
  claim result.weight == @votes(group) and result.up_to_date_copies == @fresh_copies(group)
  claim result.is_incumbent == (group == @incumbent)
  claim result.has_writer == (@writer is some(writer) and group.has(writer))
  claim result.precedence == group.bits.reverse_bits()

  var weight = 0, up_to_date_copies = 0
  for node in 0..max_nodes {
    if group.has(node) and @candidates[node] is some(member) {
      weight += member.weight
      if @is_up_to_date(node) { up_to_date_copies += 1 }
    }
  }

  Rank {
    weight,
    up_to_date_copies,
    is_incumbent: group == @incumbent,
    has_writer: @writer is some(writer) and group.has(writer),
    precedence: group.bits.reverse_bits(),
  }
}

proof fn rank_follows_the_rules(survey: Survey, one: Group, other: Group) {
  claim (survey.rank(one) > survey.rank(other)) == survey.beats(one, other)
  claim (survey.rank(one) == survey.rank(other)) == (one == other)

  precedence_follows_the_list(one, other)
}

proof fn precedence_follows_the_list(one: Group, other: Group) {
  claim (one.bits.reverse_bits() > other.bits.reverse_bits()) == has_first_listed(one, other)
  claim (one.bits.reverse_bits() == other.bits.reverse_bits()) == (one == other)
}

proof fn part_ranks_no_higher(survey: Survey, part: Group, whole: Group) {
  require part.is_within(whole), all_hear_each_other(survey.candidates, whole)

  claim survey.rank(part) <= survey.rank(whole)

  if part != whole { is_lighter_up_to(survey, part, whole, max_nodes) }
}

proof fn is_lighter_up_to(survey: Survey, part: Group, whole: Group, end: Int) {
  require part.is_within(whole),
    all_hear_each_other(survey.candidates, whole),
    0 <= end <= max_nodes

  spec gap = range_list(0, end).sum(node => survey.votes_for(whole, node))
    - range_list(0, end).sum(node => survey.votes_for(part, node))

  claim gap >= 0
  claim gap > 0 or every node in 0..end { part.has(node) == whole.has(node) }

  if end > 0 { is_lighter_up_to(survey, part, whole, end - 1) }
}

// Returns the best group that can win, or with `including`, the best that has that node in it.
pub fn Survey.best_group(self, including: Node? = none) -> Group? {
  claim if result is some(best) { @can_win(best) and includes(best, including) }
  claim every rival: Group {
    if @can_win(rival) and includes(rival, including) {
      result is some(best) and @rank(rival) <= @rank(best)
    }
  }

  claim if including is none {
    every group: Group { (result == group) == @is_best(group) }
  }

  // No tie-break ever puts a group ahead of one that has more votes.
  claim every rival: Group {
    if @can_win(rival) and includes(rival, including) {
      result is some(best) and @rank(rival).weight <= @rank(best).weight
    }
  }

  // No set of the nodes that have reports has greater bits than all of them together.
  reporting = groups.matching(node => @candidates[node] is not none)
  var best: (Group, Rank)? = none

  for bits in reverse 0..Int(reporting.bits) + 1 {
    invariant if best is some((group, rank)) {
      @can_win(group) and includes(group, including) and rank == @rank(group)
    }

    invariant every rival: Group {
      if rival.bits >= bits and @can_win(rival) and includes(rival, including) {
        best is some((_, rank)) and @rank(rival) <= rank
      }
    }

    group = Group { bits: u16(bits) }

    // A group comes before its parts, so in a healthy cluster this skips nearly everything.
    if best is some((whole, _)) and group.is_within(whole) {
      proof part_ranks_no_higher(self, group, whole)
      continue
    }

    if not includes(group, including) or not @can_win(group) { continue }
    rank = @rank(group)
    if best is some((_, best_rank)) and rank <= best_rank { continue }
    best = (group, rank)
  }

  if best is some((winner, _)) {
    prove every rival: Group {
      if @rank(rival) <= @rank(winner) and rival != winner {
        @beats(winner, rival) and not @beats(rival, winner)
      }
    } by {
      rank_follows_the_rules(self, winner, rival)
    }
  }

  best?.0
}

fn includes(group: Group, required: Node?) -> Bool { group.has(required else return true) }

// Says why a node isn't in `winner`, which has to be the best group.
pub fn Survey.why_excluded(self, node: Node, winner: Group) -> StopReason {
  claim if @is_best(winner) { @is_reason_for_losing(result, node, winner) }

  own = @rank(@best_group(including: node) else return :stale_data)
  winning = @rank(winner)
  if own.weight < winning.weight { return :outweighed }
  if own.up_to_date_copies < winning.up_to_date_copies { :fewer_fresh_copies } else { :lost_tie }
}
