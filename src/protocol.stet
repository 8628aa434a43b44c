// The text of requests and replies. README.md describes it.
import ./cluster { Cluster, Name, Node, max_nodes }
import ./groups { Group }
import ./verdicts { Verdict, WaitReason }
import ./versions { Epoch, Loss, Position, Version, version_text }
import ./witness { Witness }

// `mark` is how much of its copy the node wants protected.
pub type Request =
  | report(version: Version, mark: Position, hears: Group)
  | stopped(epoch: Epoch, version: Version, mark: Position)
  | accept_loss(Loss)
  | move_writer(Name)
  | status

// ## Requests

spec fn is_written_as(version: Version, word: [u8]) -> Bool {
  colon = word.find_where(byte => byte == ':') else return false
  parsed_int(word[..colon]) == version.epoch and parsed_int(word[colon + 1..]) == version.position
}

spec fn has_mark(rest: [[u8]]) -> Bool { rest.size > 0 and rest[0].starts_with("committed=") }

// The words after a version, apart from its mark.
spec fn after_mark(rest: [[u8]]) -> [[u8]] {
  if has_mark(rest) { rest[1..] } else { rest }
}

spec fn is_mark_of(version: Version, mark: Position, rest: [[u8]]) -> Bool {
  if not has_mark(rest) { return mark == version.position }
  parsed_int(rest[0]["committed=".size..]) == mark and mark <= version.position
}

pub fn parse(cluster: Cluster, line: [u8]) -> Request? {
  spec sent = line.word_list()

  // A report hears just the nodes that it names, and has the version and the mark that it gives.
  claim if result is some(:report(version, mark, hears)) {
    sent.size >= 2
      and sent[0] == "REPORT"
      and is_written_as(version, sent[1])
      and is_mark_of(version, mark, sent[2..])
      and every node in 0..max_nodes {
        hears.has(node)
          == (cluster.voters.get(node) is some(voter)
            and after_mark(sent[2..]).has(voter.name.bytes))
      }
  }

  claim if result is some(:stopped(epoch, version, mark)) {
    sent.size >= 3
      and sent[0] == "STOPPED"
      and parsed_int(sent[1]) == epoch
      and is_written_as(version, sent[2])
      and is_mark_of(version, mark, sent[3..])
      and after_mark(sent[3..]).is_empty()
  }

  claim if result is some(:accept_loss(loss)) {
    sent.size == 3
      and sent[0] == "ACCEPT_LOSS"
      and is_written_as(loss.lost, sent[1])
      and is_written_as(loss.kept, sent[2])
  }

  claim if result is some(:move_writer(name)) {
    sent.size == 2 and sent[0] == "MOVE_WRITER" and sent[1] == name.bytes
  }

  words = (try line.utf8()).words().list()
  match words {
    ["REPORT", word, ..] => {
      version = try parse_version(word)
      (mark, names) = try parse_mark(version, words[2..])
      :report(version, mark, try parse_peers(cluster, names))
    }
    ["STOPPED", epoch, word, ..] => {
      version = try parse_version(word)
      (mark, rest) = try parse_mark(version, words[3..])
      if not rest.is_empty() { return none }
      :stopped(try epoch.parse_digits(10), version, mark)
    }
    ["ACCEPT_LOSS", lost, kept] =>
      :accept_loss(Loss { lost: try parse_version(lost), kept: try parse_version(kept) })
    ["MOVE_WRITER", name] => :move_writer(try Name.of(name))
    ["STATUS"] => :status
    else => none
  }
}

fn parse_version(word: Str) -> Version? {
  (epoch, position) = word.cut(':')
  Version { epoch: try epoch.parse_digits(10), position: try (try position).parse_digits(10) }
}

// Reads the words after a version. Returns their mark, which is the whole copy if they don't begin
// with one, and the words that are left.
fn parse_mark(version: Version, words: [Str]) -> (Position, [Str])? {
  digits = words.first()?.strip_prefix("committed=") else return (version.position, words)
  mark = try digits.parse_digits(10)
  if mark <= version.position { (mark, words[1..]) } else { none }
}

// A name that isn't in the cluster is skipped, so that the nodes and the witness needn't learn of a
// change in membership at the same moment.
fn parse_peers(cluster: Cluster, names: [Str]) -> Group? {
  if names.any(name => Name.of(name) is none) { return none }
  groups.of_names(cluster, names)
}

// ## Replies

pub fn verdict_text(cluster: Cluster, verdict: Verdict) -> Text {
  claim result.starts_with("CONTINUE") == (verdict is :carry_on(_, _, _, _, _))

  // The replies that a node acts on have the reason, epoch, names and lease that were decided.
  claim match verdict {
    :carry_on(reason, epoch, group, lease, writer) => result.starts_with("CONTINUE {reason.name} ")
      and result.ends_with(
        " epoch={epoch} group={group_text(cluster, group)} lease_ms={lease.ms()}{writer_text(cluster, writer)}"
      )
    :stop(reason, epoch, winner) => result.starts_with("STOP {reason.name} ")
      and result.ends_with(" epoch={epoch} winner={group_text(cluster, winner)}")
    :wait(:open_epoch(epoch, group)) =>
      result == "WAIT open_epoch epoch={epoch} group={group_text(cluster, group)}"
    :wait(:catch_up(epoch, group, source)) => result.starts_with(
      "WAIT catch_up epoch={epoch} group={group_text(cluster, group)} "
    ) and result.ends_with(" source={cluster.voters[source].name}")
    :wait(_) => true
  }

  match verdict {
    :carry_on(reason, epoch, group, lease, writer) => "CONTINUE {reason.name} epoch={epoch} group={group_text(cluster, group)} lease_ms={lease.ms()}{writer_text(cluster, writer)}"
    :wait(reason) => "WAIT {wait_text(cluster, reason)}"
    :stop(reason, epoch, winner) =>
      "STOP {reason.name} epoch={epoch} winner={group_text(cluster, winner)}"
  }
}

fn wait_text(cluster: Cluster, reason: WaitReason) -> Text {
  match reason {
    :unknown_epoch(ahead) => "unknown_epoch for={group_text(cluster, ahead)}"
    :starting(left) => "starting left_ms={left.round_up(1ms).ms()}"
    :first_reports(missing) => "first_reports for={group_text(cluster, missing)}"
    :no_up_to_date_copy(newest) => "no_up_to_date_copy newest={version_text(newest)}"
    :settling(missing) => "settling for={group_text(cluster, missing)}"
    :fencing(winner, holdouts) =>
      "fencing winner={group_text(cluster, winner)} for={group_text(cluster, holdouts)}"
    :writer_report(writer) => "writer_report for={cluster.voters[writer].name}"
    :moving(successor, newest) =>
      "moving for={cluster.voters[successor].name} newest={version_text(newest)}"
    :open_epoch(epoch, group) => "open_epoch epoch={epoch} group={group_text(cluster, group)}"
    :opening(epoch, opener) => "opening epoch={epoch} for={cluster.voters[opener].name}"
    :catch_up(epoch, group, source) => "catch_up epoch={epoch} group={group_text(cluster, group)} source={cluster.voters[source].name}"
    :writer_behind(newest) => "writer_behind newest={version_text(newest)}"
  }
}

// Returns a line about the cluster, and then one for each node.
pub fn status_text(take witness: Witness, now: MonotonicTime) -> Text {
  witness.forget_expired(now)
  Witness { cluster, record, .. } = witness
  var text = "OK nodes={cluster.voters.size} epoch={record.epoch} ended={record.has_ended}"
  text.add(" group={group_text(cluster, record.group)} newest={version_text(record.newest)}")
  if witness.has_one_writer {
    text.add(
      if witness.writer() is some(writer) { writer_text(cluster, writer) } else { " writer=-" }
    )
  }

  if witness.pending_move is some(move) { text.add(" moving_to={cluster.voters[move.to].name}") }
  for node, voter in cluster.voters {
    left = witness.longest_permission(node, now)
    text.add("\nNODE {voter.name} weight={voter.weight} permission_ms={left.round_up(1ms).ms()}")
    if witness.candidates[node] is some(report) {
      text.add(" version={version_text(report.version)} hears={group_text(cluster, report.hears)}")
    }
  }

  text
}

fn writer_text(cluster: Cluster, writer: Node?) -> Text {
  claim if writer is some(node) {
    result == " writer={cluster.voters[node].name}"
  } else {
    result == ""
  }

  node = writer else return ""
  " writer={cluster.voters[node].name}"
}

fn group_text(cluster: Cluster, group: Group) -> Text {
  // Between its commas are the members' names, and no other node's.
  claim every node, voter in cluster.voters {
    result.bytes.parts(',').has(voter.name.bytes) == group.has(node)
  }

  if group.is_empty() { "-" } else { group.names(cluster).join(",") }
}
