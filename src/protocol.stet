// The text of requests and replies. README.md describes it.
import ./cluster { Cluster, Name }
import ./groups { Group }
import ./verdicts { Verdict, WaitReason }
import ./versions { Epoch, Version }
import ./witness { Witness }

pub type Request =
  | report(version: Version, hears: Group)
  | stopped(epoch: Epoch, version: Version)
  | status

// ## Requests

pub fn parse(cluster: Cluster, line: [u8]) -> Request? {
  words = (try line.utf8()).words().list()
  match words {
    ["REPORT", version, ..] =>
      :report(try parse_version(version), try parse_peers(cluster, words[2..]))
    ["STOPPED", epoch, version] => :stopped(try epoch.parse_digits(10), try parse_version(version))
    ["STATUS"] => :status
    else => none
  }
}

fn parse_version(word: Str) -> Version? {
  (epoch, position) = word.cut(':')
  Version { epoch: try epoch.parse_digits(10), position: try (try position).parse_digits(10) }
}

// A name that isn't in the cluster is skipped, so that the nodes and the witness needn't learn of a
// change in membership at the same moment.
fn parse_peers(cluster: Cluster, names: [Str]) -> Group? {
  if names.any(name => Name.of(name) is none) { return none }
  groups.of_names(cluster, names)
}

// ## Replies

pub fn verdict_text(cluster: Cluster, verdict: Verdict) -> Text {
  match verdict {
    :carry_on(reason, epoch, group, lease) => "CONTINUE {reason.name} epoch={epoch} group={group_text(cluster, group)} lease_ms={lease.ms()}"
    :wait(reason) => "WAIT {wait_text(cluster, reason)}"
    :stop(reason, epoch, winner) =>
      "STOP {reason.name} epoch={epoch} winner={group_text(cluster, winner)}"
  }
}

fn wait_text(cluster: Cluster, reason: WaitReason) -> Text {
  match reason {
    :starting(left) => "starting left_ms={left.round_up(1ms).ms()}"
    :first_reports(missing) => "first_reports for={group_text(cluster, missing)}"
    :no_up_to_date_copy(newest) => "no_up_to_date_copy newest={version_text(newest)}"
    :settling(awaited) => "settling for={group_text(cluster, awaited)}"
    :fencing(winner, holdouts) =>
      "fencing winner={group_text(cluster, winner)} for={group_text(cluster, holdouts)}"
    :open_epoch(epoch, group) => "open_epoch epoch={epoch} group={group_text(cluster, group)}"
    :opening(epoch, opener) => "opening epoch={epoch} for={cluster.voters[opener].name}"
    :catch_up(epoch, group, source) => "catch_up epoch={epoch} group={group_text(cluster, group)} source={cluster.voters[source].name}"
  }
}

// Returns a line about the cluster, and then one for each node.
pub fn status_text(take witness: Witness, now: MonotonicTime) -> Text {
  witness.forget_expired(now)
  Witness { cluster, record, .. } = witness
  var text = "OK nodes={cluster.voters.size} epoch={record.epoch} ended={record.has_ended}"
  text.add(" group={group_text(cluster, record.group)} newest={version_text(record.newest)}")
  for node, voter in cluster.voters {
    left = witness.longest_permission(node, now)
    text.add("\nNODE {voter.name} weight={voter.weight} permission_ms={left.round_up(1ms).ms()}")
    if witness.candidates[node] is some(report) {
      text.add(" version={version_text(report.version)} hears={group_text(cluster, report.hears)}")
    }
  }

  text
}

fn group_text(cluster: Cluster, group: Group) -> Text {
  if group.is_empty() { "-" } else { group.names(cluster).join(",") }
}

fn version_text(version: Version) -> Text { "{version.epoch}:{version.position}" }
