// What the witness tells a node to do, and why.
import ./cluster { Node }
import ./groups { Group }
import ./versions { Epoch, Version }

pub type Verdict =
  | carry_on(reason: CarryOnReason, epoch: Epoch, group: Group, lease: Duration, writer: Node?)
  | wait(WaitReason)
  | stop(reason: StopReason, epoch: Epoch, winner: Group)

pub type CarryOnReason = best_group | until_replaced

pub type WaitReason =
  | unknown_epoch(ahead: Group)
  | starting(left: Duration)
  | first_reports(missing: Group)
  | no_up_to_date_copy(newest: Version)
  | settling(missing: Group)
  | fencing(winner: Group, holdouts: Group)
  | writer_report(writer: Node)
  | moving(successor: Node, newest: Version)
  | open_epoch(epoch: Epoch, group: Group)
  | opening(epoch: Epoch, opener: Node)
  | catch_up(epoch: Epoch, group: Group, source: Node)
  | writer_behind(newest: Version)

// Why none of a node's groups won.
pub type StopReason = stale_data | outweighed | fewer_fresh_copies | lost_tie
