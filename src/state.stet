// Keeps the witness in the store, so that no answer is sent before what it rests on is on disk.
import server/rules
import server/saved_state
import server/store
import ./cluster { Cluster, Node }
import ./groups { Group }
import ./saved_record { SavedRecord, from_saved, to_saved }
import ./verdicts { Verdict }
import ./versions { Epoch, Loss, Position, Version, version_text }
import ./witness { Lease, Move, UnknownEpoch, Witness }

const only_row = 0

pub type State {
  saved: SavedRecord = SavedRecord {},
  // Reports and permissions go by the monotonic clock, and mean nothing after a restart. They're in
  // the store so that they're rolled back along with a change that can't be saved.
  running: store.Table<Int, Witness, store.Unsaved> = store.Table(),
  // The loss that the latest change accepted, if it accepted one. It's only here for the rules.
  accepted: store.Table<Int, Loss, store.Unsaved> = store.Table(),
}

pub State is store.Tables

pub const database = saved_state.Database<State>.new()

pub State is saved_state.Stored {
  fn rules(before: State, after: State, edit tx: saved_state.Tx) {
    (was, now) = (before.saved, after.saved)
    epoch_holds = now.epoch >= was.epoch
    is_new_epoch = now.epoch != was.epoch
    is_accepted_loss = after.accepted.get(only_row) == Loss { lost: was.newest, kept: now.newest }
      and now.has_ended
      and not is_new_epoch
    newest_holds = was.epoch == 0 or now.newest.covers(was.newest) or is_accepted_loss
    end_holds = is_new_epoch or now.has_ended or not was.has_ended
    lease_holds = now.longest_lease >= was.longest_lease or after.has_outlasted_old_leases()
    tx.guard_rule("the epoch never goes back", epoch_holds)
    tx.guard_rule("the newest version only goes back by an accepted loss", newest_holds)
    tx.guard_rule("an epoch that has ended stays ended", end_holds)
    tx.guard_rule("the longest lease is kept until a start has been waited out", lease_holds)

    // No start or request leaves a decision unsaved, or breaks those rules.
    if not tx.skips_proof {
      proved require if before.is_saved() { after.is_saved() }
      proved require if before.is_saved() { epoch_holds and newest_holds }
      proved require if before.is_saved() { end_holds and lease_holds }
      proved require if before.is_saved() and has_no_early_group(was) { has_no_early_group(now) }
    }
  }
}

// A report has been taken in since the start was waited out, and this run's own lease is saved.
fn State.has_outlasted_old_leases(self) -> Bool {
  witness = @running.get(only_row) else return false
  witness.lull_begins_at >= witness.starting_until and @saved.longest_lease == witness.lease
}

// What's saved is the running witness's record. This is true at a start, when none is running.
spec fn State.is_saved(self) -> Bool {
  if @running.row(only_row) is some(witness) { @saved.describes(witness.cluster, witness.record) }
}

spec fn has_no_early_group(saved: SavedRecord) -> Bool {
  saved.epoch > 0 or saved.members.is_empty()
}

pub proof fn nothing_is_unsaved_at_a_start(saved: SavedRecord) { claim State { saved }.is_saved() }

fn State.keep(edit self, witness: Witness, accepted: Loss? = none) {
  @saved = to_saved(witness.cluster, witness.record)
  @running.put(only_row, witness)
  if accepted is some(loss) { @accepted.put(only_row, loss) } else { @accepted.remove(only_row) }
}

fn State.witness(self) -> Witness { @running.get(only_row) else panic("main calls start first") }

pub fn start(cluster: Cluster, lease: Lease, has_one_writer: Bool) {
  database.change(rules.no_caller(), (state, tx) => {
    tx.allow_when_full()
    record = from_saved(cluster, state.saved)
    state.keep(Witness(cluster, lease, record, Clock.monotonic(), has_one_writer))
  })
}

pub fn current() -> Witness { database.state().witness() }

// What one change works on: the running witness, and the loss that it accepts, if any.
type Draft { witness: Witness, accepted: Loss? = none }

// Has `work` change the running witness, and returns once the effects are on disk. `work` reads the
// clock itself, so that each change sees a time no earlier than the last one's.
fn change_witness<T: Copy + Owned, E: Copy + Owned>(
  work: fn(edit Draft, edit saved_state.Tx) -> T fails E,
) -> T {
  database.change(rules.no_caller(), (state, tx) => {
    tx.allow_when_full()
    var draft = Draft { witness: state.witness() }
    answer = work(edit draft, edit tx)
    state.keep(draft.witness, draft.accepted)
    state.prove_is_kept(draft.witness)
    answer
  })
}

// This does nothing when it runs. State.rules alone would pass a change that dropped its witness.
fn State.prove_is_kept(self, witness: Witness) {
  proved require identical(@running.row(only_row), some(witness))
}

// ## Requests

pub fn report(node: Node, hears: Group, version: Version, mark: Position) -> Verdict {
  answer = change_witness((draft, tx) => {
    claim before Witness.report(_, _, _, _, _, now) { last Clock.monotonic returned now }

    edit witness = draft.witness
    now = Clock.monotonic()
    was_holding = witness.is_held_up_by(node, now)
    (old_epoch, old_move) = (witness.record.epoch, witness.pending_move)

    // A refusal mustn't fail the change, or the hold that it starts would be rolled back.
    verdict: Verdict? = witness.report(node, hears, version, mark, now) catch UnknownEpoch(_) {
      none
    }

    if verdict is none and not was_holding { log_hold(edit tx, witness, node, version.epoch) }
    if witness.record.epoch != old_epoch { log_approval(edit tx, witness, old_move) }
    verdict
  })

  answer else fail UnknownEpoch {}
}

pub fn confirm_stop(node: Node, epoch: Epoch, version: Version, mark: Position) {
  change_witness((draft, _) => draft.witness.confirm_stop(node, epoch, version, mark))
}

// This is the only change that State.rules lets lower the newest version.
pub fn accept_loss(operator: Str, loss: Loss) {
  change_witness((draft, tx) => {
    claim before Witness.accept_loss(_, _, now) { last Clock.monotonic returned now }

    draft.witness.accept_loss(loss, Clock.monotonic())
    draft.accepted = loss
    (lost, kept) = (version_text(loss.lost), version_text(loss.kept))
    tx.log_after_commit("operator {operator} accepted a loss: lost={lost} kept={kept}")
  })
}

// The end of the epoch is saved, but the move itself isn't.
pub fn move_writer(operator: Str, name: Str) {
  change_witness((draft, tx) => {
    claim before Witness.move_writer(_, _, now) { last Clock.monotonic returned now }

    draft.witness.move_writer(name, Clock.monotonic())
    tx.log_after_commit("operator {operator} named the writer: {name}")
  })
}

// ## What a report logs

fn log_hold(edit tx: saved_state.Tx, witness: Witness, node: Node, epoch: Epoch) {
  name = witness.cluster.voters[node].name
  tx.log_after_commit(
    "node {name} reported unknown epoch {epoch}, so approvals are on hold. Stop the node if it's wrong, or else replace the witness"
  )
}

// `move` is the one that was pending until this approval.
fn log_approval(edit tx: saved_state.Tx, witness: Witness, move: Move?) {
  Witness { cluster, record, .. } = witness
  (epoch, members) = (record.epoch, record.group.names(cluster).join(","))
  writer = witness.writer() else return tx.log_after_commit("approved epoch {epoch} for {members}")
  chosen = cluster.voters[writer].name
  tx.log_after_commit("approved epoch {epoch} for {members} writer={chosen}")

  if move?.to is some(named) and named != writer {
    wanted = cluster.voters[named].name
    tx.log_after_commit(
      "the move to {wanted} wasn't followed: the writer of epoch {epoch} is {chosen}"
    )
  }
}
