// Plays a whole cluster against the witness. The nodes do what README.md asks of them, and the
// checks look only at what those nodes believe and hold.
//
// A machine's number is its name's position in `names`. The witness's list changes at restarts, so
// numbers and groups are translated on their way to it and back.
import random
import ./cluster { Cluster, Node }
import ./groups { Group }
import ./records { Record }
import ./saved_record { from_saved, to_saved }
import ./verdicts { Verdict }
import ./versions { Epoch, Loss, Position, Version }
import ./witness { Lease, Witness }

const names: List<Text> = ["a", "b", "c", "d"]
const size = 4
const tick = 50ms
const reply_timeout = 400ms

// A copy of the data. Each write is a number that no other has.
data Replica { epoch: Epoch = 0, writes: List<Int> = [] }

data Permission { epoch: Epoch, group: Group, writer: Node?, until: MonotonicTime }

// A catch_up that's under way.
data Transfer { epoch: Epoch, source: Node, due: MonotonicTime }

data Machine {
  replica: Replica = Replica {},
  hears: Group = Group { bits: 0b1111 },
  reaches_witness: Bool = true,
  permission: Permission? = none,
  opened: Epoch? = none,  // It's the only writer in the epoch that it opened.
  given_up: Epoch? = none,
  must_confirm: Bool = false,
  synced: Position = 0,  // It syncs its copy before each request.
  transfers: List<Transfer> = [],
  reported: Replica = Replica {},   // the copy in its latest report to reach the witness
  asked_at: MonotonicTime? = none,  // when it sent the request that it's waiting on
}

// What a verdict asks a machine to do.
type Order =
  | serve(epoch: Epoch, group: Group, lease: Duration, writer: Node?)
  | stop(Epoch)
  | open(Epoch)
  | catch_up(epoch: Epoch, source: Node)
  | wait

type Body =
  | report(Replica, Position, Group)
  | stopped(Epoch, Replica, Position)
  | order(Order)
  | confirmed

data Message { due: MonotonicTime, node: Node, asked_at: MonotonicTime, body: Body }

// What a test turns on or off. Links, delays, stalls and restarts are all under `is_faulty`.
data Switches {
  is_faulty: Bool = true,
  sends_marks: Bool,
  flips_one_writer: Bool = false,  // A restart may turn --one-writer on or off.
  accepts_losses: Bool = false,
  moves_writer: Bool = false,
}

// The move that the operator is waiting on.
data MoveRequest { machine: Node, at: MonotonicTime }

// What the checks remember of the run.
data Ledger {
  // those in a report that was answered with CONTINUE, or on every member's copy in their epoch
  safe_writes: List<Int> = [],
  // those that a member made in its epoch after another had been told to serve in a later one
  overlapping_writes: List<Int> = [],
  served_epoch: Epoch = 0,             // the latest in which a node was told to serve
  loss_epoch: Epoch = 0,               // the one that the latest acceptance of a loss ended
  newest_shown: Replica = Replica {},  // the newest copy in any request that the witness accepted
  approved: Group = Group {},          // the machines of the latest approved group
}

// These only show that the trouble is enough to reach the cases that matter.
data Counts {
  lost_writes: Int = 0,     // safe writes that acceptances gave up
  followed_moves: Int = 0,  // epochs whose writer was the named machine
  move_waits: Int = 0,      // replies that said that it was behind
}

type World {
  rng: random.Rng,
  now: MonotonicTime,
  witness: Witness,
  longest_lease: Lease = 1s,   // of any that the operator has started the witness with
  is_replacing: Bool = false,  // A replacement witness has approved nothing yet.
  move: MoveRequest? = none,
  machines: List<Machine> = List.filled(size, Machine {}),
  last_write: Int = 0,
  in_flight: List<Message> = [],
  stalled_until: MonotonicTime? = none,  // Requests queue up until then.
  transfer_time: Duration = 0s,
  switches: Switches,
  ledger: Ledger = Ledger {},
  counts: Counts = Counts {},
}

fn World.new(seed: u64, has_one_writer: Bool = false) -> World {
  var rng = random.new(seed)
  count = rng.between(size - 1, size)
  roster = draw_list(edit rng, count)
  now = Clock.monotonic()
  World {
    rng,
    now,
    witness: Witness(roster, 1s, Record {}, now, has_one_writer),
    switches: Switches { sends_marks: has_one_writer },
  }
}

// Lists this many of the machines, in any order and with any weights.
fn draw_list(edit rng: random.Rng, count: Int) -> Cluster {
  var shuffled = copy names
  rng.shuffle(edit shuffled)
  cluster.parse(shuffled[..count].map(name => "{name}={rng.between(1, 3)}").join(","))
}

fn draw_group(edit rng: random.Rng) -> Group { Group { bits: u16(rng.below(1 << size)) } }

fn Replica.version(self) -> Version { Version { epoch: @epoch, position: @writes.size } }

fn World.permission_of(self, node: Node) -> Permission? {
  permission = try @machines[node].permission
  if @now < permission.until { permission } else { none }
}

fn World.are_linked(self, one: Node, other: Node) -> Bool {
  one == other or (@machines[one].hears.has(other) and @machines[other].hears.has(one))
}

// ## The witness

fn World.machine_at(self, position: Node) -> Node {
  names.find(@witness.cluster.voters[position].name) else panic("only machines are listed")
}

fn World.position_of(self, node: Node) -> Node? {
  try @witness.cluster.voters.find_where(voter => voter.name == names[node])
}

fn World.machines_in(self, positions: Group) -> Group {
  groups.matching(node => node < size and @position_of(node) is some(at) and positions.has(at))
}

fn World.positions_of(self, machines: Group) -> Group {
  groups.matching(at => at < @witness.cluster.voters.size and machines.has(@machine_at(at)))
}

fn World.order_for(self, verdict: Verdict) -> Order {
  match verdict {
    :carry_on(_, epoch, group, lease, writer) =>
      :serve(epoch, @machines_in(group), lease, writer.map(at => @machine_at(at)))
    :stop(_, epoch, _) => :stop(epoch)
    :wait(:open_epoch(epoch, _)) => :open(epoch)
    :wait(:catch_up(epoch, _, source)) => :catch_up(epoch, @machine_at(source))
    :wait(_) => :wait
  }
}

// Only the saved form survives, and the lease may change too.
fn World.restart(edit self, roster: Cluster) { @restart_with(roster, 500ms * @rng.between(1, 4)) }

fn World.restart_with(edit self, roster: Cluster, lease: Lease) {
  saved = to_saved(@witness.cluster, @witness.record)
  has_one_writer = if @switches.flips_one_writer {
    @rng.chance(0.5)
  } else {
    @witness.has_one_writer
  }

  @witness = Witness(roster, lease, from_saved(roster, saved), @now, has_one_writer)
  @move = none
  @longest_lease = max(@longest_lease, lease)
}

// Starts a witness with an empty folder, as README.md says to. Requests to the old one are lost.
fn World.replace_witness(edit self, roster: Cluster) {
  @witness = Witness(roster, @longest_lease, Record {}, @now, @witness.has_one_writer)
  @in_flight.retain(message => message.body is :order(_) | :confirmed)
  @ledger.newest_shown = Replica {}
  @is_replacing = true
}

// If every copy of the last epoch that served was left out, the cluster goes back to the newest one
// that's listed. Otherwise it may only lose the safe writes that no listed machine has.
fn World.finish_replacing(edit self) {
  @is_replacing = false
  var kept = List.filled_by(@witness.cluster.voters.size, at => @machines[@machine_at(at)].replica)
  if kept.all(replica => replica.epoch < @ledger.served_epoch) {
    kept = [@ledger.newest_shown]
    @ledger.overlapping_writes.clear()
  }

  while not kept.any(replica => replica.writes.starts_with(@ledger.safe_writes)) {
    _ = @ledger.safe_writes.pop()
  }
}

// An impatient operator asks to keep this machine's copy, whether or not the cluster is stuck.
fn World.try_to_accept_loss(edit self, node: Node) {
  kept = @machines[node].reported
  loss = Loss { lost: @ledger.newest_shown.version(), kept: kept.version() }
  @witness.accept_loss(loss, @now) catch _ { return }
  @ledger.loss_epoch = @witness.record.epoch
  @ledger.newest_shown = kept
  @ledger.overlapping_writes.clear()
  @give_up_writes_missing_from(kept)
}

fn World.writer(self) -> Node? { @witness.writer().map(at => @machine_at(at)) }

fn World.try_to_move_writer(edit self, node: Node) {
  @witness.move_writer(names[node], @now) catch _ { return }
  @move = if node == @writer() { none } else { MoveRequest { machine: node, at: @now } }
}

// A named member is the next writer if it's up to date, and for four leases if it had joined the
// open epoch.
fn World.check_move(edit self, ended_epoch: Epoch) {
  MoveRequest { machine: node, at } = @move.take() else return
  if @writer() == node { @counts.followed_moves += 1 }
  reported = @machines[node].reported
  is_up_to_date = reported.version().covers(@ledger.newest_shown.version())
  had_joined = reported.epoch == ended_epoch and @ledger.newest_shown.epoch == ended_epoch
  is_waited_for = had_joined and @now < at + @witness.lease * 4
  if @ledger.approved.has(node) {
    expect (@writer() == node) == (is_up_to_date or is_waited_for)
  }
}

fn World.give_up_writes_missing_from(edit self, replica: Replica) {
  while not replica.writes.starts_with(@ledger.safe_writes) {
    _ = @ledger.safe_writes.pop()
    @counts.lost_writes += 1
  }
}

// ## The network

fn World.post(edit self, node: Node, asked_at: MonotonicTime, body: Body) {
  if not @machines[node].reaches_witness { return }
  delay = if @switches.is_faulty and @rng.chance(0.03) { tick * @rng.below(60) } else { 0s }
  is_request = body is :report(_, _, _) | :stopped(_, _, _)
  due = if is_request { max(@now + delay, @stalled_until else @now) } else { @now + delay }
  @in_flight.push(Message { due, node, asked_at, body })
}

fn World.deliver(edit self, message: Message) {
  Message { node, asked_at, .. } = message
  match message.body {
    :report(replica, mark, hears) => {
      position = @position_of(node) else return  // It's only an observer.
      protected = @protected_count(replica, mark)
      @note_shown(replica, protected)
      @machines[node].reported = replica
      epoch_before = @witness.record.epoch
      verdict = @witness.report(position, @positions_of(hears), replica.version(), mark, @now)
      if @witness.record.epoch != epoch_before {
        @ledger.approved = @machines_in(@witness.record.group)
        if @is_replacing { @finish_replacing() }
        @check_move(epoch_before)
      }

      if verdict is :wait(:moving(_, _)) { @counts.move_waits += 1 }

      order = @order_for(verdict)
      if order is :serve(epoch, _, _, writer) {
        expect (writer is not none) == @witness.has_one_writer
        if writer is some(named) { expect @machines[named].opened == epoch }
        expect epoch == replica.epoch and epoch >= @ledger.served_epoch
        @ledger.served_epoch = epoch
        @keep_safe(replica.writes[..protected])
      }

      if order is :open(_) { @check_has_newest(replica) }
      @post(node, asked_at, :order(order))
    }
    :stopped(epoch, replica, mark) => {
      position = @position_of(node) else return
      @witness.confirm_stop(position, epoch, replica.version(), mark)
      @note_shown(replica, @protected_count(replica, mark))
      @post(node, asked_at, :confirmed)
    }
    :order(order) => if @accepts_reply(node, asked_at) { @obey(node, order, asked_at) }
    :confirmed => if @accepts_reply(node, asked_at) { @machines[node].must_confirm = false }
  }
}

// ## Trouble

// What may happen in a tick, and in how many ticks out of 120.
table Trouble       | chances: Size {
  lopsided_links    | 2
  clean_split       | 1
  healed_links      | 1
  lost_witness      | 1
  regained_witness  | 5
  unasked_stop      | 1
  witness_trouble   | 1
  new_transfer_time | 2
  writer_crash      | 3
  nothing           | 103
}

table WitnessTrouble  | chances: Size {
  restart             | 2
  restart_with_all    | 2
  restart_without_one | 1
  stall               | 1
  nothing             | 2
}

const troubles = Trouble.all.flat_map(trouble => List.filled(trouble.chances, trouble))

const witness_troubles =
  WitnessTrouble.all.flat_map(trouble => List.filled(trouble.chances, trouble))

fn World.cause_trouble(edit self) {
  node = @rng.below(size)
  if @switches.accepts_losses and @rng.chance(0.3) { @try_to_accept_loss(node) }
  if @switches.moves_writer and @rng.chance(0.03) { @try_to_move_writer(node) }
  match troubles[@rng.below(troubles.size)] {
    :lopsided_links => @machines[node].hears = draw_group(edit @rng)
    :clean_split => @split_off(draw_group(edit @rng))
    :healed_links => @heal_links()
    :lost_witness => @machines[node].reaches_witness = false
    :regained_witness => @machines[node].reaches_witness = true
    :unasked_stop => if @permission_of(node) is some(permission) {
      @give_up(node, permission.epoch)
    }
    :witness_trouble => @trouble_witness()
    :new_transfer_time => @transfer_time = if @rng.chance(0.3) { tick * @rng.below(80) } else { 0s }
    :writer_crash => if @switches.sends_marks { @crash_if_writer(node) }
    :nothing => {}
  }
}

fn World.trouble_witness(edit self) {
  match witness_troubles[@rng.below(witness_troubles.size)] {
    :restart => @restart(@witness.cluster)
    :restart_with_all => if not @is_replacing { @restart(draw_list(edit @rng, size)) }
    :restart_without_one => if not @is_replacing { @restart(draw_list(edit @rng, size - 1)) }
    :stall => @stalled_until = @now + tick * @rng.below(40)
    :nothing => {}
  }
}

fn World.split_off(edit self, side: Group) {
  for one in 0..size {
    @machines[one].hears =
      groups.matching(other => other < size and side.has(other) == side.has(one))
  }
}

fn World.heal_links(edit self) {
  for edit machine in @machines { machine.hears = Group { bits: 0b1111 } }
}

// ## What a node does

fn World.accepts_reply(edit self, node: Node, asked_at: MonotonicTime) -> Bool {
  if @machines[node].asked_at != asked_at { return false }
  @machines[node].asked_at = none
  true
}

fn World.give_up(edit self, node: Node, epoch: Epoch) {
  edit machine = @machines[node]
  machine.permission = none
  machine.given_up = epoch
  machine.must_confirm = true
  machine.asked_at = none
}

// It loses the writes that it hadn't synced, though a follower may have them.
fn World.crash_if_writer(edit self, node: Node) {
  permission = @permission_of(node) else return
  if permission.writer != node or permission.epoch != @machines[node].replica.epoch { return }
  kept = max(@machines[node].synced, @ledger.safe_writes.size)
  @machines[node].replica.writes.truncate(kept)
  @give_up(node, @machines[node].replica.epoch)
}

fn World.obey(edit self, node: Node, order: Order, asked_at: MonotonicTime) {
  match order {
    :serve(epoch, group, lease, writer) => {
      if @machines[node].given_up is some(last) and epoch <= last { return @give_up(node, last) }

      // Every node's clock is as slow as README.md allows for.
      @machines[node].permission = Permission {
        epoch,
        group,
        writer,
        until: asked_at + lease * 11 / 10,
      }
    }
    :stop(epoch) => @give_up(node, epoch)
    :open(epoch) => {
      for other, machine in @machines { expect other == node or machine.opened != epoch }
      @machines[node].replica.epoch = epoch
      @machines[node].opened = epoch
    }
    :catch_up(epoch, source) =>
      @machines[node].transfers.push(Transfer { epoch, source, due: @now + @transfer_time })
    :wait => {}
  }
}

fn World.finish_transfers(edit self, node: Node) {
  finished = @machines[node].transfers.filter(transfer => transfer.due <= @now)
  @machines[node].transfers.retain(transfer => transfer.due > @now)
  for transfer in finished {
    replica = @machines[transfer.source].replica
    is_still_due =
      replica.epoch == transfer.epoch and @machines[node].replica.epoch < transfer.epoch
    if is_still_due and @are_linked(node, transfer.source) { @machines[node].replica = replica }
  }
}

// Makes a write, and passes the data on to most of the followers that it can reach.
fn World.write(edit self, node: Node) {
  epoch = @machines[node].replica.epoch
  permission = @permission_of(node) else return
  is_writer = if permission.writer is some(writer) {
    writer == node
  } else {
    @machines[node].opened == epoch
  }

  if permission.epoch != epoch or not is_writer { return }

  @last_write += 1
  can_be_safe = epoch > @ledger.loss_epoch
  if can_be_safe and epoch < @ledger.served_epoch {
    @ledger.overlapping_writes.push(@last_write)
  } else if can_be_safe {
    expect @machines[node].replica.writes.first_items(@ledger.safe_writes.size)
      == @ledger.safe_writes
  }

  @machines[node].replica.writes.push(@last_write)
  for other in 0..size {
    if @are_linked(node, other) and @machines[other].replica.epoch == epoch and @rng.chance(0.9) {
      @machines[other].replica = @machines[node].replica
    }
  }

  replica = @machines[node].replica
  holders = groups.matching(other => other < size and @machines[other].replica == replica)
  if can_be_safe and permission.group.is_within(holders) { @keep_safe(replica.writes) }
}

fn World.can_copy(self, node: Node, writer: Node) -> Bool {
  (own, source) = (@machines[node].replica, @machines[writer].replica)
  @are_linked(node, writer) and own.epoch == source.epoch and source.writes.starts_with(own.writes)
}

// During a move no later write may come to fill a gap, so a follower slowly fetches what it missed.
fn World.follow_old_writer(edit self, node: Node) {
  if @move is not none and @writer() is some(writer) and @can_copy(node, writer) {
    if @rng.chance(0.02) or not @switches.is_faulty {
      @machines[node].replica = @machines[writer].replica
    }
  }
}

fn World.ask(edit self, node: Node) {
  Machine { replica, hears, given_up, must_confirm, asked_at, .. } = @machines[node]
  if asked_at is some(time) and @now < time + reply_timeout { return }

  @machines[node].asked_at = @now
  @machines[node].synced = replica.writes.size
  uncommitted = if @switches.sends_marks { @rng.between(0, min(replica.writes.size, 9)) } else { 0 }
  mark = replica.writes.size - uncommitted
  if must_confirm and given_up is some(epoch) {
    @post(node, @now, :stopped(epoch, replica, mark))
  } else {
    @post(node, @now, :report(replica, mark, hears))
  }
}

// ## Checks

// A safe write that had been lost would have a different one in its place.
fn World.keep_safe(edit self, writes: [Int]) {
  shared = min(writes.size, @ledger.safe_writes.size)
  expect writes[..shared] == @ledger.safe_writes[..shared]
  expect not writes[shared..].any(write => @ledger.overlapping_writes.has(write))
  @ledger.safe_writes.extend(writes[shared..])
}

fn World.protected_count(self, replica: Replica, mark: Position) -> Int {
  if @witness.has_one_writer and @witness.record.epoch > 0 { mark } else { replica.writes.size }
}

// Until a replacement has approved a group, a later epoch counts even if its copy is shorter.
fn World.note_shown(edit self, replica: Replica, protected: Int) {
  is_inherited = @is_replacing and replica.epoch > @ledger.newest_shown.epoch
  has_all = replica.epoch >= @ledger.newest_shown.epoch
    and replica.writes.size >= @ledger.newest_shown.writes.size

  // A copy that returns from a later epoch than the kept one's may lack some of its writes.
  if has_all and @ledger.newest_shown.epoch < replica.epoch <= @ledger.loss_epoch {
    @give_up_writes_missing_from(replica)
  }

  if is_inherited or has_all {
    count = max(@ledger.newest_shown.writes.size, protected)
    @ledger.newest_shown = replica
    @ledger.newest_shown.writes.truncate(count)
  }
}

// This compares the writes themselves, and includes those that were never answered with CONTINUE.
fn World.check_has_newest(self, replica: Replica) {
  expect replica.writes.first_items(@ledger.newest_shown.writes.size) == @ledger.newest_shown.writes
  expect replica.epoch >= @ledger.newest_shown.epoch
}

// A node that's excluded has to have stopped by the approval, which is some messages before the new
// group serves. One that isn't excluded may still be serving in an earlier epoch, as README.md
// says, so `write` and `keep_safe` check that this costs no safe write.
fn World.check_one_side_serves(self) {
  for one in 0..size {
    newer = @permission_of(one) else continue
    expect @ledger.approved.has(one)
    for other in 0..size {
      if @permission_of(other) is some(older) and older.epoch <= newer.epoch {
        expect newer.group.has(other)
        expect one == other or newer.writer != one or older.writer != other
      }
    }
  }
}

fn World.run_for(edit self, time: Duration) {
  for _ in 0..time / tick {
    @now += tick
    if @switches.is_faulty { @cause_trouble() }

    var arrived = @in_flight.filter(message => message.due <= @now)
    @in_flight.retain(message => message.due > @now)
    @rng.shuffle(edit arrived)
    for message in arrived { @deliver(message) }
    for node in 0..size {
      @finish_transfers(node)
      @follow_old_writer(node)
      if @rng.chance(0.1) { @write(node) }
      if not @switches.is_faulty or @rng.chance(0.7) { @ask(node) }
    }

    @check_one_side_serves()
  }
}

// Checks that one connected group has permission, without a gap, and returns it.
fn World.steady_group(edit self) -> Group {
  @run_for(8s)
  (epoch, group) = (@witness.record.epoch, @machines_in(@witness.record.group))
  expect not group.is_empty()
  for _ in 0..60 {
    @run_for(tick)
    for node in 0..size {
      expect (@permission_of(node)?.epoch == epoch) == group.has(node)
      for other in 0..size {
        if group.has(node) and group.has(other) { expect @are_linked(node, other) }
      }
    }
  }

  group
}

fn World.check_recovers(edit self) {
  // The links between the nodes stay as they are, but everyone is listed and reaches the witness.
  if @witness.cluster.voters.size < size { @restart(draw_list(edit @rng, size)) }
  @switches.is_faulty = false
  @transfer_time = 0s
  for edit machine in @machines { machine.reaches_witness = true }

  // A move may hold things up for four leases, but the operator does nothing more.
  if @move is not none { @run_for(@witness.lease * 4) }
  _ = @steady_group()

  @heal_links()
  expect @steady_group() == Group { bits: 0b1111 }
}

// ## Tests
// A cluster stays safe if one side serves at a time, and no safe write is lost.

test "through any trouble one side serves and no safe write is lost, and then the cluster recovers" {
  set_time_limit(120s)
  var world = World(u64(each(0..300)))
  world.run_for(60s)
  world.check_recovers()
}

test "with one writer and marks, a troubled cluster stays safe, never writes in two epochs, and recovers" {
  set_time_limit(120s)
  var world = World(u64(each(0..200)), has_one_writer: true)
  world.run_for(60s)
  expect world.ledger.overlapping_writes.is_empty()
  world.check_recovers()
}

test "with accepted losses, a troubled cluster stays safe and recovers, even if restarts flip --one-writer" {
  set_time_limit(120s)
  var world = World(u64(each(0..100)), has_one_writer: true)
  world.switches.accepts_losses = true
  world.switches.flips_one_writer = each(false, true)
  world.run_for(60s)
  world.check_recovers()
}

test "while an operator moves the writer, a troubled cluster stays safe and recovers, even with losses" {
  set_time_limit(120s)
  var world = World(u64(each(0..150)), has_one_writer: true)
  world.switches.moves_writer = true
  world.switches.accepts_losses = each(false, true)
  world.run_for(60s)
  expect world.ledger.overlapping_writes.is_empty()
  world.check_recovers()
}

test "a cluster recovers by itself from any split that comes during a move" {
  set_time_limit(120s)
  var world = World(u64(each(0..100)), has_one_writer: true)
  world.check_recovers()
  world.try_to_move_writer(world.rng.below(size))
  for edit machine in world.machines { machine.hears = draw_group(edit world.rng) }

  // The writer makes its last writes, which only some followers get.
  for node in 0..size { world.write(node) }
  world.check_recovers()
}

test "on a busy cluster with no trouble, each move makes its node the writer" {
  set_time_limit(120s)
  var world = World(u64(each(0..50)), has_one_writer: true)
  world.check_recovers()
  for _ in 0..10 {
    node = world.rng.below(size)
    world.try_to_move_writer(node)
    world.run_for(3s)
    expect world.permission_of(node)?.writer == node
  }
}

test "when the witness is replaced and unlisted machines come back, the cluster stays safe and recovers" {
  set_time_limit(120s)
  var world = World(u64(each(0..200)), has_one_writer: each(false, true))
  world.switches.is_faulty = false

  // A witness can only tell that it's a replacement if a copy has joined an epoch.
  world.run_for(4s)
  world.switches.is_faulty = true
  world.run_for(20s)

  // The machines may still hold permission from earlier runs, which had other leases.
  for _ in 0..world.rng.below(3) { world.restart(world.witness.cluster) }
  roster = draw_list(edit world.rng, world.rng.between(2, size))
  world.replace_witness(roster)
  while world.is_replacing { world.run_for(1s) }
  world.run_for(20s)
  world.check_recovers()
}

test "without one writer, a troubled cluster stays safe between accepted losses, and recovers" {
  set_time_limit(120s)
  var world = World(u64(each(0..200)))
  world.switches.accepts_losses = true
  world.run_for(60s)
  world.check_recovers()
}

test "a node that's left out of a replacement is waited for, even if the lease was just shortened" {
  var world = World(1)
  world.switches.is_faulty = false
  world.restart_with(cluster.parse("a,b"), 2s)
  world.run_for(4s)
  expect world.permission_of(1) is not none

  world.restart_with(cluster.parse("a,b"), 500ms)
  world.replace_witness(cluster.parse("a"))
  while world.permission_of(1) is not none {
    expect world.is_replacing
    world.run_for(tick)
  }
}

test "a slow catch_up doesn't let a node that was left behind lose a safe write" {
  var world = World(1)
  world.witness = Witness(cluster.parse("a,b"), 1s, Record {}, world.now)
  world.switches.is_faulty = false
  world.transfer_time = 3s
  while world.machines[1].transfers.is_empty() { world.run_for(tick) }

  // b loses the witness, so a has an epoch to itself by the time that b fetches its copy.
  world.machines[1].reaches_witness = false
  world.run_for(4s)
  expect world.permission_of(0)?.group == Group { bits: 0b01 }

  // a makes a write, which is on every member's copy, and is cut off before it can report it.
  world.machines[0].hears = Group {}
  world.machines[0].reaches_witness = false
  world.write(0)
  expect world.ledger.safe_writes.last() == world.last_write

  world.machines[1].reaches_witness = true
  world.run_for(4s)
  expect world.permission_of(1) is none
}

test "the trouble is enough to change the group often" {
  var world = World(1)
  world.run_for(120s)
  expect world.witness.record.epoch > 15 and world.ledger.safe_writes.size > 30
}

test "the trouble is enough to have members write in two epochs at once" {
  set_time_limit(120s)
  var count = 0
  for seed in 0..100 {
    var world = World(u64(seed))
    world.run_for(60s)
    count += world.ledger.overlapping_writes.size
  }

  expect count > 20
}

test "the trouble is enough to have the operator give up safe writes" {
  set_time_limit(120s)
  var count = 0
  for seed in 0..40 {
    var world = World(u64(seed))
    world.switches.accepts_losses = true
    world.run_for(60s)
    count += world.counts.lost_writes
  }

  expect count > 100
}

test "the trouble is enough to have moves succeed, and wait for a node that's behind" {
  set_time_limit(120s)
  var moved_count = 0, wait_count = 0
  for seed in 0..40 {
    var world = World(u64(seed), has_one_writer: true)
    world.switches.moves_writer = true
    world.run_for(60s)
    moved_count += world.counts.followed_moves
    wait_count += world.counts.move_waits
  }

  expect moved_count > 100 and wait_count > 100
}
