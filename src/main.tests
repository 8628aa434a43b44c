// These tests run the real main on a simulated network, disk and clock.
import tasks
import server/scenarios {
  checkpoint, close, kill, main_host, move_clock, power_loss, run_command, set_disk_fault, start,
  wait, write_bytes, write_bytes_until, write_file,
}

with scenarios

// ## Helpers: starting the witness

// What goes on the command line. A flag that's none is left out, so the lease is then 10 s.
data Setup {
  nodes: Text = "a,b,c",
  lease: Text? = none,
  operators: Text? = none,
  folder: Text? = none,
  has_one_writer: Bool = false,
}

const pair = Setup { nodes: "a,b", lease: "1s", operators: "ops" }
const one_writer = Setup { lease: "1s", operators: "ops", has_one_writer: true }

fn Setup.flags(self) -> List<Text> {
  var flags: List<Text> = ["--listen", "127.0.0.1:8090", "--nodes", @nodes]
  if @lease is some(lease) { flags.extend(["--lease", lease]) }
  if @operators is some(operators) { flags.extend(["--operators", operators]) }
  if @folder is some(folder) { flags.extend(["--data", folder]) }
  if @has_one_writer { flags.push("--one-writer") }
  flags
}

fn Setup.command_line(self) -> Text { @flags().join(" ") }

fn token_of(name: Str) -> Text { "{name}-0123456789abcdef" }

fn tokens_setting() -> Text {
  "TOKENS={["a", "b", "c", "ops", "watch", "graph"].map(name => "{name}:{token_of(name)}").join(",")}"
}

fn with_server(setup: Setup, scenario: fn()) {
  scenarios.run(main, settings: [tokens_setting()] + setup.flags(), scenario)
}

fn restart_with(setup: Setup) {
  kill()
  start(setup.flags())
  for name in ["a", "b", "c", "ops"] { reconnect(name) }
}

// The test runs once with each way to die.
fn crash() {
  if each(true, false) { kill() } else { power_loss() }
}

// ## Helpers: talking to it

// Sends a request on the named connection, which stays open. Returns the reply, which is empty if
// there wasn't one. This takes 100 ms of the scene's time.
fn send(connection: Str, request: Str) -> Text {
  write_bytes(connection, "{request}\n", 1s).bytes().utf8_lossy().trim_end()
}

// Sends one request on a connection of its own, and returns the reply to it, if there was one.
fn ask(name: Str, request: Str) -> Text {
  connection = "{name} {Clock.monotonic_micros()}"
  reply = write_bytes_until(
    connection,
    "HELLO {token_of(name)}\n{request}\n",
    1s,
    so_far => so_far.bytes().count(byte => byte == '\n') == 2,
  )
  reply.bytes().utf8_lossy().lines().get(1) else ""
}

// Signs in on a connection that has the caller's name.
fn connect(name: Str) { expect send(name, "HELLO {token_of(name)}") == "OK {name}" }

fn reconnect(name: Str) {
  close(name)
  connect(name)
}

fn connect_nodes() {
  for name in ["a", "b", "c"] { connect(name) }
}

// Each line has a caller, its request and the exact reply.
fn play(lines: [(Str, Str, Str)]) {
  for (name, request, reply) in lines { expect send(name, request) == reply }
}

// The nodes send these reports again and again for this long, in turn, and at most every 0.2 s.
fn repeat(reports: [(Str, Str)], time: Duration) {
  end = Clock.monotonic() + time
  while Clock.monotonic() < end {
    next_round = min(Clock.monotonic() + 0.2s, end)
    for (name, report) in reports { _ = send(name, report) }
    if Clock.monotonic() < next_round { wait(next_round - Clock.monotonic()) }
  }
}

fn status_line() -> Text { send("ops", "STATUS").lines()[0] }

fn times_logged(since: scenarios.Checkpoint, entry: Str) -> Int {
  since.log_lines().count(line => line.contains(entry))
}

// The node is told to wait this long, less the second at most that the scene's lines have taken.
fn expect_start_to_take(name: Str, time: Duration, report: Str = "REPORT 1:40 a b c") {
  reply = send(name, report)
  left = reply.strip_prefix("WAIT starting left_ms=")?.to_int() else panic("it got {reply}")
  expect time.ms() - 1_000 < left <= time.ms()
}

// ## Helpers: clusters to begin with

// Starts a server, and has all three nodes given permission in epoch 1.
fn with_running_cluster(scenario: fn()) {
  with_server(Setup {}, () => {
    connect_nodes()
    wait(11s)
    for name in ["a", "b", "c", "a", "b"] { _ = send(name, "REPORT 0:100 a b c") }
    for name in ["a", "b", "c"] {
      expect send(name, "REPORT 1:100 a b c")
        == "CONTINUE best_group epoch=1 group=a,b,c lease_ms=10000"
    }

    scenario()
  })
}

// Starts a server with a lease of one second, and has a and b given permission in epoch 1.
fn with_running_pair(scenario: fn()) {
  with_server(pair, () => {
    for name in ["a", "b", "ops", "watch"] { connect(name) }
    wait(1.2s)
    play([
      ("a", "REPORT 0:40 b", "WAIT first_reports for=b"),
      ("b", "REPORT 0:40 a", "WAIT settling for=a"),
      ("a", "REPORT 0:40 b", "WAIT open_epoch epoch=1 group=a,b"),
      ("a", "REPORT 1:40 b", "CONTINUE best_group epoch=1 group=a,b lease_ms=1000"),
      ("b", "REPORT 1:40 a", "CONTINUE best_group epoch=1 group=a,b lease_ms=1000"),
    ])
    scenario()
  })
}

// Goes on from there, until a has died with writes that b lacks.
fn with_lost_writer(scenario: fn()) {
  with_running_pair(() => {
    expect send("a", "REPORT 1:55 b").starts_with("CONTINUE")
    repeat([("b", "REPORT 1:50")], 1.2s)
    expect send("b", "REPORT 1:50") == "WAIT no_up_to_date_copy newest=1:55"
    scenario()
  })
}

const b_writes = "CONTINUE best_group epoch=1 group=a,b,c lease_ms=1000 writer=b"

// Starts a server with --one-writer, and has all three nodes given permission in epoch 1, whose
// writer is b.
fn with_writer(scenario: fn()) {
  with_server(one_writer, () => {
    _ = open_first_epoch()
    scenario()
  })
}

// Returns when b sent the report that got its CONTINUE, for tests that count its lease from then.
fn open_first_epoch() -> MonotonicTime {
  for name in ["a", "b", "c", "ops", "watch"] { connect(name) }
  wait(1.2s)
  play([
    ("a", "REPORT 0:38 b c", "WAIT first_reports for=b,c"),
    ("c", "REPORT 0:38 a b", "WAIT first_reports for=b"),
    ("b", "REPORT 0:40 a c", "WAIT settling for=a,c"),
    ("a", "REPORT 0:38 b c", "WAIT settling for=c"),
    ("c", "REPORT 0:38 a b", "WAIT opening epoch=1 for=b"),
  ])
  renewed_at = Clock.monotonic()
  play([
    ("b", "REPORT 1:40 a c", b_writes),
    ("a", "REPORT 1:40 b c", b_writes),
    ("c", "REPORT 1:40 a b", b_writes),
  ])
  renewed_at
}

// ## Callers

test "a token says who is calling" {
  with_server(Setup {}, () => {
    name = each("a", "ops")
    expect send(name, "HELLO {token_of(name)}") == "OK {name}"
  })
}

test "a caller without a token is turned away, and its later lines aren't run" {
  with_server(Setup {}, () => {
    (line, refusal) =
      each(("HELLO a", "bad_token"), ("HELLO ", "bad_token"), ("STATUS", "hello_first"))
    reply = write_bytes("stranger", "{line}\nHELLO {token_of("a")}\n", 1s)
    expect reply.bytes() == "ERR {refusal}\n"
    expect reply.is_closed()
  })
}

test "a line that's too long closes the connection" {
  with_server(Setup {}, () => {
    reply = write_bytes("stranger", "x".repeat(9_000), 1s)
    expect reply.bytes() == "ERR too_long\n"
    expect reply.is_closed()
  })
}

test "the witness doesn't start with a bad setting" {
  scenarios.run(main, autostart: false, settings: [tokens_setting()], () => {
    (setup, message) = each(
      (Setup { nodes: "a,a" }, "listed twice"),
      (Setup { nodes: "a,d" }, "no token for"),
      (Setup { nodes: "a", lease: "0s" }, "from 10ms to 1h"),
      (Setup { nodes: "a,b", operators: "a" }, "a is a node"),
      (Setup { nodes: "a,b", operators: "ops,b" }, "b is a node"),
      (Setup { nodes: "a,b", operators: "nobody" }, "no token for nobody"),
      (Setup { nodes: "a,b", operators: "ops," }, "no token for"),
    )
    ended = run_command(setup.command_line())
    expect ended.exit_code == 2
    expect ended.stderr.contains(message)
  })
}

test "an observer can't report or confirm" {
  with_server(Setup {}, () => {
    connect("ops")
    expect send("ops", "REPORT 0:1 a") == "ERR not_a_node"
    expect send("ops", "STOPPED 0 0:1") == "ERR not_a_node"
  })
}

test "a connection can't change whose it is" {
  with_running_cluster(() => {
    reply = write_bytes("a", "HELLO {token_of("c")}\nSTOPPED 1 1:100\n", 1s)
    expect reply.bytes() == "ERR bad_request\n"
    expect reply.is_closed()
    expect send("c", "REPORT 1:100 a b").starts_with("CONTINUE")
  })
}

test "the witness doesn't start if two nodes share a token" {
  tokens = "TOKENS=a:{token_of("a")},b:{token_of("a")}"
  scenarios.run(main, autostart: false, settings: [tokens], () => {
    ended = run_command(Setup { nodes: "a,b" }.command_line())
    expect ended.exit_code == 2
    expect ended.stderr.contains("no token can be repeated")
    expect not ended.stderr.contains(token_of("a"))
  })
}

test "a token isn't sent back or logged, wherever it turns up" {
  with_running_cluster(() => {
    since = checkpoint()
    token = token_of("c")
    (connection, line) = each(
      ("stranger", "HELLO {token}"),
      ("stranger", "HELLO {token}x"),
      ("stranger", "hello {token}"),
      ("c", "HELLO {token}"),
      ("c", "REPORT 1:100 a b {token}"),
      ("c", "MOVE_WRITER {token}"),
    )
    for reply in [send(connection, line), send("a", "STATUS")] {
      expect not reply.is_empty() and not reply.contains(token)
    }

    expect not since.was_logged(token)
  })
}

test "a bad request closes the connection, and a refused one doesn't" {
  with_running_cluster(() => {
    reply = write_bytes("a", "REPORT 2:0\nREPORT\nREPORT 1:100\n", 1s)
    expect reply.bytes() == "ERR unknown_epoch\nERR bad_request\n"
    expect reply.is_closed()
  })
}

test "STATUS shows the reports and permissions that haven't expired" {
  with_running_cluster(() => {
    since = checkpoint()
    repeat([("b", "REPORT 1:100")], 11s)
    _ = send("b", "REPORT 1:100")
    expect since.was_logged("approved epoch 2 for")
    _ = send("b", "REPORT 2:105")
    _ = send("c", "REPORT 1:100 a b")

    connect("ops")
    status = send("ops", "STATUS")
    expect status.starts_with("OK nodes=3 epoch=2 ended=false group=b newest=2:105\n")
    expect status.ends_with("\nNODE c weight=1 permission_ms=0 version=1:100 hears=a,b")

    wait(11s)
    expect send("a", "STATUS").lines()[2] == "NODE b weight=1 permission_ms=0"
  })
}

// ## Splits

test "the heavier side carries on once the other's permission has run out" {
  with_running_cluster(() => {
    wait(5s)
    expect send("a", "REPORT 1:100 b") == "WAIT settling for=b,c"
    expect send("b", "REPORT 1:100 a") == "WAIT settling for=c"
    expect send("c", "REPORT 1:100") == "STOP outweighed epoch=1 winner=a,b"

    // Neither a lost connection nor a change of date ends a permission.
    close("c")
    move_clock(1h)
    expect send("a", "REPORT 1:100 b") == "WAIT fencing winner=a,b for=c"

    wait(6s)
    expect send("a", "REPORT 1:100 b") == "WAIT open_epoch epoch=2 group=a,b"
    expect send("a", "REPORT 2:100 b") == "CONTINUE best_group epoch=2 group=a,b lease_ms=10000"
  })
}

test "the heavier side carries on as soon as the other has confirmed stopping" {
  with_running_cluster(() => {
    expect send("a", "REPORT 1:100 b") == "WAIT settling for=b,c"
    expect send("b", "REPORT 1:100 a") == "WAIT settling for=c"
    expect send("c", "REPORT 1:100") == "STOP outweighed epoch=1 winner=a,b"
    expect send("c", "STOPPED 1 1:100") == "OK"
    expect send("a", "REPORT 1:100 b") == "WAIT open_epoch epoch=2 group=a,b"
    expect send("a", "REPORT 2:100 b") == "CONTINUE best_group epoch=2 group=a,b lease_ms=10000"
    expect send("c", "REPORT 1:100") == "STOP stale_data epoch=2 winner=a,b"
  })
}

test "README.md's example runs as it's shown, and the weights in --nodes decide it" {
  with_server(Setup { nodes: "a=2,b", lease: "5s" }, () => {
    for name in ["a", "b"] { connect(name) }
    wait(6s)
    play([
      ("a", "REPORT 0:40 b", "WAIT first_reports for=b"),
      ("b", "REPORT 0:40 a", "WAIT settling for=a"),
      ("a", "REPORT 0:40 b", "WAIT open_epoch epoch=1 group=a,b"),
      ("a", "REPORT 1:40 b", "CONTINUE best_group epoch=1 group=a,b lease_ms=5000"),
      ("b", "REPORT 0:40 a", "WAIT catch_up epoch=1 group=a,b source=a"),
      ("b", "REPORT 1:40 a", "CONTINUE best_group epoch=1 group=a,b lease_ms=5000"),
      ("a", "REPORT 1:55", "WAIT settling for=b"),
      ("b", "REPORT 1:55", "STOP outweighed epoch=1 winner=a"),
      ("a", "REPORT 1:55", "WAIT fencing winner=a for=b"),
      ("b", "STOPPED 1 1:55", "OK"),
      ("a", "REPORT 1:55", "WAIT open_epoch epoch=2 group=a"),
      ("a", "REPORT 2:55", "CONTINUE best_group epoch=2 group=a lease_ms=5000"),
    ])
  })
}

test "a node with stale data copies from one that has opened the epoch" {
  with_server(Setup {}, () => {
    connect_nodes()
    wait(11s)
    for name in ["a", "b", "c", "a"] { _ = send(name, "REPORT 0:0 a b c") }
    expect send("b", "REPORT 0:7 a c") == "WAIT open_epoch epoch=1 group=a,b,c"

    // A restart doesn't change who opens it.
    start([])
    for name in ["a", "b", "c"] { reconnect(name) }
    for name in ["a", "b", "c"] {
      _ = send(name, "REPORT 0:{if name == "a" { 0 } else { 7 }} a b c")
    }

    expect send("a", "REPORT 0:0 b c") == "WAIT opening epoch=1 for=b"
    expect send("b", "REPORT 1:7 a c").starts_with("CONTINUE")
    expect send("a", "REPORT 0:0 b c") == "WAIT catch_up epoch=1 group=a,b,c source=b"
    expect send("a", "REPORT 1:7 b c").starts_with("CONTINUE")
  })
}

// ## Restarts and a bad disk

test "the group and the newest version survive a power failure" {
  with_running_cluster(() => {
    expect send("c", "REPORT 1:101 a b").starts_with("CONTINUE")
    power_loss()
    start([])
    for name in ["a", "b", "c"] { reconnect(name) }
    for name in ["a", "b"] {
      expect send(name, "REPORT 1:100 a b c") == "WAIT no_up_to_date_copy newest=1:101"
    }

    expect send("c", "REPORT 1:101 a b") == "CONTINUE best_group epoch=1 group=a,b,c lease_ms=10000"
  })
}

test "a restart with a shorter lease still waits out the longer one" {
  with_running_cluster(() => {
    start(Setup { lease: "1s" }.flags())
    power_loss()
    start([])
    reconnect("a")
    wait(9s)
    expect send("a", "REPORT 1:100").starts_with("WAIT starting")
    repeat([("a", "REPORT 1:100")], 2s)
    _ = send("a", "REPORT 1:100")
    expect send("a", "REPORT 2:100") == "CONTINUE best_group epoch=2 group=a lease_ms=1000"
  })
}

test "a report that can't be saved gets no permission" {
  with_running_cluster(() => {
    set_disk_fault(:full)
    expect send("a", "REPORT 1:101 b c") == "ERR try_later"
    set_disk_fault(:ok)
    expect send("a", "REPORT 1:101 b c").starts_with("CONTINUE")
  })
}

test "a confirmation that can't be saved is refused, so that the node sends it again" {
  with_running_cluster(() => {
    set_disk_fault(each(:full, :error))
    expect send("c", "STOPPED 1 1:101") == "ERR try_later"
    set_disk_fault(:ok)
    expect send("c", "STOPPED 1 1:101") == "OK"
    expect send("a", "REPORT 1:100 b") == "WAIT no_up_to_date_copy newest=1:101"
  })
}

test "an epoch that has ended stays ended after a power failure" {
  with_running_cluster(() => {
    expect send("c", "STOPPED 1 1:100") == "OK"
    power_loss()
    start([])
    for name in ["a", "b", "c"] {
      reconnect(name)
      expect send(name, "REPORT 1:100 a b c").starts_with("WAIT starting")
    }
  })
}

test "when a member is taken off the list, the others wait out its permission" {
  with_running_cluster(() => {
    start(Setup { nodes: "c,b" }.flags())
    for name in ["b", "c"] { reconnect(name) }
    for _ in 0..2 {
      for name in ["b", "c"] {
        expect send(name, "REPORT 1:100 a b c").starts_with("WAIT starting")
      }

      wait(6s)
    }

    _ = send("c", "REPORT 1:100 a b c")
    expect send("b", "REPORT 1:100 a b c") == "WAIT opening epoch=2 for=c"
  })
}

test "when the list is reordered and added to, the same nodes carry on in the same epoch" {
  with_running_cluster(() => {
    repeat([("b", "REPORT 1:100")], 11s)
    expect send("b", "REPORT 1:100") == "WAIT open_epoch epoch=2 group=b"
    power_loss()
    start(Setup { nodes: "c,ops,a,b" }.flags())
    for name in ["a", "b"] { reconnect(name) }
    connect("ops")
    expect send("b", "REPORT 1:100") == "WAIT open_epoch epoch=2 group=b"
    expect send("b", "REPORT 2:100") == "CONTINUE best_group epoch=2 group=b lease_ms=10000"
    for name in ["a", "ops"] {
      expect send(name, "REPORT 1:100") == "STOP stale_data epoch=2 winner=b"
    }
  })
}

test "a node that was given up for lost can't undo the writes made since the witness was replaced" {
  with_running_cluster(() => {
    repeat([("a", "REPORT 1:100")], 11s)
    expect send("a", "REPORT 1:100") == "WAIT open_epoch epoch=2 group=a"
    expect send("a", "REPORT 2:500").starts_with("CONTINUE")

    // a has the only up-to-date copy, and dies. b starts afresh, as README.md says, and writes.
    start(Setup { nodes: "b", folder: "empty" }.flags())
    wait(11s)
    reconnect("b")
    epoch = send("b", "REPORT 1:100").trim_prefix("WAIT open_epoch epoch=").trim_suffix(" group=b")
    expect send("b", "REPORT {epoch}:120").starts_with("CONTINUE")

    // a is repaired, and comes back with its old copy, which has none of b's writes.
    start(Setup { nodes: "a,b", folder: "empty" }.flags())
    wait(11s)
    for name in ["a", "b"] { reconnect(name) }
    _ = send("a", "REPORT 2:500")
    expect send("b", "REPORT {epoch}:120").starts_with("CONTINUE")
    expect send("a", "REPORT 2:500") == "STOP stale_data epoch={epoch} winner=b"
  })
}

// ## Accepting a loss

test "an operator accepts the loss of a writer, and the log says so once" {
  with_lost_writer(() => {
    since = checkpoint()
    play([
      ("ops", "ACCEPT_LOSS 1:55 1:50", "OK"),
      ("b", "REPORT 1:50", "WAIT open_epoch epoch=2 group=b"),
      ("b", "REPORT 2:50", "CONTINUE best_group epoch=2 group=b lease_ms=1000"),
      ("a", "REPORT 1:55", "STOP stale_data epoch=2 winner=b"),
      ("ops", "ACCEPT_LOSS 1:55 1:50", "ERR not_stuck"),
    ])
    entry = "operator ops accepted a loss: lost=1:55 kept=1:50"
    expect times_logged(since, entry) == 1
  })
}

test "an operator takes back a wrong report" {
  with_running_pair(() => play([
    ("a", "REPORT 1:999999 b", "CONTINUE best_group epoch=1 group=a,b lease_ms=1000"),
    ("a", "REPORT 1:45 b", "WAIT no_up_to_date_copy newest=1:999999"),
    ("ops", "ACCEPT_LOSS 1:999999 1:40", "ERR wrong_version"),
    ("ops", "ACCEPT_LOSS 1:999999 1:45", "OK"),
    ("b", "REPORT 1:40 a", "WAIT settling for=a"),
    ("a", "REPORT 1:45 b", "WAIT open_epoch epoch=2 group=a,b"),
  ]))
}

test "a loss is refused for the wrong caller or versions, and the connection stays open" {
  with_lost_writer(() => {
    play([
      ("b", "ACCEPT_LOSS 1:55 1:50", "ERR not_an_operator"),
      ("watch", "ACCEPT_LOSS 1:55 1:50", "ERR not_an_operator"),
      ("ops", "REPORT 1:55", "ERR not_a_node"),
      ("ops", "STOPPED 1 1:55", "ERR not_a_node"),
      ("ops", "ACCEPT_LOSS 1:54 1:50", "ERR wrong_version"),
      ("ops", "ACCEPT_LOSS 1:55 1:49", "ERR wrong_version"),
    ])
    wait(1.2s)
    play([
      ("ops", "ACCEPT_LOSS 1:55 1:50", "ERR wrong_version"),
      ("b", "REPORT 1:50", "WAIT no_up_to_date_copy newest=1:55"),
      ("ops", "ACCEPT_LOSS 1:55 1:50", "OK"),
      ("ops", "ACCEPT_LOSS 1:55 1:50", "ERR not_stuck"),
    ])
  })
}

test "the operators are just those that are listed, and on an empty folder they're told no_epoch" {
  (listed, operators): (Text?, List<Text>) =
    each((none, []), ("ops", ["ops"]), ("watch,ops,watch", ["ops", "watch"]))
  with_server(Setup { nodes: "a,b", operators: listed }, () => {
    for name in ["a", "ops", "watch"] {
      connect(name)
      expect send(name, "ACCEPT_LOSS 1:55 1:50")
        == if operators.has(name) { "ERR no_epoch" } else { "ERR not_an_operator" }

      reply = write_bytes(name, "ACCEPT_LOSS 1:55\n", 1s)
      expect reply.bytes() == "ERR bad_request\n" and reply.is_closed()
    }
  })
}

test "after a loss is accepted, an excluded node's permission still has to end" {
  with_running_pair(() => play([
    ("b", "REPORT 1:999999 a", "CONTINUE best_group epoch=1 group=a,b lease_ms=1000"),
    ("b", "REPORT 1:40", "WAIT no_up_to_date_copy newest=1:999999"),
    ("a", "REPORT 1:40", "WAIT no_up_to_date_copy newest=1:999999"),
    ("ops", "ACCEPT_LOSS 1:999999 1:40", "OK"),
    ("b", "REPORT 1:40", "WAIT settling for=a"),
    ("a", "REPORT 1:40", "WAIT fencing winner=a for=b"),
  ]))
}

test "the lost copy wins after all, if it's back before the new epoch opens" {
  with_lost_writer(() => play([
    ("ops", "ACCEPT_LOSS 1:55 1:50", "OK"),
    ("b", "REPORT 1:50", "WAIT open_epoch epoch=2 group=b"),
    ("a", "REPORT 1:55", "WAIT settling for=b"),
    ("b", "REPORT 2:50", "STOP stale_data epoch=3 winner=a"),
  ]))
}

test "an accepted loss survives a crash or a power failure" {
  with_lost_writer(() => {
    expect send("ops", "ACCEPT_LOSS 1:55 1:50") == "OK"
    crash()
    start([])
    for name in ["b", "ops"] { reconnect(name) }
    expect send("ops", "STATUS").lines()[0] == "OK nodes=2 epoch=1 ended=true group=a,b newest=1:50"
    repeat([("b", "REPORT 1:50")], 1.2s)
    expect send("b", "REPORT 1:50") == "WAIT open_epoch epoch=2 group=b"
  })
}

test "when a whole epoch is lost, its number isn't used again" {
  with_running_pair(() => {
    repeat([("a", "REPORT 1:40")], 1.2s)
    play([
      ("a", "REPORT 1:40", "WAIT open_epoch epoch=2 group=a"),
      ("a", "REPORT 2:70", "CONTINUE best_group epoch=2 group=a lease_ms=1000"),
    ])
    repeat([("b", "REPORT 1:40")], 1.2s)
    play([
      ("b", "REPORT 1:40", "WAIT no_up_to_date_copy newest=2:70"),
      ("ops", "ACCEPT_LOSS 2:70 1:40", "OK"),
      ("b", "REPORT 1:40", "WAIT open_epoch epoch=3 group=b"),
      ("b", "REPORT 3:40", "CONTINUE best_group epoch=3 group=b lease_ms=1000"),
      ("a", "REPORT 2:70", "STOP stale_data epoch=3 winner=b"),
    ])
  })
}

test "if an opener dies before anyone has caught up, it takes an operator, though no write is lost" {
  with_writer(() => {
    play([
      ("c", "STOPPED 1 1:40", "OK"),
      ("a", "REPORT 1:40 b", "WAIT settling for=b"),
      ("b", "REPORT 1:40 a", "WAIT open_epoch epoch=2 group=a,b"),
      ("b", "REPORT 2:40 a", "CONTINUE best_group epoch=2 group=a,b lease_ms=1000 writer=b"),
      ("a", "REPORT 1:40", "WAIT settling for=b"),
    ])
    repeat([("a", "REPORT 1:40")], 1.2s)
    play([
      ("a", "REPORT 1:40", "WAIT no_up_to_date_copy newest=2:40"),
      ("ops", "ACCEPT_LOSS 2:40 1:40", "OK"),
      ("a", "REPORT 1:40", "WAIT open_epoch epoch=3 group=a"),
    ])
  })
}

test "before the first group, only an empty folder clears a version that's too high" {
  with_server(one_writer, () => {
    for name in ["a", "b", "c", "ops"] { connect(name) }
    wait(1.2s)
    play([
      ("a", "REPORT 0:4000 b c", "WAIT first_reports for=b,c"),
      ("a", "REPORT 0:40 b c", "WAIT first_reports for=b,c"),
      ("b", "REPORT 0:40 a c", "WAIT first_reports for=c"),
      ("c", "REPORT 0:40 a b", "WAIT no_up_to_date_copy newest=0:4000"),
      ("ops", "ACCEPT_LOSS 0:4000 0:40", "ERR no_epoch"),
    ])
    restart_with(one_writer)
    expect status_line() == "OK nodes=3 epoch=0 ended=false group=- newest=0:4000 writer=-"
    restart_with(Setup { ..one_writer, folder: "empty" })
    expect status_line() == "OK nodes=3 epoch=0 ended=false group=- newest=0:0 writer=-"
  })
}

test "an acceptance that can't be saved isn't taken in or logged, and can be sent again" {
  with_lost_writer(() => {
    since = checkpoint()
    set_disk_fault(each(:full, :error))
    expect send("ops", "ACCEPT_LOSS 1:55 1:50") == "ERR try_later"
    set_disk_fault(:ok)
    expect send("b", "REPORT 1:50") == "WAIT no_up_to_date_copy newest=1:55"
    expect not since.was_logged("accepted a loss")
    expect send("ops", "ACCEPT_LOSS 1:55 1:50") == "OK"
  })
}

// ## One writer

test "the first epoch has a writer, and marks count only once it's approved" {
  with_server(one_writer, () => {
    for name in ["a", "b", "c", "ops"] { connect(name) }
    wait(1.2s)
    expect status_line() == "OK nodes=3 epoch=0 ended=false group=- newest=0:0 writer=-"
    play([
      ("ops", "MOVE_WRITER b", "ERR no_writer"),
      ("a", "REPORT 0:38 b c", "WAIT first_reports for=b,c"),
      ("c", "REPORT 0:38 a b", "WAIT first_reports for=b"),
      ("b", "REPORT 0:40 committed=30 a c", "WAIT settling for=a,c"),
      ("a", "REPORT 0:38 b c", "WAIT settling for=c"),
      ("c", "REPORT 0:38 a b", "WAIT opening epoch=1 for=b"),
      ("b", "REPORT 1:40 committed=30 a c", b_writes),
    ])
    expect status_line() == "OK nodes=3 epoch=1 ended=false group=a,b,c newest=1:40 writer=b"
    play([("a", "REPORT 1:40 b c", b_writes), ("c", "REPORT 1:40 a b", b_writes)])
  })
}

test "a bad mark is a bad request, with or without the option" {
  with_writer(() => {
    if each(false, true) { restart_with(Setup { ..one_writer, has_one_writer: false }) }
    for request in [
      "REPORT 1:40 committed=41",
      "REPORT 1:40 committed=",
      "REPORT 1:40 b committed=40",
      "REPORT 1:40 committed=40 committed=40",
      "STOPPED 1 1:40 committed=41",
    ] {
      expect send("a", request) == "ERR bad_request"
      reconnect("a")
    }
  })
}

test "when the writer dies, the longest copy that has its committed writes takes over" {
  with_writer(() => {
    expect send("b", "REPORT 1:55 committed=50 a c") == b_writes
    repeat([("a", "REPORT 1:49 committed=45 c")], 1.2s)
    play([
      ("a", "REPORT 1:49 committed=45 c", "WAIT no_up_to_date_copy newest=1:50"),
      ("c", "REPORT 1:52 committed=48 a", "WAIT settling for=a"),
      ("a", "REPORT 1:51 committed=48 c", "WAIT opening epoch=2 for=c"),
      ("c", "REPORT 1:52 committed=48 a", "WAIT open_epoch epoch=2 group=a,c"),
      (
        "c",
        "REPORT 2:52 committed=48 a",
        "CONTINUE best_group epoch=2 group=a,c lease_ms=1000 writer=c",
      ),
    ])
    expect status_line() == "OK nodes=3 epoch=2 ended=false group=a,c newest=2:50 writer=c"
    expect send("b", "REPORT 1:55 committed=50") == "STOP stale_data epoch=2 winner=a,c"
  })
}

test "when one link breaks, the tie goes to the writer's group" {
  with_writer(() => play([
    ("a", "REPORT 1:40 c", "WAIT settling for=b,c"),
    ("b", "REPORT 1:45 committed=40 c", "WAIT settling for=c"),
    ("c", "REPORT 1:45 committed=40 a b", "WAIT fencing winner=b,c for=a"),
    ("a", "REPORT 1:40 c", "STOP lost_tie epoch=1 winner=b,c"),
  ]))
}

test "a writer that's cut off is outweighed, and the log names the next" {
  with_writer(() => {
    since = checkpoint()
    play([
      ("b", "REPORT 1:70 committed=50", "WAIT settling for=a,c"),
      ("a", "REPORT 1:52 committed=50 c", "WAIT settling for=c"),
      ("c", "REPORT 1:52 committed=50 a", "WAIT fencing winner=a,c for=b"),
      ("b", "REPORT 1:75 committed=50", "STOP outweighed epoch=1 winner=a,c"),
      ("b", "STOPPED 1 1:76 committed=50", "OK"),
      ("a", "REPORT 1:52 committed=50 c", "WAIT open_epoch epoch=2 group=a,c"),
      (
        "a",
        "REPORT 2:52 committed=50 c",
        "CONTINUE best_group epoch=2 group=a,c lease_ms=1000 writer=a",
      ),
    ])
    expect since.was_logged(`approved epoch 2 for "a,c" writer=a`)
  })
}

test "when a follower is cut off, the writer's own report approves the epoch, and it stays" {
  with_writer(() => play([
    ("b", "REPORT 1:55 committed=50 a", "WAIT settling for=a,c"),
    ("a", "REPORT 1:58 committed=50 b", "WAIT settling for=c"),
    ("c", "REPORT 1:50", "STOP outweighed epoch=1 winner=a,b"),
    ("c", "STOPPED 1 1:50", "OK"),
    ("a", "REPORT 1:60 committed=50 b", "WAIT writer_report for=b"),
    ("c", "REPORT 1:50", "STOP outweighed epoch=1 winner=a,b"),
    ("b", "REPORT 1:60 committed=50 a", "WAIT open_epoch epoch=2 group=a,b"),
    (
      "b",
      "REPORT 2:60 committed=50 a",
      "CONTINUE best_group epoch=2 group=a,b lease_ms=1000 writer=b",
    ),
  ]))
}

test "an old writer that stays in the group is waited for, if another takes its place" {
  with_writer(() => {
    // Each line takes 100 ms in a scene, so the pauses are counted from a fresh CONTINUE.
    renewed_at = Clock.monotonic()
    play([
      ("b", "REPORT 1:40 committed=30 a c", b_writes),
      ("c", "STOPPED 1 1:40", "OK"),
      ("a", "REPORT 1:50 committed=40 b", "WAIT settling for=b"),
      ("b", "REPORT 1:45 committed=40 a", "WAIT fencing winner=a,b for=b"),
    ])
    wait(renewed_at + 0.6s - Clock.monotonic())
    play([
      ("a", "REPORT 1:50 committed=40 b", "WAIT writer_report for=b"),
      ("b", "REPORT 1:45 committed=40 a", "WAIT fencing winner=a,b for=b"),
    ])
    wait(renewed_at + 1.2s - Clock.monotonic())
    play([
      ("b", "REPORT 1:45 committed=40 a", "WAIT opening epoch=2 for=a"),
      ("a", "REPORT 1:50 committed=40 b", "WAIT open_epoch epoch=2 group=a,b"),
      (
        "a",
        "REPORT 2:50 committed=40 b",
        "CONTINUE best_group epoch=2 group=a,b lease_ms=1000 writer=a",
      ),
    ])
  })
}

test "a writer whose report was overtaken reports again, and one that lost its disk gives way" {
  with_writer(() => play([
    ("a", "REPORT 1:50 b c", b_writes),
    ("b", "REPORT 1:45 a c", "WAIT writer_behind newest=1:50"),
    ("b", "REPORT 1:51 a c", b_writes),
    ("a", "REPORT 1:51 b c", b_writes),
    ("b", "REPORT 0:0 a c", "WAIT writer_behind newest=1:51"),
    ("c", "REPORT 1:51 a b", b_writes),
    ("b", "STOPPED 1 0:0", "OK"),
    ("b", "REPORT 0:0 a c", "WAIT settling for=a,c"),
    ("a", "REPORT 1:51 b c", "WAIT settling for=c"),
    ("c", "REPORT 1:51 a b", "WAIT writer_report for=b"),
    ("b", "REPORT 0:0 a c", "WAIT opening epoch=2 for=a"),
    ("a", "REPORT 1:51 b c", "WAIT open_epoch epoch=2 group=a,b,c"),
  ]))
}

test "an opener that can't mark its copy holds everyone up, until it falls silent" {
  with_writer(() => {
    play([
      ("b", "STOPPED 1 1:40", "OK"),
      ("a", "REPORT 1:40 c", "WAIT settling for=c"),
      ("c", "REPORT 1:40 a", "WAIT opening epoch=2 for=a"),
      ("a", "REPORT 1:40 c", "WAIT open_epoch epoch=2 group=a,c"),
    ])
    repeat([("a", "REPORT 1:40 c"), ("c", "REPORT 1:40 a")], 2s)
    expect send("c", "REPORT 1:40 a") == "WAIT opening epoch=2 for=a"
    repeat([("c", "REPORT 1:40 a")], 1.4s)
    expect send("c", "REPORT 1:40 a") == "WAIT open_epoch epoch=3 group=c"
  })
}

test "fresher copies break a tie, and the node that lost rejoins when its link comes back" {
  with_writer(() => play([
    ("b", "REPORT 1:45 a", "WAIT settling for=a,c"),
    ("a", "REPORT 1:45 b c", "WAIT settling for=c"),
    ("c", "REPORT 1:40 a", "STOP fewer_fresh_copies epoch=1 winner=a,b"),
    ("c", "STOPPED 1 1:40", "OK"),
    ("b", "REPORT 1:45 a", "WAIT open_epoch epoch=2 group=a,b"),
    ("b", "REPORT 2:45 a", "CONTINUE best_group epoch=2 group=a,b lease_ms=1000 writer=b"),
    ("c", "REPORT 1:40 a b", "STOP stale_data epoch=2 winner=a,b"),
    ("b", "REPORT 2:45 a c", "CONTINUE until_replaced epoch=2 group=a,b lease_ms=1000 writer=b"),
    ("a", "REPORT 1:45 b c", "WAIT catch_up epoch=2 group=a,b source=b"),
    ("c", "REPORT 1:40 a b", "WAIT writer_report for=b"),
    ("b", "REPORT 2:45 a c", "WAIT open_epoch epoch=3 group=a,b,c"),
  ]))
}

test "the writer outlasts restarts, until it's taken off the list" {
  with_writer(() => {
    restart_with(Setup { ..one_writer, nodes: "c,b,a" })
    expect send("a", "REPORT 1:40 b c").starts_with("WAIT starting left_ms=")
    expect send("c", "REPORT 1:40 a b").starts_with("WAIT starting left_ms=")
    expect send("b", "REPORT 1:55 committed=50 a c")
      == "CONTINUE best_group epoch=1 group=c,b,a lease_ms=1000 writer=b"

    restart_with(Setup { ..one_writer, has_one_writer: false })
    expect send("b", "REPORT 1:55 committed=50 a c").starts_with("WAIT starting left_ms=")
    expect status_line() == "OK nodes=3 epoch=1 ended=false group=a,b,c newest=1:55"
    restart_with(Setup { ..one_writer, nodes: "a,c" })
    expect status_line() == "OK nodes=2 epoch=1 ended=true group=a,c newest=1:55 writer=-"
    restart_with(one_writer)
    expect status_line() == "OK nodes=3 epoch=1 ended=true group=a,c newest=1:55 writer=-"
  })
}

// ## Moving the writer

const c_writes = "CONTINUE best_group epoch=2 group=a,b,c lease_ms=1000 writer=c"

test "the named node becomes the writer, though other copies are longer" {
  with_server(one_writer, () => {
    renewed_at = open_first_epoch()
    since = checkpoint()
    expect send("ops", "MOVE_WRITER c") == "OK"
    expect status_line()
      == "OK nodes=3 epoch=1 ended=true group=a,b,c newest=1:40 writer=b moving_to=c"
    wait(renewed_at + 0.6s - Clock.monotonic())
    play([
      ("b", "REPORT 1:46 committed=42 a c", "WAIT settling for=a,c"),
      ("a", "REPORT 1:45 committed=42 b c", "WAIT settling for=c"),
    ])
    wait(renewed_at + 1.2s - Clock.monotonic())
    expect send("c", "REPORT 1:43 committed=42 a b") == "WAIT open_epoch epoch=2 group=a,b,c"
    expect status_line() == "OK nodes=3 epoch=2 ended=false group=a,b,c newest=1:42 writer=c"
    play([
      ("c", "REPORT 2:43 committed=42 a b", c_writes),
      ("b", "REPORT 1:46 committed=42 a c", "WAIT catch_up epoch=2 group=a,b,c source=c"),
      ("b", "REPORT 2:43 committed=42 a c", c_writes),
    ])
    expect not since.was_logged("wasn't followed")
  })
}

test "on a busy cluster, a move waits for its node to get the writer's last committed writes" {
  with_writer(() => play([
    ("ops", "MOVE_WRITER c", "OK"),
    ("a", "REPORT 1:45 committed=42 b c", "WAIT settling for=b,c"),
    ("c", "REPORT 1:43 committed=42 a b", "WAIT settling for=b"),
    ("b", "REPORT 1:50 committed=45 a c", "WAIT fencing winner=a,b,c for=b"),
    ("b", "STOPPED 1 1:52 committed=50", "OK"),
    ("b", "REPORT 1:52 committed=50 a c", "WAIT moving for=c newest=1:50"),
    ("c", "REPORT 1:48 committed=45 a b", "WAIT moving for=c newest=1:50"),
    ("c", "REPORT 1:51 committed=50 a b", "WAIT open_epoch epoch=2 group=a,b,c"),
    ("c", "REPORT 2:51 committed=50 a b", c_writes),
  ]))
}

test "a second move replaces the first, and the old writer shuts down" {
  with_writer(() => play([
    ("ops", "MOVE_WRITER a", "OK"),
    ("ops", "MOVE_WRITER c", "OK"),
    ("b", "STOPPED 1 1:40", "OK"),
    ("c", "REPORT 1:40 a", "WAIT settling for=a"),
    ("a", "REPORT 1:40 c", "WAIT opening epoch=2 for=c"),
    ("c", "REPORT 1:40 a", "WAIT open_epoch epoch=2 group=a,c"),
    ("c", "REPORT 2:40 a", "CONTINUE best_group epoch=2 group=a,c lease_ms=1000 writer=c"),
    ("ops", "MOVE_WRITER b", "ERR not_a_member"),
  ]))
}

test "a move is refused for the wrong caller or name, and the connection stays open" {
  with_writer(() => {
    since = checkpoint()
    for (name, request, reply) in [
      ("c", "MOVE_WRITER c", "ERR not_an_operator"),
      ("watch", "MOVE_WRITER c", "ERR not_an_operator"),
      ("watch", "MOVE_WRITER d", "ERR not_an_operator"),
      ("ops", "MOVE_WRITER d", "ERR not_a_member"),
      ("ops", "MOVE_WRITER {token_of("ops")}", "ERR not_a_member"),
    ] {
      expect send(name, request) == reply
      expect send(name, "STATUS").lines()[0]
        == "OK nodes=3 epoch=1 ended=false group=a,b,c newest=1:40 writer=b"
    }

    expect not since.was_logged("named the writer") and not since.was_logged(token_of("ops"))
  })
}

test "a malformed move is a bad request, whoever sends it" {
  with_writer(() => {
    request = each("MOVE_WRITER", "MOVE_WRITER a c", "MOVE_WRITER C")
    reply = write_bytes(each("ops", "c"), "{request}\n", 1s)
    expect reply.bytes() == "ERR bad_request\n" and reply.is_closed()
  })
}

test "naming the current writer ends no epoch, and only drops a pending move" {
  with_writer(() => {
    since = checkpoint()
    play([
      ("ops", "MOVE_WRITER b", "OK"),
      ("b", "REPORT 1:40 a c", b_writes),
      ("ops", "MOVE_WRITER c", "OK"),
      ("ops", "MOVE_WRITER b", "OK"),
    ])
    expect status_line() == "OK nodes=3 epoch=1 ended=true group=a,b,c newest=1:40 writer=b"
    play([
      ("a", "REPORT 1:40 b c", "WAIT settling for=b,c"),
      ("b", "REPORT 1:40 a c", "WAIT settling for=c"),
      ("c", "REPORT 1:40 a b", "WAIT writer_report for=b"),
      ("b", "REPORT 1:40 a c", "WAIT open_epoch epoch=2 group=a,b,c"),
    ])
    expect not since.was_logged("wasn't followed")
    for (name, count) in [("b", 2), ("c", 1)] {
      entry = "operator ops named the writer: {name}"
      expect times_logged(since, entry) == count
    }
  })
}

test "if the named node is cut off, all goes as without a move" {
  with_writer(() => {
    since = checkpoint()
    play([
      ("ops", "MOVE_WRITER c", "OK"),
      ("b", "REPORT 1:40 a", "WAIT settling for=a,c"),
      ("a", "REPORT 1:40 b", "WAIT settling for=c"),
      ("c", "REPORT 1:40", "STOP outweighed epoch=1 winner=a,b"),
      ("c", "STOPPED 1 1:40", "OK"),
      ("a", "REPORT 1:40 b", "WAIT writer_report for=b"),
      ("b", "REPORT 1:40 a", "WAIT open_epoch epoch=2 group=a,b"),
    ])
    expect status_line() == "OK nodes=3 epoch=2 ended=false group=a,b newest=1:40 writer=b"
    expect since.was_logged("the move to c wasn't followed: the writer of epoch 2 is b")
  })
}

test "if the writer dies during a move, a member with its writes takes over after four leases" {
  with_writer(() => {
    since = checkpoint()
    play([
      ("ops", "MOVE_WRITER c", "OK"),
      ("b", "REPORT 1:46 committed=45 a c", "WAIT settling for=a,c"),
      ("a", "REPORT 1:45 committed=45 c", "WAIT settling for=c"),
      ("c", "REPORT 1:43 committed=42 a", "WAIT fencing winner=a,c for=b"),
    ])
    reports = [("a", "REPORT 1:45 committed=45 c"), ("c", "REPORT 1:43 committed=42 a")]
    repeat(reports, 3.4s)
    expect send("a", "REPORT 1:45 committed=45 c") == "WAIT moving for=c newest=1:45"
    repeat(reports, 1s)
    expect send("a", "REPORT 1:45 committed=45 c") == "WAIT open_epoch epoch=2 group=a,c"
    expect status_line() == "OK nodes=3 epoch=2 ended=false group=a,c newest=1:45 writer=a"
    entry = "the move to c wasn't followed: the writer of epoch 2 is a"
    expect times_logged(since, entry) == 1
  })
}

test "a move that can't be saved isn't taken in or logged, and can be sent again" {
  with_writer(() => {
    since = checkpoint()
    set_disk_fault(each(:full, :error))
    expect send("ops", "MOVE_WRITER c") == "ERR try_later"
    set_disk_fault(:ok)
    expect status_line() == "OK nodes=3 epoch=1 ended=false group=a,b,c newest=1:40 writer=b"
    expect not since.was_logged("named the writer")
    expect send("ops", "MOVE_WRITER c") == "OK"
  })
}

test "a restart drops a move, but its epoch stays ended" {
  with_writer(() => {
    ended = "OK nodes=3 epoch=1 ended=true group=a,b,c newest=1:40 writer=b"
    expect send("ops", "MOVE_WRITER c") == "OK"
    expect status_line() == "{ended} moving_to=c"
    restart_with(one_writer)
    expect status_line() == ended
    restart_with(Setup { ..one_writer, has_one_writer: false })
    expect send("ops", "MOVE_WRITER c") == "ERR no_writer"

    // Nor is there a writer to move once it's off the list.
    restart_with(Setup { ..one_writer, nodes: "a,c" })
    for name in ["c", "d"] { expect send("ops", "MOVE_WRITER {name}") == "ERR no_writer" }
  })
}

// ## Lulls

test "after a lull during a split, the heavier side wins, though a lone node is back first" {
  with_writer(() => {
    lines: List<(Str, Str, Str)> = [
      ("a", "REPORT 1:40", "WAIT settling for=b,c"),
      ("b", "REPORT 1:40 c", "WAIT settling for=c"),
      ("c", "REPORT 1:40 b", "WAIT writer_report for=b"),
    ]
    match each("unreachable", "paused", "can't save") {
      "paused" => {
        main_host().pause(1.2s)
        for (name, request, _) in lines { _ = write_bytes(name, "{request}\n", 10ms) }
        wait(1.2s)
        for (name, _, reply) in lines { expect write_bytes(name, "", 1s).bytes() == "{reply}\n" }
      }
      "can't save" => {
        set_disk_fault(:full)
        repeat([("b", "REPORT 1:41 a c")], 1.2s)
        set_disk_fault(:ok)
        play(lines)
      }
      else => {
        wait(1.2s)
        play(lines)
      }
    }

    play([
      ("a", "REPORT 1:40", "STOP outweighed epoch=1 winner=b,c"),
      ("b", "REPORT 1:40 c", "WAIT open_epoch epoch=2 group=b,c"),
    ])
  })
}

test "a lull with no split changes nothing, and doesn't slow the next failover" {
  with_writer(() => {
    wait(0.4s)
    expect send("a", "REPORT 1:40 b c") == b_writes
    wait(0.8s)
    play([
      ("a", "REPORT 1:40 b c", "WAIT settling for=b,c"),
      ("b", "REPORT 1:46 committed=40 a c", "WAIT settling for=c"),
      ("c", "REPORT 1:40 a b", b_writes),
      ("b", "REPORT 1:46 committed=40 a c", b_writes),
      ("a", "REPORT 1:40 c", "WAIT settling for=b,c"),
      ("c", "REPORT 1:40 a", "WAIT settling for=b"),
    ])
    repeat([("a", "REPORT 1:40 c"), ("c", "REPORT 1:40 a")], 1.4s)
    expect send("a", "REPORT 1:40 c") == "WAIT open_epoch epoch=2 group=a,c"
  })
}

test "after a lull that began at a start, every node is awaited for a lease" {
  with_writer(() => {
    restart_with(one_writer)
    wait(1.4s)
    for _ in 0..2 {
      expect send("a", "REPORT 1:40") == "WAIT settling for=b,c"
      repeat([("a", "REPORT 1:40")], 0.6s)
    }

    expect send("a", "REPORT 1:40") == "WAIT open_epoch epoch=2 group=a"
  })
}

// ## Lost epochs

test "a report of an unknown epoch holds up approvals, and is logged once" {
  with_writer(() => {
    restart_with(one_writer)
    since = checkpoint()
    play([
      ("c", "REPORT 2:90 a", "ERR unknown_epoch"),
      ("b", "REPORT 1:40", "WAIT unknown_epoch for=c"),
    ])
    repeat([("c", "REPORT 2:90 a"), ("b", "REPORT 1:40")], 2s)
    expect send("b", "REPORT 1:40") == "WAIT unknown_epoch for=c"
    expect status_line() == "OK nodes=3 epoch=1 ended=false group=a,b,c newest=1:40 writer=b"
    repeat([("b", "REPORT 1:40")], 1.2s)
    expect send("b", "REPORT 1:40") == "WAIT open_epoch epoch=2 group=b"
    expect times_logged(since, "node c reported unknown epoch 2") == 1
  })
}

test "a node is logged again when it begins to hold things up again" {
  with_writer(() => {
    since = checkpoint()
    expect send("c", "REPORT 7:90 a b") == "ERR unknown_epoch"
    if each(true, false) { wait(1s) } else { expect send("c", "REPORT 1:40 a b") == b_writes }
    for _ in 0..2 { expect send("c", "REPORT 7:90 a b") == "ERR unknown_epoch" }
    expect times_logged(since, "node c reported unknown epoch 7") == 2
  })
}

test "a restart forgets a hold, and a node wins alone if only its report gets in before a lull" {
  with_writer(() => {
    play([
      ("c", "REPORT 2:90 a b", "ERR unknown_epoch"),
      ("a", "REPORT 1:40", "WAIT unknown_epoch for=c"),
    ])
    kill()
    start([])
    for name in ["a", "b"] { reconnect(name) }
    expect_start_to_take("a", 1.1s, report: "REPORT 1:40")
    wait(1.4s)
    play([
      ("a", "REPORT 1:40", "WAIT open_epoch epoch=2 group=a"),
      ("b", "REPORT 1:40 c", "STOP lost_tie epoch=2 winner=a"),
    ])
  })
}

test "a refused report holds up a move, which is then followed" {
  with_writer(() => {
    since = checkpoint()
    play([
      ("ops", "MOVE_WRITER c", "OK"),
      ("b", "STOPPED 1 1:40", "OK"),
      ("b", "REPORT 2:40", "ERR unknown_epoch"),
      ("a", "REPORT 1:40 c", "WAIT unknown_epoch for=b"),
      ("c", "REPORT 1:40 a", "WAIT unknown_epoch for=b"),
    ])
    expect status_line()
      == "OK nodes=3 epoch=1 ended=true group=a,b,c newest=1:40 writer=b moving_to=c"
    play([
      ("b", "REPORT 1:40", "STOP outweighed epoch=2 winner=a,c"),
      ("c", "REPORT 1:40 a", "WAIT open_epoch epoch=2 group=a,c"),
    ])
    expect since.was_logged(`approved epoch 2 for "a,c" writer=c`)
    expect not since.was_logged("wasn't followed")
  })
}

// c is refused just if its report is decided before epoch 2 is approved.
test "when a report of the next epoch races with its approval, a refusal means no approval" {
  with_writer(() => {
    for name in ["a", "c"] { expect send(name, "STOPPED 1 1:40") == "OK" }
    simulate(only: [], () => {
      requests = [("c", "REPORT 2:90"), ("b", "REPORT 1:40")]
      replies = tasks.map(requests, ((name, request)) => send(name, request))
      if replies[0] == "ERR unknown_epoch" {
        expect replies[1] == "WAIT unknown_epoch for=c"
      } else {
        expect replies == ["WAIT settling for=b", "WAIT open_epoch epoch=2 group=b"]
      }
    })
  })
}

test "a hold needs nothing saved, so a bad disk doesn't stop it" {
  with_writer(() => {
    set_disk_fault(each(:full, :error), optional: true)
    expect send("c", "REPORT 2:90") == "ERR unknown_epoch"
    set_disk_fault(:ok)
    expect send("b", "REPORT 1:40") == "WAIT unknown_epoch for=c"
  })
}

test "a start on a damaged folder says to replace the witness, and not to restore a backup" {
  with_writer(() => {
    kill()
    for file in ["state.0", "state.1"] { write_file("data/{file}", "x".repeat(500)) }
    ended = run_command(one_writer.command_line())
    expect ended.exit_code == 4
    expect ended.stderr.contains("damaged") and not ended.stderr.contains("restore")
    expect ended.stderr.trim_end().ends_with("replace the witness")
  })
}

// ## Observers

// Signs in on the connection with this name and number, and returns the reply.
fn hello(name: Str, number: Int) -> Text { send("{name} {number}", "HELLO {token_of(name)}") }

test "each observer may have 16 connections at once, and nodes and operators have no limit" {
  with_writer(() => {
    for number in 0..16 { expect hello("graph", number) == "OK graph" }
    reply = write_bytes("graph 16", "HELLO {token_of("graph")}\nSTATUS\n", 1s)
    expect reply.bytes() == "ERR try_later\n" and reply.is_closed()

    for number in 0..16 {
      expect send("graph {number}", "STATUS").starts_with("OK nodes=3")
    }

    expect hello("watch", 0) == "OK watch"
    for name in ["a", "ops"] {
      for number in 0..17 { expect hello(name, number) == "OK {name}" }
    }

    // However a connection ends, it makes room for just one more.
    match each("closed", "bad request", "too long") {
      "closed" => close("graph 0")
      "bad request" => expect send("graph 0", "HELP") == "ERR bad_request"
      else => expect send("graph 0", "x".repeat(9_000)) == "ERR too_long"
    }

    wait(100ms)
    expect hello("graph", 17) == "OK graph"
    expect hello("graph", 18) == "ERR try_later"
  })
}

test "of an observer's HELLOs at the same time, just those that fit are accepted" {
  with_server(Setup {}, () => {
    for number in 0..14 { expect hello("graph", number) == "OK graph" }
    simulate(only: [], () => {
      replies = tasks.map([14, 15, 16], number => hello("graph", number))
      expect replies.sorted() == ["ERR try_later", "OK graph", "OK graph"]
    })
  })
}

// ## Old leases

test "a start waits out an earlier lease only while it may be running" {
  with_writer(() => {
    restart_with(Setup { ..one_writer, lease: "1h" })
    restart_with(one_writer)
    expect_start_to_take("a", 1.1s)

    restart_with(Setup { ..one_writer, lease: "3s" })
    for name in ["a", "b"] { expect_start_to_take(name, 3.3s) }
    expect send("c", "REPORT 1:40 a b")
      == "CONTINUE best_group epoch=1 group=a,b,c lease_ms=3000 writer=b"

    restart_with(one_writer)
    expect_start_to_take("a", 3.3s)
    restart_with(one_writer)
    for name in ["a", "b"] { expect_start_to_take(name, 3.3s) }
    expect send("c", "REPORT 1:40 a b") == b_writes

    repeat([("a", "REPORT 1:40 b c"), ("b", "REPORT 1:40 a c"), ("c", "REPORT 1:40 a b")], 3.6s)
    restart_with(one_writer)
    expect_start_to_take("a", 1.1s)
  })
}

test "before the first group, even a run that takes in no report lengthens the next start's wait" {
  with_server(Setup { ..one_writer, lease: "1h" }, () => {
    for name in ["a", "b", "c", "ops"] { connect(name) }
    restart_with(one_writer)
    for name in ["a", "b"] { _ = send(name, "REPORT 1:40 a b c") }
    expect_start_to_take("c", 66m)
  })
}

// ## Races and faults

test "when every node reports a split at once, only one wins" {
  with_running_cluster(() => {
    names = ["a", "b", "c"]
    simulate(only: [], () => {
      _ = tasks.map(names, name => send(name, "REPORT 1:100"))
      verdicts = tasks.map(names, name => send(name, "REPORT 1:100"))
      expect verdicts == [
        "WAIT fencing winner=a for=b,c",
        "STOP lost_tie epoch=1 winner=a",
        "STOP lost_tie epoch=1 winner=a",
      ]
      expect tasks.map(["b", "c"], name => send(name, "STOPPED 1 1:100")) == ["OK", "OK"]
    })

    expect send("a", "REPORT 1:100") == "WAIT open_epoch epoch=2 group=a"
  })
}

// b's report changes nothing that's saved, but its answer rests on a's, which isn't on disk yet.
test "a report waits for another's version to reach the disk before it's answered" {
  with_running_cluster(() => {
    set_disk_fault(:slow(3s))
    for name in ["a", "b"] { expect send(name, "REPORT 1:101 a b c") == "" }
    for name in ["a", "b"] {
      expect write_bytes(name, "", 10s).bytes().starts_with("CONTINUE")
    }
  })
}

// This runs many times, with a crash, a power loss or a bad disk at each write in turn.
test "whatever fails in a handover, a node that missed safe writes never wins" {
  with_running_cluster(() => {
    for name in ["a", "b"] { _ = send(name, "REPORT 1:100 a b") }
    _ = send("c", "REPORT 1:100")
    verdict = simulate(() => {
      _ = ask("c", "STOPPED 1 1:100")
      if not ask("a", "REPORT 1:100 b").starts_with("WAIT open_epoch epoch=2") { return "" }
      ask("a", "REPORT 2:100 b")
    })

    // Only c is left. It may take over exactly when a was never allowed to write, as far as the
    // witness can tell.
    power_loss()
    start([])
    for _ in 0..3 {
      _ = ask("c", "REPORT 1:100")
      wait(4s)
    }

    had_opened = ask("ops", "STATUS").contains("newest=2:100")
    expect had_opened or not verdict.starts_with("CONTINUE")
    expect ask("c", "REPORT 1:100")
      .starts_with(if had_opened { "WAIT no_up_to_date_copy" } else { "WAIT open_epoch" })
  })
}

test "whatever fails, a silent node's permission is waited out" {
  with_running_cluster(() => {
    wait(5s)
    asked_at = Clock.monotonic()
    verdict = simulate(() => ask("c", "REPORT 1:101 a b"))

    // From here on, c can't reach anyone.
    for _ in 0..30 {
      if ask("a", "REPORT 1:101").starts_with("WAIT open_epoch") {
        expect not verdict.starts_with("CONTINUE") or Clock.monotonic() >= asked_at + 10s
        return
      }

      wait(1s)
    }

    panic("a never took over")
  })
}

// An approval that fails may still be on the disk, and a start resumes the saved group at once.
test "whatever fails in an approval, a restart doesn't resume it while the old group serves" {
  with_running_cluster(() => {
    // c stops hearing the others, and its permission runs out.
    wait(8s)
    expect send("c", "REPORT 1:100").starts_with("WAIT settling")
    for name in ["a", "b"] { _ = send(name, "REPORT 1:100 a b c") }
    wait(3s)
    verdict = simulate(() => ask("a", "REPORT 1:100 b c"))

    // c hears them again. If the approval failed, renewing c changes nothing that's saved.
    is_c_serving = ask("c", "REPORT 1:100 a b").starts_with("CONTINUE")
    expect not (is_c_serving and verdict.starts_with("WAIT open_epoch"))

    crash()
    start([])
    _ = ask("b", "REPORT 1:100 a")
    if is_c_serving {
      expect ask("a", "REPORT 1:100 b").starts_with("WAIT starting")
    }
  })
}

test "when an acceptance races with the lost copy's return, that copy ends up the newest" {
  with_lost_writer(() => {
    requests = [("ops", "ACCEPT_LOSS 1:55 1:50"), ("a", "REPORT 1:55"), ("b", "REPORT 1:50")]
    simulate(only: [], () => {
      replies = tasks.map(requests, ((name, request)) => send(name, request))
      expect replies[0] is "OK" | "ERR not_stuck"
      expect not replies.any(reply => reply.starts_with("CONTINUE"))

      status = send("watch", "STATUS")
      expect status.contains(" newest=1:55\n")
      expect replies[0] == "OK" or status.contains(" ended=false ")
    })
  })
}

test "of two acceptances at once, just one is accepted" {
  with_lost_writer(() => {
    expect send("again", "HELLO {token_of("ops")}") == "OK ops"
    simulate(only: [], () => {
      replies = tasks.map(["ops", "again"], name => send(name, "ACCEPT_LOSS 1:55 1:50"))
      expect replies.sorted() == ["ERR not_stuck", "OK"]
    })
  })
}

test "whatever fails in an acceptance, it's saved whole or not at all, and OK means that it's saved" {
  with_lost_writer(() => {
    reply = simulate(() => ask("ops", "ACCEPT_LOSS 1:55 1:50"))
    crash()
    start([])
    status = ask("watch", "STATUS").lines()[0]
    if status != "OK nodes=2 epoch=1 ended=true group=a,b newest=1:50" {
      expect reply != "OK" and status == "OK nodes=2 epoch=1 ended=false group=a,b newest=1:55"
    }
  })
}

test "when the members report a handover at once, the writer stays the writer" {
  with_writer(() => {
    expect send("c", "STOPPED 1 1:40") == "OK"
    simulate(only: [], () => {
      for _ in 0..2 {
        _ = tasks.map(["a", "b"], name => send(name, "REPORT 1:60 committed=40 a b"))
      }
    })

    expect status_line() == "OK nodes=3 epoch=2 ended=false group=a,b newest=1:40 writer=b"
  })
}

test "whatever fails as the writer is replaced, a restart doesn't let both write" {
  set_time_limit(120s)
  with_running_cluster(() => {
    connect("ops")
    restart_with(Setup { has_one_writer: true })
    for _ in 0..2 {
      wait(4s)
      for name in ["a", "b"] { _ = send(name, "REPORT 1:100 a b") }
    }

    wait(3s)
    play([
      ("b", "REPORT 1:110 committed=100 a c", "WAIT writer_report for=a"),
      ("c", "REPORT 1:100 a b", "STOP lost_tie epoch=1 winner=a,b"),
    ])

    // a's first report makes b the writer. If that fails, its second resumes epoch 1.
    (verdict, renewal) = simulate(() => (ask("a", "REPORT 1:100 b"), ask("a", "REPORT 1:100 b c")))
    is_a_writing = renewal.ends_with(" writer=a")
    crash()
    start([])
    _ = ask("a", "REPORT 1:100 b")
    is_b_writing = ask("b", "REPORT 2:110 committed=100 a").ends_with(" writer=b")
    expect not (is_a_writing and is_b_writing)
    expect is_b_writing or verdict != "WAIT opening epoch=2 for=b"
  })
}

test "of two moves at once, the one that's left pending chooses the writer" {
  with_writer(() => {
    expect send("again", "HELLO {token_of("ops")}") == "OK ops"
    requests = [("ops", "MOVE_WRITER a"), ("again", "MOVE_WRITER c"), ("b", "STOPPED 1 1:40")]
    simulate(only: [], () => {
      expect tasks.map(requests, ((name, request)) => send(name, request)) == ["OK", "OK", "OK"]
      named = status_line().cut_text(" moving_to=").1 else panic("no move is pending")
      _ = tasks.map(["a", "c"], name => send(name, "REPORT 1:40 a c"))
      expect status_line() == "OK nodes=3 epoch=2 ended=false group=a,c newest=1:40 writer={named}"
    })
  })
}

test "when a move races with the writer's renewal, the new permission is waited for too" {
  with_server(one_writer, () => {
    renewed_at = open_first_epoch()
    wait(renewed_at + 0.7s - Clock.monotonic())
    requests = [("ops", "MOVE_WRITER c"), ("b", "REPORT 1:40 a c")]
    simulate(only: [], () => {
      replies = tasks.map(requests, ((name, request)) => send(name, request))
      expect replies[0] == "OK"
      _ = tasks.map(["a", "b", "c"], name => send(name, "REPORT 1:40 a b c"))
      wait(renewed_at + 1.3s - Clock.monotonic())
      expect send("c", "REPORT 1:40 a b")
        == if replies[1] == b_writes {
          "WAIT fencing winner=a,b,c for=b"
        } else {
          "WAIT open_epoch epoch=2 group=a,b,c"
        }
    })
  })
}

test "whatever fails in a move, OK means that the epoch stays ended" {
  set_time_limit(120s)
  with_writer(() => {
    reply = simulate(() => ask("ops", "MOVE_WRITER c"))
    crash()
    start([])
    status = ask("watch", "STATUS").lines()[0]
    if status != "OK nodes=3 epoch=1 ended=true group=a,b,c newest=1:40 writer=b" {
      expect reply != "OK"
      expect status == "OK nodes=3 epoch=1 ended=false group=a,b,c newest=1:40 writer=b"
    }
  })
}

test "whatever fails as a longer lease is first used, the next start waits it out" {
  set_time_limit(120s)
  with_writer(() => {
    restart_with(Setup { ..one_writer, lease: "1m" })
    verdict = simulate(() => {
      for name in ["a", "b"] { _ = ask(name, "REPORT 1:40 a b c") }
      ask("c", "REPORT 1:40 a b")
    })

    crash()
    start(one_writer.flags())
    reconnect("a")
    if verdict.starts_with("CONTINUE") { expect_start_to_take("a", 66s) }
  })
}
