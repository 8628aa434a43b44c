// Runs the built server on real sockets, with the largest cluster and the longest names. The
// cluster splits, the witness is killed and started again, and then an operator accepts a loss.
// Next, --one-writer is turned on, and the writer is replaced, and then moved. Last, a lull and
// unknown epochs hold back a lone node.
import error
import exec
import net
import tasks
import ./server { ask, check }

const size = 16
const operator = size  // Its name, token and connection come after the nodes'.

fn name_of(node: Int) -> Text { "n{node.zero_pad(2)}".pad_end(253, 'x') }

fn names_of(first: Int, end: Int, separator: Str) -> Text {
  List.filled_by(end - first, i => name_of(first + i)).join(separator)
}

// Starts the server, signs everyone in, runs `work`, and then stops or kills the server.
fn with_server(
  work: fn([net.Conn]) fails error.Error,
  is_killed: Bool,
  has_one_writer: Bool = false,
) {
  nodes = List.filled_by(size, node => "{name_of(node)}=1000000").join(",")
  names = List.filled_by(size + 1, name_of)
  var flags: List<Text> = [
    "--listen",
    "127.0.0.1:{server.port()}",
    "--nodes",
    nodes,
    "--lease",
    "5s",
    "--operators",
    name_of(operator),
  ]
  if has_one_writer { flags.push("--one-writer") }
  running = server.start(exec.any_program(server.program(), flags), [server.tokens_for(names)])
  work(names.map(name => server.sign_in(name)))
  if is_killed { _ = exec.stop(running, :kill, 10s) } else { server.stop(running) }
}

// Has the nodes in a range report that they hear each other, until all their replies begin alike.
fn report_until(clients: [net.Conn], first: Int, end: Int, version: Str, start: Str) {
  deadline = Clock.monotonic() + 30s
  request = "REPORT {version} {names_of(first, end, " ")}"
  loop {
    replies = List.filled_by(end - first, i => ask(clients[first + i], request))
    if replies.all(reply => reply.starts_with(start)) { return }
    if Clock.monotonic() > deadline {
      for reply in replies { check(reply, start) }
    }

    _ = tasks.sleep(100ms)
  }
}

fn split(clients: [net.Conn]) {
  report_until(clients, 0, size, "0:9", "WAIT open")
  report_until(
    clients,
    0,
    size,
    "1:9",
    "CONTINUE best_group epoch=1 group={names_of(0, size, ",")} ",
  )
  check(ask(clients[0], "STATUS", lines: size + 1), "OK nodes=16 epoch=1")

  for node in 0..7 { _ = ask(clients[node], "REPORT 1:9 {names_of(0, 7, " ")}") }
  report_until(clients, 7, size, "1:9", "WAIT fencing winner={names_of(7, size, ",")} ")
  report_until(clients, 0, 7, "1:9", "STOP outweighed epoch=1")
  for node in 0..7 { check(ask(clients[node], "STOPPED 1 1:9"), "OK\n") }
  check(ask(clients[7], "REPORT 1:9 {names_of(7, size, " ")}"), "WAIT open_epoch epoch=2")
  report_until(clients, 7, size, "2:9", "CONTINUE best_group epoch=2")
}

fn resume(clients: [net.Conn]) {
  report_until(clients, 0, 7, "1:9", "WAIT no_up_to_date_copy newest=2:9")
  report_until(clients, 7, size, "2:9", "CONTINUE best_group epoch=2")
}

fn take_back_wrong_report(clients: [net.Conn]) {
  wrong = "2:{Int.max_value()}"
  _ = ask(clients[0], "REPORT {wrong}")
  report_until(clients, 0, size, "2:9", "WAIT no_up_to_date_copy newest={wrong}")
  check(ask(clients[operator], "ACCEPT_LOSS {wrong} 2:9"), "OK\n")
  report_until(clients, 0, size, "2:9", "WAIT open")
  report_until(clients, 0, size, "3:9", "CONTINUE best_group epoch=3")
}

fn replace_writer(clients: [net.Conn]) {
  (last, everyone) = (size - 1, names_of(0, size, " "))
  (position, mark) = (Int.max_value(), Int.max_value() - 1)
  terms = "group={names_of(0, size, ",")} lease_ms=5000"
  report_until(clients, 0, size, "3:9", "CONTINUE best_group epoch=3 {terms} writer={name_of(0)}\n")

  check(ask(clients[last], "REPORT 3:{position} committed={mark} {everyone}"), "CONTINUE")
  check(ask(clients[0], "REPORT 3:9 {everyone}"), "WAIT writer_behind newest=3:{mark}\n")
  check(ask(clients[0], "STOPPED 3 3:9 committed=9"), "OK\n")
  report_until(clients, last, size, "3:{position} committed={mark}", "WAIT open_epoch epoch=4")
  check(
    ask(clients[last], "REPORT 4:{position} committed={mark}"),
    "CONTINUE best_group epoch=4 group={name_of(last)} lease_ms=5000 writer={name_of(last)}\n",
  )
}

fn move_writer(clients: [net.Conn]) {
  (last, everyone) = (size - 1, names_of(0, size, " "))
  (position, mark) = (Int.max_value(), Int.max_value() - 1)
  terms = "group={names_of(0, size, ",")} lease_ms=5000"
  report_until(clients, 0, size, "4:{mark}", "WAIT open")
  report_until(clients, 0, size, "5:{mark}", "CONTINUE best_group epoch=5 {terms}")

  check(ask(clients[operator], "MOVE_WRITER {name_of(0)}"), "OK\n")
  check(
    ask(clients[operator], "STATUS", lines: size + 1),
    "OK nodes=16 epoch=5 ended=true group={names_of(0, size, ",")} newest=5:{mark} writer={name_of(last)} moving_to={name_of(0)}\n",
  )

  // The old writer stops with one more write, which the named node has to get first.
  check(ask(clients[last], "STOPPED 5 5:{position}"), "OK\n")
  check(ask(clients[last], "REPORT 5:{position} {everyone}"), "WAIT settling")
  for node in 1..last { _ = ask(clients[node], "REPORT 5:{mark} {everyone}") }
  check(
    ask(clients[0], "REPORT 5:{mark} {everyone}"),
    "WAIT moving for={name_of(0)} newest=5:{position}\n",
  )
  check(ask(clients[0], "REPORT 5:{position} {everyone}"), "WAIT open_epoch epoch=6")
  check(
    ask(clients[0], "REPORT 6:{position} {everyone}"),
    "CONTINUE best_group epoch=6 {terms} writer={name_of(0)}\n",
  )
}

fn hold_back_lone_node(clients: [net.Conn]) {
  (version, others) = ("6:{Int.max_value()}", names_of(1, size, ","))
  _ = tasks.sleep(5.6s)
  check(ask(clients[0], "REPORT {version}"), "WAIT settling for={others}\n")
  report_until(clients, 1, size, "{Int.max_value()}:0", "ERR unknown_epoch\n")
  check(ask(clients[0], "REPORT {version}"), "WAIT unknown_epoch for={others}\n")
  report_until(clients, 0, size, version, "CONTINUE best_group epoch=6")
}

fn main() {
  with_server(split, is_killed: true)
  with_server(resume, is_killed: false)
  with_server(take_back_wrong_report, is_killed: false)
  with_server(replace_writer, is_killed: false, has_one_writer: true)
  with_server(move_writer, is_killed: false, has_one_writer: true)
  with_server(hold_back_lone_node, is_killed: false, has_one_writer: true)
}
