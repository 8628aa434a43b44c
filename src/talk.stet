// Handles one connection: it checks who is calling, and then answers each line.
import error
import net
import server/auth_throttle
import server/config
import server/listener
import server/saved_state
import server/slots
import ./cluster { Cluster, Node }
import ./protocol { Request }
import ./state
import ./verdicts { Verdict }
import ./witness { LossRefusal, MoveRefusal, UnknownEpoch, Witness }

const max_line_size = 8_192  // This is twice what the longest names need.

// Without this, one observer's idle connections could leave no room for a node's.
const observer_limit = slots.Limit { name: "an observer's connections", max_per_key: 16 }

pub const options: listener.Options = listener.Options {
  idle_timeout: 10m,
  request_read_timeout: 30s,
  shutdown_timeout: 4s,
  files_per_connection: 0,
}

type Caller = node(Node) | operator(name: Text) | observer

// Reads the first line, which has to be `HELLO token`. Returns the token's name, or none if the
// caller was turned away.
fn sign_in(edit connection: listener.Connection, tokens: config.Tokens) -> Text? {
  connection.mark_idle()
  line = connection.read_line(max_line_size).utf8_lossy()
  token = line.strip_prefix("HELLO ") else {
    connection.send("ERR hello_first\n")
    return none
  }

  match auth_throttle.verify_token_text(connection.socket, token, tokens) {
    :valid(name) => return name
    :invalid => connection.send("ERR bad_token\n")
    :try_later => connection.send("ERR try_later\n")
  }

  none
}

spec fn is_signed_in_as(cluster: Cluster, node: Node) -> Bool {
  any auth_throttle.verify_token_text(_, _, _) returned :valid(name) {
    cluster.names_as(node, name)
  }
}

pub fn handle_connection(
  edit connection: listener.Connection,
  cluster: Cluster,
  tokens: config.Tokens,
  operators: [Text],
) {
  // **No node speaks for another.** A report or a confirmation counts only for the node whose token
  // opened the connection.
  claim before Witness.report(_, node, _, _, _, _) { is_signed_in_as(cluster, node) }
  claim before Witness.confirm_stop(_, node, _, _, _) { is_signed_in_as(cluster, node) }
  claim auth_throttle.verify_token_text.calls.size <= 1

  // **Only an operator accepts a loss,** and it's under the name of that operator's token.
  claim never uses Witness.accept_loss except [state.accept_loss]
  claim before state.accept_loss(operator, _) {
    operators.has(operator)
      and any auth_throttle.verify_token_text(_, _, _) returned :valid(name) { name == operator }
  }

  // **Only an operator moves the writer,** likewise.
  claim never uses Witness.move_writer except [state.move_writer]
  claim before state.move_writer(operator, _) {
    operators.has(operator)
      and any auth_throttle.verify_token_text(_, _, _) returned :valid(name) { name == operator }
  }

  // A caller without a token learns nothing about the cluster.
  claim before state.current() { auth_throttle.verify_token_text returned :valid(_) }

  name = sign_in(edit connection, tokens) else return
  if cluster.find(name) is some(node) {
    return converse(edit connection, cluster, name, :node(node))
  }

  if operators.has(name) {
    return converse(edit connection, cluster, name, :operator(name))
  }

  slots.try_run(observer_limit, name, () => converse(edit connection, cluster, name, :observer))
    else connection.send("ERR try_later\n")
}

// Answers the caller's HELLO, and then each of its requests.
fn converse(edit connection: listener.Connection, cluster: Cluster, name: Str, caller: Caller) {
  connection.send("OK {name}\n")
  loop {
    connection.mark_idle()  // A shutdown doesn't wait for a connection that is between requests.
    line = connection.read_line(max_line_size)

    // A bad line closes the connection, since the client may be speaking some other protocol.
    request = protocol.parse(cluster, line) else return connection.send("ERR bad_request\n")
    reply = respond(cluster, caller, request) catch e {
      match e {
        UnknownEpoch(_) => "ERR unknown_epoch"
        LossRefusal(refusal) => "ERR {refusal.name}"
        MoveRefusal(refusal) => "ERR {refusal.name}"
        error.Error(failure) => {
          Log.line("can't save a change: {failure}")
          "ERR try_later"
        }
      }
    }

    connection.send("{reply}\n")
  }
}

fn respond(cluster: Cluster, caller: Caller, request: Request) -> Text {
  // The witness is given just who is calling, and what the request said.
  claim before Witness.report(_, node, hears, version, mark, _) {
    caller == :node(node) and request == :report(version, mark, hears)
  }

  claim before Witness.confirm_stop(_, node, epoch, version, mark) {
    caller == :node(node) and request == :stopped(epoch, version, mark)
  }

  claim before Witness.accept_loss(_, loss, _) { request == :accept_loss(loss) }
  claim before Witness.move_writer(_, name, _) { request is :move_writer(named) and named == name }

  // A verdict is only put into words once the store has said that its change is on disk.
  claim before protocol.verdict_text(_, verdict) {
    any saved_state.Database<state.State>.change<Verdict?>(_, _, _) returned saved {
      saved == verdict
    }
  }

  // Likewise, a node's STOPPED only gets its OK once it has been taken in, and that's on disk.
  claim if succeeds and request is :stopped(_, _, _) and caller is :node(_) {
    Witness.confirm_stop returned _ and saved_state.Database<state.State>.change<()> returned _
  }

  // So does an operator's ACCEPT_LOSS or MOVE_WRITER.
  claim if succeeds and request is :accept_loss(_) and caller is :operator(_) {
    Witness.accept_loss returned _ and saved_state.Database<state.State>.change<()> returned _
  }

  claim if succeeds and request is :move_writer(_) and caller is :operator(_) {
    Witness.move_writer returned _ and saved_state.Database<state.State>.change<()> returned _
  }

  match (request, caller) {
    (:status, _) => protocol.status_text(state.current(), Clock.monotonic())
    (:report(version, mark, hears), :node(node)) => {
      verdict = state.report(node, hears, version, mark)
      protocol.verdict_text(cluster, verdict)
    }
    (:stopped(epoch, version, mark), :node(node)) => {
      state.confirm_stop(node, epoch, version, mark)
      "OK"
    }
    (:accept_loss(loss), :operator(name)) => {
      state.accept_loss(name, loss)
      "OK"
    }
    (:move_writer(named), :operator(name)) => {
      state.move_writer(name, named)
      "OK"
    }
    (:accept_loss(_) | :move_writer(_), :node(_) | :observer) => "ERR not_an_operator"
    (_, :operator(_) | :observer) => "ERR not_a_node"
  }
}

// The listener calls this whenever a connection ends, unless handle_connection returned normally.
pub fn send_goodbye(socket: net.Conn, reason: listener.EndReason) {
  match reason {
    :full => _ = Net.write(socket, "ERR try_later\n")
    :too_long => _ = Net.write(socket, "ERR too_long\n")
    :draining | :idle | :stopped(_) | :closed | :aborted => {}
  }
}
