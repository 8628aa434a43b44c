// witness --listen HOST:PORT --nodes NAME[=WEIGHT],... [--lease 10s] [--data DIR]
//   [--operators NAME,...] [--one-writer]
//
// Chooses the one group of a split cluster's nodes that may carry on. README.md has the protocol.
import cli
import net
import system
import tasks
import server/config
import server/listener
import server/saved_state
import ./cluster { Cluster }
import ./state { State, database }
import ./talk
import ./witness { Lease, Witness }

// Reports, confirmations, acceptances and moves only come from a connection, where talk.stet's
// claims say whose they are.
claim never uses Witness.report except [talk.handle_connection]
claim never uses Witness.confirm_stop except [talk.handle_connection]
claim never uses Witness.accept_loss except [talk.handle_connection]
claim never uses Witness.move_writer except [talk.handle_connection]

// Chooses the one group of a split cluster's nodes that may carry on.
data Options is cli.Cli {
  listen: net.Address,       // where nodes connect
  nodes: Text,               // the cluster, as NAME or NAME=WEIGHT, with commas between
  lease: Lease = 10s,        // how long a node's permission lasts
  data: cli.File?,           // the folder that the witness saves to (data by default)
  operators: Text?,          // who may accept a loss or move the writer, with commas between
  one_writer: Bool = false,  // name each epoch's writer, and protect only committed writes
}

// Each node needs a token, in TOKENS. One with any other name is an observer's.
fn read_tokens(cluster: Cluster) -> config.Tokens {
  tokens = config.tokens_from_env("TOKENS")
  for voter in cluster.voters {
    if not tokens.has(voter.name) {
      fail config.exit_error(2, "TOKENS has no token for {voter.name}")
    }
  }

  tokens
}

// An operator needs a token too, and can't be a node, or that node could give up others' writes.
fn read_operators(list: Str?, cluster: Cluster, tokens: config.Tokens) -> List<Text> {
  var operators = List<Text>()
  for name in (list else return []).split(',') {
    if not tokens.has(name) {
      fail config.exit_error(2, "--operators: TOKENS has no token for {name}")
    }

    if cluster.find(name) is not none { fail config.exit_error(2, "--operators: {name} is a node") }
    operators.push(name)
  }

  operators
}

// The store's own advice is to restore a backup, which would forget epochs that were approved.
fn open_store(folder: Path) -> saved_state.OpenStore<State> {
  database.open_in(folder) catch e {
    if e.cause is not :damaged { fail e }
    fail config.exit_error(
      4,
      "the folder {folder} is damaged. A backup would forget what was approved, so follow README.md and replace the witness",
    )
  }
}

fn serve(address: net.Address, cluster: Cluster, tokens: config.Tokens, operators: [Text]) {
  has_listened = listener.serve(
    address.host,
    address.port,
    talk.options,
    port => Console.line("listening on {address.line_with_port(port)}"),
    connection => talk.handle_connection(edit connection, cluster, tokens, operators),
    talk.send_goodbye,
  )
  if not has_listened { tasks.quit(1) }
}

// The exit code is 2 for a bad setting, 3 if the data is in use, 4 if it's damaged, and 1 for any
// other failure.
fn main() {
  system.private_file_modes()  // so that this machine's other users can't read what it saves
  options = cli.read<Options>("witness")
  roster = cluster.parse(options.nodes) catch e {
    fail config.exit_error(2, "--nodes: {e.message}")
  }

  tokens = read_tokens(roster)
  operators = read_operators(options.operators, roster, tokens)
  folder: Path = options.data?.path() else "data"
  with saved_state.Store = open_store(folder) {
    state.start(roster, options.lease, options.one_writer)
    database.upkeep().run(() => serve(options.listen, roster, tokens, operators))
  }
}
