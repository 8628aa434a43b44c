// witness --listen HOST:PORT --nodes NAME[=WEIGHT],...
//
// Chooses the one group of a split cluster's nodes that may carry on. README.md has the protocol.
import cli
import net
import system
import tasks
import server/config
import server/listener
import ./cluster { Cluster }
import ./talk

// Chooses the one group of a split cluster's nodes that may carry on.
data Options is cli.Cli {
  listen: net.Address,  // where nodes connect
  nodes: Text,          // the cluster, as NAME or NAME=WEIGHT, with commas between
}

// Each node needs a token, in TOKENS. One with any other name is an observer's.
fn read_tokens(cluster: Cluster) -> config.Tokens {
  tokens = config.tokens_from_env("TOKENS")
  for voter in cluster.voters {
    if not tokens.has(voter.name) {
      fail config.exit_error(2, "TOKENS has no token for {voter.name}")
    }
  }

  tokens
}

// The exit code is 2 for a bad setting, and 1 for any other failure.
fn main() {
  system.private_file_modes()  // so that this machine's other users can't read what it saves
  options = cli.read<Options>("witness")
  roster = cluster.parse(options.nodes) catch e {
    fail config.exit_error(2, "--nodes: {e.message}")
  }

  tokens = read_tokens(roster)
  has_listened = listener.serve(
    options.listen.host,
    options.listen.port,
    talk.options,
    port => Console.line("listening on {options.listen.line_with_port(port)}"),
    connection => talk.handle_connection(edit connection, roster, tokens),
    talk.send_goodbye,
  )
  if not has_listened { tasks.quit(1) }
}
