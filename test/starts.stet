// Checks the exit code of each start that the built server refuses, and that none of them disturbs
// a witness that's running.
import exec
import ./server { ask, check }

fn witness_on(port: Int, folder: Str) -> exec.Command {
  settings = "--nodes a,b,c --lease 1s --one-writer --operators ops"
  flags = "--listen 127.0.0.1:{port} --data {folder} {settings}"
  exec.any_program(server.program(), flags.words().map(word => Text(word)))
}

fn check_exit(command: exec.Command, env: List<exec.Variable>, code: Int) {
  ended = exec.run(command, exec.Start { env }, timeout: 60s)
  if not (ended.status is :exited(actual) and actual == code) {
    Log.line("expected exit code {code}, and the log has {ended.error.utf8_lossy()}")
    panic("a wrong exit code")
  }
}

fn check_is_answering() {
  check(ask(server.sign_in("ops"), "STATUS"), "OK nodes=3 epoch=0 ended=false")
}

fn main() {
  port = Int(server.port())
  tokens = server.tokens_for(["a", "b", "c", "ops"])
  first = server.start(witness_on(port, "first"), [tokens])
  check_exit(witness_on(port + 1, "first"), [tokens], 3)
  check_exit(witness_on(port, "second"), [tokens], 1)
  check_is_answering()
  server.stop(first)

  data_there = exec.Variable { name: "DATA_THERE", value: "1" }
  check_exit(witness_on(port, "third"), [tokens, data_there], 2)
  again = server.start(witness_on(port, "first"), [tokens, data_there])
  check_is_answering()
  server.stop(again)
}
