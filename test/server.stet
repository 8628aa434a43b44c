// Starts the built server and talks to it, for the scripts in this folder.
import exec
import net
import settings

// The scripts' names can be very long, but differ in their first few bytes.
pub fn token_of(name: Str) -> Text { "0123456789abcdef-{name.first_bytes(8)}" }

pub fn program() -> Text { Str(Env.get("PROGRAM") else panic("PROGRAM isn't set")) }

pub fn port() -> net.Port { settings.port("PORT") else panic("PORT isn't set") }

// Gives the server a token for each of these names.
pub fn tokens_for(names: [Text]) -> exec.Variable {
  exec.Variable { name: "TOKENS", value: names.map(name => "{name}:{token_of(name)}").join(",") }
}

// Runs a command that becomes the server, and returns once that's listening.
pub fn start(command: exec.Command, env: List<exec.Variable>) -> exec.Child {
  options = exec.Start { output: :pipe, error: :inherit, env }
  :started(server) = exec.start(command, options) else panic("the server didn't start")
  if Exec.stream(server, :output)?.next() is none { panic("the server didn't start") }
  server
}

pub fn stop(take server: exec.Child) {
  if exec.stop(server, :term, 10s) is not :exited(0) { panic("the server didn't stop cleanly") }
}

// Returns a new connection, and the reply to its HELLO.
pub fn hello(name: Str) -> (net.Conn, Text) {
  client = net.connect("127.0.0.1", port())
  reply = ask(client, "HELLO {token_of(name)}")
  (client, reply)
}

pub fn sign_in(name: Str) -> net.Conn {
  (client, reply) = hello(name)
  check(reply, "OK {name}\n")
  client
}

pub fn ask(client: net.Conn, request: Str, lines: Int = 1) -> Text {
  client.add("{request}\n".bytes)
  var reply = ""
  while reply.count("\n") < lines {
    reply.add((client.next() else panic("no reply")).utf8_lossy())
  }

  reply
}

pub fn check(reply: Str, beginning: Str) {
  if not reply.starts_with(beginning) {
    Log.line("expected {beginning}, but got {reply}")
    panic("a wrong reply")
  }
}
