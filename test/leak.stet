// Runs the built server with few file descriptors. An observer opens more connections than that and
// never closes one, and a node has to be able to connect all the while.
import exec
import net
import settings

const descriptors = 256

fn token_of(name: Str) -> Text { "{name}-0123456789abcdef" }

// Returns a new connection, and the reply to its HELLO.
fn hello(port: net.Port, name: Str) -> (net.Conn, Text) {
  client = net.connect("127.0.0.1", port)
  client.add("HELLO {token_of(name)}\n".bytes)
  reply = (client.next() else panic("no reply")).utf8_lossy()
  (client, reply)
}

fn main() {
  program = Env.get("PROGRAM") else panic("PROGRAM isn't set")
  port = settings.port("PORT") else panic("PORT isn't set")
  script = `ulimit -n "$1" && exec "$0" --listen "$2" --nodes a --data leak`
  command =
    exec.any_program("sh", ["-c", script, copy Str(program), "{descriptors}", "127.0.0.1:{port}"])
  tokens = ["a", "watch"].map(name => "{name}:{token_of(name)}").join(",")
  start = exec.Start {
    output: :pipe,
    error: :inherit,
    env: [exec.Variable { name: "TOKENS", value: tokens }],
  }

  :started(server) = exec.start(command, start) else panic("the server didn't start")
  if Exec.stream(server, :output)?.next() is none { panic("the server didn't start") }

  var leaked = List<net.Conn>()
  while leaked.size < descriptors * 2 {
    (client, _) = hello(port, "watch")
    leaked.push(client)
    (_, reply) = hello(port, "a")
    if reply != "OK a\n" {
      Log.line("after {leaked.size} leaked connections, a node got {reply}")
      panic("a node was locked out")
    }
  }

  if exec.stop(server, :term, 10s) is not :exited(0) { panic("the server didn't stop cleanly") }
}
