// Runs the built server with few file descriptors. An observer opens more connections than that and
// never closes one, and a node has to be able to connect all the while.
import exec
import net
import ./server { hello }

const descriptors = 256

fn main() {
  script = `ulimit -n "$1" && exec "$0" --listen "$2" --nodes a --data leak`
  arguments = ["-c", script, server.program(), "{descriptors}", "127.0.0.1:{server.port()}"]
  running = server.start(exec.any_program("sh", arguments), [server.tokens_for(["a", "watch"])])

  var leaked = List<net.Conn>()
  while leaked.size < descriptors * 2 {
    (client, _) = hello("watch")
    leaked.push(client)
    (_, reply) = hello("a")
    if reply != "OK a\n" {
      Log.line("after {leaked.size} leaked connections, a node got {reply}")
      panic("a node was locked out")
    }
  }

  server.stop(running)
}
