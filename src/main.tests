// These tests run the real main on a simulated network, disk and clock.
import server/scenarios { run_command, write_bytes }

with scenarios

fn token_of(name: Str) -> Text { "{name}-0123456789abcdef" }

fn tokens_setting() -> Text {
  "TOKENS={["a", "b", "c", "ops"].map(name => "{name}:{token_of(name)}").join(",")}"
}

fn with_server(scenario: fn()) {
  scenarios.run(
    main,
    settings: [tokens_setting(), "--listen", "127.0.0.1:8090", "--nodes", "a,b,c"],
    scenario,
  )
}

// Sends a request on the named connection, which stays open. Returns the reply, which is empty if
// there wasn't one.
fn send(connection: Str, request: Str) -> Text {
  write_bytes(connection, "{request}\n", 1s).bytes().utf8_lossy().trim_end()
}

test "a token says who is calling" {
  with_server(() => {
    name = each("a", "ops")
    expect send(name, "HELLO {token_of(name)}") == "OK {name}"
  })
}

test "a caller without a token is turned away, and its later lines aren't run" {
  with_server(() => {
    (line, refusal) =
      each(("HELLO a", "bad_token"), ("HELLO ", "bad_token"), ("STATUS", "hello_first"))
    reply = write_bytes("stranger", "{line}\nHELLO {token_of("a")}\n", 1s)
    expect reply.bytes() == "ERR {refusal}\n"
    expect reply.is_closed()
  })
}

test "a line that's too long closes the connection" {
  with_server(() => {
    reply = write_bytes("stranger", "x".repeat(9_000), 1s)
    expect reply.bytes() == "ERR too_long\n"
    expect reply.is_closed()
  })
}

test "the witness doesn't start with a bad setting" {
  scenarios.run(main, autostart: false, settings: [tokens_setting()], () => {
    (flags, message) = each(("--nodes a,a", "listed twice"), ("--nodes a,d", "no token for"))
    ended = run_command("--listen 127.0.0.1:8090 {flags}")
    expect ended.exit_code == 2
    expect ended.stderr.contains(message)
  })
}
