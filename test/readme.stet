// Runs README.md's example in a shell, and compares what it prints with what README.md shows.
import exec
import ./server

const readme: [u8] = embed "../README.md"

// Returns the first fenced block in this language, with the test's port in place of the example's.
fn block(language: Str) -> Text {
  rest = readme.utf8()?.cut_text("```{language}\n").1 else panic("README.md has no such block")
  rest.cut_text("```").0.replace("7400", "{server.port()}")
}

fn main() {
  script = block("sh").replace("stet build && ", "").replace("tmp/main", `"$PROGRAM"`)
  ended = exec.run(exec.any_program("sh", ["-c", script]), timeout: 60s)
  printed = ended.unchecked_output.utf8_lossy()
  if printed != block("text") or not ended.error.is_empty() or ended.status is not :exited(0) {
    Log.line("it printed {printed}, and logged {ended.error.utf8_lossy()}")
    panic("the example doesn't run as it's shown")
  }
}
