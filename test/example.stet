// Runs README.md's first example, as it's printed there, against the built server.
import exec
import ./helpers/built_server { stop_server }
import ./helpers/readme { block_with }

fn main() {
  start = block_with("export SITE_TOKENS").replace("tmp/main", `exec "$PROGRAM"`)
  :started(server) = exec.start(exec.any_program("bash", ["-c", start]), exec.Start {
    output: :pipe,
  }) else panic("the server didn't start")

  if Exec.stream(server, :output)?.next() is none { panic("the server didn't start") }

  calls = exec.any_program("bash", ["-c", block_with("call()")])
  printed = exec.run(calls, timeout: 1m).unchecked_output.utf8_lossy()
  if printed != block_with("NEEDED 7") { panic("the example printed: {printed}") }
  stop_server(server)
}
