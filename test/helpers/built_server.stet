// Starts and stops the built server. Its sites are named by number, from 0.
import exec
import net
import settings

pub const reader_token = "token-of-the-reader"

pub fn token_of(site: Int) -> Text { "site-token-{site.zero_pad(5)}" }

pub fn server_port() -> net.Port { settings.port("PORT") else panic("PORT isn't set") }

// Returns once it's listening. A later server with the same name has the same data.
pub fn start_server(
  name: Str,
  site_count: Size,
  size: Int = 10,
  call_window: Duration = 10m,
  round_timeout: Duration = 1m,
  open_files: Int? = none,
  memory: Text? = none,
  is_quiet: Bool = false,
) -> exec.Child {
  program = Env.get("PROGRAM") else panic("PROGRAM isn't set")
  command = exec.any_program(program, [
    "--listen=127.0.0.1:{server_port()}",
    "--data={name}",
    "--top={size}",
    "--call-window={call_window.ms()}ms",
    "--round-timeout={round_timeout.ms()}ms",
  ])

  site_tokens = List.filled_by(site_count, site => "{site}:{token_of(site)}").join(",")
  var options = exec.Start {
    output: :pipe,
    error: if is_quiet { :discard } else { :inherit },
    env: [
      exec.Variable { name: "SITE_TOKENS", value: site_tokens },
      exec.Variable { name: "READER_TOKENS", value: "team:{reader_token}" },
    ],
  }

  if memory is some(value) {
    options.env.push(exec.Variable { name: "STET_MEMORY", value })
  }

  if open_files is some(limit) {
    options.limits.push(exec.ResourceLimit { resource: :files, soft: limit, hard: limit })
  }

  :started(server) = exec.start(command, options) else panic("the server didn't start")
  if Exec.stream(server, :output)?.next() is none { panic("the server didn't start") }
  server
}

pub fn stop_server(server: exec.Child) {
  if exec.stop(server, :term, 10s) is not :exited(0) { panic("the server didn't stop cleanly") }
}
