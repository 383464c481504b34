// A scene runs the real main on a simulated network, disk and clock. These are the steps that all
// of them share.
import server/scenarios { close, start, write_bytes }
import /src/main
import /src/model
import /src/site { Counts }

pub const reader_token = "token-of-the-reader"
pub const listen_flag = "--listen=127.0.0.1:8090"  // A start with any flag has to repeat it.
pub const day = "2025-01-06"
pub const sites: List<Text> = ["lima", "oslo"]

pub fn token_of(site: Str) -> Text { "token-of-the-site-{site}" }

// ## The server

pub data Setup { top: Int = 2, site_names: List<Text> = sites, call_window: Duration = 30s }

fn Setup.settings(self) -> List<Text> {
  site_tokens = @site_names.map(site => "{site}:{token_of(site)}").join(",")
  [
    listen_flag,
    "--top={@top}",
    "--call-window={@call_window}",
    "--round-timeout=10s",
    "SITE_TOKENS={site_tokens}",
    "READER_TOKENS=team:{reader_token}",
  ]
}

pub fn with_server(setup: Setup = Setup {}, scenario: fn()) {
  settings = setup.settings()
  scenarios.run(main.main, settings: settings.map(setting => setting[..]), scenario)
}

// `stop` is one of the scenarios' steps, such as `kill` or `send_sigterm`.
pub fn restart(stop: fn(), setup: Setup) {
  stop()
  start(setup.settings())
}

// ## Connections

// Sends text on the named connection, and returns what arrives within a second.
pub fn send(connection: Str, text: Str) -> Text {
  write_bytes(connection, text, 1s).bytes().utf8_lossy()
}

// Sends text that should make the server reply and close the connection.
pub fn send_last(connection: Str, text: Str) -> Text {
  reply = write_bytes(connection, text, 1s)
  expect reply.is_closed()
  close(connection)
  reply.bytes().utf8_lossy()
}

pub fn receive(connection: Str) -> Text { send(connection, "") }

// ## Sites

// The connections of these two are named for the site.
pub fn call(site: Str) -> Text { send(site, "SITE {token_of(site)} {day}\n") }

pub fn catch_up(site: Str) -> Text { send(site, "CATCHUP {token_of(site)} {day}\n") }

pub fn owed(site: Str) -> Text { send_last("owed", "OWED {token_of(site)}\n") }

pub fn reset(site: Str, date: Str) -> Text { send_last("reset", "RESET {token_of(site)} {date}\n") }

// Calls by SITE or CATCHUP, answers each question, and returns the word that the call ends with.
pub fn answer_all(request: Str, site: Str, date: Str, counts: Counts) -> Text {
  var heard = send(site, "{request} {token_of(site)} {date}\n")
  while not heard.ends_with(" {date}\n") {
    if heard.is_empty() and request == "SITE" {
      heard = receive(site)
    } else {
      heard = send(site, model.answer_text(counts, model.files_to_send(counts, heard)))
    }
  }

  close(site)
  heard.cut(' ').0
}

// ## Readers

// `words` is the rest of the request, after the token.
pub fn top(words: Str) -> List<Text> {
  send_last("reader", "TOP {reader_token} {words}\n").lines().map(line => copy line)
}

pub fn read_list() -> List<Text> { top(day) }

pub fn progress(date: Str) -> Text { send_last("reader", "PROGRESS {reader_token} {date}\n") }
