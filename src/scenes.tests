// The steps that the scenes of runs and of catch-ups share.
import server/scenarios { close, write_bytes }
import ./main

pub const reader_token = "token-of-the-reader"
pub const listen_flag = "--listen=127.0.0.1:8090"  // A restart with any flag has to repeat it.
pub const day = "2020-01-06"
pub const sites: List<Text> = ["lima", "oslo"]

pub fn token_of(site: Str) -> Text { "token-of-the-site-{site}" }

pub fn with_server(scenario: fn()) {
  site_tokens = sites.map(site => "{site}:{token_of(site)}").join(",")
  scenarios.run(
    main.main,
    settings: [
      listen_flag,
      "--top=2",
      "--call-window=30s",
      "--round-timeout=10s",
      "SITE_TOKENS={site_tokens}",
      "READER_TOKENS=team:{reader_token}",
    ],
    scenario,
  )
}

// Sends text on the named connection, and returns what arrives within a second.
pub fn send(connection: Str, text: Str) -> Text {
  write_bytes(connection, text, 1s).bytes().utf8_lossy()
}

// Sends text that should make the server reply and close the connection.
pub fn send_last(connection: Str, text: Str) -> Text {
  reply = write_bytes(connection, text, 1s)
  expect reply.is_closed()
  close(connection)
  reply.bytes().utf8_lossy()
}

pub fn receive(connection: Str) -> Text { send(connection, "") }

// The connection is named for the site.
pub fn call(site: Str) -> Text { send(site, "SITE {token_of(site)} {day}\n") }

pub fn read_list() -> List<Text> {
  send_last("reader", "TOP {reader_token} {day}\n").lines().map(line => copy line)
}
