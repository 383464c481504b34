// These tests run the real main on a simulated network, disk and clock.
import time
import server/scenarios { checkpoint, send_sigterm, write_bytes }

with scenarios

const reader_token = "token-of-the-reader"
const day = "2020-01-06"
const sites: List<Text> = ["lima", "oslo"]

fn token_of(site: Str) -> Text { "token-of-the-site-{site}" }

fn with_server(scenario: fn()) {
  site_tokens = sites.map(site => "{site}:{token_of(site)}").join(",")
  scenarios.run(
    main,
    settings: [
      "--listen=127.0.0.1:8090",
      "--top=2",
      "--call-window=30s",
      "--round-timeout=10s",
      "SITE_TOKENS={site_tokens}",
      "READER_TOKENS=team:{reader_token}",
    ],
    scenario,
  )
}

// Sends text on the named connection, and returns what arrives within a second.
fn send(connection: Str, text: Str) -> Text {
  write_bytes(connection, text, 1s).bytes().utf8_lossy()
}

// Sends text that should make the server reply and close the connection.
fn send_last(connection: Str, text: Str) -> Text {
  reply = write_bytes(connection, text, 1s)
  expect reply.is_closed()
  scenarios.close(connection)
  reply.bytes().utf8_lossy()
}

fn receive(connection: Str) -> Text { send(connection, "") }

// The connection is named for the site.
fn call(site: Str) -> Text { send(site, "SITE {token_of(site)} {day}\n") }

fn read_list() -> List<Text> {
  send_last("reader", "TOP {reader_token} {day}\n").lines().map(line => copy line)
}

// These are the two sites' answers in README.md's example. Each has 1,000 files.
const lima_leaders = "COUNTS 2 OF 1000\n90 /intro.mp4\n60 /logo.png\n"
const oslo_leaders = "COUNTS 2 OF 1000\n84 /map.js\n70 /intro.mp4\n"
const lima_above = "COUNTS 1 OF 1000\n55 /app.css\n"
const oslo_above = "COUNTS 1 OF 1000\n65 /app.css\n"
const lima_files = "COUNTS 1 OF 1000\n38 /map.js\n"

fn play_round_1() {
  for site in sites { expect call(site) == "LEADERS 2\n" }
  expect send("lima", lima_leaders) == ""
  expect send("oslo", oslo_leaders) == "ABOVE 41 SKIP 2\n"
  expect receive("lima") == "ABOVE 41 SKIP 2\n"
}

// Second place then takes 120. /logo.png has at most 101, but /map.js may have 125.
fn play_round_2() {
  expect send("lima", lima_above) == ""
  expect send("oslo", oslo_above) == ""
  expect receive("lima") == "FILES 1\n/map.js\n"
}

fn play_round_3() {
  expect send_last("lima", lima_files) == "FINAL {day}\n"
  expect send_last("oslo", "") == "FINAL {day}\n"
}

const final_list: List<Text> = [
  "FINAL {day}",
  "RANK 1 160 /intro.mp4",
  "RANK 2 122 /map.js",
  "THRESHOLD 41",
  "ROUND 1 SITES 2 COUNTS 4 BYTES 106",
  "ROUND 2 SITES 2 COUNTS 2 BYTES 90",
  "ROUND 3 SITES 1 COUNTS 1 BYTES 44",
  "NEEDED 7 OF 2000",
  "END",
]

test "three rounds give a final list, which a later call doesn't reopen" {
  with_server(() => {
    play_round_1()
    play_round_2()
    expect read_list() == ["NONE {day}", "END"]
    play_round_3()
    expect read_list() == final_list
    expect call("oslo") == "FINAL {day}\n"
  })
}

test "a site's token and a reader's aren't interchangeable" {
  with_server(() => {
    expect send_last("stranger", "SITE {reader_token} {day}\n") == "ERR denied\n"
    expect send_last("stranger", "TOP {token_of("oslo")} {day}\n") == "ERR denied\n"
  })
}

test "a day can't be reported until it has ended" {
  with_server(() => {
    today = time.date(Clock.now())
    for date in ["{today}", "9999-12-31"] {
      expect send_last("oslo", "SITE {token_of("oslo")} {date}\n") == "ERR early\n"
    }

    yesterday = today.plus_days(-1) else panic("no such day")
    expect send("oslo", "SITE {token_of("oslo")} {yesterday}\n") == "LEADERS 2\n"
  })
}

test "a day with no list says so, and the day is yesterday unless it's given" {
  with_server(() => {
    yesterday = time.date(Clock.now()).plus_days(-1) else panic("no such day")
    expect send_last("reader", "TOP {reader_token} 2020-02-29\n") == "NONE 2020-02-29\nEND\n"
    expect send_last("reader", "TOP {reader_token}\n") == "NONE {yesterday}\nEND\n"
  })
}

test "a stranger is refused" {
  with_server(() => {
    expect send_last("stranger", "TOP wrong\n") == "ERR denied\n"
    expect send_last("stranger", "HELLO\nTOP {reader_token}\n") == "ERR syntax\n"
    expect send_last("stranger", "TOP {"x".repeat(5_000)}\n") == "ERR syntax\n"
  })
}

test "a shutdown doesn't wait for an idle client" {
  with_server(() => {
    expect send("idle", "") == ""
    since = checkpoint()
    send_sigterm()
    expect since.exit_codes() == [0]
    expect checkpoint().at - since.at < 1_000
  })
}
