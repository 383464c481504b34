// These tests run the real main on a simulated network, disk and clock.
import time
import server/scenarios { close, wait }
import ./scenes { day, read_list, reader_token, send, send_last, sites, token_of, with_server }

with scenarios

// lima has 90 /intro.mp4, 60 /logo.png, 55 /app.css, 38 /map.js and 1 /a.txt.
// oslo has 84 /map.js, 70 /intro.mp4, 65 /app.css and 1 /b.txt.
const lima_leaders = "COUNTS 2 OF 5\n90 /intro.mp4\n60 /logo.png\n"

// Only lima calls. It's left on the line, on the connection "held".
fn run_without_oslo(date: Str) {
  expect send("held", "SITE {token_of("lima")} {date}\n{lima_leaders}") == "LEADERS 2\n"
  wait(30s)
  expect send("held", "COUNTS 0 OF 5\n") == "ABOVE 59 SKIP 2\nPROVISIONAL {date}\n"
}

fn make_provisional(date: Str) {
  run_without_oslo(date)
  close("held")
}

fn with_provisional_day(scenario: fn()) {
  with_server(() => {
    make_provisional(day)
    scenario()
  })
}

fn owed(site: Str) -> Text { send_last("owed", "OWED {token_of(site)}\n") }

fn progress(date: Str) -> Text { send_last("reader", "PROGRESS {reader_token} {date}\n") }

fn expect_open(round: Int, waiting: [Text]) {
  lines = waiting.map(site => "WAITING {site}\n").join("")
  expect progress(day) == "PROVISIONAL {day}\nOPEN {round}\n{lines}END\n"
  for site in sites {
    expect owed(site) == if waiting.has(site) { "DAY {day}\nEND\n" } else { "END\n" }
  }
}

// ## Who is waited for

test "a catch-up starts from nothing, so it also waits for a site that answered the run" {
  with_provisional_day(() => expect_open(1, ["lima", "oslo"]))
}

test "a site is told the days that it owes, oldest first" {
  with_provisional_day(() => {
    make_provisional("2020-01-04")
    expect owed("oslo") == "DAY 2020-01-04\nDAY {day}\nEND\n"
    make_provisional("1969-12-31")
    expect owed("oslo") == "DAY 1969-12-31\nDAY 2020-01-04\nDAY {day}\nEND\n"
  })
}

test "a day with no list has no progress, and the day is yesterday unless it's given" {
  with_server(() => {
    yesterday = time.date(Clock.now()).plus_days(-1) else panic("no such day")
    expect send_last("reader", "PROGRESS {reader_token}\n") == "NONE {yesterday}\nEND\n"
    expect progress("9999-12-31") == "NONE 9999-12-31\nEND\n"
  })
}

test "the wrong kind of token is denied" {
  with_provisional_day(() => {
    for token in [reader_token, "wrong"] {
      expect send_last("stranger", "OWED {token}\n") == "ERR denied\n"
    }

    for token in [token_of("oslo"), "wrong"] {
      expect send_last("stranger", "PROGRESS {token} {day}\n") == "ERR denied\n"
    }
  })
}
