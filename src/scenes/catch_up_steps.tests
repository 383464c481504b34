// Makes the example's day provisional, and plays its catch-up one call at a time.
import server/scenarios { close, set_disk_fault, stored_rows, wait }
import ./example { final_list, lima_above, lima_files, lima_leaders, oslo_above, oslo_leaders }
import ./steps {
  call, catch_up, day, owed, progress, read_list, receive, send, send_last, sites, token_of,
  with_server,
}

// Only lima calls. It's left on the line, on the connection "held".
pub fn run_without_oslo(date: Str) {
  expect send("held", "SITE {token_of("lima")} {date}\n{lima_leaders}") == "LEADERS 2\n"
  wait(30s)
  expect send("held", "COUNTS 0 OF 1000\n") == "ABOVE 59 SKIP 2\nPROVISIONAL {date}\n"
}

pub fn leave_provisional(date: Str) {
  run_without_oslo(date)
  close("held")
}

pub fn with_provisional_day(scenario: fn()) {
  with_server(() => {
    leave_provisional(day)
    scenario()
  })
}

pub const one_file = "COUNTS 1 OF 1\n5 /a\n"

// In place of the example, the day's only run has `one_file` from lima, and silence from oslo.
pub fn with_provisional_day_of_one_file(scenario: fn()) {
  with_server(() => {
    expect call("lima") == "LEADERS 2\n"
    expect send("lima", one_file) == ""
    wait(30s)
    expect receive("lima") == "PROVISIONAL {day}\n"
    close("lima")
    scenario()
  })
}

pub fn expect_open(round: Int, waiting: [Text]) {
  lines = waiting.map(site => "WAITING {site}\n").join("")
  expect progress(day) == "PROVISIONAL {day}\nOPEN {round}\n{lines}END\n"
  for site in sites {
    expect owed(site) == if waiting.has(site) { "DAY {day}\nEND\n" } else { "END\n" }
  }
}

// For a call that has no question to get.
pub fn catch_up_in_vain(site: Str, date: Str) -> Text {
  send_last("extra", "CATCHUP {token_of(site)} {date}\n")
}

// The example's catch-up takes these four calls, in this order.
pub type Turn = oslo_round_1 | lima_rounds_1_and_2 | oslo_round_2 | lima_round_3

pub fn play(turn: Turn) {
  match turn {
    :oslo_round_1 => {
      expect catch_up("oslo") == "LEADERS 2\n"
      expect send_last("oslo", oslo_leaders) == "WAIT {day}\n"
    }
    :lima_rounds_1_and_2 => {
      expect catch_up("lima") == "LEADERS 2\n"
      expect send("lima", lima_leaders) == "ABOVE 41 SKIP 2\n"
      expect send_last("lima", lima_above) == "WAIT {day}\n"
    }
    :oslo_round_2 => {
      expect catch_up("oslo") == "ABOVE 41 SKIP 2\n"
      expect send_last("oslo", oslo_above) == "WAIT {day}\n"
    }
    :lima_round_3 => {
      expect catch_up("lima") == "FILES 1\n/map.js\n"
      expect send_last("lima", lima_files) == "FINAL {day}\n"
      expect read_list() == final_list
    }
  }
}

pub fn play_all_before(next: Turn) {
  for turn in Turn.all[..Int(next)] { play(turn) }
}

pub fn finish_from(next: Turn) {
  for turn in Turn.all[Int(next)..] { play(turn) }
}

// The disk fills up between the last answer and the list.
pub fn save_all_but_the_list() {
  play_all_before(:lima_round_3)
  expect catch_up("lima") == "FILES 1\n/map.js\n"
  set_disk_fault(:slow(2s))
  expect send("lima", lima_files) == ""
  set_disk_fault(:full)
  wait(5s)
  expect send_last("lima", "") == "WAIT {day}\n"
  expect_open(3, [])
}

pub fn count_saved_rows() -> Int {
  ["terms", "heads", "pieces"].sum(table_name => stored_rows("answers.{table_name}").size)
}
