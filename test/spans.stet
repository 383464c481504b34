// Asks the built server for a year of the longest lists, and of totals that overflow an Int.
import tasks
import time { Date }
import ./helpers/built_server { reader_token, start_server, stop_server, token_of }
import ./helpers/calls { ask }

const year = "2020-01-01 2020-12-31"
const patience = 5m

fn days() -> List<Date> {
  Date { year: 2020, month: 1, day: 1 }.through(Date { year: 2020, month: 12, day: 31 })
}

fn report(site: Int, day: Date, answers: Str) {
  _ = ask("SITE {token_of(site)} {day}\n{answers}", last_line: "FINAL {day}", patience: patience)
}

fn top_of_year(size: Int) -> List<Text> {
  ask("TOP {reader_token} {year} {size}\n", patience: patience)
}

// These are slow to compare, since they only differ at the end.
fn long_name(day: Date, number: Int) -> Text { "{day}/{number.zero_pad(4)}".pad_start(2_048, '/') }

// Each day has the same leader, and then 1,000 files of its own, of which the last is left out.
fn check_longest_lists() {
  server = start_server("longest-lists", site_count: 1, size: 1_000, memory: "3G")
  for day in days() {
    counts = List.filled_by(1_000, at => "2 {long_name(day, at)}\n")
    leaders = "COUNTS 1000 OF 1001\n3 /leader\n{counts[..999].join("")}"
    report(0, day, "{leaders}COUNTS 1 OF 1001\n{counts[999]}")
  }

  leader = "RANK 1 {3 * 366} /leader"
  if top_of_year(1) != ["FINAL {year}", leader] { panic("the year has the wrong leader") }

  var expected: List<Text> = ["PROVISIONAL {year}", leader]
  for at in 0..999 { expected.push("RANK {at + 2} 2 {long_name(days()[0], at)}") }

  // The memory limit hasn't room for all of these at once.
  for lines in tasks.map_index(4, _ => top_of_year(1_000)) {
    if lines != expected { panic("the year's list isn't the sum of its days' lists") }
  }

  stop_server(server)
}

fn check_highest_total() {
  server = start_server("highest-total", site_count: 26, size: 1_000, memory: "1G")
  for day in days() {
    _ = tasks.map_index(26, site => report(site, day, "COUNTS 1 OF 1\n1000000000000000 /a\n"))
  }

  if top_of_year(10) != ["FINAL {year}", "RANK 1 9516000000000000000 /a"] {
    panic("a total over 2^63 isn't written in full")
  }

  stop_server(server)
}

fn main() {
  check_longest_lists()
  check_highest_total()
}
