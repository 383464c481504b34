// Asks the built server for a year of the longest lists, and of totals that overflow an Int.
import exec
import net
import settings
import tasks
import time { Date }
import server/listener

const year = "2020-01-01 2020-12-31"
const reader_token = "token-of-the-reader"

fn days() -> List<Date> {
  Date { year: 2020, month: 1, day: 1 }.through(Date { year: 2020, month: 12, day: 31 })
}

fn token_of(site: Int) -> Text { "site-token-{site.zero_pad(5)}" }

fn server_port() -> net.Port { settings.port("PORT") else panic("PORT isn't set") }

fn start_server(name: Literal, site_count: Size, memory: Str) -> exec.Child {
  program = Env.get("PROGRAM") else panic("PROGRAM isn't set")
  site_tokens = List.filled_by(site_count, site => "{site}:{token_of(site)}").join(",")
  command =
    exec.any_program(program, ["--listen=127.0.0.1:{server_port()}", "--top=1000", "--data={name}"])
  :started(server) = exec.start(command, exec.Start {
    output: :pipe,
    error: :inherit,
    env: [
      exec.Variable { name: "SITE_TOKENS", value: site_tokens },
      exec.Variable { name: "READER_TOKENS", value: "team:{reader_token}" },
      exec.Variable { name: "STET_MEMORY", value: memory },
    ],
  }) else panic("the server didn't start")

  if Exec.stream(server, :output)?.next() is none { panic("the server didn't start") }
  server
}

fn stop_server(server: exec.Child) {
  if exec.stop(server, :term, 10s) is not :exited(0) { panic("the server didn't stop cleanly") }
}

// Sends all the text at once, and returns the lines that come before `last_line`.
fn call(text: Str, last_line: Str) -> List<Text> {
  socket = net.connect("127.0.0.1", server_port())
  var connection = listener.wrap_outgoing(socket.id(), 5m), lines = List<Text>()
  connection.send(text)
  loop {
    line = connection.read_line(4_096).utf8_lossy()
    if line == last_line { return lines }
    if line.starts_with("ERR ") { panic("the server said: {line}") }
    lines.push(line)
  }
}

fn report(site: Int, day: Date, answers: Str) {
  _ = call("SITE {token_of(site)} {day}\n{answers}", "FINAL {day}")
}

fn top_of_year(size: Int) -> List<Text> { call("TOP {reader_token} {year} {size}\n", "END") }

// These are slow to compare, since they only differ at the end.
fn long_name(day: Date, number: Int) -> Text { "{day}/{number.zero_pad(4)}".pad_start(2_048, '/') }

// Each day has the same leader, and then 1,000 files of its own, of which the last is left out.
fn check_longest_lists() {
  server = start_server("longest-lists", 1, "3G")
  for day in days() {
    counts = List.filled_by(1_000, at => "2 {long_name(day, at)}\n")
    leaders = "COUNTS 1000 OF 1001\n3 /leader\n{counts[..999].join("")}"
    report(0, day, "{leaders}COUNTS 1 OF 1001\n{counts[999]}")
  }

  leader = "RANK 1 {3 * 366} /leader"
  if top_of_year(1) != ["FINAL {year}", leader] { panic("the year has the wrong leader") }

  var expected: List<Text> = ["PROVISIONAL {year}", leader]
  for at in 0..999 { expected.push("RANK {at + 2} 2 {long_name(days()[0], at)}") }

  // The memory limit hasn't room for all of these at once.
  for lines in tasks.map_index(4, _ => top_of_year(1_000)) {
    if lines != expected { panic("the year's list isn't the sum of its days' lists") }
  }

  stop_server(server)
}

fn check_highest_total() {
  server = start_server("highest-total", 26, "1G")
  for day in days() {
    _ = tasks.map_index(26, site => report(site, day, "COUNTS 1 OF 1\n1000000000000000 /a\n"))
  }

  if top_of_year(10) != ["FINAL {year}", "RANK 1 9516000000000000000 /a"] {
    panic("a total over 2^63 isn't written in full")
  }

  stop_server(server)
}

fn main() {
  check_longest_lists()
  check_highest_total()
}
