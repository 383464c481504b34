// Runs README.md's catch-up job, as it's printed there, against the built server.
import exec
import io
import random
import tasks
import ./helpers/built_server { reader_token, start_server, stop_server, token_of }
import ./helpers/calls { ask, day_of, make_provisional, read_list }
import ./helpers/logs { Entry, Log, expected_ranks, in_order, plain_text }
import ./helpers/readme

// The server knows each site by its number.
const lima = 0
const oslo = 1
const sites: List<Int> = [lima, oslo]

// A server, and a folder for each of its sites.
type Trial { name: Text, size: Int, server: exec.Child }

// The days from 1 to `days` begin as provisional.
fn Trial.new(name: Str, size: Int, days: Int) -> Trial {
  server =
    start_server(name, sites.size, size, call_window: 10ms, round_timeout: 10s, is_quiet: true)
  for number in 1..=days { make_provisional(day_of(number)) }
  for site in sites { io.make_folders("trials/{name}/{site}/counts") }
  Trial { name, size, server }
}

fn Trial.write_counts(self, site: Int, day: Str, contents: [u8]) {
  io.save("trials/{@name}/{site}/counts/{day}", contents, durable: false)
}

// Returns what the job said. `setup` is a command to run before it.
fn Trial.run_job(self, site: Int, setup: Str = "") -> Text {
  job = readme.block_with("connect OWED")
  script = "cd trials/{@name}/{site} || exit\nTOKEN={token_of(site)}\n{setup}\n{job}"
  exec.run(exec.any_program("bash", ["-c", script]), timeout: 5m).error.utf8_lossy()
}

fn Trial.run_jobs_in_turn(self, times: Int) {
  for _ in 0..times {
    for site in sites { _ = @run_job(site) }
  }
}

// Each copy of the job starts after its own delay.
fn Trial.run_jobs_at_once(self, copies: [(Int, Duration)]) {
  _ = tasks.map(copies, ((site, delay)) => {
    _ = tasks.sleep(delay)
    @run_job(site)
  })
}

fn Trial.expect_ranks(self, day: Str, ranks: [Text]) {
  list = read_list(day)
  if list[0] != "FINAL {day}" or list.filter(line => line.starts_with("RANK ")) != ranks {
    panic("{@name}: expected {ranks}, but the list is {list}")
  }
}

// Writes each site's file, and returns the ranks that adding them up gives.
fn Trial.write_day(self, day: Str, logs: [Log], text_of: fn([Entry]) -> Text) -> List<Text> {
  for site, log in logs { @write_counts(site, day, text_of(in_order(log))) }
  expected_ranks(logs, @size)
}

fn long_tailed_log(edit rng: random.Rng, files: Size) -> Log {
  List.filled_by(files, at => {
    Entry { file: "/f{at}", count: 1 + (1 + rng.below(100_000)) / (1 + at / 10) }
  })
}

// ## Copies that overlap

fn check_two_copies() {
  trial = Trial("two-copies", size: 10, days: 20)
  var rng = random.new(1)
  expected = List.filled_by(20, at => {
    trial.write_day(day_of(at + 1), sites.map(_ => long_tailed_log(edit rng, 100_000)), plain_text)
  })

  for _ in 0..3 {
    trial.run_jobs_at_once([(lima, 0ms), (lima, 50ms)])
    _ = trial.run_job(oslo)
  }

  trial.run_jobs_in_turn(6)
  for at, ranks in expected { trial.expect_ranks(day_of(at + 1), ranks) }
  stop_server(trial.server)
}

// However many copies run at each site, and whenever they start, the lists are the full sums.
fn check_drawn_copies() {
  trial = Trial("drawn-copies", size: 5, days: 30)
  var rng = random.new(2)
  expected = List.filled_by(30, at => {
    logs = sites.map(_ => long_tailed_log(edit rng, rng.below(2_000)))
    trial.write_day(day_of(at + 1), logs, plain_text)
  })

  for _ in 0..3 {
    copies = List.filled_by(8, at => (copy sites[at % 2], Duration.from_ms(rng.below(100))))
    trial.run_jobs_at_once(copies)
  }

  // A file in the site's folder would be shared with the other copies.
  for site in sites {
    names = io.list_names("trials/{trial.name}/{site}")
    if names != ["counts"] { panic("the job left files in site {site}'s folder: {names}") }
  }

  trial.run_jobs_in_turn(3)
  for at, ranks in expected { trial.expect_ranks(day_of(at + 1), ranks) }
  stop_server(trial.server)
}

// ## Count files

fn check_line_ends(name: Str, lima_text: Str, oslo_text: Str) {
  (trial, day) = (Trial(name, size: 1, days: 1), day_of(1))
  trial.write_counts(lima, day, lima_text)
  trial.write_counts(oslo, day, oslo_text)
  trial.run_jobs_in_turn(3)
  trial.expect_ranks(day, ["RANK 1 13 /x"])
  stop_server(trial.server)
}

// `said` is what oslo's job said.
fn Trial.expect_no_answer_from_oslo(self, day: Str, said: Str) {
  progress = ask("PROGRESS {reader_token} {day}\n")
  if progress != ["PROVISIONAL {day}", "OPEN 1", "WAITING {oslo}"] {
    panic("{@name}: oslo's file for {day} was used: {progress}")
  }

  if not said.contains("counts/{day}") { panic("{@name}: nothing was said of {day}: {said}") }
}

// Oslo's file is out of order on the first day, missing on the second, and good on the third.
fn check_unusable_files() {
  trial = Trial("unusable", size: 1, days: 3)
  for number in 1..=3 {
    trial.write_counts(lima, day_of(number), "10 /a\n9 /x\n1 /t\n")
  }

  trial.write_counts(oslo, day_of(1), "1 /u\n10 /b\n4 /x\n")
  trial.write_counts(oslo, day_of(3), "10 /b\n4 /x\n1 /u\n")
  trial.run_jobs_in_turn(3)
  said = trial.run_job(oslo)
  for number in 1..=2 { trial.expect_no_answer_from_oslo(day_of(number), said) }
  trial.expect_ranks(day_of(3), ["RANK 1 13 /x"])
  stop_server(trial.server)
}

// Names that a shell or awk might split, trim, expand or take for numbers.
const odd_names: List<Text> = [
  "/a",
  "/a ",
  " /a",
  "/a  b",
  "/B",
  "/é",
  "/\u{85}\u{2028}",
  "7",
  "07",
  "7.0",
  "-",
  "*",
  `\n`,
  "END",
  "x".repeat(2_048),
]

// Few names and close counts, so that sites overlap and totals tie.
fn odd_log(edit rng: random.Rng, highest: Int) -> Log {
  var names = copy odd_names
  rng.shuffle(edit names)
  names[..rng.below(names.size)].map(file => Entry { file, count: highest - rng.below(12) })
}

// The line ends are mixed, the last may be missing, and equal counts are in any order.
fn odd_text(edit rng: random.Rng, take entries: List<Entry>) -> Text {
  rng.shuffle(edit entries)
  entries.sort_by(entry => -entry.count)
  var text = ""
  for at, entry in entries {
    text.add("{entry.count} {entry.file}")
    if at < entries.size - 1 or rng.below(2) == 0 {
      text.add(if rng.below(2) == 0 { "\n" } else { "\r\n" })
    }
  }

  text
}

fn check_drawn_files() {
  trial = Trial("drawn-files", size: 3, days: 31)
  var rng = random.new(3)
  expected = List.filled_by(31, at => {
    highest = if at % 3 == 0 { 1_000_000_000_000_000 } else { 12 }
    logs = sites.map(_ => odd_log(edit rng, highest))
    trial.write_day(day_of(at + 1), logs, entries => odd_text(edit rng, entries))
  })

  trial.run_jobs_in_turn(3)
  for at, ranks in expected { trial.expect_ranks(day_of(at + 1), ranks) }
  stop_server(trial.server)
}

// None of these may be in a file whose other lines are `5 /f0`, `5 /f1` and so on.
fn bad_lines() -> List<List<u8>> {
  texts: List<Text> = [
    "",
    "\r",
    "5",
    "5 ",
    "/x",
    " 5 /x",
    "5\t/x",
    "+5 /x",
    "5.0 /x",
    "5e0 /x",
    "\u{feff}5 /x",
    "5 /x\ty",
    "5 /x\ry",
    "5 /x\r\r",
    "5 /x\u{0}y",
    "5 /x\u{7f}",
    "5 {"é".repeat(1_024)}x",
    "5 /f1",
    "5 /x\n5 /x\r",
    "4 /x\n5 /y",
    "9 /x\n10 /y",
  ]
  not_utf8: List<List<u8>> = [[0xe9], [0xed, 0xa0, 0x80], [0xf4, 0x90, 0x80, 0x80]]
  texts.map(text => copy text.bytes) + not_utf8.map(bytes => concat(["5 /", bytes]))
}

// Wherever the fault is, even far past what round 1 asks for, no answer is sent.
fn check_drawn_faults() {
  var rng = random.new(4)
  good: List<Text> = List.filled_by(50, at => "5 /f{at}\n")
  var files = bad_lines().map(line => {
    at = rng.below(good.size + 1)
    concat([good[..at].join(""), line, "\n", good[at..].join("")])
  })

  files.push(concat(["1000000000000001 /x\n", good.join("")]))
  files.push(concat([good.join(""), "0 /x\n"]))
  trial = Trial("drawn-faults", size: 1, days: files.size)
  for at, contents in files {
    trial.write_counts(lima, day_of(at + 1), "9 /a\n6 /f7\n")
    trial.write_counts(oslo, day_of(at + 1), contents)
  }

  _ = trial.run_job(lima)
  said = trial.run_job(oslo)
  for at in 0..files.size {
    trial.expect_no_answer_from_oslo(day_of(at + 1), said)
    trial.write_counts(oslo, day_of(at + 1), good.join(""))
  }

  trial.run_jobs_in_turn(3)
  for at in 0..files.size { trial.expect_ranks(day_of(at + 1), ["RANK 1 11 /f7"]) }
  stop_server(trial.server)
}

// Oslo's disk has room for the first KiB of a file, which is 64 whole lines of its second answer.
fn check_full_disk() {
  (trial, day) = (Trial("full-disk", size: 1, days: 1), day_of(1))
  tail = List.filled_by(100, at => Entry { file: "/{at.zero_pad(12)}", count: 9 })
  logs: List<Log> = [
    [Entry { file: "/a", count: 10 }, Entry { file: tail[99].file, count: 4 }],
    [Entry { file: "/b", count: 10 }] + tail,
  ]
  ranks = trial.write_day(day, logs, plain_text)
  for _ in 0..3 {
    _ = trial.run_job(lima)
    _ = trial.run_job(oslo, setup: "trap '' XFSZ; ulimit -f 1")
  }

  trial.run_jobs_in_turn(3)
  trial.expect_ranks(day, ranks)
  stop_server(trial.server)
}

fn main() {
  check_drawn_files()
  check_drawn_faults()
  check_full_disk()
  check_line_ends("no-final-newline", "10 /a\n9 /x\n1 /t\n", "10 /b\n4 /x")
  check_line_ends("cr-lf", "10 /a\r\n9 /x\r\n1 /t\r\n", "10 /b\r\n4 /x\r\n1 /u\r\n")
  check_unusable_files()
  check_drawn_copies()
  check_two_copies()
}
