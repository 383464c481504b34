// Runs README.md's catch-up job, as it's printed there, against the built server.
import exec
import io
import net
import random
import settings
import tasks
import server/listener

const readme: Str = embed "../README.md"
const reader_token = "token-of-the-reader"
const sites: List<Text> = ["lima", "oslo"]

data Entry { file: Text, count: Int }

// A server, and a folder for each of its sites.
type Trial { name: Text, size: Int, server: exec.Child }

fn token_of(site: Str) -> Text { "token-of-site-{site}" }

fn day_of(number: Int) -> Text { "2025-01-{number.zero_pad(2)}" }

fn server_port() -> net.Port { settings.port("PORT") else panic("PORT isn't set") }

fn ask(request: Str) -> List<Text> {
  socket = net.connect("127.0.0.1", server_port())
  var connection = listener.wrap_outgoing(socket.id(), 1m), lines = List<Text>()
  connection.send("{request}\n")
  loop {
    line = connection.read_line(4_096).utf8_lossy()
    if line == "END" or line.starts_with("ERR ") { return lines }
    lines.push(line)
  }
}

fn read_list(day: Str) -> List<Text> { ask("TOP {reader_token} {day}") }

// The days from 1 to `days` begin as provisional.
fn start(name: Str, size: Int, days: Int) -> Trial {
  program = Env.get("PROGRAM") else panic("PROGRAM isn't set")
  site_tokens = sites.map(site => "{site}:{token_of(site)}").join(",")
  command = exec.any_program(program, [
    "--listen=127.0.0.1:{server_port()}",
    "--top={size}",
    "--data={name}-data",
    "--call-window=10ms",
    "--round-timeout=10s",
  ])
  :started(server) = exec.start(command, exec.Start {
    output: :pipe,
    error: :discard,
    env: [
      exec.Variable { name: "SITE_TOKENS", value: site_tokens },
      exec.Variable { name: "READER_TOKENS", value: "team:{reader_token}" },
    ],
  }) else panic("the server didn't start")

  if Exec.stream(server, :output)?.next() is none { panic("the server didn't start") }
  for number in 1..=days { make_provisional(day_of(number)) }
  for site in sites { io.make_folders("trials/{name}/{site}/counts") }
  Trial { name, size, server }
}

fn make_provisional(day: Str) {
  socket = net.connect("127.0.0.1", server_port())
  _ = Net.write(socket, "SITE {token_of(sites[0])} {day}\n")
  while read_list(day)[0] == "NONE {day}" and tasks.sleep(10ms) is :woke {}
}

fn Trial.stop(self) {
  if exec.stop(@server, :term, 10s) is not :exited(0) { panic("the server didn't stop cleanly") }
}

fn Trial.write_counts(self, site: Str, day: Str, contents: [u8]) {
  io.save("trials/{@name}/{site}/counts/{day}", contents, durable: false)
}

fn job_text() -> Text {
  job = readme.split_text("```").first_where(block => block.contains("connect OWED"))
    else panic("README.md has no job")
  job.trim_prefix("bash").replace("/7000", "/{server_port()}")
}

// Returns what the job said. `setup` is a command to run before it.
fn Trial.run_job(self, site: Str, setup: Str = "") -> Text {
  script = "cd trials/{@name}/{site} || exit\nTOKEN={token_of(site)}\n{setup}\n{job_text()}"
  exec.run(exec.any_program("bash", ["-c", script]), timeout: 5m).error.utf8_lossy()
}

fn Trial.run_jobs_in_turn(self, times: Int) {
  for _ in 0..times {
    for site in sites { _ = @run_job(site) }
  }
}

// Each copy of the job starts after its own delay.
fn Trial.run_jobs_at_once(self, copies: [(Text, Duration)]) {
  _ = tasks.map(copies, ((site, delay)) => {
    _ = tasks.sleep(delay)
    @run_job(site)
  })
}

fn Trial.expect_ranks(self, day: Str, ranks: [Text]) {
  list = read_list(day)
  if list[0] != "FINAL {day}" or list.filter(line => line.starts_with("RANK ")) != ranks {
    panic("{@name}: expected {ranks}, but the list is {list}")
  }
}

fn in_order(take entries: List<Entry>) -> List<Entry> {
  entries.sort_by(entry => (-entry.count, entry.file[..]))
  entries
}

fn plain_text(entries: [Entry]) -> Text {
  entries.map(entry => "{entry.count} {entry.file}\n").join("")
}

// Writes each site's file, and returns the ranks that adding them up gives.
fn Trial.write_day(
  self,
  day: Str,
  logs: [List<Entry>],
  text_of: fn([Entry]) -> Text,
) -> List<Text> {
  var totals = Map<Text, Int>(), ranks = List<Text>()
  for at, log in logs {
    @write_counts(sites[at], day, text_of(in_order(log)))
    for entry in log { totals.get_or_insert(entry.file, 0) += entry.count }
  }

  ranking = in_order(totals.map((file, count) => Entry { file, count }))
  for at, entry in ranking.first_items(@size) {
    ranks.push("RANK {at + 1} {entry.count} {entry.file}")
  }

  ranks
}

fn long_tailed_log(edit rng: random.Rng, files: Size) -> List<Entry> {
  List.filled_by(files, at => {
    Entry { file: "/f{at}", count: 1 + (1 + rng.below(100_000)) / (1 + at / 10) }
  })
}

// ## Copies that overlap

fn check_two_copies() {
  trial = start("two-copies", 10, 20)
  var rng = random.new(1)
  expected = List.filled_by(20, at => {
    trial.write_day(day_of(at + 1), sites.map(_ => long_tailed_log(edit rng, 100_000)), plain_text)
  })

  for _ in 0..3 {
    trial.run_jobs_at_once([("lima", 0ms), ("lima", 50ms)])
    _ = trial.run_job("oslo")
  }

  trial.run_jobs_in_turn(6)
  for at, ranks in expected { trial.expect_ranks(day_of(at + 1), ranks) }
  trial.stop()
}

// However many copies run at each site, and whenever they start, the lists are the full sums.
fn check_drawn_copies() {
  trial = start("drawn-copies", 5, 30)
  var rng = random.new(2)
  expected = List.filled_by(30, at => {
    logs = sites.map(_ => long_tailed_log(edit rng, rng.below(2_000)))
    trial.write_day(day_of(at + 1), logs, plain_text)
  })

  for _ in 0..3 {
    copies = List.filled_by(8, at => (copy sites[at % 2], Duration.from_ms(rng.below(100))))
    trial.run_jobs_at_once(copies)
  }

  // A file in the site's folder would be shared with the other copies.
  for site in sites {
    names = io.list_names("trials/{trial.name}/{site}")
    if names != ["counts"] { panic("the job left files in {site}'s folder: {names}") }
  }

  trial.run_jobs_in_turn(3)
  for at, ranks in expected { trial.expect_ranks(day_of(at + 1), ranks) }
  trial.stop()
}

// ## Count files

fn check_line_ends(name: Str, lima_text: Str, oslo_text: Str) {
  (trial, day) = (start(name, 1, 1), day_of(1))
  trial.write_counts("lima", day, lima_text)
  trial.write_counts("oslo", day, oslo_text)
  trial.run_jobs_in_turn(3)
  trial.expect_ranks(day, ["RANK 1 13 /x"])
  trial.stop()
}

// `said` is what oslo's job said.
fn Trial.expect_no_answer_from_oslo(self, day: Str, said: Str) {
  progress = ask("PROGRESS {reader_token} {day}")
  if progress != ["PROVISIONAL {day}", "OPEN 1", "WAITING oslo"] {
    panic("{@name}: oslo's file for {day} was used: {progress}")
  }

  if not said.contains("counts/{day}") { panic("{@name}: nothing was said of {day}: {said}") }
}

// Oslo's file is out of order on the first day, missing on the second, and good on the third.
fn check_unusable_files() {
  trial = start("unusable", 1, 3)
  for number in 1..=3 {
    trial.write_counts("lima", day_of(number), "10 /a\n9 /x\n1 /t\n")
  }

  trial.write_counts("oslo", day_of(1), "1 /u\n10 /b\n4 /x\n")
  trial.write_counts("oslo", day_of(3), "10 /b\n4 /x\n1 /u\n")
  trial.run_jobs_in_turn(3)
  said = trial.run_job("oslo")
  for number in 1..=2 { trial.expect_no_answer_from_oslo(day_of(number), said) }
  trial.expect_ranks(day_of(3), ["RANK 1 13 /x"])
  trial.stop()
}

// Names that a shell or awk might split, trim, expand or take for numbers.
const odd_names: List<Text> = [
  "/a",
  "/a ",
  " /a",
  "/a  b",
  "/B",
  "/é",
  "/\u{85}\u{2028}",
  "7",
  "07",
  "7.0",
  "-",
  "*",
  `\n`,
  "END",
  "x".repeat(2_048),
]

// Few names and close counts, so that sites overlap and totals tie.
fn odd_log(edit rng: random.Rng, highest: Int) -> List<Entry> {
  var names = copy odd_names
  rng.shuffle(edit names)
  names[..rng.below(names.size)].map(file => Entry { file, count: highest - rng.below(12) })
}

// The line ends are mixed, the last may be missing, and equal counts are in any order.
fn odd_text(edit rng: random.Rng, take entries: List<Entry>) -> Text {
  rng.shuffle(edit entries)
  entries.sort_by(entry => -entry.count)
  var text = ""
  for at, entry in entries {
    text.add("{entry.count} {entry.file}")
    if at < entries.size - 1 or rng.below(2) == 0 {
      text.add(if rng.below(2) == 0 { "\n" } else { "\r\n" })
    }
  }

  text
}

fn check_drawn_files() {
  trial = start("drawn-files", 3, 31)
  var rng = random.new(3)
  expected = List.filled_by(31, at => {
    highest = if at % 3 == 0 { 1_000_000_000_000_000 } else { 12 }
    logs = sites.map(_ => odd_log(edit rng, highest))
    trial.write_day(day_of(at + 1), logs, entries => odd_text(edit rng, entries))
  })

  trial.run_jobs_in_turn(3)
  for at, ranks in expected { trial.expect_ranks(day_of(at + 1), ranks) }
  trial.stop()
}

// None of these may be in a file whose other lines are `5 /f0`, `5 /f1` and so on.
fn bad_lines() -> List<List<u8>> {
  texts: List<Text> = [
    "",
    "\r",
    "5",
    "5 ",
    "/x",
    " 5 /x",
    "5\t/x",
    "+5 /x",
    "5.0 /x",
    "5e0 /x",
    "\u{feff}5 /x",
    "5 /x\ty",
    "5 /x\ry",
    "5 /x\r\r",
    "5 /x\u{0}y",
    "5 /x\u{7f}",
    "5 {"é".repeat(1_024)}x",
    "5 /f1",
    "5 /x\n5 /x\r",
    "4 /x\n5 /y",
    "9 /x\n10 /y",
  ]
  not_utf8: List<List<u8>> = [[0xe9], [0xed, 0xa0, 0x80], [0xf4, 0x90, 0x80, 0x80]]
  texts.map(text => copy text.bytes) + not_utf8.map(bytes => concat(["5 /", bytes]))
}

// Wherever the fault is, even far past what round 1 asks for, no answer is sent.
fn check_drawn_faults() {
  var rng = random.new(4)
  good: List<Text> = List.filled_by(50, at => "5 /f{at}\n")
  var files = bad_lines().map(line => {
    at = rng.below(good.size + 1)
    concat([good[..at].join(""), line, "\n", good[at..].join("")])
  })

  files.push(concat(["1000000000000001 /x\n", good.join("")]))
  files.push(concat([good.join(""), "0 /x\n"]))
  trial = start("drawn-faults", 1, files.size)
  for at, contents in files {
    trial.write_counts("lima", day_of(at + 1), "9 /a\n6 /f7\n")
    trial.write_counts("oslo", day_of(at + 1), contents)
  }

  _ = trial.run_job("lima")
  said = trial.run_job("oslo")
  for at in 0..files.size {
    trial.expect_no_answer_from_oslo(day_of(at + 1), said)
    trial.write_counts("oslo", day_of(at + 1), good.join(""))
  }

  trial.run_jobs_in_turn(3)
  for at in 0..files.size { trial.expect_ranks(day_of(at + 1), ["RANK 1 11 /f7"]) }
  trial.stop()
}

// Oslo's disk has room for the first KiB of a file, which is 64 whole lines of its second answer.
fn check_full_disk() {
  (trial, day) = (start("full-disk", 1, 1), day_of(1))
  tail = List.filled_by(100, at => Entry { file: "/{at.zero_pad(12)}", count: 9 })
  logs: List<List<Entry>> = [
    [Entry { file: "/a", count: 10 }, Entry { file: tail[99].file, count: 4 }],
    [Entry { file: "/b", count: 10 }] + tail,
  ]
  ranks = trial.write_day(day, logs, plain_text)
  for _ in 0..3 {
    _ = trial.run_job("lima")
    _ = trial.run_job("oslo", setup: "trap '' XFSZ; ulimit -f 1")
  }

  trial.run_jobs_in_turn(3)
  trial.expect_ranks(day, ranks)
  trial.stop()
}

fn main() {
  check_drawn_files()
  check_drawn_faults()
  check_full_disk()
  check_line_ends("no-final-newline", "10 /a\n9 /x\n1 /t\n", "10 /b\n4 /x")
  check_line_ends("cr-lf", "10 /a\r\n9 /x\r\n1 /t\r\n", "10 /b\r\n4 /x\r\n1 /u\r\n")
  check_unusable_files()
  check_drawn_copies()
  check_two_copies()
}
