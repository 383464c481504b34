// Runs README.md's catch-up job, as it's printed there, against the built server.
import exec
import io
import net
import random
import settings
import tasks
import server/listener

const readme: Str = embed "../README.md"
const reader_token = "token-of-the-reader"
const sites: List<Text> = ["lima", "oslo"]

data Entry { file: Text, count: Int }

// A server, and a folder for each of its sites.
type Trial { name: Text, size: Int, server: exec.Child }

fn token_of(site: Str) -> Text { "token-of-site-{site}" }

fn day_of(number: Int) -> Text { "2025-01-{number.zero_pad(2)}" }

fn server_port() -> net.Port { settings.port("PORT") else panic("PORT isn't set") }

fn ask(request: Str) -> List<Text> {
  socket = net.connect("127.0.0.1", server_port())
  var connection = listener.wrap_outgoing(socket.id(), 1m), lines = List<Text>()
  connection.send("{request}\n")
  loop {
    line = connection.read_line(4_096).utf8_lossy()
    if line == "END" or line.starts_with("ERR ") { return lines }
    lines.push(line)
  }
}

fn read_list(day: Str) -> List<Text> { ask("TOP {reader_token} {day}") }

// The days from 1 to `days` begin as provisional.
fn start(name: Str, size: Int, days: Int) -> Trial {
  program = Env.get("PROGRAM") else panic("PROGRAM isn't set")
  site_tokens = sites.map(site => "{site}:{token_of(site)}").join(",")
  command = exec.any_program(program, [
    "--listen=127.0.0.1:{server_port()}",
    "--top={size}",
    "--data={name}-data",
    "--call-window=10ms",
    "--round-timeout=10s",
  ])
  :started(server) = exec.start(command, exec.Start {
    output: :pipe,
    error: :discard,
    env: [
      exec.Variable { name: "SITE_TOKENS", value: site_tokens },
      exec.Variable { name: "READER_TOKENS", value: "team:{reader_token}" },
    ],
  }) else panic("the server didn't start")

  if Exec.stream(server, :output)?.next() is none { panic("the server didn't start") }
  for number in 1..=days { make_provisional(day_of(number)) }
  for site in sites { io.make_folders("trials/{name}/{site}/counts") }
  Trial { name, size, server }
}

fn make_provisional(day: Str) {
  socket = net.connect("127.0.0.1", server_port())
  _ = Net.write(socket, "SITE {token_of(sites[0])} {day}\n")
  while read_list(day)[0] == "NONE {day}" and tasks.sleep(10ms) is :woke {}
}

fn Trial.stop(self) {
  if exec.stop(@server, :term, 10s) is not :exited(0) { panic("the server didn't stop cleanly") }
}

fn Trial.write_counts(self, site: Str, day: Str, contents: [u8]) {
  io.save("trials/{@name}/{site}/counts/{day}", contents, durable: false)
}

fn job_text() -> Text {
  job = readme.split_text("```").first_where(block => block.contains("connect OWED"))
    else panic("README.md has no job")
  job.trim_prefix("bash").replace("/7000", "/{server_port()}")
}

// Returns what the job said.
fn Trial.run_job(self, site: Str) -> Text {
  script = "cd trials/{@name}/{site} || exit\nTOKEN={token_of(site)}\n{job_text()}"
  exec.run(exec.any_program("bash", ["-c", script]), timeout: 5m).error.utf8_lossy()
}

fn Trial.run_jobs_in_turn(self, times: Int) {
  for _ in 0..times {
    for site in sites { _ = @run_job(site) }
  }
}

// Each copy of the job starts after its own delay.
fn Trial.run_jobs_at_once(self, copies: [(Text, Duration)]) {
  _ = tasks.map(copies, ((site, delay)) => {
    _ = tasks.sleep(delay)
    @run_job(site)
  })
}

fn Trial.expect_ranks(self, day: Str, ranks: [Text]) {
  list = read_list(day)
  if list[0] != "FINAL {day}" or list.filter(line => line.starts_with("RANK ")) != ranks {
    panic("{@name}: expected {ranks}, but the list is {list}")
  }
}

fn in_order(take entries: List<Entry>) -> List<Entry> {
  entries.sort_by(entry => (-entry.count, entry.file[..]))
  entries
}

fn plain_text(entries: [Entry]) -> Text {
  entries.map(entry => "{entry.count} {entry.file}\n").join("")
}

// Writes each site's file, and returns the ranks that adding them up gives.
fn Trial.write_day(
  self,
  day: Str,
  logs: [List<Entry>],
  text_of: fn([Entry]) -> Text,
) -> List<Text> {
  var totals = Map<Text, Int>(), ranks = List<Text>()
  for at, log in logs {
    @write_counts(sites[at], day, text_of(in_order(log)))
    for entry in log { totals.get_or_insert(entry.file, 0) += entry.count }
  }

  ranking = in_order(totals.map((file, count) => Entry { file, count }))
  for at, entry in ranking.first_items(@size) {
    ranks.push("RANK {at + 1} {entry.count} {entry.file}")
  }

  ranks
}

fn long_tailed_log(edit rng: random.Rng, files: Size) -> List<Entry> {
  List.filled_by(files, at => {
    Entry { file: "/f{at}", count: 1 + (1 + rng.below(100_000)) / (1 + at / 10) }
  })
}

// ## Copies that overlap

fn check_two_copies() {
  trial = start("two-copies", 10, 20)
  var rng = random.new(1)
  expected = List.filled_by(20, at => {
    trial.write_day(day_of(at + 1), sites.map(_ => long_tailed_log(edit rng, 100_000)), plain_text)
  })

  for _ in 0..3 {
    trial.run_jobs_at_once([("lima", 0ms), ("lima", 50ms)])
    _ = trial.run_job("oslo")
  }

  trial.run_jobs_in_turn(6)
  for at, ranks in expected { trial.expect_ranks(day_of(at + 1), ranks) }
  trial.stop()
}

// However many copies run at each site, and whenever they start, the lists are the full sums.
fn check_drawn_copies() {
  trial = start("drawn-copies", 5, 30)
  var rng = random.new(2)
  expected = List.filled_by(30, at => {
    logs = sites.map(_ => long_tailed_log(edit rng, rng.below(2_000)))
    trial.write_day(day_of(at + 1), logs, plain_text)
  })

  for _ in 0..3 {
    copies = List.filled_by(8, at => (copy sites[at % 2], Duration.from_ms(rng.below(100))))
    trial.run_jobs_at_once(copies)
  }

  // A file in the site's folder would be shared with the other copies.
  for site in sites {
    names = io.list_names("trials/{trial.name}/{site}")
    if names != ["counts"] { panic("the job left files in {site}'s folder: {names}") }
  }

  trial.run_jobs_in_turn(3)
  for at, ranks in expected { trial.expect_ranks(day_of(at + 1), ranks) }
  trial.stop()
}

// ## Count files

fn check_line_ends(name: Str, lima_text: Str, oslo_text: Str) {
  (trial, day) = (start(name, 1, 1), day_of(1))
  trial.write_counts("lima", day, lima_text)
  trial.write_counts("oslo", day, oslo_text)
  trial.run_jobs_in_turn(3)
  trial.expect_ranks(day, ["RANK 1 13 /x"])
  trial.stop()
}

// `said` is what oslo's job said.
fn Trial.expect_no_answer_from_oslo(self, day: Str, said: Str) {
  progress = ask("PROGRESS {reader_token} {day}")
  if progress != ["PROVISIONAL {day}", "OPEN 1", "WAITING oslo"] {
    panic("{@name}: oslo's file for {day} was used: {progress}")
  }

  if not said.contains("counts/{day}") { panic("{@name}: nothing was said of {day}: {said}") }
}

// Oslo's file is out of order on the first day, missing on the second, and good on the third.
fn check_unusable_files() {
  trial = start("unusable", 1, 3)
  for number in 1..=3 {
    trial.write_counts("lima", day_of(number), "10 /a\n9 /x\n1 /t\n")
  }

  trial.write_counts("oslo", day_of(1), "1 /u\n10 /b\n4 /x\n")
  trial.write_counts("oslo", day_of(3), "10 /b\n4 /x\n1 /u\n")
  trial.run_jobs_in_turn(3)
  said = trial.run_job("oslo")
  for number in 1..=2 { trial.expect_no_answer_from_oslo(day_of(number), said) }
  trial.expect_ranks(day_of(3), ["RANK 1 13 /x"])
  trial.stop()
}

fn main() {
  check_line_ends("no-final-newline", "10 /a\n9 /x\n1 /t\n", "10 /b\n4 /x")
  check_line_ends("cr-lf", "10 /a\r\n9 /x\r\n1 /t\r\n", "10 /b\r\n4 /x\r\n1 /u\r\n")
  check_unusable_files()
  check_drawn_copies()
  check_two_copies()
}
