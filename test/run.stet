// Plays edge sites against the built server, at sizes that a simulation can't reach, and compares
// each list with the sum of the sites' full counts.
import exec
import net
import random
import settings
import tasks
import server/listener { Connection }

const day = "2020-01-06"
const reader_token = "token-of-the-reader"
const patience = 5m

data Entry { file: Text, count: Int }

// A site's full counts, in the protocol's order.
type Log = List<Entry>

fn in_order(take entries: List<Entry>) -> Log {
  entries.sort_by(entry => (-entry.count, entry.file[..]))
  entries
}

fn token_of(site: Int) -> Text { "site-token-{site.zero_pad(5)}" }

fn read_line(edit connection: Connection) -> Text { connection.read_line(4_096).utf8_lossy() }

fn number(word: Str) -> Int { word.to_int() else panic("not a number: {word}") }

fn send_counts(edit connection: Connection, entries: [Entry], files_held: Int) {
  connection.send("COUNTS {entries.size} OF {files_held}\n")
  for chunk in entries.chunks(1_000) {
    connection.send(chunk.map(entry => "{entry.count} {entry.file}\n").join(""))
  }
}

// Makes one call by SITE or CATCHUP, and returns whether the day is final.
fn play_site(port: net.Port, request: Str, site: Int, log: Log) -> Bool {
  socket = net.connect("127.0.0.1", port)
  var connection = listener.wrap_outgoing(socket.id(), patience)
  connection.send("{request} {token_of(site)} {day}\n")
  loop {
    line = read_line(edit connection)
    match line.words().list() {
      ["LEADERS", size] => send_counts(edit connection, log.first_items(number(size)), log.size)
      ["ABOVE", word, "SKIP", skip] => {
        threshold = number(word)
        end = log.partition_point(entry => entry.count > threshold)
        send_counts(edit connection, log[number(skip)..end], log.size)
      }
      ["FILES", size] => {
        var names = Set<Text>()
        for _ in 0..number(size) { names.add(read_line(edit connection)) }
        send_counts(edit connection, log.filter(entry => names.has(entry.file)), log.size)
      }
      ["FINAL", _] => return true
      ["WAIT", _] if request == "CATCHUP" => return false
      else => panic("site {site} was told: {line}")
    }
  }
}

fn read_list(port: net.Port) -> List<Text> {
  socket = net.connect("127.0.0.1", port)
  var connection = listener.wrap_outgoing(socket.id(), patience), lines = List<Text>()
  connection.send("TOP {reader_token} {day}\n")
  loop {
    line = read_line(edit connection)
    if line == "END" { return lines }
    lines.push(line)
  }
}

fn expected_ranks(logs: [Log], size: Int) -> List<Text> {
  var totals = Map<Text, Int>(), ranks = List<Text>()
  for log in logs {
    for entry in log { totals.get_or_insert(entry.file, 0) += entry.count }
  }

  ranking = in_order(totals.map((file, count) => Entry { file, count }))
  for at, entry in ranking.first_items(size) {
    ranks.push("RANK {at + 1} {entry.count} {entry.file}")
  }

  ranks
}

fn server_port() -> net.Port { settings.port("PORT") else panic("PORT isn't set") }

fn start_server(
  name: Literal,
  site_count: Size,
  size: Int,
  call_window: Duration = 10m,
) -> exec.Child {
  program = Env.get("PROGRAM") else panic("PROGRAM isn't set")
  site_tokens = List.filled_by(site_count, site => "{site}:{token_of(site)}").join(",")
  command = exec.any_program(program, [
    "--listen=127.0.0.1:{server_port()}",
    "--top={size}",
    "--data={name}",
    "--call-window={call_window.ms()}ms",
    "--round-timeout=5m",
  ])
  :started(server) = exec.start(command, exec.Start {
    output: :pipe,
    error: :inherit,
    env: [
      exec.Variable { name: "SITE_TOKENS", value: site_tokens },
      exec.Variable { name: "READER_TOKENS", value: "team:{reader_token}" },
    ],
  }) else panic("the server didn't start")

  if Exec.stream(server, :output)?.next() is none { panic("the server didn't start") }
  server
}

fn stop_server(server: exec.Child) {
  if exec.stop(server, :term, 10s) is not :exited(0) { panic("the server didn't stop cleanly") }
}

// Returns how many counts the server needed.
fn check_day(name: Literal, logs: [Log], size: Int) -> Int {
  (server, port) = (start_server(name, logs.size, size), server_port())
  started_at = Clock.monotonic()
  _ = tasks.map_index(logs.size, site => play_site(port, "SITE", site, logs[site]))
  needed = check_list(name, logs, size, Clock.monotonic() - started_at)
  stop_server(server)
  needed
}

// The sites call one at a time, and the server is killed each time that they've all had a turn.
fn check_catch_up(name: Literal, logs: [Log], size: Int) {
  var server = start_server(name, logs.size, size, call_window: 10ms)
  make_provisional()
  started_at = Clock.monotonic()
  for _ in 1..=3 {
    for site, log in logs { _ = play_site(server_port(), "CATCHUP", site, log) }
    _ = exec.stop(server, :kill, 10s)
    server = start_server(name, logs.size, size)
  }

  _ = check_list(name, logs, size, Clock.monotonic() - started_at)
  stop_server(server)
}

// Starts a run in which every site is silent.
fn make_provisional() {
  socket = net.connect("127.0.0.1", server_port())
  var connection = listener.wrap_outgoing(socket.id(), patience)
  connection.send("SITE {token_of(0)} {day}\n")
  while read_line(edit connection) != "ERR late" {}
  while read_list(server_port())[0] == "NONE {day}" and tasks.sleep(10ms) is :woke {}
}

// Returns how many counts the server needed.
fn check_list(name: Literal, logs: [Log], size: Int, elapsed: Duration) -> Int {
  lines = read_list(server_port())
  if lines[0] != "FINAL {day}" { panic("{name}: the list isn't final") }
  if lines.filter(line => line.starts_with("RANK ")) != expected_ranks(logs, size) {
    panic("{name}: the list isn't the sum of the full counts")
  }

  summary = lines[lines.size - 1]
  ["NEEDED", needed, "OF", full] = summary.words().list() else panic("{name}: no summary")
  if number(full) != logs.sum(log => log.size) { panic("{name}: wrong number of full counts") }
  Console.print("{name}: {summary} in {elapsed}")
  number(needed)
}

// Calls as the only site, sends `head` and `lines` counts that come to `bytes` in all, and expects
// this reply. Its question is round 2's, and it answers round 1 first if that's still open.
fn send_long_answer(head: Str, lines: Int, bytes: Int, reply: Str) {
  socket = net.connect("127.0.0.1", server_port())
  var connection = listener.wrap_outgoing(socket.id(), 1m)
  connection.send("SITE {token_of(0)} {day}\n")
  var question = read_line(edit connection)
  if question == "LEADERS 1" {
    connection.send("COUNTS 1 OF {lines + 1}\n1 /\n")
    question = read_line(edit connection)
  }

  if question != "ABOVE 0 SKIP 1" { panic("the site was told: {question}") }
  connection.send(head)
  var left = bytes - head.size
  for at in 0..lines {
    line_size = left / (lines - at)
    connection.send("1 /{at.zero_pad(6).pad_end(line_size - 4, 'x')}\n")
    left -= line_size
  }

  heard = read_line(edit connection)
  if heard != reply { panic("an answer of {bytes} bytes got: {heard}") }
}

fn check_answer_limit() {
  (limit, lines) = (256 << 20, 140_000)
  server = start_server("answer-limit", 1, 1)
  head = "COUNTS {lines} OF {lines + 1}\n"
  send_long_answer(head, lines, limit + 1, "ERR too_large")

  // The server doesn't wait for the rest of an answer that's already too long.
  send_long_answer("COUNTS 2000000 OF 2000001\n", lines, limit + 1, "ERR too_large")

  // Neither refusal added anything, and the site can still give an answer that just fits.
  send_long_answer(head, lines, limit, "FINAL {day}")
  round_2 = "ROUND 2 SITES 1 COUNTS {lines} BYTES {limit + "ABOVE 0 SKIP 1\n".size}"
  if not read_list(server_port()).has(round_2) { panic("the list doesn't say: {round_2}") }
  stop_server(server)
}

// The nth file gets about 1/n of the first one's requests, and each site has its own tastes.
fn long_tailed_log(edit rng: random.Rng, files: Int) -> Log {
  in_order(List.filled_by(files, at => {
    Entry { file: "/assets/{at}.js", count: 1 + (100_000 + rng.below(900_000)) / (at + 1) }
  }))
}

// One leader and then a flat tail, all of files that no other site has.
fn regional_log(region: Str, files: Size, count: Int, digits: Size) -> Log {
  tail = List.filled_by(files, at => Entry { file: "{region}/{at.zero_pad(digits)}", count })
  [Entry { file: region, count: 100 }] + tail
}

// Two sites each have `files` of their own with count 10, and the third has all of those with count
// 1. So round 3 asks it about them all, though it's the one that has the winner.
fn crossed_logs(files: Size, digits: Size) -> List<Log> {
  own = ["/a", "/b"].map(region => {
    List.filled_by(files, at => Entry { file: "{region}{at.zero_pad(digits)}", count: 10 })
  })

  tail = (own[0] + own[1]).map(entry => Entry { ..entry, count: 1 })
  [own[0], own[1], [Entry { file: "/top", count: 12 }] + tail]
}

// The true answers have more counts, and then more bytes, than an earlier round allows.
fn check_large_round_3() {
  many = crossed_logs(1_000_001, 7)
  _ = check_day("many-in-round-3", many, 1)
  check_catch_up("many-in-round-3-catch-up", many, 1)

  long = crossed_logs(66_000, 2_046)
  _ = check_day("long-in-round-3", long, 1)
  check_catch_up("long-in-round-3-catch-up", long, 1)
}

fn main() {
  check_large_round_3()

  var rng = random.new(1)
  typical = List.filled_by(100, _ => long_tailed_log(edit rng, 20_000))
  if check_day("typical", typical, 100) > 40_000 { panic("it needed over 2% of the counts") }
  check_catch_up("typical-catch-up", typical, 100)

  most_sites = List.filled_by(5_000, _ => long_tailed_log(edit rng, 100))
  _ = check_day("most-sites", most_sites, 10)
  check_catch_up("most-sites-catch-up", most_sites, 10)

  longest_names = List.filled_by(3, _ => {
    in_order(long_tailed_log(edit rng, 3_000)
      .map(entry => { Entry { ..entry, file: entry.file.pad_start(2_048, '/') } }))
  })

  _ = check_day("longest-list", longest_names, 1_000)
  check_catch_up("longest-list-catch-up", longest_names, 1_000)

  // Equal counts leave no room for a threshold, so round 2 takes 2,000,000 counts in 255 MiB.
  flat = List.filled_by(2_001_000, at => Entry { file: "/{at.zero_pad(130)}", count: 1 })
  _ = check_day("largest-answer", [flat], 1_000)

  // The first site keeps round 2 open, so that answer has to outlast a crash.
  check_catch_up("largest-answer-catch-up", [copy flat[..1_001], flat], 1_000)

  // The last site has fewer counts left than the shortlist has files, but they're over 256 MiB.
  long_shortlist = [
    regional_log("/a", 70_005, 90, 6),
    regional_log("/b", 70_005, 90, 6),
    regional_log("/c", 140_000, 1, 2_000),
  ]
  _ = check_day("long-shortlist", long_shortlist, 1)
  check_catch_up("long-shortlist-catch-up", long_shortlist, 1)

  check_answer_limit()
}
