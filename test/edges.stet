// Plays edge sites against the built server, at sizes that a simulation can't reach, and compares
// each list with the sum of the sites' full counts.
import exec
import net
import settings
import tasks
import server/listener { Connection }

pub const day = "2020-01-06"
const reader_token = "token-of-the-reader"
const patience = 5m

pub data Entry { file: Text, count: Int }

// A site's full counts, in the protocol's order.
pub type Log = List<Entry>

pub fn in_order(take entries: List<Entry>) -> Log {
  entries.sort_by(entry => (-entry.count, entry.file[..]))
  entries
}

pub fn token_of(site: Int) -> Text { "site-token-{site.zero_pad(5)}" }

pub fn read_line(edit connection: Connection) -> Text { connection.read_line(4_096).utf8_lossy() }

fn number(word: Str) -> Int { word.to_int() else panic("not a number: {word}") }

fn send_counts(edit connection: Connection, entries: [Entry], files_held: Int) {
  connection.send("COUNTS {entries.size} OF {files_held}\n")
  for chunk in entries.chunks(1_000) {
    connection.send(chunk.map(entry => "{entry.count} {entry.file}\n").join(""))
  }
}

// Makes one call by SITE or CATCHUP, and returns whether the day is final.
fn play_site(port: net.Port, request: Str, site: Int, log: Log) -> Bool {
  socket = net.connect("127.0.0.1", port)
  var connection = listener.wrap_outgoing(socket.id(), patience)
  connection.send("{request} {token_of(site)} {day}\n")
  loop {
    line = read_line(edit connection)
    match line.words().list() {
      ["LEADERS", size] => send_counts(edit connection, log.first_items(number(size)), log.size)
      ["ABOVE", word, "SKIP", skip] => {
        threshold = number(word)
        end = log.partition_point(entry => entry.count > threshold)
        send_counts(edit connection, log[number(skip)..end], log.size)
      }
      ["FILES", size] => {
        var names = Set<Text>()
        for _ in 0..number(size) { names.add(read_line(edit connection)) }
        send_counts(edit connection, log.filter(entry => names.has(entry.file)), log.size)
      }
      ["FINAL", _] => return true
      ["WAIT", _] if request == "CATCHUP" => return false
      else => panic("site {site} was told: {line}")
    }
  }
}

pub fn read_list(port: net.Port) -> List<Text> {
  socket = net.connect("127.0.0.1", port)
  var connection = listener.wrap_outgoing(socket.id(), patience), lines = List<Text>()
  connection.send("TOP {reader_token} {day}\n")
  loop {
    line = read_line(edit connection)
    if line == "END" { return lines }
    lines.push(line)
  }
}

fn expected_ranks(logs: [Log], size: Int) -> List<Text> {
  var totals = Map<Text, Int>(), ranks = List<Text>()
  for log in logs {
    for entry in log { totals.get_or_insert(entry.file, 0) += entry.count }
  }

  ranking = in_order(totals.map((file, count) => Entry { file, count }))
  for at, entry in ranking.first_items(size) {
    ranks.push("RANK {at + 1} {entry.count} {entry.file}")
  }

  ranks
}

pub fn server_port() -> net.Port { settings.port("PORT") else panic("PORT isn't set") }

pub fn start_server(
  name: Literal,
  site_count: Size,
  size: Int,
  call_window: Duration = 10m,
) -> exec.Child {
  program = Env.get("PROGRAM") else panic("PROGRAM isn't set")
  site_tokens = List.filled_by(site_count, site => "{site}:{token_of(site)}").join(",")
  command = exec.any_program(program, [
    "--listen=127.0.0.1:{server_port()}",
    "--top={size}",
    "--data={name}",
    "--call-window={call_window.ms()}ms",
    "--round-timeout=5m",
  ])
  :started(server) = exec.start(command, exec.Start {
    output: :pipe,
    error: :inherit,
    env: [
      exec.Variable { name: "SITE_TOKENS", value: site_tokens },
      exec.Variable { name: "READER_TOKENS", value: "team:{reader_token}" },
    ],
  }) else panic("the server didn't start")

  if Exec.stream(server, :output)?.next() is none { panic("the server didn't start") }
  server
}

pub fn stop_server(server: exec.Child) {
  if exec.stop(server, :term, 10s) is not :exited(0) { panic("the server didn't stop cleanly") }
}

// Returns how many counts the server needed.
pub fn check_day(name: Literal, logs: [Log], size: Int) -> Int {
  (server, port) = (start_server(name, logs.size, size), server_port())
  started_at = Clock.monotonic()
  _ = tasks.map_index(logs.size, site => play_site(port, "SITE", site, logs[site]))
  needed = check_list(name, logs, size, Clock.monotonic() - started_at)
  stop_server(server)
  needed
}

// The sites call one at a time, and the server is killed each time that they've all had a turn.
pub fn check_catch_up(name: Literal, logs: [Log], size: Int) {
  var server = start_server(name, logs.size, size, call_window: 10ms)
  make_provisional()
  started_at = Clock.monotonic()
  for _ in 1..=3 {
    for site, log in logs { _ = play_site(server_port(), "CATCHUP", site, log) }
    _ = exec.stop(server, :kill, 10s)
    server = start_server(name, logs.size, size)
  }

  _ = check_list(name, logs, size, Clock.monotonic() - started_at)
  stop_server(server)
}

// Starts a run in which every site is silent.
fn make_provisional() {
  socket = net.connect("127.0.0.1", server_port())
  var connection = listener.wrap_outgoing(socket.id(), patience)
  connection.send("SITE {token_of(0)} {day}\n")
  while read_line(edit connection) != "ERR late" {}
  while read_list(server_port())[0] == "NONE {day}" and tasks.sleep(10ms) is :woke {}
}

// Returns how many counts the server needed.
fn check_list(name: Literal, logs: [Log], size: Int, elapsed: Duration) -> Int {
  lines = read_list(server_port())
  if lines[0] != "FINAL {day}" { panic("{name}: the list isn't final") }
  if lines.filter(line => line.starts_with("RANK ")) != expected_ranks(logs, size) {
    panic("{name}: the list isn't the sum of the full counts")
  }

  summary = lines[lines.size - 1]
  ["NEEDED", needed, "OF", full] = summary.words().list() else panic("{name}: no summary")
  if number(full) != logs.sum(log => log.size) { panic("{name}: wrong number of full counts") }
  Console.print("{name}: {summary} in {elapsed}")
  number(needed)
}
