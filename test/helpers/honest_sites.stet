// Plays sites that answer as the protocol says, at sizes that a simulation can't reach, and
// compares each list with the sum of their full counts. Each log has to be in order.
import exec
import tasks
import ./built_server { start_server, stop_server, token_of }
import ./calls { Call, dial, make_provisional, read_list, usual_day }
import ./logs { Entry, Log, expected_ranks, plain_text }

// The largest answers can take minutes on a slow machine.
const patience = 5m

fn number(word: Str) -> Int { word.to_int() else panic("not a number: {word}") }

fn send_counts(edit call: Call, entries: [Entry], files_held: Int) {
  call.send("COUNTS {entries.size} OF {files_held}\n")
  for chunk in entries.chunks(1_000) { call.send(plain_text(chunk)) }
}

// Makes one call by SITE or CATCHUP, and answers all that it's asked.
fn play_site(request: Str, site: Int, log: Log) {
  var call = dial("{request} {token_of(site)} {usual_day}\n", patience)
  loop {
    line = call.read_line()
    match line.words().list() {
      ["LEADERS", size] => send_counts(edit call, log.first_items(number(size)), log.size)
      ["ABOVE", word, "SKIP", skip] => {
        threshold = number(word)
        end = log.partition_point(entry => entry.count > threshold)
        send_counts(edit call, log[number(skip)..end], log.size)
      }
      ["FILES", size] => {
        var names = Set<Text>()
        for _ in 0..number(size) { names.add(call.read_line()) }
        send_counts(edit call, log.filter(entry => names.has(entry.file)), log.size)
      }
      ["FINAL", _] => return
      ["WAIT", _] if request == "CATCHUP" => return
      else => panic("site {site} was told: {line}")
    }
  }
}

// Returns how many counts the server needed.
pub fn check_day(name: Literal, logs: [Log], size: Int) -> Int {
  server = start_server(name, logs.size, size, round_timeout: patience)
  started_at = Clock.monotonic()
  _ = tasks.map_index(logs.size, site => play_site("SITE", site, logs[site]))
  needed = check_list(name, logs, size, Clock.monotonic() - started_at)
  stop_server(server)
  needed
}

// The sites call one at a time, and the server is killed each time that they've all had a turn.
pub fn check_catch_up(name: Literal, logs: [Log], size: Int) {
  var server = start_server(name, logs.size, size, call_window: 10ms, round_timeout: patience)
  make_provisional(usual_day)
  started_at = Clock.monotonic()
  for _ in 1..=3 {
    for site, log in logs { play_site("CATCHUP", site, log) }
    _ = exec.stop(server, :kill, 10s)
    server = start_server(name, logs.size, size, round_timeout: patience)
  }

  _ = check_list(name, logs, size, Clock.monotonic() - started_at)
  stop_server(server)
}

// Returns how many counts the server needed.
fn check_list(name: Literal, logs: [Log], size: Int, elapsed: Duration) -> Int {
  lines = read_list(usual_day)
  if lines[0] != "FINAL {usual_day}" { panic("{name}: the list isn't final") }
  if lines.filter(line => line.starts_with("RANK ")) != expected_ranks(logs, size) {
    panic("{name}: the list isn't the sum of the full counts")
  }

  summary = lines[lines.size - 1]
  ["NEEDED", needed, "OF", full] = summary.words().list() else panic("{name}: no summary")
  if number(full) != logs.sum(log => log.size) { panic("{name}: wrong number of full counts") }
  Console.print("{name}: {summary} in {elapsed}")
  number(needed)
}
