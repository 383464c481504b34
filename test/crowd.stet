// Plays sites that stay on the line, against a built server with room for few connections.
import exec
import random
import tasks
import ./helpers/built_server { reader_token, start_server, stop_server, token_of }
import ./helpers/calls { Call, day_of, dial, make_provisional }

// These leave room for 80 connections.
const few_files = 128

fn start_small_server(name: Str, site_count: Size) -> exec.Child {
  start_server(name, site_count, call_window: 4s, open_files: few_files)
}

// The site has just one file, so round 1 is all that it's asked.
fn report(site: Int, day: Str) -> Call {
  var call = dial("SITE {token_of(site)} {day}\nCOUNTS 1 OF 1\n1 /a\n")
  call.hear("LEADERS 10")
  call
}

// The first `callers` sites report, and they and a reader get this status.
fn play_day(callers: Size, day: Str, status: Str) -> List<Call> {
  var calls = tasks.map_index(callers, site => report(site, day))
  for edit call in calls { call.hear("{status} {day}") }
  var reader = dial("TOP {reader_token} {day}\n")
  reader.hear("{status} {day}")
  calls
}

// One site is down for days, and the other twenty stay on the line for each, as they should.
fn check_long_silence() {
  server = start_small_server("long-silence", 21)
  var held = List<Call>()
  for number in 1..=5 { held.append(play_day(20, day_of(number), "PROVISIONAL")) }

  // When it's back, the calls about the latest day are still there to be asked again.
  var latest = held.split_off(held.size - 20), returned = report(20, day_of(5))
  for edit call in latest {
    call.hear("LEADERS 10")
    call.send("COUNTS 1 OF 1\n1 /a\n")
  }

  returned.hear("FINAL {day_of(5)}")
  for edit call in latest { call.hear("FINAL {day_of(5)}") }

  // Those about the first day were told to call again later, and now there's room.
  for at in 0..20 { held[at].hear("ERR busy") }
  _ = play_day(21, day_of(1), "FINAL")
  stop_server(server)
}

// Whatever calls the sites leave open, a reader gets in, and a new day gets its final list.
fn check_drawn_calls(name: Literal, site_count: Size) {
  server = start_small_server(name, site_count)
  var rng = random.new(site_count), held = List<Call>()
  answers: List<Text> = ["", "COUNTS 1 OF 1\n1 /", "COUNTS 1 OF 1\n1 /a\n"]
  for _ in 0..300 {
    // The last site stays silent, so that none of these days becomes final.
    (site, day) = (rng.below(site_count - 1), day_of(1 + rng.below(3)))
    held.push(dial("SITE {token_of(site)} {day}\n{answers[rng.below(answers.size)]}"))
    if rng.below(4) == 0 { _ = held.swap_remove(rng.below(held.size)) }
    var reader = dial("TOP {reader_token} {day_of(4)}\n")
    reader.hear("NONE {day_of(4)}")
  }

  _ = play_day(site_count, day_of(4), "FINAL")
  stop_server(server)
}

// With this many sites, each has a share of one connection.
fn check_catch_up_calls() {
  server = start_small_server("catch-up", 39)
  var held = play_day(38, day_of(1), "PROVISIONAL")
  for _ in 0..3 {
    for site in 0..held.size {
      var call = dial("CATCHUP {token_of(site)} {day_of(1)}\n")
      call.hear("LEADERS 10")
      held[site].hear("ERR busy")
      held[site] = call
    }
  }

  _ = play_day(39, day_of(2), "FINAL")
  for edit call in held { call.hear("ERR busy") }
  stop_server(server)
}

// Site 0 has `names` names of 100 bytes with count 10, site 1 has `9 /q`, and site 2 has `12 /top`
// and many files with count 1. This plays the day by SITE or CATCHUP, until site 2's open question
// is about all the others' files.
fn start_with_long_question(name: Str, request: Str, names: Size, open_files: Int) -> exec.Child {
  if request == "CATCHUP" {
    impatient = start_server(name, 3, call_window: 10ms, open_files: few_files)
    make_provisional(day_of(6))
    stop_server(impatient)
  }

  server = start_server(name, 3, size: 1, call_window: 10m, open_files: open_files)
  lines: List<Text> = List.filled_by(names, at => "10 /{at.zero_pad(99)}\n")
  answer(request, 1, "LEADERS 1", "COUNTS 1 OF 1\n9 /q\n")
  answer(request, 2, "LEADERS 1", "COUNTS 1 OF 90001\n12 /top\n")
  answer(request, 0, "LEADERS 1", "COUNTS 1 OF {names}\n{lines[0]}")
  answer(request, 0, "ABOVE 5 SKIP 1", "COUNTS {names - 1} OF {names}\n{lines[1..].join("")}")
  answer(request, 2, "ABOVE 5 SKIP 1", "COUNTS 0 OF 90001\n")
  _ = call_for(request, 2, "FILES {names + 1}")
  server
}

// Calls until that's the site's open question, which it is once the earlier answers have been
// taken.
fn call_for(request: Str, site: Int, question: Str) -> Call {
  for _ in 0..1_000 {
    var call = dial("{request} {token_of(site)} {day_of(6)}\n")
    if call.read_line() == question { return call }
    _ = tasks.sleep(20ms)
  }

  panic("site {site} was never asked {question}")
}

fn answer(request: Str, site: Int, question: Str, text: Str) {
  var call = call_for(request, site, question)
  call.send(text)
}

// A reader gets this first line about the day, and site 0 can start the next.
fn expect_room(status: Str) {
  var reader = dial("TOP {reader_token} {day_of(6)}\n")
  reader.hear("{status} {day_of(6)}")
  var next_day = dial("SITE {token_of(0)} {day_of(7)}\n")
  next_day.hear("LEADERS 1")
}

// The question is 6 MB, and the calls take 11 seconds.
fn check_unread_questions() {
  server = start_with_long_question("unread", "CATCHUP", 60_000, 1_024)
  var held = List<Call>()
  for _ in 0..1_050 {
    held.push(dial("CATCHUP {token_of(2)} {day_of(6)}\n"))
    _ = tasks.sleep(10ms)
  }

  expect_room("PROVISIONAL")
  held.clear()
  stop_server(server)
}

// However long the question is, and whatever the site sends in place of reading it, there's room
// after every call.
fn check_drawn_unread_calls(request: Str, names: Size, keeps_sending: Bool) {
  name = "unread-{request}-{names}-{keeps_sending}"
  server = start_with_long_question(name, request, names, few_files)
  var rng = random.new(names), held = List<Call>()
  answers: List<Text> = ["", "nonsense\n", "COUNTS 1 OF 90001\n1 /", "COUNTS 0 OF 0\n"]
  for _ in 0..200 {
    held.push(dial("{request} {token_of(2)} {day_of(6)}\n{answers[rng.below(answers.size)]}"))
    if keeps_sending {
      for call in held { _ = Net.write_some(call.socket, "x") }
    }

    expect_room(if request == "CATCHUP" { "PROVISIONAL" } else { "NONE" })
  }

  held.clear()
  stop_server(server)
}

fn main() {
  // These questions fit in the site's buffer, in the server's, or in neither.
  for names in [10, 5_000, 60_000] {
    for request in ["CATCHUP", "SITE"] {
      for keeps_sending in [false, true] { check_drawn_unread_calls(request, names, keeps_sending) }
    }
  }

  check_unread_questions()
  check_drawn_calls("two-sites", 2)
  check_drawn_calls("few-sites", 7)
  check_drawn_calls("many-sites", 39)
  check_long_silence()
  check_catch_up_calls()
}
