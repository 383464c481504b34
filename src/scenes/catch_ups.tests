// Scenes of catch-ups, alone and beside runs.
import sim
import tasks
import time
import server/scenarios {
  checkpoint, close, kill, power_loss, send_sigterm, set_disk_fault, start, stored_rows, wait,
}
import /src/site { Counts }
import ./example {
  final_list, lima_above, lima_counts, lima_files, lima_leaders, oslo_above, oslo_counts,
  oslo_leaders,
}
import ./steps {
  Setup, answer_all, call, catch_up, day, owed, progress, read_list, reader_token, receive, reset,
  restart, send, send_last, sites, token_of, with_server,
}

with scenarios

// Only lima calls. It's left on the line, on the connection "held".
fn run_without_oslo(date: Str) {
  expect send("held", "SITE {token_of("lima")} {date}\n{lima_leaders}") == "LEADERS 2\n"
  wait(30s)
  expect send("held", "COUNTS 0 OF 1000\n") == "ABOVE 59 SKIP 2\nPROVISIONAL {date}\n"
}

fn leave_provisional(date: Str) {
  run_without_oslo(date)
  close("held")
}

fn with_provisional_day(scenario: fn()) {
  with_server(() => {
    leave_provisional(day)
    scenario()
  })
}

fn expect_open(round: Int, waiting: [Text]) {
  lines = waiting.map(site => "WAITING {site}\n").join("")
  expect progress(day) == "PROVISIONAL {day}\nOPEN {round}\n{lines}END\n"
  for site in sites {
    expect owed(site) == if waiting.has(site) { "DAY {day}\nEND\n" } else { "END\n" }
  }
}

// For a call that has no question to get.
fn catch_up_in_vain(site: Str, date: Str) -> Text {
  send_last("extra", "CATCHUP {token_of(site)} {date}\n")
}

// The example's catch-up takes these four calls, in this order.
type Turn = oslo_round_1 | lima_rounds_1_and_2 | oslo_round_2 | lima_round_3

fn play(turn: Turn) {
  match turn {
    :oslo_round_1 => {
      expect catch_up("oslo") == "LEADERS 2\n"
      expect send_last("oslo", oslo_leaders) == "WAIT {day}\n"
    }
    :lima_rounds_1_and_2 => {
      expect catch_up("lima") == "LEADERS 2\n"
      expect send("lima", lima_leaders) == "ABOVE 41 SKIP 2\n"
      expect send_last("lima", lima_above) == "WAIT {day}\n"
    }
    :oslo_round_2 => {
      expect catch_up("oslo") == "ABOVE 41 SKIP 2\n"
      expect send_last("oslo", oslo_above) == "WAIT {day}\n"
    }
    :lima_round_3 => {
      expect catch_up("lima") == "FILES 1\n/map.js\n"
      expect send_last("lima", lima_files) == "FINAL {day}\n"
      expect read_list() == final_list
    }
  }
}

fn play_all_before(next: Turn) {
  for turn in Turn.all[..Int(next)] { play(turn) }
}

fn finish_from(next: Turn) {
  for turn in Turn.all[Int(next)..] { play(turn) }
}

// ## One at a time

test "sites that call one at a time finish the day, and each step shows who is waited for" {
  with_provisional_day(() => {
    provisional = read_list()
    play(:oslo_round_1)
    expect_open(1, ["lima"])
    expect catch_up_in_vain("oslo", day) == "WAIT {day}\n"
    expect_open(1, ["lima"])
    play(:lima_rounds_1_and_2)
    expect_open(2, ["oslo"])
    play(:oslo_round_2)
    expect_open(3, ["lima"])
    expect read_list() == provisional

    play(:lima_round_3)
    expect progress(day) == "FINAL {day}\nEND\n"
    for site in sites {
      expect owed(site) == "END\n" and catch_up_in_vain(site, day) == "FINAL {day}\n"
    }
  })
}

test "a catch-up starts no run for a day with no list, or one that hasn't ended" {
  with_provisional_day(() => {
    expect catch_up_in_vain("oslo", "2025-01-05") == "NONE 2025-01-05\n"
    wait(1m)
    expect progress("2025-01-05") == "NONE 2025-01-05\nEND\n"
    expect catch_up_in_vain("oslo", "{time.date(Clock.now())}") == "ERR early\n"
  })
}

// ## Who is waited for

test "a catch-up starts from nothing, so it also waits for a site that answered the run" {
  with_provisional_day(() => expect_open(1, ["lima", "oslo"]))
}

test "a site is told the days that it owes, oldest first" {
  with_provisional_day(() => {
    leave_provisional("2025-01-04")
    expect owed("oslo") == "DAY 2025-01-04\nDAY {day}\nEND\n"
    leave_provisional("1969-12-31")
    expect owed("oslo") == "DAY 1969-12-31\nDAY 2025-01-04\nDAY {day}\nEND\n"
  })
}

test "a day with no list has no progress, and the day is yesterday unless it's given" {
  with_server(() => {
    yesterday = time.date(Clock.now()).plus_days(-1) else panic("no such day")
    expect send_last("reader", "PROGRESS {reader_token}\n") == "NONE {yesterday}\nEND\n"
    expect progress("9999-12-31") == "NONE 9999-12-31\nEND\n"
  })
}

test "the wrong kind of token is denied" {
  with_provisional_day(() => {
    for token in [reader_token, "wrong"] {
      expect send_last("stranger", "OWED {token}\n") == "ERR denied\n"
      expect send_last("stranger", "CATCHUP {token} {day}\n") == "ERR denied\n"
    }

    for token in [token_of("oslo"), "wrong"] {
      expect send_last("stranger", "PROGRESS {token} {day}\n") == "ERR denied\n"
    }
  })
}

// ## Answers that don't count

test "a question stays open after a late answer, a refused one or a broken connection" {
  with_provisional_day(() => {
    expect catch_up("oslo") == "LEADERS 2\n"
    wait(8s)
    expect receive("oslo") == ""
    wait(1s)
    expect send_last("oslo", "") == "ERR late\n"

    expect catch_up("oslo") == "LEADERS 2\n"
    expect send_last("oslo", "COUNTS 1 OF 1000\n84 /map.js\n") == "ERR untrue miscount\n"
    expect catch_up("oslo") == "LEADERS 2\n"
    expect send_last("oslo", "COUNTS 2000001 OF 1000\n") == "ERR too_large\n"
    expect catch_up("oslo") == "LEADERS 2\n"
    expect send("oslo", "COUNTS 2 OF 1000\n99 /wrong\n") == ""
    close("oslo")

    expect_open(1, ["lima", "oslo"])
    finish_from(:oslo_round_1)
  })
}

test "sending an answer bit by bit doesn't put off its deadline" {
  with_provisional_day(() => {
    expect catch_up("oslo") == "LEADERS 2\n"
    for piece in ["COUNTS 2 OF 1000\n", "84 /map.js\n", "70 /in"] {
      expect send("oslo", piece) == ""
      wait(2.5s)
    }

    expect send_last("oslo", "") == "ERR late\n"
  })
}

test "each question has the whole time limit, and a round has none" {
  with_provisional_day(() => {
    play(:oslo_round_1)
    wait(48h)
    expect catch_up("lima") == "LEADERS 2\n"
    wait(9s)
    expect send("lima", lima_leaders) == "ABOVE 41 SKIP 2\n"
    wait(9s)
    expect send_last("lima", lima_above) == "WAIT {day}\n"
    finish_from(:oslo_round_2)
  })
}

test "a connection is told at once when another has answered its question" {
  with_provisional_day(() => {
    expect send("twin", "CATCHUP {token_of("oslo")} {day}\n") == "LEADERS 2\n"
    play(:oslo_round_1)
    expect send_last("twin", "") == "ERR late\n"
    finish_from(:lima_rounds_1_and_2)
  })
}

test "of two answers at once, only the one that was accepted counts" {
  with_provisional_day(() => {
    simulate(only: [], () => {
      for at in 0..2 {
        expect send("{at}", "CATCHUP {token_of("oslo")} {day}\n") == "LEADERS 2\n"
      }

      replies = tasks.map_index(2, at => send("{at}", "COUNTS 1 OF 1\n{at + 1} /a\n"))
      expect replies.sorted() == ["ERR late\n", "WAIT {day}\n"]

      expect catch_up("lima") == "LEADERS 2\n"
      expect send("lima", "COUNTS 0 OF 0\n") == "FINAL {day}\n"
      expect read_list()[1] == "RANK 1 {if replies[0] == "ERR late\n" { 2 } else { 1 }} /a"
    })
  })
}

// ## Failures of the coordinator

test "an answer that can't be saved gets ERR down, and its question stays open" {
  with_provisional_day(() => {
    expect catch_up("oslo") == "LEADERS 2\n"
    set_disk_fault(:full)
    expect send_last("oslo", oslo_leaders) == "ERR down\n"
    expect_open(1, ["lima", "oslo"])
    set_disk_fault(:ok)
    finish_from(:oslo_round_1)
  })
}

// The disk fills up between the last answer and the list.
fn save_all_but_the_list() {
  play_all_before(:lima_round_3)
  expect catch_up("lima") == "FILES 1\n/map.js\n"
  set_disk_fault(:slow(2s))
  expect send("lima", lima_files) == ""
  set_disk_fault(:full)
  wait(5s)
  expect send_last("lima", "") == "WAIT {day}\n"
  expect_open(3, [])
}

test "a list that can't be saved is published later, with no further call" {
  with_provisional_day(() => {
    save_all_but_the_list()
    set_disk_fault(:ok)
    wait(1m)
    expect read_list() == final_list
  })
}

test "a shutdown doesn't wait for an answer" {
  with_provisional_day(() => {
    expect catch_up("oslo") == "LEADERS 2\n"
    since = checkpoint()
    send_sigterm()
    expect since.exit_codes() == [0] and checkpoint().at - since.at < 1_000
    expect send_last("oslo", "") == "ERR down\n"
  })
}

// ## Restarts

fn count_saved_rows() -> Int {
  ["terms", "heads", "pieces"].sum(table_name => stored_rows("answers.{table_name}").size)
}

test "after a crash, a catch-up goes on where it was" {
  loses_power = each(false, true)
  with_provisional_day(() => {
    waiting: List<List<Text>> = [["lima"], ["oslo"], ["lima"]]
    for at, turn in Turn.all {
      play(turn)
      if loses_power { power_loss() } else { kill() }
      start([])
      is_open = turn is not :lima_round_3
      expect (count_saved_rows() > 0) == is_open
      if is_open { expect_open(at + 1, waiting[at]) }
    }

    expect read_list() == final_list
  })
}

test "after a restart, an answer is still checked against the site's earlier ones" {
  with_provisional_day(() => {
    play_all_before(:oslo_round_2)
    restart(kill, Setup {})
    expect catch_up("oslo") == "ABOVE 41 SKIP 2\n"
    expect send_last("oslo", "COUNTS 1 OF 9\n65 /app.css\n") == "ERR untrue changed\n"
    finish_from(:oslo_round_2)
  })
}

test "a crash between the last answer and the list needs no further call" {
  with_provisional_day(() => {
    save_all_but_the_list()
    power_loss()
    set_disk_fault(:ok)
    start([])
    expect read_list() == final_list
  })
}

test "a catch-up whose list still can't be saved after a restart stays in its last round" {
  with_provisional_day(() => {
    save_all_but_the_list()
    restart(kill, Setup {})
    expect_open(3, [])
    set_disk_fault(:ok)
    wait(1m)
    expect read_list() == final_list
  })
}

test "whatever fails, an answer that the site was told of is kept, and none counts twice" {
  with_provisional_day(() => {
    play(:oslo_round_1)
    request = "CATCHUP {token_of("lima")} {day}\n"
    reply = simulate(() => send("lima", request + lima_leaders + lima_above))
    close("lima")
    power_loss()
    start([])

    var question = catch_up("lima")
    if question == "LEADERS 2\n" {
      expect not reply.contains("ABOVE") and not reply.contains("WAIT")
      question = send("lima", lima_leaders)
    }

    if question == "ABOVE 41 SKIP 2\n" {
      expect not reply.contains("WAIT")
      question = send("lima", lima_above)
    }

    expect question == "WAIT {day}\n"
    close("lima")
    finish_from(:oslo_round_2)
  })
}

test "another size starts a catch-up again" {
  with_provisional_day(() => {
    play_all_before(:oslo_round_2)
    restart(kill, Setup { top: 1 })
    expect_open(1, ["lima", "oslo"])
    expect catch_up("oslo") == "LEADERS 1\n"
    expect send_last("oslo", "COUNTS 1 OF 1000\n84 /map.js\n") == "WAIT {day}\n"
    expect catch_up("lima") == "LEADERS 1\n"
    expect send("lima", "COUNTS 1 OF 1000\n90 /intro.mp4\n") == "ABOVE 44 SKIP 1\n"
    expect send_last("lima", "COUNTS 2 OF 1000\n60 /logo.png\n55 /app.css\n") == "WAIT {day}\n"
    expect catch_up("oslo") == "ABOVE 44 SKIP 1\n"
    expect send_last("oslo", "COUNTS 2 OF 1000\n70 /intro.mp4\n65 /app.css\n") == "FINAL {day}\n"
    list = read_list()
    expect list[1..3] == ["RANK 1 160 /intro.mp4", "THRESHOLD 44"] and list.has("NEEDED 6 OF 2000")
  })
}

test "changing the settings back doesn't bring the old answers back" {
  with_provisional_day(() => {
    play_all_before(:oslo_round_2)
    restart(kill, each(Setup { top: 1 }, Setup { site_names: ["lima", "oslo", "perth"] }))
    restart(kill, Setup {})
    expect count_saved_rows() == 0
    finish_from(:oslo_round_1)
  })
}

test "a new site starts a catch-up again, and is waited for in byte order" {
  with_provisional_day(() => {
    play_all_before(:oslo_round_2)
    restart(kill, Setup { site_names: ["oslo", "Perth"] })
    expect progress(day)
      == "PROVISIONAL {day}\nOPEN 1\nWAITING Perth\nWAITING lima\nWAITING oslo\nEND\n"
  })
}

test "a removed site is still waited for, and keeps its answers" {
  with_provisional_day(() => {
    play(:oslo_round_1)
    restart(kill, Setup { site_names: ["lima"] })
    play(:lima_rounds_1_and_2)
    expect progress(day) == "PROVISIONAL {day}\nOPEN 2\nWAITING oslo\nEND\n"
    restart(kill, Setup { site_names: ["oslo"] })
    play(:oslo_round_2)
    restart(kill, Setup { site_names: ["lima"] })
    play(:lima_round_3)
  })
}

test "a full disk doesn't keep the server from starting with another size" {
  with_provisional_day(() => {
    play_all_before(:oslo_round_2)
    set_disk_fault(:full)
    restart(kill, Setup { top: 1 })

    // No question is asked until the old answers are gone.
    expect_open(1, [])
    expect catch_up_in_vain("oslo", day) == "WAIT {day}\n"
    set_disk_fault(:ok)
    wait(1m)
    expect_open(1, ["lima", "oslo"])
    expect catch_up("oslo") == "LEADERS 1\n"
  })
}

// ## Beside the runs

test "a site that stayed on its SITE call hears only that the day is final" {
  with_server(() => {
    run_without_oslo(day)
    play_all_before(:lima_round_3)
    expect receive("held") == ""
    play(:lima_round_3)
    expect send_last("held", "") == "FINAL {day}\n"
  })
}

test "a run shares no answers with the catch-up, and settles the day if it ends first" {
  with_provisional_day(() => {
    play_all_before(:oslo_round_2)
    expect send("midway", "CATCHUP {token_of("oslo")} {day}\n") == "ABOVE 41 SKIP 2\n"
    expect send("midway", each("", "COUNTS 1 OF 1000\n65 /ap")) == ""

    for site in sites { expect call(site) == "LEADERS 2\n" }
    expect send("lima", lima_leaders + lima_above + lima_files) == ""
    expect send("oslo", oslo_leaders) == "ABOVE 41 SKIP 2\n"
    expect_open(2, ["oslo"])
    expect send_last("oslo", oslo_above) == "FINAL {day}\n"

    expect send_last("midway", "") == "FINAL {day}\n"
    expect owed("oslo") == "END\n" and catch_up_in_vain("oslo", day) == "FINAL {day}\n"
    expect read_list() == final_list and count_saved_rows() == 0
  })
}

test "a catch-up that ends first ends the run, which no longer counts toward its starter's four" {
  with_provisional_day(() => {
    play_all_before(:lima_round_3)
    expect send("held", "SITE {token_of("oslo")} {day}\n") == "LEADERS 2\n"
    expect send("held", each("", "COUNTS 1 OF 1\n5", "COUNTS 1 OF 1\n500 /other\n")) == ""
    play(:lima_round_3)
    expect send_last("held", "") == "FINAL {day}\n"
    for number in 1..=4 {
      expect send("{number}", "SITE {token_of("oslo")} 2025-02-0{number}\n") == "LEADERS 2\n"
    }

    wait(1m)
    expect read_list() == final_list
  })
}

test "when a run and a catch-up end together, one settles the day and every site hears of it" {
  with_provisional_day(() => {
    play_all_before(:lima_round_3)
    expect catch_up("lima") == "FILES 1\n/map.js\n"
    expect send("held", "SITE {token_of("lima")} {day}\nCOUNTS 0 OF 0\n") == "LEADERS 2\n"
    expect call("oslo") == "LEADERS 2\n"
    simulate(only: [], () => {
      last_words: List<(Text, Text)> = [
        ("lima", lima_files),
        ("oslo", "COUNTS 0 OF 0\n"),
        ("held", ""),
      ]
      replies = tasks.map(last_words, ((connection, text)) => send_last(connection, text))
      expect replies.all(reply => reply == "FINAL {day}\n")
    })

    list = read_list()
    expect list == final_list or list[..2] == ["FINAL {day}", "THRESHOLD 0"]
    restart(kill, Setup {})
    expect read_list() == list and count_saved_rows() == 0
  })
}

test "a better provisional list doesn't disturb a catch-up" {
  with_server(() => {
    expect send("silent", "SITE {token_of("lima")} {day}\n") == "LEADERS 2\n"
    wait(30s)
    play_all_before(:oslo_round_2)
    expect read_list().has("SILENT lima")
    leave_provisional(day)
    expect not read_list().has("SILENT lima")
    if each(false, true) { restart(kill, Setup {}) }
    finish_from(:oslo_round_2)
  })
}

// ## Starting again

fn answer_first(site: Str, answer: Str) -> Text {
  expect catch_up(site) == "LEADERS 2\n"
  send(site, answer)
}

// Each site in turn answers all that it's asked.
fn finish_with(at_oslo: Counts) {
  for _ in 1..=3 {
    _ = answer_all("CATCHUP", "lima", day, lima_counts)
    _ = answer_all("CATCHUP", "oslo", day, at_oslo)
  }
}

test "a day can be closed without a site that answered and was then gone" {
  with_provisional_day(() => {
    provisional = read_list()
    expect answer_first("oslo", oslo_leaders) == "WAIT {day}\n"
    close("oslo")
    expect answer_first("lima", lima_leaders) == "ABOVE 41 SKIP 2\n"
    expect send_last("lima", lima_above) == "WAIT {day}\n"
    expect catch_up("oslo") == "ABOVE 41 SKIP 2\n"
    expect send_last("oslo", "COUNTS 0 OF 0\n") == "ERR untrue changed\n"

    expect reset("oslo", day) == "RESET {day}\n"
    expect read_list() == provisional
    expect_open(1, ["lima", "oslo"])
    if each(false, true) {
      power_loss()
      start([])
      expect_open(1, ["lima", "oslo"])
    }

    expect answer_first("oslo", "COUNTS 0 OF 0\n") == "WAIT {day}\n"
    close("oslo")
    finish_with(Counts())
    expect read_list()[..3] == ["FINAL {day}", "RANK 1 90 /intro.mp4", "RANK 2 60 /logo.png"]
  })
}

// Lima's call on the connection "old" has round 2's question when oslo starts the day again. Then
// lima answers round 1 on a new connection.
fn reset_during_round_2() {
  expect answer_first("oslo", oslo_leaders) == "WAIT {day}\n"
  close("oslo")
  expect send("old", "CATCHUP {token_of("lima")} {day}\n{lima_leaders}")
    == "LEADERS 2\nABOVE 41 SKIP 2\n"

  expect reset("oslo", day) == "RESET {day}\n"
  expect answer_first("lima", lima_leaders) == "WAIT {day}\n"
  close("lima")
}

test "a site with a late count starts the day again, and an earlier question is then late" {
  var changed = copy oslo_counts
  changed["/rare/9"] = 200
  changed["/map.js"] = 130
  with_provisional_day(() => {
    reset_during_round_2()
    expect answer_first("oslo", "COUNTS 2 OF 1000\n200 /rare/9\n130 /map.js\n")
      == "ABOVE 64 SKIP 2\n"
    close("oslo")

    // Lima has nothing left that's over 64, so this round 2 doesn't ask it.
    expect send_last("old", lima_above) == "ERR late\n"
    expect_open(2, ["oslo"])
    finish_with(changed)
    expect read_list()[..3] == ["FINAL {day}", "RANK 1 201 /rare/9", "RANK 2 168 /map.js"]
  })
}

test "an earlier question is late even if the very same one is open again" {
  with_provisional_day(() => {
    reset_during_round_2()
    expect answer_first("oslo", oslo_leaders) == "ABOVE 41 SKIP 2\n"
    expect send_last("oslo", oslo_above) == "WAIT {day}\n"
    expect send_last("old", lima_above) == "ERR late\n"
    expect_open(2, ["lima"])
  })
}

test "a reset changes nothing if the site has no answer to take back" {
  with_provisional_day(() => {
    expect answer_first("lima", lima_leaders) == "WAIT {day}\n"
    close("lima")
    expect reset("oslo", day) == "RESET {day}\n"
    expect_open(1, ["oslo"])

    finish_with(oslo_counts)
    expect reset("oslo", day) == "FINAL {day}\n"
    expect read_list() == final_list
    expect reset("oslo", "2025-01-05") == "NONE 2025-01-05\n"
    expect reset("oslo", "2999-01-01") == "ERR early\n"
    expect reset("oslo", "2020-02-30") == "ERR syntax\n"
    expect send_last("stranger", "RESET {reader_token} {day}\n") == "ERR denied\n"
  })
}

test "a reset leaves the day's run, and other days' catch-ups, as they were" {
  with_provisional_day(() => {
    leave_provisional("2025-01-04")
    expect send_last("other", "CATCHUP {token_of("oslo")} 2025-01-04\n{oslo_leaders}")
      == "LEADERS 2\nWAIT 2025-01-04\n"
    play_all_before(:oslo_round_2)
    for site in sites { expect call(site) == "LEADERS 2\n" }
    expect send("oslo", oslo_leaders + oslo_above) == ""

    expect reset("oslo", day) == "RESET {day}\n"
    expect progress("2025-01-04") == "PROVISIONAL 2025-01-04\nOPEN 1\nWAITING lima\nEND\n"
    expect send_last("lima", lima_leaders + lima_above + lima_files).ends_with("FINAL {day}\n")
    expect read_list() == final_list
  })
}

test "round 1's question is late too, though it's the same after every reset" {
  with_provisional_day(() => {
    for _ in 0..2 {
      expect catch_up("lima") == "LEADERS 2\n"
      play(:oslo_round_1)
      expect reset("oslo", day) == "RESET {day}\n"
      expect send_last("lima", lima_leaders) == "ERR late\n"
      expect_open(1, ["lima", "oslo"])
    }
  })
}

test "an answer that arrives while a reset is being saved is late" {
  with_provisional_day(() => {
    play(:oslo_round_1)
    expect catch_up("lima") == "LEADERS 2\n"
    set_disk_fault(:slow(3s))
    expect send("reset", "RESET {token_of("oslo")} {day}\n") == ""
    expect send("lima", lima_leaders) == ""
    wait(7s)
    set_disk_fault(:ok)
    expect send_last("reset", "") == "RESET {day}\n"
    expect send_last("lima", "") == "ERR late\n"
    expect_open(1, ["lima", "oslo"])
  })
}

test "a reset that's saved just after a round's last answer undoes what would have followed" {
  (turn, site, answer) = each(
    (Turn.lima_rounds_1_and_2, "lima", lima_leaders + lima_leaders),
    (Turn.oslo_round_2, "oslo", oslo_above),
    (Turn.lima_round_3, "lima", lima_files),
  )
  with_provisional_day(() => {
    provisional = read_list()
    play_all_before(turn)
    _ = catch_up(site)
    set_disk_fault(:slow(3s))
    expect send(site, answer) == ""
    expect send("reset", "RESET {token_of("oslo")} {day}\n") == ""
    wait(9s)
    set_disk_fault(:ok)
    expect send_last("reset", "") == "RESET {day}\n"
    close(site)

    wait(1m)
    expect read_list() == provisional
    expect_open(1, ["lima", "oslo"])
    finish_from(:oslo_round_1)
  })
}

test "of a last answer and a reset at once, the reset's reply says which won" {
  with_provisional_day(() => {
    play_all_before(:lima_round_3)
    expect catch_up("lima") == "FILES 1\n/map.js\n"
    simulate(only: [], () => {
      delay = Duration.from_ms(Sim.below(2) * Sim.below(100))
      (heard, reply) = tasks.all(
        () => send_last("lima", lima_files),
        () => {
          wait(delay)
          reset("oslo", day)
        },
      )

      if reply == "FINAL {day}\n" {
        expect heard == reply and read_list() == final_list
      } else {
        expect reply == "RESET {day}\n" and heard is "ERR late\n" | "WAIT 2025-01-06\n"
        expect_open(1, ["lima", "oslo"])
      }
    })
  })
}

test "a reset that arrives while the final list is being saved is too late" {
  with_provisional_day(() => {
    play_all_before(:lima_round_3)
    expect catch_up("lima") == "FILES 1\n/map.js\n"
    set_disk_fault(:slow(3s))
    expect send("lima", lima_files) == ""
    wait(3s)
    expect send("reset", "RESET {token_of("oslo")} {day}\n") == ""
    wait(9s)
    expect send_last("reset", "") == "FINAL {day}\n" and read_list() == final_list
  })
}

test "a reset opens round 1 at once, even if the list was waiting to be saved again" {
  with_provisional_day(() => {
    save_all_but_the_list()
    wait(70s)
    set_disk_fault(:ok)
    expect reset("oslo", day) == "RESET {day}\n"
    expect_open(1, ["lima", "oslo"])
    wait(2m)
    finish_from(:oslo_round_1)
  })
}

test "whatever fails, a reset that the site was told of is kept, and none is half done" {
  with_provisional_day(() => {
    play_all_before(:oslo_round_2)
    reply = simulate(() => send("reset", "RESET {token_of("oslo")} {day}\n"))
    close("reset")
    power_loss()
    start([])
    has_started_again = progress(day).contains("OPEN 1")
    expect has_started_again or reply != "RESET {day}\n"
    finish_from(if has_started_again { :oslo_round_1 } else { :oslo_round_2 })
  })
}

test "a reset that can't be saved gets ERR down, and one that changes nothing needs no disk" {
  with_provisional_day(() => {
    play(:oslo_round_1)
    set_disk_fault(:full)
    expect reset("lima", day) == "RESET {day}\n"
    expect reset("oslo", day) == "ERR down\n"
    set_disk_fault(:ok)
    expect_open(1, ["lima"])
    finish_from(:lima_rounds_1_and_2)
  })
}
