// Scenes of catch-ups, alone and beside runs.
import tasks
import time
import server/scenarios { close, kill, wait }
import ./catch_up_steps {
  catch_up_in_vain, count_saved_rows, expect_open, finish_from, leave_provisional, play,
  play_all_before, run_without_oslo, with_provisional_day, with_provisional_day_of_one_file,
}
import ./example { final_list, lima_above, lima_files, lima_leaders, oslo_above, oslo_leaders }
import ./steps {
  Setup, call, catch_up, day, owed, progress, read_list, reader_token, receive, restart, send,
  send_last, sites, token_of, with_server,
}

with scenarios

// ## One at a time

test "sites that call one at a time finish the day, and each step shows who is waited for" {
  with_provisional_day(() => {
    provisional = read_list()
    play(:oslo_round_1)
    expect_open(1, ["lima"])
    expect catch_up_in_vain("oslo", day) == "WAIT {day}\n"
    expect_open(1, ["lima"])
    play(:lima_rounds_1_and_2)
    expect_open(2, ["oslo"])
    play(:oslo_round_2)
    expect_open(3, ["lima"])
    expect read_list() == provisional

    play(:lima_round_3)
    expect progress(day) == "FINAL {day}\nEND\n"
    for site in sites {
      expect owed(site) == "END\n" and catch_up_in_vain(site, day) == "FINAL {day}\n"
    }
  })
}

test "a catch-up starts no run for a day with no list, or one that hasn't ended" {
  with_provisional_day(() => {
    expect catch_up_in_vain("oslo", "2025-01-05") == "NONE 2025-01-05\n"
    wait(1m)
    expect progress("2025-01-05") == "NONE 2025-01-05\nEND\n"
    expect catch_up_in_vain("oslo", "{time.date(Clock.now())}") == "ERR early\n"
  })
}

// ## Who is waited for

test "a catch-up starts from nothing, so it also waits for a site that answered the run" {
  with_provisional_day(() => expect_open(1, ["lima", "oslo"]))
}

test "a site is told the days that it owes, oldest first" {
  with_provisional_day(() => {
    leave_provisional("2025-01-04")
    expect owed("oslo") == "DAY 2025-01-04\nDAY {day}\nEND\n"
    leave_provisional("1969-12-31")
    expect owed("oslo") == "DAY 1969-12-31\nDAY 2025-01-04\nDAY {day}\nEND\n"
  })
}

test "a day with no list has no progress, and the day is yesterday unless it's given" {
  with_server(() => {
    yesterday = time.date(Clock.now()).plus_days(-1) else panic("no such day")
    expect send_last("reader", "PROGRESS {reader_token}\n") == "NONE {yesterday}\nEND\n"
    expect progress("9999-12-31") == "NONE 9999-12-31\nEND\n"
  })
}

test "the wrong kind of token is denied" {
  with_provisional_day(() => {
    for token in [reader_token, "wrong"] {
      expect send_last("stranger", "OWED {token}\n") == "ERR denied\n"
      expect send_last("stranger", "CATCHUP {token} {day}\n") == "ERR denied\n"
    }

    for token in [token_of("oslo"), "wrong"] {
      expect send_last("stranger", "PROGRESS {token} {day}\n") == "ERR denied\n"
    }
  })
}

// ## Answers that don't count

test "a question stays open after a late answer, a refused one or a broken connection" {
  with_provisional_day(() => {
    expect catch_up("oslo") == "LEADERS 2\n"
    wait(8s)
    expect receive("oslo") == ""
    wait(1s)
    expect send_last("oslo", "") == "ERR late\n"

    expect catch_up("oslo") == "LEADERS 2\n"
    expect send_last("oslo", "COUNTS 1 OF 1000\n84 /map.js\n") == "ERR untrue miscount\n"
    expect catch_up("oslo") == "LEADERS 2\n"
    expect send_last("oslo", "COUNTS 2000001 OF 1000\n") == "ERR too_large\n"
    expect catch_up("oslo") == "LEADERS 2\n"
    expect send("oslo", "COUNTS 2 OF 1000\n99 /wrong\n") == ""
    close("oslo")

    expect_open(1, ["lima", "oslo"])
    finish_from(:oslo_round_1)
  })
}

test "a line that's too long ends a call by CATCHUP, and its question stays open" {
  with_provisional_day_of_one_file(() => {
    expect catch_up("oslo") == "LEADERS 2\n"
    expect send_last("oslo", "COUNTS 1 OF 1\n5 {"x".repeat(5_000)}\n") == "ERR syntax\n"
    expect catch_up("oslo") == "LEADERS 2\n"
  })
}

test "sending an answer bit by bit doesn't put off its deadline" {
  with_provisional_day(() => {
    expect catch_up("oslo") == "LEADERS 2\n"
    for piece in ["COUNTS 2 OF 1000\n", "84 /map.js\n", "70 /in"] {
      expect send("oslo", piece) == ""
      wait(2.5s)
    }

    expect send_last("oslo", "") == "ERR late\n"
  })
}

test "each question has the whole time limit, and a round has none" {
  with_provisional_day(() => {
    play(:oslo_round_1)
    wait(48h)
    expect catch_up("lima") == "LEADERS 2\n"
    wait(9s)
    expect send("lima", lima_leaders) == "ABOVE 41 SKIP 2\n"
    wait(9s)
    expect send_last("lima", lima_above) == "WAIT {day}\n"
    finish_from(:oslo_round_2)
  })
}

test "a connection is told at once when another has answered its question" {
  with_provisional_day(() => {
    expect send("twin", "CATCHUP {token_of("oslo")} {day}\n") == "LEADERS 2\n"
    play(:oslo_round_1)
    expect send_last("twin", "") == "ERR late\n"
    finish_from(:lima_rounds_1_and_2)
  })
}

test "of two answers at once, only the one that was accepted counts" {
  with_provisional_day(() => {
    simulate(only: [], () => {
      for at in 0..2 {
        expect send("{at}", "CATCHUP {token_of("oslo")} {day}\n") == "LEADERS 2\n"
      }

      replies = tasks.map_index(2, at => send("{at}", "COUNTS 1 OF 1\n{at + 1} /a\n"))
      expect replies.sorted() == ["ERR late\n", "WAIT {day}\n"]

      expect catch_up("lima") == "LEADERS 2\n"
      expect send("lima", "COUNTS 0 OF 0\n") == "FINAL {day}\n"
      expect read_list()[1] == "RANK 1 {if replies[0] == "ERR late\n" { 2 } else { 1 }} /a"
    })
  })
}

// ## Beside the runs

test "a site that stayed on its SITE call hears only that the day is final" {
  with_server(() => {
    run_without_oslo(day)
    play_all_before(:lima_round_3)
    expect receive("held") == ""
    play(:lima_round_3)
    expect send_last("held", "") == "FINAL {day}\n"
  })
}

test "a run shares no answers with the catch-up, and settles the day if it ends first" {
  with_provisional_day(() => {
    play_all_before(:oslo_round_2)
    expect send("midway", "CATCHUP {token_of("oslo")} {day}\n") == "ABOVE 41 SKIP 2\n"
    expect send("midway", each("", "COUNTS 1 OF 1000\n65 /ap")) == ""

    for site in sites { expect call(site) == "LEADERS 2\n" }
    expect send("lima", lima_leaders + lima_above + lima_files) == ""
    expect send("oslo", oslo_leaders) == "ABOVE 41 SKIP 2\n"
    expect_open(2, ["oslo"])
    expect send_last("oslo", oslo_above) == "FINAL {day}\n"

    expect send_last("midway", "") == "FINAL {day}\n"
    expect owed("oslo") == "END\n" and catch_up_in_vain("oslo", day) == "FINAL {day}\n"
    expect read_list() == final_list and count_saved_rows() == 0
  })
}

test "a catch-up that ends first ends the run, which no longer counts toward its starter's four" {
  with_provisional_day(() => {
    play_all_before(:lima_round_3)
    expect send("held", "SITE {token_of("oslo")} {day}\n") == "LEADERS 2\n"
    expect send("held", each("", "COUNTS 1 OF 1\n5", "COUNTS 1 OF 1\n500 /other\n")) == ""
    play(:lima_round_3)
    expect send_last("held", "") == "FINAL {day}\n"
    for number in 1..=4 {
      expect send("{number}", "SITE {token_of("oslo")} 2025-02-0{number}\n") == "LEADERS 2\n"
    }

    wait(1m)
    expect read_list() == final_list
  })
}

test "when a run and a catch-up end together, one settles the day and every site hears of it" {
  with_provisional_day(() => {
    play_all_before(:lima_round_3)
    expect catch_up("lima") == "FILES 1\n/map.js\n"
    expect send("held", "SITE {token_of("lima")} {day}\nCOUNTS 0 OF 0\n") == "LEADERS 2\n"
    expect call("oslo") == "LEADERS 2\n"
    simulate(only: [], () => {
      last_words: List<(Text, Text)> = [
        ("lima", lima_files),
        ("oslo", "COUNTS 0 OF 0\n"),
        ("held", ""),
      ]
      replies = tasks.map(last_words, ((connection, text)) => send_last(connection, text))
      expect replies.all(reply => reply == "FINAL {day}\n")
    })

    list = read_list()
    expect list == final_list or list[..2] == ["FINAL {day}", "THRESHOLD 0"]
    restart(kill, Setup {})
    expect read_list() == list and count_saved_rows() == 0
  })
}

test "a better provisional list doesn't disturb a catch-up" {
  with_server(() => {
    expect send("silent", "SITE {token_of("lima")} {day}\n") == "LEADERS 2\n"
    wait(30s)
    play_all_before(:oslo_round_2)
    expect read_list().has("SILENT lima")
    leave_provisional(day)
    expect not read_list().has("SILENT lima")
    if each(false, true) { restart(kill, Setup {}) }
    finish_from(:oslo_round_2)
  })
}
