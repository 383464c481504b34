// Scenes of sites that take their answers back by RESET.
import sim
import tasks
import server/scenarios { close, power_loss, set_disk_fault, start, wait }
import /src/site { Counts }
import ./catch_up_steps {
  Turn, expect_open, finish_from, leave_provisional, one_file, play, play_all_before,
  save_all_but_the_list, with_provisional_day, with_provisional_day_of_one_file,
}
import ./example {
  final_list, lima_above, lima_counts, lima_files, lima_leaders, oslo_above, oslo_counts,
  oslo_leaders,
}
import ./steps {
  answer_all, call, catch_up, day, progress, read_list, reader_token, reset, send, send_last, sites,
  token_of, top,
}

with scenarios

fn answer_first(site: Str, answer: Str) -> Text {
  expect catch_up(site) == "LEADERS 2\n"
  send(site, answer)
}

// Each site in turn answers all that it's asked.
fn finish_with(at_oslo: Counts) {
  for _ in 1..=3 {
    _ = answer_all("CATCHUP", "lima", day, lima_counts)
    _ = answer_all("CATCHUP", "oslo", day, at_oslo)
  }
}

test "a day can be closed without a site that answered and was then gone" {
  with_provisional_day(() => {
    provisional = read_list()
    expect answer_first("oslo", oslo_leaders) == "WAIT {day}\n"
    close("oslo")
    expect answer_first("lima", lima_leaders) == "ABOVE 41 SKIP 2\n"
    expect send_last("lima", lima_above) == "WAIT {day}\n"
    expect catch_up("oslo") == "ABOVE 41 SKIP 2\n"
    expect send_last("oslo", "COUNTS 0 OF 0\n") == "ERR untrue changed\n"

    expect reset("oslo", day) == "RESET {day}\n"
    expect read_list() == provisional
    expect_open(1, ["lima", "oslo"])
    if each(false, true) {
      power_loss()
      start([])
      expect_open(1, ["lima", "oslo"])
    }

    expect answer_first("oslo", "COUNTS 0 OF 0\n") == "WAIT {day}\n"
    close("oslo")
    finish_with(Counts())
    expect read_list()[..3] == ["FINAL {day}", "RANK 1 90 /intro.mp4", "RANK 2 60 /logo.png"]
  })
}

// Lima's call on the connection "old" has round 2's question when oslo starts the day again. Then
// lima answers round 1 on a new connection.
fn reset_during_round_2() {
  expect answer_first("oslo", oslo_leaders) == "WAIT {day}\n"
  close("oslo")
  expect send("old", "CATCHUP {token_of("lima")} {day}\n{lima_leaders}")
    == "LEADERS 2\nABOVE 41 SKIP 2\n"

  expect reset("oslo", day) == "RESET {day}\n"
  expect answer_first("lima", lima_leaders) == "WAIT {day}\n"
  close("lima")
}

test "a site with a late count starts the day again, and an earlier question is then late" {
  var changed = copy oslo_counts
  changed["/rare/9"] = 200
  changed["/map.js"] = 130
  with_provisional_day(() => {
    reset_during_round_2()
    expect answer_first("oslo", "COUNTS 2 OF 1000\n200 /rare/9\n130 /map.js\n")
      == "ABOVE 64 SKIP 2\n"
    close("oslo")

    // Lima has nothing left that's over 64, so this round 2 doesn't ask it.
    expect send_last("old", lima_above) == "ERR late\n"
    expect_open(2, ["oslo"])
    finish_with(changed)
    expect read_list()[..3] == ["FINAL {day}", "RANK 1 201 /rare/9", "RANK 2 168 /map.js"]
  })
}

test "an earlier question is late even if the very same one is open again" {
  with_provisional_day(() => {
    reset_during_round_2()
    expect answer_first("oslo", oslo_leaders) == "ABOVE 41 SKIP 2\n"
    expect send_last("oslo", oslo_above) == "WAIT {day}\n"
    expect send_last("old", lima_above) == "ERR late\n"
    expect_open(2, ["lima"])
  })
}

test "a reset changes nothing if the site has no answer to take back" {
  with_provisional_day(() => {
    expect answer_first("lima", lima_leaders) == "WAIT {day}\n"
    close("lima")
    expect reset("oslo", day) == "RESET {day}\n"
    expect_open(1, ["oslo"])

    finish_with(oslo_counts)
    expect reset("oslo", day) == "FINAL {day}\n"
    expect read_list() == final_list
    expect reset("oslo", "2025-01-05") == "NONE 2025-01-05\n"
    expect reset("oslo", "2999-01-01") == "ERR early\n"
    expect reset("oslo", "2020-02-30") == "ERR syntax\n"
    expect send_last("stranger", "RESET {reader_token} {day}\n") == "ERR denied\n"
  })
}

test "two tokens with one name are one site" {
  second = "second-token-of-lima"
  with_provisional_day_of_one_file(() => {
    start(["SITE_TOKENS=lima:{token_of("lima")},lima:{second},oslo:{token_of("oslo")}"])
    expect_open(1, ["lima", "oslo"])
    expect answer_first("lima", one_file) == "WAIT {day}\n"

    expect send_last("second", "OWED {second}\n") == "END\n"
    expect send_last("second", "CATCHUP {second} {day}\n") == "WAIT {day}\n"
    expect send_last("second", "RESET {second} {day}\n") == "RESET {day}\n"
    expect_open(1, ["lima", "oslo"])
  })
}

test "a repeated reset takes nothing more back, and a span only has the answers that stood" {
  with_provisional_day_of_one_file(() => {
    expect answer_first("oslo", "COUNTS 1 OF 1\n9 /b\n") == "WAIT {day}\n"
    close("oslo")
    expect reset("oslo", day) == "RESET {day}\n"
    expect answer_first("lima", one_file) == "WAIT {day}\n"
    expect reset("oslo", day) == "RESET {day}\n"
    expect_open(1, ["oslo"])
    expect top("{day} {day} 2")
      == ["PROVISIONAL {day} {day}", "PENDING {day}", "RANK 1 5 /a", "END"]

    expect answer_first("oslo", "COUNTS 1 OF 1\n4 /b\n") == "FINAL {day}\n"
    expect top("{day} {day} 2") == ["FINAL {day} {day}", "RANK 1 5 /a", "RANK 2 4 /b", "END"]
  })
}

test "a reset leaves the day's run, and other days' catch-ups, as they were" {
  with_provisional_day(() => {
    leave_provisional("2025-01-04")
    expect send_last("other", "CATCHUP {token_of("oslo")} 2025-01-04\n{oslo_leaders}")
      == "LEADERS 2\nWAIT 2025-01-04\n"
    play_all_before(:oslo_round_2)
    for site in sites { expect call(site) == "LEADERS 2\n" }
    expect send("oslo", oslo_leaders + oslo_above) == ""

    expect reset("oslo", day) == "RESET {day}\n"
    expect progress("2025-01-04") == "PROVISIONAL 2025-01-04\nOPEN 1\nWAITING lima\nEND\n"
    expect send_last("lima", lima_leaders + lima_above + lima_files).ends_with("FINAL {day}\n")
    expect read_list() == final_list
  })
}

test "round 1's question is late too, though it's the same after every reset" {
  with_provisional_day(() => {
    for _ in 0..2 {
      expect catch_up("lima") == "LEADERS 2\n"
      play(:oslo_round_1)
      expect reset("oslo", day) == "RESET {day}\n"
      expect send_last("lima", lima_leaders) == "ERR late\n"
      expect_open(1, ["lima", "oslo"])
    }
  })
}

test "an answer that arrives while a reset is being saved is late" {
  with_provisional_day(() => {
    play(:oslo_round_1)
    expect catch_up("lima") == "LEADERS 2\n"
    set_disk_fault(:slow(3s))
    expect send("reset", "RESET {token_of("oslo")} {day}\n") == ""
    expect send("lima", lima_leaders) == ""
    wait(7s)
    set_disk_fault(:ok)
    expect send_last("reset", "") == "RESET {day}\n"
    expect send_last("lima", "") == "ERR late\n"
    expect_open(1, ["lima", "oslo"])
  })
}

test "a reset that's saved just after a round's last answer undoes what would have followed" {
  (turn, site, answer) = each(
    (Turn.lima_rounds_1_and_2, "lima", lima_leaders + lima_leaders),
    (Turn.oslo_round_2, "oslo", oslo_above),
    (Turn.lima_round_3, "lima", lima_files),
  )
  with_provisional_day(() => {
    provisional = read_list()
    play_all_before(turn)
    _ = catch_up(site)
    set_disk_fault(:slow(3s))
    expect send(site, answer) == ""
    expect send("reset", "RESET {token_of("oslo")} {day}\n") == ""
    wait(9s)
    set_disk_fault(:ok)
    expect send_last("reset", "") == "RESET {day}\n"
    close(site)

    wait(1m)
    expect read_list() == provisional
    expect_open(1, ["lima", "oslo"])
    finish_from(:oslo_round_1)
  })
}

test "of a last answer and a reset at once, the reset's reply says which won" {
  with_provisional_day(() => {
    play_all_before(:lima_round_3)
    expect catch_up("lima") == "FILES 1\n/map.js\n"
    simulate(only: [], () => {
      delay = Duration.from_ms(Sim.below(2) * Sim.below(100))
      (heard, reply) = tasks.all(
        () => send_last("lima", lima_files),
        () => {
          wait(delay)
          reset("oslo", day)
        },
      )

      if reply == "FINAL {day}\n" {
        expect heard == reply and read_list() == final_list
      } else {
        expect reply == "RESET {day}\n" and heard is "ERR late\n" | "WAIT 2025-01-06\n"
        expect_open(1, ["lima", "oslo"])
      }
    })
  })
}

test "a reset that arrives while the final list is being saved is too late" {
  with_provisional_day(() => {
    play_all_before(:lima_round_3)
    expect catch_up("lima") == "FILES 1\n/map.js\n"
    set_disk_fault(:slow(3s))
    expect send("lima", lima_files) == ""
    wait(3s)
    expect send("reset", "RESET {token_of("oslo")} {day}\n") == ""
    wait(9s)
    expect send_last("reset", "") == "FINAL {day}\n" and read_list() == final_list
  })
}

test "a reset opens round 1 at once, even if the list was waiting to be saved again" {
  with_provisional_day(() => {
    save_all_but_the_list()
    wait(70s)
    set_disk_fault(:ok)
    expect reset("oslo", day) == "RESET {day}\n"
    expect_open(1, ["lima", "oslo"])
    wait(2m)
    finish_from(:oslo_round_1)
  })
}

test "whatever fails, a reset that the site was told of is kept, and none is half done" {
  with_provisional_day(() => {
    play_all_before(:oslo_round_2)
    reply = simulate(() => send("reset", "RESET {token_of("oslo")} {day}\n"))
    close("reset")
    power_loss()
    start([])
    has_started_again = progress(day).contains("OPEN 1")
    expect has_started_again or reply != "RESET {day}\n"
    finish_from(if has_started_again { :oslo_round_1 } else { :oslo_round_2 })
  })
}

test "a reset that can't be saved gets ERR down, and one that changes nothing needs no disk" {
  with_provisional_day(() => {
    play(:oslo_round_1)
    set_disk_fault(:full)
    expect reset("lima", day) == "RESET {day}\n"
    expect reset("oslo", day) == "ERR down\n"
    set_disk_fault(:ok)
    expect_open(1, ["lima"])
    finish_from(:lima_rounds_1_and_2)
  })
}
