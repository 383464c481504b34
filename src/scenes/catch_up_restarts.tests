// Scenes of catch-ups whose server fails, or restarts with other settings.
import server/scenarios {
  checkpoint, close, kill, power_loss, send_sigterm, set_disk_fault, start, wait,
}
import ./catch_up_steps {
  Turn, catch_up_in_vain, count_saved_rows, expect_open, finish_from, play, play_all_before,
  save_all_but_the_list, with_provisional_day,
}
import ./example { final_list, lima_above, lima_leaders, oslo_leaders }
import ./steps { Setup, catch_up, day, progress, read_list, restart, send, send_last, token_of }

with scenarios

// ## Failures of the coordinator

test "an answer that can't be saved gets ERR down, and its question stays open" {
  with_provisional_day(() => {
    expect catch_up("oslo") == "LEADERS 2\n"
    set_disk_fault(:full)
    expect send_last("oslo", oslo_leaders) == "ERR down\n"
    expect_open(1, ["lima", "oslo"])
    set_disk_fault(:ok)
    finish_from(:oslo_round_1)
  })
}

test "a list that can't be saved is published later, with no further call" {
  with_provisional_day(() => {
    save_all_but_the_list()
    set_disk_fault(:ok)
    wait(1m)
    expect read_list() == final_list
  })
}

test "a shutdown doesn't wait for an answer" {
  with_provisional_day(() => {
    expect catch_up("oslo") == "LEADERS 2\n"
    since = checkpoint()
    send_sigterm()
    expect since.exit_codes() == [0] and checkpoint().at - since.at < 1_000
    expect send_last("oslo", "") == "ERR down\n"
  })
}

// ## Restarts

test "after a crash, a catch-up goes on where it was" {
  loses_power = each(false, true)
  with_provisional_day(() => {
    waiting: List<List<Text>> = [["lima"], ["oslo"], ["lima"]]
    for at, turn in Turn.all {
      play(turn)
      if loses_power { power_loss() } else { kill() }
      start([])
      is_open = turn is not :lima_round_3
      expect (count_saved_rows() > 0) == is_open
      if is_open { expect_open(at + 1, waiting[at]) }
    }

    expect read_list() == final_list
  })
}

test "after a restart, an answer is still checked against the site's earlier ones" {
  with_provisional_day(() => {
    play_all_before(:oslo_round_2)
    restart(kill, Setup {})
    expect catch_up("oslo") == "ABOVE 41 SKIP 2\n"
    expect send_last("oslo", "COUNTS 1 OF 9\n65 /app.css\n") == "ERR untrue changed\n"
    finish_from(:oslo_round_2)
  })
}

test "a crash between the last answer and the list needs no further call" {
  with_provisional_day(() => {
    save_all_but_the_list()
    power_loss()
    set_disk_fault(:ok)
    start([])
    expect read_list() == final_list
  })
}

test "a catch-up whose list still can't be saved after a restart stays in its last round" {
  with_provisional_day(() => {
    save_all_but_the_list()
    restart(kill, Setup {})
    expect_open(3, [])
    set_disk_fault(:ok)
    wait(1m)
    expect read_list() == final_list
  })
}

test "whatever fails, an answer that the site was told of is kept, and none counts twice" {
  with_provisional_day(() => {
    play(:oslo_round_1)
    request = "CATCHUP {token_of("lima")} {day}\n"
    reply = simulate(() => send("lima", request + lima_leaders + lima_above))
    close("lima")
    power_loss()
    start([])

    var question = catch_up("lima")
    if question == "LEADERS 2\n" {
      expect not reply.contains("ABOVE") and not reply.contains("WAIT")
      question = send("lima", lima_leaders)
    }

    if question == "ABOVE 41 SKIP 2\n" {
      expect not reply.contains("WAIT")
      question = send("lima", lima_above)
    }

    expect question == "WAIT {day}\n"
    close("lima")
    finish_from(:oslo_round_2)
  })
}

test "another size starts a catch-up again" {
  with_provisional_day(() => {
    play_all_before(:oslo_round_2)
    restart(kill, Setup { top: 1 })
    expect_open(1, ["lima", "oslo"])
    expect catch_up("oslo") == "LEADERS 1\n"
    expect send_last("oslo", "COUNTS 1 OF 1000\n84 /map.js\n") == "WAIT {day}\n"
    expect catch_up("lima") == "LEADERS 1\n"
    expect send("lima", "COUNTS 1 OF 1000\n90 /intro.mp4\n") == "ABOVE 44 SKIP 1\n"
    expect send_last("lima", "COUNTS 2 OF 1000\n60 /logo.png\n55 /app.css\n") == "WAIT {day}\n"
    expect catch_up("oslo") == "ABOVE 44 SKIP 1\n"
    expect send_last("oslo", "COUNTS 2 OF 1000\n70 /intro.mp4\n65 /app.css\n") == "FINAL {day}\n"
    list = read_list()
    expect list[1..3] == ["RANK 1 160 /intro.mp4", "THRESHOLD 44"] and list.has("NEEDED 6 OF 2000")
  })
}

test "changing the settings back doesn't bring the old answers back" {
  with_provisional_day(() => {
    play_all_before(:oslo_round_2)
    restart(kill, each(Setup { top: 1 }, Setup { site_names: ["lima", "oslo", "perth"] }))
    restart(kill, Setup {})
    expect count_saved_rows() == 0
    finish_from(:oslo_round_1)
  })
}

test "a new site starts a catch-up again, and is waited for in byte order" {
  with_provisional_day(() => {
    play_all_before(:oslo_round_2)
    restart(kill, Setup { site_names: ["oslo", "Perth"] })
    expect progress(day)
      == "PROVISIONAL {day}\nOPEN 1\nWAITING Perth\nWAITING lima\nWAITING oslo\nEND\n"
  })
}

test "a removed site is still waited for, and keeps its answers" {
  with_provisional_day(() => {
    play(:oslo_round_1)
    restart(kill, Setup { site_names: ["lima"] })
    play(:lima_rounds_1_and_2)
    expect progress(day) == "PROVISIONAL {day}\nOPEN 2\nWAITING oslo\nEND\n"
    restart(kill, Setup { site_names: ["oslo"] })
    play(:oslo_round_2)
    restart(kill, Setup { site_names: ["lima"] })
    play(:lima_round_3)
  })
}

test "a full disk doesn't keep the server from starting with another size" {
  with_provisional_day(() => {
    play_all_before(:oslo_round_2)
    set_disk_fault(:full)
    restart(kill, Setup { top: 1 })

    // No question is asked until the old answers are gone.
    expect_open(1, [])
    expect catch_up_in_vain("oslo", day) == "WAIT {day}\n"
    set_disk_fault(:ok)
    wait(1m)
    expect_open(1, ["lima", "oslo"])
    expect catch_up("oslo") == "LEADERS 1\n"
  })
}
