// Scenes of readers who ask for a span of days.
import tasks
import time
import server/scenarios { count_writes_containing, power_loss, send_sigterm, start, wait }
import /src/site { Count, Counts }
import ./steps { Setup, answer_all, reader_token, restart, send_last, token_of, top, with_server }

with scenarios

// Each day's counts at lima and at oslo.
const counts_by_day: List<(Text, List<(Text, Count)>, List<(Text, Count)>)> = [
  (
    "2025-01-06",
    [("/intro.mp4", 90), ("/logo.png", 60), ("/app.css", 55), ("/map.js", 38), ("/a.txt", 1)],
    [("/map.js", 84), ("/intro.mp4", 70), ("/app.css", 65), ("/b.txt", 1)],
  ),
  (
    "2025-01-07",
    [("/map.js", 100), ("/intro.mp4", 50), ("/app.css", 20)],
    [("/map.js", 100), ("/intro.mp4", 30), ("/app.css", 10)],
  ),
  ("2025-01-08", [("/intro.mp4", 92), ("/map.js", 10), ("/app.css", 5)], []),
  (
    "2025-01-09",
    [("/map.js", 40), ("/intro.mp4", 9), ("/app.css", 2)],
    [("/intro.mp4", 50), ("/app.css", 1), ("/map.js", 1)],
  ),
]

fn counts_at(site: Str, day: Str) -> Counts {
  (_, lima, oslo) = counts_by_day.first_where(row => row.0 == day) else panic("no such day")
  Map.of_pairs(if site == "lima" { lima } else { oslo })
}

// Returns the word that the call ends with.
fn play(request: Str, site: Str, day: Str) -> Text {
  answer_all(request, site, day, counts_at(site, day))
}

// These days are final, and 2025-01-09 is provisional.
fn with_final_days(days: [Str], scenario: fn()) {
  with_server(Setup { top: 3, call_window: 3s }, () => {
    for day in days {
      expect tasks.map(steps.sites, site => play("SITE", site, day)) == ["FINAL", "FINAL"]
    }

    expect play("SITE", "lima", "2025-01-09") == "PROVISIONAL"
    scenario()
  })
}

fn with_four_days(scenario: fn()) {
  with_final_days(["2025-01-06", "2025-01-07", "2025-01-08"], scenario)
}

fn catch_up_last_day() {
  expect play("CATCHUP", "lima", "2025-01-09") == "WAIT"
  expect play("CATCHUP", "oslo", "2025-01-09") == "FINAL"
}

test "a span of final days has the sums of their lists" {
  with_four_days(() => {
    expect top("2025-01-06 2025-01-07 2")
      == ["FINAL 2025-01-06 2025-01-07", "RANK 1 322 /map.js", "RANK 2 240 /intro.mp4", "END"]
    expect top("2025-01-07 2025-01-07 2")
      == ["FINAL 2025-01-07 2025-01-07", "RANK 1 200 /map.js", "RANK 2 80 /intro.mp4", "END"]
  })
}

test "a tie goes by name, even at the last place" {
  with_four_days(() => {
    expect top("2025-01-06 2025-01-08 2")
      == ["FINAL 2025-01-06 2025-01-08", "RANK 1 332 /intro.mp4", "RANK 2 332 /map.js", "END"]
    expect top("2025-01-06 2025-01-08 1")
      == ["FINAL 2025-01-06 2025-01-08", "RANK 1 332 /intro.mp4", "END"]
  })
}

test "a day and a span put their ties in the same order" {
  with_server(Setup { top: 5, site_names: ["lima"] }, () => {
    for (day, count) in [("2025-01-06", 3), ("2025-01-07", 4)] {
      counts = ["/é", "/b", "/a%20b", "/a b", "/B"].map(file => "{count} {file}\n").join("")
      expect send_last("lima", "SITE {token_of("lima")} {day}\nCOUNTS 5 OF 5\n{counts}")
        == "LEADERS 5\nFINAL {day}\n"
    }

    expect top("2025-01-06")[1..6]
      == ["RANK 1 3 /B", "RANK 2 3 /a b", "RANK 3 3 /a%20b", "RANK 4 3 /b", "RANK 5 3 /é"]
    expect top("2025-01-06 2025-01-07 4") == [
      "FINAL 2025-01-06 2025-01-07",
      "RANK 1 7 /B",
      "RANK 2 7 /a b",
      "RANK 3 7 /a%20b",
      "RANK 4 7 /b",
      "END",
    ]
  })
}

test "a span names the days that aren't final, and adds what they have" {
  with_four_days(() => {
    expect top("2025-01-08 2025-01-10 5") == [
      "PROVISIONAL 2025-01-08 2025-01-10",
      "PENDING 2025-01-09",
      "PENDING 2025-01-10",
      "RANK 1 101 /intro.mp4",
      "RANK 2 50 /map.js",
      "RANK 3 7 /app.css",
      "END",
    ]
  })
}

const after_catch_up: List<Text> = [
  "FINAL 2025-01-08 2025-01-09",
  "RANK 1 151 /intro.mp4",
  "RANK 2 51 /map.js",
  "END",
]

test "a catch-up makes a span final, and a restart keeps it so" {
  with_four_days(() => {
    catch_up_last_day()
    expect top("2025-01-08 2025-01-09 2") == after_catch_up
    power_loss()
    start([])
    expect top("2025-01-08 2025-01-09 2") == after_catch_up
  })
}

test "readers who ask while a day becomes final get its old list or its new one" {
  before: List<Text> = [
    "PROVISIONAL 2025-01-08 2025-01-09",
    "PENDING 2025-01-09",
    "RANK 1 101 /intro.mp4",
    "RANK 2 50 /map.js",
    "END",
  ]
  with_final_days(["2025-01-08"], () => {
    expect play("CATCHUP", "lima", "2025-01-09") == "WAIT"
    simulate(only: [], () => {
      _ = tasks.map_index(4, at => {
        if at == 0 {
          expect play("CATCHUP", "oslo", "2025-01-09") == "FINAL"
        } else {
          for _ in 0..3 {
            reply = send_last("{at}", "TOP {reader_token} 2025-01-08 2025-01-09 2\n")
            lines = reply.lines().map(line => copy line)
            expect lines == before or lines == after_catch_up
          }
        }
      })
    })
  })
}

test "a span of final days isn't final if --top cut off a file that belongs in it" {
  with_four_days(() => {
    // A new --top says nothing about the lists that are already saved.
    restart(send_sigterm, Setup { top: each(1, 3, 10) })

    // /logo.png should be fourth.
    expect top("2025-01-06 2025-01-07 4") == [
      "PROVISIONAL 2025-01-06 2025-01-07",
      "RANK 1 322 /map.js",
      "RANK 2 240 /intro.mp4",
      "RANK 3 150 /app.css",
      "END",
    ]
    expect top("2025-01-06 2025-01-07 3")[0] == "FINAL 2025-01-06 2025-01-07"
    expect top("2025-01-07 2025-01-08 1000")[0] == "FINAL 2025-01-07 2025-01-08"
  })
}

test "a span with no lists says so, saves nothing and starts no run" {
  with_four_days(() => {
    wait(2m)  // The store writes once by itself, about a minute after it starts.
    writes = count_writes_containing("")
    expect top("2024-01-01 2024-12-31 10") == ["NONE 2024-01-01 2024-12-31", "END"]
    today = time.date(Clock.now())
    expect top("{today} {today} 1") == ["NONE {today} {today}", "END"]
    expect top("9999-12-30 9999-12-31 1") == ["NONE 9999-12-30 9999-12-31", "END"]
    expect top("2025-01-05 2025-01-10 1")[0] == "PROVISIONAL 2025-01-05 2025-01-10"
    wait(1m)
    expect top("2024-01-01") == ["NONE 2024-01-01", "END"]
    expect writes > 0 and count_writes_containing("") == writes
  })
}

test "a bad span or size is refused, and so is a site" {
  with_four_days(() => {
    for words in [
      "2024-01-01 2025-01-01 10",
      "2025-01-07 2025-01-06 2",
      "2025-01-06 2025-01-07 0",
      "2025-01-06 2025-01-07 1001",
      "2025-01-06 2025-01-07",
    ] {
      expect top(words) == ["ERR syntax"]
    }

    expect send_last("lima", "TOP {token_of("lima")} 2025-01-06 2025-01-07 2\n") == "ERR denied\n"
  })
}
