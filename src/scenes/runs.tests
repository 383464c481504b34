// Scenes of the calls by SITE, and the runs that they start.
import sim
import tasks
import time
import server/scenarios {
  checkpoint, close, count_writes_containing, power_loss, send_sigterm, set_disk_fault, start, wait,
  write_bytes_until,
}
import /src/model
import ./example { final_list, lima_above, lima_files, lima_leaders, oslo_above, oslo_leaders }
import ./steps {
  Setup, call, day, read_list, reader_token, receive, restart, send, send_last, sites, token_of,
  with_server,
}

with scenarios

fn play_round_1() {
  for site in sites { expect call(site) == "LEADERS 2\n" }
  expect send("lima", lima_leaders) == ""
  expect send("oslo", oslo_leaders) == "ABOVE 41 SKIP 2\n"
  expect receive("lima") == "ABOVE 41 SKIP 2\n"
}

// Second place then takes 120. /logo.png has at most 101, but /map.js may have 125.
fn play_round_2() {
  expect send("lima", lima_above) == ""
  expect send("oslo", oslo_above) == ""
  expect receive("lima") == "FILES 1\n/map.js\n"
}

fn play_round_3() {
  expect send_last("lima", lima_files) == "FINAL {day}\n"
  expect send_last("oslo", "") == "FINAL {day}\n"
}

test "three rounds give a final list, which a later call doesn't reopen" {
  with_server(() => {
    play_round_1()
    play_round_2()
    expect read_list() == ["NONE {day}", "END"]
    play_round_3()
    expect read_list() == final_list
    expect call("oslo") == "FINAL {day}\n"
  })
}

test "a site's token and a reader's aren't interchangeable" {
  with_server(() => {
    expect send_last("stranger", "SITE {reader_token} {day}\n") == "ERR denied\n"
    expect send_last("stranger", "TOP {token_of("oslo")} {day}\n") == "ERR denied\n"
  })
}

test "a stranger can't tell whether a day has a list, and no token is logged or saved" {
  with_server(() => {
    since = checkpoint()
    requests = ["TOP wrong {day}", "TOP {token_of("oslo")} {day}", "SITE {reader_token} {day}"]
    for request in requests {
      expect send_last("stranger", "{request}\n") == "ERR denied\n"
    }

    play_round_1()
    expect send_last("lima", "COUNTS 0 OF 1\n") == "ERR untrue changed\n"
    _ = call("lima")
    play_round_2()
    play_round_3()
    expect read_list() == final_list
    for request in requests {
      expect send_last("stranger", "{request}\n") == "ERR denied\n"
    }

    // These searches do find a text that's there.
    expect since.places_reached("lima") == [:log] and count_writes_containing("/map.js") > 0
    expect since.places_reached("token-of") == [] and count_writes_containing("token-of") == 0
  })
}

test "a day can't be reported until it has ended" {
  with_server(() => {
    today = time.date(Clock.now())
    for date in ["{today}", "9999-12-31"] {
      expect send_last("oslo", "SITE {token_of("oslo")} {date}\n") == "ERR early\n"
    }

    yesterday = today.plus_days(-1) else panic("no such day")
    expect send("oslo", "SITE {token_of("oslo")} {yesterday}\n") == "LEADERS 2\n"
  })
}

test "a day with no list says so, and the day is yesterday unless it's given" {
  with_server(() => {
    yesterday = time.date(Clock.now()).plus_days(-1) else panic("no such day")
    expect send_last("reader", "TOP {reader_token} 2020-02-29\n") == "NONE 2020-02-29\nEND\n"
    expect send_last("reader", "TOP {reader_token}\n") == "NONE {yesterday}\nEND\n"
  })
}

test "a stranger is refused" {
  with_server(() => {
    expect send_last("stranger", "TOP wrong\n") == "ERR denied\n"
    expect send_last("stranger", "HELLO\nTOP {reader_token}\n") == "ERR syntax\n"
    expect send_last("stranger", "TOP {"x".repeat(5_000)}\n") == "ERR syntax\n"
  })
}

test "a bad day is refused before a wrong token, and that before a day that hasn't ended" {
  with_server(() => {
    for request in ["SITE", "CATCHUP", "RESET"] {
      expect send_last("stranger", "{request} wrong 2025-02-30\n") == "ERR syntax\n"
      expect send_last("stranger", "{request} wrong 2999-01-01\n") == "ERR denied\n"
      expect send_last("lima", "{request} {token_of("lima")} 2999-01-01\n") == "ERR early\n"
    }
  })
}

test "an answer's numbers may have leading zeros" {
  with_server(Setup { site_names: ["lima"] }, () => {
    expect call("lima") == "LEADERS 2\n"
    expect send_last("lima", "COUNTS 02 OF 002\n007 /a\n10 /b\n") == "FINAL {day}\n"
    expect read_list() == [
      "FINAL {day}",
      "RANK 1 10 /b",
      "RANK 2 7 /a",
      "THRESHOLD 0",
      "ROUND 1 SITES 1 COUNTS 2 BYTES 40",
      "ROUND 2 SITES 0 COUNTS 0 BYTES 0",
      "ROUND 3 SITES 0 COUNTS 0 BYTES 0",
      "NEEDED 2 OF 2",
      "END",
    ]
  })
}

test "a shutdown doesn't wait for an idle client" {
  with_server(() => {
    expect send("idle", "") == ""
    since = checkpoint()
    send_sigterm()
    expect since.exit_codes() == [0]
    expect checkpoint().at - since.at < 1_000
  })
}

// ## Silence

test "a site that never calls makes the list provisional" {
  with_server(() => {
    expect call("lima") == "LEADERS 2\n"
    expect send("lima", lima_leaders) == ""
    wait(25s)
    expect receive("lima") == ""
    wait(4s)
    expect receive("lima") == "ABOVE 59 SKIP 2\n"
    expect send("lima", "COUNTS 0 OF 1000\n") == "PROVISIONAL {day}\n"
    expect read_list() == [
      "PROVISIONAL {day}",
      "SILENT oslo",
      "RANK 1 90 /intro.mp4",
      "RANK 2 60 /logo.png",
      "THRESHOLD 59",
      "ROUND 1 SITES 2 COUNTS 2 BYTES 54",
      "ROUND 2 SITES 1 COUNTS 0 BYTES 33",
      "ROUND 3 SITES 0 COUNTS 0 BYTES 0",
      "NEEDED 2 OF 1000",
      "END",
    ]
  })
}

test "a site that goes silent in the last round keeps its earlier counts, but not half an answer" {
  with_server(() => {
    play_round_1()
    play_round_2()
    expect send("lima", each("", "COUNTS 1 OF 1000\n", "COUNTS 1 OF 1000\n38 /map.js")) == ""
    wait(10s)
    expect send_last("lima", "") == "ERR late\n"
    expect receive("oslo") == "PROVISIONAL {day}\n"
    expect read_list()[..4]
      == ["PROVISIONAL {day}", "SILENT lima", "RANK 1 160 /intro.mp4", "RANK 2 120 /app.css"]
  })
}

test "if every site is silent, the list is empty and provisional" {
  with_server(() => {
    expect call("lima") == "LEADERS 2\n"
    wait(30s)
    expect read_list()[..4] == ["PROVISIONAL {day}", "SILENT lima", "SILENT oslo", "THRESHOLD 0"]
  })
}

test "a site that has nothing left to be asked may hang up" {
  with_server(() => {
    expect call("lima") == "LEADERS 2\n"
    expect send("lima", "COUNTS 0 OF 0\n") == ""
    close("lima")
    expect send("oslo", "SITE {token_of("oslo")} {day}\r\nCOUNTS 1 OF 1\r\n3 /a b\r\n")
      == "LEADERS 2\nFINAL {day}\n"
    expect read_list()[..3] == ["FINAL {day}", "RANK 1 3 /a b", "THRESHOLD 0"]
  })
}

// ## Calling again

test "a site that loses its connection partway through an answer carries on where it was" {
  with_server(() => {
    play_round_1()
    expect send("lima", "COUNTS 2 OF 1000\n59 /wrong\n") == ""
    close("lima")
    expect call("lima") == "ABOVE 41 SKIP 2\n"
    play_round_2()
    play_round_3()
    expect read_list() == final_list
  })
}

test "a refused answer adds nothing, and the site can put it right" {
  (answer, refusal) = each(
    ("COUNTS 1 OF 1000\n60 /logo.png\n", "untrue repeated"),
    ("COUNTS 2 OF 1000\n50 /x\n50 /x\n", "untrue repeated"),
    ("COUNTS 1 OF 1000\n61 /x\n", "untrue too_high"),
    ("COUNTS 1 OF 1000\n41 /x\n", "untrue unasked"),
    ("COUNTS 0 OF 1001\n", "untrue changed"),
    ("COUNTS 2000001 OF 1000\n", "too_large"),
    ("COUNTS 1 OF 1000\nmany /x\n", "syntax"),
    ("DONE\n", "syntax"),
  )
  with_server(() => {
    play_round_1()
    expect send_last("lima", answer) == "ERR {refusal}\n"
    expect call("lima") == "ABOVE 41 SKIP 2\n"
    play_round_2()
    play_round_3()
    expect read_list() == final_list
  })
}

test "a line that's too long ends a call by SITE, and its question stays open" {
  with_server(() => {
    expect call("oslo") == "LEADERS 2\n"
    expect send_last("oslo", "COUNTS 1 OF 1\n5 {"x".repeat(5_000)}\n") == "ERR syntax\n"
    expect call("oslo") == "LEADERS 2\n"
  })
}

test "a site that answers on two connections at once is counted once" {
  with_server(() => {
    simulate(only: [], () => {
      connections: List<(Text, Text)> = [("lima", "lima"), ("twin", "lima"), ("oslo", "oslo")]
      _ = tasks.map(connections, ((name, site)) => send(name, "SITE {token_of(site)} {day}\n"))
      replies = tasks.map(connections, ((name, _)) => send(name, "COUNTS 1 OF 1\n5 /a\n"))
      expect replies.sorted() == ["ERR late\n", "FINAL {day}\n", "FINAL {day}\n"]
      expect read_list()[..2] == ["FINAL {day}", "RANK 1 10 /a"]
    })
  })
}

test "days that are reported at once don't mix" {
  with_server(() => {
    simulate(only: [], () => {
      replies = tasks.map_index(4, at => {
        (site, number) = (sites[at % 2], 1 + at / 2)
        text = "SITE {token_of(site)} 2025-01-0{number}\nCOUNTS 1 OF 1\n{number} /a\n"
        write_bytes_until("{at}", text, 1s, reply => reply.is_closed()).bytes().utf8_lossy()
      })

      for at, reply in replies { expect reply == "LEADERS 2\nFINAL 2025-01-0{1 + at / 2}\n" }
      for number in 1..=2 {
        list = send_last("reader", "TOP {reader_token} 2025-01-0{number}\n")
        expect list.lines()[1] == "RANK 1 {2 * number} /a"
      }
    })
  })
}

test "one site can't start the rounds for more than four days at once" {
  with_server(() => {
    for number in 1..=4 {
      expect send("{number}", "SITE {token_of("oslo")} 2025-01-0{number}\n") == "LEADERS 2\n"
    }

    expect call("oslo") == "ERR busy\n"
    expect call("lima") == "LEADERS 2\n"
  })
}

// ## From provisional to final

// Leaves oslo silent, and lima asked for round 2.
fn play_round_1_without_oslo() {
  expect call("lima") == "LEADERS 2\n"
  expect send("lima", lima_leaders) == ""
  wait(30s)
  expect receive("lima") == "ABOVE 59 SKIP 2\n"
}

fn finish_with_both() {
  expect send("lima", lima_leaders) == ""
  expect send("oslo", oslo_leaders) == "ABOVE 41 SKIP 2\n"
  expect receive("lima") == "ABOVE 41 SKIP 2\n"
  play_round_2()
  play_round_3()
  expect read_list() == final_list
}

test "when a silent site calls, the sites that stayed on the line are asked again" {
  with_server(() => {
    play_round_1_without_oslo()
    expect send("lima", "COUNTS 0 OF 1000\n") == "PROVISIONAL {day}\n"
    wait(5m)
    expect call("oslo") == "LEADERS 2\n"
    expect receive("lima") == "LEADERS 2\n"
    expect read_list()[0] == "PROVISIONAL {day}"
    finish_with_both()
  })
}

test "a site that calls too late for one run gets another straight after it" {
  with_server(() => {
    play_round_1_without_oslo()
    expect call("oslo") == ""
    expect send("lima", "COUNTS 0 OF 1000\n") == "PROVISIONAL {day}\nLEADERS 2\n"
    expect receive("oslo") == "PROVISIONAL {day}\nLEADERS 2\n"
    finish_with_both()
  })
}

test "coming late doesn't let a site start the rounds for a fifth day" {
  with_server(() => {
    play_round_1_without_oslo()
    for number in 1..=4 {
      expect send("{number}", "SITE {token_of("oslo")} 2025-01-0{number}\n") == "LEADERS 2\n"
    }

    expect call("oslo") == ""
    expect send("lima", "COUNTS 0 OF 1000\n") == "PROVISIONAL {day}\nLEADERS 2\n"

    // Every day that lima may still start gets its question at once.
    for number in 1..=4 {
      reply = send("lima-{number}", "SITE {token_of("lima")} 2025-02-0{number}\n")
      expect reply == if number < 4 { "LEADERS 2\n" } else { "ERR busy\n" }
    }
  })
}

test "a run that hears from no more sites leaves the provisional list as it was" {
  with_server(() => {
    play_round_1_without_oslo()
    expect send("lima", "COUNTS 0 OF 1000\n") == "PROVISIONAL {day}\n"
    provisional = read_list()
    close("lima")

    expect call("oslo") == "LEADERS 2\n"
    _ = send("oslo", each("", "COUNTS 1 OF 1\n500 /other\n"))
    wait(1m)
    expect read_list() == provisional
  })
}

// ## Changing the sites

// The site has just one file, so round 1 is all that it's asked.
fn report(site: Str, count: Int) {
  _ = send(site, "SITE {token_of(site)} {day}\nCOUNTS 1 OF 1\n{count} /a\n")
  close(site)
}

test "removing a site doesn't make a provisional list final without its counts" {
  (kept, count) = each(("lima", 100), ("oslo", 1))
  with_server(() => {
    report("lima", 100)
    wait(30s)
    restart(send_sigterm, Setup { top: 10, site_names: [kept], call_window: 2s })
    report(kept, count)
    wait(2s)
    expect read_list()[..3] == ["PROVISIONAL {day}", "SILENT oslo", "RANK 1 100 /a"]
  })
}

fn some_of(names: [Text]) -> List<Text> {
  chosen = sim.one_of(names)
  names.filter(name => name == chosen or Sim.below(2) == 0)
}

type Restarts = Int where 2 <= it <= 4

test "however the sites change, a list counts or names each one that it had" (restarts: Restarts) {
  // Each site's count is a bit of its own, so a total shows whose counts are in it.
  bits: Map<Text, Int> = Map.of_pairs([("lima", 1), ("oslo", 2), ("perth", 4)])
  with_server(() => {
    var had = List<Text>()
    for _ in 0..restarts {
      listed = some_of(bits.keys())
      callers = some_of(listed)
      restart(send_sigterm, Setup { top: 10, site_names: listed, call_window: 2s })
      _ = tasks.map(callers, name => report(name, bits[name]))
      wait(2s)

      list = read_list()
      rank = list.first_where(line => line.starts_with("RANK ")) else panic("an empty list")
      total = model.number(rank.words().list()[2])
      has = bits.keys().filter(name => (total & bits[name]) != 0 or list.has("SILENT {name}"))
      expect had.all(name => has.has(name))
      if (had + listed).all(name => callers.has(name)) { expect list[0] == "FINAL {day}" }
      had = has
    }
  })
}

// ## Failures of the coordinator

test "whatever fails, a list that was called final is kept" {
  with_server(() => {
    play_round_1()
    play_round_2()
    reply = simulate(() => send("lima", lima_files))
    power_loss()
    start([])
    list = read_list()
    expect list == final_list or (list == ["NONE {day}", "END"] and not reply.contains("FINAL"))
  })
}

test "a final list outlasts a change of sites and size" {
  with_server(() => {
    play_round_1()
    play_round_2()
    play_round_3()
    restart(send_sigterm, Setup { top: 1, site_names: ["perth"] })
    expect call("perth") == "FINAL {day}\n"
    expect read_list() == final_list
  })
}

test "a list that can't be saved isn't announced, and the sites can try again" {
  with_server(() => {
    play_round_1()
    play_round_2()
    set_disk_fault(:full)
    expect send_last("lima", lima_files) == "ERR down\n"
    expect send_last("oslo", "") == "ERR down\n"
    expect read_list() == ["NONE {day}", "END"]

    set_disk_fault(:ok)
    play_round_1()
    play_round_2()
    play_round_3()
    expect read_list() == final_list
  })
}

test "a shutdown in the middle of a round doesn't blame the sites" {
  with_server(() => {
    play_round_1()
    expect send("lima", lima_above) == ""
    since = checkpoint()
    send_sigterm()
    expect since.exit_codes() == [0]
    for site in sites { expect send_last(site, "") == "ERR down\n" }

    start([])
    expect read_list() == ["NONE {day}", "END"]
  })
}
