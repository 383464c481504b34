// Plays the most sites, the longest lists and the largest answers against the built server.
import random
import ./helpers/built_server { start_server, stop_server, token_of }
import ./helpers/calls { dial, read_list, usual_day }
import ./helpers/honest_sites { check_catch_up, check_day }
import ./helpers/logs { Entry, Log, in_order }

// Calls as the only site, sends `head` and `lines` counts that come to `bytes` in all, and expects
// this reply. Its question is round 2's, and it answers round 1 first if that's still open.
fn send_long_answer(head: Str, lines: Int, bytes: Int, reply: Str) {
  var call = dial("SITE {token_of(0)} {usual_day}\n", patience: 1m)
  var question = call.read_line()
  if question == "LEADERS 1" {
    call.send("COUNTS 1 OF {lines + 1}\n1 /\n")
    question = call.read_line()
  }

  if question != "ABOVE 0 SKIP 1" { panic("the site was told: {question}") }
  call.send(head)
  var left = bytes - head.size
  for at in 0..lines {
    line_size = left / (lines - at)
    call.send("1 /{at.zero_pad(6).pad_end(line_size - 4, 'x')}\n")
    left -= line_size
  }

  heard = call.read_line()
  if heard != reply { panic("an answer of {bytes} bytes got: {heard}") }
}

fn check_answer_limit() {
  (limit, lines) = (256 << 20, 140_000)
  server = start_server("answer-limit", site_count: 1, size: 1, round_timeout: 5m)
  head = "COUNTS {lines} OF {lines + 1}\n"
  send_long_answer(head, lines, limit + 1, "ERR too_large")

  // The server doesn't wait for the rest of an answer that's already too long.
  send_long_answer("COUNTS 2000000 OF 2000001\n", lines, limit + 1, "ERR too_large")

  // A site that sends on past its refusal still gets to hear it.
  send_long_answer("COUNTS 2000001 OF 2000002\n", 10_000, 16 << 20, "ERR too_large")

  // No refusal added anything, and the site can still give an answer that just fits.
  send_long_answer(head, lines, limit, "FINAL {usual_day}")
  round_2 = "ROUND 2 SITES 1 COUNTS {lines} BYTES {limit + "ABOVE 0 SKIP 1\n".size}"
  if not read_list(usual_day).has(round_2) { panic("the list doesn't say: {round_2}") }
  stop_server(server)
}

// The nth file gets about 1/n of the first one's requests, and each site has its own tastes.
fn long_tailed_log(edit rng: random.Rng, files: Int) -> Log {
  in_order(List.filled_by(files, at => {
    Entry { file: "/assets/{at}.js", count: 1 + (100_000 + rng.below(900_000)) / (at + 1) }
  }))
}

// One leader and then a flat tail, all of files that no other site has.
fn regional_log(region: Str, files: Size, count: Int, digits: Size) -> Log {
  tail = List.filled_by(files, at => Entry { file: "{region}/{at.zero_pad(digits)}", count })
  [Entry { file: region, count: 100 }] + tail
}

fn main() {
  var rng = random.new(1)
  typical = List.filled_by(100, _ => long_tailed_log(edit rng, 20_000))
  if check_day("typical", typical, 100) > 40_000 { panic("it needed over 2% of the counts") }
  check_catch_up("typical-catch-up", typical, 100)

  most_sites = List.filled_by(5_000, _ => long_tailed_log(edit rng, 100))
  _ = check_day("most-sites", most_sites, 10)
  check_catch_up("most-sites-catch-up", most_sites, 10)

  longest_names = List.filled_by(3, _ => {
    in_order(long_tailed_log(edit rng, 3_000)
      .map(entry => { Entry { ..entry, file: entry.file.pad_start(2_048, '/') } }))
  })

  _ = check_day("longest-list", longest_names, 1_000)
  check_catch_up("longest-list-catch-up", longest_names, 1_000)

  // Equal counts leave no room for a threshold, so round 2 takes 2,000,000 counts in 255 MiB.
  flat = List.filled_by(2_001_000, at => Entry { file: "/{at.zero_pad(130)}", count: 1 })
  _ = check_day("largest-answer", [flat], 1_000)

  // The first site keeps round 2 open, so that answer has to outlast a crash.
  check_catch_up("largest-answer-catch-up", [copy flat[..1_001], flat], 1_000)

  // The last site has fewer counts left than the shortlist has files, but they're over 256 MiB.
  long_shortlist = [
    regional_log("/a", 70_005, 90, 6),
    regional_log("/b", 70_005, 90, 6),
    regional_log("/c", 140_000, 1, 2_000),
  ]
  _ = check_day("long-shortlist", long_shortlist, 1)
  check_catch_up("long-shortlist-catch-up", long_shortlist, 1)

  check_answer_limit()
}
