// Plays days whose round 3 needs a larger answer than the earlier rounds allow.
import ./helpers/honest_sites { check_catch_up, check_day }
import ./helpers/logs { Entry, Log }

// Two sites each have `files` of their own with count 10, and the third has all of those with count
// 1. So round 3 asks it about them all, though it's the one that has the winner.
fn crossed_logs(files: Size, digits: Size) -> List<Log> {
  own = ["/a", "/b"].map(region => {
    List.filled_by(files, at => Entry { file: "{region}{at.zero_pad(digits)}", count: 10 })
  })

  tail = (own[0] + own[1]).map(entry => Entry { ..entry, count: 1 })
  [own[0], own[1], [Entry { file: "/top", count: 12 }] + tail]
}

fn main() {
  many = crossed_logs(1_000_001, 7)
  _ = check_day("many-in-round-3", many, 1)
  check_catch_up("many-in-round-3-catch-up", many, 1)

  long = crossed_logs(66_000, 2_046)
  _ = check_day("long-in-round-3", long, 1)
  check_catch_up("long-in-round-3-catch-up", long, 1)
}
