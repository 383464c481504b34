// The day in README.md's example, which most scenes play.
import /src/site { Count, Counts }
import ./steps { day }

// Each site has 1,000 files, and the rest were requested once.
fn with_tail(popular: [(Text, Count)]) -> Counts {
  var counts = Map.of_pairs(popular)
  for at in popular.size..1_000 { counts["/rare/{at}"] = 1 }
  counts
}

pub const lima_counts: Counts =
  with_tail([("/intro.mp4", 90), ("/logo.png", 60), ("/app.css", 55), ("/map.js", 38)])

pub const oslo_counts: Counts = with_tail([("/map.js", 84), ("/intro.mp4", 70), ("/app.css", 65)])

// Their answers to LEADERS, ABOVE and FILES.
pub const lima_leaders = "COUNTS 2 OF 1000\n90 /intro.mp4\n60 /logo.png\n"
pub const oslo_leaders = "COUNTS 2 OF 1000\n84 /map.js\n70 /intro.mp4\n"
pub const lima_above = "COUNTS 1 OF 1000\n55 /app.css\n"
pub const oslo_above = "COUNTS 1 OF 1000\n65 /app.css\n"
pub const lima_files = "COUNTS 1 OF 1000\n38 /map.js\n"

pub const final_list: List<Text> = [
  "FINAL {day}",
  "RANK 1 160 /intro.mp4",
  "RANK 2 122 /map.js",
  "THRESHOLD 41",
  "ROUND 1 SITES 2 COUNTS 4 BYTES 106",
  "ROUND 2 SITES 2 COUNTS 2 BYTES 90",
  "ROUND 3 SITES 1 COUNTS 1 BYTES 44",
  "NEEDED 7 OF 2000",
  "END",
]
