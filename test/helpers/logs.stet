// Sites' full counts, and the list that adding them up gives.

pub data Entry { file: Text, count: Int }

// A site's full counts.
pub type Log = List<Entry>

// Highest count first, and then by name.
pub fn in_order(take log: Log) -> Log {
  log.sort_by(entry => (-entry.count, entry.file[..]))
  log
}

// The lines of an answer, or of a count file.
pub fn plain_text(entries: [Entry]) -> Text {
  entries.map(entry => "{entry.count} {entry.file}\n").join("")
}

pub fn expected_ranks(logs: [Log], size: Int) -> List<Text> {
  var totals = Map<Text, Int>(), ranks = List<Text>()
  for log in logs {
    for entry in log { totals.get_or_insert(entry.file, 0) += entry.count }
  }

  ranking = in_order(totals.map((file, count) => Entry { file, count }))
  for at, entry in ranking.first_items(size) {
    ranks.push("RANK {at + 1} {entry.count} {entry.file}")
  }

  ranks
}
