// A plain model for tests, written from the spec and the protocol: how an honest site answers, and
// what adding up every site's full counts gives.
import ./ranking { Entry }
import ./site { Counts }

// Highest count first, and then by name.
pub fn in_order(counts: Counts) -> List<Entry> {
  counts
    .map((file, count) => Entry { file, count })
    .sorted_by(entry => (-entry.count, entry.file[..]))
}

pub fn add_up(sites: [Counts], size: Size) -> List<Entry> {
  var totals = Counts()
  for counts in sites {
    for file, count in counts { totals[file] = (totals.get(file) else 0) + count }
  }

  in_order(totals).first_items(size)
}
