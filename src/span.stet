// The top list for several days, from the sums of their saved lists.
import time { Date }
import ./archive { Archive, TopList }
import ./ranking { ListSize }

const max_days = 366

// Both days are included.
pub data Span { first: Date, last: Date }
  where 0 <= last.day_number() - first.day_number() < max_days

pub fn Span.days(self) -> List<Date> { @first.through(@last) }

// One day's total can take most of an Int.
pub data Rank { file: Text, total: i128 }

pub data SpanList {
  pending_days: List<Date>,  // Those that are provisional or have no list, oldest first.
  ranks: List<Rank>,
}

// Returns none if none of the days has a list.
pub fn find_list(archive: Archive, span: Span, size: ListSize) -> SpanList? {
  days = span.days()
  lists = days.filter_map(day => archive.list_for(day))
  if lists.is_empty() { return none }

  SpanList {
    pending_days: days.filter(day => not archive.is_final(day)),
    ranks: top_ranks(add_up(lists), size),
  }
}

// The names are borrowed, since a year of them can take 750 MB.
fn add_up(lists: [TopList]) -> Map<Str, i128> {
  var totals = Map<Str, i128>()
  for list in lists {
    for entry in list.entries { totals.get_or_insert(entry.file, 0) += entry.count }
  }

  totals
}

data Tally { file: Str, total: i128 }

// It's the order of one day's list, for larger totals.
fn beats(file: Str, total: i128, other_file: Str, other_total: i128) -> Bool {
  total > other_total or (total == other_total and file < other_file)
}

fn top_ranks(totals: Map<Str, i128>, size: ListSize) -> List<Rank> {
  var tallies = List<Tally>()
  for file, total in totals { tallies.push(Tally { file, total }) }

  tallies.sort_with((a, b) => beats(a.file, a.total, b.file, b.total))
  tallies.truncate(size)
  tallies.map(tally => Rank { file: tally.file, total: tally.total })
}
