// The top list for several days, from the sums of their saved lists. Those stop at `--top`, so
// the sums are only lower bounds, and it takes upper bounds to tell whether the list is exact.
part proofs/span

import time { Date }
import ./archive { Archive, TopList }
import ./ranking { Entry, ListSize, is_shut_out, is_top_list, top_list }

const max_days = 366

// Both days are included.
pub data Span { first: Date, last: Date } where is_span(first, last)

fn is_span(first: Date, last: Date) -> Bool {
  0 <= last.day_number() - first.day_number() < max_days
}

pub fn Span.of(first: Date, last: Date) -> Span? {
  claim (result is not none) == (1 <= first.through(last).size <= 366)

  if is_span(first, last) { Span { first, last } } else { none }
}

pub fn Span.days(self) -> List<Date> { @first.through(@last) }

pub type Rank = Entry<i128>

pub data SpanList {
  is_final: Bool,
  pending_days: List<Date>,  // Those that are provisional or have no list, oldest first.
  ranks: List<Rank>,
}

// Returns none if none of the days has a list.
pub fn add_up_days(archive: Archive, span: Span, size: ListSize) -> SpanList? {
  spec dates = span.first.through(span.last)
  claim (result is none) == every day in dates { archive.list_for(day) is none }

  // Each day in the span is added once, and no other is.
  claim if result is some(list) {
    is_top_list(list.ranks, size, file => dates.sum(day => saved_total(archive, day, file)))
  }

  claim if result is some(list) {
    list.pending_days == dates.filter(day => not archive.is_final(day))
      and (list.pending_days.is_empty() or not list.is_final)
  }

  // If each day's list is right for that day's real totals, a final span's is right for their sum.
  claim if result is some(list) and list.is_final {
    every real: List<Totals> {
      if real.size == dates.size and every at, day in dates {
        archive.list_for(day) is some(saved) and is_right(saved, real[at])
      } {
        is_top_list(list.ranks, size, file => real_total(real, file))
      }
    }
  }

  days = span.days()
  lists = days.filter_map(day => archive.list_for(day))
  if lists.is_empty() { return none }
  proof lists_are_the_days(archive, days)

  pending_days = days.filter(day => not archive.is_final(day))
  ranks = top_list(add_up(lists), size)
  is_final = pending_days.is_empty() and is_exact(lists, ranks, size)
  SpanList { is_final, pending_days, ranks }
}

// About what `add_up_days` takes: a copy of each list, and a few hundred bytes for each file's
// sums.
pub fn memory_needed(archive: Archive, span: Span) -> Int {
  span.days().sum(day => archive.measure(day, list => {
    list.entries.sum(entry => entry.file.size + 640)
      + (list.silent_sites.size + list.other_sites.size) * 64
  }))
}

// The names are borrowed, since a year of them can take 750 MB.
fn add_up(lists: [TopList]) -> Map<Str, i128> {
  claim every file: Text { (result.get(file) else 0) == lower(lists, file) }

  var totals = Map<Str, i128>()
  for at, list in lists {
    for place, entry in list.entries {
      invariant every name: Text {
        (totals.get(name) else 0) == lower(lists[..at], name) + listed(list.entries[..place], name)
      }

      totals.get_or_insert(entry.file, 0) += entry.count
    }
  }

  totals
}

// ## What the lists left out

// Whether the ranks would be the same, whatever counts the lists left out.
fn is_exact(lists: [TopList], ranks: [Rank], size: ListSize) -> Bool {
  proved require is_top_list(ranks, size, file => lower(lists, file))
  claim every real: List<Totals> {
    if result and all_are_right(lists, real) {
      is_top_list(ranks, size, file => real_total(real, file))
    }
  }

  cutoffs = Cutoffs.new(lists)
  if not cutoffs.exclude_unlisted(ranks, size) { return false }
  if top_list(upper_bounds(lists, cutoffs), size) != ranks { return false }
  proof equal_bounds_are_enough(lists, ranks, size)
  true
}

// Any file that the list left out is behind this entry.
fn cutoff(list: TopList) -> read Entry? {
  if list.is_known_to_have_every_file() { none } else { list.entries.last() }
}

// The highest count that the file can have on this day, if the list doesn't have it.
fn ceiling(list: TopList, file: Str) -> Int {
  claim result == unlisted_at_most(list, file)

  last = cutoff(list) else return 0
  if last.file < file { last.count } else { last.count - 1 }
}

// The names are sorted, so that a file needn't be compared with each day's cutoff.
type Cutoffs { total: i128, names: List<Str> }
  claim @names.is_sorted() and (@names.size > 0 or @total == 0)

fn Cutoffs.new(lists: [TopList]) -> Cutoffs {
  claim result.describe(lists)

  var total: i128 = 0, names = List<Str>()
  for list in lists {
    last = cutoff(list) else continue
    total += last.count
    names.push(last.file)
  }

  names.sort()
  Cutoffs { total, names }
}

// The sum of the file's ceilings.
fn Cutoffs.ceiling(self, file: Str) -> i128 {
  claim result == @bound(file)

  @total - @names.size + @names.partition_point(name => name < file)
}

// Whether no file that's in none of the lists can qualify. One can reach `@total`, but if its name
// would win a tie with the last rank, its ceiling is no higher than that rank's.
fn Cutoffs.exclude_unlisted(self, ranks: [Rank], size: ListSize) -> Bool {
  claim if result {
    every file: Text { is_shut_out(ranks, size, file, @bound(file)) }
  }

  if @names.is_empty() { return true }
  if ranks.size != size { return false }
  last = ranks[size - 1]
  @total <= last.count and @ceiling(last.file) < last.count
}

// Has each file that's in any of the lists.
fn upper_bounds(lists: [TopList], cutoffs: Cutoffs) -> Map<Str, i128> {
  proved require cutoffs.describe(lists)
  claim every file: Text {
    (result.get(file) else cutoffs.bound(file)) == upper(lists, file)
  }

  var bounds = Map<Str, i128>()
  for at, list in lists {
    invariant every name: Text {
      (bounds.get(name) else cutoffs.bound(name)) - cutoffs.bound(name)
        == upper(lists[..at], name) - unlisted_upper(lists[..at], name)
    }

    for place, entry in list.entries {
      invariant every name: Text {
        (bounds.get(name) else cutoffs.bound(name)) - cutoffs.bound(name)
          == upper(lists[..at], name)
            - unlisted_upper(lists[..at], name)
            + margin(list, list.entries[..place], name)
      }

      edit bound = bounds.get_or_insert(entry.file, cutoffs.ceiling(entry.file))
      bound += entry.count - ceiling(list, entry.file)
    }
  }

  bounds
}
