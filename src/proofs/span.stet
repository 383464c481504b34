// What it means for a span's list to be right, and why its bounds are enough to tell.
part of span

// Every file's real total on one day.
type Totals = Map<Text, Int>

spec fn total_in(totals: Totals, file: Str) -> Int { max(totals.get(file) else 0, 0) }

spec fn real_total(real: [Totals], file: Str) -> Int { real.sum(totals => total_in(totals, file)) }

// It's the top list for these totals. One that has every file would be the same if it had room for
// another.
spec fn is_right(list: TopList, real: Totals) -> Bool {
  is_top_list(
    list.entries,
    list.entries.size + Int(list.is_known_to_have_every_file()),
    file => total_in(real, file),
  )
}

spec fn all_are_right(lists: [TopList], real: [Totals]) -> Bool {
  real.size == lists.size and every at in 0..lists.size { is_right(lists[at], real[at]) }
}

spec fn listed(entries: [Entry], file: Str) -> Int {
  entries.sum(entry => if entry.file == file { entry.count } else { 0 })
}

spec fn saved_total(archive: Archive, day: Date, file: Str) -> Int {
  if archive.list_for(day) is some(list) { listed(list.entries, file) } else { 0 }
}

// ## Bounds

spec fn unlisted_at_most(list: TopList, file: Str) -> Int {
  if list.is_known_to_have_every_file() or list.entries.size == 0 { return 0 }
  last = list.entries[list.entries.size - 1]
  if last.file < file { last.count } else { last.count - 1 }
}

// How much more these entries give the file than it could have without them.
spec fn margin(list: TopList, entries: [Entry], file: Str) -> Int {
  entries.sum(entry => if entry.file == file {
    entry.count - unlisted_at_most(list, file)
  } else {
    0
  })
}

spec fn at_most(list: TopList, file: Str) -> Int {
  unlisted_at_most(list, file) + margin(list, list.entries, file)
}

spec fn lower(lists: [TopList], file: Str) -> Int { lists.sum(list => listed(list.entries, file)) }

spec fn upper(lists: [TopList], file: Str) -> Int { lists.sum(list => at_most(list, file)) }

spec fn unlisted_upper(lists: [TopList], file: Str) -> Int {
  lists.sum(list => unlisted_at_most(list, file))
}

spec fn Cutoffs.bound(self, file: Str) -> Int {
  @total - @names.size + @names.count(name => name < file)
}

spec fn Cutoffs.describe(self, lists: [TopList]) -> Bool {
  every file: Text { @bound(file) == unlisted_upper(lists, file) }
}

proof fn day_is_within_bounds(list: TopList, real: Totals, file: Str) {
  require is_right(list, real)
  claim listed(list.entries, file) <= total_in(real, file) <= at_most(list, file)
}

proof fn total_is_within_bounds(lists: [TopList], real: [Totals], file: Str) {
  require all_are_right(lists, real)
  claim lower(lists, file) <= real_total(real, file) <= upper(lists, file)

  if lists.size > 0 {
    last = lists.size - 1
    total_is_within_bounds(lists[..last], real[..last], file)
    day_is_within_bounds(lists[last], real[last], file)
  }
}

// A file's real total is between its bounds, so if both give the same ranks, it does too.
proof fn equal_bounds_are_enough(lists: [TopList], ranks: [Rank], size: Int) {
  require is_top_list(ranks, size, file => lower(lists, file))
  require every rank in ranks { rank.count == upper(lists, rank.file) }
  require every file: Text {
    ranks.any(rank => rank.file == file) or is_shut_out(ranks, size, file, upper(lists, file))
  }

  claim every real: List<Totals> {
    if all_are_right(lists, real) { is_top_list(ranks, size, file => real_total(real, file)) }
  } by {
    prove every file: Text {
      lower(lists, file) <= real_total(real, file) <= upper(lists, file)
    } by {
      total_is_within_bounds(lists, real, file)
    }
  }
}

proof fn lists_are_the_days(archive: Archive, days: [Date]) {
  spec lists = days.filter_map(day => archive.list_for(day))
  claim every file: Text {
    lower(lists, file) == days.sum(day => saved_total(archive, day, file))
  }

  claim if every day in days { archive.list_for(day) is not none } {
    lists.size == days.size
      and every at, day in days { identical(archive.list_for(day), some(lists[at])) }
  }

  if days.size > 0 { lists_are_the_days(archive, days[..days.size - 1]) }
}
