// Why three rounds are enough.
part of rounds

spec fn honest_sites_are_known(sites: [Site]) -> Bool {
  every full: List<Counts> {
    not (full.size == sites.size and all_were_honest(full)) or all_are_true(sites, full)
  }
}

spec fn obedient_sites_are_in_step(sites: [Site]) -> Bool {
  every full: List<Counts> {
    not (full.size == sites.size and all_have_obeyed(full))
      or (all_were_honest(full) and every at in 0..sites.size { is_in_step(sites[at], full[at]) })
  }
}

proof fn bounds_narrow(earlier: [Site], sites: [Site], file: Str) {
  require all_narrow(sites, earlier)
  claim lower(earlier, file) <= lower(sites, file) and upper(sites, file) <= upper(earlier, file)
}

proof fn total_is_within_bounds(sites: [Site], full: [Counts], file: Str) {
  require all_agree(sites, full)
  claim lower(sites, file) <= total(full, file) <= upper(sites, file)
  claim if every site in sites { site.is_exact(file) } { total(full, file) == lower(sites, file) }
}

// When totals only grow, a full list stays full, and its last place gets no easier to take.
// Otherwise all of the earlier list's files would have to fit above that place.
proof fn last_place_rises(
  earlier: [Site],
  before: [Entry],
  sites: [Site],
  after: [Entry],
  size: Int,
) {
  require all_narrow(sites, earlier) and before.size == size and size > 0
  require is_top_list(before, size, file => lower(earlier, file))
  require is_top_list(after, size, file => lower(sites, file))
  claim after.size == size
  claim not is_ahead(
    before[size - 1].file,
    before[size - 1].count,
    after[size - 1].file,
    after[size - 1].count,
  )

  if after.size < size
      or is_ahead(
        before[size - 1].file,
        before[size - 1].count,
        after[size - 1].file,
        after[size - 1].count,
      ) {
    above = after[..min(after.size, size - 1)].map(entry => entry.file)
    prove every entry in before { above.has(entry.file) } by {
      bounds_narrow(earlier, sites, entry.file)
    }

    pigeonhole(before, entry => entry.file, above)
  }
}

proof fn ceilings_add_up(earlier: [Site], sites: [Site], threshold: Int) {
  require sites.size == earlier.size and threshold >= 0
  require every at in 0..sites.size { sites[at].ceiling <= min(earlier[at].ceiling, threshold) }
  claim 0 <= unseen_upper(sites) <= earlier.count(site => site.ceiling > 0) * threshold
}

proof fn threshold_excludes_unseen(
  earlier: [Site],
  before: [Entry],
  threshold: Int,
  sites: [Site],
  after: [Entry],
  size: Int,
) {
  require all_narrow(sites, earlier) and threshold >= 0 and size > 0
  require every at in 0..sites.size { sites[at].ceiling <= min(earlier[at].ceiling, threshold) }
  require is_top_list(before, size, file => lower(earlier, file))
  require is_top_list(after, size, file => lower(sites, file))
  require threshold == 0
    or (before.size == size
      and earlier.count(site => site.ceiling > 0) * threshold < before[size - 1].count)
  claim excludes_unseen(sites, after, size)

  ceilings_add_up(earlier, sites, threshold)
  if threshold > 0 { last_place_rises(earlier, before, sites, after, size) }
}

proof fn list_is_exact(
  earlier: [Site],
  before: [Entry],
  shortlist: Set<Text>,
  sites: [Site],
  after: [Entry],
  size: Int,
  full: [Counts],
) {
  require all_narrow(sites, earlier) and all_agree(sites, full) and size > 0
  require is_top_list(before, size, file => lower(earlier, file))
  require is_top_list(after, size, file => lower(sites, file))
  require every file: Text {
    shortlist.has(file) or is_shut_out(before, size, file, upper(earlier, file))
  }

  require every file in shortlist {
    every site in sites { site.is_exact(file) }
  }

  claim is_top_list(after, size, file => total(full, file))

  if before.size == size { last_place_rises(earlier, before, sites, after, size) }
  prove every file: Text {
    lower(sites, file) <= total(full, file)
      and (total(full, file) == lower(sites, file)
        or is_shut_out(after, size, file, total(full, file)))
  } by {
    bounds_narrow(earlier, sites, file)
    total_is_within_bounds(sites, full, file)
  }
}

proof fn counted_list_is_right(entries: [Entry], size: Int, sites: [Site], full: [Counts]) {
  require all_are_true(sites, full)
  require is_top_list(entries, size, file => total(counted(sites, full), file))
  claim is_right(entries, size, sites, full)

  prove every file: Text {
    total(counted(sites, full), file) <= total(full, file)
      and (sites.any(site => site.is_silent)
        or total(counted(sites, full), file) == total(full, file))
  }
}

proof fn three_rounds_are_enough(
  earlier: [Site],
  before: [Entry],
  shortlist: Set<Text>,
  sites: [Site],
  after: [Entry],
  size: Int,
) {
  require all_narrow(sites, earlier) and size > 0
  require is_top_list(before, size, file => lower(earlier, file))
  require is_top_list(after, size, file => lower(sites, file))
  require every file: Text {
    shortlist.has(file) or is_shut_out(before, size, file, upper(earlier, file))
  }

  require every file in shortlist {
    every site in sites { site.is_exact(file) }
  }

  claim every full: List<Counts> {
    if all_agree(sites, full) { is_top_list(after, size, file => total(full, file)) }
  } by {
    list_is_exact(earlier, before, shortlist, sites, after, size, full)
  }

  claim every full: List<Counts> {
    if all_are_true(sites, full) { is_right(after, size, sites, full) }
  } by {
    // What was counted is one more set of full counts that agrees with all that's known.
    list_is_exact(earlier, before, shortlist, sites, after, size, counted(sites, full))
    counted_list_is_right(after, size, sites, full)
  }
}

proof fn answer_has_only_named_files(site: Site, names: Frozen<Set<Text>>, answer: Answer) {
  require site.objection(:files(names), answer) is none
  claim answer.counts.size <= site.count_missing(names)

  sent = site.counts.keys().filter(file => names.has(file))
  pigeonhole(answer.counts.keys() + sent, file => file, names.keys())
}
