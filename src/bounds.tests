import ./ranking
import ./site { Answer, Count }

// A site that has sent these leaders, and has more files.
fn site_with(leaders: [(Text, Count)]) -> Site {
  var site = Site.new()
  site.learn(:leaders(leaders.size), Answer { files_held: 100, counts: Map.of_pairs(leaders) })
  site
}

fn leaders_of(sites: [Site], size: ListSize) -> List<Entry> {
  ranking.top_list(lower_bounds(sites), size)
}

test "a count that a site hasn't sent is between zero and its ceiling" {
  sites = [site_with([("/a", 9), ("/b", 4)]), site_with([("/a", 7), ("/c", 2)])]
  expect lower_bounds(sites) == Map.of_pairs([("/a", 16), ("/b", 4), ("/c", 2)])
  expect upper_bounds(sites) == Map.of_pairs([("/a", 16), ("/b", 6), ("/c", 6)])
}

test "a file at the threshold everywhere can't even tie" {
  for (best, expected) in [(10, 4), (11, 5), (1, 0)] {
    sites = [site_with([("/a", best)]), site_with([("/b", 1)])]
    expect threshold(sites, leaders_of(sites, 1), 1) == expected
  }
}

test "a file whose upper bound ties the last leader stays only if its name comes first" {
  sites = [
    site_with([("/m", 10), ("/a", 9), ("/z", 9), ("/low", 8), ("/x", 1)]),
    site_with([("/y", 1)]),
  ]
  expect shortlist(sites, leaders_of(sites, 1), 1) == Set.of(["/m", "/a"])
}
