// Turns what a run's or a catch-up's rounds found into the list that's published.
import ./archive { TopList, Traffic }
import ./rounds { Outcome }

pub fn summarize(names: [Text], outcome: Outcome, traffic: [Traffic]) -> TopList {
  require names.size == outcome.sites.size
  claim result.entries == outcome.entries
  claim result.is_final() == not outcome.sites.any(site => site.is_silent)
  claim every name: Text {
    result.silent_sites.has(name)
      == any at in 0..names.size { names[at] == name and outcome.sites[at].is_silent }
  }

  claim result.is_final() or every name in names { result.needs(name) }

  // It's only marked as having every file if no site can have a count for another.
  claim if result.has_every_file {
    every file: Text {
      result.entries.any(entry => entry.file == file)
        or every site in outcome.sites { site.at_most(file) == 0 }
    }
  }

  var silent_sites = List<Text>(), other_sites = List<Text>()
  for at, site in outcome.sites {
    if site.is_silent { silent_sites.push(names[at]) } else { other_sites.push(names[at]) }
  }

  TopList {
    entries: outcome.entries,
    silent_sites,
    threshold: outcome.threshold,
    rounds: traffic,
    full_counts: outcome.sites.sum(site => site.files_held else 0),
    other_sites: if silent_sites.is_empty() { [] } else { other_sites },
    has_every_file: has_every_file(outcome),
  }
}

fn has_every_file(outcome: Outcome) -> Bool {
  listed = Set.of(outcome.entries.map(entry => copy entry.file))
  outcome.sites.all(site => site.ceiling == 0 and site.counts.all((file, _) => listed.has(file)))
}
