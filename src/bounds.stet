// Bounds on each file's total over all sites, and the two decisions that follow from them: the
// threshold for round 2, and the shortlist for round 3.
import ./ranking { Entry, ListSize, beats, is_shut_out }
import ./site { Site, Threshold }

pub spec fn lower(sites: [Site], file: Str) -> Int { sites.sum(site => site.at_least(file)) }

pub spec fn upper(sites: [Site], file: Str) -> Int { sites.sum(site => site.at_most(file)) }

// The upper bound of a file that no site has sent.
pub spec fn unseen_upper(sites: [Site]) -> Int { sites.sum(site => site.ceiling) }

// Has each file that any site has sent.
pub fn lower_bounds(sites: [Site]) -> Map<Str, Int> {
  claim every file: Text { (result.get(file) else 0) == lower(sites, file) }

  var bounds = Map<Str, Int>()
  for at, site in sites {
    invariant every name: Text { (bounds.get(name) else 0) == lower(sites[..at], name) }

    for file, count in site.counts {
      invariant every name: Text {
        (bounds.get(name) else 0)
          == lower(sites[..at], name) + if _rest.has(name) { 0 } else { site.at_least(name) }
      }

      bounds.get_or_insert(file, 0) += count
    }
  }

  bounds
}

// Has each file that any site has sent.
pub fn upper_bounds(sites: [Site]) -> Map<Text, Int> {
  claim every file: Text {
    (result.get(file) else unseen_upper(sites)) == upper(sites, file)
  }

  unseen: Int = sites.sum(site => site.ceiling)
  var bounds = Map<Text, Int>()
  for at, site in sites {
    invariant every name: Text {
      (bounds.get(name) else unseen) - unseen
        == upper(sites[..at], name) - unseen_upper(sites[..at])
    }

    for file, count in site.counts {
      invariant every name: Text {
        (bounds.get(name) else unseen) - unseen
          == upper(sites[..at], name)
            - unseen_upper(sites[..at])
            + if _rest.has(name) { 0 } else { site.at_most(name) - site.ceiling }
      }

      bounds.get_or_insert(file, unseen) += count - site.ceiling
    }
  }

  bounds
}

// The highest count that a file can have at every site with more to send, and still fall short of
// the last of the leaders. It has to fall short, since in a tie its name might come first.
pub fn threshold(sites: [Site], leaders: [Entry], size: ListSize) -> Threshold {
  require leaders.all(entry => entry.count > 0)

  spec sharing = sites.count(site => site.ceiling > 0)
  claim if leaders.size == size and sharing > 0 {
    sharing * result < leaders[size - 1].count <= sharing * (result + 1)
  } else {
    result == 0
  }

  open_sites = sites.count(site => site.ceiling > 0)
  if leaders.size != size or open_sites == 0 { return 0 }
  (leaders[size - 1].count - 1) / open_sites
}

// No file that's still unseen can qualify, whatever its name.
pub spec fn excludes_unseen(sites: [Site], leaders: [Entry], size: Int) -> Bool {
  unseen_upper(sites) == 0
    or (leaders.size == size and size > 0 and unseen_upper(sites) < leaders[size - 1].count)
}

// The files that may still qualify. `leaders` is the top list by lower bounds.
pub fn shortlist(sites: [Site], leaders: [Entry], size: ListSize) -> Set<Text> {
  // A file is dismissed exactly when its upper bound can't qualify.
  claim if excludes_unseen(sites, leaders, size) {
    every file: Text {
      result.has(file) == not is_shut_out(leaders, size, file, upper(sites, file))
    }
  }

  var files = Set<Text>()
  for file, bound in upper_bounds(sites) {
    is_beaten =
      leaders.size == size and beats(leaders[size - 1].file, leaders[size - 1].count, file, bound)
    if bound > 0 and not is_beaten { files.add(file) }
  }

  files
}
