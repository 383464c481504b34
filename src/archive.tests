// `publish` is proved never to break the store's rule, so these break it on purpose.
const final_day = Date { year: 2027, month: 1, day: 5 }
const provisional_day = Date { year: 2027, month: 1, day: 6 }

fn list_without(silent_sites: [Text]) -> TopList {
  TopList { entries: [], silent_sites, threshold: 0, rounds: [], full_counts: 0 }
}

fn is_allowed(change: fn(edit Archive)) -> Bool {
  var before = Archive {}
  before.publish(final_day, list_without([]))
  before.publish(provisional_day, list_without(["oslo"]))
  var after = copy before, tx = saved_state.fake_tx("", Moment.epoch())
  change(edit after)
  saved_state.run_rules(before, after, edit tx)
  tx.broken_rule is none
}

test "the store refuses to change or remove a final list" {
  expect not is_allowed(archive => archive.lists.remove(final_day))
  for other in [list_without(["oslo"]), TopList { ..list_without([]), full_counts: 1 }] {
    expect not is_allowed(archive => archive.lists.put(final_day, other))
  }
}

test "the store lets a provisional list become final" {
  expect is_allowed(archive => archive.lists.put(provisional_day, list_without([])))
}
