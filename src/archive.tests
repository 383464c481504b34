import ./exchange { Reply }
import ./site { Answer, Counts }

// `publish` is proved never to break the store's rule, so these break it on purpose.
const final_day = Date { year: 2027, month: 1, day: 5 }
const provisional_day = Date { year: 2027, month: 1, day: 6 }

fn list_without(silent_sites: [Text]) -> TopList {
  TopList { entries: [], silent_sites, threshold: 0, rounds: [], full_counts: 0 }
}

fn is_allowed(change: fn(edit Archive)) -> Bool {
  var before = Archive {}
  before.publish(final_day, list_without([]))
  before.publish(provisional_day, list_without(["oslo"]))
  var after = copy before, tx = saved_state.fake_tx("", Moment.epoch())
  change(edit after)
  saved_state.run_rules(before, after, edit tx)
  tx.broken_rule is none
}

test "the store refuses to change or remove a final list" {
  expect not is_allowed(archive => archive.lists.remove(final_day))
  for other in [list_without(["oslo"]), TopList { ..list_without([]), full_counts: 1 }] {
    expect not is_allowed(archive => archive.lists.put(final_day, other))
  }
}

test "the store lets a provisional list become final" {
  expect is_allowed(archive => archive.lists.put(provisional_day, list_without([])))
}

// ## Catch-ups

const slot = Slot { day: provisional_day, round: 1, site: "lima" }

fn first_attempt(day: Date) -> Attempt { Attempt { day, number: 0 } }

fn reply_of(files: Size) -> Reply {
  var counts = Counts()
  for at in 0..files { counts["/{at}"] = at + 1 }
  Reply { answer: Frozen.of(Answer { files_held: 9_000, counts }), bytes: 7 }
}

fn archive_with(reply: Reply) -> Archive {
  var archive = Archive {}
  archive.publish(final_day, list_without([]))
  archive.publish(provisional_day, list_without(["oslo", "cairo"]))
  expect archive.accept(first_attempt(slot.day), slot, reply, ["lima"], 2)
  archive
}

test "an answer comes back as it was accepted, however many pieces it takes" {
  reply = reply_of(each(0, 1, 999, 1_000, 1_001, 2_500))
  archive = archive_with(reply)
  expect archive.answers.get(slot) == reply
  expect archive.answers.count(provisional_day, 1) == 1
  expect archive.answers.terms_of(provisional_day)?.site_names == ["cairo", "lima", "oslo"]
}

test "only a question's first answer is accepted, and only for a provisional day" {
  var archive = archive_with(reply_of(1))
  day = each(provisional_day, final_day, Date { year: 2027, month: 1, day: 7 })
  expect not archive.accept(first_attempt(day), Slot { ..slot, day }, reply_of(2), ["lima"], 2)
  expect archive.answers.get(slot) == reply_of(1) and archive.answers.days() == [provisional_day]
}

test "a better provisional list keeps the answers, and a final one drops just its own day's" {
  var archive = archive_with(reply_of(1))
  other = Slot { ..slot, day: Date { year: 2027, month: 1, day: 7 } }
  archive.publish(other.day, list_without(["oslo"]))
  expect archive.accept(first_attempt(other.day), other, reply_of(2), ["lima"], 2)

  archive.publish(provisional_day, list_without(["oslo"]))
  expect archive.answers.get(slot) == reply_of(1)
  archive.publish(provisional_day, list_without([]))
  expect archive.answers.get(slot) is none and archive.answers.days() == [other.day]
  expect archive.answers.get(other) == reply_of(2)
}
