fn answer(files_held: CountOrZero, counts: [(Text, Count)]) -> Answer {
  Answer { files_held, counts: Map.of_pairs(counts) }
}

fn files(names: [Text]) -> Question { :files(Frozen.of(Set.of(names))) }

// It has five files, and has sent two.
fn after_leaders() -> Site {
  var site = Site.new()
  site.learn(:leaders(2), answer(5, [("/a", 9), ("/b", 6)]))
  site
}

test "each answer lowers the ceiling on what's unsent" {
  var site = after_leaders()
  expect site.ceiling == 6
  site.learn(:above(3), answer(5, [("/c", 6)]))
  expect site.ceiling == 3
  site.learn(files(["/d", "/z"]), answer(5, [("/d", 3)]))
  expect site.counts.keys() == ["/a", "/b", "/c", "/d"]
}

test "a site that has sent all its files has no others" {
  var site = Site.new()
  site.learn(:leaders(each(1, 2)), answer(1, [("/a", 9)]))
  expect site.ceiling == 0
}

test "a site has to send as many leaders as it can, and no more" {
  expect Site.new().objection(:leaders(2), answer(5, [("/a", 9)])) == :miscount
  expect Site.new().objection(:leaders(1), answer(5, [("/a", 9), ("/b", 6)])) == :miscount
  expect Site.new().objection(:leaders(2), answer(1, [("/a", 9), ("/b", 6)])) == :miscount
  expect Site.new().objection(:leaders(2), answer(0, [])) is none
}

test "an answer that contradicts the question or an earlier answer is refused" {
  site = after_leaders()
  expect site.objection(:above(3), answer(6, [])) == :changed
  expect site.objection(:above(3), answer(5, [("/b", 6)])) == :repeated
  expect site.objection(:above(3), answer(5, [("/c", 7)])) == :too_high
  expect site.objection(:above(3), answer(5, [("/c", 3)])) == :unasked
  expect site.objection(files(["/c"]), answer(5, [("/d", 1)])) == :unasked
  expect site.objection(:above(0), answer(5, [("/c", 1), ("/d", 1)])) == :miscount
  expect site.objection(:above(3), answer(5, [("/c", 4), ("/d", 4), ("/e", 4), ("/f", 4)]))
    == :miscount
}
