fn top(totals: [(Str, Int)], size: ListSize) -> List<Text> {
  top_list(Map.of_pairs(totals), size).map(entry => "{entry.file}={entry.count}")
}

expect top([("/a", 1), ("/b", 3), ("/c", 2)], 2) == ["/b=3", "/c=2"]
expect top([], 3) == []
expect top([("/a", 0), ("/b", 1)], 3) == ["/b=1"]

test "ties go by byte order, even at the last place" {
  totals: List<(Str, Int)> = [("/é", 5), ("/b", 5), ("/ab", 5), ("/a", 5), ("/B", 5)]
  expect top(totals, 4) == ["/B=5", "/a=5", "/ab=5", "/b=5"]
  expect top(totals.reversed(), 4) == top(totals, 4)
}
