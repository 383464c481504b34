import ./archive { Traffic }
import ./ranking { Entry }

const day = Date { year: 2027, month: 1, day: 6 }

expect parse_request("TOP secret") == :top("secret", none)
expect parse_request("TOP secret 2027-01-06") == :top("secret", day)

test "a malformed request isn't read" {
  expect parse_request(each("", "TOP", "top secret", "TOP secret 2027-02-30", "TOP a 2027-01-06 b"))
    is none
}

test "a list shows its status, its ranking and its cost" {
  list = TopList {
    entries: [Entry { file: "/a b", count: 9 }, Entry { file: "/c", count: 4 }],
    silent_sites: ["oslo"],
    threshold: 1,
    rounds: [Traffic { sites_asked: 3, counts: 4, bytes: 90 }, Traffic { counts: 1 }],
    full_counts: 50,
  }

  expect format_list(day, list).lines() == [
    "PROVISIONAL 2027-01-06",
    "SILENT oslo",
    "RANK 1 9 /a b",
    "RANK 2 4 /c",
    "THRESHOLD 1",
    "ROUND 1 SITES 3 COUNTS 4 BYTES 90",
    "ROUND 2 SITES 0 COUNTS 1 BYTES 0",
    "NEEDED 5 OF 50",
    "END",
  ]
  expect format_list(day, TopList { ..list, silent_sites: [] })
    .starts_with("FINAL 2027-01-06\nRANK")
}
