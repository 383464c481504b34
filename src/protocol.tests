import ./archive { Traffic }
import ./ranking { Entry }
import ./site { Answer }

const day = Date { year: 2027, month: 1, day: 6 }

expect parse_request("TOP secret") == :top("secret", none)
expect parse_request("TOP secret 2027-01-06") == :top("secret", day)

test "a malformed request isn't read" {
  expect parse_request(each("", "TOP", "top secret", "TOP secret 2027-02-30", "TOP a 2027-01-06 b"))
    is none
}

test "a span has from 1 to 366 days, and asks for from 1 to 1,000 files" {
  (last, size) = each((day, 1), (Date { year: 2028, month: 1, day: 6 }, 1_000))
  expect parse_request("TOP a {day} {last} {size}")
    == :top_span("a", Span { first: day, last }, size)
}

test "a malformed request for a span isn't read" {
  expect parse_request("TOP a {day} {each("2027-01-05", "2028-01-07", "2027-02-30", "")} 1") is none
  expect parse_request(
    "TOP a {day} {day} {each("0", "1001", "-1", "+1", "1 1", "", "9".repeat(30))}"
  ) is none
  expect parse_request("TOP a 0000-01-01 9999-12-31 1") is none
}

test "a malformed request about a catch-up isn't read" {
  expect parse_request(each("OWED", "OWED a 2027-01-06", "PROGRESS", "PROGRESS a 2027-02-30"))
    is none
}

test "a list shows its status, its ranking and its cost" {
  list = TopList {
    entries: [Entry { file: "/a b", count: 9 }, Entry { file: "/c", count: 4 }],
    silent_sites: ["oslo"],
    threshold: 1,
    rounds: [Traffic { sites_asked: 3, counts: 4, bytes: 90 }, Traffic { counts: 1 }],
    full_counts: 50,
  }

  expect format_list(day, list).lines() == [
    "PROVISIONAL 2027-01-06",
    "SILENT oslo",
    "RANK 1 9 /a b",
    "RANK 2 4 /c",
    "THRESHOLD 1",
    "ROUND 1 SITES 3 COUNTS 4 BYTES 90",
    "ROUND 2 SITES 0 COUNTS 1 BYTES 0",
    "NEEDED 5 OF 50",
    "END",
  ]
  expect format_list(day, TopList { ..list, silent_sites: [] })
    .starts_with("FINAL 2027-01-06\nRANK")
}

expect parse_answer_head("COUNTS 2 OF 90") == AnswerHead { size: 2, files_held: 90 }

test "a malformed head isn't read" {
  line = each("COUNTS 2", "COUNTS -1 OF 9", "COUNTS 1 OF 1000000000000001", "COUNTS 1 OF 9 ")
  expect parse_answer_head(line) is none
}

expect parse_count("7 /a b/é ") == ("/a b/é ", 7)
expect parse_count("1000000000000000 /a") == ("/a", 1_000_000_000_000_000)
expect parse_count("1 {"x".repeat(2_048)}") is not none
expect parse_count("1 {"x".repeat(2_049)}") is none
expect parse_count(['1', ' ', 0xff]) is none

test "a malformed count isn't read" {
  line = each("7", "7 ", "0 /a", "-1 /a", "+1 /a", "1000000000000001 /a", "7 /a\rb", " 7 /a")
  expect parse_count(line) is none
  expect parse_count("99999999999999999999 /a") is none
}

test "no line makes a parser panic" (line: List<u8>) {
  _ = (parse_request(line), parse_answer_head(line), parse_count(line))
}

fn question_text(question: Question) -> Text {
  var site = Site.new(), text = ""
  site.learn(:leaders(1), Answer { files_held: 9, counts: Map.of_pairs([("/sent", 8)]) })
  write_question(site, question, piece => text.add(piece))
  text
}

test "a question leaves out what the site has sent" {
  expect question_text(:above(3)) == "ABOVE 3 SKIP 1\n"
  expect question_text(:files(Frozen.of(Set.of(["/a", "/sent", "/b"])))) == "FILES 2\n/a\n/b\n"
}

test "only a long FILES question raises an answer's limits" {
  usual = AnswerLimits { counts: 2_000_000, bytes: 256 << 20 }
  question: Question = each(:leaders(1_000), :above(0), :files(Frozen.of(Set.of(["/a"]))))
  expect answer_limits(Site.new(), question) == usual
}

test "a long question loses nothing between its pieces" {
  names: List<Text> = List.filled_by(9_000, at => "/{at}")
  expect question_text(:files(Frozen.of(Set.of(names)))) == "FILES 9000\n{names.join("\n")}\n"
}
