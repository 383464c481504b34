// The text of each message. README.md describes the protocol.
import time { Date }
import ./archive { TopList }
import ./ranking { ListSize }
import ./site { Count, CountOrZero, Objection, Question, Site }
import ./span { Span, SpanList }

pub const max_line_size = 4_096
pub const max_name_size = 2_048
const max_answer_counts = 2_000_000
const max_answer_bytes = 256 << 20

// An answer has room for this many of the longest names, with 20 bytes for the rest of each line.
pub const counts_sure_to_fit = max_answer_bytes / (max_name_size + 20)

// A longer token leaves no room in a line for a site to report, or for a reader to ask.
pub const max_site_token_size = max_line_size - "SITE  2025-01-06".size
pub const max_reader_token_size = max_line_size - "TOP ".size

// A longer question is sent in pieces, so that many sites needn't each have a copy of it all.
const piece_size = 16 << 10

// The first line of a connection. Each has only one.
pub type Request =
  | site(token: Text, day: Date)
  | owed(token: Text)
  | catch_up(token: Text, day: Date)
  | reset(token: Text, day: Date)
  | top(token: Text, day: Date?)
  | top_span(token: Text, span: Span, size: ListSize)
  | progress(token: Text, day: Date?)

// Why a connection is being closed. The client gets "ERR" and the case's name.
pub type Refusal =
  | syntax             // The line isn't what the protocol allows there.
  | denied             // The token is wrong.
  | early              // The day hasn't ended, so its counts can still change.
  | late               // The question was withdrawn before its answer was complete.
  | too_large          // The answer is over a limit.
  | untrue(Objection)  // The answer can't be true.
  | busy               // There's no room for this now, so try again later.
  | down               // The coordinator failed or is stopping, so try again later.

pub fn parse_request(line: [u8]) -> Request? {
  match (try line.utf8()).split(' ').list() {
    ["SITE", token, day] => :site(token, try Date.parse(day))
    ["OWED", token] => :owed(token)
    ["CATCHUP", token, day] => :catch_up(token, try Date.parse(day))
    ["RESET", token, day] => :reset(token, try Date.parse(day))
    ["TOP", token] => :top(token, none)
    ["TOP", token, day] => :top(token, try Date.parse(day))
    ["TOP", token, first, last, size] => :top_span(
      token,
      try Span.of(try Date.parse(first), try Date.parse(last)),
      try ListSize.of(try size.parse_digits(10)),
    )
    ["PROGRESS", token] => :progress(token, none)
    ["PROGRESS", token, day] => :progress(token, try Date.parse(day))
    else => none
  }
}

// An answer with more than this is too large.
pub data AnswerLimits { counts: Int, bytes: Int }

// The site can't help how many files `FILES` names, so there's always room for a line about each.
pub fn answer_limits(site: Site, question: Question) -> AnswerLimits {
  named = if question is :files(names) { site.count_missing(names) } else { 0 }
  AnswerLimits {
    counts: max(max_answer_counts, named),
    bytes: max(max_answer_bytes, (1 + named) * (max_line_size + "\r\n".size)),
  }
}

// The first line of an answer, which is followed by `size` lines of counts.
pub data AnswerHead { size: Int, files_held: CountOrZero }

pub fn parse_answer_head(line: [u8]) -> AnswerHead? {
  ["COUNTS", size, "OF", held] = (try line.utf8()).split(' ').list() else return none
  AnswerHead {
    size: try size.parse_digits(10),
    files_held: try CountOrZero.of(try held.parse_digits(10)),
  }
}

// The name is the rest of the line, so it may have spaces.
pub fn parse_count(line: [u8]) -> (Text, Count)? {
  (digits, rest) = (try line.utf8()).cut(' ')
  file = try rest
  if not is_file_name(file) { return none }
  (file, try Count.of(try digits.parse_digits(10)))
}

// A name is passed on to other sites and to readers, where a control character could break a line.
fn is_file_name(name: Str) -> Bool {
  1 <= name.size <= max_name_size and not name.bytes.any(byte => byte < ' ' or byte == 0x7f)
}

pub fn write_question<E>(site: Site, question: Question, write: fn(Str) fails E) fails E {
  match question {
    :leaders(size) => write("LEADERS {size}\n")
    :above(threshold) => write("ABOVE {threshold} SKIP {site.counts.size}\n")
    :files(names) => {
      var piece = "FILES {site.count_missing(names)}\n"
      for file in names {
        if site.counts.has(file) { continue }
        if piece.size >= piece_size { write(replace(edit piece, "")) }
        piece.add("{file}\n")
      }

      write(piece)
    }
  }
}

pub fn format_refusal(refusal: Refusal) -> Text {
  if refusal is :untrue(objection) {
    "ERR untrue {objection.name}\n"
  } else {
    "ERR {refusal.name}\n"
  }
}

pub fn format_none(day: Date) -> Text { "NONE {day}\n" }

pub fn format_wait(day: Date) -> Text { "WAIT {day}\n" }

pub fn format_reset(day: Date) -> Text { "RESET {day}\n" }

pub fn format_final(day: Date) -> Text { "FINAL {day}\n" }

pub fn format_provisional(day: Date) -> Text { "PROVISIONAL {day}\n" }

fn format_status(day: Date, list: TopList) -> Text {
  if list.is_final() { format_final(day) } else { format_provisional(day) }
}

fn format_rank(place: Int, total: i128, file: Str) -> Text { "RANK {place} {total} {file}\n" }

pub fn format_list(day: Date, list: TopList) -> Text {
  var text = format_status(day, list)
  for site in list.silent_sites { text.add("SILENT {site}\n") }
  for at, entry in list.entries { text.add(format_rank(at + 1, entry.count, entry.file)) }

  text.add("THRESHOLD {list.threshold}\n")
  for at, round in list.rounds {
    text.add("ROUND {at + 1} SITES {round.sites_asked} COUNTS {round.counts} BYTES {round.bytes}\n")
  }

  text.add("NEEDED {list.rounds.sum(round => round.counts)} OF {list.full_counts}\nEND\n")
  text
}

pub fn format_no_list(day: Date) -> Text { "{format_none(day)}END\n" }

pub fn format_span_list(span: Span, found: SpanList?) -> Text {
  days = "{span.first} {span.last}"
  list = found else return "NONE {days}\nEND\n"
  var text = if list.is_final { "FINAL {days}\n" } else { "PROVISIONAL {days}\n" }
  for day in list.pending_days { text.add("PENDING {day}\n") }
  for at, rank in list.ranks { text.add(format_rank(at + 1, rank.count, rank.file)) }

  text.add("END\n")
  text
}

pub fn format_owed(days: [Date]) -> Text { days.map(day => "DAY {day}\n").join("") + "END\n" }

pub fn format_progress(day: Date, round: Int, awaited_sites: [Text]) -> Text {
  waiting = awaited_sites.map(site => "WAITING {site}\n").join("")
  "{format_provisional(day)}OPEN {round}\n{waiting}END\n"
}

pub fn format_final_progress(day: Date) -> Text { "{format_final(day)}END\n" }
