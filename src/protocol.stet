// The text of each message. README.md describes the protocol.
import time { Date }
import ./archive { TopList }

pub const max_line_size = 4_096

// The first line of a connection. Each has only one.
pub type Request = top(token: Text, day: Date?)

// Why a connection is being closed. The client gets "ERR" and the case's name.
pub type Refusal =
  | syntax  // The line isn't what the protocol allows there.
  | denied  // The token is wrong.
  | busy    // There's no room for this now, so try again later.
  | down    // The coordinator failed or is stopping, so try again later.

pub fn parse_request(line: [u8]) -> Request? {
  match (try line.utf8()).split(' ').list() {
    ["TOP", token] => :top(token, none)
    ["TOP", token, day] => :top(token, try Date.parse(day))
    else => none
  }
}

pub fn format_refusal(refusal: Refusal) -> Text { "ERR {refusal.name}\n" }

pub fn format_status(day: Date, list: TopList) -> Text {
  if list.is_final() { "FINAL {day}\n" } else { "PROVISIONAL {day}\n" }
}

pub fn format_list(day: Date, list: TopList) -> Text {
  var text = format_status(day, list)
  for site in list.silent_sites { text.add("SILENT {site}\n") }
  for at, entry in list.entries { text.add("RANK {at + 1} {entry.count} {entry.file}\n") }

  text.add("THRESHOLD {list.threshold}\n")
  for at, round in list.rounds {
    text.add("ROUND {at + 1} SITES {round.sites_asked} COUNTS {round.counts} BYTES {round.bytes}\n")
  }

  text.add("NEEDED {list.rounds.sum(round => round.counts)} OF {list.full_counts}\nEND\n")
  text
}

pub fn format_no_list(day: Date) -> Text { "NONE {day}\nEND\n" }
