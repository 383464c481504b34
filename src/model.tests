// A plain model for tests, written from the spec and the protocol: how an honest site answers, and
// what adding up every site's full counts gives.
import sim
import ./ranking { Entry }
import ./site { Counts }

// Highest count first, and then by name.
pub fn in_order(counts: Counts) -> List<Entry> {
  counts
    .map((file, count) => Entry<Int> { file, count })
    .sorted_by(entry => (-entry.count, entry.file[..]))
}

pub fn add_up(sites: [Counts], size: Size) -> List<Entry> {
  var totals = Counts()
  for counts in sites {
    for file, count in counts { totals[file] = (totals.get(file) else 0) + count }
  }

  in_order(totals).first_items(size)
}

// The files that a site sends for a question, going by its text alone.
pub fn files_to_send(full: Counts, question: Str) -> List<Entry> {
  lines = question.lines()
  match lines[0].split(' ').list() {
    ["LEADERS", size] => in_order(full).first_items(number(size))
    ["ABOVE", threshold, "SKIP", skipped] => {
      in_order(full)[number(skipped)..].filter(entry => entry.count > number(threshold))
    }
    ["FILES", size] if lines.size == 1 + number(size) => {
      in_order(full).filter(entry => lines[1..].has(entry.file))
    }
    else => panic("not a question: {question}")
  }
}

pub fn number(word: Str) -> Int { word.to_int() else panic("not a number: {word}") }

// The counts are in a drawn order, since the protocol allows any.
pub fn answer_text(full: Counts, take entries: List<Entry>) -> Text {
  var text = "COUNTS {entries.size} OF {full.size}\n"
  while not entries.is_empty() {
    entry = entries.swap_remove(Sim.below(entries.size))
    text.add("{entry.count} {entry.file}\n")
  }

  text
}

// Their byte order differs from their order by number, by case and in a dictionary.
const file_names: List<Text> = [
  "/a", "/a ", "/a b", "/ab", "/B", "/b", "/é", "/z", "/10", "/9", "7", "END",
]

// Few names and small counts, so that sites overlap and totals tie.
pub fn draw_sites() -> List<Counts> {
  highest = [2, 6, 40][Sim.below(3)]
  List.filled_by(1 + Sim.below(4), _ => {
    var counts = Counts()
    for _ in 0..Sim.below(14) { counts[sim.one_of(file_names)] = 1 + Sim.below(highest) }
    counts
  })
}
