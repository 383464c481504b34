import sim
import ./archive { TopList }
import ./model { draw_sites }
import ./protocol
import ./summary

type Played { outcome: Outcome, questions: List<List<Question?>> }

fn is_allowed_name(file: Str) -> Bool { protocol.parse_count("1 {file}") is not none }

// The site only gets the question's text, and its answer comes back as text too.
fn answer_by_text(full: Counts, site: Site, question: Question) -> Answer {
  require full.all((file, _) => is_allowed_name(file))
  require if question is :files(names) { names.all(file => is_allowed_name(file)) } else { true }

  // This ties what the proofs assume of a site to the text that it's really sent.
  tested claim obeys(site, question, result, full)

  var text = ""
  protocol.write_question(site, question, piece => text.add(piece))
  reply = model.answer_text(full, model.files_to_send(full, text))
  lines = reply.lines()
  head = protocol.parse_answer_head(lines[0]) else panic("a bad head: {reply}")
  counts = lines[1..].map(line => protocol.parse_count(line) else panic("a bad count: {line}"))
  expect head.size == counts.size
  Answer { files_held: head.files_held, counts: Map.of_pairs(counts) }
}

// Site `at` answers only the first `patience[at]` rounds.
fn play(full: [Counts], size: ListSize, patience: [Int]) -> Played {
  var asked = List<List<Question?>>()
  outcome = find_top(full.size, size, (sites, questions) => {
    asked.push(questions)
    List.filled_by(full.size, at => {
      question = try questions[at]
      if asked.size > patience[at] { return none }
      Frozen.of(answer_by_text(full[at], sites[at], question))
    })
  })

  Played { outcome, questions: asked }
}

fn play_in_full(full: [Counts], size: ListSize) -> Played { play(full, size, full.map(_ => 3)) }

test "the list is what adding up every site's full counts gives" {
  simulate(() => {
    for _ in 0..20 {
      (full, size) = (draw_sites(), 1 + Sim.below(5))
      outcome = play_in_full(full, size).outcome
      expect outcome.entries == model.add_up(full, size)
      expect not outcome.sites.any(site => site.is_silent)
    }
  })
}

test "a list knows whether it has every file, with or without the mark that older ones lack" {
  simulate(() => {
    for _ in 0..20 {
      (full, size) = (draw_sites(), 1 + Sim.below(12))
      list = summary.summarize(full.map(_ => "a site"), play_in_full(full, size).outcome, [])
      has_every_file = model.add_up(full, size + 1).size <= size
      expect list.is_known_to_have_every_file() == has_every_file

      older = TopList { ..list, has_every_file: false }
      expect has_every_file or not older.is_known_to_have_every_file()
      if full.size == 1 { expect older.is_known_to_have_every_file() == has_every_file }
    }
  })
}

test "a silent site is marked, and counts as having just what it sent" {
  simulate(() => {
    for _ in 0..20 {
      (full, size) = (draw_sites(), 1 + Sim.below(5))
      patience = full.map(_ => Sim.below(4))
      Played { outcome, questions } = play(full, size, patience)
      for at, site in outcome.sites {
        expect site.is_silent == questions[patience[at]..].any(round => round[at] is not none)
      }

      heard = List.filled_by(full.size, at => {
        if outcome.sites[at].is_silent { outcome.sites[at].counts } else { full[at] }
      })

      expect outcome.entries == model.add_up(heard, size)
    }
  })
}

test "a file that leads nowhere can win" {
  full: List<Counts> = ["/a", "/b", "/c"].map(name => Map.of_pairs([(name, 10), ("/all", 9)]))
  expect play_in_full(full, 1).outcome.entries == [Entry { file: "/all", count: 27 }]
}

test "a file that leads nowhere can win a tie by its name" {
  full: List<Counts> = ["/y", "/z"].map(name => Map.of_pairs([(name, 10), ("/a", 5)]))
  expect play_in_full(full, 1).outcome.entries == [Entry { file: "/a", count: 10 }]
}

test "a site is asked for the rest of its counts if they're fewer than the shortlist" {
  full: List<Counts> = List.filled_by(4, at => {
    Map.of_pairs([("/{at}-a", 100), ("/{at}-b", 100), ("/{at}-c", 1)])
  })

  played = play_in_full(full, 1)
  expect played.questions[2].all(question => question == :above(0))
  expect played.outcome.entries == [Entry { file: "/0-a", count: 100 }]
}

test "the most sites can each have the highest count" {
  full: List<Counts> =
    List.filled(site.max_sites, Map.of_pairs([("/a", site.max_count), ("/b", site.max_count)]))
  expect play_in_full(full, 1).outcome.entries
    == [Entry { file: "/a", count: 5_000_000_000_000_000_000 }]
}
