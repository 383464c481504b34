// Plays drawn sites against the real main, through the protocol's text, with silence, broken
// connections and repeated calls. What a reader gets is compared with what the sites saw and sent.
import sim
import tasks
import server/scenarios {
  becomes_true, checkpoint, close, power_loss, start, wait, write_bytes, write_bytes_until,
}
import /src/model { number }
import /src/ranking { Entry }
import /src/site { Counts }
import ./steps { Setup, day, owed, progress, read_list, reset, token_of, with_server }

with scenarios

const site_names: List<Text> = ["cairo", "lima", "oslo", "perth"]

// What a site does with one question.
type Habit =
  | answers
  | answers_slowly
  | answers_with_crlf
  | answers_twice       // On two connections at once.
  | redials_midway      // Its connection breaks before the answer is complete.
  | corrects_itself     // Its first answer is refused.
  | redials_afterwards  // Its connection breaks once it has answered.
  | hangs_up
  | stalls      // It sends part of an answer, and no more.
  | comes_late  // It stalls, and calls again once the round is over.

const answering_habits: List<Habit> = [
  :answers,
  :answers_slowly,
  :answers_with_crlf,
  :answers_twice,
  :redials_midway,
  :corrects_itself,
]

// A call just after a provisional list would start another run, so only a calm run has that habit.
const calm_habits: List<Habit> = answering_habits + [Habit.redials_afterwards]
const rough_habits: List<Habit> = answering_habits + [Habit.hangs_up, :stalls, :comes_late]

// `answer` is none if the site stayed silent.
data Exchange { question: Text, answer: List<Entry>?, bytes: Int = 0 }

type Edge {
  name: Text,
  full: Counts,
  request: Text = "SITE",
  connection: Text? = none,
  calls_made: Int = 0,
  unread: Text = "",
  is_latecomer: Bool = false,      // It called during the last run, or just after it.
  exchanges: List<Exchange> = [],  // In the latest run.
  status: Text? = none,            // How it was told that the latest run ended.
}

// ## A site's connection

fn Edge.line(self) -> Text { @connection else panic("{@name} isn't connected") }

fn Edge.send(edit self, text: Str) {
  @unread.add(write_bytes(@line(), text, 1ms).bytes().utf8_lossy())
}

fn Edge.call(edit self) {
  @calls_made += 1
  (@connection, @unread) = ("{@name}-{@calls_made}", "")
  @send("{@request} {token_of(@name)} {day}\n")
}

fn Edge.hang_up(edit self) {
  close(@line())
  @connection = none
}

fn Edge.read_line(edit self) -> Text {
  if not @unread.has('\n') {
    reply = write_bytes_until(@line(), "", 1m, reply => reply.bytes().ends_with("\n"))
    @unread.add(reply.bytes().utf8_lossy())
  }

  (line, rest) = @unread.cut('\n')
  text = "{line}\n"
  @unread = copy rest else panic("{@name} heard nothing")
  text
}

fn Edge.read_message(edit self) -> Text {
  var message = @read_line()
  names = message.strip_prefix("FILES ").map(size => number(size.trim())) else 0
  for _ in 0..names { message.add(@read_line()) }
  message
}

// Returns false, and leaves the next message unread, if that's another one.
fn Edge.skip_message(edit self, expected: Str) -> Bool {
  message = @read_message()
  if message != expected { @unread.insert(0, message) }
  message == expected
}

fn Edge.call_for(edit self, open_question: Str) {
  @call()
  expect @read_message() == open_question
}

// ## A site's part in a run

fn Edge.answer_twice(edit self, question: Str, answer: Str) {
  first = @line()
  @call_for(question)
  lines = [first, @line()]
  replies = tasks.map(lines, line => steps.send(line, answer))
  expect replies.count(reply => reply == "ERR late\n") == 1
  kept = if replies[0] == "ERR late\n" { 1 } else { 0 }
  close(lines[1 - kept])
  (@connection, @unread) = (lines[kept], replies[kept])
}

// The new call may overtake the answer. The site is then asked again, and only one answer counts.
fn Edge.answer_and_redial(edit self, question: Str, answer: Str) {
  @send(answer)
  @hang_up()
  @call()
  if not @skip_message(question) { return }
  @send(answer)
  if @skip_message("ERR late\n") {
    @hang_up()
    @call()
  }
}

// Anything from none of it to all but the last byte.
fn start_of(answer: Str) -> Text { answer.first_bytes(Sim.below(answer.size)) }

fn Edge.respond(edit self, question: Str, habit: Habit) -> Exchange {
  entries = model.files_to_send(@full, question)
  var answer = model.answer_text(@full, entries)
  match habit {
    :answers => @send(answer)
    :answers_slowly => {
      wait(5s)
      @send(answer)
    }
    :answers_with_crlf => {
      answer = answer.replace("\n", "\r\n")
      @send(answer)
    }
    :answers_twice => @answer_twice(question, answer)
    :redials_midway => {
      @send(start_of(answer))
      @hang_up()
      @call_for(question)
      @send(answer)
    }
    :corrects_itself => {
      @send("COUNTS 1 OF 0\n1 /invented\n")
      expect @read_message().starts_with("ERR untrue ")
      @hang_up()
      @call_for(question)
      @send(answer)
    }
    :redials_afterwards => @answer_and_redial(question, answer)
    :hangs_up => {
      @hang_up()
      return Exchange { question, answer: none }
    }
    :stalls | :comes_late => {
      @send(start_of(answer))
      expect @read_message() == "ERR late\n"
      @hang_up()
      if habit is :comes_late {
        @call()
        @is_latecomer = true
      }

      return Exchange { question, answer: none }
    }
  }

  Exchange { question, answer: entries, bytes: question.size + answer.size }
}

fn Edge.is_silent(self) -> Bool { @exchanges.any(exchange => exchange.answer is none) }

// A site that was silent in the last run, or is new, has to call. Only in a rough run may it not.
fn Edge.play_run(edit self, size: Int, is_rough: Bool, has_to_call: Bool) {
  (@exchanges, @status) = ([], none)
  if @connection is none {
    if is_rough and not has_to_call and Sim.below(4) == 0 {
      return @exchanges.push(Exchange { question: "LEADERS {size}\n", answer: none })
    }

    @call()
  }

  if replace(edit @is_latecomer, false) { _ = @skip_message("PROVISIONAL {day}\n") }
  while not @is_silent() {
    message = @read_message()
    if message.ends_with(" {day}\n") {
      @status = message
      return
    }

    exchange = @respond(message, sim.one_of(if is_rough { rough_habits } else { calm_habits }))
    @exchanges.push(exchange)
  }
}

// ## What a reader should get, from what the sites saw and sent

fn counts_in(exchanges: [Exchange]) -> Counts {
  var counts = Counts()
  for exchange in exchanges {
    for entry in exchange.answer else [] {
      expect not counts.has(entry.file)
      counts[entry.file] = entry.count
    }
  }

  counts
}

// The highest count that falls short of the last place, even at every site with more to send.
fn expected_threshold(edges: [Edge], size: Size) -> Int {
  leaders = model.add_up(edges.map(edge => counts_in(edge.exchanges[..1])), size)
  sharing = edges.count(edge => edge.exchanges[0].answer is not none and edge.full.size > size)
  if leaders.size < size or sharing == 0 { return 0 }
  var threshold = 0
  while (threshold + 1) * sharing < leaders[size - 1].count { threshold += 1 }
  threshold
}

fn round_of(question: Str, threshold: Int) -> Int {
  if question.starts_with("LEADERS ") { return 1 }
  if question.starts_with("ABOVE {threshold} ") { 2 } else { 3 }
}

fn expected_list(edges: [Edge], size: Size) -> List<Text> {
  silent = edges.filter(edge => edge.is_silent())
  var lines: List<Text> = [if silent.is_empty() { "FINAL {day}" } else { "PROVISIONAL {day}" }]
  for edge in silent { lines.push("SILENT {edge.name}") }

  heard = edges.map(edge => if edge.is_silent() { counts_in(edge.exchanges) } else { edge.full })
  for at, entry in model.add_up(heard, size) {
    lines.push("RANK {at + 1} {entry.count} {entry.file}")
  }

  threshold = expected_threshold(edges, size)
  lines.push("THRESHOLD {threshold}")
  for round in 1..=3 {
    var asked = List<Exchange>()
    for edge in edges {
      own = edge.exchanges.filter(exchange => round_of(exchange.question, threshold) == round)
      expect own.size <= 1
      asked.extend(own)
    }

    counts = asked.sum(exchange => exchange.answer?.size else 0)
    bytes = asked.sum(exchange => exchange.bytes)
    lines.push("ROUND {round} SITES {asked.size} COUNTS {counts} BYTES {bytes}")
  }

  needed = edges.sum(edge => counts_in(edge.exchanges).size)
  held = edges.sum(edge => if edge.exchanges[0].answer is none { 0 } else { edge.full.size })
  lines + ["NEEDED {needed} OF {held}", "END"]
}

fn count_silent(list: [Text]) -> Int { list.count(line => line.starts_with("SILENT ")) }

// Up to two runs in which sites may be silent, and then one in which they all answer.
fn play_day(edit edges: List<Edge>, size: Size) {
  var published = List<Text>()
  for run in 1..=3 {
    is_rough = run < 3 and Sim.below(4) > 0
    starter = edges.find_where(edge => edge.is_silent()) else Sim.below(edges.size)
    since = checkpoint()
    tasks.each(edit edges, (at, edge) => edge.play_run(size, is_rough, has_to_call: at == starter))
    expect becomes_true(1m, () => since.was_logged("the rounds for {day} ended"))

    list = expected_list(edges, size)
    if published.is_empty() or count_silent(list) < count_silent(published) { published = list }
    expect read_list() == published
    expect edges.all(edge => edge.is_silent() or edge.status == "{published[0]}\n")
    if count_silent(published) == 0 { break }
  }

  expect published[0] == "FINAL {day}"
}

// Starts a server for some drawn sites.
fn with_drawn_sites(size: Size, scenario: fn(edit List<Edge>)) {
  full = model.draw_sites()
  var edges = List.filled_by(full.size, at => Edge { name: site_names[at], full: full[at] })
  setup = Setup { top: size, site_names: site_names[..edges.size] }
  with_server(setup, () => scenario(edit edges))
}

type ShortList = Int where 1 <= it <= 4

test "the list, its silent sites and its figures match what drawn sites did" (size: ShortList) {
  with_drawn_sites(size, (edit edges) => play_day(edit edges, size))
}

test "they match in whatever order the server's tasks run" {
  with_drawn_sites(2, (edit edges) => simulate(only: [], () => play_day(edit edges, 2)))
}

// ## Catching up

const catch_up_habits: List<Habit> = answering_habits + [Habit.hangs_up, :stalls]

// Makes one call by CATCHUP, and returns whether it got a question.
fn Edge.catch_up(edit self, habits: [Habit]) -> Bool {
  var was_asked = false
  @call()
  while @connection is not none {
    message = @read_message()
    if message.ends_with(" {day}\n") {
      @status = message
      @hang_up()
    } else {
      was_asked = true
      exchange = @respond(message, sim.one_of(habits))
      if exchange.answer is not none { @exchanges.push(exchange) }
    }
  }

  was_asked
}

// One site calls, and then the power may fail. Returns whether the day is final.
fn take_turn(edit edge: Edge, habits: [Habit]) -> Bool {
  is_owed = owed(edge.name).lines().has("DAY {day}")
  expect progress(day).lines().has("WAITING {edge.name}") == is_owed
  expect edge.catch_up(habits) == is_owed
  if Sim.below(4) == 0 {
    power_loss()
    start([])
  }

  edge.status == "FINAL {day}\n"
}

// Some turns in any order, and then each site has to need only one more for each round.
fn play_catch_up(edit edges: List<Edge>) {
  provisional = read_list()
  for _ in 0..Sim.below(8) {
    if take_turn(edit edges[Sim.below(edges.size)], catch_up_habits) { return }
  }

  for _ in 1..=3 {
    for edit edge in edges {
      expect read_list() == provisional
      if take_turn(edit edge, answering_habits) { return }
    }
  }

  panic("the day is still provisional")
}

// A run in which every site is silent leaves the day provisional.
fn begin_catch_up(edit edges: List<Edge>) {
  edges[0].call()
  wait(31s)
  edges[0].hang_up()
  for edit edge in edges { edge.request = "CATCHUP" }
}

test "drawn sites that are never connected at once get the exact list" (size: ShortList) {
  with_drawn_sites(size, (edit edges) => {
    begin_catch_up(edit edges)
    play_catch_up(edit edges)

    // This also checks that no site had to answer twice in a round.
    expect read_list() == expected_list(edges, size)
  })
}

// ## Starting again

// Calls by CATCHUP, and returns the question. The call stays open if there is one.
fn Edge.wait_with_question(edit self) -> Text? {
  @call()
  message = @read_message()
  if not message.ends_with(" {day}\n") { return message }
  @hang_up()
  none
}

// One site's counts change and it says so, while the sites are on the line with their questions.
fn change_counts(edit edges: List<Edge>, changed: Int) {
  (provisional, before) = (read_list(), progress(day))
  var questions = List<Text?>()
  for edit edge in edges { questions.push(edge.wait_with_question()) }

  starts_again = not edges[changed].exchanges.is_empty()
  expect reset(edges[changed].name, day) == "RESET {day}\n"
  for at, question in questions {
    edit edge = edges[at]
    if starts_again { edge.exchanges = [] }
    asked = question else continue
    if starts_again {
      edge.send(model.answer_text(edge.full, model.files_to_send(edge.full, asked)))
      expect edge.read_message() == "ERR late\n"
    }

    edge.hang_up()
  }

  edges[changed].full = model.draw_sites()[0]
  waiting = edges.map(edge => "WAITING {edge.name}\n").join("")
  from_nothing = "PROVISIONAL {day}\nOPEN 1\n{waiting}END\n"
  expect progress(day) == if starts_again { from_nothing } else { before }
  expect read_list() == provisional
}

fn play_with_changes(edit edges: List<Edge>) {
  for _ in 0..=Sim.below(3) {
    for _ in 0..Sim.below(2 * edges.size) {
      if take_turn(edit edges[Sim.below(edges.size)], answering_habits) { return }
    }

    change_counts(edit edges, Sim.below(edges.size))
  }

  play_catch_up(edit edges)
}

test "whenever sites take their answers back, only the later ones count" (size: ShortList) {
  with_drawn_sites(size, (edit edges) => {
    begin_catch_up(edit edges)
    play_with_changes(edit edges)
    expect read_list() == expected_list(edges, size)
  })
}
