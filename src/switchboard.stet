// Carries questions from the task that runs a day's rounds to the sites' connections, and their
// answers back. A question is addressed to a site and not a connection, so a site that calls again
// carries on where it was. None of this is saved: after a restart, the sites call again.
import shared_state { KeyQueue, Queue, SharedState, Table, Tx, Visitor }
import tasks { Notify }
import time { Date }
import ./site { Answer, Question, Site }

// So that one site can't fill the memory by calling about many days.
pub const max_runs_per_site = 4

pub const run_queued = Notify.new()
const news_for_sites = Notify.new()
const round_answered = Notify.new()

pub fn news_of(day: Date) -> Notify { news_for_sites.derive(day.day_number()) }
pub fn answers_for(day: Date) -> Notify { round_answered.derive(day.day_number()) }

// Each round of each run has its own ticket, so an answer can't be taken for a later question's.
pub type Ticket = distinct Int

pub data Request { ticket: Ticket, site: Frozen<Site>, question: Question }
pub data Reply { answer: Frozen<Answer>, bytes: Int }

// How a day's latest run ended. `number` counts that day's runs, from 1.
pub data Ending { number: Int, is_published: Bool }

pub type News = asked(Request) | ended(Ending)

// One attempt at a day's three rounds. Its tables are by site name.
type Run {
  starter: Text,
  requests: Table<Text, Request> = Table(),
  replies: Table<Text, Reply> = Table(),
  silent: KeyQueue<Text> = KeyQueue(),
  latecomer: Text? = none,  // A site that has called since this run gave up on it.
}

pub type Board {
  runs: Table<Date, Run> = Table(),
  queued: Queue<Date> = Queue(),
  endings: Table<Date, Ending> = Table(),
  tickets_issued: Int = 0,
}

pub shared port Switchboard = SharedState<Board>

fn Run.visit_tables(edit self, edit visitor: Visitor) {
  @requests.visit(edit visitor)
  @replies.visit(edit visitor)
  @silent.visit(edit visitor)
}

fn Board.visit_tables(edit self, edit visitor: Visitor) {
  @runs.visit_with_rows(edit visitor, Run.visit_tables)
  @queued.visit(edit visitor)
  @endings.visit(edit visitor)
}

pub fn new() -> SharedState<Board> { shared_state.new(Board {}, Board.visit_tables) }

// ## For a site's connection

// Joins the day's run, or starts one. Returns how many of the day's runs have already ended, or
// none if this site has started too many.
pub fn Board.call(edit self, edit tx: Tx, day: Date, name: Str) -> Int? {
  if not @runs.has(day) {
    if @runs.count((_, run) => run.starter == name) >= max_runs_per_site { return none }
    @start_run(edit tx, day, name)
  }

  // Starting over at once would let one unreliable site hold up the list forever.
  edit run = @runs.at_to_edit(day)
  if run.silent.has(name) { run.latecomer = name }
  @runs_ended(day)
}

fn Board.start_run(edit self, edit tx: Tx, day: Date, starter: Str) {
  @runs.put(day, Run { starter })
  @queued.push_back(day)
  tx.wake_all(run_queued)
}

fn Board.runs_ended(self, day: Date) -> Int { @endings.get(day)?.number else 0 }

// `endings_heard` is how many of the day's runs the site knows to have ended.
pub fn Board.news(self, day: Date, name: Str, endings_heard: Int) -> News? {
  if @endings.get(day) is some(ending) and ending.number > endings_heard { return :ended(ending) }
  :asked(try (try @runs.get(day)).requests.get(name))
}

pub fn Board.awaits(self, day: Date, name: Str, ticket: Ticket) -> Bool {
  @runs.get(day) is some(run) and run.requests.get(name)?.ticket == ticket
}

// Returns false if the round is over, or the site has already answered on another connection.
pub fn Board.deliver(
  edit self,
  edit tx: Tx,
  day: Date,
  name: Str,
  ticket: Ticket,
  reply: Reply,
) -> Bool {
  if not @awaits(day, name, ticket) { return false }
  edit run = @runs.at_to_edit(day)
  run.requests.remove(name)
  run.replies.put(name, reply)
  if run.requests.is_empty() { tx.wake_all(answers_for(day)) }
  true
}

// ## For the task that runs the rounds

pub fn Board.take_queued(edit self) -> Date? { @queued.pop_front() }

pub data Addressed { name: Text, site: Frozen<Site>, question: Question }

pub fn Board.open_round(edit self, edit tx: Tx, day: Date, questions: [Addressed]) {
  @tickets_issued += 1
  ticket = Ticket(@tickets_issued)
  edit run = @runs.at_to_edit(day)
  for Addressed { name, site, question } in questions {
    run.requests.put(name, Request { ticket, site, question })
  }

  tx.wake_all(news_of(day))
}

pub fn Board.is_answered(self, day: Date) -> Bool { @runs.at(day).requests.is_empty() }

// Withdraws the questions that are still open, and returns the replies by site name.
pub fn Board.close_round(edit self, edit tx: Tx, day: Date) -> Map<Text, Reply> {
  edit run = @runs.at_to_edit(day)
  var replies = Map<Text, Reply>()
  run.replies.each((name, reply) => replies.put(name, reply))
  run.replies.retain((_, _) => false)
  for name in run.requests.keys() { run.silent.push_back(name) }
  run.requests.retain((_, _) => false)
  tx.wake_all(news_of(day))
  replies
}

// If a site came too late for this run, another follows.
pub fn Board.end_run(edit self, edit tx: Tx, day: Date, is_published: Bool) {
  latecomer = @runs.at(day).latecomer
  @runs.remove(day)
  @endings.put(day, Ending { number: @runs_ended(day) + 1, is_published })
  tx.wake_all(news_of(day))
  if is_published and latecomer is some(name) { @start_run(edit tx, day, name) }
}
