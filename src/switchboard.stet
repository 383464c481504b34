// Carries questions from the task that runs a day's rounds to the sites' connections, and their
// answers back. A question is addressed to a site and not a connection, so a site that calls again
// carries on where it was. None of this is saved: after a restart, the sites call again.
import shared_state { KeyQueue, Queue, SharedState, Table, Tx, Visitor }
import tasks { Notify }
import time { Date }
import ./day_news
import ./exchange { Addressed, Reply }
import ./site { Question, Site }

// So that one site can't fill the memory by calling about many days.
pub const max_runs_per_site = 4

pub const run_queued = Notify.new()

// Each round of each run has its own ticket, so an answer can't be taken for a later question's.
pub type Ticket = distinct Int

pub data PostedQuestion { ticket: Ticket, site: Frozen<Site>, question: Question }

// How a day's latest run ended. `number` counts that day's runs, from 1.
pub data Ending { number: Int, is_published: Bool }

pub type News = asked(PostedQuestion) | ended(Ending)

// One attempt at a day's three rounds. Its tables are by site name.
type Run {
  starter: Text,
  questions: Table<Text, PostedQuestion> = Table(),
  replies: Table<Text, Reply> = Table(),
  silent: KeyQueue<Text> = KeyQueue(),
  has_latecomer: Bool = false,  // A site has called since this run gave up on it.
}

pub type Board {
  runs: Table<Date, Run> = Table(),
  queued: Queue<Date> = Queue(),
  endings: Table<Date, Ending> = Table(),
  tickets_issued: Int = 0,
}
  // Once a question has been answered or withdrawn, its ticket is never good again.
  claim every method except [visit_tables] { @revives_no_ticket(old self) }

  // A reply only gets here by `deliver`.
  claim every method except [visit_tables, deliver] { @adds_no_reply(old self) }

pub shared port Switchboard = SharedState<Board>

fn Run.visit_tables(edit self, edit visitor: Visitor) {
  @questions.visit(edit visitor)
  @replies.visit(edit visitor)
  @silent.visit(edit visitor)
}

fn Board.visit_tables(edit self, edit visitor: Visitor) {
  @runs.visit_with_rows(edit visitor, Run.visit_tables)
  @queued.visit(edit visitor)
  @endings.visit(edit visitor)
}

pub fn new() -> SharedState<Board> { shared_state.new(Board {}, Board.visit_tables) }

// ## For a site's connection

// Joins the day's run, or starts one. Returns how many of the day's runs have already ended, or
// none if this site has started too many.
pub fn Board.call(edit self, edit tx: Tx, day: Date, name: Str) -> Int? {
  // Calling again neither loses an answer nor reopens its question.
  claim every other_day: Date {
    every other: Text { @is_unchanged(old self, other_day, other) }
  }

  if not @runs.has(day) {
    if @runs.count((_, run) => run.starter == name) >= max_runs_per_site { return none }
    @start_run(edit tx, day, name)
  }

  // Starting over at once would let one unreliable site hold up the list forever.
  edit run = @runs.at_to_edit(day)
  if run.silent.has(name) { run.has_latecomer = true }
  @runs_ended(day)
}

fn Board.start_run(edit self, edit tx: Tx, day: Date, starter: Str) {
  @runs.put(day, Run { starter })
  @queued.push_back(day)
  tx.wake_all(run_queued)
}

fn Board.runs_ended(self, day: Date) -> Int { @endings.get(day)?.number else 0 }

// `endings_heard` is how many of the day's runs the site knows to have ended.
pub fn Board.news(self, day: Date, name: Str, endings_heard: Int) -> News? {
  if @endings.get(day) is some(ending) and ending.number > endings_heard { return :ended(ending) }
  :asked(try (try @runs.get(day)).questions.get(name))
}

pub fn Board.awaits(self, day: Date, name: Str, ticket: Ticket) -> Bool {
  @runs.get(day) is some(run) and run.questions.get(name)?.ticket == ticket
}

// Returns false if the round is over, or the site has already answered on another connection.
pub fn Board.deliver(
  edit self,
  edit tx: Tx,
  day: Date,
  name: Str,
  ticket: Ticket,
  reply: Reply,
) -> Bool {
  // A reply is taken exactly when its question is open, and that closes the question.
  claim result == ((old self).question(day, name) is some(posted) and posted.ticket == ticket)
  claim if result {
    identical(@reply(day, name), some(reply)) and @question(day, name) is none
  } else {
    identical(self, old self)
  }

  // It counts for no other site or day.
  claim every other_day: Date {
    every other: Text {
      (other_day == day and other == name) or @is_unchanged(old self, other_day, other)
    }
  }

  if not @awaits(day, name, ticket) { return false }
  edit run = @runs.at_to_edit(day)
  run.questions.remove(name)
  run.replies.put(name, reply)
  if run.questions.is_empty() { tx.wake_all(day_news.for_run(day)) }
  true
}

// ## For the task that runs the rounds

pub fn Board.take_queued(edit self) -> Date? { @queued.pop_front() }

pub fn Board.open_round(edit self, edit tx: Tx, day: Date, questions: [Addressed]) {
  // Each site gets a question that was addressed to it, under a new ticket. No other site does.
  claim every name: Text {
    if questions.any(item => item.name == name) {
      @question(day, name) is some(posted)
        and Int(posted.ticket) > old @tickets_issued
        and questions.any(item => item.name == name and posted.is_for(item))
    } else {
      @is_unchanged(old self, day, name)
    }
  }

  claim @leaves_other_days(old self, day)

  @tickets_issued += 1
  @runs.at_to_edit(day).post(Ticket(@tickets_issued), questions)
  tx.wake_all(day_news.for_calls(day))
}

fn Run.post(edit self, ticket: Ticket, questions: [Addressed]) {
  claim identical(@replies, old @replies)
  claim @has_posted(old self, ticket, questions)

  for at, item in questions {
    invariant @has_posted(old self, ticket, questions[..at])

    @questions.put(item.name, PostedQuestion { ticket, site: item.site, question: item.question })
  }
}

pub fn Board.is_answered(self, day: Date) -> Bool { @runs.at(day).questions.is_empty() }

// Withdraws the questions that are still open, and returns the replies by site name.
pub fn Board.close_round(edit self, edit tx: Tx, day: Date) -> Map<Text, Reply> {
  // Each reply is handed over once, so no later round can count it again.
  claim every name: Text { identical(result.get(name), (old self).reply(day, name)) }
  claim every name: Text { @reply(day, name) is none and @question(day, name) is none }
  claim @leaves_other_days(old self, day)

  tx.wake_all(day_news.for_calls(day))
  @runs.at_to_edit(day).take_replies()
}

fn Run.take_replies(edit self) -> Map<Text, Reply> {
  claim every name: Text { identical(result.get(name), (old @replies).get(name)) }
  claim every name: Text { @replies.get(name) is none and @questions.get(name) is none }

  var replies = Map<Text, Reply>()
  @replies.each((name, reply) => replies.put(name, reply))
  for name in @questions.keys() { @silent.push_back(name) }
  (@questions, @replies) = (Table(), Table())
  replies
}

// If a site came too late for this run, another follows. It counts toward the same starter's limit,
// since the latecomer may have no room left under its own.
pub fn Board.end_run(edit self, edit tx: Tx, day: Date, is_published: Bool) {
  // The next run starts from nothing.
  claim every name: Text { @reply(day, name) is none and @question(day, name) is none }
  claim @leaves_other_days(old self, day)

  (starter, has_latecomer) = (@runs.at(day).starter, @runs.at(day).has_latecomer)
  @runs.remove(day)
  @endings.put(day, Ending { number: @runs_ended(day) + 1, is_published })
  tx.wake_all(day_news.for_calls(day))
  if is_published and has_latecomer { @start_run(edit tx, day, starter) }
}

// ## The terms that the claims use

spec fn Board.question(self, day: Date, name: Str) -> PostedQuestion? {
  @runs.get(day)?.questions.get(name)
}

spec fn Board.reply(self, day: Date, name: Str) -> Reply? { @runs.get(day)?.replies.get(name) }

spec fn PostedQuestion.is_for(self, item: Addressed) -> Bool {
  identical(@site, item.site) and identical(@question, item.question)
}

spec fn Run.has_posted(self, earlier: Run, ticket: Ticket, questions: [Addressed]) -> Bool {
  every name: Text {
    if questions.any(item => item.name == name) {
      @questions.get(name) is some(posted)
        and posted.ticket == ticket
        and questions.any(item => item.name == name and posted.is_for(item))
    } else {
      identical(@questions.get(name), earlier.questions.get(name))
    }
  }
}

spec fn Board.is_unchanged(self, earlier: Board, day: Date, name: Str) -> Bool {
  identical(@question(day, name), earlier.question(day, name))
    and identical(@reply(day, name), earlier.reply(day, name))
}

spec fn Board.leaves_other_days(self, earlier: Board, day: Date) -> Bool {
  every other_day: Date {
    every name: Text { other_day == day or @is_unchanged(earlier, other_day, name) }
  }
}

// Each open question either has a new ticket, or was open before.
spec fn Board.revives_no_ticket(self, earlier: Board) -> Bool {
  @tickets_issued >= earlier.tickets_issued and every day: Date {
    every name: Text {
      posted = @question(day, name)
      identical(posted, earlier.question(day, name))
        or posted is none
        or (posted is some(fresh) and earlier.tickets_issued < Int(fresh.ticket) <= @tickets_issued)
    }
  }
}

spec fn Board.adds_no_reply(self, earlier: Board) -> Bool {
  every day: Date {
    every name: Text {
      @reply(day, name) is none or identical(@reply(day, name), earlier.reply(day, name))
    }
  }
}
