// Each provisional day's catch-up: a run's three rounds with no deadline, which the sites can
// answer one at a time. The archive has the answers. This keeps the questions that follow from
// them, and moves on whenever a round has all its answers.
import shared_state { SharedState, Table, Visitor }
import tasks { Notify }
import time { Date }
import server/rules
import server/saved_state
import ./answers { Attempt, Slot }
import ./archive { Archive, ResetOutcome, TopList, database }
import ./day_news
import ./exchange { Addressed, Reply }
import ./plan { Plan }
import ./replay { Unfinished }
import ./site { Question, Site }

// A save can take effect without its caller learning of it, so the rounds are also polled.
const poll_interval = 1s
const max_retry_delay = 1m

const round_answered = Notify.new()
const site_answered = Notify.new()

pub fn answers_from(name: Str) -> Notify { site_answered.derive_from_text(name) }

pub data OpenQuestion { attempt: Attempt, slot: Slot, site: Frozen<Site>, question: Question }

// The questions are by site name, and include those that have been answered.
data Round { number: Int, questions: Map<Text, Addressed> }

// How far an attempt has got.
type Stage =
  | first_round  // Every site is asked for its leaders.
  | later_round(Frozen<Round>)
  | list_unsaved  // All three rounds are over, but their list couldn't be saved.

data Retry { at: MonotonicTime, delay: Duration }

// It's by attempt, so nothing here applies once the archive says that a day has started again.
pub type Agenda {
  stages: Table<Attempt, Stage> = Table(),   // One that isn't here is in its first round.
  retries: Table<Attempt, Retry> = Table(),  // One that failed to move on asks nothing.
}

pub shared port CatchUps = SharedState<Agenda>

fn Agenda.visit_tables(edit self, edit visitor: Visitor) {
  @stages.visit(edit visitor)
  @retries.visit(edit visitor)
}

pub fn new() -> SharedState<Agenda> { shared_state.new(Agenda {}, Agenda.visit_tables) }

fn stage_of(attempt: Attempt) -> Stage {
  shared_state.read(CatchUps, agenda => copy agenda.stages.get(attempt)) else :first_round
}

fn set_stage(attempt: Attempt, stage: Stage) {
  shared_state.change(CatchUps, (agenda, _) => agenda.stages.put(attempt, stage))
}

fn retry_for(attempt: Attempt) -> Retry? {
  shared_state.read(CatchUps, agenda => agenda.retries.get(attempt))
}

// ## For a connection

pub fn latest_attempt(day: Date) -> Attempt { database.state().answers.attempt(day) }

pub fn is_latest(attempt: Attempt) -> Bool { attempt == latest_attempt(attempt.day) }

pub fn round_number(day: Date) -> Int {
  match stage_of(latest_attempt(day)) {
    :first_round => 1
    :later_round(round) => round.number
    :list_unsaved => 3
  }
}

// `name` has to be one of the sites that the day needs, as every site with a token is.
pub fn open_question(archive: Archive, plan: Plan, day: Date, name: Str) -> OpenQuestion? {
  // A question that has a saved answer is never asked again.
  claim if result is some(open) {
    open.slot.day == day and open.slot.site == name and not archive.answers.has(open.slot)
  }

  attempt = archive.answers.attempt(day)
  if not archive.is_provisional(day) or retry_for(attempt) is not none { return none }
  match stage_of(attempt) {
    :first_round => {
      slot = Slot { day, round: 1, site: name }
      if archive.answers.has(slot) { return none }
      OpenQuestion { attempt, slot, site: Frozen.of(Site.new()), question: :leaders(plan.size) }
    }
    :later_round(round) => {
      slot = Slot { day, round: round.number, site: name }
      if archive.answers.has(slot) { return none }
      item = try round.questions.get(name)
      OpenQuestion { attempt, slot, site: item.site, question: item.question }
    }
    :list_unsaved => none
  }
}

// The days that have a question open for this site, oldest first.
pub fn days_owed(archive: Archive, plan: Plan, name: Str) -> List<Date> {
  archive.days().filter(day => open_question(archive, plan, day, name) is not none)
}

// The sites that have a question open, in byte order.
pub fn awaited_sites(archive: Archive, plan: Plan, day: Date) -> List<Text> {
  terms = archive.terms_for(day, plan.site_names, plan.size)
  terms.site_names.filter(name => open_question(archive, plan, day, name) is not none)
}

// Returns false if the question is no longer open.
pub fn save(plan: Plan, attempt: Attempt, slot: Slot, reply: Reply) -> Bool {
  claim before Archive.accept(_, asked_in, saved_slot, saved, _, _) {
    asked_in == attempt and saved_slot == slot and identical(saved, reply)
  }

  claim if succeeds { saved_state.Database.change returned _ }

  is_accepted = database.change(
    rules.no_caller(),
    (archive, _) => archive.accept(attempt, slot, reply, plan.site_names, plan.size),
  )
  answers_from(slot.site).wake_all()
  if is_round_over(slot.day) { round_answered.wake_all() }
  is_accepted
}

// Starts the day's catch-up again, if it has an answer from this site.
pub fn save_reset(day: Date, name: Str) -> ResetOutcome {
  claim before Archive.reset(_, reset_day, site) { reset_day == day and site == name }
  claim if succeeds { saved_state.Database.change returned _ }

  outcome = database.change(rules.no_caller(), (archive, tx) => {
    tx.allow_when_full()
    archive.reset(day, name)
  })

  if outcome is :started_again {
    Log.line("the catch-up for {day} starts again, since {name} has taken its answers back")
    day_news.for_calls(day).wake_all()
  }

  outcome
}

// The next round's questions, or the final list, are about to come. The day's calls are woken when
// they have.
pub fn is_moving_on(day: Date) -> Bool {
  is_round_over(day) and retry_for(latest_attempt(day)) is none
}

fn is_round_over(day: Date) -> Bool {
  archive = database.state()
  terms = archive.answers.terms_of(day) else return false
  match stage_of(latest_attempt(day)) {
    :first_round => archive.answers.count(day, 1) == terms.site_names.size
    :later_round(round) => archive.answers.count(day, round.number) == round.questions.size
    :list_unsaved => true
  }
}

// ## Moving on

// Brings each catch-up back to where it was, before any site can call.
pub fn resume(plan: Plan) {
  for day in database.state().answers.days() {
    if is_outdated(plan, day) or is_round_over(day) { move_on(plan, day) }
  }
}

fn is_outdated(plan: Plan, day: Date) -> Bool {
  database.state().is_outdated(day, plan.site_names, plan.size)
}

pub fn serve(plan: Plan) {
  while not tasks.is_canceled() {
    for day in due_days() { move_on(plan, day) }
    forget_past_attempts()
    _ = round_answered.wait_until(poll_interval, () => not due_days().is_empty())
  }
}

fn due_days() -> List<Date> {
  now = Clock.monotonic()
  to_retry = shared_state.read(
    CatchUps,
    agenda => agenda.retries.keys().filter(attempt => agenda.retries.at(attempt).at <= now),
  )
  database.state().answers.days().filter(is_moving_on) + to_retry.map(attempt => attempt.day)
}

fn forget_past_attempts() {
  archive = database.state()
  shared_state.change(CatchUps, (agenda, _) => {
    for attempt in agenda.stages.keys() + agenda.retries.keys() {
      day = attempt.day
      if not archive.is_final(day) and archive.answers.attempt(day) == attempt { continue }
      agenda.stages.remove(attempt)
      agenda.retries.remove(attempt)
    }
  })
}

fn move_on(plan: Plan, day: Date) {
  attempt = latest_attempt(day)
  has_moved = tasks.isolated(
    () => try_to_drop_outdated(plan, day) and try_to_move_on(plan, day)
  ) catch stop {
    Log.line("the catch-up for {day} was stopped: {stop}")
    false
  }

  if has_moved {
    shared_state.change(CatchUps, (agenda, _) => agenda.retries.remove(attempt))
  } else {
    delay = retry_for(attempt).map(last => min(last.delay * 2, max_retry_delay)) else poll_interval
    retry = Retry { at: Clock.monotonic() + delay, delay }
    shared_state.change(CatchUps, (agenda, _) => agenda.retries.put(attempt, retry))
  }

  // If the day is now final, that also ends its calls by SITE, and any run.
  day_news.for_calls(day).wake_all()
  day_news.for_run(day).wake_all()
}

// Returns false if the day still has answers that were given under other settings.
fn try_to_drop_outdated(plan: Plan, day: Date) -> Bool {
  if not is_outdated(plan, day) { return true }
  database.change(rules.no_caller(), (archive, tx) => {
    tx.allow_when_full()
    archive.drop_outdated(day, plan.site_names, plan.size)
  }) catch e {
    Log.line("can't start the catch-up for {day} again: {e}")
    return false
  }

  Log.line("the catch-up for {day} starts again, since --top or its sites have changed")
  true
}

// Opens the next round that has any questions, or else publishes the final list.
fn try_to_move_on(plan: Plan, day: Date) -> Bool {
  // What's saved for the day is the list that was found for it.
  claim before Archive.publish(_, saved_day, published) {
    saved_day == day and any replay.play_saved_answers(_, asked, _) returned found {
      asked == day and found == published
    }
  }

  // The catch-up hasn't started again since that list's answers were read.
  claim before Archive.publish(archive, _, published) {
    any replay.play_saved_answers(used, _, _) returned found {
      found == published and used.attempt(day) == archive.answers.attempt(day)
    }
  }

  // That list counts every site that the day needs.
  claim before replay.play_saved_answers(_, _, used) {
    any Archive.terms_for(_, asked, listed, size) returned needed {
      asked == day and listed == plan.site_names and size == plan.size and used == needed
    }
  }

  saved = database.state()
  attempt = saved.answers.attempt(day)
  terms = saved.terms_for(day, plan.site_names, plan.size)
  list = replay.play_saved_answers(saved.answers, day, terms) catch e {
    Unfinished(next) = e else return false
    open_round(attempt, next)
    return true
  }

  try_to_publish(attempt, list)
}

fn open_round(attempt: Attempt, next: Unfinished) {
  questions = Map.of(next.questions, item => (copy item.name, copy item))
  set_stage(attempt, :later_round(Frozen.of(Round { number: next.round, questions })))
}

// Returns false if the save failed. If the day has started again, the list is just dropped.
fn try_to_publish(attempt: Attempt, list: TopList) -> Bool {
  day = attempt.day
  is_published = database.change(rules.no_caller(), (archive, tx) => {
    if archive.answers.attempt(day) != attempt { return false }
    tx.allow_when_full()  // Nothing else would free the room that the answers take.
    archive.publish(day, list)
    true
  }) catch e {
    Log.line("can't save the list for {day}: {e}")
    set_stage(attempt, :list_unsaved)
    return false
  }

  if is_published { Log.line("the catch-up for {day} ended") }
  true
}
